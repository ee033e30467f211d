// Leaves out the events that a search for the stretch can never pair, so that it needn't visit them
// at each stretch.

import ./costs { Costs }
import ./tempo { Millionths, as_written, due_time }
import ./tracks { Mark, Track }

// Where a search can move the expected events: by a stretch from `first` to `last`, which leaves
// `origin` in place, and then by a delay from `low` to `high`.
pub data Leeway {
  origin: Int,
  first: Millionths,
  last: Millionths,
  step: Millionths,
  low: Int,
  high: Int,
}

// Checking an observed event against one expected one takes about as long as keeping it for this
// many stretches. This only affects speed.
const stretches_per_check = 2

// The tracks that can pair, without the observed events that are out of reach.
pub fn contenders(tracks: [Track], costs: Costs, leeway: Leeway) -> List<Track> {
  var kept = List<Track>()
  for track in tracks {
    observed = leeway.partners(track, costs)
    if not observed.is_empty() { kept.push(Track { ..track, observed }) }
  }

  kept
}

// The observed marks that a search needs.
fn Leeway.partners(self, track: Track, costs: Costs) -> List<Mark> {
  if not track.can_pair() { return [] }
  reach = costs.weights().for_label(track.is_optional).reach()
  near = @within_reach(track, reach)

  // A search for the delay is slow if the shorter side has bursts, so these stay the longer.
  if near.size < track.expected.size <= track.observed.size and has_burst(near, reach) {
    return @within_reach(track, reach, spare: track.expected.size)
  }

  near
}

// The observed marks that an expected one may come this near to, and the first `spare` in any case.
fn Leeway.within_reach(self, track: Track, reach: Int, spare: Size = 0) -> List<Mark> {
  var near = List<Mark>()
  var start = 0  // The expected marks before this are too early, even at the last stretch.
  var landing = i128.min_value()
  for at, seen in track.observed {
    from = i128(seen.time) - @high - reach
    to = i128(seen.time) - @low + reach
    if landing < from {
      while track.expected.get(start) is some(mark) and due_time(mark.time, @origin, @last) < from {
        start += 1
      }

      landing = @next_landing(track.expected[start..], from, to)
    }

    if landing <= to or at < spare { near.push(seen) }
  }

  near
}

// No allowed stretch puts one of the marks at a time from `from` to before the result. It settles
// for `from` once one lands by `to`, or if so many pass by that keeping an event is quicker than
// checking.
fn Leeway.next_landing(self, marks: [Mark], from: i128, to: i128) -> i128 {
  most_checks = (@last - @first) / @step / stretches_per_check
  if marks.get(most_checks) is some(mark) and @lead(mark.time, from) < 0 { return from }

  var least = i128.max_value()
  for mark in marks {
    lead = @lead(mark.time, from)
    if lead >= 0 { return from + min(least, lead) / as_written }  // The rest are later still.
    least = min(least, lead.floor_mod((i128(mark.time) - @origin) * @step))
    if least < (to + 1 - from) * as_written { return from }
  }

  from + least / as_written
}

// How far the first stretch puts an expected time past the point where it rounds up to `target`, in
// millionths of a unit.
fn Leeway.lead(self, time: Int, target: i128) -> i128 {
  (i128(time) - @origin) * @first + as_written / 2 - (target - @origin) * as_written
}

fn has_burst(marks: [Mark], reach: Int) -> Bool {
  for at in 1..marks.size {
    if i128(marks[at].time) - marks[at - 1].time <= reach { return true }
  }

  false
}
