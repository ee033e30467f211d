// Leaves out the events that a search for the stretch can never pair, so that it needn't visit them
// at each stretch.

part proofs/reach

import ./costs { Costs }
import ./tempo { Millionths, StretchRange, as_written, due_time }
import ./tracks { Event, Mark, Track }

// Where a search can move the expected events: by one of the stretches, which leave `origin` in
// place, and then by a delay from `low` to `high`.
pub data Leeway { origin: Int, stretches: StretchRange, low: Int, high: Int }

pub spec fn Leeway.suits(self, expected: [Event]) -> Bool {
  @origin == origin_of(expected)
    and every stretch in 1..=@stretches.last { all_fit(expected, stretch) }
}

// Whether two lists of tracks save the same at each allowed stretch and delay.
pub spec fn Leeway.saves_as_much(
  self,
  kept: [Track],
  tracks: [Track],
  expected: [Event],
  costs: Costs,
) -> Bool {
  every stretch: Int {
    every delay in @low..=@high {
      if @stretches.allows(stretch) {
        due = stretched(expected, stretch)
        most_saved(retimed(kept, due), costs, delay)
          == most_saved(retimed(tracks, due), costs, delay)
      }
    }
  }
}

// A pass along the time line. The stretches carry the expected marks from `start` to before `end`
// across the time that it has come to. `landings` has where each next lands, unless that's been
// passed.
type Scan { start: Size = 0, end: Size = 0, landings: List<i128> }

// Checking an observed event against one expected one takes about as long as keeping it for this
// many stretches. This only affects speed.
const stretches_per_check = 2

// The tracks that can pair, without the observed events that are out of reach.
pub fn contenders(
  tracks: [Track],
  costs: Costs,
  leeway: Leeway,
  expected: ProofOnly<[Event]>,
) -> List<Track> {
  proved require costs.shift > 0, leeway.suits(expected), are_as_written(tracks, expected)
  claim are_as_written(result, expected) and leeway.saves_as_much(result, tracks, expected, costs)

  var kept = List<Track>()
  for at, track in tracks {
    // Nothing that's been left out so far could have saved anything.
    invariant leeway.saves_as_much(kept, tracks[..at], expected, costs)

    observed = leeway.partners(track, costs)
    proof trimming_loses_nothing(
      leeway,
      kept,
      tracks[..at],
      track,
      Track { ..track, observed },
      expected,
      costs,
    )
    if not observed.is_empty() { kept.push(Track { ..track, observed }) }
  }

  kept
}

// The observed marks that a search needs.
fn Leeway.partners(self, track: Track, costs: Costs) -> List<Mark> {
  proved require costs.shift > 0,
    track.is_sorted(),
    every mark in track.expected { @origin <= mark.time }
  claim @keeps_near_ones(result, track, reach_of(track, costs))

  if not track.can_pair() { return [] }
  reach = costs.weights().for_label(track.is_optional).reach()
  near = @within_reach(track, reach)

  // A search for the delay is slow if the shorter side has bursts, so these stay the longer.
  if near.size < track.expected.size <= track.observed.size and has_burst(near, reach) {
    return @within_reach(track, reach, spare: track.expected.size)
  }

  near
}

// The observed marks that an expected one may come this near to, and the first `spare` in any case.
fn Leeway.within_reach(self, track: Track, reach: Int, spare: Size = 0) -> List<Mark> {
  proved require track.is_sorted(), every mark in track.expected { @origin <= mark.time }
  claim @keeps_near_ones(result, track, reach)

  var near = List<Mark>()
  var scan = Scan { landings: List.filled(track.expected.size, i128.min_value()) }
  var landing = i128.min_value()  // No expected mark lands from `from` to before this.
  for at, seen in track.observed {
    invariant if track.observed.get(at) is some(next) {
      (every mark in near { mark.time <= next.time })
        and @avoids(track.expected, next.time - @high - reach, landing)
        and scan.holds_at(next.time - @high - reach, track.expected, self)
    }

    from = i128(seen.time) - @high - reach
    to = i128(seen.time) - @low + reach
    if landing < from { landing = scan.next_landing(track.expected, self, from, to) }

    prove landing <= to or @is_far(seen.time, track.expected, reach)
    if landing <= to or at < spare { near.push(seen) }
  }

  near
}

// No allowed stretch puts one of the marks at a time from `from` to before the result. It settles
// for `from` once one lands by `to`, or if keeping an event is quicker than checking them all.
fn Scan.next_landing(edit self, marks: [Mark], leeway: Leeway, from: i128, to: i128) -> i128 {
  proved require are_in_order(marks), every mark in marks { leeway.origin <= mark.time }
  proved require @holds_at(from, marks, leeway)
  claim @holds_at(from, marks, leeway) and leeway.avoids(marks, from, result)

  @start = leeway.first_due(marks, @start, leeway.stretches.last, from)
  proof early_marks_stay_early(leeway, marks, old @start, @start, from)
  @end = leeway.first_due(marks, @end, leeway.stretches.first, from)
  if @end - @start
      > (leeway.stretches.last - leeway.stretches.first) / leeway.stretches.step
        / stretches_per_check {
    return from
  }

  var soonest = i128.max_value()
  if marks.get(@end) is some(mark) {
    soonest = due_time(mark.time, leeway.origin, leeway.stretches.first)
    proof later_marks_stay_later(leeway, marks[@end..], mark.time, from, soonest)
  }

  for at in @start..@end {
    invariant every i, mark in marks { at <= i < @end or leeway.skips(mark.time, from, soonest) }

    if @landings[at] < from { @landings[at] = leeway.landing(marks[at].time, from) }
    if @landings[at] < soonest {
      soonest = @landings[at]
      if soonest <= to { return from }
    }
  }

  soonest
}

// Finds the first mark from `start` on that this stretch puts at `from` or later.
fn Leeway.first_due(self, marks: [Mark], start: Size, stretch: Millionths, from: i128) -> Size {
  claim start <= result <= marks.size
  claim every at in start..result { stretched_time(marks[at].time, @origin, stretch) < from }

  rest = marks[start..]
  start + (rest.find_where(mark => due_time(mark.time, @origin, stretch) >= from) else rest.size)
}

// The first time from `from` on that a step puts an expected time at, as the steps carry it past.
fn Leeway.landing(self, time: Int, from: i128) -> i128 {
  proved require @origin <= time
  claim @skips(time, from, result)

  // These are in millionths of a unit. At a lead of 0, a time is just rounded up to `from`.
  lead = (i128(time) - @origin) * @stretches.first + as_written / 2 - (from - @origin) * as_written
  overshoot = lead.floor_mod((i128(time) - @origin) * @stretches.step)
  proof steps_pass_over(self, time, from, lead)
  from + overshoot / as_written
}

fn has_burst(marks: [Mark], reach: Int) -> Bool {
  for at in 1..marks.size {
    if i128(marks[at].time) - marks[at - 1].time <= reach { return true }
  }

  false
}
