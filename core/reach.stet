// Leaves out the events that a search for the stretch can never pair, so that it needn't visit them
// at each stretch.
//
// An expected event lands at one time for each allowed stretch. An observed event has a window: the
// times at which an expected one would have to land for some allowed delay to pair them. It's out
// of reach if nothing lands there.

part proofs/reach

import ./costs { Costs }
import ./survey { expected_side_chooses }
import ./tempo { Millionths, StretchRange, as_written, due_time }
import ./tracks { Event, Mark, Track }

// Where a search can move the expected events: by one of the stretches, which leave `origin` in
// place, and then by a delay from `low` to `high`.
pub data Leeway { origin: Int, stretches: StretchRange, low: Int, high: Int }

pub spec fn Leeway.suits(self, expected: [Event]) -> Bool {
  @origin == origin_of(expected)
    and every stretch in 1..=@stretches.last { all_fit(expected, stretch) }
}

// Whether two lists of tracks save the same at each allowed stretch and delay.
pub spec fn Leeway.saves_as_much(
  self,
  kept: [Track],
  tracks: [Track],
  expected: [Event],
  costs: Costs,
) -> Bool {
  every stretch: Int {
    every delay in @low..=@high {
      if @stretches.allows(stretch) {
        due = stretched(expected, stretch)
        most_saved(retimed(kept, due), costs, delay)
          == most_saved(retimed(tracks, due), costs, delay)
      }
    }
  }
}

// A pass along the windows, in order. The stretches carry the expected marks from `start` to before
// `end` across the start of the latest window. `upcoming` has the time at which each mark next
// lands, and is only brought up to date once the windows have passed that.
type Scan { start: Size = 0, end: Size = 0, upcoming: List<i128>, most_checks: Int }

// What a scan found, looking ahead from the start of a window.
type Outlook =
  | clear_until(i128)  // Nothing lands before this time, which may be inside the window.
  | hit_at(i128)       // A mark lands at this time, inside the window. Others may land sooner.
  | gave_up_at(i128)   // So many marks cross this time that it's quicker to keep an event.

// Checking an observed event against one expected one takes about as long as keeping it for this
// many stretches. This only affects speed.
const stretches_per_check = 2

// The tracks that can pair, without the observed events that are out of reach.
pub fn contenders(
  tracks: [Track],
  costs: Costs,
  leeway: Leeway,
  expected: ProofOnly<[Event]>,
) -> List<Track> {
  proved require costs.shift > 0, leeway.suits(expected), are_as_written(tracks, expected)
  claim are_as_written(result, expected) and leeway.saves_as_much(result, tracks, expected, costs)

  var kept = List<Track>()
  for at, track in tracks {
    // Nothing that's been left out so far could have saved anything.
    invariant leeway.saves_as_much(kept, tracks[..at], expected, costs)

    observed = leeway.partners(track, costs)
    proof trimming_loses_nothing(
      leeway,
      kept,
      tracks[..at],
      track,
      Track { ..track, observed },
      expected,
      costs,
    )
    if not observed.is_empty() { kept.push(Track { ..track, observed }) }
  }

  kept
}

// The observed marks that a search needs.
fn Leeway.partners(self, track: Track, costs: Costs) -> List<Mark> {
  proved require costs.shift > 0,
    track.is_sorted(),
    every mark in track.expected { @origin <= mark.time }
  claim @keeps_near_ones(result, track, reach_of(track, costs))

  if not track.can_pair() { return [] }
  reach = costs.weights().for_label(track.is_optional).reach()
  near = @within_reach(track, reach)
  kept = marks_at(track.observed, near)
  proof picking_keeps_near_ones(self, track, reach, near)
  if not makes_bursts_choose(track, kept, reach) { return kept }

  // With its first few marks as well, near or not, the observed side stays long enough.
  few = track.expected.size
  padded = List.filled_by(few, at => Size(at)) + near.filter(at => at >= few)
  proof picking_keeps_near_ones(self, track, reach, padded)
  marks_at(track.observed, padded)
}

// Whether `Lane.new`, in survey.stet, would take these marks as its choosers only because the rest
// were left out, though they come in bursts. That can make a search for the delay 100 times slower.
fn makes_bursts_choose(track: Track, kept: [Mark], reach: Int) -> Bool {
  expected_side_chooses(track.expected.size, track.observed.size)
    and not expected_side_chooses(track.expected.size, kept.size)
    and has_burst(kept, reach)
}

fn has_burst(marks: [Mark], reach: Int) -> Bool {
  for at in 1..marks.size {
    if i128(marks[at].time) - marks[at - 1].time <= reach { return true }
  }

  false
}

fn marks_at(marks: [Mark], positions: [Size]) -> List<Mark> { positions.map(at => marks[at]) }

// The positions of the observed marks that an expected one may come this near to.
fn Leeway.within_reach(self, track: Track, reach: Int) -> List<Size> {
  proved require track.is_sorted(), every mark in track.expected { @origin <= mark.time }
  claim @picks_near_ones(result, track.observed, track.expected, reach)

  var near = List<Size>()
  var scan = Scan.new(track.expected, @stretches)
  var outlook = Outlook.clear_until(i128.min_value())
  for at, seen in track.observed {
    invariant @picks_near_ones(near, track.observed[..at], track.expected, reach)
    invariant if track.observed.get(at) is some(next) {
      outlook.holds_at(next.time - @high - reach, track.expected, self)
        and scan.holds_at(next.time - @high - reach, track.expected, self)
    }

    from = i128(seen.time) - @high - reach
    to = i128(seen.time) - @low + reach
    if outlook.is_stale_at(from) { outlook = scan.look_ahead(track.expected, self, from, to) }

    is_clear = outlook is :clear_until(time) and to < time
    if not is_clear { near.push(at) }
  }

  near
}

// An outlook serves for each window that starts by its time, so most events need no look of their
// own.
fn Outlook.is_stale_at(self, from: i128) -> Bool {
  match self {
    :clear_until(time) | :hit_at(time) | :gave_up_at(time) => time < from
  }
}

fn Scan.new(marks: [Mark], stretches: StretchRange) -> Scan {
  Scan {
    upcoming: List.filled(marks.size, i128.min_value()),
    most_checks: (stretches.last - stretches.first) / stretches.step / stretches_per_check,
  }
}

// Moves on to the window from `from` to `to`, and looks for a mark that lands in it.
fn Scan.look_ahead(edit self, marks: [Mark], leeway: Leeway, from: i128, to: i128) -> Outlook {
  proved require are_in_order(marks), every mark in marks { leeway.origin <= mark.time }
  proved require @holds_at(from, marks, leeway)
  claim @holds_at(from, marks, leeway) and result.holds_at(from, marks, leeway)

  StretchRange { first, last, .. } = leeway.stretches
  @start = leeway.first_due(marks, @start, last, from)
  proof early_marks_stay_early(leeway, marks, old @start, @start, from)
  @end = leeway.first_due(marks, @end, first, from)
  if @end - @start > @most_checks { return :gave_up_at(from) }

  // Of the marks that are never before the window, the first lands soonest, at the first stretch.
  var soonest = i128.max_value()
  if marks.get(@end) is some(mark) {
    soonest = due_time(mark.time, leeway.origin, first)
    proof later_marks_stay_later(leeway, marks[@end..], mark.time, from, soonest)
  }

  for at in @start..@end {
    invariant every i, mark in marks { at <= i < @end or leeway.skips(mark.time, from, soonest) }

    if @upcoming[at] < from { @upcoming[at] = leeway.next_landing(marks[at].time, from) }
    if @upcoming[at] < soonest {
      soonest = @upcoming[at]
      if soonest <= to { return :hit_at(soonest) }
    }
  }

  :clear_until(soonest)
}

// Finds the first mark from `start` on that this stretch puts at `from` or later.
fn Leeway.first_due(self, marks: [Mark], start: Size, stretch: Millionths, from: i128) -> Size {
  claim start <= result <= marks.size
  claim every at in start..result { stretched_time(marks[at].time, @origin, stretch) < from }

  rest = marks[start..]
  start + (rest.find_where(mark => due_time(mark.time, @origin, stretch) >= from) else rest.size)
}

// The first time from `from` on that a step puts an expected time at, as the steps carry it past.
fn Leeway.next_landing(self, time: Int, from: i128) -> i128 {
  proved require @origin <= time
  claim @skips(time, from, result)

  // These are in millionths of a unit. At a lead of 0, a time is just rounded up to `from`.
  lead = (i128(time) - @origin) * @stretches.first + as_written / 2 - (from - @origin) * as_written
  overshoot = lead.floor_mod((i128(time) - @origin) * @stretches.step)
  proof steps_pass_over(self, time, from, lead)
  from + overshoot / as_written
}
