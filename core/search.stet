// Finds the delay that gives the smallest distance, exactly, by branch and bound.
//
// Any one pairing's cost is a convex function of the delay, which only bends where a pair
// coincides. So the best delay that's nearest to 0 is 0 itself, an end of the allowed range, or a
// coincidence: a delay that puts an expected event exactly on an observed one with its label. There
// are far too many of those to try, so the search splits ranges of them in half, most promising
// first, and discards each range that can't beat the best delay so far.

import ./costs { Costs }
import ./sweep
import ./tracks { Mark, Track }

type Trial { delay: Int, saving: Int }

// The delays from `low` to `high`, both included. None of them saves more than `ceiling`, or makes
// more than `most_pairs` pairs.
type Range { low: Int, high: Int, ceiling: Int, most_pairs: Int }

// What has been seen of a range so far. `first` and `last` are its outermost coincidences.
type Survey {
  first: i128 = i128.max_value(),
  last: i128 = i128.min_value(),
  ceiling: Int = 0,
  most_pairs: Int = 0,
}

// Of equally good delays, returns the one nearest to 0, and the positive one if there are two.
pub fn best_delay(tracks: [Track], costs: Costs, low: Int, high: Int) -> Int {
  require low <= high
  claim low <= result <= high

  var best = Trial.at(tracks, costs, nearest_zero(low, high))
  best.improve(Trial.at(tracks, costs, low))
  best.improve(Trial.at(tracks, costs, high))

  var waiting = Heap<Range>()
  if survey(tracks, costs, low, high) is some(range) { waiting.push(range, is_more_promising) }
  while waiting.pop(is_more_promising) is some(popped) and popped.hope().beats(best) {
    var range = copy popped
    middle = Int((i128(range.low) + range.high).floor_div(2))
    if range.slack(costs, middle) is some(slack) {
      trial = Trial.at(tracks, costs, middle)
      best.improve(trial)
      range.ceiling = min(range.ceiling - slack, trial.saving) + slack
    }

    if range.low == range.high or not range.hope().beats(best) { continue }
    for (from, to) in [(range.low, middle), (middle + 1, range.high)] {
      var half = survey(tracks, costs, from, to) else continue
      half.ceiling = min(half.ceiling, range.ceiling)
      if half.hope().beats(best) { waiting.push(half, is_more_promising) }
    }
  }

  best.delay
}

fn nearest_zero(low: Int, high: Int) -> Int { max(low, min(high, 0)) }

fn Trial.at(tracks: [Track], costs: Costs, delay: Int) -> Trial {
  Trial { delay, saving: tracks.sum(track => sweep.best_saving(track, costs, delay)) }
}

fn Trial.beats(self, other: Trial) -> Bool { @merit() > other.merit() }
fn Trial.merit(self) -> (Int, i128, Int) { (@saving, -i128(@delay).abs(), @delay) }

fn Trial.improve(edit self, other: Trial) {
  if other.beats(self) { self = other }
}

// No delay in the range beats this.
fn Range.hope(self) -> Trial { Trial { delay: nearest_zero(@low, @high), saving: @ceiling } }

fn is_more_promising(a: Range, b: Range) -> Bool { a.hope().beats(b.hope()) }

// The most that a delay in the range can save beyond what its middle does, which is when every pair
// draws closer. It's none if that's so much that trying the middle couldn't lower the ceiling.
fn Range.slack(self, costs: Costs, middle: Int) -> Int? {
  per_pair = try Int.of((i128(@high) - middle) * costs.shift)
  slack = try per_pair.checked_mul(@most_pairs)
  if slack < @ceiling { slack } else { none }
}

// Narrows a range to the coincidences in it, and bounds its saving. It's none if there aren't any.
fn survey(tracks: [Track], costs: Costs, low: Int, high: Int) -> Range? {
  var seen = Survey {}
  for track in tracks { seen.add_track(track, costs, low, high) }
  if seen.first > seen.last { return none }
  Range {
    low: Int(seen.first),
    high: Int(seen.last),
    ceiling: seen.ceiling,
    most_pairs: seen.most_pairs,
  }
}

// Lets each event of the shorter side choose its own delay in the range, and its nearest partner,
// even if another event wants the same one. No real pairing can do better.
fn Survey.add_track(edit self, track: Track, costs: Costs, low: Int, high: Int) {
  is_forward = track.expected.size <= track.observed.size
  (choosers, partners, earliest, latest) = if is_forward {
    (track.expected[..], track.observed[..], i128(low), i128(high))
  } else {
    (track.observed[..], track.expected[..], -i128(high), -i128(low))
  }

  // The partners from `start` to before `end` are those that a delay in the range puts it on.
  var start = 0, end = 0
  for chooser in choosers {
    from = earliest + chooser.time
    to = latest + chooser.time
    start = first_not_before(partners, start, from)
    end = first_not_before(partners, max(start, end), to + 1)

    var gap = i128.max_value()
    if start < end {
      gap = 0
      near = i128(partners[start].time) - chooser.time
      far = i128(partners[end - 1].time) - chooser.time
      @first = min(@first, if is_forward { near } else { -far })
      @last = max(@last, if is_forward { far } else { -near })
    } else {
      if partners.get(start) is some(after) { gap = after.time - to }
      if partners.get(start - 1) is some(before) { gap = min(gap, from - before.time) }
    }

    saving = costs.saving_after(costs.full_saving(), gap)
    @ceiling += saving
    @most_pairs += Int(saving > 0)
  }
}

// Finds the first mark from `start` on that's at or after a time. It takes strides that double,
// since the answer is usually close by, but may be far off if one sequence is much the longer.
inline fn first_not_before(marks: [Mark], start: Int, time: i128) -> Int {
  var at = start, stride = 1
  while at + stride <= marks.size and marks[at + stride - 1].time < time {
    at += stride
    stride *= 2
  }

  at + marks[at..].first_items(stride - 1).partition_point(mark => mark.time < time)
}
