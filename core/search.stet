// Finds the delay that gives the smallest distance, exactly, by branch and bound.
//
// Any one pairing's cost is a convex function of the delay, which only bends where a pair
// coincides. So the best delay that's nearest to 0 is 0 itself, an end of the allowed range, or a
// coincidence: a delay that puts an expected event exactly on an observed one with its label. There
// are far too many of those to try, so the search divides ranges of them, most promising
// first, and discards each range that can't beat the best delay so far.

import ./costs { Costs }
import ./survey { Peak, Range, Survey, are_by_delay }
import ./sweep
import ./tracks { Track }

// A range is halved until each event that can pair has about this many coincidences in it, and then
// those are bounded one by one. This only affects speed and memory.
const few_coincidences = 4

type Trial { delay: Int, saving: Int }

type Search { tracks: [Track], costs: Costs, bounds: Survey, low: Int, high: Int, best: Trial }
  claim every track in @tracks { track.is_sorted() }
  claim @low <= @best.delay <= @high

// Of equally good delays, returns the one nearest to 0, and the positive one if there are two.
pub fn best_delay(tracks: [Track], costs: Costs, low: Int, high: Int) -> Int {
  require low <= high
  proved require every track in tracks { track.is_sorted() }
  claim low <= result <= high
  claim if costs.shift == 0 { result == nearest_zero(low, high) }

  can_pair = tracks.any(track => not track.expected.is_empty() and not track.observed.is_empty())
  if costs.shift == 0 or not can_pair { return nearest_zero(low, high) }  // Every delay ties.

  best = Trial.at(tracks, costs, nearest_zero(low, high))
  var search = Search { tracks, costs, bounds: Survey.new(tracks, costs), low, high, best }
  _ = search.try_delay(low)
  _ = search.try_delay(high)
  if search.bounds.range(low, high) is some(whole) { search.explore(whole) }
  search.best.delay
}

fn Search.explore(edit self, whole: Range) {
  proved require @allows(whole)
  claim identical(self, Search { ..old self, best: @best })

  var waiting = Heap.of([whole], is_more_promising)
  while waiting.pop(is_more_promising) is some(range) and @has_hope(range) {
    invariant every other in waiting.items() { @allows(other) }

    if range.coincidences <= i128(range.most_pairs) * few_coincidences {
      @settle(@tightened(range))
    } else {
      @halve(@tightened(range), edit waiting)
    }
  }
}

// Finishes a narrow range. If its pieces waited behind the wide ones, they'd fill the memory.
fn Search.settle(edit self, narrow: Range) {
  proved require @allows(narrow)
  claim identical(self, Search { ..old self, best: @best })

  if not @has_hope(narrow) { return }
  peaks = @bounds.peaks(narrow.low, narrow.high)

  // Unless events compete for partners, a peak's ceiling is exact, and this rules out the others.
  if peaks.max_by(peak => peak_hope(peak).merit()) is some(top) and peak_hope(top).beats(@best) {
    _ = @try_delay(top.delay)
  }

  var waiting = Heap<Range>()
  proof runs_stay_in_order(peaks, peak => not peak_hope(peak).beats(@best))
  for run in peaks.split_where(peak => not peak_hope(peak).beats(@best)) {
    invariant every other in waiting.items() { @allows(other) }

    top = run.max_by(peak => peak.ceiling) else continue
    piece = Range {
      ..narrow,
      low: run[0].delay,
      high: run[run.size - 1].delay,
      ceiling: top.ceiling,
    }

    waiting.push(piece, is_more_promising)
  }

  while waiting.pop(is_more_promising) is some(range) and @has_hope(range) {
    invariant every other in waiting.items() { @allows(other) }

    @halve(@tightened(range), edit waiting)
  }
}

// Queues each half of a range that might beat the best so far.
fn Search.halve(self, range: Range, edit waiting: Heap<Range>) {
  proved require @allows(range), every other in waiting.items() { @allows(other) }
  claim every other in waiting.items() { @allows(other) }

  if range.low == range.high or not @has_hope(range) { return }
  for (low, high) in [(range.low, middle(range)), (middle(range) + 1, range.high)] {
    var half = @bounds.range(low, high) else continue
    half.ceiling = min(half.ceiling, range.ceiling)
    if @has_hope(half) { waiting.push(half, is_more_promising) }
  }
}

// Tries the range's middle, if that could lower its ceiling.
fn Search.tightened(edit self, range: Range) -> Range {
  proved require @allows(range)

  more = slack(range, @costs) else return range
  Range { ..range, ceiling: min(range.ceiling - more, @try_delay(middle(range))) + more }
}

// Returns what the delay saves, and keeps it if it's the best so far.
fn Search.try_delay(edit self, delay: Int) -> Int {
  proved require @low <= delay <= @high

  trial = Trial.at(@tracks, @costs, delay)
  if trial.beats(@best) { @best = trial }
  trial.saving
}

fn Search.has_hope(self, range: Range) -> Bool { hope(range).beats(@best) }

spec fn Search.allows(self, range: Range) -> Bool { @low <= range.low <= range.high <= @high }

fn nearest_zero(low: Int, high: Int) -> Int { max(low, min(high, 0)) }

fn Trial.at(tracks: [Track], costs: Costs, delay: Int) -> Trial {
  proved require every track in tracks { track.is_sorted() }

  Trial { delay, saving: tracks.sum(track => sweep.best_saving(track, costs, delay)) }
}

fn Trial.beats(self, other: Trial) -> Bool { @merit() > other.merit() }
fn Trial.merit(self) -> (Int, i128, Int) { (@saving, -i128(@delay).abs(), @delay) }

// No delay in the range beats this.
fn hope(range: Range) -> Trial {
  Trial { delay: nearest_zero(range.low, range.high), saving: range.ceiling }
}

fn peak_hope(peak: Peak) -> Trial { Trial { delay: peak.delay, saving: peak.ceiling } }

fn is_more_promising(a: Range, b: Range) -> Bool { hope(a).beats(hope(b)) }

fn middle(range: Range) -> Int { Int((i128(range.low) + range.high).floor_div(2)) }

// The most that a delay in the range can save beyond what its middle does, which is when every pair
// draws closer. It's none if that's so much that trying the middle couldn't lower the ceiling. For
// a single delay it's 0, so that one is always tried.
fn slack(range: Range, costs: Costs) -> Int? {
  per_pair = try Int.of((i128(range.high) - middle(range)) * costs.shift)
  total = try per_pair.checked_mul(range.most_pairs)
  if total < range.ceiling { total } else { none }
}

proof fn runs_stay_in_order(peaks: [Peak], is_hopeless: fn(Peak) -> Bool) {
  require are_by_delay(peaks)
  claim every run in peaks.split_where(is_hopeless) { are_by_delay(run) }

  if peaks.find_where(is_hopeless) is some(end) {
    runs_stay_in_order(peaks[end + 1..], is_hopeless)
  }
}
