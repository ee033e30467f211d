// Finds the delay that gives the smallest distance, exactly, by branch and bound.
//
// Any one pairing's cost is a convex function of the delay, which only bends where a pair
// coincides. So the best delay that's nearest to 0 is 0 itself, an end of the allowed range, or a
// coincidence: a delay that puts an expected event exactly on an observed one with its label. There
// are far too many of those to try, so the search divides ranges of them, most promising
// first, and discards each range that can't beat the best delay so far.

import ./costs { Costs }
import ./survey { Range, Survey }
import ./sweep
import ./tracks { Track }

// These only affect speed. A range is halved until each event that can pair has about this many
// coincidences in it, and is then cut into parts that are this many to a pair's reach.
const few_coincidences = 3
const parts_per_reach = 8

type Trial { delay: Int, saving: Int }
type Search { tracks: [Track], costs: Costs, bounds: Survey, best: Trial }

// Of equally good delays, returns the one nearest to 0, and the positive one if there are two.
pub fn best_delay(tracks: [Track], costs: Costs, low: Int, high: Int) -> Int {
  require low <= high

  can_pair = tracks.any(track => not track.expected.is_empty() and not track.observed.is_empty())
  if costs.shift == 0 or not can_pair { return nearest_zero(low, high) }  // Every delay ties.

  best = Trial.at(tracks, costs, nearest_zero(low, high))
  var search = Search { tracks, costs, bounds: Survey.new(tracks, costs), best }
  _ = search.try_delay(low)
  _ = search.try_delay(high)
  search.explore(search.bounds.divide(low, high, i128(high) - low + 1))
  search.best.delay
}

// allow(may-not-terminate): each level's ranges are under half as wide, so it's at most 64 deep.
fn Search.explore(edit self, take ranges: List<Range>) {
  var waiting = Heap.of(ranges.into_filtered(range => @has_hope(range)), is_more_promising)
  while waiting.pop(is_more_promising) is some(popped) and @has_hope(popped) {
    range = @tightened(popped)
    if range.low == range.high or not @has_hope(range) { continue }

    var parts = @bounds.divide(range.low, range.high, part_width(range, @costs))
    for edit part in parts { part.ceiling = min(part.ceiling, range.ceiling) }

    // Many parts are settled at once. Left to wait behind the wide ranges, they'd fill the memory.
    if parts.size > 2 {
      @explore(parts)
    } else {
      for part in parts {
        if @has_hope(part) { waiting.push(part, is_more_promising) }
      }
    }
  }
}

// Tries the range's middle, if that could lower its ceiling.
fn Search.tightened(edit self, range: Range) -> Range {
  more = slack(range, @costs) else return range
  Range { ..range, ceiling: min(range.ceiling - more, @try_delay(middle(range))) + more }
}

// Returns what the delay saves, and keeps it if it's the best so far.
fn Search.try_delay(edit self, delay: Int) -> Int {
  trial = Trial.at(@tracks, @costs, delay)
  if trial.beats(@best) { @best = trial }
  trial.saving
}

fn Search.has_hope(self, range: Range) -> Bool { hope(range).beats(@best) }

fn nearest_zero(low: Int, high: Int) -> Int { max(low, min(high, 0)) }

fn Trial.at(tracks: [Track], costs: Costs, delay: Int) -> Trial {
  Trial { delay, saving: tracks.sum(track => sweep.best_saving(track, costs, delay)) }
}

fn Trial.beats(self, other: Trial) -> Bool { @merit() > other.merit() }
fn Trial.merit(self) -> (Int, i128, Int) { (@saving, -i128(@delay).abs(), @delay) }

// No delay in the range beats this.
fn hope(range: Range) -> Trial {
  Trial { delay: nearest_zero(range.low, range.high), saving: range.ceiling }
}

fn is_more_promising(a: Range, b: Range) -> Bool { hope(a).beats(hope(b)) }

fn middle(range: Range) -> Int { Int((i128(range.low) + range.high).floor_div(2)) }

// The most that a delay in the range can save beyond what its middle does, which is when every pair
// draws closer. It's none if that's so much that trying the middle couldn't lower the ceiling. For
// a single delay it's 0, so that one is always tried.
fn slack(range: Range, costs: Costs) -> Int? {
  per_pair = try Int.of((i128(range.high) - middle(range)) * costs.shift)
  total = try per_pair.checked_mul(range.most_pairs)
  if total < range.ceiling { total } else { none }
}

// It's at most half the range, and makes no more parts than there are coincidences to fill them.
fn part_width(range: Range, costs: Costs) -> i128 {
  span = i128(range.high) - range.low
  half = span / 2 + 1
  if range.coincidences > i128(range.most_pairs) * few_coincidences { return half }
  min(half, max(i128(costs.reach() / parts_per_reach), span / range.coincidences + 1))
}
