// Finds the delay that gives the smallest distance, exactly, by branch and bound.
//
// Any one pairing's cost is a convex function of the delay, which only bends where a pair
// coincides. So the best delay that's nearest to 0 is 0 itself, an end of the allowed range, or a
// coincidence: a delay that puts an expected event exactly on an observed one with its label. There
// are far too many of those to try, so the search divides ranges of them, most promising
// first, and discards each range that can't beat the best delay so far.

part proofs/search

import ./costs { Costs }
import ./grid { grid_of, most_saved }
import ./survey { Peak, Range, Survey, are_by_delay }
import ./sweep
import ./tracks { Track }

// A range is halved until it has about this many coincidences for each of the survey's choosers,
// and then those are bounded one by one. Choosers with no partner in the range count too, since
// each halving visits them all. This only affects speed and memory.
const few_coincidences = 4

type Trial { delay: Int, saving: Int }

type Search { tracks: [Track], costs: Costs, bounds: Survey, low: Int, high: Int, best: Trial }
  claim every track in @tracks { track.is_sorted() }

  // Each step of a search visits all of its tracks, so one that can't pair would slow every step.
  claim every track in @tracks { track.expected.size > 0 and track.observed.size > 0 }
  claim @bounds.is_of(@tracks, @costs)
  claim @low <= @best.delay <= @high and @best.saving == most_saved(@tracks, @costs, @best.delay)

// Of equally good delays, returns the one nearest to 0, and the positive one if there are two.
pub fn best_delay(tracks: [Track], costs: Costs, low: Int, high: Int) -> Int {
  require low <= high
  proved require every track in tracks { track.is_sorted() }
  claim is_winner(result, tracks, costs, low, high)
  claim if costs.shift == 0 { result == nearest_zero(low, high) }

  if low == high { return low }
  common = tracks.filter(track => track.can_pair())
  first = nearest_zero(low, high)
  proof common_tracks_save_it_all(tracks, costs)
  if costs.shift == 0 or common.is_empty() {
    proof every_delay_ties(tracks, costs, low, high, first)
    return first
  }

  best = Trial.at(common, costs, first)
  var search = Search { tracks: common, costs, bounds: Survey.new(common, costs), low, high, best }
  _ = search.try_delay(low)
  _ = search.try_delay(high)
  proof winner_is_tried_or_coincides(search.bounds, common, costs, low, high, first)
  if search.bounds.range(low, high) is some(whole) { search.explore(whole) }
  search.best.delay
}

// Whether one delay saves more than another, or as much and is nearer to 0, or else is the positive
// one.
pub spec fn outranks(delay: Int, other: Int, tracks: [Track], costs: Costs) -> Bool {
  lead = most_saved(tracks, costs, delay) - most_saved(tracks, costs, other)
  lead > 0 or (lead == 0 and wins_tie(delay, other))
}

pub spec fn wins_tie(delay: Int, other: Int) -> Bool {
  max(delay, -delay) < max(other, -other) or (delay == -other and delay > 0)
}

pub spec fn is_winner(delay: Int, tracks: [Track], costs: Costs, low: Int, high: Int) -> Bool {
  low <= delay <= high
    and every other in low..=high { other == delay or outranks(delay, other, tracks, costs) }
}

fn Search.explore(edit self, whole: Range) {
  proved require @allows(whole)
  claim identical(self, Search { ..old self, best: @best })
  claim if (old self).has_won() or @holds_winner(whole) { @has_won() }

  choosers = @tracks.sum(track => min(track.expected.size, track.observed.size))
  var waiting = Heap.of([whole], is_more_promising)
  while waiting.pop(is_more_promising) is some(range) and @has_hope(range) {
    invariant @is_queue(waiting)
    invariant if (old self).has_won() or @holds_winner(whole) {
      @has_won() or @awaits_winner(waiting)
    }

    if range.coincidences <= choosers * few_coincidences {
      @settle(@tightened(range))
    } else {
      @halve(@tightened(range), edit waiting)
    }
  }
}

// Finishes a narrow range. If its pieces waited behind the wide ones, they'd fill the memory.
fn Search.settle(edit self, narrow: Range) {
  proved require @allows(narrow)
  claim identical(self, Search { ..old self, best: @best })
  claim if (old self).has_won() or @holds_winner(narrow) { @has_won() }

  if not @has_hope(narrow) { return }
  proof survey.ceiling_holds(@bounds, @tracks, @costs, @winner())
  peaks = @bounds.peaks(narrow.low, narrow.high)

  // Unless events compete for partners, a peak's ceiling is exact, and this rules out the others.
  if peaks.max_by(peak => peak_hope(peak).merit()) is some(top) and peak_hope(top).beats(@best) {
    _ = @try_delay(top.delay)
  }

  var waiting = @hopeful_pieces(narrow, peaks)
  while waiting.pop(is_more_promising) is some(range) and @has_hope(range) {
    invariant @is_queue(waiting)
    invariant if (old self).has_won() or @holds_winner(narrow) {
      @has_won() or @awaits_winner(waiting)
    }

    @halve(@tightened(range), edit waiting)
  }
}

// Queues each run of a narrow range's peaks that might beat the best so far.
fn Search.hopeful_pieces(self, narrow: Range, peaks: [Peak]) -> Heap<Range> {
  proved require are_by_delay(peaks), every peak in peaks { @low <= peak.delay <= @high }
  spec is_sought = not @has_won() and @holds_winner(narrow)
  claim @is_queue(result)
  claim if is_sought and @lists_winner(peaks) { @awaits_winner(result) }

  runs = peaks.split_where(peak => not peak_hope(peak).beats(@best))
  proof runs_stay_in_order(peaks, peak => not peak_hope(peak).beats(@best))
  proof some_run_lists_winner(self, peaks, peak => not peak_hope(peak).beats(@best))

  var waiting = Heap<Range>()
  for at, run in runs {
    invariant @is_queue(waiting)
    invariant every k in 0..at {
      if is_sought and @lists_winner(runs[k]) { @awaits_winner(waiting) }
    }

    top = run.max_by(peak => peak.ceiling) else continue
    piece = Range {
      ..narrow,
      low: run[0].delay,
      high: run[run.size - 1].delay,
      ceiling: top.ceiling,
    }

    prove if is_sought and @lists_winner(run) { @holds_winner(piece) }
    waiting.push(piece, is_more_promising)
  }

  waiting
}

// Queues each half of a range that might beat the best so far.
fn Search.halve(self, range: Range, edit waiting: Heap<Range>) {
  proved require @allows(range), @is_queue(waiting)
  claim @is_queue(waiting)
  claim if @awaits_winner(old waiting) { @awaits_winner(waiting) }
  claim if @holds_winner(range) and range.low < range.high { @has_won() or @awaits_winner(waiting) }

  if range.low == range.high or not @has_hope(range) { return }
  @queue_part(range, range.low, middle(range), edit waiting)
  @queue_part(range, middle(range) + 1, range.high, edit waiting)
}

fn Search.queue_part(self, whole: Range, low: Int, high: Int, edit waiting: Heap<Range>) {
  proved require @low <= low <= high <= @high, @is_queue(waiting)
  claim @is_queue(waiting)
  claim if @awaits_winner(old waiting) { @awaits_winner(waiting) }
  claim if @holds_winner(whole) and low <= @winner() <= high {
    @has_won() or @awaits_winner(waiting)
  }

  proof survey.ceiling_holds(@bounds, @tracks, @costs, @winner())
  var piece = @bounds.range(low, high) else return
  piece.ceiling = min(piece.ceiling, whole.ceiling)
  if @has_hope(piece) { waiting.push(piece, is_more_promising) }
}

// Tries the range's middle, if that could lower its ceiling.
fn Search.tightened(edit self, range: Range) -> Range {
  proved require @allows(range)
  claim identical(self, Search { ..old self, best: @best })
  claim result.low == range.low and result.high == range.high
  claim if @holds_winner(range) { @holds_winner(result) }
  claim if (old self).has_won() or (@holds_winner(range) and range.low == range.high) { @has_won() }

  more = slack(range, @costs) else return range
  proof slack_covers_winner(self, range, middle(range), more)
  Range { ..range, ceiling: min(range.ceiling - more, @try_delay(middle(range))) + more }
}

// Returns what the delay saves, and keeps it if it's the best so far.
fn Search.try_delay(edit self, delay: Int) -> Int {
  proved require @low <= delay <= @high
  claim identical(self, Search { ..old self, best: @best })
  claim result == most_saved(@tracks, @costs, delay)
  claim if (old self).has_won() or delay == @winner() { @has_won() }

  trial = Trial.at(@tracks, @costs, delay)
  if trial.beats(@best) { @best = trial }
  trial.saving
}

fn Search.has_hope(self, range: Range) -> Bool { hope(range).beats(@best) }

fn nearest_zero(low: Int, high: Int) -> Int { max(low, min(high, 0)) }

fn Trial.at(tracks: [Track], costs: Costs, delay: Int) -> Trial {
  proved require every track in tracks { track.is_sorted() }
  claim result.delay == delay and result.saving == most_saved(tracks, costs, delay)

  Trial { delay, saving: saving_at(tracks, costs, delay) }
}

// How much less the cheapest pairing at this delay costs than leaving every event unmatched.
pub fn saving_at(tracks: [Track], costs: Costs, delay: Int) -> Int {
  proved require every track in tracks { track.is_sorted() }
  claim result == most_saved(tracks, costs, delay)

  tracks.sum(track => Int(sweep.best_saving(track, costs.weights(), delay)))
}

fn Trial.beats(self, other: Trial) -> Bool { @merit() > other.merit() }
fn Trial.merit(self) -> (Int, i128, Int) { (@saving, -i128(@delay).abs(), @delay) }

// No delay in the range beats this.
fn hope(range: Range) -> Trial {
  Trial { delay: nearest_zero(range.low, range.high), saving: range.ceiling }
}

fn peak_hope(peak: Peak) -> Trial { Trial { delay: peak.delay, saving: peak.ceiling } }

fn is_more_promising(a: Range, b: Range) -> Bool { hope(a).beats(hope(b)) }

fn middle(range: Range) -> Int { Int((i128(range.low) + range.high).floor_div(2)) }

// The most that a delay in the range can save beyond what its middle does, which is when every pair
// draws closer. It's none if that's so much that trying the middle couldn't lower the ceiling. For
// a single delay it's 0, so that one is always tried.
fn slack(range: Range, costs: Costs) -> Int? {
  per_pair = try Int.of((i128(range.high) - middle(range)) * costs.shift)
  total = try per_pair.checked_mul(range.most_pairs)
  if total < range.ceiling { total } else { none }
}
