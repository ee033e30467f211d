// Shows that the search can't miss the best delay, which is called the winner here. Until that has
// been tried, some waiting range holds it, and such a range always has hope.

part of search

// Tries each delay in turn.
spec fn winner(tracks: [Track], costs: Costs, low: Int, high: Int) -> Int {
  opaque

  decreases max(high - low, 0)
  claim if low <= high { is_winner(result, tracks, costs, low, high) }

  if high <= low { return low }
  leader = winner(tracks, costs, low, high - 1)
  if outranks(high, leader, tracks, costs) { high } else { leader }
}

spec fn Search.winner(self) -> Int { winner(@tracks, @costs, @low, @high) }
spec fn Search.winning_saving(self) -> Int { most_saved(@tracks, @costs, @winner()) }
spec fn Search.has_won(self) -> Bool { @best.delay == @winner() }
spec fn Search.allows(self, range: Range) -> Bool { @low <= range.low <= range.high <= @high }

// Whether the winner is a coincidence in this range, and the range's bounds are true of it.
spec fn Search.holds_winner(self, range: Range) -> Bool {
  @bounds.coincides(@winner())
    and range.low <= @winner() <= range.high
    and 0 < @winning_saving() <= range.ceiling
    and @bounds.most_pairs(@winner()) <= range.most_pairs
}

spec fn Search.is_winning_peak(self, peak: Peak) -> Bool {
  peak.delay == @winner() and @winning_saving() <= peak.ceiling
}

spec fn Search.lists_winner(self, peaks: [Peak]) -> Bool {
  any peak in peaks { @is_winning_peak(peak) }
}

spec fn Search.awaits_winner(self, waiting: Heap<Range>) -> Bool {
  any range in waiting.items() { @holds_winner(range) }
}

spec fn Search.is_queue(self, waiting: Heap<Range>) -> Bool {
  is_heap(waiting.items(), is_more_promising) and every range in waiting.items() { @allows(range) }
}

spec fn is_nearest_zero(delay: Int, low: Int, high: Int) -> Bool {
  low <= high and delay == max(low, min(high, 0))
}

proof fn common_tracks_save_it_all(tracks: [Track], costs: Costs) {
  spec common = tracks.filter(track => track.can_pair())
  claim every delay: Int {
    most_saved(common, costs, delay) == most_saved(tracks, costs, delay)
  }

  if not tracks.is_empty() { common_tracks_save_it_all(tracks[..tracks.size - 1], costs) }
}

proof fn every_delay_ties(tracks: [Track], costs: Costs, low: Int, high: Int, first: Int) {
  require is_nearest_zero(first, low, high)
  require every track in tracks {
    costs.shift == 0 or track.expected.is_empty() or track.observed.is_empty()
  }

  claim is_winner(first, tracks, costs, low, high)

  prove every other in low..=high {
    most_saved(tracks, costs, other) == most_saved(tracks, costs, first)
  } by {
    two_delays_tie(tracks, costs, first, other)
  }
}

proof fn two_delays_tie(tracks: [Track], costs: Costs, one: Int, other: Int) {
  require every track in tracks {
    costs.shift == 0 or track.expected.is_empty() or track.observed.is_empty()
  }

  claim most_saved(tracks, costs, one) == most_saved(tracks, costs, other)

  if tracks.last() is some(last) {
    two_delays_tie(tracks[..tracks.size - 1], costs, one, other)
    if costs.shift == 0 {
      prove grid_of(last, costs.weights(), one).rows == grid_of(last, costs.weights(), other).rows
    }
  }
}

// Away from a coincidence, a delay that beats its neighbor toward 0 loses to its other neighbor.
proof fn winner_is_tried_or_coincides(
  bounds: Survey,
  tracks: [Track],
  costs: Costs,
  low: Int,
  high: Int,
  first: Int,
) {
  require bounds.is_of(tracks, costs), is_nearest_zero(first, low, high)

  spec best = winner(tracks, costs, low, high)
  claim best == first
    or best == low
    or best == high
    or (bounds.coincides(best) and 0 < most_saved(tracks, costs, best) <= bounds.ceiling(best))

  if best != first and low < best < high {
    prove outranks(best, first, tracks, costs) and most_saved(tracks, costs, first) >= 0
    survey.ceiling_holds(bounds, tracks, costs, best)
    if not bounds.coincides(best) {
      survey.convex_between_coincidences(bounds, tracks, costs, best)
    }
  }
}

proof fn slack_covers_winner(search: Search, range: Range, center: Int, more: Int) {
  require center - range.low <= range.high - center
  require more == (range.high - center) * search.costs.shift * range.most_pairs
  claim if search.holds_winner(range) {
    search.winning_saving() <= most_saved(search.tracks, search.costs, center) + more
  }

  if search.holds_winner(range) {
    per_pair = (range.high - center) * search.costs.shift
    survey.slack_holds(
      search.bounds,
      search.tracks,
      search.costs,
      search.winner(),
      center,
      per_pair,
    )
  }
}

proof fn some_run_lists_winner(search: Search, peaks: [Peak], is_hopeless: fn(Peak) -> Bool) {
  claim if any peak in peaks { search.is_winning_peak(peak) and not is_hopeless(peak) } {
    any run in peaks.split_where(is_hopeless) { search.lists_winner(run) }
  }

  if peaks.find_where(is_hopeless) is some(end) {
    some_run_lists_winner(search, peaks[end + 1..], is_hopeless)
  }
}

proof fn runs_stay_in_order(peaks: [Peak], is_hopeless: fn(Peak) -> Bool) {
  require are_by_delay(peaks)
  claim every run in peaks.split_where(is_hopeless) { are_by_delay(run) }

  if peaks.find_where(is_hopeless) is some(end) {
    runs_stay_in_order(peaks[end + 1..], is_hopeless)
  }
}
