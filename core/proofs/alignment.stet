// Shows that the contenders' best stretch is the best for all the tracks, and that with free
// shifts, each stretch saves as much as any other.

part of alignment

proof fn equal_savings_share_a_winner(lean: Setup, whole: Setup, best: Candidate) {
  require lean.expected == whole.expected, lean.costs == whole.costs, lean.leeway == whole.leeway
  require lean.leeway.saves_as_much(lean.written, whole.written, lean.expected, lean.costs)
  require lean.is_best_up_to(lean.leeway.stretches.last, best)
  claim whole.is_best_up_to(whole.leeway.stretches.last, best)
}

proof fn every_stretch_ties(tracks: [Track], expected: [Event], costs: Costs) {
  claim every stretch: Millionths {
    every delay: Int {
      if costs.shift == 0 {
        most_saved(retimed(tracks, stretched(expected, stretch)), costs, delay)
          == most_saved(tracks, costs, delay)
      }
    }
  } by {
    retiming_is_free(tracks, stretched(expected, stretch), costs, delay)
  }
}

proof fn retiming_is_free(tracks: [Track], due: [Event], costs: Costs, delay: Int) {
  require costs.shift == 0
  claim most_saved(retimed(tracks, due), costs, delay) == most_saved(tracks, costs, delay)

  if tracks.last() is some(last) {
    retiming_is_free(tracks[..tracks.size - 1], due, costs, delay)
    moved = retimed(tracks, due)[tracks.size - 1]
    prove grid_of(moved, costs.weights(), delay).rows == grid_of(last, costs.weights(), delay).rows
  }
}
