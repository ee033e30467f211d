// Shows that with free shifts, each stretch saves as much as any other.

part of alignment

proof fn every_stretch_ties(tracks: [Track], expected: [Event], costs: Costs) {
  claim every stretch: Millionths {
    every delay: Int {
      if costs.shift == 0 {
        most_saved(retimed(tracks, stretched(expected, stretch)), costs, delay)
          == most_saved(tracks, costs, delay)
      }
    }
  } by {
    retiming_is_free(tracks, stretched(expected, stretch), costs, delay)
  }
}

proof fn retiming_is_free(tracks: [Track], due: [Event], costs: Costs, delay: Int) {
  require costs.shift == 0
  claim most_saved(retimed(tracks, due), costs, delay) == most_saved(tracks, costs, delay)

  if tracks.last() is some(last) {
    retiming_is_free(tracks[..tracks.size - 1], due, costs, delay)
    moved = retimed(tracks, due)[tracks.size - 1]
    prove grid_of(moved, costs.weights(), delay).rows == grid_of(last, costs.weights(), delay).rows
  }
}
