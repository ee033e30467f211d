// Ties a survey to what the tracks really save. These are the three facts that a search rests on.

part of survey

import ../grid { Grid, flipping_keeps_best, grid_of, most_saved }

// No real pairing does better than giving each chooser its nearest partner.
pub proof fn ceiling_holds(survey: Survey, tracks: [Track], costs: Costs, delay: Int) {
  require survey.is_of(tracks, costs)
  claim most_saved(tracks, costs, delay) <= survey.ceiling(delay)

  lanes_bound_tracks(survey.lanes, tracks, costs, delay, delay, 0)
}

// A delay saves no more than another would if all of its pairs drew closer by their difference.
pub proof fn slack_holds(
  survey: Survey,
  tracks: [Track],
  costs: Costs,
  delay: Int,
  other: Int,
  per_pair: Int,
) {
  require survey.is_of(tracks, costs), max(delay - other, other - delay) * costs.shift <= per_pair
  claim most_saved(tracks, costs, delay)
    <= most_saved(tracks, costs, other) + per_pair * survey.most_pairs(delay)

  lanes_bound_tracks(survey.lanes, tracks, costs, delay, other, per_pair)
}

// The saving can only peak at a coincidence.
pub proof fn convex_between_coincidences(
  survey: Survey,
  tracks: [Track],
  costs: Costs,
  delay: Int,
) {
  require survey.is_of(tracks, costs), not survey.coincides(delay)
  claim 2 * most_saved(tracks, costs, delay)
    <= most_saved(tracks, costs, delay - 1) + most_saved(tracks, costs, delay + 1)

  tracks_are_convex(survey.lanes, tracks, costs, delay)
}

proof fn lanes_bound_tracks(
  lanes: [Lane],
  tracks: [Track],
  costs: Costs,
  delay: Int,
  other: Int,
  per_pair: Int,
) {
  require lanes.size == tracks.size, every at, lane in lanes { lane.is_of(tracks[at]) }
  require max(delay - other, other - delay) * costs.shift <= per_pair
  claim most_saved(tracks, costs, delay) <= ceiling_of(lanes, costs, delay)
  claim most_saved(tracks, costs, delay)
    <= most_saved(tracks, costs, other) + per_pair * most_pairs_of(lanes, costs, delay)

  if lanes.size > 0 {
    last = lanes.size - 1
    lanes_bound_tracks(lanes[..last], tracks[..last], costs, delay, other, per_pair)
    lane_bounds_track(lanes[last], tracks[last], costs, delay, other, per_pair)
  }
}

// The track's table, turned so that its rows are the lane's choosers.
spec fn chooser_grid(track: Track, costs: Costs, delay: Int) -> Grid {
  claim result.best_of_all() == grid_of(track, costs.weights(), delay).best_of_all()

  cells = grid_of(track, costs.weights(), delay)
  proof flipping_keeps_best(cells, cells.rows.size, cells.columns.size)
  if track.expected.size <= track.observed.size { cells } else { cells.flipped() }
}

// Where a lane keeps the event of a row or a column, since a mirrored one is backward.
spec fn lane_index(track: Track, size: Int, at: Int) -> Int {
  if track.expected.size <= track.observed.size { at } else { size - 1 - at }
}

proof fn lane_matches_grid(lane: Lane, track: Track, costs: Costs, delay: Int, i: Int, j: Int) {
  require lane.is_of(track), 0 <= i < lane.choosers.size, 0 <= j < lane.partners.size

  spec chooser = lane.choosers[lane_index(track, lane.choosers.size, i)]
  spec partner = lane.partners[lane_index(track, lane.partners.size, j)]
  claim chooser_grid(track, costs, delay).pair_saving(i, j)
    == saving_between(partner, chooser + delay, lane.weights(costs))

  if track.expected.size <= track.observed.size {
    prove partner - chooser == track.observed[j].time - track.expected[i].time
  } else {
    prove partner - chooser == track.observed[i].time - track.expected[j].time
  }
}

proof fn lane_bounds_track(
  lane: Lane,
  track: Track,
  costs: Costs,
  delay: Int,
  other: Int,
  per_pair: Int,
) {
  require lane.is_of(track), max(delay - other, other - delay) * costs.shift <= per_pair

  spec saved = grid_of(track, costs.weights(), delay).best_of_all()
  claim saved <= lane.ceiling(lane.choosers.size, costs, delay)
  claim saved
    <= grid_of(track, costs.weights(), other).best_of_all()
      + per_pair * lane.most_pairs(lane.choosers.size, costs, delay)

  cells = chooser_grid(track, costs, delay)
  nearby = chooser_grid(track, costs, other)
  caps = row_caps(lane, track, costs, delay)
  prove every i in 0..cells.rows.size {
    every j in 0..cells.columns.size { is_capped(cells, nearby, caps[i], per_pair, i, j) }
  } by {
    cell_is_capped(lane, track, costs, delay, other, per_pair, i, j)
  }

  caps_bound_grid(cells, nearby, caps, per_pair, cells.rows.size, cells.columns.size)
}

// The most that each row can save.
spec fn row_caps(lane: Lane, track: Track, costs: Costs, delay: Int) -> List<Int> {
  opaque
  spec size = lane.choosers.size
  claim result.size == size
  claim every i in 0..size {
    result[i] == nearest_saving(
      lane.partners,
      lane.choosers[lane_index(track, size, i)] + delay,
      lane.weights(costs),
    )
  }

  claim result.sum() == lane.ceiling(size, costs, delay)
  claim result.count(cap => cap > 0) == lane.most_pairs(size, costs, delay)

  caps = lane.choosers.map(
    chooser => nearest_saving(lane.partners, chooser + delay, lane.weights(costs))
  )
  prove every few in 0..=size { caps[..few].sum() == lane.ceiling(few, costs, delay) }
  prove every few in 0..=size {
    caps[..few].count(cap => cap > 0) == lane.most_pairs(few, costs, delay)
  }

  if track.expected.size <= track.observed.size { caps } else { caps.reversed() }
}

spec fn is_capped(cells: Grid, nearby: Grid, cap: Int, per_pair: Int, i: Int, j: Int) -> Bool {
  require 0 <= i < cells.rows.size, 0 <= j < cells.columns.size, have_one_shape(cells, nearby)

  cells.pair_saving(i, j) <= min(cap, nearby.pair_saving(i, j) + per_pair)
}

spec fn have_one_shape(a: Grid, b: Grid) -> Bool {
  a.rows.size == b.rows.size and a.columns.size == b.columns.size
}

proof fn cell_is_capped(
  lane: Lane,
  track: Track,
  costs: Costs,
  delay: Int,
  other: Int,
  per_pair: Int,
  i: Int,
  j: Int,
) {
  require lane.is_of(track), max(delay - other, other - delay) * costs.shift <= per_pair
  require 0 <= i < lane.choosers.size, 0 <= j < lane.partners.size

  spec cap = row_caps(lane, track, costs, delay)[i]
  claim is_capped(
    chooser_grid(track, costs, delay),
    chooser_grid(track, costs, other),
    cap,
    per_pair,
    i,
    j,
  )

  lane_matches_grid(lane, track, costs, delay, i, j)
  lane_matches_grid(lane, track, costs, other, i, j)
}

proof fn caps_bound_grid(cells: Grid, nearby: Grid, caps: [Int], per_pair: Int, i: Int, j: Int) {
  require have_one_shape(cells, nearby), caps.size == cells.rows.size, per_pair >= 0
  require 0 <= i <= cells.rows.size, 0 <= j <= cells.columns.size, every cap in caps { cap >= 0 }
  require every row in 0..cells.rows.size {
    every column in 0..cells.columns.size {
      is_capped(cells, nearby, caps[row], per_pair, row, column)
    }
  }

  decreases i + j
  claim cells.best(i, j) <= caps[..i].sum()
  claim cells.best(i, j) <= nearby.best(i, j) + per_pair * caps[..i].count(cap => cap > 0)

  if i > 0 and j > 0 {
    caps_bound_grid(cells, nearby, caps, per_pair, i - 1, j)
    caps_bound_grid(cells, nearby, caps, per_pair, i, j - 1)
    caps_bound_grid(cells, nearby, caps, per_pair, i - 1, j - 1)
  }
}

proof fn tracks_are_convex(lanes: [Lane], tracks: [Track], costs: Costs, delay: Int) {
  require lanes.size == tracks.size
  require every at, lane in lanes { lane.is_of(tracks[at]) and not lane.coincides(delay) }
  claim 2 * most_saved(tracks, costs, delay)
    <= most_saved(tracks, costs, delay - 1) + most_saved(tracks, costs, delay + 1)

  if lanes.last() is some(lane) {
    last = lanes.size - 1
    tracks_are_convex(lanes[..last], tracks[..last], costs, delay)
    grid_is_convex(lane, tracks[last], costs, delay, lane.choosers.size, lane.partners.size)
  }
}

proof fn grid_is_convex(lane: Lane, track: Track, costs: Costs, delay: Int, i: Int, j: Int) {
  require lane.is_of(track), not lane.coincides(delay)
  require 0 <= i <= lane.choosers.size, 0 <= j <= lane.partners.size
  decreases i + j

  spec before = chooser_grid(track, costs, delay - 1)
  spec cells = chooser_grid(track, costs, delay)
  spec after = chooser_grid(track, costs, delay + 1)
  claim 2 * cells.best(i, j) <= before.best(i, j) + after.best(i, j)

  if i > 0 and j > 0 {
    grid_is_convex(lane, track, costs, delay, i - 1, j)
    grid_is_convex(lane, track, costs, delay, i, j - 1)
    grid_is_convex(lane, track, costs, delay, i - 1, j - 1)
    cell_is_straight(lane, track, costs, delay, i - 1, j - 1)
  }
}

proof fn cell_is_straight(lane: Lane, track: Track, costs: Costs, delay: Int, i: Int, j: Int) {
  require lane.is_of(track), not lane.coincides(delay)
  require 0 <= i < lane.choosers.size, 0 <= j < lane.partners.size
  claim 2 * chooser_grid(track, costs, delay).pair_saving(i, j)
    == chooser_grid(track, costs, delay - 1).pair_saving(i, j)
      + chooser_grid(track, costs, delay + 1).pair_saving(i, j)

  lane_matches_grid(lane, track, costs, delay - 1, i, j)
  lane_matches_grid(lane, track, costs, delay, i, j)
  lane_matches_grid(lane, track, costs, delay + 1, i, j)
}
