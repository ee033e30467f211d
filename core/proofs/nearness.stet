// Shows that weighing by nearness makes as many pairs as it can, so that with free shifts, its best
// pairing is one of the cheapest.

part of comparison

import ../grid { Grid }
import ../sweep { Step, is_best_walk }

proof fn nearest_walk_is_cheapest(steps: [Step], track: Track, costs: Costs, delay: Int) {
  require track.is_sorted(), Int.min_value() <= delay <= Int.max_value()
  require is_best_walk(steps, grid_of(track, costs.pairing_weights(), delay), 0, 0)
  claim is_best_walk(steps, grid_of(track, costs.weights(), delay), 0, 0)

  if costs.shift == 0 {
    walks_agree(
      steps,
      grid_of(track, nearness, delay),
      grid_of(track, costs.weights(), delay),
      0,
      0,
    )
  }
}

// Whether all the places are 0.
spec fn is_free(cells: Grid) -> Bool {
  cells.full_saving > 0
    and (every row in cells.rows { row == 0 })
    and (every column in cells.columns { column == 0 })
}

// Whether all the places lie in a span around 0 that's narrower than the full saving.
spec fn is_narrow(cells: Grid) -> Bool {
  (every row in cells.rows { -cells.full_saving < 2 * row < cells.full_saving })
    and (every column in cells.columns { -cells.full_saving < 2 * column < cells.full_saving })
}

proof fn walks_agree(steps: [Step], near: Grid, free: Grid, i: Int, j: Int) {
  require near.is_sorted(), is_narrow(near), is_free(free)
  require near.rows.size == free.rows.size, near.columns.size == free.columns.size
  require is_best_walk(steps, near, i, j)
  decreases steps.size
  claim is_best_walk(steps, free, i, j)

  if steps.last() is some(step) {
    next_i = i + Int(step != :extra)
    next_j = j + Int(step != :missing)
    walks_agree(steps[..steps.size - 1], near, free, next_i, next_j)
    free_grid_counts_pairs(free, i, j)
    free_grid_counts_pairs(free, next_i, next_j)

    // A best walk can't drop an event from the side that has had fewer, since that would lose.
    if step == :missing and i < j { scarce_row_saves(near, i, j) }
    if step == :extra and j < i {
      scarce_row_saves(near.flipped(), j, i)
      grid.flipping_keeps_best(near, i, j)
      grid.flipping_keeps_best(near, i, j + 1)
    }
  }
}

proof fn free_grid_counts_pairs(free: Grid, i: Int, j: Int) {
  require is_free(free), 0 <= i <= free.rows.size, 0 <= j <= free.columns.size
  decreases i + j
  claim free.best(i, j) == free.full_saving * min(i, j)

  if i > 0 and j > 0 {
    free_grid_counts_pairs(free, i - 1, j)
    free_grid_counts_pairs(free, i, j - 1)
    free_grid_counts_pairs(free, i - 1, j - 1)
  }
}

// While a column is spare, one more row adds at least the distance from the latest place so far to
// the end of the span.
proof fn scarce_row_saves(near: Grid, i: Int, j: Int) {
  require near.is_sorted(), is_narrow(near), 0 <= i < near.rows.size, i < j <= near.columns.size
  decreases i + j
  claim 2 * (near.best(i + 1, j) - near.best(i, j))
    >= near.full_saving - 2 * max(near.rows[i], near.columns[j - 1])

  if i > 0 {
    scarce_row_saves(near, i - 1, j)
    scarce_row_saves(near, i - 1, j - 1)
  }
}
