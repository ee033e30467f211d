// Victor and Purpura's table for one track, which the proofs use as the meaning of "cheapest".
// Nothing here is ever run.

import ./costs { Costs, Weights }
import ./tracks { Mark, Track, are_in_order, is_ascending }

// There's a row for each event of one side, and a column for each of the other. Each holds its
// event's place, which is its time multiplied by the cost of a shift.
pub spec data Grid { rows: List<Int>, columns: List<Int>, full_saving: Int }

pub spec fn grid_of(track: Track, weights: Weights, delay: Int) -> Grid {
  Grid {
    rows: places(track.expected, delay, weights.shift),
    columns: places(track.observed, 0, weights.shift),
    full_saving: weights.for_label(track.is_optional).full_saving,
  }
}

pub spec fn places(marks: [Mark], delay: Int, shift: Int) -> List<Int> {
  opaque

  claim result.size == marks.size
  claim every at in 0..marks.size { result[at] == (marks[at].time + delay) * shift }
  claim if shift >= 0 and are_in_order(marks) { is_ascending(result) }

  marks.map(mark => (mark.time + delay) * shift)
}

pub spec fn Grid.is_sorted(self) -> Bool { is_ascending(@rows) and is_ascending(@columns) }

pub spec fn Grid.flipped(self) -> Grid { Grid { ..self, rows: @columns, columns: @rows } }

// What's saved by pairing a row with a column, in place of dropping both. It can be negative.
pub spec fn Grid.pair_saving(self, i: Int, j: Int) -> Int {
  require 0 <= i < @rows.size, 0 <= j < @columns.size

  @full_saving - max(@rows[i] - @columns[j], @columns[j] - @rows[i])
}

// The most that the first i rows and j columns can save.
pub spec fn Grid.best(self, i: Int, j: Int) -> Int {
  opaque

  decreases max(i, 0) + max(j, 0)
  claim result >= 0

  if not (0 < i <= @rows.size and 0 < j <= @columns.size) { return 0 }
  max(max(@best(i - 1, j), @best(i, j - 1)), @best(i - 1, j - 1) + @pair_saving(i - 1, j - 1))
}

pub spec fn Grid.best_of_all(self) -> Int { @best(@rows.size, @columns.size) }

// The most that all the tracks can save at one delay.
pub spec fn most_saved(tracks: [Track], costs: Costs, delay: Int) -> Int {
  most_saved_by(tracks, costs.weights(), delay)
}

pub spec fn most_saved_by(tracks: [Track], weights: Weights, delay: Int) -> Int {
  tracks.sum(track => grid_of(track, weights, delay).best_of_all())
}

// What column j adds to the saving of the first i rows and the columns before it.
pub spec fn Grid.gain(self, i: Int, j: Int) -> Int { @best(i, j + 1) - @best(i, j) }

pub proof fn flipping_keeps_best(grid: Grid, i: Int, j: Int) {
  decreases max(i, 0) + max(j, 0)
  claim grid.flipped().best(j, i) == grid.best(i, j)

  if i > 0 and j > 0 {
    flipping_keeps_best(grid, i - 1, j)
    flipping_keeps_best(grid, i, j - 1)
    flipping_keeps_best(grid, i - 1, j - 1)
  }
}

// If the latest event is paired at all, it may as well be with the other side's latest.
pub proof fn latest_pairs_with_latest(grid: Grid, i: Int, j: Int) {
  require grid.is_sorted(), 0 <= i < grid.rows.size, 0 <= j < grid.columns.size
  require grid.rows[i] <= grid.columns[j]
  claim grid.best(i + 1, j + 1)
    == max(grid.best(i + 1, j), grid.best(i, j) + grid.pair_saving(i, j))

  if i > 0 { latest_pairs_with_latest(grid, i - 1, j) }
}

// One more row never makes a column gain less. This and the next lemma prove each other.
pub proof fn rows_help_columns(grid: Grid, i: Int, j: Int) {
  require grid.is_sorted(), 0 <= i < grid.rows.size, 0 <= j < grid.columns.size
  decreases (i + j, 1 + Int(grid.rows[i] > grid.columns[j]))
  claim grid.gain(i, j) <= grid.gain(i + 1, j)

  if grid.rows[i] > grid.columns[j] {
    rows_help_columns(grid.flipped(), j, i)
    flipping_keeps_best(grid, i, j)
  } else if i > 0 {
    latest_pairs_with_latest(grid, i - 1, j)
    rows_compete(grid, i, j)
  }
}

// A row adds no more than the one before it did, plus the distance between them.
proof fn rows_compete(grid: Grid, i: Int, j: Int) {
  require grid.is_sorted(), 0 < i < grid.rows.size, 0 <= j <= grid.columns.size
  decreases (i + j, 0)
  claim grid.best(i + 1, j) - grid.best(i, j)
    <= grid.best(i, j) - grid.best(i - 1, j) + grid.rows[i] - grid.rows[i - 1]

  if j > 0 {
    rows_compete(grid, i, j - 1)
    rows_help_columns(grid, i - 1, j - 1)
  }
}

// Of two columns that come after the rows, the second gains what the first would without the last
// row, less the distance between them. That's why a sweep can keep its offers in a stack.
pub proof fn next_column_gets_the_rest(grid: Grid, i: Int, j: Int) {
  require grid.is_sorted(), 0 <= i < grid.rows.size, 0 <= j < grid.columns.size - 1
  require grid.rows[i] <= grid.columns[j]
  claim grid.gain(i + 1, j + 1) == max(grid.gain(i, j) - (grid.columns[j + 1] - grid.columns[j]), 0)

  rows_help_columns(grid, i, j)
  latest_pairs_with_latest(grid, i, j)
}
