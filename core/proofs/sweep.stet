// Shows that the sweep's saving is always the one in the textbook's table.
//
// The heart of it is `are_offers_right`: the offer that's d deep in a side's stack is worth just
// what the other side's next event would gain in the table, if this side's last d events were gone.

part of sweep

import ../grid {
  flipping_keeps_best, latest_pairs_with_latest, next_column_gets_the_rest, places,
  rows_help_columns,
}
import ../tracks { are_in_order }

// The table that has this side's events as its rows.
spec fn Timeline.grid(self, other: Timeline, weights: Weights) -> Grid {
  Grid {
    rows: places(@marks, @delay, weights.shift),
    columns: places(other.marks, other.delay, weights.shift),
    full_saving: weights.full_saving,
  }
}

spec fn Timeline.faces(self, other: Timeline) -> Bool {
  are_in_order(@marks) and are_in_order(other.marks) and @wins_ties != other.wins_ties
}

// Whether event i is passed before the other side's event j. An index before the first event comes
// before everything, and one past the last comes after everything.
spec fn Timeline.precedes(self, i: Int, other: Timeline, j: Int) -> Bool {
  if i < 0 { return true }
  if i >= @marks.size or j < 0 { return false }
  j >= other.marks.size
    or @marks[i].time + @delay < other.marks[j].time + other.delay + Int(@wins_ties)
}

// Whether a sweep comes to a point where it has passed i events here and j there.
spec fn Timeline.meets(self, i: Int, other: Timeline, j: Int) -> Bool {
  0 <= i <= @marks.size
    and 0 <= j <= other.marks.size
    and @precedes(i - 1, other, j)
    and other.precedes(j - 1, self, i)
}

// Whether event i adds to the saving of all the events before it.
spec fn Timeline.gains(self, i: Int, other: Timeline, weights: Weights) -> Bool {
  opaque

  cells = @grid(other, weights)
  any j in 0..=other.marks.size {
    @meets(i, other, j) and @precedes(i, other, j) and cells.best(i + 1, j) > cells.best(i, j)
  }
}

// What an event at this place would gain from the offer that's `depth` below the top.
spec fn offered(offers: [Offer], depth: Int, place: Int, weights: Weights) -> Int {
  offer = offers.get(offers.size - 1 - depth) else return 0
  max(offer.worth + offer.time * weights.shift - place, 0)
}

// An offer doesn't matter if it will lie too deep for the other side's remaining events to reach.
spec fn are_offers_right(
  line: Timeline,
  other: Timeline,
  weights: Weights,
  offers: [Offer],
  i: Int,
  j: Int,
) -> Bool {
  opaque

  if offers.size > i { return false }
  cells = line.grid(other, weights)
  place = cells.columns.get(j) else return true
  every kept in 0..=i {
    line.precedes(kept - 1 + other.marks.size - j, other, j)
      or cells.gain(kept, j) == offered(offers, i - kept, place, weights)
  }
}

spec fn Side.is_record_right(self, other: Timeline, weights: Weights) -> Bool {
  every i, has_gained in @has_gained {
    has_gained == (i < @next and @line.gains(i, other, weights))
  }
}

// What holds of the two sides between any two steps of a sweep.
spec fn Side.is_in_step(self, other: Side, weights: Weights) -> Bool {
  @line.faces(other.line)
    and @line.meets(@next, other.line, other.next)
    and are_offers_right(@line, other.line, weights, @offers, @next, other.next)
    and are_offers_right(other.line, @line, weights, other.offers, other.next, @next)
    and @is_record_right(other.line, weights)
    and other.is_record_right(@line, weights)
}

spec fn Side.is_at_start(self) -> Bool {
  @next == 0 and @offers.is_empty() and not @has_gained.has(true)
}

spec fn Side.is_same_side(self, earlier: Side) -> Bool {
  identical(@line, earlier.line) and @has_gained.size == earlier.has_gained.size
}

spec fn Side.goes_next(self, other: Side) -> Bool { @line.precedes(@next, other.line, other.next) }

// The most that can be saved among the events that have been passed.
spec fn Side.saved(self, other: Side, weights: Weights) -> Int {
  @line.grid(other.line, weights).best(@next, other.next)
}

proof fn sides_agree(line: Timeline, other: Timeline, weights: Weights) {
  claim every i in 0..=line.marks.size {
    every j in 0..=other.marks.size {
      line.grid(other, weights).best(i, j) == other.grid(line, weights).best(j, i)
    }
  }
}

proof fn start_is_in_step(one: Side, other: Side, weights: Weights) {
  require one.line.faces(other.line), one.is_at_start(), other.is_at_start()
  claim one.is_in_step(other, weights)
}

// The other side's event j takes this side's top offer.
proof fn taking_an_offer(
  line: Timeline,
  other: Timeline,
  weights: Weights,
  offers: [Offer],
  i: Int,
  j: Int,
) {
  require line.faces(other), line.meets(i, other, j), other.precedes(j, line, i)
  require are_offers_right(line, other, weights, offers, i, j)

  spec cells = line.grid(other, weights)
  claim cells.gain(i, j) == offered(offers, 0, cells.columns[j], weights)
  claim if cells.gain(i, j) == 0 { are_offers_right(line, other, weights, [], i, j + 1) }
  claim if offers.size > 0 {
    are_offers_right(line, other, weights, offers[..offers.size - 1], i, j + 1)
  }

  if j + 1 < other.marks.size {
    // Each offer that's left moves up one place in the stack.
    prove every kept in 1..=i {
      cells.gain(kept, j + 1)
        == max(cells.gain(kept - 1, j) - (cells.columns[j + 1] - cells.columns[j]), 0)
    } by {
      next_column_gets_the_rest(cells, kept - 1, j)
    }

    prove every kept in 0..=i { cells.gain(kept, j) <= cells.gain(i, j) } by {
      more_rows_help_columns(cells, kept, i, j)
    }
  }
}

proof fn more_rows_help_columns(cells: Grid, fewer: Int, more: Int, j: Int) {
  require cells.is_sorted(), 0 <= fewer <= more <= cells.rows.size, 0 <= j < cells.columns.size
  decreases more
  claim cells.gain(fewer, j) <= cells.gain(more, j)

  if fewer < more {
    more_rows_help_columns(cells, fewer, more - 1, j)
    rows_help_columns(cells, more - 1, j)
  }
}

// This side's event i leaves an offer.
proof fn leaving_an_offer(
  line: Timeline,
  other: Timeline,
  weights: Weights,
  offers: [Offer],
  i: Int,
  j: Int,
  offer: Offer,
) {
  require line.faces(other), line.meets(i, other, j), line.precedes(i, other, j)
  require are_offers_right(line, other, weights, offers, i, j)

  spec cells = line.grid(other, weights)

  require offer.time == line.marks[i].time + line.delay
  require offer.worth == weights.full_saving - (cells.best(i + 1, j) - cells.best(i, j))

  claim are_offers_right(line, other, weights, offers + [offer], i + 1, j)

  if j < other.marks.size { latest_pairs_with_latest(cells, i, j) }
}

// If the other side has no offers, events that come before its next one gain nothing.
proof fn skipping(line: Timeline, other: Timeline, weights: Weights, from: Int, to: Int, j: Int) {
  require line.faces(other), line.meets(from, other, j), from <= to, line.precedes(to - 1, other, j)
  require are_offers_right(other, line, weights, [], j, from)
  decreases to - from
  claim line.meets(to, other, j) and are_offers_right(other, line, weights, [], j, to)
  claim line.grid(other, weights).best(to, j) == line.grid(other, weights).best(from, j)
  claim every i in from..to { not line.gains(i, other, weights) }

  if from < to {
    skipping(line, other, weights, from, to - 1, j)
    taking_an_offer(other, line, weights, [], j, to - 1)
  }
}

// What holds of a side between any two steps of the walk back. If one of the other side's events
// has been used up ahead of its turn, this side's latest event is one that the best pairing needs.
spec fn Side.can_retreat(self, other: Side, weights: Weights) -> Bool {
  @line.faces(other.line)
    and @next <= @line.marks.size
    and @has_gained.size == @line.marks.size
    and (every i, has_gained in @has_gained { has_gained == @line.gains(i, other.line, weights) })
    and @line.is_needed_if_ahead(@next - 1, other.line, other.next, weights)
}

spec fn Timeline.is_needed_if_ahead(
  self,
  i: Int,
  other: Timeline,
  j: Int,
  weights: Weights,
) -> Bool {
  cells = @grid(other, weights)
  @precedes(i, other, j) or cells.best(i + 1, j) > cells.best(i, j)
}

// Event i is later than the first j of the other side.
proof fn stepping_back(line: Timeline, other: Timeline, weights: Weights, i: Int, j: Int) {
  require line.faces(other), 0 <= i < line.marks.size, 0 <= j <= other.marks.size
  require other.precedes(j - 1, line, i), line.is_needed_if_ahead(i, other, j, weights)

  spec cells = line.grid(other, weights)
  claim if line.gains(i, other, weights) or not line.precedes(i, other, j) {
    j > 0
      and cells.best(i + 1, j) == cells.best(i, j - 1) + cells.pair_saving(i, j - 1)
      and cells.pair_saving(i, j - 1) > 0
      and line.is_needed_if_ahead(i - 1, other, j - 1, weights)
  } else {
    cells.best(i + 1, j) == cells.best(i, j)
  }

  // If event i is needed, its partner is the last of those j.
  if j > 0 {
    latest_pairs_with_latest(other.grid(line, weights), j - 1, i)
  }
}
