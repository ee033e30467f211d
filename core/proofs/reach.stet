// Shows that the events which are left out change no saving, at any allowed stretch and delay.

part of reach

import ../grid { Grid, grid_of, most_saved, places }
import ../tempo {
  all_fit, are_as_written, origin_of, retimed, retimed_marks, stretched, stretched_time,
}
import ../tracks { are_in_order }

// Whether no allowed stretch puts one of the marks at a time from `from` to before `until`.
spec fn Leeway.avoids(self, marks: [Mark], from: Int, until: Int) -> Bool {
  every mark in marks { @skips(mark.time, from, until) }
}

spec fn Leeway.skips(self, time: Int, from: Int, until: Int) -> Bool {
  every stretch: Int {
    if @stretches.allows(stretch) { not (from <= stretched_time(time, @origin, stretch) < until) }
  }
}

// Whether each allowed stretch leaves all the marks before this time.
spec fn Leeway.fall_short(self, marks: [Mark], time: Int) -> Bool {
  every mark in marks {
    every stretch: Int {
      if @stretches.allows(stretch) { stretched_time(mark.time, @origin, stretch) < time }
    }
  }
}

spec fn Scan.holds_at(self, time: Int, marks: [Mark], leeway: Leeway) -> Bool {
  @start <= marks.size
    and @upcoming.size == marks.size
    and leeway.fall_short(marks[..@start], time)
    and every at, mark in marks { leeway.skips(mark.time, time, @upcoming[at]) }
}

// Only a clear outlook lets an event be left out, so the others needn't be true of anything.
spec fn Outlook.holds_at(self, time: Int, marks: [Mark], leeway: Leeway) -> Bool {
  if self is :clear_until(until) { leeway.avoids(marks, time, until) } else { true }
}

spec fn Leeway.is_far(self, time: Int, marks: [Mark], reach: Int) -> Bool {
  opaque

  @avoids(marks, time - @high - reach, time - @low + reach + 1)
}

// The observed marks that some expected one can come this near to.
spec fn Leeway.near_ones(self, observed: [Mark], marks: [Mark], reach: Int) -> List<Mark> {
  observed.filter(seen => not @is_far(seen.time, marks, reach))
}

// Whether these marks are in order, and differ from the track's observed ones only out of reach.
spec fn Leeway.keeps_near_ones(self, kept: [Mark], track: Track, reach: Int) -> Bool {
  are_in_order(kept)
    and @near_ones(kept, track.expected, reach) == @near_ones(track.observed, track.expected, reach)
}

// Whether these are positions of observed marks, in order, and each that's passed over is far.
spec fn Leeway.picks_near_ones(
  self,
  positions: [Size],
  observed: [Mark],
  marks: [Mark],
  reach: Int,
) -> Bool {
  (every j in 0..positions.size {
    every i in 0..j { positions[i] < positions[j] }
  })
    and (every at in positions { at < observed.size })
    and (every at, seen in observed { positions.has(at) or @is_far(seen.time, marks, reach) })
}

proof fn picking_keeps_near_ones(leeway: Leeway, track: Track, reach: Int, positions: [Size]) {
  require track.is_sorted(),
    leeway.picks_near_ones(positions, track.observed, track.expected, reach)
  decreases track.observed.size
  claim leeway.keeps_near_ones(positions.map(at => track.observed[at]), track, reach)

  if track.observed.size > 0 {
    last = track.observed.size - 1
    rest = if positions.last() == last { positions[..positions.size - 1] } else { positions }
    picking_keeps_near_ones(
      leeway,
      Track { ..track, observed: track.observed[..last] },
      reach,
      rest,
    )
    prove track.observed == track.observed[..last] + [track.observed[last]]
    prove rest.map(at => track.observed[..last][at]) == rest.map(at => track.observed[at])
  }
}

// The widest gap over which a pair saves something. It's only meant for shifts that aren't free.
spec fn reach_of(track: Track, costs: Costs) -> Int {
  if costs.shift == 0 { return 0 }
  (costs.weights().for_label(track.is_optional).full_saving - 1) / costs.shift
}

// Each step adds `stride` to the lead, so the first lead that isn't negative is the remainder.
proof fn steps_pass_over(leeway: Leeway, time: Int, from: Int, lead: Int) {
  spec stride = (time - leeway.origin) * leeway.stretches.step

  require time > leeway.origin
  require lead
    == (time - leeway.origin) * leeway.stretches.first
      + 500_000
      - (from - leeway.origin) * 1_000_000

  claim leeway.skips(time, from, from + lead.floor_mod(stride) / 1_000_000)

  // An allowed stretch is a whole number of strides on, so it can't fall below the remainder.
  prove every stretch: Int {
    if leeway.stretches.allows(stretch) {
      not (from
        <= stretched_time(time, leeway.origin, stretch)
        < from + lead.floor_mod(stride) / 1_000_000)
    }
  } by {
    steps = (stretch - leeway.stretches.first) / leeway.stretches.step
    remainder_is_least(lead, stride, steps)
  }
}

proof fn remainder_is_least(lead: Int, stride: Int, steps: Int) {
  require stride > 0
  claim not (0 <= lead + steps * stride < lead.floor_mod(stride))
}

proof fn later_marks_stay_later(leeway: Leeway, marks: [Mark], time: Int, from: Int, until: Int) {
  require leeway.origin <= time, every mark in marks { time <= mark.time }
  require until <= stretched_time(time, leeway.origin, leeway.stretches.first)
  claim leeway.avoids(marks, from, until)
}

proof fn early_marks_stay_early(leeway: Leeway, marks: [Mark], start: Size, end: Size, time: Int) {
  require start <= end <= marks.size, every mark in marks { leeway.origin <= mark.time }
  require leeway.fall_short(marks[..start], time)
  require every at in start..end {
    stretched_time(marks[at].time, leeway.origin, leeway.stretches.last) < time
  }

  claim leeway.fall_short(marks[..end], time)
}

// One more track is either left out, or kept with these observed marks.
proof fn trimming_loses_nothing(
  leeway: Leeway,
  kept: [Track],
  done: [Track],
  track: Track,
  trimmed: Track,
  expected: [Event],
  costs: Costs,
) {
  require costs.shift > 0, leeway.suits(expected), are_as_written([track], expected)
  require trimmed == Track { ..track, observed: trimmed.observed }
  require leeway.keeps_near_ones(trimmed.observed, track, reach_of(track, costs))
  require leeway.saves_as_much(kept, done, expected, costs)

  spec more = if trimmed.observed.is_empty() { kept } else { kept + [trimmed] }
  claim leeway.saves_as_much(more, done + [track], expected, costs)

  prove every stretch: Int {
    every delay in leeway.low..=leeway.high {
      if leeway.stretches.allows(stretch) {
        most_saved(retimed(more, stretched(expected, stretch)), costs, delay)
          == most_saved(retimed(done + [track], stretched(expected, stretch)), costs, delay)
      }
    }
  } by {
    far_marks_save_nothing(leeway, track, expected, costs, stretch, delay)
    far_marks_save_nothing(leeway, trimmed, expected, costs, stretch, delay)
  }
}

proof fn far_marks_save_nothing(
  leeway: Leeway,
  track: Track,
  expected: [Event],
  costs: Costs,
  stretch: Int,
  delay: Int,
) {
  require costs.shift > 0, leeway.suits(expected), are_as_written([track], expected)
  require leeway.stretches.allows(stretch), leeway.low <= delay <= leeway.high

  spec reach = reach_of(track, costs)
  spec moved = retimed([track], stretched(expected, stretch))[0]
  spec cells = grid_of(moved, costs.weights(), delay)
  spec near = leeway.near_ones(track.observed, track.expected, reach)
  claim cells.best_of_all() == Grid { ..cells, columns: places(near, 0, costs.shift) }.best_of_all()

  prove every i in 0..track.expected.size {
    every j in 0..track.observed.size {
      if leeway.is_far(track.observed[j].time, track.expected, reach) {
        cells.pair_saving(i, j) <= 0
      }
    }
  } by {
    gap = track.observed[j].time - moved.expected[i].time - delay
    prove max(gap, -gap) * costs.shift >= cells.full_saving
  }

  idle_columns_can_go(
    cells,
    track.observed,
    costs.shift,
    seen => not leeway.is_far(seen.time, track.expected, reach),
    track.expected.size,
    track.observed.size,
  )
}

// A table's saving is the same without the columns that no row is worth pairing with.
proof fn idle_columns_can_go(
  cells: Grid,
  marks: [Mark],
  shift: Int,
  is_kept: fn(Mark) -> Bool,
  i: Int,
  j: Int,
) {
  require cells.columns == places(marks, 0, shift), 0 <= i <= cells.rows.size, 0 <= j <= marks.size
  require every row in 0..cells.rows.size {
    every column in 0..marks.size {
      is_kept(marks[column]) or cells.pair_saving(row, column) <= 0
    }
  }

  decreases i + j

  spec fewer = Grid { ..cells, columns: places(marks.filter(is_kept), 0, shift) }
  claim cells.best(i, j) == fewer.best(i, marks[..j].filter(is_kept).size)

  if i > 0 and j > 0 {
    idle_columns_can_go(cells, marks, shift, is_kept, i - 1, j)
    idle_columns_can_go(cells, marks, shift, is_kept, i, j - 1)
    idle_columns_can_go(cells, marks, shift, is_kept, i - 1, j - 1)
  }
}
