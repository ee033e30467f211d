// Stretches the expected events, to allow for a different tempo or clock rate.

import ./problem { Problem }
import ./tracks { Event, Track }

// What each expected interval is multiplied by. At 1,100,000, it's 10% longer.
pub type Millionths = Int where it >= 1

pub const as_written = 1_000_000

// How much longer than the expected intervals the observed ones are taken to be. The earliest
// expected event stays put, and the stretch itself is free. A search finds the one with the
// smallest distance. If several tie, it takes the nearest to 1,000,000, and then the larger.
pub type Stretch =
  | fixed(Millionths)
  // From a low to a high, by a step. The high is included if a step lands on it.
  | best_between(Millionths, Millionths, Millionths)

pub spec fn Stretch.allows(self, amount: Int) -> Bool {
  match self {
    :fixed(only) => amount == only
    :best_between(low, high, step) => low <= amount <= high and (amount - low) % step == 0
  }
}

pub spec fn Stretch.is_empty(self) -> Bool { self is :best_between(low, high, _) and low > high }

// Whether an expected time no longer fits in an Int at one of the allowed stretches.
pub spec fn Stretch.overflows(self, expected: [Event]) -> Bool {
  any amount: Millionths { @allows(amount) and not all_fit(expected, amount) }
}

// The time that stays put.
pub spec fn origin_of(expected: [Event]) -> Int {
  claim every event in expected { result <= event.time }
  claim expected.is_empty() or any event in expected { result == event.time }

  expected.map(event => event.time).min() else 0
}

// The whole time that's nearest to the exact one, or the later of two.
pub spec fn stretched_time(time: Int, origin: Int, stretch: Int) -> Int {
  claim -500_000 < (result - origin) * 1_000_000 - (time - origin) * stretch <= 500_000

  origin + (2 * (time - origin) * stretch + 1_000_000).floor_div(2_000_000)
}

pub spec fn all_fit(expected: [Event], stretch: Int) -> Bool {
  every event in expected {
    Int.min_value() <= stretched_time(event.time, origin_of(expected), stretch) <= Int.max_value()
  }
}

// The first and the last of the allowed stretches, and the step from each to the next.
pub fn checked_steps(stretch: Stretch) -> (Millionths, Millionths, Millionths) {
  match stretch {
    :fixed(only) => (only, only, 1)
    :best_between(low, high, step) if low <= high => (low, high - (high - low) % step, step)
    :best_between(_, _, _) => fail Problem.empty_stretch_range
  }
}

// Where an expected event is due before the delay. The origin is the earliest expected time.
pub fn due_time(time: Int, origin: Int, stretch: Millionths) -> i128 {
  origin + ((i128(time) - origin) * stretch + as_written / 2).floor_div(as_written)
}

// Returns the time that stays put, if all the others still fit in an Int at this stretch.
pub fn checked_origin(expected: [Event], stretch: Millionths) -> Int {
  first = expected.min_by(event => event.time) else return 0
  last = expected.max_by(event => event.time) else return 0
  if due_time(last.time, first.time, stretch) > Int.max_value() { fail Problem.stretch_too_large }
  first.time
}

// Moves each expected mark to where its event is due, whatever stretch it had before. The marks
// keep their order, so those that land on one moment still go by the caller's times.
pub fn set_stretch(edit tracks: [Track], expected: [Event], origin: Int, stretch: Millionths) {
  for edit track in tracks {
    for edit mark in track.expected {
      mark.time = Int(due_time(expected[mark.index].time, origin, stretch))
    }
  }
}
