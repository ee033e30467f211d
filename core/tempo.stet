// Stretches the expected events, to allow for a different tempo or clock rate.

part proofs/tempo

import ./problem { Problem }
import ./tracks { Event, Mark, Track, is_at }

// What each expected interval is multiplied by. At 1,100,000, it's 10% longer.
pub type Millionths = Int where it >= 1

pub const as_written = 1_000_000

// How much longer than the expected intervals the observed ones are taken to be. The earliest
// expected event stays put, and the stretch itself is free. A search finds the one with the
// smallest distance. If several tie, it takes the nearest to 1,000,000, and then the larger.
pub type Stretch =
  | fixed(Millionths)
  // From a low to a high, by a step. The high is included if a step lands on it.
  | best_between(Millionths, Millionths, Millionths)

pub spec fn Stretch.allows(self, amount: Int) -> Bool {
  match self {
    :fixed(only) => amount == only
    :best_between(low, high, step) => low <= amount <= high and (amount - low) % step == 0
  }
}

pub spec fn Stretch.is_empty(self) -> Bool { self is :best_between(low, high, _) and low > high }

// Whether an expected time no longer fits in an Int at one of the allowed stretches.
pub spec fn Stretch.overflows(self, expected: [Event]) -> Bool {
  any amount: Millionths { @allows(amount) and not all_fit(expected, amount) }
}

// The time that stays put.
pub spec fn origin_of(expected: [Event]) -> Int {
  opaque

  claim every event in expected { result <= event.time }
  claim expected.is_empty() or any event in expected { result == event.time }

  first = expected.first() else return 0
  if expected.size == 1 { first.time } else { min(first.time, origin_of(expected[1..])) }
}

// The whole time that's nearest to the exact one, or the later of two.
pub spec fn stretched_time(time: Int, origin: Int, stretch: Int) -> Int {
  claim -500_000 < (result - origin) * 1_000_000 - (time - origin) * stretch <= 500_000

  origin + (2 * (time - origin) * stretch + 1_000_000).floor_div(2_000_000)
}

pub spec fn all_fit(expected: [Event], stretch: Int) -> Bool {
  every event in expected {
    Int.min_value() <= stretched_time(event.time, origin_of(expected), stretch) <= Int.max_value()
  }
}

// The expected events, at the times when they're due before the delay. It's only meant for a
// stretch at which those all fit.
pub spec fn stretched(expected: [Event], stretch: Int) -> List<Event> {
  opaque

  claim result.size == expected.size
  claim every i in 0..expected.size { result[i].label == expected[i].label }
  claim if all_fit(expected, stretch) {
    every i in 0..expected.size {
      result[i].time == stretched_time(expected[i].time, origin_of(expected), stretch)
    }
  }

  claim if stretch == 1_000_000 { result == expected }

  expected.map(event => Event {
    ..event,
    time: Int.of(stretched_time(event.time, origin_of(expected), stretch)) else event.time,
  })
}

// Whether the tracks are in order, and each expected mark has its event's own time.
pub spec fn are_as_written(tracks: [Track], expected: [Event]) -> Bool {
  every track in tracks {
    track.is_sorted()
      and every mark in track.expected { is_at(expected, mark.index, track.label, mark.time) }
  }
}

// The tracks, with each expected mark at the time that its event has in `due`.
pub spec fn retimed(tracks: [Track], due: [Event]) -> List<Track> {
  tracks.map(track => Track { ..track, expected: retimed_marks(track.expected, due) })
}

pub spec fn retimed_marks(marks: [Mark], due: [Event]) -> List<Mark> {
  marks.map(mark => Mark { ..mark, time: due.get(mark.index)?.time else 0 })
}

// The stretches that a caller allowed, if there are any. A step always lands on the last.
pub data StretchRange { first: Millionths, last: Millionths, step: Millionths }
  where first <= last and (last - first) % step == 0

pub spec fn StretchRange.allows(self, stretch: Int) -> Bool {
  @first <= stretch <= @last and (stretch - @first) % @step == 0
}

pub fn checked_range(stretch: Stretch) -> StretchRange {
  claim if stretch.is_empty() { fails :empty_stretch_range } else { succeeds }
  claim if succeeds {
    every amount: Int { stretch.allows(amount) == result.allows(amount) }
  }

  match stretch {
    :fixed(only) => StretchRange { first: only, last: only, step: 1 }
    :best_between(low, high, step) if low <= high => {
      StretchRange { first: low, last: high - (high - low) % step, step }
    }
    :best_between(_, _, _) => fail Problem.empty_stretch_range
  }
}

// Where an expected event is due before the delay. The origin is the earliest expected time.
pub fn due_time(time: Int, origin: Int, stretch: Millionths) -> i128 {
  claim result == stretched_time(time, origin, stretch)

  origin + ((i128(time) - origin) * stretch + as_written / 2).floor_div(as_written)
}

// Returns the time that stays put, if all the others still fit in an Int at this stretch.
pub fn checked_origin(expected: [Event], stretch: Millionths) -> Int {
  claim if fails { fails :stretch_too_large and not all_fit(expected, stretch) }
  claim if succeeds { result == origin_of(expected) }
  claim if succeeds {
    every lesser in 1..=stretch { all_fit(expected, lesser) }
  }

  first = expected.min_by(event => event.time) else return 0
  last = expected.max_by(event => event.time) else return 0
  if due_time(last.time, first.time, stretch) > Int.max_value() { fail Problem.stretch_too_large }
  first.time
}

// Moves each expected mark to where its event is due, whatever stretch it had before. The marks
// keep their order, so those that land on one moment still go by the caller's times.
pub fn set_stretch(edit tracks: [Track], expected: [Event], origin: Int, stretch: Millionths) {
  proved require origin == origin_of(expected), all_fit(expected, stretch)
  claim tracks == retimed(old tracks, stretched(expected, stretch))

  for at in 0..tracks.size {
    stretch_marks(edit tracks[at].expected, expected, origin, stretch)
  }
}

fn stretch_marks(edit marks: [Mark], expected: [Event], origin: Int, stretch: Millionths) {
  proved require origin == origin_of(expected), all_fit(expected, stretch)
  claim marks == retimed_marks(old marks, stretched(expected, stretch))

  for edit mark in marks {
    mark.time = Int(due_time(expected[mark.index].time, origin, stretch))
  }
}
