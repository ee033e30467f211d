import cadence { Costs, Drift, compare }
import random
import ../core/model { taps }

const costs = Costs { shift: 1, unmatched: 200 }

// Plays a beat of one tap in 1,000, with each tap off by its offset.
fn drift_of(offsets: [Int], start: Int = 0) -> Drift {
  beat = List.filled_by(offsets.size, k => start + 1000 * k)
  played = List.filled_by(offsets.size, k => beat[k] + offsets[k])
  compare(taps(beat), taps(played), costs).drift() else panic("there are enough pairs")
}

fn is_near(a: F64, b: F64) -> Bool { (a - b).abs() < 1e-9 }

test "a slow clock falls behind, however large its timestamps are" {
  drift = drift_of([0, 10, 20, 30, 40], each(0, Int.min_value(), Int.max_value() - 5000))
  expect drift.trend == :falling_behind
  expect is_near(drift.rate, 0.01) and is_near(drift.total, 40.0)
  expect is_near(drift.mean_offset, 20.0) and is_near(drift.jitter, 0.0)
}

test "an uneven rush matches a line that was fitted by hand" {
  drift = drift_of([2, -22, -42, -58])
  expect drift.trend == :running_ahead
  expect is_near(drift.rate, -0.02) and is_near(drift.total, -60.0)
  expect is_near(drift.mean_offset, -30.0) and is_near(drift.jitter, 2.0)
}

test "being late by the same amount each time isn't drift" {
  expect drift_of([7, 7, 7])
    == Drift { trend: :steady, rate: 0.0, total: 0.0, mean_offset: 7.0, jitter: 0.0 }
}

test "a trend takes three standard errors" {
  // This jitter makes a standard error of 6.3 for each beat.
  expect drift_of([10, 8, 26, 64]).trend == :steady          // 18 for each beat
  expect drift_of([10, 9, 28, 67]).trend == :falling_behind  // 19 for each beat
}

test "a change of less than a unit is steady, however sure it is" {
  expect drift_of(List.filled_by(1000, k => Int(k >= 900))).trend == :steady
}

test "random jitter is seldom called drift" {
  var rng = random.new(1)
  drifts = List.filled_by(500, _ => drift_of(List.filled_by(32, _ => rng.below(61) - 30)))
  expect drifts.count(drift => drift.trend != :steady) <= 10
}

test "there's no line through too few pairs, or through a chord" {
  times = each(List<Int>(), [0], [0, 900], [4, 4, 4])
  expect compare(taps(times), taps(times), costs).drift() is none
}

test "a delay doesn't hide a drift" {
  found = compare(taps([0, 1000, 2000]), taps([5000, 6010, 7020]), costs, :best)
  expect found.drift() is some(drift)
    and is_near(drift.rate, 0.01)
    and is_near(drift.mean_offset, 0.0)
}

test "a line can span all of time" {
  expected = taps([Int.min_value(), 0, Int.max_value()])
  observed = taps([Int.min_value() + 9, 0, Int.max_value() - 9])
  expect compare(expected, observed, costs).drift() is some(drift) and is_near(drift.total, -18.0)
}
