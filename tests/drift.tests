import cadence { Costs, Drift, Event, Trend, compare }
import random
import ../core/model { taps }

const costs = Costs { shift: 1, unmatched: 200 }

// Plays a beat with this gap between taps, and each tap off by its offset.
fn drift_of(offsets: [Int], start: Int = 0, gap: Int = 1000) -> Drift {
  beat = List.filled_by(offsets.size, k => start + gap * k)
  played = List.filled_by(offsets.size, k => beat[k] + offsets[k])
  compare(taps(beat), taps(played), costs).drift() else panic("there are enough pairs")
}

// A normal error, with a standard deviation of 15.
fn jitter(edit rng: random.Rng) -> Int {
  (15.0 * rng.normal()).round().to_int() else panic("a normal draw is small")
}

fn is_near(a: F64, b: F64) -> Bool { (a - b).abs() < 1e-9 }

test "a slow clock falls behind, however large its timestamps are" {
  drift = drift_of([0, 10, 20, 30, 40], each(0, Int.min_value(), Int.max_value() - 5000))
  expect drift.trend == :falling_behind
  expect is_near(drift.rate, 0.01) and is_near(drift.total, 40.0)
  expect is_near(drift.mean_offset, 20.0) and is_near(drift.jitter, 0.0)
}

test "an uneven rush matches a line that was fitted by hand" {
  drift = drift_of([2, -22, -42, -58])
  expect drift.trend == :running_ahead
  expect is_near(drift.rate, -0.02) and is_near(drift.total, -60.0)
  expect is_near(drift.mean_offset, -30.0) and is_near(drift.jitter, 2.0)
}

test "being late by the same amount each time isn't drift" {
  expect drift_of([7, 7, 7])
    == Drift { trend: :steady, rate: 0.0, total: 0.0, mean_offset: 7.0, jitter: 0.0 }
}

test "with four pairs, a trend takes 9.92 standard errors" {
  // This jitter makes a standard error of 6.3 for each beat.
  expect drift_of([10, 52, 114, 196]).trend == :steady          // 62 for each beat
  expect drift_of([10, 53, 116, 199]).trend == :falling_behind  // 63 for each beat
}

test "three taps near a line are steady, and on one are a trend" {
  drift = drift_of([0, 12, 20], gap: 500)  // 8.7 standard errors
  expect drift.trend == :steady and drift.total == 20.0
  expect drift_of([0, 10, 20], gap: 500).trend == :falling_behind
}

test "four taps are a trend at 11.3 standard errors, and steady at 7.4" {
  expect drift_of([0, -12, -18, -30], gap: 500).trend == :running_ahead
  expect drift_of([0, -13, -17, -30], gap: 500).trend == :steady
}

test "a change of less than a unit is steady, however sure it is" {
  expect drift_of(List.filled_by(1000, k => Int(k >= 900))).trend == :steady
}

test "random jitter is seldom called drift" {
  var rng = random.new(1)
  drifts = List.filled_by(500, _ => drift_of(List.filled_by(32, _ => rng.below(61) - 30)))
  expect drifts.count(drift => drift.trend != :steady) <= 10
}

test "a steady player is told that they drift in about 1% of tries, however short the rhythm" {
  size = each(3..=16)
  var rng = random.new(size)
  drifts = List.filled_by(2000, _ => drift_of(List.filled_by(size, _ => jitter(edit rng))))
  expect 5 <= drifts.count(drift => drift.trend != :steady) <= 40
}

test "that's still about 1% if several drums share each beat's error" {
  (beats, drums) = each((3, 2), (4, 2), (4, 3), (16, 2))
  var rng = random.new(beats)
  times = List.filled_by(beats * drums, k => 500 * (k / drums))
  trends = List.filled_by(2000, _ => {
    errors = List.filled_by(beats, _ => jitter(edit rng))
    drift_through(times, times.map(time => errors[time / 500] + rng.below(3)))?.trend
  })

  expect 5 <= trends.count(trend => trend != :steady) <= 40
}

test "there's no line through too few pairs, or through a chord" {
  times = each(List<Int>(), [0], [0, 900], [4, 4, 4])
  expect compare(taps(times), taps(times), costs).drift() is none
}

test "a delay doesn't hide a drift" {
  found = compare(taps([0, 1000, 2000]), taps([5000, 6010, 7020]), costs, :best)
  expect found.drift() is some(drift)
    and is_near(drift.rate, 0.01)
    and is_near(drift.mean_offset, 0.0)
}

test "a line can span all of time" {
  expected = taps([Int.min_value(), 0, Int.max_value()])
  observed = taps([Int.min_value() + 9, 0, Int.max_value() - 9])
  expect compare(expected, observed, costs).drift() is some(drift) and is_near(drift.total, -18.0)
}

// Each event has its own label and shifts are free, so all of them pair, with just these offsets.
fn drift_through(times: [Int], offsets: [Int]) -> Drift? {
  expected = List.filled_by(times.size, k => Event { label: "{k}", time: times[k] })
  observed = List.filled_by(times.size, k => Event { label: "{k}", time: times[k] + offsets[k] })
  compare(expected, observed, Costs { shift: 0, unmatched: 1 }).drift()
}

// The covariance times the square of the size, from the differences between each two points.
fn covariation(xs: [Int], ys: [Int]) -> i128 {
  var sum = i128(0)
  for j in 0..xs.size {
    for i in 0..j { sum += i128(xs[j] - xs[i]) * (ys[j] - ys[i]) }
  }

  sum
}

// How many hundredths of a standard error a trend has to be over.
fn hundredths_needed(moments: Int) -> Int {
  if moments >= 16 { return 300 }
  [6366, 992, 584, 460, 403, 371, 350, 336, 325, 317, 311, 305, 301][moments - 3]
}

// Least squares through the moments' means, which are scaled up to whole numbers. The jitter comes
// from each pair's own distance from that line.
fn exact_drift(times: [Int], offsets: [Int]) -> Drift? {
  pairs = List.filled_by(times.size, k => (times[k] - times[0], offsets[k]))
  chords = pairs.group_by(pair => pair.0)
  if chords.size < 3 { return none }

  var scale = 1
  while chords.any((_, chord) => scale % chord.size != 0) { scale += 1 }

  moments = chords.keys()
  means = chords.map((_, chord) => chord.sum(pair => pair.1) * scale / chord.size)
  spread = covariation(moments, moments)
  rise = covariation(moments, means)
  misfit = covariation(means, means) * spread - rise * rise
  span = (try times.max()) - (try times.min())
  is_trend = rise.abs() * span > spread * scale
    and 10_000 * rise * rise * (chords.size - 2) > hundredths_needed(chords.size).pow(2) * misfit

  rate = F64(rise) / F64(spread * scale)
  start = (F64(means.sum()) / F64(scale) - rate * F64(moments.sum())) / F64(chords.size)
  squares = pairs.sum(((time, offset)) => (F64(offset) - start - rate * F64(time)).powi(2))
  Drift {
    trend: if not is_trend { :steady } else if rise > 0 { :falling_behind } else { :running_ahead },
    rate,
    total: F64(rise * span) / F64(spread * scale),
    mean_offset: F64(offsets.sum()) / F64(pairs.size),
    jitter: (squares / F64(pairs.size)).sqrt(),
  }
}

fn expect_exact_drift(times: [Int], offsets: [Int]) {
  exact = exact_drift(times, offsets) else {
    expect drift_through(times, offsets) is none
    return
  }

  found = drift_through(times, offsets) else panic("the model has a line")
  expect found.trend == exact.trend
  expect is_near(found.rate, exact.rate) and is_near(found.total, exact.total)
  expect is_near(found.mean_offset, exact.mean_offset) and is_near(found.jitter, exact.jitter)
}

test "a line that moves by exactly one unit is steady, and by two is a trend" {
  (step, trend) = each(
    (1, Trend.steady),
    (-1, Trend.steady),
    (2, Trend.falling_behind),
    (-2, Trend.running_ahead),
  )
  before = each(1..6)
  after = each(2..6)
  for gap in 1..50 {
    times = List.filled(before, 0) + [gap, gap] + List.filled(after, 2 * gap)
    offsets = List.filled(before, 0) + [0, step] + List.filled(after, step)
    expect (gap, drift_through(times, offsets)?.trend) == (gap, trend)
  }
}

test "every five small offsets get the exact drift" {
  times = each([0, 1, 2, 3, 4], [0, 0, 7, 7, 7], [0, 3, 7, 7, 7], [30, 10, 0, 10, 20])
  for code in 0..1024 {
    expect_exact_drift(times, List.filled_by(5, k => (code >> (2 * k)) & 3))
  }
}

test "a noisy line gets the exact drift" (seed: Int) {
  var rng = random.new(seed)
  start = [0, -(1 << 62), 1_800_000_000_000_000_000][rng.below(3)]
  span = [2, 10, 100_000][rng.below(3)]
  rise = [0, 2, -3, 500, -500][rng.below(5)]
  noise = [1, 2, 400][rng.below(3)]
  times = List.filled_by(rng.below(40), _ => start + rng.below(span))
  expect_exact_drift(times, times.map(time => (time - start) * rise / span + rng.below(noise)))
}

test "doubling a hit never changes the trend, the rate or the total" (seed: Int) {
  var rng = random.new(seed)
  unit = [1, 1 << 55][rng.below(2)]
  slope = rng.below(9) - 4
  means = List.filled_by(1 + rng.below(8), beat => slope * beat + rng.below(9))

  // Each moment has a hit at its mean, and may have others that balance on both sides of it.
  var times = List<Int>(), offsets = List<Int>()
  for beat, mean in means {
    width = rng.below(3)
    for error in -width..=width {
      times.push(beat * unit)
      offsets.push((mean + 7 * error) * unit)
    }
  }

  before = drift_through(times, offsets)
  for _ in 0..4 {
    beat = rng.below(means.size)
    times.push(beat * unit)
    offsets.push(means[beat] * unit)
    after = drift_through(times, offsets)
    expect (after?.trend, after?.rate, after?.total) == (before?.trend, before?.rate, before?.total)
  }
}

test "a line that moves by a hair over one unit is a trend, and by a hair under is steady" {
  far = 1 << 60
  offsets = [0, 0, 1, 1]
  expect drift_through([0, 1, far, far], offsets)?.trend == :falling_behind
  expect drift_through(
    List.filled(1000, 0) + [far - 1, far],
    List.filled_by(1002, k => Int(k >= 999)),
  )?.trend == :steady
}

// A line with this rate through times that mirror each other about 0, with both of its ends raised.
fn bent_line(times: [Int], rate: Int, bend: Int) -> List<Int> {
  times.map(time => rate * time + if time.abs() == times.max() { bend } else { 0 })
}

test "with four moments, a rate of exactly 9.92 standard errors is steady" {
  // This bend makes a standard error of 25 for each gap.
  beats = [-4, -3, 3, 4]
  gap = each(1..50)
  times = beats.map(beat => beat * gap)
  expect drift_through(times, bent_line(beats, 248, 250))?.trend == :steady
  expect drift_through(times, bent_line(beats, 249, 250))?.trend == :falling_behind
}

test "each number of moments is steady up to its edge, and a trend just past it" {
  size = each(3..=25)
  (sign, trend) = each((1, Trend.falling_behind), (-1, Trend.running_ahead))
  drums = each(1, 3)

  // The last time is chosen so that the squares of one half's times add up to a square.
  inner = List.filled_by(size / 2 - 1, k => max(3, 2 * k + 2))
  half = inner + [max(1, inner.sum(time => time * time) / 2)]
  moments = half + half.map(time => -time) + List.filled(size % 2, 0)
  times = moments.flat_map(time => List.filled(drums, time))

  // The rate's standard error is 100,000 over the root of the size, so a square size gets exactly
  // to its edge.
  bend = 100_000 * half.sum(time => time * time).isqrt()
  edge = sign * ((1000 * hundredths_needed(size)).pow(2) / size).isqrt()
  expect drift_through(times, bent_line(times, edge, bend))?.trend == :steady
  expect drift_through(times, bent_line(times, edge + sign, bend))?.trend == trend
}

test "offsets can be as large as times" {
  far = Int.max_value()
  drums = each(1, 2, 5)
  times = List.filled(drums, -far) + [0] + List.filled(drums, far)
  drift = drift_through(times, times.map(time => -time))
  expect drift == Drift {
    trend: :running_ahead,
    rate: -1.0,
    total: -2.0 * F64(far),
    mean_offset: 0.0,
    jitter: 0.0,
  }
}
