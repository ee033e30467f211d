import cadence { Comparison, Costs, Delay, Event, Stretch, compare }
import random
import ../core/model { best_alignment, hits, scatter, some_costs, some_labels, taps }

const costs = Costs { shift: 1, unmatched: 50 }
const free = Costs { shift: 0, unmatched: 50 }
const wide = Stretch.best_between(800_000, 1_250_000, 10_000)

test "a slow, late performance gets its tempo and its delay" {
  expected = taps([1000, 1500, 1750, 2000, 3000])
  observed = taps([4000, 4550, 4825, 5100, 6200])
  found = compare(expected, observed, costs, :best, wide)
  expect found.stretch == 1_100_000 and found.on_time().size == 5
  expect found.pairs[4].expected_time == 3000
  expect "{found}".lines()[0] == "distance 0 at delay 3000, stretch 1.1"
  expect "{compare(expected, observed, costs, :best)}".lines()[0] == "distance 225 at delay 3050"
}

test "of equally good stretches, the nearest to 1,000,000 wins, and then the larger" {
  found = compare(taps([0, 1000]), taps([0, 990, 1010]), costs, stretch: wide)
  expect found.distance == 50 and found.stretch == 1_010_000
  expect found.extra.map(event => event.time) == [990]
  expect compare(taps([0, 1000]), taps([0, 990, 1020]), costs, stretch: wide).stretch == 990_000
  expect compare([], taps([5]), costs, stretch: wide).stretch == 1_000_000
}

test "a tie goes by the stretch before the delay" {
  found = compare(taps([0, 1000]), taps([0, 1100, 9000, 10_010]), costs, :best, wide)
  expect found.stretch == 1_010_000 and found.delay == 9000
}

test "only the stretches that a step lands on are tried" {
  search = Stretch.best_between(900_000, 1_100_000, 30_000)
  found = compare(taps([0, 1000]), taps([0, 1100]), costs, stretch: search)
  expect found.stretch == 1_080_000 and found.distance == 20

  tied = compare(taps([0, 1000]), taps([0, 1100]), free, stretch: search)
  expect tied.stretch == 990_000 and tied.distance == 0
  expect tied.pairs.map(pair => pair.offset) == [0, 110]
}

test "with free shifts, any range gives its nearest stretch to 1,000,000, or the larger of two" {
  low = each(999_992..=1_000_002)
  high = low + each(0..12)
  step = each(1..=6)
  allowed = List.filled_by((high - low) / step + 1, k => low + k * step)
  found = compare(taps([0, 9]), taps([5]), free, stretch: :best_between(low, high, step))
  expect found.stretch == allowed.min_by(stretch => ((stretch - 1_000_000).abs(), -stretch))
}

test "the stretch is measured from the earliest event, even if nothing can pair with it" {
  expected = [Event { label: "start", time: 0 }] + taps([1000, 2000])
  search = Stretch.best_between(900_000, 1_200_000, 10_000)
  found = compare(expected, taps([1100, 2200]), costs, stretch: search)
  expect found.stretch == 1_100_000 and found.distance == 50
}

test "an event that's only just within reach at the last stretch and delay is paired" {
  search = Stretch.best_between(900_000, 1_200_000, 100_000)
  found = compare(taps([0, 1000]), taps([500, 1799]), costs, :best_between(-500, 500), search)
  expect found.distance == 99 and found.stretch == 1_200_000 and found.delay == 500
}

test "an event at the edge of reach decides the search, and one just past it doesn't" {
  (due, sign, stretch) = each((900, -1, 900_000), (1200, 1, 1_200_000))
  optional: List<Str> = each([], ["tap"])
  edge = due + sign * (30 + if optional.is_empty() { 99 } else { 49 })
  expected = [Event { label: "start", time: 0 }] + taps([1000])
  search = Stretch.best_between(900_000, 1_200_000, 100_000)
  for (time, best) in [(edge, (stretch, sign * 30)), (edge + sign, (1_000_000, 0))] {
    observed = taps([-9000, time, 9000])
    found = compare(expected, observed, costs, :best_between(-30, 30), search, optional)
    expect (found.stretch, found.delay) == best
  }
}

test "if nothing is within reach, the stretch and the delay are those that win a tie" {
  search = Stretch.best_between(900_000, 1_100_000, 30_000)
  found = compare(taps([0, 1000]), taps([50_000, 51_000]), costs, :best_between(20, 90), search)
  expect (found.distance, found.stretch, found.delay) == (200, 990_000, 20)
}

test "one search can have chords, an optional start, a far event and a label on one side" {
  beat = [1000, 2000, 3000]
  expected = hits("ghost", [0]) + hits("kick", beat) + hits("hat", beat)
  observed = hits("kick", [1604, 2704, 3804, 90_000])
    + hits("hat", [1596, 2696, 3796])
    + hits("cowbell", [2000])
  found = compare(expected, observed, costs, :best_between(0, 1000), wide, ["ghost"])
  expect "{found}".lines()[..3] == [
    "distance 124 at delay 496, stretch 1.1",
    "3 on time, 0 early, 3 late, 1 missing, 2 extra",
    "drift: steady, 0.0 from first to last, jitter 4.0",
  ]
  expect found.drift()?.mean_offset == 4.0
}

test "a range includes its ends, and can't be empty" {
  expect compare(taps([0, 1000]), taps([0, 800]), costs, stretch: wide).stretch == 800_000
  expect compare(taps([0, 1000]), taps([0, 1250]), costs, stretch: wide).stretch == 1_250_000
  expect compare([], [], costs, stretch: :best_between(7, 7, 3)).stretch == 7

  backward = Stretch.best_between(1_100_000, each(900_000, 1_099_999), 1)
  expect compare([], [], costs, stretch: backward) fails :empty_stretch_range
}

test "a search is refused if a time doesn't fit at a stretch that it allows" {
  far = taps([0, 1 << 62])
  lands = each(
    Stretch.best_between(1_000_000, 2_000_000, 500_000),
    Stretch.best_between(1, Int.max_value(), 1),
  )
  expect compare(far, [], costs, stretch: lands) fails :stretch_too_large

  found = compare(far, [], costs, stretch: :best_between(1_000_000, 2_000_000, 600_000))
  expect found.distance == 100 and found.stretch == 1_000_000
}

test "a search can reach the largest stretch and step" {
  most = Int.max_value()
  (low, step, best) = each((1, most - 1, most), (2, most, 2), (most - 4, 3, most - 1))
  found =
    compare(taps([0, 1_000_000]), taps([0, most]), costs, stretch: :best_between(low, most, step))
  expect found.stretch == best
}

test "an offset that doesn't fit is only refused at the stretch that's taken" {
  expected = [Event { label: "cue", time: -10 }] + taps([0])
  observed = taps([Int.min_value()])
  expect compare(expected, observed, free, stretch: wide).pairs[0].offset == Int.min_value()

  slower = Stretch.best_between(1_100_000, 1_200_000, 100_000)
  expect compare(expected, observed, free, stretch: slower) fails :offset_too_large
}

test "the search agrees with trying each stretch and each delay" (seed: Int) {
  var rng = random.new(seed)
  expected = scatter(edit rng, 6, 20, 2)
  observed = scatter(edit rng, 6, 20, 2)
  prices = some_costs(edit rng)
  low = 50_000 * (1 + rng.below(24))
  high = low + 25_000 * rng.below(33)
  step = 50_000 * (1 + rng.below(5))
  for (delay, from, to) in [
    (Delay.fixed(3), 3, 3),
    (:best, -40, 40),
    (:best_between(-9, 2), -9, 2),
  ] {
    found = compare(expected, observed, prices, delay, :best_between(low, high, step))
    expect (found.distance, found.stretch, found.delay)
      == best_alignment(expected, observed, prices, (low, high, step), (from, to))
    expect found == compare(expected, observed, prices, delay, :fixed(found.stretch))
  }
}

test "the search agrees with trying each, when most observed events are out of reach" (seed: Int) {
  var rng = random.new(seed)
  expected = scatter(edit rng, 4, 200, 2)
  observed = scatter(edit rng, 50, 300, 2)
  prices = Costs { shift: 1 + rng.below(3), unmatched: 1 + rng.below(6) }
  optional = some_labels(edit rng)
  low = 700_000 + rng.below(400_000)
  step = 1 + rng.below(200_000)
  from = rng.below(40) - 20
  to = from + rng.below(4)

  search = Stretch.best_between(low, low + 2 * step, step)
  found = compare(expected, observed, prices, :best_between(from, to), search, optional)
  expect (found.distance, found.stretch, found.delay)
    == best_alignment(expected, observed, prices, (low, low + 2 * step, step), (from, to), optional)
}
