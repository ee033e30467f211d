import cadence { Costs, Event, compare }
import random
import ../core/model {
  cheapest_of_all, far_events, far_time, scatter, some_costs, taps, taps_of_bits, textbook,
}

const costs = Costs { shift: 1, unmatched: 50 }

// Tries each of these delays, and returns the smallest distance and the delay that wins its tie.
fn best_of(expected: [Event], observed: [Event], prices: Costs, delays: [Int]) -> (Int, Int) {
  trials = delays.map(delay => (textbook(expected, observed, prices, delay), delay))
  trials.min_by(((distance, delay)) => (distance, delay.abs(), -delay))
    else panic("there are no delays")
}

fn best_of_each(
  expected: [Event],
  observed: [Event],
  prices: Costs,
  low: Int,
  high: Int,
) -> (Int, Int) {
  best_of(expected, observed, prices, List.filled_by(high - low + 1, k => low + k))
}

test "a stray first tap doesn't mislead the search" {
  found = compare(taps([0, 300, 1000]), taps([10, 7000, 7305, 7998]), costs, :best)
  expect found.delay == 7000 and found.distance == 57
  expect found.extra.map(event => event.time) == [10]
}

test "of equally good delays, the nearest to 0 wins, and then the positive one" {
  expect compare(taps([0, 500]), taps([40, 560]), costs, :best).delay == 40
  expect compare(taps([0, 500]), taps([-60, 460]), costs, :best).delay == -40
  expect compare(taps([0, 500]), taps([-9, 509]), costs, :best).delay == 0
  expect compare(taps([0]), taps([-300, 300]), costs, :best).delay == 300
}

test "if nothing can pair, the delay is as near to 0 as it's allowed to be" {
  expect compare(taps([3]), [], costs, :best).delay == 0
  expect compare(taps([3]), taps([9000]), costs, :best_between(5, 90)).delay == 5
}

test "a range includes its ends, and can't be empty" {
  expect compare(taps([0]), taps([70]), costs, :best_between(-20, 20)).delay == 20
  expect compare(taps([0]), taps([70]), costs, :best_between(4, 4)).delay == 4
  expect compare([], [], costs, :best_between(1, 0)) fails :empty_delay_range
}

test "a pattern is found in a long recording that's stamped in nanoseconds since 1970" {
  start = 1_800_000_000_000_000_000
  recording = taps(List.filled_by(5000, k => start + k * k * 1000))
  pattern = taps([3000, 3001, 3004, 4000].map(k => (k * k - 9_000_000) * 1000))
  expect compare(pattern, recording, costs, :best).delay == start + 9_000_000_000
  expect compare(recording, pattern, costs, :best).delay == -start - 9_000_000_000
}

test "the search reaches the ends of Int's range" {
  ends = [Int.min_value(), -1, 3, Int.max_value()]
  expected = taps([each(ends), each(ends)])
  observed = taps([each(ends), each(ends)])
  prices = Costs { shift: each(1, 1 << 60), unmatched: each(9, Int.max_value() / 4) }
  found = compare(expected, observed, prices, :best)
  expect found.distance == cheapest_of_all(expected, observed, prices, found.delay)

  coincidences = expected.flat_map(a => observed.filter_map(b => b.time.checked_sub(a.time)))
  for delay in coincidences + ends {
    expect found.distance <= cheapest_of_all(expected, observed, prices, delay)
  }
}

test "any times and costs get an answer that's no worse than at any other delay" (
  due: [Int],
  seen: [Int],
  prices: Costs,
  delay: Int,
) {
  if i128(due.size + seen.size) * prices.unmatched > Int.max_value() {
    expect compare(taps(due), taps(seen), prices, :best) fails :costs_too_large
  } else if prices.shift > 0 {
    found = compare(taps(due), taps(seen), prices, :best)
    expect found.distance <= compare(taps(due), taps(seen), prices, :fixed(delay)).distance
  }
}

test "every two rhythms of five steps get the best delay" {
  prices = Costs { shift: 2, unmatched: each(1..5) }
  rhythms = List.filled_by(32, bits => taps_of_bits(bits))
  for expected in rhythms {
    for observed in rhythms {
      found = compare(expected, observed, prices, :best)
      expect (found.distance, found.delay) == best_of_each(expected, observed, prices, -9, 9)
    }
  }
}

test "the search agrees with trying each delay" (seed: Int) {
  var rng = random.new(seed)
  span = [8, 30, 90][rng.below(3)]
  labels = 1 + rng.below(3)
  expected = scatter(edit rng, 12, span, labels)
  observed = scatter(edit rng, 12, span, labels)
  prices = some_costs(edit rng)
  found = compare(expected, observed, prices, :best)
  expect (found.distance, found.delay) == best_of_each(expected, observed, prices, -span, span)

  low = rng.below(2 * span) - span
  high = low + rng.below(span)
  bounded = compare(expected, observed, prices, :best_between(low, high))
  expect (bounded.distance, bounded.delay) == best_of_each(expected, observed, prices, low, high)
}

test "over a wide span, the search agrees with trying each delay that lines two events up" (
  seed: Int,
) {
  var rng = random.new(seed)
  expected = scatter(edit rng, 16, 1 << 40, 1)
  observed = scatter(edit rng, 16, 1 << 40, 1)
  prices = Costs { shift: 1, unmatched: 1 << (28 + rng.below(14)) }
  delays = expected.flat_map(a => observed.map(b => b.time - a.time)) + [0]
  found = compare(expected, observed, prices, :best)
  expect (found.distance, found.delay) == best_of(expected, observed, prices, delays)
}

test "on a coarse grid over a wide span, where many delays tie, the search takes the right one" (
  seed: Int,
) {
  var rng = random.new(seed)
  step = 1 + rng.below(1 << 40)
  expected = scatter(edit rng, 10, 20, 2).map(event => Event { ..event, time: event.time * step })
  observed = scatter(edit rng, 10, 20, 2).map(event => Event { ..event, time: event.time * step })
  prices = Costs { shift: 1, unmatched: 1 + step * rng.below(4) / 2 }
  grid = List.filled_by(41, k => (k - 20) * step)
  found = compare(expected, observed, prices, :best)
  expect (found.distance, found.delay) == best_of(expected, observed, prices, grid)

  low = rng.below(30 * step) - 20 * step
  high = low + rng.below(20 * step)
  allowed = grid.filter(delay => low <= delay <= high) + [low, high]
  bounded = compare(expected, observed, prices, :best_between(low, high))
  expect (bounded.distance, bounded.delay) == best_of(expected, observed, prices, allowed)
}

test "with huge times, costs and ranges, the search is exact and its answer can be printed" (
  seed: Int,
) {
  var rng = random.new(seed)
  expected = far_events(edit rng)
  observed = far_events(edit rng)
  dearest = Int.max_value() / max(expected.size + observed.size, 1)
  prices = Costs {
    shift: [1, 3, 1 << 31, 1 << 62][rng.below(4)],
    unmatched: [1, 40, 1 + rng.below(dearest), dearest][rng.below(4)],
  }

  (one, other) = (far_time(edit rng), far_time(edit rng))
  (low, high) = (min(one, other), max(one, other))
  coincidences = expected.flat_map(a => observed.filter_map(b => b.time.checked_sub(a.time)))
  allowed = (coincidences + [low, 0, high]).filter(delay => low <= delay <= high)
  trials = allowed.map(delay => (cheapest_of_all(expected, observed, prices, delay), delay))
  found = compare(expected, observed, prices, :best_between(low, high))
  expect (i128(found.distance), found.delay)
    == trials.min_by(((distance, delay)) => (distance, i128(delay).abs(), delay < 0))
  expect "{found}".starts_with("distance {found.distance} at delay {found.delay}\n")
}
