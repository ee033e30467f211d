import cadence { Costs, Event, compare }
import random
import ../core/model { all_pairings, far_events, far_time, scatter, taps, textbook }

const free = Costs { shift: 0, unmatched: 50 }

test "one stray tap doesn't spoil a perfect performance" {
  found = compare(taps([0, 500, 750, 1500, 3000]), taps([0, 100, 500, 750, 1500, 3000]), free)
  expect found.distance == 50 and found.on_time().size == 5
  expect found.extra.map(event => event.time) == [100]
  expect found.drift()?.trend == :steady
}

test "the nearest two events are parted if that makes the total of the offsets less" {
  found = compare(taps([0, 10]), taps([-20, 6, 17]), free)
  expect found.distance == 50
  expect found.pairs.map(pair => (pair.expected_time, pair.observed_time)) == [(0, 6), (10, 17)]
  expect found.extra.map(event => event.time) == [-20]
}

test "nearness is measured after the delay" {
  found = compare(taps([0, 500, 1000, 1500]), taps([2010, 2490]), free, :fixed(1000))
  expect found.distance == 100
  expect found.pairs.map(pair => (pair.expected_time, pair.offset)) == [(1000, 10), (1500, -10)]
  expect found.missing.map(event => event.time) == [0, 500]
}

test "an offset that doesn't fit is only refused if its events are paired" {
  found = compare(taps([1]), taps([Int.min_value(), 1]), free)
  expect found.distance == 50 and found.on_time().size == 1
  expect found.extra.map(event => event.time) == [Int.min_value()]
  expect compare(taps([1]), taps([Int.min_value()]), free) fails :offset_too_large
}

// With free shifts, more pairs cost less. Of pairings that tie, the least total offset comes first.
fn preference(offsets: [i128]) -> (Int, i128) {
  (-offsets.size, offsets.sum(offset => offset.abs()))
}

fn expect_nearest_pairing(expected: [Event], observed: [Event], delay: Int) {
  pairings = all_pairings(expected, observed, delay)
  best = pairings.min_by(offsets => preference(offsets)) else panic("one pairing has no pairs")
  cheapest = pairings.filter(offsets => offsets.size == best.size)

  // Choosing among the cheapest must never cost the caller an answer that another would have given.
  if cheapest.any(offsets => offsets.all(offset => Int.of(offset) is not none)) {
    found = compare(expected, observed, free, :fixed(delay))
    expect preference(found.pairs.map(pair => i128(pair.offset))) == preference(best)
  } else {
    expect compare(expected, observed, free, :fixed(delay)) fails :offset_too_large
  }
}

test "no cheapest pairing of a few events has a smaller total of offsets" (seed: Int) {
  var rng = random.new(seed)
  expected = scatter(edit rng, 6, 20, 2)
  observed = scatter(edit rng, 6, 20, 2)
  expect_nearest_pairing(expected, observed, rng.below(21) - 10)
}

test "huge times and delays get the nearest pairing, and are only refused if none fits" (
  seed: Int,
) {
  var rng = random.new(seed)
  expected = far_events(edit rng)
  observed = far_events(edit rng)
  expect_nearest_pairing(expected, observed, 0)
  expect_nearest_pairing(expected, observed, far_time(edit rng))
}

test "longer sequences pair as if shifts were very cheap, at the allowed delay nearest to 0" (
  seed: Int,
) {
  var rng = random.new(seed)
  span = [10, 200, 5000][rng.below(3)]
  labels = 1 + rng.below(3)
  expected = scatter(edit rng, 80, span, labels)
  observed = scatter(edit rng, 80, span, labels)
  low = rng.between(-span, span)
  high = low + rng.below(span)
  found = compare(expected, observed, free, :best_between(low, high))
  expect found.delay == 0.clamp(low, high)

  // An unmatched event costs more here than all of the shifts can.
  cheap = Costs { shift: 1, unmatched: 1 << 40 }
  unmatched = found.missing.size + found.extra.size
  expect found.pairs.sum(pair => pair.offset.abs()) + unmatched * cheap.unmatched
    == textbook(expected, observed, cheap, found.delay)
}
