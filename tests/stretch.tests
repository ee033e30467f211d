import cadence { Comparison, Costs, Delay, Event, Millionths, Unmatched, compare }
import random
import ../core/model {
  cheapest_of_all, far_events, far_time, scatter, some_costs, stretch_by_hand, taps,
}

const costs = Costs { shift: 1, unmatched: 50 }

test "offsets are measured after the stretch, and events keep their own times" {
  found = compare(taps([0, 1000, 2000]), taps([0, 1200, 3010]), costs, stretch: :fixed(1_500_000))
  expect found.distance == 110 and found.stretch == 1_500_000
  expect found.late().map(pair => (pair.expected_time, pair.offset, pair.cost)) == [(2000, 10, 10)]
  expect found.missing == [Unmatched { label: "tap", index: 1, time: 1000, cost: 50 }]
  expect found.extra == [Unmatched { label: "tap", index: 1, time: 1200, cost: 50 }]
}

test "the earliest expected event of any label stays put, and the delay isn't stretched" {
  expected = taps([1100, 1200]) + [Event { label: "cue", time: 1000 }]
  found = compare(expected, taps([1230, 1430]), costs, :fixed(30), :fixed(2_000_000))
  expect found.on_time().size == 2
}

test "halves go later, and events that land on one moment go by their own times" {
  found = compare(taps([-7, -8, -9, -10]), taps([-10, -9, -9, -8]), costs, stretch: :fixed(500_000))
  expect found.distance == 0
  expect found.pairs.map(pair => pair.expected_time) == [-10, -9, -8, -7]
  expect found.pairs.map(pair => pair.expected_index) == [3, 2, 1, 0]
}

test "pairs with one label never cross, however many land on one moment" (seed: Int) {
  var rng = random.new(seed)
  expected = scatter(edit rng, 30, 100, 2)
  observed = scatter(edit rng, 30, 20, 2)
  stretch = 1 + rng.below(300_000)
  found = compare(expected, observed, some_costs(edit rng), stretch: :fixed(stretch))
  expect found.pairs.is_sorted_by(pair => (pair.expected_time, pair.expected_index))
  expect found.missing.is_sorted_by(event => (event.time, event.index))

  own = found.pairs.filter(pair => pair.label == "0")
  expect own.is_sorted_by(pair => (pair.observed_time, pair.observed_index))
}

test "the drift is of the offsets that remain, against the expected times as given" {
  played = taps([0, 510, 1020, 1530])
  found = compare(taps([0, 500, 1000, 1500]), played, costs, stretch: :fixed(1_010_000))
  expect found.pairs.map(pair => pair.offset) == [0, 5, 10, 15] and found.distance == 30

  drift = found.drift() else panic("there are four pairs")
  expect drift.trend == :falling_behind and drift.rate == 0.01 and drift.total == 15.0
}

test "giving no stretch is the same as fixing it at 1,000,000" (seed: Int) {
  var rng = random.new(seed)
  expected = scatter(edit rng, 12, 100, 2)
  observed = scatter(edit rng, 12, 100, 2)
  prices = some_costs(edit rng)
  found = compare(expected, observed, prices, :best)
  expect found.stretch == 1_000_000
  expect found == compare(expected, observed, prices, :best, :fixed(1_000_000))
}

test "a comparison can be written out without a stretch" {
  expect compare([], [], costs)
    == Comparison { costs, delay: 0, distance: 0, pairs: [], missing: [], extra: [] }
}

expect Millionths.of(0) is none and Millionths.of(1) is not none

test "an expected time that no longer fits is refused, whatever the delay" {
  far = taps([0, 1 << 62])
  delay = each(Delay.fixed(0), Delay.fixed(-9), Delay.fixed(Int.max_value()), Delay.best)
  expect compare(far, [], costs, delay, :fixed(1_999_999)).distance == 100
  expect compare(far, [], costs, delay, :fixed(2_000_000)) fails :stretch_too_large
}

test "a stretch can reach from one end of Int's range to the other" {
  ends = taps([Int.min_value() + 1, Int.max_value()])
  doubled = compare(taps([Int.min_value() + 1, 0]), ends, costs, stretch: :fixed(2_000_000))
  expect doubled.distance == 0

  widest = taps([Int.min_value(), Int.max_value()])
  expect compare(widest, taps([Int.min_value(), 0]), costs, stretch: :fixed(500_000)).distance == 0
  expect compare(widest, [], costs, stretch: :fixed(Int.max_value())) fails :stretch_too_large
}

test "a stretch answers as stretching by hand does, with each kind of delay" (seed: Int) {
  var rng = random.new(seed)
  expected = scatter(edit rng, 12, 100, 2).sorted_by(event => event.time)
  observed = scatter(edit rng, 12, 100, 2)
  prices = some_costs(edit rng)
  stretch = 50_000 * (1 + rng.below(50))
  due = stretch_by_hand(expected, stretch) else panic("the times are small")
  for delay in [Delay.fixed(7), Delay.best, Delay.best_between(-20, -3)] {
    var by_hand = compare(due, observed, prices, delay)
    by_hand.stretch = stretch
    for edit pair in by_hand.pairs { pair.expected_time = expected[pair.expected_index].time }
    for edit event in by_hand.missing { event.time = expected[event.index].time }
    expect compare(expected, observed, prices, delay, :fixed(stretch)) == by_hand
  }
}

test "huge times and stretches are exact, or else refused" (seed: Int) {
  var rng = random.new(seed)
  expected = far_events(edit rng)
  observed = far_events(edit rng)
  delay = far_time(edit rng)
  dear = Costs { shift: 1, unmatched: Int.max_value() / 10 }
  stretch = 1 + rng.below([1_000_000, 3_000_000, Int.max_value()][rng.below(3)])
  if stretch_by_hand(expected, stretch) is some(due) {
    expect compare(expected, due, costs, stretch: :fixed(stretch)).distance == 0
    expect compare(expected, observed, dear, :fixed(delay), :fixed(stretch)).distance
      == cheapest_of_all(due, observed, dear, delay)
  } else {
    expect compare(expected, observed, costs, stretch: :fixed(stretch)) fails :stretch_too_large
  }
}
