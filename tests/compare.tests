import cadence { Costs, Event, Unmatched, compare }
import random
import ../core/model { cheapest_of_all, scatter, some_costs, taps, textbook }

const costs = Costs { shift: 1, unmatched: 50 }

test "early, late, missing and extra events are listed with their costs" {
  found = compare(taps([0, 500, 1000, 1500]), taps([0, 480, 1030, 1250]), costs)
  expect found.on_time().map(pair => pair.expected_time) == [0]
  expect found.early().map(pair => (pair.observed_time, pair.offset, pair.cost)) == [(480, -20, 20)]
  expect found.late().map(pair => (pair.observed_time, pair.offset, pair.cost)) == [(1030, 30, 30)]
  expect found.missing == [Unmatched { label: "tap", index: 3, time: 1500, cost: 50 }]
  expect found.extra == [Unmatched { label: "tap", index: 3, time: 1250, cost: 50 }]
  expect found.distance == 150 and found.victor_purpura() == 3.0
}

test "one unit of time makes an event early or late" {
  found = compare(taps([0, 500, 1000]), taps([-1, 500, 1001]), costs)
  expect found.early().map(pair => pair.offset) == [-1]
  expect found.on_time().map(pair => pair.offset) == [0]
  expect found.late().map(pair => pair.offset) == [1]
}

test "events with different labels don't pair, even at the same time" {
  found = compare([Event { label: "kick", time: 7 }], [Event { label: "Kick", time: 7 }], costs)
  expect found.pairs.is_empty() and found.distance == 100
}

test "a pair has to cost less than dropping both" {
  expect compare(taps([0]), taps([each(99, -99)]), costs).pairs.size == 1
  expect compare(taps([0]), taps([each(100, -100)]), costs).pairs.is_empty()
}

test "an empty sequence leaves all of the other unmatched" {
  expect compare([], [], costs).distance == 0
  expect compare(taps([1, 2]), [], costs).missing.size == 2
  expect compare([], taps([1, 2]), costs).extra.size == 2
}

test "a bounce at the same moment is one extra event" {
  found = compare(taps([5]), taps([5, 5]), costs)
  expect found.pairs.size == 1 and found.extra.size == 1
}

test "with free shifts, only the counts matter" {
  expect compare(taps([0, 1, 2]), taps([1 << 60]), Costs { shift: 0, unmatched: 1 }).distance == 2
}

test "a fixed delay is added to the expected times" {
  found = compare(taps([0, 500]), taps([1000, 1510]), costs, :fixed(1000))
  expect found.pairs.map(pair => (pair.expected_time, pair.offset)) == [(0, 0), (500, 10)]
}

test "numbers that wouldn't fit are refused" {
  dear = Costs { shift: 1, unmatched: Int.max_value() }
  expect compare(taps([0]), [], dear).distance == Int.max_value()
  expect compare(taps([0]), taps([0]), dear) fails :costs_too_large

  free = Costs { shift: 0, unmatched: 1 }
  expect compare(taps([Int.min_value()]), taps([0]), free) fails :offset_too_large
}

test "an offset is refused only past the ends of Int's range" {
  free = Costs { shift: 0, unmatched: 1 }
  (end, past) = each((Int.max_value(), -1), (Int.min_value(), 1))
  expect compare(taps([0]), taps([end]), free).pairs[0].offset == end
  expect compare(taps([0]), taps([end]), free, :fixed(past)) fails :offset_too_large
}

test "times and delays can be at the ends of Int's range" {
  ends = [Int.min_value(), -1, Int.max_value() - 1, Int.max_value()]
  expected = taps([each(ends), each(ends)])
  observed = taps([each(ends), 0])
  delay = each(ends)
  prices = Costs { shift: each(1, 1 << 60), unmatched: Int.max_value() / 4 }
  expect compare(expected, observed, prices, :fixed(delay)).distance
    == cheapest_of_all(expected, observed, prices, delay)
}

test "the distance is the textbook's, and the lists are in order of time" (seed: Int) {
  var rng = random.new(seed)
  expected = scatter(edit rng, 30, 300, 3)
  observed = scatter(edit rng, 30, 300, 3)
  prices = some_costs(edit rng)
  found = compare(expected, observed, prices)
  expect found.distance == textbook(expected, observed, prices, 0)
  expect found.pairs.is_sorted_by(pair => (pair.expected_time, pair.expected_index))
  expect found.missing.is_sorted_by(event => (event.time, event.index))
  expect found.extra.is_sorted_by(event => (event.time, event.index))
}

test "the distance is a metric" (seed: Int) {
  var rng = random.new(seed)
  [a, b, c] = List.filled_by(3, _ => scatter(edit rng, 12, 100, 2)) else panic("there are three")
  prices = some_costs(edit rng)
  direct = compare(a, c, prices).distance
  expect compare(a, a.reversed(), prices).distance == 0
  expect direct == compare(c, a, prices).distance
  expect direct <= compare(a, b, prices).distance + compare(b, c, prices).distance
}

// Crossed pairs often cost the same, so no claim rules them out.
test "a player who is over a beat behind is equally late each time" {
  found = compare(taps([0, 10, 20]), taps([25, 35, 45]), costs)
  expect found.pairs.map(pair => pair.offset) == [25, 25, 25]
  expect found.drift()?.trend == :steady
}

test "pairs with one label never cross" (seed: Int) {
  var rng = random.new(seed)
  expected = scatter(edit rng, 30, 100, 2)
  observed = scatter(edit rng, 30, 100, 2)
  found = compare(expected, observed, some_costs(edit rng))
  own = found.pairs.filter(pair => pair.label == "0")
  expect own.is_sorted_by(pair => (pair.observed_time, pair.observed_index))
}
