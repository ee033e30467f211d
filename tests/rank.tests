import cadence { Costs, Delay, Sequence, Stretch, compare, rank }
import random
import ../core/model { scatter, some_costs, taps }

const costs = Costs { shift: 1, unmatched: 50 }
const wide = Stretch.best_between(800_000, 1_250_000, 10_000)

test "each stored sequence gets its own delay" {
  stored = [
    Sequence { name: "even", events: taps([1000, 1250, 1500]) },
    Sequence { name: "silence", events: [] },
    Sequence { name: "swung", events: taps([0, 330, 500]) },
  ]

  played = taps([1000, 1325, 1500])
  expect rank(stored, played, costs).map(entry => entry.name) == ["even", "silence", "swung"]

  ranking = rank(stored, played, costs, :best)
  expect ranking.map(entry => (entry.index, entry.comparison.distance, entry.comparison.delay))
    == [(2, 5, 1000), (0, 75, 0), (1, 150, 0)]
}

test "nothing stored gives an empty ranking" { expect rank([], taps([1]), costs).is_empty() }

test "with nothing stored, an empty range is refused, and no other delay is" {
  expect rank([], taps([0]), costs, :best_between(5, each(1, 4))) fails :empty_delay_range
  expect rank([], taps([0]), costs, :best_between(5, 1), each(0, 3)) fails :empty_delay_range

  delay = each(Delay.best_between(1, 5), Delay.best_between(5, 5), Delay.best, Delay.fixed(-3))
  expect rank([], taps([0]), costs, delay).is_empty()
  expect rank([], taps([0]), costs, delay, 3).is_empty()
}

test "a sequence that can't be compared fails the ranking, and isn't just left out" {
  stored = [Sequence { name: "short", events: [] }, Sequence { name: "long", events: taps([1, 2]) }]
  expect rank(stored, [], Costs { shift: 1, unmatched: Int.max_value() }) fails :costs_too_large
}

test "a ranking holds what compare gives, and ties keep their stored order" (seed: Int) {
  var rng = random.new(seed)
  stored = List.filled_by(rng.below(30), _ => Sequence {
    name: "same",
    events: scatter(edit rng, 4, 20, 2),
  })

  observed = scatter(edit rng, 4, 20, 2)
  prices = some_costs(edit rng)
  ranking = rank(stored, observed, prices, :best_between(-3, 8))
  expect ranking.size == stored.size
  expect ranking.is_sorted_by(entry => (entry.comparison.distance, entry.index))
  for entry in ranking {
    expect entry.comparison
      == compare(stored[entry.index].events, observed, prices, :best_between(-3, 8))
  }
}

test "a count keeps just that many of the nearest, or all if there are fewer" {
  ends = [("A", 530), ("B", 510), ("C", 490), ("D", 500)]
  stored = ends.map(((name, end)) => Sequence { name, events: taps([0, end]) })
  played = taps([0, 500])
  two = rank(stored, played, costs, nearest: 2)
  expect two.map(entry => (entry.name, entry.index, entry.comparison.distance))
    == [("D", 3, 0), ("B", 1, 10)]

  all = rank(stored, played, costs, nearest: each(4, 9, Int.max_value()))
  expect all.map(entry => entry.name) == ["D", "B", "C", "A"]
  expect rank(stored, played, costs, nearest: 0).is_empty()
}

test "the nearest few are the start of the full ranking, ties included" (seed: Int) {
  var rng = random.new(seed)
  stored =
    List.filled_by(rng.below(16), k => Sequence { name: "{k}", events: scatter(edit rng, 3, 6, 2) })
  observed = scatter(edit rng, 3, 6, 2)
  prices = some_costs(edit rng)
  full = rank(stored, observed, prices, :best)
  for count in 0..=stored.size + 1 {
    expect rank(stored, observed, prices, :best, count) == full.first_items(count)
  }
}

test "a sequence that can't be compared fails the call, even if it wouldn't be kept" {
  played = taps([1])
  stored = [
    Sequence { name: "near", events: played },
    Sequence { name: "far", events: taps([Int.min_value(), Int.min_value()]) },
  ]
  nearest = each(0..=2)
  dear = Costs { shift: 1, unmatched: Int.max_value() / 2 }
  expect rank(stored, played, dear, nearest: nearest) fails :costs_too_large
  expect rank(stored, played, Costs { ..costs, shift: 0 }, nearest: nearest) fails :offset_too_large
}

test "each stored sequence gets its own stretch" {
  stored = [
    Sequence { name: "A", events: taps([0, 600, 1200, 2300]) },
    Sequence { name: "B", events: taps([0, 500, 1000, 2000]) },
    Sequence { name: "C", events: taps([0, 600, 1200, 2400]) },
  ]

  played = taps([0, 600, 1200, 2400])
  ranking = rank(stored, played, costs, stretch: wide)
  expect ranking.map(entry => (entry.name, entry.comparison.distance, entry.comparison.stretch))
    == [("B", 0, 1_200_000), ("C", 0, 1_000_000), ("A", 80, 1_040_000)]
  expect rank(stored, played, costs, nearest: 1, stretch: wide).map(entry => entry.name) == ["B"]
}

test "with nothing stored, an empty range of stretches is refused, and no other stretch is" {
  backward = Stretch.best_between(1_100_000, 900_000, 1)
  expect rank([], taps([0]), costs, stretch: backward) fails :empty_stretch_range
  expect rank([], taps([0]), costs, :best, each(0, 3), backward) fails :empty_stretch_range

  stretch = each(wide, Stretch.best_between(5, 5, 1), Stretch.fixed(Int.max_value()))
  expect rank([], taps([0]), costs, stretch: stretch).is_empty()
}

test "a sequence that can't be stretched fails the call, even if it wouldn't be kept" {
  stored = [1, 1 << 62].map(end => Sequence { name: "{end}", events: taps([0, end]) })
  expect rank(
    stored,
    taps([0, 2]),
    costs,
    :best,
    each(0..=2),
    :fixed(2_000_000),
  ) fails :stretch_too_large
}

test "with a search for the stretch, the nearest few are the start of the full ranking" (
  seed: Int,
) {
  var rng = random.new(seed)
  stored =
    List.filled_by(rng.below(8), k => Sequence { name: "{k}", events: scatter(edit rng, 3, 9, 2) })
  observed = scatter(edit rng, 3, 9, 2)
  prices = some_costs(edit rng)
  stretch = Stretch.best_between(500_000, 2_000_000, 500_000)
  full = rank(stored, observed, prices, :best, stretch: stretch)
  for entry in full {
    expect entry.comparison == compare(stored[entry.index].events, observed, prices, :best, stretch)
  }

  for count in 0..=stored.size + 1 {
    expect rank(stored, observed, prices, :best, count, stretch) == full.first_items(count)
  }
}
