import cadence { Costs, Delay, Sequence, compare, rank }
import random
import ../core/model { scatter, some_costs, taps }

const costs = Costs { shift: 1, unmatched: 50 }

test "each stored sequence gets its own delay" {
  stored = [
    Sequence { name: "even", events: taps([1000, 1250, 1500]) },
    Sequence { name: "silence", events: [] },
    Sequence { name: "swung", events: taps([0, 330, 500]) },
  ]

  played = taps([1000, 1325, 1500])
  expect rank(stored, played, costs).map(entry => entry.name) == ["even", "silence", "swung"]

  ranking = rank(stored, played, costs, :best)
  expect ranking.map(entry => (entry.index, entry.comparison.distance, entry.comparison.delay))
    == [(2, 5, 1000), (0, 75, 0), (1, 150, 0)]
}

test "nothing stored gives an empty ranking" { expect rank([], taps([1]), costs).is_empty() }

test "with nothing stored, an empty range is refused, and no other delay is" {
  expect rank([], taps([0]), costs, :best_between(5, each(1, 4))) fails :empty_delay_range

  delay = each(Delay.best_between(1, 5), Delay.best_between(5, 5), Delay.best, Delay.fixed(-3))
  expect rank([], taps([0]), costs, delay).is_empty()
}

test "a sequence that can't be compared fails the ranking, and isn't just left out" {
  stored = [Sequence { name: "short", events: [] }, Sequence { name: "long", events: taps([1, 2]) }]
  expect rank(stored, [], Costs { shift: 1, unmatched: Int.max_value() }) fails :costs_too_large
}

test "a ranking holds what compare gives, and ties keep their stored order" (seed: Int) {
  var rng = random.new(seed)
  stored = List.filled_by(rng.below(30), _ => Sequence {
    name: "same",
    events: scatter(edit rng, 4, 20, 2),
  })

  observed = scatter(edit rng, 4, 20, 2)
  prices = some_costs(edit rng)
  ranking = rank(stored, observed, prices, :best_between(-3, 8))
  expect ranking.size == stored.size
  expect ranking.is_sorted_by(entry => (entry.comparison.distance, entry.index))
  for entry in ranking {
    expect entry.comparison
      == compare(stored[entry.index].events, observed, prices, :best_between(-3, 8))
  }
}
