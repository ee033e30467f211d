import random
import ./model { cost_if_missing, scatter, taps, textbook }
import ./tracks { split }

test "every coincidence is covered, and no delay saves more than its ceiling" (seed: Int) {
  var rng = random.new(seed)
  expected = scatter(edit rng, 8, 100, 2)
  observed = scatter(edit rng, 8, 100, 2)
  costs = Costs { shift: 1 + rng.below(3), unmatched: 1 + rng.below(12) }
  low = rng.below(120) - 100
  high = low + rng.below([20, 150][rng.below(2)])
  optional: List<Text> = each([], ["0"], ["0", "1"])
  bounds = Survey.new(split(expected, observed, optional), costs)

  all_unmatched =
    expected.sum(event => cost_if_missing(event, costs, optional)) + observed.size * costs.unmatched
  gaps = expected.flat_map(a => observed.filter(b => b.label == a.label).map(b => b.time - a.time))
  inside = gaps.filter(gap => low <= gap <= high)

  peaks = bounds.peaks(low, high)
  delays = peaks.map(peak => peak.delay)
  expect delays.is_sorted() and inside.all(gap => delays.has(gap))
  for peak in peaks {
    expect inside.has(peak.delay) or peak.delay == low or peak.delay == high
    expect all_unmatched - textbook(expected, observed, costs, peak.delay, optional) <= peak.ceiling
  }

  expect (bounds.range(low, high) is none) == inside.is_empty()
  range = bounds.range(low, high) else return
  expect range.low == inside.min() and range.high == inside.max()
  expect range.coincidences == inside.size
  for delay in low..=high {
    expect all_unmatched - textbook(expected, observed, costs, delay, optional) <= range.ceiling
  }
}

// A ceiling that's too high gives the same answers, but rules out fewer delays.
test "an optional event adds only its partner's price to a ceiling" {
  bounds = Survey.new(split(taps([0]), taps([7]), ["tap"]), Costs { shift: 1, unmatched: 50 })
  expect bounds.range(0, 9)?.ceiling == 50
  expect bounds.peaks(0, 9) == [Peak { delay: 7, ceiling: 50 }]
}
