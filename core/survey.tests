import random
import ./model { scatter, textbook }
import ./tracks { split }

test "the parts hold every coincidence, and no delay saves more than its part's ceiling" (
  seed: Int,
) {
  var rng = random.new(seed)
  expected = scatter(edit rng, 8, 100, 2)
  observed = scatter(edit rng, 8, 100, 2)
  costs = Costs { shift: 1 + rng.below(3), unmatched: 1 + rng.below(12) }
  low = rng.below(120) - 100
  high = low + rng.below(150)
  width = 1 + rng.below(20)
  parts = Survey.new(split(expected, observed), costs).divide(low, high, width)

  gaps = expected.flat_map(a => observed.filter(b => b.label == a.label).map(b => b.time - a.time))
  expect parts.sum(part => part.coincidences) == gaps.count(gap => low <= gap <= high)
  for part in parts {
    expect low <= part.low <= part.high <= high and part.high - part.low < width
    expect gaps.has(part.low) and gaps.has(part.high)
    expect part.coincidences == gaps.count(gap => part.low <= gap <= part.high)

    floor = (expected.size + observed.size) * costs.unmatched - part.ceiling
    for delay in part.low..=part.high { expect textbook(expected, observed, costs, delay) >= floor }
  }
}
