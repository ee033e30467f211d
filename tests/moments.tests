import cadence { Costs, Event, compare }
import ../core/model { hits }

const costs = Costs { shift: 1, unmatched: 50 }

fn kick_and_hat(times: [Int]) -> List<Event> { hits("kick", times) + hits("hat", times) }

test "a steady kick is still steady when a hat joins it" {
  (beat, played) = ([0, 500, 1000, 1500], [-8, 503, 999, 1510])
  found = compare(kick_and_hat(beat), kick_and_hat(played), costs)
  expect found.distance == 44
  expect "{found}".lines()[2] == "drift: steady, 15.0 from first to last, jitter 3.4"
  expect found.drift() == compare(hits("kick", beat), hits("kick", played), costs).drift()
}

test "the line counts each moment once, and the mean offset and the jitter count each pair" {
  expected = hits("kick", [0, 500, 1000, 1500]) + hits("hat", [0, 500])
  observed = hits("kick", [-3, 509, 1020, 1531]) + hits("hat", [4, 514])
  found = compare(expected, observed, costs)
  drift = found.drift() else panic("there are four moments")
  expect found.distance == 81 and drift.trend == :falling_behind
  expect drift.rate == 0.02 and drift.total == 30.0
  expect drift.mean_offset == 12.5 and drift.jitter.to_fixed(4) == "2.5454"
}

test "four pairs at two moments have no drift" {
  found = compare(kick_and_hat([0, 500]), kick_and_hat([0, 510]), costs)
  expect found.distance == 20 and found.pairs.size == 4
  expect found.drift() is none and "{found}".lines()[2] == "drift: unknown"
}

test "events one unit apart are separate moments, even if a stretch brings them together" {
  stretch = each(1, 1_000_000)
  found = compare(hits("kick", [0, 1, 2]), hits("kick", [0, 1, 2]), costs, stretch: :fixed(stretch))
  expect found.drift() is not none
}

test "the means are exact, however many sizes the moments have" {
  // Each mean is half of its moment's size. The sizes' least common multiple is past an i128.
  var expected = List<Event>(), observed = List<Event>()
  for size in 2..=200 by 2 {
    expected.append(hits("kick", List.filled(size, 1000 * size)))
    observed.append(hits("kick", List.filled_by(size, k => 1000 * size + k % 2 * size)))
  }

  drift = compare(expected, observed, Costs { shift: 1, unmatched: 200 }).drift()
  expect drift?.trend == :falling_behind and drift?.rate == 0.0005 and drift?.total == 99.0
}

test "a caller who reorders the pairs gets the same drift" {
  var found = compare(kick_and_hat([0, 500, 1000]), kick_and_hat([-8, 503, 999]), costs)
  drift = found.drift()
  found.pairs.sort_by(pair => (pair.label[..], pair.cost))
  expect found.drift() == drift
}
