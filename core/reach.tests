import random
import ./model { far_events, far_time, scatter, some_labels, stretch_by_hand }
import ./tracks { Event, split }

// Tries each stretch, and lists the observed events that are worth pairing at one of them.
fn reachable(
  expected: [Event],
  observed: [Event],
  costs: Costs,
  leeway: Leeway,
  optional: [Text],
) -> Set<Int> {
  StretchRange { first, last, step } = leeway.stretches
  var found = Set<Int>()
  for stretch in first..=last by step {
    moved = stretch_by_hand(expected, stretch) else panic("the times fit")
    for due in moved {
      dropping_both = costs.unmatched * if optional.has(due.label) { 1 } else { 2 }
      for index, seen in observed {
        offset = i128(seen.time) - due.time
        gap = (offset - offset.clamp(leeway.low, leeway.high)).abs()
        if seen.label == due.label and gap * costs.shift < dropping_both { found.add(index) }
      }
    }
  }

  found
}

fn kept(
  expected: [Event],
  observed: [Event],
  costs: Costs,
  leeway: Leeway,
  optional: [Text],
) -> Set<Int> {
  tracks = contenders(split(expected, observed, optional), costs, leeway, proof_only(expected))
  Set.of(tracks.flat_map(track => track.observed.map(mark => Int(mark.index))))
}

test "with many steps, just the events that can pair are kept" (seed: Int) {
  var rng = random.new(seed)

  // With two expected events at most, no burst is ever the shorter side.
  expected = scatter(edit rng, 2, 300, 2) + [Event { label: "start", time: 0 }]
  observed = scatter(edit rng, 60, 400, 3)
  costs = Costs { shift: 1 + rng.below(3), unmatched: 1 + rng.below(4) }
  optional = some_labels(edit rng)
  (first, step) = (25_000 * (1 + rng.below(40)), 25_000 * (1 + rng.below(6)))
  last = first + step * (4 + rng.below(8))
  low = rng.below(20) - 10
  stretches = StretchRange { first, last, step }
  leeway = Leeway { origin: 0, stretches, low, high: low + rng.below(3) }
  expect kept(expected, observed, costs, leeway, optional)
    == reachable(expected, observed, costs, leeway, optional)
}

test "no event that can pair is lost at the ends of Int's range" (seed: Int) {
  var rng = random.new(seed)
  (expected, observed) = (far_events(edit rng), far_events(edit rng))
  costs = Costs { shift: 1, unmatched: [50, 1 << 59][rng.below(2)] }
  step = [1, 40_000, 1 << 58][rng.below(3)]
  first = 1 + rng.below(200_000)
  last = first + 20 * step
  if stretch_by_hand(expected, last) is none { return }

  origin = expected.map(event => event.time).min() else 0
  (one, other) = (far_time(edit rng), far_time(edit rng))
  stretches = StretchRange { first, last, step }
  leeway = Leeway { origin, stretches, low: min(one, other), high: max(one, other) }
  expect kept(expected, observed, costs, leeway, [])
    .has_all(reachable(expected, observed, costs, leeway, []))
}
