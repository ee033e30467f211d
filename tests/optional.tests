import cadence { Costs, Delay, Event, Ranked, Sequence, Stretch, Unmatched, compare, rank }
import random
import ../core/model {
  best_alignment, cheapest_of_all, cost_if_missing, far_events, far_time, scatter, some_costs,
  some_labels, taps,
}

const costs = Costs { shift: 1, unmatched: 50 }
const free = Costs { shift: 0, unmatched: 50 }
const ghosts = ["ghost"]
const bar = [kick(0), ghost(250), snare(500), ghost(750)]

fn kick(time: Int) -> Event { Event { label: "kick", time } }
fn snare(time: Int) -> Event { Event { label: "snare", time } }
fn ghost(time: Int) -> Event { Event { label: "ghost", time } }

fn times_and_costs(events: [Unmatched]) -> List<(Int, Int)> {
  events.map(event => (event.time, event.cost))
}

test "optional events that are left out cost nothing, and are still reported" {
  played = [kick(0), snare(510)]
  expect "{compare(bar, played, costs, optional: ghosts)}" == """
    distance 10 at delay 0
    1 on time, 0 early, 1 late, 2 missing, 0 extra
    drift: unknown
             label  expected  observed  offset  cost
    missing  ghost       250                       0
    late     snare       500       510      10    10
    missing  ghost       750                       0
    """
  expect compare(bar, played, costs).distance == 110
}

test "an optional event that happens is charged for its shift, and is part of the drift" {
  played = [kick(0), ghost(270), snare(500)]
  found = compare(bar, played, costs, optional: ghosts)
  expect found.distance == 20
  expect found.late().map(pair => (pair.expected_time, pair.offset, pair.cost)) == [(250, 20, 20)]
  expect times_and_costs(found.missing) == [(750, 0)]
  expect found.drift() is not none and found.drift() == compare(bar, played, costs).drift()
}

test "an extra event has the usual price, whatever its label" {
  found = compare(bar, [kick(0), ghost(1200)], costs, optional: ghosts)
  expect found.distance == 100
  expect times_and_costs(found.missing) == [(250, 0), (500, 50), (750, 0)]
  expect times_and_costs(found.extra) == [(1200, 50)]
}

test "an optional event only pairs if that costs less than dropping both" {
  sign = each(1, -1)
  near = compare([ghost(0)], [ghost(49 * sign)], costs, optional: ghosts)
  expect near.distance == 49 and near.pairs.size == 1

  far = compare([ghost(0)], [ghost(each(50, 51, 99) * sign)], costs, optional: ghosts)
  expect far.distance == 50 and far.pairs.is_empty()
}

test "the widest gap is exact when the price of a shift doesn't divide that of dropping both" {
  (beat, prices) = (taps([0, 500]), Costs { shift: 3, unmatched: 50 })
  usual = compare(beat, taps([33, 534]), prices)
  expect usual.distance == 199 and usual.pairs.map(pair => pair.expected_time) == [0]

  found = compare(beat, taps([16, 517]), prices, optional: ["tap"])
  expect found.distance == 98 and found.pairs.map(pair => pair.expected_time) == [0]
}

test "the best delay doesn't go out of its way for optional events" {
  expected = [kick(0), snare(500), ghost(100), ghost(200), ghost(300)]
  played = [kick(1000), snare(1500), ghost(5100), ghost(5200), ghost(5300)]
  expect compare(expected, played, costs, :best).delay == 5000

  found = compare(expected, played, costs, :best, optional: ghosts)
  expect found.delay == 1000 and found.distance == 150
}

test "the earliest event stays put in a stretch, even if it's optional and missing" {
  expected = [ghost(0), kick(1000), kick(2000)]
  wide = Stretch.best_between(800_000, 1_250_000, 10_000)
  found = compare(expected, [kick(1100), kick(2200)], costs, stretch: wide, optional: ghosts)
  expect found.distance == 0 and found.stretch == 1_100_000
  expect times_and_costs(found.missing) == [(0, 0)]
}

test "with free shifts, the nearest optional event is paired" {
  found = compare([ghost(0), ghost(1000), kick(2000)], [ghost(900)], free, optional: ghosts)
  expect found.distance == 50
  expect found.pairs.map(pair => (pair.expected_time, pair.offset)) == [(1000, -100)]
  expect times_and_costs(found.missing) == [(0, 0), (2000, 50)]
}

test "labels are compared byte for byte, and repeated or unknown ones make no difference" {
  played = [kick(0), snare(510)]
  found = compare(bar, played, costs, optional: ["ghost", "cowbell", "ghost"])
  expect found.distance == 10 and found == compare(bar, played, costs, optional: ghosts)

  other = compare(bar, played, costs, optional: [each("Ghost", "ghost ", "")])
  expect other.distance == 110 and other == compare(bar, played, costs)
  expect compare([Event { label: "", time: 0 }], [], costs, optional: [""]).distance == 0
}

test "several labels can be optional" {
  labels = ["ghost", "snare"]
  found = compare(bar, [kick(0)], costs, optional: labels)
  expect found.distance == 0 and found.missing.size == 3
}

test "optional events count at the full price when costs are too large" {
  dear = Costs { shift: 1, unmatched: Int.max_value() }
  expect compare([ghost(0)], [], dear, optional: ghosts).distance == 0
  expect compare([ghost(0), ghost(1)], [], dear, optional: ghosts) fails :costs_too_large
}

test "an optional event is still refused for a time or an offset that doesn't fit" {
  far = [ghost(0), ghost(1 << 62)]
  twice = Stretch.fixed(2_000_000)
  expect compare(far, [], costs, stretch: twice, optional: ghosts) fails :stretch_too_large
  expect compare([ghost(Int.min_value())], far, free, optional: ghosts) fails :offset_too_large
}

test "with optional labels, the search agrees with trying each stretch and each delay" (seed: Int) {
  var rng = random.new(seed)
  expected = scatter(edit rng, 9, 20, 3)
  observed = scatter(edit rng, 9, 20, 3)
  prices = some_costs(edit rng)
  optional = some_labels(edit rng)
  (low, high, step) = (750_000, 1_250_000, 250_000)
  searches = [(Delay.fixed(3), 3, 3), (:best, -30, 30), (:best_between(-9, 2), -9, 2)]
  for (delay, from, to) in searches {
    tempos = Stretch.best_between(low, high, step)
    found = compare(expected, observed, prices, delay, tempos, optional)
    expect (found.distance, found.stretch, found.delay)
      == best_alignment(expected, observed, prices, (low, high, step), (from, to), optional)
    expect found.distance <= compare(expected, observed, prices, delay, tempos).distance
    for event in found.missing {
      expect event.cost == cost_if_missing(expected[event.index], prices, optional)
    }
  }
}

test "with optional labels and huge times and costs, the search is exact" (seed: Int) {
  var rng = random.new(seed)
  expected = far_events(edit rng)
  observed = far_events(edit rng)
  optional = some_labels(edit rng)
  dearest = Int.max_value() / max(expected.size + observed.size, 1)
  prices = Costs {
    shift: [1, 3, 1 << 62][rng.below(3)],
    unmatched: [1, 40, 1 + rng.below(dearest), dearest][rng.below(4)],
  }

  coincidences = expected.flat_map(a => observed.filter_map(b => b.time.checked_sub(a.time)))
  delays = coincidences + [Int.min_value(), 0, Int.max_value()]
  trials =
    delays.map(delay => (cheapest_of_all(expected, observed, prices, delay, optional), delay))
  found = compare(expected, observed, prices, :best, optional: optional)
  expect (i128(found.distance), found.delay)
    == trials.min_by(((distance, delay)) => (distance, i128(delay).abs(), delay < 0))
}

test "with free shifts, optional labels change no pair and no refusal" (seed: Int) {
  var rng = random.new(seed)
  expected = far_events(edit rng)
  observed = far_events(edit rng)
  optional = some_labels(edit rng)
  delay = Delay.fixed(far_time(edit rng))
  usual = compare(expected, observed, free, delay) catch _ {
    expect compare(expected, observed, free, delay, optional: optional) fails :offset_too_large
    return
  }

  expect compare(expected, observed, free, delay, optional: optional).pairs == usual.pairs
}

fn places(ranking: [Ranked]) -> List<(Text, Int, Int)> {
  ranking.map(entry => (entry.name, entry.comparison.distance, entry.comparison.delay))
}

test "a rhythm that's played without its ghost notes ranks first" {
  stored = [
    Sequence { name: "march", events: [kick(0), snare(500), kick(1000), snare(1540)] },
    Sequence { name: "shuffle", events: bar + [kick(1000), ghost(1250), snare(1500)] },
  ]

  played = [kick(3000), snare(3500), kick(4000), snare(4500)]
  expect places(rank(stored, played, costs, :best, optional: ghosts))
    == [("shuffle", 0, 3000), ("march", 40, 3000)]
  expect places(rank(stored, played, costs, :best, nearest: 1, optional: ghosts))
    == [("shuffle", 0, 3000)]
  expect places(rank(stored, played, costs, :best)) == [("march", 40, 3000), ("shuffle", 150, 3000)]
}

test "one list of optional labels applies to every stored sequence, and to the nearest few" (
  seed: Int,
) {
  var rng = random.new(seed)
  stored =
    List.filled_by(rng.below(8), k => Sequence { name: "{k}", events: scatter(edit rng, 4, 9, 3) })
  observed = scatter(edit rng, 4, 9, 3)
  prices = some_costs(edit rng)
  optional = some_labels(edit rng)
  stretch = Stretch.best_between(500_000, 1_500_000, 500_000)
  full = rank(stored, observed, prices, :best, stretch: stretch, optional: optional)
  expect full.size == stored.size
  expect full.is_sorted_by(entry => (entry.comparison.distance, entry.index))
  for entry in full {
    expect entry.comparison
      == compare(stored[entry.index].events, observed, prices, :best, stretch, optional)
  }

  for count in 0..=stored.size + 1 {
    expect rank(stored, observed, prices, :best, count, stretch, optional)
      == full.first_items(count)
  }
}
