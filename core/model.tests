// Slow, plain versions of the distance, which call none of the package's code, and inputs for them.
import random
import ../test/support/events { random_events }
import ./costs { Costs }
import ./tracks { Event }

pub fn cost_if_missing(event: Event, costs: Costs, optional: [Text]) -> Int {
  if optional.has(event.label) { 0 } else { costs.unmatched }
}

// Tries every way of pairing the events, in whatever order they're given.
pub fn cheapest_of_all(
  expected: [Event],
  observed: [Event],
  costs: Costs,
  delay: Int,
  optional: [Text] = [],
) -> i128 {
  first = expected.first() else return i128(observed.size) * costs.unmatched
  var best = cheapest_of_all(expected[1..], observed, costs, delay, optional)
    + cost_if_missing(first, costs, optional)
  for at, partner in observed {
    if partner.label != first.label { continue }
    rest =
      cheapest_of_all(expected[1..], observed[..at] + observed[at + 1..], costs, delay, optional)
    best = min(best, rest + (i128(partner.time) - first.time - delay).abs() * costs.shift)
  }

  best
}

// Lists the offsets of each way of pairing the events, crossed or not.
pub fn all_pairings(expected: [Event], observed: [Event], delay: Int) -> List<List<i128>> {
  first = expected.first() else return [[]]
  var pairings = all_pairings(expected[1..], observed, delay)
  for at, partner in observed {
    if partner.label != first.label { continue }
    rests = all_pairings(expected[1..], observed[..at] + observed[at + 1..], delay)
    pairings.append(rests.map(rest => rest + [i128(partner.time) - first.time - delay]))
  }

  pairings
}

// Victor and Purpura's table, over the events in order of label and then time.
pub fn textbook(
  expected: [Event],
  observed: [Event],
  costs: Costs,
  delay: Int,
  optional: [Text] = [],
) -> Int {
  columns = observed.sorted_by(event => (event.label[..], event.time))
  var above = List.filled_by(columns.size + 1, j => j * costs.unmatched)
  for event in expected.sorted_by(event => (event.label[..], event.time)) {
    missed = cost_if_missing(event, costs, optional)
    var row: List<Int> = [above[0] + missed]
    for j, partner in columns {
      dropped = min(above[j + 1] + missed, row[j] + costs.unmatched)
      shifted = above[j] + (partner.time - event.time - delay).abs() * costs.shift
      row.push(if event.label == partner.label { min(dropped, shifted) } else { dropped })
    }

    above = row
  }

  above[columns.size]
}

// The events at the times when they're due. It's none if one of those doesn't fit in an Int.
pub fn stretch_by_hand(events: [Event], millionths: Int) -> List<Event>? {
  earliest = events.map(event => event.time).min() else return []
  var moved = List<Event>()
  for event in events {
    exact = (i128(event.time) - earliest) * millionths
    rounded = exact / 1_000_000 + Int(exact % 1_000_000 >= 500_000)
    moved.push(Event { ..event, time: try Int.of(earliest + rounded) })
  }

  moved
}

// Tries each stretch from `low` to `high` by `step`, with each delay from `from` to `to`. It
// returns the smallest distance, and the stretch and the delay that win its tie.
pub fn best_alignment(
  expected: [Event],
  observed: [Event],
  costs: Costs,
  stretches: (Int, Int, Int),
  delays: (Int, Int),
  optional: [Text] = [],
) -> (Int, Int, Int)? {
  (low, high, step) = stretches
  (from, to) = delays
  var trials = List<(Int, Int, Int)>()
  for stretch in low..=high by step {
    due = stretch_by_hand(expected, stretch) else panic("the times are small")
    for delay in from..=to {
      trials.push((textbook(due, observed, costs, delay, optional), stretch, delay))
    }
  }

  trials.min_by(((distance, stretch, delay)) => {
    (distance, (stretch - 1_000_000).abs(), -stretch, delay.abs(), -delay)
  })
}

pub fn hits(label: Str, times: [Int]) -> List<Event> { times.map(time => Event { label, time }) }
pub fn taps(times: [Int]) -> List<Event> { hits("tap", times) }

// Has a tap at the position of each bit that's set.
pub fn taps_of_bits(bits: Int) -> List<Event> {
  taps(List.filled_by(16, time => time).filter(time => ((bits >> time) & 1) == 1))
}

// Up to `most` events in no order, at times from 0 to below `span`.
pub fn scatter(edit rng: random.Rng, most: Int, span: Int, labels: Int) -> List<Event> {
  size = rng.below(most + 1)
  random_events(edit rng, size, span, labels)
}

pub fn some_costs(edit rng: random.Rng) -> Costs {
  Costs { shift: rng.below(5), unmatched: 1 + rng.below([3, 20, 300][rng.below(3)]) }
}

// Up to three of the labels that `scatter` can give. One may be named twice.
pub fn some_labels(edit rng: random.Rng) -> List<Text> {
  List.filled_by(rng.below(4), _ => "{rng.below(3)}")
}

// Near an end of Int's range, near 0 or halfway to an end, so that sums and differences overflow.
pub fn far_time(edit rng: random.Rng) -> Int {
  inward = rng.below([4, 100, 1 << 61][rng.below(3)])
  places = [
    Int.min_value() + inward,
    -(1 << 62) + inward,
    inward - 2,
    (1 << 62) - inward,
    Int.max_value() - inward,
  ]
  places[rng.below(places.size)]
}

pub fn far_events(edit rng: random.Rng) -> List<Event> {
  List.filled_by(rng.below(6), _ => Event { label: "{rng.below(4) / 3}", time: far_time(edit rng) })
}
