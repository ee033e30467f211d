// Compares the search with trying each delay, on sequences that are too long for an ordinary test.
import cadence { Comparison, Costs, Delay, Event, compare }
import random
import ./support/events { random_events }

const rounds = 60
const span = 2000
const label_lists: List<List<Text>> = [[], ["0", "tap"]]

// How the observed events are related to the expected ones.
type Shape = unrelated | replayed | excerpt | periodic

// Delays the events, jitters each and drops about a tenth. Times stay within half a span of theirs.
fn replay(edit rng: random.Rng, events: [Event]) -> List<Event> {
  lag = rng.below(span - 10) - span / 2
  kept = events.filter(_ => rng.below(10) > 0)
  kept.map(event => Event { ..event, time: event.time + lag + rng.below(10) })
}

// Two of these fit equally well at many delays.
fn beat(edit rng: random.Rng) -> List<Event> {
  start = rng.below(span / 2)
  List.filled_by(20 + rng.below(80), k => Event { label: "tap", time: start + 10 * k })
}

fn draw(edit rng: random.Rng, shape: Shape) -> (List<Event>, List<Event>) {
  labels = 1 + rng.below(3)
  events = random_events(edit rng, 20 + rng.below(380), span, labels)
  match shape {
    :unrelated => (events, random_events(edit rng, 20 + rng.below(380), span, labels))
    :replayed => (events, replay(edit rng, events))
    :excerpt => (events, replay(edit rng, events.filter(event => event.time < span / 10)))
    :periodic => (beat(edit rng), beat(edit rng))
  }
}

fn best_of_each(
  expected: [Event],
  observed: [Event],
  costs: Costs,
  low: Int,
  high: Int,
  optional: [Str],
) -> Comparison {
  delays = List.filled_by(high - low + 1, k => low + k)
  trials = delays.map(
    delay => (compare(expected, observed, costs, :fixed(delay), optional: optional).distance, delay)
  )
  (_, best) = trials.min_by(((distance, delay)) => (distance, delay.abs(), -delay))
    else panic("the range is empty")
  compare(expected, observed, costs, :fixed(best), optional: optional)
}

fn main() {
  for seed in 0..rounds {
    var rng = random.new(seed)
    (one, other) = draw(edit rng, Shape.all[seed % Shape.all.size])
    (expected, observed) = if rng.below(2) == 0 { (one, other) } else { (other, one) }
    costs = Costs { shift: 1 + rng.below(3), unmatched: 1 + rng.below([3, 20, 300][rng.below(3)]) }
    from = rng.below(2 * span) - span
    to = from + rng.below(span)
    searches = [(Delay.best, -2 * span, 2 * span), (Delay.best_between(from, to), from, to)]
    for (delay, low, high) in searches {
      for optional in label_lists {
        if compare(expected, observed, costs, delay, optional: optional)
            != best_of_each(expected, observed, costs, low, high, optional) {
          panic("seed {seed} got the wrong answer for {delay}, with {optional} optional")
        }
      }
    }
  }
}
