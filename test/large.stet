// Runs long sequences with known answers through each call, and prints how long each took.
import cadence { Costs, Delay, Event, Sequence, compare, rank }
import random

const costs = Costs { shift: 1, unmatched: 50 }
const lag = 12_345

// The events are so far apart that a shifted one can only pair with its own original.
fn recording(size: Int, labels: Int, seed: Int = 1) -> List<Event> {
  var rng = random.new(seed)
  List.filled_by(size, k => Event { label: "{rng.below(labels)}", time: 500 * k + rng.below(300) })
}

// Of each ten events, it drops one, makes one 7 late and makes one 3 early, which costs 60.
fn replay(events: [Event]) -> List<Event> {
  var played = List<Event>()
  for k, event in events {
    offset = match k % 10 {
      0 => continue
      1 => 7
      2 => -3
      else => 0
    }

    played.push(Event { ..event, time: event.time + lag + offset })
  }

  var rng = random.new(2)
  rng.shuffle(edit played)
  played
}

fn check(name: Str, is_right: fn() -> Bool fails cadence.Problem) {
  start = Clock.monotonic()
  if not is_right() { panic("wrong answer for {name}") }
  Console.print("{name}: {Clock.monotonic() - start}")
}

fn check_replay(size: Int, labels: Int, delay: Delay) {
  expected = recording(size, labels)
  observed = replay(expected)
  check("{size} events, {labels} labels, {delay}", () => {
    found = compare(expected, observed, costs, delay)
    found.delay == lag and found.distance == 6 * size and found.drift()?.trend == :steady
  })
}

fn main() {
  check_replay(1_000_000, 1, :fixed(lag))
  check_replay(200_000, 100_000, :fixed(lag))
  check_replay(100_000, 1, :best_between(-60_000, 60_000))
  check_replay(10_000, 1, :best)

  long = recording(1_000_000, 1)
  pattern = long[700_000..700_050].map(event => Event { ..event, time: event.time - 350_000_000 })
  check(
    "50 events among a million",
    () => compare(pattern, long, costs, :best).delay == 350_000_000,
  )

  sparse = long.filter(event => event.time % 3 == 0)
  check("a third of a million events among them all, with free shifts", () => {
    compare(sparse, long, Costs { ..costs, shift: 0 }).on_time().size == sparse.size
  })

  chord = List.filled(200_000, Event { label: "tap", time: 0 })
  check(
    "200000 events at one time",
    () => compare(chord, replay(chord), costs, :best).distance == 1_200_000,
  )

  // Beside these gaps the tolerance is tiny, so each of nine million coincidences makes one pair.
  var rng = random.new(3)
  clicks = List.filled_by(6000, _ => Event { label: "click", time: rng.below(1 << 60) })
  check("3000 unrelated events, far apart", () => {
    compare(clicks[..3000], clicks[3000..], costs, :best).distance == 5998 * costs.unmatched
  })

  stored = List.filled_by(500, seed => Sequence { name: "{seed}", events: recording(100, 2, seed) })
  played = replay(stored[321].events)
  check("ranking 500 sequences of 100", () => rank(stored, played, costs, :best)[0].index == 321)

  // Pattern k is an excerpt whose first event is k late.
  patterns = List.filled_by(1000, k => {
    var events = copy long[50 * k..50 * k + 16]
    events[0].time += k
    Sequence { name: "{k}", events }
  })

  check("the nearest 5 of 1000 patterns, among 50000 events", () => {
    nearest = rank(patterns.reversed(), long[..50_000], costs, nearest: 5)
    nearest.map(entry => entry.name) == ["0", "1", "2", "3", "4"]
  })
}
