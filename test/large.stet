// Runs long sequences with known answers through each call, and prints how long each took.
import cadence { Costs, Delay, Event, Sequence, Stretch, compare, rank }
import random

const costs = Costs { shift: 1, unmatched: 50 }
const lag = 12_345
const wide = Stretch.best_between(800_000, 1_250_000, 10_000)

// The events are so far apart that a shifted one can only pair with its own original.
fn recording(size: Int, labels: Int, seed: Int = 1) -> List<Event> {
  var rng = random.new(seed)
  List.filled_by(size, k => Event { label: "{rng.below(labels)}", time: 500 * k + rng.below(300) })
}

// Of each ten events, it drops one, makes one 7 late and makes one 3 early, which costs 60.
fn replay(events: [Event]) -> List<Event> {
  var played = List<Event>()
  for k, event in events {
    offset = match k % 10 {
      0 => continue
      1 => 7
      2 => -3
      else => 0
    }

    played.push(Event { ..event, time: event.time + lag + offset })
  }

  var rng = random.new(2)
  rng.shuffle(edit played)
  played
}

fn check(name: Str, is_right: fn() -> Bool fails cadence.Problem) {
  start = Clock.monotonic()
  if not is_right() { panic("wrong answer for {name}") }
  Console.print("{name}: {Clock.monotonic() - start}")
}

fn check_replay(size: Int, labels: Int, delay: Delay) {
  expected = recording(size, labels)
  observed = replay(expected)
  check("{size} events, {labels} labels, {delay}", () => {
    found = compare(expected, observed, costs, delay)
    found.delay == lag and found.distance == 6 * size and found.drift()?.trend == :steady
  })
}

// Makes each interval 10% longer. The first event has to be the earliest.
fn slowed(events: [Event]) -> List<Event> {
  events.map(event => Event { ..event, time: event.time + (event.time - events[0].time + 5) / 10 })
}

fn check_slow_replay(size: Int, labels: Int, delay: Delay, stretch: Stretch) {
  expected = recording(size, labels)
  observed = replay(slowed(expected))
  check("{size} slow events, {labels} labels, {delay}, stretch {stretch}", () => {
    found = compare(expected, observed, costs, delay, stretch)
    found.stretch == 1_100_000 and found.delay == lag and found.distance == 6 * size
  })
}

fn check_stretches() {
  check_slow_replay(1_000_000, 1, :fixed(lag), :fixed(1_100_000))
  check_slow_replay(1_000_000, 1, :fixed(lag), wide)
  check_slow_replay(200_000, 100_000, :fixed(lag), wide)
  check_slow_replay(300, 1, :best, wide)

  start = 1_800_000_000_000
  cycles = List.filled_by(3600, k => Event { label: "tap", time: start + 1000 * k })
  slow = List.filled_by(3600, k => Event { label: "tap", time: start + 250 + 1001 * k })
  check("an hour of cycles that run 0.1% slow", () => {
    rates = Stretch.best_between(998_000, 1_002_000, 10)
    found = compare(cycles, slow, costs, :best_between(-500, 500), rates)
    found.distance == 0 and found.delay == 250 and found.stretch == 1_001_000
  })

  hour = List.filled_by(360, k => Event { label: "t", time: 10_000 * k })
  log = List.filled_by(1_000_000, k => Event { label: "t", time: 10_010 * k })
  check("an hour's pattern at the start of a long log", () => {
    found =
      compare(hour, log, costs, :best_between(-500, 500), :best_between(900_000, 1_100_000, 2))
    (found.distance, found.stretch, found.delay, found.pairs.size)
      == (49_982_000, 1_001_000, 0, 360)
  })

  stored = List.filled_by(40, seed => Sequence { name: "{seed}", events: recording(16, 1, seed) })
  check("ranking 40 rhythms against each of them, played 10% slow", () => {
    var right = 0
    for index, rhythm in stored {
      ranking = rank(stored, replay(slowed(rhythm.events)), costs, :best, stretch: wide)
      right += Int(ranking[0].index == index)
    }

    right == 40
  })
}

// Every other label is optional, and all but a quarter of those events are left out.
fn check_thin_replay(size: Int, labels: Int, delay: Delay) {
  expected = recording(size, labels)
  optional = List.filled_by(labels / 2, k => "{2 * k}")
  observed = thinned(expected, optional)
  check("{size} events, {labels} labels, half of them optional, {delay}", () => {
    found = compare(expected, observed, costs, delay, optional: optional)
    found.delay == lag and found.distance == 0 and found.missing.size == size - observed.size
  })
}

fn thinned(events: [Event], optional: [Text]) -> List<Event> {
  labels = Set.of(optional)
  var rng = random.new(4)
  kept = events.filter(event => not labels.has(event.label) or rng.below(4) == 0)
  kept.map(event => Event { ..event, time: event.time + lag })
}

fn check_optional_labels() {
  check_thin_replay(1_000_000, 2, :fixed(lag))
  check_thin_replay(200_000, 100_000, :fixed(lag))
  check_thin_replay(10_000, 2, :best)

  stored = List.filled_by(20, seed => Sequence { name: "{seed}", events: recording(16, 2, seed) })
  check("ranking 20 rhythms against each of them, without most of their ghost notes", () => {
    var right = 0
    for index, rhythm in stored {
      played = thinned(rhythm.events, ["0"])
      ranking = rank(stored, played, costs, :best, nearest: 1, optional: ["0"])
      right += Int(ranking[0].index == index)
    }

    right == 20
  })
}

fn main() {
  check_replay(1_000_000, 1, :fixed(lag))
  check_replay(200_000, 100_000, :fixed(lag))
  check_replay(100_000, 1, :best_between(-60_000, 60_000))
  check_replay(10_000, 1, :best)
  check_stretches()
  check_optional_labels()

  long = recording(1_000_000, 1)
  pattern = long[700_000..700_050].map(event => Event { ..event, time: event.time - 350_000_000 })
  check(
    "50 events among a million",
    () => compare(pattern, long, costs, :best).delay == 350_000_000,
  )

  sparse = long.filter(event => event.time % 3 == 0)
  check("a third of a million events among them all, with free shifts", () => {
    compare(sparse, long, Costs { ..costs, shift: 0 }).on_time().size == sparse.size
  })

  chord = List.filled(200_000, Event { label: "tap", time: 0 })
  check(
    "200000 events at one time",
    () => compare(chord, replay(chord), costs, :best).distance == 1_200_000,
  )

  // Beside these gaps the tolerance is tiny, so each of nine million coincidences makes one pair.
  var rng = random.new(3)
  clicks = List.filled_by(6000, _ => Event { label: "click", time: rng.below(1 << 60) })
  check("3000 unrelated events, far apart", () => {
    compare(clicks[..3000], clicks[3000..], costs, :best).distance == 5998 * costs.unmatched
  })

  stored = List.filled_by(500, seed => Sequence { name: "{seed}", events: recording(100, 2, seed) })
  played = replay(stored[321].events)
  check("ranking 500 sequences of 100", () => rank(stored, played, costs, :best)[0].index == 321)

  // Pattern k is an excerpt whose first event is k late.
  patterns = List.filled_by(1000, k => {
    var events = copy long[50 * k..50 * k + 16]
    events[0].time += k
    Sequence { name: "{k}", events }
  })

  check("the nearest 5 of 1000 patterns, among 50000 events", () => {
    nearest = rank(patterns.reversed(), long[..50_000], costs, nearest: 5)
    nearest.map(entry => entry.name) == ["0", "1", "2", "3", "4"]
  })
}
