// Checks that a search takes about as long on awkward sequences as on plain ones of their size.
import cadence { Costs, Event, compare }
import random

const costs = Costs { shift: 1, unmatched: 50 }

// This leaves room for a busy machine. Work that grows too fast is well past it at these sizes.
const most_slowdown = 6

fn search_time(expected: [Event], observed: [Event]) -> Duration {
  start = Clock.monotonic()
  _ = compare(expected, observed, costs, :best)
  Clock.monotonic() - start
}

// A busy machine can slow any one run, so it takes three slow ones to fail.
fn check_pace(name: Str, expected: [Event], observed: [Event], plain: Duration) {
  for _ in 0..3 {
    taken = search_time(expected, observed)
    Console.print("{name}: {taken}, against {plain}")
    if taken <= plain * most_slowdown { return }
  }

  panic("the search is slow for {name}")
}

fn scatter(edit rng: random.Rng, size: Int, span: Int) -> List<Event> {
  List.filled_by(size, _ => Event { label: "tap", time: rng.below(span) })
}

fn check_other_labels() {
  var rng = random.new(1)
  pattern = scatter(edit rng, 50, 50_000)
  recording = scatter(edit rng, 100_000, 100_000_000)
  jobs = List.filled_by(100_000, k => Event { label: "job {k}", time: 1000 * k })
  plain = search_time(pattern, recording)
  check_pace("labels that are only observed", pattern, recording + jobs, plain)
  check_pace("labels that are only expected", recording + jobs, pattern, plain)
}

// Bursts that are far apart, each with `size` events that fall within `width` of its start.
fn bursts(edit rng: random.Rng, count: Int, size: Int, width: Int) -> List<Event> {
  starts = scatter(edit rng, count, 1 << 40)
  List.filled_by(count * size, k => Event {
    label: "tap",
    time: starts[k / size].time + rng.below(width),
  })
}

fn check_bursts() {
  var rng = random.new(2)
  plain = search_time(bursts(edit rng, 2000, 1, 1), bursts(edit rng, 2000, 1, 1))
  check_pace(
    "bursts of five",
    bursts(edit rng, 400, 5, 10_000),
    bursts(edit rng, 400, 5, 10_000),
    plain,
  )

  // The bursts are in the longer list. In the shorter, tight ones are still slow (see README.md).
  for _ in 0..12 {
    size = 2 + rng.below(30)
    width = [1, 100, 10_000, 1_000_000][rng.below(4)]
    longer = bursts(edit rng, 2000 / size + 1, size, width)
    shorter = bursts(edit rng, 2000, 1, 1)
    (expected, observed) = if rng.below(2) == 0 { (longer, shorter) } else { (shorter, longer) }
    check_pace("bursts of {size} within {width}", expected, observed, plain)
  }
}

fn main() {
  check_other_labels()
  check_bursts()
}
