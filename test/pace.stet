// Checks that a comparison takes about as long on awkward sequences as on plain ones of their size,
// and that a search for the stretch is no slower than trying each.
import cadence { Costs, Delay, Event, compare }
import random

const costs = Costs { shift: 1, unmatched: 50 }

// This leaves room for a busy machine. Work that grows too fast is well past it at these sizes.
const most_slowdown = 6

fn time_of(
  expected: [Event],
  observed: [Event],
  prices: Costs = costs,
  delay: Delay = :best,
  optional: [Str] = [],
) -> Duration {
  start = Clock.monotonic()
  _ = compare(expected, observed, prices, delay, optional: optional)
  Clock.monotonic() - start
}

// A busy machine can slow any one run, so it takes three slow ones to fail.
fn check_pace(
  name: Str,
  expected: [Event],
  observed: [Event],
  plain: Duration,
  prices: Costs = costs,
  delay: Delay = :best,
  optional: [Str] = [],
) {
  for _ in 0..3 {
    taken = time_of(expected, observed, prices, delay, optional: optional)
    Console.print("{name}: {taken}, against {plain}")
    if taken <= plain * most_slowdown { return }
  }

  panic("the comparison is slow for {name}")
}

fn scatter(edit rng: random.Rng, size: Int, span: Int) -> List<Event> {
  List.filled_by(size, _ => Event { label: "tap", time: rng.below(span) })
}

fn check_other_labels() {
  var rng = random.new(1)
  pattern = scatter(edit rng, 50, 50_000)
  recording = scatter(edit rng, 100_000, 100_000_000)
  jobs = List.filled_by(100_000, k => Event { label: "job {k}", time: 1000 * k })
  plain = time_of(pattern, recording)
  check_pace("labels that are only observed", pattern, recording + jobs, plain)
  check_pace("labels that are only expected", recording + jobs, pattern, plain)
}

fn check_optional_labels() {
  jobs = List.filled_by(100_000, k => Event { label: "job {k}", time: 1000 * k })
  plain = time_of(jobs, jobs, costs, :fixed(7))
  labels = jobs.map(job => job.label)
  check_pace("a long list of optional labels", jobs, jobs, plain, costs, :fixed(7), labels)
}

// Bursts that are far apart, each with `size` events that fall within `width` of its start.
fn bursts(edit rng: random.Rng, count: Int, size: Int, width: Int) -> List<Event> {
  starts = scatter(edit rng, count, 1 << 40)
  List.filled_by(count * size, k => Event {
    label: "tap",
    time: starts[k / size].time + rng.below(width),
  })
}

fn check_bursts() {
  var rng = random.new(2)
  plain = time_of(bursts(edit rng, 2000, 1, 1), bursts(edit rng, 2000, 1, 1))
  check_pace(
    "bursts of five",
    bursts(edit rng, 400, 5, 10_000),
    bursts(edit rng, 400, 5, 10_000),
    plain,
  )

  // The bursts are in the longer list. In the shorter, tight ones are still slow (see README.md).
  for _ in 0..12 {
    size = 2 + rng.below(30)
    width = [1, 100, 10_000, 1_000_000][rng.below(4)]
    longer = bursts(edit rng, 2000 / size + 1, size, width)
    shorter = bursts(edit rng, 2000, 1, 1)
    (expected, observed) = if rng.below(2) == 0 { (longer, shorter) } else { (shorter, longer) }
    check_pace("bursts of {size} within {width}", expected, observed, plain)
  }
}

// With free shifts no event is out of reach, so any of the million could be a partner.
fn check_free_shifts() {
  var rng = random.new(3)
  free = Costs { ..costs, shift: 0 }
  million = scatter(edit rng, 1_000_000, 1 << 30)
  for (size, span) in [(1_000_000, 1 << 30), (500_000, 1 << 30), (100_000, 10), (50, 1 << 40)] {
    other = scatter(edit rng, size, span)
    plain = time_of(other, million, costs, :fixed(7))
    check_pace("free shifts, {size} expected", other, million, plain, free, :fixed(7))
    check_pace("free shifts, {size} observed", million, other, plain, free, :fixed(7))
  }
}

// The delay is fixed, since a search for it would take nearly all of the time on both sides.
fn check_stretch_search() {
  var rng = random.new(4)
  expected = scatter(edit rng, 50_000, 1 << 24)
  observed = scatter(edit rng, 50_000, 1 << 24)
  for _ in 0..3 {
    start = Clock.monotonic()
    for stretch in 900_000..=1_100_000 by 10_000 {
      _ = compare(expected, observed, costs, stretch: :fixed(stretch))
    }

    middle = Clock.monotonic()
    _ = compare(expected, observed, costs, stretch: :best_between(900_000, 1_100_000, 10_000))
    (in_turn, searched) = (middle - start, Clock.monotonic() - middle)
    Console.print("a search for the stretch: {searched}, against {in_turn}")
    if searched <= in_turn { return }
  }

  panic("a search for the stretch is slower than trying each in turn")
}

fn main() {
  check_other_labels()
  check_optional_labels()
  check_bursts()
  check_free_shifts()
  check_stretch_search()
}
