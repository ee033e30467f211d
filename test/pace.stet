// Checks that a comparison takes about as long on awkward sequences as on plain ones of their size.
import cadence { Costs, Delay, Event, compare }
import random
import ./support/events { random_events }
import ./support/timing { Margin, Timing, check_pace, time_of }

const costs = Costs { shift: 1, unmatched: 50 }

// This leaves room for a busy machine. Work that grows too fast is well past it at these sizes.
const margin = Margin { slowdown: 6 }

fn time_to_compare(
  expected: [Event],
  observed: [Event],
  prices: Costs = costs,
  delay: Delay = :best,
  optional: [Str] = [],
) -> Duration {
  time_of(() => {
    _ = compare(expected, observed, prices, delay, optional: optional)
  })
}

fn check_comparison(
  name: Str,
  expected: [Event],
  observed: [Event],
  plain: Duration,
  prices: Costs = costs,
  delay: Delay = :best,
  optional: [Str] = [],
) {
  check_pace(name, margin, () => Timing {
    plain,
    taken: time_to_compare(expected, observed, prices, delay, optional),
  })
}

fn check_other_labels() {
  var rng = random.new(1)
  pattern = random_events(edit rng, 50, 50_000)
  recording = random_events(edit rng, 100_000, 100_000_000)
  jobs = List.filled_by(100_000, k => Event { label: "job {k}", time: 1000 * k })
  plain = time_to_compare(pattern, recording)
  check_comparison("labels that are only observed", pattern, recording + jobs, plain)
  check_comparison("labels that are only expected", recording + jobs, pattern, plain)
}

fn check_optional_labels() {
  jobs = List.filled_by(100_000, k => Event { label: "job {k}", time: 1000 * k })
  plain = time_to_compare(jobs, jobs, costs, :fixed(7))
  labels = jobs.map(job => job.label)
  check_comparison("a long list of optional labels", jobs, jobs, plain, costs, :fixed(7), labels)
}

// Bursts that are far apart, each with `size` events that fall within `width` of its start.
fn bursts(edit rng: random.Rng, count: Int, size: Int, width: Int) -> List<Event> {
  starts = List.filled_by(count, _ => rng.below(1 << 40))
  List.filled_by(count * size, k => Event {
    label: "tap",
    time: starts[k / size] + rng.below(width),
  })
}

fn check_bursts() {
  var rng = random.new(2)
  plain = time_to_compare(bursts(edit rng, 2000, 1, 1), bursts(edit rng, 2000, 1, 1))
  check_comparison(
    "bursts of five",
    bursts(edit rng, 400, 5, 10_000),
    bursts(edit rng, 400, 5, 10_000),
    plain,
  )

  // The bursts are in the longer list. In the shorter, tight ones are still slow (see README.md).
  for _ in 0..12 {
    size = 2 + rng.below(30)
    width = [1, 100, 10_000, 1_000_000][rng.below(4)]
    longer = bursts(edit rng, 2000 / size + 1, size, width)
    shorter = bursts(edit rng, 2000, 1, 1)
    (expected, observed) = if rng.below(2) == 0 { (longer, shorter) } else { (shorter, longer) }
    check_comparison("bursts of {size} within {width}", expected, observed, plain)
  }
}

// With free shifts no event is out of reach, so any of the million could be a partner.
fn check_free_shifts() {
  var rng = random.new(3)
  free = Costs { ..costs, shift: 0 }
  million = random_events(edit rng, 1_000_000, 1 << 30)
  for (size, span) in [(1_000_000, 1 << 30), (500_000, 1 << 30), (100_000, 10), (50, 1 << 40)] {
    other = random_events(edit rng, size, span)
    plain = time_to_compare(other, million, costs, :fixed(7))
    check_comparison("free shifts, {size} expected", other, million, plain, free, :fixed(7))
    check_comparison("free shifts, {size} observed", million, other, plain, free, :fixed(7))
  }
}

fn main() {
  check_other_labels()
  check_optional_labels()
  check_bursts()
  check_free_shifts()
}
