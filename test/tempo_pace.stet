// Checks that a search for the stretch spends no time on what can't change its answer, both in a
// comparison and in a ranking, and that it's no slower than trying each stretch.
import cadence { Comparison, Costs, Delay, Event, Sequence, Stretch, compare, rank }
import random
import ./support/events { random_events }
import ./support/timing { Margin, Timing, check_pace, time_of }

const usual_costs = Costs { shift: 1, unmatched: 50 }

// This leaves room for a busy machine. Work that's repeated at each stretch is well past it.
const margin = Margin { slowdown: 4, pause: 50ms }

type Job {
  expected: List<Event>,
  observed: List<Event>,
  costs: Costs = usual_costs,
  delay: Delay = :fixed(0),
  stretch: Stretch,
}

// Compares and then ranks, and returns the answer and how long both took.
fn Job.run(self) -> (Comparison, Duration) {
  stored = [Sequence { name: "", events: @expected }]
  start = Clock.monotonic()
  found = compare(@expected, @observed, @costs, @delay, @stretch)
  ranking = rank(stored, @observed, @costs, @delay, stretch: @stretch)
  taken = Clock.monotonic() - start
  if ranking[0].comparison != found { panic("the ranking has another answer") }
  (found, taken)
}

// The job should take about as long as the plain ones do together. This returns its answer.
fn check_job(name: Str, job: Job, plain_jobs: [Job]) -> Comparison {
  var answer: Comparison? = none
  check_pace(name, margin, () => {
    var plain = 0s
    for other in plain_jobs { plain += other.run().1 }

    (found, taken) = job.run()
    answer = found
    Timing { plain, taken }
  })

  answer else panic("the job has been run")
}

fn check_answer(found: Comparison, distance: Int, stretch: Int, pairs: Int) {
  if (found.distance, found.stretch, found.delay, found.pairs.size)
      != (distance, stretch, 0, pairs) {
    panic("wrong answer: distance {found.distance} at stretch {found.stretch}")
  }
}

fn beat(size: Int, gap: Int) -> List<Event> {
  List.filled_by(size, k => Event { label: "t", time: gap * k })
}

fn check_free_shifts() {
  for (low, best) in [(800_000, 1_000_000), (800_001, 1_000_001)] {
    job = Job {
      expected: beat(36_000, 100),
      observed: beat(36_000, 101),
      costs: Costs { shift: 0, unmatched: 50 },
      stretch: :best_between(low, 1_250_000, 2),
    }

    found = check_job("free shifts", job, [Job { ..job, stretch: :fixed(1_000_000) }])
    check_answer(found, 0, best, 36_000)
  }
}

// The range may lie on either side of 1,000,000, and the delay may be searched for too.
fn check_drawn_free_shifts() {
  var rng = random.new(1)
  for round in 0..12 {
    low = 900_000 + rng.below(150_000)
    job = Job {
      expected: beat(10_000, 100),
      observed: beat(5000 + rng.below(10_000), 101),
      costs: Costs { shift: 0, unmatched: 1 + rng.below(100) },
      delay: [Delay.fixed(7), Delay.best, Delay.best_between(-90, -20)][round % 3],
      stretch: :best_between(low, low + 50_000, 1 + rng.below(100)),
    }

    plain = Job { ..job, stretch: :fixed(low) }
    _ = check_job("free shifts, {job.delay}, stretch {job.stretch}", job, [plain])
  }
}

// Adds events that can't pair to a job. They may add as much time as one comparison takes.
fn check_idle_events(
  name: Str,
  lean: Job,
  expected: [Event] = [],
  observed: [Event] = [],
) -> Comparison {
  job = Job { ..lean, expected: lean.expected + expected, observed: lean.observed + observed }
  check_job(name, job, [lean, Job { ..job, stretch: :fixed(1_001_000) }])
}

fn check_a_million_other_labels() {
  lean = Job {
    expected: beat(3600, 1000),
    observed: beat(3600, 1001),
    stretch: :best_between(990_000, 1_010_000, 2),
  }

  others = List.filled_by(1_000_000, k => Event { label: "j{k}", time: 3 * k })
  found = check_idle_events("a million other labels", lean, observed: others)
  check_answer(found, 50_000_000, 1_001_000, 3600)
}

fn check_each_kind_of_other_label() {
  for delay in [Delay.fixed(0), Delay.best_between(-500, 500), Delay.best] {
    stretch = Stretch.best_between(900_000, 1_100_000, 50)
    lean = Job { expected: beat(10, 1000), observed: beat(10, 1001), delay, stretch }
    for labels in [1, 300, 50_000] {
      others = List.filled_by(50_000, k => Event { label: "j{k % labels}", time: k })
      name = "{labels} other labels, {delay}"
      _ = check_idle_events("{name}, expected", lean, expected: others)
      _ = check_idle_events("{name}, observed", lean, observed: others)
    }
  }
}

fn check_a_long_log() {
  log = beat(1_000_000, 10_010)
  lean = Job {
    expected: beat(360, 10_000),
    observed: log[..500],
    delay: :best_between(-500, 500),
    stretch: :best_between(900_000, 1_100_000, 20),
  }

  found = check_idle_events("a long log", lean, observed: log[500..])
  check_answer(found, 49_982_000, 1_001_000, 360)
}

// Events at drawn times from `start` to before `end`.
fn crowd(start: Int, end: Int, labels: [Text] = ["t"]) -> List<Event> {
  var rng = random.new(start)
  List.filled_by(200_000, k => Event {
    label: labels[k % labels.size],
    time: start + rng.below(end - start),
  })
}

fn check_each_kind_of_far_event() {
  // Each step moves the second passage by a million, which is far more than its length.
  late = 10_000_000_000
  passages =
    beat(20, 1000) + beat(300, 1000).map(event => Event { ..event, time: late + event.time })
  for delay in [Delay.fixed(0), Delay.best_between(-500, 500)] {
    stretch = Stretch.best_between(900_000, 1_100_000, 100)
    lean = Job { expected: copy passages, observed: copy passages, delay, stretch }
    for (place, start, end) in [
      ("before the start", -late, -600),
      ("in a pause", 30_000, late / 2),
      ("between two steps", late + 400_000, late + 900_000),
      ("after the end", 2 * late, 3 * late),
    ] {
      _ = check_idle_events("events {place}, {delay}", lean, observed: crowd(start, end))
    }

    // Without their far partners, these would have a label that only one side has.
    for count in [1, 50_000] {
      labels = List.filled_by(count, k => "j{k}")
      name = "{count} labels that are only observed far away, {delay}"
      _ = check_idle_events(name, lean, crowd(0, late, labels), crowd(2 * late, 3 * late, labels))
    }
  }
}

// The times are so fine that each step moves each beat by a multiple of 10,000, and the noise is
// all between those multiples. About 100 beats step over each noise event, and checking them takes
// as long as a few comparisons do, however fine the step is.
fn check_noise_between_steps() {
  beats = beat(1000, 1_000_000_000)
  noise = List.filled_by(300_000, k => Event { label: "t", time: 3_000_000 * k + 5000 })
  for (delay, step) in [
    (Delay.fixed(0), 100),
    (Delay.fixed(0), 10),
    (Delay.best_between(-500, 500), 100),
  ] {
    stretch = Stretch.best_between(900_000, 1_100_000, step)
    lean = Job { expected: copy beats, observed: copy beats, delay, stretch }
    job = Job { ..copy lean, observed: copy beats + copy noise }
    comparisons = List.filled(4, Job { ..copy job, stretch: :fixed(1_001_000) })
    _ = check_job("noise between steps of {step}, {delay}", job, [lean] + comparisons)
  }
}

// Bursts are only quick in the longer list, which this wouldn't be without its far events.
fn check_bursts() {
  singles = crowd(0, 1 << 30)
  plain = Job {
    expected: singles[..1000],
    observed: singles[1000..2000],
    delay: :best_between(-(1 << 30), 1 << 30),
    stretch: :best_between(1_000_000, 1_000_001, 1),
  }

  starts = singles[1000..1033] + [Event { label: "t", time: 1 << 40 }]
  job = Job { ..plain, observed: starts.flat_map(start => List.filled(30, start)) }
  _ = check_job("bursts, of which one is out of reach", job, [plain])
}

// The delay is fixed, since a search for it would take nearly all of the time on both sides.
fn check_against_trying_each() {
  var rng = random.new(4)
  expected = random_events(edit rng, 50_000, 1 << 24)
  observed = random_events(edit rng, 50_000, 1 << 24)
  (low, high, step) = (900_000, 1_100_000, 10_000)
  check_pace("a search for the stretch", Margin { slowdown: 1 }, () => Timing {
    plain: time_of(() => {
      for stretch in low..=high by step {
        _ = compare(expected, observed, usual_costs, stretch: :fixed(stretch))
      }
    }),
    taken: time_of(() => {
      _ = compare(expected, observed, usual_costs, stretch: :best_between(low, high, step))
    }),
  })
}

fn main() {
  check_against_trying_each()
  check_drawn_free_shifts()
  check_free_shifts()
  check_each_kind_of_other_label()
  check_a_million_other_labels()
  check_each_kind_of_far_event()
  check_noise_between_steps()
  check_a_long_log()
  check_bursts()
}
