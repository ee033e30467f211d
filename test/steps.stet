// Follows the advice in README.md's table of steps. These searches are too long for an ordinary
// test.
import cadence { Comparison, Costs, Event, compare }

const readme: Str = embed "../README.md"

// The steps that the table advises for an error of this many milliseconds, one for each length.
fn advised_steps(error: Int) -> List<Int> {
  row = readme.lines().first_where(line => line.starts_with("| Step for {error} ms |"))
    else panic("README.md has a row for {error} ms")
  row.split('|').filter_map(cell => cell.trim().replace(",", "").to_int())
}

fn minute_against_itself(step: Int) -> Comparison {
  minute = List.filled_by(121, k => Event { label: "tap", time: 500 * k })
  costs = Costs { shift: 1, unmatched: 50 }
  compare(minute, minute, costs, :best, :best_between(800_000, 1_250_000, step))
}

fn check_a_minute() {
  for error in [5, 20] {
    step = advised_steps(error)[2]
    found = minute_against_itself(step)
    if (found.distance, found.stretch, found.delay) != (0, 1_000_000, 0)
        or found.drift()?.trend != :steady {
      panic("a minute of taps differs from itself with a step of {step}")
    }
  }

  found = minute_against_itself(666)
  if (found.distance, found.stretch) != (366, 999_800) {
    panic("wrong answer for a step that skips 1,000,000")
  }
}

fn check_each_step() {
  for error in [5, 20] {
    for column, step in advised_steps(error) {
      length = 1000 * [2, 10, 60, 600, 3600][column]
      if (1_000_000 - 800_000) % step != 0 { panic("a step of {step} skips 1,000,000") }
      if length * step > 2_000_000 * error { panic("a step of {step} can be over {error} ms out") }
    }
  }
}

fn main() {
  check_each_step()
  check_a_minute()
}
