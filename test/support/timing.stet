// Times one piece of work against another, so that a check holds on fast and slow machines alike.
import cadence { Problem }

// The work may take `slowdown` times as long as the plain work, and a `pause` more.
pub data Margin { slowdown: Int, pause: Duration = 0s }

pub data Timing { plain: Duration, taken: Duration }

pub fn time_of(work: fn() fails Problem) -> Duration {
  start = Clock.monotonic()
  work()
  Clock.monotonic() - start
}

// A busy machine can slow any one run, so it takes three slow ones to fail.
pub fn check_pace(name: Str, margin: Margin, measure: fn() -> Timing fails Problem) {
  for _ in 0..3 {
    Timing { plain, taken } = measure()
    Log.line("{name}: {taken}, against {plain}")
    if taken <= plain * margin.slowdown + margin.pause { return }
  }

  panic("too slow: {name}")
}
