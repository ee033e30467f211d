// Chooses the stretch and the delay together, by finding the best delay at each allowed stretch.

import ./costs { Costs }
import ./search
import ./tempo { Millionths, Stretch, as_written }
import ./tracks { Event, Track }

pub data Alignment { stretch: Millionths, delay: Int }

// What stays the same from one stretch to the next. The delays are from `low` to `high`.
type Setup { expected: [Event], origin: Int, costs: Costs, low: Int, high: Int }

type Trial { stretch: Millionths, delay: Int, saving: Int }

// Takes the tracks as they were split, and leaves them at the stretch that it returns. The delay is
// from `low` to `high`.
pub fn align(
  edit tracks: [Track],
  expected: [Event],
  costs: Costs,
  stretch: Stretch,
  low: Int,
  high: Int,
) -> Alignment {
  (first, last, step) = tempo.checked_steps(stretch)
  if first == as_written and last == as_written {
    return Alignment { stretch: as_written, delay: search.best_delay(tracks, costs, low, high) }
  }

  // Times only grow with the stretch, so they fit at each if they do at the last.
  setup = Setup { expected, origin: tempo.checked_origin(expected, last), costs, low, high }
  var best = setup.try_stretch(edit tracks, first), tried = first
  while tried < last {
    tried += step
    trial = setup.try_stretch(edit tracks, tried)
    if trial.merit() > best.merit() { best = trial }
  }

  if best.stretch != tried {
    tempo.set_stretch(edit tracks, expected, setup.origin, best.stretch)
  }

  Alignment { stretch: best.stretch, delay: best.delay }
}

// This doesn't itemize the pairing, so a stretch that loses can't fail with `:offset_too_large`.
fn Setup.try_stretch(self, edit tracks: [Track], stretch: Millionths) -> Trial {
  tempo.set_stretch(edit tracks, @expected, @origin, stretch)
  delay = search.best_delay(tracks, @costs, @low, @high)
  Trial { stretch, delay, saving: search.saving_at(tracks, @costs, delay) }
}

fn Trial.merit(self) -> (Int, Int, Int) { (@saving, -(@stretch - as_written).abs(), @stretch) }
