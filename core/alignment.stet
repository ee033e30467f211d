// Chooses the stretch and the delay together, by finding the best delay at each allowed stretch.

part proofs/alignment

import ./costs { Costs }
import ./grid { grid_of, most_saved }
import ./reach { Leeway }
import ./search
import ./tempo {
  Millionths, Stretch, StretchRange, all_fit, as_written, origin_of, retimed, stretched,
}
import ./tracks { Event, Track }

pub data Alignment { stretch: Millionths, delay: Int }

// What stays the same from one stretch to the next. `written` is the tracks before any stretch.
type Setup { expected: [Event], costs: Costs, leeway: Leeway, written: ProofOnly<List<Track>> }

type Trial { stretch: Millionths, delay: Int, saving: Int }

// Takes the tracks as they were split, and leaves them at the stretch that it returns. The delay is
// from `low` to `high`.
pub fn align(
  edit tracks: [Track],
  expected: [Event],
  costs: Costs,
  stretch: Stretch,
  low: Int,
  high: Int,
) -> Alignment {
  proved require tempo.are_as_written(tracks, expected)
  claim if stretch.is_empty() {
    fails :empty_stretch_range
  } else if stretch.overflows(expected) {
    fails :stretch_too_large
  } else {
    succeeds
  }

  claim if succeeds { stretch.allows(result.stretch) }
  claim if succeeds {
    tracks == retimed(old tracks, stretched(expected, result.stretch))
  }

  claim if succeeds { search.is_winner(result.delay, tracks, costs, low, high) }
  claim if succeeds and costs.shift == 0 { result.delay == max(low, min(high, 0)) }
  claim if succeeds {
    every other: Millionths {
      if stretch.allows(other) and other != result.stretch {
        outranks(
          result.stretch,
          most_saved(tracks, costs, result.delay),
          other,
          retimed(old tracks, stretched(expected, other)),
          costs,
          low,
          high,
        )
      }
    }
  }

  claim if succeeds and costs.shift == 0 { wins_every_tie(result.stretch, stretch) }

  stretches = tempo.checked_range(stretch)
  if stretches.first == as_written and stretches.last == as_written {
    // This stretch moves nothing, so the tracks are already at it.
    proof tempo.stretching_keeps_order(tracks, expected, as_written)
    return Alignment { stretch: as_written, delay: search.best_delay(tracks, costs, low, high) }
  }

  // Times only grow with the stretch, so they fit at each if they do at the last.
  origin = tempo.checked_origin(expected, stretches.last)
  if costs.shift == 0 or stretches.first == stretches.last {
    // No stretch saves more than another, so there's nothing to search for.
    only = nearest_as_written(stretches)
    proof tempo.stretching_keeps_order(tracks, expected, only)
    proof every_stretch_ties(tracks, expected, costs)
    tempo.set_stretch(edit tracks, expected, origin, only)
    return Alignment { stretch: only, delay: search.best_delay(tracks, costs, low, high) }
  }

  leeway = Leeway { origin, stretches, low, high }
  contenders = reach.contenders(tracks, costs, leeway, proof_only(expected))
  setup = Setup { expected, costs, leeway, written: proof_only(contenders) }
  best = setup.best_trial(contenders)
  proof equal_savings_share_a_winner(setup, Setup { ..setup, written: proof_only(tracks) }, best)
  tempo.set_stretch(edit tracks, expected, origin, best.stretch)
  Alignment { stretch: best.stretch, delay: best.delay }
}

// Of the stretches that the steps land on, the nearest to 1,000,000, or the larger of two.
fn nearest_as_written(stretches: StretchRange) -> Millionths {
  claim wins_every_tie(result, :best_between(stretches.first, stretches.last, stretches.step))

  StretchRange { first, last, step } = stretches
  if as_written <= first { return first }
  if last <= as_written { return last }
  past = (as_written - first) % step
  as_written - past + if past < step - past { 0 } else { step }
}

fn Setup.best_trial(self, take tracks: List<Track>) -> Trial {
  proved require tracks == @written, tempo.are_as_written(tracks, @expected)
  proved require @leeway.suits(@expected)
  claim @is_best_up_to(@leeway.stretches.last, result)

  StretchRange { first, last, step } = @leeway.stretches
  var best = @try_stretch(edit tracks, first), tried = first
  while tried < last {
    invariant @leeway.stretches.allows(tried)
      and tracks == @tracks_at(tried)
      and @is_best_up_to(tried, best)

    proof steps_skip_nothing(first, step, tried, last)
    proof tempo.only_the_last_retiming_counts(
      @written,
      stretched(@expected, tried),
      stretched(@expected, tried + step),
    )
    tried += step
    trial = @try_stretch(edit tracks, tried)
    if trial.merit() > best.merit() { best = trial }
  }

  best
}

// This doesn't itemize the pairing, so a stretch that loses can't fail with `:offset_too_large`.
fn Setup.try_stretch(self, edit tracks: [Track], stretch: Millionths) -> Trial {
  proved require tempo.are_as_written(@written, @expected)
  proved require @leeway.origin == origin_of(@expected), all_fit(@expected, stretch)
  proved require retimed(tracks, stretched(@expected, stretch)) == @tracks_at(stretch)
  claim tracks == @tracks_at(stretch) and result.stretch == stretch and @gives(result)

  tempo.set_stretch(edit tracks, @expected, @leeway.origin, stretch)
  proof tempo.stretching_keeps_order(@written, @expected, stretch)
  delay = search.best_delay(tracks, @costs, @leeway.low, @leeway.high)
  Trial { stretch, delay, saving: search.saving_at(tracks, @costs, delay) }
}

fn Trial.merit(self) -> (Int, Int, Int) { (@saving, -(@stretch - as_written).abs(), @stretch) }

spec fn Setup.tracks_at(self, stretch: Int) -> List<Track> {
  retimed(@written, stretched(@expected, stretch))
}

// Whether the trial has the best delay for its stretch, and what that saves.
spec fn Setup.gives(self, trial: Trial) -> Bool {
  moved = @tracks_at(trial.stretch)
  search.is_winner(trial.delay, moved, @costs, @leeway.low, @leeway.high)
    and trial.saving == most_saved(moved, @costs, trial.delay)
    and (@costs.shift > 0 or trial.delay == max(@leeway.low, min(@leeway.high, 0)))
}

// Whether the trial beats each other allowed stretch, up to the one that's been tried.
spec fn Setup.is_best_up_to(self, tried: Int, best: Trial) -> Bool {
  @leeway.stretches.allows(best.stretch)
    and best.stretch <= tried
    and @gives(best)
    and every other in @leeway.stretches.first..=tried {
      if @leeway.stretches.allows(other) and other != best.stretch {
        outranks(
          best.stretch,
          best.saving,
          other,
          @tracks_at(other),
          @costs,
          @leeway.low,
          @leeway.high,
        )
      }
    }
}

// Whether a stretch with this saving beats another, whose tracks are `rival`, at every delay.
pub spec fn outranks(
  stretch: Int,
  saving: Int,
  other: Int,
  rival: [Track],
  costs: Costs,
  low: Int,
  high: Int,
) -> Bool {
  every delay in low..=high {
    lead = saving - most_saved(rival, costs, delay)
    lead > 0 or (lead == 0 and search.wins_tie(stretch - as_written, other - as_written))
  }
}

// Whether this is the stretch that's used if all the allowed ones tie, as they do when shifts are
// free.
pub spec fn wins_every_tie(amount: Int, stretch: Stretch) -> Bool {
  stretch.allows(amount) and every other: Millionths {
    if stretch.allows(other) and other != amount {
      search.wins_tie(amount - 1_000_000, other - 1_000_000)
    }
  }
}

proof fn steps_skip_nothing(first: Int, step: Int, tried: Int, last: Int) {
  require step >= 1, first <= tried, (tried - first) % step == 0
  claim (tried + step - first) % step == 0
  claim every other in tried + 1..=last {
    if (other - first) % step == 0 { other >= tried + step }
  }
}
