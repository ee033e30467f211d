// Chooses the stretch and the delay together, by finding the best delay at each allowed stretch.

part proofs/alignment

import ./costs { Costs }
import ./grid { grid_of, most_saved }
import ./reach { Leeway }
import ./search
import ./tempo {
  Millionths, Stretch, StretchRange, all_fit, as_written, origin_of, retimed, stretched,
}
import ./tracks { Event, Track }

pub data Alignment { stretch: Millionths, delay: Int }

// What stays the same from one stretch to the next. `written` is the tracks before any stretch.
type Setup { expected: [Event], costs: Costs, leeway: Leeway, written: ProofOnly<List<Track>> }

// A stretch, its best delay, and what the cheapest pairing saves at those.
type Candidate { stretch: Millionths, delay: Int, saving: Int }

// Takes the tracks as they were split, and leaves them at the stretch that it returns. The delay is
// from `low` to `high`.
pub fn align(
  edit tracks: [Track],
  expected: [Event],
  costs: Costs,
  stretch: Stretch,
  low: Int,
  high: Int,
) -> Alignment {
  proved require tempo.are_as_written(tracks, expected)
  claim if stretch.is_empty() {
    fails :empty_stretch_range
  } else if stretch.overflows(expected) {
    fails :stretch_too_large
  } else {
    succeeds
  }

  claim if succeeds { stretch.allows(result.stretch) }
  claim if succeeds {
    tracks == retimed(old tracks, stretched(expected, result.stretch))
  }

  claim if succeeds { search.is_winner(result.delay, tracks, costs, low, high) }
  claim if succeeds and costs.shift == 0 { result.delay == max(low, min(high, 0)) }
  claim if succeeds {
    every other: Millionths {
      if stretch.allows(other) and other != result.stretch {
        beats_at_every_delay(
          result.stretch,
          most_saved(tracks, costs, result.delay),
          other,
          retimed(old tracks, stretched(expected, other)),
          costs,
          low,
          high,
        )
      }
    }
  }

  claim if succeeds and costs.shift == 0 { wins_every_tie(result.stretch, stretch) }

  stretches = tempo.checked_range(stretch)

  // The stretch that wins a tie stands, unless there's a search. That finds the delay too.
  var chosen = nearest_as_written(stretches), found_delay: Int? = none

  // A call with no stretch is spared these passes over its events.
  if stretches.first != as_written or stretches.last != as_written {
    // Times only grow with the stretch, so they fit at each if they do at the last.
    origin = tempo.checked_origin(expected, stretches.last)

    // With free shifts, no stretch saves more than another.
    proof every_stretch_ties(tracks, expected, costs)
    if costs.shift > 0 and stretches.first < stretches.last {
      best = search_stretches(tracks, expected, costs, Leeway { origin, stretches, low, high })
      chosen = best.stretch
      found_delay = best.delay
    }

    tempo.set_stretch(edit tracks, expected, origin, chosen)
  }

  Alignment { stretch: chosen, delay: found_delay else search.best_delay(tracks, costs, low, high) }
}

// Of the stretches that the steps land on, the nearest to 1,000,000, or the larger of two.
fn nearest_as_written(stretches: StretchRange) -> Millionths {
  claim wins_every_tie(result, :best_between(stretches.first, stretches.last, stretches.step))

  StretchRange { first, last, step } = stretches
  if as_written <= first { return first }
  if last <= as_written { return last }
  past = (as_written - first) % step
  as_written - past + if past < step - past { 0 } else { step }
}

// Tries each stretch on just the events that can pair, which finds the best for all of the tracks.
fn search_stretches(tracks: [Track], expected: [Event], costs: Costs, leeway: Leeway) -> Candidate {
  spec whole = Setup { expected, costs, leeway, written: proof_only(tracks) }
  proved require costs.shift > 0, leeway.suits(expected), tempo.are_as_written(tracks, expected)
  claim whole.is_best_up_to(leeway.stretches.last, result)

  contenders = reach.contenders(tracks, costs, leeway, proof_only(expected))
  lean = Setup { expected, costs, leeway, written: proof_only(contenders) }
  lean.try_each_stretch(contenders)
}

fn Setup.try_each_stretch(self, take tracks: List<Track>) -> Candidate {
  proved require tracks == @written, tempo.are_as_written(tracks, @expected)
  proved require @leeway.suits(@expected)
  claim @is_best_up_to(@leeway.stretches.last, result)

  StretchRange { first, last, step } = @leeway.stretches
  var best = @try_stretch(edit tracks, first), tried = first
  while tried < last {
    invariant @leeway.stretches.allows(tried)
      and tracks == @tracks_at(tried)
      and @is_best_up_to(tried, best)

    proof steps_skip_nothing(first, step, tried, last)
    proof tempo.only_the_last_retiming_counts(
      @written,
      stretched(@expected, tried),
      stretched(@expected, tried + step),
    )
    tried += step
    candidate = @try_stretch(edit tracks, tried)
    if candidate.merit() > best.merit() { best = candidate }
  }

  best
}

// This doesn't itemize the pairing, so a stretch that loses can't fail with `:offset_too_large`.
fn Setup.try_stretch(self, edit tracks: [Track], stretch: Millionths) -> Candidate {
  proved require tempo.are_as_written(@written, @expected)
  proved require @leeway.origin == origin_of(@expected), all_fit(@expected, stretch)
  proved require retimed(tracks, stretched(@expected, stretch)) == @tracks_at(stretch)
  claim tracks == @tracks_at(stretch) and result.stretch == stretch and @gives(result)

  tempo.set_stretch(edit tracks, @expected, @leeway.origin, stretch)
  proof tempo.stretching_keeps_order(@written, @expected, stretch)
  delay = search.best_delay(tracks, @costs, @leeway.low, @leeway.high)
  Candidate { stretch, delay, saving: search.saving_at(tracks, @costs, delay) }
}

fn Candidate.merit(self) -> (Int, Int, Int) { (@saving, -(@stretch - as_written).abs(), @stretch) }

spec fn Setup.tracks_at(self, stretch: Int) -> List<Track> {
  retimed(@written, stretched(@expected, stretch))
}

// Whether the candidate has the best delay for its stretch, and what that saves.
spec fn Setup.gives(self, candidate: Candidate) -> Bool {
  moved = @tracks_at(candidate.stretch)
  search.is_winner(candidate.delay, moved, @costs, @leeway.low, @leeway.high)
    and candidate.saving == most_saved(moved, @costs, candidate.delay)
}

// Whether the candidate beats each other allowed stretch, up to the one that's been tried.
spec fn Setup.is_best_up_to(self, tried: Int, best: Candidate) -> Bool {
  @leeway.stretches.allows(best.stretch)
    and best.stretch <= tried
    and @gives(best)
    and every other in @leeway.stretches.first..=tried {
      if @leeway.stretches.allows(other) and other != best.stretch {
        beats_at_every_delay(
          best.stretch,
          best.saving,
          other,
          @tracks_at(other),
          @costs,
          @leeway.low,
          @leeway.high,
        )
      }
    }
}

// Whether a stretch with this saving beats another, whose tracks are `rival`, at every delay.
pub spec fn beats_at_every_delay(
  stretch: Int,
  saving: Int,
  other: Int,
  rival: [Track],
  costs: Costs,
  low: Int,
  high: Int,
) -> Bool {
  every delay in low..=high {
    lead = saving - most_saved(rival, costs, delay)
    lead > 0 or (lead == 0 and search.wins_tie(stretch - as_written, other - as_written))
  }
}

// Whether this is the stretch that's used if all the allowed ones tie, as they do when shifts are
// free.
pub spec fn wins_every_tie(amount: Int, stretch: Stretch) -> Bool {
  stretch.allows(amount) and every other: Millionths {
    if stretch.allows(other) and other != amount {
      search.wins_tie(amount - 1_000_000, other - 1_000_000)
    }
  }
}

proof fn steps_skip_nothing(first: Int, step: Int, tried: Int, last: Int) {
  require step >= 1, first <= tried, (tried - first) % step == 0
  claim (tried + step - first) % step == 0
  claim every other in tried + 1..=last {
    if (other - first) % step == 0 { other >= tried + step }
  }
}
