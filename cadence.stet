// Measures how alike two sequences of timestamped events are, by the cost of shifting, adding and
// dropping events.

pub module

import ./core/alignment
import ./core/comparison as comparisons
import ./core/costs as prices
import ./core/drift
import ./core/pairing { Link, cost_of, is_pairing, total_offset_of }
import ./core/problem
import ./core/search
import ./core/tempo { stretched }
import ./core/tracks { split }

pub type Event = tracks.Event
pub type Costs = prices.Costs
pub type ShiftCost = prices.ShiftCost
pub type UnmatchedCost = prices.UnmatchedCost
pub type Stretch = tempo.Stretch
pub type Millionths = tempo.Millionths
pub type Comparison = comparisons.Comparison
pub type Pair = comparisons.Pair
pub type Unmatched = comparisons.Unmatched
pub type Drift = drift.Drift
pub type Trend = drift.Trend
pub type Problem = problem.Problem

// How much later than the expected events the observed ones are taken to be. The delay itself is
// free, and can be negative. A search finds the one with the smallest distance. If several tie, it
// takes the nearest to 0, and then the positive one.
pub type Delay =
  | fixed(Int)
  | best
  | best_between(Int, Int)  // Both ends are included.

pub spec fn Delay.allows(self, amount: Int) -> Bool {
  match self {
    :fixed(only) => amount == only
    :best => true
    :best_between(low, high) => low <= amount <= high
  }
}

pub spec fn Delay.is_empty(self) -> Bool { self is :best_between(low, high) and low > high }

// The delay that's used if all the allowed ones tie, as they do when shifts are free.
pub spec fn Delay.nearest_zero(self) -> Int {
  match self {
    :fixed(only) => only
    :best => 0
    :best_between(low, high) => if low > 0 { low } else { min(high, 0) }
  }
}

// The lowest and the highest of the allowed delays.
fn Delay.checked_bounds(self) -> (Int, Int) {
  match self {
    :fixed(only) => (only, only)
    :best => (Int.min_value(), Int.max_value())
    :best_between(low, high) if low <= high => (low, high)
    :best_between(_, _) => fail Problem.empty_delay_range
  }
}

// Whether the input has the fault that the problem names.
pub spec fn is_caused(
  refusal: Problem,
  expected: [Event],
  observed: [Event],
  costs: Costs,
  delay: Delay,
  stretch: Stretch,
) -> Bool {
  match refusal {
    :costs_too_large => (expected.size + observed.size) * costs.unmatched > Int.max_value()
    :empty_delay_range => delay.is_empty()
    :empty_stretch_range => stretch.is_empty()
    :stretch_too_large => stretch.overflows(expected)
    :offset_too_large => {
      costs.shift == 0 and any amount: Millionths {
        alignment.wins_every_tie(amount, stretch)
          and tempo.all_fit(expected, amount)
          and comparisons.has_huge_offset(
            stretched(expected, amount),
            observed,
            delay.nearest_zero(),
          )
      }
    }
  }
}

// Finds the cheapest way to turn the expected events into the observed ones. The events can be in
// any order, and several can share a time. The stretch comes before the delay, and searches for
// the two are made together. An expected event whose label is in `optional` costs nothing if it's
// missing.
pub fn compare(
  expected: [Event],
  observed: [Event],
  costs: Costs,
  delay: Delay = :fixed(0),
  stretch: Stretch = :fixed(1_000_000),
  optional: [Str] = [],
) -> Comparison fails Problem {
  // Every event is paired once or listed once as unmatched, and none is made up.
  claim if succeeds {
    every i in 0..expected.size { result.expected_mentions(i) == 1 }
  }

  claim if succeeds {
    every i in 0..observed.size { result.observed_mentions(i) == 1 }
  }

  claim if succeeds { result.is_from(expected, observed) }
  claim if succeeds { result.event_count() == expected.size + observed.size }

  // Only equal labels pair, and only if that costs less than dropping both.
  claim if succeeds {
    every pair in result.pairs {
      a = stretched(expected, result.stretch)[pair.expected_index]
      b = observed[pair.observed_index]
      offset = b.time - a.time - result.delay
      dropping_both = if optional.has(a.label) { costs.unmatched } else { 2 * costs.unmatched }
      a.label == b.label and max(offset, -offset) * costs.shift < dropping_both
    }
  }

  // The items have the caller's prices, and add up to the distance.
  claim if succeeds {
    result.costs == costs and result.is_priced(expected, optional) and result.adds_up()
  }

  // A missing event is free just if its label is optional, and an extra one never is.
  claim if succeeds {
    (every event in result.missing {
      (event.cost == 0) == optional.has(expected[event.index].label)
    }) and (every event in result.extra { event.cost == costs.unmatched })
  }

  // Each list is in order of time, and events at one time are in the caller's order.
  claim if succeeds { result.is_in_order() }

  // No other way of pairing the events costs less.
  claim if succeeds {
    every rival: List<Link> {
      if is_pairing(rival, expected, observed) {
        result.distance <= cost_of(
          rival,
          stretched(expected, result.stretch),
          observed,
          costs,
          result.delay,
          optional,
        )
      }
    }
  }

  // With free shifts, no other pairing that costs as little has a smaller total of offsets.
  claim if succeeds and costs.shift == 0 {
    every rival: List<Link> {
      if is_pairing(rival, expected, observed)
          and cost_of(
            rival,
            stretched(expected, result.stretch),
            observed,
            costs,
            result.delay,
            optional,
          ) == result.distance {
        result.total_offset()
          <= total_offset_of(rival, stretched(expected, result.stretch), observed, result.delay)
      }
    }
  } by {
    a_free_tie_spares_as_many(result, expected, observed, optional)
  }

  // The stretch and the delay are ones that the caller allowed.
  claim if succeeds {
    stretch.allows(result.stretch) and delay.allows(result.delay)
  }

  // No pairing costs less at another allowed delay. If one ties, the delay that was found is the
  // nearer to 0, or else the positive one.
  claim if succeeds {
    every other: Int {
      every rival: List<Link> {
        if delay.allows(other) and other != result.delay and is_pairing(rival, expected, observed) {
          cost =
            cost_of(rival, stretched(expected, result.stretch), observed, costs, other, optional)
          result.distance < cost
            or (result.distance == cost and search.wins_tie(result.delay, other))
        }
      }
    }
  }

  // Nor does one cost less at another allowed stretch, with any allowed delay. If one ties, the
  // stretch that was found is the nearer to 1,000,000, or else the larger.
  claim if succeeds {
    every other: Millionths {
      if stretch.allows(other) and other != result.stretch {
        every lag: Int {
          every rival: List<Link> {
            if delay.allows(lag) and is_pairing(rival, expected, observed) {
              cost = cost_of(rival, stretched(expected, other), observed, costs, lag, optional)
              result.distance < cost
                or (result.distance == cost
                  and search.wins_tie(result.stretch - 1_000_000, other - 1_000_000))
            }
          }
        }
      }
    }
  }

  // A refusal names a fault that the input has, and all but a huge offset are always refused.
  claim if fails Problem(refusal) {
    is_caused(refusal, expected, observed, costs, delay, stretch)
  }

  claim if is_caused(:costs_too_large, expected, observed, costs, delay, stretch) {
    fails :costs_too_large
  }

  claim if delay.is_empty() or stretch.is_empty() or stretch.overflows(expected) { fails }

  // No cost or saving is more than this, so they all fit if it does.
  _ = (expected.size + observed.size).checked_mul(costs.unmatched) else fail Problem.costs_too_large

  (low, high) = delay.checked_bounds()
  var by_label = split(expected, observed, optional)
  spec written = by_label
  best = alignment.align(edit by_label, expected, costs, stretch, low, high)
  proof tempo.stretching_keeps_tracks(written, expected, observed, best.stretch)
  proof pairing.tables_bound_every_stretch(written, expected, observed, costs, optional)
  proof pairing.tables_bound_every_total_offset(
    by_label,
    stretched(expected, best.stretch),
    observed,
    best.delay,
    optional,
  )
  comparisons.itemize(
    by_label,
    costs,
    best.stretch,
    best.delay,
    expected,
    proof_only(observed),
    proof_only(optional),
  )
}

proof fn a_free_tie_spares_as_many(
  found: Comparison,
  expected: [Event],
  observed: [Event],
  optional: [Str],
) {
  require found.costs.shift == 0, found.is_priced(expected, optional), found.adds_up()
  require found.is_from(expected, observed), found.event_count() == expected.size + observed.size
  require every i in 0..expected.size { found.expected_mentions(i) == 1 }

  spec due = stretched(expected, found.stretch)
  claim every rival: List<Link> {
    if cost_of(rival, due, observed, found.costs, found.delay, optional) == found.distance {
      pairing.spared_by(rival, due, optional) == found.spared(optional)
    }
  }

  comparisons.unspared_events_are_charged(found, expected, observed, optional)
  pairing.only_labels_are_charged(expected, due, observed, optional)
  prove found.pairs.sum(pair => pair.cost) == 0
  prove every rival: List<Link> {
    rival.sum(link => link.shift_cost(due, observed, found.costs, found.delay)) == 0
  }
}

// A stored sequence. The name is only for the caller, and needn't be unique.
pub data Sequence { name: Text, events: List<Event> }

// How a stored sequence compares. `index` is its position among those that were given.
pub data Ranked { index: Size, name: Text, comparison: Comparison }

// How many entries of a ranking to keep.
pub type Count = Int where it >= 0

// Compares each stored sequence, as the expected events, with the observed ones, and lists them
// from nearest to farthest. Ties keep their stored order. A search finds each sequence its own
// stretch and delay. Only the first `nearest` entries are kept, so that memory needn't grow with
// the number stored. Left out, that's all of them. The optional labels apply to every sequence.
pub fn rank(
  stored: [Sequence],
  observed: [Event],
  costs: Costs,
  delay: Delay = :fixed(0),
  nearest: Count = Int.max_value(),
  stretch: Stretch = :fixed(1_000_000),
  optional: [Str] = [],
) -> List<Ranked> fails Problem {
  claim if succeeds { result.size == min(nearest, stored.size) }

  // If there's room for them all, each stored sequence is there once.
  claim if succeeds and nearest >= stored.size {
    every i in 0..stored.size { result.count(entry => entry.index == i) == 1 }
  }

  // Every stored sequence can be compared, and is only left out if `nearest` others come before it.
  claim if succeeds {
    every i in 0..stored.size {
      compare(stored[i].events, observed, costs, delay, stretch, optional) returns found
        and keeps_or_beats(result, nearest, i, found.distance)
    }
  }

  // Each entry has its own name and a full account of its own events.
  claim if succeeds {
    every entry in result { entry.accounts_for(stored, observed, costs, optional) }
  }

  // Each comparison is the one that `compare` gives, so all of its claims hold here too.
  claim if succeeds {
    every entry in result {
      compare(stored[entry.index].events, observed, costs, delay, stretch, optional) returns found
        and entry.comparison == found
    }
  }

  // A farther one never comes before a nearer one, and ties keep their stored order.
  claim if succeeds {
    every i in 1..result.size {
      result[i - 1].comparison.distance <= result[i].comparison.distance
    }
  }

  claim if succeeds {
    every i in 1..result.size {
      if result[i - 1].comparison.distance == result[i].comparison.distance {
        result[i - 1].index < result[i].index
      }
    }
  }

  // A refusal names a fault that the delay, the stretch or one of the comparisons has.
  claim if fails Problem(refusal) {
    (refusal == :empty_delay_range and delay.is_empty())
      or (refusal == :empty_stretch_range and stretch.is_empty())
      or any sequence in stored {
        is_caused(refusal, sequence.events, observed, costs, delay, stretch)
      }
  }

  // An empty range is always refused, even if there's no comparison to refuse it.
  claim if delay.is_empty() or stretch.is_empty() { fails }

  if stored.is_empty() {
    _ = delay.checked_bounds()
    _ = tempo.checked_range(stretch)
  }

  var ranking = List<Ranked>()
  for index, sequence in stored {
    // The comparisons that are held grow with the count, and not with the number stored.
    invariant min(nearest, index) <= ranking.size <= min(2 * nearest, index)
    invariant index == 0 or not (delay.is_empty() or stretch.is_empty())
    invariant are_ties_in_order(ranking)
    invariant every entry in ranking {
      entry.index < index and entry.accounts_for(stored, observed, costs, optional)
    }

    invariant every entry in ranking {
      compare(stored[entry.index].events, observed, costs, delay, stretch, optional) returns found
        and entry.comparison == found
    }

    invariant if nearest >= index {
      every i in 0..index { ranking.count(entry => entry.index == i) == 1 }
    }

    invariant every i in 0..index {
      compare(stored[i].events, observed, costs, delay, stretch, optional) returns found
        and keeps_or_beats(ranking, nearest, i, found.distance)
    }

    comparison = compare(sequence.events, observed, costs, delay, stretch, optional)
    ranking.push(Ranked { index, name: sequence.name, comparison })

    // Waiting for twice the count spreads the cost of a sort over many entries.
    if ranking.size / 2 >= nearest { keep_nearest(edit ranking, nearest) }
  }

  keep_nearest(edit ranking, nearest)
  ranking
}

fn keep_nearest(edit ranking: List<Ranked>, nearest: Count) {
  proved require are_ties_in_order(ranking)
  claim ranking.size == min(nearest, (old ranking).size)
  claim every entry in ranking { (old ranking).has(entry) }
  claim if nearest >= (old ranking).size { is_permutation(ranking, old ranking) }
  claim are_ties_in_order(ranking)
  claim ranking.sorted((a, b) => a.comparison.distance < b.comparison.distance)
  claim every index: Int {
    every distance: Int {
      if keeps_or_beats(old ranking, nearest, index, distance) {
        keeps_or_beats(ranking, nearest, index, distance)
      }
    }
  }

  ranking.sort_by_int(entry => entry.comparison.distance)
  ranking.truncate(nearest)
}

// Whether the stored sequence with this index and distance is one of the entries, or else at least
// `nearest` of them are nearer, or as near and stored earlier.
pub spec fn keeps_or_beats(entries: [Ranked], nearest: Int, index: Int, distance: Int) -> Bool {
  (any entry in entries {
    entry.index == index and entry.comparison.distance == distance
  }) or entries.count(entry => entry.beats(index, distance)) >= nearest
}

pub spec fn Ranked.beats(self, index: Int, distance: Int) -> Bool {
  @comparison.distance < distance or (@comparison.distance == distance and @index < index)
}

spec fn are_ties_in_order(entries: [Ranked]) -> Bool {
  every j in 0..entries.size {
    every i in 0..j {
      entries[i].comparison.distance != entries[j].comparison.distance
        or entries[i].index < entries[j].index
    }
  }
}

// Whether the entry has its stored sequence's name, and lists and prices each event once.
pub spec fn Ranked.accounts_for(
  self,
  stored: [Sequence],
  observed: [Event],
  costs: Costs,
  optional: [Str],
) -> Bool {
  sequence = stored.get(@index) else return false
  @name == sequence.name
    and (every i in 0..sequence.events.size { @comparison.expected_mentions(i) == 1 })
    and (every i in 0..observed.size { @comparison.observed_mentions(i) == 1 })
    and @comparison.is_from(sequence.events, observed)
    and @comparison.costs == costs
    and @comparison.is_priced(sequence.events, optional)
    and @comparison.adds_up()
}
