// Laws that follow from the claims on `compare` and `rank`. They check that those claims mean what
// they seem to, since a slip in `is_pairing` or `cost_of` could leave them true and empty.

import ./cadence { Comparison, Costs, Count, Delay, Event, Ranked, Sequence, compare, rank }
import ./core/pairing { Link, cost_of, expected_uses, is_pairing, observed_uses }

// A search never does worse than the caller could by fixing one of the delays that it may use.
pub proof fn searching_never_hurts(
  expected: [Event],
  observed: [Event],
  costs: Costs,
  delay: Delay,
  guess: Int,
) {
  require delay.allows(guess)
  claim if compare(expected, observed, costs, delay) returns searched
      and compare(expected, observed, costs, :fixed(guess)) returns guessed {
    searched.distance <= guessed.distance
  }

  if compare(expected, observed, costs, :fixed(guess)) returns guessed {
    answer_is_a_pairing(guessed, expected, observed)
  }
}

// A faithful copy is never marked down, however late it is, if its delay is allowed.
pub proof fn a_delayed_copy_is_at_no_distance(
  expected: [Event],
  observed: [Event],
  costs: Costs,
  delay: Delay,
  lag: Int,
) {
  require delay.allows(lag), observed.size == expected.size
  require every i, event in expected {
    observed[i].label == event.label and observed[i].time == event.time + lag
  }

  claim if compare(expected, observed, costs, delay) returns found { found.distance == 0 }

  links = straight_links(expected.size)

  // Linking each event to its own copy is a rival pairing, and costs nothing.
  prove is_pairing(links, expected, observed)
  prove every link in links { link.shift_cost(expected, observed, costs, lag) == 0 }
  prove cost_of(links, expected, observed, costs, lag) == 0
}

// Asking for the nearest few gives exactly the start of the full ranking, ties included.
pub proof fn the_nearest_few_start_the_full_ranking(
  stored: [Sequence],
  observed: [Event],
  costs: Costs,
  delay: Delay,
  nearest: Count,
) {
  claim if rank(stored, observed, costs, delay, nearest) returns few
      and rank(stored, observed, costs, delay) returns full {
    few == full[..min(nearest, full.size)]
  }

  if rank(stored, observed, costs, delay, nearest) returns few
      and rank(stored, observed, costs, delay) returns full {
    prove every other in full {
      cadence.keeps_or_beats(few, nearest, other.index, other.comparison.distance)
    }

    rankings_agree(few, full, few.size)
  }
}

spec fn is_ranked(entries: [Ranked]) -> Bool {
  every j in 0..entries.size {
    every i in 0..j {
      entries[i].beats(entries[j].index, entries[j].comparison.distance)
    }
  }
}

proof fn rankings_agree(few: [Ranked], full: [Ranked], size: Int) {
  require is_ranked(few), is_ranked(full), 0 <= size <= few.size <= full.size
  require every one in few { full.has(one) }
  require every other in full {
    few.has(other) or every one in few { one.beats(other.index, other.comparison.distance) }
  }

  decreases size
  claim every at in 0..size { few[at] == full[at] }

  if size > 0 { rankings_agree(few, full, size - 1) }
}

spec fn links_of(found: Comparison) -> List<Link> {
  found.pairs.map(pair => Link { expected: pair.expected_index, observed: pair.observed_index })
}

// An answer is itself one of the pairings that it's claimed to match or beat, at its own distance.
proof fn answer_is_a_pairing(found: Comparison, expected: [Event], observed: [Event]) {
  require every i in 0..expected.size { found.expected_mentions(i) == 1 }
  require every i in 0..observed.size { found.observed_mentions(i) == 1 }
  require found.is_from(expected, observed), found.is_priced(), found.adds_up()
  require found.event_count() == expected.size + observed.size

  spec links = links_of(found)
  claim is_pairing(links, expected, observed)
  claim cost_of(links, expected, observed, found.costs, found.delay) == found.distance

  prove found.missing.sum(event => event.cost) == found.missing.size * found.costs.unmatched
  prove found.extra.sum(event => event.cost) == found.extra.size * found.costs.unmatched
  prove expected.size + observed.size - 2 * links.size == found.missing.size + found.extra.size
  prove every i: Int { expected_uses(links, i) <= found.expected_mentions(i) }
  prove every i: Int { observed_uses(links, i) <= found.observed_mentions(i) }
  prove links.sum(link => link.shift_cost(expected, observed, found.costs, found.delay))
    == found.pairs.sum(pair => pair.cost)
}

// Links each of the first few expected events to the observed one at the same position.
spec fn straight_links(few: Size) -> List<Link> {
  claim result.size == few
  claim every link in result { link.expected == link.observed and link.expected < few }
  claim every i: Int { expected_uses(result, i) == Int(0 <= i < few) }
  claim every i: Int { observed_uses(result, i) == Int(0 <= i < few) }

  if few == 0 { return [] }
  straight_links(few - 1) + [Link { expected: few - 1, observed: few - 1 }]
}
