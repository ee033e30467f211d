// Laws that follow from the claims on `compare` and `rank`. They check that those claims mean what
// they seem to, since a slip in `is_pairing` or `cost_of` could leave them true and empty.

import ./cadence {
  Comparison, Costs, Count, Delay, Event, Millionths, Ranked, Sequence, Stretch, compare, rank,
}
import ./core/comparison { optional_events_are_listed, unspared_events_are_charged }
import ./core/pairing {
  Link, charged_events, cost_of, expected_uses, is_pairing, observed_uses, only_labels_are_charged,
  spared_by,
}
import ./core/tempo { all_fit, origin_of, stretched }

// A search never does worse than the caller could by fixing a stretch and a delay that it may use.
pub proof fn searching_never_hurts(
  expected: [Event],
  observed: [Event],
  costs: Costs,
  delay: Delay,
  stretch: Stretch,
  lag: Int,
  factor: Millionths,
  optional: [Str],
) {
  require delay.allows(lag), stretch.allows(factor)
  claim if compare(expected, observed, costs, delay, stretch, optional) returns searched
      and compare(
        expected,
        observed,
        costs,
        :fixed(lag),
        :fixed(factor),
        optional,
      ) returns guessed {
    searched.distance <= guessed.distance
  }

  if compare(expected, observed, costs, :fixed(lag), :fixed(factor), optional) returns guessed {
    answer_is_a_pairing(guessed, expected, observed, optional)
  }
}

// A faithful copy is never marked down, however slow or late it is, if its stretch and its delay
// are allowed. This says where its events are in its own words, as a check on `stretched`.
pub proof fn a_delayed_copy_is_at_no_distance(
  expected: [Event],
  observed: [Event],
  costs: Costs,
  delay: Delay,
  stretch: Stretch,
  lag: Int,
  factor: Millionths,
  start: Int,
  optional: [Str],
) {
  require delay.allows(lag), stretch.allows(factor), observed.size == expected.size
  require every event in expected { start <= event.time }
  require expected.is_empty() or any event in expected { start == event.time }
  require every i, event in expected {
    error = (observed[i].time - lag - start) * 1_000_000 - (event.time - start) * factor
    observed[i].label == event.label and -500_000 < error <= 500_000
  }

  claim if compare(expected, observed, costs, delay, stretch, optional) returns found {
    found.distance == 0
  }

  if all_fit(expected, factor) {
    links = straight_links(expected.size)
    due = stretched(expected, factor)
    prove expected.is_empty() or start == origin_of(expected)
    prove every i in 0..due.size { observed[i].time == due[i].time + lag }

    // Linking each event to its own copy is a rival pairing, and costs nothing.
    prove is_pairing(links, expected, observed)
    prove every link in links { link.shift_cost(due, observed, costs, lag) == 0 }
    straight_links_spare_all(due, optional, due.size)
    prove cost_of(links, due, observed, costs, lag, optional) == 0
    if compare(expected, observed, costs, delay, stretch, optional) returns found {
      prove found.distance <= 0
      prove found.missing.sum(event => event.cost) >= 0
      prove found.extra.sum(event => event.cost) >= 0
      prove found.pairs.sum(pair => pair.cost) >= 0
    }
  }
}

// Naming more labels as optional never makes a distance larger. Only the expected events' labels
// matter, so naming one twice, or one that none of them has, leaves the distance as it was.
pub proof fn optional_labels_never_hurt(
  expected: [Event],
  observed: [Event],
  costs: Costs,
  delay: Delay,
  stretch: Stretch,
  fewer: [Str],
  more: [Str],
) {
  require every event in expected { more.has(event.label) or not fewer.has(event.label) }
  claim if compare(expected, observed, costs, delay, stretch, fewer) returns strict
      and compare(expected, observed, costs, delay, stretch, more) returns lenient {
    lenient.distance <= strict.distance
  }

  if compare(expected, observed, costs, delay, stretch, fewer) returns strict {
    answer_is_a_pairing(strict, expected, observed, fewer)
    answer_costs_no_more(strict, expected, observed, fewer, more)
  }
}

// Asking for the nearest few gives exactly the start of the full ranking, ties included.
pub proof fn the_nearest_few_start_the_full_ranking(
  stored: [Sequence],
  observed: [Event],
  costs: Costs,
  delay: Delay,
  nearest: Count,
  stretch: Stretch,
  optional: [Str],
) {
  claim if rank(stored, observed, costs, delay, nearest, stretch, optional) returns few
      and rank(stored, observed, costs, delay, stretch: stretch, optional: optional) returns full {
    few == full[..min(nearest, full.size)]
  }

  if rank(stored, observed, costs, delay, nearest, stretch, optional) returns few
      and rank(stored, observed, costs, delay, stretch: stretch, optional: optional) returns full {
    prove every other in full {
      cadence.keeps_or_beats(few, nearest, other.index, other.comparison.distance)
    }

    rankings_agree(few, full, few.size)
  }
}

spec fn is_ranked(entries: [Ranked]) -> Bool {
  every j in 0..entries.size {
    every i in 0..j {
      entries[i].beats(entries[j].index, entries[j].comparison.distance)
    }
  }
}

proof fn rankings_agree(few: [Ranked], full: [Ranked], size: Int) {
  require is_ranked(few), is_ranked(full), 0 <= size <= few.size <= full.size
  require every one in few { full.has(one) }
  require every other in full {
    few.has(other) or every one in few { one.beats(other.index, other.comparison.distance) }
  }

  decreases size
  claim every at in 0..size { few[at] == full[at] }

  if size > 0 { rankings_agree(few, full, size - 1) }
}

spec fn links_of(found: Comparison) -> List<Link> {
  found.pairs.map(pair => Link { expected: pair.expected_index, observed: pair.observed_index })
}

// An answer is itself one of the pairings that it's claimed to match or beat, at its own distance.
proof fn answer_is_a_pairing(
  found: Comparison,
  expected: [Event],
  observed: [Event],
  optional: [Str],
) {
  require every i in 0..expected.size { found.expected_mentions(i) == 1 }
  require every i in 0..observed.size { found.observed_mentions(i) == 1 }
  require found.is_from(expected, observed), found.adds_up()
  require all_fit(expected, found.stretch), found.is_priced(expected, optional)
  require found.event_count() == expected.size + observed.size

  spec links = links_of(found)
  spec due = stretched(expected, found.stretch)
  claim is_pairing(links, expected, observed)
  claim cost_of(links, due, observed, found.costs, found.delay, optional) == found.distance

  unspared_events_are_charged(found, expected, observed, optional)
  only_labels_are_charged(expected, due, observed, optional)
  prove spared_by(links, due, optional) == found.spared(optional)
  prove every i: Int { expected_uses(links, i) <= found.expected_mentions(i) }
  prove every i: Int { observed_uses(links, i) <= found.observed_mentions(i) }
  prove links.sum(link => link.shift_cost(due, observed, found.costs, found.delay))
    == found.pairs.sum(pair => pair.cost)
}

// Each event that's newly optional is either paired, and costs the same, or missing, and is free.
proof fn answer_costs_no_more(
  found: Comparison,
  expected: [Event],
  observed: [Event],
  fewer: [Str],
  more: [Str],
) {
  require every event in expected { more.has(event.label) or not fewer.has(event.label) }
  require found.is_from(expected, observed)
  require every i in 0..expected.size { found.expected_mentions(i) == 1 }

  spec links = links_of(found)
  spec due = stretched(expected, found.stretch)
  claim cost_of(links, due, observed, found.costs, found.delay, more)
    <= cost_of(links, due, observed, found.costs, found.delay, fewer)

  optional_events_are_listed(found, expected, observed, fewer, expected.size)
  optional_events_are_listed(found, expected, observed, more, expected.size)

  // A stretch changes no label, so it charges for the same events under either list.
  only_labels_are_charged(expected, due, observed, fewer)
  only_labels_are_charged(expected, due, observed, more)
  prove spared_by(links, due, fewer) == found.spared(fewer)
  prove spared_by(links, due, more) == found.spared(more)
  prove charged_events(expected, observed, more) - found.spared(more)
    <= charged_events(expected, observed, fewer) - found.spared(fewer)
}

// Links each of the first few expected events to the observed one at the same position.
spec fn straight_links(few: Size) -> List<Link> {
  claim result.size == few
  claim every link in result { link.expected == link.observed and link.expected < few }
  claim every i: Int { expected_uses(result, i) == Int(0 <= i < few) }
  claim every i: Int { observed_uses(result, i) == Int(0 <= i < few) }

  if few == 0 { return [] }
  straight_links(few - 1) + [Link { expected: few - 1, observed: few - 1 }]
}

proof fn straight_links_spare_all(events: [Event], optional: [Str], few: Size) {
  require few <= events.size
  decreases few
  claim spared_by(straight_links(few), events, optional)
    == charged_events(events[..few], events[..few], optional)

  if few > 0 { straight_links_spare_all(events, optional, few - 1) }
}
