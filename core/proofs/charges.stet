// Shows that a comparison charges for just the unmatched events that aren't optional and missing.

part of comparison

pub proof fn unspared_events_are_charged(
  found: Comparison,
  expected: [Event],
  observed: [Event],
  optional: [Str],
) {
  require found.is_from(expected, observed), found.is_priced(expected, optional)
  require found.event_count() == expected.size + observed.size
  require every i in 0..expected.size { found.expected_mentions(i) == 1 }
  claim found.missing.sum(event => event.cost) + found.extra.sum(event => event.cost)
    == (charged_events(expected, observed, optional) - found.spared(optional))
      * found.costs.unmatched

  optional_events_are_listed(found, expected, observed, optional, expected.size)
  missing_costs_add_up(found.missing, found.costs, optional)
  prove found.extra.sum(event => event.cost) == found.extra.size * found.costs.unmatched
}

// Of the first few expected events, each one that's optional is paired or missing.
pub proof fn optional_events_are_listed(
  found: Comparison,
  expected: [Event],
  observed: [Event],
  optional: [Str],
  few: Int,
) {
  require found.is_from(expected, observed), 0 <= few <= expected.size
  require every i in 0..expected.size { found.expected_mentions(i) == 1 }
  decreases few
  claim expected[..few].count(event => optional.has(event.label))
    == found.pairs.count(pair => pair.expected_index < few and optional.has(pair.label))
      + found.missing.count(event => event.index < few and optional.has(event.label))

  if few > 0 {
    optional_events_are_listed(found, expected, observed, optional, few - 1)
    prove found.expected_mentions(few - 1) == 1
    is_optional = optional.has(expected[few - 1].label)
    prove found.pairs.count(pair => pair.expected_index < few and optional.has(pair.label))
      == found.pairs.count(pair => pair.expected_index < few - 1 and optional.has(pair.label))
        + if is_optional { found.pairs.count(pair => pair.expected_index == few - 1) } else { 0 }
    prove found.missing.count(event => event.index < few and optional.has(event.label))
      == found.missing.count(event => event.index < few - 1 and optional.has(event.label))
        + if is_optional { found.missing.count(event => event.index == few - 1) } else { 0 }
  }
}

proof fn missing_costs_add_up(missing: [Unmatched], costs: Costs, optional: [Str]) {
  require every event in missing { event.cost == price_if_missing(event.label, costs, optional) }
  claim missing.sum(event => event.cost)
    == (missing.size - missing.count(event => optional.has(event.label))) * costs.unmatched

  if missing.size > 0 {
    missing_costs_add_up(missing[..missing.size - 1], costs, optional)
  }
}
