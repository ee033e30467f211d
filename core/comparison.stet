// Itemizes the cheapest pairing at one stretch and delay.

part report, proofs/charges, proofs/nearness

import ./costs { Costs, missing_cost, nearness }
import ./drift { Drift, Point, fit }
import ./grid { grid_of, most_saved, most_saved_by }
import ./pairing { charged_events }
import ./problem { Problem }
import ./sweep
import ./tempo { Millionths, all_fit, as_written, origin_of, stretched, stretched_time }
import ./tracks { Event, Mark, Track, are_marked_by, are_tracks_of, event_count, is_at, mentions }

// An expected event and the observed one that it's paired with. The indexes are their positions in
// the caller's lists, and the times are as they were given.
pub data Pair {
  label: Text,
  expected_index: Size,
  expected_time: Int,
  observed_index: Size,
  observed_time: Int,
  offset: Int,  // How late the observed event is after the stretch and delay. Negative is early.
  cost: Int,
}

// An event that has no partner, with its position in the caller's list and its time as given.
pub data Unmatched { label: Text, index: Size, time: Int, cost: Int }

// How two sequences differ. Each list is in order of time, which for a pair is the expected time.
pub data Comparison {
  costs: Costs,
  stretch: Millionths = as_written,  // What the expected intervals were multiplied by.
  delay: Int,                        // What was then added to each expected time.
  distance: Int,                     // The sum of the costs in the three lists.
  pairs: List<Pair>,
  missing: List<Unmatched>,  // Expected, but not observed.
  extra: List<Unmatched>,    // Observed, but not expected.
}

pub fn Comparison.early(self) -> List<Pair> { @pairs.filter(pair => pair.offset < 0) }
pub fn Comparison.on_time(self) -> List<Pair> { @pairs.filter(pair => pair.offset == 0) }
pub fn Comparison.late(self) -> List<Pair> { @pairs.filter(pair => pair.offset > 0) }

// How the pairs' offsets change over time. It's none if they were expected at fewer than three
// different times. Events that have drifted too far to pair aren't part of it.
pub fn Comparison.drift(self) -> Drift? {
  fit(@pairs.map(pair => Point { time: pair.expected_time, offset: pair.offset }))
}

// The distance on Victor and Purpura's scale, where an unmatched event costs 1.
pub fn Comparison.victor_purpura(self) -> F64 { F64(@distance) / F64(@costs.unmatched) }

// The earliest expected time, which a stretch leaves in place. It's 0 if nothing was expected.
fn Comparison.origin(self) -> Int {
  missed = @missing.first()?.time
  paired = @pairs.first()?.expected_time else return missed else 0
  min(paired, missed else paired)
}

// The two sequences are those that the tracks were split from, before they were given the stretch.
pub fn itemize(
  tracks: [Track],
  costs: Costs,
  stretch: Millionths,
  delay: Int,
  expected: [Event],
  observed: ProofOnly<[Event]>,
  optional: ProofOnly<[Str]>,
) -> Comparison {
  spec due = stretched(expected, stretch)
  proved require all_fit(expected, stretch), are_tracks_of(tracks, due, observed)
  proved require are_marked_by(tracks, optional), every track in tracks { track.is_sorted() }
  proved require (expected.size + observed.size) * costs.unmatched <= Int.max_value()
  claim if succeeds {
    result.costs == costs and result.stretch == stretch and result.delay == delay
  }

  // A report has no list of the expected events, so it finds the earliest from the items.
  claim if succeeds { result.origin() == origin_of(expected) }

  claim if succeeds { result.is_in_order() }
  claim if succeeds { result.event_count() == expected.size + observed.size }
  claim if succeeds {
    result.is_from(expected, observed) and result.is_priced(expected, optional) and result.adds_up()
  }

  claim if succeeds {
    every i in 0..expected.size { result.expected_mentions(i) == 1 }
  }

  claim if succeeds {
    every i in 0..observed.size { result.observed_mentions(i) == 1 }
  }

  claim if fails {
    fails :offset_too_large and costs.shift == 0 and has_huge_offset(due, observed, delay)
  }

  claim if succeeds {
    result.distance
      == charged_events(expected, observed, optional) * costs.unmatched
        - most_saved(tracks, costs, delay)
  }

  claim if succeeds and costs.shift == 0 {
    result.saving_by_nearness(optional) == most_saved_by(tracks, nearness, delay)
  }

  var comparison = Comparison {
    costs,
    stretch,
    delay,
    distance: 0,
    pairs: [],
    missing: [],
    extra: [],
  }

  for at, track in tracks {
    invariant comparison.costs == costs
      and comparison.stretch == stretch
      and comparison.delay == delay
    invariant comparison.is_from(expected, observed) and comparison.is_priced(expected, optional)
    invariant every i: Int {
      comparison.expected_mentions(i) == tracks[..at].sum(done => mentions(done.expected, i))
    }

    invariant every i: Int {
      comparison.observed_mentions(i) == tracks[..at].sum(done => mentions(done.observed, i))
    }

    invariant comparison.event_count() == event_count(tracks[..at])
    invariant comparison.saving(optional) == most_saved(tracks[..at], costs, delay)
    invariant if costs.shift == 0 {
      comparison.saving_by_nearness(optional) == most_saved_by(tracks[..at], nearness, delay)
    }

    comparison.add_track(track, expected, observed, optional)
  }

  comparison.pairs.sort_by(pair => (pair.expected_time, pair.expected_index))
  comparison.missing.sort_by(event => (event.time, event.index))
  comparison.extra.sort_by(event => (event.time, event.index))
  comparison.distance = comparison.pairs.sum(pair => pair.cost)
    + comparison.missing.sum(event => event.cost)
    + comparison.extra.size * costs.unmatched
  proof earliest_is_listed_first(comparison, expected, observed)
  proof unspared_events_are_charged(comparison, expected, observed, optional)
  comparison
}

fn Comparison.add_track(
  edit self,
  track: Track,
  expected: [Event],
  observed: ProofOnly<[Event]>,
  optional: ProofOnly<[Str]>,
) {
  spec due = stretched(expected, old @stretch)
  proved require all_fit(expected, @stretch), track.is_sorted(), track.is_from(due, observed)
  proved require track.is_optional == optional.has(track.label)
  proved require (expected.size + observed.size) * @costs.unmatched <= Int.max_value()
  proved require @is_from(expected, observed), @is_priced(expected, optional)
  claim @costs == old @costs and @delay == old @delay
  claim if succeeds {
    @is_from(expected, observed) and @is_priced(expected, optional)
  }

  claim if succeeds {
    every k: Int {
      @expected_mentions(k) == (old self).expected_mentions(k) + mentions(track.expected, k)
    }
  }

  claim if succeeds {
    every k: Int {
      @observed_mentions(k) == (old self).observed_mentions(k) + mentions(track.observed, k)
    }
  }

  claim if fails {
    fails :offset_too_large and @costs.shift == 0 and has_huge_offset(due, observed, @delay)
  }

  spec cells = grid_of(track, (old @costs).weights(), old @delay)
  claim if succeeds {
    @event_count() == (old self).event_count() + track.expected.size + track.observed.size
  }

  claim if succeeds {
    @saving(optional) == (old self).saving(optional) + cells.best_of_all()
  }

  spec near = grid_of(track, nearness, old @delay)
  claim if succeeds and @costs.shift == 0 {
    @saving_by_nearness(optional) == (old self).saving_by_nearness(optional) + near.best_of_all()
  }

  steps = sweep.best_steps(track, @costs.pairing_weights(), @delay)
  proof nearest_walk_is_cheapest(steps, track, @costs, @delay)
  var i = 0, j = 0
  for left, step in reverse steps {
    invariant sweep.is_best_walk(steps[..left], cells, i, j)
    invariant @event_count() == (old self).event_count() + i + j
    invariant @saving(optional) == (old self).saving(optional) + cells.best(i, j)
    invariant 0 <= i <= track.expected.size and 0 <= j <= track.observed.size
    invariant every k: Int {
      @expected_mentions(k) == (old self).expected_mentions(k) + mentions(track.expected[..i], k)
    }

    invariant every k: Int {
      @observed_mentions(k) == (old self).observed_mentions(k) + mentions(track.observed[..j], k)
    }

    invariant if @costs.shift == 0 {
      sweep.is_best_walk(steps[..left], near, i, j)
        and @saving_by_nearness(optional)
          == (old self).saving_by_nearness(optional) + near.best(i, j)
    }

    match step {
      :missing => {
        given = as_given(track.expected[i], expected, @stretch)
        cost = Int(missing_cost(@costs.unmatched, track.is_optional))
        @missing.push(Unmatched.new(track.label, given, cost))
        i += 1
      }
      :extra => {
        @extra.push(Unmatched.new(track.label, track.observed[j], @costs.unmatched))
        j += 1
      }
      :pair => {
        prove cells.pair_saving(i, j) > 0
        given = as_given(track.expected[i], expected, @stretch)
        delayed = i128(track.expected[i].time) + @delay
        @pairs.push(Pair.new(track.label, given, track.observed[j], @costs, delayed))
        i += 1
        j += 1
      }
    }
  }
}

// Gives an expected mark the caller's own time again. Without a stretch, that needs no lookup.
fn as_given(mark: Mark, expected: [Event], stretch: Millionths) -> Mark {
  if stretch == as_written { mark } else { Mark { ..mark, time: expected[mark.index].time } }
}

fn Unmatched.new(label: Str, mark: Mark, cost: Int) -> Unmatched {
  Unmatched { label, index: mark.index, time: mark.time, cost }
}

fn Pair.new(label: Str, expected: Mark, observed: Mark, costs: Costs, due: i128) -> Pair {
  spec gap = observed.time - due
  proved require max(gap, -gap) * costs.shift < 2 * costs.unmatched <= Int.max_value()
  claim if fails { costs.shift == 0 }

  offset = observed.time - due
  Pair {
    label,
    expected_index: expected.index,
    expected_time: expected.time,
    observed_index: observed.index,
    observed_time: observed.time,
    offset: Int.of(offset) else fail Problem.offset_too_large,
    cost: Int(offset.abs() * costs.shift),
  }
}

pub spec fn Comparison.event_count(self) -> Int { 2 * @pairs.size + @missing.size + @extra.size }

// The total of the pairs' offsets, ignoring sign.
pub spec fn Comparison.total_offset(self) -> Int {
  @pairs.sum(pair => max(pair.offset, -pair.offset))
}

// How many of the paired events would be charged for if they were unmatched.
pub spec fn Comparison.spared(self, optional: [Str]) -> Int {
  2 * @pairs.size - @pairs.count(pair => optional.has(pair.label))
}

// How much less the pairs cost than leaving their events unmatched would.
spec fn Comparison.saving(self, optional: [Str]) -> Int {
  @costs.unmatched * @spared(optional) - @pairs.sum(pair => pair.cost)
}

spec fn Comparison.saving_by_nearness(self, optional: [Str]) -> Int {
  nearness.unmatched * @spared(optional) - @total_offset()
}

// How many times the comparison lists the expected event at this position.
pub spec fn Comparison.expected_mentions(self, index: Int) -> Int {
  @pairs.count(pair => pair.expected_index == index) + @missing.count(event => event.index == index)
}

// How many times the comparison lists the observed event at this position.
pub spec fn Comparison.observed_mentions(self, index: Int) -> Int {
  @pairs.count(pair => pair.observed_index == index) + @extra.count(event => event.index == index)
}

// Whether each event that's listed is one of these, with its own label and time.
pub spec fn Comparison.is_from(self, expected: [Event], observed: [Event]) -> Bool {
  (every pair in @pairs {
    is_at(expected, pair.expected_index, pair.label, pair.expected_time)
  })
    and (every pair in @pairs {
      is_at(observed, pair.observed_index, pair.label, pair.observed_time)
    })
    and (every event in @missing { is_at(expected, event.index, event.label, event.time) })
    and (every event in @extra { is_at(observed, event.index, event.label, event.time) })
}

// Whether each item has the caller's price, and each pair costs less than dropping both its events.
// Offsets are measured after the delay, and a stretch from the earliest expected event.
pub spec fn Comparison.is_priced(self, expected: [Event], optional: [Str]) -> Bool {
  origin = origin_of(expected)
  (every pair in @pairs {
    pair.offset
        == pair.observed_time - stretched_time(pair.expected_time, origin, @stretch) - @delay
      and pair.cost == max(pair.offset, -pair.offset) * @costs.shift
      and pair.cost < price_if_missing(pair.label, @costs, optional) + @costs.unmatched
  })
    and (every event in @missing {
      event.cost == price_if_missing(event.label, @costs, optional)
    })
    and (every event in @extra { event.cost == @costs.unmatched })
}

spec fn price_if_missing(label: Text, costs: Costs, optional: [Str]) -> Int {
  if optional.has(label) { 0 } else { costs.unmatched }
}

pub spec fn Comparison.adds_up(self) -> Bool {
  @distance
    == @pairs.sum(pair => pair.cost)
      + @missing.sum(event => event.cost)
      + @extra.sum(event => event.cost)
}

pub spec fn Comparison.is_in_order(self) -> Bool {
  @pairs.sorted((a, b) => (a.expected_time, a.expected_index) < (b.expected_time, b.expected_index))
    and @missing.sorted((a, b) => (a.time, a.index) < (b.time, b.index))
    and @extra.sorted((a, b) => (a.time, a.index) < (b.time, b.index))
}

// Whether two events have the same label, and an offset that doesn't fit in an Int.
pub spec fn has_huge_offset(expected: [Event], observed: [Event], delay: Int) -> Bool {
  any a in expected {
    any b in observed {
      a.label == b.label and not (Int.min_value() <= b.time - a.time - delay <= Int.max_value())
    }
  }
}

proof fn earliest_is_listed_first(found: Comparison, expected: [Event], observed: [Event]) {
  require found.is_from(expected, observed), found.is_in_order()
  require every i in 0..expected.size { found.expected_mentions(i) == 1 }
  claim found.origin() == origin_of(expected)

  if expected.find_where(event => event.time == origin_of(expected)) is some(i) {
    prove found.expected_mentions(i) == 1
  }
}
