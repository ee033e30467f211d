// Says what any way of pairing two sequences costs, in the caller's own terms, and shows that none
// saves more than the tracks' tables do. Nothing here is ever run.

import ./costs { Costs, Weights, nearness }
import ./grid { grid_of, most_saved, most_saved_by }
import ./tempo { Millionths, all_fit, retimed, stretched }
import ./tracks {
  Event, Mark, Track, are_marked_by, are_tracks_of, expected_marks, have_distinct_labels, mentions,
  observed_marks,
}

// The positions of two events that are paired.
pub data Link { expected: Size, observed: Size }

// Whether each link joins two events with one label, and no event has two links. They may cross.
pub spec fn is_pairing(links: [Link], expected: [Event], observed: [Event]) -> Bool {
  are_apart(links) and every link in links {
    link.expected < expected.size
      and link.observed < observed.size
      and expected[link.expected].label == observed[link.observed].label
  }
}

pub spec fn are_apart(links: [Link]) -> Bool {
  (every index: Int { expected_uses(links, index) <= 1 })
    and (every index: Int { observed_uses(links, index) <= 1 })
}

pub spec fn expected_uses(links: [Link], index: Int) -> Int {
  links.count(link => link.expected == index)
}

pub spec fn observed_uses(links: [Link], index: Int) -> Int {
  links.count(link => link.observed == index)
}

// The cost of shifting the linked events, and of leaving the others unmatched. That's free for an
// expected event with an optional label.
pub spec fn cost_of(
  links: [Link],
  expected: [Event],
  observed: [Event],
  costs: Costs,
  delay: Int,
  optional: [Str],
) -> Int {
  links.sum(link => link.shift_cost(expected, observed, costs, delay))
    + (charged_events(expected, observed, optional) - spared_by(links, expected, optional))
      * costs.unmatched
}

// How many events would be charged for if none were paired.
pub spec fn charged_events(expected: [Event], observed: [Event], optional: [Str]) -> Int {
  expected.size + observed.size - expected.count(event => optional.has(event.label))
}

// How many of those are linked. A link has two of them, or one if its label is optional.
pub spec fn spared_by(links: [Link], expected: [Event], optional: [Str]) -> Int {
  2 * links.size - links.count(link => link.is_optional(expected, optional))
}

pub spec fn Link.is_optional(self, expected: [Event], optional: [Str]) -> Bool {
  expected.get(@expected) is some(event) and optional.has(event.label)
}

pub spec fn Link.shift_cost(
  self,
  expected: [Event],
  observed: [Event],
  costs: Costs,
  delay: Int,
) -> Int {
  @gap(expected, observed, delay) * costs.shift
}

// How far apart the linked events are in all, after the delay.
pub spec fn total_offset_of(
  links: [Link],
  expected: [Event],
  observed: [Event],
  delay: Int,
) -> Int {
  links.sum(link => link.gap(expected, observed, delay))
}

pub spec fn Link.gap(self, expected: [Event], observed: [Event], delay: Int) -> Int {
  due = expected.get(@expected) else return 0
  seen = observed.get(@observed) else return 0
  offset = seen.time - due.time - delay
  max(offset, -offset)
}

pub proof fn tables_bound_every_stretch(
  tracks: [Track],
  expected: [Event],
  observed: [Event],
  costs: Costs,
  optional: [Str],
) {
  require are_tracks_of(tracks, expected, observed), have_distinct_labels(tracks)
  require are_marked_by(tracks, optional), every track in tracks { track.is_sorted() }

  spec all_unmatched = charged_events(expected, observed, optional) * costs.unmatched
  claim every stretch: Millionths {
    if all_fit(expected, stretch) {
      due = stretched(expected, stretch)
      every delay: Int {
        every links: List<Link> {
          if is_pairing(links, expected, observed) {
            cost_of(links, due, observed, costs, delay, optional)
              >= all_unmatched - most_saved(retimed(tracks, due), costs, delay)
          }
        }
      }
    }
  } by {
    tempo.stretching_keeps_tracks(tracks, expected, observed, stretch)
    moved = stretched(expected, stretch)
    tables_bound_every_pairing(retimed(tracks, moved), moved, observed, costs, optional)
  }
}

pub proof fn only_labels_are_charged(
  expected: [Event],
  due: [Event],
  observed: [Event],
  optional: [Str],
) {
  require due.size == expected.size, every i in 0..due.size { due[i].label == expected[i].label }
  decreases due.size
  claim charged_events(due, observed, optional) == charged_events(expected, observed, optional)

  if due.size > 0 {
    only_labels_are_charged(expected[..due.size - 1], due[..due.size - 1], observed, optional)
  }
}

pub proof fn tables_bound_every_pairing(
  tracks: [Track],
  expected: [Event],
  observed: [Event],
  costs: Costs,
  optional: [Str],
) {
  require are_tracks_of(tracks, expected, observed), have_distinct_labels(tracks)
  require are_marked_by(tracks, optional), every track in tracks { track.is_sorted() }

  spec all_unmatched = charged_events(expected, observed, optional) * costs.unmatched
  claim every delay: Int {
    every links: List<Link> {
      if is_pairing(links, expected, observed) {
        cost_of(links, expected, observed, costs, delay, optional)
          >= all_unmatched - most_saved(tracks, costs, delay)
      }
    }
  } by {
    no_pairing_saves_more(links, tracks, expected, observed, costs.weights(), delay, optional)
  }
}

pub proof fn tables_bound_every_total_offset(
  tracks: [Track],
  expected: [Event],
  observed: [Event],
  delay: Int,
  optional: [Str],
) {
  require are_tracks_of(tracks, expected, observed), have_distinct_labels(tracks)
  require are_marked_by(tracks, optional), every track in tracks { track.is_sorted() }
  claim every links: List<Link> {
    if is_pairing(links, expected, observed) {
      total_offset_of(links, expected, observed, delay)
        >= nearness.unmatched * spared_by(links, expected, optional)
          - most_saved_by(tracks, nearness, delay)
    }
  } by {
    no_pairing_saves_more(links, tracks, expected, observed, nearness, delay, optional)
  }
}

proof fn no_pairing_saves_more(
  links: [Link],
  tracks: [Track],
  expected: [Event],
  observed: [Event],
  weights: Weights,
  delay: Int,
  optional: [Str],
) {
  require are_tracks_of(tracks, expected, observed), have_distinct_labels(tracks)
  require are_marked_by(tracks, optional), every track in tracks { track.is_sorted() }
  require is_pairing(links, expected, observed)

  spec terms = Terms { expected, observed, weights, delay, optional }
  claim weights.unmatched * spared_by(links, expected, optional)
      - links.sum(link => link.gap(expected, observed, delay) * weights.shift)
    <= most_saved_by(tracks, weights, delay)

  prove every link in links {
    any track in tracks { holds(track, link) }
  } by {
    some_track_holds(link, tracks, expected, observed)
  }

  tracks_bound_links(links, tracks, terms)
  savings_add_up(links, terms)
}

// All that a link's saving depends on.
spec data Terms {
  expected: List<Event>,
  observed: List<Event>,
  weights: Weights,
  delay: Int,
  optional: [Str],
}

spec fn Terms.saving(self, links: [Link]) -> Int { links.sum(link => @link_saving(link)) }

spec fn Terms.link_saving(self, link: Link) -> Int {
  @weights.for_label(link.is_optional(@expected, @optional)).full_saving
    - link.gap(@expected, @observed, @delay) * @weights.shift
}

proof fn savings_add_up(links: [Link], terms: Terms) {
  claim terms.saving(links)
    == terms.weights.unmatched * spared_by(links, terms.expected, terms.optional) - links.sum(
      link => link.gap(terms.expected, terms.observed, terms.delay) * terms.weights.shift
    )

  if links.size > 0 { savings_add_up(links[..links.size - 1], terms) }
}

// Whether the track's marks stand for these events, and it's optional just if its label is.
spec fn Terms.fits(self, track: Track) -> Bool {
  track.is_from(@expected, @observed) and track.is_optional == @optional.has(track.label)
}

// Whether one of the first few marks stands for the event at this position.
spec fn is_among(marks: [Mark], few: Int, index: Int) -> Bool {
  any at, mark in marks { at < few and mark.index == index }
}

spec fn holds(track: Track, link: Link) -> Bool {
  is_among(track.expected, track.expected.size, link.expected)
    and is_among(track.observed, track.observed.size, link.observed)
}

proof fn some_track_holds(link: Link, tracks: [Track], expected: [Event], observed: [Event]) {
  require are_tracks_of(tracks, expected, observed), have_distinct_labels(tracks)
  require link.expected < expected.size, link.observed < observed.size
  require expected[link.expected].label == observed[link.observed].label
  claim any track in tracks { holds(track, link) }

  // Each end is in some track, and only one track has their label.
  prove expected_marks(tracks, link.expected) == 1
  prove observed_marks(tracks, link.observed) == 1
}

proof fn tracks_bound_links(links: [Link], tracks: [Track], terms: Terms) {
  require every track in tracks { track.is_sorted() and terms.fits(track) }

  require are_apart(links),
    every link in links {
      any track in tracks { holds(track, link) }
    }

  decreases tracks.size
  claim terms.saving(links) <= most_saved_by(tracks, terms.weights, terms.delay)

  if tracks.last() is some(last) {
    inside = links.filter(link => holds(last, link))
    outside = links.filter(link => not holds(last, link))
    parts_add_up(links, last, terms)
    grid_bounds_links(inside, last, terms, last.expected.size, last.observed.size)
    tracks_bound_links(outside, tracks[..tracks.size - 1], terms)
  }
}

proof fn parts_add_up(links: [Link], track: Track, terms: Terms) {
  require are_apart(links)

  spec inside = links.filter(link => holds(track, link))
  spec outside = links.filter(link => not holds(track, link))
  claim are_apart(inside) and are_apart(outside)
  claim terms.saving(links) == terms.saving(inside) + terms.saving(outside)

  prove links.size == inside.size + outside.size
}

// The links are all among the track's first i expected events and first j observed ones.
proof fn grid_bounds_links(links: [Link], track: Track, terms: Terms, i: Int, j: Int) {
  require track.is_sorted(), terms.fits(track), are_apart(links)
  require 0 <= i <= track.expected.size, 0 <= j <= track.observed.size
  require every link in links { is_among(track.expected, i, link.expected) }
  require every link in links { is_among(track.observed, j, link.observed) }
  decreases i + j
  claim terms.saving(links) <= grid_of(track, terms.weights, terms.delay).best(i, j)

  if not links.is_empty() {
    last = Link { expected: track.expected[i - 1].index, observed: track.observed[j - 1].index }
    link_saves_its_cell(last, track, terms, i - 1, j - 1)
    if links.find_where(link => link.expected == last.expected) is some(one) {
      if links.find_where(link => link.observed == last.observed) is some(other) {
        uncrossing_keeps_the_rest(links, one, other, terms)
        uncrossing_loses_nothing(links[one], links[other], track, terms, i, j)
        grid_bounds_links(uncrossed(links, one, other), track, terms, i - 1, j - 1)
      } else {
        grid_bounds_links(links, track, terms, i, j - 1)
      }
    } else {
      grid_bounds_links(links, track, terms, i - 1, j)
    }
  }
}

// Takes away one link's expected event and another's observed one, and joins their partners.
spec fn uncrossed(links: [Link], one: Int, other: Int) -> List<Link> {
  opaque

  require 0 <= one < links.size, 0 <= other < links.size

  links.with_item_at(other, Link { expected: links[other].expected, observed: links[one].observed })
    .without(one)
}

proof fn uncrossing_keeps_the_rest(links: [Link], one: Int, other: Int, terms: Terms) {
  require are_apart(links), 0 <= one < links.size, 0 <= other < links.size

  spec rest = uncrossed(links, one, other)
  spec gone = Link { expected: links[one].expected, observed: links[other].observed }
  spec joined = Link { expected: links[other].expected, observed: links[one].observed }
  claim are_apart(rest)
  claim every kept in rest {
    kept.expected != gone.expected and any link in links { link.expected == kept.expected }
  }

  claim every kept in rest {
    kept.observed != gone.observed and any link in links { link.observed == kept.observed }
  }

  claim terms.saving(links)
    == terms.saving(rest)
      + terms.link_saving(links[one])
      + terms.link_saving(links[other])
      - terms.link_saving(joined)

  prove identical(rest, links.with_item_at(other, joined).without(one))

  prove expected_uses(rest, gone.expected) == 0
  prove observed_uses(rest, gone.observed) == 0
}

proof fn uncrossing_loses_nothing(
  one: Link,
  other: Link,
  track: Track,
  terms: Terms,
  i: Int,
  j: Int,
) {
  require track.is_sorted(), terms.fits(track)
  require 0 < i <= track.expected.size, 0 < j <= track.observed.size
  require one.expected == track.expected[i - 1].index, is_among(track.observed, j, one.observed)
  require other.observed == track.observed[j - 1].index, is_among(track.expected, i, other.expected)
  claim terms.link_saving(one) + terms.link_saving(other)
    <= terms.link_saving(Link { expected: one.expected, observed: other.observed })
      + terms.link_saving(Link { expected: other.expected, observed: one.observed })

  if track.expected[..i].find_where(mark => mark.index == other.expected) is some(row)
      and track.observed[..j].find_where(mark => mark.index == one.observed) is some(column) {
    link_saves_its_cell(one, track, terms, i - 1, column)
    link_saves_its_cell(other, track, terms, row, j - 1)
    link_saves_its_cell(
      Link { expected: one.expected, observed: other.observed },
      track,
      terms,
      i - 1,
      j - 1,
    )
    link_saves_its_cell(
      Link { expected: other.expected, observed: one.observed },
      track,
      terms,
      row,
      column,
    )
  }
}

proof fn link_saves_its_cell(link: Link, track: Track, terms: Terms, i: Int, j: Int) {
  require terms.fits(track)
  require 0 <= i < track.expected.size, 0 <= j < track.observed.size
  require link.expected == track.expected[i].index, link.observed == track.observed[j].index
  claim terms.link_saving(link) == grid_of(track, terms.weights, terms.delay).pair_saving(i, j)
}
