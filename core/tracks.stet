// Only events with equal labels can pair, so a comparison falls apart into one track for each
// label.

// Something that happened. Times can be in any unit, and labels are compared byte for byte.
pub data Event { label: Text, time: Int }

// An event's time after any stretch, and its position in the caller's list.
pub data Mark { time: Int, index: Size }

// The events of both sequences that have one label. Each list is in order of time.
pub data Track { label: Text, is_optional: Bool, expected: List<Mark>, observed: List<Mark> }

// The tracks whose labels are in `optional` are marked as optional.
pub fn split(expected: [Event], observed: [Event], optional: [Str] = []) -> List<Track> {
  claim are_tracks_of(result, expected, observed)
  claim every track in result { track.is_sorted() }
  claim have_distinct_labels(result) and are_marked_by(result, optional)

  var tracks = group_by_label(expected, observed, optional).values()
  for at in 0..tracks.size { tracks[at].sort() }

  tracks
}

fn group_by_label(expected: [Event], observed: [Event], optional: [Str]) -> Map<Text, Track> {
  claim are_tracks_of(result.values(), expected, observed)
  claim have_distinct_labels(result.values()) and are_marked_by(result.values(), optional)

  var tracks = Map<Text, Track>()
  for index, event in expected {
    invariant event_count(tracks.values()) == index
    invariant every label, track in tracks {
      track.label == label and track.is_from(expected, observed) and not track.is_optional
    }

    invariant every i in 0..expected.size {
      tracks.values().sum(track => mentions(track.expected, i)) == Int(i < index)
    }

    invariant every i in 0..observed.size {
      tracks.values().sum(track => mentions(track.observed, i)) == 0
    }

    edit track = tracks.get_or_insert_by(event.label, () => Track.new(event.label))
    track.expected.push(Mark { time: event.time, index })
  }

  for index, event in observed {
    invariant event_count(tracks.values()) == expected.size + index
    invariant every label, track in tracks {
      track.label == label and track.is_from(expected, observed) and not track.is_optional
    }

    invariant every i in 0..expected.size {
      tracks.values().sum(track => mentions(track.expected, i)) == 1
    }

    invariant every i in 0..observed.size {
      tracks.values().sum(track => mentions(track.observed, i)) == Int(i < index)
    }

    edit track = tracks.get_or_insert_by(event.label, () => Track.new(event.label))
    track.observed.push(Mark { time: event.time, index })
  }

  // Searching the list for each track's label would be slow if there were many of both.
  for at, named in optional {
    invariant are_tracks_of(tracks.values(), expected, observed)
    invariant every label, track in tracks {
      track.label == label and track.is_optional == optional[..at].has(label)
    }

    if edit tracks.get(named) is some(track) { track.is_optional = true }
  }

  tracks
}

fn Track.new(label: Str) -> Track {
  Track { label, is_optional: false, expected: [], observed: [] }
}

pub fn Track.can_pair(self) -> Bool { not @expected.is_empty() and not @observed.is_empty() }

fn Track.sort(edit self) {
  claim @is_sorted()
  claim every i: Int { mentions(@expected, i) == mentions(old @expected, i) }
  claim every i: Int { mentions(@observed, i) == mentions(old @observed, i) }
  claim is_permutation(@expected, old @expected) and is_permutation(@observed, old @observed)

  @expected.sort_by_int(mark => mark.time)
  @observed.sort_by_int(mark => mark.time)
}

// Whether the tracks hold each event once, under its own label, and hold nothing else.
pub spec fn are_tracks_of(tracks: [Track], expected: [Event], observed: [Event]) -> Bool {
  (every track in tracks { track.is_from(expected, observed) })
    and event_count(tracks) == expected.size + observed.size
    and (every i in 0..expected.size { expected_marks(tracks, i) == 1 })
    and (every i in 0..observed.size { observed_marks(tracks, i) == 1 })
}

// How many marks stand for the expected event at this position.
pub spec fn expected_marks(tracks: [Track], index: Int) -> Int {
  tracks.sum(track => mentions(track.expected, index))
}

// How many marks stand for the observed event at this position.
pub spec fn observed_marks(tracks: [Track], index: Int) -> Int {
  tracks.sum(track => mentions(track.observed, index))
}

pub spec fn have_distinct_labels(tracks: [Track]) -> Bool {
  every j in 0..tracks.size {
    every i in 0..j { tracks[i].label != tracks[j].label }
  }
}

pub spec fn are_marked_by(tracks: [Track], optional: [Str]) -> Bool {
  every track in tracks { track.is_optional == optional.has(track.label) }
}

pub spec fn event_count(tracks: [Track]) -> Int {
  tracks.sum(track => track.expected.size + track.observed.size)
}

pub spec fn Track.is_from(self, expected: [Event], observed: [Event]) -> Bool {
  (every mark in @expected { is_at(expected, mark.index, @label, mark.time) })
    and (every mark in @observed { is_at(observed, mark.index, @label, mark.time) })
}

pub spec fn Track.is_sorted(self) -> Bool { are_in_order(@expected) and are_in_order(@observed) }

pub spec fn are_in_order(marks: [Mark]) -> Bool { marks.sorted((a, b) => a.time < b.time) }

pub spec fn is_ascending(values: [Int]) -> Bool { values.sorted((a, b) => a < b) }

// Whether there's an event with this label and time at this position.
pub spec fn is_at(events: [Event], index: Int, label: Text, time: Int) -> Bool {
  0 <= index < events.size and events[index].label == label and events[index].time == time
}

pub spec fn mentions(marks: [Mark], index: Int) -> Int { marks.count(mark => mark.index == index) }
