// Shows that stretching the tracks gives tracks of the stretched events, so that all that's known
// about a comparison without a stretch holds with one.

part of tempo

import ../tracks {
  are_in_order, are_tracks_of, expected_marks, have_distinct_labels, mentions, observed_marks,
}

pub proof fn stretching_keeps_tracks(
  tracks: [Track],
  expected: [Event],
  observed: [Event],
  stretch: Int,
) {
  require are_tracks_of(tracks, expected, observed), have_distinct_labels(tracks)
  require every track in tracks { track.is_sorted() }
  require stretch >= 1, all_fit(expected, stretch)

  spec due = stretched(expected, stretch)
  spec moved = retimed(tracks, due)
  claim are_tracks_of(moved, due, observed) and have_distinct_labels(moved)
  claim every track in moved { track.is_sorted() }

  prove every i in 0..max(expected.size, observed.size) {
    expected_marks(moved, i) == expected_marks(tracks, i)
      and observed_marks(moved, i) == observed_marks(tracks, i)
  } by {
    retiming_keeps_marks(tracks, due, i)
  }

  stretching_keeps_order(tracks, expected, stretch)
}

pub proof fn stretching_keeps_order(tracks: [Track], expected: [Event], stretch: Int) {
  require are_as_written(tracks, expected), stretch >= 1, all_fit(expected, stretch)

  spec due = stretched(expected, stretch)
  claim every track in retimed(tracks, due) { track.is_sorted() }
  claim if stretch == 1_000_000 { retimed(tracks, due) == tracks }

  prove every track in tracks { are_in_order(retimed_marks(track.expected, due)) } by {
    marks_stay_in_order(track.expected, track.label, expected, stretch)
  }
}

proof fn retiming_keeps_marks(tracks: [Track], due: [Event], index: Int) {
  claim expected_marks(retimed(tracks, due), index) == expected_marks(tracks, index)
  claim observed_marks(retimed(tracks, due), index) == observed_marks(tracks, index)

  if tracks.last() is some(last) {
    prove mentions(retimed_marks(last.expected, due), index) == mentions(last.expected, index)
    retiming_keeps_marks(tracks[..tracks.size - 1], due, index)
  }
}

proof fn marks_stay_in_order(marks: [Mark], label: Text, expected: [Event], stretch: Int) {
  require are_in_order(marks), every mark in marks { is_at(expected, mark.index, label, mark.time) }
  require stretch >= 1, all_fit(expected, stretch)

  spec moved = retimed_marks(marks, stretched(expected, stretch))
  claim are_in_order(moved)

  prove every j in 0..marks.size {
    every i in 0..j { moved[i].time <= moved[j].time }
  } by {
    later_stays_later(marks[i].time, marks[j].time, origin_of(expected), stretch)
  }
}

proof fn later_stays_later(early: Int, late: Int, origin: Int, stretch: Int) {
  require early <= late, stretch >= 1
  claim stretched_time(early, origin, stretch) <= stretched_time(late, origin, stretch)
}

pub proof fn only_the_last_retiming_counts(tracks: [Track], first: [Event], last: [Event]) {
  claim retimed(retimed(tracks, first), last) == retimed(tracks, last)
}
