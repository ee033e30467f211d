// Shows that stretching the tracks gives tracks of the stretched events, so that all that's known
// about a comparison without a stretch holds with one.

part of tempo

import ../tracks { are_tracks_of, expected_marks, have_distinct_labels, observed_marks }

pub proof fn stretching_keeps_tracks(
  tracks: [Track],
  expected: [Event],
  observed: [Event],
  stretch: Int,
) {
  require are_tracks_of(tracks, expected, observed), have_distinct_labels(tracks)
  require every track in tracks { track.is_sorted() }
  require stretch >= 1, all_fit(expected, stretch)

  spec due = stretched(expected, stretch)
  spec moved = retimed(tracks, due)
  claim are_tracks_of(moved, due, observed) and have_distinct_labels(moved)
  claim every track in moved { track.is_sorted() }

  prove every i in 0..max(expected.size, observed.size) {
    expected_marks(moved, i) == expected_marks(tracks, i)
      and observed_marks(moved, i) == observed_marks(tracks, i)
  } by {
    retiming_keeps_marks(tracks, due, i)
  }

  stretching_keeps_order(tracks, expected, stretch)
}

pub proof fn stretching_keeps_order(tracks: [Track], expected: [Event], stretch: Int) {
  require are_as_written(tracks, expected), stretch >= 1, all_fit(expected, stretch)

  spec due = stretched(expected, stretch)
  claim every track in retimed(tracks, due) { track.is_sorted() }
  claim if stretch == 1_000_000 { retimed(tracks, due) == tracks }
}

proof fn retiming_keeps_marks(tracks: [Track], due: [Event], index: Int) {
  claim expected_marks(retimed(tracks, due), index) == expected_marks(tracks, index)
  claim observed_marks(retimed(tracks, due), index) == observed_marks(tracks, index)

  if tracks.last() is some(last) { retiming_keeps_marks(tracks[..tracks.size - 1], due, index) }
}

pub proof fn only_the_last_retiming_counts(tracks: [Track], first: [Event], last: [Event]) {
  claim retimed(retimed(tracks, first), last) == retimed(tracks, last)
}
