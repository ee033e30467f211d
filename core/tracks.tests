test "each label gets a track in order of time, and ties keep the caller's order" {
  expected = [("a", 9), ("b", 5), ("a", -2), ("a", 9)].map(((label, time)) => Event { label, time })
  observed = [Event { label: "A", time: 1 }, Event { label: "b", time: 6 }]
  tracks = split(expected, observed)
  expect tracks.map(track => track.label) == ["a", "b", "A"]
  expect tracks.map(track => track.expected.map(mark => mark.index)) == [[2, 0, 3], [1], []]
  expect tracks.map(track => track.observed.map(mark => mark.time)) == [[], [6], [1]]
}

test "just the tracks whose labels are named are optional" {
  events = ["a", "b", "A", ""].map(label => Event { label, time: 0 })
  tracks = split(events, [], ["a", "c", "", "a"])
  expect tracks.map(track => track.is_optional) == [true, false, false, true]
}

expect split([], []).is_empty()
