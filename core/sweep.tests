import random
import ./costs { Costs }
import ./model {
  cheapest_of_all, cost_if_missing, scatter, some_costs, some_labels, taps, taps_of_bits, textbook,
}
import ./tracks { Event, split }

// Returns the times of a side's paired marks. `passing_other` is the step that leaves it alone.
fn paired_times(marks: [Mark], steps: [Step], passing_other: Step) -> List<Int> {
  own = steps.reversed().filter(step => step != passing_other)
  expect own.size == marks.size
  List.filled_by(marks.size, at => at).filter(at => own[at] == :pair).map(at => marks[at].time)
}

// Prices the sweep's choice, and checks that each pair saves something and the savings agree.
fn swept_distance(
  expected: [Event],
  observed: [Event],
  costs: Costs,
  delay: Int,
  optional: [Text] = [],
) -> Int {
  var distance =
    expected.sum(event => cost_if_missing(event, costs, optional)) + observed.size * costs.unmatched
  for track in split(expected, observed, optional) {
    steps = best_steps(track, costs.weights(), delay)
    due = paired_times(track.expected, steps, :extra)
    seen = paired_times(track.observed, steps, :missing)
    expect due.size == seen.size

    dropping_both = costs.unmatched * if optional.has(track.label) { 1 } else { 2 }
    savings =
      List.filled_by(due.size, k => dropping_both - (seen[k] - due[k] - delay).abs() * costs.shift)
    expect savings.all(saving => saving > 0)
    expect savings.sum() == best_saving(track, costs.weights(), delay)
    distance -= savings.sum()
  }

  distance
}

test "the nearest two events are parted if that lets all four pair" {
  expect swept_distance(taps([0, 10]), taps([9, 19]), Costs { shift: 1, unmatched: 9 }, 0) == 18
}

test "the nearest two stay together if the label is optional, since a second pair saves too little" {
  costs = Costs { shift: 1, unmatched: 12 }
  expect swept_distance(taps([0, 10]), taps([9, 19]), costs, 0, ["tap"]) == 13
}

test "a nearer event takes the place of an earlier one" {
  track = split(taps([0, 10]), taps([8]))[0]
  expect best_steps(track, Weights.new(1, 9), 0) == [:pair, :missing]
}

test "every two rhythms of seven steps get the textbook's distance" {
  costs = Costs { shift: 2, unmatched: each(1..6) }
  rhythms = List.filled_by(128, bits => taps_of_bits(bits))
  for expected in rhythms {
    for observed in rhythms {
      expect swept_distance(expected, observed, costs, 0) == textbook(expected, observed, costs, 0)
    }
  }
}

test "no pairing of a few events is cheaper" (seed: Int) {
  var rng = random.new(seed)
  expected = scatter(edit rng, 5, 20, 2)
  observed = scatter(edit rng, 5, 20, 2)
  costs = some_costs(edit rng)
  delay = rng.below(11) - 5
  for optional in [[], some_labels(edit rng)] {
    expect swept_distance(expected, observed, costs, delay, optional)
      == cheapest_of_all(expected, observed, costs, delay, optional)
  }
}

test "longer sequences, crowded or sparse, get the textbook's distance" (seed: Int) {
  var rng = random.new(seed)
  span = [10, 200, 5000][rng.below(3)]
  labels = 1 + rng.below(3)
  expected = scatter(edit rng, 80, span, labels)
  observed = scatter(edit rng, 80, span, labels)
  costs = some_costs(edit rng)
  delay = rng.below(span) - span / 2
  for optional in [[], some_labels(edit rng)] {
    expect swept_distance(expected, observed, costs, delay, optional)
      == textbook(expected, observed, costs, delay, optional)
  }
}
