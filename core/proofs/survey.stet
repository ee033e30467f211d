// Says exactly what a survey bounds at each delay.

part of survey

spec fn Lane.weights(self, costs: Costs) -> Weights { costs.weights().for_label(@is_optional) }

spec fn saving_between(a: Int, b: Int, weights: Weights) -> Int {
  weights.full_saving - max(a - b, b - a) * weights.shift
}

// What a chooser at this time saves by taking its nearest partner, if that's worth doing.
spec fn nearest_saving(partners: [Int], time: Int, weights: Weights) -> Int {
  opaque

  claim result >= 0
  claim every partner in partners { saving_between(partner, time, weights) <= result }
  claim result == 0 or any partner in partners { saving_between(partner, time, weights) == result }

  last = partners.last() else return 0
  max(
    nearest_saving(partners[..partners.size - 1], time, weights),
    saving_between(last, time, weights),
  )
}

spec fn has_partner_at(partners: [Int], time: Int) -> Bool {
  any partner in partners { partner == time }
}

spec fn Lane.is_of(self, track: Track) -> Bool {
  if @is_optional != track.is_optional { return false }
  if track.expected.size <= track.observed.size {
    are_times_of(@choosers, track.expected) and are_times_of(@partners, track.observed)
  } else {
    are_mirrored_from(@choosers, track.observed) and are_mirrored_from(@partners, track.expected)
  }
}

spec fn are_times_of(values: [Int], marks: [Mark]) -> Bool {
  values.size == marks.size and every at, mark in marks { values[at] == mark.time }
}

spec fn are_mirrored_from(values: [Int], marks: [Mark]) -> Bool {
  values.size == marks.size
    and every at, mark in marks { values[marks.size - 1 - at] == -1 - mark.time }
}

spec fn Lane.coincides(self, delay: Int) -> Bool { @coincides_among(@choosers.size, delay) }

// This and the next two are about a lane's first few choosers.
spec fn Lane.coincides_among(self, few: Int, delay: Int) -> Bool {
  any at, chooser in @choosers { at < few and has_partner_at(@partners, chooser + delay) }
}

spec fn Lane.ceiling(self, few: Int, costs: Costs, delay: Int) -> Int {
  decreases max(few, 0)
  claim result >= 0

  chooser = @choosers.get(few - 1) else return 0
  @ceiling(few - 1, costs, delay) + nearest_saving(@partners, chooser + delay, @weights(costs))
}

spec fn Lane.most_pairs(self, few: Int, costs: Costs, delay: Int) -> Int {
  decreases max(few, 0)
  claim result >= 0

  chooser = @choosers.get(few - 1) else return 0
  @most_pairs(few - 1, costs, delay)
    + Int(nearest_saving(@partners, chooser + delay, @weights(costs)) > 0)
}

spec fn ceiling_of(lanes: [Lane], costs: Costs, delay: Int) -> Int {
  lanes.sum(lane => lane.ceiling(lane.choosers.size, costs, delay))
}

spec fn most_pairs_of(lanes: [Lane], costs: Costs, delay: Int) -> Int {
  lanes.sum(lane => lane.most_pairs(lane.choosers.size, costs, delay))
}

spec fn Range.has(self, delay: Int) -> Bool { @coincidences > 0 and @low <= delay <= @high }

// Whether a range has grown enough to cover a lane's first few choosers at this delay.
spec fn Range.takes_in(
  self,
  earlier: Range,
  lane: Lane,
  few: Int,
  costs: Costs,
  delay: Int,
) -> Bool {
  @ceiling >= earlier.ceiling + lane.ceiling(few, costs, delay)
    and @most_pairs >= earlier.most_pairs + lane.most_pairs(few, costs, delay)
    and (@has(delay) or not (earlier.has(delay) or lane.coincides_among(few, delay)))
}
