// Bounds what many delays can save, far more cheaply than trying each.
//
// It lets each event of a track's shorter side choose its nearest partner, even if another event
// wants the same one. No real pairing can do better.

part proofs/ceilings, proofs/survey, proofs/tents

import ./costs { Costs, Weights }
import ./tracks { Mark, Track, is_ascending }

// The delays from `low` to `high`, both included. None of them saves more than `ceiling`, or makes
// more than `most_pairs` pairs. A coincidence is two events of a track that one of them lines up.
pub data Range { low: Int, high: Int, ceiling: Int, most_pairs: Int, coincidences: i128 }

// One delay, which saves no more than `ceiling`.
pub data Peak { delay: Int, ceiling: Int }

// What one pair saves at the delays from `from` to `to`. It falls away on both sides of `top`.
type Tent { from: Int, top: Int, to: Int, height: Int }

// A track's times, in order. A chooser coincides with a partner at the delay `partner - chooser`.
type Lane { choosers: List<Int>, partners: List<Int>, is_optional: Bool }
  claim is_ascending(@choosers) and is_ascending(@partners)

// One of a lane's choosers. `reach` is the widest gap over which a pair saves something.
type Chooser { time: Int, partners: [Int], weights: Weights, reach: Int }
  claim is_ascending(@partners) and @weights.full_saving > 0
  claim @reach * @weights.shift < @weights.full_saving <= (@reach + 1) * @weights.shift

pub type Survey { lanes: List<Lane>, costs: Costs }

pub fn Survey.new(tracks: [Track], costs: Costs) -> Survey {
  proved require every track in tracks { track.is_sorted() }
  claim result.is_of(tracks, costs)

  Survey { lanes: tracks.map(track => Lane.new(track)), costs }
}

// Whether a track's expected events are its choosers, as they are unless there are more of them.
// Choosers that come in bursts all count the same partner, which makes the ceilings loose and the
// search slow. So `Leeway.partners`, in reach.stet, asks this before it shortens the observed side.
pub fn expected_side_chooses(expected: Size, observed: Size) -> Bool { expected <= observed }

fn Lane.new(track: Track) -> Lane {
  proved require track.is_sorted()
  claim result.is_of(track)

  is_optional = track.is_optional
  if expected_side_chooses(track.expected.size, track.observed.size) {
    Lane { choosers: times(track.expected), partners: times(track.observed), is_optional }
  } else {
    Lane {
      choosers: mirrored_times(track.observed),
      partners: mirrored_times(track.expected),
      is_optional,
    }
  }
}

// Checking here that the full saving fits in an Int spares the loops below from checking each
// chooser's.
fn Lane.checked_weights(self, costs: Costs) -> Weights {
  claim result == @weights(costs)

  weights = costs.weights().for_label(@is_optional)
  Weights { ..weights, full_saving: Int(weights.full_saving) }
}

fn times(marks: [Mark]) -> List<Int> { marks.map(mark => mark.time) }

// Swapping the sides negates each delay, and running time backward negates it again. The -1 lets
// the smallest Int be mirrored too.
fn mirrored_times(marks: [Mark]) -> List<Int> { marks.reversed().map(mark => -1 - mark.time) }

// Bounds a range of delays, in which each chooser may use a different one. The range is narrowed to
// its outermost coincidences, and is none if there aren't any.
pub fn Survey.range(self, low: Int, high: Int) -> Range? {
  proved require low <= high
  claim if result is some(range) { low <= range.low <= range.high <= high }
  claim every delay in low..=high {
    if @coincides(delay) {
      result is some(range)
        and range.low <= delay <= range.high
        and @ceiling(delay) <= range.ceiling
        and @most_pairs(delay) <= range.most_pairs
    }
  }

  var range = Range { low: high, high: low, ceiling: 0, most_pairs: 0, coincidences: 0 }
  for at, lane in @lanes {
    invariant every delay in low..=high {
      if @lanes[..at].any(done => done.coincides(delay)) { range.has(delay) }
    }

    invariant every delay in low..=high { ceiling_of(@lanes[..at], @costs, delay) <= range.ceiling }
    invariant every delay in low..=high {
      most_pairs_of(@lanes[..at], @costs, delay) <= range.most_pairs
    }

    lane.add_to(edit range, low, high, @costs)
  }

  if range.coincidences > 0 { range } else { none }
}

fn Lane.add_to(self, edit range: Range, low: Int, high: Int, costs: Costs) {
  proved require low <= high, range.is_narrowing(low, high)
  claim range.is_narrowing(low, high)
  claim every delay in low..=high {
    range.takes_in(old range, self, @choosers.size, costs, delay)
  }

  weights = @checked_weights(costs)

  // The partners from `start` to before `end` are those that a chooser can coincide with.
  var start = 0, end = 0
  for at, chooser in @choosers {
    invariant range.is_narrowing(low, high) and 0 <= start <= end <= @partners.size

    // The range has taken in each chooser so far, at every delay.
    invariant every delay in low..=high { range.takes_in(old range, self, at, costs, delay) }
    invariant if at < @choosers.size and start > 0 { @partners[start - 1] < @choosers[at] + low }
    invariant if at < @choosers.size and end > 0 { @partners[end - 1] <= @choosers[at] + high }

    from = i128(chooser) + low
    to = i128(chooser) + high
    start = first_not_before(@partners, start, from)
    end = first_not_before(@partners, max(start, end), to + 1)

    var gap = i128.max_value()
    if start < end {
      gap = 0
      range.low = min(range.low, @partners[start] - chooser)
      range.high = max(range.high, @partners[end - 1] - chooser)
      range.coincidences += end - start
    } else {
      if @partners.get(start) is some(after) { gap = after - to }
      if @partners.get(start - 1) is some(before) { gap = min(gap, from - before) }
    }

    saving = weights.saving_at(gap)

    // No delay in the range brings this chooser nearer to a partner than `gap`.
    prove every delay in low..=high {
      nearest_saving(@partners, chooser + delay, weights) <= saving
    }

    range.ceiling += saving
    range.most_pairs += Int(saving > 0)
  }
}

// Bounds each delay in a range at which there's a coincidence, in order. The range's ends may be
// listed too. It takes time and memory for each coincidence.
pub fn Survey.peaks(self, low: Int, high: Int) -> List<Peak> {
  claim every peak in result { low <= peak.delay <= high }
  claim are_by_delay(result)
  claim every delay in low..=high {
    if @coincides(delay) {
      any peak in result { peak.delay == delay and @ceiling(delay) <= peak.ceiling }
    }
  }

  var tents = List<Tent>()
  for at, lane in @lanes {
    invariant every delay in low..=high {
      ceiling_of(@lanes[..at], @costs, delay) <= height_at(tents, delay, @costs.shift)
    }

    invariant every delay in low..=high {
      if @lanes[..at].any(done => done.coincides(delay)) { has_top_at(tents, delay) }
    }

    lane.add_tents(edit tents, low, high, @costs)
  }

  heights_at_tops(tents, @costs.shift)
}

fn Lane.add_tents(self, edit tents: List<Tent>, low: Int, high: Int, costs: Costs) {
  proved require are_within(tents, low, high)
  claim are_within(tents, low, high)
  claim every delay in low..=high {
    has_grown(
      tents,
      old tents,
      delay,
      costs.shift,
      @ceiling(@choosers.size, costs, delay),
      @coincides(delay),
    )
  }

  weights = @checked_weights(costs)
  reach = weights.reach()
  var start = 0
  for at, chooser in @choosers {
    invariant if at < @choosers.size and start > 0 { @partners[start - 1] < @choosers[at] + low }
    invariant every delay in low..=high {
      has_grown(
        tents,
        old tents,
        delay,
        costs.shift,
        @ceiling(at, costs, delay),
        @coincides_among(at, delay),
      )
    }

    start = first_not_before(@partners, start, i128(chooser) + low)
    Chooser { time: chooser, partners: @partners, weights, reach }.add_tents(
      edit tents,
      start,
      low,
      high,
    )
  }
}

// Adds a tent for each partner, over the delays at which that's the nearest one. The partners
// before `start` coincide at delays below the range, so only the last of them can be the nearest.
inline fn Chooser.add_tents(self, edit tents: List<Tent>, start: Int, low: Int, high: Int) {
  proved require are_within(tents, low, high), 0 <= start <= @partners.size
  proved require start == 0 or @partners[start - 1] < @time + low
  claim are_within(tents, low, high)
  claim every delay in low..=high { @is_covered(tents, old tents, delay) }

  var uncovered = i128(low)
  for at in max(start - 1, 0)..@partners.size {
    invariant are_within(tents, low, high) and low <= uncovered
    invariant @covers_below(uncovered, tents, old tents, low, high)
    invariant uncovered > high or @is_done_before(at, uncovered)

    delay = i128(@partners[at]) - @time
    from = max(uncovered, delay - @reach)
    if from > high { return }

    var to = min(delay + @reach, i128(high))
    if @partners.get(at + 1) is some(next) {
      if next == @partners[at] { continue }  // Partners at one time share a tent.
      to = min(to, delay + (i128(next) - @partners[at]) / 2)
    }

    if from > to { continue }

    top = delay.clamp(from, to)
    height = @weights.saving_at((top - delay).abs())
    tent = Tent { from: Int(from), top: Int(top), to: Int(to), height }
    proof tent_covers_its_delays(self, tents, old tents, low, high, at, tent)
    tents.push(tent)
    uncovered = to + 1
  }
}

// Adds up all the tents at each one's top.
fn heights_at_tops(take tents: List<Tent>, slope: Int) -> List<Peak> {
  proved require every tent in tents { tent.from <= tent.top <= tent.to }
  claim every tent in old tents {
    any peak in result { peak.delay == tent.top }
  }

  claim every peak in result { peak.ceiling == height_at(old tents, peak.delay, slope) }
  claim every peak in result {
    any tent in old tents { tent.top == peak.delay }
  }

  claim are_by_delay(result)

  tents.sort_by_int(tent => tent.top)
  var opening = copy tents, closing = copy tents
  opening.sort_by_int(tent => tent.from)
  closing.sort_by_int(tent => tent.to)

  // The distances from a delay to the tops of the open tents add up to `base + lean * delay`.
  var heights = i128(0), base = i128(0), lean = 0
  var peaks = List<Peak>(), opened = 0, closed = 0
  for at, passed in tents {
    invariant are_by_delay(peaks)
    invariant every peak in peaks { at > 0 and peak.delay <= tents[at - 1].top }

    invariant every k in 0..at {
      any peak in peaks { peak.delay == tents[k].top }
    }

    invariant every peak in peaks { peak.ceiling == height_at(old tents, peak.delay, slope) }
    invariant 0 <= opened <= opening.size and 0 <= closed <= closing.size
    invariant opened == 0 or (at > 0 and opening[opened - 1].from <= tents[at - 1].top)
    invariant closed == 0 or (at > 0 and closing[closed - 1].to < tents[at - 1].top)
    invariant heights == heights_of(opening, opened) - heights_of(closing, closed)
    invariant base == tops_of(opening, opened) - 2 * tops_of(tents, at) + tops_of(closing, closed)
    invariant lean == 2 * at - opened - closed

    delay = passed.top
    while opening.get(opened) is some(tent) and tent.from <= delay {
      invariant 0 <= opened <= opening.size
      invariant opened == 0 or opening[opened - 1].from <= delay
      invariant heights == heights_of(opening, opened) - heights_of(closing, closed)
      invariant base == tops_of(opening, opened) - 2 * tops_of(tents, at) + tops_of(closing, closed)
      invariant lean == 2 * at - opened - closed

      heights += tent.height
      base += tent.top
      lean -= 1
      opened += 1
    }

    base -= 2 * i128(delay)
    lean += 2
    while closing.get(closed) is some(tent) and tent.to < delay {
      invariant 0 <= closed <= closing.size
      invariant closed == 0 or closing[closed - 1].to < delay
      invariant heights == heights_of(opening, opened) - heights_of(closing, closed)
      invariant base
        == tops_of(opening, opened) - 2 * tops_of(tents, at + 1) + tops_of(closing, closed)
      invariant lean == 2 * (at + 1) - opened - closed

      heights -= tent.height
      base += tent.top
      lean -= 1
      closed += 1
    }

    if peaks.last()?.delay != delay {
      proof running_sums_give_height(
        old tents,
        opening,
        opened,
        tents,
        at + 1,
        closing,
        closed,
        delay,
        slope,
      )
      peaks.push(Peak { delay, ceiling: Int(heights - (base + i128(lean) * delay) * slope) })
    }
  }

  peaks
}

// Finds the first time from `start` on that's at least `wanted`. It takes strides that double,
// since the answer is usually close by, but may be far off if one sequence is much the longer.
inline fn first_not_before(sorted: [Int], start: Int, wanted: i128) -> Int {
  proved require is_ascending(sorted), 0 <= start <= sorted.size
  claim start <= result <= sorted.size
  claim result == start or sorted[result - 1] < wanted
  claim result == sorted.size or sorted[result] >= wanted

  if start == sorted.size or sorted[start] >= wanted { return start }

  var at = start + 1, stride = 1
  while at + stride <= sorted.size and sorted[at + stride - 1] < wanted {
    at += stride
    stride *= 2
  }

  at + sorted[at..].first_items(stride - 1).partition_point(time => time < wanted)
}

// Whether a range that's being gathered is within these ends. It's inside out until it has a
// coincidence.
spec fn Range.is_narrowing(self, low: Int, high: Int) -> Bool {
  low <= @low and @high <= high and @coincidences >= 0 and (@coincidences == 0 or @low <= @high)
}

pub spec fn are_by_delay(peaks: [Peak]) -> Bool { peaks.sorted((a, b) => a.delay < b.delay) }

pub spec fn Survey.is_of(self, tracks: [Track], costs: Costs) -> Bool {
  @costs == costs
    and @lanes.size == tracks.size
    and every at, lane in @lanes { lane.is_of(tracks[at]) }
}

// Whether this delay lines up two events of a track.
pub spec fn Survey.coincides(self, delay: Int) -> Bool {
  any lane in @lanes { lane.coincides(delay) }
}

// What this delay would save if each chooser had its nearest partner.
pub spec fn Survey.ceiling(self, delay: Int) -> Int { ceiling_of(@lanes, @costs, delay) }

// How many choosers have a partner within reach at this delay.
pub spec fn Survey.most_pairs(self, delay: Int) -> Int {
  claim result >= 0

  most_pairs_of(@lanes, @costs, delay)
}
