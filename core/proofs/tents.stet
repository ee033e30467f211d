// Shows that a survey's tents add up to its ceiling, and that the running sums add them up right.

part of survey

spec fn Tent.height_at(self, delay: Int, slope: Int) -> Int {
  if @from <= delay <= @to { @height - max(delay - @top, @top - delay) * slope } else { 0 }
}

spec fn height_at(tents: [Tent], delay: Int, slope: Int) -> Int {
  tents.sum(tent => tent.height_at(delay, slope))
}

spec fn has_top_at(tents: [Tent], delay: Int) -> Bool {
  any tent in tents { tent.top == delay }
}

spec fn are_within(tents: [Tent], low: Int, high: Int) -> Bool {
  every tent in tents { low <= tent.from <= tent.top <= tent.to <= high }
}

// Whether the tents have risen by this much at a delay, and have a top there if they need one.
spec fn has_grown(
  tents: [Tent],
  earlier: [Tent],
  delay: Int,
  slope: Int,
  rise: Int,
  needs_top: Bool,
) -> Bool {
  height_at(tents, delay, slope) >= height_at(earlier, delay, slope) + rise
    and (has_top_at(tents, delay) or not (needs_top or has_top_at(earlier, delay)))
}

spec fn Chooser.is_covered(self, tents: [Tent], earlier: [Tent], delay: Int) -> Bool {
  saving = nearest_saving(@partners, @time + delay, @weights)
  has_grown(tents, earlier, delay, @weights.shift, saving, has_partner_at(@partners, @time + delay))
}

spec fn Chooser.covers_below(
  self,
  end: Int,
  tents: [Tent],
  earlier: [Tent],
  low: Int,
  high: Int,
) -> Bool {
  opaque

  every delay in low..=high {
    if delay < end {
      @is_covered(tents, earlier, delay)
    } else {
      has_grown(tents, earlier, delay, @weights.shift, 0, false)
    }
  }
}

// Whether, from this delay on, each partner before `at` is out of reach or no nearer than that one.
spec fn Chooser.is_done_before(self, at: Int, delay: Int) -> Bool {
  every k, partner in @partners {
    k >= at
      or partner + @reach < @time + delay
      or (at < @partners.size
        and (partner == @partners[at] or partner + @partners[at] < 2 * (@time + delay)))
  }
}

proof fn tent_covers_its_delays(
  chooser: Chooser,
  tents: [Tent],
  earlier: [Tent],
  low: Int,
  high: Int,
  at: Int,
  tent: Tent,
) {
  require chooser.is_tent_for(at, tent), chooser.covers_below(tent.from, tents, earlier, low, high)
  claim chooser.covers_below(tent.to + 1, tents + [tent], earlier, low, high)

  prove every delay in low..=high {
    if tent.from <= delay <= tent.to { chooser.is_covered(tents + [tent], earlier, delay) }
  } by {
    tent_is_high_enough(chooser, at, tent, delay)
  }
}

spec fn Chooser.is_tent_for(self, at: Int, tent: Tent) -> Bool {
  partner = @partners.get(at) else return false
  center = partner - @time
  center - @reach <= tent.from <= tent.to <= center + @reach
    and @is_done_before(at, tent.from)
    and (at + 1 == @partners.size
      or (partner < @partners[at + 1] and 2 * (@time + tent.to) <= partner + @partners[at + 1]))
    and tent.top == max(tent.from, min(center, tent.to))
    and tent.height >= saving_between(center, tent.top, @weights)
}

proof fn tent_is_high_enough(chooser: Chooser, at: Int, tent: Tent, delay: Int) {
  require chooser.is_tent_for(at, tent), tent.from <= delay <= tent.to

  spec time = chooser.time + delay
  claim tent.height_at(delay, chooser.weights.shift)
    >= nearest_saving(chooser.partners, time, chooser.weights)
  claim if has_partner_at(chooser.partners, time) { tent.top == delay }
}

spec fn heights_of(tents: [Tent], few: Int) -> Int {
  require 0 <= few <= tents.size

  tents[..few].sum(tent => tent.height)
}

spec fn tops_of(tents: [Tent], few: Int) -> Int {
  require 0 <= few <= tents.size

  tents[..few].sum(tent => tent.top)
}

// A tent is the sum of three ramps, which start where it opens, at its top and where it closes.
spec fn Tent.ramp(self, has_started: Bool, heights: Int, slope: Int, delay: Int) -> Int {
  if has_started { heights * @height + slope * (@top - delay) } else { 0 }
}

proof fn ramps_add_up(
  tents: [Tent],
  few: Int,
  ramp: fn(Tent) -> Int,
  heights: Int,
  slope: Int,
  delay: Int,
) {
  require 0 <= few <= tents.size
  require every at, tent in tents { ramp(tent) == tent.ramp(at < few, heights, slope, delay) }
  decreases tents.size
  claim tents.sum(ramp)
    == heights * heights_of(tents, few) + slope * (tops_of(tents, few) - few * delay)

  if tents.size > 0 {
    last = tents.size - 1
    ramps_add_up(tents[..last], min(few, last), ramp, heights, slope, delay)
    prove heights_of(tents, few)
      == heights_of(tents[..last], min(few, last)) + if few > last { tents[last].height } else { 0 }
    prove tops_of(tents, few)
      == tops_of(tents[..last], min(few, last)) + if few > last { tents[last].top } else { 0 }
  }
}

proof fn running_sums_give_height(
  tents: [Tent],
  opening: [Tent],
  opened: Int,
  passing: [Tent],
  passed: Int,
  closing: [Tent],
  closed: Int,
  delay: Int,
  slope: Int,
) {
  require every tent in tents { tent.from <= tent.top <= tent.to }
  require is_permutation(opening, tents), 0 <= opened <= opening.size
  require is_permutation(passing, tents), 0 <= passed <= passing.size
  require is_permutation(closing, tents), 0 <= closed <= closing.size
  require every at, tent in opening { (at < opened) == (tent.from <= delay) }
  require every at, tent in passing {
    if at < passed { tent.top <= delay } else { tent.top >= delay }
  }

  require every at, tent in closing { (at < closed) == (tent.to < delay) }

  spec base = tops_of(opening, opened) - 2 * tops_of(passing, passed) + tops_of(closing, closed)
  claim height_at(tents, delay, slope)
    == heights_of(opening, opened)
      - heights_of(closing, closed)
      - (base + (2 * passed - opened - closed) * delay) * slope

  ramps_add_up(opening, opened, tent => tent.rise(delay, slope), 1, -slope, delay)
  ramps_add_up(passing, passed, tent => tent.bend(delay, slope), 0, 2 * slope, delay)
  ramps_add_up(closing, closed, tent => tent.cut(delay, slope), -1, -slope, delay)
  permutation_sum(opening, tents, tent => tent.rise(delay, slope))
  permutation_sum(passing, tents, tent => tent.bend(delay, slope))
  permutation_sum(closing, tents, tent => tent.cut(delay, slope))
  tents_are_three_ramps(tents, delay, slope)
}

spec fn Tent.rise(self, delay: Int, slope: Int) -> Int { @ramp(@from <= delay, 1, -slope, delay) }
spec fn Tent.bend(self, delay: Int, slope: Int) -> Int { @ramp(@top <= delay, 0, 2 * slope, delay) }
spec fn Tent.cut(self, delay: Int, slope: Int) -> Int { @ramp(@to < delay, -1, -slope, delay) }

proof fn tents_are_three_ramps(tents: [Tent], delay: Int, slope: Int) {
  require every tent in tents { tent.from <= tent.top <= tent.to }
  claim height_at(tents, delay, slope)
    == tents.sum(tent => tent.rise(delay, slope))
      + tents.sum(tent => tent.bend(delay, slope))
      + tents.sum(tent => tent.cut(delay, slope))

  if tents.last() is some(last) { tents_are_three_ramps(tents[..tents.size - 1], delay, slope) }
}
