// The prices that a comparison charges.

pub type ShiftCost = Int where it >= 0

// If this could be 0, any two sequences would be at no distance from each other.
pub type UnmatchedCost = Int where it >= 1

// What it costs to shift an event by one unit of time, and to leave one missing or extra. Two
// events can pair if they're less than `2 * unmatched / shift` apart, or half of that if their
// label is optional. Victor and Purpura's q is `shift / unmatched`.
pub data Costs { shift: ShiftCost, unmatched: UnmatchedCost }

// All times, delayed or not, are nearer to each other than this.
const beyond_any_gap: i128 = 1 << 66

// The price of an unmatched event. Unlike a caller's, it can be more than the widest gap.
pub type Price = i128 where 1 <= it <= beyond_any_gap

// What an expected event costs if it has no partner. An extra one always costs `unmatched`.
internal fn missing_cost(unmatched: Price, is_optional: Bool) -> i128 {
  if is_optional { 0 } else { unmatched }
}

// What a sweep or a survey goes by: a pair saves `full_saving`, less `shift` for each unit of time
// between its events.
pub data Weights { shift: ShiftCost, unmatched: Price, full_saving: i128 }

// A pair saves the price of a missing event and that of an extra one.
internal fn Weights.new(shift: ShiftCost, unmatched: Price, is_optional: Bool = false) -> Weights {
  Weights { shift, unmatched, full_saving: missing_cost(unmatched, is_optional) + unmatched }
}

internal fn Costs.weights(self) -> Weights { Weights.new(@shift, @unmatched) }

internal fn Weights.for_label(self, is_optional: Bool) -> Weights {
  Weights.new(@shift, @unmatched, is_optional)
}

// One more pair always outweighs the shifts that it takes. So these weights choose, of the pairings
// with the most pairs, one whose offsets have the least total.
internal const nearness = Weights.new(1, beyond_any_gap)

// What to choose a pairing by. With free shifts, all those with the most pairs cost the same.
internal fn Costs.pairing_weights(self) -> Weights {
  if @shift == 0 { nearness } else { @weights() }
}

// What's left of a saving once a shift has been paid for. It's 0 if the shift isn't worth making.
internal fn Weights.saving_after(self, saving: i128, gap: i128) -> i128 {
  require saving >= 0, gap >= 0
  claim result == max(saving - @shift * gap, 0)

  if @shift == 0 { return saving }
  if gap >= saving { return 0 }  // This keeps the product below from overflowing.
  max(saving - gap * @shift, 0)
}

// The widest gap over which a pair still saves something. Free shifts have no such limit.
internal fn Weights.reach(self) -> Int {
  require @shift > 0, @full_saving > 0
  claim result * @shift < @full_saving <= (result + 1) * @shift

  (Int(@full_saving) - 1) / @shift
}

// What's saved by pairing two events that are this far apart. It's 0 if they aren't worth pairing.
internal fn Weights.saving_at(self, gap: i128) -> Int {
  require gap >= 0
  claim result == max(@full_saving - @shift * gap, 0)

  Int(@saving_after(Int(@full_saving), gap))
}
