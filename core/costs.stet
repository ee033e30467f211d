// The prices that a comparison charges.

pub type ShiftCost = Int where it >= 0

// If this could be 0, any two sequences would be at no distance from each other.
pub type UnmatchedCost = Int where it >= 1

// What it costs to shift an event by one unit of time, and to leave one missing or extra. Two
// events can pair if they're less than `2 * unmatched / shift` apart. Victor and Purpura's q is
// `shift / unmatched`.
pub data Costs { shift: ShiftCost, unmatched: UnmatchedCost }

// What an expected event costs if it has no partner. An extra one always costs `unmatched`.
internal fn Costs.if_missing(self, is_optional: Bool) -> Int {
  if is_optional { 0 } else { @unmatched }
}

// What a sweep or a survey goes by: a pair saves `full_saving`, less `shift` for each unit of time
// between its events. Unlike with Costs, the saving can be more than the widest gap.
pub data Weights { shift: ShiftCost, full_saving: i128 }

internal fn Costs.weights(self) -> Weights {
  Weights { shift: @shift, full_saving: 2 * i128(@unmatched) }
}

// The weights for one label's events. An optional event costs nothing if it's missing, so pairing
// it only saves the price of its partner.
internal fn Weights.for_label(self, is_optional: Bool) -> Weights {
  if is_optional { Weights { ..self, full_saving: @full_saving / 2 } } else { self }
}

// One more pair always outweighs the shifts that it takes, since all times, delayed or not, are
// nearer to each other than half of this saving. So these weights choose, of the pairings with the
// most pairs, one whose offsets have the least total.
internal const nearness = Weights { shift: 1, full_saving: 1 << 67 }

// What to choose a pairing by. With free shifts, all those with the most pairs cost the same.
internal fn Costs.pairing_weights(self) -> Weights {
  if @shift == 0 { nearness } else { @weights() }
}

// What's left of a saving once a shift has been paid for. It's 0 if the shift isn't worth making.
internal fn Weights.saving_after(self, saving: i128, gap: i128) -> i128 {
  require saving >= 0, gap >= 0
  claim result == max(saving - @shift * gap, 0)

  if @shift == 0 { return saving }
  if gap >= saving { return 0 }  // This keeps the product below from overflowing.
  max(saving - gap * @shift, 0)
}

// The widest gap over which a pair still saves something. Free shifts have no such limit.
internal fn Weights.reach(self) -> Int {
  require @shift > 0, @full_saving > 0
  claim result * @shift < @full_saving <= (result + 1) * @shift

  (Int(@full_saving) - 1) / @shift
}

// What's saved by pairing two events that are this far apart. It's 0 if they aren't worth pairing.
internal fn Weights.saving_at(self, gap: i128) -> Int {
  require gap >= 0
  claim result == max(@full_saving - @shift * gap, 0)

  Int(@saving_after(Int(@full_saving), gap))
}
