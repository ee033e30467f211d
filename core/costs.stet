// The prices that a comparison charges.

pub type ShiftCost = Int where it >= 0

// If this could be 0, any two sequences would be at no distance from each other.
pub type UnmatchedCost = Int where it >= 1

// What it costs to shift an event by one unit of time, and to leave one missing or extra. Two
// events can pair if they're less than `2 * unmatched / shift` apart. Victor and Purpura's q is
// `shift / unmatched`.
pub data Costs { shift: ShiftCost, unmatched: UnmatchedCost }

// What's saved by pairing two events that coincide, in place of dropping both.
internal fn Costs.full_saving(self) -> Int { 2 * @unmatched }

// The widest gap over which a pair still saves something. Free shifts have no such limit.
internal fn Costs.reach(self) -> Int {
  require @shift > 0
  claim result * @shift < 2 * @unmatched <= (result + 1) * @shift

  (@full_saving() - 1) / @shift
}

// What's left of a saving once a shift has been paid for. It's 0 if the shift isn't worth making.
internal fn Costs.saving_after(self, saving: Int, gap: i128) -> Int {
  require saving >= 0, gap >= 0
  claim result == max(saving - @shift * gap, 0)

  if @shift == 0 { return saving }
  if gap >= saving { return 0 }  // This keeps the product below from overflowing.
  Int(max(i128(saving) - i128(Int(gap)) * @shift, 0))
}
