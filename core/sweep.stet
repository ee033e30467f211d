// Finds the cheapest way to pair a track's events at one delay, in linear time.
//
// It works in savings: how much less a pairing costs than leaving every event unmatched. The
// textbook fills a table with a cell for each two events. This sweeps over the events of both sides
// once, in order of time, and always holds the best pairing of those that it has passed.
//
// Each event leaves an offer to the other side, which is what a later event there would save by
// taking it. An unpaired event offers the full saving. One that took an offer and gained g offers
// the full saving less g, since pairing with the newcomer means giving that gain up. All offers
// lose worth at the same rate as time passes, and a side's latest is its best, so they form a
// stack. (Seen as a min-cost flow along the time line, they're the slopes of a convex function.)

part proofs/sweep

import ./costs { Weights }
import ./grid { Grid, grid_of }
import ./tracks { Mark, Track }

// A pairing is a walk along both sides of a track. Each step passes an expected event, an observed
// one, or one of each as a pair, since crossing two pairs never makes them cheaper.
pub type Step = missing | extra | pair

type Offer { time: i128, worth: i128 }

// One side's events. If it wins ties, they're passed before the other side's at the same time.
type Timeline { marks: [Mark], delay: Int, wins_ties: Bool }

type Side {
  line: Timeline,
  next: Size = 0,
  offers: List<Offer> = [],
  has_gained: List<Bool> = [],  // Which events took an offer. If it's empty, that isn't recorded.
}

// The saving of the cheapest pairing, when `delay` is added to each expected time. The weights are
// the usual ones, for a label that isn't optional.
pub fn best_saving(track: Track, usual: Weights, delay: Int) -> i128 {
  proved require track.is_sorted()
  claim result == grid_of(track, usual, delay).best_of_all()

  var expected = Side { line: Timeline { marks: track.expected, delay, wins_ties: true } }
  var observed = Side { line: Timeline { marks: track.observed, delay: 0, wins_ties: false } }
  sweep(edit expected, edit observed, usual.for_label(track.is_optional))
}

// The cheapest pairing itself, with its last step first.
pub fn best_steps(track: Track, usual: Weights, delay: Int) -> List<Step> {
  proved require track.is_sorted()
  claim is_best_walk(result, grid_of(track, usual, delay), 0, 0)

  weights = usual.for_label(track.is_optional)
  var expected = Side { line: Timeline { marks: track.expected, delay, wins_ties: true } }
  var observed = Side { line: Timeline { marks: track.observed, delay: 0, wins_ties: false } }
  expected.has_gained = List.filled(track.expected.size, false)
  observed.has_gained = List.filled(track.observed.size, false)
  _ = sweep(edit expected, edit observed, weights)

  var steps = List<Step>()
  while expected.next + observed.next > 0 {
    // The steps so far can finish a cheapest pairing of the events that are left.
    invariant expected.can_retreat(observed, weights) and observed.can_retreat(expected, weights)
    invariant is_best_walk(steps, grid_of(track, usual, delay), expected.next, observed.next)
    decreases expected.next + observed.next

    proof sides_agree(expected.line, observed.line, weights)
    if expected.went_last(observed) {
      steps.push(
        if expected.retreat(edit observed, proof_only(weights)) { :pair } else { :missing }
      )
    } else {
      steps.push(if observed.retreat(edit expected, proof_only(weights)) { :pair } else { :extra })
    }
  }

  steps
}

// Whether the steps, taken from the last in the list, lead from cell (i, j) to the table's end,
// lose nothing on the way, and only make pairs that save something.
pub spec fn is_best_walk(steps: [Step], cells: Grid, i: Int, j: Int) -> Bool {
  claim if result { 0 <= i <= cells.rows.size and 0 <= j <= cells.columns.size }

  if i < 0 or j < 0 { return false }
  step = steps.last() else return i == cells.rows.size and j == cells.columns.size
  rest = steps[..steps.size - 1]
  match step {
    :missing => is_best_walk(rest, cells, i + 1, j) and cells.best(i + 1, j) == cells.best(i, j)
    :extra => is_best_walk(rest, cells, i, j + 1) and cells.best(i, j + 1) == cells.best(i, j)
    :pair => {
      is_best_walk(rest, cells, i + 1, j + 1)
        and cells.pair_saving(i, j) > 0
        and cells.best(i + 1, j + 1) == cells.best(i, j) + cells.pair_saving(i, j)
    }
  }
}

// Passes all the events, and returns the saving.
inline fn sweep(edit expected: Side, edit observed: Side, weights: Weights) -> i128 {
  proved require expected.line.wins_ties, expected.line.faces(observed.line)
  proved require expected.is_at_start(), observed.is_at_start()
  claim expected.is_same_side(old expected) and observed.is_same_side(old observed)
  claim expected.remaining() == 0 and observed.remaining() == 0
  claim expected.is_in_step(observed, weights) and result == expected.saved(observed, weights)

  proof start_is_in_step(expected, observed, weights)
  var saving = i128(0)
  while expected.remaining() + observed.remaining() > 0 {
    // The saving is the textbook's, for the events that have been passed.
    invariant expected.is_in_step(observed, weights) and saving == expected.saved(observed, weights)
    decreases expected.remaining() + observed.remaining()

    proof sides_agree(expected.line, observed.line, weights)
    saving += if expected.next_time() <= observed.next_time() {
      expected.advance(edit observed, weights)
    } else {
      observed.advance(edit expected, weights)
    }
  }

  saving
}

// Passes one or more of this side's events, and returns what they add to the saving.
inline fn Side.advance(edit self, edit other: Side, weights: Weights) -> i128 {
  proved require @is_in_step(other, weights), @goes_next(other)
  claim @is_in_step(other, weights) and @next > old @next
  claim result == @saved(other, weights) - (old self).saved(old other, weights)
  claim @is_same_side(old self) and other.is_same_side(old other) and other.next == old other.next

  if other.offers.is_empty() { @skip_surplus(other, proof_only(weights)) }
  if @remaining() == 0 { return 0 }
  @pass_event(edit other, weights)
}

// Lets this side's next event take an offer and leave its own, and returns what it gains.
inline fn Side.pass_event(edit self, edit other: Side, weights: Weights) -> i128 {
  proved require @is_in_step(other, weights), @goes_next(other)
  claim @is_in_step(other, weights) and @next > old @next
  claim result == @saved(other, weights) - (old self).saved(old other, weights)
  claim @is_same_side(old self) and other.is_same_side(old other) and other.next == old other.next

  proof sides_agree(@line, other.line, weights)
  proof taking_an_offer(other.line, @line, weights, other.offers, other.next, @next)
  time = @next_time()
  var gain = i128(0)
  if other.offers.pop() is some(best) {
    gain = weights.saving_after(best.worth, time - best.time)
    if gain == 0 {
      other.offers.clear()  // The older offers are worth no more than that one was.
    } else if not @has_gained.is_empty() {
      @has_gained[@next] = true
    }
  }

  offer = Offer { time, worth: weights.full_saving - gain }
  proof leaving_an_offer(@line, other.line, weights, @offers, @next, other.next, offer)
  @offers.push(offer)
  @next += 1
  gain
}

// If the other side has k events left, they can only pair with the last k that come before them, or
// with later ones. Skipping the rest lets a short pattern be tried quickly in a long recording.
inline fn Side.skip_surplus(edit self, other: Side, weights: ProofOnly<Weights>) {
  proved require @is_in_step(other, weights), @goes_next(other), other.offers.is_empty()
  claim @is_in_step(other, weights) and @saved(other, weights) == (old self).saved(other, weights)
  claim @is_same_side(old self) and @next >= old @next
  claim @remaining() == 0 or @goes_next(other)

  wanted = other.remaining()
  until = @last_time_before(other)
  if @time_at(@next + wanted) > until { return }
  @next += 1 + @line.marks[@next + wanted + 1..].partition_point(
    mark => i128(mark.time) + @line.delay <= until
  )

  // The offers that were skipped would have lain too deep to be taken.
  prove @line.precedes(@next - 1 + wanted, other.line, other.next)
  proof skipping(@line, other.line, weights, old @next, @next, other.next)
}

// Steps back over this side's event, which was the last to be passed. If that's paired, it steps
// back over the other side's too, and returns true.
fn Side.retreat(edit self, edit other: Side, weights: ProofOnly<Weights>) -> Bool {
  spec cells = (old @line).grid(old other.line, weights)
  proved require @can_retreat(other, weights), other.can_retreat(self, weights)
  proved require @next > 0, other.line.precedes(other.next - 1, @line, @next - 1)
  claim @can_retreat(other, weights) and other.can_retreat(self, weights)
  claim @is_same_side(old self) and other.is_same_side(old other)
  claim @next == old @next - 1 and other.next == old other.next - Int(result)
  claim if result { cells.pair_saving(@next, other.next) > 0 }
  claim (old self).saved(old other, weights) - @saved(other, weights)
    == if result { cells.pair_saving(@next, other.next) } else { 0 }

  proof stepping_back(@line, other.line, weights, @next - 1, other.next)
  @next -= 1

  // If a later event's partner comes before this one, this one is paired too, or it would have been
  // the better choice for that partner.
  is_paired = @has_gained[@next] or @next_time() > @last_time_before(other)
  if is_paired { other.next -= 1 }
  is_paired
}

// Whether the latest of the events that have been passed is on this side.
fn Side.went_last(self, other: Side) -> Bool {
  @next > 0
    and (other.next == 0
      or @time_at(@next - 1) - Int(@line.wins_ties) >= other.time_at(other.next - 1))
}

// The latest time at which an event of this side comes before the other side's next one.
fn Side.last_time_before(self, other: Side) -> i128 { other.next_time() - Int(not @line.wins_ties) }

fn Side.remaining(self) -> Int { @line.marks.size - @next }
fn Side.next_time(self) -> i128 { @time_at(@next) }

// Past the last event, this is later than any event can be.
fn Side.time_at(self, at: Int) -> i128 {
  if at < @line.marks.size { i128(@line.marks[at].time) + @line.delay } else { i128.max_value() }
}
