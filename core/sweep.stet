// Finds the cheapest way to pair a track's events at one delay, in linear time.
//
// It works in savings: how much less a pairing costs than leaving every event unmatched. The
// textbook fills a table with a cell for each two events. This sweeps over the events of both sides
// once, in order of time, and always holds the best pairing of those that it has passed.
//
// Each event leaves an offer to the other side, which is what a later event there would save by
// taking it. An unpaired event offers the full saving. One that took an offer and gained g offers
// the full saving less g, since pairing with the newcomer means giving that gain up. All offers
// lose worth at the same rate as time passes, and a side's latest is its best, so they form a
// stack. (Seen as a min-cost flow along the time line, they're the slopes of a convex function.)

import ./costs { Costs }
import ./tracks { Mark, Track }

// A pairing is a walk along both sides of a track. Each step passes an expected event, an observed
// one, or one of each as a pair, since crossing two pairs never makes them cheaper.
pub type Step = missing | extra | pair

type Offer { time: i128, worth: Int }

type Side {
  marks: [Mark],
  delay: Int,
  wins_ties: Bool,  // Whether its events are passed before the other side's at the same time.
  next: Size = 0,
  offers: List<Offer> = [],
  has_gained: List<Bool> = [],  // Which events took an offer. If it's empty, that isn't recorded.
}

// The saving of the cheapest pairing, when `delay` is added to each expected time.
pub fn best_saving(track: Track, costs: Costs, delay: Int) -> Int {
  var expected = Side { marks: track.expected, delay, wins_ties: true }
  var observed = Side { marks: track.observed, delay: 0, wins_ties: false }
  sweep(edit expected, edit observed, costs)
}

// The cheapest pairing itself, with its last step first.
pub fn best_steps(track: Track, costs: Costs, delay: Int) -> List<Step> {
  var expected = Side { marks: track.expected, delay, wins_ties: true }
  var observed = Side { marks: track.observed, delay: 0, wins_ties: false }
  expected.has_gained = List.filled(track.expected.size, false)
  observed.has_gained = List.filled(track.observed.size, false)
  _ = sweep(edit expected, edit observed, costs)

  var steps = List<Step>()
  while expected.next + observed.next > 0 {
    decreases expected.next + observed.next

    if expected.went_last(observed) {
      steps.push(if expected.retreat(edit observed) { :pair } else { :missing })
    } else {
      steps.push(if observed.retreat(edit expected) { :pair } else { :extra })
    }
  }

  steps
}

// Passes all the events, and returns the saving.
inline fn sweep(edit expected: Side, edit observed: Side, costs: Costs) -> Int {
  var saving = 0
  while expected.remaining() + observed.remaining() > 0 {
    decreases expected.remaining() + observed.remaining()

    saving += if expected.next_time() <= observed.next_time() {
      expected.advance(edit observed, costs)
    } else {
      observed.advance(edit expected, costs)
    }
  }

  saving
}

// Passes one or more of this side's events, and returns what they add to the saving.
inline fn Side.advance(edit self, edit other: Side, costs: Costs) -> Int {
  if other.offers.is_empty() { @skip_surplus(other) }
  if @remaining() == 0 { return 0 }
  @pass_event(edit other, costs)
}

// Lets this side's next event take an offer and leave its own, and returns what it gains.
inline fn Side.pass_event(edit self, edit other: Side, costs: Costs) -> Int {
  time = @next_time()
  var gain = 0
  if other.offers.pop() is some(offer) {
    gain = costs.saving_after(offer.worth, time - offer.time)
    if gain == 0 {
      other.offers.clear()  // The older offers are worth no more than that one was.
    } else if not @has_gained.is_empty() {
      @has_gained[@next] = true
    }
  }

  @offers.push(Offer { time, worth: costs.full_saving() - gain })
  @next += 1
  gain
}

// If the other side has k events left, they can only pair with the last k that come before them, or
// with later ones. Skipping the rest lets a short pattern be tried quickly in a long recording.
inline fn Side.skip_surplus(edit self, other: Side) {
  wanted = other.remaining()
  until = @last_time_before(other)
  if @time_at(@next + wanted) > until { return }
  @next += 1
    + @marks[@next + wanted + 1..].partition_point(mark => i128(mark.time) + @delay <= until)
}

// Steps back over this side's event, which was the last to be passed. If that's paired, it steps
// back over the other side's too, and returns true.
fn Side.retreat(edit self, edit other: Side) -> Bool {
  @next -= 1

  // If a later event's partner comes before this one, this one is paired too, or it would have been
  // the better choice for that partner.
  is_paired = @has_gained[@next] or @next_time() > @last_time_before(other)
  if is_paired { other.next -= 1 }
  is_paired
}

// Whether the latest of the events that have been passed is on this side.
fn Side.went_last(self, other: Side) -> Bool {
  @next > 0
    and (other.next == 0 or @time_at(@next - 1) - Int(@wins_ties) >= other.time_at(other.next - 1))
}

// The latest time at which an event of this side comes before the other side's next one.
fn Side.last_time_before(self, other: Side) -> i128 { other.next_time() - Int(not @wins_ties) }

fn Side.remaining(self) -> Int { @marks.size - @next }
fn Side.next_time(self) -> i128 { @time_at(@next) }

// Past the last event, this is later than any event can be.
fn Side.time_at(self, at: Int) -> i128 {
  if at < @marks.size { i128(@marks[at].time) + @delay } else { i128.max_value() }
}
