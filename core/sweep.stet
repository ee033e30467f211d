// Finds the cheapest way to pair a track's events at one delay, in linear time.
//
// It works in savings: how much less a pairing costs than leaving every event unmatched. The
// textbook fills a table with a cell for each two events. This sweeps over the events of both sides
// once, in order of time, and always holds the best pairing of those that it has passed.
//
// Each event leaves an offer to the other side, which is what a later event there would save by
// taking it. An unpaired event offers the full saving. One that took an offer and gained g offers
// the full saving less g, since pairing with the newcomer means giving that gain up. All offers
// lose worth at the same rate as time passes, and a side's latest is its best, so they form a
// stack. (Seen as a min-cost flow along the time line, they're the slopes of a convex function.)

import ./costs { Costs }
import ./tracks { Mark, Track }

// Says which of a track's marks are paired. The first paired mark of one side goes with the first
// of the other, and so on, since crossing two pairs never makes them cheaper.
pub data Choice { expected: List<Bool>, observed: List<Bool> }

// Taking an offer passes partners along a chain of pairs. The event at the chain's far end is the
// root, which gains a partner if it had none, and otherwise loses its own.
type Offer { time: i128, worth: Int, root: Int }

// Events are numbered through both sides, and this one's start at `first_id`.
type Side { marks: [Mark], delay: Int, first_id: Size, next: Size = 0, offers: List<Offer> = [] }

// The saving of the cheapest pairing, when `delay` is added to each expected time.
pub fn best_saving(track: Track, costs: Costs, delay: Int) -> Int {
  sweep(track, costs, delay, _ => {})
}

// The cheapest pairing itself.
pub fn best_choice(track: Track, costs: Costs, delay: Int) -> Choice {
  claim result.expected.size == track.expected.size and result.observed.size == track.observed.size

  var is_paired = List.filled(track.expected.size + track.observed.size, false)
  _ = sweep(track, costs, delay, id => { is_paired[id] = not is_paired[id] })
  observed = is_paired.split_off(track.expected.size)
  Choice { expected: is_paired, observed }
}

// Calls `toggle` whenever an event turns from unmatched to paired or back, and returns the saving.
fn sweep(track: Track, costs: Costs, delay: Int, toggle: fn(Int)) -> Int {
  var expected = Side { marks: track.expected, delay, first_id: 0 }
  var observed = Side { marks: track.observed, delay: 0, first_id: track.expected.size }
  var saving = 0
  while expected.remaining() + observed.remaining() > 0 {
    decreases expected.remaining() + observed.remaining()

    saving += if expected.next_time() <= observed.next_time() {
      expected.advance(edit observed, costs, toggle)
    } else {
      observed.advance(edit expected, costs, toggle)
    }
  }

  saving
}

// Passes this side's next event, and returns what it adds to the saving.
inline fn Side.advance(edit self, edit other: Side, costs: Costs, toggle: fn(Int)) -> Int {
  if other.offers.is_empty() { @skip_surplus(other) }
  if @remaining() == 0 { return 0 }

  time = @next_time()
  id = @first_id + @next
  var gain = 0, root = id
  if other.offers.pop() is some(offer) {
    gain = costs.saving_after(offer.worth, time - offer.time)
    if gain > 0 {
      root = offer.root
      toggle(id)
      toggle(root)
    } else {
      other.offers.clear()  // The older offers are worth no more than that one was.
    }
  }

  @offers.push(Offer { time, worth: costs.full_saving() - gain, root })
  @next += 1
  gain
}

// If the other side has k events left, they can only pair with the last k that come before them, or
// with later ones. Skipping the rest lets a short pattern be tried quickly in a long recording.
inline fn Side.skip_surplus(edit self, other: Side) {
  wanted = other.remaining()
  until = other.next_time()
  if @time_at(@next + wanted) > until { return }
  @next += 1
    + @marks[@next + wanted + 1..].partition_point(mark => i128(mark.time) + @delay <= until)
}

fn Side.remaining(self) -> Int { @marks.size - @next }
fn Side.next_time(self) -> i128 { @time_at(@next) }

// Past the last event, this is later than any event can be.
fn Side.time_at(self, at: Int) -> i128 {
  if at < @marks.size { i128(@marks[at].time) + @delay } else { i128.max_value() }
}
