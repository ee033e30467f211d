// Answers that follow the rules and can still mislead. README.md warns of each.
import cadence { Costs, Event, Sequence, Stretch, compare, rank }
import ../core/model { hits, taps }

const costs = Costs { shift: 1, unmatched: 50 }
const dear = Costs { shift: 1, unmatched: 5000 }

fn beat(size: Int, gap: Int, start: Int = 0) -> List<Event> {
  taps(List.filled_by(size, k => start + gap * k))
}

test "a missed tap and a stray one make a trend, if shifts are free or dropping is dear" {
  expected = beat(16, 500)
  played = expected.filter(event => event.time != 4000) + taps([7750])
  usual = compare(expected, played, costs)
  expect usual.distance == 100 and usual.drift()?.trend == :steady

  (prices, distance) = each((dear, 3750), (Costs { ..costs, shift: 0 }, 0))
  found = compare(expected, played, prices)
  expect found.distance == distance and found.missing.is_empty() and found.extra.is_empty()
  expect "{found}".lines()[2] == "drift: falling behind, 623.2 from first to last, jitter 147.2"
}

test "a clock that slips by whole cycles is called steady, and a search finds its stretch" {
  (cycles, slow) = (beat(3600, 1000), beat(3600, 1010))
  found = compare(cycles, slow, costs)
  expect found.distance == 324_450 and found.drift()?.trend == :steady
  expect compare(cycles, slow, dear).drift()?.trend == :steady

  searched = compare(cycles, slow, costs, stretch: :best_between(980_000, 1_020_000, 10_000))
  expect searched.distance == 0 and searched.stretch == 1_010_000
}

test "a constant lag passes for a change of tempo, unless the delay is searched for too" {
  (expected, late) = (beat(16, 500), beat(16, 500, 20))
  tempos = Stretch.best_between(800_000, 1_250_000, 1000)
  fixed = compare(expected, late, costs, stretch: tempos)
  expect fixed.distance == 140 and fixed.stretch == 1_004_000
  expect fixed.drift()?.trend == :running_ahead and fixed.drift()?.total == -30.0

  searched = compare(expected, late, costs, :best, tempos)
  expect (searched.distance, searched.stretch, searched.delay) == (0, 1_000_000, 20)
  expect searched.drift()?.trend == :steady
}

test "a stored sequence that's full of optional events can beat the right one" {
  backbeat = hits("kick", [0]) + hits("snare", [500])
  stored = [
    Sequence { name: "bar", events: backbeat + hits("ghost", [250, 750]) },
    Sequence { name: "busy", events: backbeat + hits("ghost", List.filled_by(16, k => 65 * k)) },
  ]

  ranking = rank(stored, backbeat + hits("ghost", [262]), costs, optional: ["ghost"])
  expect ranking.map(entry => (entry.name, entry.comparison.distance)) == [("busy", 2), ("bar", 12)]
}
