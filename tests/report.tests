import cadence { Costs, Event, Millionths, compare }
import ../core/model { hits, taps }

const costs = Costs { shift: 1, unmatched: 50 }

test "a perfect match has only a summary" {
  expect "{compare(taps([3]), taps([3]), costs)}" == """
    distance 0 at delay 0
    1 on time, 0 early, 0 late, 0 missing, 0 extra
    drift: unknown
    """
}

test "a label can't add a line to the report" {
  report = "{compare([Event { label: "a\nb", time: 0 }], [], costs)}"
  expect report.lines().size == 5
}

test "a drift that rounds to nothing has no minus sign" {
  beat = List.filled_by(200, k => 1000 * k)
  played = beat.map(time => time + Int(time == 50_000))
  report = "{compare(taps(beat), taps(played), costs)}"
  expect report.lines()[2] == "drift: steady, 0.0 from first to last, jitter 0.1"
}

fn first_line(stretch: Millionths) -> Text {
  "{compare(taps([0]), taps([3000]), costs, :best, :fixed(stretch))}".lines()[0]
}

test first_line {
  1_100_000       => "distance 0 at delay 3000, stretch 1.1"
  1_000_000       => "distance 0 at delay 3000"
  2_000_000       => "distance 0 at delay 3000, stretch 2"
  10_000_000      => "distance 0 at delay 3000, stretch 10"
  999_995         => "distance 0 at delay 3000, stretch 0.999995"
  1               => "distance 0 at delay 3000, stretch 0.000001"
  Int.max_value() => "distance 0 at delay 3000, stretch 9223372036854.775807"
}

test "pairs are listed by their expected times, and their rows go by the observed ones" {
  expected = hits("kick", [0]) + hits("snare", [10])
  found = compare(expected, hits("kick", [30]) + hits("snare", [5]), costs)
  expect found.pairs.map(pair => pair.label) == ["kick", "snare"]
  expect "{found}" == """
    distance 35 at delay 0
    0 on time, 1 early, 1 late, 0 missing, 0 extra
    drift: unknown
           label  expected  observed  offset  cost
    early  snare        10         5      -5     5
    late   kick          0        30      30    30
    """
}

test "a missing event's row goes where it was due after the stretch" {
  found = compare(taps([0, 1000, 2000]), taps([0, 1200, 3010]), costs, stretch: :fixed(1_500_000))
  expect "{found}" == """
    distance 110 at delay 0, stretch 1.5
    1 on time, 0 early, 1 late, 1 missing, 1 extra
    drift: unknown
             label  expected  observed  offset  cost
    extra    tap                  1200            50
    missing  tap        1000                      50
    late     tap        2000      3010      10    10
    """
}

test "a missing event's row goes by the earliest expected event, whether or not that was paired" {
  cue = Event { label: "cue", time: 1000 }
  end = Event { label: "end", time: 3000 }
  heard_cue = Event { ..cue, time: each(1007, 0) }

  // The tap is due at 2507, between the two knocks.
  knocks = [2506, 2508].map(time => Event { label: "knock", time })
  observed = knocks + [heard_cue, Event { ..end, time: each(4007, -500) }]
  found = compare(taps([2000]) + [end, cue], observed, costs, :fixed(7), :fixed(1_500_000))
  rows = "{found}".lines().filter(row => row.contains("knock") or row.contains("tap"))
  expect rows.map(row => row.starts_with("missing")) == [false, true, false]
}
