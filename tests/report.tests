import cadence { Costs, Event, compare }
import ../core/model { taps }

const costs = Costs { shift: 1, unmatched: 50 }

test "a perfect match has only a summary" {
  expect "{compare(taps([3]), taps([3]), costs)}" == """
    distance 0 at delay 0
    1 on time, 0 early, 0 late, 0 missing, 0 extra
    drift: unknown
    """
}

test "a label can't add a line to the report" {
  report = "{compare([Event { label: "a\nb", time: 0 }], [], costs)}"
  expect report.lines().size == 5
}

test "a drift that rounds to nothing has no minus sign" {
  beat = List.filled_by(200, k => 1000 * k)
  played = beat.map(time => time + Int(time == 50_000))
  report = "{compare(taps(beat), taps(played), costs)}"
  expect report.lines()[2] == "drift: steady, 0.0 from first to last, jitter 0.1"
}
