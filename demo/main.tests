import system { FakeLog, FakeStdout }

test "the drummer was playing rock, and dragging" {
  var stdout = FakeStdout.new()
  code = with Console = edit stdout, Log = FakeLog.new() { main() }
  expect code == 0
  expect stdout.out.utf8_lossy().trim_end() == """
    rock: 203
    tresillo: 516
    waltz: 609

    distance 203 at delay 7200
    2 on time, 4 early, 3 late, 1 missing, 1 extra
    drift: falling behind, 35.9 from first to last, jitter 1.7
             label  expected  observed  offset  cost
    early    kick          0      7184     -16    16
    early    snare       500      7690     -10    10
    early    kick       1000      8191      -9     9
    early    kick       1250      8446      -4     4
    late     snare      2500      9709       9     9
    extra    snare                9840            60
    late     kick       3000     10215      15    15
    missing  kick       3250                      60
    late     snare      3500     10720      20    20
    """
}
