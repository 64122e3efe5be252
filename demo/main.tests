import system { FakeLog, FakeStdout }

test "the demo sees, shines and picks" {
  var stdout = FakeStdout.new()
  code = with Console = edit stdout, Log = FakeLog.new() { main() }
  expect code == 0
  expect stdout.out.utf8_lossy().lines() == [
    "diagonal: in sight",
    "staircase: blocked by [2, 1], 1/2 of the way",
    "all_touched: blocked by [2, 1], 1/2 of the way",
    "1/6 of the beam is in [4, 0]",
    "1/12 of the beam is in [5, 0]",
    "1/4 of the beam is in [5, 1]",
    "1/4 of the beam is in [6, 1]",
    "1/12 of the beam is in [6, 2]",
    "1/6 of the beam is in [7, 2]",
    "the fog's mean density is 3",
    "picked the high_y face of [899991, -1, -40] in 466 steps",
  ]
}
