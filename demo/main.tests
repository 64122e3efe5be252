import system { FakeLog, FakeStdout }

test "the demo sees, shines and picks" {
  var stdout = FakeStdout.new()
  code = with Console = edit stdout, Log = FakeLog.new() { main() }
  expect code == 0
  expect stdout.out.utf8_lossy().lines() == [
    "diagonal: in sight",
    "staircase: blocked by [2, 1], 1/2 of the way",
    "all_touched: blocked by [2, 1], 1/2 of the way",
    "the fog's mean density is 2",
    "picked the high_y face of [899991, -1, -40] in 466 steps",
  ]
}
