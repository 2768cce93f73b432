import system { FakeLog, FakeStdout }

test "the tunnel opens the view, and the flood's losses are added up" {
  var stdout = FakeStdout.new()
  code = with Console = edit stdout, Log = FakeLog.new() { main() }
  expect code == 0
  expect stdout.out.utf8_lossy().lines() == [
    "The view is blocked by rock at [100, 10, 10].",
    "The view is clear.",
    "The flood covers 250000 cells of wheat.",
    "The flood covers 1000000 cells of barley.",
  ]
}
