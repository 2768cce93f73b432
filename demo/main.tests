import system { FakeLog, FakeStdout }

test "the tunnel opens the view, for the player too, until it floods, and losses are added up" {
  var stdout = FakeStdout.new()
  code = with Console = edit stdout, Log = FakeLog.new() { main() }
  expect code == 0
  expect stdout.out.utf8_lossy().lines() == [
    "The view is blocked by rock at [100, 10, 10].",
    "The world is saved in 1501 bytes.",
    "The view is clear.",
    "A patch of 808 bytes takes the tunnel to the player.",
    "The view is clear.",
    "The view is blocked by water at [130, 10, 10].",
    "The flood covers 250000 cells of wheat.",
    "The flood covers 1000000 cells of barley.",
  ]
}
