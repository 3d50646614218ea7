import system { FakeLog, FakeStdout }

test "the demo expands three lines, and explains three mistakes" {
  var stdout = FakeStdout.new()
  code = with Console = edit stdout, Log = FakeLog.new() { main() }
  expect code == 0
  expect stdout.out.utf8_lossy().lines() == [
    "error: sample.txt:4:36: `$item` is captured inside 1 repetition, but used inside only 0",
    "set (sizes, small, 1); set (sizes, large, (2 * 5))",
    "a + b + c",
    "[(1, x), (2, y)]",
    "error: sample.txt:3:46: `$left` has 3 items and `$right` has 2 items, "
      + "but they're repeated together",
    "error: sample.txt:9:31: expected `=`, but found `:`",
  ]
}
