import system { FakeStdout }

test "the demo shows a crawler, a shuttle and two kinds of jam" {
  var stdout = FakeStdout.new()
  code = with Console = edit stdout { main() }
  expect code == 0
  text = stdout.out.utf8_lossy()
  expect text.contains("(0, 0, 0) crawls by (1, 0, 0) every 2 ticks")
  expect text.contains("(10, 0, 0) cycles in place every 2 ticks")
  expect text.contains("(16, 0, 0) jams: an equal push needs (18, 0, 0)")
  expect text.contains("(5, 0, 0) jams: the anchor at (7, 0, 0) holds its load")
}
