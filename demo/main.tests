import system { FakeLog, FakeStdout }

// A breadth-first search in Python, over sorted tuples of stacks, also found 6,377 positions.
test "the row repeats as it marches, and the search finds every position" {
  var stdout = FakeStdout.new()
  code = with Console = edit stdout, Log = FakeLog.new() { main() }
  expect code == 0
  expect stdout.out.utf8_lossy().lines() == [
    "row at r = 0: fingerprint 09382dd67142b7f5, occurrence 1",
    "row at r = 1: fingerprint 09382dd67142b7f5, occurrence 2",
    "row at r = 2: fingerprint 09382dd67142b7f5, occurrence 3",
    "6377 different positions within 6 moves, in 7207 visits",
    "skipped 92 repetitions and 8593 transpositions",
  ]
}
