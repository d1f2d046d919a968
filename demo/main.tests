import system { FakeLog, FakeStdout }

// A breadth-first search in Python, over sorted tuples of stacks, also found 6,377 positions.
test "the row repeats as it marches, and the search finds every position" {
  var stdout = FakeStdout.new()
  code = with Console = edit stdout, Log = FakeLog.new() { main() }
  expect code == 0
  expect stdout.out.utf8_lossy().lines() == [
    "row at r = 0: fingerprint 09382dd67142b7f5, occurrence 1",
    "row at r = 1: fingerprint 09382dd67142b7f5, occurrence 2",
    "row at r = 2: fingerprint 09382dd67142b7f5, occurrence 3",
    "6377 different positions within 6 moves, in 7207 visits",
    "skipped 92 repetitions and 8593 transpositions",
  ]
}

fn searched_from(take board: Board, depth: Size) -> Memo<Int> {
  var depths = Memo<Int>(), totals = Totals {}
  search(edit board, depth, edit depths, edit totals)
  depths
}

test "a search from a position that has stood before finds what it did the first time" {
  var board = new_game()
  march(edit board, 0)
  expect searched_from(board, 2).size() == searched_from(new_game(), 2).size()
}
