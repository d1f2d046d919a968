import random
import system { FakeLog, FakeStdout }

// A breadth-first search in Python, over sorted tuples of stacks, also found 6,377 positions.
test "the row repeats as it marches, and the search finds every position" {
  var stdout = FakeStdout.new()
  code = with Console = edit stdout, Log = FakeLog.new() { main() }
  expect code == 0
  expect stdout.out.utf8_lossy().lines() == [
    "row at r = 0: fingerprint 09382dd67142b7f5, occurrence 1",
    "row at r = 1: fingerprint 09382dd67142b7f5, occurrence 2",
    "row at r = 2: fingerprint 09382dd67142b7f5, occurrence 3",
    "6377 different positions within 6 moves, in 7207 visits",
    "skipped 92 repetitions and 8593 transpositions",
  ]
}

fn searched_from(take board: Board, depth: Size) -> Memo<Int> {
  var depths = Memo<Int>(), totals = Totals {}
  search(edit board, depth, edit depths, edit totals)
  depths
}

test "a search from a position that has stood before finds what it did the first time" {
  var board = new_game()
  march(edit board, 0)
  expect searched_from(board, 2).size() == searched_from(new_game(), 2).size()
}

test "a search from any point of a game finds just the positions within reach" (seed: u32) {
  var rng = random.new(seed), board = new_game()
  for _ in 0..rng.below(12) { board.play(rng.choice(legal_moves(board)) else :pass) }

  // This tries every sequence of moves, and skips nothing.
  depth = Size(rng.below(4))
  var reached = Memo<Bool>(), boards = [board].list()
  found = searched_from(board, depth)
  for moves_left in reverse 0..=depth {
    var next = List<Board>()
    for parent in boards {
      expect found.get(parent) is not none
      _ = reached.put(parent, true)
      if moves_left == 0 { continue }
      for move in legal_moves(parent) {
        var child = copy parent
        child.play(move)
        next.push(child)
      }
    }

    boards = next
  }

  expect found.size() == reached.size()
}
