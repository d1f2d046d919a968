// Compares positions and keeps one in a memo, under claims that rest on the package's.
import games/hextable { Board, Cell, Memo }

data Score { depth: Int, value: Int }

// A board can be a constant too.
const empty_board = Board()

fn is_like_both(board: Board, other: Board) -> Bool {
  claim never panics
  claim if result { board.line[0].is_same_as(board.position()) }

  board.repeats(0) and board.has_same_position(other) and board.fingerprint() == other.fingerprint()
}

fn remember(edit memo: Memo<Score>, board: Board, score: Score) {
  claim terminates
  claim memo.value_for(board.position()) == score

  _ = memo.put(board, score)
}

fn main() {
  board = Board(setup: [(1, Cell { q: 0, r: 0 }), (3, Cell { q: 1000, r: -1000 })])
  Console.print("{is_like_both(board, board)} {is_like_both(board, empty_board)}")  // true false

  var memo = Memo<Score>()
  remember(edit memo, board, Score { depth: 1, value: 7 })
  if edit memo.get(board) is some(score) { score.value += 1 }
  Console.print("{memo.get(board) == Score { depth: 1, value: 8 }} {memo.size()}")  // true 1
}
