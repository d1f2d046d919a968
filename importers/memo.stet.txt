// This is the only tool whose memos follow a game through moves and an undo. So it alone catches a
// release that fails, or answers wrongly, when a memo's proofs and a move's are in one program. One
// memo has the type that the package proves, and the other has a type of the program's own.
import games/hextable { Board, Cell, Memo }

data Score { depth: Int, value: Int }

fn main() {
  var board = Board(setup: [(1, Cell { q: 0, r: 0 }), (2, Cell { q: 1, r: 0 })])
  var numbers = Memo<Int>(), scores = Memo<Score>()
  _ = numbers.put(board, 7)
  _ = scores.put(board, Score { depth: 1, value: 7 })

  board.play(:move(Cell { q: 0, r: 0 }, Cell { q: 2, r: 0 }))
  board.play(:move(Cell { q: 1, r: 0 }, Cell { q: 3, r: 0 }))
  score = scores.get(board) else panic("no score")
  Console.print("{numbers.get(board) else panic("no number")}")  // 7
  Console.print("depth {score.depth}, value {score.value}")      // depth 1, value 7
  Console.print("{numbers.size()} {scores.size()}")              // 1 1

  _ = board.undo()
  Console.print("{numbers.get(board) is none} {scores.get(board) is none}")  // true true
}
