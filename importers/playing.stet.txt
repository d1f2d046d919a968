// Plays, counts and undoes each kind of move, under claims that rest on the package's.
// together.stet.txt claims that these calls end, which would double the time of this release.
import games/hextable { Board, Cell, Move }

fn count_after(edit board: Board, move: Move) -> Int {
  claim if succeeds { board.line == old board.line }

  board.play(move, keeps_turn: true)
  count = board.occurrences()
  _ = board.undo()
  count
}

fn main() {
  (origin, east, far) = (Cell { q: 0, r: 0 }, Cell { q: 1, r: 0 }, Cell { q: 1000, r: -1000 })
  var board = Board(setup: [(1, origin), (2, east), (3, far)])
  for move in [Move.place(4, east), Move.move(far, east), Move.remove(far)] {
    _ = count_after(edit board, move)
  }

  Console.print("{count_after(edit board, :pass)} {board.move_count()}")  // 2 0
}
