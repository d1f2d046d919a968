// Makes every call for tiles that keep together. Its claims have its release prove the package's
// claims too, and not just the preconditions. The programs looking, playing and comparing do that
// for the other calls.
import games/hextable { Board, Cell, Move, Reason, Refusal }

fn is_listed_as_pinned(board: Board, cell: Cell) -> Bool {
  claim never panics
  claim result == board.is_pinned(cell)

  board.pins().has(cell)
}

fn is_on_rim(board: Board, cell: Cell) -> Bool {
  claim never panics
  claim if result { not board.is_occupied(cell) }

  board.rim().has(cell)
}

fn can_go(board: Board, from: Cell, to: Cell) -> Bool {
  claim terminates
  claim if result { not board.is_pinned(from) }

  board.slides(from).has(to) and board.slides(from, steps: 3).has(to)
}

fn can_climb(board: Board, from: Cell, to: Cell) -> Bool {
  claim terminates
  claim if result { board.is_occupied(from) and not board.is_pinned(from) }

  board.slides(from, climbs: true).has(to) and board.slides(from, steps: 1, climbs: true).has(to)
}

fn refusal_of(edit board: Board, move: Move) -> Refusal? {
  claim terminates
  claim board.line == old board.line and board.group_count() == (old board).group_count()

  board.play_strict(move, keeps_turn: true) catch refusal { return refusal }
  _ = board.undo()
  none
}

fn main() {
  (west, middle, far) = (Cell { q: 0, r: 0 }, Cell { q: 1, r: 0 }, Cell { q: 1000, r: -1000 })
  var board = Board(setup: [(1, west), (2, middle), (3, Cell { q: 2, r: 0 })])
  Console.print("{board.group_count()} {is_listed_as_pinned(board, middle)}")  // 1 true
  Console.print("{is_on_rim(board, far)} {board.rim().size}")  // false 10
  Console.print("{can_go(board, west, Cell { q: 2, r: 1 })}")  // true
  Console.print("{can_climb(board, west, middle)} {can_climb(board, middle, west)}")  // true false
  moves = [Move.remove(far), Move.remove(middle), Move.place(4, far), Move.move(west, middle)]
  reasons = moves.map(move => refusal_of(edit board, move)?.reason)
  Console.print("{reasons == [Reason.empty, Reason.pinned, Reason.apart, none]}")  // true

  board.play(:place(4, far))
  Console.print("{board.group_count()} {board.pins().size} {board.slides(west).size}")  // 2 1 7
}
