// Makes every public call but those in together.stet.txt. Its claims have its release prove the
// package's claims too, and not just the preconditions.
import games/hextable { Board, Cell, Direction, Directions, Memo, Move }

data Score { depth: Int, value: Int }

// A board can be a constant too.
const empty_board = Board()

fn count_after(edit board: Board, move: Move) -> Int {
  claim terminates
  claim if succeeds { board.line == old board.line }

  board.play(move, keeps_turn: true)
  count = board.occurrences()
  _ = board.undo()
  count
}

fn is_lone_tile(board: Board, cell: Cell) -> Bool {
  claim never panics
  claim terminates

  board.is_occupied(cell)
    and board.height(cell) == 1
    and board.top(cell) == board.tile_at(cell, 0)
    and board.neighbors(cell).count() == 0
}

fn is_like_both(board: Board, other: Board) -> Bool {
  claim never panics
  claim if result { board.line[0].is_same_as(board.position()) }

  board.repeats(0) and board.has_same_position(other) and board.fingerprint() == other.fingerprint()
}

fn remember(edit memo: Memo<Score>, board: Board, score: Score) {
  claim terminates
  claim memo.value_for(board.position()) == score

  _ = memo.put(board, score)
}

fn main() {
  (origin, far) = (Cell { q: 0, r: 0 }, Cell { q: 1000, r: -1000 })
  east = origin.neighbor(Direction.west.turned(3)) else panic("no neighbor")
  Console.print("{origin.shifted(origin.offset_to(far)) == far}")              // true
  Console.print("{Directions.such_that(direction => direction.dq > 0).bits}")  // 33

  var board = Board(setup: [(1, origin), (2, east), (3, far)])
  Console.print("{board.players} {board.turn()} {board.pieces().size}")      // 2 0 3
  Console.print("{board.neighbors(origin).has(:east)}")                      // true
  Console.print("{is_lone_tile(board, origin)} {is_lone_tile(board, far)}")  // false true
  for move in [Move.place(4, east), Move.move(far, east), Move.remove(far)] {
    _ = count_after(edit board, move)
  }

  Console.print("{count_after(edit board, :pass)} {board.move_count()}")        // 2 0
  Console.print("{is_like_both(board, board)} {is_like_both(board, empty_board)}")  // true false

  var memo = Memo<Score>()
  remember(edit memo, board, Score { depth: 1, value: 7 })
  if edit memo.get(board) is some(score) { score.value += 1 }
  Console.print("{memo.get(board) == Score { depth: 1, value: 8 }} {memo.size()}")  // true 1
}
