// Makes each call that looks at the grid or a cell, under claims that rest on the package's.
import games/hextable { Board, Cell, Direction, Directions }

fn is_lone_tile(board: Board, cell: Cell) -> Bool {
  claim never panics
  claim terminates

  board.is_occupied(cell)
    and board.height(cell) == 1
    and board.top(cell) == board.tile_at(cell, 0)
    and board.neighbors(cell).count() == 0
}

fn main() {
  (origin, far) = (Cell { q: 0, r: 0 }, Cell { q: 1000, r: -1000 })
  east = origin.neighbor(Direction.west.turned(3)) else panic("no neighbor")
  Console.print("{origin.shifted(origin.offset_to(far)) == far}")              // true
  Console.print("{Directions.such_that(direction => direction.dq > 0).bits}")  // 33

  board = Board(setup: [(1, origin), (2, east), (3, far)])
  Console.print("{board.players} {board.turn()} {board.pieces().size}")      // 2 0 3
  Console.print("{board.neighbors(origin).has(:east)}")                      // true
  Console.print("{is_lone_tile(board, origin)} {is_lone_tile(board, far)}")  // false true
}
