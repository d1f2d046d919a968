// Its claim names `pins`, which it never calls.
import games/hextable { Board, Cell }

fn is_stuck(board: Board, cell: Cell) -> Bool {
  claim result == board.pins().has(cell)

  board.is_pinned(cell)
}

fn main() {
  Console.print("{is_stuck(Board(), Cell { q: 0, r: 0 })}")  // false
  row = Board(setup: List.filled_by(3, q => (u32(1), Cell { q: i32(q), r: 0 })))
  Console.print("{is_stuck(row, Cell { q: 1, r: 0 })}")  // true
}
