// Makes no call at all. README.md says that a parameter that's a board is then enough.
import games/hextable { Board, Cell }

pub fn name_calls(board: Board, cell: Cell) {
  claim board.is_occupied(cell) == (board.height(cell) > 0)
  claim if board.slides(cell, steps: 1).has(cell) { not board.is_pinned(cell) }
}

fn main() {
  Console.print("no board")  // no board
}
