// The empty cells that are adjacent to an occupied one.

import ./finder { Finder }
import ./hex { Cell, Direction, put_in_order }
import ./layout { Layout }

pub fn list(layout: Layout) -> List<Cell> {
  proved require layout.is_valid()

  finder = Finder.new(layout)
  var cells = List<Cell>()
  for piece in layout.pieces {
    if piece.level > 0 { continue }
    around = finder.neighbors(piece.cell)
    for direction in Direction.all {
      if not around.has(direction) { cells.push(piece.cell.neighbor(direction) else continue) }
    }
  }

  put_in_order(edit cells)
  cells
}
