// The empty cells that are adjacent to an occupied one.

import ./chains
import ./hex { Cell, Direction, are_adjacent, is_in_order, put_in_order }
import ./layout { Layout, has_stacks }
import ./stacks

pub spec fn is_on_rim(occupied: [Cell], cell: Cell) -> Bool {
  not occupied.has(cell) and any other in occupied { are_adjacent(other, cell) }
}

pub fn list(layout: Layout) -> List<Cell> {
  proved require layout.is_valid()
  claim never panics
  claim terminates
  claim is_in_order(result)
    and every cell: Cell { result.has(cell) == is_on_rim(layout.cells(), cell) }

  // No piece is in the air, so looking around the bottom ones is enough.
  proof has_stacks(layout)
  var cells = List<Cell>()
  for done, piece in layout.pieces {
    invariant cells.size <= 6 * done
    invariant every cell in cells { is_on_rim(layout.cells(), cell) }
    invariant every earlier in layout.pieces[..done] {
      earlier.level > 0 or every direction in Direction.all {
        lists_side(cells, layout.cells(), earlier.cell, direction)
      }
    }

    if piece.level > 0 { continue }
    around = layout.neighbors(piece.cell)
    proof chains.shows_the_sides(layout.pieces, piece.cell, around)
    spec before = cells
    for side, direction in Direction.all {
      invariant cells.size <= before.size + side and every cell in before { cells.has(cell) }

      // Only cells of the rim are added.
      invariant every cell in cells { is_on_rim(layout.cells(), cell) }
      invariant every tried in Direction.all[..side] {
        lists_side(cells, layout.cells(), piece.cell, tried)
      }

      if not around.has(direction) { cells.push(piece.cell.neighbor(direction) else continue) }
    }
  }

  prove every piece in layout.pieces { stacks.is_filled(layout.pieces, none, piece.cell, 0) } by {
    stacks.has_every_level(layout.pieces, none, piece.cell, piece.level, 0)
  }

  put_in_order(edit cells)
  cells
}

spec fn lists_side(cells: [Cell], occupied: [Cell], cell: Cell, direction: Direction) -> Bool {
  if cell.neighbor(direction) is some(next) { occupied.has(next) or cells.has(next) } else { true }
}
