// Finds occupied cells for a search. It holds a layout that's known to be valid, and gives its
// answers in the terms that a search's claims use.

import ./hex { Cell, Direction, Directions }
import ./layout { Layout, has_stacks }
import ./spots { Index }
import ./stacks { cells_of, top_in }

pub type Finder { pub readonly layout: read Layout }
  claim @layout.is_valid()

// The occupied cells, for claims.
pub spec fn Finder.cells(self) -> [Cell] { cells_of(@layout.pieces) }

pub fn Finder.new(layout: Layout) -> Finder {
  proved require layout.is_valid()
  claim never panics
  claim terminates
  claim result.layout.pieces == layout.pieces

  Finder { layout }
}

// Returns where a cell's top piece is in the layout, which gives each occupied cell its own number.
pub inline fn Finder.top_index(self, cell: Cell) -> Index? {
  claim never panics
  claim terminates
  claim result == top_in(@layout.pieces, cell) and (result is not none) == @cells().has(cell)

  top = @layout.top_index(cell)

  // No two pieces are in one place, so a cell has only one top.
  proof has_stacks(@layout)

  // Without this step, the proof takes a long search.
  proof stacks.has_one_top(@layout.pieces, cell, top)
  top
}

pub inline fn Finder.top_beside(self, cell: Cell, direction: Direction) -> Index? {
  @top_index(try cell.neighbor(direction))
}

pub inline fn Finder.neighbors(self, cell: Cell) -> Directions {
  claim never panics
  claim terminates
  claim every direction: Direction {
    result.has(direction) == (cell.neighbor(direction) is some(next) and @cells().has(next))
  }

  // A cell beyond the range of the coordinates has no piece.
  prove every direction: Direction {
    stacks.has_neighbor(@layout.pieces, cell, direction)
      == (cell.neighbor(direction) is some(next) and @cells().has(next))
  }

  @layout.neighbors(cell)
}
