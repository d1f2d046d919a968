// For games whose tiles have to stay in one piece, and move by sliding around its edge.
//
// Each answer is worked out from the tiles when it's asked for, so a game that never asks pays
// nothing, and there's nothing for an undo to restore.

part of hextable

// Two occupied cells are in one group if a chain of adjacent occupied cells joins them.
pub fn Board.group_count(self) -> Int { groups.count(@game.layout) }

// A cell is pinned if taking away its top tile would leave more groups than there are now. So an
// empty cell, or a stack of two or more, never is.
pub fn Board.is_pinned(self, cell: Cell) -> Bool { groups.is_pinned(@game.layout, cell) }

// Lists the pinned cells. This and the other lists have each cell once, ordered by r and then q.
pub fn Board.pins(self) -> List<Cell> { pins.list(@game.layout) }

// Lists the empty cells that are adjacent to an occupied one, including enclosed holes.
pub fn Board.rim(self) -> List<Cell> { rim.list(@game.layout) }

// Lists the cells where a slide from this one can end: a slide of any length, or of exactly
// `steps`. Only a tile that's alone on its cell, and isn't pinned, can slide.
//
// The tile counts as off the table for the whole slide. Each step goes to an adjacent empty cell,
// and exactly one of the two cells that are adjacent to both of its ends is occupied. A slide never
// enters a cell twice, or returns to its start.
pub fn Board.slides(self, from: Cell, steps: Int? = none) -> List<Cell> {
  require if steps is some(count) { 1 <= count <= 6 }

  slides.list(@game.layout, from, steps)
}
