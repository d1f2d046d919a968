// For games whose tiles have to stay in one piece, and move by sliding around its edge.
//
// Each answer is worked out from the tiles when it's asked for, so a game that never asks pays
// nothing, and there's nothing for an undo to restore.

part of hextable

// Two occupied cells are in one group if a chain of adjacent occupied cells joins them.
pub fn Board.group_count(self) -> Int { groups.count(@game.layout) }

// A cell is pinned if taking away its top tile would leave more groups than there are now. So an
// empty cell, or a stack of two or more, never is.
pub fn Board.is_pinned(self, cell: Cell) -> Bool { groups.is_pinned(@game.layout, cell) }

// Lists the pinned cells. This and the other lists have each cell once, ordered by r and then q.
pub fn Board.pins(self) -> List<Cell> { pins.list(@game.layout) }

// Lists the empty cells that are adjacent to an occupied one, including enclosed holes.
pub fn Board.rim(self) -> List<Cell> { rim.list(@game.layout) }
