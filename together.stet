// For games whose tiles have to stay in one piece, and move by sliding around its edge.
//
// Each answer is worked out from the tiles when it's asked for, so a game that never asks pays
// nothing, and there's nothing for an undo to restore.

part of hextable

// Two occupied cells are in one group if a chain of adjacent occupied cells joins them.
pub fn Board.group_count(self) -> Int { groups.count(@game.layout) }
