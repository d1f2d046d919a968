// A tile on the table.

import ./hex { Cell }

// A kind of tile, numbered as the game likes. Tiles with the same number are interchangeable, so
// the number has to say whose tile it is, if that matters.
pub type Tile = u32

// A tile and where it is. Level 0 is the bottom of a stack.
pub data Piece { tile: Tile, cell: Cell, level: u32 }
