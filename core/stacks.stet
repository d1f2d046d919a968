// What a list of pieces says about the stacks. This is only for claims.
//
// In the middle of a move one piece is *lifted*: it's still in the list, but on no stack.

part proofs/stacks

import ./hex { Cell, Direction }
import ./piece { Piece, Tile }

pub spec fn height_in(pieces: [Piece], cell: Cell) -> Int {
  pieces.count(piece => piece.cell == cell)
}

// The occupied cells. A stack's is there once for each tile.
pub spec fn cells_of(pieces: [Piece]) -> [Cell] { pieces.map(piece => piece.cell) }

// The index of a cell's top piece.
pub spec fn top_in(pieces: [Piece], cell: Cell) -> Int? {
  opaque

  claim if result is some(index) { 0 <= index < pieces.size and pieces[index].cell == cell }

  pieces.find_where(piece => piece.cell == cell and piece.level == height_in(pieces, cell) - 1)
}

pub spec fn is_top(pieces: [Piece], index: Int) -> Bool {
  0 <= index < pieces.size and top_in(pieces, pieces[index].cell) == index
}

// `tile` is the one at that level of the cell, or none if no piece is there.
pub spec fn is_tile_at(pieces: [Piece], cell: Cell, level: Int, tile: Tile?) -> Bool {
  match tile {
    some(number) => any piece in pieces {
      piece.cell == cell and piece.level == level and piece.tile == number
    }
    none => every piece in pieces { piece.cell != cell or piece.level != level }
  }
}

pub spec fn is_top_of(pieces: [Piece], index: Int, cell: Cell) -> Bool {
  0 <= index < pieces.size
    and pieces[index].cell == cell
    and pieces[index].level == height_in(pieces, cell) - 1
}

pub spec fn is_placed(after: [Piece], before: [Piece], tile: Tile, cell: Cell) -> Bool {
  after.size == before.size + 1
    and after == before + [after[before.size]]
    and after[before.size].tile == tile
    and is_top_of(after, before.size, cell)
}

pub spec fn is_moved(after: [Piece], before: [Piece], index: Int, from: Cell, to: Cell) -> Bool {
  is_top_of(before, index, from)
    and is_top_of(after, index, to)
    and after[index].tile == before[index].tile
    and after == before.with_item_at(index, after[index])
}

// The last piece takes over the index.
pub spec fn is_removed(after: [Piece], before: [Piece], index: Int, cell: Cell) -> Bool {
  is_top_of(before, index, cell) and after == before.swap_removed(index)
}

pub spec fn has_neighbor(pieces: [Piece], cell: Cell, direction: Direction) -> Bool {
  any piece in pieces {
    piece.cell.q == cell.q + direction.dq and piece.cell.r == cell.r + direction.dr
  }
}

pub spec fn is_standing(pieces: [Piece], lifted: Int?, index: Int) -> Bool {
  0 <= index < pieces.size and lifted != index
}

pub spec fn stands_at(pieces: [Piece], lifted: Int?, index: Int, cell: Cell, level: Int) -> Bool {
  is_standing(pieces, lifted, index) and pieces[index].cell == cell and pieces[index].level == level
}

// No two pieces are in one place, and each lies on the table or on another.
pub spec fn is_stacked(pieces: [Piece], lifted: Int?) -> Bool {
  are_apart(pieces, lifted) and are_supported(pieces, lifted)
}

pub spec fn are_apart(pieces: [Piece], lifted: Int?) -> Bool {
  every a, piece in pieces {
    every b in 0..pieces.size {
      a == b or lifted == a or not stands_at(pieces, lifted, b, piece.cell, piece.level)
    }
  }
}

pub spec fn are_supported(pieces: [Piece], lifted: Int?) -> Bool {
  every index, piece in pieces {
    lifted == index or piece.level == 0 or is_filled(pieces, lifted, piece.cell, piece.level - 1)
  }
}

pub spec fn is_filled(pieces: [Piece], lifted: Int?, cell: Cell, level: Int) -> Bool {
  any index in 0..pieces.size { stands_at(pieces, lifted, index, cell, level) }
}

pub spec fn is_below(pieces: [Piece], lifted: Int?, cell: Cell, height: Int) -> Bool {
  every index, piece in pieces {
    lifted == index or piece.cell != cell or piece.level < height
  }
}

pub spec fn has_height(pieces: [Piece], lifted: Int?, cell: Cell, height: Int) -> Bool {
  is_below(pieces, lifted, cell, height)
    and (height == 0 or is_filled(pieces, lifted, cell, height - 1))
}

pub spec fn is_on_top(pieces: [Piece], index: Int) -> Bool {
  0 <= index < pieces.size and is_below(pieces, none, pieces[index].cell, pieces[index].level + 1)
}
