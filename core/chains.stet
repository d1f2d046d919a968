// What groups and pins are, given the occupied cells. This is only for claims.

part proofs/chains, proofs/splitting, proofs/moving

import ./hex { Cell, Direction, Directions, are_adjacent }
import ./piece { Piece }
import ./stacks { cells_of, height_in }

spec data Length { steps: Int }

// A chain of adjacent occupied cells joins the two.
pub spec fn are_joined(occupied: [Cell], a: Cell, b: Cell) -> Bool {
  opaque
  any length: Length { has_chain(occupied, a, b, length.steps) }
}

spec fn has_chain(occupied: [Cell], a: Cell, b: Cell, steps: Int) -> Bool {
  occupied.has(b)
    and if steps <= 0 {
      a == b
    } else {
      any cell in occupied {
        are_adjacent(cell, b) and has_chain(occupied, a, cell, steps - 1)
      }
    }
}

pub spec fn groups_in(occupied: [Cell]) -> Int {
  opaque
  leaders(occupied, occupied.size).size
}

// The first cell of each group, as far as that many of the cells show.
spec fn leaders(occupied: [Cell], count: Int) -> [Cell] {
  if not 0 < count <= occupied.size { return [] }
  (earlier, cell) = (leaders(occupied, count - 1), occupied[count - 1])
  if any leader in earlier { are_joined(occupied, leader, cell) } {
    earlier
  } else {
    earlier + [cell]
  }
}

// Taking away the cell's top tile would leave more groups. Only a lone tile leaves its cell empty.
pub spec fn is_pin(pieces: [Piece], cell: Cell) -> Bool {
  height_in(pieces, cell) == 1 and splits(cells_of(pieces), cell)
}

pub spec fn splits(occupied: [Cell], cell: Cell) -> Bool {
  opaque
  groups_in(emptied(occupied, cell)) > groups_in(occupied)
}

pub spec fn emptied(occupied: [Cell], cell: Cell) -> [Cell] {
  opaque

  claim every other: Cell { result.has(other) == (occupied.has(other) and other != cell) }

  occupied.filter(other => other != cell)
}

// The cells that are occupied while a cell's top tile is off the table.
pub spec fn cells_left(pieces: [Piece], from: Cell) -> [Cell] {
  if height_in(pieces, from) == 1 { emptied(cells_of(pieces), from) } else { cells_of(pieces) }
}

// There are other tiles, and the cell is neither one of theirs nor beside one.
pub spec fn is_apart(others: [Cell], cell: Cell) -> Bool {
  others.size > 0 and every other in others { other != cell and not are_adjacent(cell, other) }
}
