// What it means for two lists of pieces to be the same arrangement. This is only for claims.

part proofs/shape

import ./hex { Cell }
import ./piece { Piece }
import ./stacks { are_apart }

// A piece that may have slid past the limits of the grid.
pub spec data Slid { tile: Int, q: Int, r: Int, level: Int }

pub spec fn slid(piece: Piece, dq: Int, dr: Int) -> Slid {
  Slid { tile: piece.tile, q: piece.cell.q + dq, r: piece.cell.r + dr, level: piece.level }
}

pub spec fn all_slid(pieces: [Piece], dq: Int, dr: Int) -> [Slid] {
  pieces.map(piece => slid(piece, dq, dr))
}

// Sliding each of `a` by this much gives just the pieces of `b`, in some order.
pub spec fn slides_onto(a: [Piece], b: [Piece], dq: Int, dr: Int) -> Bool {
  opaque
  is_permutation(all_slid(a, dq, dr), all_slid(b, 0, 0))
}

// One slides onto the other. The only slide that could do it is the one between their mean cells,
// as `any_slide_makes_alike` shows.
pub spec fn are_alike(a: [Piece], b: [Piece]) -> Bool {
  opaque
  slides_onto(a, b, mean_q(b) - mean_q(a), mean_r(b) - mean_r(a))
}

// Each of `a`, slid by this much, is one of `b`.
pub spec fn are_among(a: [Piece], b: [Piece], dq: Int, dr: Int) -> Bool {
  every piece in a {
    any other in b { slid(piece, dq, dr) == slid(other, 0, 0) }
  }
}

pub spec fn total_q(pieces: [Piece]) -> Int { pieces.sum(piece => piece.cell.q) }

pub spec fn total_r(pieces: [Piece]) -> Int { pieces.sum(piece => piece.cell.r) }

pub spec fn mean_q(pieces: [Piece]) -> Int { total_q(pieces).floor_div(max(pieces.size, 1)) }

pub spec fn mean_r(pieces: [Piece]) -> Int { total_r(pieces).floor_div(max(pieces.size, 1)) }
