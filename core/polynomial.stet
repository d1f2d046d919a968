// A position's fingerprint, kept up to date one piece at a time.
//
// The hash is the sum of key(tile, level) * x^q * y^r over all the pieces, modulo a prime. Sliding
// the arrangement by (dq, dr) multiplies that by x^dq * y^dr, so one product shifts it to a common
// origin. The origin is the pieces' mean cell, rounded down. Unlike a corner of their bounding box,
// it needs no search when the outermost piece leaves.

import ./field { Powers, Residue, add, multiply, subtract }
import ./hex { Cell }
import ./layout { Piece }

// x and y are primitive roots, chosen at random, so neither's powers repeat within the grid.
const powers_of_x = Powers.new(0x1910_4704_fff8_0591)
const powers_of_y = Powers.new(0x183f_0311_b158_6fb6)

// This is odd, so that the turn reaches a fingerprint's lowest bits, which a table indexes by.
const turn_key: Residue = 0x175d_dcb7

// Players are numbered from 0.
pub type Player = u32

pub type Polynomial {
  sum: Residue = 0,
  q_total: Int = 0,
  r_total: Int = 0,
  pub readonly size: u32 = 0,
}

pub fn Polynomial.new() -> Polynomial { Polynomial {} }

pub inline fn Polynomial.include(edit self, piece: Piece) {
  @sum = add(@sum, term(piece))
  @q_total += piece.cell.q
  @r_total += piece.cell.r
  @size += 1
}

// The piece has to be one that was included.
pub inline fn Polynomial.exclude(edit self, piece: Piece) {
  @sum = subtract(@sum, term(piece))
  @q_total -= piece.cell.q
  @r_total -= piece.cell.r
  @size -= 1
}

pub inline fn Polynomial.origin(self) -> Cell {
  if @size == 0 { return Cell { q: 0, r: 0 } }

  // Rounding toward zero would make the origin jump as the pieces crossed an axis.
  Cell { q: i32(@q_total.floor_div(@size)), r: i32(@r_total.floor_div(@size)) }
}

pub inline fn Polynomial.fingerprint(self, turn: Player) -> u64 {
  origin = @origin()
  shift = multiply(powers_of_x.at(-Int(origin.q)), powers_of_y.at(-Int(origin.r)))
  add(multiply(@sum, shift), turn_key * turn)
}

// Sliding every piece the same distance slides the origin by just that distance.
pub proof fn origin_slides_with_the_pieces(
  before: Polynomial,
  after: Polynomial,
  dq: Int,
  dr: Int,
) {
  require before.size > 0, after.size == before.size
  require after.q_total == before.q_total + dq * before.size
  require after.r_total == before.r_total + dr * before.size
  claim after.origin().q == before.origin().q + dq and after.origin().r == before.origin().r + dr
}

// The same arrangement has a different fingerprint for each player who could be next.
pub proof fn turn_always_matters(polynomial: Polynomial, a: Player, b: Player) {
  require a != b
  claim if polynomial.fingerprint(a) returns first {
    if polynomial.fingerprint(b) returns second { first != second }
  }
}

inline fn term(piece: Piece) -> Residue {
  multiply(key(piece), multiply(powers_of_x.at(piece.cell.q), powers_of_y.at(piece.cell.r)))
}

// Scrambles a tile and its level together, as SplitMix64 does, so that a stack's order counts.
inline fn key(piece: Piece) -> Residue {
  // A piece whose key was 0 would be left out of the hash.
  claim result != 0

  var bits = ((u64(piece.tile) << 32) | u64(piece.level)) +% 0x9e37_79b9_7f4a_7c15
  bits = (bits ^ (bits >> 30)) *% 0xbf58_476d_1ce4_e5b9
  bits = (bits ^ (bits >> 27)) *% 0x94d0_49bb_1331_11eb
  ((bits ^ (bits >> 31)) >> 4) + 1
}
