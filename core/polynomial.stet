// A position's fingerprint, kept up to date one piece at a time.
//
// The hash is the sum of key(tile, level) * x^q * y^r over all the pieces, modulo a prime, with q
// and r measured from their center. So sliding the arrangement doesn't change it. When a move
// shifts the center by (dq, dr), one product with x^-dq * y^-dr shifts the sum to match.

part proofs/polynomial

import ./center { Center, origin_is_the_mean }
import ./field { Powers, Residue, add, add_difference, multiply, prime, subtract, times }
import ./hex { Cell, Offset }
import ./piece { Piece, Tile }
import ./shape { Slid, all_slid, are_alike, mean_q, mean_r, slid }

// x and y are primitive roots, chosen at random, so neither's powers repeat within the grid.
const powers_of_x = Powers.new(0x1910_4704_fff8_0591)
const powers_of_y = Powers.new(0x183f_0311_b158_6fb6)

// This is below 2^29, so its product with any turn is below the prime, and no two turns share one.
pub const turn_key: Residue = 0x175d_dcb7

// Players are numbered from 0.
pub type Player = u32

// Undo puts back a `sum` that was saved, which is quicker than working it out again.
pub data Polynomial { sum: Residue, center: Center }

// x^dq * y^dr.
spec fn monomial(dq: Int, dr: Int) -> Residue {
  opaque
  times(powers_of_x.raised(dq), powers_of_y.raised(dr))
}

// A piece's term, measured from (0, 0).
pub spec fn term_of(piece: Piece) -> Residue {
  opaque
  times(key(piece.tile, piece.level), monomial(piece.cell.q, piece.cell.r))
}

pub spec fn all_terms(pieces: [Piece]) -> Residue {
  Residue(pieces.sum(piece => term_of(piece)) % prime)
}

// The hash as it's defined, from all of the pieces at once.
pub spec fn sum_of(pieces: [Piece]) -> Residue {
  opaque
  times(all_terms(pieces), monomial(-mean_q(pieces), -mean_r(pieces)))
}

// Takes a sum that's measured from this origin, and measures it from (0, 0).
spec fn anchored(sum: Residue, origin: Cell) -> Residue {
  opaque
  times(sum, monomial(origin.q, origin.r))
}

pub spec fn Polynomial.terms(self) -> Residue { anchored(@sum, @center.origin) }

pub spec fn Polynomial.is_of(self, pieces: [Piece]) -> Bool {
  @center.is_of(pieces) and @terms() == all_terms(pieces)
}

pub fn Polynomial.of(pieces: [Piece]) -> Polynomial {
  proved require pieces.size <= u32.max_value()
  claim never panics
  claim terminates
  claim result.is_of(pieces)

  center = Center.of(pieces)
  var sum: Residue = 0
  for done, piece in pieces {
    invariant anchored(sum, center.origin) == all_terms(pieces[..done])

    proof anchoring_adds(sum, term(piece, center.origin), center.origin)
    sum = add(sum, term(piece, center.origin))
  }

  Polynomial { sum, center }
}

pub fn Polynomial.include(edit self, piece: Piece) {
  proved require @center.can_include(piece.cell)
  claim never panics
  claim @center.has_gained(old @center, 1, piece.cell.q, piece.cell.r)
  claim @terms() == (old @terms() + term_of(piece)) % prime

  origin = @center.origin
  @center.include(piece.cell)
  proof anchoring_adds(@sum, term(piece, origin), origin)
  @sum = shifted(add(@sum, term(piece, origin)), origin, @center.origin)
}

pub fn Polynomial.exclude(edit self, piece: Piece) {
  proved require @center.can_exclude(piece.cell)
  claim never panics
  claim @center.has_gained(old @center, -1, -piece.cell.q, -piece.cell.r)
  claim (@terms() + term_of(piece)) % prime == old @terms()

  origin = @center.origin
  @center.exclude(piece.cell)
  proof anchoring_adds(subtract(@sum, term(piece, origin)), term(piece, origin), origin)
  @sum = shifted(subtract(@sum, term(piece, origin)), origin, @center.origin)
}

// Does what excluding a piece and including it at another cell and level would.
pub inline fn Polynomial.move(edit self, before: Piece, to: Cell, level: u32) {
  spec after = Piece { tile: before.tile, cell: to, level }
  proved require @center.can_follow(to.q - before.cell.q, to.r - before.cell.r)
  claim never panics
  claim @center.has_gained(old @center, 0, to.q - before.cell.q, to.r - before.cell.r)
  claim (@terms() + term_of(before)) % prime == (old @terms() + term_of(after)) % prime

  origin = @center.origin
  proof anchoring_adds(@sum, term(after, origin), origin)
  @sum = add_difference(
    @sum,
    key(before.tile, level),
    power(origin.offset_to(to)),
    key(before.tile, before.level),
    power(origin.offset_to(before.cell)),
  )

  prove (@sum + term(before, origin)) % prime == (old @sum + term(after, origin)) % prime
  proof anchoring_adds(@sum, term(before, origin), origin)
  if @center.follow(before.cell.offset_to(to)) { @sum = shifted(@sum, origin, @center.origin) }
}

pub inline fn Polynomial.fingerprint(self, turn: Player) -> u64 { add(@sum, turn_key * turn) }

// The same arrangement has a different fingerprint for each player who could be next.
pub proof fn turn_always_matters(polynomial: Polynomial, a: Player, b: Player) {
  require a != b
  claim if polynomial.fingerprint(a) returns first {
    if polynomial.fingerprint(b) returns second { first != second }
  }
}

inline fn term(piece: Piece, origin: Cell) -> Residue {
  claim never panics
  claim anchored(result, origin) == term_of(piece)

  proof anchoring_slides(key(piece.tile, piece.level), piece.cell, origin)
  multiply(key(piece.tile, piece.level), power(origin.offset_to(piece.cell)))
}

// Takes a sum that's measured from one origin, and measures it from another.
inline fn shifted(sum: Residue, from: Cell, to: Cell) -> Residue {
  claim never panics
  claim anchored(result, to) == anchored(sum, from)

  proof anchoring_slides(sum, from, to)
  multiply(sum, power(to.offset_to(from)))
}

// Offsets this short, in either direction, have their powers in one table.
const reach = 32

type NearPowers { rows: [[Residue; 2 * reach]; 2 * reach] }
  claim every row in 0..2 * reach {
    every column in 0..2 * reach { @rows[row][column] == monomial(column - reach, row - reach) }
  }

const near_powers = all_near_powers()

fn all_near_powers() -> NearPowers {
  var rows = [[Residue(0); 2 * reach]; 2 * reach]
  for dr in -reach..reach {
    for dq in -reach..reach { rows[dr + reach][dq + reach] = far_power(Offset { dq, dr }) }
  }

  NearPowers { rows }
}

inline fn power(offset: Offset) -> Residue {
  claim never panics
  claim result == monomial(offset.dq, offset.dr)

  (column, row) = (u64.wrap(offset.dq + reach), u64.wrap(offset.dr + reach))
  if (column | row) < 2 * reach { return near_powers.rows[Int(row)][Int(column)] }
  far_power(offset)
}

fn far_power(offset: Offset) -> Residue {
  claim never panics
  claim result == monomial(offset.dq, offset.dr)

  multiply(powers_of_x.at(offset.dq), powers_of_y.at(offset.dr))
}

type Key = Residue where it != 0

// Most games' tiles and levels have their keys in a table.
const common_tiles = 256
const common_levels = 8
const common_keys = all_common_keys()

fn all_common_keys() -> [[Key; common_tiles]; common_levels] {
  var rows = [[Key(1); common_tiles]; common_levels]
  for level in 0..common_levels {
    for tile in 0..common_tiles { rows[level][tile] = scramble(Tile(tile), u32(level)) }
  }

  rows
}

inline fn key(tile: Tile, level: u32) -> Residue {
  // A piece whose key was 0 would be left out of the hash.
  claim result != 0

  if tile < common_tiles and level < common_levels { return common_keys[level][tile] }
  scramble(tile, level)
}

// Scrambles a tile and its level together, as SplitMix64 does, so that a stack's order counts.
inline fn scramble(tile: Tile, level: u32) -> Residue {
  claim result != 0

  var bits = ((u64(tile) << 32) | u64(level)) +% 0x9e37_79b9_7f4a_7c15
  bits = (bits ^ (bits >> 30)) *% 0xbf58_476d_1ce4_e5b9
  bits = (bits ^ (bits >> 27)) *% 0x94d0_49bb_1331_11eb
  ((bits ^ (bits >> 31)) >> 4) + 1
}
