fn polynomial_of(pieces: [Piece]) -> Polynomial {
  var polynomial = Polynomial.of([])
  for piece in pieces { polynomial.include(piece) }
  polynomial
}

fn piece_at(tile: Int, q: Int, r: Int, level: Int = 0) -> Piece {
  Piece { tile: u32(tile), cell: Cell { q: i32(q), r: i32(r) }, level: u32(level) }
}

// The arrangement starts at one corner of the grid, so that it can slide to anywhere.
type Slide = Int where 0 <= it <= (1 << 32) - (1 << 16)

test "sliding changes nothing" (shape: List<(u8, u16, u16, u8)>, dq: Slide, dr: Slide, turn: u8) {
  corner = Int(i32.min_value())
  pieces = shape.map(((tile, q, r, level)) => piece_at(tile, corner + q, corner + r, level))
  slid =
    pieces.filter_map(piece => Piece { ..piece, cell: try piece.cell.shifted(Offset { dq, dr }) })
  expect polynomial_of(slid).fingerprint(turn) == polynomial_of(pieces).fingerprint(turn)
}

test "sliding across an axis, or from one table of powers to the next, changes nothing" {
  q = each(-1, 2048, -2049, 8_386_560) + each(-2..2)
  r = each(-2..2)
  slid = polynomial_of([piece_at(1, q, r), piece_at(2, q + 1, r), piece_at(1, q, r + 1)])
  home = polynomial_of([piece_at(1, 0, 0), piece_at(2, 1, 0), piece_at(1, 0, 1)])
  expect slid.fingerprint(0) == home.fingerprint(0)
}

test "excluding a piece is as if it had never been included" (
  before: List<Piece>,
  piece: Piece,
  after: List<Piece>,
) {
  var polynomial = polynomial_of(before + [piece] + after)
  polynomial.exclude(piece)
  expect polynomial == polynomial_of(before + after)
}

// The hash as it's defined, from all of the pieces at once.
fn plain_fingerprint(pieces: [Piece], turn: Player) -> u64 {
  var sum: i128 = Int(turn) * 0x175d_dcb7
  for piece in pieces {
    q = piece.cell.q - pieces.sum(each => Int(each.cell.q)).floor_div(pieces.size)
    r = piece.cell.r - pieces.sum(each => Int(each.cell.r)).floor_div(pieces.size)
    product = i128(powers_of_x.at(q)) * i128(powers_of_y.at(r)) % i128(field.prime)
    sum = (sum + i128(scramble(piece.tile, piece.level)) * product) % i128(field.prime)
  }

  u64(sum)
}

test "the hash of any pieces is the one that's defined" (pieces: List<Piece>, turn: Player) {
  expect polynomial_of(pieces).fingerprint(turn) == plain_fingerprint(pieces, turn)
  expect Polynomial.of(pieces) == polynomial_of(pieces)
}

test "a move of any length keeps the hash that's defined" (
  others: List<Piece>,
  a: Piece,
  b: Piece,
) {
  var polynomial = polynomial_of(others + [a])
  polynomial.move(a, b.cell, b.level)
  expect polynomial.fingerprint(0) == plain_fingerprint(others + [Piece { ..b, tile: a.tile }], 0)
}

test "a move to either side of the table of near powers keeps the hash that's defined" {
  others = List.filled(40, piece_at(1, 0, 0))
  (from, to) =
    (piece_at(2, 0, 1), piece_at(2, each(-33, -32, 0, 31, 32), each(-33, -32, 31, 32), 1))
  var polynomial = polynomial_of(others + [from])
  polynomial.move(from, to.cell, to.level)
  expect polynomial.fingerprint(1) == plain_fingerprint(others + [to], 1)
}

test "a key is the same on either side of the table of common ones" {
  (tile, level) = (u32(each(0, 255, 256)), u32(each(0, 7, 8)))
  expect key(tile, level) == scramble(tile, level)
}

// Both leave the center where it was, so the sum changes by a difference of keys times a power.
test "changing a tile, or swapping two in a stack, changes the hash if their numbers are small" {
  upper = u32(each(0..15))
  tiles = List.filled_by(1024, n => Tile(n))
  expect Set.of(tiles.map(tile => key(tile, upper))).size == tiles.size
  for lower in 0..upper {
    changes = tiles.map(tile => subtract(key(tile, upper), key(tile, u32(lower))))
    expect Set.of(changes).size == tiles.size
  }
}

test "small positions share a fingerprint only if one is the other slid" {
  stacks: List<List<Int>> = [[], [0], [1], [0, 0], [0, 1], [1, 0], [1, 1]]
  var shapes = Set<(List<Piece>, Player)>(), fingerprints = Set<u64>()
  for number in 0..stacks.size.pow(4) {
    var pieces = List<Piece>()
    for at in 0..4 {
      stack = stacks[number / stacks.size.pow(at) % stacks.size]
      for level, tile in stack { pieces.push(piece_at(tile, at % 2, at / 2, level)) }
    }

    shape = pieces.map(piece => {
      offset = pieces[0].cell.offset_to(piece.cell)
      piece_at(piece.tile, offset.dq, offset.dr, piece.level)
    })

    for turn in [Player(0), 1, 2] {
      expect fingerprints.add(polynomial_of(pieces).fingerprint(turn)) == shapes.add((shape, turn))
    }
  }
}

// Modulo 2^64, these two rows would collide for every odd base.
test "a Thue-Morse row differs from its complement" {
  row = List.filled_by(2048, q => piece_at(q.count_ones() % 2, q, 0))
  complement = row.map(piece => Piece { ..piece, tile: 1 - piece.tile })
  expect polynomial_of(row).fingerprint(0) != polynomial_of(complement).fingerprint(0)
}
