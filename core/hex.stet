// The cells of a hexagonal grid, and the six ways out of each.

// A cell in axial coordinates. With a corner of each hexagon pointing north, q grows to the east
// and r to the southeast.
pub data Cell { q: i32, r: i32 }

// These are in clockwise order.
pub table Direction | dq: Int | dr: Int {
  east              | 1       | 0
  southeast         | 0       | 1
  southwest         | -1      | 1
  west              | -1      | 0
  northwest         | 0       | -1
  northeast         | 1       | -1
}

// Returns the direction that's some sixths of a turn clockwise, or counterclockwise if negative.
pub fn Direction.turned(self, sixths: Int) -> Direction {
  claim never panics
  claim (Int(result) - Int(self) - sixths) % 6 == 0

  Direction.all[(Int(self) + sixths.floor_mod(6)) % 6]
}

// How far one cell is from another, which can be more than a coordinate holds.
pub data Offset { dq: Difference, dr: Difference }
pub type Difference = Int where -(1 << 32) < it < 1 << 32

pub fn Cell.offset_to(self, other: Cell) -> Offset {
  claim never panics
  claim @shifted(result) == other

  Offset { dq: Int(other.q) - Int(@q), dr: Int(other.r) - Int(@r) }
}

// Returns none if a coordinate would be out of range.
pub fn Cell.shifted(self, offset: Offset) -> Cell? {
  claim never panics
  claim if result is some(cell) { cell.q == @q + offset.dq and cell.r == @r + offset.dr }

  Cell { q: try i32.of(offset.dq + @q), r: try i32.of(offset.dr + @r) }
}

// Returns the adjacent cell, or none if a coordinate would be out of range.
pub fn Cell.neighbor(self, direction: Direction) -> Cell? {
  claim never panics
  claim if result is some(next) { distance(self, next) == 1 }
  claim if result is some(next) { next.neighbor(direction.turned(3)) == self }
  claim (result is none) == (is_off_grid(@q + direction.dq) or is_off_grid(@r + direction.dr))

  @shifted(Offset { dq: direction.dq, dr: direction.dr })
}

// The fewest steps between two cells.
spec fn distance(a: Cell, b: Cell) -> Int {
  (dq, dr) = (Int(a.q) - Int(b.q), Int(a.r) - Int(b.r))
  max(max(dq.abs(), dr.abs()), (dq + dr).abs())
}

pub spec fn are_adjacent(a: Cell, b: Cell) -> Bool {
  opaque
  distance(a, b) == 1
}

pub proof fn adjacent_is_a_neighbor(a: Cell, b: Cell) {
  about are_adjacent(a, b)
  claim are_adjacent(a, b) == are_adjacent(b, a) and not are_adjacent(a, a)
  claim are_adjacent(a, b) == any direction in Direction.all { a.neighbor(direction) == b }
}

spec fn is_off_grid(coordinate: Int) -> Bool {
  coordinate < i32.min_value() or coordinate > i32.max_value()
}

// Every other claim takes the directions from their table, so this is what keeps a side from being
// left out of a neighbor check.
pub proof fn every_side_has_a_direction(cell: Cell, next: Cell) {
  require distance(cell, next) == 1
  claim Direction.all.count(direction => cell.neighbor(direction) == next) == 1
}

// A set of directions. Bit n stands for `Direction.all[n]`, so `bits` can index a table of 64.
pub data Directions { bits: u8 } where bits < 64

pub inline fn Directions.such_that(is_member: fn(Direction) -> Bool) -> Directions {
  // A loop wouldn't be unrolled, and the caller's arithmetic on each direction wouldn't be folded.
  bits = Int(is_member(:east))
    + 2 * Int(is_member(:southeast))
    + 4 * Int(is_member(:southwest))
    + 8 * Int(is_member(:west))
    + 16 * Int(is_member(:northwest))
    + 32 * Int(is_member(:northeast))
  Directions { bits: u8(bits) }
}

// Reads back the bits that `such_that` adds up, which is a long search amid a caller's own facts.
pub proof fn has_each_bit(directions: Directions, is_member: fn(Direction) -> Bool) {
  require directions.bits
    == Int(is_member(:east))
      + 2 * Int(is_member(:southeast))
      + 4 * Int(is_member(:southwest))
      + 8 * Int(is_member(:west))
      + 16 * Int(is_member(:northwest))
      + 32 * Int(is_member(:northeast))
  claim every direction: Direction { directions.has(direction) == is_member(direction) } by {
    // Each direction has a bit of its own.
    cases direction
  }
}

pub fn Directions.has(self, direction: Direction) -> Bool {
  claim never panics

  ((@bits >> Int(direction)) & 1) == 1
}

pub fn Directions.count(self) -> Int {
  claim never panics
  claim result == Direction.all.count(direction => @has(direction))

  @bits.count_ones()
}

// Returns the set with each direction turned some sixths of a turn clockwise.
internal inline fn Directions.turned(self, sixths: Int) -> Directions {
  require 0 <= sixths < 6
  claim never panics
  claim every direction: Direction { result.has(direction) == @has(direction.turned(-sixths)) } by {
    // Without these cases, an importer's release takes a long search.
    cases sixths

    // There are 36 in all, and each is one bit.
    cases direction
  }

  Directions { bits: u8(((Int(@bits) * 65) >> (6 - sixths)) & 63) }
}

// Returns the directions `around` a cell, apart from any that leads to `other`.
pub inline fn leaving_out(around: Directions, cell: Cell, other: Cell) -> Directions {
  claim never panics
  claim every direction: Direction {
    result.has(direction) == (around.has(direction) and cell.neighbor(direction) != other)
  } by {
    // One bit at a time keeps the search short.
    cases direction
  }

  offset = cell.offset_to(other)
  toward =
    Directions.such_that(direction => offset == Offset { dq: direction.dq, dr: direction.dr })
  proof has_each_bit(toward, direction => cell.neighbor(direction) == other)
  Directions { bits: around.bits & ~toward.bits }
}

// Each cell is there once, and they're ordered by r and then q.
pub spec fn is_in_order(cells: [Cell]) -> Bool {
  opaque
  every n in 1..cells.size {
    cells[n - 1].r < cells[n].r or (cells[n - 1].r == cells[n].r and cells[n - 1].q < cells[n].q)
  }
}

pub fn put_in_order(edit cells: List<Cell>) {
  claim never panics
  claim terminates
  claim is_in_order(cells) and every cell: Cell { cells.has(cell) == (old cells).has(cell) }

  cells.sort_by_int(rank_of)
  cells.dedup()
}

// Each cell has its own rank, which rises with r and then q.
inline fn rank_of(cell: Cell) -> Int { Int(cell.r) * (1 << 32) + (Int(cell.q) - i32.min_value()) }
