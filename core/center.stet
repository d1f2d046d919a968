// The mean cell of a position's pieces, rounded down, which is the origin that its hash is measured
// from. Unlike a corner of their bounding box, it needs no search when the outermost piece leaves.

import ./hex { Cell, Offset }
import ./piece { Piece }
import ./shape { mean_q, mean_r, total_q, total_r }

// The pieces' q coordinates add up to `size * origin.q + q_excess`, and likewise for r. Most moves
// only change the excesses, and so don't divide.
pub type Center {
  pub readonly origin: Cell = Cell { q: 0, r: 0 },
  q_excess: u32 = 0,
  r_excess: u32 = 0,
  pub readonly size: u32 = 0,
}
  // So the origin is the mean, rounded down.
  claim @q_excess < max(@size, 1) and @r_excess < max(@size, 1)
  claim @size > 0 or @origin == Cell { q: 0, r: 0 }

pub spec fn Center.q_total(self) -> Int { @size * @origin.q + @q_excess }

pub spec fn Center.r_total(self) -> Int { @size * @origin.r + @r_excess }

pub spec fn Center.is_of(self, pieces: [Piece]) -> Bool {
  @size == pieces.size and @q_total() == total_q(pieces) and @r_total() == total_r(pieces)
}

pub spec fn Center.has_gained(self, before: Center, size: Int, q: Int, r: Int) -> Bool {
  @size == before.size + size
    and @q_total() == before.q_total() + q
    and @r_total() == before.r_total() + r
}

pub proof fn origin_is_the_mean(center: Center, pieces: [Piece]) {
  require center.is_of(pieces)
  claim center.origin.q == mean_q(pieces) and center.origin.r == mean_r(pieces)
}

// That many cells could have these totals.
pub spec fn are_possible(q_total: Int, r_total: Int, size: Int) -> Bool {
  i32.min_value() * size <= q_total <= i32.max_value() * size
    and i32.min_value() * size <= r_total <= i32.max_value() * size
}

pub proof fn real_totals_are_possible(pieces: [Piece]) {
  claim are_possible(total_q(pieces), total_r(pieces), pieces.size)
}

pub spec fn Center.can_include(self, cell: Cell) -> Bool {
  @size < u32.max_value() and are_possible(@q_total() + cell.q, @r_total() + cell.r, @size + 1)
}

pub spec fn Center.can_exclude(self, cell: Cell) -> Bool {
  @size > 0 and are_possible(@q_total() - cell.q, @r_total() - cell.r, @size - 1)
}

pub spec fn Center.can_follow(self, dq: Int, dr: Int) -> Bool {
  are_possible(@q_total() + dq, @r_total() + dr, @size)
}

// Sliding every piece the same distance slides the origin by just that distance.
pub proof fn origin_slides_with_the_pieces(before: Center, after: Center, dq: Int, dr: Int) {
  require before.size > 0, after.size == before.size
  require after.q_total() == before.q_total() + dq * before.size
  require after.r_total() == before.r_total() + dr * before.size
  claim after.origin.q == before.origin.q + dq and after.origin.r == before.origin.r + dr
}

pub fn Center.of(pieces: [Piece]) -> Center {
  proved require pieces.size <= u32.max_value()
  claim never panics
  claim result.is_of(pieces)

  var center = Center {}, q_total = 0, r_total = 0
  for piece in pieces {
    q_total += piece.cell.q
    r_total += piece.cell.r
  }

  center.settle(q_total, r_total, u32(pieces.size))
  center
}

pub inline fn Center.include(edit self, cell: Cell) {
  proved require @can_include(cell)
  claim never panics
  claim @size == old @size + 1
  claim @q_total() == old @q_total() + cell.q and @r_total() == old @r_total() + cell.r

  offset = @origin.offset_to(cell)
  @settle(offset.dq + @q_excess, offset.dr + @r_excess, @size + 1)
}

pub inline fn Center.exclude(edit self, cell: Cell) {
  proved require @can_exclude(cell)
  claim never panics
  claim @size == old @size - 1
  claim @q_total() == old @q_total() - cell.q and @r_total() == old @r_total() - cell.r

  offset = cell.offset_to(@origin)
  @settle(offset.dq + @q_excess, offset.dr + @r_excess, @size - 1)
}

// Follows one piece's move. Returns false if the origin is sure to be where it was.
pub inline fn Center.follow(edit self, offset: Offset) -> Bool {
  proved require @can_follow(offset.dq, offset.dr)
  claim never panics
  claim @size == old @size and (result or @origin == old @origin)
  claim @q_total() == old @q_total() + offset.dq and @r_total() == old @r_total() + offset.dr

  (q_excess, r_excess) = (offset.dq + @q_excess, offset.dr + @r_excess)
  if 0 <= q_excess < @size and 0 <= r_excess < @size {
    (@q_excess, @r_excess) = (u32(q_excess), u32(r_excess))
    return false
  }

  @settle(q_excess, r_excess, @size)
  true
}

// Moves the origin until each excess is at least 0, and less than the size.
inline fn Center.settle(edit self, q_excess: Int, r_excess: Int, size: u32) {
  spec q_total = size * old @origin.q + q_excess
  spec r_total = size * old @origin.r + r_excess
  proved require are_possible(q_total, r_total, size)
  proved require @size == 0 or max(q_excess.abs(), r_excess.abs()) < 1 << 34
  claim never panics
  claim @size == size and @q_total() == q_total and @r_total() == r_total

  if size == 0 {
    self = Center {}
    return
  }

  // Rounding toward zero would make the origin depend on which way the pieces came.
  (dq, dr) = (q_excess.floor_div(size), r_excess.floor_div(size))
  self = Center {
    origin: Cell { q: i32(dq + @origin.q), r: i32(dr + @origin.r) },
    q_excess: u32(q_excess - dq * size),
    r_excess: u32(r_excess - dr * size),
    size,
  }
}
