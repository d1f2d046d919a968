part of shape

// Sliding the whole arrangement never changes which one it is.
pub proof fn any_slide_makes_alike(a: [Piece], b: [Piece], dq: Int, dr: Int) {
  require slides_onto(a, b, dq, dr)
  claim are_alike(a, b)
  claim a.size == 0 or (mean_q(b) == mean_q(a) + dq and mean_r(b) == mean_r(a) + dr)

  totals_slide(a, dq, dr)
  totals_slide(b, 0, 0)
  if a.size > 0 {
    quotient_slides(total_q(a), a.size, dq)
    quotient_slides(total_r(a), a.size, dr)
  }
}

proof fn quotient_slides(total: Int, size: Int, distance: Int) {
  require size > 0
  claim (total + distance * size).floor_div(size) == total.floor_div(size) + distance
}

pub proof fn replacing_shifts_the_totals(after: [Piece], before: [Piece], index: Int) {
  require 0 <= index < before.size == after.size, after == before.with_item_at(index, after[index])
  claim total_q(after) == total_q(before) + after[index].cell.q - before[index].cell.q
  claim total_r(after) == total_r(before) + after[index].cell.r - before[index].cell.r
}

proof fn totals_slide(pieces: [Piece], dq: Int, dr: Int) {
  claim all_slid(pieces, dq, dr).sum(piece => piece.q) == total_q(pieces) + dq * pieces.size
  claim all_slid(pieces, dq, dr).sum(piece => piece.r) == total_r(pieces) + dr * pieces.size
}

proof fn slides_further(a: [Piece], b: [Piece], dq: Int, dr: Int, more_q: Int, more_r: Int) {
  require slides_onto(a, b, dq, dr)
  claim is_permutation(all_slid(a, dq + more_q, dr + more_r), all_slid(b, more_q, more_r))

  permutation_map(all_slid(a, dq, dr), all_slid(b, 0, 0), piece => further(piece, more_q, more_r))
  prove all_slid(a, dq, dr).map(piece => further(piece, more_q, more_r))
    == all_slid(a, dq + more_q, dr + more_r)
  prove all_slid(b, 0, 0).map(piece => further(piece, more_q, more_r))
    == all_slid(b, more_q, more_r)
}

spec fn further(piece: Slid, dq: Int, dr: Int) -> Slid {
  Slid { ..piece, q: piece.q + dq, r: piece.r + dr }
}

pub proof fn alike_is_reflexive(a: [Piece]) { claim are_alike(a, a) }

pub proof fn alike_is_symmetric(a: [Piece], b: [Piece]) {
  claim are_alike(a, b) == are_alike(b, a)

  (dq, dr) = (mean_q(b) - mean_q(a), mean_r(b) - mean_r(a))
  if are_alike(a, b) { slides_further(a, b, dq, dr, -dq, -dr) }
  if are_alike(b, a) { slides_further(b, a, -dq, -dr, dq, dr) }
}

pub proof fn alike_is_transitive(a: [Piece], b: [Piece], c: [Piece]) {
  require are_alike(a, b), are_alike(b, c)
  claim are_alike(a, c)

  (dq, dr) = (mean_q(b) - mean_q(a), mean_r(b) - mean_r(a))
  (more_q, more_r) = (mean_q(c) - mean_q(b), mean_r(c) - mean_r(b))
  slides_further(a, b, dq, dr, more_q, more_r)
}

// Finding each piece of one arrangement in another of its size is enough to compare them.
pub proof fn finding_each_is_enough(a: [Piece], b: [Piece], dq: Int, dr: Int) {
  require are_apart(a, none)
  claim slides_onto(a, b, dq, dr) == (a.size == b.size and are_among(a, b, dq, dr))

  (from, to) = (all_slid(a, dq, dr), all_slid(b, 0, 0))
  if a.size == b.size and are_among(a, b, dq, dr) { distinct_members_are_a_permutation(from, to) }
}

pub proof fn sliding_finds_each(a: [Piece], b: [Piece], dq: Int, dr: Int) {
  require slides_onto(a, b, dq, dr)
  claim a.size == b.size and are_among(a, b, dq, dr)
}

proof fn distinct_members_are_a_permutation(a: [Slid], b: [Slid]) {
  require a.size == b.size, a.all_distinct(piece => piece), every piece in a { b.has(piece) }
  claim is_permutation(a, b)

  pigeonhole(a, piece => piece, b)
}

// The same move, slid as the arrangement was, leads to the same arrangement again.
pub proof fn like_moves_keep_alike(
  a: [Piece],
  a_after: [Piece],
  i: Int,
  b: [Piece],
  b_after: [Piece],
  j: Int,
) {
  spec dq = mean_q(b) - mean_q(a)
  spec dr = mean_r(b) - mean_r(a)

  require are_alike(a, b), are_apart(b, none), are_apart(a_after, none)
  require 0 <= i < min(a.size, a_after.size), 0 <= j < min(b.size, b_after.size)
  require stacks.is_moved(a_after, a, i, a[i].cell, a_after[i].cell)
  require stacks.is_moved(b_after, b, j, b[j].cell, b_after[j].cell)
  require b[j].cell.q == a[i].cell.q + dq, b[j].cell.r == a[i].cell.r + dr
  require b_after[j].cell.q == a_after[i].cell.q + dq, b_after[j].cell.r == a_after[i].cell.r + dr

  claim are_alike(a_after, b_after)

  sliding_finds_each(a, b, dq, dr)
  heights_slide(a, b, dq, dr, a[i].cell, b[j].cell)
  heights_slide(a, b, dq, dr, a_after[i].cell, b_after[j].cell)
  prove all_slid(a_after, dq, dr) == all_slid(a, dq, dr).with_item_at(i, slid(a_after[i], dq, dr))
  any_slide_makes_alike(a_after, b_after, dq, dr)
}

proof fn heights_slide(a: [Piece], b: [Piece], dq: Int, dr: Int, from: Cell, to: Cell) {
  require slides_onto(a, b, dq, dr), to.q == from.q + dq, to.r == from.r + dr
  claim stacks.height_in(a, from) == stacks.height_in(b, to)

  prove all_slid(a, dq, dr).count(piece => piece.q == to.q and piece.r == to.r)
    == stacks.height_in(a, from)
  prove all_slid(b, 0, 0).count(piece => piece.q == to.q and piece.r == to.r)
    == stacks.height_in(b, to)
}

pub proof fn alike_has_one_size(a: [Piece], b: [Piece]) {
  claim if are_alike(a, b) { a.size == b.size }
}
