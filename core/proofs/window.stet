part of window

proof fn has_each_level(window: Window, slot: Int, above: Int, level: Int) {
  require 0 <= above < max_pieces, window.holds(above), slot_in(window.words[above]) == slot
  require 0 <= level <= level_in(window.words[above])
  decreases level_in(window.words[above])
  claim any index in 0..max_pieces { window.holds_at(index, slot, level) }

  if level < level_in(window.words[above]) {
    has_each_level(window, slot, window.covered[above].top, level)
  }
}

// The stack in a cell's slot is the one that the pieces make there.
pub proof fn shows_the_height(
  window: Window,
  pieces: [Piece],
  lifted: Int?,
  cell: Cell,
  slot: Slot,
) {
  require window.shows(pieces, lifted), window.is_slot_of(slot, cell)
  claim has_height(pieces, lifted, cell, window.height(slot))
  claim (window.top(slot) is none) == (window.height(slot) == 0)
  claim if window.top(slot) is some(top) {
    stands_at(pieces, lifted, top, cell, window.height(slot) - 1)
  }
}

pub proof fn shows_the_neighbor(
  window: Window,
  pieces: [Piece],
  cell: Cell,
  slot: Slot,
  direction: Direction,
) {
  require window.shows(pieces, none), window.is_slot_of(slot, cell)
  claim window.neighbors(slot).has(direction) == stacks.has_neighbor(pieces, cell, direction)

  beside = slot + direction.dq + direction.dr * width
  prove window.neighbors(slot).has(direction) == window.cells.is_occupied(beside)

  prove every index, piece in pieces {
    (slot_in(window.words[index]) == beside)
      == (piece.cell.q == cell.q + direction.dq and piece.cell.r == cell.r + direction.dr)
  }
}

// So nothing is in or beside a cell that's outside.
pub proof fn shows_pieces_well_inside(window: Window, pieces: [Piece], lifted: Int?) {
  require window.shows(pieces, lifted)
  claim every index, piece in pieces { lifted == index or window.is_well_inside(piece.cell) }
}

proof fn flips_one_bit(before: Cells, after: Cells, slot: Slot, other: Slot) {
  require after.has_flipped(before, slot)
  claim after.bits_around(other) == before.bits_around(other) ^ bit_toward(slot - other)

  bits_flip(
    before.is_occupied(other + 1),
    before.is_occupied(other + width),
    before.is_occupied(other + width - 1),
    before.is_occupied(other - 1),
    before.is_occupied(other - width),
    before.is_occupied(other - width + 1),
  )
}

proof fn bits_flip(a: Bool, b: Bool, c: Bool, d: Bool, e: Bool, f: Bool) {
  spec bits = bits_of(a, b, c, d, e, f)
  claim bits ^ 1 == bits_of(not a, b, c, d, e, f) and bits ^ 2 == bits_of(a, not b, c, d, e, f)
  claim bits ^ 4 == bits_of(a, b, not c, d, e, f) and bits ^ 8 == bits_of(a, b, c, not d, e, f)
  claim bits ^ 16 == bits_of(a, b, c, d, not e, f) and bits ^ 32 == bits_of(a, b, c, d, e, not f)
}

pub proof fn is_at_rest_when_closed(window: Window) {
  require not window.is_open()
  claim window.is_at_rest()
}

pub proof fn words_are_the_pieces(window: Window, pieces: [Piece]) {
  require window.shows(pieces, none), is_stacked(pieces, none)
  claim window.is_at_rest()
  claim if every piece in pieces { piece.tile < packed.tile_limit } {
    are_apart(pieces_in(window.words), none) and are_alike(pieces_in(window.words), pieces)
  }

  prove every index in 0..max_pieces {
    packed.is_vacant(window.words[index]) == (index >= pieces.size)
  }

  prove piece_count(window.words) == pieces.size

  if every piece in pieces { piece.tile < packed.tile_limit } {
    prove shape.all_slid(pieces_in(window.words), window.corner_q, window.corner_r)
      == shape.all_slid(pieces, 0, 0)
    shape.any_slide_makes_alike(pieces_in(window.words), pieces, window.corner_q, window.corner_r)
  }
}

pub proof fn reordered_words_are_alike(window: Window, others: Words) {
  require are_words(window.words), are_words(others), are_apart(pieces_in(others), none)
  require every index in 0..max_pieces { window.has_word(others, index) }
  claim are_alike(pieces_in(others), pieces_in(window.words))

  prove every index, piece in pieces_in(others) { pieces_in(window.words).has(piece) } by {
    prove window.has_word(others, index)
  }

  shape.finding_each_is_enough(pieces_in(others), pieces_in(window.words), 0, 0)
  shape.any_slide_makes_alike(pieces_in(others), pieces_in(window.words), 0, 0)
}
