part of window

// Each stack leads to its top piece, and each piece to the one below it.
spec fn Window.is_linked(self) -> Bool {
  (every slot in 0..width * width { @leads_to(@cells.stacks[slot], slot) })
    and (every index in 0..max_pieces { not @holds(index) or @is_in_its_stack(index) })
    and every a in 0..max_pieces {
      every b in 0..max_pieces {
        a == b or not @holds(a) or not @holds_at(b, slot_in(@words[a]), level_in(@words[a]))
      }
    }
}

spec fn Window.leads_to(self, stack: Stack, slot: Int) -> Bool {
  stack.height == 0 or @holds_at(stack.top, slot, stack.height - 1)
}

spec fn Window.is_in_its_stack(self, index: Int) -> Bool {
  (slot, level) = (slot_in(@words[index]), level_in(@words[index]))
  index_in(@words[index]) == index
    and is_off_the_border(slot)
    and level < @cells.stacks[slot].height
    and @covered[index].height == level
    and @leads_to(@covered[index], slot)
}

spec fn Cells.knows_neighbors(self) -> Bool {
  every slot in 0..width * width { @neighbors[width + slot] == @bits_around(slot) }
}

spec fn Cells.bits_around(self, slot: Int) -> u8 {
  bits_of(
    @is_occupied(slot + 1),
    @is_occupied(slot + width),
    @is_occupied(slot + width - 1),
    @is_occupied(slot - 1),
    @is_occupied(slot - width),
    @is_occupied(slot - width + 1),
  )
}

spec fn bits_of(a: Bool, b: Bool, c: Bool, d: Bool, e: Bool, f: Bool) -> u8 {
  opaque
  u8(Int(a) + 2 * Int(b) + 4 * Int(c) + 8 * Int(d) + 16 * Int(e) + 32 * Int(f))
}

spec fn Cells.is_occupied(self, slot: Int) -> Bool {
  0 <= slot < width * width and @stacks[slot].height > 0
}

spec fn Cells.has_flipped(self, before: Cells, slot: Int) -> Bool {
  every other in 0..width * width {
    (@is_occupied(other) != before.is_occupied(other)) == (other == slot)
  }
}

// The bit for the neighbor that's this many slots on, or 0 if that isn't a neighbor.
spec fn bit_toward(distance: Int) -> u8 {
  if distance == 1 { return 1 }
  if distance == width { return 2 }
  if distance == width - 1 { return 4 }
  if distance == -1 { return 8 }
  if distance == -width { return 16 }
  if distance == 1 - width { 32 } else { 0 }
}

// It's open around the pieces, and has those below this level, and the first few that are at it.
spec fn Window.has_dropped(self, pieces: [Piece], level: Int, count: Int) -> Bool {
  @is_open()
    and pieces.size <= max_pieces
    and (every piece in pieces { @is_well_inside(piece.cell) and piece.level < max_height })
    and every index in 0..max_pieces {
      @holds(index) == (index < pieces.size and pieces[index].level < level + Int(index < count))
        and if @holds(index) {
          @describes(@words[index], pieces[index])
        } else {
          @words[index] == index
        }
    }
}

proof fn has_each_level(window: Window, slot: Int, above: Int, level: Int) {
  require 0 <= above < max_pieces, window.holds(above), slot_in(window.words[above]) == slot
  require 0 <= level <= level_in(window.words[above])
  decreases level_in(window.words[above])
  claim any index in 0..max_pieces { window.holds_at(index, slot, level) }

  if level < level_in(window.words[above]) {
    has_each_level(window, slot, window.covered[above].top, level)
  }
}

// The stack in a cell's slot is the one that the pieces make there.
pub proof fn shows_the_height(
  window: Window,
  pieces: [Piece],
  lifted: Int?,
  cell: Cell,
  slot: Slot,
) {
  require window.shows(pieces, lifted), window.is_slot_of(slot, cell)
  claim has_height(pieces, lifted, cell, window.height(slot))
  claim (window.top(slot) is none) == (window.height(slot) == 0)
  claim if window.top(slot) is some(top) {
    stands_at(pieces, lifted, top, cell, window.height(slot) - 1)
  }
}

pub proof fn shows_the_neighbor(
  window: Window,
  pieces: [Piece],
  cell: Cell,
  slot: Slot,
  direction: Direction,
) {
  require window.shows(pieces, none), window.is_slot_of(slot, cell)
  claim window.neighbors(slot).has(direction) == stacks.has_neighbor(pieces, cell, direction)

  beside = slot + direction.dq + direction.dr * width
  prove window.neighbors(slot).has(direction) == window.cells.is_occupied(beside)

  prove every index, piece in pieces {
    (slot_in(window.words[index]) == beside)
      == (piece.cell.q == cell.q + direction.dq and piece.cell.r == cell.r + direction.dr)
  }
}

// So nothing is in or beside a cell that's outside.
pub proof fn shows_pieces_well_inside(window: Window, pieces: [Piece], lifted: Int?) {
  require window.shows(pieces, lifted)
  claim every index, piece in pieces { lifted == index or window.is_well_inside(piece.cell) }
}

proof fn flips_one_bit(before: Cells, after: Cells, slot: Slot, other: Slot) {
  require after.has_flipped(before, slot)
  claim after.bits_around(other) == before.bits_around(other) ^ bit_toward(slot - other)

  bits_flip(
    before.is_occupied(other + 1),
    before.is_occupied(other + width),
    before.is_occupied(other + width - 1),
    before.is_occupied(other - 1),
    before.is_occupied(other - width),
    before.is_occupied(other - width + 1),
  )
}

proof fn bits_flip(a: Bool, b: Bool, c: Bool, d: Bool, e: Bool, f: Bool) {
  spec bits = bits_of(a, b, c, d, e, f)
  claim bits ^ 1 == bits_of(not a, b, c, d, e, f) and bits ^ 2 == bits_of(a, not b, c, d, e, f)
  claim bits ^ 4 == bits_of(a, b, not c, d, e, f) and bits ^ 8 == bits_of(a, b, c, not d, e, f)
  claim bits ^ 16 == bits_of(a, b, c, d, not e, f) and bits ^ 32 == bits_of(a, b, c, d, e, not f)
}

pub proof fn is_at_rest_when_closed(window: Window) {
  require not window.is_open()
  claim window.is_at_rest()
}

pub proof fn words_are_the_pieces(window: Window, pieces: [Piece]) {
  require window.shows(pieces, none), is_stacked(pieces, none)
  claim window.is_at_rest()
  claim if every piece in pieces { piece.tile < packed.tile_limit } {
    are_apart(pieces_in(window.words), none) and are_alike(pieces_in(window.words), pieces)
  }

  prove every index in 0..max_pieces {
    packed.is_vacant(window.words[index]) == (index >= pieces.size)
  }

  prove piece_count(window.words) == pieces.size

  if every piece in pieces { piece.tile < packed.tile_limit } {
    prove shape.all_slid(pieces_in(window.words), window.corner_q, window.corner_r)
      == shape.all_slid(pieces, 0, 0)
    shape.any_slide_makes_alike(pieces_in(window.words), pieces, window.corner_q, window.corner_r)
  }
}

pub proof fn reordered_words_are_alike(window: Window, others: Words) {
  require are_words(window.words), are_words(others), are_apart(pieces_in(others), none)
  require every index in 0..max_pieces { window.has_word(others, index) }
  claim are_alike(pieces_in(others), pieces_in(window.words))

  // Each of the other pieces is somewhere among the window's.
  prove every index, piece in pieces_in(others) { pieces_in(window.words).has(piece) } by {
    prove window.has_word(others, index)
  }

  shape.finding_each_is_enough(pieces_in(others), pieces_in(window.words), 0, 0)
  shape.any_slide_makes_alike(pieces_in(others), pieces_in(window.words), 0, 0)
}
