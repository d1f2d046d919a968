// A flat table with a slot for each cell of a 64 by 64 patch, for a position that's small enough to
// lie within one. A cell's slot is just its distance from the corner, so cells never collide, and
// each slot also knows which of its neighbors are occupied. Most questions take one load.

part proofs/window

import masks
import ./hex { Cell, Direction, Directions }
import ./packed {
  Index, Slot, Word, Words, are_words, index_in, level_in, max_height, max_pieces, piece_count,
  piece_in, pieces_in, slot_in, tile_in, width,
}
import ./piece { Piece, Tile }
import ./shape { are_alike }
import ./stacks { are_apart, has_height, is_stacked, is_standing, stands_at }

// `top` is the top piece's index, unless the height is 0.
type Stack { height: Height = 0, top: SmallIndex = 0 }
type Height = u8 where it <= max_height
type DirectionBits = u8 where it < 64
type SmallIndex = u8 where it < max_pieces

// A move changes twelve cells' neighbors. Those are kept apart from the stacks, so that reading a
// stack never has to wait for one. They have a spare row at each end, which saves testing the
// range.
type Cells { stacks: [Stack; width * width], neighbors: [DirectionBits; width * (width + 2)] }

// The corner of a closed window, which is so far off the grid that no cell is inside.
const nowhere = 1 << 40

type Coordinate = Int where -nowhere <= it <= nowhere

pub type Window {
  corner_q: Coordinate = -width / 2,
  corner_r: Coordinate = -width / 2,
  cells: Box<Cells> =
    Box.of(Cells { stacks: [Stack {}; width * width], neighbors: [0; width * (width + 2)] }),

  // These two are by the pieces' indexes. `covered` has the stack that each piece lies on.
  pub readonly words: Words = packed.no_pieces,
  covered: [Stack; max_pieces] = [Stack {}; max_pieces],

  // The indexes of the pieces that are on its stacks.
  held: ProofOnly<SpecSet<Int>> = proof_only(SpecSet<Int>()),
}
  claim @is_linked()
  claim @cells.knows_neighbors()
  claim @is_open() or @is_empty()

pub spec fn Window.holds(self, index: Int) -> Bool { @held.has(index) }

pub spec fn Window.holds_at(self, index: Int, slot: Int, level: Int) -> Bool {
  0 <= index < max_pieces
    and @holds(index)
    and slot_in(@words[index]) == slot
    and level_in(@words[index]) == level
}

pub spec fn Window.is_empty(self) -> Bool {
  every index in 0..max_pieces { not @holds(index) and @words[index] == index }
}

// A piece is in the window at the place that its word gives.
pub spec fn Window.describes(self, word: Word, piece: Piece) -> Bool {
  @is_slot_of(slot_in(word), piece.cell)
    and level_in(word) == piece.level
    and tile_in(word) == piece.tile % packed.tile_limit
}

pub spec fn Window.is_slot_of(self, slot: Int, cell: Cell) -> Bool {
  cell.q == @corner_q + slot % width and cell.r == @corner_r + slot / width
}

pub spec fn Window.has_inside(self, cell: Cell) -> Bool {
  0 <= cell.q - @corner_q < width and 0 <= cell.r - @corner_r < width
}

pub spec fn Window.has_corner_of(self, other: Window) -> Bool {
  @corner_q == other.corner_q and @corner_r == other.corner_r
}

// It has just these pieces, apart from the lifted one.
pub spec fn Window.shows(self, pieces: [Piece], lifted: Int?) -> Bool {
  @is_open() and pieces.size <= max_pieces and every index in 0..max_pieces {
    @holds(index) == is_standing(pieces, lifted, index)
      and (not @holds(index) or @describes(@words[index], pieces[index]))
      and (index < pieces.size or @words[index] == index)
  }
}

pub spec fn is_off_the_border(slot: Int) -> Bool {
  0 < slot % width < width - 1 and 0 < slot / width < width - 1
}

// Returns an empty window that's open around (0, 0).
pub fn Window.new() -> Window {
  claim result.shows([], none)

  Window {}
}

pub inline fn Window.is_open(self) -> Bool { @corner_q != nowhere }

// Opens a closed window around the pieces, and returns true, if they all fit in it.
pub fn Window.open(edit self, pieces: [Piece]) -> Bool {
  proved require not @is_open() and is_stacked(pieces, none)
  claim never panics
  claim terminates
  claim if result { @shows(pieces, none) } else { not @is_open() }

  if pieces.size > max_pieces { return false }
  first = pieces.first()?.cell else Cell { q: 0, r: 0 }
  var low = first, high = first, tallest: u32 = 0
  for done, piece in pieces {
    invariant low.q <= high.q and low.r <= high.r and tallest < max_height
    invariant every seen in pieces[..done] {
      low.q <= seen.cell.q <= high.q and low.r <= seen.cell.r <= high.r and seen.level <= tallest
    }

    if piece.level >= max_height { return false }
    low = Cell { q: min(low.q, piece.cell.q), r: min(low.r, piece.cell.r) }
    high = Cell { q: max(high.q, piece.cell.q), r: max(high.r, piece.cell.r) }
    tallest = max(tallest, piece.level)
  }

  span = low.offset_to(high)
  if max(span.dq, span.dr) >= width - 2 { return false }
  @corner_q = low.q - (width - 1 - span.dq) / 2
  @corner_r = low.r - (width - 1 - span.dr) / 2
  for level in 0..tallest + 1 {
    for index, piece in pieces {
      invariant @has_dropped(pieces, level, index)

      if piece.level == level { @drop_next(proof_only(pieces), Index(index), piece) }
    }
  }

  true
}

pub spec fn Window.is_well_inside(self, cell: Cell) -> Bool {
  0 < cell.q - @corner_q < width - 1 and 0 < cell.r - @corner_r < width - 1
}

// Puts back a piece whose stack has been built up to its level.
fn Window.drop_next(edit self, pieces: ProofOnly<[Piece]>, index: Index, piece: Piece) {
  proved require pieces.get(index) == piece and is_stacked(pieces, none)
  proved require @has_dropped(pieces, piece.level, index)
  claim never panics
  claim @has_dropped(pieces, piece.level, index + 1)

  spec slot = (piece.cell.r - @corner_r) * width + piece.cell.q - @corner_q
  prove @is_slot_of(slot, piece.cell)
  proof if @cells.stacks[slot].height > piece.level {
    stacks.has_every_level(pieces, none, piece.cell, @cells.stacks[slot].height - 1, piece.level)
    has_each_level(self, slot, @cells.stacks[slot].top, piece.level)
  }

  prove @cells.stacks[slot].height == piece.level
  _ = @drop(index, piece.tile, @room_at(piece.cell) else panic("the pieces fit"))
}

// Empties the window, which has no pieces but these, and then has no cell inside it.
pub fn Window.close(edit self, pieces: [Piece]) {
  proved require every index in 0..max_pieces {
    not @holds(index)
      or (index < pieces.size and @is_slot_of(slot_in(@words[index]), pieces[index].cell))
  }

  claim never panics
  claim terminates
  claim not @is_open()

  for done, piece in pieces {
    // Clearing a stack leaves the later pieces in the slots that they had.
    invariant @has_corner_of(old self) and @words == old @words
    invariant every index in 0..max_pieces {
      not @holds(index) or (index >= done and (old self).holds(index))
    }

    if @slot_of(piece.cell) is some(slot) { @clear(slot) }
  }

  // It holds no piece now.
  prove every index in 0..max_pieces { not @holds(index) }

  // So no stack leads to a word that's overwritten.
  prove every slot in 0..width * width { @cells.stacks[slot].height == 0 }
  @words = packed.no_pieces
  prove every index in 0..max_pieces { @words[index] == index }
  (@corner_q, @corner_r) = (nowhere, nowhere)
}

fn Window.clear(edit self, slot: Slot) {
  claim never panics
  claim terminates
  claim @has_corner_of(old self) and @words == old @words
  claim every index in 0..max_pieces {
    not @holds(index) or ((old self).holds(index) and slot_in(@words[index]) != slot)
  }

  while @height(slot) > 0 {
    invariant @has_corner_of(old self) and @words == old @words
    decreases @height(slot)

    _ = @lift(slot)
  }
}

// Returns none for a cell that's outside.
pub inline fn Window.slot_of(self, cell: Cell) -> Slot? {
  claim never panics
  claim (result is not none) == @has_inside(cell)
  claim if result is some(slot) { @is_slot_of(slot, cell) and @is_open() }

  (column, row) = (u64.wrap(cell.q - @corner_q), u64.wrap(cell.r - @corner_r))
  if (column | row) < width { Slot(row * width + column) } else { none }
}

// Returns a cell's slot if that can take another tile. The border can't, so that every tile's
// neighbors are inside too.
pub inline fn Window.room_at(self, cell: Cell) -> Slot? {
  claim never panics
  claim if result is some(slot) { @is_slot_of(slot, cell) and @has_room_at(slot) }

  (column, row) = (cell.q - @corner_q, cell.r - @corner_r)
  if not (0 < column < width - 1 and 0 < row < width - 1) { return none }
  slot = Slot(row * width + column)
  if @height(slot) < max_height { slot } else { none }
}

pub spec fn Window.has_room_at(self, slot: Slot) -> Bool {
  @is_open() and is_off_the_border(slot) and @height(slot) < max_height
}

pub inline fn Window.height(self, slot: Slot) -> u32 { @cells.stacks[slot].height }

pub inline fn Window.neighbors(self, slot: Slot) -> Directions {
  Directions { bits: @cells.neighbors[width + slot] }
}

pub inline fn Window.top(self, slot: Slot) -> Index? {
  stack = @cells.stacks[slot]
  if stack.height > 0 { stack.top } else { none }
}

pub inline fn Window.index_at(self, slot: Slot, level: u32) -> Index? {
  claim never panics
  claim terminates
  claim (result is none) == (level >= @height(slot))
  claim if result is some(index) { @holds_at(index, slot, level) }

  var stack = @cells.stacks[slot]
  if level >= stack.height { return none }
  while stack.height > level + 1 {
    invariant stack.height > level and @leads_to(stack, slot)
    decreases stack.height

    stack = @covered[stack.top]
  }

  stack.top
}

// Returns whether the window has just these words, but perhaps under other indexes.
pub fn Window.has_reordered(self, others: Words) -> Bool {
  proved require @is_at_rest() and are_words(others)
  claim never panics
  claim terminates
  claim if result {
    every index in 0..max_pieces { @has_word(others, index) }
  }

  var changed = packed.differences(@words, others)
  while changed != 0 {
    invariant every index in 0..max_pieces { has_bit(changed, index) or @has_word(others, index) }
    decreases changed

    index = changed.trailing_zeros()
    other = others[index]
    if packed.is_vacant(other) or packed.is_vacant(@words[index]) { return false }
    found = @index_at(packed.slot_in(other), packed.level_in(other)) else return false
    if packed.tile_in(@words[found]) != packed.tile_in(other) { return false }
    prove piece_in(@words[found]) == piece_in(other)
    proof packed.clears_the_lowest_bit(changed)
    changed = masks.clear_first_set_bit(changed)
  }

  true
}

// No piece is lifted, so the words are just those of the pieces that it holds.
pub spec fn Window.is_at_rest(self) -> Bool {
  are_words(@words)
    and every index in 0..max_pieces { @holds(index) == (index < piece_count(@words)) }
}

pub spec fn Window.has_word(self, others: Words, index: Index) -> Bool {
  packed.is_vacant(others[index]) == packed.is_vacant(@words[index])
    and (packed.is_vacant(others[index])
      or any found in 0..piece_count(@words) { piece_in(@words[found]) == piece_in(others[index]) })
}

// Puts a piece on top of a stack that has room, and returns its level.
pub inline fn Window.drop(edit self, index: Index, tile: Tile, slot: Slot) -> u32 {
  proved require @has_room_at(slot) and not @holds(index)
  claim never panics
  claim result == (old self).height(slot) and @holds_at(index, slot, result)
  claim tile_in(@words[index]) == tile % packed.tile_limit
  claim @differs_only_at(old self, index)

  edit cells = @cells.value
  below = cells.stacks[slot]
  cells.stacks[slot] = Stack { height: below.height + 1, top: u8(index) }
  if below.height == 0 { cells.tell_neighbors(slot, proof_only(old @cells.value)) }
  @words[index] = packed.word(index, slot, below.height, tile % packed.tile_limit)
  @covered[index] = below
  @held = proof_only(@held.with_key(index))
  below.height
}

pub spec fn Window.differs_only_at(self, before: Window, changed: Int) -> Bool {
  @has_corner_of(before) and every index in 0..max_pieces {
    index == changed
      or (@holds(index) == before.holds(index) and @words[index] == before.words[index])
  }
}

// Takes the top piece off a stack, and returns its index. Its word stays until it's dropped again,
// or its index is vacated.
pub inline fn Window.lift(edit self, slot: Slot) -> Index? {
  claim never panics
  claim result == (old self).top(slot) and @words == old @words
  claim if result is none { identical(self, old self) }
  claim if result is some(index) {
    not @holds(index)
      and @differs_only_at(old self, index)
      and @height(slot) == (old self).height(slot) - 1
  }

  claim every other: Slot { other == slot or @height(other) == (old self).height(other) }

  edit cells = @cells.value
  stack = cells.stacks[slot]
  if stack.height == 0 { return none }
  cells.stacks[slot] = @covered[stack.top]
  if stack.height == 1 { cells.tell_neighbors(slot, proof_only(old @cells.value)) }
  @held = proof_only(@held.without(stack.top))
  stack.top
}

pub fn Window.vacate(edit self, index: Index) {
  proved require not @holds(index)
  claim never panics
  claim @differs_only_at(old self, index) and not @holds(index) and @words[index] == index

  @words[index] = packed.vacant(index)
}

// Gives a piece in this slot an index that isn't in use.
pub fn Window.renumber(edit self, slot: Slot, index: Index, new_index: Index) {
  spec word = old @words[index]
  proved require @holds(index) and slot_in(word) == slot and not @holds(new_index)
  claim never panics
  claim terminates
  claim @has_corner_of(old self) and not @holds(index)
  claim @holds_at(new_index, slot, level_in(word)) and tile_in(@words[new_index]) == tile_in(word)
  claim every other in 0..max_pieces {
    other == new_index
      or (@words[other] == old @words[other]
        and (other == index or @holds(other) == (old self).holds(other)))
  }

  var above = @cells.stacks[slot].top
  if above == index {
    @cells.stacks[slot].top = u8(new_index)
  } else {
    while @covered[above].top != index {
      invariant @holds(above) and slot_in(@words[above]) == slot
      invariant level_in(@words[above]) > level_in(word)
      decreases level_in(@words[above])

      above = @covered[above].top
    }

    @covered[above].top = u8(new_index)
  }

  @words[new_index] = packed.renumbered(@words[index], new_index)
  @covered[new_index] = @covered[index]
  @held = proof_only(@held.without(index).with_key(new_index))
}

// A cell has become occupied or empty, so each neighbor flips its bit for the way back to it.
inline fn Cells.tell_neighbors(edit self, slot: Slot, before: ProofOnly<Cells>) {
  proved require before.knows_neighbors()
    and @has_flipped(before, slot)
    and @neighbors == before.neighbors
  claim never panics
  claim @stacks == old @stacks and @knows_neighbors()

  center = width + slot
  @neighbors[center - 1] ^= 1
  @neighbors[center - width] ^= 2
  @neighbors[center + 1 - width] ^= 4
  @neighbors[center + 1] ^= 8
  @neighbors[center + width] ^= 16
  @neighbors[center - 1 + width] ^= 32

  prove every other in 0..width * width { @neighbors[width + other] == @bits_around(other) } by {
    flips_one_bit(before, self, slot, other)
  }
}
