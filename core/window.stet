// A flat table with a slot for each cell of a 64 by 64 patch, for a position that's small enough to
// lie within one. A cell's slot is just its distance from the corner, so cells never collide, and
// each slot also knows which of its neighbors are occupied. Most questions take one load.

import masks
import ./hex { Cell, Directions }
import ./packed { Index, Slot, Words, max_height, max_pieces, width }
import ./piece { Piece, Tile }

// `top` is the top piece's index, unless the height is 0.
type Stack { height: Height = 0, top: SmallIndex = 0 }
type Height = u8 where it <= max_height
type DirectionBits = u8 where it < 64
type SmallIndex = u8 where it < max_pieces

// A move changes twelve cells' neighbors. Those are kept apart from the stacks, so that reading a
// stack never has to wait for one. They have a spare row at each end, which saves testing the
// range.
type Cells { stacks: [Stack; width * width], neighbors: [DirectionBits; width * (width + 2)] }

// The corner of a closed window, which is so far off the grid that no cell is inside.
const nowhere = 1 << 40

type Coordinate = Int where -nowhere <= it <= nowhere

pub type Window {
  corner_q: Coordinate = -width / 2,
  corner_r: Coordinate = -width / 2,
  cells: Box<Cells> =
    Box.of(Cells { stacks: [Stack {}; width * width], neighbors: [0; width * (width + 2)] }),

  // These two are by the pieces' indexes. `covered` has the stack that each piece lies on.
  pub readonly words: Words = packed.no_pieces,
  covered: [Stack; max_pieces] = [Stack {}; max_pieces],
}

// Returns an empty window that's open around (0, 0).
pub fn Window.new() -> Window { Window {} }

pub inline fn Window.is_open(self) -> Bool { @corner_q != nowhere }

// Opens a closed window around the pieces, and returns true, if they all fit in it.
pub fn Window.open(edit self, pieces: [Piece]) -> Bool {
  if pieces.size > max_pieces { return false }
  first = pieces.first()?.cell else Cell { q: 0, r: 0 }
  var low = first, high = first, tallest: u32 = 0
  for piece in pieces {
    if piece.level >= max_height { return false }
    low = Cell { q: min(low.q, piece.cell.q), r: min(low.r, piece.cell.r) }
    high = Cell { q: max(high.q, piece.cell.q), r: max(high.r, piece.cell.r) }
    tallest = max(tallest, piece.level)
  }

  span = low.offset_to(high)
  if max(span.dq, span.dr) >= width - 2 { return false }
  @corner_q = low.q - (width - 1 - span.dq) / 2
  @corner_r = low.r - (width - 1 - span.dr) / 2
  for level in 0..=tallest {
    for index, piece in pieces {
      if piece.level != level { continue }
      _ = @drop(Index(index), piece.tile, @room_at(piece.cell) else panic("the pieces fit"))
    }
  }

  true
}

// Empties the window, which has no pieces but these, and then has no cell inside it.
pub fn Window.close(edit self, pieces: [Piece]) {
  for piece in pieces {
    if @slot_of(piece.cell) is some(slot) { _ = @lift(slot) }
  }

  @words = packed.no_pieces
  (@corner_q, @corner_r) = (nowhere, nowhere)
}

// Returns none for a cell that's outside.
pub inline fn Window.slot_of(self, cell: Cell) -> Slot? {
  (column, row) = (u64.wrap(cell.q - @corner_q), u64.wrap(cell.r - @corner_r))
  if (column | row) < width { Slot(row * width + column) } else { none }
}

// Returns a cell's slot if that can take another tile. The border can't, so that every tile's
// neighbors are inside too.
pub inline fn Window.room_at(self, cell: Cell) -> Slot? {
  (column, row) = (cell.q - @corner_q, cell.r - @corner_r)
  if not (0 < column < width - 1 and 0 < row < width - 1) { return none }
  slot = Slot(row * width + column)
  if @height(slot) < max_height { slot } else { none }
}

pub inline fn Window.height(self, slot: Slot) -> u32 { @cells.stacks[slot].height }

pub inline fn Window.neighbors(self, slot: Slot) -> Directions {
  Directions { bits: @cells.neighbors[width + slot] }
}

pub inline fn Window.top(self, slot: Slot) -> Index? {
  stack = @cells.stacks[slot]
  if stack.height > 0 { stack.top } else { none }
}

pub inline fn Window.index_at(self, slot: Slot, level: u32) -> Index? {
  var stack = @cells.stacks[slot]
  if level >= stack.height { return none }
  while stack.height > level + 1 { stack = @covered[stack.top] }
  stack.top
}

// Returns whether the window has just these words, but perhaps under other indexes.
pub fn Window.has_reordered(self, others: Words) -> Bool {
  var changed = packed.differences(@words, others)
  while changed != 0 {
    index = changed.trailing_zeros()
    other = others[index]
    if packed.is_vacant(other) or packed.is_vacant(@words[index]) { return false }
    found = @index_at(packed.slot_in(other), packed.level_in(other)) else return false
    if packed.tile_in(@words[found]) != packed.tile_in(other) { return false }
    changed = masks.clear_first_set_bit(changed)
  }

  true
}

// Puts a piece on top of a stack that has room, and returns its level.
pub inline fn Window.drop(edit self, index: Index, tile: Tile, slot: Slot) -> u32 {
  edit cells = @cells.value
  below = cells.stacks[slot]
  cells.stacks[slot] = Stack { height: below.height + 1, top: u8(index) }
  if below.height == 0 { cells.tell_neighbors(slot) }
  @words[index] = packed.word(index, slot, below.height, tile % packed.tile_limit)
  @covered[index] = below
  below.height
}

// Takes the top piece off a stack, and returns its index. Its word stays until it's dropped again,
// or its index is vacated.
pub inline fn Window.lift(edit self, slot: Slot) -> Index? {
  edit cells = @cells.value
  stack = cells.stacks[slot]
  if stack.height == 0 { return none }
  cells.stacks[slot] = @covered[stack.top]
  if stack.height == 1 { cells.tell_neighbors(slot) }
  stack.top
}

pub fn Window.vacate(edit self, index: Index) { @words[index] = packed.vacant(index) }

// Gives a piece in this slot an index that isn't in use.
pub fn Window.renumber(edit self, slot: Slot, index: Index, new_index: Index) {
  @words[new_index] = @words[index] ^ u32(index ^ new_index)
  @covered[new_index] = @covered[index]
  var above = @cells.stacks[slot].top
  if above == index {
    @cells.stacks[slot].top = u8(new_index)
  } else {
    while @covered[above].top != index { above = @covered[above].top }
    @covered[above].top = u8(new_index)
  }
}

// A cell has become occupied or empty, so each neighbor flips its bit for the way back to it.
inline fn Cells.tell_neighbors(edit self, slot: Slot) {
  center = width + slot
  @neighbors[center - 1] ^= 1
  @neighbors[center - width] ^= 2
  @neighbors[center + 1 - width] ^= 4
  @neighbors[center + 1] ^= 8
  @neighbors[center + width] ^= 16
  @neighbors[center - 1 + width] ^= 32
}
