// The stacks of tiles as they stand now. Every operation takes constant time, on average, however
// tall a stack is.
//
// While the position fits in a window, that's where its pieces are found. Otherwise the window is
// closed, and they're found in a hash table, which takes any position.

import ./center { Center }
import ./hex { Cell, Directions, Offset }
import ./packed
import ./piece { Piece, Tile }
import ./spots { Index, Spot, SpotTable }
import ./window { Window }

// `spots` is empty while the window is open. Otherwise it has each piece's index, once. A covered
// piece is listed under its level, and the top of a stack under `top_level`, so that one lookup
// finds it whatever the stack's height.
pub type Layout {
  pub readonly pieces: List<Piece>,
  pub readonly window: Window,
  spots: SpotTable,

  // How many more tiles are moved before a closed window is tried again. It goes on falling while
  // the window is open, so one that has lasted can open again at once, around where the tiles are.
  wait: Int,

  // How many tiles have numbers that are too large for the window's words.
  large_tiles: Int,
}

// A piece's index, which a move doesn't change, the piece as it was, and the level that it has now.
pub data Moved { index: Index, before: Piece, level: u32 }

const top_level = u32.max_value()

fn top_of(cell: Cell) -> Spot { Spot { cell, level: top_level } }

fn spot_when_covered(piece: Piece) -> Spot { Spot { cell: piece.cell, level: piece.level } }

// The tiles are stacked in their order.
pub fn Layout.new(setup: [(Tile, Cell)] = []) -> Layout {
  var layout = Layout {
    pieces: [],
    window: Window.new(),
    spots: SpotTable.unused(),
    wait: -reopening_price(packed.max_pieces),
    large_tiles: 0,
  }

  for (tile, cell) in setup { layout.place(tile, cell) }
  if not layout.window.is_open() { layout.try_window() }
  layout
}

// Whether the window's words describe the whole position.
pub inline fn Layout.is_packed(self) -> Bool { @window.is_open() and @large_tiles == 0 }

pub inline fn Layout.height(self, cell: Cell) -> Int {
  if @window.slot_of(cell) is some(slot) { return @window.height(slot) }
  @height_outside(cell)
}

pub inline fn Layout.top(self, cell: Cell) -> Tile? {
  if @window.slot_of(cell) is some(slot) { return @pieces[try @window.top(slot)].tile }
  @top_outside(cell)
}

pub inline fn Layout.tile_at(self, cell: Cell, level: u32) -> Tile? {
  if @window.slot_of(cell) is some(slot) { return @pieces[try @window.index_at(slot, level)].tile }
  @tile_outside(cell, level)
}

pub inline fn Layout.neighbors(self, cell: Cell) -> Directions {
  if @window.slot_of(cell) is some(slot) { return @window.neighbors(slot) }
  @neighbors_outside(cell)
}

// Returns whether the stacks are those that these pieces make, wherever they lie.
pub fn Layout.has_stacks_of(self, others: [Piece]) -> Bool {
  if others.size != @pieces.size { return false }
  if others == @pieces { return true }
  @has_all(others, Center.of(others).origin.offset_to(Center.of(@pieces).origin))
}

// Returns whether each piece's tile is at its level, in the cell that's offset from its own.
pub fn Layout.has_all(self, others: [Piece], offset: Offset) -> Bool {
  for index, other in others {
    cell = other.cell.shifted(offset) else return false

    // A piece often has the same index in both, which saves looking it up.
    if @pieces.get(index) == Piece { ..other, cell } { continue }
    if @tile_at(cell, other.level) != other.tile { return false }
  }

  true
}

// Puts a new tile on top of a cell. Its piece is the last in `pieces`.
pub fn Layout.place(edit self, tile: Tile, cell: Cell) {
  index = Index(@pieces.size)
  @make_room_for(tile)
  @pieces.push(Piece { tile, cell, level: 0 })
  _ = @drop(index, cell)
}

// Moves the top tile of one cell to the top of another, or returns none if there's no tile to move.
pub inline fn Layout.move(edit self, from: Cell, to: Cell) -> Moved? {
  if @window.slot_of(from) is some(start) and @window.room_at(to) is some(end) {
    index = try @window.lift(start)
    edit piece = @pieces[index]
    before = Piece { ..piece, cell: from }
    piece.level = @window.drop(index, piece.tile, end)
    piece.cell = to
    @wait -= 1
    return Moved { index: Index(index), before, level: piece.level }
  }

  @move_outside(from, to)
}

// Takes away a cell's top tile, and returns its index and its piece, or none if the cell is empty.
// The last piece takes over that index.
pub fn Layout.remove(edit self, cell: Cell) -> (Index, Piece)? {
  index = try @lift(cell)
  last = Index(@pieces.size - 1)
  if index != last { @renumber(last, index) }
  if @window.is_open() { @window.vacate(packed.Index(last)) }
  removed = @pieces.swap_remove(index)
  @large_tiles -= Int(removed.tile >= packed.tile_limit)
  (index, removed)
}

// Reverses a `remove`, including what it did to the order of the pieces.
pub fn Layout.put_back(edit self, index: Index, piece: Piece) {
  last = Index(@pieces.size)
  @make_room_for(piece.tile)
  @pieces.push(piece)
  if index != last {
    @renumber(index, last)
    @pieces.swap(index, last)
  }

  _ = @drop(index, piece.cell)
}

// Takes a cell's top piece out of the tables, and uncovers the one below it.
inline fn Layout.lift(edit self, cell: Cell) -> Index? {
  if @window.slot_of(cell) is some(slot) { return Index(try @window.lift(slot)) }
  @lift_outside(cell)
}

// Puts a piece that isn't in the tables on top of a cell, and returns its level.
inline fn Layout.drop(edit self, index: Index, cell: Cell) -> u32 {
  if @window.room_at(cell) is some(slot) {
    edit piece = @pieces[index]
    piece.level = @window.drop(packed.Index(index), piece.tile, slot)
    piece.cell = cell
    return piece.level
  }

  @drop_outside(index, cell)
}

// Lists a piece under the index that it's about to have.
fn Layout.renumber(edit self, index: Index, new_index: Index) {
  piece = @pieces[index]
  if @window.slot_of(piece.cell) is some(slot) {
    return @window.renumber(slot, packed.Index(index), packed.Index(new_index))
  }

  is_on_top = @spots.get(top_of(piece.cell)) == index
  _ = @spots.put(if is_on_top { top_of(piece.cell) } else { spot_when_covered(piece) }, new_index)
}

// The rest is for cells outside the window.

fn Layout.height_outside(self, cell: Cell) -> Int {
  @pieces[@spots.get(top_of(cell)) else return 0].level + 1
}

fn Layout.top_outside(self, cell: Cell) -> Tile? { @pieces[try @spots.get(top_of(cell))].tile }

fn Layout.tile_outside(self, cell: Cell, level: u32) -> Tile? {
  top = @pieces[try @spots.get(top_of(cell))]
  if level > top.level { return none }
  if level == top.level { return top.tile }
  @pieces[@spots.get(Spot { cell, level }) else panic("a stack has no gaps")].tile
}

fn Layout.neighbors_outside(self, cell: Cell) -> Directions { @spots.around(top_of(cell)) }

fn Layout.move_outside(edit self, from: Cell, to: Cell) -> Moved? {
  index = try @lift(from)
  before = @pieces[index]
  Moved { index, before, level: @drop(index, to) }
}

inline fn Layout.lift_outside(edit self, cell: Cell) -> Index? {
  index = try @spots.remove(top_of(cell))
  level = @pieces[index].level
  if level > 0 {
    below = @spots.remove(Spot { cell, level: level - 1 }) else panic("a stack has no gaps")
    _ = @spots.put(top_of(cell), below)
  }

  index
}

inline fn Layout.drop_outside(edit self, index: Index, cell: Cell) -> u32 {
  if @window.is_open() { @leave_window(lifted: index) }
  var level: u32 = 0
  if @spots.put(top_of(cell), index) is some(below) {
    _ = @spots.put(spot_when_covered(@pieces[below]), below)
    level = @pieces[below].level + 1
  }

  @pieces[index] = Piece { tile: @pieces[index].tile, cell, level }
  @wait -= 1
  if @wait <= 0 { @try_window() }
  level
}

inline fn Layout.make_room_for(edit self, tile: Tile) {
  @large_tiles += Int(tile >= packed.tile_limit)
  if @window.is_open() and @pieces.size == packed.max_pieces { @leave_window(lifted: none) }
}

// Lists every piece in `spots` instead, apart from one that's in the middle of a move.
fn Layout.leave_window(edit self, lifted: Index?) {
  @spots = SpotTable.new()
  for index, piece in @pieces {
    if Index(index) == lifted { continue }
    is_on_top = piece.level + 1 == @height(piece.cell)
    spot = if is_on_top { top_of(piece.cell) } else { spot_when_covered(piece) }
    _ = @spots.put(spot, Index(index))
  }

  @window.close(@pieces)
  @wait = max(@wait + reopening_price(@pieces.size), 0)
}

// Changing tables takes time for each piece, so a tile that keeps leaving mustn't cause it often. A
// new layout starts with the price of one change, since its first tile may be anywhere.
fn reopening_price(piece_count: Size) -> Int { 16 * (piece_count + 4) }

fn Layout.try_window(edit self) {
  if @window.open(@pieces) { @spots = SpotTable.unused() } else { @wait = packed.max_pieces }
}
