// The stacks of tiles as they stand now. Every operation takes constant time, on average, however
// tall a stack is.
//
// While the position fits in a window, that's where its pieces are found. Otherwise the window is
// closed, and they're found in a hash table, which takes any position.

part proofs/layout

import ./center { Center, origin_is_the_mean }
import ./hex { Cell, Direction, Directions, Offset }
import ./limits { too_many }
import ./packed
import ./piece { Piece, Tile }
import ./shape { are_alike, are_among, finding_each_is_enough }
import ./spots { Index, Spot, SpotTable }
import ./stacks {
  are_apart, cells_of, has_height, has_neighbor, height_in, is_placed, is_stacked, is_standing,
  is_tile_at, is_top_of, stands_at, top_in,
}
import ./window { Window, shows_pieces_well_inside, shows_the_height, shows_the_neighbor }

// `spots` is empty while the window is open. Otherwise it has each piece's index, once. A covered
// piece is listed under its level, and the top of a stack under `top_level`, so that one lookup
// finds it whatever the stack's height.
pub type Layout {
  pub readonly pieces: List<Piece>,
  pub readonly window: Window,
  spots: SpotTable,

  // How many more tiles are moved before a closed window is tried again. It goes on falling while
  // the window is open, so one that has lasted can open again at once, around where the tiles are.
  // It may wrap, since no answer depends on it.
  wait: Int,

  // How many tiles have numbers that are too large for the window's words.
  large_tiles: Int,
}

// The tables show just what's in `pieces`. This isn't a claim on the type, since the private
// methods are called in the middle of a move.
pub spec fn Layout.is_valid(self) -> Bool {
  opaque
  @lists(@pieces, none) and @large_tiles == large_tiles_in(@pieces)
}

const max_tiles = u32.max_value()

// A piece's index, which a move doesn't change, the piece as it was, and the level that it has now.
pub data Moved { index: Index, before: Piece, level: u32 }

const top_level = u32.max_value()

pub fn top_of(cell: Cell) -> Spot { Spot { cell, level: top_level } }

fn spot_when_covered(piece: Piece) -> Spot { Spot { cell: piece.cell, level: piece.level } }

// The tiles are stacked in their order.
pub fn Layout.new(setup: [(Tile, Cell)] = []) -> Layout {
  claim never panics except [too_many]
  claim terminates
  claim result.is_valid() and is_set_up(result.pieces, setup)

  var layout = Layout {
    pieces: [],
    window: Window.new(),
    spots: SpotTable.unused(),
    wait: -reopening_price(packed.max_pieces),
    large_tiles: 0,
  }

  for (tile, cell) in setup { layout.place(tile, cell) }
  if not layout.window.is_open() { layout.try_window() }
  layout
}

pub spec fn is_set_up(pieces: [Piece], setup: [(Tile, Cell)]) -> Bool {
  pieces.size == setup.size and every index, piece in pieces {
    (piece.tile, piece.cell) == setup[index]
      and piece.level == height_in(pieces[..index], piece.cell)
  }
}

// Whether the window's words describe the whole position.
pub inline fn Layout.is_packed(self) -> Bool { @window.is_open() and @large_tiles == 0 }

pub inline fn Layout.height(self, cell: Cell) -> Int {
  proved require @is_valid()
  claim never panics
  claim terminates
  claim result == height_in(@pieces, cell)

  proof counts_the_stack(self, cell)
  if @window.slot_of(cell) is some(slot) { return @window.height(slot) }
  @height_outside(cell)
}

pub inline fn Layout.top(self, cell: Cell) -> Tile? {
  proved require @is_valid()
  claim never panics
  claim terminates
  claim is_tile_at(@pieces, cell, height_in(@pieces, cell) - 1, result)
  claim (result is none) == (height_in(@pieces, cell) == 0)

  proof counts_the_stack(self, cell)
  if @window.slot_of(cell) is some(slot) { return @pieces[try @window.top(slot)].tile }
  @top_outside(cell)
}

// The occupied cells, for claims.
pub spec fn Layout.cells(self) -> [Cell] { cells_of(@pieces) }

// Returns where a cell's top piece is in `pieces`, which gives each occupied cell its own number.
pub inline fn Layout.top_index(self, cell: Cell) -> Index? {
  proved require @is_valid()
  claim never panics
  claim terminates
  claim result == top_in(@pieces, cell) and (result is not none) == @cells().has(cell)

  top = @find_top(cell)

  // No two pieces are in one place, so a cell has only one top.
  proof has_stacks(self)

  // Without this step, the proof takes a long search.
  proof stacks.has_one_top(@pieces, cell, top)
  top
}

pub inline fn Layout.top_beside(self, cell: Cell, direction: Direction) -> Index? {
  proved require @is_valid()

  @top_index(try cell.neighbor(direction))
}

inline fn Layout.find_top(self, cell: Cell) -> Index? {
  proved require @is_valid()
  claim never panics
  claim terminates
  claim if result is some(index) {
    is_top_of(@pieces, index, cell)
  } else {
    height_in(@pieces, cell) == 0
  }

  proof counts_the_stack(self, cell)
  if @window.slot_of(cell) is some(slot) { return Index(try @window.top(slot)) }
  @top_index_outside(cell)
}

pub inline fn Layout.tile_at(self, cell: Cell, level: u32) -> Tile? {
  proved require @is_valid()
  claim never panics
  claim terminates
  claim is_tile_at(@pieces, cell, level, result)

  if @window.slot_of(cell) is some(slot) { return @pieces[try @window.index_at(slot, level)].tile }
  @tile_outside(cell, level)
}

pub inline fn Layout.neighbors(self, cell: Cell) -> Directions {
  proved require @is_valid()
  claim never panics
  claim terminates
  claim every direction: Direction {
    result.has(direction) == has_neighbor(@pieces, cell, direction)
  }

  if @window.slot_of(cell) is some(slot) {
    prove every direction: Direction {
      @window.neighbors(slot).has(direction) == has_neighbor(@pieces, cell, direction)
    } by {
      shows_the_neighbor(@window, @pieces, cell, slot, direction)
    }

    return @window.neighbors(slot)
  }

  @neighbors_outside(cell)
}

// Returns whether the stacks are those that these pieces make, wherever they lie.
pub fn Layout.has_stacks_of(self, others: [Piece]) -> Bool {
  proved require @is_valid()
  claim never panics
  claim terminates
  claim if are_apart(others, none) { result == are_alike(others, @pieces) }

  spec dq = shape.mean_q(@pieces) - shape.mean_q(others)
  spec dr = shape.mean_r(@pieces) - shape.mean_r(others)
  proof if are_apart(others, none) { finding_each_is_enough(others, @pieces, dq, dr) }
  if others.size != @pieces.size { return false }
  if others == @pieces { return true }
  (theirs, ours) = (Center.of(others), Center.of(@pieces))
  proof origin_is_the_mean(theirs, others)
  @has_all(others, theirs.origin.offset_to(ours.origin))
}

// Returns whether each piece's tile is at its level, in the cell that's offset from its own.
pub fn Layout.has_all(self, others: [Piece], offset: Offset) -> Bool {
  proved require @is_valid()
  claim never panics
  claim terminates
  claim result == are_among(others, @pieces, offset.dq, offset.dr)

  for index, other in others {
    cell = other.cell.shifted(offset) else return false

    // A piece often has the same index in both, which saves looking it up.
    if @pieces.get(index) == Piece { ..other, cell } { continue }
    if @tile_at(cell, other.level) != other.tile { return false }
  }

  true
}

// Puts a new tile on top of a cell. Its piece is the last in `pieces`.
pub fn Layout.place(edit self, tile: Tile, cell: Cell) {
  proved require @is_valid()
  claim never panics except [too_many]
  claim terminates
  claim @is_valid() and is_placed(@pieces, old @pieces, tile, cell)

  if @pieces.size == max_tiles { too_many("tiles", @pieces.size) }
  index = Index(@pieces.size)
  @push_lifted(Piece { tile, cell, level: 0 })
  _ = @drop(index, cell)
}

// Moves the top tile of one cell to the top of another, or returns none if there's no tile to move.
pub inline fn Layout.move(edit self, from: Cell, to: Cell) -> Moved? {
  proved require @is_valid()
  claim never panics
  claim terminates
  claim @is_valid() and (result is none) == (height_in(old @pieces, from) == 0)
  claim if result is some(moved) {
    moved.explains(@pieces, old @pieces, from, to)
  } else {
    identical(self, old self)
  }

  if @window.slot_of(from) is some(start) and @window.room_at(to) is some(end) {
    index = Index(try @lift_inside(proof_only(from), start))
    before = Piece { ..@pieces[index], cell: from }
    level = @drop_inside(index, to, end)
    @wait = @wait -% 1
    return Moved { index, before, level }
  }

  @move_outside(from, to)
}

pub spec fn Moved.explains(self, after: [Piece], before: [Piece], from: Cell, to: Cell) -> Bool {
  stacks.is_moved(after, before, @index, from, to)
    and @before == before[@index]
    and @level == after[@index].level
}

// Takes away a cell's top tile, and returns its index and its piece, or none if the cell is empty.
// The last piece takes over that index.
pub fn Layout.remove(edit self, cell: Cell) -> (Index, Piece)? {
  proved require @is_valid()
  claim never panics
  claim terminates
  claim @is_valid() and (result is none) == (height_in(old @pieces, cell) == 0)
  claim if result is some((index, piece)) {
    is_top_of(old @pieces, index, cell)
      and piece == (old @pieces)[index]
      and @pieces == (old @pieces).swap_removed(index)
  } else {
    identical(self, old self)
  }

  index = try @lift(cell)
  last = Index(@pieces.size - 1)
  if index != last { @renumber(last, index) }
  (index, @pop_lifted())
}

// Reverses a `remove`, including what it did to the order of the pieces.
pub fn Layout.put_back(edit self, index: Index, piece: Piece) {
  proved require @is_valid() and index <= @pieces.size < max_tiles
  claim never panics
  claim terminates
  claim @is_valid() and is_top_of(@pieces, index, piece.cell) and @pieces[index].tile == piece.tile
  claim @pieces == (old @pieces + [@pieces[index]]).swapped(index, old @pieces.size)

  last = Index(@pieces.size)
  @push_lifted(piece)
  if index != last { @renumber(index, last) }
  _ = @drop(index, piece.cell)
}

// Adds a piece to the list, but to no stack.
inline fn Layout.push_lifted(edit self, piece: Piece) {
  proved require @is_valid() and @pieces.size < max_tiles
  claim never panics
  claim terminates
  claim @pieces == old @pieces + [piece] and @is_valid_without(old @pieces.size)

  if @window.is_open() and @pieces.size == packed.max_pieces { @leave_window(lifted: none) }
  proof stacks.a_lifted_piece_adds_nothing(@pieces, piece)
  @large_tiles += Int(piece.tile >= packed.tile_limit)
  @pieces.push(piece)
}

// Takes the last piece, which is on no stack, off the list.
inline fn Layout.pop_lifted(edit self) -> Piece {
  proved require @is_valid_without(@pieces.size - 1)
  claim never panics
  claim terminates
  claim old @pieces == @pieces + [result] and @is_valid()

  piece = @pieces.pop() else panic("a piece is lifted")
  proof stacks.a_lifted_piece_adds_nothing(@pieces, piece)
  if @window.is_open() { @window.vacate(packed.Index(@pieces.size)) }
  @large_tiles -= Int(piece.tile >= packed.tile_limit)
  piece
}

// Takes a cell's top piece out of the tables, and uncovers the one below it.
inline fn Layout.lift(edit self, cell: Cell) -> Index? {
  proved require @is_valid()
  claim never panics
  claim terminates
  claim @has_lifted(old self, cell, result)

  if @window.slot_of(cell) is some(slot) { return Index(try @lift_inside(proof_only(cell), slot)) }
  @lift_outside(cell)
}

// Puts a piece that isn't in the tables on top of a cell, and returns its level.
inline fn Layout.drop(edit self, index: Index, cell: Cell) -> u32 {
  proved require @is_valid_without(index)
  claim never panics
  claim terminates
  claim @has_dropped(old @pieces, index, cell, result)

  if @window.room_at(cell) is some(slot) { return @drop_inside(index, cell, slot) }
  @drop_outside(index, cell)
}

// Has a piece change places in the list with the lifted one.
fn Layout.renumber(edit self, index: Index, lifted: Index) {
  proved require @is_valid_without(lifted) and is_standing(@pieces, lifted, index)
  claim never panics
  claim terminates
  claim @pieces == (old @pieces).swapped(index, lifted) and @is_valid_without(index)

  piece = @pieces[index]
  proof stacks.swapping_keeps_stacks(@pieces, index, lifted)
  if @window.slot_of(piece.cell) is some(slot) {
    @window.renumber(slot, packed.Index(index), packed.Index(lifted))
  } else {
    is_on_top = @spots.get(top_of(piece.cell)) == index
    _ = @spots.put(if is_on_top { top_of(piece.cell) } else { spot_when_covered(piece) }, lifted)
  }

  @pieces.swap(index, lifted)
}

inline fn Layout.lift_inside(edit self, cell: ProofOnly<Cell>, slot: packed.Slot) -> packed.Index? {
  proved require @is_valid() and @window.is_open() and @window.is_slot_of(slot, cell)
  claim never panics
  claim terminates
  claim @has_lifted(old self, cell, result) and @window.has_corner_of(old @window)
  claim every other: packed.Slot { @window.height(other) <= (old @window).height(other) }

  proof shows_the_height(@window, @pieces, none, cell, slot)
  proof stacks.height_is_the_count(@pieces, cell, @window.height(slot))
  index = try @window.lift(slot)
  index
}

inline fn Layout.drop_inside(edit self, index: Index, cell: Cell, slot: packed.Slot) -> u32 {
  proved require @is_valid_without(index)
    and @window.has_room_at(slot)
    and @window.is_slot_of(slot, cell)
  claim never panics
  claim terminates
  claim @has_dropped(old @pieces, index, cell, result)

  proof shows_the_height(@window, @pieces, index, cell, slot)
  proof stacks.dropping_keeps_stacks(@pieces, index, Piece {
    tile: @pieces[index].tile,
    cell,
    level: @window.height(slot),
  })

  edit piece = @pieces[index]
  piece.level = @window.drop(packed.Index(index), piece.tile, slot)
  piece.cell = cell
  piece.level
}

// The rest is for cells outside the window.

fn Layout.height_outside(self, cell: Cell) -> Int {
  proved require @is_valid() and not @window.has_inside(cell)
  claim never panics
  claim terminates
  claim result == height_in(@pieces, cell)

  proof counts_the_stack(self, cell)
  Int(@pieces[@spots.get(top_of(cell)) else return 0].level) + 1
}

fn Layout.top_outside(self, cell: Cell) -> Tile? { @pieces[try @spots.get(top_of(cell))].tile }

fn Layout.top_index_outside(self, cell: Cell) -> Index? { @spots.get(top_of(cell)) }

fn Layout.tile_outside(self, cell: Cell, level: u32) -> Tile? {
  proved require @is_valid() and not @window.has_inside(cell)
  claim never panics
  claim terminates
  claim is_tile_at(@pieces, cell, level, result)

  top = @pieces[try @spots.get(top_of(cell))]
  if level > top.level { return none }
  if level == top.level { return top.tile }
  proof stacks.has_every_level(@pieces, none, cell, top.level, level)
  @pieces[@spots.get(Spot { cell, level }) else panic("a stack has no gaps")].tile
}

fn Layout.neighbors_outside(self, cell: Cell) -> Directions {
  proved require @is_valid() and not @window.has_inside(cell)
  claim never panics
  claim terminates
  claim every direction: Direction {
    result.has(direction) == has_neighbor(@pieces, cell, direction)
  }

  prove every direction: Direction {
    @spots.has_beside(top_of(cell), direction) == has_neighbor(@pieces, cell, direction)
  } by {
    finds_a_neighbor_outside(self, cell, direction)
  }

  @spots.around(top_of(cell))
}

fn Layout.move_outside(edit self, from: Cell, to: Cell) -> Moved? {
  proved require @is_valid()
  claim never panics
  claim terminates
  claim @is_valid() and (result is none) == (height_in(old @pieces, from) == 0)
  claim if result is some(moved) {
    moved.explains(@pieces, old @pieces, from, to)
  } else {
    identical(self, old self)
  }

  index = try @lift(from)
  before = @pieces[index]
  Moved { index, before, level: @drop(index, to) }
}

inline fn Layout.lift_outside(edit self, cell: Cell) -> Index? {
  proved require @is_valid() and not @window.has_inside(cell)
  claim never panics
  claim terminates
  claim @has_lifted(old self, cell, result)

  proof finds_the_top(self, @pieces, none, cell)
  proof counts_the_stack(self, cell)
  index = try @spots.remove(top_of(cell))
  proof stacks.lifting_keeps_stacks(@pieces, index)
  level = @pieces[index].level
  if level > 0 {
    below = @spots.remove(Spot { cell, level: level - 1 }) else panic("a stack has no gaps")
    _ = @spots.put(top_of(cell), below)
  }

  prove spots_show(@spots, @pieces, index)
  index
}

inline fn Layout.drop_outside(edit self, index: Index, cell: Cell) -> u32 {
  proved require @is_valid_without(index)
  claim never panics
  claim terminates
  claim @has_dropped(old @pieces, index, cell, result)

  if @window.is_open() { @leave_window(lifted: index) }
  level = @drop_on_spot(index, cell)
  @wait = @wait -% 1
  if @wait <= 0 { @try_window() }
  level
}

inline fn Layout.drop_on_spot(edit self, index: Index, cell: Cell) -> u32 {
  proved require @is_valid_without(index) and not @window.is_open()
  claim never panics
  claim terminates
  claim @has_dropped(old @pieces, index, cell, result) and not @window.is_open()

  var level: u32 = 0
  if @spots.put(top_of(cell), index) is some(below) {
    proof stacks.no_stack_is_taller_than_all(@pieces, index, below)
    _ = @spots.put(spot_when_covered(@pieces[below]), below)
    level = @pieces[below].level + 1
  }

  proof stacks.dropping_keeps_stacks(@pieces, index, Piece {
    tile: @pieces[index].tile,
    cell,
    level,
  })

  @pieces[index] = Piece { tile: @pieces[index].tile, cell, level }
  prove spots_show(@spots, @pieces, none)
  level
}

// Lists every piece in `spots` instead, apart from one that's in the middle of a move.
fn Layout.leave_window(edit self, lifted: Index?) {
  proved require @lists(@pieces, lifted) and @window.is_open()
  claim never panics
  claim terminates
  claim @lists(@pieces, lifted) and not @window.is_open()
  claim @pieces == old @pieces and @large_tiles == old @large_tiles

  @spots = spots_of(@window, @pieces, lifted)
  @window.close(@pieces)
  @wait = max(@wait +% reopening_price(@pieces.size), 0)
}

fn spots_of(window: Window, pieces: [Piece], lifted: Index?) -> SpotTable {
  proved require window.shows(pieces, lifted) and is_stacked(pieces, lifted)
  claim never panics
  claim terminates
  claim spots_show(result, pieces, lifted)

  var spots = SpotTable.new()
  for index, piece in pieces {
    invariant has_first_spots(spots, window, pieces, lifted, index)

    if Index(index) == lifted { continue }
    _ = spots.put(spot_of(window, piece), Index(index))
  }

  proof all_spots_show(spots, window, pieces, lifted)
  spots
}

fn spot_of(window: Window, piece: Piece) -> Spot {
  is_covered =
    window.slot_of(piece.cell) is some(slot) and Int(piece.level) + 1 < window.height(slot)
  if is_covered { spot_when_covered(piece) } else { top_of(piece.cell) }
}

// Changing tables takes time for each piece, so a tile that keeps leaving mustn't cause it often. A
// new layout starts with the price of one change, since its first tile may be anywhere.
fn reopening_price(piece_count: Size) -> Int { 16 * (piece_count + 4) }

fn Layout.try_window(edit self) {
  proved require @is_valid() and not @window.is_open()
  claim never panics
  claim terminates
  claim @is_valid() and @pieces == old @pieces

  if @window.open(@pieces) { @spots = SpotTable.unused() } else { @wait = packed.max_pieces }
}
