// The stacks of tiles as they stand now. Every operation takes constant time, on average, however
// tall a stack is.

import ./hex { Cell, Directions, Offset }
import ./spots { Index, Spot, SpotTable }

// A kind of tile, numbered as the game likes. Tiles with the same number are interchangeable, so
// the number has to say whose tile it is, if that matters.
pub type Tile = u32

// A tile and where it is. Level 0 is the bottom of a stack.
pub data Piece { tile: Tile, cell: Cell, level: u32 }

// `spots` has each piece's index, once. A covered piece is listed under its level, and the top of a
// stack under `top_level`, so that one lookup finds it whatever the stack's height.
pub type Layout { pub readonly pieces: List<Piece>, spots: SpotTable }

const top_level = u32.max_value()

fn top_of(cell: Cell) -> Spot { Spot { cell, level: top_level } }

fn Piece.spot_when_covered(self) -> Spot { Spot { cell: @cell, level: @level } }

pub fn Layout.new() -> Layout { Layout { pieces: [], spots: SpotTable.new() } }

pub inline fn Layout.is_occupied(self, cell: Cell) -> Bool { @spots.get(top_of(cell)) is not none }

pub inline fn Layout.top(self, cell: Cell) -> Piece? { @pieces[try @spots.get(top_of(cell))] }

pub fn Layout.tile_at(self, cell: Cell, level: u32) -> Tile? {
  top = try @top(cell)
  if level > top.level { return none }
  if level == top.level { return top.tile }
  @pieces[@spots.get(Spot { cell, level }) else panic("a stack has no gaps")].tile
}

// Returns whether the same tile is at the piece's level, in the cell that's offset from its own.
pub inline fn Layout.has_slid(self, piece: Piece, offset: Offset) -> Bool {
  piece.cell.shifted(offset) is some(cell) and @tile_at(cell, piece.level) == piece.tile
}

pub fn Layout.neighbors(self, cell: Cell) -> Directions { @spots.around(top_of(cell)) }

// Puts a new tile on top of a cell. Its piece is the last in `pieces`.
pub fn Layout.place(edit self, tile: Tile, cell: Cell) {
  index = Index(@pieces.size)
  @pieces.push(Piece { tile, cell, level: 0 })
  @drop(index, cell)
}

// Moves the top tile of one cell to the top of another. Returns its index, which doesn't change,
// and the piece as it was, or none if there's no tile to move.
pub fn Layout.move(edit self, from: Cell, to: Cell) -> (Index, Piece)? {
  index = try @lift(from)
  before = @pieces[index]
  @drop(index, to)
  (index, before)
}

// Takes away a cell's top tile, and returns its index and its piece, or none if the cell is empty.
// The last piece takes over that index.
pub fn Layout.remove(edit self, cell: Cell) -> (Index, Piece)? {
  index = try @lift(cell)
  last = Index(@pieces.size - 1)
  if index != last { @renumber(last, index) }
  (index, @pieces.swap_remove(index))
}

// Reverses a `remove`, including what it did to the order of the pieces.
pub fn Layout.put_back(edit self, index: Index, piece: Piece) {
  last = Index(@pieces.size)
  @pieces.push(piece)
  if index != last {
    @renumber(index, last)
    @pieces.swap(index, last)
  }

  @drop(index, piece.cell)
}

// Takes a cell's top piece out of `spots`, and uncovers the one below it.
inline fn Layout.lift(edit self, cell: Cell) -> Index? {
  index = try @spots.remove(top_of(cell))
  level = @pieces[index].level
  if level > 0 {
    below = @spots.remove(Spot { cell, level: level - 1 }) else panic("a stack has no gaps")
    _ = @spots.put(top_of(cell), below)
  }

  index
}

// Puts a piece that isn't in `spots` on top of a cell.
inline fn Layout.drop(edit self, index: Index, cell: Cell) {
  var level: u32 = 0
  if @spots.put(top_of(cell), index) is some(below) {
    _ = @spots.put(@pieces[below].spot_when_covered(), below)
    level = @pieces[below].level + 1
  }

  @pieces[index] = Piece { tile: @pieces[index].tile, cell, level }
}

// Lists a piece under the index that it's about to have.
fn Layout.renumber(edit self, index: Index, new_index: Index) {
  piece = @pieces[index]
  is_on_top = @spots.get(top_of(piece.cell)) == index
  _ = @spots.put(if is_on_top { top_of(piece.cell) } else { piece.spot_when_covered() }, new_index)
}
