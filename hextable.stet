// A playing surface for games whose stacked hexagonal tiles form their own board.
//
// It knows no game's rules: any tile can go on any cell, on top of whatever is there.

pub module

part memo

import ./core/counts { Counts }
import ./core/fingerprints { FingerprintTable }
import ./core/hex
import ./core/journal { Journal, Version }
import ./core/layout { Layout }
import ./core/piece
import ./core/polynomial { Polynomial }
import ./core/spots { Index }

pub type Cell = hex.Cell
pub type Direction = hex.Direction
pub type Directions = hex.Directions
pub type Offset = hex.Offset
pub type Difference = hex.Difference
pub type Tile = piece.Tile
pub type Piece = piece.Piece
pub type Player = polynomial.Player

pub type Move =
  | place(Tile, Cell)  // Puts a new tile on top of a cell.
  | move(Cell, Cell)   // Moves the top tile of the first cell to the top of the second.
  | remove(Cell)       // Takes a cell's top tile off the table.
  | pass

// A move tried to take a tile from a cell that has none.
pub data EmptyCell { cell: Cell }

EmptyCell is Shown {
  fn text(self) -> Text { "there's no tile at ({@cell.q}, {@cell.r})" }
}

// A position, and the game that led to it.
pub type Board {
  pub readonly players: u32,
  layout: Layout,
  now: Summary,
  history: List<Step>,
  journal: Journal,
  counts: Counts,
}

// The part of a position that's small enough to keep for each move.
type Summary { polynomial: Polynomial, turn: Player }

// What undo needs to know about a move.
type Step { before: Summary, version: Version, change: Change }
type Change = placed(Cell) | moved(Cell, Cell) | removed(Index, Piece) | passed

// Starts a game. The tiles of `setup` are stacked in their order, and can't be undone.
pub fn Board.new(players: u32 = 2, setup: [(Tile, Cell)] = [], turn: Player = 0) -> Board {
  require turn < players

  layout = Layout.new(setup)
  now = Summary { polynomial: Polynomial.of(layout.pieces), turn }
  var board = Board {
    players,
    layout,
    now,
    history: [],
    journal: Journal.new(),
    counts: Counts.new(),
  }

  board.count_position()
  board
}

pub fn Board.turn(self) -> Player { @now.turn }

// The number of moves that have been played and not undone.
pub fn Board.move_count(self) -> Size { @history.size }

pub inline fn Board.is_occupied(self, cell: Cell) -> Bool { @layout.height(cell) > 0 }

pub inline fn Board.height(self, cell: Cell) -> Int { @layout.height(cell) }

pub inline fn Board.top(self, cell: Cell) -> Tile? { @layout.top(cell) }

// Level 0 is the bottom of the stack.
pub inline fn Board.tile_at(self, cell: Cell, level: Int) -> Tile? {
  @layout.tile_at(cell, try u32.of(level))
}

// Returns the directions in which a cell, which may be empty itself, has an occupied neighbor.
pub inline fn Board.neighbors(self, cell: Cell) -> Directions { @layout.neighbors(cell) }

// Lists every tile, covered or not. A piece keeps its place in the list until one is removed, and
// undo restores the order, so a search can loop over the indexes while it plays and undoes moves.
pub fn Board.pieces(self) -> [Piece] { @layout.pieces }

// Returns a hash of the stacks and the turn, which is the same wherever the arrangement lies.
// Different positions can share a fingerprint, though very seldom.
pub fn Board.fingerprint(self) -> u64 { @now.polynomial.fingerprint(@now.turn) }

// Returns how often the position has stood in this game, wherever it lay, including this time. So
// it's 1 for a new position, and more for a repetition. Each was confirmed against the tiles.
pub fn Board.occurrences(self) -> Int { @counts.newest() }

// Returns whether the position is the one that stood after that many moves, wherever it lay. This
// compares the tiles themselves, and doesn't use the fingerprint.
pub fn Board.repeats(self, move_count: Size) -> Bool {
  require move_count <= @move_count()

  step = @history.get(move_count) else return true
  offset = step.before.offset_to(@now) else return false
  @journal.matches(@layout, step.version, offset)
}

// Returns whether two boards have the same position, wherever each lies and however it came about.
pub fn Board.has_same_position(self, other: Board) -> Bool {
  @is_position(other.now, other.pieces())
}

fn Board.is_position(self, summary: Summary, pieces: [Piece]) -> Bool {
  offset = summary.offset_to(@now) else return false
  pieces.all(piece => @layout.has_slid(piece, offset))
}

// Returns how far one position would have to slide to be the other, or none if it can't be.
fn Summary.offset_to(self, other: Summary) -> Offset? {
  if @turn != other.turn or @polynomial.center.size != other.polynomial.center.size { return none }
  @polynomial.center.origin.offset_to(other.polynomial.center.origin)
}

// Plays a move, and gives the turn to the next player. If a turn has several moves, pass
// `keeps_turn: true` with all but the last.
pub fn Board.play(edit self, move: Move, keeps_turn: Bool = false) fails EmptyCell {
  claim fails == match move {
    :move(from, _) | :remove(from) => not (old self).is_occupied(from)
    :place(_, _) | :pass => false
  }

  claim if fails { identical(self, old self) }
  claim if succeeds and old @turn() < @players {
    @turn() == if keeps_turn { old @turn() } else { (old @turn() + 1) % @players }
  }

  (before, version) = (@now, @journal.version())
  change: Change = match move {
    :place(tile, cell) => @place(tile, cell)
    :move(from, to) => @move(from, to)
    :remove(cell) => @remove(cell)
    :pass => :passed
  }

  @history.push(Step { before, version, change })
  if not keeps_turn {
    @now.turn = if @now.turn + 1 == @players { 0 } else { @now.turn + 1 }
  }

  @count_position()
}

// Takes back the last move and returns it, or returns none if the game is at its start.
pub fn Board.undo(edit self) -> Move? {
  claim (result is none) == (old @move_count() == 0)
  claim if result is none { identical(self, old self) }

  step = try @history.pop()
  @now = step.before
  @journal.rewind(step.version)
  @counts.pop()
  match step.change {
    :placed(cell) => {
      (_, piece) = @layout.remove(cell) else panic("the last move put a tile there")
      :place(piece.tile, cell)
    }
    :moved(from, to) => {
      _ = @layout.move(to, from) else panic("the last move put a tile there")
      :move(from, to)
    }
    :removed(index, piece) => {
      @layout.put_back(index, piece)
      :remove(piece.cell)
    }
    :passed => :pass
  }
}

fn Board.count_position(edit self) {
  fingerprint = @fingerprint()
  earlier = @counts.find(fingerprint, move_count => @repeats(move_count))
  @counts.push(fingerprint, earlier)
}

fn Board.place(edit self, tile: Tile, cell: Cell) -> Change {
  @layout.place(tile, cell)
  @now.polynomial.include(@layout.pieces[@layout.pieces.size - 1])
  :placed(cell)
}

fn Board.move(edit self, from: Cell, to: Cell) -> Change {
  (index, piece) = @layout.move(from, to) else fail EmptyCell { cell: from }
  @now.polynomial.move(piece, @layout.pieces[index])
  @journal.record(index, piece)
  :moved(from, to)
}

fn Board.remove(edit self, cell: Cell) -> Change {
  (index, piece) = @layout.remove(cell) else fail EmptyCell { cell }
  @now.polynomial.exclude(piece)
  @journal.record(index, piece)
  if @layout.pieces.get(index) is some(last) { @journal.record(Index(@layout.pieces.size), last) }
  :removed(index, piece)
}
