// A playing surface for games whose stacked hexagonal tiles form their own board.
//
// It knows no game's rules: any tile can go on any cell, on top of whatever is there.

pub module

part memo

import ./core/archive { Archive, Stored }
import ./core/counts { Counts, Visit }
import ./core/fingerprints { FingerprintTable, Hash, Number, hash_of }
import ./core/game { Game }
import ./core/hex
import ./core/layout { has_stacks }
import ./core/lookahead { Lookahead }
import ./core/piece
import ./core/polynomial
import ./core/shape { are_alike }
import ./core/stacks { has_neighbor, height_in, is_tile_at }

pub type Cell = hex.Cell
pub type Direction = hex.Direction
pub type Directions = hex.Directions
pub type Offset = hex.Offset
pub type Difference = hex.Difference
pub type Tile = piece.Tile
pub type Piece = piece.Piece
pub type Player = polynomial.Player

pub type Move =
  | place(Tile, Cell)  // Puts a new tile on top of a cell.
  | move(Cell, Cell)   // Moves the top tile of the first cell to the top of the second.
  | remove(Cell)       // Takes a cell's top tile off the table.
  | pass

// A move tried to take a tile from a cell that has none.
pub data EmptyCell { cell: Cell }

EmptyCell is Shown {
  fn text(self) -> Text { "there's no tile at ({@cell.q}, {@cell.r})" }
}

// A position, and the game that led to it.
pub type Board {
  pub readonly players: u32,
  game: Game,
  player: Player,

  // The present position only joins `counts` when a move is played from it, and stays until it's
  // undone itself. So most of a search's positions, which are its leaves, never do.
  counts: Counts,
  count: u32,

  // Until it joins them, this is the visit that the position repeats, if it repeats one.
  previous: Number,

  // This is only a hint for a memo, and no answer depends on it.
  lookahead: Lookahead,
}
  claim every pub method {
    if (old self).is_in_step() { @is_in_step() }
  }

// `counts` has a visit for each earlier position, and perhaps one for the present position too.
internal spec fn Board.is_in_step(self) -> Bool {
  visits = @counts.visits
  visits.size == @move_count() or (visits.size == @move_count() + 1 and visits.last() == @visit())
}

// Starts a game. The tiles of `setup` are stacked in their order, and can't be undone.
pub fn Board.new(players: u32 = 2, setup: [(Tile, Cell)] = [], turn: Player = 0) -> Board {
  require turn < players
  claim result.is_in_step()

  Board {
    players,
    game: Game.new(setup),
    player: turn,
    counts: Counts.new(),
    count: 1,
    previous: 0,
    lookahead: Lookahead.new(),
  }
}

pub fn Board.turn(self) -> Player { @player }

// The number of moves that have been played and not undone.
pub fn Board.move_count(self) -> Size { @game.history.size() }

pub inline fn Board.is_occupied(self, cell: Cell) -> Bool {
  claim never panics
  claim terminates
  claim result == @pieces().any(piece => piece.cell == cell)

  @game.layout.height(cell) > 0
}

pub inline fn Board.height(self, cell: Cell) -> Int {
  claim never panics
  claim terminates
  claim result == height_in(@pieces(), cell)

  @game.layout.height(cell)
}

pub inline fn Board.top(self, cell: Cell) -> Tile? {
  claim never panics
  claim terminates
  claim is_tile_at(@pieces(), cell, @height(cell) - 1, result)
  claim (result is none) == (@height(cell) == 0)

  @game.layout.top(cell)
}

// Level 0 is the bottom of the stack.
pub inline fn Board.tile_at(self, cell: Cell, level: Int) -> Tile? {
  claim never panics
  claim terminates
  claim is_tile_at(@pieces(), cell, level, result)

  @game.layout.tile_at(cell, try u32.of(level))
}

// Returns the directions in which a cell, which may be empty itself, has an occupied neighbor.
pub inline fn Board.neighbors(self, cell: Cell) -> Directions {
  claim never panics
  claim terminates
  claim every direction: Direction {
    result.has(direction) == has_neighbor(@pieces(), cell, direction)
  }

  @game.layout.neighbors(cell)
}

// Lists every tile, covered or not. A piece keeps its place in the list until one is removed, and
// undo restores the order, so a search can loop over the indexes while it plays and undoes moves.
pub fn Board.pieces(self) -> [Piece] { @game.layout.pieces }

// Returns a hash of the stacks and the turn, which is the same wherever the arrangement lies.
// Different positions can share a fingerprint, though very seldom.
pub fn Board.fingerprint(self) -> u64 { @game.polynomial.fingerprint(@player) }

// Returns how often the position has stood in this game, wherever it lay, including this time. So
// it's 1 for a new position, and more for a repetition. Each was confirmed against the tiles.
pub fn Board.occurrences(self) -> Int { @count }

// Returns whether the position is the one that stood after that many moves, wherever it lay. A
// match is confirmed against the tiles.
pub fn Board.repeats(self, move_count: Size) -> Bool {
  require move_count <= @move_count()

  if move_count == @move_count() { return true }
  then = @counts.visits[move_count]
  then.sum == @game.polynomial.sum and then.turn == @player and @game.has_tiles_of(move_count)
}

// Returns whether two boards have the same position, wherever each lies and however it came about.
pub fn Board.has_same_position(self, other: Board) -> Bool {
  claim if result {
    @turn() == other.turn() and are_alike(other.pieces(), @pieces())
  }

  proof has_stacks(other.game.layout)
  @fingerprint() == other.fingerprint()
    and @player == other.player
    and @game.layout.has_stacks_of(other.pieces())
}

// Plays a move, and gives the turn to the next player. If a turn has several moves, pass
// `keeps_turn: true` with all but the last.
pub fn Board.play(edit self, move: Move, keeps_turn: Bool = false) fails EmptyCell {
  claim fails == match move {
    :move(from, _) | :remove(from) => not (old self).is_occupied(from)
    :place(_, _) | :pass => false
  }

  claim if fails { identical(self, old self) }
  claim if succeeds and old @turn() < @players {
    @turn() == if keeps_turn { old @turn() } else { (old @turn() + 1) % @players }
  }

  before = @visit()
  match move {
    :place(tile, cell) => @game.place(tile, cell)
    :move(from, to) => if not @game.move(from, to) { fail EmptyCell { cell: from } }
    :remove(cell) => if not @game.remove(cell) { fail EmptyCell { cell } }
    :pass => @game.pass()
  }

  if @counts.visits.size < @move_count() { @counts.push(before, @previous) }
  if not keeps_turn {
    @player = if @player + 1 == @players { 0 } else { @player + 1 }
  }

  @lookahead.record(before.hash(), @hash())
  @count_position()
}

// Takes back the last move and returns it, or returns none if the game is at its start.
pub fn Board.undo(edit self) -> Move? {
  claim (result is none) == (old @move_count() == 0)
  claim if result is none { identical(self, old self) }

  if @move_count() == 0 { return none }
  if @counts.visits.size > @move_count() { @counts.pop() }
  before = @counts.visits[@move_count() - 1]
  (@player, @count) = (before.turn, before.count)
  match @game.undo(before.sum) {
    :moved(from, to) => :move(from, to)
    :placed(piece) => :place(piece.tile, piece.cell)
    :removed(_, piece) => :remove(piece.cell)
    :passed => :pass
  }
}

inline fn Board.visit(self) -> Visit {
  Visit { sum: @game.polynomial.sum, turn: @player, count: @count }
}

inline fn Board.hash(self) -> Hash { hash_of(@game.polynomial.sum, @player) }

inline fn Board.count_position(edit self) {
  found = @counts.find(
    @game.polynomial.sum,
    @player,
    number => @retraces(number) or @game.has_tiles_of(number),
  )
  if found is some(previous) {
    (@count, @previous) = (@counts.visits[previous].count + 1, previous)
  } else {
    @count = 1
  }
}

// Returns whether the last move came from the same position as that visit's did, and was the same
// move. The same tiles then have to result, so a game that goes around a cycle compares them once.
inline fn Board.retraces(self, visit: Number) -> Bool {
  @counts.repeated_by_newest() is some(start)
    and start + 1 == visit
    and @game.history.last_move_is_like(start)
}
