// A playing surface for games whose stacked hexagonal tiles form their own board.
//
// It knows no game's rules: any tile can go on any cell, on top of whatever is there.

pub module

part memo, together

import ./core/archive { Archive, Stored }
import ./core/chains { cells_left, groups_in, is_apart, is_pin }
import ./core/counts { Counts }
import ./core/fingerprints { FingerprintTable, Hash, Number, hash_of }
import ./core/game { Game, is_line_of }
import ./core/groups
import ./core/hex { is_in_order }
import ./core/layout { has_stacks, is_set_up }
import ./core/limits { max_moves, too_many }
import ./core/line { are_counted, fingerprint_of, is_counted, times_in }
import ./core/lookahead { Lookahead }
import ./core/piece
import ./core/pins
import ./core/polynomial { sum_of }
import ./core/questions { Questions }
import ./core/rim { is_on_rim }
import ./core/slides { can_slide }
import ./core/stacks {
  cells_of, has_neighbor, height_in, is_moved, is_placed, is_removed, is_stacked, is_tile_at,
}

pub type Cell = hex.Cell
pub type Direction = hex.Direction
pub type Directions = hex.Directions
pub type Offset = hex.Offset
pub type Difference = hex.Difference
pub type Tile = piece.Tile
pub type Piece = piece.Piece
pub type Player = polynomial.Player

// The pieces and the turn, for claims.
pub type Position = line.Position

pub type Move =
  | place(Tile, Cell)  // Puts a new tile on top of a cell.
  | move(Cell, Cell)   // Moves the top tile of the first cell to the top of the second.
  | remove(Cell)       // Takes a cell's top tile off the table.
  | pass

// The move takes the pieces from `before` to `after`.
pub spec fn Move.leads_to(self, after: [Piece], before: [Piece]) -> Bool {
  match self {
    :place(tile, cell) => is_placed(after, before, tile, cell)
    :move(from, to) => any index in 0..before.size { is_moved(after, before, index, from, to) }
    :remove(cell) => any index in 0..before.size { is_removed(after, before, index, cell) }
    :pass => after == before
  }
}

// A move tried to take a tile from a cell that has none.
pub data EmptyCell { cell: Cell }

EmptyCell is Shown {
  fn text(self) -> Text { "there's no tile at ({@cell.q}, {@cell.r})" }
}

// A position, and the game that led to it.
pub type Board {
  pub readonly players: u32,
  game: Game,
  player: Player,

  // The present position only joins `counts` when a move is played from it, and stays until it's
  // undone itself. So most of a search's positions, which are its leaves, never do.
  counts: Counts,
  count: u32,

  // Until it joins them, this is the visit that the position repeats, if it repeats one.
  previous: Number,

  // This is only a hint for a memo, and no answer depends on it.
  lookahead: Lookahead,

  // The game's first position, and the one after each move that hasn't been undone.
  pub readonly line: ProofOnly<List<Position>>,

  // This holds nothing. It lets an importer's claims name any call.
  questions: Questions = Questions {},
}
  claim is_line_of(@line, @game, @player) and @line.size <= max_moves + 1
  claim every position in @line { position.turn < @players }

  // `counts` has a visit for each earlier position, and perhaps one for the present position too.
  claim are_counted(@line, @counts.visits, @counts.links)
  claim if @counts.visits.size == @line.size {
    @counts.visits.last() == @game.visit(@player, @count)
  } else {
    @counts.visits.size == @line.size - 1
      and is_counted(@line, @line.size - 1, @game.visit(@player, @count), @previous)
  }

pub spec fn Board.position(self) -> Position {
  claim @line.last() == result and @line.size == @move_count() + 1
  claim is_stacked(result.pieces, none) by { has_stacks(@game.layout) }

  Position { pieces: @pieces(), turn: @turn() }
}

// Starts a game. The tiles of `setup` are stacked in their order, and can't be undone.
pub fn Board.new(players: u32 = 2, setup: [(Tile, Cell)] = [], turn: Player = 0) -> Board {
  require turn < players
  claim never panics except [too_many]
  claim terminates
  claim result.players == players and result.turn() == turn and is_set_up(result.pieces(), setup)
  claim result.line == [result.position()]

  game = Game.new(setup)
  Board {
    players,
    line: proof_only([Position { pieces: game.layout.pieces, turn }]),
    game,
    player: turn,
    counts: Counts.new(),
    count: 1,
    previous: 0,
    lookahead: Lookahead.new(),
  }
}

pub fn Board.turn(self) -> Player { @player }

// The number of moves that have been played and not undone.
pub fn Board.move_count(self) -> Size { @game.history.size() }

pub inline fn Board.is_occupied(self, cell: Cell) -> Bool {
  claim never panics
  claim terminates
  claim result == @pieces().any(piece => piece.cell == cell)

  @game.layout.height(cell) > 0
}

pub inline fn Board.height(self, cell: Cell) -> Int {
  claim never panics
  claim terminates
  claim result == height_in(@pieces(), cell)

  @game.layout.height(cell)
}

pub inline fn Board.top(self, cell: Cell) -> Tile? {
  claim never panics
  claim terminates
  claim is_tile_at(@pieces(), cell, @height(cell) - 1, result)
  claim (result is none) == (@height(cell) == 0)

  @game.layout.top(cell)
}

// Level 0 is the bottom of the stack.
pub inline fn Board.tile_at(self, cell: Cell, level: Int) -> Tile? {
  claim never panics
  claim terminates
  claim is_tile_at(@pieces(), cell, level, result)

  @game.layout.tile_at(cell, try u32.of(level))
}

// Returns the directions in which a cell, which may be empty itself, has an occupied neighbor.
pub inline fn Board.neighbors(self, cell: Cell) -> Directions {
  claim never panics
  claim terminates
  claim every direction: Direction {
    result.has(direction) == has_neighbor(@pieces(), cell, direction)
  }

  @game.layout.neighbors(cell)
}

// Lists every tile, covered or not. A piece keeps its place in the list until one is removed, and
// undo restores the order, so a search can loop over the indexes while it plays and undoes moves.
pub fn Board.pieces(self) -> [Piece] { @game.layout.pieces }

// Returns a hash of the stacks and the turn, which is the same wherever the arrangement lies.
// Different positions can share a fingerprint, though very seldom.
pub fn Board.fingerprint(self) -> u64 {
  claim never panics
  claim result == fingerprint_of(@position())

  @game.polynomial.fingerprint(@player)
}

// Returns how often the position has stood in this game, wherever it lay, including this time. So
// it's 1 for a new position, and more for a repetition. Each was confirmed against the tiles.
pub fn Board.occurrences(self) -> Int {
  claim result == times_in(@line, @position())

  @count
}

// Returns whether the position is the one that stood after that many moves, wherever it lay. A
// match is confirmed against the tiles.
pub fn Board.repeats(self, move_count: Size) -> Bool {
  require move_count <= @move_count()
  claim never panics
  claim terminates
  claim result == @line[move_count].is_same_as(@position())

  if move_count == @move_count() { return true }
  proof line.same_has_one_sum(@line[move_count], @position())
  then = @counts.visits[move_count]
  then.sum == @game.polynomial.sum and then.turn == @player and @game.has_tiles_of(move_count)
}

// Returns whether two boards have the same position, wherever each lies and however it came about.
pub fn Board.has_same_position(self, other: Board) -> Bool {
  claim never panics
  claim terminates
  claim result == other.position().is_same_as(@position())

  proof line.same_has_one_sum(other.position(), @position())
  @fingerprint() == other.fingerprint()
    and @player == other.player
    and @game.layout.has_stacks_of(other.pieces())
}

// Plays a move, and gives the turn to the next player. If a turn has several moves, pass
// `keeps_turn: true` with all but the last.
pub fn Board.play(edit self, move: Move, keeps_turn: Bool = false) fails EmptyCell {
  claim never panics except [too_many]
  claim terminates
  claim fails == match move {
    :move(from, _) | :remove(from) => not (old self).is_occupied(from)
    :place(_, _) | :pass => false
  }

  claim if fails { identical(self, old self) }
  claim if fails EmptyCell { cell } { move is :move(from, _) | :remove(from) and cell == from }
  claim if succeeds {
    @turn() == if keeps_turn { old @turn() } else { (old @turn() + 1) % @players }
  }

  claim if succeeds { move.leads_to(@pieces(), old @pieces()) }
  claim if succeeds { @line == old @line + [@position()] }
  claim @players == old @players

  move_count = @move_count()
  if move_count == max_moves { too_many("moves", move_count) }
  before = @game.visit(@player, @count)
  make(edit @game, move)
  if @counts.visits.size == move_count {
    proof line.adds_a_visit(@line, @counts.visits, @counts.links, before, @previous)
    @counts.push(before, @previous)
  }

  if not keeps_turn {
    @player = if @player + 1 == @players { 0 } else { @player + 1 }
  }

  spec now = Position { pieces: @game.layout.pieces, turn: @player }
  @line = proof_only(@line + [now])
  @lookahead.record(hash_of(before.sum, before.turn), hash_of(@game.polynomial.sum, @player))
  (@count, @previous) = @game.count_position(@counts, @player, @line)
}

// Takes back the last move and returns it, or returns none if the game is at its start.
pub fn Board.undo(edit self) -> Move? {
  claim never panics
  claim terminates
  claim (result is none) == (old @move_count() == 0)
  claim if result is none { identical(self, old self) }
  claim if result is some(move) {
    old @line == @line + [(old self).position()] and move.leads_to(old @pieces(), @pieces())
  }

  claim @players == old @players

  move_count = @move_count()
  if move_count == 0 { return none }
  proof line.keeps_the_first(@line, @counts.visits, @counts.links, @line[..move_count], move_count)
  if @counts.visits.size > move_count { @counts.pop() }
  before = @counts.visits[move_count - 1]
  (@player, @count) = (before.turn, before.count)
  @line = proof_only(@line[..move_count])
  match @game.undo(before.sum) {
    :moved(from, to) => :move(from, to)
    :placed(piece) => :place(piece.tile, piece.cell)
    :removed(_, piece) => :remove(piece.cell)
    :passed => :pass
  }
}

inline fn make(edit game: Game, move: Move) fails EmptyCell {
  claim never panics except [too_many]
  claim terminates
  claim fails == match move {
    :move(from, _) | :remove(from) => height_in(old game.layout.pieces, from) == 0
    :place(_, _) | :pass => false
  }

  claim if fails { identical(game, old game) }
  claim if succeeds {
    game.follows(old game) and move.leads_to(game.layout.pieces, old game.layout.pieces)
  }

  match move {
    :place(tile, cell) => game.place(tile, cell)
    :move(from, to) => if not game.move(from, to) { fail EmptyCell { cell: from } }
    :remove(cell) => if not game.remove(cell) { fail EmptyCell { cell } }
    :pass => game.pass()
  }
}

inline fn Board.hash(self) -> Hash { hash_of(@game.polynomial.sum, @player) }
