// The tiles of a game: how they stand, their hash, and how they stood after each earlier move.

import ./center { origin_is_the_mean, real_totals_are_possible }
import ./field { Residue }
import ./hex { Cell, Offset }
import ./history { Change, History }
import ./layout { Layout, has_stacks }
import ./limits { too_many }
import ./piece { Piece, Tile }
import ./polynomial { Polynomial, sum_is_as_defined, sum_of }
import ./shape { are_alike }
import ./stacks { height_in, is_moved, is_placed, is_removed }
import ./trail { Trail, small_size }

pub type Game {
  pub readonly layout: Layout,
  pub readonly polynomial: Polynomial,
  pub readonly history: History,
  trail: Trail,
}
  claim @layout.is_valid()
  claim @history.ends_in(@layout.pieces)
  claim @trail.is_of(@history.past)
  claim @polynomial.center.is_of(@layout.pieces)

// The hash is that of the pieces. It stays so as long as `undo` is given the right sums.
pub spec fn Game.is_hashed(self) -> Bool { @polynomial.sum == sum_of(@layout.pieces) }

pub spec fn Game.follows(self, before: Game) -> Bool {
  @history.past == before.history.past + [@layout.pieces]
    and (@is_hashed() or not before.is_hashed())
}

pub fn Game.new(setup: [(Tile, Cell)]) -> Game {
  claim never panics except [too_many]
  claim terminates
  claim layout.is_set_up(result.layout.pieces, setup)
  claim result.history.size() == 0 and result.is_hashed()

  start = Layout.new(setup)
  hash = Polynomial.of(start.pieces)
  proof sum_is_as_defined(hash, start.pieces)
  log = History.new(start.pieces)
  Game { trail: Trail.new(log, hash), polynomial: hash, history: log, layout: start }
}

pub fn Game.place(edit self, tile: Tile, cell: Cell) {
  claim never panics except [too_many]
  claim terminates
  claim @follows(old self) and is_placed(@layout.pieces, old @layout.pieces, tile, cell)

  proof sum_is_as_defined(@polynomial, @layout.pieces)
  proof origin_is_the_mean(@polynomial.center, @layout.pieces)
  @layout.place(tile, cell)
  proof has_stacks(@layout)
  proof real_totals_are_possible(@layout.pieces)
  piece = @layout.pieces[@layout.pieces.size - 1]
  @polynomial.include(piece)
  proof sum_is_as_defined(@polynomial, @layout.pieces)
  @history.add_placement(@layout.pieces)
  @trail.add(@history, @polynomial, dropped: piece)
}

// This and `remove` return false if there's no tile to take.
pub inline fn Game.move(edit self, from: Cell, to: Cell) -> Bool {
  claim never panics
  claim terminates
  claim result == (height_in(old @layout.pieces, from) > 0)
  claim if result {
    @follows(old self) and Change.moved(from, to).explains(@layout.pieces, old @layout.pieces)
  } else {
    identical(self, old self)
  }

  proof sum_is_as_defined(@polynomial, @layout.pieces)
  proof origin_is_the_mean(@polynomial.center, @layout.pieces)
  moved = @layout.move(from, to) else return false
  proof has_stacks(@layout)
  proof real_totals_are_possible(@layout.pieces)

  // Without this step, the center's totals take a long search.
  proof shape.replacing_shifts_the_totals(@layout.pieces, old @layout.pieces, moved.index)
  @history.add_move(@layout.pieces, moved.index, moved.before, to, @polynomial.center.origin)
  @polynomial.move(moved.before, to, moved.level)
  proof sum_is_as_defined(@polynomial, @layout.pieces)
  dropped = Piece { tile: moved.before.tile, cell: to, level: moved.level }
  @trail.add(@history, @polynomial, lifted: moved.before, dropped)
  true
}

pub fn Game.remove(edit self, cell: Cell) -> Bool {
  spec before = old @layout.pieces
  claim never panics
  claim terminates
  claim result == (height_in(before, cell) > 0)
  claim if result {
    @follows(old self)
      and any index in 0..before.size { is_removed(@layout.pieces, before, index, cell) }
  } else {
    identical(self, old self)
  }

  proof sum_is_as_defined(@polynomial, @layout.pieces)
  proof origin_is_the_mean(@polynomial.center, @layout.pieces)
  (index, piece) = @layout.remove(cell) else return false
  proof has_stacks(@layout)
  proof real_totals_are_possible(@layout.pieces)
  @polynomial.exclude(piece)
  proof sum_is_as_defined(@polynomial, @layout.pieces)
  @history.add_removal(@layout.pieces, index, piece)
  @trail.add(@history, @polynomial, lifted: piece)
  true
}

pub inline fn Game.pass(edit self) {
  claim never panics
  claim terminates
  claim @follows(old self) and @layout.pieces == old @layout.pieces

  @history.add_pass(@layout.pieces)
  @trail.add(@history, @polynomial)
}

// Takes back the last move. `sum` is the hash's from before it.
pub inline fn Game.undo(edit self, sum: Residue) -> Change {
  proved require @history.size() > 0
  claim never panics
  claim terminates
  claim old @history.past == @history.past + [old @layout.pieces] and @polynomial.sum == sum
  claim result.explains(old @layout.pieces, @layout.pieces)

  spec after = @layout.pieces
  proof has_stacks(@layout)
  @polynomial.sum = sum
  @trail.pop(@history)
  change = @history.pop(@layout.pieces)
  spec before = @history.past[@history.size()]
  proof history.has_positions(@history, @history.size())
  proof real_totals_are_possible(before)
  match change {
    :moved(from, to) => {
      _ = @layout.move(to, from) else panic("the last move put a tile there")
      proof stacks.moving_back_restores(before, after, @layout.pieces, from, to)
      _ = @polynomial.center.follow(to.offset_to(from))
    }
    :placed(piece) => {
      (_index, _) = @layout.remove(piece.cell) else panic("the last move put a tile there")
      proof stacks.removing_restores(before, after, @layout.pieces, _index, piece)
      @polynomial.center.exclude(piece.cell)
    }
    :removed(index, piece) => {
      @layout.put_back(index, piece)
      proof stacks.putting_back_restores(before, after, @layout.pieces, index)
      @polynomial.center.include(piece.cell)
    }
    :passed => {}
  }

  change
}

// Returns true if a large board's moves show that its tiles are those that stood after that many.
pub inline fn Game.has_retraced(self, move_count: Size) -> Bool {
  proved require move_count <= @history.size()
  claim never panics
  claim terminates
  claim if result { are_alike(@history.past[move_count], @layout.pieces) }

  @trail.knows_as_twin(@history, move_count)
}

pub inline fn Game.is_large(self) -> Bool { @layout.pieces.size > small_size }

// Tells the trail which earlier positions have the present tiles, so that later moves can be
// confirmed from here. One is `repeated`. Another may only show that the game has joined an earlier
// way, on another player's turn.
pub fn Game.find_twins(edit self, repeated: Size?) {
  proved require if repeated is some(move_count) {
    move_count <= @history.size() and are_alike(@history.past[move_count], @layout.pieces)
  }

  claim never panics
  claim terminates
  claim identical(self, Game { ..old self, trail: @trail })

  if repeated is some(move_count) { @trail.add_twin(@history, move_count) }
  if @trail.likely_twin(@history) is some(move_count) and @has_tiles_of(move_count) {
    @trail.add_twin(@history, move_count)
  }
}

// Returns whether the stacks are those that stood after that many moves, wherever they lay.
pub inline fn Game.has_tiles_of(self, move_count: Size) -> Bool {
  proved require move_count <= @history.size()
  spec then = @history.past[move_count]
  claim never panics
  claim terminates
  claim result == are_alike(then, @layout.pieces)

  @history.has_cancelled_since(move_count, @layout.pieces) or @compare_tiles(move_count)
}

fn Game.compare_tiles(self, move_count: Size) -> Bool {
  proved require move_count <= @history.size()
  spec then = @history.past[move_count]
  claim never panics
  claim terminates
  claim result == are_alike(then, @layout.pieces)

  pieces = @layout.pieces[..]

  // On a large board, a few moves seldom slide anything, and the other pieces can be left out.
  is_recent = 16 * (@history.size() - move_count + 2) < pieces.size
  if is_recent {
    touched = @history.touched_since(move_count, pieces) else return false
    if @layout.has_all(touched, Offset { dq: 0, dr: 0 }) {
      proof shape.finding_each_is_enough(then, pieces, 0, 0)
      proof shape.any_slide_makes_alike(then, pieces, 0, 0)
      return true
    }
  }

  @layout.has_stacks_of(@history.pieces_after(move_count, pieces))
}
