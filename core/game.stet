// The tiles of a game: how they stand, their hash, and how they stood after each earlier move.

part repetitions

import ./center { origin_is_the_mean, real_totals_are_possible }
import ./counts { Counts, Visit }
import ./field { Residue }
import ./fingerprints { Number }
import ./hex { Cell, Offset }
import ./history { Change, History }
import ./layout { Layout, has_stacks }
import ./limits { max_moves, too_many }
import ./line { Position, are_counted, is_counted, is_previous }
import ./piece { Piece, Tile }
import ./polynomial { Player, Polynomial, sum_is_as_defined, sum_of }
import ./shape { are_alike }
import ./stacks { height_in, is_moved, is_placed, is_removed }
import ./trail { Trail, is_large }

pub type Game {
  pub readonly layout: Layout,
  pub readonly polynomial: Polynomial,
  pub readonly history: History,
  trail: Trail,
}
  claim @layout.is_valid()
  claim @history.ends_in(@layout.pieces)
  claim @trail.is_of(@history.past)
  claim @polynomial.center.is_of(@layout.pieces)

// The hash is that of the pieces. It stays so as long as `undo` is given the right sums.
pub spec fn Game.is_hashed(self) -> Bool { @polynomial.sum == sum_of(@layout.pieces) }

pub spec fn Game.follows(self, before: Game) -> Bool {
  @history.past == before.history.past + [@layout.pieces]
    and (@is_hashed() or not before.is_hashed())
}

pub spec fn is_line_of(line: [Position], game: Game, turn: Player) -> Bool {
  line.size == game.history.size() + 1
    and (every number, position in line { position.pieces == game.history.past[number] })
    and line[line.size - 1].turn == turn
    and game.is_hashed()
}

pub fn Game.new(setup: [(Tile, Cell)]) -> Game {
  claim never panics except [too_many]
  claim terminates
  claim layout.is_set_up(result.layout.pieces, setup)
  claim result.history.size() == 0 and result.is_hashed()

  start = Layout.new(setup)
  hash = Polynomial.of(start.pieces)
  proof sum_is_as_defined(hash, start.pieces)
  log = History.new(start.pieces)
  Game { trail: Trail.new(log, hash), polynomial: hash, history: log, layout: start }
}

pub inline fn Game.visit(self, turn: Player, count: u32) -> Visit {
  Visit { sum: @polynomial.sum, turn, count }
}

pub fn Game.place(edit self, tile: Tile, cell: Cell) {
  claim never panics except [too_many]
  claim terminates
  claim @follows(old self) and is_placed(@layout.pieces, old @layout.pieces, tile, cell)

  proof sum_is_as_defined(@polynomial, @layout.pieces)
  proof origin_is_the_mean(@polynomial.center, @layout.pieces)
  @layout.place(tile, cell)
  proof has_stacks(@layout)
  proof real_totals_are_possible(@layout.pieces)
  piece = @layout.pieces[@layout.pieces.size - 1]
  @polynomial.include(piece)
  proof sum_is_as_defined(@polynomial, @layout.pieces)
  @history.add_placement(@layout.pieces)
  @trail.add(@history, @polynomial, dropped: piece)
}

// This and `remove` return false if there's no tile to take.
pub inline fn Game.move(edit self, from: Cell, to: Cell) -> Bool {
  claim never panics
  claim terminates
  claim result == (height_in(old @layout.pieces, from) > 0)
  claim if result {
    @follows(old self) and Change.moved(from, to).explains(@layout.pieces, old @layout.pieces)
  } else {
    identical(self, old self)
  }

  proof sum_is_as_defined(@polynomial, @layout.pieces)
  proof origin_is_the_mean(@polynomial.center, @layout.pieces)
  moved = @layout.move(from, to) else return false
  proof has_stacks(@layout)
  proof real_totals_are_possible(@layout.pieces)

  // Without this step, the center's totals take a long search.
  proof shape.replacing_shifts_the_totals(@layout.pieces, old @layout.pieces, moved.index)
  @history.add_move(@layout.pieces, moved.index, moved.before, to, @polynomial.center.origin)
  @polynomial.move(moved.before, to, moved.level)
  proof sum_is_as_defined(@polynomial, @layout.pieces)
  dropped = Piece { tile: moved.before.tile, cell: to, level: moved.level }
  @trail.add(@history, @polynomial, lifted: moved.before, dropped)
  true
}

pub fn Game.remove(edit self, cell: Cell) -> Bool {
  spec before = old @layout.pieces
  claim never panics
  claim terminates
  claim result == (height_in(before, cell) > 0)
  claim if result {
    @follows(old self)
      and any index in 0..before.size { is_removed(@layout.pieces, before, index, cell) }
  } else {
    identical(self, old self)
  }

  proof sum_is_as_defined(@polynomial, @layout.pieces)
  proof origin_is_the_mean(@polynomial.center, @layout.pieces)
  (index, piece) = @layout.remove(cell) else return false
  proof has_stacks(@layout)
  proof real_totals_are_possible(@layout.pieces)
  @polynomial.exclude(piece)
  proof sum_is_as_defined(@polynomial, @layout.pieces)
  @history.add_removal(@layout.pieces, index, piece)
  @trail.add(@history, @polynomial, lifted: piece)
  true
}

pub inline fn Game.pass(edit self) {
  claim never panics
  claim terminates
  claim @follows(old self) and @layout.pieces == old @layout.pieces

  @history.add_pass(@layout.pieces)
  @trail.add(@history, @polynomial)
}

// Takes back the last move. `sum` is the hash's from before it.
pub inline fn Game.undo(edit self, sum: Residue) -> Change {
  proved require @history.size() > 0
  claim never panics
  claim terminates
  claim old @history.past == @history.past + [old @layout.pieces] and @polynomial.sum == sum
  claim result.explains(old @layout.pieces, @layout.pieces)

  spec after = @layout.pieces
  proof has_stacks(@layout)
  @polynomial.sum = sum
  @trail.pop(@history)
  change = @history.pop(@layout.pieces)
  spec before = @history.past[@history.size()]
  proof history.has_positions(@history, @history.size())
  proof real_totals_are_possible(before)
  match change {
    :moved(from, to) => {
      _ = @layout.move(to, from) else panic("the last move put a tile there")
      proof stacks.moving_back_restores(before, after, @layout.pieces, from, to)
      _ = @polynomial.center.follow(to.offset_to(from))
    }
    :placed(piece) => {
      (_index, _) = @layout.remove(piece.cell) else panic("the last move put a tile there")
      proof stacks.removing_restores(before, after, @layout.pieces, _index, piece)
      @polynomial.center.exclude(piece.cell)
    }
    :removed(index, piece) => {
      @layout.put_back(index, piece)
      proof stacks.putting_back_restores(before, after, @layout.pieces, index)
      @polynomial.center.include(piece.cell)
    }
    :passed => {}
  }

  change
}
