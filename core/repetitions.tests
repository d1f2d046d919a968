// The shortcuts that confirm a repetition. The claims would still hold if one always said no, so
// these check that they're taken, as well as that they're right.
import random
import /hextable { Board, Move, counts_of, game_after, game_of, repeated_by }
import /test/support/boards { at, row_of }

const ant: Tile = 1
const beetle: Tile = 2

fn Board.has_tiles_of(self, move_count: Size) -> Bool { game_of(self).has_tiles_of(move_count) }

fn Board.is_confirmed_by_last_move(self, visit: Int) -> Bool {
  game_of(self).is_confirmed_by_last_move(counts_of(self), Number(visit))
}

// With many other tiles, only the ones that moved are compared.
test "turning a stack over makes another position, unless its tiles are alike" {
  upper = each(ant, beetle)
  bystanders = List.filled_by(each(10, 200), q => (ant, at(q, 5)))
  var board = Board(setup: [(ant, at(0, 0)), (upper, at(0, 0))] + bystanders)
  board.play(:move(at(0, 0), at(1, 0)))
  board.play(:move(at(0, 0), at(0, 1)))
  board.play(:move(at(1, 0), at(0, 0)))
  board.play(:move(at(0, 1), at(0, 0)))
  expect board.repeats(0) == (upper == ant) and board.has_tiles_of(0) == (upper == ant)
}

test "a tile that leaves and comes back repeats the position, though its index has changed" {
  returning = each(ant, beetle)
  var board =
    Board(setup: List.filled_by(each(10, 200), q => (if q == 0 { beetle } else { ant }, at(q, 0))))
  board.play(:remove(at(0, 0)))
  board.play(:place(returning, at(0, 0)))
  expect board.repeats(0) == (returning == beetle)
  expect board.has_tiles_of(0) == (returning == beetle)
}

// The second arrangement has the same tiles and the same origin as the first.
test "a mirror image is another position" {
  var board = Board(players: 1, setup: [(ant, at(-1, 0)), (beetle, at(1, 0))])
  board.play(:move(at(-1, 0), at(0, 0)))
  board.play(:move(at(1, 0), at(-1, 0)))
  board.play(:move(at(0, 0), at(1, 0)))
  expect not board.repeats(0) and not board.has_tiles_of(0)
}

// The pieces from the first cell on, as they'd be if that were (0, 0).
fn Board.plain_shape(self) -> List<(Int, Int, u32, Tile)> {
  pieces = @pieces().map(piece => (Int(piece.cell.q), Int(piece.cell.r), piece.level, piece.tile))
  first = pieces.min() else return []
  pieces.map(((q, r, level, tile)) => (q - first.0, r - first.1, level, tile)).sorted()
}

// The public calls rule out most positions by their fingerprints. This is as if all had collided.
test "the tiles alone tell every earlier position from this one" (seed: u32) {
  var rng = random.new(seed)
  bystanders = List.filled_by([0, 0, 150, 255, 300][rng.below(5)], q => (ant, at(q, 5)))
  cells = [at(0, 0), at(1, 0), at([2, 40_000][rng.below(2)], 0)]
  var board = Board(setup: bystanders), shapes = [board.plain_shape()].list()
  for _ in 0..60 {
    (from, to) = (cells[rng.below(3)], cells[rng.below(3)])
    if rng.chance(0.2) {
      if board.undo() is not none { _ = shapes.pop() }
      continue
    }

    move: Move = if board.is_occupied(from) {
      if rng.chance(0.3) { :remove(from) } else { :move(from, to) }
    } else if board.pieces().size < bystanders.size + 3 {
      :place(u32(rng.below(2)), to)
    } else {
      :pass
    }

    board.play(move)
    now = board.plain_shape()
    for move_count, shape in shapes {
      expect board.has_tiles_of(move_count) == (shape == now)
      expect shape == now or not board.is_confirmed_by_last_move(move_count)
    }

    shapes.push(now)
  }
}

test "a cycle is confirmed by its moves, after its first repetition" {
  var board = Board(setup: [(ant, at(0, 0)), (beetle, at(1, 0))])
  for q in 0..8 {
    board.play(:move(at(q, 0), at(q + 2, 0)))
    expect q < 2 or board.is_confirmed_by_last_move(q - 1)
  }
}

test "the same kind of move from a repeated position can lead somewhere else" {
  (first, second) = each(
    (Move.move(at(0, 0), at(0, 1)), Move.move(at(0, 0), at(0, 2))),
    (Move.move(at(0, 0), at(0, 1)), Move.move(at(1, 0), at(0, 1))),
    (Move.move(at(0, 0), at(0, 50_000)), Move.move(at(0, 0), at(0, 60_000))),
    (Move.place(ant, at(0, 1)), Move.place(beetle, at(0, 1))),
  )

  var board = Board(players: 1, setup: [(ant, at(0, 0)), (beetle, at(1, 0))])
  board.play(first)
  board.play(match first {
    :move(from, to) => :move(to, from)
    else => :remove(at(0, 1))
  })

  expect board.occurrences() == 2
  board.play(second)
  expect not board.is_confirmed_by_last_move(1)
}

// Some pairs of these moves differ in just one coordinate, for each of the four.
test "a move from a repeated position retraces another just when both of its cells are the same" {
  starts = [at(0, 0), at(1, 0), at(0, 1)]
  ends = [at(3, 3), at(4, 3), at(3, 4)]
  (from, to) = (starts[each(0..3)], ends[each(0..3)])
  (next_from, next_to) = (starts[each(0..3)], ends[each(0..3)])

  var board = Board(players: 1, setup: starts.map(cell => (ant, cell)))
  board.play(:move(from, to))
  board.play(:move(to, from))
  board.play(:move(next_from, next_to))
  expect board.is_confirmed_by_last_move(1) == (next_from == from and next_to == to)
}

// Plays a move, and returns whether it made a repetition that was confirmed with no comparison of
// the tiles. It asks a copy of the game, which hasn't learned anything from such a comparison.
fn Board.play_by_shortcut(edit self, move: Move, keeps_turn: Bool = false) -> Bool {
  game = game_after(self, move)
  @play(move, keeps_turn)
  repeated_by(self) is some(visit) and game.is_confirmed_by_last_move(counts_of(self), visit)
}

// The ends of this row are too far from its middle for a short step, and its last indexes too high.
test "a very long row that crawls is confirmed by its moves" {
  size = 70_000
  var board = Board(players: 1, setup: row_of(List.filled(size, ant)))
  for q in 0..3 {
    expect board.play_by_shortcut(:move(at(q, 0), at(size + q, 0))) or q == 0
  }
}

test "a large board that's taken apart as it was built is confirmed by its moves" {
  var board = Board()
  for q in 0..400 { board.play(:place(ant, at(q, 0))) }
  for q in reverse 300..400 { expect board.play_by_shortcut(:remove(at(q, 0))) or q == 399 }
}

test "a tall stack that's moved and then moved back is confirmed by its moves" {
  var board = Board(setup: List.filled_by(300, n => (Tile(n), at(0, 0))))
  for _ in 0..300 { board.play(:move(at(0, 0), at(1, 0))) }
  for n in 0..300 {
    expect board.play_by_shortcut(:move(at(1, 0), at(0, 0))) or n == 0
  }
}

// Returns any kind of move among a few cells, one of them far away, and the move that takes it
// back.
fn Board.any_move_and_back(self, q: Int, edit rng: random.Rng) -> (Move, Move) {
  cells = rng.sample([at(q, 1), at(q + 1, 1), at(q, 2), at(q, 50_000)], 2)
  (from, to, new_tile) = (cells[0], cells[1], Tile(rng.below(3)))
  match (rng.below(5), @top(from)) {
    (0, _) => (:pass, :pass)
    (1, some(tile)) => (:remove(from), :place(tile, from))
    (2 | 3, some(_)) => (:move(from, to), :move(to, from))
    else => (:place(new_tile, to), :remove(to))
  }
}

// If two positions in a row repeat two that were one move apart, that move confirms the second.
fn Board.play_expecting_shortcut(edit self, move: Move) {
  before = repeated_by(self)
  took_shortcut = @play_by_shortcut(move)
  if before is some(start) and repeated_by(self) is some(end) and (Int(start) - end).abs() == 1 {
    expect took_shortcut
  }
}

// Each round plays the same moves beside a long row, which has slid one cell since the last.
test "on a large board, any move is confirmed by the one that it repeats or takes back" (
  seed: u32,
) {
  size = 300
  var board = Board(setup: row_of(List.filled(size, ant))), rng = random.new(seed)
  for q in 0..4 {
    var moves_rng = random.new(seed), way_back = List<Move>()
    for _ in 0..12 {
      (move, back) = board.any_move_and_back(q, edit moves_rng)
      board.play_expecting_shortcut(move)
      way_back.push(back)
    }

    if rng.chance(0.5) {
      for move in reverse way_back { board.play_expecting_shortcut(move) }
    }

    while board.pieces().first_where(piece => piece.cell.r > 0)?.cell is some(cell) {
      board.play(:remove(cell), keeps_turn: true)
    }

    board.play(:move(at(q, 0), at(size + q, 0)), keeps_turn: true)
  }
}

// A comparison is only needed for a move that found a new way to an earlier arrangement, and only
// once for each of those.
test "on a large board, going to and fro along any way needs no more comparisons" (seed: u32) {
  size = 300
  var rng = random.new(seed), way = List<(Move, Move)>(), comparisons = 0
  var board = Board(u32(rng.between(1, 5)), row_of(List.filled(size, ant)))
  var shapes = Set.of([board.plain_shape()]), slid = 0
  for _ in 0..12 {
    (end, front) = (at(slid, 0), at(size + slid, 0))
    (move, back) = if rng.chance(0.3) {
      slid += 1
      (Move.move(end, front), Move.move(front, end))
    } else {
      board.any_move_and_back(0, edit rng)
    }

    board.play(move, keeps_turn: rng.chance(0.3))
    way.push((move, back))
    if not shapes.add(board.plain_shape()) and move != :pass { comparisons += 1 }
  }

  var place = way.size
  for _ in 0..80 {
    goes_on = place == 0 or (place < way.size and rng.chance(0.4))
    move = if goes_on { way[place].0 } else { way[place - 1].1 }
    place += if goes_on { 1 } else { -1 }

    // A search leaves the way as well known as it was.
    if rng.chance(0.3) {
      board.play(rng.choice([move, board.any_move_and_back(0, edit rng).0]) else move)
      _ = board.undo()
    }

    took_shortcut = board.play_by_shortcut(move, keeps_turn: rng.chance(0.3))
    if board.occurrences() > 1 and not took_shortcut { comparisons -= 1 }
    expect comparisons >= 0
  }
}
