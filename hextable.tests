import random
import ./test/support/boards { at, board_of }

const ant: Tile = 1
const beetle: Tile = 2

fn Board.retraces(self, visit: Number) -> Bool { @game.is_confirmed_by_last_move(@counts, visit) }

test "a setup is stacked in its order, and can't be undone" {
  var board = Board(players: 3, setup: [(ant, at(0, 0)), (beetle, at(0, 0))], turn: 2)
  expect board.undo() is none
  expect board.tile_at(at(0, 0), 0) == ant and board.top(at(0, 0)) == beetle and board.turn() == 2
}

test "a setup has the fingerprint that playing it elsewhere would" {
  var played = Board()
  played.play(:place(ant, at(-900_000, 7)))
  played.play(:place(beetle, at(-900_001, 8)))
  expect played.fingerprint() == Board(setup: [(beetle, at(0, 1)), (ant, at(1, 0))]).fingerprint()
}

test "a refused move names the empty cell" {
  var board = Board(setup: [(ant, at(0, 0))])
  expect board.play(:move(at(1, -2), at(0, 0))) fails EmptyCell { cell: Cell { q: 1, r: -2 } }
  expect "{EmptyCell { cell: at(1, -2) }}" == "there's no tile at (1, -2)"
}

// With many other tiles, only the ones that moved are compared.
test "turning a stack over makes another position, unless its tiles are alike" {
  upper = each(ant, beetle)
  bystanders = List.filled_by(each(10, 200), q => (ant, at(q, 5)))
  var board = Board(setup: [(ant, at(0, 0)), (upper, at(0, 0))] + bystanders)
  board.play(:move(at(0, 0), at(1, 0)))
  board.play(:move(at(0, 0), at(0, 1)))
  board.play(:move(at(1, 0), at(0, 0)))
  board.play(:move(at(0, 1), at(0, 0)))
  expect board.repeats(0) == (upper == ant) and board.game.has_tiles_of(0) == (upper == ant)
}

test "a tile that leaves and comes back repeats the position, though its index has changed" {
  returning = each(ant, beetle)
  var board =
    Board(setup: List.filled_by(each(10, 200), q => (if q == 0 { beetle } else { ant }, at(q, 0))))
  board.play(:remove(at(0, 0)))
  board.play(:place(returning, at(0, 0)))
  expect board.repeats(0) == (returning == beetle)
  expect board.game.has_tiles_of(0) == (returning == beetle)
}

// The second arrangement has the same tiles and the same origin as the first.
test "a mirror image is another position" {
  var board = Board(players: 1, setup: [(ant, at(-1, 0)), (beetle, at(1, 0))])
  board.play(:move(at(-1, 0), at(0, 0)))
  board.play(:move(at(1, 0), at(-1, 0)))
  board.play(:move(at(0, 0), at(1, 0)))
  expect not board.repeats(0) and not board.game.has_tiles_of(0)
}

test "a turned arrangement is another position" {
  direction = each(Direction.all)
  board = Board(setup: [(ant, at(0, 0)), (beetle, at(1, 0))])
  turned = Board(setup: [(ant, at(0, 0)), (beetle, at(direction.dq, direction.dr))])
  expect board.has_same_position(turned) == (direction == :east)
}

test "a tile that's been taken into a hand isn't part of the position" {
  var board = Board(players: 1, setup: [(ant, at(0, 0)), (beetle, at(1, 0))])
  board.play(:remove(at(1, 0)))
  expect board.has_same_position(Board(players: 1, setup: [(ant, at(0, 0))]))
}

test "two tiles that leapfrog across the table repeat their position" {
  var board = Board(setup: [(ant, at(1020, 0)), (beetle, at(1021, 0))])
  for q in 1020..1030 {
    board.play(:move(at(q, 0), at(q + 2, 0)))
    expect board.occurrences() == 1 + (q - 1019) / 2
  }
}

test "the same tiles with another player to move aren't a repetition" {
  var board = Board(players: 3, setup: [(ant, at(0, 0))])
  for occurrences in [1, 1, 2, 2, 2, 3] {
    board.play(:pass)
    expect board.occurrences() == occurrences
  }
}

test "a position that was undone isn't counted" {
  var board = Board()
  board.play(:place(ant, at(0, 0)))
  _ = board.undo()
  board.play(:place(ant, at(0, 0)))
  expect board.occurrences() == 1
}

test "a pass is counted whether or not it keeps the turn, and undo restores both" {
  var board = Board(players: 3, setup: [(ant, at(0, 0))], turn: 2)
  board.play(:pass, keeps_turn: true)
  expect board.turn() == 2 and board.occurrences() == 2
  board.play(:pass)
  expect board.turn() == 0 and board.occurrences() == 1
  expect board.undo() == :pass and board.undo() == :pass
  expect board.turn() == 2 and board.occurrences() == 1
  expect board.undo() is none
}

// Each placement makes the board large, and each removal makes it small again.
test "a row of 256 tiles that crawls repeats its position, by either end" {
  var board = Board(players: 3, setup: row_of(List.filled(256, Tile(0)))), counts = List<Int>()
  for q in 0..3 {
    for move in [Move.place(0, at(256 + q, 0)), Move.remove(at(q, 0))] {
      board.play(move)
      counts.push(board.occurrences())
    }
  }

  expect counts == [1, 1, 1, 1, 1, 2]
  _ = board.undo()
  board.play(:remove(at(258, 0)))
  expect board.occurrences() == 2
}

test "a memo goes by the tiles and the turn, whatever the number of players" {
  first = Board(players: 2, setup: [(ant, at(0, 0)), (beetle, at(1, 0))])
  far = [(ant, at(1000, -7)), (beetle, at(1001, -7))]
  var memo = Memo<Int>()
  expect memo.put(first, 7)
  expect memo.get(Board(players: 5, setup: far, turn: 1)) is none
  expect memo.get(Board(players: 5, setup: far)) == 7
  expect not memo.put(Board(players: 5, setup: far), 9)
  expect memo.size() == 1 and memo.get(first) == 9
}

// A row of these tiles has the fingerprint of a row of four 0s. They were found by Wagner's
// generalized birthday search, and have to be found again if the hash changes.
const colliding_tiles: [Tile; 4] = [657_019, 159_085, 1_070_138, 140_977]

fn row_of(tiles: [Tile]) -> List<(Tile, Cell)> {
  List.filled_by(tiles.size, q => (tiles[q], at(q, 0)))
}

fn Board.replace_row(edit self, tiles: [Tile]) {
  for (tile, cell) in row_of(tiles) {
    @play(:remove(cell))
    @play(:place(tile, cell))
  }
}

test "positions whose fingerprints really collide are counted apart" {
  var board = Board(setup: row_of([0, 0, 0, 0]))
  fingerprint = board.fingerprint()
  for round in 1..=3 {
    board.replace_row(colliding_tiles)
    expect board.fingerprint() == fingerprint and board.occurrences() == round
    expect not board.repeats(0) and board.repeats(8)
    board.replace_row([0, 0, 0, 0])
    expect board.fingerprint() == fingerprint and board.occurrences() == round + 1
    expect board.repeats(0) and not board.repeats(8)
  }
}

test "a memo keeps positions apart though their fingerprints really collide" {
  (first, second) = (Board(setup: row_of([0, 0, 0, 0])), Board(setup: row_of(colliding_tiles)))
  expect first.fingerprint() == second.fingerprint() and not first.has_same_position(second)

  var names = Memo<Text>()
  expect names.put(first, "first") and names.get(second) is none and names.put(second, "second")
  if edit names.get(first) is some(name) { name.add("!") }
  expect names.get(first) == "first!" and names.get(second) == "second" and names.size() == 2
}

// These pairs were found by trying every tile, and have to be found again if the hash changes.
test "a stack's order and its tiles matter even where the fingerprint misses them" {
  (first, second): (List<Tile>, List<Tile>) =
    each(([297_372_882, 305_772_938], [305_772_938, 297_372_882]), ([742_510_478], [932_644_549]))

  start = Board(players: 1, setup: first.map(tile => (tile, at(0, 0))))
  var board = copy start, memo = Memo<Int>()
  for _ in first { board.play(:remove(at(0, 0))) }
  for tile in second { board.play(:place(tile, at(0, 0))) }
  expect board.fingerprint() == start.fingerprint()
  expect board.occurrences() == 1 and not board.repeats(0) and not board.has_same_position(start)
  expect memo.put(start, 1) and memo.get(board) is none
}

// A new memo's table doesn't keep the bits in which these turns' hashes differ.
test "a memo keeps turns apart though its table can't" {
  boards = List.filled_by(40, n => Board(u32.max_value(), [(ant, at(0, 0))], turn: u32(n << 26)))
  var memo = Memo<Int>()
  for n, board in boards { expect memo.get(board) is none and memo.put(board, n) }
  for n, board in boards { expect memo.get(board) == n }
}

// The pieces from the first cell on, as they'd be if that were (0, 0).
fn Board.plain_shape(self) -> List<(Int, Int, u32, Tile)> {
  pieces = @pieces().map(piece => (Int(piece.cell.q), Int(piece.cell.r), piece.level, piece.tile))
  first = pieces.min() else return []
  pieces.map(((q, r, level, tile)) => (q - first.0, r - first.1, level, tile)).sorted()
}

// The public calls rule out most positions by their fingerprints. This is as if all had collided.
test "the tiles alone tell every earlier position from this one" (seed: u32) {
  var rng = random.new(seed)
  bystanders = List.filled_by([0, 0, 150, 255, 300][rng.below(5)], q => (ant, at(q, 5)))
  cells = [at(0, 0), at(1, 0), at([2, 40_000][rng.below(2)], 0)]
  var board = Board(setup: bystanders), shapes = [board.plain_shape()].list()
  for _ in 0..60 {
    (from, to) = (cells[rng.below(3)], cells[rng.below(3)])
    if rng.chance(0.2) {
      if board.undo() is not none { _ = shapes.pop() }
      continue
    }

    move: Move = if board.is_occupied(from) {
      if rng.chance(0.3) { :remove(from) } else { :move(from, to) }
    } else if board.pieces().size < bystanders.size + 3 {
      :place(u32(rng.below(2)), to)
    } else {
      :pass
    }

    board.play(move)
    now = board.plain_shape()
    for move_count, shape in shapes {
      expect board.game.has_tiles_of(move_count) == (shape == now)
      expect shape == now or not board.retraces(Number(move_count))
    }

    shapes.push(now)
  }
}

test "a cycle is confirmed by its moves, after its first repetition" {
  var board = Board(setup: [(ant, at(0, 0)), (beetle, at(1, 0))])
  for q in 0..8 {
    board.play(:move(at(q, 0), at(q + 2, 0)))
    expect q < 2 or board.retraces(Number(q - 1))
  }
}

test "the same kind of move from a repeated position can lead somewhere else" {
  (first, second) = each(
    (Move.move(at(0, 0), at(0, 1)), Move.move(at(0, 0), at(0, 2))),
    (Move.move(at(0, 0), at(0, 1)), Move.move(at(1, 0), at(0, 1))),
    (Move.move(at(0, 0), at(0, 50_000)), Move.move(at(0, 0), at(0, 60_000))),
    (Move.place(ant, at(0, 1)), Move.place(beetle, at(0, 1))),
  )

  var board = Board(players: 1, setup: [(ant, at(0, 0)), (beetle, at(1, 0))])
  board.play(first)
  board.play(match first {
    :move(from, to) => :move(to, from)
    else => :remove(at(0, 1))
  })

  expect board.occurrences() == 2
  board.play(second)
  expect not board.retraces(1)
}

// Some pairs of these moves differ in just one coordinate, for each of the four.
test "a move from a repeated position retraces another just when both of its cells are the same" {
  starts = [at(0, 0), at(1, 0), at(0, 1)]
  ends = [at(3, 3), at(4, 3), at(3, 4)]
  (from, to) = (starts[each(0..3)], ends[each(0..3)])
  (next_from, next_to) = (starts[each(0..3)], ends[each(0..3)])

  var board = Board(players: 1, setup: starts.map(cell => (ant, cell)))
  board.play(:move(from, to))
  board.play(:move(to, from))
  board.play(:move(next_from, next_to))
  expect board.retraces(1) == (next_from == from and next_to == to)
}

// Plays a move, and returns whether it made a repetition that was confirmed with no comparison of
// the tiles. It asks a copy of the game, which hasn't learned anything from such a comparison.
fn Board.play_retracing(edit self, move: Move, keeps_turn: Bool = false) -> Bool {
  var game = copy @game
  make(edit game, move)
  @play(move, keeps_turn)
  @count > 1 and game.is_confirmed_by_last_move(@counts, @previous)
}

// The ends of this row are too far from its middle for a short step, and its last indexes too high.
test "a very long row that crawls is confirmed by its moves" {
  size = 70_000
  var board = Board(players: 1, setup: row_of(List.filled(size, ant)))
  for q in 0..3 {
    expect board.play_retracing(:move(at(q, 0), at(size + q, 0))) or q == 0
  }
}

test "a large board that's taken apart as it was built is confirmed by its moves" {
  var board = Board()
  for q in 0..400 { board.play(:place(ant, at(q, 0))) }
  for q in reverse 300..400 { expect board.play_retracing(:remove(at(q, 0))) or q == 399 }
}

test "a tall stack that's moved and then moved back is confirmed by its moves" {
  var board = Board(setup: List.filled_by(300, n => (Tile(n), at(0, 0))))
  for _ in 0..300 { board.play(:move(at(0, 0), at(1, 0))) }
  for n in 0..300 {
    expect board.play_retracing(:move(at(1, 0), at(0, 0))) or n == 0
  }
}

// Returns any kind of move among a few cells, one of them far away, and the move that takes it
// back.
fn Board.any_move_and_back(self, q: Int, edit rng: random.Rng) -> (Move, Move) {
  cells = rng.sample([at(q, 1), at(q + 1, 1), at(q, 2), at(q, 50_000)], 2)
  (from, to, new_tile) = (cells[0], cells[1], Tile(rng.below(3)))
  match (rng.below(5), @top(from)) {
    (0, _) => (:pass, :pass)
    (1, some(tile)) => (:remove(from), :place(tile, from))
    (2 | 3, some(_)) => (:move(from, to), :move(to, from))
    else => (:place(new_tile, to), :remove(to))
  }
}

// If two positions in a row repeat two that were one move apart, that move confirms the second.
fn Board.play_expecting_shortcut(edit self, move: Move) {
  (was_repeated, start) = (@count > 1, Int(@previous))
  has_retraced = @play_retracing(move)
  if was_repeated and @count > 1 and (start - @previous).abs() == 1 { expect has_retraced }
}

// Each round plays the same moves beside a long row, which has slid one cell since the last.
test "on a large board, any move is confirmed by the one that it repeats or takes back" (
  seed: u32,
) {
  size = 300
  var board = Board(setup: row_of(List.filled(size, ant))), rng = random.new(seed)
  for q in 0..4 {
    var moves_rng = random.new(seed), way_back = List<Move>()
    for _ in 0..12 {
      (move, back) = board.any_move_and_back(q, edit moves_rng)
      board.play_expecting_shortcut(move)
      way_back.push(back)
    }

    if rng.chance(0.5) {
      for move in reverse way_back { board.play_expecting_shortcut(move) }
    }

    while board.pieces().first_where(piece => piece.cell.r > 0)?.cell is some(cell) {
      board.play(:remove(cell), keeps_turn: true)
    }

    board.play(:move(at(q, 0), at(size + q, 0)), keeps_turn: true)
  }
}

// A comparison is only needed for a move that found a new way to an earlier arrangement, and only
// once for each of those.
test "on a large board, going to and fro along any way needs no more comparisons" (seed: u32) {
  size = 300
  var rng = random.new(seed), way = List<(Move, Move)>(), comparisons = 0
  var board = Board(u32(rng.between(1, 5)), row_of(List.filled(size, ant)))
  var shapes = Set.of([board.plain_shape()]), slid = 0
  for _ in 0..12 {
    (end, front) = (at(slid, 0), at(size + slid, 0))
    (move, back) = if rng.chance(0.3) {
      slid += 1
      (Move.move(end, front), Move.move(front, end))
    } else {
      board.any_move_and_back(0, edit rng)
    }

    board.play(move, keeps_turn: rng.chance(0.3))
    way.push((move, back))
    if not shapes.add(board.plain_shape()) and move != :pass { comparisons += 1 }
  }

  var place = way.size
  for _ in 0..80 {
    goes_on = place == 0 or (place < way.size and rng.chance(0.4))
    move = if goes_on { way[place].0 } else { way[place - 1].1 }
    place += if goes_on { 1 } else { -1 }

    // A search leaves the way as well known as it was.
    if rng.chance(0.3) {
      board.play(rng.choice([move, board.any_move_and_back(0, edit rng).0]) else move)
      _ = board.undo()
    }

    has_retraced = board.play_retracing(move, keeps_turn: rng.chance(0.3))
    if board.occurrences() > 1 and not has_retraced { comparisons -= 1 }
    expect comparisons >= 0
  }
}
