// What a caller sees of boards and memos.
import ./test/support/boards { at, row_of }

const ant: Tile = 1
const beetle: Tile = 2

test "a setup is stacked in its order, and can't be undone" {
  var board = Board(players: 3, setup: [(ant, at(0, 0)), (beetle, at(0, 0))], turn: 2)
  expect board.undo() is none
  expect board.tile_at(at(0, 0), 0) == ant and board.top(at(0, 0)) == beetle and board.turn() == 2
}

test "a setup has the fingerprint that playing it elsewhere would" {
  var played = Board()
  played.play(:place(ant, at(-900_000, 7)))
  played.play(:place(beetle, at(-900_001, 8)))
  expect played.fingerprint() == Board(setup: [(beetle, at(0, 1)), (ant, at(1, 0))]).fingerprint()
}

test "a refused move names the empty cell" {
  var board = Board(setup: [(ant, at(0, 0))])
  expect board.play(:move(at(1, -2), at(0, 0))) fails EmptyCell { cell: Cell { q: 1, r: -2 } }
  expect "{EmptyCell { cell: at(1, -2) }}" == "there's no tile at (1, -2)"
}

test "a turned arrangement is another position" {
  direction = each(Direction.all)
  board = Board(setup: [(ant, at(0, 0)), (beetle, at(1, 0))])
  turned = Board(setup: [(ant, at(0, 0)), (beetle, at(direction.dq, direction.dr))])
  expect board.has_same_position(turned) == (direction == :east)
}

test "a tile that's been taken into a hand isn't part of the position" {
  var board = Board(players: 1, setup: [(ant, at(0, 0)), (beetle, at(1, 0))])
  board.play(:remove(at(1, 0)))
  expect board.has_same_position(Board(players: 1, setup: [(ant, at(0, 0))]))
}

test "two tiles that leapfrog across the table repeat their position" {
  var board = Board(setup: [(ant, at(1020, 0)), (beetle, at(1021, 0))])
  for q in 1020..1030 {
    board.play(:move(at(q, 0), at(q + 2, 0)))
    expect board.occurrences() == 1 + (q - 1019) / 2
  }
}

test "the same tiles with another player to move aren't a repetition" {
  var board = Board(players: 3, setup: [(ant, at(0, 0))])
  for occurrences in [1, 1, 2, 2, 2, 3] {
    board.play(:pass)
    expect board.occurrences() == occurrences
  }
}

test "a position that was undone isn't counted" {
  var board = Board()
  board.play(:place(ant, at(0, 0)))
  _ = board.undo()
  board.play(:place(ant, at(0, 0)))
  expect board.occurrences() == 1
}

test "a pass is counted whether or not it keeps the turn, and undo restores both" {
  var board = Board(players: 3, setup: [(ant, at(0, 0))], turn: 2)
  board.play(:pass, keeps_turn: true)
  expect board.turn() == 2 and board.occurrences() == 2
  board.play(:pass)
  expect board.turn() == 0 and board.occurrences() == 1
  expect board.undo() == :pass and board.undo() == :pass
  expect board.turn() == 2 and board.occurrences() == 1
  expect board.undo() is none
}

// Each placement makes the board large, and each removal makes it small again.
test "a row of 256 tiles that crawls repeats its position, by either end" {
  var board = Board(players: 3, setup: row_of(List.filled(256, Tile(0)))), counts = List<Int>()
  for q in 0..3 {
    for move in [Move.place(0, at(256 + q, 0)), Move.remove(at(q, 0))] {
      board.play(move)
      counts.push(board.occurrences())
    }
  }

  expect counts == [1, 1, 1, 1, 1, 2]
  _ = board.undo()
  board.play(:remove(at(258, 0)))
  expect board.occurrences() == 2
}

test "a memo goes by the tiles and the turn, whatever the number of players" {
  first = Board(players: 2, setup: [(ant, at(0, 0)), (beetle, at(1, 0))])
  far = [(ant, at(1000, -7)), (beetle, at(1001, -7))]
  var memo = Memo<Int>()
  expect memo.put(first, 7)
  expect memo.get(Board(players: 5, setup: far, turn: 1)) is none
  expect memo.get(Board(players: 5, setup: far)) == 7
  expect not memo.put(Board(players: 5, setup: far), 9)
  expect memo.size() == 1 and memo.get(first) == 9
}

// A row of these tiles has the fingerprint of a row of four 0s. They were found by Wagner's
// generalized birthday search, and have to be found again if the hash changes.
const colliding_tiles: [Tile; 4] = [657_019, 159_085, 1_070_138, 140_977]

fn Board.replace_row(edit self, tiles: [Tile]) {
  for (tile, cell) in row_of(tiles) {
    @play(:remove(cell))
    @play(:place(tile, cell))
  }
}

test "positions whose fingerprints really collide are counted apart" {
  var board = Board(setup: row_of([0, 0, 0, 0]))
  fingerprint = board.fingerprint()
  for round in 1..=3 {
    board.replace_row(colliding_tiles)
    expect board.fingerprint() == fingerprint and board.occurrences() == round
    expect not board.repeats(0) and board.repeats(8)
    board.replace_row([0, 0, 0, 0])
    expect board.fingerprint() == fingerprint and board.occurrences() == round + 1
    expect board.repeats(0) and not board.repeats(8)
  }
}

test "a memo keeps positions apart though their fingerprints really collide" {
  (first, second) = (Board(setup: row_of([0, 0, 0, 0])), Board(setup: row_of(colliding_tiles)))
  expect first.fingerprint() == second.fingerprint() and not first.has_same_position(second)

  var names = Memo<Text>()
  expect names.put(first, "first") and names.get(second) is none and names.put(second, "second")
  if edit names.get(first) is some(name) { name.add("!") }
  expect names.get(first) == "first!" and names.get(second) == "second" and names.size() == 2
}

// These pairs were found by trying every tile, and have to be found again if the hash changes.
test "a stack's order and its tiles matter even where the fingerprint misses them" {
  (first, second): (List<Tile>, List<Tile>) =
    each(([297_372_882, 305_772_938], [305_772_938, 297_372_882]), ([742_510_478], [932_644_549]))

  start = Board(players: 1, setup: first.map(tile => (tile, at(0, 0))))
  var board = copy start, memo = Memo<Int>()
  for _ in first { board.play(:remove(at(0, 0))) }
  for tile in second { board.play(:place(tile, at(0, 0))) }
  expect board.fingerprint() == start.fingerprint()
  expect board.occurrences() == 1 and not board.repeats(0) and not board.has_same_position(start)
  expect memo.put(start, 1) and memo.get(board) is none
}

// A new memo's table doesn't keep the bits in which these turns' hashes differ.
test "a memo keeps turns apart though its table can't" {
  boards = List.filled_by(40, n => Board(u32.max_value(), [(ant, at(0, 0))], turn: u32(n << 26)))
  var memo = Memo<Int>()
  for n, board in boards { expect memo.get(board) is none and memo.put(board, n) }
  for n, board in boards { expect memo.get(board) == n }
}

// The rest lets core/repetitions.tests look inside a board. No test here does.

pub fn game_of(board: Board) -> read Game { board.game }

pub fn counts_of(board: Board) -> read Counts { board.counts }

// Returns the visit that the position repeats. It's only known just after a move.
pub fn repeated_by(board: Board) -> Number? {
  if board.count > 1 { board.previous } else { none }
}

// Returns the board's game with one more move, whose position hasn't been counted.
pub fn game_after(board: Board, move: Move) -> Game fails EmptyCell {
  var game = copy board.game
  make(edit game, move)
  game
}
