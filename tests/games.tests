// Random games, played on a Board and on the plain version.
import hextable { Board, Cell, Direction, EmptyCell, Memo, Move }
import random { Rng }
import /test/support/boards { at }
import ./both { Plan, play_on_both, view_of }
import ./plain { Game, Position }

// A game is played on a few cells with a few tiles, so that it often repeats a position.
type Arena { cells: List<Cell>, max_tiles: Int }

// The coordinates are neighbors, or else as far apart as they can be.
fn any_coordinates(edit rng: Rng) -> List<Int> {
  (low, high) = (Int(i32.min_value()), Int(i32.max_value()))
  if rng.below(6) == 0 { return [low, low + 1, high - 1, high] }
  first = [-1, 126, -1025, 1022, low, high - 2, rng.between(low, high - 2)][rng.below(7)]
  List.filled_by(rng.between(1, 3), n => first + n)
}

fn any_arena(edit rng: Rng) -> Arena {
  (qs, rs) = (any_coordinates(edit rng), any_coordinates(edit rng))
  cells = qs.flat_map(q => rs.map(r => at(q, r)))
  Arena { cells, max_tiles: [1, 2, 3, 4, 10][rng.below(5)] }
}

fn Arena.any_move(self, board: Board, edit rng: Rng) -> Move {
  to = @cells[rng.below(@cells.size)]
  anywhere = @cells[rng.below(@cells.size)]
  from = if rng.chance(0.8) { rng.choice(board.pieces())?.cell else anywhere } else { anywhere }
  match rng.below(8) {
    0..=2 if board.pieces().size < @max_tiles => :place(u32(rng.below(2)), to)
    3 => :remove(from)
    4 => :pass
    else => :move(from, to)
  }
}

// Plays and undoes random moves, and calls `check` at the start and after each.
fn play_any_game(seed: u32, check: fn(Board, Game, Arena)) {
  var rng = random.new(seed)
  arena = any_arena(edit rng)
  play_on_both(
    Plan { players: rng.between(1, 3), steps: 80, undo_chance: 0.25 },
    edit rng,
    (board, edit dice) => arena.any_move(board, edit dice),
    (board, game) => check(board, game, arena),
  )
}

test "each cell shows what was put there" (seed: u32) {
  play_any_game(seed, (board, game, arena) => {
    now = game.now()
    expect board.turn() == now.turn and board.move_count() == game.moves.size
    expect board.pieces().size == now.stacks.values().sum(stack => stack.size)
    for cell in arena.cells { expect_cell(board, now, cell) }
  })
}

fn expect_cell(board: Board, position: Position, cell: Cell) {
  stack = position.stack(cell.q, cell.r)
  expect board.height(cell) == stack.size and board.top(cell) == stack.last()
  expect board.is_occupied(cell) == (stack.size > 0)
  for level in -1..=stack.size { expect board.tile_at(cell, level) == stack.get(level) }
  for level, tile in stack {
    expect board.pieces()
      .any(piece => (piece.tile, piece.cell, Int(piece.level)) == (tile, cell, level))
  }

  neighbors = board.neighbors(cell)
  for n, (dq, dr) in [(1, 0), (0, 1), (-1, 1), (-1, 0), (0, -1), (1, -1)] {
    expect neighbors.has(Direction.all[n]) == position.stacks.has((dq + cell.q, dr + cell.r))
  }
}

test "fingerprints are equal just when positions are" (seed: u32) {
  var seen = List<(u64, Position)>()
  play_any_game(seed, (board, game, _) => {
    (fingerprint, identity) = (board.fingerprint(), game.now().identity())
    expect seen.all(other => (other.0 == fingerprint) == (other.1 == identity))
    seen.push_unique((fingerprint, identity))
  })
}

test "an undo or a refused move leaves just what the board showed before" (seed: u32) {
  var views = List<Text>()
  play_any_game(seed, (board, _, _) => {
    view = view_of(board)
    if board.move_count() == views.size { views.push(view) }
    views.truncate(board.move_count() + 1)
    expect views.last() == view
  })
}

test "an earlier position is confirmed just when it's the same" (seed: u32) {
  var identities = List<Position>()
  play_any_game(seed, (board, game, _) => {
    now = game.now().identity()
    identities.truncate(board.move_count())
    identities.push(now)
    for move_count, earlier in identities { expect board.repeats(move_count) == (earlier == now) }
  })
}

test "a position's count is the number of times that it has stood" (seed: u32) {
  play_any_game(seed, (board, game, _) => { expect board.occurrences() == game.occurrences() })
}

test "two boards have the same position just when the plain ones do" (seed: u32) {
  var seen = Map<Text, (Board, Position)>()
  play_any_game(seed, (board, game, _) => {
    now = game.now().identity()
    for _, (other, identity) in seen { expect board.has_same_position(other) == (identity == now) }
    _ = seen.get_or_insert("{board.pieces()} {board.turn()}", (board, now))
  })
}

test "a memo has the last value put for each position, in any branch" (seed: u32) {
  var memo = Memo<Int>(), seen = List<Position>()
  play_any_game(seed, (board, game, _) => {
    now = game.now().identity()
    latest = seen.find_last_where(position => position == now)
    expect memo.get(board) == latest
    expect memo.put(board, seen.size) == (latest is none)
    seen.push(now)
  })
}

// Picks a move for a game of about 28 tiles, which stay beside one another.
fn any_playtest_move(board: Board, edit rng: Rng) -> Move {
  from = rng.choice(board.pieces())?.cell else Cell { q: 0, r: 0 }
  to = from.neighbor(Direction.all[rng.below(6)]) else panic("the game is far from the limits")
  if board.pieces().size < 27 { return :place(u32(rng.below(16)), to) }
  if rng.chance(0.05) { :remove(from) } else { :move(from, to) }
}

// Returns the moves that slide every stack east. Each is moved twice, since once turns it over.
fn slide_east(board: Board, stride: i32) -> List<Move> {
  cells = board.pieces().map(piece => piece.cell).sorted_by(cell => -cell.q)
  [i32(0), stride].flat_map(start => {
    cells.map(cell => {
      Move.move(Cell { ..cell, q: cell.q + start }, Cell { ..cell, q: cell.q + start + stride })
    })
  })
}

// The strides keep the tiles together, or part them by more than a window or than a short step.
test "a full-sized game that drifts away has the plain version's stacks, counts and memo" {
  set_time_limit(120s)
  stride = each(i32(7), 100, 70_000)
  var rng = random.new(stride), game = Game { players: 2 }, board = Board()
  var memo = Memo<Int>(), shapes = [shape_of(game.now())].list()
  _ = memo.put(board, 0)
  for round in 0..44 {
    moves = if round < 40 {
      [any_playtest_move(board, edit rng)]
    } else {
      slide_east(board, stride)
    }

    for move in moves {
      expect game.play(move, false)
      board.play(move)
      shape = shape_of(game.now())
      expect memo.get(board) == shapes.find_last(shape)
      _ = memo.put(board, shapes.size)
      shapes.push(shape)
      expect board.occurrences() == shapes.count(other => other == shape)
    }

    for piece in board.pieces() { expect_cell(board, game.now(), piece.cell) }
  }

  expect board.occurrences() >= 5
  while game.undo() is some(move) {
    expect board.undo() == move
    _ = shapes.pop()
    expect board.occurrences() == shapes.count(other => other == shapes.last())
  }
}

// The same as `identity`, in a form that's quicker to compare.
fn shape_of(position: Position) -> Text {
  identity = position.identity()
  "{identity.stacks.map((cell, stack) => (cell, stack)).sorted()} {identity.turn}"
}
