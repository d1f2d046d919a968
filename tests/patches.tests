// Groups, pins, the rim, slides and strict moves, compared with the plain version's on patches that
// are large enough for rings, holes and narrow gaps.
import hextable { Board, Cell, Move }
import random { Rng }
import ./plain { Game, Position }

const high = Int(i32.max_value())
const low = Int(i32.min_value())

fn patch(q: Int, r: Int, width: Int, height: Int) -> List<Cell> {
  List.filled_by(width * height, n => Cell { q: i32(q + n % width), r: i32(r + n / width) })
}

// A patch may lie across an edge of the first window, of a block of the hash table, or of the grid.
fn any_patch(edit rng: Rng) -> List<Cell> {
  side = rng.between(2, 5)
  starts = [-2, -34, 29, 126, low, high - side + 1, rng.between(low, high - side)]
  patch(starts[rng.below(7)], starts[rng.below(7)], side, side)
}

// A tile that strays far away closes the window.
fn any_move(board: Board, cells: [Cell], edit rng: Rng) -> Move {
  anywhere = cells[rng.below(cells.size)]
  from = if rng.chance(0.9) { rng.choice(board.pieces())?.cell else anywhere } else { anywhere }
  to = if rng.chance(0.02) { Cell { q: ~from.q, r: from.r } } else { cells[rng.below(cells.size)] }
  match rng.below(12) {
    0..=5 if board.pieces().size < cells.size * 3 / 4 => :place(u32(rng.below(2)), to)
    6 => :remove(from)
    7 => :pass
    else => :move(from, to)
  }
}

// Plays and undoes random moves on both versions, and calls `check` after each.
fn play_on_any_patch(seed: u32, check: fn(Board, Position, [Cell])) {
  var rng = random.new(seed), game = Game { players: 2 }, board = Board()
  cells = any_patch(edit rng)
  for _ in 0..60 {
    if rng.chance(0.15) {
      expect board.undo() == game.undo()
    } else {
      move = any_move(board, cells, edit rng)
      if game.play(move, false) { board.play(move) }
    }

    check(board, game.now(), cells)
  }
}

// Calls `check` with each way to fill some of a patch's cells.
fn fill_every_way(cells: [Cell], check: fn(Board, Position, [Cell])) {
  for mask in 0..1 << cells.size {
    var game = Game { players: 2 }, board = Board()
    for n, cell in cells {
      if ((mask >> n) & 1) == 1 and game.play(:place(0, cell), false) {
        board.play(:place(0, cell))
      }
    }

    check(board, game.now(), cells)
  }
}

fn expect_same_answers(board: Board, position: Position, cells: [Cell]) {
  expect board.group_count() == position.group_count()
  expect board.rim() == position.rim()
  pins = position.pins()
  expect board.pins() == pins
  for cell in cells {
    expect board.is_pinned(cell) == pins.has(cell)
    ends = position.slide_ends(cell)
    expect board.slides(cell) == ends[0]
    for steps in 1..=6 { expect board.slides(cell, steps) == ends[steps] }
  }
}

test "the answers are those of the tiles as they lie, after any moves and undos" (seed: u32) {
  play_on_any_patch(seed, expect_same_answers)
}

test "every arrangement of a small patch has the plain version's answers" {
  (q, r) = each((0, 0), (high - 2, low), (low, high - 2))
  fill_every_way(patch(q, r, 3, 3), expect_same_answers)
}
