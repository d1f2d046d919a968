// Groups, pins, the rim, slides and strict moves, compared with the plain version's on patches that
// are large enough for rings, holes and narrow gaps.
import hextable { Board, Cell, Direction, Move }
import random { Rng }
import /test/support/boards { at }
import ./both { Plan, expect_strict, play_on_both }
import ./plain { Game, Position }

const high = Int(i32.max_value())
const low = Int(i32.min_value())

fn patch(q: Int, r: Int, width: Int, height: Int) -> List<Cell> {
  List.filled_by(width * height, n => at(q + n % width, r + n / width))
}

// A patch may lie across an edge of the first window, of a block of the hash table, or of the grid.
fn any_patch(edit rng: Rng) -> List<Cell> {
  side = rng.between(2, 5)
  starts = [-2, -34, 29, 126, low, high - side + 1, rng.between(low, high - side)]
  patch(starts[rng.below(7)], starts[rng.below(7)], side, side)
}

// A tile that strays far away closes the window.
fn any_move(board: Board, cells: [Cell], edit rng: Rng) -> Move {
  anywhere = cells[rng.below(cells.size)]
  from = if rng.chance(0.9) { rng.choice(board.pieces())?.cell else anywhere } else { anywhere }
  to = if rng.chance(0.02) { Cell { q: ~from.q, r: from.r } } else { cells[rng.below(cells.size)] }
  match rng.below(12) {
    0..=5 if board.pieces().size < cells.size * 3 / 4 => :place(u32(rng.below(2)), to)
    6 => :remove(from)
    7 => :pass
    else => :move(from, to)
  }
}

// Plays and undoes random moves, strict or not, and calls `check` at the start and after each.
fn play_on_any_patch(seed: u32, check: fn(Board, Position, [Cell])) {
  var rng = random.new(seed)
  (cells, strict_chance) = (any_patch(edit rng), [0.0, 0.5, 0.9][rng.below(3)])
  play_on_both(
    Plan { players: 2, steps: 60, undo_chance: 0.15, strict_chance },
    edit rng,
    (board, edit dice) => any_move(board, cells, edit dice),
    (board, game) => {
      expect board.turn() == game.now().turn and board.occurrences() == game.occurrences()
      check(board, game.now(), cells)
    },
  )
}

// Calls `check` with each way to fill some of a patch's cells.
fn fill_every_way(cells: [Cell], check: fn(Board, Position, [Cell])) {
  for mask in 0..1 << cells.size {
    var game = Game { players: 2 }, board = Board()
    for n, cell in cells {
      if ((mask >> n) & 1) == 1 and game.play(:place(0, cell), false) {
        board.play(:place(0, cell))
      }
    }

    check(board, game.now(), cells)
  }
}

fn expect_same_answers(board: Board, position: Position, cells: [Cell]) {
  expect board.group_count() == position.group_count()
  expect board.rim() == position.rim()
  pins = position.pins()
  expect board.pins() == pins
  for cell in cells {
    expect board.is_pinned(cell) == pins.has(cell)
    ends = position.slide_ends(cell)
    expect board.slides(cell) == ends[0]
    for steps in 1..=6 { expect board.slides(cell, steps) == ends[steps] }
  }
}

test "the answers are those of the tiles as they lie, after any moves and undos" (seed: u32) {
  play_on_any_patch(seed, expect_same_answers)
}

test "every arrangement of a small patch has the plain version's answers" {
  (q, r) = each((0, 0), (high - 2, low), (low, high - 2))
  fill_every_way(patch(q, r, 3, 3), expect_same_answers)
}

// Returns both versions of a position that has a stack of each height on the matching cell.
fn stacked(cells: [Cell], heights: [Int]) -> (Board, Position) {
  var setup = List<(u32, Cell)>(), position = Position {}
  for n, cell in cells {
    if heights[n] == 0 { continue }
    setup.grow_by(heights[n], (u32(0), cell))
    position.stacks[(Int(cell.q), Int(cell.r))] = List.filled(heights[n], u32(0))
  }

  (Board(setup: setup), position)
}

fn expect_same_climbs(board: Board, position: Position, from: Cell, max_steps: Int) {
  for count, ends in position.climb_ends(from, max_steps) {
    steps = if count == 0 { none } else { some(count) }
    expect board.slides(from, steps, climbs: true) == ends
    expect board.slides(from, steps).all(to => ends.has(to))
  }
}

test "climbs are those of the tiles as they lie, after any moves and undos" (seed: u32) {
  play_on_any_patch(seed, (board, position, cells) => {
    expect_same_climbs(board, position, cells[board.move_count() % cells.size], max_steps: 3)
  })
}

// A stack of 20 is too tall for the window.
test "climbs of every length among tall stacks are the plain version's" (seed: u32) {
  var rng = random.new(seed)
  (cells, tallest) = (any_patch(edit rng), [2, 3, 4, 20][rng.below(4)])
  heights = cells.map(_ => if rng.chance(0.3) { 0 } else { rng.between(1, tallest) })
  (board, position) = stacked(cells, heights)
  for _ in 0..3 {
    expect_same_climbs(board, position, cells[rng.below(cells.size)], max_steps: 6)
  }
}

test "a climber's steps among stacks of up to three, in every arrangement, are the plain version's" {
  (middle, height) = (Cell { q: 0, r: 0 }, each(1..=4))
  cells = [middle] + Direction.all.filter_map(direction => middle.neighbor(direction))
  for code in 0..1 << 12 {
    (board, position) = stacked(cells, [height] + List.filled_by(6, n => (code >> (2 * n)) & 3))
    expect_same_climbs(board, position, middle, max_steps: 1)
  }
}

test "every slide that's listed is accepted as a strict move" (seed: u32) {
  play_on_any_patch(seed, (board, _, cells) => {
    var trial = copy board
    for from in cells {
      for to in board.slides(from) + board.slides(from, climbs: true) {
        expect trial.play_strict(:move(from, to)) succeeds
        expect trial.undo() == :move(from, to)
      }
    }
  })
}

test "every strict move on a small patch is judged as the plain version does" {
  fill_every_way(patch(0, 0, 3, 2), (board, position, cells) => {
    var trial = copy board
    for to in patch(-1, -1, 5, 4) {
      for move in [Move.place(1, to), Move.remove(to)] + cells.map(from => Move.move(from, to)) {
        if expect_strict(edit trial, position, move) { expect trial.undo() == move }
      }
    }
  })
}
