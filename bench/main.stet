// Times the board's operations on a game-sized arrangement, on the same one far from (0, 0), on one
// whose tiles have large numbers, and on a huge one. Then it times a game that's as short as can
// be.
import hextable { Board, Cell, Direction, Memo }
import random

// Enough that the processor can't learn their branches.
const sample_count = 1 << 16
const rounds = 32

// Grows a ragged patch of tiles, as a game would.
fn patch(tile_count: Int, center: i32, first_tile: u32) -> Board {
  var rng = random.new(1), cells: List<Cell> = [Cell { q: center, r: center }]
  var taken = Set.of(cells)
  while cells.size < tile_count {
    recent = cells[rng.between(max(cells.size - 3000, 0), cells.size - 1)]
    next = recent.neighbor(Direction.all[rng.below(6)]) else continue
    if taken.add(next) { cells.push(next) }
  }

  Board(setup: List.filled_by(tile_count, n => (first_tile + u32(n % 16), cells[n])))
}

// Pairs of an occupied cell and one of its neighbors.
fn any_steps(board: Board) -> List<(Cell, Cell)> {
  var rng = random.new(2)
  List.filled_by(sample_count, _ => {
    from = board.pieces()[rng.below(board.pieces().size)].cell
    (from, from.neighbor(Direction.all[rng.below(6)]) else panic("the patch is inside the grid"))
  })
}

// Prints the sum of the answers too, so that the compiler can't drop the work.
fn time<E>(name: Str, steps: [(Cell, Cell)], run: fn(Cell, Cell) -> Int fails E) fails E {
  start = Clock.monotonic()
  var sum = 0
  for _ in 0..rounds {
    for (from, to) in steps { sum += run(from, to) }
  }

  each_ns = (Clock.monotonic() - start).float_seconds() * 1e9 / F64(rounds * steps.size)
  Console.print("  {name.pad_end(40)}{each_ns.to_fixed(1).pad_start(8)} ns  (sum {sum})")
}

fn time_all(tile_count: Int, center: i32, first_tile: u32 = 0) {
  Console.print("{tile_count} tiles near ({center}, {center}), numbered from {first_tile}")
  var board = patch(tile_count, center, first_tile)
  steps = any_steps(board)
  time("height", steps, (_, to) => board.height(to))
  time("all six neighbors", steps, (_, to) => board.neighbors(to).count())

  time("a move and its undo", steps, (from, to) => {
    board.play(:move(from, to))
    occurrences = board.occurrences()
    _ = board.undo()
    occurrences
  })

  time("two moves that repeat, and their undos", steps, (from, to) => {
    board.play(:move(from, to))
    board.play(:move(to, from))
    occurrences = board.occurrences()
    for _ in 0..2 { _ = board.undo() }
    occurrences
  })
}

fn time_tiny_game() {
  Console.print("one tile")
  time("a new board and memo, and one move", any_steps(patch(28, 0, 0)), (from, to) => {
    var board = Board(setup: [(0, from)]), memo = Memo<Int>()
    board.play(:move(from, to))
    Int(memo.put(board, 0))
  })
}

fn main() {
  time_all(28, 0)
  time_all(28, 2_000_000_000)
  time_all(28, 0, 1_000_000)
  time_all(1_000_000, 0)
  time_tiny_game()
}
