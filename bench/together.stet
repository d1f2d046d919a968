// Times the calls for tiles that keep together, on positions of 28 tiles from a game of slides.
// Each call is on another position than the last, so that the processor can't learn its branches.
import hextable { Board, Cell, Move }
import random

const position_count = 1024
const tile_count = 28
const rounds = 8

fn game_positions() -> List<Board> {
  var rng = random.new(1), board = Board(setup: [(0, Cell { q: 0, r: 0 })]), boards = List<Board>()
  while boards.size < position_count {
    if board.pieces().size < tile_count {
      board.play_strict(:place(u32(rng.below(16)), rng.choice(board.rim()) else continue))
    } else {
      from = board.pieces()[rng.below(tile_count)].cell
      board.play_strict(:move(from, rng.choice(board.slides(from)) else continue))
      boards.push(Board(setup: board.pieces().map(piece => (piece.tile, piece.cell))))
    }
  }

  boards
}

// Runs a call for each tile of each position. Prints the sum of the answers too, so that the
// compiler can't drop the work.
fn time(name: Str, edit boards: [Board], run: fn(edit Board, Cell) -> Int) {
  start = Clock.monotonic()
  var sum = 0
  for n in 0..rounds * tile_count {
    for edit board in boards { sum += run(edit board, board.pieces()[n % tile_count].cell) }
  }

  each_ns =
    (Clock.monotonic() - start).float_seconds() * 1e9 / F64(rounds * tile_count * boards.size)
  Console.print("{name.pad_end(32)}{each_ns.to_fixed(0).pad_start(8)} ns  (sum {sum})")
}

fn try_move(edit board: Board, move: Move) -> Int {
  board.play_strict(move) catch _ { return 0 }
  _ = board.undo()
  1
}

fn main() {
  var boards = game_positions()
  time("group_count", edit boards, (edit board, _) => board.group_count())
  time("is_pinned", edit boards, (edit board, cell) => Int(board.is_pinned(cell)))
  time("pins", edit boards, (edit board, _) => board.pins().size)
  time("rim", edit boards, (edit board, _) => board.rim().size)
  time("slides of any length", edit boards, (edit board, cell) => board.slides(cell).size)
  time("slides of 3 steps", edit boards, (edit board, cell) => board.slides(cell, steps: 3).size)
  time(
    "climbs of any length",
    edit boards,
    (edit board, cell) => board.slides(cell, climbs: true).size,
  )
  for steps in [1, 3, 6] {
    time(
      "climbs of length {steps}",
      edit boards,
      (edit board, cell) => board.slides(cell, steps, climbs: true).size,
    )
  }

  time("a strict move and its undo", edit boards, (edit board, cell) => {
    try_move(edit board, :move(cell, board.pieces()[0].cell))
  })
}
