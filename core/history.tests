import random { Rng }
import ./layout { Layout }

// A history, beside a copy of the pieces after each move.
type Game { layout: Layout, history: History, copies: List<List<Piece>> }

fn Game.new(setup: [(u32, Cell)]) -> Game {
  layout = Layout.new(setup)
  Game { history: History.new(layout.pieces), copies: [copy layout.pieces], layout }
}

fn Game.move(edit self, from: Cell, to: Cell) {
  moved = @layout.move(from, to) else panic("there's a tile to move")
  @history.add_move(@layout.pieces, moved.index, moved.before, to, Cell { q: 0, r: 0 })
  @copies.push(@layout.pieces)
}

// Some cells are just too far from the origin for a short step.
fn Game.play_any(edit self, edit rng: Rng) {
  qs: [i32; 6] = [0, 1, 32_767, 32_768, -32_768, -32_769]
  to = Cell { q: qs[rng.below(6)], r: qs[rng.below(3)] }
  choice = rng.below(8)
  from = rng.choice(@layout.pieces)?.cell
  if choice >= 4 and from is some(cell) { return @move(cell, to) }
  if choice >= 2 and from is some(cell) {
    (index, piece) = @layout.remove(cell) else panic("there's a tile to remove")
    @history.add_removal(@layout.pieces, index, piece)
  } else if choice == 0 {
    @history.add_pass(@layout.pieces)
  } else {
    @layout.place(u32(rng.below(100)), to)
    @history.add_placement(@layout.pieces)
  }

  @copies.push(@layout.pieces)
}

fn Game.undo(edit self) {
  match @history.pop(@layout.pieces) {
    :moved(from, to) => _ = @layout.move(to, from)
    :placed(piece) => _ = @layout.remove(piece.cell)
    :removed(index, piece) => @layout.put_back(index, piece)
    :passed => {}
  }

  _ = @copies.pop()
  expect @copies.last() == @layout.pieces
}

test "any earlier pieces come back, as checkpoints are added, rewound and dropped" (seed: u32) {
  var rng = random.new(seed)
  var game = Game.new(List.filled(rng.below(12), (u32(7), Cell { q: 0, r: 0 })))
  for step in 0..300 {
    if game.history.size() > 0 and rng.chance(if step % 100 < 70 { 0.1 } else { 0.9 }) {
      game.undo()
    } else {
      game.play_any(edit rng)
    }

    (move_count, present) = (rng.below(game.copies.size), game.layout.pieces)
    then = game.copies[move_count]
    expect game.history.pieces_after(move_count, present) == then
    touched = game.history.touched_since(move_count, present)
    expect (touched is none) == (then.size != present.size)
    if touched is some(pieces) {
      expect pieces.all(piece => then.has(piece))
      for index, piece in then { expect piece == present[index] or pieces.has(piece) }
    }
  }
}

test "a few moves cancel just when they put every piece back" {
  (a, b, c) = (Cell { q: 0, r: 0 }, Cell { q: 1, r: 0 }, Cell { q: 2, r: 0 })
  var game = Game.new([(1, a), (2, a), (3, b)])
  for _ in 0..4 {
    (from, to) = each((a, b), (b, a), (a, c), (c, a))
    if game.layout.height(from) > 0 { game.move(from, to) }
  }

  expect game.history.has_cancelled_since(0, game.layout.pieces)
    == (game.layout.pieces == game.copies[0])
}

test "a move from high in a stack is undone" {
  var game = Game.new(List.filled_by(each(256, 257), n => (u32(n), Cell { q: 0, r: 0 })))
  game.move(Cell { q: 0, r: 0 }, Cell { q: 1, r: 0 })
  expect game.history.pieces_after(0, game.layout.pieces) == game.copies[0]
  game.undo()
}

test "a search that undoes its moves leaves nothing in the history" (seed: u32) {
  var rng = random.new(seed), game = Game.new([])
  for _ in 0..100 { game.play_any(edit rng) }
  while game.history.size() > 0 { game.undo() }
  expect game.history.records.is_empty() and game.history.checkpoints.size == 1
}

test "a game that searches before each move still has its checkpoints" {
  (here, there) = (Cell { q: 0, r: 0 }, Cell { q: 0, r: 1 })
  var game = Game.new([(1, here), (2, there)])
  for _ in 0..200 {
    for _ in 0..4 { game.move(here, here) }
    for _ in 0..4 { game.undo() }
    game.move(there, there)
    expect game.history.size() - game.history.newest.steps < 20
  }

  expect game.history.checkpoints.size <= 200 / 10
}
