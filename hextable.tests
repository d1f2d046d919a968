const ant: Tile = 1
const beetle: Tile = 2

fn at(q: i32, r: i32) -> Cell { Cell { q, r } }

test "a setup is stacked in its order, and can't be undone" {
  var board = Board(players: 3, setup: [(ant, at(0, 0)), (beetle, at(0, 0))], turn: 2)
  expect board.undo() is none
  expect board.tile_at(at(0, 0), 0) == ant and board.top(at(0, 0)) == beetle and board.turn() == 2
}

test "a setup has the fingerprint that playing it elsewhere would" {
  var played = Board()
  played.play(:place(ant, at(-900_000, 7)))
  played.play(:place(beetle, at(-900_001, 8)))
  expect played.fingerprint() == Board(setup: [(beetle, at(0, 1)), (ant, at(1, 0))]).fingerprint()
}

test "a refused move names the empty cell" {
  var board = Board(setup: [(ant, at(0, 0))])
  expect board.play(:move(at(1, -2), at(0, 0))) fails EmptyCell { cell: Cell { q: 1, r: -2 } }
  expect "{EmptyCell { cell: at(1, -2) }}" == "there's no tile at (1, -2)"
}

// With the other tiles to keep the origin still, only the ones that moved are compared.
test "turning a stack over makes another position, unless its tiles are alike" {
  upper = each(ant, beetle)
  bystanders = List.filled_by(10, q => (ant, at(i32(q), 5)))
  var board = Board(setup: [(ant, at(0, 0)), (upper, at(0, 0))] + bystanders)
  board.play(:move(at(0, 0), at(1, 0)))
  board.play(:move(at(0, 0), at(0, 1)))
  board.play(:move(at(1, 0), at(0, 0)))
  board.play(:move(at(0, 1), at(0, 0)))
  expect board.repeats(0) == (upper == ant)
}

test "a tile that leaves and comes back repeats the position, though its index has changed" {
  returning = each(ant, beetle)
  var board =
    Board(setup: List.filled_by(10, q => (if q == 0 { beetle } else { ant }, at(i32(q), 0))))
  board.play(:remove(at(0, 0)))
  board.play(:place(returning, at(0, 0)))
  expect board.repeats(0) == (returning == beetle)
}

// The second arrangement has the same tiles and the same origin as the first.
test "a mirror image is another position" {
  var board = Board(players: 1, setup: [(ant, at(-1, 0)), (beetle, at(1, 0))])
  board.play(:move(at(-1, 0), at(0, 0)))
  board.play(:move(at(1, 0), at(-1, 0)))
  board.play(:move(at(0, 0), at(1, 0)))
  expect not board.repeats(0)
}
