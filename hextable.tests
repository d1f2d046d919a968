const ant: Tile = 1
const beetle: Tile = 2

fn at(q: i32, r: i32) -> Cell { Cell { q, r } }

test "a setup is stacked in its order, and can't be undone" {
  var board = Board(players: 3, setup: [(ant, at(0, 0)), (beetle, at(0, 0))], turn: 2)
  expect board.undo() is none
  expect board.tile_at(at(0, 0), 0) == ant and board.top(at(0, 0)) == beetle and board.turn() == 2
}

test "a setup has the fingerprint that playing it elsewhere would" {
  var played = Board()
  played.play(:place(ant, at(-900_000, 7)))
  played.play(:place(beetle, at(-900_001, 8)))
  expect played.fingerprint() == Board(setup: [(beetle, at(0, 1)), (ant, at(1, 0))]).fingerprint()
}

test "a refused move names the empty cell" {
  var board = Board(setup: [(ant, at(0, 0))])
  expect board.play(:move(at(1, -2), at(0, 0))) fails EmptyCell { cell: Cell { q: 1, r: -2 } }
  expect "{EmptyCell { cell: at(1, -2) }}" == "there's no tile at (1, -2)"
}
