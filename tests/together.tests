// Groups, pins, the rim, slides and strict moves, on arrangements whose answers are known.
import hextable { Board, Cell, Memo, Move, Reason, Refusal }
import sim
import tasks
import /test/support/boards { at, board_of }

fn cells(points: [(Int, Int)]) -> List<Cell> { points.map(((q, r)) => at(q, r)) }

const row = [at(0, 0), at(1, 0), at(2, 0)]
const ring = [at(1, 0), at(0, 1), at(-1, 1), at(-1, 0), at(0, -1), at(1, -1)]

// The way into (0, 0) is between two tiles.
const horseshoe = [at(0, -1), at(1, -1), at(-2, 0), at(-1, 0), at(-1, 1), at(0, 1)]

const high = Int(i32.max_value())
const low = Int(i32.min_value())

test "cells are in one group if a chain joins them" {
  expect Board().group_count() == 0
  expect board_of([at(0, 0), at(2, 0)]).group_count() == 2
  expect board_of([at(0, 0), at(1, 1)]).group_count() == 2
  expect board_of([at(0, 0), at(0, 0)]).group_count() == 1
  expect board_of(row).group_count() == 1 and board_of(horseshoe).group_count() == 1
}

test "a group doesn't wrap around the range of the coordinates" {
  expect board_of([at(high, 0), at(low, 0)]).group_count() == 2
  expect board_of([at(0, high), at(0, low)]).group_count() == 2
}

test "a cell is pinned if its tile holds a group together" {
  expect Board().pins() == [] and not Board().is_pinned(at(0, 0))
  expect board_of([at(0, 0)]).pins() == [] and not board_of([at(0, 0)]).is_pinned(at(0, 0))
  expect board_of(row).pins() == [at(1, 0)]
  expect row.map(cell => board_of(row).is_pinned(cell)) == [false, true, false]
  expect board_of(horseshoe).pins() == cells([(0, -1), (-1, 0), (-1, 1)])
}

test "a stack of two isn't pinned, and an undo pins its cell again" {
  var board = board_of(row)
  board.play(:place(2, at(1, 0)))
  expect board.pins() == [] and not board.is_pinned(at(1, 0))
  _ = board.undo()
  expect board.pins() == [at(1, 0)] and board.is_pinned(at(1, 0))
}

test "no cell of a ring is pinned, though each has two neighbors that don't touch" {
  board = board_of(ring)
  expect board.pins() == [] and ring.all(cell => not board.is_pinned(cell))
}

test "a cell that joins three branches is listed once, wherever the search starts" {
  star = [at(0, 0), at(1, 0), at(-1, 1), at(0, -1)]
  first = each(0..4)
  expect board_of(star[first..] + star[..first]).pins() == [at(0, 0)]
}

test "each of several groups has its own pins" {
  board = board_of(row + [at(9, 9), at(5, -3), at(5, -2), at(5, -1)])
  expect board.pins() == cells([(5, -2), (1, 0)]) and not board.is_pinned(at(9, 9))
}

test "the rim is the empty cells beside the tiles, in order" {
  expect Board().rim() == []
  expect board_of(row).rim()
    == cells([(0, -1), (1, -1), (2, -1), (3, -1), (-1, 0), (3, 0), (-1, 1), (0, 1), (1, 1), (2, 1)])
}

test "the rim includes holes, and cells behind a narrow gap" {
  expect board_of(horseshoe).rim().size == 15 and board_of(horseshoe).rim().has(at(0, 0))
  expect board_of(ring).rim().size == 13 and board_of(ring).rim().has(at(0, 0))
}

test "the rim leaves out cells beyond the range of the coordinates" {
  expect board_of([at(high, 0), at(low, 0)]).rim() == cells([
    (low, -1),
    (low + 1, -1),
    (high, -1),
    (low + 1, 0),
    (high - 1, 0),
    (low, 1),
    (high - 1, 1),
    (high, 1),
  ])
}

test "a tile slides around a row, by any number of steps or by just some" {
  board = board_of(row)
  expect board.slides(at(0, 0), steps: 1) == cells([(1, -1), (0, 1)])
  expect board.slides(at(0, 0), steps: 3) == cells([(3, -1), (2, 1)])
  expect board.slides(at(0, 0))
    == cells([(1, -1), (2, -1), (3, -1), (3, 0), (0, 1), (1, 1), (2, 1)])

  // Both ways around meet at the far end.
  expect board.slides(at(0, 0), steps: 4) == [at(3, 0)]
}

test "only a tile that's alone on its cell, isn't pinned and touches another can slide" {
  steps = each(none, 1, 6)
  expect board_of(row).slides(at(1, 0), steps) == []
  expect board_of(row).slides(at(0, 1), steps) == []
  expect board_of(row + [at(1, 0)]).slides(at(1, 0), steps) == []
  expect board_of(row + [at(0, 0)]).slides(at(0, 0), steps) == []
  expect board_of([at(0, 0)]).slides(at(0, 0), steps) == []
}

test "a slide doesn't pass through a narrow gap, inward or outward" {
  expect board_of(horseshoe).slides(at(-2, 0)) == cells([
    (0, -2),
    (1, -2),
    (2, -2),
    (-1, -1),
    (2, -1),
    (1, 0),
    (-2, 1),
    (1, 1),
    (-2, 2),
    (-1, 2),
    (0, 2),
  ])

  expect board_of(horseshoe + [at(0, 0)]).slides(at(0, 0)) == []
}

test "a slide doesn't return to its start" {
  pair = board_of([at(0, 0), at(1, 0)])
  expect pair.slides(at(0, 0), steps: 5) == cells([(1, -1), (0, 1)])
  expect pair.slides(at(0, 0), steps: 6) == []
}

test "a slide can go on around another group, from a cell that touches both" {
  expect board_of([at(0, 0), at(1, 0), at(3, 0)]).slides(at(0, 0)).has(at(4, 0))
  expect not board_of([at(0, 0), at(1, 0), at(4, 0)]).slides(at(0, 0)).has(at(3, 0))
}

test "a slide stays within the range of the coordinates" {
  expect board_of([at(high - 1, 0), at(high, 0)]).slides(at(high - 1, 0))
    == cells([(high, -1), (high - 1, 1), (high, 1)])
}

test "a number of steps outside 1 to 6 panics, even where nothing could slide" {
  (from, steps) = (each(at(0, 0), at(9, 9)), each(Int.min_value(), -1, 0, 7))
  (board, climbs) = (board_of(row), each(false, true))
  sim.allow_panics(1)
  expect tasks.isolated(() => board.slides(from, steps, climbs)) fails tasks.StopReport { .. }
}

test "a climber goes over a row as well as around it" {
  board = board_of(row)
  expect board.slides(at(0, 0), steps: 1, climbs: true) == cells([(1, -1), (1, 0), (0, 1)])
  expect board.slides(at(0, 0), steps: 2, climbs: true)
    == cells([(1, -1), (2, -1), (1, 0), (2, 0), (0, 1), (1, 1)])
  expect board.slides(at(0, 0), climbs: true)
    == cells([(1, -1), (2, -1), (3, -1), (1, 0), (2, 0), (3, 0), (0, 1), (1, 1), (2, 1)])
  expect board.slides(at(5, 5), climbs: true) == []
}

test "the top of a stack slides only if it climbs" {
  var board = board_of(row)
  board.play(:place(2, at(1, 0)))
  expect board.slides(at(1, 0), steps: 1, climbs: true)
    == cells([(1, -1), (2, -1), (0, 0), (2, 0), (0, 1), (1, 1)])
  expect board.slides(at(1, 0), steps: 1) == []
}

test "a pinned tile can't climb, and an empty cell has nothing that could" {
  (from, steps) = (each(at(1, 0), at(0, 1)), each(none, 1, 6))
  expect board_of(row).slides(from, steps, climbs: true) == []
}

test "a climber goes around the tile that it left, and doesn't return to it" {
  steps = each(none, 1, 6)
  var board = board_of([at(0, 0)])
  expect board.slides(at(0, 0), steps, climbs: true) == []
  board.play(:place(2, at(0, 0)))
  expect board.slides(at(0, 0), steps, climbs: true)
    == cells([(0, -1), (1, -1), (-1, 0), (1, 0), (-1, 1), (0, 1)])
}

// The way from (0, 0) to (1, 0) is between two stacks of two.
const gate = [at(0, 0), at(1, 0), at(1, -1), at(1, -1), at(0, 1), at(0, 1)]

test "a climber doesn't pass between two higher stacks, unless it lands as high" {
  var board = board_of(gate)
  blocked = cells([(0, -1), (1, -1), (-1, 1), (0, 1)])
  expect board.slides(at(0, 0), steps: 1, climbs: true) == blocked
  board.play(:place(2, at(1, 0)))
  expect board.slides(at(0, 0), steps: 1, climbs: true)
    == cells([(0, -1), (1, -1), (1, 0), (-1, 1), (0, 1)])
  _ = board.undo()
  expect board.slides(at(0, 0), steps: 1, climbs: true) == blocked
}

test "a climber's own tile doesn't count toward the height that it starts from" {
  expect board_of(gate + [at(0, 0)]).slides(at(0, 0), steps: 1, climbs: true)
    == cells([(0, -1), (1, -1), (-1, 0), (-1, 1), (0, 1)])
  expect board_of(gate + [at(0, 0), at(0, 0)]).slides(at(0, 0), steps: 1, climbs: true)
    == cells([(0, -1), (1, -1), (-1, 0), (1, 0), (-1, 1), (0, 1)])
}

test "a climber gets behind a narrow gap over the top" {
  expect board_of(horseshoe).slides(at(-2, 0), steps: 2, climbs: true)
    == cells([(0, -2), (-1, -1), (0, -1), (-1, 0), (0, 0), (-2, 1), (-1, 1), (-2, 2)])
}

test "a climber stays within the range of the coordinates" {
  expect board_of([at(high, 0), at(high, 0)]).slides(at(high, 0), steps: 1, climbs: true)
    == cells([(high, -1), (high - 1, 0), (high - 1, 1), (high, 1)])
}

fn refusal_of(take board: Board, move: Move) -> Refusal? {
  board.play_strict(move) catch refusal { return refusal }
  none
}

test "the only tile can be placed or moved anywhere, and removed" {
  var board = Board()
  board.play_strict(:place(1, at(0, 0)))
  board.play_strict(:move(at(0, 0), at(9, 9)))
  expect board.top(at(9, 9)) == 1
  board.play_strict(:remove(at(9, 9)))
  expect board.group_count() == 0
}

test "a strict placement can join two groups" {
  var board = board_of([at(0, 0), at(2, 0)])
  board.play_strict(:place(1, at(1, 0)))
  expect board.group_count() == 1
}

test "a strict move needn't be a slide" {
  expect refusal_of(board_of(horseshoe), :move(at(-2, 0), at(0, 0))) is none
}

const hook = [at(0, 0), at(1, 0), at(1, 1)]

test "a refused strict move gives the first reason and its cell, and changes nothing" {
  (move, reason, cell) = each(
    (Move.move(at(5, 5), at(9, 9)), Reason.empty, at(5, 5)),
    (Move.move(at(5, 5), at(5, 5)), Reason.empty, at(5, 5)),
    (Move.remove(at(5, 5)), Reason.empty, at(5, 5)),
    (Move.move(at(1, 0), at(0, 1)), Reason.pinned, at(1, 0)),
    (Move.move(at(1, 0), at(9, 9)), Reason.pinned, at(1, 0)),
    (Move.remove(at(1, 0)), Reason.pinned, at(1, 0)),
    (Move.move(at(0, 0), at(-1, 0)), Reason.apart, at(-1, 0)),
    (Move.place(1, at(9, 9)), Reason.apart, at(9, 9)),
  )

  before = board_of(hook)
  var board = copy before
  expect board.play_strict(move) fails refusal and refusal == Refusal { reason, cell }
  expect board.pieces() == before.pieces() and board.fingerprint() == before.fingerprint()
  expect board.turn() == 0 and board.occurrences() == 1 and board.move_count() == 0
}

test "a refusal's text has its reason and its cell" {
  expect Reason.all.map(reason => "{Refusal { reason, cell: at(1, -2) }}") == [
    "there's no tile at (1, -2)",
    "the tile at (1, -2) is pinned",
    "a tile at (1, -2) would be apart from the others",
  ]
}

test "a pass is accepted, and so is leaving a tile where it is, though it's pinned or apart" {
  move = each(Move.pass, Move.move(at(1, 0), at(1, 0)), Move.move(at(9, 9), at(9, 9)))
  keeps_turn = each(false, true)
  var board = board_of(hook + [at(9, 9)])
  board.play_strict(move, keeps_turn)
  expect board.turn() == if keeps_turn { 0 } else { 1 }
  expect board.undo() == move
}

test "an ordinary move can still take a pinned tile" {
  var board = board_of(hook)
  board.play(:remove(at(1, 0)))
  expect board.group_count() == 2
}

test "the tile under a moving one is another tile" {
  stack = board_of([at(0, 0), at(0, 0)])
  expect refusal_of(stack, :move(at(0, 0), at(1, 0))) is none
  expect refusal_of(stack, :move(at(0, 0), at(2, 0))) == Refusal { reason: :apart, cell: at(2, 0) }
}

test "a tile can land on one that has no neighbors, and not across the limits from one" {
  board = board_of([at(0, 0), at(high, 0)])
  across = at(low, 0)
  expect refusal_of(board, :move(at(0, 0), at(high, 0))) is none
  expect refusal_of(board, :move(at(0, 0), across)) == Refusal { reason: :apart, cell: across }
}

test "an accepted strict move is an ordinary one for counts, memos and undo" {
  var board = Board(setup: [(1, at(0, 0)), (2, at(1, 0))]), memo = Memo<Int>()
  _ = memo.put(board, 7)
  fingerprint = board.fingerprint()
  board.play_strict(:move(at(0, 0), at(2, 0)))
  board.play(:move(at(1, 0), at(3, 0)))
  expect board.occurrences() == 2 and board.fingerprint() == fingerprint and memo.get(board) == 7
  expect board.undo() == :move(at(1, 0), at(3, 0))
  expect board.undo() == :move(at(0, 0), at(2, 0))
}

test "a strict move that slides a row repeats it, and its pin moves until the undo" {
  var board = Board(players: 1, setup: row.map(cell => (u32(1), cell)))
  board.play_strict(:move(at(0, 0), at(3, 0)))
  expect board.occurrences() == 2 and board.pins() == [at(2, 0)]
  expect board.play_strict(:remove(at(2, 0))) fails Refusal { reason: :pinned, .. }
  expect board.undo() == :move(at(0, 0), at(3, 0))
  expect board.occurrences() == 1 and board.pins() == [at(1, 0)]
}

test "a tile slides beside a stack of 16, or climbs onto it" {
  (stack, beside) = (at(0, 0), at(1, 0))
  var board = Board(setup: List.filled_by(16, n => (u32(n), stack)) + [(u32(99), beside)])
  expect board.slides(beside, steps: 1) == cells([(1, -1), (0, 1)])
  expect board.slides(beside, steps: 1, climbs: true) == cells([(1, -1), (0, 0), (0, 1)])
  board.play_strict(:move(beside, stack))
  expect board.height(stack) == 17 and board.top(stack) == 99 and board.tile_at(stack, 15) == 15
  expect board.rim().size == 6
}
