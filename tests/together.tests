// Groups, pins, the rim, slides and strict moves, on arrangements whose answers are known.
import hextable { Board, Cell }
import sim
import tasks

fn at(q: i32, r: i32) -> Cell { Cell { q, r } }

fn cells(points: [(Int, Int)]) -> List<Cell> { points.map(((q, r)) => at(i32(q), i32(r))) }

fn board_of(points: [(Int, Int)]) -> Board {
  Board(setup: cells(points).map(cell => (u32(1), cell)))
}

const row = [(0, 0), (1, 0), (2, 0)]
const ring = [(1, 0), (0, 1), (-1, 1), (-1, 0), (0, -1), (1, -1)]

// The way into (0, 0) is between two tiles.
const horseshoe = [(0, -1), (1, -1), (-2, 0), (-1, 0), (-1, 1), (0, 1)]

const high = Int(i32.max_value())
const low = Int(i32.min_value())

test "cells are in one group if a chain joins them" {
  expect Board().group_count() == 0
  expect board_of([(0, 0), (2, 0)]).group_count() == 2
  expect board_of([(0, 0), (1, 1)]).group_count() == 2
  expect board_of([(0, 0), (0, 0)]).group_count() == 1
  expect board_of(row).group_count() == 1 and board_of(horseshoe).group_count() == 1
}

test "a group doesn't wrap around the range of the coordinates" {
  expect board_of([(high, 0), (low, 0)]).group_count() == 2
  expect board_of([(0, high), (0, low)]).group_count() == 2
}

test "a cell is pinned if its tile holds a group together" {
  expect Board().pins() == [] and not Board().is_pinned(at(0, 0))
  expect board_of([(0, 0)]).pins() == [] and not board_of([(0, 0)]).is_pinned(at(0, 0))
  expect board_of(row).pins() == [at(1, 0)]
  expect cells(row).map(cell => board_of(row).is_pinned(cell)) == [false, true, false]
  expect board_of(horseshoe).pins() == cells([(0, -1), (-1, 0), (-1, 1)])
}

test "a stack of two isn't pinned, and an undo pins its cell again" {
  var board = board_of(row)
  board.play(:place(2, at(1, 0)))
  expect board.pins() == [] and not board.is_pinned(at(1, 0))
  _ = board.undo()
  expect board.pins() == [at(1, 0)] and board.is_pinned(at(1, 0))
}

test "no cell of a ring is pinned, though each has two neighbors that don't touch" {
  board = board_of(ring)
  expect board.pins() == [] and cells(ring).all(cell => not board.is_pinned(cell))
}

test "a cell that joins three branches is listed once, wherever the search starts" {
  star = [(0, 0), (1, 0), (-1, 1), (0, -1)]
  first = each(0..4)
  expect board_of(star[first..] + star[..first]).pins() == [at(0, 0)]
}

test "each of several groups has its own pins" {
  board = board_of(row + [(9, 9), (5, -3), (5, -2), (5, -1)])
  expect board.pins() == cells([(5, -2), (1, 0)]) and not board.is_pinned(at(9, 9))
}

test "the rim is the empty cells beside the tiles, in order" {
  expect Board().rim() == []
  expect board_of(row).rim()
    == cells([(0, -1), (1, -1), (2, -1), (3, -1), (-1, 0), (3, 0), (-1, 1), (0, 1), (1, 1), (2, 1)])
}

test "the rim includes holes, and cells behind a narrow gap" {
  expect board_of(horseshoe).rim().size == 15 and board_of(horseshoe).rim().has(at(0, 0))
  expect board_of(ring).rim().size == 13 and board_of(ring).rim().has(at(0, 0))
}

test "the rim leaves out cells beyond the range of the coordinates" {
  expect board_of([(high, 0), (low, 0)]).rim() == cells([
    (low, -1),
    (low + 1, -1),
    (high, -1),
    (low + 1, 0),
    (high - 1, 0),
    (low, 1),
    (high - 1, 1),
    (high, 1),
  ])
}

test "a tile slides around a row, by any number of steps or by just some" {
  board = board_of(row)
  expect board.slides(at(0, 0), steps: 1) == cells([(1, -1), (0, 1)])
  expect board.slides(at(0, 0), steps: 3) == cells([(3, -1), (2, 1)])
  expect board.slides(at(0, 0))
    == cells([(1, -1), (2, -1), (3, -1), (3, 0), (0, 1), (1, 1), (2, 1)])

  // Both ways around meet at the far end.
  expect board.slides(at(0, 0), steps: 4) == [at(3, 0)]
}

test "only a tile that's alone on its cell, isn't pinned and touches another can slide" {
  steps = each(none, 1, 6)
  expect board_of(row).slides(at(1, 0), steps) == []
  expect board_of(row).slides(at(0, 1), steps) == []
  expect board_of(row + [(1, 0)]).slides(at(1, 0), steps) == []
  expect board_of(row + [(0, 0)]).slides(at(0, 0), steps) == []
  expect board_of([(0, 0)]).slides(at(0, 0), steps) == []
}

test "a slide doesn't pass through a narrow gap, inward or outward" {
  expect board_of(horseshoe).slides(at(-2, 0)) == cells([
    (0, -2),
    (1, -2),
    (2, -2),
    (-1, -1),
    (2, -1),
    (1, 0),
    (-2, 1),
    (1, 1),
    (-2, 2),
    (-1, 2),
    (0, 2),
  ])

  expect board_of(horseshoe + [(0, 0)]).slides(at(0, 0)) == []
}

test "a slide doesn't return to its start" {
  pair = board_of([(0, 0), (1, 0)])
  expect pair.slides(at(0, 0), steps: 5) == cells([(1, -1), (0, 1)])
  expect pair.slides(at(0, 0), steps: 6) == []
}

test "a slide can go on around another group, from a cell that touches both" {
  expect board_of([(0, 0), (1, 0), (3, 0)]).slides(at(0, 0)).has(at(4, 0))
  expect not board_of([(0, 0), (1, 0), (4, 0)]).slides(at(0, 0)).has(at(3, 0))
}

test "a slide stays within the range of the coordinates" {
  expect board_of([(high - 1, 0), (high, 0)]).slides(at(i32(high - 1), 0))
    == cells([(high, -1), (high - 1, 1), (high, 1)])
}

test "a number of steps outside 1 to 6 panics, even where nothing could slide" {
  (from, steps) = (each(at(0, 0), at(9, 9)), each(Int.min_value(), -1, 0, 7))
  sim.allow_panics(1)
  expect tasks.isolated(() => board_of(row).slides(from, steps)) fails tasks.StopReport { .. }
}
