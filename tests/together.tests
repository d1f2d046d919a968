// Groups, pins, the rim, slides and strict moves, on arrangements whose answers are known.
import hextable { Board, Cell }

fn at(q: i32, r: i32) -> Cell { Cell { q, r } }

fn cells(points: [(Int, Int)]) -> List<Cell> { points.map(((q, r)) => at(i32(q), i32(r))) }

fn board_of(points: [(Int, Int)]) -> Board {
  Board(setup: cells(points).map(cell => (u32(1), cell)))
}

const row = [(0, 0), (1, 0), (2, 0)]

// The way into (0, 0) is between two tiles.
const horseshoe = [(0, -1), (1, -1), (-2, 0), (-1, 0), (-1, 1), (0, 1)]

const high = Int(i32.max_value())
const low = Int(i32.min_value())

test "cells are in one group if a chain joins them" {
  expect Board().group_count() == 0
  expect board_of([(0, 0), (2, 0)]).group_count() == 2
  expect board_of([(0, 0), (1, 1)]).group_count() == 2
  expect board_of([(0, 0), (0, 0)]).group_count() == 1
  expect board_of(row).group_count() == 1 and board_of(horseshoe).group_count() == 1
}

test "a group doesn't wrap around the range of the coordinates" {
  expect board_of([(high, 0), (low, 0)]).group_count() == 2
  expect board_of([(0, high), (0, low)]).group_count() == 2
}
