import random
import ./hex { Direction }

// With only five cells, stacks grow tall. The last is too far away to share a window with the rest.
type Column = Int where 0 <= it < 5
type Step = place(u8, Column) | move(Column, Column) | remove(Column)

fn cell_at(column: Column) -> Cell {
  Cell { q: if column == 4 { 1000 } else { i32(column) }, r: -1 }
}

fn layout_after(steps: [Step]) -> Layout {
  var layout = Layout.new(), model = List.filled(5, List<Tile>())
  for step in steps {
    match step {
      :place(tile, to) => {
        layout.place(tile, cell_at(to))
        model[to].push(tile)
      }
      :move(from, to) => {
        tile = model[from].pop()
        expect layout.move(cell_at(from), cell_at(to))?.before.tile == tile
        if tile is some(moved) { model[to].push(moved) }
      }
      :remove(from) => {
        expect layout.remove(cell_at(from)).map(((_, piece)) => piece.tile) == model[from].pop()
      }
    }

    expect_stacks(layout, model)
  }

  layout
}

fn expect_stacks(layout: Layout, model: [List<Tile>]) {
  size = model.sum(stack => stack.size)
  expect layout.pieces.size == size
  expect layout.spots.filled_slots == if layout.window.is_open() { 0 } else { size }
  for column, stack in model {
    cell = cell_at(Column(column))
    expect layout.height(cell) == stack.size
    expect layout.top(cell) == stack.last()
    for level in 0..=stack.size { expect layout.tile_at(cell, u32(level)) == stack.get(level) }
    for level, tile in stack {
      expect layout.pieces.has(Piece { tile, cell, level: u32(level) })
    }
  }
}

test "it behaves like a list of stacks" (steps: List<Step>) { _ = layout_after(steps) }

test "putting a piece back reverses its removal" (steps: List<Step>, column: Column) {
  before = layout_after(steps)
  var layout = copy before
  if layout.remove(cell_at(column)) is some((index, piece)) { layout.put_back(index, piece) }
  expect layout.pieces == before.pieces
  for piece in before.pieces { expect layout.tile_at(piece.cell, piece.level) == piece.tile }
}

test "a cell's neighbors are the occupied cells beside it" {
  around = Directions { bits: u8(each(0..64)) }
  center = Cell { q: 0, r: 0 }
  var layout = Layout.new()
  bystander = each(Cell { q: 2, r: 0 }, Cell { q: 1000, r: 0 })
  for cell in [center, Cell { q: 1, r: 1 }, Cell { q: -1, r: -1 }, bystander] {
    layout.place(0, cell)
  }

  for direction in Direction.all {
    if around.has(direction) { layout.place(0, try center.neighbor(direction)) }
  }

  expect layout.neighbors(center) == around
}

test "cells at opposite limits of the grid aren't neighbors" {
  var layout = Layout.new()
  layout.place(0, Cell { q: i32.min_value(), r: 0 })
  expect layout.neighbors(Cell { q: i32.max_value(), r: 0 }).count() == 0
}

// Checks the cells in and around the stacks against nothing but the list of pieces.
fn expect_pieces(layout: Layout) {
  stacks = layout.pieces.group_by(piece => piece.cell)
  for piece in layout.pieces {
    stack = stacks.get(piece.cell) else panic("each piece is in a group")
    expect layout.height(piece.cell) == stack.size
    expect layout.top(piece.cell) == stack.max_by(each => each.level)?.tile
    expect layout.tile_at(piece.cell, piece.level) == piece.tile
    for direction in Direction.all {
      beside = piece.cell.neighbor(direction) else continue
      expect (layout.height(beside) > 0) == stacks.has(beside)
      expect layout.neighbors(beside).has(direction.turned(3))
      expect layout.neighbors(piece.cell).has(direction) == stacks.has(beside)
    }
  }
}

// Gives a closed window the time to open again.
fn Layout.idle(edit self) {
  for _ in 0..1200 { _ = @move(@pieces[0].cell, @pieces[0].cell) }
}

test "the window closes for a position just past any of its limits, and opens again" {
  center = Cell { q: each(0, i32.min_value(), 2_000_000_000), r: -7 }
  (far_q, far_r, height, size) = each((62, 0, 1, 1), (0, 62, 1, 1), (0, 0, 15, 15), (0, 1, 1, 64))

  setup = List.filled_by(size, n => {
    (Tile(1023 - n), Cell { q: center.q + i32(n / height % 8), r: center.r + i32(n / height / 8) })
  })

  var layout = Layout.new(setup)
  expect layout.window.is_open()
  extra = try center.shifted(Offset { dq: far_q, dr: far_r })
  layout.place(1, extra)
  layout.idle()
  expect not layout.window.is_open()
  expect_pieces(layout)

  (index, piece) = try layout.remove(extra)
  layout.idle()
  expect layout.window.is_open()
  expect_pieces(layout)

  layout.put_back(index, piece)
  expect_pieces(layout)
}

test "the widest position that fits has its neighbors on the window's border" {
  corners = [(0, 0), (61, 0), (0, 61), (61, 61)]
  layout = Layout.new(corners.map(((q, r)) => (Tile(0), Cell { q: i32(q), r: i32(r) })))
  expect layout.window.is_open()
  expect_pieces(layout)
}

test "the window follows tiles that drift, and keeps nothing of where they were" (seed: u32) {
  var rng = random.new(seed), layout = Layout.new(List.filled_by(5, n => (Tile(n), cell_at(0))))
  heading = Direction.all[rng.below(6)]
  var front = cell_at(0)
  for step in 0..300 {
    if step % 2 == 0 { front = try front.neighbor(heading) }
    _ = layout.move(layout.pieces[step % 5].cell, try front.neighbor(Direction.all[rng.below(6)]))
    if step % 10 == 0 { expect_pieces(layout) }
  }

  layout.idle()
  expect layout.window.is_open()
  for _ in 0..5 { _ = layout.remove(layout.pieces[0].cell) }
  for slot in 0..4096 {
    expect layout.window.height(slot) + layout.window.neighbors(slot).bits == 0
  }
}

test "a tile with a large number stays in the window, though the words can't describe it" {
  var layout = Layout.new([(1023, cell_at(0))])
  tile = each(1024, u32.max_value())
  layout.place(tile, cell_at(0))
  expect layout.window.is_open() and not layout.is_packed() and layout.top(cell_at(0)) == tile
  (index, piece) = try layout.remove(cell_at(0))
  expect layout.is_packed()
  layout.put_back(index, piece)
  expect not layout.is_packed()
}

test "a tile that keeps jumping out of the window and back seldom reopens it" {
  var layout = Layout.new(List.filled(12, (Tile(0), cell_at(0)))), openings = 0
  for _ in 0..1000 {
    openings += Int(layout.window.is_open())
    _ = layout.move(cell_at(0), cell_at(4))
    _ = layout.move(cell_at(4), cell_at(0))
  }

  expect openings <= 10
}
