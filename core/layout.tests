import ./hex { Direction }

// With only four cells, stacks grow tall.
type Column = Int where 0 <= it < 4
type Step = place(u8, Column) | move(Column, Column) | remove(Column)

fn cell_at(column: Column) -> Cell { Cell { q: i32(column), r: -1 } }

fn layout_after(steps: [Step]) -> Layout {
  var layout = Layout.new(), model = List.filled(4, List<Tile>())
  for step in steps {
    match step {
      :place(tile, to) => {
        layout.place(tile, cell_at(to))
        model[to].push(tile)
      }
      :move(from, to) => {
        tile = model[from].pop()
        expect layout.move(cell_at(from), cell_at(to)).map(((_, piece)) => piece.tile) == tile
        if tile is some(moved) { model[to].push(moved) }
      }
      :remove(from) => {
        expect layout.remove(cell_at(from)).map(((_, piece)) => piece.tile) == model[from].pop()
      }
    }

    expect_stacks(layout, model)
  }

  layout
}

fn expect_stacks(layout: Layout, model: [List<Tile>]) {
  size = model.sum(stack => stack.size)
  expect layout.pieces.size == size and layout.spots.size == size
  for column, stack in model {
    cell = cell_at(Column(column))
    expect layout.is_occupied(cell) == not stack.is_empty()
    expect layout.top(cell)?.tile == stack.last()
    for level in 0..=stack.size { expect layout.tile_at(cell, u32(level)) == stack.get(level) }
    for level, tile in stack {
      expect layout.pieces.has(Piece { tile, cell, level: u32(level) })
    }
  }
}

test "it behaves like a list of stacks" (steps: List<Step>) { _ = layout_after(steps) }

test "putting a piece back reverses its removal" (steps: List<Step>, column: Column) {
  before = layout_after(steps)
  var layout = copy before
  if layout.remove(cell_at(column)) is some((index, piece)) { layout.put_back(index, piece) }
  expect layout.pieces == before.pieces
  for piece in before.pieces { expect layout.tile_at(piece.cell, piece.level) == piece.tile }
}

test "a cell's neighbors are the occupied cells beside it" {
  around = Directions { bits: u8(each(0..64)) }
  center = Cell { q: 0, r: 0 }
  var layout = Layout.new()
  for cell in [center, Cell { q: 1, r: 1 }, Cell { q: -1, r: -1 }] { layout.place(0, cell) }
  for direction in Direction.all {
    if around.has(direction) { layout.place(0, try center.neighbor(direction)) }
  }

  expect layout.neighbors(center) == around
}

test "cells at opposite limits of the grid aren't neighbors" {
  var layout = Layout.new()
  layout.place(0, Cell { q: i32.min_value(), r: 0 })
  expect layout.neighbors(Cell { q: i32.max_value(), r: 0 }).count() == 0
}
