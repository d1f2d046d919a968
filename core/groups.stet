// The groups that the occupied cells form. A search knows each such cell by its top piece's index.

import ./finder { Finder }
import ./hex { Cell, Direction, Directions }
import ./layout { Layout }
import ./spots { Index }

pub fn count(layout: Layout) -> Int {
  proved require layout.is_valid()

  finder = Finder.new(layout)
  var is_reached = List.filled(layout.pieces.size, false), pending = List<Index>(), groups = 0
  for piece in layout.pieces {
    top = finder.top_index(piece.cell) else panic("a piece's cell is occupied")
    if is_reached[top] { continue }
    flood(finder, top, edit is_reached, edit pending)
    groups += 1
  }

  groups
}

// A lone tile is pinned if, without it, a flood from one of its neighbors would miss another.
pub fn is_pinned(layout: Layout, cell: Cell) -> Bool {
  proved require layout.is_valid()

  if layout.height(cell) != 1 or is_one_arc(layout.neighbors(cell)) { return false }
  finder = Finder.new(layout)
  var is_reached = List.filled(layout.pieces.size, false)
  var pending = List<Index>()
  var has_flooded = false
  is_reached[finder.top_index(cell) else panic("the cell has a tile")] = true
  for direction in Direction.all {
    next = finder.top_beside(cell, direction) else continue
    if is_reached[next] { continue }
    if has_flooded { return true }
    flood(finder, next, edit is_reached, edit pending)
    has_flooded = true
  }

  false
}

// Neighbors that form one arc around a cell are joined without it. Most tiles that can move have
// such neighbors, and need no search.
inline fn is_one_arc(around: Directions) -> Bool {
  (around.bits & ~around.turned(1).bits).count_ones() <= 1
}

// Marks each cell that a chain of unmarked ones joins to `start`. `pending` is only room to work
// in.
fn flood(finder: Finder, start: Index, edit is_reached: [Bool], edit pending: List<Index>) {
  is_reached[start] = true
  pending.push(start)
  while pending.pop() is some(index) {
    cell = finder.layout.pieces[index].cell
    for direction in Direction.all {
      next = finder.top_beside(cell, direction) else continue
      if is_reached[next] { continue }
      is_reached[next] = true
      pending.push(next)
    }
  }
}
