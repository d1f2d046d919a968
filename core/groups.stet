// The groups that the occupied cells form. A search knows each such cell by its top piece's index.

import ./hex { Direction }
import ./layout { Layout }
import ./spots { Index }

pub fn count(layout: Layout) -> Int {
  proved require layout.is_valid()

  var is_reached = List.filled(layout.pieces.size, false), pending = List<Index>(), groups = 0
  for piece in layout.pieces {
    top = layout.top_index(piece.cell) else panic("a piece's cell is occupied")
    if is_reached[top] { continue }
    flood(layout, top, edit is_reached, edit pending)
    groups += 1
  }

  groups
}

// Marks each cell that a chain of unmarked ones joins to `start`. `pending` is only room to work
// in.
fn flood(layout: Layout, start: Index, edit is_reached: [Bool], edit pending: List<Index>) {
  proved require layout.is_valid()

  is_reached[start] = true
  pending.push(start)
  while pending.pop() is some(index) {
    cell = layout.pieces[index].cell
    for direction in Direction.all {
      next = layout.top_index(cell.neighbor(direction) else continue) else continue
      if is_reached[next] { continue }
      is_reached[next] = true
      pending.push(next)
    }
  }
}
