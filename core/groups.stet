// The groups that the occupied cells form. A search knows each such cell by its top piece's index.

part proofs/groups

import ./chains { are_joined, are_separate, emptied, groups_in, is_closed, is_pin }
import ./hex { Cell, Direction, Directions, are_adjacent }
import ./layout { Layout }
import ./piece { Piece }
import ./spots { Index }
import ./stacks { cells_of, is_top, top_in }

pub fn count(layout: Layout) -> Int {
  spec occupied = layout.cells()
  proved require layout.is_valid()
  claim never panics
  claim terminates
  claim result == groups_in(occupied)

  var is_reached = List.filled(layout.pieces.size, false), pending = List<Index>(), groups = 0
  spec var starts: [Cell] = []
  for done, piece in layout.pieces {
    invariant is_reached.size == layout.pieces.size
      and pending.is_empty()
      and groups == starts.size <= done
    invariant are_separate(occupied, starts)

    // Whole groups are marked, and each has one start.
    invariant is_closed(occupied, cell => is_marked(layout.pieces, is_reached, cell))
    invariant every start in starts { is_marked(layout.pieces, is_reached, start) }
    invariant every cell in occupied[..done] { is_marked(layout.pieces, is_reached, cell) }
    invariant every cell in occupied {
      if is_marked(layout.pieces, is_reached, cell) {
        any start in starts { are_joined(occupied, start, cell) }
      }
    }

    top = layout.top_index(piece.cell) else panic("a piece's cell is occupied")
    if is_reached[top] { continue }
    prove every start in starts { not are_joined(occupied, start, piece.cell) } by {
      if are_joined(occupied, start, piece.cell) {
        chains.stays_inside(
          occupied,
          start,
          piece.cell,
          cell => is_marked(layout.pieces, is_reached, cell),
        )
      }
    }

    flood(layout, top, edit is_reached, edit pending, proof_only(occupied))
    spec starts = starts + [piece.cell]
    groups += 1
  }

  proof chains.counts_the_groups(occupied, starts)
  groups
}

pub fn is_pinned(layout: Layout, cell: Cell) -> Bool {
  proved require layout.is_valid()
  claim never panics
  claim terminates
  claim result == is_pin(layout.pieces, cell)

  if layout.height(cell) != 1 { return false }

  // Neighbors that form one arc around a cell are joined without it. Most tiles that can move have
  // such neighbors, and need no search.
  around = layout.neighbors(cell)
  if is_one_arc(around) {
    proof chains.shows_the_sides(layout.pieces, cell, around)
    proof chains.one_arc_holds(layout.cells(), cell, around)
    return false
  }

  parts_its_neighbors(layout, cell)
}

inline fn is_one_arc(around: Directions) -> Bool {
  claim never panics
  claim if result { chains.has_one_arc(around) } by {
    // Trying all 64 sets keeps the search short.
    cases around.bits
  }

  (around.bits & ~around.turned(1).bits).count_ones() <= 1
}

// Returns true if, without the cell, a flood from one of its neighbors misses another.
fn parts_its_neighbors(layout: Layout, cell: Cell) -> Bool {
  spec pieces = layout.pieces
  spec rest = emptied(layout.cells(), cell)
  proved require layout.is_valid() and layout.cells().has(cell)
  claim never panics
  claim terminates
  claim result == chains.splits(layout.cells(), cell)

  var is_reached = List.filled(layout.pieces.size, false), pending = List<Index>()
  is_reached[layout.top_index(cell) else panic("the cell has a tile")] = true
  var first: Cell? = none
  for side, direction in Direction.all {
    // With this, a caller's claim that calls `is_pinned` needs no long search.
    invariant is_reached.size == pieces.size
      and pending.is_empty()
      and is_marked(pieces, is_reached, cell)
    invariant if first is some(start) {
      rest.has(start) and are_adjacent(cell, start) and has_group(pieces, is_reached, rest, start)
    } else {
      every other in rest { not is_marked(pieces, is_reached, other) }
    }

    invariant every tried in Direction.all[..side] {
      if cell.neighbor(tried) is some(other) and rest.has(other) {
        is_marked(pieces, is_reached, other)
      }
    }

    next = layout.top_beside(cell, direction) else continue
    if is_reached[next] { continue }
    if first is some(_start) {
      proof chains.parting_neighbors_splits(layout.cells(), cell, _start, pieces[next].cell)
      return true
    }

    first = layout.pieces[next].cell
    flood(layout, next, edit is_reached, edit pending, proof_only(rest))
    proof marks_a_group(pieces, is_reached, rest, pieces[next].cell)
  }

  proof chains.a_bypass_holds(layout.cells(), cell, first else cell)
  false
}

// Marks each cell that a chain of unmarked ones joins to `start`. `pending` is only room to work
// in.
fn flood(
  layout: Layout,
  start: Index,
  edit is_reached: [Bool],
  edit pending: List<Index>,
  among: ProofOnly<[Cell]>,
) {
  spec pieces = layout.pieces
  proved require layout.is_valid() and is_reached.size == pieces.size and pending.is_empty()
  proved require is_top(pieces, start) and not is_reached[start]
  proved require every cell in layout.cells() {
    is_marked(pieces, is_reached, cell) or among.has(cell)
  }

  claim never panics
  claim terminates
  claim pending.is_empty() and is_marked(pieces, is_reached, pieces[start].cell)
  claim has_spread(pieces, old is_reached, is_reached, among, pieces[start].cell)
  claim every cell in layout.cells() {
    if is_marked(pieces, is_reached, cell) and not is_marked(pieces, old is_reached, cell) {
      is_surrounded(pieces, is_reached, cell)
    }
  }

  proof chains.joins_itself(among, pieces[start].cell)
  is_reached[start] = true
  pending.push(start)
  while pending.pop() is some(index) {
    invariant is_reached[start]
      and has_spread(pieces, old is_reached, is_reached, among, pieces[start].cell)

    // Each cell waits once at most, so the list can't outgrow its limit.
    invariant pending.size + is_reached.count(each => not each) <= pieces.size
    invariant every waiting in pending {
      is_top(pieces, waiting) and is_reached[waiting] and not (old is_reached)[waiting]
    }

    invariant every n, piece in pieces {
      if is_reached[n] and not (old is_reached)[n] {
        (any waiting in pending { waiting == n }) or is_surrounded(pieces, is_reached, piece.cell)
      }
    }

    decreases pending.size + is_reached.count(each => not each)

    cell = layout.pieces[index].cell
    spec left = pending.size + is_reached.count(each => not each)
    for side, direction in Direction.all {
      invariant is_reached[start]
        and is_reached[index]
        and has_spread(pieces, old is_reached, is_reached, among, pieces[start].cell)
      invariant pending.size + is_reached.count(each => not each) == left
      invariant every waiting in pending {
        is_top(pieces, waiting) and is_reached[waiting] and not (old is_reached)[waiting]
      }

      invariant every n, piece in pieces {
        if is_reached[n] and not (old is_reached)[n] and n != index {
          (any waiting in pending { waiting == n }) or is_surrounded(pieces, is_reached, piece.cell)
        }
      }

      invariant every tried in Direction.all[..side] {
        if cell.neighbor(tried) is some(other) and layout.cells().has(other) {
          is_marked(pieces, is_reached, other)
        }
      }

      next = layout.top_beside(cell, direction) else continue
      if is_reached[next] { continue }
      proof chains.joins_a_neighbor(among, pieces[start].cell, cell, pieces[next].cell)
      is_reached[next] = true
      pending.push(next)
    }
  }
}
