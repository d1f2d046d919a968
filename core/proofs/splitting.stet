// Emptying a cell adds a group just when it parts two of the cell's neighbors.

part of chains

proof fn more_cells_join_more(fewer: [Cell], more: [Cell], a: Cell, b: Cell) {
  require are_joined(fewer, a, b), every cell in fewer { more.has(cell) }
  claim are_joined(more, a, b)

  joins_itself(more, a)
  joins_each_neighbor(more, a)
  stays_inside(fewer, a, b, cell => are_joined(more, a, cell))
}

pub proof fn parting_neighbors_splits(occupied: [Cell], cell: Cell, a: Cell, b: Cell) {
  spec rest = emptied(occupied, cell)

  require occupied.has(cell), occupied.has(a), occupied.has(b)
  require are_adjacent(cell, a), are_adjacent(cell, b), not are_joined(rest, a, b)

  claim splits(occupied, cell)

  // With the cell, the leader of a's group can stand for b's too.
  all = leaders(rest, rest.size)
  leaders_lead(rest, rest.size)
  prove rest.has(a) and rest.has(b) and are_everywhere(rest, all)
  (kept, dropped) = (first_joined(rest, all, a), first_joined(rest, all, b))

  // One leader for both would join them.
  if kept == dropped {
    joins_both_ways(rest, all[kept], a)
    joins_through(rest, a, all[kept], b)
  }

  more_cells_join_more(rest, occupied, all[kept], a)

  // The chain goes from a's leader through a, the cell and b to b's leader.
  joins_a_neighbor(occupied, all[kept], a, cell)
  joins_a_neighbor(occupied, all[kept], cell, b)
  more_cells_join_more(rest, occupied, all[dropped], b)
  joins_both_ways(occupied, all[dropped], b)

  // So the leaders are joined, and one fewer will do.
  joins_through(occupied, all[kept], b, all[dropped])
  fewer = all.without(dropped)
  prove every other in occupied {
    any leader in fewer { are_joined(occupied, leader, other) }
  } by {
    if other != cell {
      prove rest.has(other)
      own = first_joined(rest, all, other)
      more_cells_join_more(rest, occupied, all[own], other)
      if own == dropped { joins_through(occupied, all[kept], all[own], other) }
    }
  }

  counts_the_groups(occupied, fewer)
}

// Without the cell, each of its neighbors is still joined to the anchor.
pub spec fn has_bypass(occupied: [Cell], cell: Cell, anchor: Cell) -> Bool {
  every next in occupied {
    if are_adjacent(cell, next) { are_joined(emptied(occupied, cell), anchor, next) }
  }
}

proof fn bypass_joins(occupied: [Cell], cell: Cell, anchor: Cell, a: Cell, b: Cell) {
  spec rest = emptied(occupied, cell)

  require has_bypass(occupied, cell, anchor), are_joined(occupied, a, b), a != cell, b != cell

  claim are_joined(rest, a, b)

  joins_itself(rest, a)
  prove every from in occupied {
    every to in occupied {
      if are_joined(rest, a, if from == cell { anchor } else { from }) and are_adjacent(from, to) {
        are_joined(rest, a, if to == cell { anchor } else { to })
      }
    }
  } by {
    if from == cell {
      joins_through(rest, a, anchor, to)
    } else if to == cell {
      joins_both_ways(rest, anchor, from)
    } else {
      joins_a_neighbor(rest, a, from, to)
    }
  }

  stays_inside(
    occupied,
    a,
    b,
    other => are_joined(rest, a, if other == cell { anchor } else { other }),
  )
}

pub proof fn a_bypass_holds(occupied: [Cell], cell: Cell, anchor: Cell) {
  require has_bypass(occupied, cell, anchor)
  claim not splits(occupied, cell)

  rest = emptied(occupied, cell)
  all = leaders(rest, rest.size)
  leaders_lead(rest, rest.size)
  prove every later, b in all {
    every earlier in 0..later { not are_joined(occupied, all[earlier], b) }
  } by {
    if are_joined(occupied, all[earlier], b) {
      bypass_joins(occupied, cell, anchor, all[earlier], b)
    }
  }

  counts_the_groups(occupied, all)
}

pub spec fn has_side(occupied: [Cell], cell: Cell, side: Direction) -> Bool {
  cell.neighbor(side) is some(next) and occupied.has(next)
}

// Going clockwise around the cell, a run of occupied neighbors starts on this side.
spec fn starts_an_arc(occupied: [Cell], cell: Cell, side: Direction) -> Bool {
  has_side(occupied, cell, side) and not has_side(occupied, cell, side.turned(5))
}

pub spec fn are_sides(occupied: [Cell], cell: Cell, around: Directions) -> Bool {
  every side: Direction { around.has(side) == has_side(occupied, cell, side) }
}

pub proof fn shows_the_sides(pieces: [Piece], cell: Cell, around: Directions) {
  require every side: Direction { around.has(side) == stacks.has_neighbor(pieces, cell, side) }
  claim are_sides(cells_of(pieces), cell, around)
}

pub spec fn has_one_arc(around: Directions) -> Bool {
  opaque
  every a: Direction {
    every b: Direction {
      a == b
        or not around.has(a)
        or around.has(a.turned(5))
        or not around.has(b)
        or around.has(b.turned(5))
    }
  }
}

pub proof fn one_arc_holds(occupied: [Cell], cell: Cell, around: Directions) {
  require are_sides(occupied, cell, around), has_one_arc(around)
  claim not splits(occupied, cell)

  first = Direction.all.first_where(side => starts_an_arc(occupied, cell, side)) else Direction.east
  anchor = cell.neighbor(first) else cell
  prove every side: Direction {
    if cell.neighbor(side) is some(next) and occupied.has(next) {
      are_joined(emptied(occupied, cell), anchor, next)
    }
  } by {
    if cell.neighbor(side) is some(end) and occupied.has(end) {
      follows_the_arc(occupied, cell, first, anchor, side, end)
    }
  }

  a_bypass_holds(occupied, cell, anchor)
}

proof fn follows_the_arc(
  occupied: [Cell],
  cell: Cell,
  first: Direction,
  anchor: Cell,
  side: Direction,
  next: Cell,
) {
  require anchor == (cell.neighbor(first) else cell),
    cell.neighbor(side) == next,
    occupied.has(next)
  require every other: Direction { other == first or not starts_an_arc(occupied, cell, other) }
  decreases (Int(side) + 6 - Int(first)) % 6
  claim are_joined(emptied(occupied, cell), anchor, next)

  if side != first and cell.neighbor(side.turned(5)) is some(previous) {
    follows_the_arc(occupied, cell, first, anchor, side.turned(5), previous)
    joins_a_neighbor(emptied(occupied, cell), anchor, previous, next)
  }
}
