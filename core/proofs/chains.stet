part of chains

pub proof fn joins_itself(occupied: [Cell], cell: Cell) {
  require occupied.has(cell)
  claim are_joined(occupied, cell, cell)
}

proof fn a_chain_joins(occupied: [Cell], a: Cell, b: Cell, length: Length) {
  require has_chain(occupied, a, b, length.steps)
  claim are_joined(occupied, a, b)
}

pub proof fn joins_a_neighbor(occupied: [Cell], a: Cell, b: Cell, next: Cell) {
  require are_joined(occupied, a, b), are_adjacent(b, next), occupied.has(next)
  claim are_joined(occupied, a, next)

  prove every length: Length {
    if has_chain(occupied, a, b, length.steps) { are_joined(occupied, a, next) }
  } by {
    a_chain_joins(occupied, a, next, Length { steps: max(length.steps, 0) + 1 })
  }
}

// No occupied cell that's outside is adjacent to one that's inside.
pub spec fn is_closed(occupied: [Cell], is_inside: fn(Cell) -> Bool) -> Bool {
  every cell in occupied {
    every next in occupied {
      if is_inside(cell) and are_adjacent(cell, next) { is_inside(next) }
    }
  }
}

pub proof fn stays_inside(occupied: [Cell], a: Cell, b: Cell, is_inside: fn(Cell) -> Bool) {
  require are_joined(occupied, a, b), is_inside(a), is_closed(occupied, is_inside)
  claim is_inside(b)

  prove every length: Length {
    if has_chain(occupied, a, b, length.steps) { is_inside(b) }
  } by {
    a_chain_stays_inside(occupied, a, b, length.steps, is_inside)
  }
}

proof fn a_chain_stays_inside(
  occupied: [Cell],
  a: Cell,
  b: Cell,
  steps: Int,
  is_inside: fn(Cell) -> Bool,
) {
  require has_chain(occupied, a, b, steps), is_inside(a), is_closed(occupied, is_inside)
  decreases steps
  claim is_inside(b)

  if steps > 0 {
    prove every cell in occupied {
      if has_chain(occupied, a, cell, steps - 1) { is_inside(cell) }
    } by {
      a_chain_stays_inside(occupied, a, cell, steps - 1, is_inside)
    }
  }
}

proof fn a_chain_has_ends(occupied: [Cell], a: Cell, b: Cell, steps: Int) {
  require has_chain(occupied, a, b, steps)
  claim occupied.has(a) and occupied.has(b)

  if not occupied.has(a) {
    a_chain_stays_inside(occupied, a, b, steps, cell => cell == a)
  }
}

pub proof fn joins_occupied_cells(occupied: [Cell], a: Cell, b: Cell) {
  about are_joined(occupied, a, b)
  claim if are_joined(occupied, a, b) { occupied.has(a) and occupied.has(b) }

  prove every length: Length {
    if has_chain(occupied, a, b, length.steps) { occupied.has(a) and occupied.has(b) }
  } by {
    a_chain_has_ends(occupied, a, b, length.steps)
  }
}

// A group is closed.
pub proof fn joins_each_neighbor(occupied: [Cell], start: Cell) {
  claim is_closed(occupied, cell => are_joined(occupied, start, cell))

  prove every cell in occupied {
    every next in occupied {
      if are_joined(occupied, start, cell) and are_adjacent(cell, next) {
        are_joined(occupied, start, next)
      }
    }
  } by {
    joins_a_neighbor(occupied, start, cell, next)
  }
}

pub proof fn joins_through(occupied: [Cell], a: Cell, b: Cell, c: Cell) {
  require are_joined(occupied, a, b), are_joined(occupied, b, c)
  claim are_joined(occupied, a, c)

  joins_each_neighbor(occupied, a)
  stays_inside(occupied, b, c, cell => are_joined(occupied, a, cell))
}

pub proof fn joins_adjacent_cells(occupied: [Cell], a: Cell, b: Cell) {
  require occupied.has(a), occupied.has(b), are_adjacent(a, b)
  claim are_joined(occupied, a, b)

  joins_a_neighbor(occupied, a, a, b)
}

pub proof fn joins_both_ways(occupied: [Cell], a: Cell, b: Cell) {
  require are_joined(occupied, a, b)
  claim are_joined(occupied, b, a)

  joins_itself(occupied, a)
  prove every cell in occupied {
    every next in occupied {
      if are_joined(occupied, cell, a) and are_adjacent(cell, next) {
        are_joined(occupied, next, a)
      }
    }
  } by {
    joins_adjacent_cells(occupied, next, cell)
    joins_through(occupied, next, cell, a)
  }

  stays_inside(occupied, a, b, cell => are_joined(occupied, cell, a))
}

// They're all occupied, and each is in another group.
pub spec fn are_separate(occupied: [Cell], cells: [Cell]) -> Bool {
  every later, b in cells {
    occupied.has(b) and every earlier in 0..later { not are_joined(occupied, cells[earlier], b) }
  }
}

// Each group has one of them.
pub spec fn are_everywhere(occupied: [Cell], cells: [Cell]) -> Bool {
  every cell in occupied {
    any other in cells { are_joined(occupied, other, cell) }
  }
}

proof fn leaders_lead(occupied: [Cell], count: Int) {
  require 0 <= count <= occupied.size
  decreases count
  claim are_separate(occupied, leaders(occupied, count))
  claim every n in 0..count {
    any leader in leaders(occupied, count) { are_joined(occupied, leader, occupied[n]) }
  }

  if count > 0 {
    leaders_lead(occupied, count - 1)
    joins_itself(occupied, occupied[count - 1])
  }
}

proof fn separate_are_fewest(occupied: [Cell], separate: [Cell], everywhere: [Cell]) {
  require are_separate(occupied, separate), are_everywhere(occupied, everywhere)
  claim separate.size <= everywhere.size

  prove every later, b in separate {
    every earlier in 0..later {
      first_joined(occupied, everywhere, separate[earlier]) != first_joined(occupied, everywhere, b)
    }
  } by {
    shared = first_joined(occupied, everywhere, b)
    if first_joined(occupied, everywhere, separate[earlier]) == shared {
      joins_both_ways(occupied, everywhere[shared], separate[earlier])
      joins_through(occupied, separate[earlier], everywhere[shared], b)
    }
  }

  pigeonhole_in_range(
    separate,
    cell => first_joined(occupied, everywhere, cell),
    0,
    everywhere.size,
  )
}

spec fn first_joined(occupied: [Cell], cells: [Cell], cell: Cell) -> Int {
  opaque

  claim if any other in cells { are_joined(occupied, other, cell) } {
    0 <= result < cells.size and are_joined(occupied, cells[result], cell)
  }

  cells.find_where(other => are_joined(occupied, other, cell)) else -1
}

// Any list that has one cell of each group counts them.
pub proof fn counts_the_groups(occupied: [Cell], cells: [Cell]) {
  claim if are_separate(occupied, cells) { cells.size <= groups_in(occupied) }
  claim if are_everywhere(occupied, cells) { cells.size >= groups_in(occupied) }

  leaders_lead(occupied, occupied.size)
  if are_separate(occupied, cells) {
    separate_are_fewest(occupied, cells, leaders(occupied, occupied.size))
  }

  if are_everywhere(occupied, cells) {
    separate_are_fewest(occupied, leaders(occupied, occupied.size), cells)
  }
}
