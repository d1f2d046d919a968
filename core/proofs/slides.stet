part of slides

// Some slide, which may have no steps, leads from the one cell to the other.
spec fn has_route(others: [Cell], from: Cell, to: Cell) -> Bool {
  opaque
  any route: Route { route.leads(others, from, to) }
}

// Some slide of that many steps begins as `path` does, and ends there.
spec fn can_finish(others: [Cell], path: [Cell], steps: Int, to: Cell) -> Bool {
  opaque
  any route: Route { route.finishes(others, path, steps, to) }
}

spec fn Route.finishes(self, others: [Cell], path: [Cell], steps: Int, to: Cell) -> Bool {
  is_slide(others, @cells)
    and path.is_prefix_of(@cells)
    and @cells.size == steps + 1
    and @cells.last() == to
}

// The step in this direction is allowed, and leads to a slide that ends there.
spec fn finishes_by(
  others: [Cell],
  path: [Cell],
  steps: Int,
  to: Cell,
  direction: Direction,
) -> Bool {
  path.last() is some(cell)
    and cell.neighbor(direction) is some(next)
    and is_step(others, cell, next)
    and not path.has(next)
    and can_finish(others, path + [next], steps, to)
}

proof fn a_route_leads(others: [Cell], from: Cell, to: Cell, route: Route) {
  require route.leads(others, from, to)
  claim has_route(others, from, to)
}

proof fn a_route_finishes(others: [Cell], path: [Cell], steps: Int, to: Cell, route: Route) {
  require route.finishes(others, path, steps, to)
  claim can_finish(others, path, steps, to)
}

proof fn a_whole_path_finishes(others: [Cell], path: [Cell], steps: Int) {
  require is_slide(others, path), path.size == steps + 1
  claim every to: Cell { can_finish(others, path, steps, to) == (path.last() == to) }

  if path.last() is some(to) {
    a_route_finishes(others, path, steps, to, Route { cells: path })
  }
}

proof fn finishes_by_some_step(others: [Cell], path: [Cell], steps: Int, to: Cell) {
  require 0 < path.size <= steps
  claim can_finish(others, path, steps, to)
    == any direction in Direction.all { finishes_by(others, path, steps, to, direction) }

  prove every route: Route {
    if route.finishes(others, path, steps, to) {
      any direction in Direction.all { finishes_by(others, path, steps, to, direction) }
    }
  } by {
    (cell, next) = (path[path.size - 1], route.cells[path.size])
    prove is_step(others, cell, next) and are_adjacent(cell, next) and not path.has(next)
    a_route_finishes(others, path + [next], steps, to, route)
  }

  prove every direction in Direction.all {
    if finishes_by(others, path, steps, to, direction) { can_finish(others, path, steps, to) }
  } by {
    if path[path.size - 1].neighbor(direction) is some(next) {
      prove every route: Route {
        if route.finishes(others, path + [next], steps, to) { can_finish(others, path, steps, to) }
      } by {
        a_route_finishes(others, path, steps, to, route)
      }
    }
  }
}

// If the step enters a cell that the slide has been to, the slide can stop there instead.
proof fn takes_another_step(others: [Cell], from: Cell, cell: Cell, next: Cell) {
  require has_route(others, from, cell), is_step(others, cell, next)
  claim has_route(others, from, next)

  prove every route: Route {
    if route.leads(others, from, cell) { has_route(others, from, next) }
  } by {
    if route.cells.find(next) is some(earlier) {
      a_route_leads(others, from, next, Route { cells: route.cells[..earlier + 1] })
    } else {
      a_route_leads(others, from, next, Route { cells: route.cells + [next] })
    }
  }
}

spec fn has_each_step(others: [Cell], reached: [Cell], cell: Cell) -> Bool {
  every next: Cell {
    if is_step(others, cell, next) { reached.has(next) }
  }
}

proof fn reaches_every_end(others: [Cell], from: Cell, reached: [Cell], to: Cell) {
  require reached.has(from),
    has_route(others, from, to),
    every cell in reached { has_each_step(others, reached, cell) }
  claim reached.has(to)

  prove every route: Route {
    if route.leads(others, from, to) { reached.has(to) }
  } by {
    reaches_each_cell(others, reached, route.cells, route.cells.size - 1)
  }
}

proof fn reaches_each_cell(others: [Cell], reached: [Cell], path: [Cell], step: Int) {
  require 0 <= step < path.size, is_slide(others, path), reached.has(path[0])
  require every cell in reached { has_each_step(others, reached, cell) }
  decreases step
  claim reached.has(path[step])

  if step > 0 { reaches_each_cell(others, reached, path, step - 1) }
}

proof fn finds_the_ends(others: [Cell], from: Cell, to: Cell, steps: Int?) {
  require if steps is some(count) { count > 0 }
  claim ends_at(others, from, to, steps)
    == if steps is some(count) {
      can_finish(others, [from], count, to)
    } else {
      to != from and has_route(others, from, to)
    }
}

// The cells that are adjacent to both ends of a step are a sixth of a turn to each side of it.
proof fn has_two_flanks(cell: Cell, direction: Direction, next: Cell, flank: Cell) {
  require cell.neighbor(direction) == next
  claim (are_adjacent(cell, flank) and are_adjacent(next, flank))
      == (cell.neighbor(direction.turned(1)) == flank
        or cell.neighbor(direction.turned(5)) == flank) by {
    cases direction
  }

  claim cell.neighbor(direction.turned(1)) != flank
      or cell.neighbor(direction.turned(5)) != flank by {
    cases direction
  }
}

proof fn steps_between_flanks(others: [Cell], cell: Cell, direction: Direction, next: Cell) {
  require cell.neighbor(direction) == next
  claim is_step(others, cell, next)
    == (not has_side(others, cell, direction)
      and has_side(others, cell, direction.turned(1))
        != has_side(others, cell, direction.turned(5)))

  (right, left) = (cell.neighbor(direction.turned(1)), cell.neighbor(direction.turned(5)))
  prove are_adjacent(cell, next)
  prove every flank in others {
    (are_adjacent(cell, flank) and are_adjacent(next, flank)) == (right == flank or left == flank)
      and (right != flank or left != flank)
  } by {
    has_two_flanks(cell, direction, next, flank)
  }
}

pub proof fn ends_beside_a_tile(pieces: [Piece], from: Cell, to: Cell, steps: Int?) {
  spec others = emptied(cells_of(pieces), from)

  require can_slide(pieces, from, to, steps)

  claim any other in others { are_adjacent(to, other) }

  prove every route: Route {
    if route.leads(others, from, to) and route.cells.size > 1 {
      any other in others { are_adjacent(to, other) }
    }
  } by {
    prove is_step(others, route.cells[route.cells.size - 2], to)
  }
}
