part of slides

// Some slide, which may have no steps, leads from the one cell to the other.
spec fn has_route(terrain: Terrain, from: Cell, to: Cell) -> Bool {
  opaque
  any route: Route { route.leads(terrain, from, to) }
}

// Some slide of that many steps begins as `path` does, and ends there.
spec fn can_finish(terrain: Terrain, path: [Cell], steps: Int, to: Cell) -> Bool {
  opaque
  any route: Route { route.finishes(terrain, path, steps, to) }
}

spec fn Route.finishes(self, terrain: Terrain, path: [Cell], steps: Int, to: Cell) -> Bool {
  is_slide(terrain, @cells)
    and path.is_prefix_of(@cells)
    and @cells.size == steps + 1
    and @cells.last() == to
}

// The step in this direction is allowed, and leads to a slide that ends there.
spec fn finishes_by(
  terrain: Terrain,
  path: [Cell],
  steps: Int,
  to: Cell,
  direction: Direction,
) -> Bool {
  path.last() is some(cell)
    and cell.neighbor(direction) is some(next)
    and is_step(terrain, cell, next)
    and not path.has(next)
    and can_finish(terrain, path + [next], steps, to)
}

proof fn a_route_leads(terrain: Terrain, from: Cell, to: Cell, route: Route) {
  require route.leads(terrain, from, to)
  claim has_route(terrain, from, to)
}

proof fn finishes_by_some_step(terrain: Terrain, path: [Cell], steps: Int, to: Cell) {
  require 0 < path.size <= steps
  claim can_finish(terrain, path, steps, to)
    == any direction in Direction.all { finishes_by(terrain, path, steps, to, direction) }

  prove every route: Route {
    if route.finishes(terrain, path, steps, to) {
      any direction in Direction.all { finishes_by(terrain, path, steps, to, direction) }
    }
  } by {
    (cell, next) = (path[path.size - 1], route.cells[path.size])
    prove is_step(terrain, cell, next) and are_adjacent(cell, next) and not path.has(next)
  }
}

// If the step enters a cell that the slide has been to, the slide can stop there instead.
proof fn takes_another_step(terrain: Terrain, from: Cell, cell: Cell, next: Cell) {
  require has_route(terrain, from, cell), is_step(terrain, cell, next)
  claim has_route(terrain, from, next)

  prove every route: Route {
    if route.leads(terrain, from, cell) { has_route(terrain, from, next) }
  } by {
    if route.cells.find(next) is some(earlier) {
      a_route_leads(terrain, from, next, Route { cells: route.cells[..earlier + 1] })
    } else {
      a_route_leads(terrain, from, next, Route { cells: route.cells + [next] })
    }
  }
}

spec fn has_each_step(terrain: Terrain, reached: [Cell], cell: Cell) -> Bool {
  every next: Cell {
    if is_step(terrain, cell, next) { reached.has(next) }
  }
}

proof fn reaches_every_end(terrain: Terrain, from: Cell, reached: [Cell], to: Cell) {
  require reached.has(from),
    has_route(terrain, from, to),
    every cell in reached { has_each_step(terrain, reached, cell) }
  claim reached.has(to)

  prove every route: Route {
    if route.leads(terrain, from, to) { reached.has(to) }
  } by {
    reaches_each_cell(terrain, reached, route.cells, route.cells.size - 1)
  }
}

proof fn reaches_each_cell(terrain: Terrain, reached: [Cell], path: [Cell], step: Int) {
  require 0 <= step < path.size, is_slide(terrain, path), reached.has(path[0])
  require every cell in reached { has_each_step(terrain, reached, cell) }
  decreases step
  claim reached.has(path[step])

  if step > 0 { reaches_each_cell(terrain, reached, path, step - 1) }
}

proof fn steps_between_flanks(others: [Cell], cell: Cell, direction: Direction, next: Cell) {
  require cell.neighbor(direction) == next
  claim is_flat_step(others, cell, next)
    == (not has_side(others, cell, direction)
      and has_side(others, cell, direction.turned(1))
        != has_side(others, cell, direction.turned(5)))

  (right, left) = (cell.neighbor(direction.turned(1)), cell.neighbor(direction.turned(5)))
  prove every flank in others {
    (are_adjacent(cell, flank) and are_adjacent(next, flank)) == (right == flank or left == flank)
      and (right != flank or left != flank)
  }
}

// A cell beyond the range of the coordinates is empty.
spec fn Terrain.height_beside(self, cell: Cell, direction: Direction) -> Int {
  if cell.neighbor(direction) is some(next) { @height(next) } else { 0 }
}

proof fn has_two_flanks(cell: Cell, direction: Direction, next: Cell, flank: Cell) {
  spec right = cell.neighbor(direction.turned(1))
  spec left = cell.neighbor(direction.turned(5))

  require cell.neighbor(direction) == next

  claim (are_adjacent(cell, flank) and are_adjacent(next, flank))
    == (right == flank or left == flank)
  claim right != flank or left != flank
}

proof fn leaves_what_has_height(terrain: Terrain, cell: Cell) {
  require terrain.has_a_slider()
  claim terrain.height(cell) >= 0
  claim cells_left(terrain.pieces, terrain.lifted).has(cell) == (terrain.height(cell) > 0)
}

proof fn is_narrow_between_flanks(
  terrain: Terrain,
  cell: Cell,
  direction: Direction,
  next: Cell,
  level: Int,
) {
  require cell.neighbor(direction) == next, level >= 0
  claim is_too_narrow(terrain, cell, next, level)
    == (terrain.height_beside(cell, direction.turned(1)) > level
      and terrain.height_beside(cell, direction.turned(5)) > level)

  (right, left) = (cell.neighbor(direction.turned(1)), cell.neighbor(direction.turned(5)))
  prove every flank: Cell {
    rises_beside(terrain, cell, next, level, flank)
      == ((right == flank or left == flank) and terrain.height(flank) > level)
  } by {
    has_two_flanks(cell, direction, next, flank)
  }

  // The two flanks are different cells.
  if right is some(flank) { has_two_flanks(cell, direction, next, flank) }
}

proof fn climbs_between_flanks(terrain: Terrain, cell: Cell, direction: Direction, next: Cell) {
  spec level = max(terrain.height(cell), terrain.height(next))
  spec right = terrain.height_beside(cell, direction.turned(1))
  spec left = terrain.height_beside(cell, direction.turned(5))

  require terrain.climbs, terrain.has_a_slider(), cell.neighbor(direction) == next

  claim is_step(terrain, cell, next)
    == if level == 0 { (right > 0) != (left > 0) } else { min(right, left) <= level }

  leaves_what_has_height(terrain, next)
  if level > 0 {
    is_narrow_between_flanks(terrain, cell, direction, next, level)
  } else {
    steps_between_flanks(cells_left(terrain.pieces, terrain.lifted), cell, direction, next)
    if cell.neighbor(direction.turned(1)) is some(flank) { leaves_what_has_height(terrain, flank) }
    if cell.neighbor(direction.turned(5)) is some(flank) { leaves_what_has_height(terrain, flank) }
  }
}

pub proof fn ends_beside_a_tile(pieces: [Piece], from: Cell, to: Cell, steps: Int?, climbs: Bool) {
  spec others = cells_left(pieces, from)

  require can_slide(pieces, from, to, steps, climbs)

  claim any other in others { other == to or are_adjacent(to, other) }

  terrain = Terrain { pieces, lifted: from, climbs }
  prove every route: Route {
    if route.leads(terrain, from, to) and route.cells.size > 1 {
      any other in others { other == to or are_adjacent(to, other) }
    }
  } by {
    a_step_ends_beside_a_tile(terrain, route.cells[route.cells.size - 2], to)
  }
}

proof fn a_step_ends_beside_a_tile(terrain: Terrain, cell: Cell, next: Cell) {
  require terrain.has_a_slider(), is_step(terrain, cell, next)
  claim any other in cells_left(terrain.pieces, terrain.lifted) {
    other == next or are_adjacent(next, other)
  }

  leaves_what_has_height(terrain, cell)
}

pub proof fn has_one_high_flank(terrain: Terrain, cell: Cell, next: Cell, a: Cell, b: Cell) {
  spec level = max(terrain.height(cell), terrain.height(next))

  require terrain.climbs, terrain.has_a_slider(), is_step(terrain, cell, next)
  require rises_beside(terrain, cell, next, level, a), rises_beside(terrain, cell, next, level, b)

  claim a == b

  leaves_what_has_height(terrain, cell)
  leaves_what_has_height(terrain, a)
  leaves_what_has_height(terrain, b)
}

// A slide that doesn't climb is only ever on empty cells, so each of its steps is at level 0.
pub proof fn a_climber_can_slide(pieces: [Piece], from: Cell, to: Cell, steps: Int?) {
  require can_slide(pieces, from, to, steps, climbs: false)
  claim can_slide(pieces, from, to, steps, climbs: true)

  flat = Terrain { pieces, lifted: from, climbs: false }
  climbing = Terrain { pieces, lifted: from, climbs: true }
  prove every route: Route {
    if route.leads(flat, from, to) { route.leads(climbing, from, to) }
  } by {
    prove every n in 1..route.cells.size { flat.height(route.cells[n]) == 0 } by {
      prove is_step(flat, route.cells[n - 1], route.cells[n])
      leaves_what_has_height(flat, route.cells[n])
    }
  }
}
