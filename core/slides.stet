// Where a tile can slide, around the edge of the others or over them.
//
// questions.stet can't ask for slides. So that an importer's claim can still name them, `list` is
// inline, and the searches only reach the layout through `ways_out`, which isn't inline and has no
// `proved require`.

part proofs/slides

import ./chains { cells_left, emptied, has_side, is_pin }
import ./groups
import ./hex {
  Cell, Direction, Directions, are_adjacent, has_each_bit, is_in_order, leaving_out, put_in_order,
}
import ./layout { Layout }
import ./piece { Piece }
import ./stacks { height_in }

// The tile can slide, and with it off the table, some slide ends there.
pub spec fn can_slide(pieces: [Piece], from: Cell, to: Cell, steps: Int?, climbs: Bool) -> Bool {
  terrain = Terrain { pieces, lifted: from, climbs }
  terrain.has_a_slider() and not is_pin(pieces, from) and ends_at(terrain, from, to, steps)
}

// The table as the top tile of `lifted` finds it while it slides.
pub spec data Terrain { pieces: [Piece], lifted: Cell, climbs: Bool }

spec fn Terrain.height(self, cell: Cell) -> Int { height_in(@pieces, cell) - Int(cell == @lifted) }

// Only a climber starts from a stack.
spec fn Terrain.has_a_slider(self) -> Bool {
  height = height_in(@pieces, @lifted)
  height == 1 or (height > 1 and @climbs)
}

// A slide's start, and then each cell that it enters.
pub spec data Route { cells: [Cell] }

spec fn ends_at(terrain: Terrain, from: Cell, to: Cell, steps: Int?) -> Bool {
  opaque
  any route: Route {
    route.leads(terrain, from, to)
      and route.cells.size > 1
      and (steps is none or steps == route.cells.size - 1)
  }
}

pub spec fn Route.leads(self, terrain: Terrain, from: Cell, to: Cell) -> Bool {
  is_slide(terrain, @cells) and @cells.first() == from and @cells.last() == to
}

spec fn is_slide(terrain: Terrain, path: [Cell]) -> Bool {
  every step in 1..path.size {
    is_step(terrain, path[step - 1], path[step])
      and every earlier in 0..step { path[earlier] != path[step] }
  }
}

pub spec fn is_step(terrain: Terrain, from: Cell, to: Cell) -> Bool {
  opaque
  level = max(terrain.height(from), terrain.height(to))
  if terrain.climbs and level > 0 {
    are_adjacent(from, to) and not is_too_narrow(terrain, from, to, level)
  } else {
    is_flat_step(cells_left(terrain.pieces, terrain.lifted), from, to)
  }
}

// It goes to an adjacent empty cell, and just one occupied cell is adjacent to both of its ends.
spec fn is_flat_step(others: [Cell], from: Cell, to: Cell) -> Bool {
  opaque
  are_adjacent(from, to) and not others.has(to) and any flank in others {
    every other in others {
      (are_adjacent(from, other) and are_adjacent(to, other)) == (other == flank)
    }
  }
}

// Two cells that are adjacent to both ends of the step are higher than that level.
spec fn is_too_narrow(terrain: Terrain, from: Cell, to: Cell, level: Int) -> Bool {
  opaque
  any a: Cell {
    rises_beside(terrain, from, to, level, a)
      and any b: Cell { b != a and rises_beside(terrain, from, to, level, b) }
  }
}

spec fn rises_beside(terrain: Terrain, from: Cell, to: Cell, level: Int, flank: Cell) -> Bool {
  are_adjacent(from, flank) and are_adjacent(to, flank) and terrain.height(flank) > level
}

// This carries the layout's validity in a type, so that `ways_out` needs no `proved require`, and
// has no other job. Without it, importers/board_parameter.stet.txt can't be released.
type ValidLayout { layout: read Layout }
  claim @layout.is_valid()

// Lists the ends of the slides that have that many steps, or of all slides if `steps` is none.
pub inline fn list(layout: Layout, from: Cell, steps: Int?, climbs: Bool) -> List<Cell> {
  proved require layout.is_valid() and if steps is some(count) { count > 0 }
  claim terminates
  claim is_in_order(result) and every to: Cell {
    result.has(to) == can_slide(layout.pieces, from, to, steps, climbs)
  }

  var ends = List<Cell>()
  height = layout.height(from)
  if height == 0 or (height > 1 and not climbs) or groups.is_pinned(layout, from) { return ends }
  valid = ValidLayout { layout }
  if steps is some(count) {
    var path: List<Cell> = [from]
    extend(valid, climbs, edit path, count, edit ends)
  } else {
    ends = reachable(valid, climbs, from)
  }

  put_in_order(edit ends)
  ends
}

// Adds the end of each slide that begins as `path` does, and has that many steps.
fn extend(
  valid: ValidLayout,
  climbs: Bool,
  edit path: List<Cell>,
  steps: Int,
  edit ends: List<Cell>,
) {
  spec start = old path
  spec lifted = start.first() else Cell { q: 0, r: 0 }
  spec terrain = Terrain { pieces: valid.layout.pieces, lifted, climbs }
  proved require 0 < path.size <= steps + 1 and terrain.has_a_slider() and is_slide(terrain, path)
  claim terminates
  claim path == start
  claim every to: Cell {
    ends.has(to) == ((old ends).has(to) or can_finish(terrain, start, steps, to))
  }

  decreases steps + 1 - path.size

  cell = path[path.size - 1]
  if path.size > steps {
    ends.push(cell)
    return
  }

  ways = ways_out(valid, climbs, path[0], cell)
  for side, direction in Direction.all {
    invariant path == start
    invariant every to: Cell {
      ends.has(to)
        == ((old ends).has(to)
          or any tried in Direction.all[..side] { finishes_by(terrain, start, steps, to, tried) })
    }

    if not ways.has(direction) { continue }
    next = cell.neighbor(direction) else continue
    if path.has(next) { continue }
    path.push(next)

    // allow(deep-input): a caller can ask for six steps at most.
    extend(valid, climbs, edit path, steps, edit ends)
    _ = path.pop()
  }

  prove every to: Cell {
    ends.has(to) == ((old ends).has(to) or can_finish(terrain, start, steps, to))
  } by {
    finishes_by_some_step(terrain, start, steps, to)
  }
}

// The shortest way to a cell enters none twice, so slides of any length end wherever steps lead.
fn reachable(valid: ValidLayout, climbs: Bool, from: Cell) -> List<Cell> {
  spec terrain = Terrain { pieces: valid.layout.pieces, lifted: from, climbs }
  proved require terrain.has_a_slider()
  claim terminates
  claim every to: Cell {
    result.has(to) == (to != from and has_route(terrain, from, to))
  }

  var reached = Set.of([from]), done = 0

  // This is the whole rim of most games, which saves growing the set several times.
  reached.reserve(64)
  proof a_route_leads(terrain, from, from, Route { cells: [from] })
  while done < reached.size {
    invariant 0 <= done <= reached.size and reached.has(from)
    invariant every each in reached.keys() { has_route(terrain, from, each) }
    invariant every each in reached.keys()[..done] { has_each_step(terrain, reached.keys(), each) }
    decreases Int.max_value() - done

    cell = reached.key_at(done)
    ways = ways_out(valid, climbs, from, cell)
    spec before = reached.keys()
    for side, direction in Direction.all {
      invariant before.is_prefix_of(reached.keys())
      invariant every each in reached.keys() { has_route(terrain, from, each) }
      invariant every tried in Direction.all[..side] {
        if ways.has(tried) and cell.neighbor(tried) is some(next) { reached.keys().has(next) }
      }

      if not ways.has(direction) { continue }
      next = cell.neighbor(direction) else continue
      proof takes_another_step(terrain, from, cell, next)
      spec earlier = reached.keys()
      reached.add(next)
      prove earlier.is_prefix_of(reached.keys()) and reached.keys().has(next)
      prove every each in earlier { reached.keys().has(each) }
    }

    prove has_each_step(terrain, reached.keys(), cell)
    done += 1
  }

  prove every to: Cell {
    if has_route(terrain, from, to) { reached.keys().has(to) }
  } by {
    reaches_every_end(terrain, from, reached.keys(), to)
  }

  reached.swap_remove(from)
  reached.into_list()
}

// Returns the directions in which the tile from `lifted` can step out of a cell. The two cells that
// are adjacent to both ends of a step are a sixth of a turn to each side of it.
fn ways_out(valid: ValidLayout, climbs: Bool, lifted: Cell, cell: Cell) -> Directions {
  spec terrain = Terrain { pieces: valid.layout.pieces, lifted, climbs }
  claim never panics
  claim terminates
  claim every direction: Direction {
    if terrain.has_a_slider() and cell.neighbor(direction) is some(next) {
      result.has(direction) == is_step(terrain, cell, next)
    }
  }

  if climbs { climbing_ways(valid, lifted, cell) } else { flat_ways(valid, lifted, cell) }
}

inline fn flat_ways(valid: ValidLayout, lifted: Cell, cell: Cell) -> Directions {
  spec others = emptied(valid.layout.cells(), lifted)
  claim never panics
  claim terminates
  claim every direction: Direction {
    if cell.neighbor(direction) is some(next) {
      result.has(direction) == is_flat_step(others, cell, next)
    }
  }

  neighbors = valid.layout.neighbors(cell)
  proof chains.shows_the_sides(valid.layout.pieces, cell, neighbors)
  around = leaving_out(neighbors, cell, lifted)
  ways = beside_just_one(around)
  prove every direction: Direction {
    if cell.neighbor(direction) is some(next) {
      ways.has(direction) == is_flat_step(others, cell, next)
    }
  } by {
    if cell.neighbor(direction) is some(end) { steps_between_flanks(others, cell, direction, end) }
  }

  ways
}

fn climbing_ways(valid: ValidLayout, lifted: Cell, cell: Cell) -> Directions {
  spec terrain = Terrain { pieces: valid.layout.pieces, lifted, climbs: true }
  claim never panics
  claim terminates
  claim every direction: Direction {
    if terrain.has_a_slider() and cell.neighbor(direction) is some(next) {
      result.has(direction) == is_step(terrain, cell, next)
    }
  }

  here = height_left(valid, lifted, cell)
  var around = [0; 6]
  for side, direction in Direction.all {
    // A side that's beyond the range of the coordinates keeps its height of 0.
    invariant every n in 0..6 {
      around[n] == if n < side { terrain.height_beside(cell, Direction.all[n]) } else { 0 }
    }

    around[side] = height_left(valid, lifted, cell.neighbor(direction) else continue)
  }

  prove every direction: Direction {
    around[Int(direction)] == terrain.height_beside(cell, direction)
  }

  ways = Directions.such_that(direction => can_climb(here, around, direction))
  proof has_each_bit(ways, direction => can_climb(here, around, direction))
  prove every direction: Direction {
    if terrain.has_a_slider() and cell.neighbor(direction) is some(next) {
      ways.has(direction) == is_step(terrain, cell, next)
    }
  } by {
    if terrain.has_a_slider() and cell.neighbor(direction) is some(end) {
      climbs_between_flanks(terrain, cell, direction, end)
    }
  }

  ways
}

// `here` is the height of the cell that the step leaves, and `around` has those of its neighbors.
inline fn can_climb(here: Int, around: [Int; 6], direction: Direction) -> Bool {
  level = max(here, around[Int(direction)])
  (right, left) = (around[Int(direction.turned(1))], around[Int(direction.turned(5))])
  if level == 0 { (right > 0) != (left > 0) } else { min(right, left) <= level }
}

// Returns a cell's height while the top tile of `lifted` is off the table.
inline fn height_left(valid: ValidLayout, lifted: Cell, cell: Cell) -> Int {
  valid.layout.height(cell) - Int(cell == lifted)
}

// Returns the directions that aren't in the set, and are next to just one that is.
inline fn beside_just_one(around: Directions) -> Directions {
  claim never panics
  claim every side: Direction {
    result.has(side)
      == (not around.has(side) and around.has(side.turned(1)) != around.has(side.turned(5)))
  } by {
    cases side
  }

  Directions { bits: ~around.bits & (around.turned(1).bits ^ around.turned(5).bits) }
}
