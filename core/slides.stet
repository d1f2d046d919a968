// Where a tile can slide around the edge of the others.

part proofs/slides

import ./chains { emptied, has_side, is_pin }
import ./finder { Finder }
import ./groups
import ./hex { Cell, Direction, Directions, are_adjacent, is_in_order, leaving_out, put_in_order }
import ./layout { Layout }
import ./piece { Piece }
import ./stacks { cells_of, height_in }

// The tile can slide, and with it off the table, some slide ends there.
pub spec fn can_slide(pieces: [Piece], from: Cell, to: Cell, steps: Int?) -> Bool {
  height_in(pieces, from) == 1
    and not is_pin(pieces, from)
    and ends_at(emptied(cells_of(pieces), from), from, to, steps)
}

// A slide's start, and then each cell that it enters.
spec data Route { cells: [Cell] }

// `others` are the cells that are occupied while the tile slides.
spec fn ends_at(others: [Cell], from: Cell, to: Cell, steps: Int?) -> Bool {
  opaque
  any route: Route {
    route.leads(others, from, to)
      and route.cells.size > 1
      and (steps is none or steps == route.cells.size - 1)
  }
}

spec fn Route.leads(self, others: [Cell], from: Cell, to: Cell) -> Bool {
  is_slide(others, @cells) and @cells.first() == from and @cells.last() == to
}

spec fn is_slide(others: [Cell], path: [Cell]) -> Bool {
  every step in 1..path.size {
    is_step(others, path[step - 1], path[step])
      and every earlier in 0..step { path[earlier] != path[step] }
  }
}

// It goes to an adjacent empty cell, and just one occupied cell is adjacent to both of its ends.
spec fn is_step(others: [Cell], from: Cell, to: Cell) -> Bool {
  opaque
  are_adjacent(from, to) and not others.has(to) and any flank in others {
    every other in others {
      (are_adjacent(from, other) and are_adjacent(to, other)) == (other == flank)
    }
  }
}

// Lists the ends of the slides that have that many steps, or of all slides if `steps` is none.
pub fn list(layout: Layout, from: Cell, steps: Int?) -> List<Cell> {
  proved require layout.is_valid() and if steps is some(count) { count > 0 }
  claim terminates
  claim is_in_order(result)
    and every to: Cell { result.has(to) == can_slide(layout.pieces, from, to, steps) }

  var ends = List<Cell>()
  if layout.height(from) != 1 or groups.is_pinned(layout, from) { return ends }
  finder = Finder.new(layout)
  if steps is some(count) {
    var path: List<Cell> = [from]
    extend(finder, edit path, count, edit ends)
  } else {
    ends = reachable(finder, from)
  }

  put_in_order(edit ends)
  ends
}

// Adds the end of each slide that begins as `path` does, and has that many steps.
fn extend(finder: Finder, edit path: List<Cell>, steps: Int, edit ends: List<Cell>) {
  spec start = old path
  spec others = emptied(finder.cells(), start.first() else Cell { q: 0, r: 0 })
  proved require 0 < path.size <= steps + 1 and is_slide(others, path)
  claim terminates
  claim path == start
  claim every to: Cell {
    ends.has(to) == ((old ends).has(to) or can_finish(others, start, steps, to))
  }

  decreases steps + 1 - path.size

  cell = path[path.size - 1]
  if path.size > steps {
    ends.push(cell)
    return
  }

  ways = ways_out(finder, path[0], cell)
  for side, direction in Direction.all {
    invariant path == start
    invariant every to: Cell {
      ends.has(to)
        == ((old ends).has(to)
          or any tried in Direction.all[..side] { finishes_by(others, start, steps, to, tried) })
    }

    if not ways.has(direction) { continue }
    next = cell.neighbor(direction) else continue
    if path.has(next) { continue }
    path.push(next)

    // allow(deep-input): a caller can ask for six steps at most.
    extend(finder, edit path, steps, edit ends)
    _ = path.pop()
  }

  prove every to: Cell {
    ends.has(to) == ((old ends).has(to) or can_finish(others, start, steps, to))
  } by {
    finishes_by_some_step(others, start, steps, to)
  }
}

// The shortest way to a cell enters none twice, so slides of any length end wherever steps lead.
fn reachable(finder: Finder, from: Cell) -> List<Cell> {
  spec others = emptied(finder.cells(), from)
  claim terminates
  claim every to: Cell {
    result.has(to) == (to != from and has_route(others, from, to))
  }

  var reached = Set.of([from]), done = 0

  // This is the whole rim of most games, which saves growing the set several times.
  reached.reserve(64)
  proof a_route_leads(others, from, from, Route { cells: [from] })
  while done < reached.size {
    invariant 0 <= done <= reached.size and reached.has(from)
    invariant every each in reached.keys() { has_route(others, from, each) }
    invariant every each in reached.keys()[..done] { has_each_step(others, reached.keys(), each) }
    decreases Int.max_value() - done

    cell = reached.key_at(done)
    ways = ways_out(finder, from, cell)
    spec before = reached.keys()
    for side, direction in Direction.all {
      invariant before.is_prefix_of(reached.keys())
      invariant every each in reached.keys() { has_route(others, from, each) }
      invariant every tried in Direction.all[..side] {
        if ways.has(tried) and cell.neighbor(tried) is some(next) { reached.keys().has(next) }
      }

      if not ways.has(direction) { continue }
      next = cell.neighbor(direction) else continue
      proof takes_another_step(others, from, cell, next)
      spec earlier = reached.keys()
      reached.add(next)
      prove earlier.is_prefix_of(reached.keys()) and reached.keys().has(next)
      prove every each in earlier { reached.keys().has(each) }
    }

    prove has_each_step(others, reached.keys(), cell)
    done += 1
  }

  prove every to: Cell {
    if has_route(others, from, to) { reached.keys().has(to) }
  } by {
    reaches_every_end(others, from, reached.keys(), to)
  }

  reached.swap_remove(from)
  reached.into_list()
}

// Returns the directions in which the tile from `lifted` can step out of a cell. The two cells that
// are adjacent to both ends of a step are a sixth of a turn to each side of it.
inline fn ways_out(finder: Finder, lifted: Cell, cell: Cell) -> Directions {
  spec others = emptied(finder.cells(), lifted)
  claim never panics
  claim terminates
  claim every direction: Direction {
    if cell.neighbor(direction) is some(next) {
      result.has(direction) == is_step(others, cell, next)
    }
  }

  around = leaving_out(finder.neighbors(cell), cell, lifted)
  ways = beside_just_one(around)
  prove every direction: Direction {
    if cell.neighbor(direction) is some(next) { ways.has(direction) == is_step(others, cell, next) }
  } by {
    if cell.neighbor(direction) is some(end) { steps_between_flanks(others, cell, direction, end) }
  }

  ways
}

// Returns the directions that aren't in the set, and are next to just one that is.
inline fn beside_just_one(around: Directions) -> Directions {
  claim never panics
  claim every side: Direction {
    result.has(side)
      == (not around.has(side) and around.has(side.turned(1)) != around.has(side.turned(5)))
  } by {
    cases side
  }

  Directions { bits: ~around.bits & (around.turned(1).bits ^ around.turned(5).bits) }
}
