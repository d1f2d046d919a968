// Where a tile can slide around the edge of the others.

import ./finder { Finder }
import ./groups
import ./hex { Cell, Direction, Directions, leaving_out, put_in_order }
import ./layout { Layout }

// Lists the ends of the slides that have that many steps, or of all slides if `steps` is none.
pub fn list(layout: Layout, from: Cell, steps: Int?) -> List<Cell> {
  proved require layout.is_valid()

  var ends = List<Cell>()
  if layout.height(from) != 1 or groups.is_pinned(layout, from) { return ends }
  finder = Finder.new(layout)
  if steps is some(count) {
    var path: List<Cell> = [from]
    extend(finder, edit path, count, edit ends)
  } else {
    ends = reachable(finder, from)
  }

  put_in_order(edit ends)
  ends
}

// Adds the end of each slide that begins as `path` does, and has that many steps.
fn extend(finder: Finder, edit path: List<Cell>, steps: Int, edit ends: List<Cell>) {
  claim terminates
  decreases steps + 1 - path.size

  cell = path[path.size - 1]
  if path.size > steps {
    ends.push(cell)
    return
  }

  ways = ways_out(finder, path[0], cell)
  for direction in Direction.all {
    if not ways.has(direction) { continue }
    next = cell.neighbor(direction) else continue
    if path.has(next) { continue }
    path.push(next)

    // allow(deep-input): a caller can ask for six steps at most.
    extend(finder, edit path, steps, edit ends)
    _ = path.pop()
  }
}

// The shortest way to a cell enters none twice, so slides of any length end wherever steps lead.
fn reachable(finder: Finder, from: Cell) -> List<Cell> {
  var reached = Set.of([from]), done = 0

  // This is the whole rim of most games, which saves growing the set several times.
  reached.reserve(64)
  while done < reached.size {
    cell = reached.key_at(done)
    ways = ways_out(finder, from, cell)
    for direction in Direction.all {
      if ways.has(direction) { reached.add(cell.neighbor(direction) else continue) }
    }

    done += 1
  }

  reached.swap_remove(from)
  reached.into_list()
}

// Returns the directions in which the tile from `lifted` can step out of a cell. The two cells that
// are adjacent to both ends of a step are a sixth of a turn to each side of it.
inline fn ways_out(finder: Finder, lifted: Cell, cell: Cell) -> Directions {
  around = leaving_out(finder.neighbors(cell), cell, lifted)
  Directions { bits: ~around.bits & (around.turned(1).bits ^ around.turned(5).bits) }
}
