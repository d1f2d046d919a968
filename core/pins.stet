// Finds every pinned cell in one depth-first search, by Hopcroft and Tarjan's method.
//
// The search numbers the cells as it reaches them. A *branch* is a cell and all that the search
// reaches before it goes back from there. If a branch touches nothing that's numbered before the
// cell that it grew from, then only that cell joins it to the rest.

import ./finder { Finder }
import ./hex { Cell, Direction, put_in_order }
import ./layout { Layout }
import ./spots { Index }

// A cell whose branch is still growing. `lowest` is the lowest number in the branch or beside it.
type Branch { index: Index, number: Size, lowest: Size, sides_tried: Size = 0 }

type Search {
  // These are by the index of each cell's top piece, and 0 until it's reached.
  numbers: List<Size>,
  reached: Size = 0,

  // The branches that lead to the one that's being searched. A row of a million tiles is too deep
  // for recursion.
  path: List<Branch> = [],
  pins: List<Cell> = [],
}

pub fn list(layout: Layout) -> List<Cell> {
  proved require layout.is_valid()

  finder = Finder.new(layout)
  var search = Search { numbers: List.filled(layout.pieces.size, 0) }
  for piece in layout.pieces {
    top = finder.top_index(piece.cell) else panic("a piece's cell is occupied")
    if search.numbers[top] == 0 { search.visit_group(finder, top) }
  }

  put_in_order(edit search.pins)
  search.pins
}

fn Search.visit_group(edit self, finder: Finder, root: Index) {
  pieces = finder.layout.pieces[..]
  var branch = @reach(root)
  first = branch.number
  loop {
    if Direction.all.get(branch.sides_tried) is some(direction) {
      branch.sides_tried += 1
      next = finder.top_beside(pieces[branch.index].cell, direction) else continue
      if @numbers[next] == 0 {
        @path.push(branch)
        branch = @reach(next)
      } else {
        branch.lowest = min(branch.lowest, @numbers[next])
      }
    } else {
      stem = @path.pop() else return
      top = pieces[stem.index]

      // The root's first branch has nothing to be parted from, unless a second one follows.
      is_cut_off = branch.lowest >= stem.number and branch.number > first + 1
      if is_cut_off and top.level == 0 { @pins.push(top.cell) }
      branch = Branch { ..stem, lowest: min(stem.lowest, branch.lowest) }
    }
  }
}

inline fn Search.reach(edit self, index: Index) -> Branch {
  @reached += 1
  @numbers[index] = @reached
  Branch { index, number: @reached, lowest: @reached }
}
