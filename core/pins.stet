// Finds every pinned cell in one depth-first search, by Hopcroft and Tarjan's method.
//
// The search numbers the cells as it reaches them. A *branch* is a cell and all that the search
// reaches before it goes back from there. If a branch touches nothing that's numbered before the
// cell that it grew from, then only that cell joins it to the rest.

part proofs/pins

import ./chains { are_joined, emptied, is_pin }
import ./hex { Cell, Direction, are_adjacent, is_in_order, put_in_order }
import ./layout { Layout, has_stacks }
import ./piece { Piece }
import ./spots { Index }
import ./stacks { cells_of, is_top, top_in }

// A cell whose branch is still growing. `lowest` is the lowest number in the branch or beside it.
type Branch { index: Index, number: Size, lowest: Size, sides_tried: Size = 0 }

type Search {
  // These are by the index of each cell's top piece, and 0 until it's reached.
  numbers: List<Size>,
  reached: Size = 0,

  // The branches that lead to the one that's being searched. A row of a million tiles is too deep
  // for recursion.
  path: List<Branch> = [],
  pins: List<Cell> = [],
}

pub fn list(layout: Layout) -> List<Cell> {
  proved require layout.is_valid()
  claim never panics
  claim terminates
  claim is_in_order(result) and every cell: Cell { result.has(cell) == is_pin(layout.pieces, cell) }

  proof has_stacks(layout)
  var search = Search { numbers: List.filled(layout.pieces.size, 0) }
  for done, piece in layout.pieces {
    invariant search.is_at_rest(layout.pieces)
    invariant every cell in layout.cells()[..done] { search.progress(layout.pieces).of(cell) > 0 }

    top = layout.top_index(piece.cell) else panic("a piece's cell is occupied")
    if search.numbers[top] == 0 { search.visit_group(layout, top) }
  }

  put_in_order(edit search.pins)
  search.pins
}

fn Search.visit_group(edit self, layout: Layout, root: Index) {
  spec all = layout.pieces
  proved require layout.is_valid()
    and @is_at_rest(all)
    and is_top(all, root)
    and @numbers[root] == 0
  claim never panics
  claim terminates
  claim @is_at_rest(all) and @progress(all).of(all[root].cell) > 0
  claim every cell: Cell {
    (old self).progress(all).of(cell) == 0 or @progress(all).of(cell) > 0
  }

  pieces = layout.pieces[..]
  spec start = pieces[root].cell
  var branch = @reach(root, proof_only(all))
  proof starts_a_group((old self).progress(all), @progress(all), branch)
  first = branch.number
  loop {
    invariant @has_room(all) and @pins.size + @path.size < @reached
    invariant is_top(all, branch.index) and every stem in @path { is_top(all, stem.index) }
    invariant @progress(all).is_searching(start, branch) and @progress(all).of(start) == first > 0
    invariant @progress(all).has_path(start, @path, branch)

    decreases (all.size - @reached, @path.size, max(6 - branch.sides_tried, 0))

    spec before = @progress(all)
    spec was = branch
    if Direction.all.get(branch.sides_tried) is some(direction) {
      branch.sides_tried += 1
      next = layout.top_beside(pieces[branch.index].cell, direction)
      if next is some(index) and @numbers[index] == 0 {
        spec stem = branch
        spec path = @path
        @path.push(branch)
        branch = @reach(index, proof_only(all))
        proof grows_a_branch(before, @progress(all), start, was, stem, branch, direction)
        proof keeps_the_path(before, @progress(all), start, path, stem)
      } else {
        if next is some(index) { branch.lowest = min(branch.lowest, @numbers[index]) }
        proof tries_a_side(before, start, was, branch, direction)
      }
    } else {
      proof if @path.is_empty() { finishes_a_group(before, start, branch) }
      stem = @path.pop() else return
      top = pieces[stem.index]
      prove before.leads_to(start, stem, branch) and before.has_path(start, @path, stem)

      // The root's first branch has nothing to be parted from, unless a second one follows.
      is_cut_off = branch.lowest >= stem.number and branch.number > first + 1
      proof stacks.is_alone_on_the_table(all, stem.index)
      if is_cut_off and top.level == 0 {
        @pins.push(top.cell)
        proof cuts_off_a_branch(before, start, stem, branch)
        proof lists_a_pin(before, @progress(all), start, top.cell)
        proof keeps_the_path(before, @progress(all), start, @path, stem)
        proof keeps_a_branch(before, @progress(all), start, stem, branch.number)
        proof keeps_a_branch(before, @progress(all), start, branch, @reached + 1)
      }

      branch = Branch { ..stem, lowest: min(stem.lowest, branch.lowest) }
      proof goes_back(@progress(all), start, stem, was, branch)
    }
  }
}

inline fn Search.reach(edit self, index: Index, pieces: ProofOnly<[Piece]>) -> Branch {
  proved require @has_room(pieces)
    and is_top(pieces, index)
    and @numbers[index] == 0
    and cells_of(pieces).has(pieces[index].cell)
  claim never panics
  claim @has_room(pieces) and @path == old @path
  claim @progress(pieces).adds((old self).progress(pieces), pieces[index].cell)
  claim result.index == index and @progress(pieces).has_new(result)

  @reached += 1
  @numbers[index] = @reached
  Branch { index, number: @reached, lowest: @reached }
}
