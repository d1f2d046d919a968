// Rules 1 to 5, 7 and 8 of NOTES.md, and what rule 9 says of climbing, in terms of what a caller
// sees. This file is only here for its proofs, and users can't import it.
import ./core/chains { cells_left, landing_adds_no_group, lifting_leaves }
import ./core/hex { are_adjacent }
import ./core/slides { Route, Terrain }
import ./core/line { same_has_one_sum }
import ./core/shape { finding_each_is_enough, mean_q, mean_r, sliding_finds_each }
import ./core/stacks { cells_of, is_moved, is_removed, is_stacked }
import ./hextable { Board, Cell, Memo, Move, Piece, Tile }

// Rule 1. Sliding the whole arrangement changes neither its fingerprint nor which position it is.
pub proof fn sliding_changes_nothing(a: Board, b: Board, dq: Int, dr: Int) {
  require a.turn() == b.turn() and shows_slid(a, b, dq, dr)
  claim a.fingerprint() == b.fingerprint() and b.has_same_position(a)

  finding_each_is_enough(a.pieces(), b.pieces(), dq, dr)
  shape.any_slide_makes_alike(a.pieces(), b.pieces(), dq, dr)
  same_has_one_sum(a.position(), b.position())
}

// Rule 2. Whatever their fingerprints, two boards only match if they have the same turn, and one
// slide takes every tile to a tile like it, at the same level.
pub proof fn a_match_is_real(a: Board, b: Board) {
  spec dq = mean_q(b.pieces()) - mean_q(a.pieces())
  spec dr = mean_r(b.pieces()) - mean_r(a.pieces())

  require b.has_same_position(a)

  claim a.turn() == b.turn() and shows_slid(a, b, dq, dr)

  sliding_finds_each(a.pieces(), b.pieces(), dq, dr)
}

spec fn shows_slid(a: Board, b: Board, dq: Int, dr: Int) -> Bool {
  a.pieces().size == b.pieces().size and every piece in a.pieces() {
    any other in b.pieces() {
      other.tile == piece.tile
        and other.level == piece.level
        and other.cell.q == piece.cell.q + dq
        and other.cell.r == piece.cell.r + dr
    }
  }
}

// Rule 3. A position that stood before is never reported as new.
pub proof fn no_repetition_is_missed(board: Board, earlier: Size) {
  require earlier < board.move_count() and board.repeats(earlier)
  claim board.occurrences() > 1
}

pub type Step = play(Move, Bool) | undo

// Rule 4. After any moves and undos, undoing the moves that are left restores the pieces in their
// order, the turn, the fingerprint and the count. It also restores the line, of which every earlier
// position's count is a function.
pub fn search_then_undo(edit board: Board, steps: [Step]) {
  claim terminates
  claim board.line == old board.line
  claim board.pieces() == (old board).pieces() and board.turn() == (old board).turn()
  claim board.move_count() == (old board).move_count()
  claim board.fingerprint() == (old board).fingerprint()
  claim board.occurrences() == (old board).occurrences()

  start = board.move_count()
  for step in steps {
    // A move only adds to the line, and an undo only takes away what one added.
    invariant (old board.line).is_prefix_of(board.line)

    match step {
      :play(move, keeps_turn) => board.play(move, keeps_turn) catch _ {}
      :undo => if board.move_count() > start { _ = board.undo() }
    }
  }

  while board.move_count() > start {
    invariant (old board.line).is_prefix_of(board.line)
    decreases board.move_count()

    _ = board.undo()
  }

  prove board.position() == (old board).position()
}

// Rule 4. `play` and `undo` each claim that their move leads from one position to the next. Only
// one move does, so `undo` returns the one that was played, unless that changed no piece.
pub proof fn only_one_move_leads_there(before: Board, after: Board, played: Move, undone: Move) {
  require played.leads_to(after.pieces(), before.pieces())
  require undone.leads_to(after.pieces(), before.pieces())
  claim undone == played or after.pieces() == before.pieces()
}

// Rule 5. No two tiles are ever in one place, and none is in the air.
pub proof fn tiles_are_stacked(board: Board) { claim is_stacked(board.position().pieces, none) }

// Rule 5. A move changes how many there are of each tile by just what it puts down or takes away.
pub fn play_loses_no_tile(edit board: Board, move: Move, tile: Tile) {
  spec change = match move {
    :place(placed, _) => Int(placed == tile)
    :remove(cell) => -Int((old board).top(cell) == tile)
    :move(_, _) | :pass => 0
  }

  claim if succeeds {
    count_of(board.pieces(), tile) == count_of((old board).pieces(), tile) + change
  }

  proof tiles_are_stacked(board)
  board.play(move)
}

spec fn count_of(pieces: [Piece], tile: Tile) -> Int { pieces.count(piece => piece.tile == tile) }

// Rule 5. The top tile of one cell ends up on top of the other, and every other tile stays put.
pub fn move_carries_one_tile(edit board: Board, from: Cell, to: Cell, cell: Cell, level: Int) {
  spec before = old board
  spec is_start = cell == from and level == before.height(from) - 1
  spec is_end = cell == to and level == before.height(to) - Int(to == from)
  claim if succeeds {
    board.tile_at(cell, level)
      == if is_end {
        before.top(from)
      } else if is_start {
        none
      } else {
        before.tile_at(cell, level)
      }
  }

  proof tiles_are_stacked(board)
  board.play(:move(from, to))
  proof tiles_are_stacked(board)
}

// Rule 7. A strict move never adds a group, except by placing a tile on an empty table.
pub fn strict_adds_no_group(edit board: Board, move: Move, keeps_turn: Bool) {
  claim board.group_count() <= (old board).group_count()
    or ((old board).pieces().is_empty() and move is :place(_, _) and board.group_count() == 1)

  board.play_strict(move, keeps_turn)
  proof adds_no_group((old board).pieces(), board.pieces(), move)
}

proof fn adds_no_group(before: [Piece], after: [Piece], move: Move) {
  spec groups = chains.groups_in(cells_of(after))

  require move.refusal_in(before) is none, move.leads_to(after, before)

  claim groups <= chains.groups_in(cells_of(before))
    or (before.size == 0 and move is :place(_, _) and groups == 1)

  match move {
    :place(_, to) => landing_adds_no_group(cells_of(before), cells_of(after), to)
    :move(from, to) => if range_list(0, before.size)
          .first_where(n => is_moved(after, before, n, from, to))
        is some(index) {
      if from == to {
        prove cells_of(after) == cells_of(before)
      } else {
        prove every cell: Cell {
          cells_of(after).has(cell) == (cells_left(before, from).has(cell) or cell == to)
        } by {
          lifting_leaves(before, index, cell)
        }

        chains.has_a_group(cells_of(before), from)
        landing_adds_no_group(cells_left(before, from), cells_of(after), to)
      }
    }
    :remove(from) => if range_list(0, before.size)
          .first_where(n => is_removed(after, before, n, from))
        is some(index) {
      prove every cell: Cell {
        cells_of(after).has(cell) == cells_left(before, from).has(cell)
      } by {
        lifting_leaves(before, index, cell)
      }

      chains.growing_adds_no_group(cells_left(before, from), cells_of(after))
    }
    :pass => {}
  }
}

// Rule 8. Every slide that's listed is accepted as a strict move.
pub fn a_slide_is_accepted(
  edit board: Board,
  from: Cell,
  to: Cell,
  steps: Int?,
  climbs: Bool,
  keeps_turn: Bool,
) {
  require if steps is some(count) { 1 <= count <= 6 }
  claim succeeds

  if board.slides(from, steps, climbs).has(to) {
    proof slides.ends_beside_a_tile(board.pieces(), from, to, steps, climbs)
    board.play_strict(:move(from, to), keeps_turn)
  }
}

// Rule 9. Each cell that's listed has a way to it that never passes between two higher stacks.
pub proof fn a_climb_is_never_squeezed(board: Board, from: Cell, to: Cell, steps: Int?) {
  require if steps is some(count) { 1 <= count <= 6 }
  require board.slides(from, steps, climbs: true).has(to)
  claim any route: Route { is_wide_way(board, route.cells, from, to, steps) }

  terrain = Terrain { pieces: board.pieces(), lifted: from, climbs: true }
  prove every route: Route {
    if route.leads(terrain, from, to) and (steps is none or steps == route.cells.size - 1) {
      is_wide_way(board, route.cells, from, to, steps)
    }
  } by {
    prove every n in 1..route.cells.size {
      is_wide_step(board, from, route.cells[n - 1], route.cells[n])
    } by {
      a_step_is_wide(board, from, route.cells[n - 1], route.cells[n])
    }
  }
}

spec fn is_wide_way(board: Board, way: [Cell], from: Cell, to: Cell, steps: Int?) -> Bool {
  way.first() == from
    and way.last() == to
    and (steps is none or steps == way.size - 1)
    and every n in 1..way.size { is_wide_step(board, from, way[n - 1], way[n]) }
}

// At most one cell that's adjacent to both ends is higher than both, with the tile off the table.
spec fn is_wide_step(board: Board, lifted: Cell, a: Cell, b: Cell) -> Bool {
  opaque
  are_adjacent(a, b) and every one: Cell {
    every other: Cell {
      if looms(board, lifted, a, b, one) and looms(board, lifted, a, b, other) { one == other }
    }
  }
}

spec fn looms(board: Board, lifted: Cell, a: Cell, b: Cell, side: Cell) -> Bool {
  every end in [a, b] {
    are_adjacent(end, side)
      and board.height(side) - Int(side == lifted) > board.height(end) - Int(end == lifted)
  }
}

proof fn a_step_is_wide(board: Board, lifted: Cell, a: Cell, b: Cell) {
  spec terrain = Terrain { pieces: board.pieces(), lifted, climbs: true }

  require board.height(lifted) > 0, slides.is_step(terrain, a, b)

  claim is_wide_step(board, lifted, a, b)

  prove every one: Cell {
    every other: Cell {
      if looms(board, lifted, a, b, one) and looms(board, lifted, a, b, other) { one == other }
    }
  } by {
    slides.has_one_high_flank(terrain, a, b, one, other)
  }
}

// Rule 9. Turning climbing on never takes a cell out of a list of slides.
pub proof fn climbing_takes_no_cell_away(board: Board, from: Cell, to: Cell, steps: Int?) {
  require if steps is some(count) { 1 <= count <= 6 }
  require board.slides(from, steps).has(to)
  claim board.slides(from, steps, climbs: true).has(to)

  slides.a_climber_can_slide(board.pieces(), from, to, steps)
}

// `Memo.get` lends a place, so it can't have claims of its own.
pub fn look_up(memo: Memo<Int>, board: Board) -> Int? {
  claim never panics
  claim terminates
  claim result == memo.value_for(board.position())

  memo.get(board)
}
