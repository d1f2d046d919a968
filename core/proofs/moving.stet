// What lifting a tile and putting it down do to the groups.

part of chains

pub proof fn leaves_a_tile(pieces: [Piece], from: Cell) {
  require height_in(pieces, from) > 0
  claim (cells_left(pieces, from).size == 0) == (pieces.size == 1)
}

// No cell has been emptied, and each one that's new is beside one that was there.
pub proof fn growing_adds_no_group(before: [Cell], after: [Cell]) {
  require every cell in before { after.has(cell) }
  require every cell in after {
    any other in before { other == cell or are_adjacent(cell, other) }
  }

  claim groups_in(after) <= groups_in(before)

  all = leaders(before, before.size)
  leaders_lead(before, before.size)
  prove every cell in after {
    any leader in all { are_joined(after, leader, cell) }
  } by {
    if before.first_where(other => other == cell or are_adjacent(cell, other)) is some(near) {
      leader = all[first_joined(before, all, near)]
      more_cells_join_more(before, after, leader, near)
      if near != cell { joins_a_neighbor(after, leader, near, cell) }
    }
  }

  counts_the_groups(after, all)
}

pub proof fn has_a_group(occupied: [Cell], cell: Cell) {
  require occupied.has(cell)
  claim groups_in(occupied) >= 1
  claim if every other in occupied { other == cell } { groups_in(occupied) == 1 }

  counts_the_groups(occupied, [cell])
}

pub proof fn landing_adds_no_group(others: [Cell], after: [Cell], to: Cell) {
  require not is_apart(others, to),
    every cell: Cell { after.has(cell) == (others.has(cell) or cell == to) }
  claim if others.size == 0 { groups_in(after) == 1 } else { groups_in(after) <= groups_in(others) }

  has_a_group(after, to)
  if others.size > 0 { growing_adds_no_group(others, after) }
}

// `rest` is the pieces without the one at that index.
pub proof fn lifting_leaves(pieces: [Piece], index: Int, cell: Cell) {
  require 0 <= index < pieces.size
  claim cells_left(pieces, pieces[index].cell).has(cell)
    == any other, piece in pieces { other != index and piece.cell == cell }
}

pub proof fn is_apart_with_no_side(others: [Cell], cell: Cell, around: Directions) {
  require are_sides(others, cell, around)
  claim is_apart(others, cell) == (others.size > 0 and not others.has(cell) and around.bits == 0)
}
