part of stacks

pub proof fn has_every_level(pieces: [Piece], lifted: Int?, cell: Cell, top: Int, level: Int) {
  require are_supported(pieces, lifted), is_filled(pieces, lifted, cell, top), 0 <= level <= top
  decreases top
  claim is_filled(pieces, lifted, cell, level)

  if level < top { has_every_level(pieces, lifted, cell, top - 1, level) }
}

pub proof fn height_is_the_count(pieces: [Piece], cell: Cell, height: Int) {
  require is_stacked(pieces, none), has_height(pieces, none, cell, height)
  claim height_in(pieces, cell) == height

  stack = pieces.filter(piece => piece.cell == cell)

  // Each piece has its own level, so there are no more pieces than levels.
  prove stack.all_distinct(piece => Int(piece.level))
  pigeonhole_in_range(stack, piece => Int(piece.level), 0, height)

  // Each level has a piece, so there are no fewer.
  levels = stack.map(piece => Int(piece.level))
  prove every level in 0..height { levels.has(level) } by {
    // The top piece rests on one at each lower level.
    has_every_level(pieces, none, cell, height - 1, level)
  }

  holds_a_range(levels, height)
}

// This is a lemma of its own so that the search for it isn't lost among the facts about stacks.
proof fn holds_a_range(numbers: [Int], end: Int) {
  require every n in 0..end { numbers.has(n) }
  claim end <= numbers.size

  pigeonhole(range_list(0, end), n => n, numbers)
}

pub proof fn no_stack_is_taller_than_all(pieces: [Piece], lifted: Int?, index: Int) {
  require is_stacked(pieces, lifted), is_standing(pieces, lifted, index)
  claim pieces[index].level < pieces.size

  top = pieces[index]
  prove every level in 0..top.level + 1 { is_filled(pieces, lifted, top.cell, level) } by {
    has_every_level(pieces, lifted, top.cell, top.level, level)
  }

  holds_a_range(pieces.map(piece => Int(piece.level)), top.level + 1)
}

pub proof fn lifting_keeps_stacks(pieces: [Piece], index: Int) {
  require is_stacked(pieces, none), is_on_top(pieces, index)
  claim is_stacked(pieces, index)
}

pub proof fn dropping_keeps_stacks(pieces: [Piece], index: Int, piece: Piece) {
  require 0 <= index < pieces.size, is_stacked(pieces, index)
  require has_height(pieces, index, piece.cell, piece.level)

  spec after = pieces.with_item_at(index, piece)
  claim is_stacked(after, none) and is_on_top(after, index)
  claim height_in(after, piece.cell) == piece.level + 1

  height_is_the_count(after, piece.cell, piece.level + 1)
}

pub proof fn swapping_keeps_stacks(pieces: [Piece], index: Int, lifted: Int) {
  require 0 <= lifted < pieces.size, is_standing(pieces, lifted, index), is_stacked(pieces, lifted)
  claim is_stacked(pieces.swapped(index, lifted), index)
}

pub proof fn a_lifted_piece_adds_nothing(pieces: [Piece], piece: Piece) {
  claim is_stacked(pieces + [piece], pieces.size) == is_stacked(pieces, none)
}

pub proof fn moving_back_restores(
  before: [Piece],
  after: [Piece],
  back: [Piece],
  from: Cell,
  to: Cell,
) {
  require are_apart(after, none)
  require any index in 0..before.size { is_moved(after, before, index, from, to) }
  require any index in 0..after.size { is_moved(back, after, index, to, from) }
  claim back == before
}

pub proof fn removing_restores(
  before: [Piece],
  after: [Piece],
  back: [Piece],
  index: Int,
  piece: Piece,
) {
  require are_apart(after, none), is_placed(after, before, piece.tile, piece.cell)
  require is_removed(back, after, index, piece.cell)
  claim back == before and after[index].cell == piece.cell
}

pub proof fn putting_back_restores(before: [Piece], after: [Piece], back: [Piece], index: Int) {
  require 0 <= index < before.size, is_removed(after, before, index, before[index].cell)
  require is_top_of(back, index, before[index].cell), back[index].tile == before[index].tile
  require back == (after + [back[index]]).swapped(index, after.size)
  claim back == before
}

pub proof fn has_one_top(pieces: [Piece], cell: Cell, top: Int?) {
  require are_apart(pieces, none)
  require if top is some(index) {
    is_top_of(pieces, index, cell)
  } else {
    height_in(pieces, cell) == 0
  }

  claim top == top_in(pieces, cell) and (top is not none) == cells_of(pieces).has(cell)
}

pub proof fn is_alone_on_the_table(pieces: [Piece], index: Int) {
  require is_top(pieces, index)
  claim (pieces[index].level == 0) == (height_in(pieces, pieces[index].cell) == 1)
}
