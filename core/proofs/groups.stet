part of groups

spec fn is_marked(pieces: [Piece], marks: [Bool], cell: Cell) -> Bool {
  top_in(pieces, cell) is some(top) and top < marks.size and marks[top]
}

spec fn is_surrounded(pieces: [Piece], marks: [Bool], cell: Cell) -> Bool {
  every next in cells_of(pieces) {
    if are_adjacent(cell, next) { is_marked(pieces, marks, next) }
  }
}

// No mark is lost, and each new one is joined to the start.
spec fn has_spread(
  pieces: [Piece],
  before: [Bool],
  after: [Bool],
  among: [Cell],
  start: Cell,
) -> Bool {
  before.size == after.size == pieces.size and every n, piece in pieces {
    if before[n] { after[n] } else { not after[n] or are_joined(among, start, piece.cell) }
  }
}

// Just the cells that are joined to the start are marked.
spec fn has_group(pieces: [Piece], marks: [Bool], among: [Cell], start: Cell) -> Bool {
  every cell in among {
    is_marked(pieces, marks, cell) == are_joined(among, start, cell)
  }
}

proof fn marks_a_group(pieces: [Piece], marks: [Bool], among: [Cell], start: Cell) {
  require is_marked(pieces, marks, start), is_closed(among, cell => is_marked(pieces, marks, cell))
  require every cell in among {
    if is_marked(pieces, marks, cell) { are_joined(among, start, cell) }
  }

  claim has_group(pieces, marks, among, start)

  prove every cell in among {
    if are_joined(among, start, cell) { is_marked(pieces, marks, cell) }
  } by {
    chains.stays_inside(among, start, cell, other => is_marked(pieces, marks, other))
  }
}
