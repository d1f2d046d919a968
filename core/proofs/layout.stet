part of layout

spec fn Layout.lists(self, pieces: [Piece], lifted: Int?) -> Bool {
  pieces.size <= max_tiles
    and is_stacked(pieces, lifted)
    and if @window.is_open() {
      @window.shows(pieces, lifted) and @spots.is_empty()
    } else {
      spots_show(@spots, pieces, lifted)
    }
}

// Each entry is a piece that's there, and each piece is the top of its stack or is listed below it.
spec fn spots_show(spots: SpotTable, pieces: [Piece], lifted: Int?) -> Bool {
  (every spot: Spot {
    if spots.entry(spot) is some(index) {
      is_standing(pieces, lifted, index)
        and pieces[index].cell == spot.cell
        and (spot.level == top_level
          or (spot.level == pieces[index].level and spots.entry(top_of(spot.cell)) != index))
    }
  })
    and every index, piece in pieces {
      lifted == index
        or (spots.entry(top_of(piece.cell)) is some(top)
          and (top == index
            or (piece.level < pieces[top].level
              and spots.entry(spot_when_covered(piece)) is some(listed)
              and listed == index)))
    }
}

spec fn large_tiles_in(pieces: [Piece]) -> Int {
  pieces.count(piece => piece.tile >= packed.tile_limit)
}

spec fn Layout.is_valid_without(self, lifted: Int) -> Bool {
  0 <= lifted < @pieces.size and @lists(@pieces, lifted) and @large_tiles == large_tiles_in(@pieces)
}

spec fn Layout.has_lifted(self, before: Layout, cell: Cell, lifted: Int?) -> Bool {
  @pieces == before.pieces and match lifted {
    some(index) => is_top_of(@pieces, index, cell) and @is_valid_without(index)
    none => height_in(@pieces, cell) == 0 and identical(self, before)
  }
}

spec fn Layout.has_dropped(self, before: [Piece], index: Int, cell: Cell, level: u32) -> Bool {
  0 <= index < before.size
    and @pieces == before.with_item_at(index, Piece { tile: before[index].tile, cell, level })
    and is_top_of(@pieces, index, cell)
    and @is_valid()
}

spec fn has_first_spots(
  spots: SpotTable,
  window: Window,
  pieces: [Piece],
  lifted: Int?,
  count: Int,
) -> Bool {
  (every spot: Spot {
    if spots.entry(spot) is some(index) {
      index < count
        and is_standing(pieces, lifted, index)
        and spot == spot_of(window, pieces[index])
    }
  })
    and every index, piece in pieces {
      index >= count
        or lifted == index
        or (spots.entry(spot_of(window, piece)) is some(listed) and listed == index)
    }
}

// The index of a cell's top piece, by whichever table is in use.
spec fn Layout.listed_top(self, cell: Cell) -> Int? {
  if @window.slot_of(cell) is some(slot) { return Int(try @window.top(slot)) }
  Int(try @spots.entry(top_of(cell)))
}

proof fn finds_the_top(layout: Layout, pieces: [Piece], lifted: Int?, cell: Cell) {
  require layout.lists(pieces, lifted)
  claim if layout.listed_top(cell) is some(top) {
    is_standing(pieces, lifted, top)
      and pieces[top].cell == cell
      and has_height(pieces, lifted, cell, pieces[top].level + 1)
  } else {
    has_height(pieces, lifted, cell, 0)
  }

  claim if layout.window.slot_of(cell) is some(slot) {
    has_height(pieces, lifted, cell, layout.window.height(slot))
  }
}

proof fn counts_the_stack(layout: Layout, cell: Cell) {
  require layout.is_valid()
  claim if layout.listed_top(cell) is some(top) {
    is_top_of(layout.pieces, top, cell)
  } else {
    height_in(layout.pieces, cell) == 0
  }

  claim if layout.window.slot_of(cell) is some(slot) {
    height_in(layout.pieces, cell) == layout.window.height(slot)
  }

  finds_the_top(layout, layout.pieces, none, cell)
  if layout.window.slot_of(cell) is some(slot) {
    stacks.height_is_the_count(layout.pieces, cell, layout.window.height(slot))
  }
}

proof fn finds_a_neighbor_outside(layout: Layout, cell: Cell, direction: Direction) {
  require layout.is_valid(), not layout.window.has_inside(cell)
  claim layout.spots.has_beside(top_of(cell), direction)
    == has_neighbor(layout.pieces, cell, direction)
}

proof fn all_spots_show(spots: SpotTable, window: Window, pieces: [Piece], lifted: Int?) {
  require window.shows(pieces, lifted), is_stacked(pieces, lifted)
  require has_first_spots(spots, window, pieces, lifted, pieces.size)
  claim spots_show(spots, pieces, lifted)

  prove every index, piece in pieces {
    lifted == index
      or (window.slot_of(piece.cell) is some(slot)
        and window.top(slot) is some(top)
        and has_height(pieces, lifted, piece.cell, window.height(slot))
        and stands_at(pieces, lifted, top, piece.cell, window.height(slot) - 1)
        and spots.entry(top_of(piece.cell)) is some(listed)
        and listed == top)
  } by {
    if window.slot_of(piece.cell) is some(slot) {
      shows_the_height(window, pieces, lifted, piece.cell, slot)
    }
  }
}

// For the modules that can't see inside `is_valid`.
pub proof fn has_stacks(layout: Layout) {
  require layout.is_valid()
  claim is_stacked(layout.pieces, none) and layout.pieces.size <= max_tiles
}

pub proof fn has_words(layout: Layout) {
  require layout.is_valid()

  spec unpacked = packed.pieces_in(layout.window.words)
  claim layout.window.is_at_rest()
  claim if layout.is_packed() {
    are_apart(unpacked, none) and are_alike(unpacked, layout.pieces)
  }

  if layout.window.is_open() { window.words_are_the_pieces(layout.window, layout.pieces) }
}
