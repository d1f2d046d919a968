// Finds occupied cells for a search, which may look up millions.
//
// It nearly always just asks the layout. But cells can be chosen so that they crowd the layout's
// hash table, and then one lookup may take time for each tile. So it sorts those, and bisects.

import ./hex { Cell, Direction, Directions, rank_of }
import ./layout { Layout }
import ./spots { Index }

// A piece, and the rank of its cell.
type Entry { rank: Int, level: u32, index: Index }

// `sorted` is empty unless the table is crowded.
pub type Finder { pub readonly layout: read Layout, sorted: List<Entry> }
  claim @layout.is_valid()

pub fn Finder.new(layout: Layout) -> Finder {
  proved require layout.is_valid()

  Finder { layout, sorted: if layout.is_crowded() { sorted_entries(layout) } else { [] } }
}

fn sorted_entries(layout: Layout) -> List<Entry> {
  var entries = List.filled_by(layout.pieces.size, index => {
    piece = layout.pieces[index]
    Entry { rank: rank_of(piece.cell), level: piece.level, index: Index(index) }
  })

  entries.sort_by(entry => (entry.rank, entry.level))
  entries
}

// Returns where a cell's top piece is in the layout, which gives each occupied cell its own number.
pub inline fn Finder.top_index(self, cell: Cell) -> Index? {
  if @sorted.is_empty() { @layout.top_index(cell) } else { @bisect(cell) }
}

pub inline fn Finder.top_beside(self, cell: Cell, direction: Direction) -> Index? {
  @top_index(try cell.neighbor(direction))
}

pub inline fn Finder.neighbors(self, cell: Cell) -> Directions {
  if @sorted.is_empty() { @layout.neighbors(cell) } else { @bisect_around(cell) }
}

fn Finder.bisect(self, cell: Cell) -> Index? {
  rank = rank_of(cell)
  last = try @sorted.get(@sorted.partition_point(entry => entry.rank <= rank) - 1)
  if last.rank == rank { last.index } else { none }
}

fn Finder.bisect_around(self, cell: Cell) -> Directions {
  Directions.such_that(direction => @top_beside(cell, direction) is not none)
}
