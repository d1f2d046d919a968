// Finds occupied cells for a search, which may look up millions.
//
// It nearly always just asks the layout. But cells can be chosen so that they crowd the layout's
// hash table, and then one lookup may take time for each tile. So it sorts those, and bisects.

import ./hex { Cell, Direction, Directions, has_each_bit, rank_of }
import ./layout { Layout, has_stacks }
import ./piece { Piece }
import ./spots { Index }
import ./stacks { cells_of, has_height, height_in, is_top_of, top_in }

// A piece, and the rank of its cell.
type Entry { rank: Int, level: u32, index: Index }

// `sorted` is empty unless the table is crowded.
pub type Finder { pub readonly layout: read Layout, sorted: List<Entry> }
  claim @layout.is_valid()
  claim @sorted.is_empty() or are_sorted(@sorted, @layout.pieces)

spec fn are_sorted(entries: [Entry], pieces: [Piece]) -> Bool {
  opaque
  (every entry in entries {
    entry.index < pieces.size
      and entry.rank == rank_of(pieces[entry.index].cell)
      and entry.level == pieces[entry.index].level
  })
    and (every index in 0..pieces.size {
      any entry in entries { entry.index == index }
    })
    and every later, b in entries {
      every a in entries[..later] { a.rank < b.rank or (a.rank == b.rank and a.level <= b.level) }
    }
}

// The occupied cells, for claims.
pub spec fn Finder.cells(self) -> [Cell] { cells_of(@layout.pieces) }

pub fn Finder.new(layout: Layout) -> Finder {
  proved require layout.is_valid()
  claim never panics
  claim terminates
  claim result.layout.pieces == layout.pieces

  Finder { layout, sorted: if layout.is_crowded() { sorted_entries(layout) } else { [] } }
}

fn sorted_entries(layout: Layout) -> List<Entry> {
  proved require layout.is_valid()
  claim never panics
  claim terminates
  claim are_sorted(result, layout.pieces)

  var entries = List.filled_by(layout.pieces.size, index => {
    piece = layout.pieces[index]
    Entry { rank: rank_of(piece.cell), level: piece.level, index: Index(index) }
  })

  entries.sort_by(entry => (entry.rank, entry.level))
  entries
}

// Returns where a cell's top piece is in the layout, which gives each occupied cell its own number.
pub inline fn Finder.top_index(self, cell: Cell) -> Index? {
  claim never panics
  claim terminates
  claim result == top_in(@layout.pieces, cell) and (result is not none) == @cells().has(cell)

  top = if @sorted.is_empty() { @layout.top_index(cell) } else { @bisect(cell) }

  // No two pieces are in one place, so both ways find the same one.
  proof has_stacks(@layout)

  // Without this step, the proof takes a long search.
  proof stacks.has_one_top(@layout.pieces, cell, top)
  top
}

pub inline fn Finder.top_beside(self, cell: Cell, direction: Direction) -> Index? {
  @top_index(try cell.neighbor(direction))
}

pub inline fn Finder.height(self, cell: Cell) -> Int {
  claim never panics
  claim terminates
  claim result == height_in(@layout.pieces, cell)

  if @sorted.is_empty() { return @layout.height(cell) }
  Int(@layout.pieces[@bisect(cell) else return 0].level) + 1
}

pub inline fn Finder.neighbors(self, cell: Cell) -> Directions {
  claim never panics
  claim terminates
  claim every direction: Direction {
    result.has(direction) == (cell.neighbor(direction) is some(next) and @cells().has(next))
  }

  // A cell beyond the range of the coordinates has no piece.
  prove every direction: Direction {
    stacks.has_neighbor(@layout.pieces, cell, direction)
      == (cell.neighbor(direction) is some(next) and @cells().has(next))
  }

  if @sorted.is_empty() { @layout.neighbors(cell) } else { @bisect_around(cell) }
}

fn Finder.bisect(self, cell: Cell) -> Index? {
  proved require are_sorted(@sorted, @layout.pieces)
  claim never panics
  claim terminates
  claim if result is some(index) {
    is_top_of(@layout.pieces, index, cell)
  } else {
    height_in(@layout.pieces, cell) == 0
  }

  rank = rank_of(cell)
  last = try @sorted.get(@sorted.partition_point(entry => entry.rank <= rank) - 1)
  proof if last.rank == rank {
    stacks.height_is_the_count(@layout.pieces, cell, last.level + 1)
  }

  if last.rank == rank { last.index } else { none }
}

fn Finder.bisect_around(self, cell: Cell) -> Directions {
  claim never panics
  claim terminates
  claim every direction: Direction {
    result.has(direction) == (@top_beside(cell, direction) is not none)
  }

  around = Directions.such_that(direction => @top_beside(cell, direction) is not none)
  proof has_each_bit(around, direction => @top_beside(cell, direction) is not none)
  around
}
