// What a layout's pieces used to be, so that any earlier position can be compared with the present
// one. It takes constant time and space for each move, where a copy of each position wouldn't, and
// a comparison doesn't have to replay the moves in between.

import ./hex { Offset }
import ./layout { Layout }
import ./piece { Piece }
import ./spots { Index }

// A moment in the game, as the number of entries that the journal had then.
pub type Version = Size

// This piece had this index, until the change that the entry records.
type Entry { index: Index, piece: Piece }

// `by_index` lists where each index's entries are, oldest first.
pub type Journal { entries: List<Entry>, by_index: List<List<Version>> }

pub fn Journal.new() -> Journal { Journal { entries: [], by_index: [] } }

pub fn Journal.version(self) -> Version { @entries.size }

// Has to be called for each piece that moves, leaves or changes its index, with what it was before.
pub inline fn Journal.record(edit self, index: Index, piece: Piece) {
  if index >= @by_index.size { @by_index.grow_to(index + 1, []) }
  @by_index[index].push(@entries.size)
  @entries.push(Entry { index, piece })
}

pub inline fn Journal.rewind(edit self, version: Version) {
  for entry in @entries[version..] { _ = @by_index[entry.index].pop() }
  @entries.truncate(version)
}

// Returns whether the layout is the one of that version, slid by the offset. It has to have had as
// many pieces then as it has now, so that finding each of those accounts for all of these.
pub fn Journal.matches(self, layout: Layout, version: Version, offset: Offset) -> Bool {
  size = layout.pieces.size
  changes = @entries[version..]

  // If nothing slid, the pieces that haven't been touched since are where they should be.
  if offset == Offset { dq: 0, dr: 0 } and changes.size < size {
    return changes.all(change => {
      change.index >= size or layout.has_slid(@piece_then(layout, change.index, version), offset)
    })
  }

  for index in 0..size {
    if not layout.has_slid(@piece_then(layout, Index(index), version), offset) { return false }
  }

  true
}

// The first change to an index since a version recorded what it held at that version.
inline fn Journal.piece_then(self, layout: Layout, index: Index, version: Version) -> Piece {
  changes = @by_index.get(index) else return layout.pieces[index]
  first = changes.get(changes.partition_point(change => change < version))
  @entries[first else return layout.pieces[index]].piece
}
