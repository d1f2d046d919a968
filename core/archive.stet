// Copies of positions, for confirming a match. The positions of a search are a few moves from one
// another, so a small one is kept as just the pieces in which it differs from a base that many
// share.

import masks
import ./layout { Layout }
import ./packed { Word, Words, differences, index_in }
import ./piece { Piece }

// A search that's this many moves deep seldom needs a new base.
const max_changes = 4

// A base's number, and the words to write over it. Some of those may change nothing. For a position
// that isn't packed, the base is `unpacked`, and the words say where its pieces are instead.
pub type Stored { base: u32, changes: [Word; max_changes] }

const unpacked = u32.max_value()

pub type Archive { bases: List<Words>, pieces: List<Piece> }

pub fn Archive.new() -> Archive { Archive { bases: [], pieces: [] } }

pub inline fn Archive.add(edit self, layout: Layout) -> Stored {
  if not layout.is_packed() { return @add_unpacked(layout.pieces) }
  words = layout.window.words
  var changed = if @bases.last() is some(base) { differences(base, words) } else { u64.max_value() }
  if changed.count_ones() > max_changes {
    @bases.push(words)
    changed = 0
  }

  // A loop would put these together in memory, and reading them back would stall.
  changes = [
    next_change(words, edit changed),
    next_change(words, edit changed),
    next_change(words, edit changed),
    next_change(words, edit changed),
  ]

  Stored { base: u32(@bases.size - 1), changes }
}

// Takes one index from a set, and returns its word. If none is left, any of the words will do.
inline fn next_change(words: Words, edit changed: u64) -> Word {
  word = words[(changed | (1 << 63)).trailing_zeros()]
  changed = masks.clear_first_set_bit(changed)
  word
}

// Returns whether the layout has the stacks that were stored, wherever it lies.
pub inline fn Archive.matches(self, stored: Stored, layout: Layout) -> Bool {
  proved require layout.is_valid()

  @is_identical(stored, layout) or @matches_slowly(stored, layout)
}

// Most transpositions leave each piece with the same index, in the same slot of the window.
inline fn Archive.is_identical(self, stored: Stored, layout: Layout) -> Bool {
  base = @bases.get(stored.base) else return false
  words = layout.window.words
  var unexplained = differences(base, words), wrong: Word = 0
  for n in 0..max_changes {
    index = index_in(stored.changes[n])
    wrong |= stored.changes[n] ^ words[index]
    unexplained &= ~(u64(1) << index)
  }

  (unexplained | wrong) == 0 and layout.is_packed()
}

fn Archive.matches_slowly(self, stored: Stored, layout: Layout) -> Bool {
  proved require layout.is_valid()

  if stored.base == unpacked {
    [low, high, size, _] = stored.changes
    return layout.has_stacks_of(@pieces[Int(high) * (1 << 32) + low..][..size])
  }

  var words = @bases[stored.base]
  for word in stored.changes { words[index_in(word)] = word }
  (layout.is_packed() and layout.window.has_reordered(words))
    or layout.has_stacks_of(packed.unpack(words))
}

fn Archive.add_unpacked(edit self, pieces: [Piece]) -> Stored {
  start = @pieces.size
  @pieces.extend(pieces)
  Stored { base: unpacked, changes: [u32.wrap(start), u32(start >> 32), u32(pieces.size), 0] }
}
