// Copies of positions, for confirming a match. The positions of a search are a few moves from one
// another, so a small one is kept as just the pieces in which it differs from a base that many
// share.

part proofs/archive

import masks
import ./layout { Layout, has_stacks, has_words }
import ./packed { Word, Words, are_words, differences, index_in, max_pieces, pieces_in }
import ./piece { Piece }
import ./shape { are_alike }
import ./stacks { are_apart }
import ./window { reordered_words_are_alike }

// A search that's this many moves deep seldom needs a new base.
const max_changes = 4

// A base's number, and the words to write over it. Some of those may change nothing. For a position
// that isn't packed, the base is `unpacked`, and the words say where its pieces are instead.
pub type Stored { base: u32, changes: [Word; max_changes] }

const unpacked = u32.max_value()

pub type Archive { bases: List<Words>, pieces: List<Piece> }
  claim every base in @bases { are_words(base) }

pub spec fn Archive.base_count(self) -> Int { @bases.size }

// What was stored is this arrangement.
pub spec fn Archive.holds(self, stored: Stored, pieces: [Piece]) -> Bool {
  opaque
  @pieces_of(stored) is some(kept) and are_apart(kept, none) and are_alike(kept, pieces)
}

spec fn Archive.pieces_of(self, stored: Stored) -> [Piece]? {
  if stored.base == unpacked {
    start = stored.changes[1] * (1 << 32) + stored.changes[0]
    end = start + stored.changes[2]
    return if end <= @pieces.size { @pieces[start..end] } else { none }
  }

  words = with_changes(try @bases.get(stored.base), stored.changes)
  if are_words(words) { pieces_in(words) } else { none }
}

pub fn Archive.new() -> Archive {
  claim result.base_count() == 0

  Archive { bases: [], pieces: [] }
}

pub inline fn Archive.add(edit self, layout: Layout) -> Stored {
  proved require layout.is_valid() and @base_count() < unpacked
  claim never panics
  claim terminates
  claim @holds(result, layout.pieces)
    and @extends(old self)
    and @base_count() <= old @base_count() + 1

  proof has_words(layout)
  if not layout.is_packed() { return @add_unpacked(layout.pieces) }
  words = layout.window.words
  var changed = if @bases.last() is some(base) { differences(base, words) } else { u64.max_value() }
  if changed.count_ones() > max_changes {
    @bases.push(words)
    changed = 0
  }

  Stored {
    base: u32(@bases.size - 1),
    changes: changes_of(proof_only(@bases[@bases.size - 1]), words, changed),
  }
}

pub spec fn Archive.extends(self, before: Archive) -> Bool {
  before.bases.is_prefix_of(@bases) and before.pieces.is_prefix_of(@pieces)
}

inline fn changes_of(base: ProofOnly<Words>, words: Words, differing: u64) -> [Word; max_changes] {
  proved require are_words(words) and differing.count_ones() <= max_changes
  proved require every index in 0..max_pieces {
    has_bit(differing, index) or base[index] == words[index]
  }

  claim never panics
  claim with_changes(base, result) == words

  // A loop would put these together in memory, and reading them back would stall.
  var changed = differing
  changes = [
    next_change(words, edit changed),
    next_change(words, edit changed),
    next_change(words, edit changed),
    next_change(words, edit changed),
  ]

  // Each call took a bit, if any was left.
  prove changed.count_ones() == 0
  prove changed == 0
  proof changes_make_the_words(base, changes, words)
  changes
}

// Takes one index from a set, and returns its word. If none is left, any of the words will do.
inline fn next_change(words: Words, edit changed: u64) -> Word {
  proved require are_words(words)
  claim never panics
  claim result == words[index_in(result)]
  claim changed == 0 or changed.count_ones() < (old changed).count_ones()
  claim every index in 0..max_pieces {
    not has_bit(old changed, index) or has_bit(changed, index) or index == index_in(result)
  }

  proof packed.clears_the_lowest_bit(changed)
  word = words[(changed | (1 << 63)).trailing_zeros()]
  changed = masks.clear_first_set_bit(changed)
  word
}

// Returns whether the layout has the stacks that were stored, wherever it lies.
pub inline fn Archive.matches(
  self,
  stored: Stored,
  layout: Layout,
  pieces: ProofOnly<[Piece]>,
) -> Bool {
  proved require layout.is_valid() and @holds(stored, pieces) and @base_count() <= unpacked
  claim never panics
  claim terminates
  claim result == are_alike(pieces, layout.pieces)

  spec kept = @pieces_of(stored) else []
  proof has_words(layout)
  proof shape.alike_is_symmetric(kept, pieces)
  proof if are_alike(kept, layout.pieces) { shape.alike_is_transitive(pieces, kept, layout.pieces) }

  @is_identical(stored, layout) or @matches_slowly(stored, layout)
}

// Most transpositions leave each piece with the same index, in the same slot of the window.
inline fn Archive.is_identical(self, stored: Stored, layout: Layout) -> Bool {
  proved require are_words(layout.window.words)
  claim never panics
  claim terminates
  claim if result {
    layout.is_packed()
      and @bases.get(stored.base) is some(base)
      and with_changes(base, stored.changes) == layout.window.words
  }

  base = @bases.get(stored.base) else return false
  words = layout.window.words
  var unexplained = differences(base, words), wrong: Word = 0
  for n in 0..max_changes {
    invariant wrong != 0
      or every change in stored.changes[..n] { change == words[index_in(change)] }
    invariant every index in 0..max_pieces {
      has_bit(unexplained, index)
        or base[index] == words[index]
        or any change in stored.changes[..n] { index_in(change) == index }
    }

    index = index_in(stored.changes[n])
    wrong |= stored.changes[n] ^ words[index]
    unexplained &= ~(u64(1) << index)
  }

  (unexplained | wrong) == 0 and layout.is_packed()
}

fn Archive.matches_slowly(self, stored: Stored, layout: Layout) -> Bool {
  spec kept = @pieces_of(stored) else []
  proved require layout.is_valid() and @pieces_of(stored) is not none and are_apart(kept, none)
  claim never panics
  claim terminates
  claim result == are_alike(kept, layout.pieces)

  if stored.base == unpacked {
    [low, high, size, _] = stored.changes
    return layout.has_stacks_of(@pieces[Int(high) * (1 << 32) + low..][..size])
  }

  words = with_changes(@bases[stored.base], stored.changes)
  proof has_words(layout)
  if layout.is_packed() and layout.window.has_reordered(words) {
    proof reordered_words_are_alike(layout.window, words)
    proof shape.alike_is_transitive(kept, pieces_in(layout.window.words), layout.pieces)
    return true
  }

  layout.has_stacks_of(packed.unpack(words))
}

inline fn with_changes(base: Words, changes: [Word; max_changes]) -> Words {
  var words = base
  for word in changes { words[index_in(word)] = word }
  words
}

fn Archive.add_unpacked(edit self, pieces: [Piece]) -> Stored {
  proved require are_apart(pieces, none) and pieces.size <= u32.max_value()
  claim never panics
  claim terminates
  claim @holds(result, pieces) and @extends(old self) and @bases == old @bases

  start = @pieces.size
  @pieces.extend(pieces)
  Stored { base: unpacked, changes: [u32.wrap(start), u32(start >> 32), u32(pieces.size), 0] }
}
