// A piece of a small position in 32 bits, so that a few vector instructions compare two positions.

part proofs/packed

import masks
import ./hex { Cell }
import ./piece { Piece, Tile }

pub const width = 64
pub const max_pieces = 64
pub const max_height = 15
pub const tile_limit = 1024

// A cell of a window, counted along its rows.
pub type Slot = Int where 0 <= it < width * width
pub type Index = Int where 0 <= it < max_pieces
pub type Level = u32 where it <= max_height
pub type SmallTile = u32 where it < tile_limit

// From its lowest bit: a piece's index (6 bits), slot (12), level (4) and tile (10). No tile is
// ever in slot 0, which is on the border, so an index by itself stands for no piece.
pub type Word = u32

// A whole position, with each word at its index.
pub type Words = [Word; max_pieces]

// Each word is at its own index, and the pieces have the lowest ones.
pub spec fn are_words(words: Words) -> Bool {
  every index in 0..max_pieces {
    index_in(words[index]) == index and is_vacant(words[index]) == (index >= piece_count(words))
  }
}

pub spec fn piece_count(words: Words) -> Int {
  claim 0 <= result <= max_pieces

  words.find_where(word => is_vacant(word)) else max_pieces
}

pub spec fn pieces_in(words: Words) -> [Piece] {
  words[..piece_count(words)].map(word => piece_in(word))
}

pub const no_pieces: Words = all_vacant()

fn all_vacant() -> Words {
  var words = [Word(0); max_pieces]
  for index in 0..max_pieces { words[index] = vacant(index) }
  words
}

pub inline fn word(index: Index, slot: Slot, level: Level, tile: SmallTile) -> Word {
  claim index_in(result) == index and slot_in(result) == slot
  claim level_in(result) == level and tile_in(result) == tile

  Word(index) + Word(slot) * (1 << 6) + level * (1 << 18) + tile * (1 << 22)
}

pub fn renumbered(original: Word, index: Index) -> Word {
  claim never panics
  claim index_in(result) == index and slot_in(result) == slot_in(original)
  claim level_in(result) == level_in(original) and tile_in(result) == tile_in(original)

  (original & ~Word(63)) | Word(index)
}

pub inline fn vacant(index: Index) -> Word { Word(index) }

pub inline fn is_vacant(word: Word) -> Bool { word < max_pieces }

pub inline fn index_in(word: Word) -> Index { word & 63 }

pub inline fn slot_in(word: Word) -> Slot { (word >> 6) & 4095 }

pub inline fn level_in(word: Word) -> Level { (word >> 18) & 15 }

pub inline fn tile_in(word: Word) -> SmallTile { word >> 22 }

// Returns the piece as it would be if the window's corner were (0, 0).
pub inline fn piece_in(word: Word) -> Piece {
  cell = Cell { q: i32(slot_in(word) % width), r: i32(slot_in(word) / width) }
  Piece { tile: tile_in(word), cell, level: level_in(word) }
}

pub fn unpack(words: Words) -> List<Piece> {
  claim never panics
  claim terminates
  claim result == pieces_in(words)

  var pieces = List<Piece>()
  pieces.reserve(max_pieces / 2)
  for word in words {
    if is_vacant(word) { break }
    pieces.push(piece_in(word))
  }

  pieces
}

// Returns a bit for each index at which two positions differ.
pub inline fn differences(a: Words, b: Words) -> u64 {
  proved require are_words(a) and are_words(b)
  claim never panics
  claim terminates
  claim every index in 0..max_pieces { has_bit(result, index) == (a[index] != b[index]) }

  low = masks.bitmask_x32(i => a[i] != b[i])

  // The pieces have the lowest indexes, so in most games the second half is vacant.
  proof joins_the_halves(low, 0)
  if is_vacant(a[32] | b[32]) {
    prove is_vacant(a[32]) and is_vacant(b[32])
    return low
  }

  high = masks.bitmask_x32(i => a[32 + i] != b[32 + i])
  u64(low) | (u64(high) << 32)
}
