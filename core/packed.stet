// A piece of a small position in 32 bits, so that a few vector instructions compare two positions.

import masks
import ./hex { Cell }
import ./piece { Piece, Tile }

pub const width = 64
pub const max_pieces = 64
pub const max_height = 15
pub const tile_limit = 1024

// A cell of a window, counted along its rows.
pub type Slot = Int where 0 <= it < width * width
pub type Index = Int where 0 <= it < max_pieces
pub type Level = u32 where it <= max_height
pub type SmallTile = u32 where it < tile_limit

// From its lowest bit: a piece's index (6 bits), slot (12), level (4) and tile (10). No tile is
// ever in slot 0, which is on the border, so an index by itself stands for no piece.
pub type Word = u32

// A whole position, with each word at its index.
pub type Words = [Word; max_pieces]

pub const no_pieces: Words = all_vacant()

fn all_vacant() -> Words {
  var words = [Word(0); max_pieces]
  for index in 0..max_pieces { words[index] = vacant(index) }
  words
}

pub inline fn word(index: Index, slot: Slot, level: Level, tile: SmallTile) -> Word {
  claim index_in(result) == index and slot_in(result) == slot
  claim level_in(result) == level and tile_in(result) == tile

  Word(index) + Word(slot) * (1 << 6) + level * (1 << 18) + tile * (1 << 22)
}

pub fn renumbered(original: Word, index: Index) -> Word {
  claim never panics
  claim index_in(result) == index and slot_in(result) == slot_in(original)
  claim level_in(result) == level_in(original) and tile_in(result) == tile_in(original)

  (original & ~Word(63)) | Word(index)
}

pub inline fn vacant(index: Index) -> Word { Word(index) }

pub inline fn is_vacant(word: Word) -> Bool { word < max_pieces }

pub inline fn index_in(word: Word) -> Index { word & 63 }

pub inline fn slot_in(word: Word) -> Slot { (word >> 6) & 4095 }

pub inline fn level_in(word: Word) -> Level { (word >> 18) & 15 }

pub inline fn tile_in(word: Word) -> SmallTile { word >> 22 }

// Returns the pieces as they'd be if the window's corner were (0, 0).
pub fn unpack(words: Words) -> List<Piece> {
  var pieces = List<Piece>()
  pieces.reserve(max_pieces / 2)
  for word in words {
    if is_vacant(word) { break }
    cell = Cell { q: i32(slot_in(word) % width), r: i32(slot_in(word) / width) }
    pieces.push(Piece { tile: tile_in(word), cell, level: level_in(word) })
  }

  pieces
}

// Returns a bit for each index at which two positions differ.
pub inline fn differences(a: Words, b: Words) -> u64 {
  low = u64(masks.bitmask_x32(i => a[i] != b[i]))

  // The pieces have the lowest indexes, so in most games the second half is vacant.
  if is_vacant(a[32] | b[32]) { return low }
  low | (u64(masks.bitmask_x32(i => a[32 + i] != b[32 + i])) << 32)
}
