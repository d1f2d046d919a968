// A hash table that finds positions' numbers by their fingerprints. It keeps only a byte of each
// hash, so a lookup has its caller confirm each candidate, and its owner refills it when it grows.
//
// The slots come in groups of eight, whose tags make one word. A lookup for a new position usually
// reads nothing else, and those words stay in the cache long after the numbers have outgrown it.

import hint
import ./field { Residue }
import ./polynomial { Player }

pub type Hash = u32
pub type Number = u32

// The factor is odd, so the same tiles have a different hash for each player who could be next.
pub inline fn hash_of(sum: Residue, turn: Player) -> Hash { u32.wrap(sum) +% turn *% 0x9e37_79b9 }

const group_size = 8
const low_bits: u64 = 0x0101_0101_0101_0101
const high_bits: u64 = 0x8080_8080_8080_8080

// A group fills from its first slot, whose tag is the word's lowest byte. An empty slot's tag is 0,
// and any other has its high bit set. What doesn't fit in a group goes on to the next.
pub type FingerprintTable { tags: List<u64>, numbers: List<Number>, room: Int }

pub fn FingerprintTable.new() -> FingerprintTable { FingerprintTable.with_groups(8) }

fn FingerprintTable.with_groups(count: Size) -> FingerprintTable {
  FingerprintTable {
    tags: List.filled(count, u64(0)),
    numbers: List.filled(count * group_size, Number(0)),
    room: count * 6,
  }
}

pub inline fn FingerprintTable.is_full(self) -> Bool { @room == 0 }

// Empties the table, and doubles its room.
pub fn FingerprintTable.clear_and_grow(edit self) {
  hint.no_inline()
  count = 2 * @tags.size

  // The old lists go first, so that they never take memory beside the new ones.
  (@tags, @numbers) = ([], [])
  self = FingerprintTable.with_groups(count)
}

// Returns a number that was added with this hash, and is confirmed.
pub inline fn FingerprintTable.find(self, hash: Hash, confirm: fn(Number) -> Bool) -> Number? {
  @numbers[try @find_slot(hash, confirm)]
}

// The table mustn't be full.
pub inline fn FingerprintTable.add(edit self, hash: Hash, number: Number) {
  require not @is_full()

  var group = @home(hash)
  while is_filled(@tags[group]) { group = @after(group) }
  place = (@tags[group] & high_bits).count_ones()
  @tags[group] |= tag_of(hash) <<% (8 * place)
  @numbers[group * group_size + place] = number
  @room -= 1
}

pub inline fn FingerprintTable.replace(edit self, hash: Hash, number: Number, new_number: Number) {
  @numbers[@slot_of(hash, number)] = new_number
}

// Reverses the last `add`. Nothing else can be removed, since a later number may have passed it.
pub inline fn FingerprintTable.remove_newest(edit self, hash: Hash, number: Number) {
  slot = @slot_of(hash, number)
  @tags[slot / group_size] &= ~(u64(0xff) << (8 * (slot % group_size)))
  @room += 1
}

// Says that the hash will be added soon.
pub inline fn FingerprintTable.prefetch(self, hash: Hash) {
  @tags.prefetch(@home(hash))
  @numbers.prefetch(@home(hash) * group_size)
}

inline fn FingerprintTable.slot_of(self, hash: Hash, number: Number) -> Size {
  @find_slot(hash, other => other == number) else panic("the number is in the table")
}

inline fn FingerprintTable.find_slot(self, hash: Hash, confirm: fn(Number) -> Bool) -> Size? {
  var group = @home(hash)
  loop {
    tags = @tags[group]
    var matches = bytes_like(tags, tag_of(hash))
    while matches != 0 {
      slot = group * group_size + matches.trailing_zeros() / 8
      if confirm(@numbers[slot]) { return slot }
      matches &= matches - 1
    }

    if not is_filled(tags) { return none }
    group = @after(group)
  }
}

// The group comes from the hash's highest bits, and the tag from its lowest.
inline fn FingerprintTable.home(self, hash: Hash) -> Size {
  Size((u64(hash) << 32).mul_high(u64(@tags.size)))
}

inline fn FingerprintTable.after(self, group: Size) -> Size {
  if group + 1 == @tags.size { 0 } else { group + 1 }
}

inline fn tag_of(hash: Hash) -> u64 { u64(hash & 0x7f) | 0x80 }

inline fn is_filled(tags: u64) -> Bool { (tags >> 63) == 1 }

// Sets the high bit of each byte that equals the tag. It may set that of a later tag too, but never
// that of an empty slot.
inline fn bytes_like(tags: u64, tag: u64) -> u64 {
  differences = tags ^ (tag *% low_bits)
  (differences -% low_bits) & ~differences & high_bits
}
