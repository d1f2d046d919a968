// A hash table that finds positions' numbers by their fingerprints. It keeps only part of each
// hash, so a lookup has its caller confirm each candidate, and its owner refills it when it grows.

import masks
import ./field { Residue }
import ./polynomial { Player }

// A fingerprint that's cut down for the table.
pub type Hash = u32
pub type Number = u32

pub inline fn hash_of(sum: Residue, turn: Player) -> Hash { u32.wrap(sum) +% turn *% 0x9e37_79b9 }

// The factor is odd, so the same tiles have a different hash for each player who could be next.
pub proof fn turn_always_changes_the_hash(sum: Residue, a: Player, b: Player) {
  require a != b
  claim hash_of(sum, a) != hash_of(sum, b)
}

// A slot has a number plus one in its low bits, and in the rest a *tag*, which is the hash's lowest
// bits. It's 0 if it's empty. A group is as large as a cache line, and is searched all at once. It
// fills from its first slot, and what doesn't fit goes on to the next group.
type Group = [u32; group_size]

const group_size = 16
const numbers_per_group = 13

type BitCount = Int where 0 <= it <= 32

pub type FingerprintTable { groups: List<Group>, number_bits: BitCount }
  claim @groups.size > 0

pub fn FingerprintTable.new() -> FingerprintTable { FingerprintTable.with_groups(4) }

fn FingerprintTable.with_groups(count: Size) -> FingerprintTable {
  require count > 0

  number_bits = min(u64(count * numbers_per_group).bit_width(), 32)
  FingerprintTable { groups: List.filled(count, [u32(0); group_size]), number_bits }
}

// The table has room for every number below some limit, once each.
pub inline fn FingerprintTable.has_room_for(self, number: Number) -> Bool {
  number < @groups.size * numbers_per_group
}

// Empties the table, and doubles its room.
pub fn FingerprintTable.clear_and_grow(edit self) {
  count = 2 * @groups.size

  // The old list goes first, so that it never takes memory beside the new one.
  @groups = []
  self = FingerprintTable.with_groups(count)
}

// Returns a number that was added with this hash, and is confirmed.
pub inline fn FingerprintTable.find(self, hash: Hash, confirm: fn(Number) -> Bool) -> Number? {
  var at = @home(hash)
  loop {
    var matches = @tags_like(at, hash)
    while matches != 0 {
      // A tag of 0 also matches the empty slots, which come last.
      number = try Number.of(@number_in(at, matches.trailing_zeros()))
      if confirm(number) { return number }
      matches &= matches - 1
    }

    if not @is_filled(at) { return none }
    at = @after(at)
  }
}

pub inline fn FingerprintTable.add(edit self, hash: Hash, number: Number) {
  @overwrite(hash, 0, @slot(hash, number))
}

pub inline fn FingerprintTable.replace(edit self, hash: Hash, number: Number, new_number: Number) {
  @overwrite(hash, @slot(hash, number), @slot(hash, new_number))
}

// Reverses the last `add`. Nothing else can be removed, since a later number may have passed it.
pub inline fn FingerprintTable.remove_newest(edit self, hash: Hash, number: Number) {
  @overwrite(hash, @slot(hash, number), 0)
}

// Says that the hash will be needed soon.
pub inline fn FingerprintTable.prefetch(self, hash: Hash) { @groups.prefetch(@home(hash)) }

// Returns what `find` would probably try first, with no branch. If there's nothing, that's most
// often -1.
pub inline fn FingerprintTable.guess(self, hash: Hash) -> Int {
  at = @home(hash)
  @number_in(at, (@tags_like(at, hash) | (1 << (group_size - 1))).trailing_zeros())
}

// Finds the first slot that holds this, from the hash's own group on, and changes it.
inline fn FingerprintTable.overwrite(edit self, hash: Hash, slot: u32, new_slot: u32) {
  var at = @home(hash)
  loop {
    edit group = @groups[at]
    matches = masks.bitmask_x16(k => group[k] == slot)
    if matches != 0 {
      group[matches.trailing_zeros()] = new_slot
      return
    }

    if not @is_filled(at) { panic("the number is in the table") }
    at = @after(at)
  }
}

inline fn FingerprintTable.slot(self, hash: Hash, number: Number) -> u32 {
  require @has_room_for(number)

  @tag_of(hash) | (number + 1)
}

inline fn FingerprintTable.number_in(self, at: Size, place: Int) -> Int {
  Int(@groups[at][place] & @number_mask()) - 1
}

// Returns a bit for each of a group's slots that has the hash's tag.
inline fn FingerprintTable.tags_like(self, at: Size, hash: Hash) -> u16 {
  (group, tag, tag_mask) = (@groups[at][..], @tag_of(hash), ~@number_mask())
  masks.bitmask_x16(k => (group[k] & tag_mask) == tag)
}

inline fn FingerprintTable.number_mask(self) -> u32 { u32((1 << @number_bits) - 1) }

inline fn FingerprintTable.tag_of(self, hash: Hash) -> u32 { u32.wrap(u64(hash) << @number_bits) }

// The group comes from the hash's highest bits.
inline fn FingerprintTable.home(self, hash: Hash) -> Size {
  Size((u64(hash) << 32).mul_high(u64(@groups.size)))
}

inline fn FingerprintTable.after(self, at: Size) -> Size {
  if at + 1 == @groups.size { 0 } else { at + 1 }
}

inline fn FingerprintTable.is_filled(self, at: Size) -> Bool { @groups[at][group_size - 1] != 0 }
