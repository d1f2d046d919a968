// A flat hash table from places on the surface to tiles' indexes. It uses linear probing, and a
// removal closes its gap, so that a game which wanders for ever leaves nothing behind it.

import ./hex { Cell, Direction, Directions }

// A cell, and one level of the stack on it.
pub data Spot { cell: Cell, level: u32 }

// No tile has this index, so it marks a slot that's empty.
const vacant = u32.max_value()

pub type Index = u32 where it < vacant

type Slot { spot: Spot, index: u32 }

const vacant_slot = Slot { spot: Spot { cell: Cell { q: 0, r: 0 }, level: 0 }, index: vacant }

// Most of a neighbor check's lookups are for cells that aren't there, which only end at an empty
// slot. So the table is kept much emptier than most, and emptier still while it fits in the cache.
inline fn room_in(slot_count: Size) -> Size {
  if slot_count < 2048 { slot_count / 32 } else { slot_count / 4 }
}

const initial_slots = 256

// The number of slots is a power of two.
pub type SpotTable { slots: List<Slot>, pub readonly size: Size } where slots.size > 0

pub fn SpotTable.new() -> SpotTable {
  SpotTable { slots: List.filled(initial_slots, vacant_slot), size: 0 }
}

// Returns an empty table that takes almost no room, for when it may never be needed.
pub fn SpotTable.unused() -> SpotTable { SpotTable { slots: [vacant_slot], size: 0 } }

pub inline fn SpotTable.get(self, spot: Spot) -> Index? {
  Index.of(@slots[find_slot(@slots, spot)].index)
}

// Returns the directions in which the table has the next cell's spot at the same level.
pub inline fn SpotTable.around(self, center: Spot) -> Directions {
  if is_on_block_edge(center.cell) { return @around_slowly(center) }

  center_hash = hash(center)
  Directions.such_that(direction => {
    spot = Spot { cell: center.cell.neighbor(direction) else return false, level: center.level }
    home = @slots[slot_of(@slots, center_hash +% lattice(direction.dq, direction.dr))]

    // Whether a neighbor is there is hard to predict, so this only branches on whether its home
    // slot holds something else.
    is_filled = home.index != vacant
    is_other = (packed(home.spot.cell) != packed(spot.cell)) | (home.spot.level != spot.level)
    if is_filled & is_other { @get(spot) is not none } else { is_filled }
  })
}

fn SpotTable.around_slowly(self, center: Spot) -> Directions {
  Directions.such_that(direction => {
    center.cell.neighbor(direction) is some(cell) and @get(Spot { ..center, cell }) is not none
  })
}

// Stores an index, and returns the one that it replaced.
pub inline fn SpotTable.put(edit self, spot: Spot, index: Index) -> Index? {
  at = find_slot(@slots, spot)
  replaced = Index.of(@slots[at].index)
  @slots[at] = Slot { spot, index }
  if replaced is none {
    @size += 1
    if @size > room_in(@slots.size) { @grow() }
  }

  replaced
}

pub inline fn SpotTable.remove(edit self, spot: Spot) -> Index? {
  at = find_slot(@slots, spot)
  removed = try Index.of(@slots[at].index)
  close_gap(edit @slots, at)
  @size -= 1
  removed
}

fn SpotTable.grow(edit self) {
  var larger = List.filled(2 * @slots.size, vacant_slot)
  for slot in @slots {
    if slot.index != vacant { larger[find_slot(larger, slot.spot)] = slot }
  }

  @slots = larger
}

// Returns the slot that holds the spot, or else the empty one where it belongs.
inline fn find_slot(slots: [Slot], spot: Spot) -> Int {
  require slots.size > 0

  var at = home_slot(slots, spot)
  while slots[at].index != vacant and slots[at].spot != spot { at = (at + 1) & (slots.size - 1) }
  at
}

// Empties a slot, and moves back each later entry that a search would otherwise stop short of.
inline fn close_gap(edit slots: [Slot], emptied: Int) {
  require 0 <= emptied < slots.size

  mask = slots.size - 1
  var gap = emptied, at = (emptied + 1) & mask
  while slots[at].index != vacant {
    if ((at - home_slot(slots, slots[at].spot)) & mask) >= ((at - gap) & mask) {
      slots[gap] = slots[at]
      gap = at
    }

    at = (at + 1) & mask
  }

  slots[gap] = vacant_slot
}

inline fn home_slot(slots: [Slot], spot: Spot) -> Int { slot_of(slots, hash(spot)) }

// The hash's best bits are its highest.
inline fn slot_of(slots: [Slot], hash: u64) -> Int { Int(hash.mul_high(u64(slots.size))) }

// Within a block of the grid, the hash is linear. That spreads a patch of tiles more evenly than
// chance would, and makes a neighbor's hash one addition. But a linear hash piles up cells that lie
// at some long strides, so each block and level starts at a scrambled place.
inline fn hash(spot: Spot) -> u64 {
  block = Cell { q: block_of(spot.cell.q), r: block_of(spot.cell.r) }
  scramble(packed(block) +% u64(spot.level) *% 0xd1b5_4a32_d192_ed03)
    +% lattice(spot.cell.q, spot.cell.r)
}

// The factors are 2^64 over the plastic number and its square, which are to a plane what the golden
// ratio is to a line.
inline fn lattice(q: Int, r: Int) -> u64 {
  u64.wrap(q) *% 0xc13f_a9a9_02a6_328f +% u64.wrap(r) *% 0x91e1_0da5_c79e_7b1d
}

inline fn scramble(key: u64) -> u64 {
  factor = u64(0x9e37_79b9_7f4a_7c15)
  ((key *% factor) ^ key.mul_high(factor)) *% factor
}

// (0, 0) is in the middle of a block, since most games stay near it.
const block_bits = 8
const block_width = 1 << block_bits

inline fn block_of(coordinate: i32) -> i32 {
  i32((Int(coordinate) + block_width / 2) >> block_bits)
}

inline fn is_on_block_edge(cell: Cell) -> Bool {
  is_at_block_end(cell.q) or is_at_block_end(cell.r)
}

inline fn is_at_block_end(coordinate: i32) -> Bool {
  ((Int(coordinate) + block_width / 2 + 1) & (block_width - 1)) <= 1
}

inline fn packed(cell: Cell) -> u64 { (u64(u32.wrap(cell.r)) << 32) | u64(u32.wrap(cell.q)) }
