// A flat hash table from places on the surface to tiles' indexes. It uses linear probing, and a
// removal closes its gap, so that a game which wanders for ever leaves nothing behind it.

import ./hex { Cell }

// A cell, and one level of the stack on it.
pub data Spot { cell: Cell, level: u32 }

// No tile has this index, so it marks a slot that's empty.
const vacant = u32.max_value()

pub type Index = u32 where it < vacant

type Slot { spot: Spot, index: u32 }

const vacant_slot = Slot { spot: Spot { cell: Cell { q: 0, r: 0 }, level: 0 }, index: vacant }

// Most of a neighbor check's lookups are for cells that aren't there, which only end at an empty
// slot. So the table is kept much emptier than most.
const min_slots_per_entry = 4
const initial_slots = 256

// The number of slots is a power of two.
pub type SpotTable { slots: List<Slot>, pub readonly size: Size } where slots.size > 0

pub fn SpotTable.new() -> SpotTable {
  SpotTable { slots: List.filled(initial_slots, vacant_slot), size: 0 }
}

pub inline fn SpotTable.get(self, spot: Spot) -> Index? {
  Index.of(@slots[find_slot(@slots, spot)].index)
}

// Stores an index, and returns the one that it replaced.
pub inline fn SpotTable.put(edit self, spot: Spot, index: Index) -> Index? {
  at = find_slot(@slots, spot)
  replaced = Index.of(@slots[at].index)
  @slots[at] = Slot { spot, index }
  if replaced is none {
    @size += 1
    if @size > @slots.size / min_slots_per_entry { @grow() }
  }

  replaced
}

pub inline fn SpotTable.remove(edit self, spot: Spot) -> Index? {
  at = find_slot(@slots, spot)
  removed = try Index.of(@slots[at].index)
  close_gap(edit @slots, at)
  @size -= 1
  removed
}

fn SpotTable.grow(edit self) {
  var larger = List.filled(2 * @slots.size, vacant_slot)
  for slot in @slots {
    if slot.index != vacant { larger[find_slot(larger, slot.spot)] = slot }
  }

  @slots = larger
}

// Returns the slot that holds the spot, or else the empty one where it belongs.
inline fn find_slot(slots: [Slot], spot: Spot) -> Int {
  require slots.size > 0

  var at = home_slot(slots, spot)
  while slots[at].index != vacant and slots[at].spot != spot { at = (at + 1) & (slots.size - 1) }
  at
}

// Empties a slot, and moves back each later entry that a search would otherwise stop short of.
inline fn close_gap(edit slots: [Slot], emptied: Int) {
  require 0 <= emptied < slots.size

  mask = slots.size - 1
  var gap = emptied, at = (emptied + 1) & mask
  while slots[at].index != vacant {
    if ((at - home_slot(slots, slots[at].spot)) & mask) >= ((at - gap) & mask) {
      slots[gap] = slots[at]
      gap = at
    }

    at = (at + 1) & mask
  }

  slots[gap] = vacant_slot
}

inline fn home_slot(slots: [Slot], spot: Spot) -> Int {
  require slots.size > 0

  cell = (u64(u32.wrap(spot.cell.r)) << 32) | u64(u32.wrap(spot.cell.q))
  Int(mix(cell +% u64(spot.level) *% 0xd1b5_4a32_d192_ed03) & u64(slots.size - 1))
}

// Spreads each bit of a key over the whole result, so that rows, columns and lattices of cells
// don't gather in runs of slots.
inline fn mix(key: u64) -> u64 {
  factor = u64(0x9e37_79b9_7f4a_7c15)
  folded = (key *% factor) ^ key.mul_high(factor)
  folded.mul_high(factor)
}
