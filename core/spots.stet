// A flat hash table from places on the surface to tiles' indexes. It uses linear probing, and a
// removal closes its gap, so that a game which wanders for ever leaves nothing behind it.
//
// Its hash is fixed, so spots can be chosen to crowd it. One that would make a long run of filled
// slots goes in a Map instead, whose hash has a random seed. So no search is ever long.

part proofs/spots

import ./hex { Cell, Direction, Directions, has_each_bit }
import ./probing { is_on_the_way, steps_between }

// A cell, and one level of the stack on it.
pub data Spot { cell: Cell, level: u32 }

// No tile has this index, so it marks a slot that's empty.
const vacant = u32.max_value()

pub type Index = u32 where it < vacant

type Slot { spot: Spot, index: u32 }

const vacant_slot = Slot { spot: Spot { cell: Cell { q: 0, r: 0 }, level: 0 }, index: vacant }

// Most of a neighbor check's lookups are for cells that aren't there, which only end at an empty
// slot. So the table is kept much emptier than most, and emptier still while it fits in the cache.
inline fn room_in(slot_count: Size) -> Size {
  if slot_count < 2048 { slot_count / 32 } else { slot_count / 4 }
}

const initial_slots = 256

// No more slots than this are filled in a row. Chance almost never fills so many, in a table that's
// at most a quarter full. Growing can't lengthen a run, since it only spreads the homes out.
const long_run = 64

// The number of slots is a power of two, and `filled_slots` leaves out the spots in `overflow`.
pub type SpotTable {
  slots: List<Slot>,
  pub readonly filled_slots: Size,
  overflow: Map<Spot, Index> = Map(),
} where slots.size > 0
  claim is_table(@slots)
  claim every spot: Spot { entry_in(@slots, spot) is none or not @overflow.has(spot) }

  // So there's always an empty slot, at which a search ends.
  claim @filled_slots == filled_count(@slots) and @filled_slots < @slots.size

// The index that's stored for a spot.
pub spec fn SpotTable.entry(self, spot: Spot) -> Index? {
  opaque
  entry_in(@slots, spot) else @overflow.get(spot)
}

pub spec fn SpotTable.is_empty(self) -> Bool {
  every spot: Spot { @entry(spot) is none }
}

pub spec fn SpotTable.has_beside(self, center: Spot, direction: Direction) -> Bool {
  center.cell.neighbor(direction) is some(cell) and @entry(Spot { ..center, cell }) is not none
}

pub fn SpotTable.new() -> SpotTable {
  claim result.is_empty()

  SpotTable { slots: List.filled(initial_slots, vacant_slot), filled_slots: 0 }
}

// Returns an empty table that takes almost no room, for when it may never be needed.
pub fn SpotTable.unused() -> SpotTable {
  claim result.is_empty()

  SpotTable { slots: [vacant_slot], filled_slots: 0 }
}

pub inline fn SpotTable.get(self, spot: Spot) -> Index? {
  claim never panics
  claim terminates
  claim result == @entry(spot)

  Index.of(@slots[find_slot(@slots, spot)].index)
    else if @overflow.is_empty() { none } else { @get_overflowed(spot) }
}

// This isn't inline, so that each caller of `get` doesn't carry the Map's search.
fn SpotTable.get_overflowed(self, spot: Spot) -> Index? { @overflow.get(spot) }

// Returns the directions in which the table has the next cell's spot at the same level.
pub inline fn SpotTable.around(self, center: Spot) -> Directions {
  claim never panics
  claim terminates
  claim every direction: Direction { result.has(direction) == @has_beside(center, direction) }

  if is_on_an_edge(center.cell) or not @overflow.is_empty() { return @around_slowly(center) }

  center_hash = hash(center)
  directions = Directions.such_that(direction => @has_in_block(center, center_hash, direction))

  // Each bit is one direction's answer.
  proof has_each_bit(directions, direction => @has_beside(center, direction))
  directions
}

inline fn SpotTable.has_in_block(
  self,
  center: Spot,
  center_hash: u64,
  direction: Direction,
) -> Bool {
  proved require center_hash == hash(center) and not is_on_an_edge(center.cell)
  proved require @overflow.is_empty()
  claim never panics
  claim terminates
  claim result == @has_beside(center, direction)

  spot = Spot { cell: center.cell.neighbor(direction) else return false, level: center.level }
  proof hash_is_linear_in_a_block(center, spot, direction)
  at = slot_of(@slots, center_hash +% lattice(direction.dq, direction.dr))
  prove at == home_of(spot, @slots.size)
  home = @slots[at]

  // Whether a neighbor is there is hard to predict, so this only branches on whether its home slot
  // holds something else.
  is_filled = home.index != vacant
  is_other = (packed(home.spot.cell) != packed(spot.cell)) | (home.spot.level != spot.level)
  proof packing_loses_nothing(home.spot.cell, spot.cell)

  // Unless it does, that slot has the answer.
  proof home_tells(self, spot)
  if is_filled & is_other { @get(spot) is not none } else { is_filled }
}

fn SpotTable.around_slowly(self, center: Spot) -> Directions {
  claim never panics
  claim terminates
  claim every direction: Direction { result.has(direction) == @has_beside(center, direction) }

  directions = Directions.such_that(direction => {
    center.cell.neighbor(direction) is some(cell) and @get(Spot { ..center, cell }) is not none
  })

  // Each bit is one direction's answer.
  proof has_each_bit(directions, direction => @has_beside(center, direction))
  directions
}

// Stores an index, and returns the one that it replaced.
pub inline fn SpotTable.put(edit self, spot: Spot, index: Index) -> Index? {
  claim never panics
  claim terminates
  claim result == (old self).entry(spot) and @entry(spot) == index
  claim every other: Spot { other == spot or @entry(other) == (old self).entry(other) }

  at = find_slot(@slots, spot)
  replaced = Index.of(@slots[at].index)
  if replaced is none and @overflows(spot, at) { return @overflow.put(spot, index) }
  proof filling_keeps_the_rest(@slots, at, Slot { spot, index })
  @slots[at] = Slot { spot, index }
  if replaced is none {
    @filled_slots += 1
    if @filled_slots > room_in(@slots.size) { @slots = grown(@slots) }
  }

  replaced
}

// Returns whether a spot belongs in the Map, rather than in the empty slot where its search ended.
inline fn SpotTable.overflows(self, spot: Spot, at: Int) -> Bool {
  (not @overflow.is_empty() and @overflow.has(spot))
    or (@filled_slots >= long_run and makes_a_long_run(@slots, at))
}

// Returns whether filling an empty slot would join more than `long_run` in a row.
fn makes_a_long_run(slots: [Slot], at: Int) -> Bool {
  require 0 <= at < slots.size
  claim never panics
  claim terminates

  filled_beside(slots, at, -1) + 1 + filled_beside(slots, at, 1) > long_run
}

inline fn filled_beside(slots: [Slot], at: Int, step: i8) -> Int {
  for count in 0..long_run {
    if slots[(at + step * (count + 1)) & (slots.size - 1)].index == vacant { return count }
  }

  long_run
}

pub inline fn SpotTable.remove(edit self, spot: Spot) -> Index? {
  claim never panics
  claim terminates
  claim result == (old self).entry(spot) and @entry(spot) is none
  claim every other: Spot { other == spot or @entry(other) == (old self).entry(other) }
  claim if result is none { identical(self, old self) }

  at = find_slot(@slots, spot)
  removed = Index.of(@slots[at].index) else return @overflow.swap_remove(spot)
  close_gap(edit @slots, at)
  @filled_slots -= 1
  removed
}

fn grown(slots: [Slot]) -> List<Slot> {
  proved require is_table(slots)
  claim never panics
  claim terminates
  claim is_table(result) and result.size == 2 * slots.size
  claim filled_count(result) == filled_count(slots)
  claim every spot: Spot { entry_in(result, spot) == entry_in(slots, spot) }

  var larger = List.filled(2 * slots.size, vacant_slot)
  proof doubling_keeps_a_power(slots.size)
  for done, slot in slots {
    invariant filled_count(larger) == filled_count(slots[..done])
    invariant every spot: Spot { entry_in(larger, spot) == entry_in(slots[..done], spot) }

    if slot.index == vacant { continue }
    at = find_slot(larger, slot.spot)
    larger[at] = slot
  }

  larger
}

// Returns the slot that holds the spot, or else the empty one where it belongs.
inline fn find_slot(slots: [Slot], spot: Spot) -> Int {
  require slots.size > 0
  proved require is_table(slots) and filled_count(slots) < slots.size
  claim never panics
  claim terminates
  claim is_slot_for(slots, result, spot) and Index.of(slots[result].index) == entry_in(slots, spot)

  spec home = home_of(spot, slots.size)
  spec end = empty_slot(slots)
  var at = home_slot(slots, spot)
  while slots[at].index != vacant and slots[at].spot != spot {
    invariant 0 <= at < slots.size and is_filled_up_to(slots, home, at)
    invariant every passed in 0..slots.size {
      not is_on_the_way(home, passed, at) or slots[passed].spot != spot
    }

    decreases steps_between(at, end, slots.size)

    at = next_slot(slots, at)
  }

  at
}

// Empties a slot, and moves back each later entry that a search would otherwise stop short of.
inline fn close_gap(edit slots: [Slot], emptied: Int) {
  require 0 <= emptied < slots.size
  proved require is_table(slots) and filled_count(slots) < slots.size
  proved require slots[emptied].index != vacant
  claim never panics
  claim terminates
  claim is_table(slots) and filled_count(slots) == filled_count(old slots) - 1
  claim is_without(slots, old slots, (old slots)[emptied].spot)

  spec end = empty_slot(slots)
  var gap = emptied, at = next_slot(slots, emptied)
  proof emptying_keeps_the_rest(slots, emptied)
  while slots[at].index != vacant {
    invariant 0 <= gap < slots.size and 0 <= at < slots.size and at != gap
    invariant slots[end].index == vacant and is_filled_up_to(slots, gap, at)
    invariant filled_count(slots) == filled_count(old slots)
    invariant has_no_gaps(slots) and needs_no_gap(slots, gap, at)
    invariant has_no_spot_twice(emptied_at(slots, gap))
    invariant is_without(emptied_at(slots, gap), old slots, (old slots)[emptied].spot)
    decreases steps_between(at, end, slots.size)

    if steps_to(slots, home_slot(slots, slots[at].spot), at) >= steps_to(slots, gap, at) {
      proof moving_keeps_the_entries(slots, at, gap)
      slots[gap] = slots[at]
      gap = at
    }

    at = next_slot(slots, at)
  }

  slots[gap] = vacant_slot
}

inline fn next_slot(slots: [Slot], at: Int) -> Int {
  proved require is_power_of_two(slots.size) and 0 <= at < slots.size
  claim never panics
  claim result == if at + 1 == slots.size { 0 } else { at + 1 }

  (at + 1) & (slots.size - 1)
}

inline fn steps_to(slots: [Slot], from: Int, to: Int) -> Int {
  proved require is_power_of_two(slots.size) and 0 <= from < slots.size and 0 <= to < slots.size
  claim never panics
  claim result == steps_between(from, to, slots.size)

  proof masking_wraps(to - from, slots.size)
  (to - from) & (slots.size - 1)
}

inline fn home_slot(slots: [Slot], spot: Spot) -> Int {
  claim never panics
  claim result == home_of(spot, slots.size)

  slot_of(slots, hash(spot))
}

// The hash's best bits are its highest.
inline fn slot_of(slots: [Slot], hash: u64) -> Int { Int(hash.mul_high(u64(slots.size))) }

// Within a block of the grid, the hash is linear. That spreads a patch of tiles more evenly than
// chance would, and makes a neighbor's hash one addition. But a linear hash piles up cells that lie
// at some long strides, so each block and level starts at a scrambled place.
pub inline fn hash(spot: Spot) -> u64 {
  block = Cell { q: block_of(spot.cell.q), r: block_of(spot.cell.r) }
  scramble(packed(block) +% u64(spot.level) *% 0xd1b5_4a32_d192_ed03)
    +% lattice(spot.cell.q, spot.cell.r)
}

// The factors are 2^64 over the plastic number and its square, which are to a plane what the golden
// ratio is to a line.
inline fn lattice(q: Int, r: Int) -> u64 {
  u64.wrap(q) *% 0xc13f_a9a9_02a6_328f +% u64.wrap(r) *% 0x91e1_0da5_c79e_7b1d
}

inline fn scramble(key: u64) -> u64 {
  factor = u64(0x9e37_79b9_7f4a_7c15)
  ((key *% factor) ^ key.mul_high(factor)) *% factor
}

// (0, 0) is in the middle of a block, since most games stay near it.
const block_bits = 8
const block_width = 1 << block_bits

inline fn block_of(coordinate: i32) -> i32 {
  i32((Int(coordinate) + block_width / 2) >> block_bits)
}

// Away from every edge, a cell's neighbors are all in its block, and need no check of their range.
inline fn is_on_an_edge(cell: Cell) -> Bool {
  is_at_grid_end(cell.q)
    or is_at_block_end(cell.q)
    or is_at_grid_end(cell.r)
    or is_at_block_end(cell.r)
}

inline fn is_at_grid_end(coordinate: i32) -> Bool {
  not (i32.min_value() < coordinate < i32.max_value())
}

inline fn is_at_block_end(coordinate: i32) -> Bool {
  ((Int(coordinate) + block_width / 2 + 1) & (block_width - 1)) <= 1
}

inline fn packed(cell: Cell) -> u64 { (u64(u32.wrap(cell.r)) << 32) | u64(u32.wrap(cell.q)) }
