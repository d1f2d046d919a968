part of spots

spec fn entry_in(slots: [Slot], spot: Spot) -> Index? {
  at = slots.find_where(slot => slot.holds(spot)) else return none
  Index.of(slots[at].index)
}

spec fn Slot.holds(self, spot: Spot) -> Bool { @index != vacant and @spot == spot }

spec fn filled_count(slots: [Slot]) -> Int { slots.count(slot => slot.index != vacant) }

spec fn is_table(slots: [Slot]) -> Bool {
  is_power_of_two(slots.size) and has_no_spot_twice(slots) and has_no_gaps(slots)
}

spec fn is_power_of_two(n: Int) -> Bool {
  opaque
  0 < n <= 1 << 56 and (n & (n - 1)) == 0
}

spec fn has_no_spot_twice(slots: [Slot]) -> Bool {
  every a in 0..slots.size {
    every b in 0..slots.size {
      a == b or slots[a].index == vacant or not slots[b].holds(slots[a].spot)
    }
  }
}

// No slot is empty on the way from an entry's home to where it is.
spec fn has_no_gaps(slots: [Slot]) -> Bool {
  every at in 0..slots.size {
    slots[at].index == vacant or is_filled_up_to(slots, home_of(slots[at].spot, slots.size), at)
  }
}

spec fn is_filled_up_to(slots: [Slot], from: Int, to: Int) -> Bool {
  every at in 0..slots.size { not is_on_the_way(from, at, to) or slots[at].index != vacant }
}

spec fn home_of(spot: Spot, slot_count: Int) -> Int {
  opaque

  claim slot_count <= 0 or 0 <= result < slot_count by {
    // This holds of any hash, so the prover needn't work through this one's products.
    scales_into_range(hash(spot), slot_count)
  }

  hash(spot) * slot_count / (1 << 64)
}

proof fn scales_into_range(hash: u64, count: Int) {
  claim count <= 0 or 0 <= hash * count / (1 << 64) < count
}

spec fn is_slot_for(slots: [Slot], at: Int, spot: Spot) -> Bool {
  0 <= at < slots.size
    and is_filled_up_to(slots, home_of(spot, slots.size), at)
    and (slots[at].holds(spot) or (slots[at].index == vacant and entry_in(slots, spot) is none))
}

spec fn empty_slot(slots: [Slot]) -> Int {
  opaque

  require filled_count(slots) < slots.size
  claim 0 <= result < slots.size and slots[result].index == vacant

  slots.find_where(slot => slot.index == vacant) else 0
}

spec fn is_without(slots: [Slot], before: [Slot], removed: Spot) -> Bool {
  every spot: Spot {
    entry_in(slots, spot) == if spot == removed { none } else { entry_in(before, spot) }
  }
}

spec fn emptied_at(slots: [Slot], at: Int) -> [Slot] { slots.with_item_at(at, vacant_slot) }

// The search for an entry between the gap and `end` doesn't pass over the gap.
spec fn needs_no_gap(slots: [Slot], gap: Int, end: Int) -> Bool {
  every at in 0..slots.size {
    if at != gap and is_on_the_way(gap, at, end) {
      not is_on_the_way(home_of(slots[at].spot, slots.size), gap, at)
    }
  }
}

proof fn masking_wraps(n: Int, count: Int) {
  require is_power_of_two(count), -count <= n <= count
  claim (n & (count - 1)) == if n < 0 { n + count } else if n == count { 0 } else { n } by bits
}

proof fn doubling_keeps_a_power(n: Int) {
  require is_power_of_two(n), n <= 1 << 55
  claim is_power_of_two(2 * n)
}

proof fn packing_loses_nothing(a: Cell, b: Cell) { claim (packed(a) == packed(b)) == (a == b) }

proof fn hash_is_linear_in_a_block(center: Spot, spot: Spot, direction: Direction) {
  require not is_on_an_edge(center.cell), spot.level == center.level
  require spot.cell.q == center.cell.q + direction.dq, spot.cell.r == center.cell.r + direction.dr
  claim hash(spot) == hash(center) +% lattice(direction.dq, direction.dr)

  prove block_of(spot.cell.q) == block_of(center.cell.q)
  prove block_of(spot.cell.r) == block_of(center.cell.r)
  prove lattice(spot.cell.q, spot.cell.r)
    == lattice(center.cell.q, center.cell.r) +% lattice(direction.dq, direction.dr)
}

// A spot's home slot says whether the table has it, unless that holds another spot.
proof fn home_tells(table: SpotTable, spot: Spot) {
  spec home = table.slots[home_of(spot, table.slots.size)]

  require table.overflow.is_empty()

  claim if home.index == vacant { table.entry(spot) is none }
  claim if home.holds(spot) { table.entry(spot) is not none }
}

proof fn filling_keeps_the_rest(slots: [Slot], at: Int, slot: Slot) {
  require is_table(slots), is_slot_for(slots, at, slot.spot), slot.index != vacant

  spec after = slots.with_item_at(at, slot)
  claim is_table(after)
  claim entry_in(after, slot.spot) == Index.of(slot.index)
  claim every spot: Spot {
    spot == slot.spot or entry_in(after, spot) == entry_in(slots, spot)
  }
}

proof fn emptying_keeps_the_rest(slots: [Slot], at: Int) {
  require has_no_spot_twice(slots), 0 <= at < slots.size, slots[at].index != vacant
  claim is_without(emptied_at(slots, at), slots, slots[at].spot)
}

proof fn moving_keeps_the_entries(slots: [Slot], from: Int, gap: Int) {
  require 0 <= from < slots.size, 0 <= gap < slots.size, from != gap
  require has_no_spot_twice(emptied_at(slots, gap))

  spec after = emptied_at(slots.with_item_at(gap, slots[from]), from)
  claim has_no_spot_twice(after)
  claim every spot: Spot {
    entry_in(after, spot) == entry_in(emptied_at(slots, gap), spot)
  }
}
