part of spots

proof fn masking_wraps(n: Int, count: Int) {
  require is_power_of_two(count), -count <= n <= count
  claim (n & (count - 1)) == if n < 0 { n + count } else if n == count { 0 } else { n } by bits
}

proof fn doubling_keeps_a_power(n: Int) {
  require is_power_of_two(n), n <= 1 << 55
  claim is_power_of_two(2 * n)
}

proof fn packing_loses_nothing(a: Cell, b: Cell) { claim (packed(a) == packed(b)) == (a == b) }

proof fn hash_is_linear_in_a_block(center: Spot, spot: Spot, direction: Direction) {
  require not is_on_block_edge(center.cell), spot.level == center.level
  require spot.cell.q == center.cell.q + direction.dq, spot.cell.r == center.cell.r + direction.dr
  claim hash(spot) == hash(center) +% lattice(direction.dq, direction.dr)

  prove block_of(spot.cell.q) == block_of(center.cell.q)
  prove block_of(spot.cell.r) == block_of(center.cell.r)
  prove lattice(spot.cell.q, spot.cell.r)
    == lattice(center.cell.q, center.cell.r) +% lattice(direction.dq, direction.dr)
}

proof fn filling_keeps_the_rest(slots: [Slot], at: Int, slot: Slot) {
  require is_table(slots), is_slot_for(slots, at, slot.spot), slot.index != vacant

  spec after = slots.with_item_at(at, slot)
  claim is_table(after)
  claim entry_in(after, slot.spot) == Index.of(slot.index)
  claim every spot: Spot {
    spot == slot.spot or entry_in(after, spot) == entry_in(slots, spot)
  }
}

proof fn emptying_keeps_the_rest(slots: [Slot], at: Int) {
  require has_no_spot_twice(slots), 0 <= at < slots.size, slots[at].index != vacant
  claim is_without(emptied_at(slots, at), slots, slots[at].spot)
}

proof fn moving_keeps_the_entries(slots: [Slot], from: Int, gap: Int) {
  require 0 <= from < slots.size, 0 <= gap < slots.size, from != gap
  require has_no_spot_twice(emptied_at(slots, gap))

  spec after = emptied_at(slots.with_item_at(gap, slots[from]), from)
  claim has_no_spot_twice(after)
  claim every spot: Spot {
    entry_in(after, spot) == entry_in(emptied_at(slots, gap), spot)
  }
}
