part of fingerprints

spec fn FingerprintTable.is_laid_out(self) -> Bool {
  is_layout(@groups, @number_bits, @listed, @members)
}

spec fn no_members() -> [Int] { [] }

spec fn is_layout(groups: [Group], bits: BitCount, listed: [Listing], members: [[Int]]) -> Bool {
  opaque
  members.size == groups.size
    and (bits == 32 or groups.size * numbers_per_group < 1 << bits)
    and members.sum(group => group.size) == listed.size
    and (every listing in listed {
      listing.number < min(groups.size * numbers_per_group, u32.max_value())
    })
    and listed.all_distinct(listing => listing.number)
    and (every at in 0..groups.size { is_group(groups[at], bits, listed, members[at]) })
    and every n, listing in listed { is_reached(members, n, home_of(listing.hash, groups.size)) }
}

// A group has its members in their order, and then empty slots.
spec fn is_group(group: Group, bits: BitCount, listed: [Listing], members: [Int]) -> Bool {
  members.size <= group_size
    and (every place, n in members {
      0 <= n < listed.size and group[place] == slot_for(listed[n], bits)
    })
    and (every place in members.size..group_size { group[place] == 0 })
    and every later in 0..members.size {
      every place in 0..later { members[place] < members[later] }
    }
}

// Listing n is in just one group, and older ones have filled every group on the way to that.
spec fn is_reached(members: [[Int]], n: Int, home: Int) -> Bool {
  at = group_of(members, n)
  0 <= at < members.size
    and members[at].has(n)
    and (every other in 0..members.size { other == at or not members[other].has(n) })
    and every passed in 0..members.size {
      not is_on_the_way(home, passed, at)
        or (members[passed].size == group_size and members[passed][group_size - 1] < n)
    }
}

spec fn group_of(members: [[Int]], n: Int) -> Int {
  members.find_where(group => group.has(n)) else -1
}

spec fn slot_for(listing: Listing, bits: BitCount) -> u32 {
  opaque
  u32.wrap(u64(listing.hash) << bits) | u32.wrap(listing.number + 1)
}

spec fn home_of(hash: Hash, group_count: Int) -> Int {
  opaque

  claim group_count <= 0 or 0 <= result < group_count

  hash * group_count / (1 << 32)
}

spec fn FingerprintTable.has_tag(self, at: Int, place: Int, hash: Hash) -> Bool {
  opaque
  0 <= at < @groups.size
    and 0 <= place < group_size
    and (@groups[at][place] & ~@number_mask()) == @tag_of(hash)
}

spec fn FingerprintTable.is_filled_up_to(self, from: Int, to: Int) -> Bool {
  every at in 0..@groups.size {
    not is_on_the_way(from, at, to) or @groups[at][group_size - 1] != 0
  }
}

// A search that has come to this group and place has yet to reach the listing's slot.
spec fn FingerprintTable.is_ahead(self, listing: Listing, at: Int, from: Int) -> Bool {
  slot = slot_for(listing, @number_bits)
  any group in 0..@groups.size {
    any place in 0..group_size {
      @groups[group][place] == slot
        and @is_filled_up_to(home_of(listing.hash, @groups.size), group)
        and if group == at {
          place >= from
        } else {
          is_on_the_way(home_of(listing.hash, @groups.size), at, group)
        }
    }
  }
}

spec fn FingerprintTable.leads_to(self, hash: Hash, slot: u32) -> Bool {
  @leads_on_to(hash, slot, home_of(hash, @groups.size))
}

spec fn FingerprintTable.leads_on_to(self, hash: Hash, slot: u32, at: Int) -> Bool {
  home = home_of(hash, @groups.size)
  any group in 0..@groups.size {
    (any place in 0..group_size { @groups[group][place] == slot })
      and @is_filled_up_to(home, group)
      and (group == at or is_on_the_way(home, at, group))
  }
}

spec fn FingerprintTable.is_first_place(self, hash: Hash, slot: u32, at: Int, place: Int) -> Bool {
  0 <= at < @groups.size
    and 0 <= place < group_size
    and @groups[at][place] == slot
    and (every earlier in 0..place { @groups[at][earlier] != slot })
    and @is_filled_up_to(home_of(hash, @groups.size), at)
}

// There are fewer numbers than slots, so some group has room, and a search ends there at the
// latest.
spec fn FingerprintTable.open_group(self) -> Int {
  opaque

  claim 0 <= result < @groups.size and @groups[result][group_size - 1] == 0 by {
    has_an_open_group(self)
  }

  @groups.find_where(group => group[group_size - 1] == 0) else 0
}

proof fn has_an_open_group(table: FingerprintTable) {
  claim any group in table.groups { group[group_size - 1] == 0 }

  pigeonhole_in_range(table.listed, listing => Int(listing.number), 0, table.room())
}

proof fn slot_has_both(listing: Listing, bits: BitCount) {
  require listing.number + 1 < 1 << bits

  spec mask = u32((1 << bits) - 1)
  claim (slot_for(listing, bits) & mask) == listing.number + 1 and slot_for(listing, bits) != 0
  claim (slot_for(listing, bits) & ~mask) == u32.wrap(u64(listing.hash) << bits)
}

proof fn slots_have_both(table: FingerprintTable) {
  claim every listing in table.listed {
    slot = slot_for(listing, table.number_bits)
    slot != 0
      and (slot & table.number_mask()) == listing.number + 1
      and (slot & ~table.number_mask()) == table.tag_of(listing.hash)
  } by {
    slot_has_both(listing, table.number_bits)
  }
}

proof fn reads_the_slot(table: FingerprintTable, at: Size, place: Int) {
  require at < table.groups.size, 0 <= place < group_size

  spec number = table.number_in(at, place)
  claim if number >= 0 {
    table.has(number)
  } else {
    every later in place..group_size { table.groups[at][later] == 0 }
  }

  claim every listing in table.listed {
    slot_for(listing, table.number_bits) != 0
      and (slot_for(listing, table.number_bits) != table.groups[at][place]
        or listing.number == number)
  }

  slots_have_both(table)
}

proof fn has_a_place(table: FingerprintTable, listing: Listing) {
  require table.listed.has(listing)
  claim listing.number < min(table.room(), u32.max_value())
  claim table.leads_to(listing.hash, slot_for(listing, table.number_bits))
  claim table.is_ahead(listing, home_of(listing.hash, table.groups.size), 0)

  slots_have_both(table)
  if table.listed.find(listing) is some(n) {
    at = group_of(table.members, n)
    prove is_reached(table.members, n, home_of(listing.hash, table.groups.size))
    prove table.is_filled_up_to(home_of(listing.hash, table.groups.size), at)
    prove any place in 0..group_size {
      table.groups[at][place] == slot_for(listing, table.number_bits)
    }
  }
}

proof fn passes_no_listing(table: FingerprintTable, hash: Hash, at: Int, from: Int, to: Int) {
  require every place in from..to { not table.has_tag(at, place, hash) }
  claim every listing in table.listed {
    if listing.hash == hash and table.is_ahead(listing, at, from) {
      table.is_ahead(listing, at, to)
    }
  }

  slots_have_both(table)
}

proof fn leaves_the_group(table: FingerprintTable, hash: Hash, at: Size) {
  require at < table.groups.size
  claim every listing in table.listed {
    if listing.hash == hash and table.is_ahead(listing, at, group_size) {
      table.is_filled(at) and table.is_ahead(listing, table.after(at), 0)
    }
  }
}

spec fn has_one_write(after: [Group], before: [Group], at: Int, place: Int, slot: u32) -> Bool {
  after.size == before.size and every group in 0..after.size {
    every k in 0..group_size {
      after[group][k] == if group == at and k == place { slot } else { before[group][k] }
    }
  }
}

proof fn adding_keeps_the_layout(
  table: FingerprintTable,
  groups: [Group],
  at: Int,
  place: Int,
  hash: Hash,
  number: Number,
) {
  spec listing = Listing { hash, number }

  require table.can_add(number), table.is_first_place(hash, 0, at, place)
  require has_one_write(groups, table.groups, at, place, slot_for(listing, table.number_bits))

  spec members = table.members.with_item_at(at, table.members[at] + [table.listed.size])
  claim is_layout(groups, table.number_bits, table.listed + [listing], members)

  slots_have_both(table)
  prove place == table.members[at].size

  // So the next step's indexes are in range.
  prove members.size == groups.size
  prove every group in 0..groups.size {
    is_group(groups[group], table.number_bits, table.listed + [listing], members[group])
  }

  prove every n in 0..table.listed.size { group_of(members, n) == group_of(table.members, n) }
  prove every n, other in table.listed { is_reached(members, n, home_of(other.hash, groups.size)) }
  prove group_of(members, table.listed.size) == at
  prove is_reached(members, table.listed.size, home_of(hash, groups.size))
}

proof fn finds_its_member(table: FingerprintTable, at: Int, place: Int, n: Int) {
  require 0 <= n < table.listed.size, 0 <= at < table.groups.size, 0 <= place < group_size
  require table.groups[at][place] == slot_for(table.listed[n], table.number_bits)
  claim table.members.get(at)?.get(place) == n and group_of(table.members, n) == at

  slots_have_both(table)
}

proof fn replacing_keeps_the_layout(
  table: FingerprintTable,
  groups: [Group],
  at: Int,
  place: Int,
  hash: Hash,
  number: Number,
  new_number: Number,
) {
  spec listing = Listing { hash, number }
  spec listed = renumbered(table.listed, number, new_number)

  require table.listed.has(listing), table.can_add(new_number)
  require table.is_first_place(hash, slot_for(listing, table.number_bits), at, place)
  require has_one_write(
    groups,
    table.groups,
    at,
    place,
    slot_for(Listing { hash, number: new_number }, table.number_bits),
  )

  claim is_layout(groups, table.number_bits, listed, table.members)

  if table.listed.find(listing) is some(n) {
    finds_its_member(table, at, place, n)
    prove listed == table.listed.with_item_at(n, Listing { hash, number: new_number })
    prove every group in 0..groups.size {
      is_group(groups[group], table.number_bits, listed, table.members[group])
    }
  }
}

proof fn removing_keeps_the_layout(
  table: FingerprintTable,
  groups: [Group],
  at: Int,
  place: Int,
  hash: Hash,
  number: Number,
) {
  spec newest = table.listed.size - 1

  require table.listed.last() == Listing { hash, number }
  require table.is_first_place(
    hash,
    slot_for(Listing { hash, number }, table.number_bits),
    at,
    place,
  )
  require has_one_write(groups, table.groups, at, place, 0)

  claim at < table.members.size and place < table.members[at].size
  spec members = table.members.with_item_at(at, table.members[at][..place])
  claim is_layout(groups, table.number_bits, table.listed[..newest], members)

  finds_its_member(table, at, place, newest)
  prove place + 1 == table.members[at].size
  prove every group in 0..groups.size {
    is_group(groups[group], table.number_bits, table.listed[..newest], members[group])
  }

  prove every n in 0..newest { group_of(members, n) == group_of(table.members, n) }
}
