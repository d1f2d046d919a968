// A hash table that finds positions' numbers by their fingerprints. It keeps only part of each
// hash, so a lookup has its caller confirm each candidate, and its owner refills it when it grows.

part proofs/fingerprints

import masks
import ./field { Residue }
import ./polynomial { Player }
import ./probing { is_on_the_way, steps_between }

// A fingerprint that's cut down for the table.
pub type Hash = u32
pub type Number = u32

pub inline fn hash_of(sum: Residue, turn: Player) -> Hash { u32.wrap(sum) +% turn *% 0x9e37_79b9 }

// The factor is odd, so the same tiles have a different hash for each player who could be next.
pub proof fn turn_always_changes_the_hash(sum: Residue, a: Player, b: Player) {
  require a != b
  claim hash_of(sum, a) != hash_of(sum, b)
}

// A slot has a number plus one in its low bits, and in the rest a *tag*, which is the hash's lowest
// bits. It's 0 if it's empty. A group is as large as a cache line, and is searched all at once. It
// fills from its first slot, and what doesn't fit goes on to the next group.
type Group = [u32; group_size]

const group_size = 16
const numbers_per_group = 13

type BitCount = Int where 0 <= it <= 32

pub spec data Listing { hash: Hash, number: Number }

pub type FingerprintTable {
  groups: List<Group>,
  number_bits: BitCount,

  // What it holds, in the order in which that was added, and which of those each group has.
  pub readonly listed: ProofOnly<List<Listing>>,
  members: ProofOnly<List<List<Int>>>,
}
  claim @groups.size > 0
  claim @is_laid_out()

pub spec fn FingerprintTable.room(self) -> Int {
  claim result > 0

  @groups.size * numbers_per_group
}

pub spec fn FingerprintTable.has(self, number: Int) -> Bool {
  any listing in @listed { listing.number == number }
}

pub spec fn FingerprintTable.can_add(self, number: Number) -> Bool {
  number < min(@room(), u32.max_value()) and not @has(number)
}

pub spec fn renumbered(listed: [Listing], number: Number, new_number: Number) -> [Listing] {
  listed.map(listing => if listing.number == number {
    Listing { ..listing, number: new_number }
  } else {
    listing
  })
}

pub fn FingerprintTable.new() -> FingerprintTable {
  claim never panics
  claim result.listed == []

  FingerprintTable.with_groups(4)
}

fn FingerprintTable.with_groups(count: Size) -> FingerprintTable {
  require count > 0
  claim never panics
  claim result.listed == [] and result.groups.size == count

  FingerprintTable {
    groups: List.filled(count, [u32(0); group_size]),
    number_bits: min(u64(count * numbers_per_group).bit_width(), 32),
    listed: proof_only([]),
    members: proof_only(range_list(0, count).map(_ => no_members())),
  }
}

// The table has room for every number below some limit, once each.
pub inline fn FingerprintTable.has_room_for(self, number: Number) -> Bool {
  claim result == (number < @room())

  number < @groups.size * numbers_per_group
}

// Empties the table, and doubles its room.
pub fn FingerprintTable.clear_and_grow(edit self) {
  claim never panics
  claim @listed == [] and @room() == 2 * old @room()

  count = 2 * @groups.size

  // The old list goes first, so that it never takes memory beside the new one.
  @groups = []
  self = FingerprintTable.with_groups(count)
}

// A search for the numbers that were added with one hash. `matches` has a bit for each slot of its
// group that's yet to be tried, all of which are at `from` or later.
pub type Search { pub readonly hash: Hash, at: Size, matches: u16, from: ProofOnly<Int> }

pub spec fn FingerprintTable.is_searched_by(self, search: Search) -> Bool {
  opaque
  search.at < @groups.size
    and @is_filled_up_to(home_of(search.hash, @groups.size), search.at)
    and 0 <= search.from <= group_size
    and every place in 0..group_size {
      has_bit(search.matches, place)
        == (place >= search.from and @has_tag(search.at, place, search.hash))
    }
}

// The search has yet to return this listing's number, and will.
pub spec fn FingerprintTable.is_pending(self, search: Search, listing: Listing) -> Bool {
  opaque
  listing.hash == search.hash and @is_ahead(listing, search.at, search.from)
}

pub spec fn FingerprintTable.slots_left(self, search: Search) -> Int {
  opaque
  steps_between(search.at, @open_group(), @groups.size) * (group_size + 1)
    + group_size
    - search.from
}

pub inline fn FingerprintTable.search(self, hash: Hash) -> Search {
  claim never panics
  claim result.hash == hash and @is_searched_by(result) and @slots_left(result) >= 0
  claim every listing in @listed { listing.hash != hash or @is_pending(result, listing) }

  at = @home(hash)
  prove every listing in @listed { listing.hash != hash or @is_ahead(listing, at, 0) } by {
    has_a_place(self, listing)
  }

  Search { hash, at, matches: @tags_like(at, hash), from: proof_only(0) }
}

// Returns the next number that may have been added with the hash, or none if no more were.
pub inline fn FingerprintTable.next(self, edit search: Search) -> Number? {
  proved require @is_searched_by(search)
  claim never panics
  claim terminates
  claim search.hash == old search.hash
  claim if result is some(number) {
    @has(number) and @is_searched_by(search) and 0 <= @slots_left(search) < @slots_left(old search)
  }

  claim every listing in @listed {
    if @is_pending(old search, listing) {
      result is some(number) and (number == listing.number or @is_pending(search, listing))
    }
  }

  while search.matches == 0 {
    invariant search.hash == old search.hash and @is_searched_by(search)
    invariant every listing in @listed {
      not @is_pending(old search, listing) or @is_pending(search, listing)
    }

    decreases @slots_left(search)

    proof passes_no_listing(self, search.hash, search.at, search.from, group_size)

    // So any listing that's still ahead is in a later group, and then this one is full.
    proof leaves_the_group(self, search.hash, search.at)
    if not @is_filled(search.at) { return none }
    at = @after(search.at)
    search = Search {
      hash: search.hash,
      at,
      matches: @tags_like(at, search.hash),
      from: proof_only(0),
    }
  }

  place = search.matches.trailing_zeros()
  proof passes_no_listing(self, search.hash, search.at, search.from, place)
  proof reads_the_slot(self, search.at, place)
  search.matches &= search.matches - 1
  search.from = proof_only(place + 1)

  // A tag of 0 also matches the empty slots, which come last.
  Number.of(@number_in(search.at, place))
}

pub inline fn FingerprintTable.add(edit self, hash: Hash, number: Number) {
  proved require @can_add(number)
  claim never panics
  claim terminates
  claim @listed == old @listed + [Listing { hash, number }] and @room() == old @room()

  (at, place) = @first_place_of(hash, 0)
  spec before = self
  @groups[at][place] = @slot(hash, number)
  @members = proof_only(@members.with_item_at(at, @members[at] + [@listed.size]))
  @listed = proof_only(@listed + [Listing { hash, number }])
  proof adding_keeps_the_layout(before, @groups, at, place, hash, number)
}

pub inline fn FingerprintTable.replace(edit self, hash: Hash, number: Number, new_number: Number) {
  proved require @listed.has(Listing { hash, number }) and @can_add(new_number)
  claim never panics
  claim terminates
  claim @listed == renumbered(old @listed, number, new_number) and @room() == old @room()

  proof has_a_place(self, Listing { hash, number })
  (at, place) = @first_place_of(hash, @slot(hash, number))
  spec before = self
  @groups[at][place] = @slot(hash, new_number)
  @listed = proof_only(renumbered(@listed, number, new_number))
  proof replacing_keeps_the_layout(before, @groups, at, place, hash, number, new_number)
}

// Reverses the last `add`. Nothing else can be removed, since a later number may have passed it.
pub inline fn FingerprintTable.remove_newest(edit self, hash: Hash, number: Number) {
  proved require @listed.last() == Listing { hash, number }
  claim never panics
  claim terminates
  claim old @listed == @listed + [Listing { hash, number }] and @room() == old @room()

  proof has_a_place(self, Listing { hash, number })
  (at, place) = @first_place_of(hash, @slot(hash, number))
  spec before = self
  @groups[at][place] = 0
  proof removing_keeps_the_layout(before, @groups, at, place, hash, number)
  @members = proof_only(@members.with_item_at(at, @members[at][..place]))
  @listed = proof_only(@listed[..@listed.size - 1])
}

// Says that the hash will be needed soon.
pub inline fn FingerprintTable.prefetch(self, hash: Hash) { @groups.prefetch(@home(hash)) }

// Returns what `next` would probably try first, with no branch. If there's nothing, that's most
// often -1.
pub inline fn FingerprintTable.guess(self, hash: Hash) -> Int {
  at = @home(hash)
  @number_in(at, (@tags_like(at, hash) | (1 << (group_size - 1))).trailing_zeros())
}

// Returns the group and the place of the first slot that holds this, from the hash's own group on.
inline fn FingerprintTable.first_place_of(self, hash: Hash, slot: u32) -> (Size, Int) {
  proved require slot == 0 or @leads_to(hash, slot)
  claim never panics
  claim terminates
  claim @is_first_place(hash, slot, result.0, result.1)

  spec end = @open_group()
  var at = @home(hash)
  loop {
    invariant slot == 0 or @leads_on_to(hash, slot, at)
    decreases steps_between(at, end, @groups.size)

    group = @groups[at][..]
    matches = masks.bitmask_x16(k => group[k] == slot)
    if matches != 0 { return (at, matches.trailing_zeros()) }
    if not @is_filled(at) { panic("the number is in the table") }
    at = @after(at)
  }
}

inline fn FingerprintTable.slot(self, hash: Hash, number: Number) -> u32 {
  proved require number < min(@room(), u32.max_value())
  claim never panics
  claim result == slot_for(Listing { hash, number }, @number_bits)

  @tag_of(hash) | (number + 1)
}

inline fn FingerprintTable.number_in(self, at: Size, place: Int) -> Int {
  Int(@groups[at][place] & @number_mask()) - 1
}

// Returns a bit for each of a group's slots that has the hash's tag.
inline fn FingerprintTable.tags_like(self, at: Size, hash: Hash) -> u16 {
  proved require at < @groups.size
  claim never panics
  claim every place in 0..group_size { has_bit(result, place) == @has_tag(at, place, hash) }

  (group, tag, tag_mask) = (@groups[at][..], @tag_of(hash), ~@number_mask())
  masks.bitmask_x16(k => (group[k] & tag_mask) == tag)
}

inline fn FingerprintTable.number_mask(self) -> u32 { u32((1 << @number_bits) - 1) }

inline fn FingerprintTable.tag_of(self, hash: Hash) -> u32 { u32.wrap(u64(hash) << @number_bits) }

// The group comes from the hash's highest bits.
inline fn FingerprintTable.home(self, hash: Hash) -> Size {
  claim never panics
  claim result == home_of(hash, @groups.size)

  Size((u64(hash) << 32).mul_high(u64(@groups.size)))
}

inline fn FingerprintTable.after(self, at: Size) -> Size {
  if at + 1 == @groups.size { 0 } else { at + 1 }
}

inline fn FingerprintTable.is_filled(self, at: Size) -> Bool { @groups[at][group_size - 1] != 0 }
