// Counts how often each position has stood in a game. A position is known by the number of moves
// after which it last stood.

part proofs/counts

import ./field { Residue }
import ./fingerprints { FingerprintTable, Hash, Listing, Number, Search, hash_of, renumbered }
import ./polynomial { Player }

// One occurrence of a position: its polynomial's sum, and how often it had stood, including then.
pub data Visit { sum: Residue, turn: Player, count: u32 }

// The table has only the latest visit to each position, so that one which repeats often doesn't
// slow the search for another. For each repetition in turn, `replaced` has the visit that was
// latest before.
pub type Counts {
  pub readonly visits: List<Visit>,
  latest: FingerprintTable,
  replaced: List<Number>,

  // This changes whenever the table grows.
  scatter: Scatter,

  // The visit that each repeats, if it repeats one, and what the table held before each was added,
  // without the factor.
  pub readonly links: ProofOnly<List<Number>>,
  tables: ProofOnly<List<List<Listing>>>,
}
  claim @links.size == @visits.size <= min(@latest.room(), u32.max_value())
  claim is_replayed(@visits, @links, @tables)
  claim @latest.listed == all_scattered(@tables[@visits.size], @scatter.factor)
  claim is_replaced(@visits, @links, @replaced)

// None of the first `count` visits repeats this one.
pub spec fn is_latest(visits: [Visit], links: [Number], count: Int, number: Int) -> Bool {
  0 <= number < count <= min(visits.size, links.size)
    and every later in number + 1..count { visits[later].count <= 1 or links[later] != number }
}

pub spec fn Counts.is_candidate(self, number: Int, sum: Residue, turn: Player) -> Bool {
  is_latest(@visits, @links, @visits.size, number)
    and @visits[number].sum == sum
    and @visits[number].turn == turn
}

pub fn Counts.new() -> Counts {
  claim never panics
  claim result.visits == []

  Counts {
    visits: [],
    latest: FingerprintTable.new(),
    replaced: [],
    scatter: Scatter { factor: 1 },
    links: proof_only([]),
    tables: proof_only([no_listings()]),
  }
}

pub spec fn Counts.is_searched_by(self, search: Search, sum: Residue, turn: Player) -> Bool {
  search.hash == hash_of(sum, turn) *% @scatter.factor and @latest.is_searched_by(search)
}

pub spec fn Counts.is_pending(self, search: Search, number: Int) -> Bool {
  @latest.is_pending(search, Listing { hash: search.hash, number: u32.wrap(number) })
}

pub spec fn Counts.slots_left(self, search: Search) -> Int { @latest.slots_left(search) }

// Starts to look for the latest visit to each position that has this sum and turn.
pub inline fn Counts.search(self, sum: Residue, turn: Player) -> Search {
  claim never panics
  claim @is_searched_by(result, sum, turn) and @slots_left(result) >= 0
  claim every number in 0..@visits.size {
    not @is_candidate(number, sum, turn) or @is_pending(result, number)
  }

  proof lists_the_latest(@visits, @links, @tables, @visits.size)
  @latest.search(@scatter.key(sum, turn))
}

// Returns the next of those visits, whose tiles have yet to be compared.
pub inline fn Counts.next(self, edit search: Search, sum: Residue, turn: Player) -> Number? {
  proved require @is_searched_by(search, sum, turn) and @slots_left(search) >= 0
  claim never panics
  claim terminates
  claim if result is some(number) {
    @is_candidate(number, sum, turn)
      and @is_searched_by(search, sum, turn)
      and 0 <= @slots_left(search) < @slots_left(old search)
  }

  claim every other in 0..@visits.size {
    if @is_candidate(other, sum, turn) and @is_pending(old search, other) {
      result is some(number) and (number == other or @is_pending(search, other))
    }
  }

  proof lists_the_latest(@visits, @links, @tables, @visits.size)
  loop {
    invariant @is_searched_by(search, sum, turn)
      and 0 <= @slots_left(search) <= @slots_left(old search)
    invariant every other in 0..@visits.size {
      if @is_candidate(other, sum, turn) and @is_pending(old search, other) {
        @is_pending(search, other)
      }
    }

    decreases @slots_left(search)

    number = try @latest.next(edit search)
    if @visits[number].sum == sum and @visits[number].turn == turn { return number }
  }
}

// Returns the visit that the newest one repeats, if it repeats one.
pub inline fn Counts.repeated_by_newest(self) -> Number? {
  proved require @visits.size > 0
  claim never panics
  claim result == if @visits[@visits.size - 1].count > 1 { @links.last() } else { none }

  if @visits[@visits.size - 1].count > 1 { @replaced[@replaced.size - 1] } else { none }
}

// Adds the game's next visit. If it's a repetition, `previous` is the visit that it repeats.
pub inline fn Counts.push(edit self, visit: Visit, previous: Number) {
  proved require @visits.size < u32.max_value()
  proved require visit.count <= 1 or @is_candidate(previous, visit.sum, visit.turn)
  claim never panics
  claim terminates
  claim @visits == old @visits + [visit] and @links == old @links + [previous]

  number = Number(@visits.size)
  if not @latest.has_room_for(number) { @grow() }
  proof lists_the_latest(@visits, @links, @tables, @visits.size)
  proof pushing_keeps_the_replay(@visits, @links, @tables, visit, previous)
  if visit.count > 1 {
    @latest.replace(@scatter.key_of(visit), previous, number)
    @replaced.push(previous)
  } else {
    @latest.add(@scatter.key_of(visit), number)
  }

  @tables = proof_only(@tables + [with_visit(@tables[number], visit, previous, number)])
  @links = proof_only(@links + [previous])
  @visits.push(visit)
}

// Reverses the last `push`.
pub inline fn Counts.pop(edit self) {
  proved require @visits.size > 0
  claim never panics
  claim terminates
  claim @visits == (old @visits)[..old @visits.size - 1] and @links == (old @links)[..@visits.size]

  proof lists_the_latest(@visits, @links, @tables, @visits.size - 1)
  proof popping_keeps_the_replay(@visits, @links, @tables)
  visit = @visits.pop() else panic("there's a position to forget")
  number = Number(@visits.size)

  // A long game that's being undone has a table that's too large for the cache.
  if number > 10_000 { @latest.prefetch(@scatter.key_of(@visits[number - 8])) }
  if visit.count > 1 {
    previous = @replaced.pop() else panic("a repetition replaced a visit")
    @latest.replace(@scatter.key_of(visit), number, previous)
  } else {
    @latest.remove_newest(@scatter.key_of(visit), number)
  }

  (@links, @tables) = (proof_only(@links[..number]), proof_only(@tables[..number + 1]))
}

// The visits are added in their order, since `pop` can only remove the table's newest.
fn Counts.grow(edit self) {
  claim never panics
  claim terminates
  claim identical(self, Counts { ..old self, latest: @latest, scatter: @scatter })
    and @latest.room() > old @latest.room()

  @scatter = Scatter.for_all(@visits)
  @latest.clear_and_grow()
  var repetitions = 0
  for number, visit in @visits {
    invariant @latest.listed == all_scattered(@tables[number], @scatter.factor)
      and @latest.room() == 2 * old @latest.room()
    invariant repetitions == repetitions_before(@visits, number)

    // Without this step, an importer's release takes a long search.
    proof refilling_follows(@visits, @links, @tables, @scatter.factor, Number(number))

    // Or without this one.
    prove visit.count <= 1 or @replaced.get(repetitions) == @links[number]
    if @visits.get(number + 16) is some(later) { @latest.prefetch(@scatter.key_of(later)) }
    if visit.count > 1 {
      @latest.replace(@scatter.key_of(visit), @replaced[repetitions], Number(number))
      repetitions += 1
    } else {
      @latest.add(@scatter.key_of(visit), Number(number))
    }
  }
}

// Gives each position its key in the table, which is its hash times an odd factor.
type Scatter { factor: u32 }

inline fn Scatter.key(self, sum: Residue, turn: Player) -> Hash { hash_of(sum, turn) *% @factor }

inline fn Scatter.key_of(self, visit: Visit) -> Hash { @key(visit.sum, visit.turn) }

// Moves can be chosen so that their positions crowd the table, and refilling it with a crowd would
// take time for each pair. So the next factor depends on every visit, which scatters them.
fn Scatter.for_all(visits: [Visit]) -> Scatter {
  claim never panics
  claim terminates

  var mixed: u64 = 0
  for visit in visits {
    mixed = ((mixed >> 29) ^ mixed ^ visit.sum) *% 0xbf58_476d_1ce4_e5b9 +% 1
  }

  Scatter { factor: u32(mixed >> 32) | 1 }
}
