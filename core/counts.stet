// Counts how often each position has stood in a game. A position is known by the number of moves
// after which it last stood.

import ./field { Residue }
import ./fingerprints { FingerprintTable, Hash, Number, hash_of }
import ./polynomial { Player }

// One occurrence of a position: its polynomial's sum, and how often it had stood, including then.
pub data Visit { sum: Residue, turn: Player, count: u32 }

// The table has only the latest visit to each position, so that one which repeats often doesn't
// slow the search for another. For each repetition in turn, `replaced` has the visit that was
// latest before.
pub type Counts {
  pub readonly visits: List<Visit>,
  latest: FingerprintTable,
  replaced: List<Number>,
}

pub fn Counts.new() -> Counts {
  Counts { visits: [], latest: FingerprintTable.new(), replaced: [] }
}

// Returns a position's latest visit, or none if it hasn't stood before. `has_same_tiles` is asked
// about each visit with the same sum and turn.
pub inline fn Counts.find(
  self,
  sum: Residue,
  turn: Player,
  has_same_tiles: fn(Number) -> Bool,
) -> Number? {
  @latest.find(hash_of(sum, turn), number => {
    @visits[number].sum == sum and @visits[number].turn == turn and has_same_tiles(number)
  })
}

// Returns the visit that the newest one repeats, if it repeats one.
pub inline fn Counts.repeated_by_newest(self) -> Number? {
  if @visits[@visits.size - 1].count > 1 { @replaced[@replaced.size - 1] } else { none }
}

// Adds the game's next visit. If it's a repetition, `previous` is what `find` returned for it.
pub inline fn Counts.push(edit self, visit: Visit, previous: Number) {
  number = Number(@visits.size)
  if not @latest.has_room_for(number) { @grow() }
  if visit.count > 1 {
    @latest.replace(visit.hash(), previous, number)
    @replaced.push(previous)
  } else {
    @latest.add(visit.hash(), number)
  }

  @visits.push(visit)
}

// Reverses the last `push`.
pub inline fn Counts.pop(edit self) {
  visit = @visits.pop() else panic("there's a position to forget")
  number = Number(@visits.size)

  // A long game that's being undone has a table that's too large for the cache.
  if number > 10_000 { @latest.prefetch(@visits[number - 8].hash()) }
  if visit.count > 1 {
    previous = @replaced.pop() else panic("a repetition replaced a visit")
    @latest.replace(visit.hash(), number, previous)
  } else {
    @latest.remove_newest(visit.hash(), number)
  }
}

pub inline fn Visit.hash(self) -> Hash { hash_of(@sum, @turn) }

// The visits are added in their order, since `pop` can only remove the table's newest.
fn Counts.grow(edit self) {
  @latest.clear_and_grow()
  var repetitions = 0
  for number, visit in @visits {
    if @visits.get(number + 16) is some(later) { @latest.prefetch(later.hash()) }
    if visit.count > 1 {
      @latest.replace(visit.hash(), @replaced[repetitions], Number(number))
      repetitions += 1
    } else {
      @latest.add(visit.hash(), Number(number))
    }
  }
}
