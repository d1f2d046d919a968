part of hextable

// A value for each position that a search has been to, such as its score. Unlike a board's counts,
// it's untouched by undo, so it knows the positions of other branches and other games. It keeps
// each position's pieces in an archive, and confirms every hit against them.
pub type Memo<T: Owned> {
  table: FingerprintTable,
  entries: List<Remembered<T>>,
  archive: Archive,

  // Each entry's position.
  positions: ProofOnly<List<Position>>,
}
  claim @entries.size == @table.listed.size <= min(@table.room(), u32.max_value())
  claim @positions.size == @entries.size and @archive.base_count() <= @entries.size
  claim every number, entry in @entries {
    @table.listed[number].hash == entry.hash
      and @table.listed[number].number == number
      and entry.hash == hash_of(sum_of(@positions[number].pieces), @positions[number].turn)
      and @archive.holds(entry.position, @positions[number].pieces)
  }

  // No position has two entries.
  claim every a, first in @positions {
    every b, second in @positions { a == b or not first.is_same_as(second) }
  }

// The position's turn needn't be kept, since the same tiles with another player to move have
// another hash.
type Remembered<T: Owned> { hash: Hash, position: Stored, value: T }

// What the memo has for a position, for claims.
pub spec fn Memo.value_for(self, position: Position) -> T? {
  @entries[try @number_of(position)].value
}

spec fn Memo.number_of(self, position: Position) -> Int? {
  @positions.find_where(each => each.is_same_as(position))
}

pub fn Memo.new() -> Memo<T> {
  claim never panics
  claim terminates
  claim result.size() == 0 and every position: Position { result.value_for(position) is none }

  Memo {
    table: FingerprintTable.new(),
    entries: [],
    archive: Archive.new(),
    positions: proof_only([]),
  }
}

// The number of different positions.
pub fn Memo.size(self) -> Size { @entries.size }

// Returns the value that was put for the board's position, wherever it lay.
pub fn Memo.get(self, board: Board) -> edit T? {
  @fetch_ahead(board.lookahead)
  @entries[try @find(board)].value
}

// Stores a value for the board's position, in place of any that it had. Returns whether the
// position is new.
pub fn Memo.put(edit self, board: Board, take value: T) -> Bool {
  claim never panics except [too_many]
  claim terminates
  claim result == ((old self).value_for(board.position()) is none)
  claim @size() == old @size() + Int(result)
  claim every position: Position {
    if board.position().is_same_as(position) {
      identical(@value_for(position), some(value))
    } else {
      identical(@value_for(position), (old self).value_for(position))
    }
  }

  proof line.same_is_interchangeable(board.position())
  if @find(board) is some(number) {
    @entries[number].value = value
    return false
  }

  if @entries.size == u32.max_value() { too_many("positions", @entries.size) }
  (hash, number) = (board.hash(), Number(@entries.size))
  if not @table.has_room_for(number) { @grow() }
  @table.add(hash, number)
  spec before = @archive
  @entries.push(Remembered { hash, position: @archive.add(board.game.layout), value })

  // The older entries are still in the archive. Without this step, the search for that gets lost
  // among the claims of a T that has many.
  prove every older, kept in @positions {
    @archive.holds(@entries[older].position, kept.pieces)
  } by {
    archive.extending_keeps(before, @archive, @entries[older].position, kept.pieces)
  }

  @positions = proof_only(@positions + [board.position()])
  true
}

inline fn Memo.find(self, board: Board) -> Number? {
  spec position = board.position()
  claim never panics
  claim terminates
  claim if result is some(number) {
    @number_of(position) == Int(number)
  } else {
    @number_of(position) is none
  }

  hash = board.hash()
  var search = @table.search(hash)
  proof line.same_is_interchangeable(position)
  prove every number, each in @positions {
    not each.is_same_as(position) or @entries[number].hash == hash
  } by {
    line.same_has_one_sum(each, position)
  }

  loop {
    invariant @table.is_searched_by(search) and @table.slots_left(search) >= 0
    invariant every number, each in @positions {
      not each.is_same_as(position) or @table.is_pending(search, @table.listed[number])
    }

    decreases @table.slots_left(search)

    number = try @table.next(edit search)
    entry = @entries[number]
    spec kept = @positions[number]
    if entry.hash == hash
        and @archive.matches(entry.position, board.game.layout, proof_only(kept.pieces)) {
      // The same tiles have the same sum, so only the same turn could have given the same hash.
      proof polynomial.sliding_keeps_the_sum(kept.pieces, position.pieces)
      proof if kept.turn != position.turn {
        fingerprints.turn_always_changes_the_hash(sum_of(kept.pieces), kept.turn, position.turn)
      }

      return number
    }
  }
}

// A hit needs two fetches, one after the other. So this starts the table's for a position that's
// six moves on, and the entry's for one that's three on.
inline fn Memo.fetch_ahead(self, lookahead: Lookahead) {
  if lookahead.is_at_first_move() {
    for distance in 1..6 { @table.prefetch(lookahead.guess(u8(distance))) }
  }

  @table.prefetch(lookahead.guess(6))
  @entries.prefetch(@table.guess(lookahead.guess(3)))
}

fn Memo.grow(edit self) {
  claim never panics
  claim terminates
  claim identical(self, Memo { ..old self, table: @table }) and @table.room() > old @table.room()

  @table.clear_and_grow()
  for number, entry in @entries {
    invariant @table.listed == (old @table.listed)[..number]
      and @table.room() == 2 * old @table.room()

    if @entries.get(number + 32) is some(later) { @table.prefetch(later.hash) }
    @table.add(entry.hash, Number(number))
  }
}
