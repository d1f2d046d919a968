part of hextable

// A value for each position that a search has been to, such as its score. Unlike a board's counts,
// it's untouched by undo, so it knows the positions of other branches and other games. It keeps
// each position's pieces in an archive, and confirms every hit against them.
pub type Memo<T: Owned> { table: FingerprintTable, entries: List<Remembered<T>>, archive: Archive }
  claim @entries.size == @table.listed.size <= min(@table.room(), u32.max_value())
  claim every number, entry in @entries {
    @table.listed[number].hash == entry.hash and @table.listed[number].number == number
  }

// The position's turn needn't be kept, since the same tiles with another player to move have
// another hash.
type Remembered<T: Owned> { hash: Hash, position: Stored, value: T }

pub fn Memo.new() -> Memo<T> {
  Memo { table: FingerprintTable.new(), entries: [], archive: Archive.new() }
}

// The number of different positions.
pub fn Memo.size(self) -> Size { @entries.size }

// Returns the value that was put for the board's position, wherever it lay.
pub fn Memo.get(self, board: Board) -> edit T? {
  @fetch_ahead(board.lookahead)
  @entries[try @find(board)].value
}

// Stores a value for the board's position, in place of any that it had. Returns whether the
// position is new.
pub fn Memo.put(edit self, board: Board, take value: T) -> Bool {
  if @find(board) is some(number) {
    @entries[number].value = value
    return false
  }

  if @entries.size == u32.max_value() { too_many("positions", @entries.size) }
  (hash, number) = (board.hash(), Number(@entries.size))
  if not @table.has_room_for(number) { @grow() }
  @table.add(hash, number)
  @entries.push(Remembered { hash, position: @archive.add(board.game.layout), value })
  true
}

inline fn Memo.find(self, board: Board) -> Number? {
  hash = board.hash()
  var search = @table.search(hash)
  loop {
    invariant @table.is_searched_by(search)

    number = try @table.next(edit search)
    entry = @entries[number]
    if entry.hash == hash and @archive.matches(entry.position, board.game.layout) { return number }
  }
}

// A hit needs two fetches, one after the other. So this starts the table's for a position that's
// six moves on, and the entry's for one that's three on.
inline fn Memo.fetch_ahead(self, lookahead: Lookahead) {
  if lookahead.is_at_first_move() {
    for distance in 1..6 { @table.prefetch(lookahead.guess(u8(distance))) }
  }

  @table.prefetch(lookahead.guess(6))
  @entries.prefetch(@table.guess(lookahead.guess(3)))
}

fn Memo.grow(edit self) {
  claim identical(self, Memo { ..old self, table: @table }) and @table.room() > old @table.room()

  @table.clear_and_grow()
  for number, entry in @entries {
    invariant @table.listed == (old @table.listed)[..number]
      and @table.room() == 2 * old @table.room()

    if @entries.get(number + 32) is some(later) { @table.prefetch(later.hash) }
    @table.add(entry.hash, Number(number))
  }
}
