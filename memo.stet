part of hextable

// A value for each position that a search has been to, such as its score. Unlike a board's counts,
// it's untouched by undo, so it knows the positions of other branches and other games. It keeps a
// copy of each position's pieces, and confirms every hit against them.
pub type Memo<T: Owned> { entries: FingerprintTable<Remembered<T>>, pieces: List<Piece> }

// The position's pieces begin at `start` in the memo's list.
type Remembered<T: Owned> { turn: Player, size: u32, start: Size, value: T }

pub fn Memo.new() -> Memo<T> { Memo { entries: FingerprintTable.new(), pieces: [] } }

// The number of different positions.
pub fn Memo.size(self) -> Size { @entries.size() }

// Returns the value that was put for the board's position, wherever it lay.
pub fn Memo.get(self, board: Board) -> edit T? { @entries.at(try @find(board)).value }

// Stores a value for the board's position, in place of any that it had. Returns whether the
// position is new.
pub fn Memo.put(edit self, board: Board, take value: T) -> Bool {
  if @find(board) is some(number) {
    @entries.at(number).value = value
    return false
  }

  entry = Remembered {
    turn: board.player,
    size: u32(board.pieces().size),
    start: @pieces.size,
    value,
  }

  _ = @entries.push(board.fingerprint(), entry)
  @pieces.extend(board.pieces())
  true
}

fn Memo.find(self, board: Board) -> Size? {
  @entries.find(board.fingerprint(), entry => {
    entry.turn == board.player and board.has_tiles(@pieces[entry.start..][..entry.size])
  })
}
