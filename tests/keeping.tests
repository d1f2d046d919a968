// A server's shared state, like a page's var, can only keep a value that borrows nothing. That
// counts its proof-only fields too, which a build drops, so it's easy to lose without noticing.
import hextable { Board, Cell, Directions, EmptyCell, Memo, Move, Offset, Piece, Refusal }
import shared_state { SharedState }

// Every type that a caller can be given, and the ways to put one inside another.
data Kept {
  board: Board = Board(),
  memo: Memo<Board> = Memo(),
  inside: List<(Board?, Frozen<Board>, Map<Text, Memo<Int>>)> = [],
  small: (Cell, Directions, EmptyCell, Move, Offset, Piece, Refusal)? = none,
}

locked port Shelf = SharedState<Kept>

test "each of the package's types can be kept as plain data" {
  with Shelf = shared_state.new(Kept {}) {
    shared_state.change(Shelf, (kept, _) => kept.board.play(:pass))
    _ = shared_state.change(Shelf, (kept, _) => kept.memo.put(kept.board, Board(players: 3)))
    expect shared_state.read(Shelf, kept => kept.memo.get(kept.board)?.players) == 3
  }
}
