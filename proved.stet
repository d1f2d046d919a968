// Laws about several calls. This file is only here for its proofs, and users can't import it.
import ./hextable { Board, Memo, Move }

pub fn play_then_undo(edit board: Board, move: Move, keeps_turn: Bool) {
  claim board.turn() == (old board).turn() and board.move_count() == (old board).move_count()
  claim board.occurrences() == (old board).occurrences()
  claim if (old board).fingerprint() returns before {
    if board.fingerprint() returns after { after == before }
  }

  board.play(move, keeps_turn)
  _ = board.undo()
}

// `Memo.get` lends a place, so it can't have claims of its own.
pub fn look_up(memo: Memo<Int>, board: Board) -> Int? {
  claim never panics
  claim terminates
  claim result == memo.value_for(board.position())

  memo.get(board)
}
