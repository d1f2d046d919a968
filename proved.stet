// Laws about several calls. This file is only here for its proofs, and users can't import it.
import ./hextable { Board, Move }

pub fn play_then_undo(edit board: Board, move: Move, keeps_turn: Bool) {
  claim board.turn() == (old board).turn() and board.move_count() == (old board).move_count()
  claim board.occurrences() == (old board).occurrences()
  claim if (old board).fingerprint() returns before {
    if board.fingerprint() returns after { after == before }
  }

  board.play(move, keeps_turn)
  _ = board.undo()
}
