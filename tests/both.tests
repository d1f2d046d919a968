// Plays one random game on both a Board and the plain version.
import hextable { Board, EmptyCell, Move }
import random { Rng }
import ./plain { Game, Position }

// Each step is an undo or else a move, which may be a strict one.
pub data Plan { players: Int, steps: Int, undo_chance: F64, strict_chance: F64 = 0.0 }

// Calls `check` at the start and after each step.
pub fn play_on_both(
  plan: Plan,
  edit rng: Rng,
  any_move: fn(Board, edit Rng) -> Move,
  check: fn(Board, Game),
) {
  var game = Game { players: plan.players }, board = Board(u32(plan.players))
  check(board, game)
  for _ in 0..plan.steps {
    if rng.chance(plan.undo_chance) {
      expect board.undo() == game.undo()
    } else {
      (move, keeps_turn) = (any_move(board, edit rng), rng.chance(0.2))
      if rng.chance(plan.strict_chance) {
        if expect_strict(edit board, game.now(), move, keeps_turn) {
          expect game.play(move, keeps_turn)
        }
      } else if game.play(move, keeps_turn) {
        expect board.play(move, keeps_turn) succeeds
      } else {
        expect board.play(move, keeps_turn) fails EmptyCell { .. }
      }
    }

    check(board, game)
  }
}

pub fn view_of(board: Board) -> Text {
  "{board.pieces()} {board.turn()} {board.fingerprint()} {board.occurrences()} {board.move_count()}"
}

// Plays a strict move, and returns whether it was accepted.
pub fn expect_strict(
  edit board: Board,
  position: Position,
  move: Move,
  keeps_turn: Bool = false,
) -> Bool {
  (view, groups) = (view_of(board), board.group_count())
  board.play_strict(move, keeps_turn) catch refusal {
    expect refusal == position.refusal(move) and view_of(board) == view
    return false
  }

  expect position.refusal(move) is none
  expect board.group_count() <= groups or (groups == 0 and board.group_count() == 1)
  true
}
