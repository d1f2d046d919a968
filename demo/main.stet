// Playtests a toy game. Each player has a beetle and an ant. On your turn, one of your uncovered
// tiles steps to an adjacent cell, where it has to touch another tile. Only a beetle may climb.
import hextable { Board, Cell, Direction, Memo, Move, Player, Tile }

table Bug      | owner: Player | can_climb: Bool {
  white_ant    | 0             | false
  white_beetle | 0             | true
  black_ant    | 1             | false
  black_beetle | 1             | true
}

fn Bug.tile(self) -> Tile { Tile(Int(self)) }

fn legal_moves(board: Board) -> List<Move> {
  var moves = List<Move>()
  for piece in board.pieces() {
    bug = Bug.all[piece.tile]
    if bug.owner != board.turn() or piece.level + 1 < board.height(piece.cell) { continue }

    // If the tile leaves its cell empty, that cell doesn't count as a neighbor.
    vacated = Int(piece.level == 0)
    for direction in Direction.all {
      to = piece.cell.neighbor(direction) else continue
      is_legal = if board.is_occupied(to) {
        bug.can_climb
      } else {
        board.neighbors(to).count() > vacated
      }

      if is_legal { moves.push(:move(piece.cell, to)) }
    }
  }

  moves
}

data Totals { searched: Int = 0, repetitions: Int = 0, transpositions: Int = 0 }

// Visits every position within `depth` moves. The memo has the depth that each was searched to.
fn search(edit board: Board, depth: Size, edit depths: Memo<Int>, edit totals: Totals) {
  decreases depth

  // Only the memo can rule a position out. One that stood earlier in the game is a repetition too,
  // but hasn't been searched.
  if depths.get(board) is some(searched) and searched >= depth {
    if board.occurrences() > 1 { totals.repetitions += 1 } else { totals.transpositions += 1 }
    return
  }

  _ = depths.put(board, depth)
  totals.searched += 1
  if depth == 0 { return }
  for move in legal_moves(board) {
    board.play(move)

    // allow(deep-input): main asks for only a few moves.
    search(edit board, depth - 1, edit depths, edit totals)
    _ = board.undo()
  }
}

fn new_game() -> Board {
  row = [Bug.white_beetle, :white_ant, :black_ant, :black_beetle]
  Board(setup: List.filled_by(row.size, q => (row[q].tile(), Cell { q: i32(q), r: 0 })))
}

// Steps each tile of the row to the southeast, with the players taking turns.
fn march(edit board: Board, r: i32) {
  for q in [i32(0), 2, 1, 3] { board.play(:move(Cell { q, r }, Cell { q, r: r + 1 })) }
}

fn main() {
  var board = new_game()
  for r in 0..3 {
    Console.print(
      "row at r = {r}: fingerprint {board.fingerprint().hex(16)}, occurrence {board.occurrences()}"
    )
    march(edit board, i32(r))
  }

  while board.undo() is not none {}

  var depths = Memo<Int>(), totals = Totals {}
  search(edit board, 6, edit depths, edit totals)
  Console.print("{depths.size()} different positions within 6 moves, in {totals.searched} visits")
  Console.print(
    "skipped {totals.repetitions} repetitions and {totals.transpositions} transpositions"
  )
}
