// A game on a large board stays quick as it goes back the way it came, or around a cycle.
import hextable { Board, Move }
import ./support/timing { at, check, quickly }

const size = 500_000

// Builds a row and takes it apart, and counts the moves that make a repetition.
fn take_apart(players: u32, moves_per_turn: Int, expected: Int) {
  name = "a row taken apart by {players} players, {moves_per_turn} moves a turn"
  var board = Board(players), repetitions = 0
  quickly(name, 2 * size, n => {
    move: Move = if n < size { :place(u32(n), at(n, 0)) } else { :remove(at(2 * size - 1 - n, 0)) }
    board.play(move, keeps_turn: (n + 1) % moves_per_turn != 0)
    repetitions += Int(board.occurrences() > 1)
  })

  check(repetitions == expected, name)
}

// Each move slides the row, and the next slides it back.
fn end_to_end(players: u32, expected: Int) {
  name = "a row's end moved and moved back by {players} players"
  var board = Board(players, List.filled_by(size, q => (u32(0), at(q, 0))))
  quickly(name, 1000, _ => {
    board.play(:move(at(0, 0), at(size, 0)))
    board.play(:move(at(size, 0), at(0, 0)))
  })

  check(board.occurrences() == expected, name)
}

fn main() {
  take_apart(players: 2, moves_per_turn: 1, expected: 500_000)
  take_apart(players: 3, moves_per_turn: 1, expected: 166_666)
  take_apart(players: 4, moves_per_turn: 1, expected: 250_000)
  take_apart(players: 2, moves_per_turn: 2, expected: 250_000)
  end_to_end(players: 1, expected: 2001)
  end_to_end(players: 2, expected: 1001)
}
