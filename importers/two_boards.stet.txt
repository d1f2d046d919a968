// This is the only program that reads a stack and compares boards with no claim of its own. So it
// alone catches those calls' preconditions failing when nothing else about them is being proved. It
// also checks a release's text for `EmptyCell`, and its `repeats` of an earlier move.
import games/hextable { Board, Cell }

fn main() {
  origin = Cell { q: 0, r: 0 }
  var board = Board(players: 3)
  board.play(:place(5, origin))
  board.play(:place(6, origin))
  board.play(:remove(Cell { q: 1, r: 0 })) catch refusal {
    Console.print("{refusal}")  // there's no tile at (1, 0)
  }

  for _ in 0..3 { board.play(:pass) }
  Console.print("{board.height(origin)}")                              // 2
  Console.print("{board.top(origin) else panic("no top")}")            // 6
  Console.print("{board.tile_at(origin, 0) else panic("no bottom")}")  // 5
  Console.print("{board.turn()}")                                      // 2
  Console.print("{board.move_count()}")                                // 5
  Console.print("{board.occurrences()}")                               // 2
  Console.print("{board.repeats(2)}")                                  // true

  far = Cell { q: 1000, r: -1000 }
  other = Board(players: 3, setup: [(5, far), (6, far)], turn: 2)
  Console.print("{board.has_same_position(other)}")              // true
  Console.print("{board.fingerprint() == other.fingerprint()}")  // true
}
