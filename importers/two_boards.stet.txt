import games/hextable { Board, Cell }

fn main() {
  var board = Board(players: 3)
  board.play(:place(5, Cell { q: 0, r: 0 }))
  board.play(:place(6, Cell { q: 0, r: 0 }))
  board.play(:remove(Cell { q: 1, r: 0 })) catch refusal {
    Console.print("{refusal}")  // there's no tile at (1, 0)
  }

  for _ in 0..3 { board.play(:pass) }

  far = Cell { q: 1000, r: -1000 }
  other = Board(players: 3, setup: [(5, far), (6, far)], turn: 2)
  Console.print("{board.has_same_position(other)}")              // true
  Console.print("{board.fingerprint() == other.fingerprint()}")  // true
}
