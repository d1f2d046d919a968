// A slide of a few steps takes no time for the tiles that are out of its reach.
import hextable { Board }
import ./support/timing { at, check, quickly }

// Lists each tile's slides of one step, in a square with that side, and counts the cells in them.
fn check_square(board: Board, side: Int, rounds: Int, climbs: Bool, expected: Int) {
  name = "{rounds} times {side} by {side} tiles, climbing {climbs}"
  var total = 0
  quickly(name, rounds * side, row => {
    for q in 0..side {
      total += board.slides(at(q, row % side), steps: 1, climbs).size
    }
  })

  check(total == rounds * expected, name)
}

fn field() {
  var board = Board(setup: List.filled_by(1_000_000, n => (u32(0), at(n % 1000, n / 1000))))
  check_square(board, 1000, rounds: 1, climbs: true, expected: 5_999_994)
  check_square(board, 1000, rounds: 1, climbs: false, expected: 7992)
  for cell in board.pieces().map(piece => piece.cell) {
    if max(cell.q, cell.r) >= 33 { board.play(:remove(cell)) }
  }

  check_square(board, 33, rounds: 1000, climbs: true, expected: 6528)
  check_square(board, 33, rounds: 1000, climbs: false, expected: 256)
}

fn main() { field() }
