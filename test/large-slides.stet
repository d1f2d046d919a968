// A slide of a few steps takes no time for the tiles that are out of its reach.
import hextable { Board, Cell }
import ./support/boards { at, board_of }
import ./support/crowds { crowding_cells, piled_cells }
import ./support/timing { check, million, quickly }

// Lists each tile's slides of one step, in a square with that side, and counts the cells in them.
fn check_square(board: Board, side: Int, rounds: Int, climbs: Bool, expected: Int) {
  name = "{rounds} times {side} by {side} tiles, climbing {climbs}"
  var total = 0
  quickly(name, rounds * side, row => {
    for q in 0..side {
      total += board.slides(at(q, row % side), steps: 1, climbs).size
    }
  })

  check(total == rounds * expected, name)
}

fn field() {
  var board = board_of(List.filled_by(million, n => at(n % 1000, n / 1000)))
  check_square(board, 1000, rounds: 1, climbs: true, expected: 5_999_994)
  check_square(board, 1000, rounds: 1, climbs: false, expected: 7992)
  for cell in board.pieces().map(piece => piece.cell) {
    if max(cell.q, cell.r) >= 33 { board.play(:remove(cell)) }
  }

  check_square(board, 33, rounds: 1000, climbs: true, expected: 6528)
  check_square(board, 33, rounds: 1000, climbs: false, expected: 256)
}

// These tiles are out of reach of all the others, and none takes a search to show that it's free.
const patch = [at(-20, -20), at(-19, -20), at(-19, -20), at(-18, -20), at(-18, -21)]

// Each kind of short slide from the patch, again and again, has to list what it does with no other
// tile on the table.
fn beside_a_patch(name: Str, others: [Cell]) {
  (alone, board) = (board_of(patch), board_of(others + patch))
  quickly("slides beside {name}", 120_000, n => {
    (from, steps, climbs) = (patch[n % patch.size], 1 + n % 6, n % 12 < 6)
    check(board.slides(from, steps, climbs) == alone.slides(from, steps, climbs), name)
  })
}

fn main() {
  field()
  beside_a_patch("a row", List.filled_by(million, n => at(n, 0)))
  beside_a_patch("a tower", List.filled(million, at(0, 0)))
  beside_a_patch("dust", List.filled_by(million, n => at(n % 1000 * 256, n / 1000 * 256)))
  beside_a_patch("a crowd", crowding_cells())
  beside_a_patch("a pile", piled_cells(1 << 17))
}
