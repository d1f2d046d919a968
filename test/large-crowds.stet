// A strict move takes seconds at most, even on cells that were chosen to crowd the hash table.
import hextable { Board, Cell }
import ./support/crowds { piled_cells }
import ./support/timing { at, check, quickly }

fn board_of(cells: [Cell]) -> Board { Board(setup: cells.map(cell => (u32(0), cell))) }

// One more tile makes the table grow.
fn growing_pile() {
  cells = piled_cells(1 << 19)
  check(cells[..3] == [at(26, 0), at(319, 0), at(632, 0)], "the pile's first cells")
  check(cells.last() == at(134_059_201, 0), "the pile's last cell")
  var board = board_of(cells)
  check(board.group_count() == 524_281, "the groups before a placement")
  quickly("a placement on a pile", 1, _ => board.play_strict(:place(0, at(26, 1))))
  check(board.group_count() == 524_281, "the groups after a placement")
}

fn main() { growing_pile() }
