// A strict move takes seconds at most, even on cells that were chosen to crowd the hash table.
import hextable { Cell, Move }
import ./support/boards { at, board_of }
import ./support/crowds { crowding_cells, piled_cells }
import ./support/timing { check, million, quickly }

// If these were all in the table's slots, one more tile would make it grow.
fn growing_pile() {
  cells = piled_cells(1 << 19)
  check(cells[..3] == [at(26, 0), at(319, 0), at(632, 0)], "the pile's first cells")
  check(cells.last() == at(134_059_201, 0), "the pile's last cell")
  var board = board_of(cells)
  check(board.group_count() == 524_281, "the groups before a placement")
  quickly("a placement on a pile", 1, _ => board.play_strict(:place(0, at(26, 1))))
  check(board.group_count() == 524_281, "the groups after a placement")
}

// Plays each kind of strict move, and ends as it began.
fn each_move(name: Str, cells: [Cell]) {
  var board = board_of(cells)
  (first, beside) = (cells[0], at(cells[0].q, cells[0].r + 1))
  moves: [Move; 6] = [
    :place(1, beside),
    :move(beside, first),
    :place(1, first),
    :remove(first),
    :remove(first),
    :pass,
  ]

  quickly("moves on {cells.size} of {name}", moves.size, n => board.play_strict(moves[n]))
  check(board.repeats(0), name)
}

// Taking every tile away and putting them back leaves them in another order. So the last move is a
// repetition that has to look up every cell.
fn rebuilding(name: Str, cells: [Cell]) {
  var board = board_of(cells + [cells[0]])
  for cell in cells.reversed() + [cells[0]] { board.play(:remove(cell)) }
  for cell in reverse cells { board.play(:place(0, cell)) }
  quickly("a repetition of {name}", 1, _ => board.play_strict(:place(0, cells[0])))
  check(board.occurrences() == 2, name)
}

// A tile goes along a row, and only stops where the position would crowd the table that counts
// positions, if that went by the fingerprint's bits alone. The table grows on the 851,969th move.
fn crowding_positions() {
  var board = board_of([at(0, 0), at(1, 0)]), from = at(1, 0), to = at(2, 0)
  quickly("moves to chosen positions", 860_000, _ => {
    loop {
      board.play(:move(from, to), keeps_turn: true)
      if ((board.fingerprint() >> 28) & 15) == 0 { break }
      _ = board.undo()
      to.q += 1
    }

    (from, to) = (to, at(to.q + 1, 0))
  })
}

fn main() {
  growing_pile()
  crowding_positions()
  for (name, cells) in [("a pile", piled_cells(million)), ("a crowd", crowding_cells())] {
    // A table that has every tile in its slots grows as it passes a power of two.
    for bits in 6..20 { each_move(name, cells[..1 << bits]) }
    each_move(name, cells[..million - 2])
    rebuilding(name, cells[..million - 1])
  }
}
