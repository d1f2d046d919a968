// Short ways to write cells and boards, for the tests and the scripts.
import hextable { Board, Cell }

pub fn at(q: Int, r: Int) -> Cell { Cell { q: i32(q), r: i32(r) } }

// Returns a board with a tile 0 on each of these cells.
pub fn board_of(cells: [Cell]) -> Board { Board(setup: cells.map(cell => (u32(0), cell))) }
