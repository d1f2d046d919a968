// Short ways to write cells and boards, for the tests and the scripts.
import hextable { Board, Cell, Tile }

pub fn at(q: Int, r: Int) -> Cell { Cell { q: i32(q), r: i32(r) } }

// Returns a board with a tile 0 on each of these cells.
pub fn board_of(cells: [Cell]) -> Board { Board(setup: cells.map(cell => (u32(0), cell))) }

// Returns the setup for a row of these tiles, from (0, 0) to the east.
pub fn row_of(tiles: [Tile]) -> List<(Tile, Cell)> {
  List.filled_by(tiles.size, q => (tiles[q], at(q, 0)))
}
