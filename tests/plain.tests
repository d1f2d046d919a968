// A slow and obvious board, written from the spec's words. It keeps a whole copy of each position,
// and uses only the package's types.
import hextable { Cell, Move }

pub data Position { stacks: Map<(Int, Int), List<u32>> = Map(), turn: Int = 0 }

pub data Game { players: Int, positions: List<Position> = [Position {}], moves: List<Move> = [] }

pub fn Game.now(self) -> read Position { @positions[@positions.size - 1] }

// Returns false if the move takes a tile from an empty cell.
pub fn Game.play(edit self, move: Move, keeps_turn: Bool) -> Bool {
  var next = copy @now()
  match move {
    :place(tile, to) => next.drop(tile, to)
    :move(from, to) => {
      tile = next.lift(from) else return false
      next.drop(tile, to)
    }
    :remove(from) => _ = next.lift(from) else return false
    :pass => {}
  }

  if not keeps_turn { next.turn = (next.turn + 1) % @players }
  @positions.push(next)
  @moves.push(move)
  true
}

pub fn Game.undo(edit self) -> Move? {
  move = try @moves.pop()
  _ = @positions.pop()
  move
}

pub fn Game.occurrences(self) -> Int {
  now = @now().identity()
  @positions.count(position => position.identity() == now)
}

pub fn Position.stack(self, q: Int, r: Int) -> List<u32> { @stacks.get((q, r)) else [] }

// Returns the position as it would be if its first cell were slid to (0, 0).
pub fn Position.identity(self) -> Position {
  (first_q, first_r) = @stacks.keys().min() else (0, 0)
  slid = @stacks.map(((q, r), stack) => ((q - first_q, r - first_r), stack))
  Position { stacks: Map.of_pairs(slid), turn: @turn }
}

fn Position.drop(edit self, tile: u32, cell: Cell) {
  @stacks.get_or_insert((Int(cell.q), Int(cell.r)), []).push(tile)
}

fn Position.lift(edit self, cell: Cell) -> u32? {
  key = (Int(cell.q), Int(cell.r))
  var stack = try @stacks.swap_remove(key)
  tile = stack.pop()
  if not stack.is_empty() { @stacks[key] = stack }
  tile
}
