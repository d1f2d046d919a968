// Times a playtesting program's work: random games, searches, and one very long game. Name any of
// `games`, `searches`, `wander` and `scatter` to run only those. The answers go to standard output
// and the times to standard error, so that two builds can be compared.
//
// Each player has 14 tiles of 8 kinds. A turn places one beside a tile of the player's own, or
// steps one to a cell where it touches another. Some kinds climb, and a crowded tile can be taken
// back.
import hextable { Board, Cell, Direction, Memo, Move, Tile }
import random { Rng }

const kinds = 8
const supply: [Int; kinds] = [1, 2, 2, 3, 3, 1, 1, 1]
const tallest_stack = 5

fn owner(tile: Tile) -> u32 { tile / kinds }

fn can_climb(tile: Tile) -> Bool { tile % kinds < 3 }

fn list_moves(board: Board, edit moves: List<Move>) {
  moves.clear()
  var in_hand = supply
  for piece in board.pieces() {
    if owner(piece.tile) != board.turn() { continue }
    in_hand[piece.tile % kinds] -= 1
    if piece.level + 1 < board.height(piece.cell) { continue }
    if board.neighbors(piece.cell).count() == 6 { moves.push(:remove(piece.cell)) }
    for direction in Direction.all {
      to = piece.cell.neighbor(direction) else continue
      height = board.height(to)
      is_legal = if height == 0 {
        board.neighbors(to).count() > Int(piece.level == 0)
      } else {
        can_climb(piece.tile) and height < tallest_stack and board.top(to) != piece.tile
      }

      if is_legal { moves.push(:move(piece.cell, to)) }
    }
  }

  if in_hand.find_where(count => count > 0) is some(kind) {
    list_placements(board, board.turn() * kinds + u32(kind), edit moves)
  }

  if moves.is_empty() { moves.push(:pass) }
}

fn list_placements(board: Board, tile: Tile, edit moves: List<Move>) {
  for piece in board.pieces() {
    top = board.top(piece.cell) else panic("a piece's cell is occupied")
    if piece.level > 0 or owner(top) != board.turn() { continue }
    around = board.neighbors(piece.cell)
    for direction in Direction.all {
      if around.has(direction) { continue }
      to = piece.cell.neighbor(direction) else continue
      if board.neighbors(to).count() == 2 { moves.push(:place(tile, to)) }
    }
  }
}

fn new_game() -> Board {
  Board(setup: [(0, Cell { q: 0, r: 0 }), (kinds, Cell { q: 1, r: 0 })])
}

// A digest of all that the package answered.
data Totals { moves: Int = 0, repetitions: Int = 0, digest: u64 = 0 }

fn Totals.play(edit self, edit board: Board, move: Move) {
  board.play(move)
  @moves += 1
  @repetitions += Int(board.occurrences() > 1)
  @digest = @digest *% 31 +% u64(board.occurrences())
}

fn Totals.play_at_random(edit self, edit board: Board, count: Int, edit rng: Rng) {
  var moves = List<Move>()
  for _ in 0..count {
    list_moves(board, edit moves)
    @play(edit board, moves[rng.below(moves.size)])
  }

  @digest ^= board.fingerprint()
}

fn games() -> Totals {
  var rng = random.new(1), totals = Totals {}
  for _ in 0..5000 {
    var board = new_game()
    totals.play_at_random(edit board, 300, edit rng)
    while board.undo() is not none {}
  }

  totals
}

// The memo has the depth that each position was searched to, and `lists` a list for each depth.
type Search { memo: Memo<Int> = Memo(), lists: List<List<Move>>, totals: Totals = Totals {} }

fn Search.visit(edit self, edit board: Board, depth: Size) {
  decreases depth

  if @memo.get(board) is some(searched) and searched >= depth { return }
  _ = @memo.put(board, depth)
  if depth == 0 { return }
  list_moves(board, edit @lists[depth])
  for n in 0..@lists[depth].size {
    @totals.play(edit board, @lists[depth][n])

    // allow(deep-input): the searches are four moves deep.
    if board.occurrences() == 1 { @visit(edit board, depth - 1) }
    _ = board.undo()
  }
}

fn searches() -> Totals {
  var rng = random.new(2), totals = Totals {}
  for _ in 0..3 {
    var search = Search { lists: List.filled(5, List<Move>()), totals }
    while search.memo.size() < 3_000_000 {
      var board = new_game()
      search.totals.play_at_random(edit board, 150, edit rng)
      search.visit(edit board, 4)
    }

    totals = Totals { ..search.totals, digest: search.totals.digest ^ u64(search.memo.size()) }
  }

  totals
}

// Moves every stack one cell, front first. That turns each over, so doing it twice is a slide.
fn Totals.march(edit self, edit board: Board, direction: Direction) {
  var cells = board.pieces().map(piece => piece.cell)
  cells.sort_by(cell => (-direction.dq * cell.q - direction.dr * cell.r, cell.q, cell.r))
  for _ in 0..6 {
    for edit cell in cells {
      to = cell.neighbor(direction) else panic("the game stays inside the grid")
      @play(edit board, :move(cell, to))
      cell = to
    }
  }
}

// Takes away the tiles that have strayed from the first one.
fn Totals.remove_strays(edit self, edit board: Board) {
  home = board.pieces()[0].cell
  for cell in board.pieces().map(piece => piece.cell) {
    offset = home.offset_to(cell)
    if offset.dq.abs() + offset.dr.abs() > 12 { @play(edit board, :remove(cell)) }
  }
}

// If strays aren't removed, the tiles end up in small groups that are far apart.
fn long_games(removes_strays: Bool) -> Totals {
  var rng = random.new(3), totals = Totals {}
  for _ in 0..5 {
    var board = new_game()
    while board.move_count() < 1_000_000 {
      totals.play_at_random(edit board, 40, edit rng)
      if removes_strays { totals.remove_strays(edit board) }
      totals.march(edit board, Direction.all[rng.below(3)])
    }

    while board.undo() is not none {}
  }

  totals
}

type Load = games | searches | wander | scatter

fn main() {
  named = Env.args().map(name => {
    Load.from_name(name.utf8_lossy()) else panic("there's no such load")
  })

  for load in if named.is_empty() { [Load.games, :searches, :wander].list() } else { named } {
    start = Clock.monotonic()
    totals = match load {
      :games => games()
      :searches => searches()
      :wander => long_games(true)
      :scatter => long_games(false)
    }

    Log.line("{load} took {Clock.monotonic() - start}")
    Console.print("{load}: {totals}")
  }
}
