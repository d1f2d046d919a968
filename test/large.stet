// Plays very long games and very large positions. Each takes seconds, and would take hours if a
// move visited every tile or a repetition replayed the game.
import hextable { Board, Memo }
import ./support/boards { at }
import ./support/timing { check, million }

// Runs a game, and then undoes all of it.
fn play_and_undo<E>(name: Str, take board: Board, game: fn(edit Board) fails E) fails E {
  start = Clock.monotonic()
  first = copy board
  game(edit board)
  move_count = board.move_count()
  while board.undo() is not none {}
  check(board.pieces() == first.pieces(), "the pieces after undo")
  check(board.fingerprint() == first.fingerprint(), "the fingerprint after undo")
  check(board.occurrences() == 1, "the count after undo")
  Console.print("{name}: {move_count} moves and undos in {Clock.monotonic() - start}")
}

fn leapfrog(edit board: Board) {
  for q in 0..2 * million {
    board.play(:move(at(q, 0), at(q + 2, 0)))
    check(board.occurrences() == 1 + (q + 1) / 2, "a drifting position's count")
  }
}

// Each position comes back only after half a million others.
fn long_laps(edit board: Board) {
  lap = million / 2
  for n in 0..4 * lap {
    board.play(:move(at(1 + n % lap, 0), at(1 + (n + 1) % lap, 0)))
    check(board.occurrences() == 1 + (n + 1) / lap, "a distant repetition's count")
  }
}

fn wide_field(edit board: Board) {
  for n in 0..million { board.play(:place(u32(n % 7), at(n % 1000, n / 1000))) }
  check(board.neighbors(at(500, 500)).count() == 6, "the neighbors in a field")
  for round in 1..=million / 4 {
    board.play(:move(at(0, 0), at(500, 500)))
    board.play(:move(at(500, 500), at(0, 0)))
    check(board.occurrences() == round + 1, "a field's count")
  }

  // These trips are too long to cancel as short steps, and none retraces another. So they're only
  // quick if the tiles that weren't touched are left out of the comparison.
  for round in 1..=million / 4 {
    board.play(:move(at(0, 0), at(million + round, 0)))
    board.play(:move(at(million + round, 0), at(0, 0)))
    check(board.occurrences() == million / 4 + round + 1, "a field's count after a long trip")
  }
}

// Moving a tower a tile at a time turns it over, so doing that twice slides it.
fn tall_tower(edit board: Board) {
  height = million / 2
  for level in 0..height { board.play(:place(u32(level), at(0, 0))) }
  for q in 0..2 {
    for _ in 0..height { board.play(:move(at(q, 0), at(q + 1, 0))) }
    check(board.occurrences() == q + 1, "a tower's count")
  }

  check(board.tile_at(at(2, 0), 1234) == 1234, "a tile inside a tower")
}

// Each move on the way back repeats a position from the way out.
fn there_and_back(edit board: Board) {
  size = million / 2
  for q in 0..size { board.play(:place(u32(q), at(q, 0))) }
  for q in 0..size { board.play(:move(at(q, 0), at(0, 1))) }
  for q in reverse 0..size {
    board.play(:move(at(0, 1), at(q, 0)))
    check(board.occurrences() == 2, "the count on the way back")
  }

  for q in reverse 0..size {
    board.play(:remove(at(q, 0)))
    check(board.occurrences() == 2, "the count while taking a row apart")
  }
}

// The last tile of a row goes to its front, so each move slides it.
fn crawling_row(edit board: Board) {
  size = million / 2
  for q in 0..size { board.play(:place(0, at(q, 0))) }
  for q in 0..million {
    board.play(:move(at(q, 0), at(q + size, 0)))
    check(board.occurrences() == q + 2, "a crawling row's count")
  }
}

// A board that once had many tiles is as quick as one that never did.
fn last_survivor(edit board: Board) {
  size = million / 2
  for q in 0..size { board.play(:place(u32(q), at(q, 0))) }
  for q in 0..size - 1 { board.play(:remove(at(q, 0))) }
  for r in 0..size { board.play(:move(at(size - 1, r), at(size - 1, r + 1))) }
  check(board.occurrences() == size + 1, "a lone tile's count")
}

// Two tiles go to every pair of cells in a square, while a third marks the corner.
fn for_each_pair(corner: Int, visit: fn(Board, Int)) {
  side = 40
  (first, second) = (at(corner + 1, 0), at(corner + 2, 0))
  var board = Board(setup: [(0, at(corner, 0)), (1, second), (2, first)])
  for a in 0..side * side {
    board.play(:move(first, at(corner + a % side, 1 + a / side)))
    for b in 0..side * side {
      board.play(:move(second, at(corner + b % side, 1 + b / side)))
      visit(board, a * side * side + b)
      _ = board.undo()
    }

    _ = board.undo()
  }
}

fn large_memo() {
  var memo = Memo<Int>()
  for_each_pair(0, (board, number) => check(memo.put(board, number), "a new position"))
  for corner in [0, million] {
    for_each_pair(corner, (board, number) => check(memo.get(board) == number, "a memo's value"))
  }

  Console.print("large memo: {memo.size()} positions")
}

fn main() {
  pair = [(u32(1), at(0, 0)), (u32(2), at(1, 0))]
  play_and_undo("leapfrog", Board(setup: pair), leapfrog)
  play_and_undo("long laps", Board(setup: pair), long_laps)
  play_and_undo("wide field", Board(), wide_field)
  play_and_undo("tall tower", Board(), tall_tower)
  play_and_undo("there and back", Board(), there_and_back)
  play_and_undo("crawling row", Board(players: 1), crawling_row)
  play_and_undo("last survivor", Board(players: 1), last_survivor)
  large_memo()
}
