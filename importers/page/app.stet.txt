// Keeps a board and a memo between clicks.
import games/hextable { Board, Cell, Memo }

fn at(q: i32) -> Cell { Cell { q, r: 0 } }

fn new_game() -> Board { Board(setup: [(1, at(0)), (2, at(1))]) }

fn new_scores() -> Memo<Int> {
  var fresh = Memo<Int>()
  _ = fresh.put(new_game(), 7)
  fresh
}

fn leapfrog(edit game: Board) {
  q = i32(game.move_count())
  game.play(:move(at(q), at(q + 2))) catch _ { panic("the hindmost tile is there") }
}

fn score_of(memo: Memo<Int>, game: Board) -> Text { "{memo.get(game) else return "nothing"}" }

var board = new_game()
var scores = new_scores()

// They can be inside other values too.
data Saved { board: Board, scores: Memo<Int>? }

var saves = List<Saved>()

view Page() {
  <main>
    <button on.click={leapfrog(edit @board)}>"Move"</button>
    <button on.click={_ = @board.undo()}>"Undo"</button>
    <button on.click={@saves.push(Saved { board: @board, scores: @scores })}>"Save"</button>
    <p>"moves: {@board.move_count()}"</p>
    <p>"occurrences: {@board.occurrences()}"</p>
    <p>"memo: {score_of(@scores, @board)}"</p>
    <h2>"saved after: {@saves.map(saved => saved.board.move_count())}"</h2>
  </main>
}
