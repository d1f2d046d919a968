// Keeps boards by name in its shared state.
import error
import games/hextable { Board, Cell, Memo }
import server/auth
import server/http
import server/verbs { Verbs }
import settings
import shared_state { SharedState, Table, Visitor }

type State { games: Table<Text, Board> = Table(), scores: Memo<Int> = Memo() }

fn State.visit_tables(edit self, edit visitor: Visitor) { @games.visit(edit visitor) }

locked port Games = SharedState<State>

fn at(q: i32) -> Cell { Cell { q, r: 0 } }

fn leapfrog(name: Str) {
  shared_state.change(Games, (state, _) => {
    edit board = state.games.get_to_edit(name) else fail error.new(404, "no such game")
    q = i32(board.move_count())
    board.play(:move(at(q), at(q + 2))) catch _ { panic("the hindmost tile is there") }
  })
}

fn describe(name: Str) -> Text {
  shared_state.read(Games, state => {
    board = state.games.get(name) else fail error.new(404, "no such game")
    "moves: {board.move_count()}, occurrences: {board.occurrences()}"
  })
}

fn main() {
  host = settings.host("HOST") else "127.0.0.1"
  port = settings.port("PORT") else 8080
  var start = State {}
  for name in ["first", "second"] { start.games.put(name, Board(setup: [(1, at(0)), (2, at(1))])) }
  with Games = shared_state.new(start, State.visit_tables) {
    http.serve(host, port, http.Config {}, auth.no_sign_in, http.json_errors, router => {
      router.read("GET /:name", (_: http.Anyone, name: Text) => http.text(200, describe(name)))
      router.write("POST /:name", (_: http.Anyone<http.NoLimit>, name: Text) => {
        leapfrog(name)
        http.text(200, "moved")
      })
    })
  }
}
