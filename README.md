# hextable

A Stet package for games whose stacked hexagonal tiles form their own board. It keeps the occupied cells in a flat hash table, plays and undoes moves, and counts repeated positions, even ones that have drifted across the table. It knows no game's rules: any tile can go on any cell. For games whose tiles have to stay in one piece, it also says which are pinned and where they can slide or climb, and has a strict way to play.

A *position* is the stacks and whose turn it is. Sliding the whole arrangement leaves it the same position. Turning or mirroring it, reordering a stack or changing the turn makes another.

Add it with `stet add DIR games/hextable`, where DIR is this folder.

```stet
import games/hextable { Board, Cell, Tile }

const ant: Tile = 1
const beetle: Tile = 2

fn main() {
  var board = Board(setup: [(ant, Cell { q: 0, r: 0 }), (beetle, Cell { q: 1, r: 0 })])

  // The two tiles leapfrog, and end up as they began but two cells to the east.
  board.play(:move(Cell { q: 0, r: 0 }, Cell { q: 2, r: 0 }))
  board.play(:move(Cell { q: 1, r: 0 }, Cell { q: 3, r: 0 }))
  Console.print("{board.occurrences()}")  // 2

  _ = board.undo()
  Console.print("{board.occurrences()}")  // 1
  Console.print("{board.neighbors(Cell { q: 2, r: 0 }).has(:west)}")  // true
}
```

To ship such a program, run `stet release`. Its first release on a machine proves the conditions that the package's own functions ask of one another. For this example, that takes about 40 seconds on four cores, or two minutes on one. Claims of your own that rest on the package's, or memos of many types, can make it twice as long. Later releases reuse the proofs. A program that says `must not panic` can't be released, since the package panics at its stated limits.

Your claims may name calls that your program never makes, so long as one of your functions takes or makes a `Board`. If none does, as in a program with only `claim every board: Board { board.pins() == board.pins() }` and an empty `main`, the release says that the claim "assumes a claim that isn't confirmed". The package can't prevent that, since none of it is in the program (core/questions.stet says why that matters). Put the claim on a function that has the board as a parameter. Nothing has to call it.

Boards and memos are plain data, so a page can keep one in a `var`, as importers/page does, and a server in its shared state, as importers/server does. A change to shared state copies the board that it edits, with its history.

demo/main.stet playtests a toy game, with a move generator and a search to start from. Build it with `stet build demo/main.stet -o tmp/demo`.

## Calls
A `Cell` has axial coordinates `q` and `r`, which are any i32s. `cell.neighbor(direction)` is none only beyond that range. A `Tile` is any u32, and tiles with the same number are interchangeable, so let the number say whose tile it is. Players and a stack's levels count from 0.

| Call | What it does |
|-|-|
| `Board(players, setup, turn)` | Starts a game. By default it has two players, no tiles, and player 0 to move. |
| `play(move)` | Plays `:place(tile, cell)`, `:move(from, to)`, `:remove(cell)` or `:pass`, and gives the turn to the next player, unless you add `keeps_turn: true`. It fails with `EmptyCell` if there's no tile to take. |
| `undo()` | Takes back the last move and returns it, or none at the start. |
| `is_occupied(cell)`, `height(cell)`, `top(cell)`, `tile_at(cell, level)` | Look at a stack. |
| `neighbors(cell)` | Returns the directions that have an occupied neighbor, with `has(direction)`, `count()` and `bits`. |
| `pieces()`, `turn()`, `move_count()` | Give every tile with its cell and level, the player to move, and the length of the game. |
| `occurrences()` | Says how often this position has stood in the game, including now. Undone moves don't count. |
| `repeats(n)`, `has_same_position(other)` | Compare the position with the one after n moves, or with another board's. |
| `fingerprint()` | Returns a 61-bit hash of the position. Different positions can share one, by rare chance or by design. |
| `Memo<T>()`, with `put(board, value)`, `get(board)` and `size()` | Remembers a value for each position across undos, so that a search can skip what another branch reached. |

Only `fingerprint()` can mistake one position for another. The other calls confirm each match against the tiles.

## Keeping the tiles together
| Call | What it does |
|-|-|
| `group_count()` | Counts the groups, which is 0 on an empty table. Two occupied cells are in one group if a chain of adjacent occupied cells joins them. |
| `is_pinned(cell)`, `pins()` | A cell is pinned if taking away its top tile would leave more groups. An empty cell, or a stack of two or more, never is. |
| `rim()` | Lists the empty cells that are adjacent to an occupied one, including enclosed holes. |
| `slides(from)`, `slides(from, steps: n)` | List the cells where a slide can end, after any number of steps or exactly n. It panics unless n is 1 to 6. |
| `slides(from, climbs: true)` | Lets the slide go over other tiles too. It takes `steps` as well. |
| `play_strict(move)` | Plays a move as `play` does, and takes `keeps_turn` too, or fails with a `Refusal { reason, cell }` and changes nothing. |

Without climbing, only a tile that's alone on its cell, and isn't pinned, can slide. It counts as off the table until it stops. Each step goes to an adjacent empty cell. Of the two cells that are adjacent to both ends of the step, exactly one has to be occupied: with both, the gap is too narrow, and with neither, the tile loses touch. A slide never enters a cell twice, or returns to its start.

With climbing, the top tile of a stack can slide too, and a step may go to any adjacent cell, empty or not. A step's *level* is the greater of the heights of its two ends, measured with the tile off the table. At level 0, the rule above applies. At a higher level, the step is allowed unless both of the cells that are adjacent to its two ends are higher than its level, so a tile may go up or down by any amount. A pinned tile still can't slide, and a slide never returns to its start, even if tiles are left there.

A strict move needn't be a slide. It's refused for the first of these reasons that applies:
1. `:empty`: it takes a tile from an empty cell.
2. `:pinned`: it moves or removes the tile of a pinned cell, even if the tile would join things up again where it lands.
3. `:apart`: the tile would land neither on nor beside another tile, and there's another on the table. The refusal's cell is where it would land.

A pass is always accepted, and so is moving a tile to the cell that it's on. A game may mix strict and ordinary moves, and may have several groups.

Every list has each cell once, ordered by r and then q. Cells beyond the range of the coordinates count as empty, but are never listed or entered. Asking changes nothing, and only needs to read the board.

This lists a tile's legal moves, in a game where an ant slides any distance, a spider slides exactly three steps, and a beetle takes one step, which may climb.

```stet
import games/hextable { Board, Cell, Move, Tile }

const ant: Tile = 1
const spider: Tile = 2
const beetle: Tile = 3

// Every slide is accepted as a strict move.
fn legal_moves(board: Board, from: Cell) -> List<Move> {
  tile = board.top(from) else return []
  ends = if tile == ant {
    board.slides(from)
  } else if tile == spider {
    board.slides(from, steps: 3)
  } else {
    board.slides(from, steps: 1, climbs: true)
  }

  ends.map(to => Move.move(from, to))
}

fn main() {
  (west, middle, east) = (Cell { q: 0, r: 0 }, Cell { q: 1, r: 0 }, Cell { q: 2, r: 0 })
  var board = Board(setup: [(ant, west), (ant, middle), (spider, east)])
  Console.print("{legal_moves(board, west).size}")    // 7
  Console.print("{legal_moves(board, middle).size}")  // 0
  Console.print("{legal_moves(board, east).size}")    // 2

  // A new tile can go anywhere on the rim, or on another tile.
  Console.print("{board.rim().size}")  // 10
  board.play_strict(:place(beetle, west))
  Console.print("{legal_moves(board, west).size}")  // 6

  board.play_strict(:remove(middle)) catch refusal {
    Console.print("{refusal.reason == :pinned}: {refusal}")  // true: the tile at (1, 0) is pinned
  }
}
```

## How it works, and how fast
An undo takes constant time on average, whatever the number of tiles, and so does a move to a new arrangement. A move that returns to an earlier one can take time for each tile.
- **Cells.** A position of up to 64 tiles, up to 62 cells across and 15 high, lies in a *window*: a flat table with a slot for each cell, which follows the tiles as they drift. Any other position is in a hash table, which gives the same answers more slowly. Cells can be chosen to crowd that table, so any that would fill more than 64 of its slots in a row go in a second one, whose hash has a random seed. The table that counts positions scatters any crowd each time that it grows.
- **The hash** is the sum of key(tile, level) · x^q · y^r over the tiles, modulo 2^61 − 1, with q and r measured from the tiles' mean cell. A move changes two terms. If it shifts the mean cell, one product shifts the sum to match.
- **A repetition** is confirmed by rewinding from a nearby checkpoint and comparing the tiles, which takes time for each tile, however long ago it was. It takes less if the moves since then are few and nothing slid. A board of more than 256 tiles also remembers its moves. One that has been made before from the same arrangement, or that takes such a move back, is confirmed by comparing the two moves, whoever's turn it is and even if it slides the arrangement. So a game stays quick as it goes around a cycle, or back the way it came, with any number of players and with kept turns. It compares the tiles once at most for each move that found a new way to an earlier arrangement. On a smaller board, comparing moves only works for short moves and passes that are played again after a repetition.
- **A `Memo`** keeps a position as the few pieces in which it differs from a shared copy, and compares every piece on a hit. That needs a position that's in the window, with tiles numbered below 1,024. Any other is copied whole, at 16 bytes a tile. While a search runs, the memo also fetches the positions that it expects next.
- **Groups, pins, the rim and slides** are worked out from the tiles at each call, so a game that never asks pays nothing. `group_count`, `pins` and `rim` take time for each tile. So may `is_pinned`, unless the cell's neighbors form one arc, and `slides` and `play_strict` ask it of the tile that leaves. To ask about every tile, call `pins` once. Beyond that question, a slide of 1 to 6 steps only looks at the cells within its reach.

No time is promised for setting up cells that were chosen to crowd the hash table, for positions that were chosen to share a fingerprint, or for the repetitions of a tile that wanders at random on a very large board.

These times are from one core of an AMD EPYC. bench/playtest.stet times whole loads, on a game of 28 tiles, and includes the caller's own work of listing the moves.

| | Time | Peak memory |
|-|-:|-:|
| 5,000 random games of 300 moves | 1.0 s | 0.5 MB |
| Searches of 22 million moves, with memos of 4 to 5 million positions | 1.7 s | 210 MB |
| Five games of a million moves that wander and repeat | 0.9 s | 72 MB |
| The same, with tiles that drift too far apart for a window | 2.1 s | 73 MB |

bench/main.stet times single calls.

| | 28 tiles | 28 tiles, 2 billion cells away | A million tiles |
|-|-:|-:|-:|
| `height` | 0.7 ns | 0.7 ns | 20 ns |
| `neighbors` | 0.8 ns | 0.8 ns | 140 ns |
| A move and its undo | 30 ns | 30 ns | 450 ns |
| Two moves that repeat a position, and their undos | 80 ns | 80 ns | 520 ns |

The moves on a million tiles were timed before a large board remembered its moves, which adds about a fifth, and up to as much again in a game of millions of different ones.

The calls that keep tiles together were timed on an Intel Xeon, where a move and its undo take 60 ns. bench/together.stet gives the mean over every tile of a thousand positions, which have no stacks. Most of those tiles are pinned, and listing the slides of one that can move takes up to three times the mean. test/large-together.stet gives the slowest of twelve ways to lay a million tiles. In the slowest for slides, a tile can reach five million cells, or six million if it climbs.

| | 28 tiles | A million tiles |
|-|-:|-:|
| `group_count` | 0.9 µs | 0.9 s |
| `is_pinned` | 0.3 µs | 0.4 s |
| `pins` | 1.4 µs | 0.9 s |
| `rim` | 1.8 µs | 0.9 s |
| `slides` of any length | 1.2 µs | 1.7 s |
| `slides` of a few steps | 0.3 µs | as for `is_pinned` |
| Climbing, for any length | 2.4 µs | 2.4 s |
| Climbing for one step, as a beetle does | 0.3 µs | as for `is_pinned` |
| Climbing for three steps | 1.1 µs | as for `is_pinned` |
| Climbing for six steps, which tries thousands of paths | 55 µs | as for `is_pinned` |
| A strict move and its undo | 0.35 µs | as for `is_pinned` |

A board takes about 15 KB, and its history about 50 bytes a move, or up to 180 while it has more than 256 tiles. A search's memo takes about 35 bytes a position, besides the values. Tiles, moves and a memo's positions are counted in 32 bits, so going past about four billion of any of them panics.

## What's proved
These hold for every game, whatever its size and however far it drifts. They're about the answers: how long a call takes is only tested. Two positions are *the same* if they have the same turn, and shifting all the tiles of one gives those of the other.
- **Cells.** `is_occupied`, `height`, `top`, `tile_at` and `neighbors` show just what's in `pieces()`. No two tiles are in one place, and none is in the air.
- **Moves.** A setup is stacked in its order. A move puts down, carries or takes away just the tile that it names, and every other tile stays where it was. It gives the turn to the next player, or keeps it if asked to. It's refused exactly when it takes a tile from an empty cell, and then it names that cell and changes nothing.
- **Comparisons.** `repeats` and `has_same_position` are true exactly when the positions are the same, whether or not fingerprints collide.
- **Counts.** `occurrences()` is the number of times that the position has stood in the game.
- **Undo.** After any moves and undos, undoing the rest restores the pieces in their order, the turn, the fingerprint and the count of every position. If the last move changed any tile, `undo` returns that move. With no move to undo, it changes nothing.
- **Fingerprints.** The same position has the same fingerprint, wherever it lies and however it came about. Changing only the turn always changes it. That different arrangements usually have different fingerprints is only tested.
- **Memos.** `get` finds the value that was stored for the same position, and nothing for any other. `put` changes that one position's value, and says whether it's new. The proofs about memos are for a `Memo<Int>`. Other types use the same code, which never looks at the values.
- **Groups, pins, the rim and slides.** Each answer is exactly what the definitions above give for the tiles in `pieces()`, however they came to lie there. Each list has just the right cells, once each and in order.
- **Climbing.** Its lists are exact too. Each cell that's listed is reached by a slide that never passes between two stacks that are both higher than the step's level. Turning climbing on never takes a cell out of a list.
- **Strict moves.** One is refused exactly when a reason applies, and then it gives the first reason and its cell, and changes nothing. Otherwise it has the same effect as `play`, on the tiles, the turn, the counts and undo. It never adds a group, except by placing a tile on an empty table. Every slide that's listed is accepted, whether or not it climbs.
- **Panics and loops.** Every call that starts a game, looks at a cell, plays, undoes, compares, uses a memo or asks about groups, pins, the rim or slides comes to an end. None panics, unless it would go past four billion tiles, moves or memo positions, or it's given an argument that isn't allowed: a starting turn that's no player's, a move count that the game hasn't reached, or a number of steps outside 1 to 6. Running out of memory or stack isn't covered.
- **The grid.** A cell's neighbor is one step away, and the opposite direction leads back. Each adjacent cell is the neighbor in just one direction, and a neighbor is none only beyond the range of the coordinates.

The proofs about fingerprints rest on one fact that's checked as the package is built: the hash's x and y each have an inverse modulo its prime.

proved.stet states rules 1 to 5, 7 and 8 of NOTES.md, and what rule 9 says of climbing, in a caller's terms. Your program can't import that file, so a claim of your own that repeats one of those rules may need its own proof. It can use the claims on `Board` and `Memo`. In those, `line` is the list of a game's positions so far, which exists only for proofs.

## What's only tested
- That different arrangements seldom share a fingerprint. Changing one tile, or swapping two in a stack, changes it for every tile numbered below 1,024 in a stack of up to 15. For a few pairs of very large numbers it doesn't. No other answer depends on this.
- That `undo` tells a pass from moving a tile to the cell that it's on. They have the same effect.
- Which way each `Direction` points, and the text of an `EmptyCell` or a `Refusal`.
- That a program which imports the package can be released, and then answers as its plain build does. The scripts in test/ and slow/ release the examples above and each program in importers/, from a new project with an empty cache. Between them, those make every call and have memos of 17 types. The page and the server among them are checked by their own tests, and their released files aren't run. Those in slow/ take over a minute each, so run them by hand before a change lands. One of them releases a program for each call that makes only that one, and whose claims name all the others that a claim can. The prover's search differs from one program to the next, so the scripts also fail if any proof takes a long search.
- Time and memory. The claims would still hold if the window never reopened, or if a shortcut that confirms a position always said no, so tests check the window and the shortcuts for cancelled moves, cycles, moves that are taken back and memo hits. test/large.stet would take hours if a large board compared more than the tiles that a few moves touched. Only the benchmark shows that a memo's fetching ahead saves time. test/large-together.stet fails if a call on a million tiles takes 30 seconds, whether they lie in a row, a field, a ring or a tower, far apart, or so as to crowd the hash table. test/large-slides.stet, test/large-crowds.stet and test/large-retracing.stet have the same limit for millions of short slides, for strict moves on crowded cells at many sizes, for a game that crowds the table of positions, and for games that go to and fro beside half a million tiles, with 1 to 1,000 players.

Random games, including some at the limits of the grid and full-sized ones that drift in and out of the window, are also compared with a plain version that copies every position, and shares no definition with the claims (tests/). So are groups, pins, the rim, slides and strict moves, in random games and in every arrangement of a small patch. Climbing slides are compared in random games, among random stacks of up to 20, and for one step with every way to put up to three tiles on each adjacent cell. Other tests use colliding fingerprints, including real positions that share one, of which two differ only in a stack's order.

test/large.stet plays and undoes games of up to two million moves, a field of a million tiles, and a stack and rows of half a million, which crawl or are taken apart as they were built. It also fills a memo with 2.5 million positions.
