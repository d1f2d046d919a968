# hextable

This Stet package is a playing surface for games whose stacked hexagonal tiles form their own board. It's for programs that playtest or search such games. It plays and undoes moves quickly, and tells you when a position has stood before, even if it has drifted across the table. It knows no game's rules, so any tile can go on any cell. If your game's tiles have to stay in one piece, it can also say which are pinned and where they can slide or climb.

## Getting started
Add the package to your project with `stet add DIR games/hextable`, where DIR is this folder. Put this in src/main.stet, and run it with `stet run src/main.stet`. The comments show what it prints.

```stet
import games/hextable { Board, Cell, Tile }

const ant: Tile = 1
const beetle: Tile = 2

fn main() {
  var board = Board(setup: [(ant, Cell { q: 0, r: 0 }), (beetle, Cell { q: 1, r: 0 })])

  // The two tiles leapfrog, and end up as they began but two cells to the east.
  board.play(:move(Cell { q: 0, r: 0 }, Cell { q: 2, r: 0 }))
  board.play(:move(Cell { q: 1, r: 0 }, Cell { q: 3, r: 0 }))
  Console.print("{board.occurrences()}")  // 2

  _ = board.undo()
  Console.print("{board.occurrences()}")  // 1
  Console.print("{board.neighbors(Cell { q: 2, r: 0 }).has(:west)}")  // true
}
```

A *position* is the stacks and whose turn it is. Sliding the whole arrangement leaves it the same position. Turning or mirroring it, reordering a stack or changing the turn makes another.

For a longer example, demo/main.stet playtests a toy game with a move generator and a search. Build it with `stet build demo/main.stet -o tmp/demo`.

## Calls
A `Cell` has axial coordinates `q` and `r`, which are any i32s. `cell.neighbor(direction)` is none only beyond that range. A `Tile` is any u32, and tiles with the same number are interchangeable, so let the number say whose tile it is. Players and a stack's levels count from 0.

| Call | What it does |
|-|-|
| `Board(players, setup, turn)` | Starts a game. By default it has two players, no tiles, and player 0 to move. |
| `play(move)` | Plays `:place(tile, cell)`, `:move(from, to)`, `:remove(cell)` or `:pass`, and gives the turn to the next player, unless you add `keeps_turn: true`. A move takes only the top tile of a stack, and fails with `EmptyCell` if there's none. |
| `undo()` | Takes back the last move and returns it, or none at the start. |
| `is_occupied(cell)`, `height(cell)`, `top(cell)`, `tile_at(cell, level)` | Look at a stack. |
| `neighbors(cell)` | Returns the directions that have an occupied neighbor, with `has(direction)`, `count()` and `bits`. |
| `pieces()`, `turn()`, `move_count()` | Give every tile with its cell and level, the player to move, and the length of the game. |
| `occurrences()` | Says how often this position has stood in the game, including now. Undone moves don't count. |
| `repeats(n)`, `has_same_position(other)` | Compare the position with the one after n moves, or with another board's. |
| `fingerprint()` | Returns a 61-bit hash of the position. Different positions can share one, by rare chance or by design. |
| `Memo<T>()`, with `put(board, value)`, `get(board)` and `size()` | Remembers a value for each position across undos, so that a search can skip what another branch reached. |

Only `fingerprint()` can mistake one position for another. The other calls confirm each match against the tiles.

## Keeping the tiles together
| Call | What it does |
|-|-|
| `group_count()` | Counts the groups, which is 0 on an empty table. Two occupied cells are in one group if a chain of adjacent occupied cells joins them. |
| `is_pinned(cell)`, `pins()` | A cell is pinned if taking away its top tile would leave more groups. An empty cell, or a stack of two or more, never is. |
| `rim()` | Lists the empty cells that are adjacent to an occupied one, including enclosed holes. |
| `slides(from)`, `slides(from, steps: n)` | List the cells where a slide can end, after any number of steps or exactly n. It panics unless n is 1 to 6. |
| `slides(from, climbs: true)` | Lets the slide go over other tiles too. It takes `steps` as well. |
| `play_strict(move)` | Plays a move as `play` does, and takes `keeps_turn` too, or fails with a `Refusal { reason, cell }` and changes nothing. |

Without climbing, only a tile that's alone on its cell, and isn't pinned, can slide. It counts as off the table until it stops. Each step goes to an adjacent empty cell. Of the two cells that are adjacent to both ends of the step, exactly one has to be occupied: with both, the gap is too narrow, and with neither, the tile loses touch. A slide never enters a cell twice, or returns to its start.

With climbing, the top tile of a stack can slide too, and a step may go to any adjacent cell, empty or not. A step's *level* is the greater of the heights of its two ends, measured with the tile off the table. At level 0, the rule above applies. At a higher level, the step is allowed unless both of the cells that are adjacent to its two ends are higher than its level, so a tile may go up or down by any amount. A pinned tile still can't slide, and a slide never returns to its start, even if tiles are left there.

A strict move needn't be a slide. It's refused for the first of these reasons that applies:
1. `:empty`: it takes a tile from an empty cell.
2. `:pinned`: it moves or removes the tile of a pinned cell, even if the tile would join things up again where it lands.
3. `:apart`: the tile would land neither on nor beside another tile, and there's another on the table. The refusal's cell is where it would land.

A pass is always accepted, and so is moving a tile to the cell that it's on. A game may mix strict and ordinary moves, and may have several groups.

Every list has each cell once, ordered by r and then q. Cells beyond the range of the coordinates count as empty, but are never listed or entered. Asking changes nothing, and only needs to read the board.

This example lists a tile's legal moves, in a game where an ant slides any distance, a spider slides exactly three steps, and a beetle takes one step, which may climb.

```stet
import games/hextable { Board, Cell, Move, Tile }

const ant: Tile = 1
const spider: Tile = 2
const beetle: Tile = 3

// Every slide is accepted as a strict move.
fn legal_moves(board: Board, from: Cell) -> List<Move> {
  tile = board.top(from) else return []
  ends = if tile == ant {
    board.slides(from)
  } else if tile == spider {
    board.slides(from, steps: 3)
  } else {
    board.slides(from, steps: 1, climbs: true)
  }

  ends.map(to => Move.move(from, to))
}

fn main() {
  (west, middle, east) = (Cell { q: 0, r: 0 }, Cell { q: 1, r: 0 }, Cell { q: 2, r: 0 })
  var board = Board(setup: [(ant, west), (ant, middle), (spider, east)])
  Console.print("{legal_moves(board, west).size}")    // 7
  Console.print("{legal_moves(board, middle).size}")  // 0
  Console.print("{legal_moves(board, east).size}")    // 2

  // A new tile can go anywhere on the rim, or on another tile.
  Console.print("{board.rim().size}")  // 10
  board.play_strict(:place(beetle, west))
  Console.print("{legal_moves(board, west).size}")  // 6

  board.play_strict(:remove(middle)) catch refusal {
    Console.print("{refusal.reason == :pinned}: {refusal}")  // true: the tile at (1, 0) is pinned
  }
}
```

## What's proved
These hold for every game, whatever its size and however far it drifts.
- **Cells.** `is_occupied`, `height`, `top`, `tile_at` and `neighbors` show just what's in `pieces()`. No two tiles are in one place, and none is in the air. A cell's six neighbors are just its adjacent cells, and the opposite direction leads back.
- **Moves.** A setup is stacked in its order. A move puts down, carries or takes away just the tile that it names, and passes or keeps the turn as asked. It's refused exactly when it takes a tile from an empty cell, and then it names that cell and changes nothing.
- **Repetitions.** `occurrences()` is the number of times that the position has stood in the game. `repeats` and `has_same_position` are true exactly when the positions are the same, even if fingerprints collide.
- **Undo.** Undoing moves restores the pieces in their order, the turn, the fingerprint and every count. If the last move changed any tile, `undo` returns that move. With no move to undo, it changes nothing.
- **Fingerprints.** A position has the same fingerprint wherever it lies and however it came about, and changing only the turn always changes it. This rests on one fact about the hash's constants, which is checked as the package is built.
- **Memos.** `get` finds the value that was stored for the same position, and nothing for any other. `put` changes that one value, and says whether the position is new. These proofs are for a `Memo<Int>`, but other types use the same code.
- **Groups, pins, the rim and slides.** Each answer is exactly what the definitions above give, and each list is in order. Each cell that's listed for a climber is reached by a slide that never passes between two stacks that are both higher than the step's level. Turning climbing on never takes a cell out of a list.
- **Strict moves.** One is refused exactly when a reason applies, and then it gives the first reason and its cell, and changes nothing. Otherwise it has the same effect as `play`. It never adds a group, except by placing a tile on an empty table. Every slide that's listed is accepted.
- **Panics and loops.** Every call that starts a game, looks at a cell, plays, undoes, compares, uses a memo or asks about groups, pins, the rim or slides comes to an end, and panics only as the limits below say. Running out of memory or stack isn't covered.

proved.stet states rules 1 to 5, 7 and 8 of NOTES.md, and what rule 9 says of climbing, in a caller's terms.

## What's only tested
- All that's said here about time and memory is only tested or measured.
- Different arrangements seldom share a fingerprint. Changing one tile, or swapping two in a stack, changes it for every tile numbered below 1,024 in a stack of up to 15. For a few pairs of very large numbers it doesn't.
- `undo` tells a pass from moving a tile to the cell that it's on.
- Each `Direction` points the way that its name says, and an `EmptyCell` or a `Refusal` has the right text.
- A program that imports the package can be released, and then answers as its plain build does.

## Limits
- A call panics if it's given a starting turn that's no player's, a move count that the game hasn't reached, or a number of steps outside 1 to 6. So a game needs at least one player.
- Going past about four billion tiles, moves or positions in a memo panics too.
- A board takes about 15 KB. Its history takes about 50 bytes a move, or up to 180 while it has more than 256 tiles.
- A search's memo takes about 35 bytes a position, besides the values. That needs positions of up to 64 tiles, numbered below 1,024, that are at most 62 cells across and 15 high. Any other position takes 16 bytes a tile.
- Boards and memos are plain data, so a page can keep one in a `var`, and a server in its shared state, as importers/page and importers/server do. A change to shared state copies the board that it edits, with its history.

## Releasing your program
Run `stet release`. The first release on a machine proves the conditions that the package's functions ask of one another, and later ones reuse those proofs. For the first example, that takes about 50 seconds on four cores, or nearly three minutes on one. Claims of your own that rest on the package's, or memos of many types, can make it twice as long.
- A program that says `must not panic` can't be released, since the package panics at its limits.
- Your claims can use those on `Board` and `Memo`, where `line` is the list of a game's positions so far. You can't import proved.stet, so a claim that repeats one of its rules may need its own proof.
- Your claims may name calls that your program never makes, so long as one of your functions takes or makes a `Board`. If none does, the release may say that a claim "assumes a claim that isn't confirmed". Put that claim on a function that has the board as a parameter. Nothing has to call it.

## Speed
An undo takes constant time on average, whatever the number of tiles, and so does a move to a new arrangement. A move that returns to an earlier one can take time for each tile. But a game stays quick as it goes around a cycle, or back the way it came, with any number of players, with kept turns, and when its moves slide the arrangement.

Groups, pins, the rim and slides are worked out at each call, so a game that never asks pays nothing. `group_count`, `pins` and `rim` take time for each tile. So may `is_pinned`, which `slides` and `play_strict` ask of the tile that leaves, so call `pins` once to ask about every tile. Beyond that question, a slide of 1 to 6 steps only looks at the cells within its reach.

No time is promised for setting up cells that were chosen to crowd the hash table, for positions that were chosen to share a fingerprint, or for the repetitions of a tile that wanders at random on a very large board.

Each time below is the median of three runs on one core of a shared Intel Xeon, where runs can differ by a factor of two. bench/playtest.stet times whole loads on a game of 28 tiles, including the caller's own work of listing the moves.

| Load | Time | Peak memory |
|-|-:|-:|
| 5,000 random games of 300 moves | 1.4 s | 0.5 MB |
| Searches of 22 million moves, with memos of 4 to 5 million positions | 4.8 s | 210 MB |
| Five games of a million moves that wander and repeat | 2.2 s | 73 MB |
| The same, with tiles that drift far apart | 4.6 s | 73 MB |

bench/main.stet and bench/together.stet give the mean times of single calls. In the second, most tiles are pinned, so the slides of one that can move take longer than the mean. For a million tiles, the rows from `group_count` on are the slowest of the twelve layouts in test/large-together.stet. A strict move's time there is that of the question about the pin, which the short slides ask too.

| Call | 28 tiles | A million tiles |
|-|-:|-:|
| `height` | 2 ns | 100 ns |
| `neighbors` | 2 ns | 280 ns |
| A move and its undo | 65 ns | 1.0 µs |
| Two moves that repeat a position, and their undos | 155 ns | 1.4 µs |
| `group_count` | 1.2 µs | 1.0 s |
| `pins` | 1.9 µs | 1.1 s |
| `rim` | 2.9 µs | 1.2 s |
| A strict move and its undo | 0.5 µs | 0.6 s |
| `is_pinned` | 0.4 µs | as for a strict move |
| `slides` of any length | 2.3 µs | 3.8 s |
| `slides` of three steps | 0.6 µs | as for a strict move |
| Climbing for any length | 4.8 µs | 4.4 s |
| Climbing for one step | 0.7 µs | as for a strict move |
| Climbing for three steps | 2.0 µs | as for a strict move |
| Climbing for six steps | 71 µs | as for a strict move |

## How it works
- **Cells** (core/layout.stet). A small position lies in a *window*, which is a flat table with a slot for each cell, and follows the tiles as they drift. Any other is in a hash table, where cells that crowd it overflow into a second one with a random seed.
- **The hash** (core/polynomial.stet) is the sum of key(tile, level) · x^q · y^r over the tiles, modulo 2^61 − 1, with q and r measured from the tiles' mean cell. A move changes two terms, and one product shifts the sum if the mean cell moves.
- **A repetition** (core/repetitions.stet) is found by its hash, and confirmed by the first of four shortcuts that works, or else by comparing every tile.
- **A memo** (core/archive.stet) keeps a position as the few pieces in which it differs from a shared copy, and compares every piece on a hit.

## The tests
Run `stet prove --thorough`, and then `stet test --thorough --scripts`.
- hextable.tests and tests/together.tests check what a caller sees, and the tests in core/ check the tables and that the shortcuts are taken. Only the benchmark shows that a memo's fetching ahead saves time.
- tests/games.tests and tests/patches.tests compare random games, and every arrangement of a small patch, with tests/plain.tests. That's a plain version which shares no definition with the code or the claims.
- The scripts test/large*.stet play games of millions of moves, and ask about a million tiles. All but test/large.stet fail if a part takes 30 seconds.
- The scripts test/release-*.sh release the examples above and the programs in importers/, each from a new project with an empty cache. They fail if any proof takes a long search. The page and the server are checked by their own tests, and their released files aren't run.
- slow/release-named-calls.sh releases a program for each call, whose claims name all the others that a claim can. It takes minutes, so run it by hand after changing a proof.
