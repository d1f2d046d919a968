# hextable

A Stet package for games whose stacked hexagonal tiles form their own board. It keeps the occupied cells in a flat hash table, plays and undoes moves, and counts repeated positions, even ones that have drifted across the table. It knows no game's rules: any tile can go on any cell.

A *position* is the stacks and whose turn it is. Sliding the whole arrangement leaves it the same position. Turning or mirroring it, reordering a stack or changing the turn makes another.

Add it with `stet add DIR games/hextable`, where DIR is this folder.

```stet
import games/hextable { Board, Cell, Tile }

const ant: Tile = 1
const beetle: Tile = 2

fn main() {
  var board = Board(setup: [(ant, Cell { q: 0, r: 0 }), (beetle, Cell { q: 1, r: 0 })])

  // The two tiles leapfrog, and end up as they began but two cells to the east.
  board.play(:move(Cell { q: 0, r: 0 }, Cell { q: 2, r: 0 }))
  board.play(:move(Cell { q: 1, r: 0 }, Cell { q: 3, r: 0 }))
  Console.print("{board.occurrences()}")  // 2

  _ = board.undo()
  Console.print("{board.occurrences()}")  // 1
  Console.print("{board.neighbors(Cell { q: 2, r: 0 }).has(:west)}")  // true
}
```

demo/main.stet playtests a toy game, with a move generator and a search to start from. Build it with `stet build demo/main.stet -o tmp/demo`.

## Calls
A `Cell` has axial coordinates `q` and `r`, which are any i32s. `cell.neighbor(direction)` is none only beyond that range. A `Tile` is any u32, and tiles with the same number are interchangeable, so let the number say whose tile it is. Players and a stack's levels count from 0.

| Call | What it does |
|-|-|
| `Board(players, setup, turn)` | Starts a game. By default it has two players, no tiles, and player 0 to move. |
| `play(move)` | Plays `:place(tile, cell)`, `:move(from, to)`, `:remove(cell)` or `:pass`, and gives the turn to the next player, unless you add `keeps_turn: true`. It fails with `EmptyCell` if there's no tile to take. |
| `undo()` | Takes back the last move and returns it, or none at the start. |
| `is_occupied(cell)`, `height(cell)`, `top(cell)`, `tile_at(cell, level)` | Look at a stack. |
| `neighbors(cell)` | Returns the directions that have an occupied neighbor, with `has(direction)`, `count()` and `bits`. |
| `pieces()`, `turn()`, `move_count()` | Give every tile with its cell and level, the player to move, and the length of the game. |
| `occurrences()` | Says how often this position has stood in the game, including now. Undone moves don't count. |
| `repeats(n)`, `has_same_position(other)` | Compare the position with the one after n moves, or with another board's. |
| `fingerprint()` | Returns a 61-bit hash of the position. Different positions can share one, by rare chance or by design. |
| `Memo<T>()`, with `put(board, value)`, `get(board)` and `size()` | Remembers a value for each position across undos, so that a search can skip what another branch reached. |

Only `fingerprint()` can mistake one position for another. The other calls confirm each match against the tiles.

## How it works, and how fast
The hash is the sum of key(tile, level) · x^q · y^r over the tiles, modulo 2^61 − 1. A move changes two terms. Multiplying by x^−q · y^−r for the tiles' mean cell, which comes from running totals, shifts it to a common origin.

So a move and an undo take constant time on average, whatever the number of tiles. A move that repeats a position also confirms it, from a journal of where each tile used to be. That takes one lookup for each tile, however long ago it was, or for each move since then if those are fewer and nothing slid. A `Memo` copies the tiles of each new position, and compares them all on a hit.

These times are from bench/main.stet, on one core of an AMD EPYC.

| | 28 tiles | 28 tiles, 2 billion cells away | A million tiles |
|-|-:|-:|-:|
| `height` | 6 ns | 5 ns | 15 ns |
| `neighbors` | 12 ns | 12 ns | 100 ns |
| A move and its undo | 56 ns | 67 ns | 520 ns |
| Two moves that repeat a position, and their undos | 130 ns | 150 ns | 640 ns |

A game's history takes 100 to 200 bytes a move. Tiles, moves and a memo's positions are counted in 32 bits, so going past about four billion of any of them panics.

## What's proved
These are about calls that return. That none panics is only tested.
- A move is refused exactly when it takes a tile from a cell that the board reports as empty, and then it changes nothing.
- If it's one of the players' turns, a move gives the turn to the next, or keeps it if asked to.
- Undoing the move that was just played restores the turn, the fingerprint and the number of moves. With no move to undo, `undo` changes nothing.
- Changing only the turn always changes the fingerprint.
- The hash's addition, subtraction and multiplication are exact modulo the prime. If the totals of the coordinates slide, the origin slides by the same distance.
- A cell's neighbor is one step away, and the opposite direction leads back.

## What's only tested
Random games, including some at the limits of the grid, are compared with a plain version that copies every position (tests/). That checks:
- that each cell shows the right stack and neighbors
- that sliding never changes a fingerprint or an identity, and that stack order does
- that counts, comparisons and memos are right. Other tests check this with colliding fingerprints, including two real positions that share one
- that undo restores the tiles, their order in `pieces()` and the counts.

test/large.stet plays and undoes games of up to two million moves, a field of a million tiles and a stack of half a million.
