# Reviews

## 2027-01-09, at 6ced292
There are three bugs: one stops a release, and two are slow. I found no wrong answer.

### Bugs, worst first
**1. A correct program can't be released if its claim names a call that it never makes.** Put this in src/main.stet of a new project (`stet new game tool empty`, then `stet add DIR games/hextable`).

```
import games/hextable { Board, Cell }

fn is_stuck(board: Board, cell: Cell) -> Bool {
  claim result == board.pins().has(cell)

  board.is_pinned(cell)
}

fn main() { Console.print("{is_stuck(Board(), Cell { q: 0, r: 0 })}") }
```

- Right: it's released, by rule 7 of NOTES.md. The claim follows at once from those on `pins` and `is_pinned`.
- Seen: it builds and prints `false`, but `stet release` fails with "src/main.stet:4: not proved: the prover wasn't run on it, because it assumes a claim that isn't confirmed". Running `stet prove deps` first doesn't help.
- If `main` also prints `Board().pins().size`, the same claim is proved and the program is released. Claims that name `rim`, `is_pinned`, `slides`, `group_count` or `repeats` fail in the same way, and pass with such a call. Even `claim result == (board.group_count() == board.group_count())`, on a function that returns `true`, fails.
- A claim that names `height` is released without a call, and so was a claim of the same shape about a toy package. I don't know whether the package or the toolchain is at fault.

**2. A slide of one step takes time for each tile on the table, even where `is_pinned` doesn't.** Set up a solid field, with a tile at each (q, r) from (0, 0) to (999, 999), and call `slides(cell, steps: 1, climbs: true)` for each tile, as README.md's `legal_moves` does for a beetle.
- Right: a few seconds in all. README.md says that these slides take "as for `is_pinned`", and calling that for each of the million tiles takes 0.16 s in all.
- Seen: the right lists, in 301 s, from a released program. Each call takes 0.3 ms, with climbing or without, against about 1 µs on 10,000 tiles.
- It stays at 0.3 ms after all but a corner of 33 by 33 tiles have been removed. On a new board with those 1,089 tiles it's under 1 µs.

**3. One strict move can take over a minute, on cells that were chosen to crowd the hash table.** Set up a tile on each of the first 524,288 cells (q, 0), from q = 0 up, for which `hash_of(cell) >> 56 == 0`, with `hash_of` from test/large-together.stet. Then call `play_strict(:place(1, cell))` for the cell southeast of the first tile.
- Right: seconds at most. NOTES.md promises that for a strict move on up to a million tiles, "however they lie".
- Seen: it's accepted after 81 s, in a released program. With 131,072 such tiles it takes 5 s. `group_count` on the larger board takes 0.2 s.
- This takes cells that were picked on purpose. None of the ordinary layouts below was slow to set up.

### For the owner to decide
README.md or NOTES.md names each of these, or says where it comes from.
- **A pinned tile can't climb.** In the row (0, 0), (1, 0), (2, 0), `slides` from (1, 0) with climbing is empty, though the ticket says that "the top tile of any occupied cell can slide". This is the open question in NOTES.md.
- **Two orders of a stack can share a fingerprint.** Tiles 297372882 and 305772938 on one cell give 1134169709765665836 in either order. `has_same_position` tells them apart, so only a caller that keys its own table by `fingerprint()` would confuse them.
- **Crowded cells make a board slow to set up.** `Board(setup: …)` took 8 s for the 131,072 tiles of bug 3, and 114 s for the 524,288, where a million ordinary ones take 0.1 s. No time is promised for this. It matters if positions come from strangers.
- **Importers can't use the laws in proved.stet.** A program that claims for itself that a strict move adds no group, that climbing takes no cell out of a list, or that a slide ends on the rim, isn't released, since no proof is found. I gave those claims no proof steps. One that claims that a listed slide is accepted is released.

### What else I tried
- I compared a plain build and a release with a model in Python that I wrote for this review, over 1,600 random games with 530,000 moves and 190,000 lists of slides. They agreed on every stack, count, comparison, memo, undo, refusal, group, pin, rim and slide, and fingerprints matched just when positions did. The games had 0 to 300 tiles at the start, tall stacks, many identical tiles, the largest tile and player numbers, far jumps, retraced moves, and cells at the limits of the grid.
- I timed the calls for groups, pins, the rim and slides on a million tiles in 23 more layouts, among them a comb, a honeycomb, tall stacks, the grid's edge and 15 strides. None took 2 s. Seven games of 1 to 5 million moves, with long laps, many players and drift, each took under 2 s.
- I released importers that have `must only panic explicitly`, that share a memo of boards among four tasks, and that are libraries for JavaScript, Wasm and Python. Five random games gave the same answers natively, as JavaScript and as Wasm.
- A release still panics for slides of 0 or 7 steps, a game of no players, and `repeats` past the last move.

## 2027-01-09, at c7c034c
This looks where the review above didn't. There are two more bugs: one stops a build, and one is slow. I found no wrong answer. The code hasn't changed, so I didn't try that review's three bugs again.

### Bugs, worst first
**1. A web page can't keep a `Board` or a `Memo` in a `var`, and a server can't keep a `Board` in `shared_state`.** Put this in site/src/app.stet of a new project (`stet new game web`, then `stet add DIR games/hextable`), and remove the sample's app.tests.

```
import games/hextable { Board }

var board = Board()

view Page() {
  <button on.click={_ = @board.undo()}>"{@board.move_count()}"</button>
}
```

- Right: it builds and is released, by rule 7 of NOTES.md. A board borrows nothing from its caller, and this same page is released with the package at 710a828.
- Seen: `stet build` and `stet release` both fail with "view: A var can't hold a borrowed value". `stet check` says the same of a `Board?`, a `Frozen<Board>`, a record that has a board, and a `Memo<Int>`. A page that keeps only a list of moves, and replays them on a new board each time, is released.
- With `type State { games: Table<Text, Board> = Table() }`, the line `locked port Games = SharedState<State>` fails with "type-shape: `current_state` can't be an operation, because an `edit` parameter contains a borrow".
- Both pass the check with the package at 194ad8c. The page fails from the next commit, 8902fa1.

**2. Going back the way a game came takes minutes, unless the turns happen to line up.** This builds a row and takes it apart again, as test/large.stet does with two players.

```
var board = Board(players: 3)
for q in 0..500_000 { board.play(:place(u32(q), Cell { q: i32(q), r: 0 })) }
for q in reverse 0..500_000 { board.play(:remove(Cell { q: i32(q), r: 0 })) }
```

- Right: about a second. README.md says that on more than 256 tiles, "a game stays quick as it goes around a cycle of different positions, or back the way it came". With `players: 2` it takes 0.8 s.
- Seen: 150 s, in a released program. Twice the tiles take four times as long. Four players are slower still. Two players who each make two moves a turn, by `keeps_turn`, took 263 s for such a row. The numbers of repetitions were right.
- It's also slow to take back a move that slides the arrangement, though README.md says that "every kind of move, played again or taken back" is confirmed by comparing the moves. With `players: 1`, set up tile 0 on (0, 0) to (499999, 0), and move the tile at (0, 0) to (500000, 0) and back, 1,000 times. That takes 49 s, against 0.4 ms with two players.

### For the owner to decide
- **An importer with `must not panic` can't be released, even if it only calls `height`.** The release finds "an unproved guard at deps/games.hextable/core/layout.stet:382", though README.md says that the call is proved not to panic. `pins`, `play` and `slides` are rejected too. Without that line, `claim never panics` on the caller of `height` is proved. A caller of `slides(from)` has to add `except ["deep recursion"]`. Does rule 7 cover such programs?
- **A tile that wanders on a large board is slow,** as NOTES.md allows for repetitions. A million random steps of one tile, on top of a field of 1,000 by 1,000, took 131 s. 64% of them repeated a position.
- **Positions that share a fingerprint make a memo slow.** The review above gives two tiles whose order the fingerprint misses. Stacking them in every order on 16 cells makes 65,536 positions with one fingerprint. Putting those in a memo took 131 s, against 0.1 s with other tiles, and all were told apart. It takes tile numbers that were picked on purpose.
- **`stet publish` passes, but prints 11 `malformed-claim` errors,** about claims that use core/proofs/. It says that importers therefore have to prove the package's claims for themselves. README.md gives the time that this adds to a first release.

### What else I tried
- The last ticket's "no slower" holds for bench/together.stet as it was before climbing. It runs 0.1% more instructions, with the same sums, and its times are within the noise.
- I checked counts, `repeats`, undo and a memo against positions written out as text, over 85,000 moves with 61,000 repetitions. The games had one to five players, kept turns, crawling rows, retraced moves, and sizes on each side of 64 and 256 tiles. A release, a plain build and builds with `--dev`, `--min` and `--no-avx512` all agreed, including on fingerprints and the sizes of the lists.
- I released a server that makes a board for each request, a package that wraps this one, a C library of that, and README.md's second example from the published archive with an empty cache. I also released programs with a board and a memo as constants, and with claims of their own about a recursive search, `Memo.get` and a type that holds a board.
- The demo's 6,377 positions match a search in Python.
- I didn't run any page or JavaScript build.
