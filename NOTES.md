# Notes

## Open questions about the spec
- Does rule 7 cover a program that has no function that takes or makes a board, but has a claim about one? Its release can be refused, and the package can't reach into such a program. README.md gives the way around it.

## Rules that must always hold
1. Sliding the whole arrangement never changes its fingerprint, or which position it counts as.
2. Positions that differ in a tile, in the order of a stack or in whose turn it is are never taken for the same one, even if their fingerprints collide.
3. No repetition is missed or invented, whatever the number of players: a position's count is the number of times that it has stood in this game.
4. Undo restores the tiles, the turn, the fingerprint and every count exactly.
5. No tile is lost, doubled or changed, and each cell shows what was put there, however far the game has wandered.
6. A move that's refused changes nothing, whether it's strict or ordinary.
7. A correct program that imports the package can be released, on a machine that has never seen the package, whether it's a tool, a page or a server, and even if its claims name calls that it never makes. That doesn't cover one that says `must not panic`, since the package panics at its stated limits.
8. The released program gives the same answers as the plain build.
9. An accepted strict move never adds a group, except by placing a tile on an empty table.
10. Every slide that's listed, with climbing or without, is accepted as a strict move.
11. Groups, pins, the rim and slides are exactly those of the tiles as they now lie, after any moves, undos and drift.
12. A climbing slide never passes between two stacks that are both higher than the step's level, which is the greater of the heights of its two ends. Heights are measured with the tile off the table.
13. Turning climbing on never takes a cell out of a list of slides.
14. A board or a memo can be kept wherever plain data can, such as a page's var or a server's shared state, and inside a record, a list or an optional.

## Other rules
- Counts follow only the present line of play. A `Memo`, which undo doesn't touch, remembers other branches.
- A turned or mirrored arrangement is a different position.
- Tiles in hand aren't part of a position. A game in which the board doesn't determine them has to compare them itself.
- The position that a game starts in counts as its first occurrence. The partial setups before it don't.
- Each move makes a position that's counted, even a pass or one in the middle of a turn.
- Moving a tile to the cell that it's on is allowed, and has a pass's effect.
- A move takes only the top tile of a stack. There's no move for a whole stack.
- The number of players isn't part of a position, so boards with different numbers can have the same one.
- A game needs at least one player, and has to start on the turn of one of them. `repeats(n)` needs a game of at least n moves. Breaking either is the caller's bug, and panics.
- A repetition is always confirmed against the tiles, so on a very large board it may take time for each tile. But a game stays quick as it goes back the way it came, or around a cycle, with any number of players, with kept turns, and when its moves slide the arrangement.
- A strict move from an empty cell to the same cell is refused as empty, since there's no tile to stay where it is.
- A pinned tile has no slides, even with climbing.
- The tiles under a moving one count as other tiles. So the top of a lone stack may step down beside it, and no farther.
- Asking for slides of a number of steps outside 1 to 6 panics even if the cell has no tile that could slide.
- With a million tiles, however they lie, a call for groups, pins, the rim, slides (climbing or not) or a strict move takes seconds at most. So it does with any fewer, whichever cells are chosen.
- A slide of 1 to 6 steps, climbing or not, costs the question about the pin, and beyond that only depends on the cells within its reach.
- No time is promised for setting up cells that were chosen to crowd the hash table, for positions that were chosen to share a fingerprint, or for the repetitions of a tile that wanders at random on a very large board.
