# Notes

## Open questions about the spec
1. Does every move have to be quick on a board of many thousands of tiles? The spec asks for quick moves, and also for each repetition to be confirmed against the actual position. As built, a move that comes back to a much earlier position by another way compares every tile, which can take a millisecond or two with 80,000 of them. The alternatives are to trust the fingerprint on such boards, which would break rule 2, or to keep a shared tree of positions, which would slow every move.

## Rules that must always hold
1. Sliding the whole arrangement never changes its fingerprint, or which position it counts as.
2. Positions that differ in a tile, in the order of a stack or in whose turn it is are never taken for the same one, even if their fingerprints collide.
3. No repetition is missed: a position's count is the number of times that it has stood in this game.
4. Undo restores the tiles, the turn, the fingerprint and every count exactly.
5. No tile is lost, doubled or changed, and each cell shows what was put there, however far the game has wandered.
6. A move that's refused changes nothing.
7. A correct program that imports the package can be released, on a machine that has never seen the package.
8. The released program gives the same answers as the plain build.

## Other rules
- Counts follow only the present line of play. A `Memo`, which undo doesn't touch, remembers other branches.
- A turned or mirrored arrangement is a different position.
- Tiles in hand aren't part of a position. A game in which the board doesn't determine them has to compare them itself.
- The position that a game starts in counts as its first occurrence. The partial setups before it don't.
- Each move makes a position that's counted, even a pass or one in the middle of a turn.
- Moving a tile to the cell that it's on is allowed, and has a pass's effect.
- A move takes only the top tile of a stack. There's no move for a whole stack.
- The number of players isn't part of a position, so boards with different numbers can have the same one.
- A game needs at least one player, and has to start on the turn of one of them. `repeats(n)` needs a game of at least n moves. Breaking either is the caller's bug, and panics.
