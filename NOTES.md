# Notes

## Rules that must always hold
1. Sliding the whole arrangement never changes its fingerprint, or which position it counts as.
2. Positions that differ in a tile, in the order of a stack or in whose turn it is are never taken for the same one, even if their fingerprints collide.
3. No repetition is missed or invented, whatever the number of players: a position's count is the number of times that it has stood in this game.
4. Undo restores the tiles, the turn, the fingerprint and every count exactly.
5. No tile is lost, doubled or changed, and each cell shows what was put there, however far the game has wandered.
6. A move that's refused changes nothing, whether it's strict or ordinary.
7. An accepted strict move never adds a group, except by placing a tile on an empty table.
8. Every slide that's listed, with climbing or without, is accepted as a strict move.
9. Groups, pins, the rim and slides are exactly those of the tiles as they now lie, after any moves, undos and drift. So a climbing slide never passes between two stacks that are both higher than the step's level, and turning climbing on never takes a cell out of a list.
10. A correct program that imports the package can be released on a machine that has never seen the package, and then gives the same answers as its plain build. It may be a tool, a page or a server, it may keep a board or a memo wherever plain data can be kept, and its claims may name calls that it never makes. The promise of a release doesn't cover a program that says `must not panic`, or one in which no function takes or makes a board.

## Other rules
- Tiles in hand aren't part of a position, so a game in which the board doesn't determine them has to compare them itself. Nor is the number of players, so boards with different numbers can have the same position.
- The position that a game starts in counts as its first occurrence, and the partial setups before it don't. Each move then makes a position that's counted, even a pass or one in the middle of a turn.
- Moving a tile to the cell that it's on has a pass's effect. If that cell is empty, the move is refused as empty, whether it's strict or ordinary.
- The tiles under a moving one count as other tiles. So the top of a lone stack may step down beside it, and no farther.
- With up to a million tiles, however they lie, a call for groups, pins, the rim, slides (climbing or not) or a strict move takes seconds at most.
