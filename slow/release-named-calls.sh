#!/bin/sh
# A program's claims can name every call, whichever one it makes. Each program here makes just one,
# or none, and is given its board, as a package that wraps this one would be. They share a project
# and a cache, and take several minutes. Run it from the package's folder.
set -eu
. importers/project.sh

# A claim can name these, since they edit nothing.
questions='Board().turn()
board.is_occupied(cell)
board.height(cell)
board.top(cell)
board.tile_at(cell, 1)
board.neighbors(cell)
board.fingerprint()
board.occurrences()
board.repeats(0)
board.has_same_position(board)
board.group_count()
board.is_pinned(cell)
board.pins()
board.rim()
board.slides(cell)
board.slides(cell, steps: 2, climbs: true)
Memo<Int>().size()
memo.get(board)'

changes='board.play(:pass)
board.play_strict(:pass)
board.undo()
memo.put(board, 1)'

enter_new_project tool empty
printf '%s\n' 0 "$questions" "$changes" | while read -r call; do
  echo "making only $call"
  cat > src/main.stet <<END
import games/hextable { Board, Cell, Memo }

pub fn make_one(edit board: Board, edit memo: Memo<Int>, cell: Cell) {
  _ = (board, memo, cell)
  _ = $call
}

pub fn name_all(board: Board, memo: Memo<Int>, cell: Cell) {
$(echo "$questions" | sed 's/.*/  claim & == &/')
}

fn main() {}
END
  release_without_long_search
done
