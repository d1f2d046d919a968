// For games whose tiles have to stay in one piece, and move by sliding around its edge.
//
// Each answer is worked out from the tiles when it's asked for, so a game that never asks pays
// nothing, and there's nothing for an undo to restore.

part of hextable

// Two occupied cells are in one group if a chain of adjacent occupied cells joins them.
pub fn Board.group_count(self) -> Int {
  claim never panics
  claim terminates
  claim result == groups_in(cells_of(@pieces()))

  groups.count(@game.layout)
}

// A cell is pinned if taking away its top tile would leave more groups than there are now. So an
// empty cell, or a stack of two or more, never is.
pub fn Board.is_pinned(self, cell: Cell) -> Bool {
  claim never panics
  claim terminates
  claim result == is_pin(@pieces(), cell)

  groups.is_pinned(@game.layout, cell)
}

// Lists the pinned cells. This and the other lists have each cell once, ordered by r and then q.
pub fn Board.pins(self) -> List<Cell> {
  claim never panics
  claim terminates
  claim is_in_order(result) and every cell: Cell { result.has(cell) == is_pin(@pieces(), cell) }

  pins.list(@game.layout)
}

// Lists the empty cells that are adjacent to an occupied one, including enclosed holes.
pub fn Board.rim(self) -> List<Cell> {
  claim never panics
  claim terminates
  claim is_in_order(result)
    and every cell: Cell { result.has(cell) == is_on_rim(cells_of(@pieces()), cell) }

  rim.list(@game.layout)
}

// Lists the cells where a slide from this one can end: a slide of any length, or of exactly
// `steps`. Only a tile that's alone on its cell, and isn't pinned, can slide.
//
// The tile counts as off the table for the whole slide. Each step goes to an adjacent empty cell,
// and exactly one of the two cells that are adjacent to both of its ends is occupied. A slide never
// enters a cell twice, or returns to its start.
//
// With `climbs`, the top of a stack can slide too, and a step may go to any adjacent cell. Its
// level is the greater of the heights of its ends. At level 0 the rule above applies, and at a
// higher one the step is allowed unless both cells that are adjacent to its ends are higher than
// that. A pinned tile still can't slide.
pub fn Board.slides(self, from: Cell, steps: Int? = none, climbs: Bool = false) -> List<Cell> {
  require if steps is some(count) { 1 <= count <= 6 }
  claim never panics except ["deep recursion"]
  claim terminates
  claim is_in_order(result) and every to: Cell {
    result.has(to) == can_slide(@pieces(), from, to, steps, climbs)
  }

  slides.list(@game.layout, from, steps, climbs)
}

// Why a strict move was refused. If several apply, it's the first.
pub type Reason =
  | empty   // It takes a tile from an empty cell.
  | pinned  // It takes the tile of a pinned cell, even if that would join things up where it lands.
  | apart   // The tile would land neither on nor beside another, and there's another on the table.

// The cell is the one that the tile would leave, or for `apart` the one where it would land.
pub data Refusal { reason: Reason, cell: Cell }

Refusal is Shown {
  fn text(self) -> Text {
    place = "({@cell.q}, {@cell.r})"
    match @reason {
      :empty => "there's no tile at {place}"
      :pinned => "the tile at {place} is pinned"
      :apart => "a tile at {place} would be apart from the others"
    }
  }
}

// Why a strict move is refused, for claims.
pub spec fn Move.refusal_in(self, pieces: [Piece]) -> Refusal? {
  if self is :move(from, _) | :remove(from) {
    if height_in(pieces, from) == 0 { return Refusal { reason: :empty, cell: from } }
    if is_pin(pieces, from) and self != :move(from, from) {
      return Refusal { reason: :pinned, cell: from }
    }
  }

  match self {
    :place(_, to) if is_apart(cells_of(pieces), to) => Refusal { reason: :apart, cell: to }
    :move(from, to) if to != from and is_apart(cells_left(pieces, from), to) => Refusal {
      reason: :apart,
      cell: to,
    }
    else => none
  }
}

// Plays a move as `play` does, unless there's a `Reason` to refuse it. It needn't be a slide. A
// pass is always accepted, and so is moving a tile to the cell that it's on.
pub fn Board.play_strict(edit self, move: Move, keeps_turn: Bool = false) fails Refusal {
  claim never panics except [too_many]
  claim terminates
  claim fails == (move.refusal_in(old @pieces()) is not none)
  claim if fails Refusal { reason, cell } {
    move.refusal_in(old @pieces()) == Refusal { reason, cell }
  }

  claim if fails { identical(self, old self) }
  claim if succeeds {
    @turn() == if keeps_turn { old @turn() } else { (old @turn() + 1) % @players }
  }

  claim if succeeds { move.leads_to(@pieces(), old @pieces()) }
  claim if succeeds { @line == old @line + [@position()] }
  claim @players == old @players

  if @refusal(move) is some(refusal) { fail refusal }
  @play(move, keeps_turn) catch _ { panic("a move from an empty cell was refused") }
}

fn Board.refusal(self, move: Move) -> Refusal? {
  claim never panics
  claim terminates
  claim result == move.refusal_in(@pieces())

  match move {
    :place(_, to) => @refusal_to_land(to, from: none)
    :move(from, to) if from == to and @is_occupied(from) => none
    :move(from, to) => @refusal_to_take(from) else @refusal_to_land(to, from)
    :remove(from) => @refusal_to_take(from)
    :pass => none
  }
}

fn Board.refusal_to_take(self, cell: Cell) -> Refusal? {
  if not @is_occupied(cell) { return Refusal { reason: :empty, cell } }
  if @is_pinned(cell) { Refusal { reason: :pinned, cell } } else { none }
}

// `from` is the other cell that the tile comes from, unless it's new.
fn Board.refusal_to_land(self, cell: Cell, from: Cell?) -> Refusal? {
  spec others = if from is some(start) { cells_left(@pieces(), start) } else { cells_of(@pieces()) }
  proved require if from is some(start) { start != cell and height_in(@pieces(), start) > 0 }
  claim never panics
  claim terminates
  claim result == if is_apart(others, cell) { Refusal { reason: :apart, cell } } else { none }

  proof if from is some(start) { chains.leaves_a_tile(@pieces(), start) }
  if @is_occupied(cell) or @pieces().size == Int(from is not none) { return none }
  var around = @neighbors(cell)
  proof chains.shows_the_sides(@pieces(), cell, around)
  if from is some(start) and @height(start) == 1 { around = hex.leaving_out(around, cell, start) }
  proof chains.is_apart_with_no_side(others, cell, around)
  if around.bits == 0 { Refusal { reason: :apart, cell } } else { none }
}
