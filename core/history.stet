// The moves of a game, kept so that they can be undone, and so that any earlier position can be
// compared with the present one. A move takes 12 bytes. Now and then there's also a checkpoint,
// which copies the pieces, so that an earlier position is never more than a short rewind away.

import ./hex { Cell, Offset }
import ./piece { Piece }
import ./spots { Index }

// `stepped` is a move that fits in a Step, as nearly all do, and `jumped` is any other.
table Kind | records: Int | added_pieces: Int {
  stepped  | 0            | 0
  jumped   | 1            | 0
  placed   | 0            | 1
  removed  | 2            | -1
  passed   | 0            | 0
}

// The other fields are only for `stepped`. Its cells are measured from the center that the position
// had, so the same move in the same position has the same cells wherever that lies.
type Step {
  kind: Kind,
  from_level: u8 = 0,
  index: u16 = 0,
  from: Nearby = Nearby { dq: 0, dr: 0 },
  to: Nearby = Nearby { dq: 0, dr: 0 },
}

type Nearby { dq: i16, dr: i16 }

// This piece had this index. A jump records one of these. A removal records two: the last piece,
// whose index changes, and then the one that was removed.
type Record { index: Index, piece: Piece }

// A moment in the game, as the number of steps, records and pieces that there were then.
type Mark { steps: Size, records: Size, pieces: Size }

type Checkpoint { mark: Mark, pieces: List<Piece> }

// The first checkpoint is the game's start. No rewind begins there, so it has no pieces.
// `newest` is the last one's mark, which every move and undo looks at.
pub type History {
  steps: List<Step>,
  records: List<Record>,
  checkpoints: List<Checkpoint>,
  newest: Mark,
}

// What a move did, in the terms that reversing it needs.
pub type Change = moved(Cell, Cell) | placed | removed(Index, Piece) | passed

pub fn History.new(piece_count: Size) -> History {
  start = Checkpoint { mark: Mark { steps: 0, records: 0, pieces: piece_count }, pieces: [] }
  History { steps: [], records: [], newest: start.mark, checkpoints: [start] }
}

pub inline fn History.size(self) -> Size { @steps.size }

// Each of these four is called after its move, with the pieces as they are then.
pub inline fn History.add_move(
  edit self,
  pieces: [Piece],
  index: Index,
  before: Piece,
  to: Cell,
  origin: Cell,
) {
  step = short_step(index, before, to, origin) else {
    @records.push(Record { index, piece: before })
    Step { kind: :jumped }
  }

  @push(step, pieces)
}

pub fn History.add_placement(edit self, pieces: [Piece]) { @push(Step { kind: :placed }, pieces) }

pub fn History.add_removal(edit self, pieces: [Piece], index: Index, removed: Piece) {
  @records.push(Record { index: Index(pieces.size), piece: pieces.get(index) else removed })
  @records.push(Record { index, piece: removed })
  @push(Step { kind: :removed }, pieces)
}

pub fn History.add_pass(edit self, pieces: [Piece]) { @push(Step { kind: :passed }, pieces) }

// Forgets the last move, and says what it did. `pieces` are as it left them.
pub inline fn History.pop(edit self, pieces: [Piece]) -> Change {
  require @size() > 0

  if @newest.steps == @steps.size { @retreat_checkpoint() }
  step = @steps.pop() else panic("there's a move to forget")
  match step.kind {
    :stepped => :moved(step.reversed(pieces[step.index]).cell, pieces[step.index].cell)
    :jumped => {
      record = @pop_record()
      :moved(record.piece.cell, pieces[record.index].cell)
    }
    :placed => :placed
    :removed => {
      record = @pop_record()
      _ = @pop_record()
      :removed(record.index, record.piece)
    }
    :passed => :passed
  }
}

// Returns true if the last move is known to be the one that was played after that many moves, with
// the cells of each measured from the center of its position.
pub inline fn History.last_move_is_like(self, move_count: Size) -> Bool {
  (last, other) = (@steps[@steps.size - 1], @steps[move_count])
  last.kind == other.kind
    and last.kind is :stepped | :passed
    and last.from == other.from
    and last.to == other.to
}

// Returns true if there have been only a few moves since then, and they've put each piece that they
// moved back where it was. Most repetitions are like that, and this needs no copy of the pieces.
pub fn History.has_cancelled_since(self, move_count: Size, present: [Piece]) -> Bool {
  steps = @steps[move_count..]
  if steps.size > 6 or not steps.all(step => step.kind is :stepped | :passed) { return false }
  for step in steps {
    if step.kind is :passed { continue }
    var piece = present[step.index]
    for other in reverse steps {
      if other.kind is :stepped and other.index == step.index { piece = other.reversed(piece) }
    }

    if piece != present[step.index] { return false }
  }

  true
}

// Returns the pieces as they were after that many moves, given the present ones.
pub fn History.pieces_after(self, move_count: Size, present: [Piece]) -> List<Piece> {
  later = @checkpoints.partition_point(checkpoint => checkpoint.mark.steps <= move_count)
  var then = @checkpoints.get(later) else Checkpoint { mark: @now(present), pieces: present }
  then.rewind(@steps, @records, move_count)
  then.pieces
}

// Returns only the pieces that have been touched since then, as they were, or none if the number of
// pieces has changed. It takes time for each move, but not for each piece.
pub fn History.touched_since(self, move_count: Size, present: [Piece]) -> List<Piece>? {
  var touched = Map<Index, Piece>()
  mark = rewind(@steps, @records, @now(present), move_count, (index, was) => {
    edit piece = touched.get_or_insert(index, present.get(index) else no_piece)
    piece = was.before(piece)
  })

  if mark.pieces != present.size { return none }
  touched.filter_map((index, piece) => if index < present.size { piece } else { none })
}

inline fn short_step(index: Index, before: Piece, to: Cell, origin: Cell) -> Step? {
  // Nothing is cut off.
  claim if result is some(step) {
    step.index == index
      and step.from_level == before.level
      and origin.q + step.from.dq == before.cell.q
      and origin.r + step.from.dr == before.cell.r
      and origin.q + step.to.dq == to.q
      and origin.r + step.to.dr == to.r
  }

  (start, end) = (origin.offset_to(before.cell), origin.offset_to(to))

  // One test covers them all, since each fits just if it has no bit above the 16th.
  offsets = (start.dq + 32_768) | (start.dr + 32_768) | (end.dq + 32_768) | (end.dr + 32_768)
  if ((offsets | Int(index) | (Int(before.level) << 8)) >> 16) != 0 { return none }
  Step {
    kind: :stepped,
    from_level: u8.wrap(before.level),
    index: u16.wrap(index),
    from: Nearby { dq: i16.wrap(start.dq), dr: i16.wrap(start.dr) },
    to: Nearby { dq: i16.wrap(end.dq), dr: i16.wrap(end.dr) },
  }
}

// Returns the piece that this step moved, as it was before.
inline fn Step.reversed(self, after: Piece) -> Piece {
  q = Int(after.cell.q) - @to.dq + @from.dq
  r = Int(after.cell.r) - @to.dr + @from.dr
  Piece { tile: after.tile, cell: Cell { q: i32(q), r: i32(r) }, level: @from_level }
}

inline fn History.now(self, present: [Piece]) -> Mark {
  Mark { steps: @steps.size, records: @records.size, pieces: present.size }
}

fn History.pop_record(edit self) -> Record { @records.pop() else panic("the move left a record") }

inline fn History.push(edit self, step: Step, pieces: [Piece]) {
  @steps.push(step)
  if has_spacing(@newest, @now(pieces), 2) { @add_checkpoint(pieces) }
}

// Checkpoints are about two moves apart for each piece. So copying one takes constant time and
// space for each move, and rewinding from one takes about as long as comparing the pieces does.
inline fn has_spacing(earlier: Mark, later: Mark, moves_per_piece: u8) -> Bool {
  later.steps - earlier.steps >= moves_per_piece * (min(earlier.pieces, later.pieces) + 8)
}

fn History.add_checkpoint(edit self, pieces: [Piece]) {
  @newest = @now(pieces)
  @checkpoints.push(Checkpoint { mark: @newest, pieces })
}

// Takes the newest checkpoint back one move. It's only dropped at half of the usual spacing, since
// a search that kept crossing that line would otherwise copy the pieces each time.
fn History.retreat_checkpoint(edit self) {
  var checkpoint = @checkpoints.pop() else panic("there's a checkpoint after the start")
  checkpoint.rewind(@steps, @records, checkpoint.mark.steps - 1)
  earlier = @checkpoints[@checkpoints.size - 1].mark
  @newest = if has_spacing(earlier, checkpoint.mark, 1) { checkpoint.mark } else { earlier }
  if @newest != earlier { @checkpoints.push(checkpoint) }
}

// Stands in for a piece that a rewind is about to bring back.
const no_piece = Piece { tile: 0, cell: Cell { q: 0, r: 0 }, level: 0 }

fn Checkpoint.rewind(edit self, steps: [Step], records: [Record], move_count: Size) {
  edit pieces = @pieces
  @mark = rewind(steps, records, @mark, move_count, (index, was) => {
    if index >= pieces.size { pieces.grow_to(index + 1, no_piece) }
    pieces[index] = was.before(pieces[index])
  })

  pieces.truncate(@mark.pieces)
}

// How to tell what a piece was before a move.
type Was = by_step(Step) | recorded(Piece)

inline fn Was.before(self, after: Piece) -> Piece {
  match self {
    :by_step(step) => step.reversed(after)
    :recorded(piece) => piece
  }
}

// Goes back from a mark until that many moves are left, and returns the mark there. `revert` is
// told of each change to a piece, newest first.
inline fn rewind(
  steps: [Step],
  records: [Record],
  from: Mark,
  move_count: Size,
  revert: fn(Index, Was),
) -> Mark {
  var record_count = from.records, piece_count = from.pieces
  for step in reverse steps[move_count..from.steps] {
    if step.kind is :stepped {
      revert(step.index, :by_step(step))
      continue
    }

    earlier = record_count - step.kind.records
    for record in reverse records[earlier..record_count] {
      revert(record.index, :recorded(record.piece))
    }

    record_count = earlier
    piece_count -= step.kind.added_pieces
  }

  Mark { steps: move_count, records: record_count, pieces: piece_count }
}
