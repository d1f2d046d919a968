// The moves of a game, kept so that they can be undone, and so that any earlier position can be
// compared with the present one. A move takes 12 bytes. Now and then there's also a checkpoint,
// which copies the pieces, so that an earlier position is never more than a short rewind away.

part proofs/history

import ./hex { Cell, Offset }
import ./piece { Piece }
import ./shape { are_alike, mean_q, mean_r }
import ./spots { Index }
import ./stacks { is_moved, is_placed, is_removed, is_stacked }

// `stepped` is a move that fits in a Step, as nearly all do, and `jumped` is any other.
type Kind = stepped | jumped | placed | removed | passed

// The other fields are only for `stepped`. Its cells are measured from the center that the position
// had, so the same move in the same position has the same cells wherever that lies.
type Step {
  kind: Kind,
  from_level: u8 = 0,
  index: u16 = 0,
  from: Nearby = Nearby { dq: 0, dr: 0 },
  to: Nearby = Nearby { dq: 0, dr: 0 },
}

type Nearby { dq: i16, dr: i16 }

// This piece had this index. A jump records one of these. A removal records two: the last piece,
// whose index changes, and then the one that was removed.
type Record { index: Index, piece: Piece }

// A moment in the game, as the number of steps, records and pieces that there were then.
type Mark { steps: Size, records: Size, pieces: Size }

type Checkpoint { mark: Mark, pieces: List<Piece> }

// The first checkpoint is the game's start. No rewind begins there, so it has no pieces.
// `newest` is the last one's mark, which every move and undo looks at.
pub type History {
  steps: List<Step>,
  records: List<Record>,
  checkpoints: List<Checkpoint>,
  newest: Mark,

  // The pieces, and the number of records, at the start and after each move.
  pub readonly past: ProofOnly<List<List<Piece>>>,
  record_counts: ProofOnly<List<Int>>,
}

// The steps, records and checkpoints agree with `past`.
pub spec fn History.is_valid(self) -> Bool {
  opaque

  claim if result { @past.size == @size() + 1 }

  @is_logged() and @record_counts[@size()] == @records.size
}

pub spec fn History.ends_in(self, present: [Piece]) -> Bool {
  @is_valid() and @past[@size()] == present
}

// The pieces of a position that a board can hold.
pub spec fn is_position(pieces: [Piece]) -> Bool {
  opaque
  is_stacked(pieces, none) and pieces.size <= u32.max_value()
}

// What a move did, in the terms that reversing it needs.
pub type Change = moved(Cell, Cell) | placed(Piece) | removed(Index, Piece) | passed

pub spec fn Change.explains(self, after: [Piece], before: [Piece]) -> Bool {
  match self {
    :moved(from, to) => any index in 0..before.size { is_moved(after, before, index, from, to) }
    :placed(piece) => is_placed(after, before, piece.tile, piece.cell)
    :removed(index, piece) =>
      is_removed(after, before, index, piece.cell) and piece == before[index]
    :passed => after == before
  }
}

pub fn History.new(pieces: [Piece]) -> History {
  proved require is_position(pieces)
  claim never panics
  claim result.is_valid() and result.past == [pieces]

  start = Checkpoint { mark: Mark { steps: 0, records: 0, pieces: pieces.size }, pieces: [] }
  History {
    steps: [],
    records: [],
    newest: start.mark,
    checkpoints: [start],
    past: proof_only([pieces]),
    record_counts: proof_only([0]),
  }
}

pub inline fn History.size(self) -> Size { @steps.size }

pub spec fn History.can_add(self, pieces: [Piece]) -> Bool { @is_valid() and is_position(pieces) }

pub spec fn History.has_added(self, before: History, pieces: [Piece]) -> Bool {
  @is_valid() and @past == before.past + [pieces]
}

// Each of these four is called after its move, with the pieces as they are then.
pub inline fn History.add_move(
  edit self,
  pieces: [Piece],
  index: Index,
  before: Piece,
  to: Cell,
  origin: Cell,
) {
  spec earlier = (old @past)[old @size()]
  proved require @can_add(pieces) and is_moved(pieces, earlier, index, before.cell, to)
  proved require before == earlier[index]
    and origin.q == mean_q(earlier)
    and origin.r == mean_r(earlier)
  claim never panics
  claim terminates
  claim @has_added(old self, pieces)

  step = short_step(index, before, to, origin) else {
    @record(index, before)
    Step { kind: :jumped }
  }

  @push(step, pieces)
}

pub fn History.add_placement(edit self, pieces: [Piece]) {
  proved require @can_add(pieces)
    and pieces.last() is some(piece)
    and is_placed(pieces, @past[@size()], piece.tile, piece.cell)
  claim never panics
  claim terminates
  claim @has_added(old self, pieces)

  @push(Step { kind: :placed }, pieces)
}

pub fn History.add_removal(edit self, pieces: [Piece], index: Index, removed: Piece) {
  proved require @can_add(pieces)
    and Change.removed(index, removed).explains(pieces, @past[@size()])
  claim never panics
  claim terminates
  claim @has_added(old self, pieces)

  @record(Index(pieces.size), pieces.get(index) else removed)
  @record(index, removed)
  @push(Step { kind: :removed }, pieces)
}

pub fn History.add_pass(edit self, pieces: [Piece]) {
  proved require @ends_in(pieces)
  claim never panics
  claim terminates
  claim @has_added(old self, pieces)

  @push(Step { kind: :passed }, pieces)
}

// Forgets the last move, and says what it did. `pieces` are as it left them.
pub inline fn History.pop(edit self, pieces: [Piece]) -> Change {
  proved require @ends_in(pieces) and @size() > 0
  claim never panics
  claim terminates
  claim @is_valid() and old @past == @past + [pieces] and result.explains(pieces, @past[@size()])

  if @newest.steps == @steps.size { @retreat_checkpoint() }
  spec logged = self
  proof explains_the_step(self, @size() - 1)
  step = @steps.pop() else panic("there's a move to forget")
  (@past, @record_counts) =
    (proof_only(@past[..@size() + 1]), proof_only(@record_counts[..@size() + 1]))
  change: Change = match step.kind {
    :stepped => :moved(step.reversed(pieces[step.index]).cell, pieces[step.index].cell)
    :jumped => {
      record = @pop_record()
      :moved(record.piece.cell, pieces[record.index].cell)
    }
    :placed => :placed(pieces[pieces.size - 1])
    :removed => {
      record = @pop_record()
      _ = @pop_record()
      :removed(record.index, record.piece)
    }
    :passed => :passed
  }

  proof forgetting_keeps_the_rest(logged, self)
  change
}

// Returns true if the last move is known to be the one that was played after that many moves, with
// the cells of each measured from the center of its position.
pub inline fn History.last_move_is_like(self, move_count: Size) -> Bool {
  proved require @is_valid() and move_count < @size()
  claim never panics

  // So from the same arrangement, they led to the same one.
  claim if result and are_alike(@past[move_count], @past[@size() - 1]) {
    are_alike(@past[move_count + 1], @past[@size()])
  }

  (last, other) = (@steps[@steps.size - 1], @steps[move_count])
  proof like_steps_keep_alike(self, move_count, @size() - 1)
  last.kind == other.kind
    and last.kind is :stepped | :passed
    and last.from == other.from
    and last.to == other.to
}

// Seeing that moves cancel takes time for each pair of them.
const max_cancelling_moves = 6

// Returns true if there have been only a few moves since then, and they've put each piece that they
// moved back where it was. Most repetitions are like that, and this needs no copy of the pieces.
pub inline fn History.has_cancelled_since(self, move_count: Size, present: [Piece]) -> Bool {
  proved require @ends_in(present) and move_count <= @size()
  claim never panics
  claim terminates
  claim if result { @past[move_count] == present }

  steps = @steps[move_count..]
  if steps.size > max_cancelling_moves or not steps.all(step => step.kind is :stepped | :passed) {
    return false
  }

  proof steps_keep_the_size(self, move_count)
  for done, step in steps {
    invariant every n in move_count..move_count + done {
      @steps[n].kind is :passed
        or @past[move_count].get(@steps[n].index) == present.get(@steps[n].index)
    }

    if step.kind is :passed { continue }
    proof explains_the_step(self, move_count + done)
    if @stepped_back(step.index, move_count, present) != present[step.index] { return false }
  }

  prove every index in 0..present.size { @past[move_count][index] == present[index] } by {
    steps_leave_the_rest(self, move_count, index)
  }

  true
}

// Returns one piece as it was after that many moves.
inline fn History.stepped_back(self, index: u16, move_count: Size, present: [Piece]) -> Piece {
  proved require @ends_in(present) and move_count <= @size() and index < present.size
  proved require @has_only_steps_since(move_count)
  claim never panics
  claim terminates
  claim @past[move_count].get(index) == result

  var piece = present[index]
  for n in reverse move_count..@steps.size {
    invariant @past[n].get(index) == piece

    proof explains_the_step(self, n)
    step = @steps[n]
    if step.kind is :stepped and step.index == index { piece = step.reversed(piece) }
  }

  piece
}

// Returns the pieces as they were after that many moves, given the present ones.
pub fn History.pieces_after(self, move_count: Size, present: [Piece]) -> List<Piece> {
  proved require @ends_in(present) and move_count <= @size()
  claim never panics
  claim terminates
  claim result == @past[move_count]

  later = @checkpoints.partition_point(checkpoint => checkpoint.mark.steps <= move_count)
  var then = @checkpoints.get(later) else Checkpoint { mark: @now(present), pieces: present }
  then.rewind(self, move_count)
  then.pieces
}

// Returns only the pieces that have been touched since then, as they were, or none if the number of
// pieces has changed. It takes time for each move, but not for each piece.
pub fn History.touched_since(self, move_count: Size, present: [Piece]) -> List<Piece>? {
  spec then = @past[move_count]
  proved require @ends_in(present) and move_count <= @size()
  claim never panics
  claim terminates
  claim (result is none) == (then.size != present.size)
  claim if result is some(pieces) {
    (every piece in pieces { then.has(piece) })
      and every index, piece in then { piece == present[index] or pieces.has(piece) }
  }

  var touched = Map<Index, Piece>(), mark = @now(present)
  while mark.steps > move_count {
    invariant mark.steps >= move_count and @is_mark(mark)
    invariant is_patched(@past[mark.steps], present, touched)
    decreases mark.steps

    proof explains_the_step(self, mark.steps - 1)
    mark = @step_back(mark, (index, was) => touch(edit touched, present, index, was))
  }

  if mark.pieces != present.size { return none }
  prove every index, piece in touched { index >= then.size or then[index] == piece }
  touched.filter_map((index, piece) => if index < present.size { piece } else { none })
}

inline fn touch(edit touched: Map<Index, Piece>, present: [Piece], index: Index, was: Was) {
  edit piece = touched.get_or_insert(index, present.get(index) else no_piece)
  piece = was.before(piece)
}

inline fn short_step(index: Index, before: Piece, to: Cell, origin: Cell) -> Step? {
  // Nothing is cut off.
  claim never panics
  claim if result is some(step) {
    step.kind is :stepped
      and step.index == index
      and step.from_level == before.level
      and origin.q + step.from.dq == before.cell.q
      and origin.r + step.from.dr == before.cell.r
      and origin.q + step.to.dq == to.q
      and origin.r + step.to.dr == to.r
  }

  (start, end) = (origin.offset_to(before.cell), origin.offset_to(to))

  // One test covers them all, since each fits just if it has no bit above the 16th.
  offsets = (start.dq + 32_768) | (start.dr + 32_768) | (end.dq + 32_768) | (end.dr + 32_768)
  if ((offsets | Int(index) | (Int(before.level) << 8)) >> 16) != 0 { return none }
  Step {
    kind: :stepped,
    from_level: u8.wrap(before.level),
    index: u16.wrap(index),
    from: Nearby { dq: i16.wrap(start.dq), dr: i16.wrap(start.dr) },
    to: Nearby { dq: i16.wrap(end.dq), dr: i16.wrap(end.dr) },
  }
}

// Returns the piece that this step moved, as it was before.
inline fn Step.reversed(self, after: Piece) -> Piece {
  q = Int(after.cell.q) - @to.dq + @from.dq
  r = Int(after.cell.r) - @to.dr + @from.dr
  Piece { tile: after.tile, cell: Cell { q: i32(q), r: i32(r) }, level: @from_level }
}

inline fn History.now(self, present: [Piece]) -> Mark {
  Mark { steps: @steps.size, records: @records.size, pieces: present.size }
}

inline fn History.record(edit self, index: Index, piece: Piece) {
  proved require @is_logged()
  claim never panics
  claim @is_logged() and identical(self, History { ..old self, records: @records })
  claim @records == old @records + [Record { index, piece }]

  @records.push(Record { index, piece })
}

fn History.pop_record(edit self) -> Record { @records.pop() else panic("the move left a record") }

inline fn History.push(edit self, step: Step, pieces: [Piece]) {
  proved require @is_logged() and is_position(pieces)
  proved require step.explains(
    @records,
    @record_counts[@size()],
    @records.size,
    pieces,
    @past[@size()],
  )
  claim never panics
  claim terminates
  claim @has_added(old self, pieces)

  @steps.push(step)
  (@past, @record_counts) =
    (proof_only(@past + [pieces]), proof_only(@record_counts + [@records.size]))
  if has_spacing(@newest, @now(pieces), 2) { @add_checkpoint(pieces) }
}

// Checkpoints are about two moves apart for each piece. So copying one takes constant time and
// space for each move, and rewinding from one takes about as long as comparing the pieces does.
inline fn has_spacing(earlier: Mark, later: Mark, moves_per_piece: u8) -> Bool {
  later.steps - earlier.steps >= moves_per_piece * (min(earlier.pieces, later.pieces) + 8)
}

fn History.add_checkpoint(edit self, pieces: [Piece]) {
  proved require @ends_in(pieces) and @newest.steps < @size()
  claim never panics
  claim @is_valid() and @past == old @past

  @newest = @now(pieces)
  @checkpoints.push(Checkpoint { mark: @newest, pieces })
}

// Takes the newest checkpoint back one move. It's only dropped at half of the usual spacing, since
// a search that kept crossing that line would otherwise copy the pieces each time.
fn History.retreat_checkpoint(edit self) {
  proved require @is_valid() and 0 < @newest.steps
  claim never panics
  claim terminates
  claim @is_valid() and @past == old @past and @newest.steps < old @newest.steps

  var checkpoint = @checkpoints.pop() else panic("there's a checkpoint after the start")
  checkpoint.rewind(self, checkpoint.mark.steps - 1)
  earlier = @checkpoints[@checkpoints.size - 1].mark
  @newest = if has_spacing(earlier, checkpoint.mark, 1) { checkpoint.mark } else { earlier }
  if @newest != earlier { @checkpoints.push(checkpoint) }
}

// Stands in for a piece that a rewind is about to bring back.
const no_piece = Piece { tile: 0, cell: Cell { q: 0, r: 0 }, level: 0 }

fn Checkpoint.rewind(edit self, history: History, move_count: Size) {
  proved require history.has_steps() and history.is_checkpoint(self) and move_count <= @mark.steps
  claim never panics
  claim terminates
  claim history.is_checkpoint(self) and @mark.steps == move_count

  edit pieces = @pieces
  var mark = @mark
  while mark.steps > move_count {
    invariant mark.steps >= move_count and history.is_mark(mark)
    invariant history.past[mark.steps].is_prefix_of(pieces)
    decreases mark.steps

    proof explains_the_step(history, mark.steps - 1)
    mark = history.step_back(mark, (index, was) => {
      if index >= pieces.size { pieces.grow_to(index + 1, no_piece) }
      pieces[index] = was.before(pieces[index])
    })
  }

  pieces.truncate(mark.pieces)
  @mark = mark
}

// How to tell what a piece was before a move.
type Was = by_step(Step) | recorded(Piece)

inline fn Was.before(self, after: Piece) -> Piece {
  match self {
    :by_step(step) => step.reversed(after)
    :recorded(piece) => piece
  }
}

// Returns the mark that's one move earlier. `revert` is told of each change that the move made to a
// piece, newest first.
inline fn History.step_back(self, mark: Mark, revert: fn(Index, Was)) -> Mark {
  step = @steps[mark.steps - 1]
  var earlier = Mark { ..mark, steps: mark.steps - 1 }
  match step.kind {
    :stepped => revert(step.index, :by_step(step))
    :jumped => @revert_record(edit earlier, revert)
    :placed => earlier.pieces -= 1
    :removed => {
      @revert_record(edit earlier, revert)
      @revert_record(edit earlier, revert)
      earlier.pieces += 1
    }
    :passed => {}
  }

  earlier
}

inline fn History.revert_record(self, edit mark: Mark, revert: fn(Index, Was)) {
  mark.records -= 1
  record = @records[mark.records]
  revert(record.index, :recorded(record.piece))
}
