part of history

// There may be more records, for a move that's about to be added.
spec fn History.is_logged(self) -> Bool { @has_steps() and @has_checkpoints() }

spec fn History.has_steps(self) -> Bool {
  @past.size == @steps.size + 1
    and @record_counts.size == @past.size
    and (every pieces in @past { is_position(pieces) })
    and (every count in @record_counts {
      0 <= count <= @record_counts[@steps.size] <= @records.size
    })
    and (every later in 0..@past.size {
      every n in 0..later { @record_counts[n] <= @record_counts[later] }
    })
    and every n in 0..@steps.size { @has_step(n) }
}

spec fn History.has_step(self, n: Int) -> Bool {
  @steps[n].explains(@records, @record_counts[n], @record_counts[n + 1], @past[n + 1], @past[n])
}

// The step's own records are `records[start..end]`.
spec fn Step.explains(
  self,
  records: [Record],
  start: Int,
  end: Int,
  after: [Piece],
  before: [Piece],
) -> Bool {
  0 <= start <= end <= records.size and match @kind {
    :stepped => end == start and @is_step(after, before)
    :jumped => end == start + 1 and records[start].is_jump(after, before)
    :placed => end == start and is_placement(after, before)
    :removed => end == start + 2 and records[start + 1].is_removal(records[start], after, before)
    :passed => end == start and after == before
  }
}

spec fn is_move_of(index: Int, after: [Piece], before: [Piece]) -> Bool {
  0 <= index < min(after.size, before.size)
    and is_moved(after, before, index, before[index].cell, after[index].cell)
}

spec fn Step.is_step(self, after: [Piece], before: [Piece]) -> Bool {
  opaque
  is_move_of(@index, after, before)
    and before[@index].level == @from_level
    and @from.leads_to(before[@index].cell, before)
    and @to.leads_to(after[@index].cell, before)
}

spec fn Nearby.leads_to(self, cell: Cell, pieces: [Piece]) -> Bool {
  cell.q == mean_q(pieces) + @dq and cell.r == mean_r(pieces) + @dr
}

spec fn Record.is_jump(self, after: [Piece], before: [Piece]) -> Bool {
  opaque
  is_move_of(@index, after, before) and @piece == before[@index]
}

spec fn is_placement(after: [Piece], before: [Piece]) -> Bool {
  opaque
  after.last() is some(piece) and is_placed(after, before, piece.tile, piece.cell)
}

spec fn Record.is_removal(self, last: Record, after: [Piece], before: [Piece]) -> Bool {
  opaque
  is_removed(after, before, @index, @piece.cell)
    and @piece == before[@index]
    and last.index == after.size
    and last.piece == before[after.size]
}

spec fn History.has_checkpoints(self) -> Bool {
  @checkpoints.size > 0
    and @checkpoints[0].mark.steps == 0
    and @newest == @checkpoints[@checkpoints.size - 1].mark
    and (every n in 1..@checkpoints.size { @is_checkpoint(@checkpoints[n]) })
    and every later in 0..@checkpoints.size {
      every n in 0..later { @checkpoints[n].mark.steps < @checkpoints[later].mark.steps }
    }
}

spec fn History.is_checkpoint(self, checkpoint: Checkpoint) -> Bool {
  @is_mark(checkpoint.mark) and checkpoint.pieces == @past[checkpoint.mark.steps]
}

spec fn History.is_mark(self, mark: Mark) -> Bool {
  mark.steps < min(@past.size, @record_counts.size)
    and mark.records == @record_counts[mark.steps]
    and mark.pieces == @past[mark.steps].size
}

// Each of `then` is in `touched`, or else is still in `present`.
spec fn is_patched(then: [Piece], present: [Piece], touched: Map<Index, Piece>) -> Bool {
  every index, piece in then {
    if touched.get(index) is some(was) { was == piece } else { present.get(index) == piece }
  }
}

spec fn History.has_only_steps_since(self, move_count: Int) -> Bool {
  0 <= move_count and every n in move_count..@steps.size { @steps[n].kind is :stepped | :passed }
}

pub proof fn has_positions(history: History, move_count: Int) {
  require history.is_valid(), 0 <= move_count <= history.size()
  claim is_stacked(history.past[move_count], none)
    and history.past[move_count].size <= u32.max_value()
}

proof fn explains_the_step(history: History, n: Int) {
  require history.has_steps(), 0 <= n < history.size()
  claim history.has_step(n) and history.past[n].size <= u32.max_value()
}

proof fn forgetting_keeps_the_rest(before: History, after: History) {
  spec size = before.size() - 1

  require before.is_valid(), before.newest.steps <= size
  require after.steps == before.steps[..size], after.past == before.past[..size + 1]
  require after.record_counts == before.record_counts[..size + 1]
  require after.records == before.records[..before.record_counts[size]]
  require after.checkpoints == before.checkpoints, after.newest == before.newest

  claim after.is_valid()
}

proof fn like_steps_keep_alike(history: History, a: Int, b: Int) {
  require history.is_valid(), 0 <= a < history.size(), 0 <= b < history.size()

  spec first = history.steps[a]
  spec second = history.steps[b]
  spec are_like = first.kind == second.kind and first.from == second.from and first.to == second.to
  claim if are_like
      and first.kind is :stepped | :passed
      and are_alike(history.past[a], history.past[b]) {
    are_alike(history.past[a + 1], history.past[b + 1])
  }

  past = history.past
  explains_the_step(history, a)
  explains_the_step(history, b)
  has_positions(history, b)
  has_positions(history, a + 1)
  if are_like and first.kind is :stepped and are_alike(past[a], past[b]) {
    shape.like_moves_keep_alike(
      past[a],
      past[a + 1],
      first.index,
      past[b],
      past[b + 1],
      second.index,
    )
  }
}

proof fn steps_keep_the_size(history: History, move_count: Int) {
  require history.is_valid(), move_count <= history.size(), history.has_only_steps_since(move_count)
  decreases history.size() - move_count
  claim every n in move_count..history.size() + 1 {
    history.past[n].size == history.past[history.size()].size
  }

  if move_count < history.size() {
    explains_the_step(history, move_count)
    steps_keep_the_size(history, move_count + 1)
  }
}

proof fn steps_leave_the_rest(history: History, move_count: Int, index: Int) {
  require history.is_valid(), move_count <= history.size(), history.has_only_steps_since(move_count)
  decreases history.size() - move_count
  claim (any n in move_count..history.size() {
    history.steps[n].kind is :stepped and history.steps[n].index == index
  }) or history.past[move_count].get(index) == history.past[history.size()].get(index)

  if move_count < history.size() {
    explains_the_step(history, move_count)
    steps_leave_the_rest(history, move_count + 1, index)
  }
}
