// Confirms that a position has stood before.
//
// After each move, `count_position` has `Counts` find the earlier positions with the same hash and
// turn. That they also have the same tiles is shown by the first of these that works:
//
// 1. `replays_a_step`: the last move was a short one or a pass, it was played from a repetition,
//    and it's the move that followed that position before. This keeps a small board's cycles quick.
// 2. `Trail.knows_as_twin`: a large board has made the last move before from the same tiles, or the
//    one that it takes back, whoever's turn it was. The trail works that out as the move is made.
// 3. `History.has_cancelled_since`: there have been only a few short moves since then, and they put
//    every piece back. Most repetitions are like that.
// 4. `compare_tiles`, on just the pieces that were touched: there have been far fewer moves since
//    then than there are tiles, and nothing slid.
// 5. `compare_tiles`, on all the pieces, which the history rewinds from a checkpoint.
//
// The first four are shortcuts, and when one finds no match, the next is tried. The first two only
// look at the last move, so `Board.repeats` starts at the third. A large board ends each move by
// telling its trail what was found.

part of game

// Returns how often the position that a move has just made has stood, and the visit that it
// repeats.
pub inline fn Game.count_position(
  edit self,
  counts: Counts,
  turn: Player,
  positions: ProofOnly<List<Position>>,
) -> (u32, Number) {
  proved require @is_ready_to_count(counts, turn, positions)
  claim never panics
  claim terminates
  claim is_counted(positions, positions.size - 1, @visit(turn, result.0), result.1)
  claim identical(self, Game { ..old self, trail: @trail })

  (count, previous) = @find_previous(counts, turn, positions)
  if is_large(@polynomial) {
    @add_twins(if count > 1 { Size(previous) } else { none })
  }

  (count, previous)
}

// A move has just been made, and each position before it has been counted.
pub spec fn Game.is_ready_to_count(
  self,
  counts: Counts,
  turn: Player,
  positions: [Position],
) -> Bool {
  is_line_of(positions, self, turn)
    and counts.visits.size == positions.size - 1
    and 0 < counts.visits.size <= max_moves
    and are_counted(positions, counts.visits, counts.links)
}

inline fn Game.find_previous(
  self,
  counts: Counts,
  turn: Player,
  positions: ProofOnly<List<Position>>,
) -> (u32, Number) {
  spec now = positions.size - 1
  proved require @is_ready_to_count(counts, turn, positions)
  claim never panics
  claim terminates
  claim is_counted(positions, now, @visit(turn, result.0), result.1)

  sum = @polynomial.sum
  var search = counts.search(sum, turn)
  prove every number in 0..now {
    not is_previous(positions, now, number) or counts.is_candidate(number, sum, turn)
  } by {
    if is_previous(positions, now, number) {
      line.previous_is_latest(positions, counts.visits, counts.links, number)
    }
  }

  loop {
    invariant every number in 0..now {
      not is_previous(positions, now, number) or counts.is_pending(search, number)
    }

    decreases counts.slots_left(search)

    proof line.is_new_or_has_a_previous(positions, now)
    previous = counts.next(edit search, sum, turn) else return (1, 0)
    if @is_at_visit(counts, previous) {
      proof line.latest_is_previous(positions, counts.visits, counts.links, previous)
      proof line.counts_one_more(positions, now, previous)
      return (counts.visits[previous].count + 1, previous)
    }
  }
}

// There's a visit for each earlier position, and if the newest is a repetition, its link is right.
spec fn Game.has_alike_links(self, counts: Counts) -> Bool {
  last = @history.size() - 1
  0 <= last
    and counts.visits.size == last + 1
    and (counts.visits[last].count <= 1
      or (counts.links[last] < last
        and are_alike(@history.past[counts.links[last]], @history.past[last])))
}

inline fn Game.is_at_visit(self, counts: Counts, visit: Number) -> Bool {
  proved require @has_alike_links(counts) and visit < counts.visits.size
  claim never panics
  claim terminates
  claim result == are_alike(@history.past[visit], @layout.pieces)

  @is_confirmed_by_last_move(counts, visit) or @has_tiles_of(visit)
}

// Tries the first two shortcuts, which look at no tile.
inline fn Game.is_confirmed_by_last_move(self, counts: Counts, visit: Number) -> Bool {
  proved require @has_alike_links(counts) and visit < counts.visits.size
  claim never panics
  claim terminates
  claim if result { are_alike(@history.past[visit], @layout.pieces) }

  @replays_a_step(counts, visit) or @trail.knows_as_twin(@history, visit)
}

inline fn Game.replays_a_step(self, counts: Counts, visit: Number) -> Bool {
  counts.repeated_by_newest() is some(start)
    and start + 1 == visit
    and @history.last_move_is_like(start)
}

// Returns whether the stacks are those that stood after that many moves, wherever they lay.
pub inline fn Game.has_tiles_of(self, move_count: Size) -> Bool {
  proved require move_count <= @history.size()
  spec then = @history.past[move_count]
  claim never panics
  claim terminates
  claim result == are_alike(then, @layout.pieces)

  @history.has_cancelled_since(move_count, @layout.pieces) or @compare_tiles(move_count)
}

// Finding the pieces that were touched takes time for each move, and is wasted if they slid. So
// it's only tried if the board has about this many tiles for each of those moves.
const min_tiles_per_move = 16

fn Game.compare_tiles(self, move_count: Size) -> Bool {
  proved require move_count <= @history.size()
  spec then = @history.past[move_count]
  claim never panics
  claim terminates
  claim result == are_alike(then, @layout.pieces)

  pieces = @layout.pieces[..]
  is_recent = min_tiles_per_move * (@history.size() - move_count + 2) < pieces.size
  if is_recent {
    touched = @history.touched_since(move_count, pieces) else return false
    if @layout.has_all(touched, Offset { dq: 0, dr: 0 }) {
      proof shape.finding_each_is_enough(then, pieces, 0, 0)
      proof shape.any_slide_makes_alike(then, pieces, 0, 0)
      return true
    }
  }

  @layout.has_stacks_of(@history.pieces_after(move_count, pieces))
}

// Tells the trail which earlier positions have the present tiles, so that later moves can be
// confirmed from here. One is `repeated`. Another may only show that the game has joined an earlier
// way, on another player's turn.
fn Game.add_twins(edit self, repeated: Size?) {
  proved require if repeated is some(move_count) {
    move_count <= @history.size() and are_alike(@history.past[move_count], @layout.pieces)
  }

  claim never panics
  claim terminates
  claim identical(self, Game { ..old self, trail: @trail })

  if repeated is some(move_count) { @trail.add_twin(@history, move_count) }
  if @trail.likely_twin(@history) is some(move_count) and @has_tiles_of(move_count) {
    @trail.add_twin(@history, move_count)
  }
}
