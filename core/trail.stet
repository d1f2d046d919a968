// What each move on a large board changed. Comparing two positions takes time for each tile. But if
// each is one move from a pair that's known to be alike, it's enough to compare those two moves.
//
// A history's steps can only do that for short moves, and only forward. A small board makes do with
// them, since its tiles are soon compared.

part proofs/trail

import ./hex { Cell, Offset }
import ./history { History }
import ./piece { Piece }
import ./shape { all_slid, are_alike, mean_q, mean_r, slid, slides_onto }

// A board with more tiles than this is large.
const small_size = 256

// The piece that a move took from its place, and the one that it put down.
pub data Exchange { lifted: Piece? = none, dropped: Piece? = none }

pub spec fn Exchange.explains(self, after: [Piece], before: [Piece]) -> Bool {
  is_permutation(after + listed(@lifted), before + listed(@dropped))
}

// The move that was played after that many others, and the center of the position before it.
type Entry { move_count: Size, origin: Cell, exchange: Exchange }

pub type Trail { entries: List<Entry> }

// Its entries are some of the moves between these positions, in their order.
pub spec fn Trail.is_of(self, past: [List<Piece>]) -> Bool {
  opaque
  (every entry in @entries { entry.is_of(past) }) and every later, entry in @entries {
    every n in 0..later { @entries[n].move_count < entry.move_count }
  }
}

pub fn Trail.new() -> Trail {
  claim every past: [List<Piece>] { result.is_of(past) }

  Trail { entries: [] }
}

// This is called before the history is told of a move. `pieces` are as the move left them.
pub inline fn Trail.add(
  edit self,
  history: History,
  pieces: [Piece],
  origin: Cell,
  exchange: Exchange,
) {
  spec before = history.past[history.size()]
  proved require history.is_valid() and @is_of(history.past) and exchange.explains(pieces, before)
  proved require origin.q == mean_q(before) and origin.r == mean_r(before)
  claim never panics
  claim @is_of(history.past + [pieces])

  if pieces.size > small_size {
    @entries.push(Entry { move_count: history.size(), origin, exchange })
  }
}

// This is called before the history forgets its last move.
pub inline fn Trail.pop(edit self, history: History) {
  proved require history.is_valid() and @is_of(history.past)
  claim never panics
  claim @is_of(history.past[..history.size()])

  if @entries.last()?.move_count == history.size() - 1 { _ = @entries.pop() }
}

// Returns true if the last move is known to do what going from the position after `start` moves to
// the one after `end` does, with the cells of each measured from the center of its first position.
pub fn Trail.last_move_is_like(self, history: History, start: Size, end: Size) -> Bool {
  spec past = history.past
  proved require history.is_valid() and @is_of(past) and max(start, end) < history.size()
  claim never panics
  claim terminates

  // So from the same arrangement, they lead to the same one.
  claim if result and are_alike(past[start], past[history.size() - 1]) {
    are_alike(past[end], past[history.size()])
  }

  if (end - start).abs() != 1 { return false }
  last = @entry_for(history.size() - 1) else return false
  first = @entry_for(start) else return false
  exchange = if end > start {
    first.exchange
  } else {
    (@entry_for(end) else return false).exchange.reversed()
  }

  offset = first.origin.offset_to(last.origin)
  proof like_exchanges_keep_alike(
    past[start],
    past[end],
    exchange,
    past[history.size() - 1],
    past[history.size()],
    last.exchange,
    offset,
  )

  exchange.slides_to(last.exchange, offset)
}

fn Trail.entry_for(self, move_count: Int) -> Entry? {
  claim never panics
  claim terminates
  claim if result is some(entry) { entry.move_count == move_count and @entries.has(entry) }

  entry = try @entries.get(@entries.partition_point(each => each.move_count < move_count))
  if entry.move_count == move_count { entry } else { none }
}

fn Exchange.reversed(self) -> Exchange { Exchange { lifted: @dropped, dropped: @lifted } }

fn Exchange.slides_to(self, other: Exchange, offset: Offset) -> Bool {
  piece_slides_to(@lifted, other.lifted, offset)
    and piece_slides_to(@dropped, other.dropped, offset)
}

fn piece_slides_to(from: Piece?, to: Piece?, offset: Offset) -> Bool {
  piece = from else return to is none
  to == Piece { ..piece, cell: piece.cell.shifted(offset) else return false }
}
