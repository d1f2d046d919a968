// The positions that a large board has been through, and which of them are known to have the same
// tiles, whoever's turn it was. Comparing two takes time for each tile. But if each is one move
// from a pair that's known to be alike, it's enough to compare those two moves.
//
// So a move that has been made before, in either direction, needs no comparison of the tiles. The
// exception is when the game has come to its arrangement by a new way, and then one is enough.
//
// A small board keeps no trail, since its tiles are soon compared. repetitions.stet has the other
// ways to confirm a position, and says which is tried when.

part proofs/trail

import ./center
import ./field { Residue }
import ./hex { Cell, Offset }
import ./history { History }
import ./piece { Piece }
import ./polynomial { Polynomial }
import ./shape { all_slid, are_alike, mean_q, mean_r, slid, slides_onto }
import ./twins { Twins }

const max_small_tiles = 256

// A position has a stop just if it's large.
pub inline fn is_large(polynomial: Polynomial) -> Bool { polynomial.center.size > max_small_tiles }

// The piece that a move took from its place, and the one that it put down.
type Exchange { lifted: Piece?, dropped: Piece? }

spec fn Exchange.explains(self, after: [Piece], before: [Piece]) -> Bool {
  is_permutation(after + listed(@lifted), before + listed(@dropped))
}

// The position after that many moves, with its center and its hash.
type Stop {
  move_count: Size,
  origin: Cell,
  sum: Residue,

  // The move from the stop before, or none if the board was small in between.
  arrival: Exchange?,

  // The last stop before this one whose arrival had the same key.
  precedent: Size? = none,
}

// A move has the same key wherever it's made, and so does the one that takes it back. Other moves
// seldom do, and no answer depends on it.
type Key = (u64, u64)

// From one stop to the one after it or before it.
type Leg { start: Size, end: Size }

// `latest` has the last stop whose arrival had each key.
pub type Trail { stops: List<Stop>, twins: Twins, latest: Map<Key, Size> }

// Its stops are some of these positions, in their order.
pub spec fn Trail.is_of(self, past: [List<Piece>]) -> Bool {
  opaque
  @twins.arrangements.size == @stops.size
    and (every number, stop in @stops { past.get(stop.move_count) == @twins.arrangements[number] })
    and @is_linked()
}

pub fn Trail.new(history: History, polynomial: Polynomial) -> Trail {
  proved require history.is_valid() and history.size() == 0
  proved require polynomial.center.is_of(history.past[0])
  claim never panics
  claim result.is_of(history.past)

  var trail = Trail { stops: [], twins: Twins.new(), latest: Map() }
  if is_large(polynomial) { trail.push(history, polynomial, none) }
  trail
}

// This is called once the history and the polynomial have been told of a move. It takes the
// exchange in parts, so that a small board's moves don't spend time on building one.
pub inline fn Trail.add(
  edit self,
  history: History,
  polynomial: Polynomial,
  lifted: Piece? = none,
  dropped: Piece? = none,
) {
  spec now = history.size()
  spec exchange = Exchange { lifted, dropped }
  proved require history.is_valid() and now > 0 and @is_of(history.past[..now])
  proved require polynomial.center.is_of(history.past[now])
    and exchange.explains(history.past[now], history.past[now - 1])
  claim never panics
  claim terminates
  claim @is_of(history.past)

  if is_large(polynomial) { @arrive(history, polynomial, Exchange { lifted, dropped }) }
}

// This is called before the history forgets its last move.
pub inline fn Trail.pop(edit self, history: History) {
  proved require history.is_valid() and @is_of(history.past)
  claim never panics
  claim @is_of(history.past[..history.size()])

  if @is_at_a_stop(history) { @pop_stop() }
}

// Returns true if the present tiles are known to be those that stood after that many moves.
pub inline fn Trail.knows_as_twin(self, history: History, move_count: Size) -> Bool {
  proved require history.is_valid() and @is_of(history.past) and move_count <= history.size()
  claim never panics
  claim terminates
  claim if result {
    are_alike(history.past[move_count], history.past[history.size()])
  }

  @is_at_a_stop(history)
    and @stop_after(move_count) is some(stop)
    and @twins.are_joined(stop, @stops.size - 1)
}

// If the last move is like an earlier one, but isn't known to have led to the same tiles, returns
// the number of moves after which those stood. They nearly always are the same.
pub fn Trail.likely_twin(self, history: History) -> Size? {
  proved require history.is_valid() and @is_of(history.past)
  claim never panics
  claim terminates
  claim if result is some(move_count) { move_count <= history.size() }

  leg = try @leg_like_the_last()
  if @twins.are_joined(leg.end, @stops.size - 1) { none } else { @stops[leg.end].move_count }
}

// Notes that the present tiles are those that stood after that many moves.
pub fn Trail.add_twin(edit self, history: History, move_count: Size) {
  proved require history.is_valid() and @is_of(history.past) and move_count <= history.size()
  proved require are_alike(history.past[move_count], history.past[history.size()])
  claim never panics
  claim terminates
  claim @is_of(history.past)

  if not @is_at_a_stop(history) { return }
  last = @stops.size - 1
  @twins.join(@stop_after(move_count) else return, last)

  // Like moves that led to the same tiles also came from the same tiles.
  leg = @leg_like_the_last() else return
  if @twins.are_joined(leg.end, last) { @twins.join(leg.start, last - 1) }
}

fn Trail.arrive(edit self, history: History, polynomial: Polynomial, exchange: Exchange) {
  spec now = history.size()
  proved require history.is_valid() and now > 0 and @is_of(history.past[..now])
  proved require polynomial.center.is_of(history.past[now])
    and exchange.explains(history.past[now], history.past[now - 1])
  claim never panics
  claim terminates
  claim @is_of(history.past)

  if @stops.last()?.move_count != history.size() - 1 { return @push(history, polynomial, none) }
  @push(history, polynomial, exchange)
  last = @stops.size - 1
  if exchange.lifted == exchange.dropped {
    proof an_even_exchange_keeps_alike(exchange, history.past[now], history.past[now - 1])
    @twins.join(last - 1, last)
  } else if @leg_like_the_last() is some(leg) and @twins.are_joined(leg.start, last - 1) {
    @twins.join(leg.end, last)
  }
}

fn Trail.push(edit self, history: History, polynomial: Polynomial, arrival: Exchange?) {
  spec now = history.size()
  proved require history.is_valid() and @is_of(history.past[..now])
  proved require polynomial.center.is_of(history.past[now])
  proved require if arrival is some(exchange) {
    @stops.last()?.move_count == now - 1
      and exchange.explains(history.past[now], history.past[now - 1])
  }

  claim never panics
  claim @is_of(history.past) and @stops.size == old @stops.size + 1
  claim @twins.arrangements == old @twins.arrangements + [history.past[now]]

  proof center.origin_is_the_mean(polynomial.center, history.past[now])
  var stop = Stop {
    move_count: history.size(),
    origin: polynomial.center.origin,
    sum: polynomial.sum,
    arrival,
  }

  if @key_of(stop) is some(key) { stop.precedent = @latest.put(key, @stops.size) }
  @stops.push(stop)
  @twins.push(proof_only(history.past[now]))
}

fn Trail.pop_stop(edit self) {
  proved require @stops.size == @twins.arrangements.size > 0
  claim never panics
  claim @stops == (old @stops)[..old @stops.size - 1]
  claim @twins.arrangements == (old @twins.arrangements)[..@stops.size]

  stop = @stops.pop() else panic("the present position has a stop")
  @twins.pop()
  key = @key_of(stop) else return
  if stop.precedent is some(earlier) { @latest[key] = earlier } else { @latest.swap_remove(key) }
}

inline fn Trail.is_at_a_stop(self, history: History) -> Bool {
  @stops.last()?.move_count == history.size()
}

fn Trail.stop_after(self, move_count: Size) -> Size? {
  claim never panics
  claim terminates
  claim if result is some(stop) { @stops.get(stop)?.move_count == move_count }

  stop = @stops.partition_point(each => each.move_count < move_count)
  if @stops.get(stop)?.move_count == move_count { stop } else { none }
}

// Returns the key of the move from the last stop to this one.
fn Trail.key_of(self, next: Stop) -> Key? {
  exchange = try next.arrival
  (start, end) = ((try @stops.last()).hash_with(exchange.lifted), next.hash_with(exchange.dropped))
  (min(start, end), max(start, end))
}

// Adds the piece's cell to the hash, measured from the center.
fn Stop.hash_with(self, piece: Piece?) -> u64 {
  offset = @origin.offset_to(piece?.cell else @origin)
  u64(@sum) +% u64.wrap(offset.dq) +% (u64.wrap(offset.dr) <<% 32)
}

// Returns an earlier leg that does what the one to the last stop did, apart from a slide.
fn Trail.leg_like_the_last(self) -> Leg? {
  spec last = @stops.size - 1
  proved require @is_linked()
  claim never panics
  claim if result is some(leg) {
    0 < last
      and max(leg.start, leg.end) <= last
      and @twins.are_twins(leg.start, last - 1) == @twins.are_twins(leg.end, last)
  }

  number = try (try @stops.last()).precedent
  exchange = try (try @stops.get(number)).arrival
  (onward, back) = (Leg { start: number - 1, end: number }, Leg { start: number, end: number - 1 })
  if @is_like_the_last(onward, exchange) { return onward }
  if @is_like_the_last(back, exchange.reversed()) { back } else { none }
}

// Returns true if one slide takes the leg's exchange, and both of its centers, to the last one's.
fn Trail.is_like_the_last(self, leg: Leg, exchange: Exchange) -> Bool {
  spec all = @twins.arrangements
  proved require @is_linked() and max(leg.start, leg.end) < @stops.size
  proved require exchange.explains(all[leg.end], all[leg.start])
  claim never panics
  claim if result {
    @stops.size > 1
      and @twins.are_twins(leg.start, all.size - 2) == @twins.are_twins(leg.end, all.size - 1)
  }

  last = @stops.size - 1
  arrival = @stops[last].arrival else return false
  offset = @stops[leg.end].origin.offset_to(@stops[last].origin)
  if @stops[leg.start].origin.offset_to(@stops[last - 1].origin) != offset { return false }
  proof like_exchanges_keep_alike(
    all[leg.start],
    all[leg.end],
    exchange,
    all[last - 1],
    all[last],
    arrival,
    offset,
  )

  proof like_exchanges_keep_alike(
    all[leg.end],
    all[leg.start],
    exchange.reversed(),
    all[last],
    all[last - 1],
    arrival.reversed(),
    offset,
  )

  exchange.slides_to(arrival, offset)
}

fn Exchange.reversed(self) -> Exchange { Exchange { lifted: @dropped, dropped: @lifted } }

fn Exchange.slides_to(self, other: Exchange, offset: Offset) -> Bool {
  piece_slides_to(@lifted, other.lifted, offset)
    and piece_slides_to(@dropped, other.dropped, offset)
}

fn piece_slides_to(from: Piece?, to: Piece?, offset: Offset) -> Bool {
  piece = from else return to is none
  to == Piece { ..piece, cell: piece.cell.shifted(offset) else return false }
}
