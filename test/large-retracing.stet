// A game on a large board stays quick as it goes back the way it came, or around a cycle.
import hextable { Board, Move }
import random { Rng }
import ./support/boards { at }
import ./support/timing { check, quickly }

const size = 500_000

// Builds a row and takes it apart, and counts the moves that make a repetition.
fn take_apart(players: u32, moves_per_turn: Int, expected: Int) {
  name = "a row taken apart by {players} players, {moves_per_turn} moves a turn"
  var board = Board(players), repetitions = 0
  quickly(name, 2 * size, n => {
    move: Move = if n < size { :place(u32(n), at(n, 0)) } else { :remove(at(2 * size - 1 - n, 0)) }
    board.play(move, keeps_turn: (n + 1) % moves_per_turn != 0)
    repetitions += Int(board.occurrences() > 1)
  })

  check(repetitions == expected, name)
}

// Each move slides the row, and the next slides it back.
fn end_to_end(players: u32, expected: Int) {
  name = "a row's end moved and moved back by {players} players"
  var board = Board(players, List.filled_by(size, q => (u32(0), at(q, 0))))
  quickly(name, 1000, _ => {
    board.play(:move(at(0, 0), at(size, 0)))
    board.play(:move(at(size, 0), at(0, 0)))
  })

  check(board.occurrences() == expected, name)
}

// A move, and the one that takes it back.
data Leg { out: Move, back: Move }

// Returns legs of every kind for a row that starts at (0, 0). They end with the row as it began,
// three cells to the east.
fn any_lap(edit rng: Rng) -> List<Leg> {
  var legs = List<Leg>()
  for q in 0..3 {
    legs.push(Leg { out: :move(at(q, 0), at(q + size, 0)), back: :move(at(q + size, 0), at(q, 0)) })
  }

  var cell = at(0, 1)
  legs.push(Leg { out: :place(1, cell), back: :remove(cell) })
  for r in 2..20_000 {
    next = at(rng.below(size), r)
    legs.append(match rng.below(4) {
      0 => [Leg { out: :pass, back: :move(cell, cell) }]
      1 => [
        Leg { out: :place(1, next), back: :remove(next) },
        Leg { out: :remove(cell), back: :place(1, cell) },
      ]
      else => [Leg { out: :move(cell, next), back: :move(next, cell) }]
    })

    if legs.last()?.out != :pass { cell = next }
  }

  legs + [Leg { out: :remove(cell), back: :place(1, cell) }]
}

fn shifted(move: Move, dq: Int) -> Move {
  match move {
    :place(tile, to) => :place(tile, at(to.q + dq, to.r))
    :move(from, to) => :move(at(from.q + dq, from.r), at(to.q + dq, to.r))
    :remove(from) => :remove(at(from.q + dq, from.r))
    :pass => :pass
  }
}

// Goes around and around a lap, turning back now and then, and keeping the turn at random. None of
// these positions shares a fingerprint with another, so the fingerprints give the right counts.
fn to_and_fro(players: u32) {
  name = "laps to and fro by {players} players"
  var rng = random.new(players), place = 0, is_going_out = true
  var board = Board(players, List.filled_by(size, q => (u32(0), at(q, 0))))
  var counts = Map.of_pairs([(board.fingerprint(), 1)])
  lap = any_lap(edit rng)
  quickly(name, 500_000, _ => {
    if rng.below(if is_going_out { 2 * lap.size } else { lap.size }) == 0 {
      is_going_out = not is_going_out
    }

    if not is_going_out { place -= 1 }
    leg = lap[place.floor_mod(lap.size)]
    move = shifted(if is_going_out { leg.out } else { leg.back }, 3 * place.floor_div(lap.size))
    if is_going_out { place += 1 }
    board.play(move, keeps_turn: rng.chance(0.3))
    counts.increment(board.fingerprint())
    check(board.occurrences() == counts[board.fingerprint()], name)
  })
}

fn main() {
  take_apart(players: 2, moves_per_turn: 1, expected: 500_000)
  take_apart(players: 3, moves_per_turn: 1, expected: 166_666)
  take_apart(players: 4, moves_per_turn: 1, expected: 250_000)
  take_apart(players: 2, moves_per_turn: 2, expected: 250_000)
  end_to_end(players: 1, expected: 2001)
  end_to_end(players: 2, expected: 1001)
  for players in [1, 2, 3, 4, 7, 1000] { to_and_fro(u32(players)) }
}
