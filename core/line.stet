// What a position is, and how often it has stood in a *line*, which is all of a game's positions in
// their order. This is only for claims.

part proofs/line

import ./counts { Visit, is_latest }
import ./field { prime }
import ./fingerprints { Number }
import ./piece { Piece }
import ./polynomial { Player, sum_of, turn_key }
import ./shape { are_alike }

// A board and a memo keep these for their proofs. With a slice here, they'd count as borrowing.
pub spec data Position { pieces: List<Piece>, turn: Player }

pub spec fn Position.is_same_as(self, other: Position) -> Bool {
  @turn == other.turn and are_alike(@pieces, other.pieces)
}

pub spec fn fingerprint_of(position: Position) -> Int {
  (sum_of(position.pieces) + turn_key * position.turn) % prime
}

pub spec fn times_in(line: [Position], position: Position) -> Int {
  line.count(each => each.is_same_as(position))
}

// The visit is right for the position after that many moves. If it's a repetition, it's linked to
// the last one before it.
pub spec fn is_counted(line: [Position], number: Int, visit: Visit, link: Number) -> Bool {
  0 <= number < line.size
    and visit.sum == sum_of(line[number].pieces)
    and visit.turn == line[number].turn
    and visit.count == times_in(line[..number + 1], line[number])
    and (visit.count <= 1 or is_previous(line, number, link))
}

pub spec fn is_previous(line: [Position], number: Int, previous: Int) -> Bool {
  0 <= previous < number < line.size
    and line[previous].is_same_as(line[number])
    and every between in previous + 1..number { not line[between].is_same_as(line[number]) }
}

pub spec fn are_counted(line: [Position], visits: [Visit], links: [Number]) -> Bool {
  opaque
  links.size == visits.size
    and every number, visit in visits { is_counted(line, number, visit, links[number]) }
}
