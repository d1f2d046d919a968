part of trail

spec fn listed(piece: Piece?) -> [Piece] {
  if piece is some(one) { [one] } else { [] }
}

// The stops are in order, and each agrees with its arrangement and the one before.
spec fn Trail.is_linked(self) -> Bool {
  all = @twins.arrangements
  all.size == @stops.size
    and (every later, stop in @stops {
      every n in 0..later { @stops[n].move_count < stop.move_count }
    })
    and every number, stop in @stops {
      stop.origin.q == mean_q(all[number])
        and stop.origin.r == mean_r(all[number])
        and if stop.arrival is some(exchange) {
          number > 0 and exchange.explains(all[number], all[number - 1])
        } else {
          true
        }
    }
}

proof fn an_even_exchange_keeps_alike(exchange: Exchange, after: [Piece], before: [Piece]) {
  require exchange.explains(after, before), exchange.lifted == exchange.dropped
  claim are_alike(before, after)

  exchange_slides(exchange, after, before, 0, 0)
  shape.any_slide_makes_alike(before, after, 0, 0)
}

// The same exchange, slid as the arrangement was, leads to the same arrangement again.
proof fn like_exchanges_keep_alike(
  a: [Piece],
  a_after: [Piece],
  first: Exchange,
  b: [Piece],
  b_after: [Piece],
  second: Exchange,
  offset: Offset,
) {
  require first.explains(a_after, a), second.explains(b_after, b)
  require offset.dq == mean_q(b) - mean_q(a), offset.dr == mean_r(b) - mean_r(a)
  claim if are_alike(a, b) and first.slides_to(second, offset) { are_alike(a_after, b_after) }

  if are_alike(a, b) and first.slides_to(second, offset) {
    exchange_slides(first, a_after, a, offset.dq, offset.dr)
    exchange_slides(second, b_after, b, 0, 0)
    shape.any_slide_makes_alike(a_after, b_after, offset.dq, offset.dr)
  }
}

proof fn exchange_slides(exchange: Exchange, after: [Piece], before: [Piece], dq: Int, dr: Int) {
  require exchange.explains(after, before)
  claim is_permutation(
    all_slid(after, dq, dr) + all_slid(listed(exchange.lifted), dq, dr),
    all_slid(before, dq, dr) + all_slid(listed(exchange.dropped), dq, dr),
  )

  // Sliding both lists keeps one a reordering of the other.
  permutation_map(
    after + listed(exchange.lifted),
    before + listed(exchange.dropped),
    piece => slid(piece, dq, dr),
  )
}
