part of polynomial

// The same arrangement has the same hash, wherever it lies and however its pieces are listed.
pub proof fn sliding_keeps_the_sum(a: [Piece], b: [Piece]) {
  require are_alike(a, b)
  claim sum_of(a) == sum_of(b)

  (dq, dr) = (mean_q(b) - mean_q(a), mean_r(b) - mean_r(a))
  permutation_sum(all_slid(a, dq, dr), all_slid(b, 0, 0), piece => slid_term(piece))
  terms_slide(a, dq, dr)
  terms_slide(b, 0, 0)
  monomials_multiply(dq, dr, -mean_q(b), -mean_r(b))
  field.times_commutes(all_terms(b), 1)
  field.times_associates(all_terms(a), monomial(dq, dr), monomial(-mean_q(b), -mean_r(b)))
}

pub proof fn sum_is_as_defined(polynomial: Polynomial, pieces: [Piece]) {
  require polynomial.center.is_of(pieces)
  claim polynomial.is_of(pieces) == (polynomial.sum == sum_of(pieces))

  (q, r, terms) = (mean_q(pieces), mean_r(pieces), all_terms(pieces))
  origin_is_the_mean(polynomial.center, pieces)
  monomials_multiply(q, r, -q, -r)
  field.times_associates(polynomial.sum, monomial(q, r), monomial(-q, -r))
  field.times_associates(terms, monomial(-q, -r), monomial(q, r))
}

spec fn slid_term(piece: Slid) -> Residue {
  times(key(u32.wrap(piece.tile), u32.wrap(piece.level)), monomial(piece.q, piece.r))
}

proof fn terms_slide(pieces: [Piece], dq: Int, dr: Int) {
  claim all_slid(pieces, dq, dr).sum(piece => slid_term(piece)) % prime
    == times(all_terms(pieces), monomial(dq, dr))

  if pieces.last() is some(last) {
    rest = pieces[..pieces.size - 1]
    terms_slide(rest, dq, dr)
    monomials_multiply(last.cell.q, last.cell.r, dq, dr)
    field.times_associates(
      key(last.tile, last.level),
      monomial(last.cell.q, last.cell.r),
      monomial(dq, dr),
    )
    prove slid_term(slid(last, dq, dr)) == times(term_of(last), monomial(dq, dr))
  }
}

proof fn monomials_multiply(q: Int, r: Int, dq: Int, dr: Int) {
  claim times(monomial(q, r), monomial(dq, dr)) == monomial(q + dq, r + dr)
  claim monomial(0, 0) == 1

  field.powers_multiply(powers_of_x, q, dq)
  field.powers_multiply(powers_of_y, r, dr)
  field.times_regroups(
    powers_of_x.raised(q),
    powers_of_y.raised(r),
    powers_of_x.raised(dq),
    powers_of_y.raised(dr),
  )
}

proof fn anchoring_adds(a: Residue, b: Residue, origin: Cell) {
  claim anchored((a + b) % prime, origin) == (anchored(a, origin) + anchored(b, origin)) % prime
}

proof fn anchoring_slides(sum: Residue, from: Cell, to: Cell) {
  claim anchored(times(sum, monomial(from.q - to.q, from.r - to.r)), to) == anchored(sum, from)

  monomials_multiply(from.q - to.q, from.r - to.r, to.q, to.r)
  field.times_associates(sum, monomial(from.q - to.q, from.r - to.r), monomial(to.q, to.r))
}
