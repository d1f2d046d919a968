part of field

pub proof fn times_commutes(a: Residue, b: Residue) {
  claim times(a, b) == times(b, a) and times(a, 1) == a
}

pub proof fn times_associates(a: Residue, b: Residue, c: Residue) {
  claim times(times(a, b), c) == times(a, times(b, c))
}

// A step up or down takes one product, on either side of 0.
proof fn exponent_steps(base: Base, n: Int) {
  claim base.raised(n + 1) == times(base.raised(n), base.value)
  claim base.raised(n) == times(base.raised(n + 1), base.inverse)

  times_associates(base.raised(n), base.value, base.inverse)
  times_associates(base.raised(n + 1), base.inverse, base.value)
}

proof fn exponents_add(base: Base, a: Int, b: Int) {
  decreases b.abs()
  claim base.raised(a + b) == times(base.raised(a), base.raised(b))

  if b > 0 {
    exponents_add(base, a, b - 1)
    exponent_steps(base, a + b - 1)
    times_associates(base.raised(a), base.raised(b - 1), base.value)
  }

  if b < 0 {
    exponents_add(base, a, b + 1)
    exponent_steps(base, a + b)
    times_associates(base.raised(a), base.raised(b + 1), base.inverse)
  }
}

pub proof fn powers_multiply(powers: Powers, a: Int, b: Int) {
  claim powers.raised(a + b) == times(powers.raised(a), powers.raised(b))
  claim powers.raised(0) == 1

  exponents_add(powers.base, a, b)
}

pub proof fn times_distributes(a: Residue, b: Residue, c: Residue) {
  claim times((a + b) % prime, c) == (times(a, c) + times(b, c)) % prime
}

pub proof fn times_regroups(a: Residue, b: Residue, c: Residue, d: Residue) {
  claim times(times(a, b), times(c, d)) == times(times(a, c), times(b, d))
}
