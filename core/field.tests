const base: Residue = 0x0123_4567_89ab_cdef
const powers = Powers.new(base)

fn plain_multiply(a: Residue, b: Residue) -> Residue { Residue(i128(a) * i128(b) % i128(prime)) }

fn plain_power(a: Residue, exponent: Int) -> Residue {
  if exponent == 0 { return 1 }
  half = plain_power(plain_multiply(a, a), exponent / 2)
  if exponent % 2 == 1 { plain_multiply(half, a) } else { half }
}

fn expect_power(exponent: Exponent) {
  if exponent >= 0 {
    expect powers.at(exponent) == plain_power(base, exponent)
  } else {
    expect plain_multiply(powers.at(exponent), plain_power(base, -exponent)) == 1
  }
}

test "a product agrees with wide arithmetic" (a: Residue, b: Residue) {
  expect multiply(a, b) == plain_multiply(a, b)
}

test "the tables give any power" (exponent: Exponent) { expect_power(exponent) }

test "the tables give the powers on both sides of a carry, and at the limits" {
  size = each(0, 2047, 2048, 2049, 4096, 8_386_559, 8_386_560, 8_390_656, 8_390_657, (1 << 32) - 1)
  expect_power(Exponent(each(1, -1) * size))
}
