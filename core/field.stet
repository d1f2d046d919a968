// Arithmetic modulo the prime 2^61 - 1, and tables of powers. Modulo 2^64 would be a little faster,
// but some regular patterns of tiles would then collide whatever bases were chosen.

part proofs/field

pub const prime: u64 = (1 << 61) - 1

pub type Residue = u64 where it < prime

pub inline fn add(a: Residue, b: Residue) -> Residue {
  claim result == (a + b) % prime

  reduce(a + b)
}

pub inline fn subtract(a: Residue, b: Residue) -> Residue {
  claim add(result, b) == a

  reduce(a + (prime - b))
}

pub inline fn multiply(a: Residue, b: Residue) -> Residue {
  claim never panics
  claim result == a * b % prime
  claim result == times(a, b)

  reduce(folded_product(a, b))
}

// Returns sum + a * b - c * d, with one reduction for it all.
pub inline fn add_difference(
  sum: Residue,
  a: Residue,
  b: Residue,
  c: Residue,
  d: Residue,
) -> Residue {
  claim never panics
  claim result == (sum + a * b + 2 * prime - c * d % prime) % prime

  total = sum + folded_product(a, b) + (2 * prime - folded_product(c, d))
  reduce((total & prime) + (total >> 61))
}

// 2^61 is 1 modulo the prime, so the product's bits above the 61st are added to those below.
inline fn folded_product(a: Residue, b: Residue) -> u64 {
  claim result < 2 * prime and result % prime == a * b % prime

  low = a *% b
  (low & prime) + (a.mul_high(b) * 8 + (low >> 61))
}

inline fn reduce(n: u64) -> Residue {
  require n < 2 * prime

  if n >= prime { n - prime } else { n }
}

// The difference of two coordinates.
pub type Exponent = Int where -(1 << 32) < it < 1 << 32

const digit_bits = 12
const radix = 1 << digit_bits

// The product of two residues, for claims.
pub spec fn times(a: Residue, b: Residue) -> Residue {
  opaque
  a * b % prime
}

type Base { value: Residue, inverse: Residue }
  claim times(@value, @inverse) == 1

// Multiplies by the base that many times, or by its inverse if the exponent is negative.
spec fn Base.raised(self, exponent: Int) -> Residue {
  decreases exponent.abs()

  if exponent == 0 { return 1 }
  if exponent > 0 { return times(@raised(exponent - 1), @value) }
  times(@raised(exponent + 1), @inverse)
}

type Row = [Residue; radix]

spec fn Base.is_row(self, row: Row, unit: Int) -> Bool {
  every at in 0..radix { row[at] == @raised((at - radix / 2) * unit) }
}

// A base's powers, for each of an exponent's three digits. A digit runs from -radix / 2 up to
// radix / 2, so that small exponents of either sign have just one.
pub type Powers { base: Base, by_digit: [Row; 3] }
  claim @base.is_row(@by_digit[0], 1)
  claim @base.is_row(@by_digit[1], radix)
  claim @base.is_row(@by_digit[2], radix * radix)

pub spec fn Powers.raised(self, exponent: Int) -> Residue { @base.raised(exponent) }

pub fn Powers.new(value: Residue) -> Powers {
  require value != 0

  // This follows from Fermat's little theorem. It's tested as the constant tables are built.
  inverse = raise(value, prime - 2)
  if multiply(value, inverse) != 1 { panic("the modulus is a prime") }
  base = Base { value, inverse }

  var up: Residue = value, down: Residue = inverse
  low = next_row(proof_only(base), proof_only(1), edit up, edit down)
  middle = next_row(proof_only(base), proof_only(radix), edit up, edit down)
  top = next_row(proof_only(base), proof_only(radix * radix), edit up, edit down)
  Powers { base, by_digit: [low, middle, top] }
}

// Returns the powers of `up`, whose inverse is `down`, and makes those two the next row's.
fn next_row(
  base: ProofOnly<Base>,
  unit: ProofOnly<Int>,
  edit up: Residue,
  edit down: Residue,
) -> Row {
  proved require up == base.raised(unit) and down == base.raised(-unit)
  claim base.is_row(result, unit)
  claim up == base.raised(radix * unit) and down == base.raised(-radix * unit)

  var row = [Residue(1); radix], above: Residue = 1, below: Residue = 1
  for digit in 0..radix / 2 {
    invariant above == base.raised(digit * unit) and below == base.raised(-digit * unit)
    invariant every at in radix / 2 - digit..radix / 2 + digit {
      row[at] == base.raised((at - radix / 2) * unit)
    }

    proof exponents_add(base, digit * unit, unit)
    proof exponents_add(base, -digit * unit, -unit)
    row[radix / 2 + digit] = above
    (above, below) = (multiply(above, up), multiply(below, down))
    row[radix / 2 - digit - 1] = below
  }

  proof exponents_add(base, radix / 2 * unit, radix / 2 * unit)
  proof exponents_add(base, -radix / 2 * unit, -radix / 2 * unit)
  (up, down) = (multiply(above, above), multiply(below, below))
  row
}

// Returns the base to this power.
pub inline fn Powers.at(self, exponent: Exponent) -> Residue {
  claim never panics
  claim result == @raised(exponent)

  (low, rest) = split_digit(exponent)
  if rest == 0 { return @by_digit[0][low] }

  (middle, top) = split_digit(rest)
  proof exponents_add(@base, (middle - radix / 2) * radix, top * radix * radix)
  proof exponents_add(@base, low - radix / 2, rest * radix)
  multiply(@by_digit[0][low], multiply(@by_digit[1][middle], @by_digit[2][top + radix / 2]))
}

// Returns where a number's lowest digit is in its row, and the number that its other digits make.
inline fn split_digit(n: Exponent) -> (Int, Int) {
  claim (result.0 - radix / 2) + result.1 * radix == n and 0 <= result.0 < radix

  biased = n + radix / 2
  (biased & (radix - 1), biased >> digit_bits)
}

fn raise(base: Residue, exponent: u64) -> Residue {
  var power: Residue = 1
  for bit in reverse 0..exponent.bit_width() {
    power = multiply(power, power)
    if ((exponent >> bit) & 1) == 1 { power = multiply(power, base) }
  }

  power
}
