// Arithmetic modulo the prime 2^61 - 1, and tables of powers. Modulo 2^64 would be a little faster,
// but some regular patterns of tiles would then collide whatever bases were chosen.

pub const prime: u64 = (1 << 61) - 1

pub type Residue = u64 where it < prime

pub inline fn add(a: Residue, b: Residue) -> Residue {
  claim result == (a + b) % prime

  reduce(a + b)
}

pub inline fn subtract(a: Residue, b: Residue) -> Residue {
  claim add(result, b) == a

  reduce(a + (prime - b))
}

pub inline fn multiply(a: Residue, b: Residue) -> Residue {
  claim result == a * b % prime

  reduce(folded_product(a, b))
}

// Returns sum + a * b - c * d, with one reduction for it all.
pub inline fn add_difference(
  sum: Residue,
  a: Residue,
  b: Residue,
  c: Residue,
  d: Residue,
) -> Residue {
  claim result == (sum + a * b + 2 * prime - c * d % prime) % prime

  total = sum + folded_product(a, b) + (2 * prime - folded_product(c, d))
  reduce((total & prime) + (total >> 61))
}

// 2^61 is 1 modulo the prime, so the product's bits above the 61st are added to those below.
inline fn folded_product(a: Residue, b: Residue) -> u64 {
  claim result < 2 * prime and result % prime == a * b % prime

  low = a *% b
  (low & prime) + (a.mul_high(b) * 8 + (low >> 61))
}

inline fn reduce(n: u64) -> Residue {
  require n < 2 * prime

  if n >= prime { n - prime } else { n }
}

// The difference of two coordinates.
pub type Exponent = Int where -(1 << 32) < it < 1 << 32

const digit_bits = 12
const radix = 1 << digit_bits

// A base's powers, for each of an exponent's three digits. A digit runs from -radix / 2 up to
// radix / 2, so that small exponents of either sign have just one.
pub type Powers { by_digit: [[Residue; radix]; 3] }

pub fn Powers.new(base: Residue) -> Powers {
  require base != 0

  var by_digit = [[Residue(0); radix]; 3], step = base
  for edit row in by_digit {
    var power = raise(inverse(step), radix / 2)
    for edit entry in row {
      entry = power
      power = multiply(power, step)
    }

    step = raise(step, radix)
  }

  Powers { by_digit }
}

// Returns the base to this power.
pub inline fn Powers.at(self, exponent: Exponent) -> Residue {
  (low, rest) = split_digit(exponent)
  if rest == 0 { return @by_digit[0][low] }

  (middle, top) = split_digit(rest)
  multiply(@by_digit[0][low], multiply(@by_digit[1][middle], @by_digit[2][top + radix / 2]))
}

// Returns where a number's lowest digit is in its row, and the number that its other digits make.
inline fn split_digit(n: Exponent) -> (Int, Int) {
  claim (result.0 - radix / 2) + result.1 * radix == n and 0 <= result.0 < radix

  biased = n + radix / 2
  (biased & (radix - 1), biased >> digit_bits)
}

// This follows from Fermat's little theorem.
fn inverse(a: Residue) -> Residue { raise(a, prime - 2) }

fn raise(base: Residue, exponent: u64) -> Residue {
  var power: Residue = 1
  for bit in reverse 0..exponent.bit_width() {
    power = multiply(power, power)
    if ((exponent >> bit) & 1) == 1 { power = multiply(power, base) }
  }

  power
}
