// The plain calculation, for claims, and the algebra behind the check.

import big { power }
import ../arithmetic/bits { worth }

// Returns x after n squarings modulo m.
pub spec fn squared(x: Int, n: Int, m: Int) -> Int {
  claim if x >= 0 { result >= 0 }
  claim if 0 <= x < m { result < m }

  if n <= 0 { x } else { times(squared(x, n - 1, m), squared(x, n - 1, m), m) }
}

// Returns x after a squaring for each bit, and a multiplication by the base after each 1.
pub spec fn raised(x: Int, base: Int, bits: [Bool], m: Int) -> Int {
  claim if x >= 0 and base >= 0 { result >= 0 }
  claim if 0 <= x < m and base >= 0 { result < m }

  is_set = bits.last() else return x
  square = squared(raised(x, base, bits[..bits.size - 1], m), 1, m)
  if is_set { times(square, base, m) } else { square }
}

pub spec fn times(a: Int, b: Int, m: Int) -> Int {
  if m > 0 { a * b % m } else { 0 }
}

pub proof fn raisings_add_up(
  x: Int,
  base: Int,
  bits: [Bool],
  from: Int,
  middle: Int,
  to: Int,
  m: Int,
) {
  require 0 <= from <= middle <= to <= bits.size
  claim raised(raised(x, base, bits[from..middle], m), base, bits[middle..to], m)
    == raised(x, base, bits[from..to], m)
  decreases to - middle

  if middle < to { raisings_add_up(x, base, bits, from, middle, to - 1, m) }
}

pub proof fn reducing_early_changes_nothing(x: Int, y: Int, m: Int) {
  require x >= 0, y >= 0, m > 0
  claim x % m * y % m == x * y % m
}

pub proof fn times_is_associative(a: Int, b: Int, c: Int, m: Int) {
  require a >= 0, b >= 0, c >= 0, m > 0
  claim times(times(a, b, m), c, m) == times(a, times(b, c, m), m)

  reducing_early_changes_nothing(a * b, c, m)
  reducing_early_changes_nothing(b * c, a, m)  // So both sides are a * b * c % m.
}

pub proof fn square_of_product(a: Int, b: Int, n: Int, m: Int) {
  require a >= 0, b >= 0, m > 0
  claim squared(a, n, m) >= 0 and squared(b, n, m) >= 0
  claim squared(times(a, b, m), n, m) == times(squared(a, n, m), squared(b, n, m), m)

  if n > 0 {
    square_of_product(a, b, n - 1, m)
    x = squared(a, n - 1, m)
    y = squared(b, n - 1, m)
    times_is_associative(x, y, times(x, y, m), m)
    times_is_associative(y, x, y, m)
    times_is_associative(x, x, times(y, y, m), m)
  }
}

pub proof fn times_a_product(a: Int, b: Int, c: Int, m: Int) {
  require a >= 0, b >= 0, c >= 0, m > 0
  claim times(a, b * c, m) == times(times(a, b, m), c, m)

  reducing_early_changes_nothing(a * b, c, m)
}

// The multiplications can all be left to the end.
pub proof fn raising_multiplies(x: Int, base: Int, bits: [Bool], m: Int) {
  require x >= 0, base >= 0, m > 0
  claim power(base, worth(bits)) >= 0
  claim raised(x, base, bits, m) % m == times(squared(x, bits.size, m), power(base, worth(bits)), m)
  claim bits.is_empty() or raised(x, base, bits, m) < m

  big.power_is_nonnegative(base, worth(bits))
  if not bits.is_empty() {
    rest = bits[..bits.size - 1]
    before = raised(x, base, rest, m)
    (y, f) = (squared(x, rest.size, m), power(base, worth(rest)))
    raising_multiplies(x, base, rest, m)
    big.exponents_add(base, worth(rest), worth(rest))
    reducing_early_changes_nothing(before, before, m)
    reducing_early_changes_nothing(y * f, y * f, m)
    times_a_product(y * y, f * f, 1, m)
    prove squared(before, 1, m) == y * y * (f * f) % m
    prove squared(before, 1, m) == times(times(y, y, m), f * f, m)
  }
}

pub proof fn reducing_one(x: Int, y: Int, m: Int) {
  require x >= 0, y >= 0, m > 0
  claim times(x % m, y, m) == times(x, y, m)

  reducing_early_changes_nothing(x, y, m)
}

// Gerbicz's identity, for blocks of n squarings that end at `value`. `start` is the first value
// times the base to the power of the blocks' sum.
pub spec fn identity_holds(start: Int, value: Int, product: Int, n: Int, m: Int) -> Bool {
  times(squared(value, n, m), product, m) == times(squared(product, n, m), start, m)
}

// In this lemma and others, `f` is the power of the base that a block multiplies in.
pub proof fn a_block_keeps_identity(start: Int, value: Int, product: Int, f: Int, n: Int, m: Int) {
  require start >= 0, value >= 0, product >= 0, f >= 0, m > 0

  spec next = times(squared(value, n, m), f, m)

  claim if identity_holds(start, value, product, n, m) {
    identity_holds(start * f, next, times(product, next, m), n, m)
  }

  extending_multiplies_left_side(value, product, f, n, m)
  extending_multiplies_right_side(start, product, next, f, n, m)
}

pub spec fn left_side(value: Int, product: Int, n: Int, m: Int) -> Int {
  times(squared(value, n, m), product, m)
}

pub spec fn right_side(start: Int, product: Int, n: Int, m: Int) -> Int {
  times(squared(product, n, m), start, m)
}

pub proof fn extending_multiplies_left_side(value: Int, product: Int, f: Int, n: Int, m: Int) {
  require value >= 0, product >= 0, f >= 0, m > 0

  spec next = times(squared(value, n, m), f, m)

  claim left_side(next, times(product, next, m), n, m)
    == times(times(squared(next, n, m), f, m), left_side(value, product, n, m), m)

  times_is_associative(product, squared(value, n, m), f, m)
  times_is_associative(squared(next, n, m), f, left_side(value, product, n, m), m)
}

pub proof fn extending_multiplies_right_side(
  start: Int,
  product: Int,
  value: Int,
  f: Int,
  n: Int,
  m: Int,
) {
  require start >= 0, product >= 0, value >= 0, f >= 0, m > 0
  claim right_side(start * f, times(product, value, m), n, m)
    == times(times(squared(value, n, m), f, m), right_side(start, product, n, m), m)

  (x, y) = (squared(value, n, m), squared(product, n, m))
  square_of_product(product, value, n, m)
  times_a_product(times(y, x, m), start, f, m)
  times_is_associative(x, y, start, m)
  times_is_associative(f, x, times(y, start, m), m)
}

pub proof fn zero_squares_to_zero(n: Int, m: Int) { claim squared(0, n, m) == 0 }

pub proof fn zero_stays_zero(x: Int, base: Int, bits: [Bool], a: Int, b: Int, m: Int) {
  require 0 <= a <= b <= bits.size, raised(x, base, bits[..a], m) == 0
  claim raised(x, base, bits[..b], m) == 0
  decreases b - a

  if a < b { zero_stays_zero(x, base, bits, a, b - 1, m) }
}

// The base stands for a 1 above the bits.
pub proof fn raising_gives_power(x: Int, bits: [Bool], m: Int) {
  require x >= 0, m > 0
  claim raised(x % m, x % m, bits, m) == power(x, power(2, bits.size) + worth(bits)) % m

  if bits.last() is not none {
    rest = bits[..bits.size - 1]
    half = power(2, rest.size) + worth(rest)
    raising_gives_power(x, rest, m)
    big.exponents_add(x, half, half)
  }
}

proof fn squaring_a_power(x: Int, e: Int, n: Int, m: Int) {
  require x >= 0, e >= 0, n >= 0, m > 0
  claim squared(power(x, e) % m, n, m) == power(x, e * power(2, n)) % m
  decreases n

  if n > 0 {
    half = e * power(2, n - 1)
    squaring_a_power(x, e, n - 1, m)
    big.exponents_add(x, half, half)
  }
}

// A power that's multiplied in before n squarings has its exponent shifted up by n bits.
pub proof fn squarings_shift_a_factor(x: Int, base: Int, high: Int, low: Int, n: Int, m: Int) {
  require x >= 0, base >= 0, high >= 0, low >= 0, n >= 0, m > 0
  claim times(squared(times(x, power(base, high) % m, m), n, m), power(base, low), m)
    == times(squared(x, n, m), power(base, high * power(2, n) + low), m)

  shifted = power(base, high * power(2, n))
  square_of_product(x, power(base, high) % m, n, m)
  squaring_a_power(base, high, n, m)
  big.exponents_add(base, high * power(2, n), low)
  reducing_one(shifted, squared(x, n, m), m)
  times_a_product(squared(x, n, m), shifted, power(base, low), m)
}
