// The plain calculation, for claims, and the algebra behind the check.

import big { power }

// Returns x after n squarings modulo m.
pub spec fn squared(x: Int, n: Int, m: Int) -> Int {
  claim if x >= 0 { result >= 0 }
  claim if 0 <= x < m { result < m }

  if n <= 0 { x } else { times(squared(x, n - 1, m), squared(x, n - 1, m), m) }
}

// Returns x after a squaring for each bit, and a multiplication by the base after each 1.
pub spec fn raised(x: Int, base: Int, bits: [Bool], m: Int) -> Int {
  is_set = bits.last() else return x
  square = squared(raised(x, base, bits[..bits.size - 1], m), 1, m)
  if is_set { times(square, base, m) } else { square }
}

pub spec fn times(a: Int, b: Int, m: Int) -> Int {
  if m > 0 { a * b % m } else { 0 }
}

pub proof fn squarings_add_up(x: Int, a: Int, b: Int, m: Int) {
  require a >= 0, b >= 0
  claim squared(squared(x, a, m), b, m) == squared(x, a + b, m)

  if b > 0 { squarings_add_up(x, a, b - 1, m) }
}

proof fn reducing_early_changes_nothing(x: Int, y: Int, m: Int) {
  require x >= 0, y >= 0, m > 0
  claim x % m * y % m == x * y % m
}

pub proof fn times_is_associative(a: Int, b: Int, c: Int, m: Int) {
  require a >= 0, b >= 0, c >= 0, m > 0
  claim times(times(a, b, m), c, m) == times(a, times(b, c, m), m)

  reducing_early_changes_nothing(a * b, c, m)
  reducing_early_changes_nothing(b * c, a, m)  // So both sides are a * b * c % m.
}

pub proof fn square_of_product(a: Int, b: Int, n: Int, m: Int) {
  require a >= 0, b >= 0, m > 0
  claim squared(a, n, m) >= 0 and squared(b, n, m) >= 0
  claim squared(times(a, b, m), n, m) == times(squared(a, n, m), squared(b, n, m), m)

  if n > 0 {
    square_of_product(a, b, n - 1, m)
    x = squared(a, n - 1, m)
    y = squared(b, n - 1, m)
    times_is_associative(x, y, times(x, y, m), m)
    times_is_associative(y, x, y, m)
    times_is_associative(x, x, times(y, y, m), m)
  }
}

// Gerbicz's identity, for blocks of n squarings from `start` to `value`.
pub spec fn identity_holds(start: Int, value: Int, product: Int, n: Int, m: Int) -> Bool {
  times(squared(value, n, m), product, m) == times(squared(product, n, m), start, m)
}

pub proof fn a_block_keeps_identity(start: Int, value: Int, product: Int, n: Int, m: Int) {
  require start >= 0, value >= 0, product >= 0, m > 0
  claim if identity_holds(start, value, product, n, m) {
    identity_holds(start, squared(value, n, m), times(product, squared(value, n, m), m), n, m)
  }

  next = squared(value, n, m)
  square_of_product(product, next, n, m)
  times_is_associative(squared(next, n, m), squared(product, n, m), start, m)
}

pub proof fn zero_stays_zero(x: Int, a: Int, b: Int, m: Int) {
  require a <= b, squared(x, a, m) == 0
  claim squared(x, b, m) == 0
  decreases b - a

  if a < b { zero_stays_zero(x, a, b - 1, m) }
}

pub proof fn squaring_gives_power(x: Int, n: Int, m: Int) {
  require x >= 0, n >= 0, m > 0
  claim squared(x % m, n, m) == power(x, power(2, n)) % m

  if n > 0 {
    half = power(2, n - 1)
    squaring_gives_power(x, n - 1, m)
    big.exponents_add(x, half, half)
  }
}
