// Why the identity shows one wrong block, modulo a factor c of the modulus m.
//
// If a block gives `bad` in place of `good`, the two sides become x * bad and x * good. Each later
// block multiplies both by one number. So if they're equal and coprime to c, those numbers cancel,
// and `bad` was `good` modulo c.

import ./divisors { are_coprime, divides }
import ./powers { identity_holds, left_side, right_side, squared, times }

// Whether the two sides would show that `value` isn't `good`, unless it has a factor of c.
pub spec fn shows_error(
  start: Int,
  value: Int,
  product: Int,
  good: Int,
  n: Int,
  m: Int,
  c: Int,
) -> Bool {
  opaque
  left = left_side(value, product, n, m)
  (not are_coprime(value, c) or are_coprime(left, c))
    and (not are_coprime(left, c)
      or left % c != right_side(start, product, n, m) % c
      or value % c == good % c)
}

pub proof fn a_wrong_block_shows(
  start: Int,
  value: Int,
  product: Int,
  bad: Int,
  f: Int,
  n: Int,
  m: Int,
  c: Int,
) {
  require start >= 0, value >= 0, bad >= 0, f >= 0, m > 0, divides(c, m)

  spec good = times(squared(value, n, m), f, m)

  claim if are_coprime(product, c) and identity_holds(start, value, product, n, m) {
    shows_error(start * f, bad, times(product, bad, m), good, n, m, c)
  } by {
    raised = squared(bad, n, m)
    x = times(raised, product, m)
    powers.extending_multiplies_right_side(start, product, bad, f, n, m)
    powers.times_is_associative(raised, product, bad, m)
    powers.times_is_associative(f, squared(value, n, m), product, m)
    powers.times_is_associative(raised, product, good, m)

    // The sides differ just as the two answers do.
    prove left_side(bad, times(product, bad, m), n, m) == times(x, bad, m)
      and right_side(start * f, times(product, bad, m), n, m) == times(x, good, m)
    cancel(x, bad, good, m, c)
    divisors.step_is_coprime(bad, n, times(product, bad, m), c, m)
  }
}

pub proof fn a_right_block_hides_nothing(
  start: Int,
  value: Int,
  product: Int,
  good: Int,
  f: Int,
  n: Int,
  m: Int,
  c: Int,
) {
  require start >= 0, value >= 0, product >= 0, good >= 0, f >= 0, m > 0, divides(c, m)

  spec next = times(squared(value, n, m), f, m)

  claim if shows_error(start, value, product, good, n, m, c) and are_coprime(f, c) {
    shows_error(start * f, next, times(product, next, m), times(squared(good, n, m), f, m), n, m, c)
  } by {
    left = left_side(value, product, n, m)
    x = times(squared(next, n, m), f, m)
    divisors.squaring_modulo_a_divisor(good, n, m, c)
    divisors.times_modulo_a_divisor(squared(value, n, m), f, m, c)

    // Both sides are multiplied by x.
    powers.extending_multiplies_left_side(value, product, f, n, m)
    powers.extending_multiplies_right_side(start, product, next, f, n, m)
    cancel(x, left, right_side(start, product, n, m), m, c)
    if are_coprime(next, c) {
      factor_is_coprime(squared(value, n, m), f, m, c)
      root_is_coprime(value, n, m, c)
      divisors.step_is_coprime(next, n, f, c, m)
      divisors.step_is_coprime(x, 0, left, c, m)
    }
  }
}

// If the sides are equal, a value that's right modulo the other factor is right altogether.
pub proof fn equal_sides_decide(
  start: Int,
  value: Int,
  product: Int,
  good: Int,
  n: Int,
  shared: Int,
  c: Int,
) {
  require shared > 0, are_coprime(shared, c)

  spec m = shared * c

  claim if shows_error(start, value, product, good, n, m, c)
      and identity_holds(start, value, product, n, m)
      and (are_coprime(value, c) or are_coprime(left_side(value, product, n, m), c))
      and 0 <= value < m
      and 0 <= good < m
      and value % shared == good % shared {
    value == good
  } by {
    remainders_decide(value, good, shared, c)
  }
}

proof fn factor_is_coprime(a: Int, b: Int, m: Int, c: Int) {
  require a >= 0, b >= 0, m > 0, divides(c, m), are_coprime(times(a, b, m), c)
  claim are_coprime(a, c)

  d = divisors.gcd(a, c)
  divisors.gcd_divides_both(a, c)
  divisors.only_one_divides_coprimes(d, times(a, b, m), c)
}

proof fn root_is_coprime(x: Int, n: Int, m: Int, c: Int) {
  require x >= 0, m > 0, divides(c, m)
  claim if are_coprime(squared(x, n, m), c) { are_coprime(x, c) }

  if n > 0 and are_coprime(squared(x, n, m), c) {
    factor_is_coprime(squared(x, n - 1, m), squared(x, n - 1, m), m, c)
    root_is_coprime(x, n - 1, m, c)
  }
}

proof fn cancel(x: Int, a: Int, b: Int, m: Int, c: Int) {
  require x >= 0, a >= 0, b >= 0, m > 0, divides(c, m)
  claim if are_coprime(times(x, a, m), c) and times(x, a, m) % c == times(x, b, m) % c {
    are_coprime(a, c) and a % c == b % c
  }

  if are_coprime(times(x, a, m), c) and times(x, a, m) % c == times(x, b, m) % c {
    factor_is_coprime(a, x, m, c)

    // c divides x * (a - b), and has no factor in common with x.
    factor_is_coprime(x, a, m, c)
    divisors.divides_other_factor(c, x, a - b)
  }
}

// The Chinese remainder theorem.
proof fn remainders_decide(x: Int, y: Int, a: Int, b: Int) {
  require a > 0, are_coprime(a, b), 0 <= x < a * b, 0 <= y < a * b, x % a == y % a, x % b == y % b
  claim x == y

  k = x / a - y / a
  divisors.divides_other_factor(b, a, k)
}
