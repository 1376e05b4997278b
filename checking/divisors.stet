// Divisors and common factors, for claims.

import big { Nat, power }
import ./powers { raised, squared, times }

pub spec fn divides(d: Int, n: Int) -> Bool { d > 0 and n % d == 0 }

// Euclid's algorithm.
pub spec fn gcd(a: Int, b: Int) -> Int {
  decreases b

  if a < 0 or b <= 0 { a } else { gcd(b, a % b) }
}

pub spec fn are_coprime(a: Int, b: Int) -> Bool { a >= 0 and b > 0 and gcd(a, b) == 1 }

// `big` proves its products and divisions, but only tests its gcd. So a claim that rests on that
// says so.
pub spec fn is_gcd_right() -> Bool {
  every a: Nat, b: Nat {
    if a.gcd(b) returns found { found.value() == gcd(a.value(), b.value()) }
  }
}

spec data Weights { x: Int, y: Int }

// Returns Bézout's x and y, for which a * x + b * y is the gcd.
spec fn weights(a: Int, b: Int) -> Weights {
  decreases b

  if a < 0 or b <= 0 { return Weights { x: 1, y: 0 } }
  next = weights(b, a % b)
  Weights { x: next.y, y: next.x - a / b * next.y }
}

proof fn weights_give_gcd(a: Int, b: Int) {
  require a >= 0, b >= 0
  claim a * weights(a, b).x + b * weights(a, b).y == gcd(a, b)
  decreases b

  if b > 0 { weights_give_gcd(b, a % b) }
}

pub proof fn gcd_divides_both(a: Int, b: Int) {
  require a >= 0, b >= 0, a + b > 0
  claim divides(gcd(a, b), a) and divides(gcd(a, b), b)
  decreases b

  if b > 0 { gcd_divides_both(b, a % b) }
}

proof fn common_divisor_divides_gcd(d: Int, a: Int, b: Int) {
  require a >= 0, b >= 0, divides(d, a), divides(d, b)
  claim divides(d, gcd(a, b))

  weights_give_gcd(a, b)
}

pub proof fn only_one_divides_coprimes(d: Int, a: Int, b: Int) {
  require are_coprime(a, b), divides(d, a), divides(d, b)
  claim d == 1
}

pub proof fn coprime_to_divisor(a: Int, b: Int, d: Int) {
  require are_coprime(a, b), divides(d, b)
  claim are_coprime(a, d) and (d == 1 or a % d != 0)

  gcd_divides_both(a, d)
  only_one_divides_coprimes(gcd(a, d), a, b)
}

// Euclid's lemma.
pub proof fn divides_other_factor(d: Int, a: Int, b: Int) {
  require are_coprime(a, d), divides(d, a * b)
  claim divides(d, b)

  weights_give_gcd(a, d)
}

proof fn product_is_coprime(a: Int, b: Int, c: Int, m: Int) {
  require are_coprime(a, c), are_coprime(b, c), divides(c, m), m > 0
  claim are_coprime(times(a, b, m), c)

  d = gcd(times(a, b, m), c)
  gcd_divides_both(times(a, b, m), c)
  coprime_to_divisor(a, c, d)
  divides_other_factor(d, a, b)
}

pub proof fn power_is_coprime(x: Int, n: Int, c: Int, m: Int) {
  require are_coprime(x, c), divides(c, m), m > 0
  claim are_coprime(squared(x, n, m), c)

  if n > 0 {
    power_is_coprime(x, n - 1, c, m)
    product_is_coprime(squared(x, n - 1, m), squared(x, n - 1, m), c, m)
  }
}

pub proof fn step_is_coprime(x: Int, n: Int, factor: Int, c: Int, m: Int) {
  claim if are_coprime(x, c) and are_coprime(factor, c) and divides(c, m) and m > 0 {
    are_coprime(squared(x, n, m), c) and are_coprime(times(squared(x, n, m), factor, m), c)
  } by {
    power_is_coprime(x, n, c, m)
    product_is_coprime(squared(x, n, m), factor, c, m)
  }
}

pub proof fn raising_keeps_coprime(x: Int, base: Int, bits: [Bool], c: Int, m: Int) {
  require are_coprime(x, c), are_coprime(base, c), divides(c, m), m > 0
  claim are_coprime(raised(x, base, bits, m), c)

  if not bits.is_empty() {
    raising_keeps_coprime(x, base, bits[..bits.size - 1], c, m)
    step_is_coprime(raised(x, base, bits[..bits.size - 1], m), 1, base, c, m)
  }
}

pub proof fn whole_power_is_coprime(x: Int, n: Int, c: Int) {
  require are_coprime(x, c)
  claim are_coprime(power(x, n), c)

  if n > 0 {
    whole_power_is_coprime(x, n - 1, c)
    product_is_coprime(x, power(x, n - 1), c, c)
  }
}

pub proof fn gcd_is_symmetric(a: Int, b: Int) {
  require a >= 0, b >= 0
  claim gcd(a, b) == gcd(b, a)
}

pub proof fn reversible_steps_keep_gcd(a: Int, b: Int, c: Int, d: Int, x: Int, y: Int) {
  spec sign = a * d - b * c
  spec u = a * x + b * y
  spec v = c * x + d * y

  require x >= 0, y >= 0, u >= 0, v >= 0, sign == 1 or sign == -1

  claim gcd(u, v) == gcd(x, y)

  prove x == sign * d * u + -sign * b * v and y == -sign * c * u + sign * a * v
  if x + y > 0 {
    gcd_divides_gcd_of_sums(a, b, c, d, x, y)
    gcd_divides_gcd_of_sums(sign * d, -sign * b, -sign * c, sign * a, u, v)
  }
}

proof fn gcd_divides_gcd_of_sums(a: Int, b: Int, c: Int, d: Int, x: Int, y: Int) {
  require x >= 0, y >= 0, x + y > 0, a * x + b * y >= 0, c * x + d * y >= 0
  claim divides(gcd(x, y), gcd(a * x + b * y, c * x + d * y))

  gcd_divides_both(x, y)
  common_divisor_divides_gcd(gcd(x, y), a * x + b * y, c * x + d * y)
}

pub spec data Number { value: Int }

// Whether each prime that divides `a` divides `b` too.
pub spec fn has_only_primes_of(a: Int, b: Int) -> Bool {
  every x: Number {
    if x.value >= 0 and gcd(x.value, b) == 1 { are_coprime(x.value, a) }
  }
}

// Whether each prime that divides both the value and the modulus divides the base too, as it does
// if the value is a power of that base.
pub spec fn has_no_foreign_prime(value: Int, base: Int, modulus: Int) -> Bool {
  every d: Number {
    if divides(d.value, value) and divides(d.value, modulus) and are_coprime(base, d.value) {
      d.value == 1
    }
  }
}

proof fn coprime_to_product(x: Int, a: Int, b: Int) {
  require are_coprime(x, a), are_coprime(x, b)
  claim are_coprime(x, a * b)

  d = gcd(x, a * b)
  gcd_divides_both(x, a * b)
  if x > 0 {
    coprime_to_divisor(a, x, d)
    divides_other_factor(d, a, b)
  }
}

// Whether `part` is a factor of the number that has all the primes that it shares with `other`, and
// no more, though perhaps not their full powers.
pub spec fn is_shared_part(part: Int, number: Int, other: Int) -> Bool {
  part > 0
    and divides(part, number)
    and divides(gcd(number, other), part)
    and has_only_primes_of(part, other)
}

// A divisor of a power of one of `other`'s divisors has no primes but `other`'s.
pub proof fn a_power_adds_no_prime(part: Int, found: Int, common: Int, count: Int, other: Int) {
  require other >= 0, count >= 0, divides(common, other), divides(found, power(common, count))
  require has_only_primes_of(part, other)
  claim has_only_primes_of(part * found, other)

  prove every x: Number {
    if x.value >= 0 and gcd(x.value, other) == 1 { are_coprime(x.value, part * found) }
  } by {
    if other > 0 { coprime_to_divisor(x.value, other, common) } else { gcd_divides_both(1, common) }
    coprime_to_power(x.value, common, count)
    coprime_to_product(x.value, part, found)
  }
}

proof fn coprime_to_power(x: Int, a: Int, n: Int) {
  require are_coprime(x, a)
  claim are_coprime(x, power(a, n))

  if n > 0 {
    coprime_to_power(x, a, n - 1)
    coprime_to_product(x, a, power(a, n - 1))
  }
}

pub proof fn gcd_with_a_divisor(d: Int, number: Int, other: Int) {
  require number > 0, other >= 0, divides(d, number)
  claim gcd(d, gcd(number, other)) == gcd(d, other)

  (common, wanted) = (gcd(number, other), gcd(d, other))
  gcd_divides_both(d, common)
  common_divisor_divides_gcd(wanted, number, other)
  common_divisor_divides_gcd(wanted, d, common)
  common_divisor_divides_gcd(gcd(d, common), d, other)
}

pub proof fn power_of_product(a: Int, b: Int, n: Int) {
  claim power(a * b, n) == power(a, n) * power(b, n)

  if n > 0 { power_of_product(a, b, n - 1) }
}

// Whether the number is `part * rest`, where `part` has all that it shares with `other`.
pub spec fn is_split(number: Int, other: Int, part: Int, rest: Int) -> Bool {
  part * rest == number
    and is_shared_part(part, number, other)
    and divides(rest, number)
    and are_coprime(other, rest)
    and are_coprime(part, rest)
}

pub proof fn coprime_has_no_foreign_prime(value: Int, base: Int, m: Int, part: Int, rest: Int) {
  claim if is_split(m, base, part, rest) and are_coprime(value, rest) {
    has_no_foreign_prime(value, base, m)
  } by {
    prove every d: Number {
      if divides(d.value, value) and divides(d.value, m) and are_coprime(base, d.value) {
        d.value == 1
      }
    } by {
      gcd_is_symmetric(base, d.value)
      divides_other_factor(d.value, part, rest)
      only_one_divides_coprimes(d.value, value, rest)
    }
  }
}

pub proof fn a_coprime_rest_splits(part: Int, rest: Int, other: Int) {
  require part > 0, rest > 0, other >= 0, has_only_primes_of(part, other), gcd(rest, other) == 1
  claim is_split(part * rest, other, part, rest)

  gcd_is_symmetric(other, rest)

  d = gcd(part * rest, other)
  gcd_divides_both(part * rest, other)
  if other > 0 { coprime_to_divisor(rest, other, d) }
  divides_other_factor(d, rest, part)
}

pub proof fn squaring_modulo_a_divisor(x: Int, n: Int, m: Int, d: Int) {
  require x >= 0, m > 0, divides(d, m)
  claim squared(x, n, m) >= 0 and squared(x, n, m) % d == squared(x % d, n, d)

  if n > 0 { squaring_modulo_a_divisor(x, n - 1, m, d) }
}

pub proof fn times_modulo_a_divisor(a: Int, b: Int, m: Int, d: Int) {
  require a >= 0, b >= 0, m > 0, divides(d, m)
  claim times(a, b, m) % d == times(a % d, b % d, d)
}

pub proof fn raising_modulo_a_divisor(x: Int, bits: [Bool], m: Int, d: Int) {
  require x >= 0, m > 0, divides(d, m)
  claim raised(x, x, bits, m) % d == raised(x % d, x % d, bits, d)

  if not bits.is_empty() {
    before = raised(x, x, bits[..bits.size - 1], m)
    raising_modulo_a_divisor(x, bits[..bits.size - 1], m, d)
    squaring_modulo_a_divisor(before, 1, m, d)
  }
}

// A split's first part can be swapped for any factor that has the same primes.
pub proof fn a_split_shrinks(number: Int, small: Int, part: Int, rest: Int) {
  require number > 0, divides(small, number), is_split(number, small, part, rest)
  claim divides(small * rest, number) and has_only_primes_of(number, small * rest)

  prove gcd(number, small) == gcd(small, 0)

  prove every x: Number {
    if x.value >= 0 and gcd(x.value, small * rest) == 1 { are_coprime(x.value, number) }
  } by {
    coprime_to_divisor(x.value, small * rest, small)
    coprime_to_product(x.value, part, rest)
  }
}
