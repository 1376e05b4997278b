// The factors of the modulus that Gerbicz's identity is blind to.
//
// Modulo a prime that divides the value, both sides of the identity are 0 whatever else goes wrong.
// That's so from the start for the primes of the base. Any other prime is *wiped out* if a fault
// makes the value a multiple of it, and the identity misses that if the fault does no lasting harm
// modulo the rest. With a modulus of 10^n, about one flipped bit in six is like that.

import big { Nat, NatDivision, bit_size, power }
import ../arithmetic/division { divide }
import ./checksums { checksum }
import ./euclid { gcd_of }
import ./divisors { are_coprime, divides, gcd, has_only_primes_of, is_gcd_right, is_split }

// A gcd takes time in the square of the length. At this many bits, it's worth about 70 squarings.
const longest_for_gcd = 8192

const small_primes = product_of_primes_below(4096)

// The modulus is `shared * coprime`, where `shared` has all its prime factors that divide the base.
// `rough` is what's left of `coprime` without its small primes. `watched` has those small primes,
// and all the others too if `rough` is short.
pub type Factors { pub readonly shared: Nat, pub readonly coprime: Nat, rough: Nat, watched: Nat }
  where not shared.is_zero() and not coprime.is_zero() and not rough.is_zero()
  claim if is_gcd_right() {
    divides(@rough.value(), @coprime.value()) and divides(@watched.value(), @coprime.value())
  }
  claim if is_gcd_right() and bit_size(@coprime.value()) <= longest_for_gcd {
    has_only_primes_of(@coprime.value(), @watched.value())
  }

// Whether these are the factors of that modulus, for that base.
pub spec fn Factors.suit(self, modulus: Int, base: Int) -> Bool {
  is_split(modulus, base, @shared.value(), @coprime.value())
}

pub fn Factors.new(modulus: Nat, base: Nat) -> Factors {
  require not modulus.is_zero()
  claim if is_gcd_right() { result.suit(modulus.value(), base.value()) }

  (shared, coprime) = split(modulus, base)
  small = coprime.gcd(small_primes)
  (_smooth, rough) = split(coprime, small)
  proof if is_gcd_right() {
    divisors.gcd_divides_both(coprime.value(), small_primes.value())
    divisors.a_split_shrinks(coprime.value(), small.value(), _smooth.value(), rough.value())
    big.bit_size_is_monotonic(rough.value(), coprime.value())
  }

  watched = if rough.bit_length() <= longest_for_gcd { small.mul(rough) } else { small }
  Factors { shared, coprime, rough, watched }
}

pub fn Factors.checksums(self) -> List<u64> {
  [checksum(0, @shared), checksum(0, @coprime), checksum(0, @rough), checksum(0, @watched)]
}

// Splits a number into the factor whose primes all divide `other`, and the one with none that do.
fn split(number: Nat, other: Nat) -> (Nat, Nat) {
  require not number.is_zero()
  claim if is_gcd_right() {
    is_split(number.value(), other.value(), result.0.value(), result.1.value())
  }

  var part = Nat.from_u64(1), rest = copy number, common = gcd_of(number, other)
  while common != Nat.from_u64(1) {
    invariant if is_gcd_right() {
      part.value() * rest.value() == number.value()
        and common.value() == gcd(rest.value(), other.value())
        and has_only_primes_of(part.value(), other.value())
    }

    // Each round divides all of the rest, so there have to be few. But the part is usually tiny,
    // and a short divisor is far quicker. A factor of b bits adds about b - 1/2 to its power.
    most_bits = min(64 * part.bit_length(), rest.bit_length() / 2)
    count = max(2 * most_bits / (2 * common.bit_length() - 1), 1)
    Cancelled { common: found, top: left, .. } = cancel(rest, common, count)
    proof if is_gcd_right() {
      divisors.gcd_divides_both(rest.value(), other.value())
      divisors.a_power_adds_no_prime(
        part.value(),
        found.value(),
        common.value(),
        count,
        other.value(),
      )
      divisors.gcd_with_a_divisor(left.value(), rest.value(), other.value())
    }

    part = part.mul(found)
    rest = left
    common = gcd_of(rest, common)
  }

  proof if is_gcd_right() {
    divisors.a_coprime_rest_splits(part.value(), rest.value(), other.value())
  }

  (part, rest)
}

// A fraction in its lowest terms, and the factor that was cancelled from both of them.
data Cancelled { common: Nat, top: Nat, bottom: Nat }

spec fn Cancelled.is_fraction(self, top: Int, bottom: Int) -> Bool {
  @common.value() * @top.value() == top and @common.value() * @bottom.value() == bottom
}

// Brings x / factor^count to its lowest terms. It does so by halving the count, since a gcd of two
// long numbers would take many times as long.
fn cancel(x: Nat, factor: Nat, count: Size) -> Cancelled {
  require not x.is_zero(), not factor.is_zero(), count > 0
  claim if is_gcd_right() { result.is_fraction(x.value(), power(factor.value(), count)) }

  decreases count

  whole = factor.pow(count)
  NatDivision { quotient, remainder } = divide(x, whole)
  if remainder.is_zero() {
    return Cancelled { common: whole, top: quotient, bottom: Nat.from_u64(1) }
  }

  proper = if count == 1 {
    cancel_by_gcd(remainder, factor)
  } else {
    // Only the primes that are still there after the first half can have more to give.
    (half, others) = (count / 2, count - count / 2)
    first = cancel(remainder, factor, half)
    left = gcd_of(first.top, factor)
    spent = divide(factor, left).quotient
    second = cancel(first.top, left, others)
    proof if is_gcd_right() { divisors.gcd_divides_both(first.top.value(), factor.value()) }
    proof divisors.power_of_product(left.value(), spent.value(), others)
    proof big.exponents_add(factor.value(), half, others)
    Cancelled {
      common: first.common.mul(second.common),
      top: second.top,
      bottom: first.bottom.mul(second.bottom.mul(spent.pow(others))),
    }
  }

  prove if is_gcd_right() { proper.is_fraction(remainder.value(), whole.value()) }
  Cancelled { ..proper, top: quotient.mul(proper.bottom).add(proper.top) }
}

fn cancel_by_gcd(top: Nat, bottom: Nat) -> Cancelled {
  require not bottom.is_zero()
  claim if is_gcd_right() { result.is_fraction(top.value(), bottom.value()) }

  common = gcd_of(top, bottom)
  proof divisors.gcd_divides_both(top.value(), bottom.value())
  Cancelled { top: divide(top, common).quotient, bottom: divide(bottom, common).quotient, common }
}

// Says whether a fault has wiped out part of `coprime`. No true value or product has a factor in
// common with it.
pub fn Factors.is_any_wiped_out(self, product: Nat) -> Bool {
  claim if product.is_zero() and @coprime.value() != 1 { result }
  claim if is_gcd_right() and are_coprime(product.value(), @coprime.value()) { not result } by {
    divisors.coprime_to_divisor(product.value(), @coprime.value(), @rough.value())
    divisors.coprime_to_divisor(product.value(), @coprime.value(), @watched.value())
    @coprime.equals_by_value(Nat.from_u64(1))
    @rough.equals_by_value(Nat.from_u64(1))
    product.gcd(@watched).equals_by_value(Nat.from_u64(1))
  }

  claim if is_gcd_right() and bit_size(@coprime.value()) <= longest_for_gcd and not result {
    are_coprime(product.value(), @coprime.value())
  }

  one = Nat.from_u64(1)
  (product.is_zero() and @coprime != one)
    or (@rough != one and divide(product, @rough).remainder.is_zero())
    or product.gcd(@watched) != one
}

fn product_of_primes_below(limit: Size) -> Nat {
  var primes = List<Int>(), product = Nat.from_u64(1)
  for n in 2..limit {
    if primes.any(prime => n % prime == 0) { continue }
    primes.push(n)
    product = product.mul(Nat.from_u64(u64(n)))
  }

  product
}
