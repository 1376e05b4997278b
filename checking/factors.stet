// The factors of the modulus that Gerbicz's identity is blind to.
//
// Modulo a prime that divides the value, both sides of the identity are 0 whatever else goes wrong.
// That's so from the start for the primes of the base. Any other prime is *wiped out* if a fault
// makes the value a multiple of it, and the identity misses that if the fault does no lasting harm
// modulo the rest. With a modulus of 10^n, about one flipped bit in six is like that.

import big { Nat, bit_size }
import ../arithmetic/arithmetic { remainder }
import ./checksums { checksum }
import ./divisors {
  are_coprime, divides, has_only_primes_of, is_gcd_right, is_shared_part, is_split,
}

// A gcd takes time in the square of the length. At this many bits, it's worth about 70 squarings.
const longest_for_gcd = 8192

const small_primes = product_of_primes_below(4096)

// The modulus is `shared * coprime`, where `shared` has all its prime factors that divide the base.
// `rough` is what's left of `coprime` without its small primes. `watched` has those small primes,
// and all the others too if `rough` is short.
pub type Factors { pub readonly shared: Nat, pub readonly coprime: Nat, rough: Nat, watched: Nat }
  where not shared.is_zero() and not coprime.is_zero() and not rough.is_zero()
  claim if is_gcd_right() {
    divides(@rough.value(), @coprime.value()) and divides(@watched.value(), @coprime.value())
  }
  claim if is_gcd_right() and bit_size(@coprime.value()) <= longest_for_gcd {
    has_only_primes_of(@coprime.value(), @watched.value())
  }

// Whether these are the factors of that modulus, for that base.
pub spec fn Factors.suit(self, modulus: Int, base: Int) -> Bool {
  is_split(modulus, base, @shared.value(), @coprime.value())
}

pub fn Factors.new(modulus: Nat, base: Nat) -> Factors {
  require not modulus.is_zero()
  claim if is_gcd_right() { result.suit(modulus.value(), base.value()) }

  (shared, coprime) = split(modulus, base)
  small = coprime.gcd(small_primes)
  (_smooth, rough) = split(coprime, small)
  proof if is_gcd_right() {
    divisors.gcd_divides_both(coprime.value(), small_primes.value())
    divisors.a_split_shrinks(coprime.value(), small.value(), _smooth.value(), rough.value())
    big.bit_size_is_monotonic(rough.value(), coprime.value())
  }

  watched = if rough.bit_length() <= longest_for_gcd { small.mul(rough) } else { small }
  Factors { shared, coprime, rough, watched }
}

pub fn Factors.checksums(self) -> List<u64> {
  [checksum(0, @shared), checksum(0, @coprime), checksum(0, @rough), checksum(0, @watched)]
}

// Splits a number into the factor whose primes all divide `other`, and the one with none that do.
fn split(number: Nat, other: Nat) -> (Nat, Nat) {
  require not number.is_zero()
  claim if is_gcd_right() {
    is_split(number.value(), other.value(), result.0.value(), result.1.value())
  }

  var part = number.gcd(other)
  proof divisors.gcd_is_shared_part(number.value(), other.value())
  loop {
    invariant if is_gcd_right() { is_shared_part(part.value(), number.value(), other.value()) }

    larger = number.gcd(part.mul(part))
    if larger == part { break }
    proof divisors.squaring_keeps_shared_part(part.value(), number.value(), other.value())
    part = larger
  }

  proof if is_gcd_right() {
    divisors.a_settled_part_splits(part.value(), number.value(), other.value())
  }

  (part, number.div_rem(part)?.quotient else panic("a factor isn't zero"))
}

// Says whether a fault has wiped out part of `coprime`. No true value or product has a factor in
// common with it.
pub fn Factors.is_any_wiped_out(self, product: Nat) -> Bool {
  claim if product.is_zero() and @coprime.value() != 1 { result }
  claim if is_gcd_right() and are_coprime(product.value(), @coprime.value()) { not result } by {
    divisors.coprime_to_divisor(product.value(), @coprime.value(), @coprime.value())
    divisors.coprime_to_divisor(product.value(), @coprime.value(), @rough.value())
    divisors.coprime_to_divisor(product.value(), @coprime.value(), @watched.value())
    @coprime.equals_by_value(Nat.from_u64(1))
    @rough.equals_by_value(Nat.from_u64(1))
    product.gcd(@watched).equals_by_value(Nat.from_u64(1))
  }

  claim if is_gcd_right() and bit_size(@coprime.value()) <= longest_for_gcd and not result {
    are_coprime(product.value(), @coprime.value())
  }

  one = Nat.from_u64(1)
  (product.is_zero() and @coprime != one)
    or (@rough != one and remainder(product, @rough).is_zero())
    or product.gcd(@watched) != one
}

fn product_of_primes_below(limit: Size) -> Nat {
  var primes = List<Int>(), product = Nat.from_u64(1)
  for n in 2..limit {
    if primes.any(prime => n % prime == 0) { continue }
    primes.push(n)
    product = product.mul(Nat.from_u64(u64(n)))
  }

  product
}
