// The factors of the modulus that Gerbicz's identity is blind to.
//
// Modulo a prime that divides the value, both sides of the identity are 0 whatever else goes wrong.
// That's so from the start for the primes of the base. Any other prime is *wiped out* if a fault
// makes the value a multiple of it, and the identity misses that if the fault does no lasting harm
// modulo the rest. With a modulus of 10^n, about one flipped bit in six is like that.

import big { Nat }
import ../arithmetic/arithmetic { remainder }
import ./divisors { are_coprime, divides, gcd, is_gcd_right }

// A gcd takes time in the square of the length. Up to this many bits, it's less than a check takes.
const longest_for_gcd = 8192

const small_primes = product_of_primes_below(4096)

// The modulus is `shared * coprime`, where `shared` has all its prime factors that divide the base.
// `rough` is what's left of `coprime` without its small primes. `watched` has those small primes,
// and all the others too if `rough` is short.
pub type Factors { pub readonly shared: Nat, pub readonly coprime: Nat, rough: Nat, watched: Nat }
  where not shared.is_zero() and not coprime.is_zero() and not rough.is_zero()
  claim if is_gcd_right() {
    divides(@rough.value(), @coprime.value()) and divides(@watched.value(), @coprime.value())
  }

// Whether these are the factors of that modulus, for that base.
pub spec fn Factors.suit(self, modulus: Int, base: Int) -> Bool {
  divides(@shared.value(), modulus)
    and divides(@coprime.value(), modulus)
    and are_coprime(base, @coprime.value())
}

pub fn Factors.new(modulus: Nat, base: Nat) -> Factors {
  require not modulus.is_zero()
  claim if is_gcd_right() { result.suit(modulus.value(), base.value()) }
  claim if is_gcd_right() {
    result.shared.value() * result.coprime.value() == modulus.value()
  }

  (shared, coprime) = split(modulus, base)
  small = coprime.gcd(small_primes)
  (_smooth, rough) = split(coprime, small)
  prove if is_gcd_right() {
    divides(small.value(), coprime.value())
      and divides(small.value() * rough.value(), coprime.value())
  } by {
    divisors.gcd_divides_both(coprime.value(), small_primes.value())
    prove gcd(coprime.value(), small.value()) == gcd(small.value(), 0)
    big.congruent_by_multiple(
      coprime.value(),
      0,
      _smooth.value() / small.value(),
      small.value() * rough.value(),
    )
  }

  watched = if rough.bit_length() <= longest_for_gcd { small.mul(rough) } else { small }
  Factors { shared, coprime, rough, watched }
}

// Splits a number into the factor whose primes all divide `other`, and the one with none that do.
fn split(number: Nat, other: Nat) -> (Nat, Nat) {
  spec n = number.value()
  spec common = gcd(n, other.value())

  claim if is_gcd_right() and n > 0 {
    result.0.value() * result.1.value() == n
      and divides(result.0.value(), n)
      and divides(result.1.value(), n)
      and divides(common, result.0.value())
      and are_coprime(other.value(), result.1.value())
  }

  var part = number.gcd(other)
  prove if n > 0 { divides(common, n) } by { divisors.gcd_divides_both(n, other.value()) }
  loop {
    invariant if is_gcd_right() and n > 0 {
      divides(part.value(), n) and divides(common, part.value())
    }

    larger = number.gcd(part.mul(part))
    prove if is_gcd_right() and n > 0 {
      divides(larger.value(), n) and divides(common, larger.value())
    } by {
      divisors.gcd_divides_both(n, part.value() * part.value())
      divisors.divides_sum(common, part.value(), part.value(), 0, 0)
      divisors.common_divisor_divides_gcd(common, n, part.value() * part.value())
    }

    if larger == part { break }
    part = larger
  }

  prove if is_gcd_right() and n > 0 {
    are_coprime(other.value(), n / part.value()) and divides(n / part.value(), n)
  } by {
    divisors.rest_is_coprime(n, other.value(), part.value())
    big.congruent_by_multiple(n, 0, part.value(), n / part.value())
  }

  (part, number.div_rem(part)?.quotient else panic("a factor isn't zero"))
}

// Says whether a fault has wiped out part of `coprime`. No true product has a factor in common
// with it.
pub fn Factors.is_any_wiped_out(self, product: Nat) -> Bool {
  claim if product.is_zero() and @coprime.value() != 1 { result }
  claim if is_gcd_right() and are_coprime(product.value(), @coprime.value()) { not result } by {
    divisors.coprime_to_divisor(product.value(), @coprime.value(), @coprime.value())
    divisors.coprime_to_divisor(product.value(), @coprime.value(), @rough.value())
    divisors.coprime_to_divisor(product.value(), @coprime.value(), @watched.value())
    @coprime.equals_by_value(Nat.from_u64(1))
    @rough.equals_by_value(Nat.from_u64(1))
    product.gcd(@watched).equals_by_value(Nat.from_u64(1))
  }

  is_wiped_out(@coprime, product)
    or is_wiped_out(@rough, product)
    or product.gcd(@watched) != Nat.from_u64(1)
}

fn is_wiped_out(factor: Nat, product: Nat) -> Bool {
  require not factor.is_zero()

  factor != Nat.from_u64(1) and remainder(product, factor).is_zero()
}

fn product_of_primes_below(limit: Size) -> Nat {
  var primes = List<Int>(), product = Nat.from_u64(1)
  for n in 2..limit {
    if primes.any(prime => n % prime == 0) { continue }
    primes.push(n)
    product = product.mul(Nat.from_u64(u64(n)))
  }

  product
}
