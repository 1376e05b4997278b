import ../plain { Flip, nat, special }

test "the modulus is split by the primes of the base" {
  factors = Factors.new(nat(1024 * 27 * 35), nat(6 * 11))
  expect factors.shared == nat(1024 * 27) and factors.coprime == nat(35)
}

type Exponents = [u8; 5]

test "the split is right, whatever powers of its primes the modulus and the base have" (
  in_modulus: Exponents,
  in_base: Exponents,
) {
  primes: List<u64> = [2, 3, 4093, 4099, (1 << 61) - 1]
  var shared = nat(1), coprime = nat(1), rough = nat(1), base = nat(11)
  for at, prime in primes {
    whole = nat(prime).pow(Int(in_modulus[at]))
    times_in_base = [0, 0, 1, 2, 40][Int(in_base[at]) % 5]
    base = base.mul(nat(prime).pow(times_in_base))
    if times_in_base > 0 { shared = shared.mul(whole) } else { coprime = coprime.mul(whole) }
    if times_in_base == 0 and prime > 4096 { rough = rough.mul(whole) }
  }

  factors = Factors.new(shared.mul(coprime), base)
  expect factors.shared == shared and factors.coprime == coprime and factors.rough == rough
}

test "with a short modulus, a product is refused for any prime that the base doesn't have" {
  primes: List<u64> = [2, 3, 5, 4093, 4099]
  modulus = nat(8 * 9 * 5 * 4093 * 4099 * 4099).mul(special(1, 4423, -1))
  base = each(1, 2, 15, 4099, 7 * 4093)
  factors = Factors.new(modulus, nat(u64(base)))
  for prime in primes {
    expect factors.is_any_wiped_out(nat(7 * prime)) == (u64(base) % prime != 0)
  }

  expect factors.is_any_wiped_out(special(1, 4423, -1)) and not factors.is_any_wiped_out(nat(7))
}

test "with a long modulus, it's refused for a small prime, or for all the others at once" {
  rough = nat(4099).pow(700)
  factors = Factors.new(rough.mul(nat(8 * 9 * 4093)), nat(3))
  expect factors.is_any_wiped_out(each(nat(0), nat(2), nat(4093), rough, rough.mul(nat(7))))
  expect not factors.is_any_wiped_out(nat(3 * 7))
}

expect product_of_primes_below(30) == nat(2 * 3 * 5 * 7 * 11 * 13 * 17 * 19 * 23 * 29)

// The proofs take this for granted.
test "big's gcd agrees with Euclid's algorithm" (x: Nat, y: Nat, common: Nat, seed: Int) {
  long = plain.random_number(seed, each(1, 64, 1500))
  var a = x.mul(common).mul(long), b = y.add(long.shr(each(1, 70))).mul(common)
  found = a.gcd(b)
  while not b.is_zero() { (a, b) = (b, plain.product(a, nat(1), b)) }
  expect found == a
}

// Damages the factors as faulty memory would, for the tests of whole runs.
pub fn damage(edit factors: Factors, bit: Size) {
  factors.shared = plain.flipped(factors.shared, bit)
  factors.watched = plain.flipped(factors.watched, bit)
}

// Returns a copy for each factor, with one bit flipped in it.
pub fn with_each_flip(good: Factors, flip: Flip) -> List<Factors> {
  [
    Factors { ..good, shared: flip.of_number(good.shared) },
    Factors { ..good, coprime: flip.of_number(good.coprime) },
    Factors { ..good, rough: flip.of_number(good.rough) },
    Factors { ..good, watched: flip.of_number(good.watched) },
  ]
}
