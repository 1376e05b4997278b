// Times the start and the resumption of runs, against each other and never against a fixed speed.
// An argument sets the length of the moduli, in bits.

import big { Nat }
import longpowers { Power, Run, mersenne, proth }
import random

fn nat(n: u64) -> Nat { Nat.from_u64(n) }

fn check(is_right: Bool, what: Str) {
  Console.print("{if is_right { "right" } else { "wrong" }}: {what}")
  if not is_right { panic("a check failed") }
}

// The slower of starting and resuming counts. It's the best of three, since the machine may be
// busy.
fn time_to_start(wanted: Power) -> Duration {
  var best = 1000h
  for _ in 0..3 {
    before = Clock.monotonic()
    saved = Run.new_power(wanted).save()
    between = Clock.monotonic()
    _ = Run.resume_power(wanted, saved)
    best = min(best, max(between - before, Clock.monotonic() - between))
  }

  best
}

fn power_of(base: Nat, modulus: Nat) -> Power { Power { modulus, base, exponent: nat(1).shl(64) } }

// Returns the result, which a save has to give too.
fn finished(wanted: Power) -> Nat {
  var run = Run.new_power(wanted)
  outcome = run.finish(0)
  check(Run.resume_power(wanted, run.save()).value() == outcome.value, "the saved value")
  outcome.value
}

// The base 2^64 - 59 is prime, and divides none of these moduli.
fn compare_with_unshared(name: Str, modulus: Nat, bases: [u64]) {
  unshared = time_to_start(power_of(nat(u64.max_value() - 58), modulus))
  for base in bases {
    time = time_to_start(power_of(nat(base), modulus))
    check(time < 1s or time <= unshared * 3, "{base} modulo {name} takes {time}, beside {unshared}")
  }
}

fn check_last_digits() {
  modulus = nat(10).pow(1_000_000)
  cases: List<(u64, Str)> = [
    (2, "59007866971447361536"),
    (5, "92256259918212890625"),
    (3, "47057456302359838721"),
  ]

  for (base, digits) in cases {
    last = finished(power_of(nat(base), modulus)).div_rem(nat(10).pow(20))?.remainder
    check(last == Nat.parse_decimal(digits), "the last digits of {base}^(2^64)")
  }

  compare_with_unshared("10^1000000", modulus, [2, 5])
}

// The primes fill those percentages of the modulus, and a random number fills the rest. The base is
// their product, or the first of them, or that to as high a power as fits in a word.
fn compare_shared_primes(bits: Size, shares: [(u64, Int)]) {
  var modulus = nat(1), product = u64(1), name = ""
  for (prime, percent) in shares {
    exponent =
      (F64(bits * percent) / 100.0 / F64(prime).log2()).ceil().to_int() else panic("it fits")
    modulus = modulus.mul(nat(prime).pow(exponent))
    product *= prime
    name.add("{prime}^{exponent} * ")
  }

  first = shares[0].0
  var highest = first
  rest = random_number(1, max(bits - modulus.bit_length(), 0))
  while highest.checked_mul(first) is some(higher) { highest = higher }
  bases = Set.of([product, first, highest]).keys()
  compare_with_unshared("{name}{rest.bit_length()} bits", modulus.mul(rest), bases)
}

fn check_shared_factors(bits: Size) {
  compare_with_unshared("2^{bits | 1} + 1", proth(1, bits | 1), [3, 3 * 3 * 3 * 5 * 7])
  cases: List<List<(u64, Int)>> = [
    [(2, 100)],
    [(2, 30), (5, 70)],
    [(3, 1)],
    [(3, 49)],
    [((1 << 61) - 1, 100)],
    [((1 << 61) - 1, 45)],
    [(65_537, 20), (4_294_967_291, 70)],
    [(4099, 2), (4111, 4), (4127, 8), (4129, 16), (4133, 32)],
    [(4099, 9), (4111, 11), (4127, 18), (4129, 26), (4133, 36)],
    [
      (2, 1),
      (3, 2),
      (5, 3),
      (7, 4),
      (11, 5),
      (13, 6),
      (17, 7),
      (19, 8),
      (23, 9),
      (29, 10),
      (31, 11),
    ],
  ]

  for shares in cases { compare_shared_primes(bits, shares) }
}

// Twice the length has to take under three times as long. Timing two doublings leaves more room for
// noise.
fn check_growth(name: Str, bits: Size, wanted: fn(Size) -> Power) {
  (short, long) = (time_to_start(wanted(bits / 4)), time_to_start(wanted(bits)))
  check(long < short * 9, "{name} takes {short}, and {long} at four times the length")
}

fn full_power_of_three(bits: Size) -> Nat { nat(3).pow(bits * 63 / 100) }

fn check_full_base(bits: Size) {
  value = finished(power_of(nat(3).pow(1_877_000), mersenne(2_976_221)))
  check(value.limbs[0] == 0x4eea_8bfc_b4cf_6c68, "the lowest bits of 3^(1877000 * 2^64)")
  check_growth("a full-size base", bits, n => power_of(full_power_of_three(n), mersenne(n | 1)))
}

fn random_number(seed: Int, bits: Size) -> Nat {
  var rng = random.new(seed)
  Nat.from_bytes(rng.bytes(bits / 8)).add(nat(1))
}

// Each of these needs a long gcd at another point: with the base, or with what was found so far.
fn check_long_bases(bits: Size) {
  check_growth("a half-size base", bits, n => power_of(random_number(1, n / 2), proth(3, n)))
  check_growth("a base that shares a third of the modulus", bits, n => {
    shared = random_number(1, n / 3)
    power_of(shared.mul(random_number(2, n / 2)), shared.mul(random_number(3, 2 * n / 3)))
  })

  check_growth("a base with a long factor that the modulus has three times", bits, n => {
    shared = random_number(1, n / 5)
    power_of(shared.mul(random_number(2, n / 2)), shared.pow(3).mul(random_number(3, 2 * n / 5)))
  })

  check_growth("a full-size even base modulo 10^n", bits, n => {
    power_of(full_power_of_three(n).shl(1), nat(10).pow(n * 31 / 100))
  })
}

fn main() {
  bits = Env.args().first()?.to_int() else 3_000_000
  check_last_digits()
  check_shared_factors(bits)
  check_full_base(bits)
  check_long_bases(bits)
}
