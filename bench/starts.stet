// Times the start and the resumption of runs, against each other and never against a fixed speed.

import big { Nat }
import longpowers { Power, Run }

fn nat(n: u64) -> Nat { Nat.from_u64(n) }

fn check(is_right: Bool, what: Str) {
  Console.print("{if is_right { "right" } else { "wrong" }}: {what}")
  if not is_right { panic("a check failed") }
}

// The slower of starting and resuming counts. It's the best of three, since the machine may be
// busy.
fn time_to_start(wanted: Power) -> Duration {
  var best = 1000h
  for _ in 0..3 {
    before = Clock.monotonic()
    saved = Run.new_power(wanted).save()
    between = Clock.monotonic()
    _ = Run.resume_power(wanted, saved)
    best = min(best, max(between - before, Clock.monotonic() - between))
  }

  best
}

fn power_of(base: Nat, modulus: Nat) -> Power { Power { modulus, base, exponent: nat(1).shl(64) } }

// Returns the result, which a save has to give too.
fn finished(wanted: Power) -> Nat {
  var run = Run.new_power(wanted)
  outcome = run.finish(0)
  check(Run.resume_power(wanted, run.save()).value() == outcome.value, "the saved value")
  outcome.value
}

// The base 2^64 - 59 is prime, and divides none of these moduli.
fn compare_with_unshared(name: Str, modulus: Nat, bases: [u64]) {
  unshared = time_to_start(power_of(nat(u64.max_value() - 58), modulus))
  for base in bases {
    time = time_to_start(power_of(nat(base), modulus))
    check(time < 1s or time <= unshared * 3, "{base} modulo {name} takes {time}, beside {unshared}")
  }
}

fn check_last_digits() {
  modulus = nat(10).pow(1_000_000)
  cases: List<(u64, Str)> = [
    (2, "59007866971447361536"),
    (5, "92256259918212890625"),
    (3, "47057456302359838721"),
  ]

  for (base, digits) in cases {
    last = finished(power_of(nat(base), modulus)).div_rem(nat(10).pow(20))?.remainder
    check(last == Nat.parse_decimal(digits), "the last digits of {base}^(2^64)")
  }

  compare_with_unshared("10^1000000", modulus, [2, 5])
}

fn main() { check_last_digits() }
