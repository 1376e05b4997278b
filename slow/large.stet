// Checks the package on numbers of real sizes. It takes a few minutes in an optimized build.

import big { Nat }
import longpowers { Fault, LogEntry, Power, Run, Task, fermat_test, mersenne, proth, riesel }
import random

fn check(is_right: Bool, what: Str) {
  if not is_right { panic("wrong: {what}") }
  Console.print("right: {what}")
}

// Squares until the value fills the modulus and then `squarings` more times, with and without a
// fault.
fn compare_with_plain(name: Str, modulus: Nat, squarings: Size) {
  var rng = random.new(modulus.bit_length())
  base = Nat.from_u64(rng.next() | (1 << 63))
  warm_up = (modulus.bit_length() / 64).bit_width()
  var plain = base
  for _ in 0..warm_up + squarings { plain = product(plain, plain, modulus) }

  task = Task { modulus, base, squarings: warm_up + squarings }
  var clean = Run.new(task)
  outcome = clean.finish()
  check(outcome.value == plain and outcome.history.rollbacks.is_empty(), name)

  fault = Fault { after: task.squarings, damage: :flip_bit(rng.below(modulus.bit_length())) }
  var faulty = Run.new(task, inject: [fault])
  while faulty.advance() is :verified {}
  var resumed = Run.resume(task, faulty.save())
  repaired = resumed.finish()
  check(repaired.value == plain and repaired.history.caught() == [fault], "{name}, with a fault")
}

// Raises a base until the value fills the modulus and then for `squarings` more bits, with a fault
// in the last, and a save between that and its repair.
fn compare_power_with_plain(name: Str, modulus: Nat, base: Nat, squarings: Size) {
  count = (modulus.bit_length() / base.bit_length()).bit_width() + squarings
  exponent = mersenne(count - 1).shl(2).add(Nat.from_u64(1))
  var plain = copy base
  for bit in reverse 0..count {
    plain = product(plain, plain, modulus)
    if exponent.has_bit(bit) { plain = product(plain, base, modulus) }
  }

  wanted = Power { modulus, base, exponent }
  fault = Fault { after: count, damage: :flip_bit(modulus.bit_length() / 2) }
  var faulty = Run.new_power(wanted, inject: [fault])
  while faulty.advance() is :verified {}
  var resumed = Run.resume_power(wanted, faulty.save())
  outcome = resumed.finish()
  check(
    outcome.value == plain
      and outcome.history.rollbacks.size == 1
      and outcome.history.caught() == [fault],
    "a power of a {base.bit_length()}-bit base modulo {name}",
  )
}

// Logs every `spacing` squarings of 3, with a fault just before the last entry, and a save between
// that and its repair.
fn compare_log_with_plain(name: Str, modulus: Nat, squarings: Size, spacing: Size) {
  task = Task { modulus, base: Nat.from_u64(3), squarings }
  var plain = copy task.base, entries = List<LogEntry>()
  for count in 1..=squarings {
    plain = product(plain, plain, modulus)
    if count % spacing != 0 { continue }
    entries.push(LogEntry { squarings: count, residue: plain.limbs[0].hex(16).upper_ascii() })
  }

  fault = Fault { after: spacing * entries.size - 1 }
  var faulty = Run.new(task, inject: [fault], spacing: spacing)
  while faulty.advance() is :verified {}
  var resumed = Run.resume(task, faulty.save())
  outcome = resumed.finish()
  check(
    outcome.value == plain and outcome.history.caught() == [fault] and resumed.log() == entries,
    "a log of {entries.size} entries modulo {name}",
  )
}

fn product(a: Nat, b: Nat, modulus: Nat) -> Nat {
  a.mul(b).div_rem(modulus)?.remainder else panic("the modulus isn't zero")
}

fn passes_fermat_test(number: Nat) -> Bool {
  var run = Run.new_power(fermat_test(number))
  if not run.finish().history.rollbacks.is_empty() { panic("it rolled back without a fault") }
  run.verdict().primality is :probably_prime
}

// Squares 3^k, which tests k * 2^n ± 1 for primality.
fn power_of_three(modulus: Nat, k: Size, n: Size) -> Nat {
  var run = Run.new(Task { modulus, base: Nat.from_u64(3).pow(k), squarings: n })
  outcome = run.finish()
  if not outcome.history.rollbacks.is_empty() { panic("it rolled back without a fault") }
  outcome.value
}

fn main() {
  (one, nine) = (Nat.from_u64(1), Nat.from_u64(9))
  check(power_of_three(mersenne(1_257_787), 1, 1_257_787) == nine, "2^1257787 - 1 is prime")
  check(power_of_three(proth(3, 42_294), 3, 42_294) == one, "3 * 2^42294 + 1 is prime")
  check(power_of_three(riesel(3, 41_628), 3, 41_628) == nine, "3 * 2^41628 - 1 is prime")

  compare_with_plain("2^1257787 - 1", mersenne(1_257_787), 20)
  compare_with_plain("2^13466917 - 1", mersenne(13_466_917), 3)
  compare_with_plain("2^136279841 - 1", mersenne(136_279_841), 3)
  compare_with_plain("2^4194304 + 1", proth(1, 1 << 22), 20)
  compare_with_plain("10223 * 2^3000000 + 1", proth(10_223, 3_000_000), 20)
  compare_with_plain("1234567890123 * 2^1000000 - 1", riesel(1_234_567_890_123, 1_000_000), 20)
  compare_with_plain("10^400000 + 7", Nat.from_u64(10).pow(400_000).add(Nat.from_u64(7)), 20)

  check(passes_fermat_test(mersenne(1_257_787)), "2^1257787 - 1 passes Fermat's test")
  check(passes_fermat_test(proth(3, 42_294)), "3 * 2^42294 + 1 passes Fermat's test")
  check(passes_fermat_test(riesel(3, 123_630)), "3 * 2^123630 - 1 passes Fermat's test")
  check(not passes_fermat_test(riesel(3, 123_631)), "3 * 2^123631 - 1 doesn't")

  compare_log_with_plain("2^136279841 - 1", mersenne(136_279_841), 31, 10)
  compare_log_with_plain("2^110503 - 1", mersenne(110_503), 25_000, 10_049)
  compare_log_with_plain("2^127 - 1", mersenne(127), 2_000_000, 1)

  three = Nat.from_u64(3)
  compare_power_with_plain("2^136279841 - 1", mersenne(136_279_841), three, 4)
  for (name, modulus) in [
    ("2^1257787 - 1", mersenne(1_257_787)),
    ("10223 * 2^1000000 + 1", proth(10_223, 1_000_000)),
    ("1234567890123 * 2^1000000 - 1", riesel(1_234_567_890_123, 1_000_000)),
    ("10^300000 + 7", Nat.from_u64(10).pow(300_000).add(Nat.from_u64(7))),
  ] {
    compare_power_with_plain(name, modulus, three, 20)
    compare_power_with_plain(
      name,
      modulus,
      product(three.pow(modulus.bit_length()), one, modulus),
      20,
    )
  }
}
