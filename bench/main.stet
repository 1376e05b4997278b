// Times checked runs on numbers of each kind and size, beside the plain calculation. A power has an
// exponent of all ones, which is the worst case.

import big { Nat }
import longpowers { Limits, Power, Run, Task }

fn time(name: Str, modulus: Nat) {
  bits = modulus.bit_length()
  squarings = (10_000_000_000 / bits).clamp(500, 1_000_000)
  (three, limits) = (Nat.from_u64(3), Limits { first: 1_000_000 })
  (checked, value) = checked_seconds(Run.new(Task { modulus, base: three, squarings }, limits))
  small = Power { modulus, base: three, exponent: longpowers.mersenne(squarings + 1) }
  (small_base, _) = checked_seconds(Run.new_power(small, limits))

  // Starting with a full-size base takes a gcd, which is slow at the largest size.
  var full_base = "-".pad_start(12)
  if bits < 20_000_000 {
    full_base = micros(checked_seconds(Run.new_power(Power { ..small, base: value }, limits)).0)
  }

  times =
    "{micros(checked)} {micros(small_base)} {full_base} {micros(plain_seconds(value, modulus))}"
  Console.print("{name.pad_end(22)} {times} {squarings.with_commas().pad_start(10)}")
}

// Returns the time for each squaring, and the result. The setup is left out, since a real run pays
// for it once in millions of squarings.
fn checked_seconds(take new_run: Run) -> (F64, Nat) {
  var run = new_run
  start = Clock.monotonic()
  outcome = run.finish()
  ((Clock.monotonic() - start).float_seconds() / F64(run.done()), outcome.value)
}

fn time_saving(p: Size) {
  modulus = longpowers.mersenne(p)
  var run = Run.new_power(longpowers.fermat_test(modulus), Limits { first: 32 })
  _ = run.advance()  // This is enough for the value to fill the modulus.
  start = Clock.monotonic()
  saved = run.save()
  seconds = (Clock.monotonic() - start).float_seconds()
  Console.print(
    "saving a test of 2^{p} - 1: {seconds.to_fixed(3)} s, {saved.size.with_commas()} bytes"
  )
}

fn plain_seconds(x: Nat, modulus: Nat) -> F64 {
  start = Clock.monotonic()
  var value = x, count = 0
  while Clock.monotonic() - start < 200ms {
    value = value.mul(value).div_rem(modulus)?.remainder else panic("the modulus isn't zero")
    count += 1
  }

  (Clock.monotonic() - start).float_seconds() / F64(count)
}

fn micros(seconds: F64) -> Text { (seconds * 1e6).to_fixed(1).pad_start(12) }

fn main() {
  Console.print(
    "modulus                  checked us   power of 3    full base     plain us  squarings"
  )
  for p in [9689, 110_503, 1_257_787, 13_466_917, 136_279_841] {
    time("2^{p} - 1", longpowers.mersenne(p))
  }

  time("2^1048576 + 1", longpowers.proth(1, 1 << 20))
  time("3 * 2^1000000 + 1", longpowers.proth(3, 1_000_000))
  time("10223 * 2^1000000 + 1", longpowers.proth(10223, 1_000_000))
  time("2^40 < k, n = 1000000", longpowers.proth(1_234_567_890_123, 1_000_000))
  time("10^30103 + 7", Nat.from_u64(10).pow(30_103).add(Nat.from_u64(7)))
  time("10^300000 + 7", Nat.from_u64(10).pow(300_000).add(Nat.from_u64(7)))
  for p in [13_466_917, 136_279_841] { time_saving(p) }
}
