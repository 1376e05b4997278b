// Times checked runs on numbers of each kind and size, beside the plain calculation.

import big { Nat }
import longpowers { Limits, Run, Task }

fn time(name: Str, modulus: Nat) {
  bits = modulus.bit_length()
  squarings = (10_000_000_000 / bits).clamp(500, 1_000_000)
  task = Task { modulus, base: Nat.from_u64(3), squarings }

  // The setup is left out, since a real run pays for it once in millions of squarings.
  var run = Run.new(task, Limits { first: 1_000_000 })
  start = Clock.monotonic()
  outcome = run.finish()
  checked = (Clock.monotonic() - start).float_seconds() / F64(squarings)
  plain = plain_seconds(outcome.value, modulus)
  Console.print(
    "{name.pad_end(22)} {micros(checked)} {micros(plain)} {squarings.with_commas().pad_start(10)}"
  )
}

fn plain_seconds(x: Nat, modulus: Nat) -> F64 {
  start = Clock.monotonic()
  var value = x, count = 0
  while Clock.monotonic() - start < 200ms {
    value = value.mul(value).div_rem(modulus)?.remainder else panic("the modulus isn't zero")
    count += 1
  }

  (Clock.monotonic() - start).float_seconds() / F64(count)
}

fn micros(seconds: F64) -> Text { (seconds * 1e6).to_fixed(1).pad_start(12) }

fn main() {
  Console.print("modulus                  checked us     plain us  squarings")
  for p in [9689, 110_503, 1_257_787, 13_466_917, 136_279_841] {
    time("2^{p} - 1", longpowers.mersenne(p))
  }

  time("2^1048576 + 1", longpowers.proth(1, 1 << 20))
  time("3 * 2^1000000 + 1", longpowers.proth(3, 1_000_000))
  time("10223 * 2^1000000 + 1", longpowers.proth(10223, 1_000_000))
  time("2^40 < k, n = 1000000", longpowers.proth(1_234_567_890_123, 1_000_000))
  time("10^300000 + 7", Nat.from_u64(10).pow(300_000).add(Nat.from_u64(7)))
}
