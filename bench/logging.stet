// Times runs that keep a log against the same runs without one. The two take turns, a stretch at a
// time, so that a busy machine slows both.

import big { Nat }
import longpowers { Limits, Power, Run, mersenne, proth }

// This is near the closest spacing that has a speed limit, and takes two stretches to reach.
const spacing = 10_049

// Without a log, checks this far apart cost about 2% more than they do at the default `longest`.
const limits = Limits { first: 100_000, longest: 100_000 }

fn compare(name: Str, wanted: Power) {
  var plain = Run.new_power(wanted, limits)
  var logged = Run.new_power(wanted, limits, spacing: spacing)
  var plain_seconds = 0.0, logged_seconds = 0.0
  while plain_seconds < 4.0 and not plain.is_finished() {
    plain_seconds += seconds_to_advance(edit plain)
    while logged.done() < plain.done() { logged_seconds += seconds_to_advance(edit logged) }
  }

  (without, with_log) = (plain_seconds / F64(plain.done()), logged_seconds / F64(logged.done()))
  Console.print(
    "{name.pad_end(44)} {(without * 1e6).to_fixed(1).pad_start(10)} {(with_log / without).to_fixed(2).pad_start(11)}"
  )
  _ = Stdout.flush()
}

fn seconds_to_advance(edit run: Run) -> F64 {
  start = Clock.monotonic()
  if run.advance() is not :verified { panic("it rolled back without a fault") }
  (Clock.monotonic() - start).float_seconds()
}

// An exponent of all ones is the worst case for a power.
fn power_of(base: Nat, modulus: Nat, exponent_bits: Size = 2_000_000) -> Power {
  Power { modulus, base, exponent: mersenne(exponent_bits) }
}

fn main() {
  Console.print("run                                           us no log  with a log")
  three = Nat.from_u64(3)
  for (name, modulus) in [
    ("2^100003 - 1", mersenne(100_003)),
    ("10223 * 2^100000 + 1", proth(10_223, 100_000)),
    ("10^30103 + 7", Nat.from_u64(10).pow(30_103).add(Nat.from_u64(7))),
    ("2^1257787 - 1", mersenne(1_257_787)),
    ("3 * 2^1257787 + 1", proth(3, 1_257_787)),
    ("10223 * 2^1000000 + 1", proth(10_223, 1_000_000)),
  ] {
    compare("{name}, base 3", power_of(three, modulus))
    compare("{name}, full-size base", power_of(three.pow(modulus.bit_length()), modulus))
  }

  compare("2^13466917 - 1, base 3", power_of(three, mersenne(13_466_917)))
  for bits in [10_000_000, 100_000_000, 1_000_000_000] {
    compare(
      "2^100003 - 1, {bits.with_commas()}-bit exponent",
      power_of(three, mersenne(100_003), bits),
    )
  }
}
