# longpowers

A package for squaring a number millions of times modulo a huge one, as a primality test does, on hardware that may slip. It keeps a Gerbicz check, goes back to the last verified value when that fails, and checks more or less often to suit the fault rate that it sees.

## Using it
Add it with `stet add PATH/TO/longpowers hobby/longpowers`. This program tests 2^9941 - 1, with one fault injected:

    import big { Nat }
    import hobby/longpowers { Fault, Run, Task, mersenne }

    fn main() {
      task = Task { modulus: mersenne(9941), base: Nat.from_u64(3), squarings: 9941 }
      var run = Run.new(task, inject: [Fault { after: 5000, damage: :flip_bit(17) }])
      outcome = run.finish()
      Console.print("probably prime: {outcome.value == Nat.from_u64(9)}")
      Console.print("faults caught: {outcome.history.caught().size}")
    }

| Call | What it does |
|-|-|
| `Run.new(task, limits, inject)` | Starts on base^(2^squarings) modulo the modulus. The last two are optional. |
| `run.finish()` | Runs to the end, and returns the value and the history of rollbacks and faults. |
| `run.advance()` | Does one stretch and its check, and says whether it was verified or rolled back. |
| `run.done()`, `run.value()` | The verified squarings, and the value after them. |
| `run.save()`, `Run.resume(task, bytes)` | Turn the verified state into bytes, and go on from them. |
| `mersenne(p)`, `proth(k, n)`, `riesel(k, n)` | Make 2^p - 1, k·2^n + 1 and k·2^n - 1. Any other `Nat` above 0 will do too. |

For a long run, call `advance` and `save` in a loop, as the demo does. Checks come every 10,000 squarings at first, and between 16 and 1,000,000 later, unless you pass other `Limits`. At 1,000,000 they add about 1% to the work. Lower `longest` to save more often.

    stet build src/demo/main.stet -o tmp/demo
    tmp/demo 86243 --faults 3 --file tmp/m86243.saved

## Speed
k·2^n ± 1 with k up to some tens of thousands is squared by a weighted floating-point FFT, with no padding. Other long moduli use padded FFTs, and short ones use `big`. Large transforms run on several cores. These are times for one squaring, checks included, from bench/main.stet on four shared cores with AVX-512. On a busy machine they were up to 2.5 times as long, and AVX2 takes about three times as long.

| Modulus | This package | `big`'s multiply and divide |
|-|-:|-:|
| 2^110503 - 1 | 13 µs | 850 µs |
| 2^1257787 - 1 | 0.11 ms | 20 ms |
| 2^13466917 - 1 | 1.3 ms | 350 ms |
| 2^136279841 - 1 | 23 ms | 6.5 s |
| 10223·2^1000000 + 1 | 0.19 ms | 2.1 ms |
| 10^300000 + 7 | 2.2 ms | 15 ms |

Starting or resuming takes the gcd of the base and the modulus. That's instant for a small base, but takes half a second for one of a million bits, and grows with the square of its length.

## What's proved
- Advancing only ever changes the value to one that the check accepted, and the check only accepts if the two sides of the identity are equal. `finish` returns that value only when every squaring is verified, including the last partial stretch.
- A failed check leaves the verified value as it was, is added to the history, and never lengthens the interval.
- If every multiplication and squaring comes out right, the value is exactly the plain calculation's, and the two sides of the identity are equal.

## What's checked at run time
- Every FFT product is watched for rounding error, and one that looks unsafe is redone in whole numbers. The limits for that come from measurement.
- The verified value has a checksum, which is tested whenever it's used. A save is read back before it's returned, and has a CRC.

## What's only tested
- That the multiword arithmetic is right. It's compared with `big`, on values that include ones made to defeat the rounding. slow/large.stet does so at up to 136 million bits, and confirms known primes.
- That a run without faults never rolls back. Beyond the identity, that rests on the arithmetic, and on the extra tests for zeroed values and for factors that the base shares with the modulus.
- That faults are caught and listed, that the interval follows the fault rate, and that a saved run resumes as it was.

## What the check can't see
It misses two faults in one stretch whose effects are exact inverses, and a fault that's only wrong modulo a factor which it also wipes out. By chance, either is vanishingly rare unless the modulus is tiny. If they were injected, they're listed in `history.unnoticed`. Nor does it guard the modulus, the loop counters or the program's own code. The CRC finds damage, and not forgery.
