# longpowers

A package for raising a number to a huge power modulo a huge number, as a primality test does, on hardware that may slip. It keeps a Gerbicz check, goes back to the last verified value when that fails, and checks more or less often to suit the fault rate that it sees.

## Using it
Add it with `stet add PATH/TO/longpowers hobby/longpowers`. This program runs a Fermat test on 10^999 + 7, with one fault injected:

    import big { Nat }
    import hobby/longpowers { Fault, Run, fermat_test }

    fn main() {
      number = Nat.from_u64(10).pow(999).add(Nat.from_u64(7))
      fault = Fault { after: 1000, damage: :flip_bit(17) }
      var run = Run.new_power(fermat_test(number), inject: [fault])
      _ = run.finish()
      verdict = run.verdict()
      Console.print("{verdict.primality}, residue {verdict.residue}")
      Console.print("faults caught: {verdict.history.caught().size}")
    }

It prints `probably prime, residue 0000000000000001`, and then `faults caught: 1`.

| Call | What it does |
|-|-|
| `Run.new_power(power, limits, inject, spacing)` | Starts on a `Power { modulus, base, exponent }`, which is base^exponent modulo the modulus. The last three are optional. |
| `Run.new(task, limits, inject, spacing)` | The same for a `Task { modulus, base, squarings }`, whose exponent is 2^squarings. |
| `fermat_test(n, base)` | Returns the `Power` base^(n - 1) modulo n. The base is 3 if it's left out, and has to be from 2 to n - 2. |
| `run.finish()` | Runs to the end, and returns the value and the history of rollbacks and faults. |
| `run.advance()` | Does one stretch and its check, and says whether it was verified or rolled back. |
| `run.done()`, `run.value()` | The verified squarings, and the value after them. |
| `run.verdict()` | For a finished Fermat test, returns `:probably_prime` or `:composite`, the residue and the history. The residue is the result's lowest 64 bits, in hexadecimal. |
| `run.log()` | Returns a `LogEntry { squarings, residue }` for each multiple of the spacing up to `done()`. |
| `run.save()`, `Run.resume_power(power, bytes)`, `Run.resume(task, bytes)` | Turn the verified state into bytes, and go on from them. |
| `mersenne(p)`, `proth(k, n)`, `riesel(k, n)` | Make 2^p - 1, k·2^n + 1 and k·2^n - 1. Any other `Nat` above 0 will do too. |

Progress, limits and fault times count squarings. An exponent of b bits has b - 1 of them, and `run.task.squarings` says how many that is. A power's `run.task` doesn't hold its exponent, so keep the `Power` to resume it. Calls fail with a `Problem`, and the refusals that are particular to a Fermat test are a `FermatProblem`.

For a long run, call `advance` and `save` in a loop, as the demo does. Checks come every 10,000 squarings at first, and between 16 and 1,000,000 later, unless you pass other `Limits`. At 1,000,000 they add about 1% to the work. Lower `longest` to save more often.

    stet build src/demo/main.stet -o tmp/demo
    tmp/demo 86243 --faults 3 --file tmp/m86243.saved

### Residues along the way
To compare two machines as they go, start each run with the same `spacing`, and read its log whenever you like:

    import big { Nat }
    import hobby/longpowers { Run, fermat_test }

    fn main() {
      number = Nat.from_u64(10).pow(999).add(Nat.from_u64(9))
      var run = Run.new_power(fermat_test(number), spacing: 1000)
      _ = run.finish()
      for entry in run.log() { Console.print("{entry.squarings}: {entry.residue}") }
    }

It prints:

    1000: 7E3D9D79E76AB416
    2000: D9020D8F63A51626
    3000: 60A3EA94212A21B7

Each entry is the residue of a verified value, since the run checks at every multiple of the spacing, whatever its limits are. So `advance` is called more often, and the history counts more checks. A save keeps the spacing and the log. With no spacing, the log is empty.

A `Spacing` is a whole number from 1 up. Passing 0 doesn't compile, or panics if it's worked out at run time, so read a user's number with `Spacing.of(n) else fail …`.

## Speed
k·2^n ± 1 with k up to some tens of thousands is squared by a weighted floating-point FFT, with no padding. Other long moduli use padded FFTs, and short ones use `big`. Large transforms run on several cores. These are times for one squaring, with its multiplication if it has one, checks included. The powers have an exponent of all ones, which is the worst case. Each is the median of five runs of bench/main.stet, on four shared cores with AVX-512. On a busy machine they were up to 2.5 times as long, and AVX2 takes about three times as long.

| Modulus | Squarings alone | A power of 3 | A power of a full-size base | `big`'s square and divide |
|-|-:|-:|-:|-:|
| 2^110503 - 1 | 11 µs | 11 µs | 24 µs | 860 µs |
| 2^1257787 - 1 | 93 µs | 97 µs | 0.19 ms | 19 ms |
| 2^13466917 - 1 | 1.1 ms | 1.2 ms | not timed | 280 ms |
| 2^136279841 - 1 | 18 ms | 19 ms | not timed | 4.3 s |
| 10223·2^1000000 + 1 | 0.15 ms | 0.15 ms | 0.31 ms | 1.4 ms |
| 10^30103 + 7 | 0.14 ms | 0.13 ms | 0.27 ms | 0.60 ms |
| 10^300000 + 7 | 1.4 ms | 1.5 ms | 3.1 ms | 12 ms |

A base of up to 15 costs almost nothing, and a larger one takes up to one more product for each 1 in the exponent. Each check also goes over the whole exponent, for its checksum. That only shows if the exponent is far longer than the modulus and checks are frequent: with 10 million bits, a modulus of 100,000 and a check every 16 squarings, it adds 40%.

A log with a spacing of about 10,000 makes a run take 1.05 to 1.15 times as long, with moduli of 100,000 to 13 million bits (bench/logging.stet). On a busy machine, single timings ranged from 0.6 to 1.6. A wider spacing costs less, and a spacing under 64 takes three times as long or more. At about 10,000, each entry takes one or two checks, so a very long exponent shows here too: with a modulus of 100,000 bits, one of 100 million bits takes 1.1 at the start of its run, and one of a billion takes 1.4. Both rise as the run goes on. Each entry adds about 8 bytes to a save.

Starting or resuming makes the tables, and finds the modulus's small primes and those that it shares with the base. With a base of up to 64 bits, that takes 0.3 s for 2^136279841 - 1, and about a second for a modulus of ten million digits that has no special form. Shared factors make it up to about twice as long, or three times on one core (bench/starts.stet). A full-size base needs a long gcd, which takes 1.4 s at 7 million bits, and about 2.3 times as long for twice the length.

With a modulus of up to 8,192 bits, each check takes two gcds, which cost up to about 70 squarings each. Each stretch also goes over the tables twice, for their checksums, which costs a few squarings.

Saving a Fermat test takes about 2 ms at 13 million bits, and 40 ms at 136 million. Saves from earlier releases, which are in decimal, still resume, but those releases can't read the new ones.

## What's proved
A *fault* here is an injected one, or any wrong answer from the multiword arithmetic, whether the hardware or a bug caused it. So the proofs don't rule out a rollback on a sound machine, if the arithmetic has a bug. A *stretch* is the work from one check to the next, and the *pace* is the checking interval, with its limits and the fault rate that it follows. The *right value* after d squarings is the base raised to the exponent's top d + 1 bits.

- **A run without faults** succeeds, gives exactly base^exponent modulo the modulus, for a `Power` or a `Task`, with any spacing or none, and never rolls back (proved.stet). A stretch without faults that starts from the right value always passes, whatever was rolled back before it.
- **One fault in a stretch** that starts from the right value never gets a wrong value accepted, if the modulus has up to 8,192 bits or is prime. That goes for any exponent, and for its multiplications as well as its squarings. With a longer composite modulus, a wrong value can only be accepted if it's a multiple of a prime that divides the modulus but not the base.
- **However many faults strike,** a 0 is only verified if it's the right value. With a modulus of up to 8,192 bits, no value is verified that has a prime of the modulus which the base lacks.
- **A prime is never called composite,** if no stretch has more than one fault.
- **A Fermat test** is refused just when its base isn't from 2 to N - 2. A verdict is given just when the run is such a test, its last squaring is verified, and the value, the task and the pace have their checksums. It's "probably prime" just when the verified value is 1.
- **Only verified values are given out.** A run's value starts as the reduced base (or 1, for exponent 0), or as what a save holds, and only changes to one that the check accepted. `value`, `save` and `finish` give that value, and fail if its checksum, the task's or the pace's is wrong. `finish` only returns once every squaring is verified, including the last partial stretch.
- **The log** has an entry for each multiple of the spacing up to `done()`, once each and in rising order, and no others. An entry is only added by a check that passed, holds the lowest 64 bits of the value that it accepted, and never changes. So an entry is right if that value is. Writing those bits in hexadecimal is only tested. `log` fails just when the checksum of the log, the value, the task or the pace is wrong.
- **Asking for a log doesn't change the result,** if the run has no faults. If the modulus is prime or has up to 8,192 bits, that holds with one fault in each stretch too. Otherwise a log can change which faults are caught, since it moves the checks. So it can change a result in two cases, which are the first two under "What the check can't see".
- **Saving.** `save` succeeds whenever `log` would, and its bytes resume with the same value, count, pace, history, spacing and log, and only for the same modulus, base and exponent. No bytes are resumed unless their CRC and checksum are right, the value is below the modulus, the count is within the task, and the log has its checksum and the right number of entries. Nor is a value resumed that the check would refuse for a prime that the base lacks, which an earlier release could have saved.
- **Work is only kept** if the arithmetic's tables had their checksum at both ends of the stretch, its copy of the modulus still matches the check's, and the check's base and factors still have their checksums. That those checksums cover every table is only tested.
- **A failed check** leaves the verified value as it was, never lengthens the interval, and is added to the history with the right counts and intervals.
- **A rollback lists** exactly the injected faults that came due in its stretch. Those of a stretch that passed go in `unnoticed`. If a rollback from the right value lists none, the arithmetic gave a wrong answer in that stretch.
- **The checksum** notices damage to any one word of the verified value, to its count, or to the checksum itself.
- **The long division and the long gcd** that a start uses give the right answers. How long they take is only tested.
- `mersenne`, `proth` and `riesel` return the numbers that they name.

### Where the proofs stop
- They don't say that the multiword arithmetic is right. They count each wrong answer from it as a fault.
- They don't say that several faults in one stretch are caught.
- What they say of faults and rollbacks is proved for each call of `advance`. That `finish` does the same when there are faults is only tested.
- Wherever they say that a value or a gcd is right, that a value is refused for its primes, that a save resumes, or that a stretch without faults passes, they suppose that `big`'s gcd returns and is right, which `big` only tests. Its products and divisions come with their own proofs.
- The reading of the exponent's bits, and the check's own sums, remainders, gcds and comparisons, are taken to run as written, and memory to hold what was put there.
- A resumed value or log is only as right as its save. The CRC finds damage, and not forgery.
- They're about calls that return, and don't rule out a panic or a call that never ends.

## What's checked at run time
- Every FFT product is watched for rounding error, and for digits that are large enough to hide one. A product that looks unsafe is redone in whole numbers. The limits for that come from measurement. An error that got past them would fail the check, but might do so on every retry.
- The checksums of the task, its exponent, the spacing, the pace and the verified value are tested whenever the value is used. The log's checksum and its number of entries are tested whenever it's read or saved, and a save is read back before it's returned.
- The checksums of the tables, the working copies and the modulus's factors are tested before and after each stretch. Whatever has lost its checksum is worked out again, and a stretch that used it is rolled back. The tables are made twice, so that their checksum doesn't vouch for damage from before it was taken.

## What's only tested
- That the multiword arithmetic is right. It's compared with `big`, on values that include ones made to defeat the rounding, and full transforms of up to 136 million bits are tested for their rounding margin. slow/large.stet compares answers at those sizes, and confirms known primes.
- That `big`'s gcd agrees with Euclid's algorithm.
- That several faults in one stretch are caught, with prime and composite moduli and each kind of transform. The next section has the exceptions.
- That with a long modulus, the check still refuses a value that has one of its primes below 4,096, or is a multiple of all the rest of it, however many faults strike.
- That an injected fault does the damage that it names, and the order in which `history.caught()` lists faults.
- That one flipped bit in what a run has worked out from its task, such as its tables and the modulus's factors, never gets a wrong value verified, and that the run gets over it with one rollback at most. It takes two if the factors were damaged while they were being found.
- That a flipped bit in the pace makes the run fail as damaged in memory. slow/flips.py tries each bit of the interval and the limits in a built program.
- That the interval follows the fault rate.
- How the time to start depends on the base and grows with its length (test/starts.sh).
- That the task's checksums notice a flipped bit in its modulus, base, exponent or number of squarings.
- That the checksums notice a changed spacing, or a flipped bit in a logged residue.
- That a residue's 64 bits are written as the right digits, and that a verdict's are those of the result.
- That a save with a flipped bit, or one that's cut short, is refused, and that saves from earlier releases still resume.

## What the check can't see
- **Faults in one stretch whose effects cancel in the identity.** That's vanishingly rare once the value fills a large odd modulus. It isn't if the modulus is tiny or mostly factors of 2, or while the value is tiny. That's so in the first squaring of 3, and in the last squaring of a prime's Fermat test, which gives 1. There, three flipped bits can get a prime called composite, though never with a result of 0. A spacing can make either squaring a stretch of its own, and so let through faults that would have been caught.
- **With a modulus of over 8,192 bits, a fault that makes the value a multiple of one of its primes above 4,096, and does no lasting harm modulo another.** That can't happen with a prime, and is only likely enough to matter with a contrived task. One is 2^16384 - 1 with base 2 and 64 squarings, where flipping bit 8192 after 17 of them gives a wrong answer. Another is 65537 · 4099^1000, where about one fault in 4,000 would do it.
- **Damage to the history or the program's own code, or to the task before the run has taken its checksums.** Damage to a length, an index, a pointer or a loop counter may crash or stall the program.

Injected faults that pass a check are listed in `history.unnoticed`.
