# Reviews

## 2027-01-09, at 3b7e834
**I found no bug outside the gaps that README.md and NOTES.md name.** Four of those could hurt a user, and are listed below.

### What I tried
- About 26,000 generated runs, with their values, verdicts and logs compared with GMP's. They had moduli of every kind up to 150,000 bits, odd bases, spacings and limits from 1 to 2^56, up to six faults, and sometimes a save and resume after each step. One was wrong, with three faults that cancelled, which led to gap 1.
- About 19,000 runs without faults, mostly at the edge of a transform's capacity, with patterned values and k up to 2^21. Also 32 squarings modulo numbers of 200 and 332 million bits. All were right, and none rolled back.
- Saves of squarings written by four earlier releases, at up to 7 million bits. All resumed and ended right.
- The demo, killed and restarted, with thousands of faults, and with a save that was cut short, empty or another task's. The README's log example, from another project.
- Times for Wagstaff, Cullen, Carol, repunit and other numbers, with bases 2 and 3. Only (2^p + 1)/3 and (2^p + 1)/5 with base 2 stood out, at 3 to 7 times as long as with base 3.
- The log's cost at a spacing of about 10,000. Medians were at most 1.12, for moduli of 100,000 and 1.26 million bits. Single timings reached 1.32.

### Gaps for the owner to decide, worst first
1. **Faults that cancel can make a prime composite, and asking for a log can decide whether they do.** The ticket and rule 10 of NOTES.md say, with no exception, that a log never changes a result or a verdict. README.md warned of cancelling faults while the value is tiny, but didn't say that every prime's test ends that way. Each case needs several well-placed faults in one stretch, and `history.unnoticed` lists them.
   - Run `fermat_test(proth(3, 3912))` with the default limits, and three faults with `after: 3913` and the default damage, one for each of `:value`, `:product` and `:check`. The number is prime, so the right verdict is "probably prime". That's what it gives with no spacing, or with 1,000. With spacing 1, 2 or 3,912 it gives "composite", with a result of 0, which no power of 3 modulo that number can be.
   - `fermat_test(riesel(3, 3276))`, also a prime, with the same faults at `after: 3277`, gives "composite" with no spacing, and "probably prime" with 1,000.
   - Square 3 9,941 times modulo `mersenne(9941)`, with two faults at `after: 1` and `:flip_bit(3)`, on `:value` and `:check`. The right result is 9, which it gives with no spacing. With spacing 1 it gives 1, and logs 1 at count 1, where 9 is right.
2. **Above 8,192 bits, one fault can give a wrong answer with no rollback.** Both of the README's contrived cases do. I found no number that a prime hunter would test that does.
   - Square 2 64 times modulo 2^16384 - 1, with `Fault { after: 17, damage: :flip_bit(8192) }`. The right result is 1, and it gives 2^16383 + 2^8191. With spacing 20 the fault is caught. With spacing 32 it isn't, and both entries are wrong. So here a single fault breaks rule 10.
   - Square 3 10,000 times modulo 65537 · 4099^1000, with `Fault { after: 50, damage: :flip_bit(2817) }`. The result is wrong.
3. **A log is slow if the exponent is far longer than the modulus.** Modulo 2^100003 - 1, with spacing 10,049 and an exponent of a billion ones, the start of a run took 1.40 to 1.73 times as long as with no log. The ticket allows 1.2. With a small spacing, the time grows with the square of the exponent's length: 3^(2^2000000 - 1) modulo 1000003 took 0.4 s with no log, and 144 s with spacing 1.
4. **A full-size base is slow to start.** `Run.new_power` with a random base took 5 s modulo 2^2976221 - 1, and 32 s modulo 2^6972593 - 1. At that rate it would take hours at 136 million bits, and the README says that each resume pays it again.

## 2027-01-09, at a9cad09
**I found two bugs: a flipped bit in memory can get a prime called composite, and a small base can take minutes to start.** The four gaps above still stand.

### What I tried
The last review injected its faults through `inject`, so I mostly looked elsewhere.
- 32,000 runs of a built caller, each with one random bit of its memory flipped between two steps. One gave a wrong verdict, which led to bug 1. The rest ended right, failed with `damaged_memory`, or visibly crashed, hung or garbled the caller's output.
- 35 kinds of modulus of about 400,000 bits, such as generalized Fermat, Gaussian Mersenne, cofactors and k up to 2^70, each with 11 bases. All agreed with GMP, and none rolled back.
- 600 saves of powers and Fermat tests, some with rollbacks, that the last release before logs wrote. All resumed and ended right.
- Eight runs at once in one process, and builds for AVX2 and JavaScript. Their logs agreed. JavaScript was some hundreds of times slower.
- Four processes at once on four cores, at 1.26 million bits. They took twice as long as they did with `STET_CORES=1`.
- The log's cost at a spacing of 10,000, for k·2^n ± 1 with up to 3 million bits. It was at most 1.11.

### Bugs, worst first
1. **One flipped bit in a run's working state can pass the check, and get a prime called composite.** No fault is injected, and nothing is listed in `history.unnoticed`. Each number below is prime, so the right verdict is "probably prime", with residue 0000000000000001. README.md says that a run gets over damage to its tables, and that faults which cancel are vanishingly rare once the value fills a large odd modulus, as it does here. See also rules 7, 8 and 10 of NOTES.md.

   Start `fermat_test(n)` with the default limits, `advance` until `done()` is as shown, flip the bit, and `finish`. The fields are in `run.machine.arithmetic`. I made each change from a test helper, and repeated the first, third and fourth by flipping the bit in a built caller's memory.

   | n | Spacing | `done()` | What's flipped | What the program gave |
   |-|-:|-:|-|-|
   | `mersenne(9941)` | none | 9,898 | Bit 0 of `direct.layout.patterns[4].widths[11]` | Composite, A2350BB343784BBB, with no rollback |
   | `proth(3, 3912)` | none | 3,906 | Bit 0 of `direct.layout.patterns[7].widths[11]` | Composite, 319E3C184CC34D18, with no rollback |
   | `mersenne(1257787)` | 10,001 | 200,019 | `direct.form.ending`, to `:plus_one` | Composite, D3F4A839FA4A8F35, with one rollback. The log has 54221451A31AE257 at 200,020, where an undamaged run has D40376E631C45271 |
   | `mersenne(9941)` | 1 | 47 | `direct.form.ending`, to `:plus_one` | Composite, 02BFD9950DB6FA6D, with one rollback |
   | `mersenne(521)` | 1 | 17 | The `ending` in `reduction`'s `:fold`, to `:plus_one` | Composite, 0696BCE21ECC750E, with one rollback |

   It's rare, and I only saw it when the next stretch had 42 squarings or fewer. But ordinary runs have such stretches at their end and before a log entry. With the default limits and no spacing, 7 of the 12 primes that I tried, of up to 19,937 bits, had a bit that does it near the end. With spacing 1, the fourth row's flip gave a wrong value at 335 of the 9,940 counts.
2. **A small base can take minutes to start, if it shares a factor with the modulus.** Ask for the last ten million digits of 2^(2^64), with `Power { modulus: 10^10000000, base: 2, exponent: 2^64 }`. It should start in seconds, as it does with base 3, and README.md says that starting is quick for a small base. `Run.new_power` took 232 s, and the squarings then took 5 s. Modulo 10^1000000 it took 1.6 s with base 2, 3.2 s with base 5 and 0.2 s with base 3, and twice the length takes nearly four times as long.

### A gap for the owner to decide
- **A flipped bit in the interval can hang a run.** Test `mersenne(9941)` with all three limits 16, and at 160 squarings flip bit 4 of `run.pace.interval`, which makes it 0. `finish` had neither returned nor failed when I stopped it after 20 s. README.md names damage to loop counters as unseen, but only warns of a panic. 16 is the default `shortest`, so a faulty machine may well be at that interval.
