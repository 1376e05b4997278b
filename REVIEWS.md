# Reviews

## 2027-01-09, at 3b7e834
**I found no bug outside the gaps that README.md and NOTES.md name.** Four of those could hurt a user, and are listed below.

### What I tried
- About 26,000 generated runs, with their values, verdicts and logs compared with GMP's. They had moduli of every kind up to 150,000 bits, odd bases, spacings and limits from 1 to 2^56, up to six faults, and sometimes a save and resume after each step. One was wrong, with three faults that cancelled, which led to gap 1.
- About 19,000 runs without faults, mostly at the edge of a transform's capacity, with patterned values and k up to 2^21. Also 32 squarings modulo numbers of 200 and 332 million bits. All were right, and none rolled back.
- Saves of squarings written by four earlier releases, at up to 7 million bits. All resumed and ended right.
- The demo, killed and restarted, with thousands of faults, and with a save that was cut short, empty or another task's. The README's log example, from another project.
- Times for Wagstaff, Cullen, Carol, repunit and other numbers, with bases 2 and 3. Only (2^p + 1)/3 and (2^p + 1)/5 with base 2 stood out, at 3 to 7 times as long as with base 3.
- The log's cost at a spacing of about 10,000. Medians were at most 1.12, for moduli of 100,000 and 1.26 million bits. Single timings reached 1.32.

### Gaps for the owner to decide, worst first
1. **Faults that cancel can make a prime composite, and asking for a log can decide whether they do.** The ticket and rule 10 of NOTES.md say, with no exception, that a log never changes a result or a verdict. README.md warned of cancelling faults while the value is tiny, but didn't say that every prime's test ends that way. Each case needs several well-placed faults in one stretch, and `history.unnoticed` lists them.
   - Run `fermat_test(proth(3, 3912))` with the default limits, and three faults with `after: 3913` and the default damage, one for each of `:value`, `:product` and `:check`. The number is prime, so the right verdict is "probably prime". That's what it gives with no spacing, or with 1,000. With spacing 1, 2 or 3,912 it gives "composite", with a result of 0, which no power of 3 modulo that number can be.
   - `fermat_test(riesel(3, 3276))`, also a prime, with the same faults at `after: 3277`, gives "composite" with no spacing, and "probably prime" with 1,000.
   - Square 3 9,941 times modulo `mersenne(9941)`, with two faults at `after: 1` and `:flip_bit(3)`, on `:value` and `:check`. The right result is 9, which it gives with no spacing. With spacing 1 it gives 1, and logs 1 at count 1, where 9 is right.
2. **Above 8,192 bits, one fault can give a wrong answer with no rollback.** Both of the README's contrived cases do. I found no number that a prime hunter would test that does.
   - Square 2 64 times modulo 2^16384 - 1, with `Fault { after: 17, damage: :flip_bit(8192) }`. The right result is 1, and it gives 2^16383 + 2^8191. With spacing 20 the fault is caught. With spacing 32 it isn't, and both entries are wrong. So here a single fault breaks rule 10.
   - Square 3 10,000 times modulo 65537 · 4099^1000, with `Fault { after: 50, damage: :flip_bit(2817) }`. The result is wrong.
3. **A log is slow if the exponent is far longer than the modulus.** Modulo 2^100003 - 1, with spacing 10,049 and an exponent of a billion ones, the start of a run took 1.40 to 1.73 times as long as with no log. The ticket allows 1.2. With a small spacing, the time grows with the square of the exponent's length: 3^(2^2000000 - 1) modulo 1000003 took 0.4 s with no log, and 144 s with spacing 1.
4. **A full-size base is slow to start.** `Run.new_power` with a random base took 5 s modulo 2^2976221 - 1, and 32 s modulo 2^6972593 - 1. At that rate it would take hours at 136 million bits, and the README says that each resume pays it again.
