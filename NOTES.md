# Notes

## Open questions
- **Should an earlier release's save resume if it holds a value that no power of the base can be?** The ticket says that today's saves still resume, and also that a wrong 0 is never given. I let the second win, so such a save is refused with `damaged_save`. Resuming it could only give a wrong answer or fail its checks.

## Rules that must always hold
1. A run without faults gives exactly the plain calculation's answer.
2. A run without faults never rolls back.
3. I'm never given a value, a verdict or a residue that rests on unchecked work, in a result, a log or a saved run. That goes for the last few squarings too, and for the multiplications that an exponent calls for.
4. A failed check never loses work that had been verified.
5. A failed check never lengthens the checking interval.
6. The history lists each rollback and the injected faults that it undid, and calls no other fault caught.
7. One fault in a stretch never gives me a wrong value, whether the modulus is prime or not. Above 8,192 bits, the one exception is a fault that happens on a large prime factor of the modulus.
8. A prime is never called composite, if no stretch has more than one fault.
9. A save from an earlier release still resumes, unless it holds a value that rule 13 forbids. An earlier release needn't read a new one.
10. Asking for a log never changes a run's result or verdict. It moves the checks, so there are two exceptions: faults that cancel within a stretch, and above 8,192 bits, a fault that happens on a large prime factor of the modulus.
11. The log has each of its counts once, in rising order, and skips none.
12. One flipped bit in a run's tables or working copies never gives me a wrong value, verdict or log entry.
13. However many faults strike, I'm never given a 0 that's wrong, and no value is verified that has a prime of the modulus which the base lacks. Above 8,192 bits, that covers only the factors that a check looks for.

## Other rules
- Any modulus above 0, any base and any exponent are accepted. That includes a base that shares a factor with the modulus, as 3 does with 2^p + 1. Exponent 0 gives 1, reduced, even for base 0.
- Progress, limits, fault times and the history count squarings. An exponent of b bits has b - 1, and 0 has none. After d of them, the value is the base raised to the exponent's top d + 1 bits.
- n squarings and the power 2^n are the same task, so each resumes the other's saves. Any run of base^(N - 1) modulo N with an allowed base is a Fermat test, however it was started.
- A Fermat test's base is 3 if it's left out, and is refused with `bad_base` unless it's from 2 to N - 2. The verdict is "probably prime" if the whole result is 1. The residue is the result's lowest 64 bits, as 16 hexadecimal digits in upper case.
- `verdict` fails with `unfinished` until the last squaring is verified, and with `not_a_fermat_test` for any other kind of run. Neither changes the run.
- Any run may be started with a spacing, from 1 up. Its log has an entry for each multiple of that from the spacing itself to `done()`, with the count and the residue of the value there. With no spacing, the log is empty.
- A log may change a run's history. The run also checks at each multiple of the spacing, even if that's sooner than `shortest`, so it counts more checks, and its rollbacks are shorter.
- Each step tests the whole exponent's checksum, so a log may cost more than 1.2 times if the exponent is over 1,000 times as long as the modulus.
- A spacing's type rules out 0, as a limit's does. So a 0 doesn't compile, or panics if it's worked out at run time.
- "Saved" means both the state that a run rolls back to, and bytes that a later process can resume from. The package opens no files itself.
- Whatever factors a base of up to 64 bits shares with the modulus, starting or resuming takes at most three times as long as with a small base that shares none, or under a second. With a full-size base of millions of bits, twice the length takes under three times as long.
- Above 8,192 bits, a check takes no full gcd with the modulus. It only looks for primes below 4,096, and for all the others at once.
- A retry uses the same kind of arithmetic as the stretch that failed.
- A pass at most doubles the interval, and a failure at least halves it, down to `shortest`. After the first failure, it's also held to (4 × the usual gap between failures)^(2/3). A quiet spell longer than that gap counts as the gap.
- A stretch is a whole number of equal blocks, so a check may come a little before the interval is up. It never goes past a multiple of the spacing.
- A fault's `after` counts squarings of the value since the run was made or resumed, including those that were rolled back, but not the check's own. It strikes after the multiplication that goes with its squaring, if there is one. A fault that never comes due isn't in the history, and isn't saved.
- A rollback lists every injected fault that struck its stretch. One that lists none was caused by a real fault. A fault that does no lasting harm may pass its check, and is then listed as unnoticed.
- `finish` fails with `too_many_failures` after more than 100 failed checks in a row, by default. The run can still be saved or continued.
- If the task, its exponent, the spacing, the verified value or the pace (the interval, its limits and the fault rate that it follows) is damaged in memory, `advance`, `finish`, `value`, `verdict`, `log` and `save` fail with `damaged_memory`. If a logged residue is, or an entry was missed, only `log` and `save` do. The way on is to resume from the last save.
- Damage to something that was worked out from the task is put right before the next stretch. If it came between two stretches, the history doesn't show it. If it came during one, that's rolled back, and a damaged length or index may cause a panic.
- A save only resumes with the same modulus, base and exponent. It brings its own limits, interval, history, spacing and log, and one from a release before logs has no spacing. Even if its CRC is right, it's refused with `damaged_save` if its value has a wrong checksum, isn't below the modulus or is one that rule 13 forbids a check to verify, its count is beyond the task, its limits are out of order, or its log has a wrong checksum or the wrong number of entries. The rest is taken on trust, so a forged save can give a wrong answer or a panic.
- A base that's not below the modulus is reduced first. A modulus of 0, and limits that are out of order, are refused.
