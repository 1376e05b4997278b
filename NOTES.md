# Notes

## Open questions
- **Is n squarings the same task as the power 2^n?** The ticket refuses a save if the modulus, the base or the exponent differs, and none does. So each resumes the other's saves. In the same way, any run of base^(N - 1) modulo N is a Fermat test, however it was started.

## Rules that must always hold
1. A run without faults gives exactly the plain calculation's answer.
2. A run without faults never rolls back.
3. I'm never given a value, a verdict or a residue that rests on unchecked work, in a result or in a saved run. That goes for the last few squarings too, and for the multiplications that an exponent calls for.
4. A failed check never loses work that had been verified.
5. A failed check never lengthens the checking interval.
6. The history lists each rollback and the injected faults that it undid, and calls no other fault caught.
7. One fault in a stretch never gives me a wrong value, whether the modulus is prime or not. Above 8,192 bits, the one exception is a fault that happens on a large prime factor of the modulus.
8. A prime is never called composite, if no stretch has more than one fault.
9. A save from an earlier release still resumes. An earlier release needn't read a new one.

## Other rules
- Any modulus above 0, any base and any exponent are accepted. That includes a base that shares a factor with the modulus, as 3 does with 2^p + 1. Exponent 0 gives 1, reduced, even for base 0.
- Progress, limits, fault times and the history count squarings. An exponent of b bits has b - 1, and 0 has none. After d of them, the value is the base raised to the exponent's top d + 1 bits.
- A Fermat test's base is 3 if it's left out, and is refused with `bad_base` unless it's from 2 to N - 2. The verdict is "probably prime" if the whole result is 1. The residue is the result's lowest 64 bits, as 16 hexadecimal digits in upper case.
- `verdict` fails with `unfinished` until the last squaring is verified, and with `not_a_fermat_test` for any other kind of run. Neither changes the run.
- "Saved" means both the state that a run rolls back to, and bytes that a later process can resume from. The package opens no files itself.
- Above 8,192 bits, a check takes no full gcd with the modulus. It only looks for primes below 4,096, and for all the others at once.
- A retry uses the same kind of arithmetic as the stretch that failed.
- A pass at most doubles the interval, and a failure at least halves it, down to `shortest`. After the first failure, it's also held to (4 × the usual gap between failures)^(2/3). A quiet spell longer than that gap counts as the gap.
- A stretch is a whole number of equal blocks, so a check may come a little before the interval is up.
- A fault's `after` counts squarings of the value since the run was made or resumed, including those that were rolled back, but not the check's own. It strikes after the multiplication that goes with its squaring, if there is one. A fault that never comes due isn't in the history, and isn't saved.
- A rollback lists every injected fault that struck its stretch. One that lists none was caused by a real fault. A fault that does no lasting harm may pass its check, and is then listed as unnoticed.
- `finish` fails with `too_many_failures` after more than 100 failed checks in a row, by default. The run can still be saved or continued.
- If the task, its exponent or the verified value is damaged in memory, `advance`, `finish`, `value`, `verdict` and `save` fail with `damaged_memory`. The way on is to resume from the last save.
- After a failed check, whatever was worked out from the task is restored too, so one lasting fault in memory doesn't fail every later check.
- A save only resumes with the same modulus, base and exponent. It brings its own limits, interval and history. Even if its CRC is right, it's refused with `damaged_save` if its value has a wrong checksum or isn't below the modulus, its count is beyond the task, or its limits are out of order. The rest is taken on trust, so a forged save can give a wrong answer or a panic.
- A base that's not below the modulus is reduced first. A modulus of 0, and limits that are out of order, are refused.
