# Notes

## Open questions
- **Which moduli and bases?** SPEC.md doesn't say, so any modulus above 0 and any base are accepted. That includes a base that shares a factor with the modulus, as 3 does with 2^p + 1.
- **What is "saved"?** We take it to mean both the state that a run rolls back to, and bytes that a later process can resume from. The package opens no files itself.
- **Should a run ever give up?** SPEC.md only speaks of rolling back. On a machine that's always wrong that would never end, so `finish` stops after a number of failed checks in a row, which the caller can change or turn off.
- **Should every check take a full gcd with a long modulus?** That would close the one gap in rule 7, but costs half a second a check at a million bits, and hours at a hundred million. So above 8,192 bits, the check only looks for primes below 4,096 and for all the others at once. README.md says what that can miss.
- **Should a retry use other arithmetic?** It uses the same kind, since whole numbers are hundreds of times slower. The FFT's limits on rounding are measured and not proved, so a value that got past them could fail every retry.
- **Are faster saves worth a new format?** Saves hold their numbers in decimal, which takes 24 s at 136 million bits. Binary would be far quicker and smaller, but an earlier release couldn't resume it.

## Rules that must always hold
1. A run without faults gives exactly the plain calculation's answer.
2. A run without faults never rolls back.
3. I'm never given a value that hasn't passed a check, in a result or in a saved run. That goes for the last few squarings too.
4. A failed check never loses work that had been verified.
5. A failed check never lengthens the checking interval.
6. The history lists each rollback and the injected faults that it undid, and calls no other fault caught.
7. One fault in a stretch never gives me a wrong value, whether the modulus is prime or not. Above 8,192 bits, the one exception is a fault that happens on a large prime factor of the modulus.

## Other rules
- A pass at most doubles the interval, and a failure at least halves it, down to `shortest`. After the first failure, it's also held to (4 × the usual gap between failures)^(2/3). A quiet spell longer than that gap counts as the gap.
- A stretch is a whole number of equal blocks, so a check may come a little before the interval is up.
- A fault's `after` counts squarings of the value since the run was made or resumed, including those that were rolled back, but not the check's own. A fault that never comes due isn't in the history, and isn't saved.
- A rollback lists every injected fault that struck its stretch. One that lists none was caused by a real fault. A fault that does no lasting harm may pass its check, and is then listed as unnoticed.
- `finish` fails with `too_many_failures` after more than 100 failed checks in a row, by default. The run can still be saved or continued.
- If the task or the verified value is damaged in memory, `advance`, `finish`, `value` and `save` fail with `damaged_memory`. The way on is to resume from the last save.
- After a failed check, whatever was worked out from the task is restored too, so one lasting fault in memory doesn't fail every later check.
- A save only resumes with the same modulus, base and number of squarings. It brings its own limits, interval and history. Even if its CRC is right, it's refused with `damaged_save` if its value has a wrong checksum or isn't below the modulus, its count is beyond the task, or its limits are out of order. The rest is taken on trust, so a forged save can give a wrong answer or a panic.
- A base that's not below the modulus is reduced first. A modulus of 0, and limits that are out of order, are refused.
