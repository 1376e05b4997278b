# Notes

## Open questions
- **Which moduli and bases?** SPEC.md doesn't say, so any modulus above 0 and any base are accepted. That includes a base that shares a factor with the modulus, as 3 does with 2^p + 1.
- **What is "saved"?** We take it to mean both the state that a run rolls back to, and bytes that a later process can resume from. The package opens no files itself.
- **Should a run ever give up?** SPEC.md only speaks of rolling back. On a machine that's always wrong that would never end, so `finish` stops after a number of failed checks in a row, which the caller can change or turn off.

## Rules that must always hold
1. A run without faults gives exactly the plain calculation's answer.
2. A run without faults never rolls back.
3. I'm never given a value that hasn't passed a check, in a result or in a saved run. That goes for the last few squarings too.
4. A failed check never loses work that had been verified.
5. A failed check never lengthens the checking interval.
6. The history lists each rollback and the injected faults that it undid, and calls no other fault caught.
