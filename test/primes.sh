#!/bin/sh
# Tests known primes and a composite with the built demo, and kills one run partway through.
set -e
work=$(mktemp -d)
trap 'rm -r "$work"' EXIT
cd "$work"

"$PROGRAM" 19937 > out
grep -qx 'checks passed: [0-9]*, rollbacks: 0, faults caught: 0' out
grep -qx '2^19937 - 1 is probably prime' out

"$PROGRAM" 9697 --faults 20 > out
grep -qx 'checks passed: [0-9]*, rollbacks: [1-9][0-9]*, faults caught: 20' out
grep -qx '2^9697 - 1 is composite' out

"$PROGRAM" 44497 --file saved > out &
running=$!
while [ ! -e saved ] && kill -0 "$running"; do sleep 0.05; done
kill -9 "$running" || true  # A fast build may have finished already.
wait "$running" || true
"$PROGRAM" 44497 --file saved --faults 5 > out
grep -qx 'resumed at [1-9][0-9]*' out
grep -qx '2^44497 - 1 is probably prime' out
