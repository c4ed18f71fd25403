#!/bin/sh
# Runs the built program, $PROGRAM, on whole days, with the real Go desk.
set -eu

"$PROGRAM" > first
"$PROGRAM" --seed 1 > again
cmp first again

for seed in 1 2 3 -9223372036854775808 9223372036854775807; do
  "$PROGRAM" --seed "$seed" > day

  # As many differences are printed as the totals count.
  printed=$(grep -c '^    Old board at ' day)
  test "$printed" -gt 0
  test "$printed" = "$(awk '/^all causes/ { print $3 }' day)"

  # The new board has fewer buses that count down to zero and don't come.
  awk '/^buses shown as Due that/ { is_better = $NF < $(NF - 1) } END { exit !is_better }' day
done

code=0
"$PROGRAM" --stop Moon > out 2> err || code=$?
test "$code" = 2
test ! -s out
grep -q 'Town Hall' err

code=0
"$PROGRAM" > /dev/full 2> err || code=$?
test "$code" = 1
grep -q 'the output is incomplete' err
