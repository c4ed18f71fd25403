#!/bin/sh
# Runs the built program, $PROGRAM, on real files and pipes, and on a long, dirty log.
set -eu

for seed in 1 56 75; do
  "$PROGRAM" --seed "$seed" > day
  "$PROGRAM" --seed "$seed" --print-log > day.log
  "$PROGRAM" --log day.log > replayed 2> err
  cmp day replayed
  test ! -s err
done

mkfifo pipe
cat day.log > pipe &
"$PROGRAM" --log pipe > replayed
cmp day replayed

# Without its last 400 pickups, seed 1's log still blames the new board for no bus.
"$PROGRAM" --seed 1 --print-log | head -n -400 > cut.log
"$PROGRAM" --log cut.log --longest 0 > out
test "$(awk '/^buses shown as Due that/ { print $NF }' out)" = 0
test "$(awk '/^buses shown as Due, outcome unknown/ { print $NF }' out)" = 394

# Seed 1's day, with bus 101's clock put forward by this many seconds.
with_fast_clock() {
  "$PROGRAM" --seed 1 --print-log | awk -v fast="$1" '$1 == "report" && $3 == 101 {
    split($4, part, ":")
    t = part[1] * 3600 + part[2] * 60 + part[3] + fast
    $4 = sprintf("%02d:%02d:%02d", t / 3600, t / 60 % 60, t % 60)
  } { print }' > fast.log
  "$PROGRAM" --log fast.log --longest 0 > out 2> err
  test ! -s err
}

# With a true clock the new board misses 4 buses. Here it's one fewer, since 101's last report
# before 15:17 ages from its arrival, which keeps the bus on the board until it leaves.
for seconds in 20 60; do
  with_fast_clock "$seconds"
  test "$(awk '/^buses that left/ { print $NF }' out)" = 3
  test "$(grep -c '^fast clock ' out)" = 0
done

with_fast_clock 90
grep -q '^fast clock ' out

mkdir folder
for file in folder missing; do
  code=0
  "$PROGRAM" --log "$file" > out 2> err || code=$?
  test "$code" = 2
  test ! -s out
  grep -q "$file" err
done

# The longest hours, with reports from all through them that have any date and any delay. The first
# is held for hours, and has 200,000 skips. Every tenth line names a bus that doesn't exist.
awk 'function clock(t) { return sprintf("%02d:%02d:%02d", t / 3600, t / 60 % 60, t % 60) }
  BEGIN {
    print "hours 00:00 47:59"
    printf "report 00:00:00 102 00:00:00 06:20 0"
    for (i = 0; i < 200000; i++) printf " skip 06:26"
    print ""
    for (i = 0; i < 50000; i++) {
      arrives = int(rand() * 172000) + 400
      printf "report %s %s %s %02d:%s %d turn 21:17\n", clock(arrives), i % 10 ? 101 : 999,
        clock(arrives + 150 - int(rand() * 500)), 6 + rand() * 15, i % 2 ? "06" : "30",
        rand() * 345600 - 172800
    }
  }' > long.log
"$PROGRAM" --log long.log > out 2> err
test "$(tail -n 1 out)" = "Lines set aside: 5000"
test "$(grep -c 'line [0-9]* is set aside' err)" = 5000
test "$(grep -c '^    Old board at ' out)" = "$(awk '/^all causes/ { print $3 }' out)"
grep -q '^fast clock ' out
