#!/bin/sh
set -e
# Runs the built program, $PROGRAM, on a large plan and on a bad one.

# Nine sites take 20,000 loads, while the only site with a majority changes every 100 ticks.
awk 'BEGIN {
  print "sites s0 s1 s2 s3 s4 s5 s6 s7 s8"
  for (tick = 0; tick < 20000; tick++) {
    if (tick % 100 == 0) {
      hub = (tick / 100) % 9
      line = tick " only"
      for (i = 1; i <= 4; i++) line = line " s" hub "-s" (hub + 2 * i) % 9
      print line
    }
    print tick, "load s" tick % 9, "train", tick
  }
  print tick, "heal"
}' > large.plan

"$PROGRAM" large.plan > out
test "$(grep -c ' is elected' out)" -ge 200
test "$(grep -c ' commits #' out)" = 20000
test "$(grep ' commits #' out | sed 's/.*: train //' | sort -u | wc -l)" -eq 20000
grep -q '^committed: 20000 loads' out

code=0
echo 'no plan' | "$PROGRAM" > out 2> err || code=$?
test "$code" = 2
test ! -s out
grep -q '^leader: line 1: ' err
