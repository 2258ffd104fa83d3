#!/bin/sh
set -e
# Runs the built program, $PROGRAM, on a long plan, a large mine and a bad plan.

# Nine sites take 20,000 loads, while the only site with a majority changes every 100 ticks.
awk 'BEGIN {
  print "sites s0 s1 s2 s3 s4 s5 s6 s7 s8"
  for (tick = 0; tick < 20000; tick++) {
    if (tick % 100 == 0) {
      hub = (tick / 100) % 9
      line = tick " only"
      for (i = 1; i <= 4; i++) line = line " s" hub "-s" (hub + 2 * i) % 9
      print line
    }
    print tick, "load s" tick % 9, "train", tick
  }
  print tick, "heal"
}' > large.plan

"$PROGRAM" large.plan > out
test "$(grep -c ' is elected' out)" -ge 200
test "$(grep -c ' commits #' out)" = 20000
test "$(grep ' commits #' out | sed 's/.*: train //' | sort -u | wc -l)" -eq 20000
grep -q '^committed: 20000 loads' out

# Of 151 sites, only the last has a majority. A load comes to it down a chain of 75 more.
awk 'BEGIN {
  for (i = 0; i <= 150; i++) sites = sites " s" i
  for (i = 0; i < 150; i++) links = links " s" i "-s" (i < 75 ? i + 1 : 150)
  print "sites" sites
  print "20 only" links
  print "20 load s0 far"
}' > chain.plan

"$PROGRAM" chain.plan > out
grep -q ' s150 commits #1 from s0: far$' out
grep -q '^leader: s150$' out
test "$(grep -c '^waiting' out)" = 0

code=0
echo 'no plan' | "$PROGRAM" > out 2> err || code=$?
test "$code" = 2
test ! -s out
grep -q '^leader: line 1: ' err
