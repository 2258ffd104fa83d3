#!/bin/sh
set -e
# Runs the built program, $PROGRAM, on a long plan, a large mine, many tallies and a bad plan.

# Nine sites take 20,000 loads, while the only site with a majority changes every 100 ticks.
awk 'BEGIN {
  print "sites s0 s1 s2 s3 s4 s5 s6 s7 s8"
  for (tick = 0; tick < 20000; tick++) {
    if (tick % 100 == 0) {
      hub = (tick / 100) % 9
      line = tick " only"
      for (i = 1; i <= 4; i++) line = line " s" hub "-s" (hub + 2 * i) % 9
      print line
    }
    print tick, "load s" tick % 9, "train", tick
  }
  print tick, "heal"
}' > large.plan

"$PROGRAM" large.plan > out
test "$(grep -c ' is elected' out)" -ge 200
test "$(grep -c ' commits #' out)" = 20000
test "$(grep ' commits #' out | sed 's/.*: train //' | sort -u | wc -l)" -eq 20000
grep -q '^committed: 20000 loads' out

# Of 151 sites, only the last has a majority. A load comes to it down a chain of 75 more.
awk 'BEGIN {
  for (i = 0; i <= 150; i++) sites = sites " s" i
  for (i = 0; i < 150; i++) links = links " s" i "-s" (i < 75 ? i + 1 : 150)
  print "sites" sites
  print "20 only" links
  print "20 load s0 far"
  print "20 tally s0"
}' > chain.plan

"$PROGRAM" chain.plan > out
grep -q ' s150 commits #1 from s0: far$' out
grep -q '^leader: s150$' out
test "$(grep -c '^waiting' out)" = 0
grep -q '^tally at s0, asked at tick 20: 1 load (from s0 1, ' out

# The same mine does as well with every site on standby.
awk 'BEGIN { for (i = 0; i <= 150; i++) print "20 standby s" i }' >> chain.plan
"$PROGRAM" --summary chain.plan > summary
sed '1,/^$/d' out | cmp - summary

# Four linked sites take 100,000 loads with a tally after each, all at once and then one a tick.
for gap in 0 1; do
  awk -v gap=$gap 'BEGIN {
    print "sites s0 s1 s2 s3"
    for (i = 0; i < 100000; i++) {
      print gap * i, "load s" i % 4, "train", i
      print gap * i, "tally s" i % 4
    }
  }' > tallies.plan

  timeout 30 "$PROGRAM" tallies.plan > out
  test "$(grep -c ' commits #' out)" = 100000
  test "$(grep -c ' gets the tally ' out)" = 100000
  grep -q '^committed: 100000 loads (known at s0 100000, s1 100000, s2 100000, s3 100000)$' out

  # A site's nth tally counts n of its own loads.
  grep '^tally at ' out | awk '
    $(12 + 2 * ((NR - 1) % 4)) + 0 != int((NR + 3) / 4) { wrong++ }
    END { exit wrong || NR != 100000 }'
done

code=0
echo 'no plan' | "$PROGRAM" > out 2> err || code=$?
test "$code" = 2
test ! -s out
grep -q '^leader: line 1: ' err
