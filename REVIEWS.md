# Reviews

## 2027-01-07, after the standby ticket
Two bugs, both against rule 14, the ticket's must-hold 2: "Neither action ever unseats or stalls a
working leader." No lost or repeated load, wrong tally or panic was found.

### What was tried
- 150,000 random plans on 1 to 9 sites, with all eight actions. An independent checker read each
  report for its commits, tallies, fetches, stalls, winners and summary, and found nothing wrong.
- 460,000 pairs of runs that differ by one `standby` or `ready`, entered under a working leader
  while links change. These found the bugs.
- The 16 given cases, which pass. Odd text (a byte order mark, CR LF, joiners, no-break spaces, sites
  named `standby` and `ready`), bad lines, ticks and seeds, a missing file, a full disk, and the
  program piped into itself.
- 80,000 loads in a stall, down a chain, behind a poor radio and through 20,000 elections. The last
  took 13 seconds, and the others under one.

### Bug 1: `ready` unseats a working leader
With `--seed 60`:

    sites pit yard port
    0 standby pit
    7 cut pit-yard
    8 ready pit
    9 join pit-yard
    11 cut yard-port

**Right answer:** yard stays in office, by rule 14. It's the working leader from tick 7, has links to
a majority at every tick, and is still working after the last cut. Without the line `8 ready pit`,
there's no further stall, and the run ends with `leader: yard`.

**What it did:** the site that was made ready took over, and the run ends with `leader: pit`.

       13  yard steps down
       13  stall: no working leader yet
       16  pit is elected, with 0 loads in its log
       20  pit leads, in round 2
       20  stall ends after 7 ticks

It's rare, and needs a leader that has only just begun. With those ticks moved a little, it showed on
28 of seeds 1 to 300, though on most of them a brief stall came first. It falls in the 2 ticks after
a link comes back, which NOTES.md excepts from rule 3 for a site that gives up over an earlier
silence. But rule 14 has no exception, and here the silence is the same with and without `ready`.

### Bug 2: `standby` leads to an election under a working leader, and later to a stall
With the default seed:

    sites pit yard port
    20 standby yard
    30 cut pit-yard
    50 join pit-yard
    51 cut pit-port
    53 cut yard-port
    100 heal
    150 cut pit-yard

**Right answer:** pit works without a break from tick 8, by rule 14 and the ticket's "Neither action
calls an election". It has links to a majority at every tick. Without the line `20 standby yard`,
that's what happens: there's no second election and no stall.

**What it did:** port was elected while pit was working, and pit stalled long afterward.

       56  port is elected, with 0 loads in its log
       57  port steps down
      ...
      150  stall: no working leader yet
      157  pit leads, in round 3
      157  stall ends after 7 ticks

The stall at 150 comes on 575 of seeds 1 to 1,000 with the `standby` line, and on none without it.
NOTES.md names this kind of stall (a promise to a failed candidate), and listing yard last brings it
on about as often, with no standby. But it doesn't except it from rule 14. The owner could choose to
narrow that rule instead.

### For the owner to decide
README.md or NOTES.md names each of these gaps, and each was seen.

- **A site on standby leads if no ready site can, and then stays.** With `sites pit yard port dam`,
  `0 standby pit`, `0 only pit-yard pit-port` and `50 heal`, pit leads to the end. The ticket passes
  it over with no exception. This is the open question in NOTES.md.
- **Office doesn't always go to the first-listed ready site,** though the ticket says that it does.
  With `sites pit yard port` and `0 standby pit`, port wins in place of yard on about 6% of seeds,
  such as 67. Plans without standby have the same race.
- **A working leader can step down just after a link comes back,** with no standby. With
  `sites pit yard port`, `30 cut pit-yard`, `33 cut pit-port`, `33 join pit-yard` and `--seed 6`, pit
  steps down at 36, which costs a stall of 9 ticks. The owner has confirmed this for rule 3.
- **Large mines and late ticks are costly,** as the owner has also confirmed. An empty plan on 200
  sites took 55 seconds, and 5,000 loads at once on 40 sites took 750 MB. Ten million quiet ticks on
  four sites took 13 seconds, so a Unix time given as a tick would take about 40 minutes.

## 2027-01-07, a second look at the same code
Two more bugs: a stall of thousands of ticks, and a line that's missing from the report. Bugs 1 and 2
above aren't mended yet, so the numbers go on from them. No run panicked.

### What was tried
- 10,000 random plans without standby, on this build and on the one from before the ticket. The
  output was the same, byte for byte.
- On those plans, `--summary` printed just the report's ending. A needless `ready` or `standby`, or
  one that's undone in the same tick, changed nothing.
- 200,000 plans with fast-changing links or racing winners, for what's reported of a winner's log.
- 40,000 plans on 3 to 7 sites, for a working leader that's disturbed while its own links are steady.
  None was, beyond 4 ticks after one of its links came back.
- A site on standby with a steady majority, among ready sites whose links flicker. Outages of 1 to 5
  ticks, on 1,000 seeds each.
- 200 shifts of five sites with a poor radio at the pit. Standby cut the time in stalls by 38%, and
  listing the pit last by 40%, so it does what the ticket wanted there.
- A plan reached through a link, a broken link, a named pipe, and a pipe that pauses for 70 seconds.
  Odd file names, and control characters at either end of a line.
- A million loads took 6 seconds. A 10 MB label, 100,000 tallies held up in a stall, and 500,000
  changes of standby took under one each.

### Bug 3: the only site that can reach a majority isn't elected for 3,000 ticks, if it's on standby
With the default seed:

    awk 'BEGIN {
      print "sites pit yard port dam camp mill\n0 standby pit\n0 load pit train 1"
      for (t = 0; t < 3000; t += 4)
        print t, "only pit-yard pit-port pit-dam",
          (t % 8 ? "yard-mill port-camp" : "yard-camp port-mill")
    }' | tmp/main | grep -v '> only'

**Right answer:** pit leads from about tick 20. Its three links never fail, and no other site has
links to a majority at any tick. README.md says of sites on standby: "If only such sites can reach a
majority, one of them is elected, after 9 more ticks of waiting for a ready one." NOTES.md says that
the stall is "that much longer". Without the `standby` line, the stall ends at tick 11.

**What it did:** nobody led, and nothing was committed, until the other links stopped changing.

        0  stall: no working leader yet
      ...
     3012  pit is elected, with 0 loads in its log
     3016  pit leads, in round 2
     3016  stall ends after 3016 ticks
     3021  pit commits #1 from pit: train 1

The load waits past tick 3,000 on 98 of seeds 1 to 100. Coming last doesn't explain that: with pit
ready and listed last, the median wait is 52 ticks. This rhythm was the worst of those tried. With
changes 2 to 8 ticks apart at random, the median wait is about 140 ticks and the longest 1,288,
against 19 at most without standby.

Rule 1 isn't broken, since the links haven't settled. And NOTES.md says that a site goes by whom it
has heard, so yard and port may believe that they have a majority. But neither page warns that the
wait has no bound.

### Bug 4: a log reaches a winner before it leads, and no fetch is reported
With `--seed 850`:

    sites pit yard port
    0 load yard train 1
    8 only
    50 join pit-port

**Right answer:** a line at tick 7, `pit fetches the log from yard, and now has 1 load`. NOTES.md
says: "Any log that reaches a winner before it leads, and improves its own, is reported as a fetch."
pit is a winner from tick 5 to 10, and yard's log reaches it at 7. With the blackout at 7 in place of
8, pit still has 0 loads at its next election.

**What it did:** pit's log gained the load, and the report has no fetch at all.

        4  yard is elected, with 0 loads in its log
        5  pit is elected, with 0 loads in its log
        6  yard leads, in round 1
      ...
       10  pit steps down
      ...
       57  pit is elected, with 1 load in its log

It's minor, since only the report is wrong. It's also rare: it showed with two winners at once, on 1
of seeds 1 to 3,000 for that start.

### For the owner to decide
README.md or NOTES.md names each of these gaps, but they're wider than a reader might think.

- **Even an outage of one tick can cost an election,** though NOTES.md says that a short outage
  "needs no election". With `sites pit yard port`, `0 only pit-yard`, `50 cut pit-yard` and
  `51 join pit-yard`, pit steps down on 27 of seeds 1 to 1,000, such as 19. After 2 ticks it does so
  on 429, and after 3 on 940.
- **A working leader can step down 4 ticks after its links come back,** where both pages speak of 2
  for each voter. With `sites pit yard port`, `30 cut pit-yard`, `33 cut pit-port`, `35 heal` and
  `--seed 147`, the stall ends at 35, and pit steps down at 39 with every link working.
- **The wait on standby can use up every spell of good links.** On four sites, with
  `only pit-yard pit-port` for 18 ticks in every 30, a blackout between, and a load at the pit in each
  of 100 spells, all 100 loads are committed. With `0 standby pit`, none is.
