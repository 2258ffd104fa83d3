# Reviews

## 2027-01-07, after the standby ticket
Two bugs, both against rule 14, the ticket's must-hold 2: "Neither action ever unseats or stalls a
working leader." No lost or repeated load, wrong tally or panic was found.

### What was tried
- 150,000 random plans on 1 to 9 sites, with all eight actions. An independent checker read each
  report for its commits, tallies, fetches, stalls, winners and summary, and found nothing wrong.
- 460,000 pairs of runs that differ by one `standby` or `ready`, entered under a working leader
  while links change. These found the bugs.
- The 16 given cases, which pass. Odd text (a byte order mark, CR LF, joiners, no-break spaces, sites
  named `standby` and `ready`), bad lines, ticks and seeds, a missing file, a full disk, and the
  program piped into itself.
- 80,000 loads in a stall, down a chain, behind a poor radio and through 20,000 elections. The last
  took 13 seconds, and the others under one.

### Bug 1: `ready` unseats a working leader
With `--seed 60`:

    sites pit yard port
    0 standby pit
    7 cut pit-yard
    8 ready pit
    9 join pit-yard
    11 cut yard-port

**Right answer:** yard stays in office, by rule 14. It's the working leader from tick 7, has links to
a majority at every tick, and is still working after the last cut. Without the line `8 ready pit`,
there's no further stall, and the run ends with `leader: yard`.

**What it did:** the site that was made ready took over, and the run ends with `leader: pit`.

       13  yard steps down
       13  stall: no working leader yet
       16  pit is elected, with 0 loads in its log
       20  pit leads, in round 2
       20  stall ends after 7 ticks

It's rare, and needs a leader that has only just begun. With those ticks moved a little, it showed on
28 of seeds 1 to 300, though on most of them a brief stall came first. It falls in the 2 ticks after
a link comes back, which NOTES.md excepts from rule 3 for a site that gives up over an earlier
silence. But rule 14 has no exception, and here the silence is the same with and without `ready`.

### Bug 2: `standby` leads to an election under a working leader, and later to a stall
With the default seed:

    sites pit yard port
    20 standby yard
    30 cut pit-yard
    50 join pit-yard
    51 cut pit-port
    53 cut yard-port
    100 heal
    150 cut pit-yard

**Right answer:** pit works without a break from tick 8, by rule 14 and the ticket's "Neither action
calls an election". It has links to a majority at every tick. Without the line `20 standby yard`,
that's what happens: there's no second election and no stall.

**What it did:** port was elected while pit was working, and pit stalled long afterward.

       56  port is elected, with 0 loads in its log
       57  port steps down
      ...
      150  stall: no working leader yet
      157  pit leads, in round 3
      157  stall ends after 7 ticks

The stall at 150 comes on 575 of seeds 1 to 1,000 with the `standby` line, and on none without it.
NOTES.md names this kind of stall (a promise to a failed candidate), and listing yard last brings it
on about as often, with no standby. But it doesn't except it from rule 14. The owner could choose to
narrow that rule instead.

### For the owner to decide
README.md or NOTES.md names each of these gaps, and each was seen.

- **A site on standby leads if no ready site can, and then stays.** With `sites pit yard port dam`,
  `0 standby pit`, `0 only pit-yard pit-port` and `50 heal`, pit leads to the end. The ticket passes
  it over with no exception. This is the open question in NOTES.md.
- **Office doesn't always go to the first-listed ready site,** though the ticket says that it does.
  With `sites pit yard port` and `0 standby pit`, port wins in place of yard on about 6% of seeds,
  such as 67. Plans without standby have the same race.
- **A working leader can step down just after a link comes back,** with no standby. With
  `sites pit yard port`, `30 cut pit-yard`, `33 cut pit-port`, `33 join pit-yard` and `--seed 6`, pit
  steps down at 36, which costs a stall of 9 ticks. The owner has confirmed this for rule 3.
- **Large mines and late ticks are costly,** as the owner has also confirmed. An empty plan on 200
  sites took 55 seconds, and 5,000 loads at once on 40 sites took 750 MB. Ten million quiet ticks on
  four sites took 13 seconds, so a Unix time given as a tick would take about 40 minutes.
