# Leader on Broken Links

The sites of a mine keep one log of the trains that they load, over radio links that often fail.
They elect whichever site can reach a majority, even if its copy of the log is stale, and the winner
fetches the best log before it leads. This command runs those rules on a simulated network. You give
it a plan of link changes and loads, and it prints what happens at each *tick* of time.

```sh
stet build
tmp/main <<END
sites pit crusher yard port
0 only pit-crusher pit-yard
50 load pit train 101, 8200 t
55 only port-crusher port-yard
60 load port train 102, 7900 t
END
```

The pit leads first, while the port is cut off and misses train 101. From tick 55, only the port can
reach a majority. It's elected with an empty log, and fetches that load before it adds its own.
Lines with `>` repeat the plan.

```text
    0  > only pit-crusher pit-yard
    0  stall: no working leader yet
    7  pit is elected, with 0 loads in its log
   12  pit leads, in round 1
   12  stall ends after 12 ticks
   50  > load pit train 101, 8200 t
   54  pit commits #1 from pit: train 101, 8200 t
   55  > only port-crusher port-yard
   55  stall: no working leader yet
   59  pit steps down
   60  > load port train 102, 7900 t
   62  port is elected, with 0 loads in its log
   68  port fetches the log from crusher, and now has 1 load
   68  port leads, in round 2
   68  stall ends after 13 ticks
   71  port commits #2 from port: train 102, 7900 t

leader: port
committed: 2 loads (known at pit 1, crusher 2, yard 2, port 2)
```

## What the words mean
- A site *reaches a majority* if it has direct links to enough sites to make more than half,
  counting itself.
- A site that's elected *holds office* until it steps down. At first it's only a *candidate*, and
  picks a *round*, which is a number higher than any that it has heard of. Its *ballot* is that
  round, with its place in the list of sites to break a tie.
- The candidate's followers *promise* not to vote under an earlier ballot. It *leads* once a
  majority has promised, and it has the best of their logs.
- A leader adds each load to its log, and its followers *vote* for the load by copying it. The load
  is *committed* once a majority has voted for it.
- A promise to a candidate that failed can keep a follower from voting. The leader then makes that
  promise *void*, by having a majority rule the candidate's round out for good.
- A *working leader* is one that could commit a load now. A majority of the sites, itself included,
  are linked to it and follow it, and each has promised it or has a void promise. A *stall* is any
  time without a working leader.

## Running a plan
The command reads its plan from standard input, or from a file:

```sh
tmp/main --seed 3 examples/storm.plan
```

A plan's first line lists the sites. Their names are separated by spaces, and can't contain `-` or
`,`. Each later line has a tick, no earlier than the last, and an action. Blank lines and lines that
start with `#` are skipped. Every link works at first.

| Action | Meaning |
|-|-|
| `cut A-B ...` | These links fail. |
| `join A-B ...` | These links work again. |
| `only A-B ...` | These links work, and all others fail. With no links, it's a blackout. |
| `heal` | Every link works. |
| `load SITE LABEL` | A load is entered at that site. The label is the rest of the line. |
| `tally SITE` | That site asks how the log stands. |
| `standby SITE` | That site is passed over in elections, if a ready one can reach a majority. |
| `ready SITE` | That site has its old place in elections again. Every site starts ready. |

A packet takes 1 to 3 ticks, as `--seed` chooses, so the same plan and seed give the same output.
The run goes on until the mine has *settled*, when nothing is left to happen. It ends with the
leader, the count of committed loads, any that still wait, and each tally. `--summary` prints just
that ending. The command exits with 0, even in a stall or with a tally unanswered, or with 2 for a
plan that it can't read.

### Tallies
A tally's answer counts the first so many committed loads, by the site where each was entered:

    port gets the tally asked at tick 70: 3 loads (from pit 0, yard 2, port 1)

They include every load that was committed before it was asked, and just those of the site's own
that were entered before it. Like a load, a tally needs a leader and a majority, so it may wait.

### Standby
Neither `standby` nor `ready` calls an election, so a leader carries on. A site on standby works
like any other, apart from coming last in elections. If only such sites can reach a majority, one of
them is elected, after 9 more ticks of waiting for a ready one.

**A site on standby gives way for at most 30 ticks while nobody is elected, and then stands as if it
were ready.** It counts the ticks in which it hears a majority, and no site that holds office or
follows a leader. The count starts over after 15 ticks in a row that don't count. So over steady
links a ready site still wins, even after a long blackout, or a long time under a distant leader.

## Limits
Once every link has worked for 40 ticks under one working leader, no cut that leaves it a majority
causes a stall. But links that have only just changed can cost more than you might expect:

- **A leader that needs a voter whose link has only just come back can step down,** up to 5 ticks
  after it did, even with every link working. A `standby` or `ready` can be what tips it. Neither
  unseats or stalls a working leader that needs no such voter.
- **A voter that has promised a failed candidate takes up to about 12 ticks to get its vote back,**
  from when it's linked to a working leader. A leader that needs it sooner stalls, and leads again
  in a new round.
- **Even an outage of one tick can cost an election.** If the leader needs that link, one tick does
  so on about 3% of seeds, two on 43% and three on 94%.
- **The wait on standby can use up a short spell of good links.** In 100 spells of 18 ticks, 12
  apart, in which only a site on standby could reach a majority, nothing was committed. With that
  site ready, all 100 loads were.

Every tick is simulated: four sites run up to a million ticks a second, and 100 sites 100 to 400.
With 200 sites, even an empty plan can take a minute. A backlog of loads is sent whole, each tick,
to each neighbor that lacks it. So 5,000 waiting loads on 40 sites need 850 MB, and 80,000 that are
stuck behind flickering links take 25 seconds on four. On four linked sites, 100,000 loads with a
tally after each take about a second.

## How it works
Each tick, every site tells its neighbors how it stands, and sends what they lack.

- **Electing** (src/election.stet, src/standby.stet). A site says whether it hears a majority, and
  nominates the first-listed ready site that says so, or else the first on standby. A majority of
  nominations wins. Followers stay with the winner for as long as they hear it in office, and it
  stays for as long as a majority backs it.
- **Keeping the log** (src/replica.stet). Ballots, promises and votes work as in Paxos, which keeps
  committed loads safe whoever wins the election.
- **Loads** (src/entries.stet) pass from neighbor to neighbor until they find the leader.
  Once they're committed, the log comes back the same way, even in a stall.
- **Tallies** (src/tallies.stet) travel and are committed just as loads are, but take no number.
  When a site learns that its own tally is committed, it counts the loads before it in the log.

src/site.stet joins those into one site's rules. src/cluster.stet holds all the sites, and
src/mine.stet runs them on the network. src/observer.stet works out the events, and src/settled.stet
judges whether the mine has settled.

## What's proved, and what's only tested
The numbers are those of the rules in NOTES.md. `stet prove --list-claims` lists every claim.

**These are proved** of the code that the command runs, for any number of sites, whichever are on
standby, and however packets are lost, repeated, delayed or reordered. It isn't proved that the
command never panics.

- No two sites ever disagree about a committed load, and no site takes one back (4).
- Only a leader adds loads, and it holds every load that was committed under its own ballot or an
  earlier one (2).
- A log has only loads that were entered, none twice, and each site's in the order entered (5).
- A tally counts the first so many committed loads, including all that were committed before it was
  asked (8). Of its own site's loads, it counts just those entered before it (9). A site answers its
  tallies once at most, and in the order asked (10).
- No rival, tally, `standby` or `ready` disturbs a leader while it and the same majority of voters
  go on hearing each other (part of 3). This holds once it has heard them follow it, and they've
  heard it in office, with no word to the contrary on its way. A leader that comes to need a
  different voter isn't covered (see Limits).
- A site takes office only on a majority of nominations. While it gives way on standby, it also has
  to wait, unless it's the only site, and hear no ready site with a majority. It stops giving way
  when its count reaches 30 (part of 12).

**That the mine has settled is checked on every run,** and the command panics rather than print a
summary if it hasn't. These are proved of any mine that passes the check:

- If some site can reach a majority, then such a site leads, and no other holds office (1).
- Every site with a path to that leader has its loads committed and its tallies answered (6).
- Any two sites with a path between them know of the same committed loads (7).

**These are only tested,** the rules mostly under random link changes on up to seven sites:

- The mine does settle, and in time. This is also tried on up to 16 sites, on every change between
  two link maps of four sites, on slow chains of up to 61 sites, and on one mine of 151.
- A leader and its voters go on hearing each other over steady links, and it wins back every vote
  within 40 ticks. A tally or the traveling log causes no election or stall (the rest of 3).
- A tally isn't answered without a leader and a majority after it's asked.
- A site on standby wins no election that a ready site could, if the links and the standbys stay as
  they are. Over steady links, standby changes nothing under a settled leader (11). Over flickering
  ones, an election does follow in time (12).
- A site acts on what it has lately heard, and sends what its neighbors lack.
- Plans are read and played as written, the network delays and cuts as it should, and the report
  prints the right events, stalls, counts and answers, in the right order.
