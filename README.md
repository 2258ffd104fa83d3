# Leader on Broken Links

Mine sites on unreliable radio links elect whichever site can reach a majority, even if its
train-loading log is stale. The winner fetches the best log before it leads. This command runs those
rules on a simulated network, and prints leaders, stalls, committed loads and tallies.

    stet build
    tmp/main examples/storm.plan

In this part of the output, the port wins, though it missed two loads. They reach it from its new
neighbors while it's being elected. Lines with `>` repeat the plan.

       60  > only port-crusher port-yard
       60  stall: no working leader yet
       62  > load port train 103, 8050 t
       64  pit steps down
       66  port is elected, with 2 loads in its log
       71  port leads, in round 2
       71  stall ends after 11 ticks
       75  port commits #3 from port: train 103, 8050 t

## Plans
A plan comes from the named file, or from standard input:

    printf 'sites pit yard port\n20 cut pit-port\n25 load port train 7\n' | tmp/main --seed 3

Its first line lists the sites. Each later line has a tick, no earlier than the last, and an action.
Blank lines and lines that start with `#` are skipped. Every link works at first. Names are
separated by spaces, and can't contain `-` or `,`.

| Action | Meaning |
|-|-|
| `cut A-B ...` | These links fail. |
| `join A-B ...` | These links work again. |
| `only A-B ...` | These links work, and all others fail. With no links, it's a blackout. |
| `heal` | Every link works. |
| `load SITE LABEL` | A load is entered at that site. The label is the rest of the line. |
| `tally SITE` | That site asks how the log stands. |
| `standby SITE` | That site is passed over in elections, if a ready one can reach a majority. |
| `ready SITE` | That site has its old place in elections again. Every site starts ready. |

A packet takes 1 to 3 ticks, as `--seed` chooses, so the same plan and seed give the same output.
The run goes on until the mine has settled, and ends with the leader, the count of committed loads,
any that still wait, and each tally. `--summary` prints just that ending. It exits with 0, even in a
stall or with a tally unanswered, or with 2 for a plan that it can't read.

A tally's answer counts the first so many committed loads, by the site where each was entered:

    port gets the tally asked at tick 70: 3 loads (from pit 0, yard 2, port 1)

They include every load that was committed before it was asked, and just those of the site's own
that were entered before it. Like a load, a tally needs a leader and a majority, so it may wait.

Neither `standby` nor `ready` calls an election, so a leader carries on. A site on standby works
like any other, apart from coming last in elections. If only such sites can reach a majority, one of
them is elected, after 9 more ticks of waiting for a ready one.

**A site on standby gives way for at most 30 ticks while nobody is elected, and then stands as if it
were ready.** It counts the ticks in which it hears a majority, and no site that holds office or
follows a leader. The count starts over after 15 ticks in a row that don't count. So over steady
links a ready site still wins, even after a long blackout, or a long time under a distant leader.

## Limits
Once every link has worked for 40 ticks under one working leader, no cut that leaves it a majority
causes a stall. But links that have only just changed can cost more than you might expect:

- **A leader that needs a voter whose link has only just come back can step down,** up to 5 ticks
  after it did, even with every link working. A `standby` or `ready` can be what tips it. Neither
  unseats or stalls a working leader that needs no such voter.
- **A voter that has promised a failed candidate takes up to about 12 ticks to get its vote back,**
  from when it's linked to a working leader. A leader that needs it sooner stalls, and leads again
  in a new round.
- **Even an outage of one tick can cost an election.** If the leader needs that link, one tick does
  so on about 3% of seeds, two on 43% and three on 94%.
- **The wait on standby can use up a short spell of good links.** In 100 spells of 18 ticks, 12
  apart, in which only a site on standby could reach a majority, nothing was committed. With that
  site ready, all 100 loads were.

Every tick is simulated: four sites run up to a million ticks a second, and 100 sites 100 to 400.
With 200 sites, even an empty plan can take a minute. A backlog of loads is sent whole, each tick,
to each neighbor that lacks it. So 5,000 waiting loads on 40 sites need 850 MB, and 80,000 that are
stuck behind flickering links take 25 seconds on four. On four linked sites, 100,000 loads with a
tally after each take about a second.

## How it works
Each tick, every site sends its neighbors a beacon.

- **Electing** (src/election.stet). A site advertises whether it hears a majority, and nominates the
  first-listed ready site that says so, or else the first on standby. A majority of nominations
  wins. Followers stay with the winner for as long as they hear it in office, and it stays for as
  long as a majority backs it.
- **Catching up** (src/replica.stet). As in Paxos, the winner takes a new ballot, collects promises
  from a majority and fetches the best of their logs. Only then does it add loads. If a follower
  has promised a failed candidate, the leader has a majority refuse that candidate's round for good.
  The promise is then void, and the follower votes again.
- **Loads** (src/entries.stet) pass from neighbor to neighbor until they find the leader.
  Once they're committed, the log comes back the same way, even in a stall.
- **Tallies** (src/tallies.stet) travel and are committed just as loads are, but take no number.
  When a site learns that its own tally is committed, it counts the loads before it in the log.

src/site.stet joins those into one site's rules. src/cluster.stet holds all the sites,
src/mine.stet runs them on the network, and src/observer.stet works out the events.

## What's proved
These are about the sites that the command runs. They hold for any number of sites, in whatever
order they tick, whichever are on standby, and however packets are lost, repeated, delayed or
reordered (src/cluster.stet). They're about calls that return: it isn't proved that nothing panics.
The numbers are the rules in NOTES.md.

- **No two sites ever have different committed loads at the same position,** and no site takes one
  back (4).
- **A leader holds every load that was committed** under its own ballot or an earlier one, and only
  a leader adds loads (2).
- **A log has only loads that were entered,** none twice, and each site's in the order they were
  entered (5).
- **A tally's answer counts the first so many loads that its site knows to be committed,** by origin
  and with none skipped. They include all that the mine had listed as committed when it was
  asked (8).
- **Of its own site's loads, it counts just those entered before it** (9).
- **A site answers only its own tallies,** once at most and in the order asked (10).
- **Nothing disturbs a leader that stays in touch with the same majority of voters:** no rival,
  tally or traveling log, and neither `standby` nor `ready` (part of 3). It stays in
  office and in its round, and keeps those votes, until it or one of them stops hearing the other.
  This holds once each voter has promised its ballot or a void one, the leader has heard each follow
  it, and each has heard it in office, with no newer beacon on its way that says otherwise.
- **A site stays on standby, or ready, until that's changed at the site itself.**

A leader that comes to need a different voter isn't covered, even if the report calls it working.
It can stall or step down (see Limits).

For each of a site's decisions in the election, given what it has heard lately (src/election.stet):

- It takes office only on a majority of nominations, and keeps it exactly while a majority
  nominates or follows it.
- It follows only a site that it hears in office, and stays with that site while it does.
- On standby, it *gives way* until its count reaches 30. Each tick in which it hears a majority, and
  of no leader, adds one, and only 15 others in a row set it back (part of 12).
- If it hears nobody else in office, a majority of nominations does put it in office, unless it
  gives way.
- While it gives way, it never takes office if it hears a site that doesn't give way say that it can
  reach a majority. Nor does it before it has waited, unless it's the mine's only site.
- If it follows nobody, it nominates the first site that says it can reach a majority, with those
  that give way coming last.

For the mine (src/mine.stet, src/observer.stet):

- The network delivers only packets that a site has sent.
- After each tick, the mine's list of committed loads has all that any site knows to be committed,
  and nothing else. Its list of waiting loads has just the others that were entered, in order.
- The answer that it looks up for a tally is the one that the tally's site holds, if there is one.
- A site that it calls the working leader holds office, leads, and has links to a majority.

## What's checked on every run
Before it prints the summary, the command checks that the mine has settled, and panics if it hasn't.
That means that no site would change its advert, that linked sites know of the same loads, tallies
and commits, and that any site in office is a working leader that has committed all it knows of.
It's proved that no summary is printed without that check, and that in a mine that passes it:

- If some site can reach a majority, then exactly one site holds office. It can reach a majority,
  and it leads (1).
- Every load whose site has a path to that leader is committed, and every such tally is
  answered (6).
- Any two sites with a path between them know of the same committed loads (7).

None of those makes an exception for a site on standby (part of 11).

## What's only tested
- **That the mine does settle, and in time.** This is tried under random link changes on up to 16
  sites, on every change between two link maps of four sites, on long chains of up to 61 sites with
  every packet as slow as it can be, and on one mine of 151.
- **That a leader and its voters don't go silent while their links work.** With that, a leader is
  never disturbed while it keeps its links to a majority of voters that it has heard over steady
  links. For a voter that's new, or whose link has only just come back, see Limits. This is tried on
  up to seven sites, for a leader that has long been settled and for one that has only just begun.
- **That a leader wins back every vote in time,** so that after 40 ticks no cut that leaves it a
  majority causes a stall or delays a commit (3). This is tried on up to seven sites, after runs of
  failed elections.
- **That an election does follow once a site on standby stops giving way** (12). This is tried on up
  to seven sites, whose links flicker in random rhythms.
- That a tally or the traveling log causes no election or stall at other times (3), and that a
  tally isn't answered without a leader and a majority after it's asked.
- **That a site on standby wins no election that a ready site could,** if the links and the standbys
  stay as they are from its start. This is tried on up to seven sites.
- That under a settled leader, `standby` and `ready` change nothing that happens, nor when, as long
  as the links stay as they are (3, 11).
- That a site hands the election the adverts that it has lately heard, and sends what its neighbors
  lack.
- The network's delays and cuts, the reading and playing of plans, and the report: which events,
  stalls and answers it prints, in what order, that its counts leave tallies out, and its words.
