# Leader on Broken Links

Mine sites on unreliable radio links elect whichever site can reach a majority, even if its
train-loading log is stale. The winner fetches the best log before it leads. This command runs those
rules on a simulated network, and prints leaders, stalls and committed loads.

    stet build
    tmp/main examples/storm.plan

In this part of the output, the port wins with an empty log. Lines with `>` repeat the plan.

       60  > only port-crusher port-yard
       60  stall: no working leader yet
       62  > load port train 103, 8050 t
       64  pit steps down
       67  port is elected, with 0 loads in its log
       75  port fetches the log from crusher, and now has 2 loads
       75  port leads, in round 2
       75  stall ends after 15 ticks
       78  port commits #3 from port: train 103, 8050 t

## Plans
A plan comes from the named file, or from standard input:

    printf 'sites pit yard port\n20 cut pit-port\n25 load port train 7\n' | tmp/main --seed 3

Its first line lists the sites. Each later line has a tick, no earlier than the last, and an action.
Blank lines and lines that start with `#` are skipped. Every link works at first.

| Action | Meaning |
|-|-|
| `cut A-B ...` | These links fail. |
| `join A-B ...` | These links work again. |
| `only A-B ...` | These links work, and all others fail. With no links, it's a blackout. |
| `heal` | Every link works. |
| `load SITE LABEL` | A load is entered at that site. The label is the rest of the line. |

A packet takes 1 to 3 ticks, as `--seed` chooses, so the same plan and seed give the same output.
The run goes on until the mine has settled, and ends with the leader, the count of committed loads
and any that still wait. It exits with 0, even in a stall, or with 2 for a plan that it can't read.
Every tick is simulated: four sites run about a million ticks a second, and 100 sites about 400.

## How it works
Each tick, every site sends its neighbors a beacon.

- **Electing** (src/election.stet). A site advertises whether it hears a majority, and nominates the
  first-listed site that says so. A majority of nominations wins. Followers stay with the winner for
  as long as they hear it in office, and it stays for as long as a majority backs it.
- **Catching up** (src/replica.stet). As in Paxos, the winner takes a new ballot, collects promises
  from a majority and fetches the best of their logs. Only then does it add loads.
- **Loads** (src/loads.stet) pass from neighbor to neighbor until they find the leader.

src/site.stet joins those into one site's rules, and src/mine.stet runs the sites on the network.

## What's proved
For the log's rules, with any number of sites, whoever stands, and however packets are lost,
repeated, delayed or reordered (src/agreement.stet):

- No two sites ever have different committed loads at the same position, and no site takes one back.
- A leader holds every load that was committed under its own ballot or an earlier one. That only a
  leader adds loads is checked on every call.

For each of a site's decisions in the election, given what it has heard lately:

- A site that doesn't hear a majority neither takes office nor keeps it.
- A site nominates only one that says it can reach a majority.
- A follower stays with a leader that it hears in office, and a leader stays in office while it hears
  a majority follow it, whatever the other sites say.

## What's only tested
- That leadership settles on a site with a majority, and that a working leader is never disturbed
  while it keeps the links to a majority of its voters. These are tried on up to seven sites under
  random link changes, and the first also on every change between two link maps of four sites.
- That each load with a path to the leader is committed exactly once, and that none is made up.
- That src/site.stet hands the proved rules just what its neighbors really sent.
- The simulated network, the reading of plans and the report.
