# Notes

README.md says what the words here mean, such as *working leader*, *stall* and *ballot*.

## Rules that must always hold
1. When the links settle and some site can reach a majority, leadership settles on such a site,
   however stale its log is.
2. Before a winner adds any load, it adopts every load that was committed under its own ballot or an
   earlier one. It may not have heard of a later winner, but whatever it adds after it has been
   overtaken, its own ballot can't commit.
3. Nothing needlessly disturbs a leader. Neither a tally nor the traveling log ever causes an
   election or a stall. Once every link has worked for 40 ticks under one working leader, no cut
   that leaves it a majority causes a stall, whatever elections came before.

   No site unseats a working leader, whether or not that site has a majority, and neither `standby`
   nor `ready` unseats or stalls one. The only exception to that is a leader that needs a voter
   whose link has only just come back. It may step down up to 5 ticks after the link did. If the
   voter has promised a failed candidate, the leader may stall by needing it in the first 12 ticks
   or so. A `standby` or `ready` may be what tips it.
4. However the log travels, a committed load is never lost, changed or moved, and no two sites
   disagree about one.
5. No load is committed twice, and none is made up. One site's loads are committed in the order they
   were entered.
6. Once the links settle, every site that has some path to the leader has its loads committed and
   its tallies answered.
7. Once the links settle, any two sites with a path between them know of the same committed loads,
   even in a stall.
8. A tally never leaves out a load that was committed before it was asked, and never counts one that
   isn't committed. It counts the first so many committed loads, with none skipped.
9. A tally counts every load that was entered at its own site before it, and none entered there
   after it.
10. A tally is answered once at most, and one site's tallies in the order asked.
11. A site on standby still counts toward a majority, votes, and passes on loads and the log. Its
    own loads are committed and its tallies answered, like anyone's.
12. Standby delays an election only for a limited time, however links flicker. README.md gives the
    limit.

## Other rules

### Links and elections
- A link fails in both directions at once, and a site never loses its memory.
- A site counts a neighbor as gone after more than 5 ticks without a new beacon, and delays count
  toward that silence. So a leader that's cut off steps down a few ticks late.
- A site goes by whom it has heard in that time, and the report goes by the links as they are. So a
  voter counts toward a working leader as soon as their link is back, before they've heard each
  other. And over flickering links, a site may be elected and commit loads during a stall, even one
  in which no site can reach a majority.
- If several ready sites gain a majority at about the same time, one that's listed later may be
  heard first and win. So may a later site on standby, if no ready site can.
- A site that's left with a promise to a failed candidate gets its vote back from the working leader
  that it follows, with no stall and no new round, even if the candidate is never heard again.

### Standby
- The 9 ticks that a site on standby waits are ticks in a row in which a majority nominates it, and
  it hears of no ready site with a majority. The only site of a mine doesn't wait.
- A site that has given way for its 30 ticks doesn't wait either. It has a ready site's place in the
  order, so it can beat a ready site that's listed later. A tick of being ready starts its count
  over.
- A site on standby that's elected carries on like any leader, even once a ready site could lead.

### The log
- Two loads with the same label are two loads.
- A site that follows a leader gets the log from that leader. Any other gets it from its neighbors,
  when they differ from it on how much is committed. The log then comes whole, with any end that
  isn't committed yet. So a winner has often caught up before it's elected, and has nothing to
  fetch.
- A tally needs its leader and majority after it's asked. Once it has had them, its answer can come
  from any neighbor, even in a stall.

### The run and its report
- A run starts in a stall, since nobody has been elected yet.
- A plan's actions take effect before the rest of their tick, in the order they're written.
- A run lasts 60 ticks, plus 3 for each site, after the plan's last line, and then until the mine
  has settled. If that took more than another 9 for each site, it would be a bug, and the command
  would panic rather than print a summary.
- Any log that reaches a winner before it leads, and improves its own, is reported as a fetch.
- A tally isn't a load. It has no `#` number and no `commits` or `waiting` line, and is in no count
  of loads.
- A tick's answers come after all its `commits` lines, in the order that the sites are listed.

### Plans
- A tick as large as a Unix time is accepted, though it takes half an hour or more to reach.
- A site's name doesn't start with `#`, and a comment needs a line of its own. A `#` or a `,` in a
  label is part of the label.
- Spaces and tabs in a label are collapsed to one space.
- A plan's lines end in LF or CR LF. A line with any other control character inside it, apart from a
  tab, is refused, even if it's a comment. So is one with a mark that changes the text's direction.
