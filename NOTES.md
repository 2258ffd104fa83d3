# Notes

## Open questions
- **How long has a link "only just come back", in rules 3 and 14?** The ticket gives no figure. It's
  5 ticks, or about 12 for a voter that comes back with a promise to a failed candidate. Until a
  majority has ruled that candidate out, counting the vote could lose a committed load.

## Settled questions
SPEC.md is a short brief. The owner has confirmed each of these readings.

- **What is a "working leader"?** One that has fetched the best log, and has a majority of the
  sites, itself included, linked to it, following it and promised to its ballot. A stall is any time
  without one.
- **Does "reach" allow relays?** No. A site reaches a majority if it has direct links to enough
  sites to make more than half, counting itself.
- **May a site that has a majority unseat a working leader?** The brief only forbids it to a site
  without one. Here nobody may, since two such sites could otherwise take turns forever.
- **Is a leader "unseated" if it steps down by itself, though it has a majority?** Not in the sense
  of rule 3. A voter counts toward a working leader as soon as their link is back, before they've
  heard each other over it. For 2 ticks, either may still give up for the earlier silence, and the
  voter's word of that can take 3 more. So a leader that needs that voter can step down up to 5
  ticks after the link is back. That can happen just after a stall ends, or to a leader that has
  long been working, with no stall before it. No timeout avoids that. To close it, "working" would
  have to mean that they've heard each other, and stalls would be reported as longer.
- **Must a winner adopt loads that a later winner has already committed?** No, since it may not have
  heard of that winner. Rule 2 covers the loads committed under its own ballot or an earlier one.
  Whatever it adds after it has been overtaken, its own ballot can't commit.
- **Do radios fail in one direction, and do sites crash?** "Fail in pairs" is read as: the link
  between a pair of sites fails, both ways. Sites never lose their memory.
- **Must long quiet spells, or large mines, be quick?** Not here. Every tick and packet is
  simulated, so a tick such as a Unix time is accepted, and takes half an hour or more to reach.
  Skipping quiet ticks would change what each seed prints. README.md gives the costs.
- **What if only sites on standby can reach a majority?** One of them is elected after its wait. It
  then carries on like any leader, even once a ready site could lead.

## Rules that must always hold
1. When the links settle and some site can reach a majority, leadership settles on such a site,
   however stale its log is.
2. A winner adopts every committed load before it adds any.
3. A site without a majority never unseats a working leader.
4. However the log travels, a committed load is never lost, changed or moved, and no two sites
   disagree about one.
5. No load is committed twice, and none is made up.
6. Once the links settle, every load whose site has some path to the leader is committed.
7. Once the links settle, any two sites with a path between them know of the same committed loads,
   even in a stall.
8. A tally never leaves out a load that was committed before it was asked, and never counts one that
   isn't committed. It counts the first so many committed loads, with none skipped.
9. A tally counts every load that was entered at its own site before it, and none entered there
   after it.
10. Once the links settle, every tally whose site has some path to the leader is answered.
11. A tally is answered once at most, and one site's tallies in the order asked.
12. Neither a tally nor the traveling log causes an election or a stall.
13. A site on standby still counts toward a majority, votes, and passes on loads and the log. Its
    own loads are committed and its tallies answered, like anyone's.
14. Neither `standby` nor `ready` ever unseats or stalls a working leader. The only exception is
    rule 3's, for a leader that needs a voter whose link has only just come back.
15. Standby delays an election only for a limited time, however links flicker. README.md gives the
    limit.
16. Once every link has worked for 40 ticks under one working leader, no cut that leaves it a
    majority causes a stall, whatever elections came before.

## Other rules
- A site counts a neighbor as gone after more than 5 ticks without a new beacon. So a leader that's
  cut off steps down a few ticks late. Delays count toward that silence, so even an outage of one
  tick can cost an election.
- A site goes by whom it has heard in that time, and the report goes by the links as they are. So
  over flickering links, a site may be elected and commit loads during a stall, even one in which
  no site can reach a majority.
- Elections prefer the ready sites, as they're listed, and then those on standby, as they're listed.
  If several ready sites gain a majority at about the same time, a later one may be heard first and
  win. So may a later site on standby, if no ready site can.
- A site on standby takes office only after a majority has gone on nominating it for 9 more ticks,
  in which it has heard of no ready site with a majority. That's long enough for one to be heard, so
  it can't win just by being quicker. The only site of a mine doesn't wait, and nor does one that
  has given way for as long as it may. That one has a ready site's place in the order, so after
  flickering links it can beat a ready site that's listed later. A tick of being ready starts its
  count over.
- That wait can use up a short spell of good links, and every one of a series, so that nothing is
  committed.
- Loads from one site are committed in the order they were entered. Two loads with the same label
  are two loads.
- A site that follows a leader gets the log from that leader. Any other gets it from its neighbors,
  when they differ from it on how much is committed. The log then comes whole, with any end that
  isn't committed yet. So a winner has often caught up before it's elected, and has nothing to
  fetch.
- Any log that reaches a winner before it leads, and improves its own, is reported as a fetch.
- A tally needs a leader and a majority after it's asked. Once it has had them, its answer can come
  from any neighbor, even in a stall.
- A tally isn't a load. It has no `#` number and no `commits` or `waiting` line, and is in no count
  of loads.
- A tick's answers come after all its `commits` lines, in the order that the sites are listed.
- A site that's left with a promise to a failed candidate gets its vote back from the working leader
  that it follows, with no stall and no new round, even if the candidate is never heard again. It
  then counts as promised to that leader's ballot.
- A run starts in a stall, since nobody has been elected yet.
- A plan's actions take effect before the rest of their tick, in the order they're written.
- A run lasts 60 ticks, plus 3 for each site, after the plan's last line, and then until the mine
  has settled. If that took more than another 9 for each site, it would be a bug, and the command
  would panic rather than print a summary.
- A site's name is one word that has no `-` or `,` and doesn't start with `#`. A comment needs a
  line of its own. A `#` or a `,` in a label is part of the label.
- Spaces and tabs in a label are collapsed to one space.
- A plan's lines end in LF or CR LF. A line with any other control character inside it, apart from a
  tab, is refused, even if it's a comment. So is one with a mark that changes the text's direction.
