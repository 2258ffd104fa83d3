# Notes

## Open questions
SPEC.md is a short brief. These are the readings that the program takes.

- **What is a "working leader"?** One that has fetched the best log, and has a majority of the
  sites, itself included, linked to it, following it and promised to its ballot. A stall is any time
  without one.
- **Does "reach" allow relays?** No. A site reaches a majority if it has direct links to enough
  sites to make more than half, counting itself.
- **May a site that has a majority unseat a working leader?** The brief only forbids it to a site
  without one. Here nobody may, since two such sites could otherwise take turns forever.
- **Is a leader "unseated" if it steps down by itself, just after a stall ends?** Not in the sense
  of rule 3. A leader counts as working before it has heard from its voters, or they from it over a
  link that has just come back. In those first 2 ticks, either may still give up for the earlier
  silence. No timeout avoids that. To close it, "working" would have to mean that they've heard each
  other, and stalls would be reported as longer.
- **Do radios fail in one direction, and do sites crash?** "Fail in pairs" is read as: the link
  between a pair of sites fails, both ways. Sites never lose their memory.

## Rules that must always hold
1. When the links settle and some site can reach a majority, leadership settles on such a site,
   however stale its log is.
2. A winner adopts every committed load before it adds any.
3. A site without a majority never unseats a working leader.
4. A committed load is never lost, changed or moved, and no two sites disagree about one.
5. No load is committed twice, and none is made up.
6. Once the links settle, every load whose site has some path to the leader is committed.

## Other rules
- A site counts a neighbor as gone after more than 5 ticks without a new beacon. So a short outage
  is a stall but needs no election, and a leader that's cut off steps down a few ticks late.
- Loads from one site are committed in the order they were entered. Two loads with the same label
  are two loads.
- The leader sends its log only over direct links. A site that's further away gets its loads
  committed, but its own log stays stale until it has a link to a leader, or is elected.
- A site that's left with a promise to a failed candidate gets the log, but can't vote. If the
  leader comes to need that vote, it stays in office and leads again in a new round, after a short
  stall.
- A run starts in a stall, since nobody has been elected yet.
- A plan's actions take effect before the rest of their tick, in the order they're written.
- A run ends 60 ticks, plus 3 for each site, after the plan's last line. If the mine hadn't settled
  by then, that would be a bug, and the command would panic rather than print a summary.
- A site's name is one word that has no `-` and doesn't start with `#`. A comment needs a line of
  its own, and a `#` in a label is part of the label.
- Spaces and tabs in a label are collapsed to one space.
- A plan's lines end in LF or CR LF. A line with any other control character inside it, apart from
  a tab, is refused, even if it's a comment. So is one with a mark that changes the text's direction.
