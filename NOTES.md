# Notes

## Open questions
SPEC.md is a short brief. These are the readings that the program takes.

- **What is a "working leader"?** One that has fetched the best log, and has a majority of the
  sites, itself included, linked to it, following it and promised to its ballot. A stall is any time
  without one.
- **Does "reach" allow relays?** No. A site reaches a majority if it has direct links to enough
  sites to make more than half, counting itself.
- **May a site that has a majority unseat a working leader?** The brief only forbids it to a site
  without one. Here nobody may, since two such sites could otherwise take turns forever.
- **Do radios fail in one direction, and do sites crash?** "Fail in pairs" is read as: the link
  between a pair of sites fails, both ways. Sites never lose their memory.

## Rules that must always hold
1. When the links settle and some site can reach a majority, leadership settles on such a site,
   however stale its log is.
2. A winner adopts every committed load before it adds any.
3. A site without a majority never unseats a working leader.
4. A committed load is never lost, changed or moved, and no two sites disagree about one.
5. No load is committed twice, and none is made up.
6. Once the links settle, every load whose site has some path to the leader is committed.
