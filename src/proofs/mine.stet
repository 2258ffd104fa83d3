// Lemmas for the claims of a Mine.
part of mine

proof fn agrees_with_reported(sites: Cluster, now: Replica, reported: [Entry]) {
  require sites.past.has(now)
  require reported.is_empty() or any state in sites.past { has_committed(state, reported) }
  claim every at in 0..min(now.committed, reported.size) { now.log[at] == reported[at] }

  if sites.past.first_where(state => has_committed(state, reported)) is some(state) {
    prove every at in 0..min(now.committed, reported.size) { now.log[at] == state.log[at] } by {
      cluster.committed_entries_agree(sites, now, state, at)
    }
  }
}

proof fn as_many_are_the_same(sites: Cluster) {
  claim every a in sites.sites {
    every b in sites.sites {
      if a.replica.committed == b.replica.committed {
        a.replica.committed_entries() == b.replica.committed_entries()
      }
    }
  }

  prove every a in sites.sites {
    every b in sites.sites {
      every at in 0..min(a.replica.committed, b.replica.committed) {
        a.replica.log[at] == b.replica.log[at]
      }
    }
  } by {
    cluster.committed_entries_agree(sites, a.replica, b.replica, at)
  }
}

proof fn committed_tallies_are_answered(mine: Mine) {
  claim every site in mine.sites() {
    every entry in mine.committed {
      if site.replica.committed == mine.committed.size
          and entry.origin == site.me
          and entry.tally() is some(tally) {
        site.reader.has_answered(tally)
      }
    }
  }

  prove every site in mine.sites() {
    if site.replica.committed == mine.committed.size { site.reader.seen == mine.committed }
  } by {
    agrees_with_reported(mine.cluster, site.replica, mine.committed)
  }
}
