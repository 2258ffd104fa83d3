// Why the observer's list of committed entries agrees with every site's.
part of observer

pub proof fn agrees_with_reported(sites: Cluster, now: Replica, reported: [Entry]) {
  require sites.past.has(now), were_committed(reported, sites)
  claim every at in 0..min(now.committed, reported.size) { now.log[at] == reported[at] }

  if sites.past.first_where(state => has_committed(state, reported)) is some(state) {
    prove every at in 0..min(now.committed, reported.size) { now.log[at] == state.log[at] } by {
      cluster.committed_entries_agree(sites, now, state, at)
    }
  }
}
