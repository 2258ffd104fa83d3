// Lemmas for the claims of a Mine.
part of mine

pub proof fn agrees_with_reported(sites: Cluster, now: Replica, reported: [Entry]) {
  require sites.past.has(now)
  require reported.is_empty() or any state in sites.past { has_committed(state, reported) }
  claim every at in 0..min(now.committed, reported.size) { now.log[at] == reported[at] }

  if sites.past.first_where(state => has_committed(state, reported)) is some(state) {
    prove every at in 0..min(now.committed, reported.size) { now.log[at] == state.log[at] } by {
      cluster.committed_entries_agree(sites, now, state, at)
    }
  }
}
