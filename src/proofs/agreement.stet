// The invariant of the replicas, and why each step keeps it, whoever takes it and whenever.
//
// A position is *chosen* under a ballot once a majority has voted for it, and *choosable* while
// that could still happen. The heart of the proof is `is_safe`: a log already holds whatever is
// choosable under a lower ballot than its own.
part of cluster

spec fn is_no_better(a: Replica, b: Replica) -> Bool {
  a.log_ballot < b.log_ballot or (a.log_ballot == b.log_ballot and a.log.size <= b.log.size)
}

// The ballot's leader has at some time allowed a vote from a site with this promise.
spec fn was_allowed(past: [Replica], ballot: Ballot, promised: Ballot) -> Bool {
  ballot.round > 0 and any leader in past {
    leader.log_ballot == ballot and (promised <= ballot or promised.round <= leader.void_round)
  }
}

// A later leader may have relied on this promise, so it can never be void.
spec fn is_bound(past: [Replica], ballot: Ballot, promised: Ballot) -> Bool {
  any state in past { ballot < state.log_ballot and state.log_ballot <= promised }
}

spec fn has_position(state: Replica, site: Int, ballot: Ballot, at: Int) -> Bool {
  state.me == site and state.log_ballot == ballot and at < state.log.size
}

spec fn has_voted(past: [Replica], site: Int, ballot: Ballot, at: Int) -> Bool {
  any state in past {
    has_position(state, site, ballot, at) and was_allowed(past, ballot, state.promised)
  }
}

spec fn may_vote(sites: [Replica], past: [Replica], site: Int, ballot: Ballot, at: Int) -> Bool {
  (0 <= site < sites.size and not is_bound(past, ballot, sites[site].promised))
    or any state in past {
      has_position(state, site, ballot, at) and not is_bound(past, ballot, state.promised)
    }
}

spec fn is_chosen(site_count: Int, past: [Replica], ballot: Ballot, at: Int) -> Bool {
  opaque
  2 * range_list(0, site_count).count(site => has_voted(past, site, ballot, at)) > site_count
}

spec fn is_choosable(sites: [Replica], past: [Replica], ballot: Ballot, at: Int) -> Bool {
  opaque
  2 * range_list(0, sites.size).count(site => may_vote(sites, past, site, ballot, at)) > sites.size
}

spec fn holds(state: Replica, at: Int, entry: Entry) -> Bool {
  0 <= at < state.log.size and state.log[at] == entry
}

spec fn was_proposed(past: [Replica], ballot: Ballot, at: Int, entry: Entry) -> Bool {
  any state in past { state.log_ballot == ballot and holds(state, at, entry) }
}

spec fn was_decided(
  site_count: Int,
  past: [Replica],
  by_ballot: Ballot,
  at: Int,
  entry: Entry,
) -> Bool {
  any state in past {
    state.log_ballot <= by_ballot
      and holds(state, at, entry)
      and is_chosen(site_count, past, state.log_ballot, at)
  }
}

spec fn is_safe(sites: [Replica], past: [Replica], state: Replica) -> Bool {
  every lower: Ballot {
    every at: Size {
      if lower < state.log_ballot and is_choosable(sites, past, lower, at) {
        at < state.log.size and was_proposed(past, lower, at, state.log[at])
      }
    }
  }
}

spec fn commits_are_decided(site_count: Int, past: [Replica], state: Replica) -> Bool {
  state.committed <= state.log.size and every at in 0..state.committed {
    was_decided(site_count, past, state.log_ballot, at, state.log[at])
  }
}

// Logs from the same ballot differ only in length.
spec fn matches(a: Replica, b: Replica) -> Bool {
  if a.log_ballot == b.log_ballot {
    every at in 0..a.log.size {
      if at < b.log.size { a.log[at] == b.log[at] }
    }
  }
}

// No log is ahead of the leader that it came from.
spec fn trails_its_leader(sites: [Replica], state: Replica) -> Bool {
  (state.log_ballot.round == 0 and state.log.size == 0)
    or (state.log_ballot.site < sites.size and is_no_better(state, sites[state.log_ballot.site]))
}

// A promise that only came with the ballot's log doesn't count.
spec fn has_promised(past: [Replica], site: Int, ballot: Ballot) -> Bool {
  any state in past {
    state.me == site and state.promised == ballot and state.log_ballot != ballot
  }
}

// Nobody has a log from a ballot until a majority has promised it.
spec fn was_granted(site_count: Int, past: [Replica], ballot: Ballot) -> Bool {
  opaque
  ballot.round == 0
    or 2 * range_list(0, site_count).count(site => has_promised(past, site, ballot)) > site_count
}

// The site closed the ballot's round without having promised it.
spec fn has_closed_on(past: [Replica], site: Int, ballot: Ballot) -> Bool {
  any state in past {
    state.me == site and state.promised < ballot and ballot.round <= state.closed_round
  }
}

spec fn is_void(site_count: Int, past: [Replica], ballot: Ballot) -> Bool {
  opaque
  2 * range_list(0, site_count).count(site => has_closed_on(past, site, ballot)) > site_count
}

// A majority has closed on each ballot that the replica takes to be void.
spec fn voids_rightly(site_count: Int, past: [Replica], state: Replica) -> Bool {
  every ballot: Ballot {
    if state.log_ballot < ballot and 0 < ballot.round <= state.void_round {
      is_void(site_count, past, ballot)
    }
  }
}

// A site's promise, its closed round and its log only move forward.
spec fn precedes(earlier: Replica, later: Replica) -> Bool {
  earlier.promised <= later.promised
    and earlier.closed_round <= later.closed_round
    and is_no_better(earlier, later)
    and keeps_closed(earlier, later)
}

// In a closed round, a new promise comes only with a log.
spec fn keeps_closed(earlier: Replica, later: Replica) -> Bool {
  later.promised == earlier.promised
    or later.promised.round > earlier.closed_round
    or later.promised == later.log_ballot
}

spec fn is_history(sites: [Replica], past: [Replica]) -> Bool {
  (every site, state in sites { state.me == site and past.has(state) })
    and (every state in past { state.me < sites.size and precedes(state, sites[state.me]) })
    and every a in past {
      every b in past {
        if a.me == b.me and a.promised < b.promised { precedes(a, b) }
      }
    }
}

spec fn is_sound(sites: [Replica], past: [Replica]) -> Bool {
  is_history(sites, past)
    and (every a in past {
      every b in past { matches(a, b) }
    })
    and (every state in past { trails_its_leader(sites, state) })
    and (every state in past { was_granted(sites.size, past, state.log_ballot) })
    and (every state in past { voids_rightly(sites.size, past, state) })
    and (every state in past { is_safe(sites, past, state) })
    and every state in past { commits_are_decided(sites.size, past, state) }
}

// Nobody leads under a void ballot, since some site would have both promised and closed on it.
proof fn void_never_leads(sites: [Replica], past: [Replica], voider: Replica, later: Replica) {
  require is_sound(sites, past), past.has(voider), past.has(later)
  claim if voider.log_ballot < later.log_ballot and later.log_ballot.round > 0 {
    later.log_ballot.round > voider.void_round
  }

  spec ballot = later.log_ballot
  prove not (was_granted(sites.size, past, ballot)
      and ballot.round > 0
      and is_void(sites.size, past, ballot)) by {
    counts_overlap(
      range_list(0, sites.size),
      site => has_promised(past, site, ballot),
      site => has_closed_on(past, site, ballot),
    )
  }
}

proof fn chosen_is_choosable(sites: [Replica], past: [Replica], ballot: Ballot, at: Int) {
  require is_sound(sites, past), is_chosen(sites.size, past, ballot, at)
  claim is_choosable(sites, past, ballot, at)

  prove every voider in past {
    every later in past {
      if voider.log_ballot < later.log_ballot and later.log_ballot.round > 0 {
        later.log_ballot.round > voider.void_round
      }
    }
  } by {
    void_never_leads(sites, past, voider, later)
  }

  prove every site in 0..sites.size {
    if has_voted(past, site, ballot, at) { may_vote(sites, past, site, ballot, at) }
  }
}

// A committed entry is in every log from a later ballot.
proof fn later_log_has_it(sites: [Replica], past: [Replica], a: Replica, b: Replica, at: Size) {
  require is_sound(sites, past), past.has(a), past.has(b)
  require at < a.committed, a.log_ballot < b.log_ballot
  claim holds(b, at, a.log[at])

  prove is_safe(sites, past, b)
  prove every voter in past {
    if voter.log_ballot <= a.log_ballot
        and holds(voter, at, a.log[at])
        and is_chosen(sites.size, past, voter.log_ballot, at) {
      holds(b, at, a.log[at])
    }
  } by {
    // What was chosen is still choosable, so the later log, being safe, has it.
    chosen_is_choosable(sites, past, voter.log_ballot, at)
  }
}

// Promises only rise, so a step never makes anything newly choosable.
proof fn was_choosable(sites: [Replica], past: [Replica], next: Replica, ballot: Ballot, at: Int) {
  require next.me < sites.size, sites[next.me].promised <= next.promised
  require is_choosable(sites.with_item_at(next.me, next), past + [next], ballot, at)
  claim is_choosable(sites, past, ballot, at)

  prove every site in 0..sites.size {
    if may_vote(sites.with_item_at(next.me, next), past + [next], site, ballot, at) {
      may_vote(sites, past, site, ballot, at)
    }
  }
}

proof fn safe_stays(sites: [Replica], past: [Replica], next: Replica, state: Replica) {
  require next.me < sites.size, sites[next.me].promised <= next.promised
  require is_safe(sites, past, state)
  claim is_safe(sites.with_item_at(next.me, next), past + [next], state)

  prove every lower: Ballot {
    every at: Size {
      if is_choosable(sites.with_item_at(next.me, next), past + [next], lower, at) {
        is_choosable(sites, past, lower, at)
      }
    }
  } by {
    was_choosable(sites, past, next, lower, at)
  }
}

// Votes are never withdrawn, so what's chosen stays chosen.
proof fn decided_stays(site_count: Int, past: [Replica], next: Replica, state: Replica) {
  require commits_are_decided(site_count, past, state)
  claim commits_are_decided(site_count, past + [next], state)
}

proof fn void_stays(site_count: Int, past: [Replica], next: Replica, state: Replica) {
  require voids_rightly(site_count, past, state)
  claim voids_rightly(site_count, past + [next], state)
}

proof fn history_grows(sites: [Replica], past: [Replica], next: Replica) {
  require is_history(sites, past), next.me < sites.size, precedes(sites[next.me], next)
  claim is_history(sites.with_item_at(next.me, next), past + [next])
}

// What every kind of step has to show of the new state. The old states then look after themselves.
proof fn step_is_sound(sites: [Replica], past: [Replica], next: Replica) {
  require is_sound(sites, past), next.me < sites.size, precedes(sites[next.me], next)
  require every state in past { matches(state, next) }
  require next.log_ballot.site == next.me or trails_its_leader(sites, next)
  require was_granted(sites.size, past, next.log_ballot), voids_rightly(sites.size, past, next)
  require is_safe(sites, past, next)
    or is_safe(sites.with_item_at(next.me, next), past + [next], next)
  require commits_are_decided(sites.size, past, next)
  claim is_sound(sites.with_item_at(next.me, next), past + [next])

  spec new_sites = sites.with_item_at(next.me, next)
  spec new_past = past + [next]
  history_grows(sites, past, next)

  prove every state in new_past { voids_rightly(sites.size, new_past, state) } by {
    void_stays(sites.size, past, next, state)
  }

  prove every state in new_past { is_safe(new_sites, new_past, state) } by {
    if is_safe(sites, past, state) { safe_stays(sites, past, next, state) }
  }

  prove every state in new_past { commits_are_decided(sites.size, new_past, state) } by {
    decided_stays(sites.size, past, next, state)
  }
}

spec fn has_same_rounds(a: Replica, b: Replica) -> Bool {
  a.closed_round == b.closed_round and a.void_round == b.void_round
}

spec fn has_same_log(a: Replica, b: Replica) -> Bool {
  a.log_ballot == b.log_ballot and a.log == b.log
}

proof fn idling_is_sound(sites: [Replica], past: [Replica], next: Replica) {
  require is_sound(sites, past), next.me < sites.size, next == sites[next.me]
  claim is_sound(sites.with_item_at(next.me, next), past + [next])

  step_is_sound(sites, past, next)
}

proof fn promising_is_sound(sites: [Replica], past: [Replica], next: Replica) {
  require is_sound(sites, past), next.me < sites.size, has_same_log(sites[next.me], next)
  require has_same_rounds(sites[next.me], next), next.committed == sites[next.me].committed
  require sites[next.me].promised <= next.promised, keeps_closed(sites[next.me], next)
  claim is_sound(sites.with_item_at(next.me, next), past + [next])

  step_is_sound(sites, past, next)
}

proof fn closing_is_sound(sites: [Replica], past: [Replica], next: Replica) {
  require is_sound(sites, past), next.me < sites.size, has_same_log(sites[next.me], next)
  require next.promised == sites[next.me].promised, next.committed == sites[next.me].committed
  require sites[next.me].closed_round <= next.closed_round,
    next.void_round == sites[next.me].void_round
  claim is_sound(sites.with_item_at(next.me, next), past + [next])

  step_is_sound(sites, past, next)
}

proof fn voiding_is_sound(sites: [Replica], past: [Replica], next: Replica) {
  require is_sound(sites, past), next.me < sites.size, has_same_log(sites[next.me], next)
  require next.promised == sites[next.me].promised, next.committed == sites[next.me].committed
  require next.closed_round == sites[next.me].closed_round, voids_rightly(sites.size, past, next)
  claim is_sound(sites.with_item_at(next.me, next), past + [next])

  step_is_sound(sites, past, next)
}

proof fn appending_is_sound(sites: [Replica], past: [Replica], next: Replica) {
  require is_sound(sites, past), next.me < sites.size, next.log_ballot.site == next.me
  require next.promised == sites[next.me].promised, next.log_ballot == sites[next.me].log_ballot
  require sites[next.me].log.is_prefix_of(next.log), next.committed == sites[next.me].committed
  require has_same_rounds(sites[next.me], next)
  claim is_sound(sites.with_item_at(next.me, next), past + [next])

  step_is_sound(sites, past, next)
}

proof fn committing_is_sound(sites: [Replica], past: [Replica], next: Replica) {
  require is_sound(sites, past), next.me < sites.size
  require has_same_log(sites[next.me], next), next.promised == sites[next.me].promised
  require has_same_rounds(sites[next.me], next)
  require every at in sites[next.me].committed..next.committed {
    is_chosen(sites.size, past, next.log_ballot, at)
  }

  claim is_sound(sites.with_item_at(next.me, next), past + [next])

  step_is_sound(sites, past, next)
}

spec fn has_cleared(past: [Replica], site: Int, candidate: Replica) -> Bool {
  any state in past {
    state.me == site and state.promised == candidate.promised and is_no_better(state, candidate)
  }
}

// The majority that promised overlaps any that could choose, in a site that voted before it
// promised.
proof fn candidate_has_choosable(
  sites: [Replica],
  past: [Replica],
  next: Replica,
  lower: Ballot,
  at: Size,
) {
  require is_sound(sites, past), next.me < sites.size
  require next.promised == sites[next.me].promised, next.log_ballot == next.promised
  require 2 * range_list(0, sites.size).count(site => has_cleared(past, site, sites[next.me]))
    > sites.size
  require lower < next.promised
  require is_choosable(sites.with_item_at(next.me, next), past + [next], lower, at)

  spec candidate = sites[next.me]
  claim at < candidate.log.size and was_proposed(past, lower, at, candidate.log[at])

  counts_overlap(
    range_list(0, sites.size),
    site => has_cleared(past, site, candidate),
    site => may_vote(sites.with_item_at(next.me, next), past + [next], site, lower, at),
  )

  // The site that's in both majorities is now bound by its promise, so its vote came before that.
  prove any state in past {
    has_cleared(past, state.me, candidate)
      and has_position(state, state.me, lower, at)
      and state.promised < candidate.promised
  }

  prove lower < candidate.log_ballot or (lower == candidate.log_ballot and at < candidate.log.size)
  was_choosable(sites, past, next, lower, at)
}

proof fn leading_is_sound(sites: [Replica], past: [Replica], next: Replica) {
  require is_sound(sites, past), next.me < sites.size
  require sites[next.me].is_candidate(), next.promised == sites[next.me].promised
  require next.log_ballot == next.promised, has_same_rounds(sites[next.me], next)
  require next.log == sites[next.me].log, next.committed == sites[next.me].committed
  require 2 * range_list(0, sites.size).count(site => has_cleared(past, site, sites[next.me]))
    > sites.size
  claim is_sound(sites.with_item_at(next.me, next), past + [next])

  spec candidate = sites[next.me]
  prove past.has(candidate)
  prove every site in 0..sites.size {
    if has_cleared(past, site, candidate) { has_promised(past, site, next.promised) }
  }

  prove was_granted(sites.size, past, next.log_ballot)
  prove every lower: Ballot {
    every at: Size {
      if lower < next.log_ballot
          and is_choosable(sites.with_item_at(next.me, next), past + [next], lower, at) {
        at < next.log.size and was_proposed(past, lower, at, next.log[at])
      }
    }
  } by {
    candidate_has_choosable(sites, past, next, lower, at)
  }

  prove is_safe(sites.with_item_at(next.me, next), past + [next], next)
  step_is_sound(sites, past, next)
}

proof fn adopting_is_sound(sites: [Replica], past: [Replica], next: Replica, sender: Replica) {
  require is_sound(sites, past), past.has(sender), next.me < sites.size
  require sites[next.me].promised <= next.promised, keeps_closed(sites[next.me], next)
  require has_same_rounds(sites[next.me], next)
  require sites[next.me].log_ballot <= sender.log_ballot, next.log_ballot == sender.log_ballot
  require next.committed == max(sites[next.me].committed, sender.committed)
  require is_spliced(next, sites[next.me], sender)
  claim next.log == sites[next.me].log or next.log == sender.log
  claim is_sound(sites.with_item_at(next.me, next), past + [next])

  spec before = sites[next.me]
  if before.log_ballot < sender.log_ballot {
    prove every at in 0..before.committed { holds(sender, at, before.log[at]) } by {
      later_log_has_it(sites, past, before, sender, at)
    }

    // So the part that's kept matches, and the new log is just the sender's.
    prove has_same_log(sender, next)
  } else {
    prove matches(before, sender)
  }

  step_is_sound(sites, past, next)
}

// The receiver keeps the part of its log that's sure to match, and takes the rest from the sender.
spec fn is_spliced(next: Replica, before: Replica, sender: Replica) -> Bool {
  kept = if before.log_ballot == sender.log_ballot { before.log.size } else { before.committed }
  next.log.size == max(kept, sender.log.size) and every at, entry in next.log {
    if at < kept { holds(before, at, entry) } else { holds(sender, at, entry) }
  }
}
