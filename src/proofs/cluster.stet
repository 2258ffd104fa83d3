// Why all that a Site does is one of the steps in proofs/agreement, on reports that are genuine.
part of cluster

spec fn replicas_of(sites: [Site]) -> [Replica] { sites.map(site => site.replica) }

spec fn was_status(past: [Replica], site: Int, status: Status) -> Bool {
  any state in past { state.me == site and state.status() == status }
}

spec fn is_genuine(packet: Packet, past: [Replica]) -> Bool {
  match packet.message {
    :beacon(beacon) => was_status(past, packet.from, beacon.status)
    :log(piece) => any sender in past { piece.is_cut_from(sender) }
    :fetch(_) | :entries(_) => true
  }
}

spec fn has_heard_truth(site: Site, past: [Replica]) -> Bool {
  every peer in 0..site.site_count() {
    if site.last_beacon(peer) is some(beacon) { was_status(past, peer, beacon.status) }
  }
}

proof fn piece_is_sound(sites: [Replica], past: [Replica], next: Replica, piece: Piece) {
  require is_sound(sites, past), next.me < sites.size
  require any sender in past { piece.is_cut_from(sender) }
  require next == sites[next.me] or replica.is_adoption(sites[next.me], next, piece)
  claim next == sites[next.me] or is_sound(sites.with_item_at(next.me, next), past + [next])
  claim any state in past { state.log == next.log }

  if next != sites[next.me]
      and past.first_where(sender => piece.is_cut_from(sender)) is some(sender) {
    adopting_is_sound(sites, past, next, sender)
  }
}

// Every replica as it is at some point in a tick, and all that came before.
spec data World { sites: List<Replica>, past: List<Replica> }

spec fn World.after(self, next: Replica) -> World {
  World { sites: @sites.with_item_at(next.me, next), past: @past + [next] }
}

// A tick is six steps in a row, any of which may do nothing.
proof fn turn_is_sound(sites: [Replica], past: [Replica], site: Site) {
  require is_sound(sites, past), site.site_count() == sites.size, has_heard_truth(site, past)
  require site.is_fair_turn(sites[site.me])

  spec stages = replica.stages_of(sites[site.me], site.replica)
  claim is_sound(sites.with_item_at(site.me, site.replica), past + stages.in_order())

  promising_is_sound(sites, past, stages.promised)

  spec promised = World { sites, past }.after(stages.promised)
  closing_is_sound(promised.sites, promised.past, stages.closed)

  spec closed = promised.after(stages.closed)
  if stages.led.log_ballot == stages.closed.log_ballot {
    idling_is_sound(closed.sites, closed.past, stages.led)
  } else {
    reports_clear(closed.past, site, stages.closed)
    leading_is_sound(closed.sites, closed.past, stages.led)
  }

  spec led = closed.after(stages.led)
  if stages.voided.void_round != stages.led.void_round {
    reports_void(led.past, site, stages.led, stages.voided)
  }

  voiding_is_sound(led.sites, led.past, stages.voided)

  spec voided = led.after(stages.voided)
  if stages.appended.log == stages.voided.log {
    idling_is_sound(voided.sites, voided.past, stages.appended)
  } else {
    appending_is_sound(voided.sites, voided.past, stages.appended)
  }

  spec appended = voided.after(stages.appended)
  commits_are_chosen(appended.past, site, stages.appended)
  committing_is_sound(appended.sites, appended.past, stages.committed)

  spec committed = appended.after(stages.committed)
  prove committed.sites == sites.with_item_at(site.me, site.replica)
  prove committed.past == past + stages.in_order()
}

proof fn reports_void(past: [Replica], site: Site, leader: Replica, next: Replica) {
  require has_heard_truth(site, past), past.has(leader), leader.me == site.me
  require leader.is_leading(), voids_rightly(site.site_count(), past, leader)
  require next.log_ballot == leader.log_ballot, next.void_round == leader.closed_round
  require site.has_majority_report(
    report => replica.clears_to_void(report, leader, leader.void_round)
  )
  claim voids_rightly(site.site_count(), past, next)
}

proof fn reports_clear(past: [Replica], site: Site, candidate: Replica) {
  require has_heard_truth(site, past), past.has(candidate), candidate.me == site.me
  require site.has_majority_report(
    report => replica.clears_to_lead(report, candidate.promised, candidate.version())
  )
  claim 2 * range_list(0, site.site_count()).count(peer => has_cleared(past, peer, candidate))
    > site.site_count()
}

// `counter` is the site's replica just before it counted its votes.
proof fn commits_are_chosen(past: [Replica], site: Site, counter: Replica) {
  require has_heard_truth(site, past), past.has(counter), counter.me == site.me
  require has_same_log(counter, site.replica), has_same_rounds(counter, site.replica)
  require counter.promised == site.replica.promised
  require counter.is_leading() or counter.committed == site.replica.committed
  require every at in counter.committed..site.replica.committed {
    site.has_majority_report(report => site.replica.is_vote(report, at))
  }

  claim every at in counter.committed..site.replica.committed {
    is_chosen(site.site_count(), past, counter.log_ballot, at)
  } by {
    reports_choose(past, site, counter, at)
  }
}

proof fn reports_choose(past: [Replica], site: Site, leader: Replica, at: Size) {
  require has_heard_truth(site, past), past.has(leader), leader.me == site.me
  require leader.is_leading(), at < leader.log.size
  require site.has_majority_report(report => leader.is_vote(report, at))
  claim is_chosen(site.site_count(), past, leader.log_ballot, at)
}
