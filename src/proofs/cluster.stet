// Why all that a Site does is one of the steps in proofs/agreement, on reports that are genuine.
part of cluster

spec fn replicas_of(sites: [Site]) -> [Replica] { sites.map(site => site.replica) }

spec fn was_status(past: [Replica], site: Int, status: Status) -> Bool {
  any state in past { state.me == site and state.status() == status }
}

spec fn is_genuine(packet: Packet, past: [Replica]) -> Bool {
  match packet.message {
    :beacon(beacon) => was_status(past, packet.from, beacon.status)
    :log(piece) => any sender in past { piece.is_cut_from(sender) }
    :fetch(_) | :entries(_) => true
  }
}

spec fn has_heard_truth(site: Site, past: [Replica]) -> Bool {
  every peer in 0..site.site_count() {
    if site.last_beacon(peer) is some(beacon) { was_status(past, peer, beacon.status) }
  }
}

proof fn piece_is_sound(sites: [Replica], past: [Replica], next: Replica, piece: Piece) {
  require is_sound(sites, past), next.me < sites.size
  require any sender in past { piece.is_cut_from(sender) }
  require next == sites[next.me] or replica.is_adoption(sites[next.me], next, piece)
  claim next == sites[next.me] or is_sound(sites.with_item_at(next.me, next), past + [next])
  claim any state in past { state.log == next.log }

  if next != sites[next.me]
      and past.first_where(sender => piece.is_cut_from(sender)) is some(sender) {
    adopting_is_sound(sites, past, next, sender)
  }
}

// A tick is five steps in a row, any of which may do nothing.
proof fn turn_is_sound(sites: [Replica], past: [Replica], site: Site) {
  require is_sound(sites, past), site.site_count() == sites.size, has_heard_truth(site, past)
  require site.is_fair_turn(sites[site.me])
  claim is_sound(
    sites.with_item_at(site.me, site.replica),
    past + replica.stages(sites[site.me], site.replica),
  )

  spec me = site.me
  spec stages = replica.stages(sites[me], site.replica)
  spec promised = stages[0]
  spec led = stages[1]
  spec voided = stages[2]
  spec appended = stages[3]
  promising_is_sound(sites, past, promised)

  spec sites1 = sites.with_item_at(me, promised)
  spec past1 = past + [promised]
  if led.log_ballot == promised.log_ballot {
    promising_is_sound(sites1, past1, led)
  } else {
    reports_clear(past1, site, promised)
    leading_is_sound(sites1, past1, led)
  }

  spec sites2 = sites1.with_item_at(me, led)
  spec past2 = past1 + [led]
  if voided.void_round != led.void_round { reports_void(past2, site, led, voided) }
  promising_is_sound(sites2, past2, voided)

  spec sites3 = sites2.with_item_at(me, voided)
  spec past3 = past2 + [voided]
  if appended.log == voided.log {
    promising_is_sound(sites3, past3, appended)
  } else {
    appending_is_sound(sites3, past3, appended)
  }

  spec sites4 = sites3.with_item_at(me, appended)
  spec past4 = past3 + [appended]
  prove every at in appended.committed..site.replica.committed {
    is_chosen(sites.size, past4, appended.log_ballot, at)
  } by {
    reports_choose(past4, site, appended, at)
  }

  committing_is_sound(sites4, past4, site.replica)
  prove sites4.with_item_at(me, site.replica) == sites.with_item_at(me, site.replica)
  prove past4 + [site.replica] == past + stages
}

proof fn reports_void(past: [Replica], site: Site, leader: Replica, next: Replica) {
  require has_heard_truth(site, past), past.has(leader), leader.me == site.me
  require leader.is_leading(), voids_rightly(site.site_count(), past, leader)
  require next.log_ballot == leader.log_ballot, next.void_round == leader.closed_round
  require site.has_majority_report(
    report => replica.clears_to_void(report, leader, leader.void_round)
  )
  claim voids_rightly(site.site_count(), past, next)
}

proof fn reports_clear(past: [Replica], site: Site, candidate: Replica) {
  require has_heard_truth(site, past), past.has(candidate), candidate.me == site.me
  require site.has_majority_report(
    report => replica.clears_to_lead(report, candidate.promised, candidate.version())
  )
  claim 2 * range_list(0, site.site_count()).count(peer => has_cleared(past, peer, candidate))
    > site.site_count()
}

proof fn reports_choose(past: [Replica], site: Site, leader: Replica, at: Size) {
  require has_heard_truth(site, past), past.has(leader), leader.me == site.me
  require leader.is_leading(), at < leader.log.size
  require site.has_majority_report(report => leader.is_vote(report, at))
  claim is_chosen(site.site_count(), past, leader.log_ballot, at)
}
