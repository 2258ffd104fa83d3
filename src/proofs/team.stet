// Why no rival can break up a working team.
part of cluster

// The team is a majority, and its later promises are void, so no later ballot can have been
// granted.
proof fn no_later_log(cluster: Cluster, team: Team, piece: Piece) {
  require cluster.is_working(team), any sender in cluster.past { piece.is_cut_from(sender) }
  claim piece.ballot <= team.ballot

  spec replicas = replicas_of(cluster.sites)
  counts_overlap(
    range_list(0, replicas.size),
    site => is_member(team, site),
    site => has_promised(cluster.past, site, piece.ballot),
  )
  if cluster.past.first_where(sender => piece.is_cut_from(sender)) is some(sender) {
    void_never_leads(replicas, cluster.past, cluster.sites[team.leader].replica, sender)
  }
}

// Promises only rise, so none that was heard is above the one that its site holds now.
proof fn heard_no_more(cluster: Cluster, listener: SiteId, speaker: SiteId) {
  require listener < cluster.sites.size, speaker < cluster.sites.size
  claim if cluster.sites[listener].last_beacon(speaker) is some(beacon) {
    beacon.status.promised <= cluster.sites[speaker].replica.promised
  }
}

proof fn leader_promised_no_more(cluster: Cluster, team: Team, member: SiteId) {
  require cluster.is_working(team), team.members.has(member)
  claim if cluster.sites[member].last_beacon(team.leader) is some(beacon) {
    beacon.status.promised <= team.ballot
  }

  heard_no_more(cluster, member, team.leader)
}

proof fn leader_hears_support(cluster: Cluster, team: Team) {
  require cluster.is_working(team), not has_lost_touch(cluster.sites[team.leader], team)
  claim 2 * range_list(0, cluster.sites.size)
      .count(peer => cluster.sites[team.leader].hears_support(peer))
    > cluster.sites.size

  prove every member in team.members { cluster.sites[team.leader].hears_support(member) } by {
    heard_no_more(cluster, team.leader, member)
  }
}

// A member that still votes for the leader after its tick has sent beacons that say so.
proof fn team_goes_on(before: Cluster, after: Cluster, team: Team, me: SiteId, packets: [Packet]) {
  require before.is_working(team), me < before.sites.size, after.sites.size == before.sites.size
  require every at, site in after.sites { at == me or site == before.sites[at] }
  require every peer: Int {
    after.sites[me].last_beacon(peer) == before.sites[me].last_beacon(peer)
  }

  require after.sent == before.sent + packets,
    every packet in packets { after.sites[me].may_send(packet) }
  require if team.members.has(me) {
    after.sites[me].advert.follows(team.leader)
      and after.sites[me].replica.promised == before.sites[me].replica.promised
  }

  require after.sites[team.leader].replica.is_leading()
  require before.sites[me].replica.void_round <= after.sites[me].replica.void_round
  claim after.is_working(team)
}
