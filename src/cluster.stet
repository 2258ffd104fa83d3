// All the sites together, with no network. The mine keeps its sites here, so what's proved of a
// Cluster is true of the code that the command runs.
//
// Any site may tick at any time, and may be handed any packet that was ever sent. That covers every
// way in which packets can be lost, repeated, delayed or reordered.
part proofs/agreement, proofs/cluster, proofs/team

import ./entries { Content, Entry }
import ./quorum { SiteId }
import ./replica { Ballot, Piece, Replica, Status }
import ./site { Packet, Site }
import ./tallies { Answer }

pub type Cluster {
  pub readonly sites: List<Site>,
  pub readonly entered: List<Entry> = [],       // The sites can't see this.
  pub readonly past: ProofOnly<List<Replica>>,  // Every state that any replica has been in.
  pub readonly sent: ProofOnly<List<Packet>> = proof_only([]),
}
  claim every me, site in @sites { site.me == me and site.site_count() == @sites.size }
  claim is_sound(replicas_of(@sites), @past)
  claim every packet in @sent { is_genuine(packet, @past) }
  claim every site in @sites { has_heard_truth(site, @past) }

  // A site numbers the entries that are entered there, and keeps them. There are no others.
  claim entries.is_in_order(@entered)
  claim every entry in @entered {
    entry.origin < @sites.size and @sites[entry.origin].inbox.has(entry)
  }
  claim every site in @sites {
    site.inbox.count(site.me) == entries.count_from(site.me, @entered)
  }
  claim every site in @sites {
    every entry: Entry {
      if site.inbox.has(entry) { @entered.has(entry) }
    }
  }
  claim every packet in @sent {
    if packet.message is :entries(offered) { entries.are_among(offered, @entered) }
  }

  // Rule 5. Every log has only entries that were entered, each once, and each site's in order.
  claim every state in @past {
    entries.are_among(state.log, @entered) and entries.is_in_order(state.log)
  }

  // The past has each replica as it is now, and forgets nothing.
  claim every site in @sites { @past.has(site.replica) }
  claim every method { (old @past).is_prefix_of(@past) }

  // Only `set_standby` changes who is on standby.
  claim every method except [set_standby] {
    every me, site in old @sites { @sites[me].advert.is_on_standby == site.advert.is_on_standby }
  }

  // Rule 3. No packet breaks up a working team, whoever sent it, and no change of standby. Nor does
  // any site's tick, unless that site is in the team and has lost touch with it (see `tick`).
  claim every method except [tick] {
    every team: Team {
      if (old self).is_working(team) { @is_working(team) }
    }
  }

// A leader, its ballot, and some of the sites that vote for it, which include itself.
pub spec data Team { leader: SiteId, ballot: Ballot, members: List<SiteId> }

// The leader leads under the ballot. The members are a majority, and all follow it and have
// promised that ballot or a void one. The leader has heard that each follows it, and each that it
// holds office.
pub spec fn Cluster.is_working(self, team: Team) -> Bool {
  opaque
  team.members.has(team.leader)
    and team.leader < @sites.size
    and @sites[team.leader].replica.promised == team.ballot
    and 2 * range_list(0, @sites.size).count(site => is_member(team, site)) > @sites.size
    and (every member in team.members {
      member < @sites.size
        and @sites[member].advert.follows(team.leader)
        and @sites[member].replica.promised >= team.ballot
        and @sites[team.leader].replica.allows_vote(@sites[member].replica.promised)
    })
    and @sites[team.leader].replica.is_leading()
    and every member in team.members {
      member == team.leader
        or (has_told(member, @sites[team.leader], team.leader, @sent)
          and has_told(team.leader, @sites[member], team.leader, @sent))
    }
}

spec fn is_member(team: Team, site: Int) -> Bool {
  any member in team.members { member == site }
}

// The listener's latest beacon from the speaker says that it follows the leader, as does any newer
// one that's on its way.
spec fn has_told(speaker: SiteId, listener: Site, leader: SiteId, sent: [Packet]) -> Bool {
  listener.last_beacon(speaker) is some(last)
    and last.advert.follows(leader)
    and every packet in sent {
      if packet.from == speaker and packet.to == listener.me and packet.message is :beacon(beacon) {
        beacon.beat <= last.beat or beacon.advert.follows(leader)
      }
    }
}

// Whether a member's leader, or any of a leader's members, is about to count as silent.
pub spec fn has_lost_touch(site: Site, team: Team) -> Bool {
  team.members.has(site.me) and any peer in team.members {
    peer != site.me
      and (site.me == team.leader or peer == team.leader)
      and site.recent_beacon(peer) is none
  }
}

// Rule 4. No two sites ever hold different committed entries at the same position, even at
// different times.
pub proof fn committed_entries_agree(cluster: Cluster, a: Replica, b: Replica, at: Size) {
  require cluster.past.has(a), cluster.past.has(b), at < a.committed, at < b.committed
  claim a.log[at] == b.log[at]

  spec replicas = replicas_of(cluster.sites)
  if a.log_ballot < b.log_ballot { later_log_has_it(replicas, cluster.past, a, b, at) }
  if b.log_ballot < a.log_ballot { later_log_has_it(replicas, cluster.past, b, a, at) }
}

// Rule 2. A leader, which is the only kind of site that can add an entry, holds every entry that
// was committed under its ballot or an earlier one, each in its place.
pub proof fn leader_has_committed_entries(
  cluster: Cluster,
  site: SiteId,
  other: Replica,
  at: Size,
) {
  require site < cluster.sites.size, cluster.sites[site].replica.is_leading()
  require cluster.past.has(other), other.log_ballot <= cluster.sites[site].replica.log_ballot
  require at < other.committed

  spec leader = cluster.sites[site].replica
  claim at < leader.log.size and leader.log[at] == other.log[at]

  if other.log_ballot < leader.log_ballot {
    later_log_has_it(replicas_of(cluster.sites), cluster.past, other, leader, at)
  }
}

// Rule 5, spelled out. No log has an entry twice, or has two from one site the wrong way round.
pub proof fn entries_are_logged_once_and_in_order(
  cluster: Cluster,
  state: Replica,
  first: Size,
  second: Size,
) {
  require cluster.past.has(state), first < second < state.log.size
  claim state.log[first] != state.log[second]
  claim every i, a in cluster.entered {
    every j, b in cluster.entered {
      if a == state.log[first] and b == state.log[second] and a.origin == b.origin { i < j }
    }
  }

  entries.numbers_rise(state.log)
  entries.numbers_rise(cluster.entered)
}

// Rule 9. An answer is to a tally that was asked at its site. Of that site's entries, it counts
// just those that were entered before the tally.
pub proof fn answer_counts_earlier_loads(cluster: Cluster, site: Site, answer: Answer) {
  require cluster.sites.has(site), site.reader.answers.has(answer)
  claim any asking in cluster.entered {
    asking.origin == site.me and asking.tally() == answer.tally
  }

  spec counted = site.replica.log[..answer.position]
  claim every asked, asking in cluster.entered {
    every at, entry in cluster.entered {
      if asking.tally() == answer.tally and entry.origin == site.me {
        counted.has(entry) == (at < asked)
      }
    }
  }

  entries.numbers_rise(cluster.entered)
  entries.start_is_in_order(counted, site.replica.log)
  entries.number_is_count(site.replica.log, answer.position)
  prove every entry in cluster.entered {
    if entry.origin == site.me { counted.has(entry) == (entry.number < answer.tally.number) }
  } by {
    entries.count_says_which(counted, cluster.entered, entry)
  }
}

// Rule 10. A site answers no tally twice, and none before one that it asked earlier.
pub proof fn answers_are_in_order(cluster: Cluster, me: SiteId) {
  require me < cluster.sites.size
  claim cluster.sites[me].reader.has_answered_in_order()

  entries.numbers_rise(cluster.sites[me].replica.log)
}

pub fn Cluster.new(site_count: Size) -> Cluster {
  claim result.sites.size == site_count, result.entered.is_empty()

  sites = List.filled_by(site_count, me => Site(me, site_count))
  Cluster { sites, past: proof_only(replicas_of(sites)) }
}

pub fn Cluster.enter(edit self, me: SiteId, content: Content) {
  claim @sent == old @sent, @sites.size == old @sites.size
  claim @entered.size == old @entered.size + 1, (old @entered).is_prefix_of(@entered)
  claim @entered.last() is some(entry) and entry.origin == me and entry.content == content

  entry = @sites[me].enter(content)
  @entered.push(entry)
}

pub fn Cluster.set_standby(edit self, me: SiteId, is_on_standby: Bool) {
  claim @sites.size == old @sites.size, @sites[me].advert.is_on_standby == is_on_standby
  claim every other, site in @sites { other == me or site == (old @sites)[other] }

  @sites[me].set_standby(is_on_standby)
}

pub fn Cluster.tick(edit self, me: SiteId) -> List<Packet> {
  require me < @sites.size
  claim @sent == old @sent + result, @sites.size == old @sites.size, @entered == old @entered
  claim every team: Team {
    if (old self).is_working(team) and not has_lost_touch((old @sites)[me], team) {
      @is_working(team)
    }
  }

  spec before = @sites[me].replica
  packets = @sites[me].tick()

  // The tick has only moved the replica forward, as `stages_of` and `team_goes_on` need.
  spec after = @sites[me].replica
  prove before.promised <= after.promised
    and before.closed_round <= after.closed_round
    and before.void_round <= after.void_round
    and before.log.size <= after.log.size

  proof turn_is_sound(replicas_of(old @sites), @past, @sites[me])
  prove replicas_of(@sites) == replicas_of(old @sites).with_item_at(me, after)
  @past = proof_only(@past + replica.stages_of(before, after).in_order())
  @sent = proof_only(@sent + packets)
  prove every team: Team {
    if (old self).is_working(team) and not has_lost_touch((old @sites)[me], team) {
      @is_working(team)
    }
  } by {
    if me == team.leader { leader_hears_support(old self, team) }
    if me != team.leader and team.members.has(me) { leader_promised_no_more(old self, team, me) }
    prove if team.members.has(me) {
      @sites[me].advert.follows(team.leader) and @sites[me].replica.promised == before.promised
    }

    prove @sites[team.leader].replica.is_leading()
    team_goes_on(old self, self, team, me, packets)
  }

  packets
}

// Hands the packet to its receiver, and returns any reply.
pub fn Cluster.deliver(edit self, take packet: Packet) -> Packet? {
  require packet.to < @sites.size
  proved require @sent.has(packet)
  claim @sent == if result is some(reply) { old @sent + [reply] } else { old @sent }
  claim @sites.size == old @sites.size, @entered == old @entered

  me = packet.to
  spec message = packet.message
  proof entries.numbers_rise(@entered)
  reply = @sites[me].receive(packet)
  spec next = @sites[me].replica
  proof if message is :log(piece) { piece_is_sound(replicas_of(old @sites), @past, next, piece) }
  prove replicas_of(@sites) == replicas_of(old @sites).with_item_at(me, next)
  @past = proof_only(if next == (old @sites)[me].replica { @past } else { @past + [next] })
  @sent = proof_only(if reply is some(answer) { @sent + [answer] } else { @sent })
  prove every team: Team {
    if (old self).is_working(team) { @is_working(team) }
  } by {
    if message is :log(piece) { no_later_log(old self, team, piece) }
  }

  reply
}
