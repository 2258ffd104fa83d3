// Works out what happens in each tick. The observer sees every site and every link, as no site can.
// It only reports, and never influences a site.
part proofs/observer

import ./cluster { Cluster }
import ./entries { Entry, Load }
import ./network { Network }
import ./quorum { SiteId, is_majority }
import ./replica { Replica, Version }
import ./site { Site }
import ./tallies { Answer }

pub type StallReason = no_majority | electing

// The counts and positions here are of loads, and leave out the log's tallies.
pub type Event =
  | elected(site: SiteId, load_count: Size)
  | fetched(site: SiteId, source: SiteId, load_count: Size)
  | leads(site: SiteId, round: Size)
  | resigned(site: SiteId)
  | committed(site: SiteId, position: Size, load: Load)
  | answered(Answer)
  | stalled(StallReason)
  | resumed(stalled_ticks: Int)

pub data Stall { since: Size, reason: StallReason }

// A site as it was when the tick began. Each of its events is a difference from this.
//
// Its role has to be read between ticks. A log from a later ballot leaves a winner and a leader
// alike with no ballot of their own, until they stand again, and only the winner has fetched.
data Snapshot {
  role: Role,
  version: Version,  // This alone moves on, with each log that the site takes.
  answer_count: Size,
}

type Role = out_of_office | catching_up | leading

fn Snapshot.of(site: Site) -> Snapshot {
  Snapshot {
    role: role_of(site),
    version: site.replica.version(),
    answer_count: site.reader.answers.size,
  }
}

fn role_of(site: Site) -> Role {
  if not site.holds_office() { return :out_of_office }
  if site.is_leading() { :leading } else { :catching_up }
}

// In each tick, call `begin_tick`, then `note_log` after each log that's delivered and `note_turn`
// after each site's own tick, and last `end_tick`.
pub type Observer {
  pub readonly committed_entries: List<Entry> = [],
  pub readonly committed_load_count: Size = 0,
  pub readonly stall: Stall? = none,
  snapshots: List<Snapshot> = [],
  events: List<Event> = [],  // What has happened so far in this tick.
}
  claim @committed_load_count == @committed_entries.count(entry => entry.is_load())

  // What's reported as committed is never taken back.
  claim every method { (old @committed_entries).is_prefix_of(@committed_entries) }

pub spec fn has_committed(state: Replica, reported: [Entry]) -> Bool {
  reported.size <= state.committed and reported.is_prefix_of(state.log)
}

// Whether some site has known all these entries to be committed, in this order.
pub spec fn were_committed(reported: [Entry], cluster: Cluster) -> Bool {
  reported.is_empty() or any state in cluster.past { has_committed(state, reported) }
}

pub fn Observer.new() -> Observer { Observer {} }

pub fn Observer.begin_tick(edit self, sites: [Site]) {
  @snapshots.clear()
  for site in sites { @snapshots.push(Snapshot.of(site)) }
}

// The site has just been sent a log by `source`, and may have taken it. No other packet changes its
// replica.
pub fn Observer.note_log(edit self, site: Site, source: SiteId) {
  edit before = @snapshots[site.me]
  version = site.replica.version()
  if before.role == :catching_up and version != before.version {
    @events.push(:fetched(site.me, source, entries.count_loads(site.replica.log)))
  }

  before.version = version
}

// The site has just ticked.
pub fn Observer.note_turn(edit self, site: Site) {
  before = @snapshots[site.me]
  was_in_office = before.role != :out_of_office
  if was_in_office and not site.holds_office() { @events.push(:resigned(site.me)) }
  if site.holds_office() and not was_in_office {
    @events.push(:elected(site.me, entries.count_loads(site.replica.log[..before.version.size])))
  }

  // A tick changes the ballot of a site's log only when that site starts to lead.
  ballot = site.replica.log_ballot
  if ballot != before.version.ballot { @events.push(:leads(site.me, ballot.round)) }
}

// Returns all that happened in the tick.
pub fn Observer.end_tick(edit self, now: Size, cluster: Cluster, network: Network) -> List<Event> {
  proved require network.site_count == cluster.sites.size,
    were_committed(@committed_entries, cluster)
  claim were_committed(@committed_entries, cluster)
  claim every site in cluster.sites {
    site.replica.committed_entries().is_prefix_of(@committed_entries)
  }

  @note_stall(now, cluster, network)
  @note_commits(cluster)
  @note_answers(cluster.sites)
  replace(edit @events, [])
}

// The site that could commit an entry now. A site that merely believes that it leads doesn't count.
pub fn working_leader(cluster: Cluster, network: Network) -> SiteId? {
  proved require network.site_count == cluster.sites.size

  // The report never names a leader that's out of office, or cut off from a majority.
  claim if result is some(leader) {
    leader < cluster.sites.size
      and cluster.sites[leader].is_leading()
      and network.has_majority(leader)
  }

  cluster.sites.find_where(leader => {
    leader.is_leading()
      and is_majority(count_supporters(leader, cluster, network), cluster.sites.size)
  })
}

fn count_supporters(leader: Site, cluster: Cluster, network: Network) -> Int {
  claim result <= range_list(0, cluster.sites.size).count(to => network.is_linked(leader.me, to))

  var supporters = 0
  for voter in cluster.sites {
    if supports(voter, leader, network) { supporters += 1 }
  }

  supporters
}

fn supports(voter: Site, leader: Site, network: Network) -> Bool {
  network.reaches(voter.me, leader.me)
    and voter.advert.follows(leader.me)
    and voter.replica.promised >= leader.replica.promised
    and leader.replica.allows_vote(voter.replica.promised)
}

fn Observer.note_stall(edit self, now: Size, cluster: Cluster, network: Network) {
  proved require network.site_count == cluster.sites.size

  if working_leader(cluster, network) is not none {
    if @stall.take() is some(ended) { @events.push(:resumed(now - ended.since)) }
    return
  }

  can_elect = cluster.sites.any(site => network.reaches_majority(site.me))
  reason = if can_elect { StallReason.electing } else { :no_majority }
  if @stall?.reason != reason {
    @stall = Stall { since: @stall?.since else now, reason }
    @events.push(:stalled(reason))
  }
}

fn Observer.note_commits(edit self, cluster: Cluster) {
  proved require were_committed(@committed_entries, cluster)
  claim were_committed(@committed_entries, cluster)
  claim every site in cluster.sites {
    site.replica.committed_entries().is_prefix_of(@committed_entries)
  }

  for site in cluster.sites {
    proof agrees_with_reported(cluster, site.replica, @committed_entries)
    for position in @committed_entries.size..site.replica.committed {
      entry = site.replica.log[position]
      @committed_entries.push(entry)
      if entry.load() is some(load) {
        @events.push(:committed(site.me, @committed_load_count, load))
        @committed_load_count += 1
      }
    }
  }
}

fn Observer.note_answers(edit self, sites: [Site]) {
  for site in sites {
    answered = @snapshots[site.me].answer_count
    for answer in site.reader.answers[answered..] { @events.push(:answered(answer)) }
  }
}
