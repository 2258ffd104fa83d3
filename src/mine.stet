// The whole mine: every site on one network, and an observer that sees what no single site can.
// The observer only reports, and never influences a site.
part proofs/mine

import ./cluster { Cluster }
import ./entries { Entry, Load, Tally }
import ./network { LinkChange, Network }
import ./quorum { SiteId, is_majority }
import ./replica { Replica }
import ./site { Packet, Site }
import ./tallies { Answer }

pub type StallReason = no_majority | electing

// The counts and positions here are of loads, and leave out the log's tallies.
pub type Event =
  | elected(site: SiteId, load_count: Size)
  | fetched(site: SiteId, source: SiteId, load_count: Size)
  | leads(site: SiteId, round: Size)
  | resigned(site: SiteId)
  | committed(site: SiteId, position: Size, load: Load)
  | answered(Answer)
  | stalled(StallReason)
  | resumed(stalled_ticks: Int)

pub data Stall { since: Size, reason: StallReason }

pub type Mine {
  pub readonly cluster: Cluster,
  pub readonly now: Size = 0,
  pub readonly committed: List<Entry> = [],
  pub readonly committed_load_count: Size = 0,
  pub readonly stall: Stall? = none,
  pub readonly network: Network,
}
  claim @network.site_count == @cluster.sites.size

  // The network holds only packets that a site has sent.
  claim every packet: Packet {
    if @network.carries(packet) { @cluster.sent.has(packet) }
  }

  // What's reported as committed was committed at some site, and is never taken back.
  claim @committed.is_empty() or any state in @cluster.past { has_committed(state, @committed) }
  claim @committed_load_count == @committed.count(entry => entry.is_load())
  claim every method { (old @committed).is_prefix_of(@committed) }
  claim every method except [enter_load, ask_tally] { @cluster.entered == old @cluster.entered }

spec fn has_committed(state: Replica, reported: [Entry]) -> Bool {
  reported.size <= state.committed and reported.is_prefix_of(state.log)
}

pub fn Mine.new(site_count: Size, seed: Int) -> Mine {
  Mine { cluster: Cluster(site_count), network: Network(site_count, seed) }
}

pub fn Mine.sites(self) -> [Site] { @cluster.sites }

pub fn Mine.change_links(edit self, change: LinkChange) { @network.change(change) }

pub fn Mine.enter_load(edit self, site: SiteId, label: Str) {
  spec entered = old @cluster.entered
  claim @cluster.entered.size == entered.size + 1, entered.is_prefix_of(@cluster.entered)
  claim @cluster.entered.last() is some(entry)
    and entry.origin == site
    and entry.load()?.label == label

  @cluster.enter(site, :load(label))
}

pub fn Mine.ask_tally(edit self, site: SiteId) {
  spec entered = old @cluster.entered
  claim @cluster.entered.size == entered.size + 1, entered.is_prefix_of(@cluster.entered)
  claim @cluster.entered.last() is some(entry)
    and entry.origin == site
    and entry.content == :tally(@now)
    and not entered.has(entry)

  @cluster.enter(site, :tally(@now))
}

pub fn Mine.set_standby(edit self, site: SiteId, is_on_standby: Bool) {
  @cluster.set_standby(site, is_on_standby)
}

// Runs one tick, and returns what happened in it.
pub fn Mine.step(edit self) -> List<Event> {
  // Each entry that any site knows to be committed has been reported, in the same place.
  claim every site in @sites() { site.replica.committed_entries().is_prefix_of(@committed) }

  answered: List<Size> = @sites().map(site => site.reader.answers.size)
  catching_up = @catching_up()
  var events = List<Event>()
  for packet in take @network.advance() { @deliver(packet, catching_up, edit events) }
  for me in 0..@sites().size { @tick_site(me, edit events) }
  @note_stall(edit events)
  @note_commits(edit events)
  @note_answers(answered, edit events)
  @now += 1
  events
}

// The loads that have been entered but not committed.
pub fn Mine.waiting(self) -> List<Load> {
  claim result
    == @cluster.entered.filter(entry => not @committed.has(entry)).filter_map(entry => entry.load())

  entries.loads_in(entries.missing_from(@committed, @cluster.entered, @sites().size))
}

// Every tally, in the order asked.
pub fn Mine.tallies(self) -> List<Tally> { @cluster.entered.filter_map(entry => entry.tally()) }

pub fn Mine.answer_to(self, tally: Tally) -> read Answer? {
  require tally.origin < @sites().size
  spec reader = @sites()[tally.origin].reader
  claim (result is not none) == reader.has_answered(tally)
  claim if result is some(answer) { answer.tally == tally and reader.answers.has(answer) }

  proof cluster.answers_are_in_order(@cluster, tally.origin)
  @sites()[tally.origin].reader.answer_to(tally)
}

// Rule 8. `before` is the mine at any time before the tally was asked, and `site` is the one that
// asked, at any time since. The answer counts the loads in a start of that site's committed log,
// and that start has all that was reported before.
pub proof fn answer_is_fresh_and_committed(before: Mine, after: Mine, site: Site, answer: Answer) {
  require before.committed.is_prefix_of(after.committed)
  require every entry in before.cluster.entered { entry.tally() != answer.tally }
  require after.sites().has(site), site.reader.answers.has(answer)
  claim answer.position < site.replica.committed

  spec counted = site.replica.log[..answer.position]
  claim answer.loads_from.size == after.sites().size
  claim tallies.are_load_counts_of(answer.loads_from, counted)
  claim before.committed.is_prefix_of(counted)

  committed_is_in_order(before)
  agrees_with_reported(after.cluster, site.replica, after.committed)
}

// Rule 5, for the entries that are reported.
pub proof fn committed_is_in_order(mine: Mine) {
  claim entries.is_in_order(mine.committed), entries.are_among(mine.committed, mine.cluster.entered)

  if mine.cluster.past.first_where(state => has_committed(state, mine.committed)) is some(state) {
    entries.start_is_in_order(mine.committed, state.log)
  }
}

// The site that could commit an entry now. A site that merely believes that it leads doesn't count.
pub fn Mine.working_leader(self) -> SiteId? {
  // The report never names a leader that's out of office, or cut off from a majority.
  claim if result is some(leader) {
    leader < @sites().size and @sites()[leader].is_leading() and @network.has_majority(leader)
  }

  @sites().find_where(leader => {
    leader.is_leading() and is_majority(@count_supporters(leader), @sites().size)
  })
}

fn Mine.count_supporters(self, leader: Site) -> Int {
  claim result <= range_list(0, @sites().size).count(to => @network.is_linked(leader.me, to))

  var supporters = 0
  for voter in @sites() {
    if @supports(voter, leader) { supporters += 1 }
  }

  supporters
}

fn Mine.supports(self, voter: Site, leader: Site) -> Bool {
  @network.reaches(voter.me, leader.me)
    and voter.advert.follows(leader.me)
    and voter.replica.promised >= leader.replica.promised
    and leader.replica.leaves_free(voter.replica.promised)
}

// Whether each site is a winner that has yet to lead. Ask between ticks, since a log from a later
// ballot leaves a winner and a leader alike with no ballot of their own, until they stand again.
fn Mine.catching_up(self) -> List<Bool> {
  @sites().map(site => site.holds_office() and not site.is_leading())
}

fn Mine.deliver(edit self, take packet: Packet, catching_up: [Bool], edit events: List<Event>) {
  proved require @cluster.sent.has(packet)
  claim (old @cluster.sent).is_prefix_of(@cluster.sent)

  source = packet.from
  me = packet.to
  had = @sites()[me].replica.version()
  if @cluster.deliver(packet) is some(reply) { @network.send(reply) }

  site = @sites()[me]
  if catching_up[me] and site.replica.version() != had {
    events.push(:fetched(site.me, source, entries.count_loads(site.replica.log)))
  }
}

fn Mine.tick_site(edit self, me: SiteId, edit events: List<Event>) {
  was_in_office = @sites()[me].holds_office()
  had = @sites()[me].replica.version()
  for packet in take @cluster.tick(me) { @network.send(packet) }

  site = @sites()[me]
  if was_in_office and not site.holds_office() { events.push(:resigned(me)) }
  if site.holds_office() and not was_in_office {
    events.push(:elected(me, entries.count_loads(site.replica.log[..had.size])))
  }

  // A tick changes the ballot of a site's log only when that site starts to lead.
  ballot = site.replica.log_ballot
  if ballot != had.ballot { events.push(:leads(me, ballot.round)) }
}

fn Mine.note_stall(edit self, edit events: List<Event>) {
  if @working_leader() is not none {
    if @stall.take() is some(ended) { events.push(:resumed(@now - ended.since)) }
    return
  }

  can_elect = @sites().any(site => @network.reaches_majority(site.me))
  reason = if can_elect { StallReason.electing } else { :no_majority }
  if @stall?.reason != reason {
    @stall = Stall { since: @stall?.since else @now, reason }
    events.push(:stalled(reason))
  }
}

fn Mine.note_commits(edit self, edit events: List<Event>) {
  claim every site in @sites() { site.replica.committed_entries().is_prefix_of(@committed) }

  for site in @cluster.sites {
    proof agrees_with_reported(@cluster, site.replica, @committed)
    for position in @committed.size..site.replica.committed {
      entry = site.replica.log[position]
      @committed.push(entry)
      if entry.load() is some(load) {
        events.push(:committed(site.me, @committed_load_count, load))
        @committed_load_count += 1
      }
    }
  }
}

// `answered` says how many answers each site had before this tick.
fn Mine.note_answers(self, answered: [Size], edit events: List<Event>) {
  for site in @sites() {
    for answer in site.reader.answers[answered[site.me]..] { events.push(:answered(answer)) }
  }
}
