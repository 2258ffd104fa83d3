// The whole mine: every site on one network, a tick at a time, with an observer looking on.
import ./cluster { Cluster }
import ./entries { Load, Tally }
import ./network { LinkChange, Network }
import ./observer { Event, Observer }
import ./quorum { SiteId }
import ./site { Packet, Site }
import ./tallies { Answer }

pub type Mine {
  pub readonly cluster: Cluster,
  pub readonly network: Network,
  pub readonly observer: Observer = Observer(),
  pub readonly now: Size = 0,
}
  claim @network.site_count == @cluster.sites.size

  // The network holds only packets that a site has sent.
  claim every packet: Packet {
    if @network.carries(packet) { @cluster.sent.has(packet) }
  }

  // What's reported as committed was committed at some site, and is never taken back.
  claim observer.were_committed(@observer.committed_entries, @cluster)
  claim every method {
    (old @observer.committed_entries).is_prefix_of(@observer.committed_entries)
  }
  claim every method except [enter_load, ask_tally] { @cluster.entered == old @cluster.entered }

pub fn Mine.new(site_count: Size, seed: Int) -> Mine {
  Mine { cluster: Cluster(site_count), network: Network(site_count, seed) }
}

pub fn Mine.sites(self) -> [Site] { @cluster.sites }

pub fn Mine.change_links(edit self, change: LinkChange) { @network.change(change) }

pub fn Mine.enter_load(edit self, site: SiteId, label: Str) {
  spec entered = old @cluster.entered
  claim @cluster.entered.size == entered.size + 1, entered.is_prefix_of(@cluster.entered)
  claim @cluster.entered.last() is some(entry)
    and entry.origin == site
    and entry.load()?.label == label

  @cluster.enter(site, :load(label))
}

pub fn Mine.ask_tally(edit self, site: SiteId) {
  spec entered = old @cluster.entered
  claim @cluster.entered.size == entered.size + 1, entered.is_prefix_of(@cluster.entered)
  claim @cluster.entered.last() is some(entry)
    and entry.origin == site
    and entry.content == :tally(@now)
    and not entered.has(entry)

  @cluster.enter(site, :tally(@now))
}

pub fn Mine.set_standby(edit self, site: SiteId, is_on_standby: Bool) {
  @cluster.set_standby(site, is_on_standby)
}

// Runs one tick, and returns what happened in it. Much of that is moving packets, which `simd` lets
// it do with fewer, wider instructions.
pub simd fn Mine.step(edit self) -> List<Event> {
  // Each entry that any site knows to be committed has been reported, in the same place.
  claim every site in @sites() {
    site.replica.committed_entries().is_prefix_of(@observer.committed_entries)
  }

  @observer.begin_tick(@cluster.sites)
  for packet in take @network.advance() { @deliver(packet) }
  for me in 0..@sites().size { @tick_site(me) }
  events = @observer.end_tick(@now, @cluster, @network)
  @now += 1
  events
}

fn Mine.deliver(edit self, take packet: Packet) {
  proved require @cluster.sent.has(packet)
  claim (old @cluster.sent).is_prefix_of(@cluster.sent)

  source = packet.from
  me = packet.to
  carries_log = packet.message is :log(_)
  if @cluster.deliver(packet) is some(reply) { @network.send(reply) }
  if carries_log { @observer.note_log(@cluster.sites[me], source) }
}

fn Mine.tick_site(edit self, me: SiteId) {
  for packet in take @cluster.tick(me) { @network.send(packet) }
  @observer.note_turn(@cluster.sites[me])
}

pub fn Mine.working_leader(self) -> SiteId? { observer.working_leader(@cluster, @network) }

// The loads that have been entered but not committed.
pub fn Mine.waiting(self) -> List<Load> {
  claim result
    == @cluster.entered
      .filter(entry => not @observer.committed_entries.has(entry))
      .filter_map(entry => entry.load())

  entries.loads_in(
    entries.missing_from(@observer.committed_entries, @cluster.entered, @sites().size)
  )
}

// Every tally, in the order asked.
pub fn Mine.tallies(self) -> List<Tally> { @cluster.entered.filter_map(entry => entry.tally()) }

pub fn Mine.answer_to(self, tally: Tally) -> read Answer? {
  require tally.origin < @sites().size
  spec reader = @sites()[tally.origin].reader
  claim (result is not none) == reader.has_answered(tally)
  claim if result is some(answer) { answer.tally == tally and reader.answers.has(answer) }

  proof cluster.answers_are_in_order(@cluster, tally.origin)
  @sites()[tally.origin].reader.answer_to(tally)
}

// Rule 8. `before` is the mine at any time before the tally was asked, and `site` is the one that
// asked, at any time since. The answer counts the loads in a start of that site's committed log,
// and that start has all that was reported before.
pub proof fn answer_is_fresh_and_committed(before: Mine, after: Mine, site: Site, answer: Answer) {
  require before.observer.committed_entries.is_prefix_of(after.observer.committed_entries)
  require every entry in before.cluster.entered { entry.tally() != answer.tally }
  require after.sites().has(site), site.reader.answers.has(answer)
  claim answer.position < site.replica.committed

  spec counted = site.replica.log[..answer.position]
  claim answer.loads_from.size == after.sites().size
  claim tallies.are_load_counts_of(answer.loads_from, counted)
  claim before.observer.committed_entries.is_prefix_of(counted)

  committed_is_in_order(before)
  observer.agrees_with_reported(after.cluster, site.replica, after.observer.committed_entries)
}

// Rule 5, for the entries that are reported.
pub proof fn committed_is_in_order(mine: Mine) {
  claim entries.is_in_order(mine.observer.committed_entries),
    entries.are_among(mine.observer.committed_entries, mine.cluster.entered)

  if mine.cluster.past.first_where(
    state => observer.has_committed(state, mine.observer.committed_entries)
  ) is some(state) {
    entries.start_is_in_order(mine.observer.committed_entries, state.log)
  }
}
