// The rules that one site follows. It knows nothing of the link map, only what it hears, and it
// uses no ports: its driver calls `tick` and `receive`, and carries the packets that they return.
//
// Nothing is acknowledged or remembered for a retry. Each tick, a site sends whatever its
// neighbors' latest beacons show that they lack, so any packet may be lost, repeated or late.
part proofs/site

import ./election { Advert }
import ./entries { Content, Entry, Inbox }
import ./quorum { SiteId, is_majority }
import ./replica { Piece, Replica, Status }
import ./tallies { Reader }

// A neighbor counts as silent once it has sent no new beacon for more than this many ticks.
pub const patience = 5

pub data Beacon {
  beat: Size,  // The sender's count of ticks, which tells a late beacon from a new one.
  advert: Advert,
  status: Status,
  known_entries: List<Size>,
}

pub type Message =
  | beacon(Beacon)
  | fetch(Status)  // A winner asks for the part of a log that it lacks.
  | log(Piece)
  | entries(List<Entry>)

pub data Packet { from: SiteId, to: SiteId, message: Message }

data Contact { beacon: Beacon, heard_at: Size }

pub type Site {
  pub readonly me: SiteId,
  pub readonly advert: Advert = Advert {},
  pub readonly replica: Replica,
  pub readonly inbox: Inbox,
  pub readonly reader: Reader,
  contacts: List<Contact?>,
  beat: Size = 0,
  logged: List<Size> = [],  // How many entries the log has from each origin.
}
  claim @me < @contacts.size and @replica.me == @me and @inbox.site_count() == @contacts.size
  claim if @replica.is_leading() {
    @logged.size == @contacts.size and entries.are_counts_of(@logged, @replica.log)
  }

  // A site has read just what it knows to be committed, so it has each answer as soon as it can.
  claim @reader.me == @me and @reader.site_count() == @contacts.size
  claim @reader.seen == @replica.committed_entries()

pub spec fn Site.site_count(self) -> Int { @contacts.size }

// The latest beacon that came from the peer, however long ago.
pub spec fn Site.last_beacon(self, peer: Int) -> Beacon? {
  if peer != @me and @contacts.get(peer) is some(some(last)) { last.beacon } else { none }
}

// The peer's latest beacon, unless the peer will count as silent at the next tick.
pub spec fn Site.recent_beacon(self, peer: Int) -> Beacon? {
  if @contacts.get(peer) is some(some(last)) and @beat - last.heard_at < patience {
    @last_beacon(peer)
  } else {
    none
  }
}

// Whether the peer was lately heard to back this site, with a promise that allows its vote.
pub spec fn Site.hears_support(self, peer: Int) -> Bool {
  peer == @me
    or (@recent_beacon(peer) is some(beacon)
      and beacon.advert.backs(@me)
      and @replica.allows_vote(beacon.status.promised))
}

// A site says nothing but the truth about itself.
pub spec fn Site.may_send(self, packet: Packet) -> Bool {
  packet.from == @me and match packet.message {
    :beacon(beacon) => beacon.status == @replica.status() and beacon.advert == @advert
    :log(piece) => piece.is_cut_from(@replica)
    :entries(offered) => every entry in offered { @inbox.has(entry) }
    :fetch(_) => true
  }
}

// Whether a majority, counting this site, has reported a status that passes the test.
pub spec fn Site.has_majority_report(self, test: fn(Status?) -> Bool) -> Bool {
  2 * range_list(0, @contacts.size).count(peer => peer == @me or test(@last_beacon(peer)?.status))
    > @contacts.size
}

// All that a tick may do to the replica, which was `before`. It may raise its promise, to a round
// that's open, and close rounds. It may start to lead, if a majority clears it to. Only a leader
// voids the rounds that a majority has closed, adds entries, or commits those that have votes.
pub spec fn Site.is_fair_turn(self, before: Replica) -> Bool {
  ballot = @replica.promised
  before.promised <= ballot
    and (ballot == before.promised or ballot.round > before.closed_round)
    and before.closed_round <= @replica.closed_round
    and (@replica.void_round == before.void_round
      or (@replica.is_leading()
        and @replica.void_round == @replica.closed_round
        and @has_majority_report(
          report => replica.clears_to_void(report, @replica, before.void_round)
        )))
    and before.log.is_prefix_of(@replica.log)
    and before.committed <= @replica.committed
    and (@replica.is_leading()
      or (@replica.version() == before.version() and @replica.committed == before.committed))
    and (@replica.log_ballot == before.log_ballot
      or @has_majority_report(report => replica.clears_to_lead(report, ballot, before.version())))
    and every at in before.committed..@replica.committed {
      @has_majority_report(report => @replica.is_vote(report, at))
    }
}

// Whether the entries that were added to this log are from the inbox, and are each origin's next.
pub spec fn Site.has_added_in_order(self, before: [Entry]) -> Bool {
  (every at in before.size..@replica.log.size { @inbox.has(@replica.log[at]) })
    and if entries.is_in_order(before) { entries.is_in_order(@replica.log) }
}

pub fn Site.new(me: SiteId, site_count: Size) -> Site {
  require me < site_count
  claim result.me == me, result.site_count() == site_count, result.replica == Replica(me)
  claim every peer: Int { result.last_beacon(peer) is none }
  claim every origin: Int { result.inbox.count(origin) == 0 }

  Site {
    me,
    replica: Replica(me),
    inbox: Inbox(site_count),
    reader: Reader(me, site_count),
    contacts: List.filled_by(site_count, _ => none),
  }
}

pub fn Site.holds_office(self) -> Bool { @advert.follows(@me) }

pub fn Site.is_leading(self) -> Bool { @holds_office() and @replica.is_leading() }

pub fn Site.enter(edit self, content: Content) -> Entry { @inbox.enter(@me, content) }

// The others learn of it from this site's next beacons.
pub fn Site.set_standby(edit self, is_on_standby: Bool) { @advert.is_on_standby = is_on_standby }

// Every log under a site's own ballot came from that site, so none can be better than its own.
pub spec fn Site.is_plausible(self, message: Message) -> Bool {
  if message is :log(piece) and piece.ballot.round > 0 and piece.ballot.site == @me {
    piece.ballot < @replica.log_ballot
      or (piece.ballot == @replica.log_ballot
        and piece.start + piece.entries.size <= @replica.log.size)
  }
}

// Returns the reply, if the packet calls for one.
pub fn Site.receive(edit self, take packet: Packet) -> Packet? {
  proved require @is_plausible(packet.message)
  claim @me == old @me, @site_count() == old @site_count(), @advert == old @advert
  claim if result is some(reply) { @may_send(reply) and reply.message is :log(_) }
  claim @replica == old @replica
    or (packet.message is :log(piece) and replica.is_adoption(old @replica, @replica, piece))
  claim every peer: Int {
    @last_beacon(peer) == (old self).last_beacon(peer)
      or (peer == packet.from
        and packet.message is :beacon(beacon)
        and @last_beacon(peer) == beacon
        and ((old self).last_beacon(peer)?.beat else -1) < beacon.beat)
  }

  // The inbox loses nothing, and gains only what it's offered.
  claim every entry: Entry {
    if @inbox.has(entry) != (old @inbox).has(entry) {
      @inbox.has(entry) and packet.message is :entries(offered) and offered.has(entry)
    }
  }

  claim @inbox.count(@me) == (old @inbox).count(@me)
    or (packet.message is :entries(offered) and any entry in offered {
      entry.origin == @me and entry.number == (old @inbox).count(@me)
    })

  match take packet.message {
    :beacon(beacon) => @hear(packet.from, beacon)
    :fetch(status) => return @packet(packet.from, :log(try @replica.piece_for(status)))
    :log(piece) => {
      @replica.adopt(piece)
      @reader.read_new_entries(@replica.committed_entries())
    }
    :entries(offered) => for entry in take offered { @inbox.add(entry) }
  }

  none
}

pub fn Site.tick(edit self) -> List<Packet> {
  claim @me == old @me, @site_count() == old @site_count()
  claim every peer: Int { @last_beacon(peer) == (old self).last_beacon(peer) }
  claim every packet in result { @may_send(packet) }
  claim @advert.is_on_standby == old @advert.is_on_standby
  claim @is_fair_turn(old @replica)
  claim @inbox == old @inbox, @has_added_in_order(old @replica.log)

  // A site stays with a leader that it hears in office, and promises no ballot but that leader's.
  claim if old @advert.stance is :follows(leader)
      and (old self).recent_beacon(leader) is some(beacon)
      and beacon.advert.follows(leader) {
    @advert.follows(leader)
      and (@replica.promised == old @replica.promised
        or @replica.promised == beacon.status.promised)
  }

  // A leader that hears a majority's support stays in its round, whatever the others have promised.
  claim if (old self).is_leading()
      and 2 * range_list(0, @site_count()).count(peer => (old self).hears_support(peer))
        > @site_count() {
    @is_leading() and @replica.promised == old @replica.promised
  }

  @beat += 1
  @contacts[@me] = Contact { beacon: @beacon(), heard_at: @beat }
  was_in_office = @holds_office()
  heard = @contacts.map(contact => @fresh(contact)?.advert)
  proof if was_in_office { count_support(old self, heard, advert => advert.backs(@me)) }
  @advert = election.next_advert(@me, heard)
  prove if @replica.is_leading() {
    range_list(0, @contacts.size).count(peer => (old self).hears_support(peer))
      <= range_list(0, @contacts.size).count(peer => @is_possible_voter(peer))
  }

  var packets = List<Packet>()
  if @holds_office() {
    if not was_in_office or @is_outbid() { @replica.stand(@reports()) }
    if @replica.is_candidate() { @catch_up(edit packets) }
    if @replica.is_leading() {
      @win_back_votes()
      @lead()
    }
  } else {
    @promise_leader()
  }

  @broadcast(edit packets)
  packets
}

fn Site.hear(edit self, from: SiteId, take beacon: Beacon) {
  if @contacts[from] is some(last) and last.beacon.beat >= beacon.beat { return }
  @contacts[from] = Contact { beacon, heard_at: @beat }
}

// The contact's beacon, unless it has gone silent.
fn Site.fresh(self, contact: Contact?) -> read Beacon? {
  if contact is some(last) and @beat - last.heard_at <= patience { last.beacon } else { none }
}

// The status of each site that's heard, with this site's own as it is now.
fn Site.reports(self) -> List<Status?> {
  claim result.size == @contacts.size, result[@me] == @replica.status()
  claim every peer, report in result { peer == @me or report == @fresh(@contacts[peer])?.status }
  claim every peer, report in result {
    peer == @me or report is none or report == @last_beacon(peer)?.status
  }

  var reports = @contacts.map(contact => @fresh(contact)?.status)
  reports[@me] = @replica.status()
  reports
}

// Whether the holder of office needs a new ballot, because too few of its neighbors can vote under
// this one. A higher promise at a site that it can do without is no reason to pause.
fn Site.is_outbid(self) -> Bool {
  claim result
    == (@replica.promised.site != @me
      or 2 * range_list(0, @contacts.size).count(peer => @is_possible_voter(peer))
        <= @contacts.size)

  // A candidate has yet to collect its promises. A leader needs none, since its log brings one.
  reports = @reports()
  voters = if @replica.is_leading() {
    reports.count(report => report is some(status) and @replica.allows_vote(status.promised))
  } else {
    reports.count(
      report => report is some(status) and status.has_or_would_promise(@replica.promised)
    )
  }

  @replica.promised.site != @me or not is_majority(voters, @contacts.size)
}

// A site promises only the ballot of the site that it follows, so a rival can't take its vote. It
// also closes the rounds that its leader has.
fn Site.promise_leader(edit self) {
  :follows(leader) = @advert.stance else return
  status = @fresh(@contacts[leader])?.status else panic("a site follows only one that it hears")
  @replica.promise(status.promised)
  @replica.close(status.closed_round)
}

fn Site.catch_up(edit self, edit packets: List<Packet>) {
  claim identical(self, Site { ..old self, replica: @replica, logged: @logged })
  claim every packet in packets {
    (old packets).has(packet) or (packet.from == @me and packet.message is :fetch(_))
  }

  claim @replica.promised == old @replica.promised,
    @replica.log == old @replica.log,
    @replica.committed == old @replica.committed
  claim @replica.closed_round == old @replica.closed_round,
    @replica.void_round == old @replica.void_round
  claim @is_fair_turn(old @replica)

  reports = @reports()
  proof count_reports(
    self,
    reports,
    report => replica.clears_to_lead(report, @replica.promised, @replica.version()),
  )
  if @replica.best_source(reports) is some(source) {
    packets.push(@packet(source, :fetch(@replica.status())))
  } else if @replica.try_to_lead(reports) {
    @logged = entries.count_by_origin(@replica.log, @contacts.size)
  }
}

// Closes the round of any higher ballot that a follower has promised, and then tries to void it.
// Other sites' promises are left alone, since they may be to this leader's successor.
fn Site.win_back_votes(edit self) {
  require @replica.is_leading()
  claim identical(self, Site { ..old self, replica: @replica })
  claim @replica.promised == old @replica.promised, @replica.log_ballot == old @replica.log_ballot
  claim @replica.log == old @replica.log, @replica.committed == old @replica.committed
  claim @is_fair_turn(old @replica)

  for contact in @contacts {
    theirs = @fresh(contact) else continue
    if theirs.advert.follows(@me) and theirs.status.promised > @replica.promised {
      @replica.close(theirs.status.promised.round)
    }
  }

  if @replica.void_round == @replica.closed_round { return }

  reports = @reports()
  proof count_reports(
    self,
    reports,
    report => replica.clears_to_void(report, @replica, @replica.void_round),
  )
  @replica.try_to_void(reports)
}

fn Site.lead(edit self) {
  require @replica.is_leading()
  claim identical(self, Site { ..old self, replica: @replica, logged: @logged, reader: @reader })
  claim @replica.promised == old @replica.promised, @replica.log_ballot == old @replica.log_ballot
  claim @replica.closed_round == old @replica.closed_round,
    @replica.void_round == old @replica.void_round
  claim @is_fair_turn(old @replica), @has_added_in_order(old @replica.log)

  lacking = @inbox.beyond(@logged)
  spec added = lacking
  proof entries.stays_in_order(@replica.log, @logged, lacking)
  for done, entry in take lacking {
    invariant @replica.log == old @replica.log + added[..done]
    invariant @logged.size == @contacts.size and entries.are_counts_of(@logged, @replica.log)

    @logged[entry.origin] += 1
    @replica.append(entry)
  }

  reports = @reports()
  @replica.count_votes(reports)
  @reader.read_new_entries(@replica.committed_entries())
  prove every at in old @replica.committed..@replica.committed {
    @has_majority_report(report => @replica.is_vote(report, at))
  } by {
    count_reports(self, reports, report => @replica.is_vote(report, at))
  }
}

fn Site.broadcast(self, edit packets: List<Packet>) {
  claim every packet in packets { (old packets).has(packet) or @may_send(packet) }

  own = @beacon()
  for peer, contact in @contacts {
    if peer == @me { continue }
    packets.push(@packet(peer, :beacon(own)))

    theirs = @fresh(contact) else continue
    lacking = @inbox.beyond(theirs.known_entries)
    if not lacking.is_empty() { packets.push(@packet(peer, :entries(lacking))) }
    if @offers_log(theirs) and @replica.piece_for(theirs.status) is some(piece) {
      packets.push(@packet(peer, :log(piece)))
    }
  }
}

// A leader offers its log to all its neighbors. Other sites pass on what's committed, to those that
// have no leader to get it from.
//
// The neighbor may be the one that knows of more commits. If its log is older, it has to take this
// one before it can send them back. And a log always goes whole: cut off at its last known commit,
// it could replace one that holds a vote for a later commit.
fn Site.offers_log(self, neighbor: Beacon) -> Bool {
  @is_leading()
    or (neighbor.advert.stance is not :follows(_)
      and neighbor.status.committed != @replica.committed)
}

fn Site.beacon(self) -> Beacon {
  Beacon { beat: @beat, advert: @advert, status: @replica.status(), known_entries: @inbox.counts() }
}

fn Site.packet(self, to: SiteId, take message: Message) -> Packet {
  Packet { from: @me, to, message }
}
