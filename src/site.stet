// The rules that one site follows. It knows nothing of the link map, only what it hears, and it
// uses no ports: its driver calls `tick` and `receive`, and carries the packets that they return.
//
// Nothing is acknowledged or remembered for a retry. Each tick, a site sends whatever its
// neighbors' latest beacons show that they lack, so any packet may be lost, repeated or late.
import ./election { Advert }
import ./loads { Inbox, Load }
import ./quorum { SiteId, is_majority }
import ./replica { Piece, Replica, Status }

// A neighbor counts as silent once it has sent no new beacon for more than this many ticks.
pub const patience = 5

pub data Beacon {
  beat: Size,  // The sender's count of ticks, which tells a late beacon from a new one.
  advert: Advert,
  status: Status,
  known_loads: List<Size>,
}

pub type Message =
  | beacon(Beacon)
  | fetch(Status)  // A winner asks for the part of a log that it lacks.
  | log(Piece)
  | loads(List<Load>)

pub data Packet { from: SiteId, to: SiteId, message: Message }

data Contact { beacon: Beacon, heard_at: Size }

pub type Site {
  pub readonly me: SiteId,
  pub readonly advert: Advert = Advert {},
  pub readonly replica: Replica,
  inbox: Inbox,
  contacts: List<Contact?>,
  beat: Size = 0,
  logged: List<Size> = [],  // While this site leads, how many loads its log has from each origin.
}

pub fn Site.new(me: SiteId, site_count: Size) -> Site {
  require me < site_count

  Site {
    me,
    replica: Replica(me),
    inbox: Inbox(site_count),
    contacts: List.filled_by(site_count, _ => none),
  }
}

pub fn Site.holds_office(self) -> Bool { @advert.follows(@me) }

pub fn Site.is_leading(self) -> Bool { @holds_office() and @replica.is_leading() }

pub fn Site.enter_load(edit self, label: Str) { @inbox.enter(@me, label) }

// Returns the reply, if the packet calls for one.
pub fn Site.receive(edit self, take packet: Packet) -> Packet? {
  match take packet.message {
    :beacon(beacon) => @hear(packet.from, beacon)
    :fetch(status) => return @packet(packet.from, :log(try @replica.piece_for(status)))
    :log(piece) => @replica.adopt(piece)
    :loads(offered) => for load in take offered { @inbox.add(load) }
  }

  none
}

pub fn Site.tick(edit self) -> List<Packet> {
  @beat += 1
  @hear(@me, @beacon())
  was_in_office = @holds_office()
  @advert = election.next_advert(@me, @contacts.map(contact => @fresh(contact)?.advert))

  var packets = List<Packet>()
  if @holds_office() {
    if not was_in_office or @is_outbid() { @replica.stand(@reports()) }
    if @replica.is_candidate() { @catch_up(edit packets) }
    if @replica.is_leading() { @lead() }
  } else {
    @promise_leader()
  }

  @broadcast(edit packets)
  packets
}

fn Site.hear(edit self, from: SiteId, take beacon: Beacon) {
  if @contacts[from] is some(last) and last.beacon.beat >= beacon.beat { return }
  @contacts[from] = Contact { beacon, heard_at: @beat }
}

// The contact's beacon, unless it has gone silent.
fn Site.fresh(self, contact: Contact?) -> read Beacon? {
  if contact is some(last) and @beat - last.heard_at <= patience { last.beacon } else { none }
}

// The status of each site that's heard, with this site's own as it is now.
fn Site.reports(self) -> List<Status?> {
  var reports = @contacts.map(contact => @fresh(contact)?.status)
  reports[@me] = @replica.status()
  reports
}

// Whether the holder of office needs a new ballot, because too few of its neighbors can vote under
// this one. A higher promise at a site that it can do without is no reason to pause.
fn Site.is_outbid(self) -> Bool {
  ballot = @replica.promised
  voters = @reports().count(report => report is some(status) and status.promised <= ballot)
  ballot.site != @me or not is_majority(voters, @contacts.size)
}

// A site promises only the ballot of the site that it follows, so a rival can't take its vote.
fn Site.promise_leader(edit self) {
  :follows(leader) = @advert.stance else return
  beacon = @fresh(@contacts[leader]) else panic("a site follows only one that it hears")
  @replica.promise(beacon.status.promised)
}

fn Site.catch_up(edit self, edit packets: List<Packet>) {
  reports = @reports()
  if @replica.best_source(reports) is some(source) {
    packets.push(@packet(source, :fetch(@replica.status())))
  } else if @replica.try_to_lead(reports) {
    @logged = loads.count_by_origin(@replica.log, @contacts.size)
  }
}

fn Site.lead(edit self) {
  for load in take @inbox.beyond(@logged) {
    @logged[load.origin] += 1
    @replica.append(load)
  }

  @replica.count_votes(@reports())
}

fn Site.broadcast(self, edit packets: List<Packet>) {
  own = @beacon()
  for peer, contact in @contacts {
    if peer == @me { continue }
    packets.push(@packet(peer, :beacon(own)))

    theirs = @fresh(contact) else continue
    lacking = @inbox.beyond(theirs.known_loads)
    if not lacking.is_empty() { packets.push(@packet(peer, :loads(lacking))) }
    if @is_leading() and @replica.piece_for(theirs.status) is some(piece) {
      packets.push(@packet(peer, :log(piece)))
    }
  }
}

fn Site.beacon(self) -> Beacon {
  Beacon { beat: @beat, advert: @advert, status: @replica.status(), known_loads: @inbox.counts() }
}

fn Site.packet(self, to: SiteId, take message: Message) -> Packet {
  Packet { from: @me, to, message }
}
