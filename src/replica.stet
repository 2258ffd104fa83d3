// One site's copy of the log, and the rules that keep committed entries safe. This is Paxos over a
// whole log. It's safe whoever stands and whenever, so nothing here depends on the election.
//
// A winner stands with a new ballot, collects promises from a majority, fetches the best log among
// them, and only then leads. An entry is committed once a majority has voted for it.
//
// A site takes any newer log, but holding a log isn't voting for it. It votes under a leader unless
// it has promised a higher ballot that isn't *void* (`allows_vote`).
//
// A void ballot is one under which nobody can ever lead. A leader makes a failed candidate's ballot
// void in two steps, and so wins back the sites that promised it, with no new ballot of its own:
//
// 1. It *closes* that ballot's round, and its followers do the same (`close`). A site that has
//    closed a round promises no more candidates in it, or in an earlier one.
// 2. It hears that a majority has closed the round without having promised the ballot
//    (`try_to_void`). Too few sites are then left to promise it.
import ./entries { Entry }
import ./quorum { SiteId, is_majority }

// Only `site` may lead under a ballot. Round 0 stands for no ballot.
pub data Ballot { round: Size = 0, site: SiteId = 0 }

Ballot is Ordered

// How good a log is: the ballot of the leader that it came from, and then its length.
pub data Version { ballot: Ballot, size: Size }

Version is Ordered

// What a site tells others about its replica. This serves as both its promise and its vote.
pub data Status { promised: Ballot, closed_round: Size, version: Version, committed: Size }

// The end of a log, from position `start` on.
pub data Piece { ballot: Ballot, start: Size, entries: List<Entry>, committed: Size }
  where committed <= start + entries.size

pub type Replica {
  pub readonly me: SiteId,
  pub readonly promised: Ballot = Ballot {},
  // It has closed this round, and every earlier one.
  pub readonly closed_round: Size = 0,
  // Every ballot above its log's is void, up to the end of this round.
  pub readonly void_round: Size = 0,
  pub readonly log_ballot: Ballot = Ballot {},
  pub readonly log: List<Entry> = [],
  // How many of the log's first entries are known to be committed.
  pub readonly committed: Size = 0,
}
  claim @committed <= @log.size and @log_ballot <= @promised and @void_round <= @closed_round

  // A site never takes back an entry that it knows to be committed.
  claim every method {
    old @committed <= @committed and every at in 0..old @committed { @log[at] == (old @log)[at] }
  }

pub fn Replica.new(me: SiteId) -> Replica { Replica { me } }

pub fn Replica.version(self) -> Version { Version { ballot: @log_ballot, size: @log.size } }

pub fn Replica.status(self) -> Status {
  Status {
    promised: @promised,
    closed_round: @closed_round,
    version: @version(),
    committed: @committed,
  }
}

pub fn Replica.committed_entries(self) -> [Entry] { @log[..@committed] }

fn Replica.has_own_ballot(self) -> Bool { @promised.round > 0 and @promised.site == @me }

pub fn Replica.is_candidate(self) -> Bool { @has_own_ballot() and @log_ballot != @promised }

pub fn Replica.is_leading(self) -> Bool { @has_own_ballot() and @log_ballot == @promised }

// Promises a candidate not to vote under any lower ballot, for as long as this one isn't void.
pub fn Replica.promise(edit self, ballot: Ballot) {
  if @status().would_promise(ballot) { @promised = ballot }
}

fn Status.would_promise(self, ballot: Ballot) -> Bool {
  ballot > @promised and ballot.round > @closed_round
}

pub fn Status.has_or_would_promise(self, ballot: Ballot) -> Bool {
  @promised == ballot or @would_promise(ballot)
}

pub fn Replica.close(edit self, round: Size) { @closed_round = max(@closed_round, round) }

// Becomes a candidate, under a ballot that's higher than any that it knows of. Here and below,
// `reports` has a slot for each site, including this one, with a status that the site has sent.
pub fn Replica.stand(edit self, reports: [Status?]) {
  var round = @status().last_round()
  for report in reports {
    if report is some(status) { round = max(round, status.last_round()) }
  }

  @promise(Ballot { round: round + 1, site: @me })
}

fn Status.last_round(self) -> Size { max(@promised.round, @closed_round) }

// Whether a site with this promise may vote under this one's ballot. It may if its promise is no
// higher, or is void.
pub fn Replica.allows_vote(self, promised: Ballot) -> Bool {
  claim if promised <= @promised { result }

  promised <= @promised or promised.round <= @void_round
}

// The site that a candidate has to fetch from: the one with the best log among those that have
// promised its ballot. This is none if the candidate's own log is as good.
pub fn Replica.best_source(self, reports: [Status?]) -> SiteId? {
  var best = @version(), source: SiteId? = none
  for site, report in reports {
    if report is some(status) and status.promised == @promised and status.version > best {
      best = status.version
      source = site
    }
  }

  source
}

// Starts to lead, if a majority has promised this candidate's ballot and has no better log. Some
// site in any majority has voted for each committed entry, so this log then has them all.
pub fn Replica.try_to_lead(edit self, reports: [Status?]) -> Bool {
  promises = reports.count(report => clears_to_lead(report, @promised, @version()))
  if not @is_candidate() or not is_majority(promises, reports.size) { return false }

  @log_ballot = @promised
  true
}

pub fn clears_to_lead(report: Status?, ballot: Ballot, held: Version) -> Bool {
  report is some(status) and status.promised == ballot and status.version <= held
}

pub fn Replica.append(edit self, take entry: Entry) {
  require @is_leading()

  @log.push(entry)
}

// Voids the higher ballots in the rounds that this leader has closed, once a majority has closed
// them too. Only sites that may vote count, since any other may have promised one of those ballots.
pub fn Replica.try_to_void(edit self, reports: [Status?]) {
  require @is_leading()

  closers = reports.count(report => {
    report is some(status)
      and @allows_vote(status.promised)
      and status.closed_round >= @closed_round
  })

  if is_majority(closers, reports.size) { @void_round = @closed_round }
}

// Whether the report shows that its site will never promise a ballot that's newly void: one above
// the leader's, in a round after `void_round` that the leader has closed.
pub spec fn clears_to_void(report: Status?, leader: Replica, void_round: Int) -> Bool {
  report is some(status)
    and (status.promised <= leader.promised or status.promised.round <= void_round)
    and status.closed_round >= leader.closed_round
}

// Commits each entry that a majority has voted for.
pub fn Replica.count_votes(edit self, reports: [Status?]) {
  claim @committed == @log.size
    or 2 * reports.count(report => @is_vote(report, @committed)) <= reports.size
  claim identical(self, Replica { ..old self, committed: @committed })
  claim every at in old @committed..@committed {
    2 * reports.count(report => @is_vote(report, at)) > reports.size
  }

  while @committed < @log.size {
    votes = reports.count(report => @is_vote(report, @committed))
    if not is_majority(votes, reports.size) { return }
    @committed += 1
  }
}

pub fn Replica.is_vote(self, report: Status?, position: Int) -> Bool {
  report is some(status)
    and @allows_vote(status.promised)
    and status.version.ballot == @log_ballot
    and position < status.version.size
}

pub spec fn Piece.is_cut_from(self, sender: Replica) -> Bool {
  @ballot == sender.log_ballot
    and @committed == sender.committed
    and @start <= sender.log.size
    and @entries == sender.log[@start..]
}

// What a site with this status lacks of this log, or none if this log has nothing to offer it.
pub fn Replica.piece_for(self, peer: Status) -> Piece? {
  claim if result is some(piece) { piece.is_cut_from(self) }

  if peer.version > @version() { return none }
  if peer.version == @version() and peer.committed >= @committed { return none }

  // Under an older ballot, only the committed part of the peer's log is sure to match this one.
  start = if peer.version.ballot == @log_ballot { peer.version.size } else { peer.committed }
  Piece { ballot: @log_ballot, start, entries: @log[start..], committed: @committed }
}

// The receiver keeps the part of its log that's sure to match, and takes the rest from the piece.
pub spec fn is_adoption(before: Replica, after: Replica, piece: Piece) -> Bool {
  kept = if before.log_ballot == piece.ballot { before.log.size } else { before.committed }
  after.me == before.me
    and after.closed_round == before.closed_round
    and after.void_round == before.void_round
    and before.log_ballot <= piece.ballot
    and after.log_ballot == piece.ballot
    and after.promised
      == (if piece.ballot > before.promised { piece.ballot } else { before.promised })
    and after.committed == max(before.committed, piece.committed)
    and piece.start <= kept
    and after.log.size == max(kept, piece.start + piece.entries.size)
    and every at, entry in after.log {
      entry == if at < kept { before.log[at] } else { piece.entries[at - piece.start] }
    }
}

// Takes in a piece of another site's log, unless it's from an older ballot or would leave a gap.
// Pieces may come late, twice or out of order.
pub fn Replica.adopt(edit self, piece: Piece) {
  claim self == old self or is_adoption(old self, self, piece)

  matching = if piece.ballot == @log_ballot { @log.size } else { @committed }
  if piece.ballot < @log_ballot or piece.start > matching { return }

  // A log brings a promise of its ballot, even in a closed round, where `promise` would make none.
  // Closing only stops a candidate, and this one has already led, so the site mustn't shut out its
  // log, or go on to vote under a lower ballot than its log's.
  if piece.ballot > @promised { @promised = piece.ballot }
  @log_ballot = piece.ballot
  @log.truncate(matching)
  already_held = matching - piece.start
  if already_held < piece.entries.size { @log.extend(piece.entries[already_held..]) }
  @committed = max(@committed, piece.committed)
}

// The states that a replica passes through in one tick, once it has taken each kind of step.
pub spec data Stages {
  promised: Replica,
  closed: Replica,
  led: Replica,
  voided: Replica,
  appended: Replica,
  committed: Replica,
}

pub spec fn stages_of(before: Replica, after: Replica) -> Stages {
  // A tick only moves these forward. Otherwise a mix of the two states might be no valid Replica.
  require before.promised <= after.promised, before.closed_round <= after.closed_round
  require before.log.size <= after.log.size

  promised = Replica { ..before, promised: after.promised }
  closed = Replica { ..promised, closed_round: after.closed_round }
  led = Replica { ..closed, log_ballot: after.log_ballot }
  voided = Replica { ..led, void_round: after.void_round }
  appended = Replica { ..voided, log: after.log }
  Stages { promised, closed, led, voided, appended, committed: after }
}

pub spec fn Stages.in_order(self) -> [Replica] {
  [@promised, @closed, @led, @voided, @appended, @committed]
}
