// Who holds office. The election looks only at who can hear whom, and never at a log, since the
// only site that can reach a majority may well be the one whose log is stale.
//
// In every function here, `heard` has a slot for each site. It holds that site's latest advert, or
// none if the site has gone silent. A site always hears its own last advert.
import ./quorum { SiteId, is_majority }

// A site on standby holds back from office for this many ticks, so that it can't win just by being
// heard before a ready site is.
pub const standby_wait = 9

// It gives way for at most this many ticks while nobody is elected, and then stands as if it were
// ready. An election over steady links is over well before that.
pub const standby_limit = 30

// That count pauses while the site hears of a leader, or hears no majority, and starts over after a
// pause this long. So neither a short outage nor a winner that falls at once sets it back.
pub const standby_reset = 15

// Only nominations elect a site. If following counted too, a site that had just left office could
// be put back by the late echo of its old followers, and two sites could do that in turn forever.
pub type Stance =
  | undecided
  | nominates(SiteId)
  | follows(SiteId)  // A site that follows itself holds office.

// How long a site on standby has given way with nobody elected.
pub data Deferral { ticks: u8 = 0, ticks_paused: u8 = 0 }

// What a site tells its neighbors about the election.
pub data Advert {
  reaches_majority: Bool = false,
  is_on_standby: Bool = false,
  ticks_waited: u8 = 0,  // How long it has been holding back from an office that it could take.
  deferral: Deferral = Deferral {},
  stance: Stance = :undecided,
}

pub fn Advert.gives_way(self) -> Bool {
  // A ready site never does. One on standby does at first, and not for more than 30 ticks.
  claim if not @is_on_standby or @deferral.ticks >= 30 { not result } else { result }

  @is_on_standby and @deferral.ticks < standby_limit
}

pub fn Advert.follows(self, site: Int) -> Bool { @stance is :follows(leader) and leader == site }

pub fn Advert.nominates(self, site: Int) -> Bool { @stance is :nominates(pick) and pick == site }

pub fn Advert.backs(self, site: Int) -> Bool { @follows(site) or @nominates(site) }

// Where the site with this advert comes in an election. Those that give way follow all the others.
pub spec fn Advert.place(self, site: Int, site_count: Int) -> Int {
  if @gives_way() { site_count + site } else { site }
}

pub spec fn is_heard_in_office(site: Int, heard: [Advert?]) -> Bool {
  heard.get(site) is some(some(advert)) and advert.stance is :follows(leader) and leader == site
}

// Works out what the site `me` advertises next.
pub fn next_advert(me: SiteId, heard: [Advert?]) -> Advert {
  require me < heard.size

  claim result.reaches_majority == (2 * heard.count(advert => advert is not none) > heard.size)

  // A site that can't hear a majority neither takes office nor keeps it.
  claim if result.follows(me) { result.reaches_majority }

  // Office is won only by a majority of nominations, and kept only with a majority's backing.
  spec was_in_office = is_heard_in_office(me, heard)
  spec nominations = heard.count(slot => slot is some(advert) and advert.nominates(me))
  spec backers = heard.count(slot => slot is some(advert) and advert.backs(me))
  claim if result.follows(me) and not was_in_office { 2 * nominations > heard.size }
  claim if result.follows(me) { 2 * backers > heard.size }

  // A site follows only one that it hears in office. If it hears one, it follows somebody.
  claim if result.stance is :follows(leader) and leader != me { is_heard_in_office(leader, heard) }
  spec hears_leader = any site in 0..heard.size { site != me and is_heard_in_office(site, heard) }
  claim if hears_leader { result.stance is :follows(_) }

  // If it hears none, a majority of nominations wins it office, unless it gives way. It may then
  // choose another site, or else it counts off a tick of its wait.
  spec gives_way = heard[me] is some(own) and own.gives_way()
  claim if not hears_leader and 2 * nominations > heard.size and not result.follows(me) {
    gives_way
      and if result.nominates(me) {
        heard[me] is some(own) and own.ticks_waited < result.ticks_waited <= standby_wait
      }
  }

  // No election puts a site on standby, or takes it off.
  claim heard[me] is some(own) and result.is_on_standby == own.is_on_standby

  // Rule 12. Each tick in which a site on standby hears a majority, and of no leader, takes it one
  // nearer its limit. No other tick does, and only a long run of them sets it back.
  spec hears_of_leader = any slot in heard { slot is some(advert) and advert.stance is :follows(_) }
  claim if heard[me] is some(own) and own.is_on_standby {
    if result.reaches_majority and not hears_of_leader {
      result.deferral.ticks == min(own.deferral.ticks + 1, standby_limit)
        and result.deferral.ticks_paused == 0
    } else if own.deferral.ticks > 0 and own.deferral.ticks_paused + 1 < standby_reset {
      result.deferral.ticks == own.deferral.ticks
        and result.deferral.ticks_paused == own.deferral.ticks_paused + 1
    } else {
      result.deferral == Deferral {}
    }
  }

  // A site that gives way doesn't take office while it hears one that could and doesn't give way,
  // or before it has waited for one.
  claim if gives_way and result.follows(me) and not was_in_office {
    (every slot in heard {
      if slot is some(advert) and advert.reaches_majority { advert.gives_way() }
    }) and (heard.size == 1 or (heard[me] is some(own) and own.ticks_waited >= standby_wait))
  }

  // The wait counts one tick at a time, and starts over after any in which the site couldn't win.
  claim if result.ticks_waited > 0 and heard[me] is some(own) {
    result.ticks_waited == own.ticks_waited + 1
      and result.nominates(me)
      and 2 * nominations > heard.size
  }

  // Only a site that says it can reach a majority is nominated.
  claim if result.stance is :nominates(pick) {
    if pick == me {
      result.reaches_majority
    } else {
      pick < heard.size and heard[pick] is some(advert) and advert.reaches_majority
    }
  }

  // No such site is passed over for one with a later place, or for none.
  claim every site, slot in heard {
    if slot is some(advert) and (if site == me { result } else { advert }).reaches_majority {
      result.stance is :follows(_)
        or (result.stance is :nominates(pick)
          and heard[pick] is some(picked)
          and picked.place(pick, heard.size) <= advert.place(site, heard.size))
    }
  }

  // Whatever the others say, a site stays with its leader while it hears that leader in office.
  claim if heard[me] is some(own) and own.stance is :follows(leader) and leader != me {
    if heard.get(leader) is some(some(advert)) and advert.follows(leader) { result.follows(leader) }
  }

  // Whatever the others say, a leader stays in office while it hears a majority back it.
  claim if was_in_office and 2 * backers > heard.size { result.follows(me) }

  last = heard[me] else panic("a site always hears its own last advert")
  stance = next_stance(me, last, heard)
  is_waiting = stance == :nominates(me) and is_nominated(me, heard)
  Advert {
    reaches_majority: hears_majority(heard),
    is_on_standby: last.is_on_standby,
    ticks_waited: if is_waiting { last.ticks_waited + 1 } else { 0 },
    deferral: next_deferral(last, heard),
    stance,
  }
}

fn next_deferral(own: Advert, heard: [Advert?]) -> Deferral {
  if not own.is_on_standby { return Deferral {} }

  Deferral { ticks, ticks_paused } = own.deferral
  if hears_vacancy(heard) { return Deferral { ticks: min(ticks + 1, standby_limit) } }
  if ticks == 0 or ticks_paused + 1 >= standby_reset { return Deferral {} }
  Deferral { ticks, ticks_paused: ticks_paused + 1 }
}

// A leader may be out of this site's reach, but then any majority has one of its followers.
fn hears_vacancy(heard: [Advert?]) -> Bool {
  hears_majority(heard) and not heard.any(slot => slot?.stance is some(:follows(_)))
}

fn next_stance(me: SiteId, own: Advert, heard: [Advert?]) -> Stance {
  if own.stance is :follows(leader) {
    is_staying = if leader == me {
      majority_says(heard, advert => advert.backs(me))
    } else {
      holds_office(leader, heard)
    }

    if is_staying { return :follows(leader) }
  }

  for site in 0..heard.size {
    if site != me and holds_office(site, heard) { return :follows(site) }
  }

  pick = nominee(me, heard) else return :undecided
  has_waited = own.ticks_waited >= standby_wait or heard.size == 1  // A lone site has no rival.
  may_win = not own.gives_way() or (pick == me and has_waited)
  if may_win and is_nominated(me, heard) { :follows(me) } else { :nominates(pick) }
}

// The first-listed site with a majority that doesn't give way, or else the first that does, since
// somebody has to lead (rule 1). Every majority includes a site that hears the mine's best choice.
// So once the links settle, that's the only one that can collect enough nominations.
fn nominee(me: SiteId, heard: [Advert?]) -> SiteId? {
  claim if result is some(pick) { pick < heard.size and is_eligible(pick, me, heard) }
  claim every site, slot in heard {
    if slot is some(advert) and is_eligible(site, me, heard) {
      result is some(pick)
        and heard[pick] is some(picked)
        and picked.place(pick, heard.size) <= advert.place(site, heard.size)
    }
  }

  first_eligible(me, heard, gives_way: false) else first_eligible(me, heard, gives_way: true)
}

fn first_eligible(me: SiteId, heard: [Advert?], gives_way: Bool) -> SiteId? {
  for site, slot in heard {
    if slot?.gives_way() == gives_way and is_eligible(site, me, heard) { return site }
  }

  none
}

// A site's own advert is a tick old. Going by that, it could nominate a rival for one tick, and so
// start two elections at once.
fn is_eligible(site: SiteId, me: SiteId, heard: [Advert?]) -> Bool {
  if site == me { return hears_majority(heard) }
  heard[site] is some(advert) and advert.reaches_majority
}

fn hears_majority(heard: [Advert?]) -> Bool { majority_says(heard, _ => true) }

fn is_nominated(me: SiteId, heard: [Advert?]) -> Bool {
  majority_says(heard, advert => advert.nominates(me))
}

fn holds_office(site: SiteId, heard: [Advert?]) -> Bool {
  heard.get(site) is some(some(advert)) and advert.follows(site)
}

fn majority_says(heard: [Advert?], says: fn(Advert) -> Bool) -> Bool {
  is_majority(heard.count(slot => slot is some(advert) and says(advert)), heard.size)
}
