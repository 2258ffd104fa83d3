// Who holds office. The election looks only at who can hear whom, and never at a log, since the
// only site that can reach a majority may well be the one whose log is stale.
//
// In every function here, `heard` has a slot for each site. It holds that site's latest advert, or
// none if the site has gone silent. A site always hears its own last advert.
import ./quorum { SiteId, is_majority }
import ./standby { Clocks }

// Only nominations elect a site. If following counted too, a site that had just left office could
// be put back by the late echo of its old followers, and two sites could do that in turn forever.
pub type Stance =
  | undecided
  | nominates(SiteId)
  | follows(SiteId)  // A site that follows itself holds office.

// What a site tells its neighbors about the election.
pub data Advert {
  reaches_majority: Bool = false,
  is_on_standby: Bool = false,
  clocks: Clocks = Clocks {},
  stance: Stance = :undecided,
}

pub fn Advert.gives_way(self) -> Bool {
  // A ready site never does. One on standby does at first, and not for more than 30 ticks.
  claim if not @is_on_standby or @clocks.ticks_vacant >= 30 { not result } else { result }

  @is_on_standby and @clocks.ticks_vacant < standby.max_ticks_vacant
}

pub fn Advert.follows(self, site: Int) -> Bool { @stance is :follows(leader) and leader == site }

pub fn Advert.nominates(self, site: Int) -> Bool { @stance is :nominates(pick) and pick == site }

pub fn Advert.backs(self, site: Int) -> Bool { @follows(site) or @nominates(site) }

// Where the site with this advert comes in an election. Those that give way follow all the others.
pub spec fn Advert.place(self, site: Int, site_count: Int) -> Int {
  if @gives_way() { site_count + site } else { site }
}

pub spec fn is_heard_in_office(site: Int, heard: [Advert?]) -> Bool {
  heard.get(site) is some(some(advert)) and advert.stance is :follows(leader) and leader == site
}

// Works out what the site `me` advertises next. src/standby.stet claims what standby adds to this.
pub fn next_advert(me: SiteId, heard: [Advert?]) -> Advert {
  require me < heard.size, heard[me] is not none
  claim never panics
  claim result.reaches_majority == (2 * heard.count(advert => advert is not none) > heard.size)

  // A site that can't hear a majority neither takes office nor keeps it.
  claim if result.follows(me) { result.reaches_majority }

  // Office is won only by a majority of nominations, and kept only with a majority's backing.
  spec was_in_office = is_heard_in_office(me, heard)
  spec nominations = heard.count(slot => slot is some(advert) and advert.nominates(me))
  spec backers = heard.count(slot => slot is some(advert) and advert.backs(me))
  claim if result.follows(me) and not was_in_office { 2 * nominations > heard.size }
  claim if result.follows(me) { 2 * backers > heard.size }

  // A site follows only one that it hears in office. If it hears one, it follows somebody.
  claim if result.stance is :follows(leader) and leader != me { is_heard_in_office(leader, heard) }
  spec hears_leader = any site in 0..heard.size { site != me and is_heard_in_office(site, heard) }
  claim if hears_leader { result.stance is :follows(_) }

  // If it hears none, a majority of nominations wins it office, unless it gives way.
  claim if not hears_leader and 2 * nominations > heard.size and not result.follows(me) {
    heard[me] is some(own) and own.gives_way()
  }

  // Only a site that says it can reach a majority is nominated.
  claim if result.stance is :nominates(pick) {
    if pick == me {
      result.reaches_majority
    } else {
      pick < heard.size and heard[pick] is some(advert) and advert.reaches_majority
    }
  }

  // No such site is passed over for one with a later place, or for none.
  claim every site, slot in heard {
    if slot is some(advert) and (if site == me { result } else { advert }).reaches_majority {
      result.stance is :follows(_)
        or (result.stance is :nominates(pick)
          and heard[pick] is some(picked)
          and picked.place(pick, heard.size) <= advert.place(site, heard.size))
    }
  }

  // Whatever the others say, a site stays with its leader while it hears that leader in office.
  claim if heard[me] is some(own) and own.stance is :follows(leader) and leader != me {
    if heard.get(leader) is some(some(advert)) and advert.follows(leader) { result.follows(leader) }
  }

  // Whatever the others say, a leader stays in office while it hears a majority back it.
  claim if was_in_office and 2 * backers > heard.size { result.follows(me) }

  last = heard[me] else panic("a site always hears its own last advert")
  Decision { stance, is_waiting } = decide(me, last, heard)
  Advert {
    reaches_majority: hears_majority(heard),
    is_on_standby: last.is_on_standby,
    clocks: if last.is_on_standby {
      last.clocks.next(is_waiting, hears_vacancy(heard))
    } else {
      Clocks {}
    },
    stance,
  }
}

// A site is waiting if nothing but the wait on standby keeps it from office.
data Decision { stance: Stance, is_waiting: Bool = false }

fn decide(me: SiteId, own: Advert, heard: [Advert?]) -> Decision {
  if leader_to_follow(me, own, heard) is some(leader) {
    return Decision { stance: :follows(leader) }
  }

  pick = nominee(me, heard) else return Decision { stance: :undecided }
  may_win = (pick == me or not own.gives_way()) and is_nominated(me, heard)
  if not may_win { return Decision { stance: :nominates(pick) } }

  // A lone site has no rival to wait for.
  is_waiting =
    own.gives_way() and own.clocks.ticks_waited < standby.max_ticks_waited and heard.size > 1
  Decision { stance: if is_waiting { :nominates(me) } else { :follows(me) }, is_waiting }
}

// The site's own leader, which may be itself, if that's still in office. Or else any other that is.
fn leader_to_follow(me: SiteId, own: Advert, heard: [Advert?]) -> SiteId? {
  if own.stance is :follows(leader) {
    is_staying = if leader == me {
      majority_says(heard, advert => advert.backs(me))
    } else {
      holds_office(leader, heard)
    }

    if is_staying { return leader }
  }

  for site in 0..heard.size {
    if site != me and holds_office(site, heard) { return site }
  }

  none
}

// The first-listed site with a majority that doesn't give way, or else the first that does, since
// somebody has to lead (rule 1). Every majority includes a site that hears the mine's best choice.
// So once the links settle, that's the only one that can collect enough nominations.
fn nominee(me: SiteId, heard: [Advert?]) -> SiteId? {
  claim if result is some(pick) { pick < heard.size and is_eligible(pick, me, heard) }
  claim every site, slot in heard {
    if slot is some(advert) and is_eligible(site, me, heard) {
      result is some(pick)
        and heard[pick] is some(picked)
        and picked.place(pick, heard.size) <= advert.place(site, heard.size)
    }
  }

  first_eligible(me, heard, gives_way: false) else first_eligible(me, heard, gives_way: true)
}

fn first_eligible(me: SiteId, heard: [Advert?], gives_way: Bool) -> SiteId? {
  for site, slot in heard {
    if slot?.gives_way() == gives_way and is_eligible(site, me, heard) { return site }
  }

  none
}

// A site's own advert is a tick old. Going by that, it could nominate a rival for one tick, and so
// start two elections at once.
fn is_eligible(site: SiteId, me: SiteId, heard: [Advert?]) -> Bool {
  if site == me { return hears_majority(heard) }
  heard[site] is some(advert) and advert.reaches_majority
}

fn hears_majority(heard: [Advert?]) -> Bool { majority_says(heard, _ => true) }

// A leader may be out of this site's reach, but then any majority has one of its followers.
fn hears_vacancy(heard: [Advert?]) -> Bool {
  hears_majority(heard) and not heard.any(slot => slot?.stance is some(:follows(_)))
}

fn is_nominated(me: SiteId, heard: [Advert?]) -> Bool {
  majority_says(heard, advert => advert.nominates(me))
}

fn holds_office(site: SiteId, heard: [Advert?]) -> Bool {
  heard.get(site) is some(some(advert)) and advert.follows(site)
}

fn majority_says(heard: [Advert?], says: fn(Advert) -> Bool) -> Bool {
  is_majority(heard.count(slot => slot is some(advert) and says(advert)), heard.size)
}
