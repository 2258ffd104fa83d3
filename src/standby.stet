// What standby does to an election. A site on standby *gives way*: it comes after every site that
// doesn't, and even with a majority of nominations it *waits* before it takes office. It stops
// giving way once office has been *vacant* for too long, and then stands as if it were ready.
import ./election { Advert, is_heard_in_office, next_advert }
import ./quorum { SiteId }

// A site that gives way waits this long, so that it can't win just by being heard before a ready
// site is.
pub const max_ticks_waited = 9

// It gives way for this long. An election over steady links is over well before that.
pub const max_ticks_vacant = 30

// That count starts over after a pause this long. So neither a short outage nor a winner that falls
// at once sets it back.
pub const max_ticks_paused = 15

// What a site on standby counts, each up to its limit above. A tick of being ready clears them all.
pub data Clocks {
  ticks_waited: u8 = 0,  // Ticks in a row in which only the wait has kept it from office.
  ticks_vacant: u8 = 0,  // Ticks in which it has heard a majority, and of no leader.
  ticks_paused: u8 = 0,  // Ticks since the last of those.
}

pub fn Clocks.next(self, is_waiting: Bool, is_vacant: Bool) -> Clocks {
  ticks_waited = if is_waiting { @ticks_waited + 1 } else { 0 }
  if is_vacant {
    return Clocks { ticks_waited, ticks_vacant: u8(min(Int(@ticks_vacant) + 1, max_ticks_vacant)) }
  }

  ticks_paused = Int(@ticks_paused) + 1
  if @ticks_vacant == 0 or ticks_paused >= max_ticks_paused { return Clocks { ticks_waited } }
  Clocks { ticks_waited, ticks_vacant: @ticks_vacant, ticks_paused: u8(ticks_paused) }
}

// The claims below are about any one decision of the site `me`, whose last advert was `own`.

// No election puts a site on standby, or takes it off.
pub proof fn election_leaves_standby_alone(me: SiteId, own: Advert, heard: [Advert?]) {
  require me < heard.size, heard[me] == own
  claim next_advert(me, heard).is_on_standby == own.is_on_standby
}

// A site that gives way doesn't take office while it hears one that could and doesn't give way, or
// before it has waited for one.
pub proof fn giving_way_comes_before_office(me: SiteId, own: Advert, heard: [Advert?]) {
  require me < heard.size, heard[me] == own, own.gives_way(), not is_heard_in_office(me, heard)
  claim if next_advert(me, heard).follows(me) {
    (every slot in heard {
      if slot is some(advert) and advert.reaches_majority { advert.gives_way() }
    }) and (heard.size == 1 or own.clocks.ticks_waited >= max_ticks_waited)
  }
}

pub proof fn wait_is_counted(me: SiteId, own: Advert, heard: [Advert?]) {
  require me < heard.size, heard[me] == own

  // A site that nominates itself and has a majority of nominations counts off a tick of its wait.
  spec next = next_advert(me, heard)
  spec nominations = heard.count(slot => slot is some(advert) and advert.nominates(me))
  spec could_win = next.nominates(me) and 2 * nominations > heard.size
  claim if could_win {
    own.clocks.ticks_waited < next.clocks.ticks_waited <= max_ticks_waited
  }

  // The wait counts one tick at a time, and starts over after any other tick.
  claim if next.clocks.ticks_waited > 0 {
    could_win and next.clocks.ticks_waited == own.clocks.ticks_waited + 1
  }
}

// Rule 12. Each tick in which a site on standby hears a majority, and of no leader, takes it one
// nearer its limit. No other tick does, and only a long run of them sets it back.
pub proof fn vacancy_is_counted(me: SiteId, own: Advert, heard: [Advert?]) {
  require me < heard.size, heard[me] == own, own.is_on_standby

  spec next = next_advert(me, heard)
  spec hears_of_leader = any slot in heard { slot is some(advert) and advert.stance is :follows(_) }
  claim if next.reaches_majority and not hears_of_leader {
    next.clocks.ticks_vacant == min(own.clocks.ticks_vacant + 1, max_ticks_vacant)
      and next.clocks.ticks_paused == 0
  } else if own.clocks.ticks_vacant > 0 and own.clocks.ticks_paused + 1 < max_ticks_paused {
    next.clocks.ticks_vacant == own.clocks.ticks_vacant
      and next.clocks.ticks_paused == own.clocks.ticks_paused + 1
  } else {
    next.clocks.ticks_vacant == 0 and next.clocks.ticks_paused == 0
  }
}
