// What it means for a mine to have settled, how long that may take, and what's true of one that
// has. This is judged from outside, since no site can tell.
part proofs/settled

import ./cluster { Cluster }
import ./election { Advert }
import ./entries
import ./mine { Mine }
import ./network { Network }
import ./observer
import ./quorum { SiteId }

// How long after the last change the commits should be over. That allows for a few elections in a
// row, and for an entry that has to pass through every site.
pub fn settling_ticks(site_count: Size) -> Int { 60 + network.max_delay * site_count }

// How much longer the commits may take to reach every site. To cross one link they can need three
// packets: a beacon, a better log in return, and then the commits. Neither time is proved, so each
// run checks that the mine has settled.
pub fn spreading_ticks(site_count: Size) -> Int { 3 * network.max_delay * site_count }

// Whether nothing is left to happen: the election is over, the entries and the commits have spread,
// and any winner is working and has committed all that it knows of.
pub fn is_settled(world: Mine) -> Bool {
  // Rule 1. If some site can reach a majority, then such a site leads, and no other holds office.
  claim if result and any site in world.sites() { world.network.has_majority(site.me) } {
    any leader in world.sites() {
      leader.is_leading()
        and world.network.has_majority(leader.me)
        and every other in world.sites() { other.me == leader.me or not other.holds_office() }
    }
  }

  // Rule 6. Every entry whose site has a path to the leader is committed.
  claim every path: List<SiteId> {
    if result
        and world.network.is_path(path)
        and world.sites()[path[path.size - 1]].holds_office() {
      every entry in world.cluster.entered {
        entry.origin != path[0] or world.observer.committed_entries.has(entry)
      }
    }
  }

  // Rule 7. Any two sites with a path between them know of the same committed entries.
  claim every path: List<SiteId> {
    if result and world.network.is_path(path) {
      world.sites()[path[0]].replica.committed_entries()
        == world.sites()[path[path.size - 1]].replica.committed_entries()
    }
  }

  // Rule 6 again. Every tally whose site has a path to the leader is answered.
  claim every path: List<SiteId> {
    if result
        and world.network.is_path(path)
        and world.sites()[path[path.size - 1]].holds_office() {
      every entry in world.cluster.entered {
        if entry.origin == path[0] and entry.tally() is some(tally) {
          world.sites()[path[0]].reader.has_answered(tally)
        }
      }
    }
  }

  proof as_many_are_the_same(world.cluster)
  proof committed_tallies_are_answered(world)
  known = world.sites().map(site => {
    Known { heard_of: site.inbox.counts(), committed: site.replica.committed }
  })

  if not is_election_over(world.sites().map(site => site.advert), world.network) { return false }
  if not has_news_spread(known, world.network) { return false }

  leader = world.sites().find_where(site => site.holds_office()) else return true
  proof mine.committed_is_in_order(world)
  prove every entry in world.cluster.entered {
    world.observer.committed_entries.has(entry)
      == (entry.number < entries.count_from(entry.origin, world.observer.committed_entries))
  } by {
    entries.count_says_which(world.observer.committed_entries, world.cluster.entered, entry)
  }

  // The counts needn't be equal, since an entry can reach a log and never reach that site's inbox.
  committed = entries.count_by_origin(world.observer.committed_entries, known.size)
  world.working_leader() == leader
    and (every origin, count in known[leader].heard_of { count <= committed[origin] })
    and known[leader].committed == world.observer.committed_entries.size
}

// Whether each site, hearing just the sites that it's linked to, would repeat its advert.
fn is_election_over(adverts: [Advert], network: Network) -> Bool {
  require adverts.size == network.site_count

  // Rule 1. If some site can reach a majority, then one holds office.
  claim if result and any site in 0..adverts.size { network.has_majority(site) } {
    any site, advert in adverts { advert.follows(site) }
  }

  // It can reach a majority, it's the only one, and all its neighbors follow it.
  claim every leader, own in adverts {
    if result and own.follows(leader) {
      network.has_majority(leader) and every site, advert in adverts {
        advert.follows(leader) == network.is_linked(site, leader)
          and (site == leader or not advert.follows(site))
      }
    }
  }

  for me in 0..adverts.size {
    if not would_repeat(me, adverts, network) { return false }
  }

  proof someone_holds_office(adverts, network)
  proof only_one_holds_office(adverts, network)
  true
}

fn would_repeat(me: SiteId, adverts: [Advert], network: Network) -> Bool {
  require me < adverts.size, adverts.size == network.site_count
  claim if result { is_steady(me, adverts, network) }

  heard: List<Advert?> = List.filled_by(adverts.size, site => {
    if network.reaches(me, site) { adverts[site] } else { none }
  })

  proof count_heard(me, heard, adverts, network)
  election.next_advert(me, heard) == adverts[me]
}

// How much a site knows: how many entries it has heard of from each origin, and how many are
// committed.
data Known { heard_of: List<Size>, committed: Size }

// Whether any two sites that are linked know as much as each other.
fn has_news_spread(known: [Known], network: Network) -> Bool {
  require known.size == network.site_count
  claim every path: List<SiteId> {
    if result and network.is_path(path) { known[path[0]] == known[path[path.size - 1]] }
  }

  for a in 0..known.size {
    invariant every done in 0..a {
      every b in 0..known.size {
        if network.is_linked(done, b) { known[done] == known[b] }
      }
    }

    for b in 0..known.size {
      if network.reaches(a, b) and known[a] != known[b] { return false }
    }
  }

  true
}
