// What it means for a mine to have settled, and what's true of one that has. This is the observer's
// view: no site can tell.
part proofs/settled

import ./election { Advert }
import ./network { Network }
import ./quorum { SiteId }

// Whether each site, hearing just the sites that it's linked to, would repeat its advert.
pub fn is_election_over(adverts: [Advert], network: Network) -> Bool {
  require adverts.size == network.site_count

  // Rule 1. If some site can reach a majority, then one holds office.
  claim if result and any site in 0..adverts.size { network.has_majority(site) } {
    any site, advert in adverts { advert.follows(site) }
  }

  // It can reach a majority, it's the only one, and all its neighbors follow it.
  claim every leader, own in adverts {
    if result and own.follows(leader) {
      network.has_majority(leader) and every site, advert in adverts {
        advert.follows(leader) == network.is_linked(site, leader)
          and (site == leader or not advert.follows(site))
      }
    }
  }

  for me in 0..adverts.size {
    if not would_repeat(me, adverts, network) { return false }
  }

  proof someone_holds_office(adverts, network)
  proof only_one_holds_office(adverts, network)
  true
}

fn would_repeat(me: SiteId, adverts: [Advert], network: Network) -> Bool {
  require me < adverts.size, adverts.size == network.site_count
  claim if result { is_steady(me, adverts, network) }

  heard: List<Advert?> = List.filled_by(adverts.size, site => {
    if network.reaches(me, site) { adverts[site] } else { none }
  })

  proof count_heard(me, heard, adverts, network)
  election.next_advert(me, heard) == adverts[me]
}

// How much a site knows: how many entries it has heard of from each origin, and how many are
// committed.
pub data Known { heard_of: List<Size>, committed: Size }

// Whether any two sites that are linked know as much as each other.
pub fn has_news_spread(known: [Known], network: Network) -> Bool {
  require known.size == network.site_count
  claim every path: List<SiteId> {
    if result and network.is_path(path) { known[path[0]] == known[path[path.size - 1]] }
  }

  for a in 0..known.size {
    invariant every done in 0..a {
      every b in 0..known.size {
        if network.is_linked(done, b) { known[done] == known[b] }
      }
    }

    for b in 0..known.size {
      if network.reaches(a, b) and known[a] != known[b] { return false }
    }
  }

  true
}
