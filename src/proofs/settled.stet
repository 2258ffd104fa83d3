// Why an election that's over has exactly one winner, and what follows once the commits have
// spread.
part of settled

spec fn is_backing(adverts: [Advert], network: Network, me: Int, site: Int) -> Bool {
  network.is_linked(me, site)
    and adverts.get(site) is some(advert)
    and advert.stance is :follows(pick) | :nominates(pick)
    and pick == me
}

spec fn is_nominating(adverts: [Advert], network: Network, me: Int, site: Int) -> Bool {
  network.is_linked(me, site)
    and adverts.get(site) is some(advert)
    and advert.stance is :nominates(pick)
    and pick == me
}

spec fn backers(adverts: [Advert], network: Network, me: Int) -> Int {
  range_list(0, adverts.size).count(site => is_backing(adverts, network, me, site))
}

spec fn nominations(adverts: [Advert], network: Network, me: Int) -> Int {
  range_list(0, adverts.size).count(site => is_nominating(adverts, network, me, site))
}

spec fn is_in_office(adverts: [Advert], site: Int) -> Bool {
  adverts.get(site) is some(advert) and advert.stance is :follows(leader) and leader == site
}

// What the claims of `next_advert` say of an advert that repeats itself.
spec fn is_steady(me: Int, adverts: [Advert], network: Network) -> Bool {
  own = adverts.get(me) else return false
  own.reaches_majority == network.has_majority(me) and match own.stance {
    :follows(leader) => network.is_linked(me, leader)
      and is_in_office(adverts, leader)
      and (leader != me
        or (own.reaches_majority and 2 * backers(adverts, network, me) > adverts.size))
    else => (not own.nominates(me) or 2 * nominations(adverts, network, me) <= adverts.size)
      and every site, advert in adverts {
        if network.is_linked(me, site) {
          not is_in_office(adverts, site)
            and if advert.reaches_majority {
              own.stance is :nominates(pick)
                and pick < adverts.size
                and adverts[pick].reaches_majority
                and adverts[pick].place(pick, adverts.size) <= advert.place(site, adverts.size)
            }
        }
      }
  }
}

proof fn count_heard(me: Int, heard: [Advert?], adverts: [Advert], network: Network) {
  require heard.size == adverts.size, adverts.size == network.site_count
  require every site, slot in heard {
    if network.is_linked(me, site) { slot == adverts[site] } else { slot is none }
  }

  claim network.has_majority(me) == (2 * heard.count(slot => slot is not none) > heard.size)
  claim backers(adverts, network, me)
    == heard.count(slot => slot is some(advert) and advert.backs(me))
  claim nominations(adverts, network, me)
    == heard.count(slot => slot is some(advert) and advert.nominates(me))
}

spec fn is_over(adverts: [Advert], network: Network) -> Bool {
  adverts.size == network.site_count
    and every site in 0..adverts.size { is_steady(site, adverts, network) }
}

// With nobody in office, the best-placed site with a majority is nominated by all of its neighbors.
proof fn someone_holds_office(adverts: [Advert], network: Network) {
  require is_over(adverts, network)
  claim if any site in 0..adverts.size { network.has_majority(site) } {
    any site in 0..adverts.size { is_in_office(adverts, site) }
  }

  spec first_ready =
    adverts.find_where(advert => advert.reaches_majority and not advert.gives_way())
  if (first_ready else adverts.find_where(advert => advert.reaches_majority)) is some(first) {
    if every site in 0..adverts.size { not is_in_office(adverts, site) } {
      prove every site in 0..adverts.size {
        if network.is_linked(first, site) { is_nominating(adverts, network, first, site) }
      }

      prove 2 * nominations(adverts, network, first) > adverts.size
    }
  }
}

// Two majorities share a site, which can't back both.
proof fn only_one_holds_office(adverts: [Advert], network: Network) {
  require is_over(adverts, network)
  claim every a in 0..adverts.size {
    every b in 0..adverts.size {
      if is_in_office(adverts, a) and is_in_office(adverts, b) { a == b }
    }
  }
}

proof fn as_many_are_the_same(sites: Cluster) {
  claim every a in sites.sites {
    every b in sites.sites {
      if a.replica.committed == b.replica.committed {
        a.replica.committed_entries() == b.replica.committed_entries()
      }
    }
  }

  prove every a in sites.sites {
    every b in sites.sites {
      every at in 0..min(a.replica.committed, b.replica.committed) {
        a.replica.log[at] == b.replica.log[at]
      }
    }
  } by {
    cluster.committed_entries_agree(sites, a.replica, b.replica, at)
  }
}

proof fn committed_tallies_are_answered(world: Mine) {
  claim every site in world.sites() {
    every entry in world.observer.committed_entries {
      if site.replica.committed == world.observer.committed_entries.size
          and entry.origin == site.me
          and entry.tally() is some(tally) {
        site.reader.has_answered(tally)
      }
    }
  }

  prove every site in world.sites() {
    if site.replica.committed == world.observer.committed_entries.size {
      site.reader.seen == world.observer.committed_entries
    }
  } by {
    observer.agrees_with_reported(world.cluster, site.replica, world.observer.committed_entries)
  }
}
