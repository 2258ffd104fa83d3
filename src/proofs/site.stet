// Lemmas for the claims of a Site.
part of site

// A site's reports leave out the neighbors that are silent, so they never count for too much.
proof fn count_reports(site: Site, reports: [Status?], test: fn(Status?) -> Bool) {
  require reports.size == site.contacts.size, not test(none)
  require every peer, report in reports {
    peer == site.me or report is none or report == site.last_beacon(peer)?.status
  }

  claim if 2 * reports.count(test) > reports.size { site.has_majority_report(test) }

  count_by_index(reports, test, peer => peer == site.me or test(site.last_beacon(peer)?.status))
}

// Turns a count of slots into a count of sites.
proof fn count_by_index<T: Exact>(items: [T], by_item: fn(T) -> Bool, by_index: fn(Int) -> Bool) {
  require every at, item in items {
    if by_item(item) { by_index(at) }
  }

  claim items.count(by_item) <= range_list(0, items.size).count(by_index)
}

proof fn count_support(site: Site, heard: [Advert?], backs: fn(Advert) -> Bool) {
  require heard.size == site.site_count()
  require every peer, slot in heard {
    if site.hears_support(peer) { slot is some(advert) and backs(advert) }
  }

  claim range_list(0, heard.size).count(peer => site.hears_support(peer))
    <= heard.count(slot => slot is some(advert) and backs(advert))
}

// Whether the peer is heard, and could still come to vote under this site's ballot.
spec fn Site.is_possible_voter(self, peer: Int) -> Bool {
  peer == @me
    or (@contacts.get(peer) is some(some(last))
      and @beat - last.heard_at <= patience
      and if @replica.is_leading() {
        @replica.allows_vote(last.beacon.status.promised)
      } else {
        last.beacon.status.has_or_would_promise(@replica.promised)
      })
}
