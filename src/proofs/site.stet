// Lemmas for the claims of a Site.
part of site

// A site's reports leave out the neighbors that are silent, so they never count for too much.
proof fn count_reports(site: Site, reports: [Status?], test: fn(Status?) -> Bool) {
  require reports.size == site.contacts.size, not test(none)
  require every peer, report in reports {
    peer == site.me or report is none or report == site.last_beacon(peer)?.status
  }

  claim if 2 * reports.count(test) > reports.size { site.has_majority_report(test) }

  quorum.count_by_index(
    reports,
    test,
    peer => peer == site.me or test(site.last_beacon(peer)?.status),
  )
}
