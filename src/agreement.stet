// The proof that the replicas agree. The command doesn't use this module.
//
// A Cluster runs the real Replica code with no election and no network. Any site may take any step
// at any time, on any status or piece that a site could ever have sent. That covers every way in
// which packets can be lost, repeated, delayed or reordered.
part proofs/agreement

import ./loads { Load }
import ./quorum { SiteId }
import ./replica { Ballot, Replica, Status }

pub type Cluster {
  pub readonly sites: List<Replica>,
  pub readonly past: List<Replica>,  // Every state that any site has been in, up to now.
}
  claim is_sound(@sites, @past)

// No two sites ever hold different committed loads at the same position, even at different times.
pub proof fn committed_loads_agree(cluster: Cluster, a: Replica, b: Replica, at: Size) {
  require cluster.past.has(a), cluster.past.has(b), at < a.committed, at < b.committed
  claim a.log[at] == b.log[at]

  if a.log_ballot < b.log_ballot { later_log_has_it(cluster.sites, cluster.past, a, b, at) }
  if b.log_ballot < a.log_ballot { later_log_has_it(cluster.sites, cluster.past, b, a, at) }
}

// A leader, which is the only kind of site that can add a load, holds every load that was committed
// under its ballot or an earlier one, each in its place.
pub proof fn leader_has_committed_loads(cluster: Cluster, site: SiteId, other: Replica, at: Size) {
  require site < cluster.sites.size, cluster.sites[site].is_leading()
  require cluster.past.has(other), other.log_ballot <= cluster.sites[site].log_ballot
  require at < other.committed
  claim at < cluster.sites[site].log.size and cluster.sites[site].log[at] == other.log[at]

  if other.log_ballot < cluster.sites[site].log_ballot {
    later_log_has_it(cluster.sites, cluster.past, other, cluster.sites[site], at)
  }
}

// There's a slot for each site, and each report is a status that its site once had.
spec fn are_genuine(reports: [Status?], site_count: Int, past: [Replica]) -> Bool {
  reports.size == site_count and every site, report in reports {
    if report is some(status) {
      any state in past { state.me == site and state.status() == status }
    }
  }
}

pub fn Cluster.new(site_count: Size) -> Cluster {
  sites = List.filled_by(site_count, me => Replica(me))
  Cluster { sites, past: sites }
}

pub fn Cluster.promise(edit self, site: SiteId, ballot: Ballot) {
  var next = copy @sites[site]
  next.promise(ballot)
  proof promising_is_sound(@sites, @past, next)
  @record(next)
}

pub fn Cluster.stand(edit self, site: SiteId, reports: [Status?]) {
  var next = copy @sites[site]
  next.stand(reports)
  proof promising_is_sound(@sites, @past, next)
  @record(next)
}

pub fn Cluster.try_to_lead(edit self, site: SiteId, reports: [Status?]) {
  proved require are_genuine(reports, @sites.size, @past)

  var next = copy @sites[site]
  if not next.try_to_lead(reports) { return }
  proof leading_is_sound(@sites, @past, next, reports)
  @record(next)
}

pub fn Cluster.append(edit self, site: SiteId, load: Load) {
  var next = copy @sites[site]
  next.append(load)
  proof appending_is_sound(@sites, @past, next, load)
  @record(next)
}

pub fn Cluster.count_votes(edit self, site: SiteId, reports: [Status?]) {
  proved require are_genuine(reports, @sites.size, @past)

  var next = copy @sites[site]
  next.count_votes(reports)
  proof committing_is_sound(@sites, @past, next, reports)
  @record(next)
}

// The piece comes from any past state, and may have been cut for any status at all.
pub fn Cluster.adopt(edit self, site: SiteId, sender_state: Size, cut_for: Status) {
  sender = @past[sender_state]
  piece = sender.piece_for(cut_for) else return
  var next = copy @sites[site]
  next.adopt(piece)
  if next == @sites[site] { return }
  proof adopting_is_sound(@sites, @past, next, sender)
  @record(next)
}

fn Cluster.record(edit self, next: Replica) {
  proved require next.me < @sites.size
  proved require is_sound(@sites.with_item_at(next.me, next), @past + [next])

  @sites[next.me] = next
  @past.push(next)
}
