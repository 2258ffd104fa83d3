// Train loads, and how they get from the site where they're entered to the leader.
import ./quorum { SiteId }

// Two loads may have the same label. A load is known by the site where it was entered, and by its
// number, which counts from 0 among that site's loads.
pub data Load { origin: SiteId, number: Size, label: Text }

// Every load that a site has heard of, committed or not. Sites copy these to their neighbors, so a
// load finds the leader by any path, and outlives a leader that never committed it.
//
// Each origin's loads are kept in order with no gaps, so one count per origin says what's known.
pub type Inbox { by_origin: List<List<Load>> }

pub fn Inbox.new(site_count: Size) -> Inbox {
  Inbox { by_origin: List.filled(site_count, List<Load>()) }
}

// Only the origin's own inbox may number a new load.
pub fn Inbox.enter(edit self, origin: SiteId, label: Str) {
  @add(Load { origin, number: @by_origin[origin].size, label })
}

// Ignores a repeat, and a load that has overtaken an earlier one, which will be sent again.
pub fn Inbox.add(edit self, take load: Load) {
  edit known = @by_origin[load.origin]
  if load.number == known.size { known.push(load) }
}

pub fn Inbox.counts(self) -> List<Size> { @by_origin.map(known => known.size) }

// The loads that are lacking in an inbox or a log that has these counts.
pub fn Inbox.beyond(self, counts: [Size]) -> List<Load> {
  var lacking = List<Load>()
  for origin, known in @by_origin {
    if counts[origin] < known.size { lacking.extend(known[counts[origin]..]) }
  }

  lacking
}

// How many loads the log has from each origin.
pub fn count_by_origin(log: [Load], site_count: Size) -> List<Size> {
  var counts = List.filled(site_count, Size(0))
  for load in log { counts[load.origin] += 1 }
  counts
}
