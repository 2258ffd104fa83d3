// Train loads, and how they get from the site where they're entered to the leader.
part proofs/loads

import ./quorum { SiteId }

// Two loads may have the same label. A load is known by the site where it was entered, and by its
// number, which counts from 0 among that site's loads.
pub data Load { origin: SiteId, number: Size, label: Text }

pub spec fn count_from(origin: Int, loads: [Load]) -> Int {
  loads.count(load => load.origin == origin)
}

// Each origin's loads are numbered 0, 1, 2 and so on, with no gap and no repeat.
pub spec fn is_in_order(loads: [Load]) -> Bool {
  opaque
  every at, load in loads { load.number == count_from(load.origin, loads[..at]) }
}

pub spec fn are_among(some_loads: [Load], all_loads: [Load]) -> Bool {
  every load in some_loads { all_loads.has(load) }
}

pub spec fn are_counts_of(counts: [Size], loads: [Load]) -> Bool {
  every origin, count in counts { count == count_from(origin, loads) }
}

// Each origin's loads are numbered from its count on, with no gap and no repeat.
pub spec fn continues(counts: [Size], loads: [Load]) -> Bool {
  opaque
  every at, load in loads {
    load.origin < counts.size
      and load.number == counts[load.origin] + count_from(load.origin, loads[..at])
  }
}

// Every load that a site has heard of, committed or not. Sites copy these to their neighbors, so a
// load finds the leader by any path, and outlives a leader that never committed it.
//
// Each origin's loads are kept in order with no gaps, so one count per origin says what's known.
pub type Inbox { by_origin: List<List<Load>> }
  claim every origin, known in @by_origin {
    every number, load in known { load.origin == origin and load.number == number }
  }

pub spec fn Inbox.site_count(self) -> Int { @by_origin.size }

pub spec fn Inbox.count(self, origin: Int) -> Int { @by_origin.get(origin)?.size else 0 }

pub spec fn Inbox.has(self, load: Load) -> Bool {
  load.number < @count(load.origin) and @by_origin[load.origin][load.number] == load
}

pub fn Inbox.new(site_count: Size) -> Inbox {
  claim result.site_count() == site_count, every origin: Int { result.count(origin) == 0 }

  Inbox { by_origin: List.filled(site_count, List<Load>()) }
}

// Only the origin's own inbox may number a new load.
pub fn Inbox.enter(edit self, origin: SiteId, label: Str) -> Load {
  claim result.origin == origin, result.number == (old self).count(origin), result.label == label
  claim @site_count() == (old self).site_count()
  claim every other: Load { @has(other) == ((old self).has(other) or other == result) }
  claim @count(origin) == (old self).count(origin) + 1

  load = Load { origin, number: @by_origin[origin].size, label }
  @add(load)
  load
}

// Ignores a repeat, and a load that has overtaken an earlier one, which will be sent again.
pub fn Inbox.add(edit self, take load: Load) {
  spec is_next = (old load).number == (old self).count((old load).origin)
  claim @site_count() == (old self).site_count()
  claim every other: Load {
    @has(other) == ((old self).has(other) or (other == load and is_next))
  }

  claim every origin: Int {
    @count(origin) == (old self).count(origin) + Int(origin == load.origin and is_next)
  }

  edit known = @by_origin[load.origin]
  if load.number == known.size { known.push(load) }
}

pub fn Inbox.counts(self) -> List<Size> {
  claim result.size == @site_count(), every origin, count in result { count == @count(origin) }

  @by_origin.map(known => known.size)
}

// The loads that are lacking in an inbox or a log that has these counts.
pub fn Inbox.beyond(self, counts: [Size]) -> List<Load> {
  require counts.size == @by_origin.size
  claim continues(counts, result)
  claim every load: Load {
    result.has(load) == (@has(load) and load.number >= counts[load.origin])
  }

  var lacking = List<Load>()
  for origin, known in @by_origin {
    invariant every load: Load {
      lacking.has(load)
        == (load.origin < origin and @has(load) and load.number >= counts[load.origin])
    }

    if counts[origin] < known.size {
      proof run_continues(counts, lacking, origin, known[counts[origin]..])
      lacking.extend(known[counts[origin]..])
    }
  }

  lacking
}

// The loads that were entered but aren't in the log, in the order that they were entered.
pub fn missing_from(log: [Load], entered: [Load], site_count: Size) -> List<Load> {
  proved require is_in_order(log), is_in_order(entered), are_among(log, entered)
  proved require every load in entered { load.origin < site_count }
  claim result == entered.filter(load => not log.has(load))

  counts = count_by_origin(log, site_count)
  prove every load in entered { log.has(load) == (load.number < counts[load.origin]) } by {
    count_says_which(log, entered, load)
  }

  entered.filter(load => load.number >= counts[load.origin])
}

// How many loads the log has from each origin.
pub fn count_by_origin(log: [Load], site_count: Size) -> List<Size> {
  claim result.size == site_count, are_counts_of(result, log)

  var counts = List.filled(site_count, Size(0))
  for load in log { counts[load.origin] += 1 }

  counts
}
