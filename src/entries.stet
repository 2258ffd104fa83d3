// The entries of the log, which are loads and tallies, and how they get from the site where they're
// entered to the leader.
part proofs/entries

import ./quorum { SiteId }

pub type Content = load(label: Text) | tally(asked_at: Size)

// Two loads may have the same label. An entry is known by the site where it was entered, and by its
// number, which counts from 0 among that site's entries.
pub data Entry { origin: SiteId, number: Size, content: Content }

// An entry that's known to be of one kind.
pub data Load { origin: SiteId, number: Size, label: Text }
pub data Tally { origin: SiteId, number: Size, asked_at: Size }

pub fn Entry.is_load(self) -> Bool { @content is :load(_) }

pub fn Entry.load(self) -> Load? {
  :load(label) = @content else return none
  Load { origin: @origin, number: @number, label }
}

pub fn Entry.tally(self) -> Tally? {
  :tally(asked_at) = @content else return none
  Tally { origin: @origin, number: @number, asked_at }
}

pub fn loads_in(log: [Entry]) -> List<Load> { log.filter_map(entry => entry.load()) }

pub fn count_loads(log: [Entry]) -> Size { log.count(entry => entry.is_load()) }

pub spec fn count_from(origin: Int, entries: [Entry]) -> Int {
  entries.count(entry => entry.origin == origin)
}

// Each origin's entries are numbered 0, 1, 2 and so on, with no gap and no repeat.
pub spec fn is_in_order(entries: [Entry]) -> Bool {
  opaque
  every at, entry in entries { entry.number == count_from(entry.origin, entries[..at]) }
}

pub spec fn are_among(some_entries: [Entry], all_entries: [Entry]) -> Bool {
  every entry in some_entries { all_entries.has(entry) }
}

pub spec fn are_counts_of(counts: [Size], entries: [Entry]) -> Bool {
  every origin, count in counts { count == count_from(origin, entries) }
}

// Each origin's entries are numbered from its count on, with no gap and no repeat.
pub spec fn continues(counts: [Size], entries: [Entry]) -> Bool {
  opaque
  every at, entry in entries {
    entry.origin < counts.size
      and entry.number == counts[entry.origin] + count_from(entry.origin, entries[..at])
  }
}

// Every entry that a site has heard of, committed or not. Sites copy each to their neighbors, so
// it finds the leader by any path, and outlives a leader that never committed it.
//
// Each origin's entries are kept in order with no gaps, so one count per origin says what's known.
pub type Inbox { by_origin: List<List<Entry>> }
  claim every origin, known in @by_origin {
    every number, entry in known { entry.origin == origin and entry.number == number }
  }

pub spec fn Inbox.site_count(self) -> Int { @by_origin.size }

pub spec fn Inbox.count(self, origin: Int) -> Int { @by_origin.get(origin)?.size else 0 }

pub spec fn Inbox.has(self, entry: Entry) -> Bool {
  entry.number < @count(entry.origin) and @by_origin[entry.origin][entry.number] == entry
}

pub fn Inbox.new(site_count: Size) -> Inbox {
  claim result.site_count() == site_count, every origin: Int { result.count(origin) == 0 }

  Inbox { by_origin: List.filled(site_count, List<Entry>()) }
}

// Only the origin's own inbox may number a new entry.
pub fn Inbox.enter(edit self, origin: SiteId, content: Content) -> Entry {
  claim result.origin == origin,
    result.number == (old self).count(origin),
    result.content == content
  claim @site_count() == (old self).site_count()
  claim every other: Entry { @has(other) == ((old self).has(other) or other == result) }
  claim @count(origin) == (old self).count(origin) + 1

  entry = Entry { origin, number: @by_origin[origin].size, content }
  @add(entry)
  entry
}

// Ignores a repeat, and an entry that has overtaken an earlier one, which will be sent again.
pub fn Inbox.add(edit self, take entry: Entry) {
  spec is_next = (old entry).number == (old self).count((old entry).origin)
  claim @site_count() == (old self).site_count()
  claim every other: Entry {
    @has(other) == ((old self).has(other) or (other == entry and is_next))
  }

  claim every origin: Int {
    @count(origin) == (old self).count(origin) + Int(origin == entry.origin and is_next)
  }

  edit known = @by_origin[entry.origin]
  if entry.number == known.size { known.push(entry) }
}

pub fn Inbox.counts(self) -> List<Size> {
  claim result.size == @site_count(), every origin, count in result { count == @count(origin) }

  @by_origin.map(known => known.size)
}

// The entries that are lacking in an inbox or a log that has these counts.
pub fn Inbox.beyond(self, counts: [Size]) -> List<Entry> {
  require counts.size == @by_origin.size
  claim continues(counts, result)
  claim every entry: Entry {
    result.has(entry) == (@has(entry) and entry.number >= counts[entry.origin])
  }

  var lacking = List<Entry>()
  for origin, known in @by_origin {
    invariant every entry: Entry {
      lacking.has(entry)
        == (entry.origin < origin and @has(entry) and entry.number >= counts[entry.origin])
    }

    if counts[origin] < known.size {
      proof run_continues(counts, lacking, origin, known[counts[origin]..])
      lacking.extend(known[counts[origin]..])
    }
  }

  lacking
}

// The entries that were entered but aren't in the log, in the order that they were entered.
pub fn missing_from(log: [Entry], entered: [Entry], site_count: Size) -> List<Entry> {
  proved require is_in_order(log), is_in_order(entered), are_among(log, entered)
  proved require every entry in entered { entry.origin < site_count }
  claim result == entered.filter(entry => not log.has(entry))

  counts = count_by_origin(log, site_count)
  prove every entry in entered { log.has(entry) == (entry.number < counts[entry.origin]) } by {
    count_says_which(log, entered, entry)
  }

  entered.filter(entry => entry.number >= counts[entry.origin])
}

// How many entries the log has from each origin.
pub fn count_by_origin(log: [Entry], site_count: Size) -> List<Size> {
  claim result.size == site_count, are_counts_of(result, log)

  var counts = List.filled(site_count, Size(0))
  for entry in log { counts[entry.origin] += 1 }

  counts
}
