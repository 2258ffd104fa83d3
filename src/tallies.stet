// How a site answers its tallies. A tally is an entry of the log, and its answer counts the loads
// that stand before it, once the site knows it to be committed.
//
// Its place in the log is what makes it trustworthy. It's entered after all that was committed when
// it was asked, so it can only be logged after that. And each site's entries are logged in order.
import ./entries { Entry, Tally }
import ./quorum { SiteId }

// `loads_from` has a count for each site, of its loads that stand before `position` in the log.
pub data Answer { tally: Tally, position: Size, loads_from: List<Size> }

pub spec fn are_load_counts_of(counts: [Size], log: [Entry]) -> Bool {
  every origin, count in counts {
    count == log.count(entry => entry.origin == origin and entry.content is :load(_))
  }
}

pub spec fn Answer.is_read_from(self, log: [Entry]) -> Bool {
  @position < log.size
    and log[@position].tally() == @tally
    and are_load_counts_of(@loads_from, log[..@position])
}

// Reads a site's committed entries, each once, so an answer costs no more as the log grows.
pub type Reader {
  pub readonly me: SiteId,
  pub readonly answers: List<Answer> = [],
  pub readonly seen: ProofOnly<List<Entry>> = proof_only([]),
  position: Size = 0,
  loads_from: List<Size>,
}
  claim @position == @seen.size and are_load_counts_of(@loads_from, @seen)

  // The answers are to this site's own tallies, each once and in the log's order. None is missed.
  claim every answer in @answers { answer.tally.origin == @me and answer.is_read_from(@seen) }
  claim every answer in @answers { answer.loads_from.size == @loads_from.size }
  claim every later, answer in @answers {
    every earlier in 0..later { @answers[earlier].position < answer.position }
  }
  claim every at, entry in @seen {
    if entry.origin == @me and entry.content is :tally(_) {
      any answer in @answers { answer.position == at }
    }
  }

  // An answer is never taken back.
  claim every method { (old @answers).is_prefix_of(@answers) }

pub spec fn Reader.site_count(self) -> Int { @loads_from.size }

pub spec fn Reader.has_answered(self, tally: Tally) -> Bool {
  any answer in @answers { answer.tally == tally }
}

pub spec fn Reader.has_answered_in_order(self) -> Bool {
  every later, answer in @answers {
    every earlier in 0..later { @answers[earlier].tally.number < answer.tally.number }
  }
}

pub fn Reader.new(me: SiteId, site_count: Size) -> Reader {
  Reader { me, loads_from: List.filled(site_count, Size(0)) }
}

// Reads the entries that have been committed since the last call.
pub fn Reader.read_new_entries(edit self, committed_entries: [Entry]) {
  proved require @seen.is_prefix_of(committed_entries)
  claim @seen == committed_entries, @me == old @me, @site_count() == (old self).site_count()

  while @position < committed_entries.size { @read(committed_entries[@position]) }
}

pub fn Reader.answer_to(self, tally: Tally) -> read Answer? {
  proved require @has_answered_in_order()
  claim (result is not none) == @has_answered(tally)
  claim if result is some(answer) { answer.tally == tally and @answers.has(answer) }

  at = @answers.partition_point(answer => answer.tally.number < tally.number)
  if at < @answers.size and @answers[at].tally == tally { @answers[at] } else { none }
}

fn Reader.read(edit self, entry: Entry) {
  claim @seen == old @seen + [entry], @me == old @me, @site_count() == (old self).site_count()

  if entry.is_load() { @loads_from[entry.origin] += 1 }
  if entry.origin == @me and entry.tally() is some(tally) {
    @answers.push(Answer { tally, position: @position, loads_from: @loads_from })
  }

  @position += 1
  @seen = proof_only(@seen + [entry])
}
