// Lemmas about lists of entries that are in order.
part of entries

proof fn run_continues(counts: [Size], earlier: [Entry], origin: Int, run: [Entry]) {
  require continues(counts, earlier), 0 <= origin < counts.size
  require every entry in earlier { entry.origin != origin }
  require every at, entry in run {
    entry.origin == origin and entry.number == counts[origin] + at
  }

  claim continues(counts, earlier + run)
}

pub proof fn stays_in_order(log: [Entry], counts: [Size], added: [Entry]) {
  require are_counts_of(counts, log), continues(counts, added)
  claim if is_in_order(log) { is_in_order(log + added) }
}

// An origin's entries stand in the order of their numbers, which are below its count.
pub proof fn numbers_rise(log: [Entry]) {
  require is_in_order(log)
  claim every entry in log { entry.number < count_from(entry.origin, log) }
  claim every later, b in log {
    every earlier in 0..later {
      log[earlier].origin != b.origin or log[earlier].number < b.number
    }
  }

  prove every later, b in log {
    every earlier in 0..later {
      log[earlier].origin != b.origin or log[earlier].number < b.number
    }
  } by {
    counts_past(log, earlier, later)
  }
}

proof fn counts_past(log: [Entry], at: Int, end: Int) {
  require 0 <= at < end <= log.size
  claim count_from(log[at].origin, log[..at]) < count_from(log[at].origin, log[..end])
}

// Every number below an origin's count is taken.
pub proof fn has_number(log: [Entry], origin: Int, number: Int) {
  require is_in_order(log), 0 <= number < count_from(origin, log)
  claim any entry in log { entry.origin == origin and entry.number == number }
  decreases log.size

  spec earlier = log[..log.size - 1]
  if number < count_from(origin, earlier) { has_number(earlier, origin, number) }
}

pub proof fn start_is_in_order(start: [Entry], log: [Entry]) {
  require is_in_order(log), start.is_prefix_of(log)
  claim is_in_order(start)
}

// So an origin's count is enough to say which of its entries a log has.
pub proof fn count_says_which(log: [Entry], entered: [Entry], entry: Entry) {
  require is_in_order(log), is_in_order(entered), are_among(log, entered), entered.has(entry)
  claim log.has(entry) == (entry.number < count_from(entry.origin, log))

  numbers_rise(log)
  numbers_rise(entered)
  if entry.number < count_from(entry.origin, log) { has_number(log, entry.origin, entry.number) }
}

pub proof fn number_is_count(log: [Entry], at: Size) {
  require is_in_order(log), at < log.size
  claim log[at].number == count_from(log[at].origin, log[..at])
}
