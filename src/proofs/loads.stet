// Lemmas about lists of loads that are in order.
part of loads

proof fn run_continues(counts: [Size], earlier: [Load], origin: Int, run: [Load]) {
  require continues(counts, earlier), 0 <= origin < counts.size
  require every load in earlier { load.origin != origin }
  require every at, load in run { load.origin == origin and load.number == counts[origin] + at }
  claim continues(counts, earlier + run)
}

pub proof fn stays_in_order(log: [Load], counts: [Size], added: [Load]) {
  require are_counts_of(counts, log), continues(counts, added)
  claim if is_in_order(log) { is_in_order(log + added) }
}

// An origin's loads stand in the order of their numbers, which are below its count.
pub proof fn numbers_rise(log: [Load]) {
  require is_in_order(log)
  claim every load in log { load.number < count_from(load.origin, log) }
  claim every later, b in log {
    every earlier in 0..later {
      log[earlier].origin != b.origin or log[earlier].number < b.number
    }
  }

  prove every later, b in log {
    every earlier in 0..later {
      log[earlier].origin != b.origin or log[earlier].number < b.number
    }
  } by {
    counts_past(log, earlier, later)
  }
}

proof fn counts_past(log: [Load], at: Int, end: Int) {
  require 0 <= at < end <= log.size
  claim count_from(log[at].origin, log[..at]) < count_from(log[at].origin, log[..end])
}

// Every number below an origin's count is taken.
pub proof fn has_number(log: [Load], origin: Int, number: Int) {
  require is_in_order(log), 0 <= number < count_from(origin, log)
  claim any load in log { load.origin == origin and load.number == number }
  decreases log.size

  spec earlier = log[..log.size - 1]
  if number < count_from(origin, earlier) { has_number(earlier, origin, number) }
}

pub proof fn start_is_in_order(start: [Load], log: [Load]) {
  require is_in_order(log), start.is_prefix_of(log)
  claim is_in_order(start)
}

// So an origin's count is enough to say which of its loads a log has.
pub proof fn count_says_which(log: [Load], entered: [Load], load: Load) {
  require is_in_order(log), is_in_order(entered), are_among(log, entered), entered.has(load)
  claim log.has(load) == (load.number < count_from(load.origin, log))

  numbers_rise(log)
  numbers_rise(entered)
  if load.number < count_from(load.origin, log) { has_number(log, load.origin, load.number) }
}
