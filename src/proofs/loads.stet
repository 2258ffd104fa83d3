// Lemmas about lists of loads that are in order.
part of loads

proof fn run_continues(counts: [Size], earlier: [Load], origin: Int, run: [Load]) {
  require continues(counts, earlier), 0 <= origin < counts.size
  require every load in earlier { load.origin != origin }
  require every at, load in run { load.origin == origin and load.number == counts[origin] + at }
  claim continues(counts, earlier + run)

  prove every at in 0..run.size {
    count_from(origin, (earlier + run)[..earlier.size + at]) == at
  } by {
    prove (earlier + run)[..earlier.size + at] == earlier + run[..at]
    prove count_from(origin, run[..at]) == at
  }

  prove every at in 0..earlier.size { (earlier + run)[..at] == earlier[..at] }
}
