// What the report says of sites whose logs hold loads that aren't committed, and of the limits that
// README.md gives.
import ./plan

// A line of the report, with its tick taken off. The summary's lines have none.
data Line { tick: Int?, text: Text }

// All that a run prints, but for the blank line.
fn lines_of(text: Str, seed: Int) -> List<Line> {
  var lines = List<Line>()
  play(plan.parse(text), seed, false, line => {
    words = line.words().list()
    tick = words.first()?.to_int()
    rest = words[Int(tick is not none)..]
    if not words.is_empty() { lines.push(Line { tick, text: rest.join(" ") }) }
  })

  lines
}

// The lines after the plan's last step, but for those about stalls.
fn ending_of(text: Str, seed: Int) -> List<Text> {
  lines = lines_of(text, seed).map(line => line.text)
  last_step = lines.find_last_where(line => line.starts_with(">")) else panic("there's no step")
  lines[last_step + 1..].filter(line => not line.starts_with("stall"))
}

// The tick of each line that has these words.
fn ticks_of(words: Str, text: Str, seed: Int) -> List<Int> {
  lines_of(text, seed).filter(line => line.text.contains(words)).filter_map(line => line.tick)
}

// The leader, a, is cut off, and then adds a load that it can't commit.
const stranded_load = """
  sites a b c
  0 only a-b
  40 only
  40 load a ore

  """

test "a load that's in a log but isn't committed is counted nowhere, and waits" (seed: Int) {
  expect ending_of(stranded_load, seed) == [
    "a steps down",
    "leader: none since tick 40, no site can reach a majority",
    "committed: 0 loads (known at a 0, b 0, c 0)",
    "waiting at a: ore",
  ]
}

test "a winner's log is counted in full, and a later one replaces it even if it's shorter" (
  seed: Int,
) {
  text = stranded_load + "60 only b-c\n100 only\n120 only a-c"
  expect ending_of(text, seed) == [
    "a is elected, with 1 load in its log",
    "a fetches the log from c, and now has 0 loads",
    "a leads, in round 3",
    "a commits #1 from a: ore",
    "leader: a",
    "committed: 1 load (known at a 1, b 0, c 1)",
  ]
}

test "a winner fetches a load that its source never knew to be committed" (seed: Int) {
  text = "sites a b c d e\n0 only a-b a-c\n40 only a-b\n40 load a ore\n60 only d-b d-e"
  expect ending_of(text, seed) == [
    "d is elected, with 0 loads in its log",
    "d fetches the log from b, and now has 1 load",
    "d leads, in round 2",
    "d commits #1 from a: ore",
    "leader: d",
    "committed: 1 load (known at a 0, b 1, c 0, d 1, e 1)",
  ]
}

test "a tally is in no count of an election, a fetch or a commit" (seed: Int) {
  text = "sites a b c\n0 only a-b\n40 only\n40 tally a\n40 load a ore\n40 tally c\n"
  expect ending_of(text + "60 only a-b", seed) == [
    "a is elected, with 1 load in its log",
    "a leads, in round 2",
    "a commits #1 from a: ore",
    "a gets the tally asked at tick 40: 0 loads (from a 0, b 0, c 0)",
    "leader: a",
    "committed: 1 load (known at a 1, b 1, c 0)",
    "tally at a, asked at tick 40: 0 loads (from a 0, b 0, c 0)",
    "tally at c, asked at tick 40: no answer",
  ]

  fetching = "sites a b c d e\n0 only a-b a-c\n40 only a-b\n40 tally a\n40 load a ore\n"
  expect ending_of(fetching + "60 only d-b d-e", seed).first_items(4) == [
    "d is elected, with 0 loads in its log",
    "d fetches the log from b, and now has 1 load",
    "d leads, in round 2",
    "d commits #1 from a: ore",
  ]
}

test "a lone site is elected before it adds its load, though both take one tick" {
  expect ending_of("sites a\n0 load a ore", 1).first() == "a is elected, with 0 loads in its log"
}

// A plan needs many elections, each cut off at just the right tick, to make a run last longer.
test "a run that hasn't settled at its usual end goes on until it has" (seed: Int) {
  parsed = plan.parse("sites a b c\n0 only a-b b-c")
  var world = run(parsed, seed, _ => {})
  world.enter_load(2, "ore")
  run_until_settled(edit world, parsed.names, _ => {})
  expect world.sites().all(site => site.replica.committed == 1)
}

// The tests from here on keep README.md's limits true.

test "'ready' can unseat a leader that needs a voter whose link has only just come back" {
  start = "sites pit yard port\n0 standby pit\n7 cut pit-yard\n"
  end = "9 join pit-yard\n11 cut yard-port"
  expect ticks_of("yard steps down", start + "8 ready pit\n" + end, 60) == [13]
  expect ticks_of("yard steps down", start + end, 60).is_empty()
}

test "a leader can step down as late as 5 ticks after the link that it needs has come back" {
  healed = "sites pit yard port\n30 cut pit-yard\n33 cut pit-port\n35 heal"
  expect ticks_of("pit steps down", healed, 147) == [39]

  traded = "sites pit yard port\n30 cut pit-yard\n32 join pit-yard\n33 cut pit-port"
  var ticks = List<Int>()
  for seed in 0..500 { ticks.append(ticks_of("pit steps down", traded, seed)) }
  expect ticks.max() == 37
}

test "an outage of one tick can cost an election" {
  text = "sites pit yard port\n0 only pit-yard\n50 cut pit-yard\n51 join pit-yard"
  expect ticks_of("is elected", text, 1).size == 1 and ticks_of("is elected", text, 19).size == 2
}

test "the wait on standby can use up every short spell of good links" {
  var spells = ""
  for tick in 0..3000 by 30 {
    spells.add("{tick} only pit-yard pit-port\n{tick} load pit ore\n{tick + 18} only\n")
  }

  expect ticks_of("commits", "sites pit yard port dam\n{spells}", 1).size == 100
  expect ticks_of("commits", "sites pit yard port dam\n0 standby pit\n{spells}", 1).is_empty()
}
