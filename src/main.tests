// These tests run the real main on a simulated machine.
import server/scenarios { CommandResult, run_command }

with scenarios

const storm_plan: [u8] = embed "../examples/storm.plan"
const storm_output: [u8] = embed "../examples/storm.out"

// Runs the command once, on a machine that has just these files.
fn run(arguments: Str, input: Str = "", files: [(Str, [u8])] = []) -> CommandResult {
  var ran = CommandResult {}
  scenarios.run(main, autostart: false, files: files, () => {
    ran = run_command(arguments, input: input)
  })

  ran
}

// What a run prints. It has to succeed, with nothing on standard error.
fn output_of(arguments: Str, input: Str = "", files: [(Str, [u8])] = []) -> Text {
  ran = run(arguments, input, files)
  expect ran == CommandResult { stdout: ran.stdout }
  ran.stdout
}

fn seed_option(seed: Int?) -> Text {
  if seed is some(chosen) { "--seed {chosen}" } else { "" }
}

fn report_of(input: Str, seed: Int? = none) -> Text { output_of(seed_option(seed), input) }

fn summary_of(input: Str, seed: Int? = none) -> Text {
  output_of("--summary {seed_option(seed)}", input)
}

test "the storm example prints what's recorded beside it" {
  expect output_of("storm.plan", files: [("storm.plan", storm_plan)]) == storm_output.utf8_lossy()
}

test "--summary prints just what follows the blank line" {
  output = storm_output.utf8_lossy()
  (_, some(summary)) = output.cut_text("\n\n") else panic("there's no blank line")
  expect output_of("--summary storm.plan", files: [("storm.plan", storm_plan)]) == summary
}

test "another seed changes the timing, but not the outcome" {
  output = report_of(storm_plan.utf8_lossy(), seed: 2)
  expect output != storm_output.utf8_lossy()
  expect output.ends_with("committed: 4 loads (known at pit 4, crusher 4, yard 4, port 4)\n")
}

test "the summary has a stall that never ended, and the loads that still wait" {
  input = "sites a b\n0 load b ore\n50 cut a-b\n50 load b more ore\n60 join a-b\n60 only"
  output = report_of(input)
  expect output.contains("   60  > join a-b\n   60  > only\n")
  expect output.ends_with("""

    leader: none since tick 50, no site can reach a majority
    committed: 1 load (known at a 1, b 1)
    waiting at b: more ore

    """)
}

test "the loads that wait are listed as they were entered, even with the same label" {
  input = """
    sites a b c d e
    0 load e ore
    0 load d ore
    40 only a-b a-c d-e
    40 load e ore
    41 load d slag
    42 load b ore
    43 load e rock
    """

  expect report_of(input).ends_with("""
    committed: 3 loads (known at a 3, b 3, c 3, d 2, e 2)
    waiting at e: ore
    waiting at d: slag
    waiting at e: rock

    """)
}

fn refusal(message: Str) -> CommandResult {
  CommandResult { exit_code: 2, stderr: "leader: {message}\n" }
}

test "a bad plan is refused before anything runs" {
  expect run("", "sites a b\n1 heal\n2 cut a-c") == refusal("line 3: there's no site named 'c'")
  expect run("missing") == refusal("\"missing\": no such file or folder")
  expect run("binary", files: [("binary", [u8(0xff)])]) == refusal("the plan isn't UTF-8")
}

test "a remark after the list of sites isn't taken for more sites" {
  input = "sites pit yard port # three sites\n20 cut pit-yard pit-port\n20 load pit ore"
  expect run("", input)
    == refusal("line 1: a site's name can't start with '#', and a comment needs a line of its own")
}

test "a comma isn't taken for part of a site's name" {
  expect run("", "sites pit yard, port, dam\n")
    == refusal("line 1: a site's name can't contain ',', but 'yard,' does")
  expect run("", "# Night shift, wet season\nsites pit,yard,port\n")
    == refusal("line 2: a site's name can't contain ',', but 'pit,yard,port' does")
}

test "sites that are far from the leader get their tallies, and learn of every commit" {
  input = """
    sites pit crusher yard port dam camp
    0 only pit-crusher pit-yard pit-port port-dam dam-camp
    0 tally dam
    100 load yard train 101
    200 load camp train 102
    200 tally camp
    300 tally crusher
    """

  expect summary_of(input) == """
    leader: pit
    committed: 2 loads (known at pit 2, crusher 2, yard 2, port 2, dam 2, camp 2)
    tally at dam, asked at tick 0: 0 loads (from pit 0, crusher 0, yard 0, port 0, dam 0, camp 0)
    tally at camp, asked at tick 200: 2 loads (from pit 0, crusher 0, yard 1, port 0, dam 0, camp 1)
    tally at crusher, asked at tick 300: 2 loads (from pit 0, crusher 0, yard 1, port 0, dam 0, camp 1)

    """
}

test "a leader that's cut off never answers, and its successor does" {
  input = """
    sites pit crusher yard port
    0 only pit-crusher pit-yard
    50 load yard train 101
    50 load crusher train 102
    100 only port-crusher port-yard
    100 tally pit
    100 tally port
    200 load port train 103
    210 load pit train 104
    """

  expect summary_of(input, seed: 7) == """
    leader: port
    committed: 3 loads (known at pit 2, crusher 3, yard 3, port 3)
    waiting at pit: train 104
    tally at pit, asked at tick 100: no answer
    tally at port, asked at tick 100: 2 loads (from pit 0, crusher 1, yard 1, port 0)

    """
}

test "a tally at a site that's cut off waits, and then counts what was committed without it" {
  input = """
    sites pit crusher yard port
    0 only pit-crusher pit-yard
    50 load pit train 101
    100 only port-crusher port-yard
    160 load port train 102
    220 tally pit
    300 join pit-crusher
    """

  expect summary_of(input) == """
    leader: port
    committed: 2 loads (known at pit 2, crusher 2, yard 2, port 2)
    tally at pit, asked at tick 220: 2 loads (from pit 1, crusher 0, yard 0, port 1)

    """
}

test "a tally counts its site's earlier loads and none of its later ones, even in the same tick" {
  input = """
    sites pit crusher yard port
    0 only
    10 load yard train 101
    10 tally yard
    10 load yard train 101
    20 tally yard
    20 tally yard
    30 load yard train 102
    100 only pit-crusher pit-yard
    """

  expect summary_of(input) == """
    leader: pit
    committed: 3 loads (known at pit 3, crusher 3, yard 3, port 0)
    tally at yard, asked at tick 10: 1 load (from pit 0, crusher 0, yard 1, port 0)
    tally at yard, asked at tick 20: 2 loads (from pit 0, crusher 0, yard 2, port 0)
    tally at yard, asked at tick 20: 2 loads (from pit 0, crusher 0, yard 2, port 0)

    """
}

test "in a stall the log travels, but a tally gets no answer" {
  input = """
    sites pit crusher yard port
    0 only pit-crusher pit-yard
    50 load pit train 101
    100 only pit-crusher yard-port
    150 tally port
    160 load crusher train 102
    """

  expect output_of("--summary split.plan", files: [("split.plan", input.bytes)]) == """
    leader: none since tick 100, no site can reach a majority
    committed: 1 load (known at pit 1, crusher 1, yard 1, port 1)
    waiting at crusher: train 102
    tally at port, asked at tick 150: no answer

    """
}

test "a lone site answers in the same tick, below its commits" {
  input = """
    sites pit
    10 tally pit
    20 load pit train 101
    20 tally pit
    30 load pit train 102
    """

  expect report_of(input) == """
        0  stall: no working leader yet
        1  pit is elected, with 0 loads in its log
        1  pit leads, in round 1
        1  stall ends after 1 tick
       10  > tally pit
       10  pit gets the tally asked at tick 10: 0 loads (from pit 0)
       20  > load pit train 101
       20  > tally pit
       20  pit commits #1 from pit: train 101
       20  pit gets the tally asked at tick 20: 1 load (from pit 1)
       30  > load pit train 102
       30  pit commits #2 from pit: train 102

    leader: pit
    committed: 2 loads (known at pit 2)
    tally at pit, asked at tick 10: 0 loads (from pit 0)
    tally at pit, asked at tick 20: 1 load (from pit 1)

    """
}

test "a tally needs just one site, which has to be listed" {
  expect run("", "sites pit yard port\n20 tally dam\n")
    == refusal("line 2: there's no site named 'dam'")
  expect run("--summary", "sites pit yard port\n20 tally pit yard\n")
    == refusal("line 2: {plan.Problem.bad_action.message()}")
}

test "a site on standby is passed over, but its load and its tally go through" {
  input = """
    sites pit crusher yard port dam
    0 only port-pit port-crusher port-yard port-dam
    30 heal
    50 standby pit
    100 cut port-pit port-crusher port-yard port-dam
    150 load pit train 101
    150 tally pit
    """

  expect summary_of(input) == """
    leader: crusher
    committed: 1 load (known at pit 1, crusher 1, yard 1, port 0, dam 1)
    tally at pit, asked at tick 150: 1 load (from pit 1, crusher 0, yard 0, port 0, dam 0)

    """
}

test "a site that's ready again has its old place, and a repeated action changes nothing" {
  input = """
    sites pit crusher yard port dam
    0 only port-pit port-crusher port-yard port-dam
    30 heal
    40 ready pit
    50 standby pit
    60 standby pit
    70 ready pit
    100 cut port-pit port-crusher port-yard port-dam
    150 load dam train 101
    """

  expect summary_of(input, seed: 7) == """
    leader: pit
    committed: 1 load (known at pit 1, crusher 1, yard 1, port 0, dam 1)

    """
}

test "the only ready site of a majority is elected by those on standby" {
  input = """
    sites pit crusher yard port dam
    0 only port-pit port-crusher port-yard port-dam
    30 heal
    40 load dam train 101
    50 standby crusher
    50 standby pit
    100 only pit-crusher pit-yard crusher-yard
    150 load crusher train 102
    160 load dam train 103
    """

  expect summary_of(input) == """
    leader: yard
    committed: 2 loads (known at pit 2, crusher 2, yard 2, port 1, dam 1)
    waiting at dam: train 103

    """
}

test "a leader that's put on standby carries on" {
  input = """
    sites pit crusher yard port dam
    0 only port-pit port-crusher port-yard port-dam
    30 heal
    50 standby port
    100 load yard train 101
    """

  expect summary_of(input) == """
    leader: port
    committed: 1 load (known at pit 1, crusher 1, yard 1, port 1, dam 1)

    """
}

test "a site on standby passes on loads and the log, and calls no election once it's ready" {
  input = """
    sites pit crusher yard port dam
    0 only port-pit port-crusher port-yard port-dam
    30 heal
    50 standby pit
    100 cut port-pit port-crusher port-yard port-dam
    150 join pit-port
    160 load port train 101
    250 cut pit-port
    260 ready pit
    """

  expect summary_of(input) == """
    leader: crusher
    committed: 1 load (known at pit 1, crusher 1, yard 1, port 1, dam 1)

    """
}

test "a site can be put on standby while it's cut off" {
  input = """
    sites pit yard port
    0 only
    10 standby pit
    20 load pit train 101
    50 join pit-yard
    """

  expect summary_of(input) == """
    leader: yard
    committed: 1 load (known at pit 1, yard 1, port 0)

    """
}

test "standby and ready need just one site, which has to be listed" {
  expect run("", "sites pit yard port\n20 standby dam\n")
    == refusal("line 2: there's no site named 'dam'")
  expect run("", "sites pit yard port\n20 standby pit\n30 ready pit yard\n")
    == refusal("line 3: {plan.Problem.bad_action.message()}")
}

test "standby and ready are repeated in the report, and add no other line" {
  expect report_of("sites pit\n0 standby pit\n10 standby pit\n20 ready pit") == """
        0  > standby pit
        0  stall: no working leader yet
        1  pit is elected, with 0 loads in its log
        1  pit leads, in round 1
        1  stall ends after 1 tick
       10  > standby pit
       20  > ready pit

    leader: pit
    committed: 0 loads (known at pit 0)

    """
}

test "the help gives standby and ready" {
  help = output_of("--help")
  expect help.contains("`standby SITE`") and help.contains("`ready SITE`")
}

// Only pit ever has links to a majority, but yard and port each hear one in turns.
fn swapping_links(end: Int) -> Text {
  var input = "sites pit yard port dam camp mill\n0 standby pit\n0 load pit train 1\n"
  for tick in 0..end by 4 {
    others = if tick % 8 == 0 { "yard-camp port-mill" } else { "yard-mill port-camp" }
    input.add("{tick} only pit-yard pit-port pit-dam {others}\n")
  }

  input
}

test "a site on standby doesn't wait without end for ready sites whose links flicker" {
  expect summary_of(swapping_links(200) + "200 only") == """
    leader: none since tick 200, no site can reach a majority
    committed: 1 load (known at pit 1, yard 1, port 1, dam 1, camp 1, mill 1)

    """

  output = report_of(swapping_links(3000))
  led = output.lines().first_where(line => line.contains("pit leads")) else panic("it never led")
  expect led.words().first()?.to_int() is some(tick) and tick <= 100
}

test "a ready site still wins after a long time under a leader that the one on standby can't hear" {
  input = """
    sites pit crusher yard port dam
    0 standby pit
    0 only port-crusher port-yard port-dam
    30 heal
    30 cut pit-port
    400 cut port-crusher port-yard port-dam
    450 load pit train 1
    """

  expect summary_of(input) == """
    leader: crusher
    committed: 1 load (known at pit 1, crusher 1, yard 1, port 0, dam 1)

    """
}

test "a ready site still wins after a long blackout" {
  input = """
    sites pit yard port
    0 only
    0 standby pit
    10 load pit train 1
    10 load port train 2, 8050 t
    500 join pit-yard
    """

  expect summary_of(input) == """
    leader: yard
    committed: 1 load (known at pit 1, yard 1, port 0)
    waiting at port: train 2, 8050 t

    """
}

test "a harmless cut doesn't stall the mine, long after a failed election" {
  with_standby = """
    sites pit yard port
    20 standby yard
    30 cut pit-yard
    50 join pit-yard
    51 cut pit-port
    53 cut yard-port
    100 heal
    150 cut pit-yard
    """

  for output in [
    report_of(with_standby),
    report_of("sites pit yard port\n50 cut pit-port", seed: 66),
  ] {
    expect output.count("is elected") == 2
    expect output.lines().filter(line => line.contains("stall") or line.contains("leads")) == [
      "    0  stall: no working leader yet",
      "    8  pit leads, in round 1",
      "    8  stall ends after 8 ticks",
    ]
  }
}

test "a leader commits at once with the vote of a rival that failed" {
  input = """
    sites pit yard port
    0 cut yard-port
    15 heal
    20 standby yard
    30 cut pit-yard
    50 join pit-yard
    51 cut pit-port
    53 cut yard-port
    100 heal
    150 only pit-port
    150 load pit train 1
    160 only
    """

  expect summary_of(input, seed: 5) == """
    leader: none since tick 160, no site can reach a majority
    committed: 1 load (known at pit 1, yard 0, port 1)

    """
}

test "a leader commits at once with the vote of a candidate that failed before it was elected" {
  input = """
    sites pit crusher yard port dam
    0 only dam-port dam-yard
    7 cut dam-yard
    20 only pit-crusher pit-yard
    60 heal
    120 only pit-port pit-dam
    120 load pit train 1
    130 only
    """

  expect summary_of(input, seed: 2) == """
    leader: none since tick 130, no site can reach a majority
    committed: 1 load (known at pit 1, crusher 0, yard 0, port 1, dam 1)

    """
}

test "a log that reaches a winner from a rival with a later ballot is reported as a fetch" {
  input = "sites pit yard port\n0 load yard train 1\n8 only\n50 join pit-port"
  output = report_of(input, seed: 850)
  expect output.lines().filter(line => line.contains("fetches"))
    == ["    7  pit fetches the log from yard, and now has 1 load"]
}
