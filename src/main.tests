// These tests run the real main on a simulated machine, and so do those in command/, which has a
// file for each subject. Here are the helpers that they share, the options and the summary.
import server/scenarios { CommandResult, run_command }

with scenarios

const storm_plan: [u8] = embed "../examples/storm.plan"
const storm_output: [u8] = embed "../examples/storm.out"

// Runs the command once, on a machine that has just these files.
pub fn run(arguments: Str, input: Str = "", files: [(Str, [u8])] = []) -> CommandResult {
  var ran = CommandResult {}
  scenarios.run(main, autostart: false, files: files, () => {
    ran = run_command(arguments, input: input)
  })

  ran
}

// What a run prints. It has to succeed, with nothing on standard error.
pub fn output_of(arguments: Str, input: Str = "", files: [(Str, [u8])] = []) -> Text {
  ran = run(arguments, input, files)
  expect ran == CommandResult { stdout: ran.stdout }
  ran.stdout
}

fn seed_option(seed: Int?) -> Text {
  if seed is some(chosen) { "--seed {chosen}" } else { "" }
}

pub fn report_of(input: Str, seed: Int? = none) -> Text { output_of(seed_option(seed), input) }

pub fn summary_of(input: Str, seed: Int? = none) -> Text {
  output_of("--summary {seed_option(seed)}", input)
}

test "the storm example prints what's recorded beside it" {
  expect output_of("storm.plan", files: [("storm.plan", storm_plan)]) == storm_output.utf8_lossy()
}

test "--summary prints just what follows the blank line" {
  output = storm_output.utf8_lossy()
  (_, some(summary)) = output.cut_text("\n\n") else panic("there's no blank line")
  expect output_of("--summary storm.plan", files: [("storm.plan", storm_plan)]) == summary
}

test "another seed changes the timing, but not the outcome" {
  output = report_of(storm_plan.utf8_lossy(), seed: 2)
  expect output != storm_output.utf8_lossy()
  expect output.ends_with("committed: 4 loads (known at pit 4, crusher 4, yard 4, port 4)\n")
}

test "the help gives standby and ready" {
  help = output_of("--help")
  expect help.contains("`standby SITE`") and help.contains("`ready SITE`")
}

test "the summary has a stall that never ended, and the loads that still wait" {
  input = "sites a b\n0 load b ore\n50 cut a-b\n50 load b more ore\n60 join a-b\n60 only"
  output = report_of(input)
  expect output.contains("   60  > join a-b\n   60  > only\n")
  expect output.ends_with("""

    leader: none since tick 50, no site can reach a majority
    committed: 1 load (known at a 1, b 1)
    waiting at b: more ore

    """)
}

test "the loads that wait are listed as they were entered, even with the same label" {
  input = """
    sites a b c d e
    0 load e ore
    0 load d ore
    40 only a-b a-c d-e
    40 load e ore
    41 load d slag
    42 load b ore
    43 load e rock
    """

  expect report_of(input).ends_with("""
    committed: 3 loads (known at a 3, b 3, c 3, d 2, e 2)
    waiting at e: ore
    waiting at d: slag
    waiting at e: rock

    """)
}

test "a label keeps its '#' and its commas, in a plan with tabs, comments and CR LF" {
  input = "# Night shift\r\n\r\nsites\tpit  yard port\r\n0 only\r\n  # The storm goes on.\r\n"
    + "5 load port train   #7,\t8200 t\r\n5 load pit train 8\r\n6 load port train #7, 8200 t"

  expect summary_of(input) == """
    leader: none since tick 0, no site can reach a majority
    committed: 0 loads (known at pit 0, yard 0, port 0)
    waiting at port: train #7, 8200 t
    waiting at pit: train 8
    waiting at port: train #7, 8200 t

    """
}
