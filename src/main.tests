// These tests run the real main on a simulated machine.
import server/scenarios { CommandResult, run_command, write_file }

const storm_plan: [u8] = embed "../examples/storm.plan"
const storm_output: [u8] = embed "../examples/storm.out"

fn with_tool(scene: fn()) { scenarios.run(main, autostart: false, scene) }

test "the storm example prints what's recorded beside it" with scenarios {
  with_tool(() => {
    write_file("storm.plan", storm_plan)
    expect run_command("storm.plan") == CommandResult { stdout: storm_output.utf8_lossy() }
  })
}

test "--summary prints just what follows the blank line" with scenarios {
  with_tool(() => {
    write_file("storm.plan", storm_plan)
    output = storm_output.utf8_lossy()
    (_, some(summary)) = output.cut_text("\n\n") else panic("there's no blank line")
    expect run_command("--summary storm.plan") == CommandResult { stdout: summary }
  })
}

test "another seed changes the timing, but not the outcome" with scenarios {
  with_tool(() => {
    output = run_command("--seed 2", input: storm_plan.utf8_lossy()).stdout
    expect output != storm_output.utf8_lossy()
    expect output.ends_with("committed: 4 loads (known at pit 4, crusher 4, yard 4, port 4)\n")
  })
}

test "the summary has a stall that never ended, and the loads that still wait" with scenarios {
  with_tool(() => {
    input = "sites a b\n0 load b ore\n50 cut a-b\n50 load b more ore\n60 join a-b\n60 only"
    ran = run_command("", input: input)
    expect ran.exit_code == 0 and ran.stdout.contains("   60  > join a-b\n   60  > only\n")
    expect ran.stdout.ends_with("""

      leader: none since tick 50, no site can reach a majority
      committed: 1 load (known at a 1, b 1)
      waiting at b: more ore

      """)
  })
}

test "the loads that wait are listed as they were entered, even with the same label"
    with scenarios {
  with_tool(() => {
    input = """
      sites a b c d e
      0 load e ore
      0 load d ore
      40 only a-b a-c d-e
      40 load e ore
      41 load d slag
      42 load b ore
      43 load e rock
      """

    expect run_command("", input: input).stdout.ends_with("""
      committed: 3 loads (known at a 3, b 3, c 3, d 2, e 2)
      waiting at e: ore
      waiting at d: slag
      waiting at e: rock

      """)
  })
}

fn refusal(message: Str) -> CommandResult {
  CommandResult { exit_code: 2, stderr: "leader: {message}\n" }
}

test "a bad plan is refused before anything runs" with scenarios {
  with_tool(() => {
    expect run_command("", input: "sites a b\n1 heal\n2 cut a-c")
      == refusal("line 3: there's no site named 'c'")
    expect run_command("missing") == refusal("\"missing\": no such file or folder")

    write_file("binary", [u8(0xff)])
    expect run_command("binary") == refusal("the plan isn't UTF-8")
  })
}

test "a remark after the list of sites isn't taken for more sites" with scenarios {
  with_tool(() => {
    input = "sites pit yard port # three sites\n20 cut pit-yard pit-port\n20 load pit ore"
    expect run_command("", input: input) == refusal(
      "line 1: a site's name can't start with '#', and a comment needs a line of its own"
    )
  })
}
