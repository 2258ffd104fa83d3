import cli
import io
import system
import ./plan
import ./report

// Simulates mine sites that elect a leader over broken radio links, and prints leaders, stalls,
// committed loads and tallies. PLAN starts with a line such as `sites pit crusher port`. Each later
// line is a tick and one of `cut A-B...`, `join A-B...`, `only A-B...`, `heal`, `load SITE LABEL`,
// `tally SITE`, `standby SITE` or `ready SITE`. A site on standby comes last in elections, until
// it's ready again.
data Options {
  file: cli.File?,  // the plan, or standard input if it's left out
  seed: Int = 1,    // chooses the radio delays
  summary: Bool,    // print just the summary
}

Options is cli.Cli { file as "PLAN", seed as "--seed N" }

fn read_text(file: cli.File?) -> Text? { io.reader_or_stdin(file?.path()).read_all().into_text() }

fn refuse(message: Str) -> u8 { io.report(2, "leader: {system.unquoted_line(message)}") }

fn main() -> u8 {
  options = cli.read<Options>("leader") catch e { return cli.report(e) }
  input = read_text(options.file) catch e { return refuse("{e}") }
  text = input else return refuse("the plan isn't UTF-8")
  parsed = plan.parse(text) catch mistake {
    return refuse("line {mistake.line_number}: {mistake.problem.message()}")
  }

  report.play(parsed, options.seed, options.summary, line => Console.print(line))
  0
}
