// The plans that the command refuses, and what it says of each.
import server/scenarios { CommandResult }
import ../main { run }
import ../plan

with scenarios

fn refusal(message: Str) -> CommandResult {
  CommandResult { exit_code: 2, stderr: "leader: {message}\n" }
}

test "a bad plan is refused before anything runs" {
  expect run("", "sites a b\n1 heal\n2 cut a-c") == refusal("line 3: there's no site named 'c'")
}

test "a file that's missing, or isn't text, is refused" {
  expect run("missing.plan") == refusal("\"missing.plan\": no such file or folder")
  expect run("binary", files: [("binary", [u8(0xff)])]) == refusal("the plan isn't UTF-8")
}

test "a tick can't be earlier than the one above it" {
  expect run("", "sites pit yard port\n20 cut pit-yard\n19 heal\n")
    == refusal("line 3: this tick is earlier than the one above it")
}

test "a link can't join a site to itself" {
  expect run("", "sites pit yard port\n20 cut pit-pit\n")
    == refusal("line 2: expected a link between two sites, as in pit-port, but found 'pit-pit'")
}

test "a site's name can't have a dash, which would make it look like a link" {
  expect run("", "sites pit rail-yard port\n")
    == refusal("line 1: a site's name can't contain '-', but 'rail-yard' does")
}

test "a remark after the list of sites isn't taken for more sites" {
  input = "sites pit yard port # three sites\n20 cut pit-yard pit-port\n20 load pit ore"
  expect run("", input)
    == refusal("line 1: a site's name can't start with '#', and a comment needs a line of its own")
}

test "a comma isn't taken for part of a site's name" {
  expect run("", "sites pit yard, port, dam\n")
    == refusal("line 1: a site's name can't contain ',', but 'yard,' does")
  expect run("", "# Night shift, wet season\nsites pit,yard,port\n")
    == refusal("line 2: a site's name can't contain ',', but 'pit,yard,port' does")
}

test "a tally needs just one site, which has to be listed" {
  expect run("", "sites pit yard port\n20 tally dam\n")
    == refusal("line 2: there's no site named 'dam'")
  expect run("--summary", "sites pit yard port\n20 tally pit yard\n")
    == refusal("line 2: {plan.Problem.bad_action.message()}")
}

test "standby and ready need just one site, which has to be listed" {
  expect run("", "sites pit yard port\n20 standby dam\n")
    == refusal("line 2: there's no site named 'dam'")
  expect run("", "sites pit yard port\n20 standby pit\n30 ready pit yard\n")
    == refusal("line 3: {plan.Problem.bad_action.message()}")
}
