// Plays a plan on a mine, and puts what happens into words.
import ./entries
import ./mine { Mine }
import ./network { Link }
import ./observer { Event, StallReason }
import ./plan { Action, Plan }
import ./settled
import ./tallies { Answer }

// Prints the story of a run, unless only the summary is wanted, and then the summary.
pub fn play(plan: Plan, seed: Int, is_summary_only: Bool, print: fn(Str)) {
  // What's proved of a settled mine is true of any that gets a summary.
  claim before print_summary(_, _, _) { last settled.is_settled returned true }

  world = run(plan, seed, line => if not is_summary_only { print(line) })
  if not is_summary_only { print("") }
  print_summary(world, plan.names, print)
}

// Prints a line for each step of the plan and each event, and runs on until the mine has settled.
fn run(plan: Plan, seed: Int, print: fn(Str)) -> Mine {
  names = plan.names
  var world = Mine(names.size, seed)
  for step in plan.steps {
    run_until(step.tick, edit world, names, print)
    print(stamped(step.tick, "> {describe_action(step.action, names)}"))
    match step.action {
      :change_links(change) => world.change_links(change)
      :load(site, label) => world.enter_load(site, label)
      :tally(site) => world.ask_tally(site)
      :standby(site) => world.set_standby(site, true)
      :ready(site) => world.set_standby(site, false)
    }
  }

  run_until(world.now + settled.settling_ticks(names.size), edit world, names, print)
  run_until_settled(edit world, names, print)
  world
}

fn run_until_settled(edit world: Mine, names: [Text], print: fn(Str)) {
  deadline = world.now + settled.spreading_ticks(names.size)
  while not settled.is_settled(world) {
    if world.now >= deadline { panic("the mine should have settled by tick {deadline}") }
    run_until(world.now + 1, edit world, names, print)
  }
}

fn run_until(end: Int, edit world: Mine, names: [Text], print: fn(Str)) {
  for tick in world.now..end {
    for event in world.step() { print(stamped(tick, describe_event(event, names))) }
  }
}

fn stamped(tick: Int, text: Str) -> Text { "{tick}".pad_start(5) + "  {text}" }

fn describe_action(action: Action, names: [Text]) -> Text {
  match action {
    :change_links(:cut(links)) => "cut{describe_links(links, names)}"
    :change_links(:join(links)) => "join{describe_links(links, names)}"
    :change_links(:only(links)) => "only{describe_links(links, names)}"
    :change_links(:heal) => "heal"
    :load(site, label) => "load {names[site]} {label}"
    :tally(site) => "tally {names[site]}"
    :standby(site) => "standby {names[site]}"
    :ready(site) => "ready {names[site]}"
  }
}

fn describe_links(links: [Link], names: [Text]) -> Text {
  links.map(((a, b)) => " {names[a]}-{names[b]}").join("")
}

fn describe_event(event: Event, names: [Text]) -> Text {
  match event {
    :elected(site, size) => "{names[site]} is elected, with {counted(size, "load")} in its log"
    :fetched(site, source, size) =>
      "{names[site]} fetches the log from {names[source]}, and now has {counted(size, "load")}"
    :leads(site, round) => "{names[site]} leads, in round {round}"
    :resigned(site) => "{names[site]} steps down"
    :committed(site, position, load) =>
      "{names[site]} commits #{position + 1} from {names[load.origin]}: {load.label}"
    :answered(answer) => {
      tally = answer.tally
      counts = describe_answer(answer, names)
      "{names[tally.origin]} gets the tally asked at tick {tally.asked_at}: {counts}"
    }
    :stalled(reason) => "stall: {describe_stall(reason)}"
    :resumed(ticks) => "stall ends after {counted(ticks, "tick")}"
  }
}

fn describe_answer(answer: Answer, names: [Text]) -> Text {
  "{counted(answer.loads_from.sum(), "load")} (from {by_site(answer.loads_from, names)})"
}

fn describe_stall(reason: StallReason) -> Str {
  match reason {
    :no_majority => "no site can reach a majority"
    :electing => "no working leader yet"
  }
}

// `with_noun` would add commas, which no other number in the report has.
fn counted(count: Int, noun: Str) -> Text {
  if count == 1 { "1 {noun}" } else { "{count} {noun}s" }
}

fn by_site(counts: [Size], names: [Text]) -> Text {
  List.filled_by(names.size, site => "{names[site]} {counts[site]}").join(", ")
}

fn print_summary(world: Mine, names: [Text], print: fn(Str)) {
  if world.working_leader() is some(leader) { print("leader: {names[leader]}") }
  if world.observer.stall is some(stall) {
    print("leader: none since tick {stall.since}, {describe_stall(stall.reason)}")
  }

  known = world.sites().map(site => entries.count_loads(site.replica.committed_entries()))
  total = counted(world.observer.committed_load_count, "load")
  print("committed: {total} (known at {by_site(known, names)})")
  for load in world.waiting() { print("waiting at {names[load.origin]}: {load.label}") }
  for tally in world.tallies() {
    counts = if world.answer_to(tally) is some(answer) {
      describe_answer(answer, names)
    } else {
      "no answer"
    }

    print("tally at {names[tally.origin]}, asked at tick {tally.asked_at}: {counts}")
  }
}
