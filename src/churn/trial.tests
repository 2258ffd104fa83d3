// The rules in NOTES.md, tried on a whole mine while its links change. The link map, the loads
// and the tallies are tracked here too, so that the checks don't rely on the mine's own view of
// them.
import random { Rng }
import ../entries
import ../mine { Mine }
import ../network { Link }
import ../observer { Event, Stall, StallReason }
import ../replica { Ballot, Version }
import ../settled
import ../tallies { Answer }
import ./link_maps { Spell, all_pairs, link_between }

type SiteCount = Int where 1 <= it <= 7

data Entered { site: Size, label: Text }

// A tally, with how many loads were committed, and how many entered at its site, before it.
data Asked { site: Size, tick: Size, committed: Size, own: Size, answer: Answer? = none }

type Trial {
  mine: Mine,
  site_count: Size,
  uses_standby: Bool,  // Whether each shuffle of the links also switches one site's standby.
  links: List<Link>,
  entered: List<Entered> = [],
  committed: List<Text> = [],
  asked: List<Asked> = [],
  on_standby: Set<Size> = Set(),
  stall: Stall? = none,  // What the events so far say.
}

fn Trial.new(site_count: Size, seed: Int, uses_standby: Bool = false) -> Trial {
  Trial { mine: Mine(site_count, seed), site_count, uses_standby, links: all_pairs(site_count) }
}

fn Trial.set_links(edit self, take links: List<Link>) {
  @mine.change_links(:only(links))
  @links = links
}

fn Trial.enter(edit self, site: Size) {
  label = "load {@entered.size}"
  @entered.push(Entered { site, label })
  @mine.enter_load(site, label)
}

fn Trial.ask(edit self, site: Size) {
  own = @entered.count(load => load.site == site)
  @asked.push(Asked { site, tick: @mine.now, committed: @committed.size, own })
  @mine.ask_tally(site)
}

fn Trial.switch_standby(edit self, site: Size) {
  if @on_standby.has(site) { _ = @on_standby.swap_remove(site) } else { @on_standby.add(site) }
  @mine.set_standby(site, @on_standby.has(site))
}

fn Trial.is_linked(self, a: Size, b: Size) -> Bool { @links.has(link_between(a, b)) }

fn Trial.has_majority(self, site: Size) -> Bool {
  2 * (1 + @links.count(((a, b)) => a == site or b == site)) > @site_count
}

fn Trial.votes_in(self, site: Size, leader: Size, ballot: Ballot) -> Bool {
  voter = @mine.sites()[site]
  promised = voter.replica.promised
  is_void = promised > ballot and promised.round <= @mine.sites()[leader].replica.void_round
  @is_linked(site, leader) and voter.advert.follows(leader) and (promised == ballot or is_void)
}

fn Trial.sites_with_path_to(self, target: Size) -> Set<Size> {
  var found = Set.of([target])
  for _ in 0..@site_count {
    for (a, b) in @links {
      if found.has(a) or found.has(b) { found.extend([a, b]) }
    }
  }

  found
}

// Runs some ticks. After each, it checks rules 2, 4, 5, 8, 9 and 10, and what's reported of
// elections, fetches and stalls.
fn Trial.run(edit self, ticks: Int) -> List<Event> {
  var events = List<Event>()
  for _ in 0..ticks {
    winners_logs: List<Version?> = @mine.sites().map(site => {
      if site.holds_office() and not site.is_leading() { site.replica.version() } else { none }
    })

    latest = @mine.step()
    for event in latest { @check_event(event) }
    for site, had in winners_logs { @check_fetches(site, had, latest) }
    events.append(latest)

    expect @stall?.reason == @reason_to_stall() and @mine.observer.stall == @stall
    expect entries.loads_in(@mine.observer.committed_entries).map(load => load.label) == @committed
    for site in @mine.sites() {
      for at, entry in site.replica.committed_entries() {
        expect entry == @mine.observer.committed_entries[at]
      }
    }
  }

  events
}

// `had` is the site's log before the tick, if it was then a winner that didn't lead yet.
fn Trial.check_fetches(self, site: Size, had: Version?, events: [Event]) {
  fetch = events.last_where(event => event is :fetched(winner, _, _) and winner == site)
  if had is none {
    expect fetch is none
  } else if not @mine.sites()[site].is_leading() {
    replica = @mine.sites()[site].replica
    expect (fetch is not none) == (replica.version() != had)
    if fetch is some(:fetched(_, _, count)) { expect count == entries.count_loads(replica.log) }
  }
}

// A stall, as NOTES.md defines it.
fn Trial.reason_to_stall(self) -> StallReason? {
  sites = @mine.sites()
  for leader in sites {
    if not leader.is_leading() { continue }
    voters = sites.count(site => @votes_in(site.me, leader.me, leader.replica.promised))
    if 2 * (1 + voters) > @site_count { return none }
  }

  if sites.any(site => @has_majority(site.me)) { :electing } else { :no_majority }
}

fn Trial.check_event(edit self, event: Event) {
  tick = @mine.now - 1
  if event is :stalled(reason) {
    expect @stall?.reason != reason
    @stall = Stall { since: @stall?.since else tick, reason }
  }

  if event is :resumed(ticks) { expect @stall.take()?.since == tick - ticks }

  if event is :committed(_, position, load) {
    expect position == @committed.size and not @committed.has(load.label)
    expect @entered.has(Entered { site: load.origin, label: load.label })
    @committed.push(load.label)
  }

  if event is :answered(answer) { @check_answer(answer) }
  if event is :elected(_, count) | :fetched(_, _, count) { expect count <= @entered.size }

  // A winner that has already been overtaken can't know what its successor has committed.
  if event is :leads(winner, _) {
    replica = @mine.sites()[winner].replica
    if @mine.sites().all(site => site.replica.log_ballot <= replica.log_ballot) {
      expect entries.loads_in(replica.log).first_items(@committed.size).map(load => load.label)
        == @committed
    }
  }
}

// The answer has to be for its site's oldest tally that has none.
fn Trial.check_answer(edit self, answer: Answer) {
  site = answer.tally.origin
  at = @asked.find_where(asked => asked.site == site and asked.answer is none)
    else panic("no tally is waiting")
  asked = @asked[at]
  total = answer.loads_from.sum()
  expect answer.tally.asked_at == asked.tick and answer.loads_from[site] == asked.own
  expect asked.committed <= total <= @committed.size
  expect total <= entries.count_loads(@mine.sites()[site].replica.committed_entries())

  counted = @entered.filter(load => @committed[..total].has(load.label))
  expect answer.loads_from
    == List.filled_by(@site_count, origin => Size(counted.count(load => load.site == origin)))
  @asked[at].answer = answer
}

fn Trial.shuffle_links(edit self, edit rng: Rng, kept: [Link]) {
  percent_up = rng.between(20, 80)
  @set_links(all_pairs(@site_count).filter(link => kept.has(link) or rng.below(100) < percent_up))
  if @uses_standby { @switch_standby(rng.below(@site_count)) }
}

// Most maps last less than an election does, so that elections are cut off at every stage.
fn Trial.churn(edit self, edit rng: Rng, kept: [Link], maps: Int = 20) -> List<Event> {
  var events = List<Event>()
  for _ in 0..maps {
    @shuffle_links(edit rng, kept)
    if rng.below(2) == 0 { @ask(rng.below(@site_count)) }
    @enter(rng.below(@site_count))
    if rng.below(2) == 0 { @ask(rng.below(@site_count)) }
    events.append(@run(rng.between(1, 25)))
  }

  events
}

// Leaves the links alone, and checks rules 1, 6 and 7. Returns the leader.
fn Trial.settle(edit self) -> Size? {
  _ = @run(settled.settling_ticks(@site_count))
  for _ in 0..settled.spreading_ticks(@site_count) {
    if settled.is_settled(@mine) { break }
    expect @run(1).all(event => event is :answered(_))
  }

  expect settled.is_settled(@mine)
  known = @mine.sites().map(site => site.replica.committed)
  expect @links.all(((a, b)) => known[a] == known[b])
  expect @run(20).is_empty()
  expect @mine.tallies().map(tally => @mine.answer_to(tally)?.position)
    == @asked.map(asked => asked.answer?.position)

  in_office = @mine.sites().filter(site => site.holds_office()).map(site => site.me)
  if not @mine.sites().any(site => @has_majority(site.me)) {
    expect in_office.is_empty() and @mine.observer.stall?.reason == :no_majority
    return none
  }

  [leader] = in_office else panic("{in_office.size} sites hold office")
  expect @has_majority(leader) and @mine.working_leader() == leader

  connected = @sites_with_path_to(leader)
  expect @entered.all(load => @committed.has(load.label) or not connected.has(load.site))
  expect @asked.all(asked => asked.answer is not none or not connected.has(asked.site))
  for site in @mine.sites() {
    loads = entries.count_loads(site.replica.committed_entries())
    if connected.has(site.me) { expect loads == @committed.size }
  }

  leader
}

test "after any churn, leadership settles, the loads are committed and the tallies answered" (
  site_count: SiteCount,
  seed: Int,
) {
  set_time_limit(120s)
  var trial = Trial(site_count, seed, uses_standby: each(false, true)), rng = random.stream(seed, 1)
  _ = trial.churn(edit rng, [])
  _ = trial.settle()

  trial.set_links(all_pairs(site_count))
  expect trial.settle() is not none
  expect trial.committed.size == trial.entered.size

  // Each site's loads are committed in the order that they were entered.
  for site in 0..site_count {
    labels = trial.entered.filter(load => load.site == site).map(load => load.label)
    expect trial.committed.filter(label => labels.has(label)) == labels
  }
}

// Two sites win at once in few of these runs, and in fewer still does one get the other's log.
test "each log that reaches a winner before it leads is reported, however the first election goes" {
  set_time_limit(120s)
  for seed in 0..10_000 {
    var trial = Trial(3 + seed % 2, seed)
    trial.enter(seed % 3)
    _ = trial.run(12)
  }
}

// Few runs come to this. This seed's does, but only with just these draws in this order, so the
// test has its own loop in place of `churn`.
test "a mine settles even if its leader commits a load that only ever came to it in a log" {
  seed = -8865444838301064
  var trial = Trial(3, seed), rng = random.stream(seed, 1)
  for _ in 0..20 {
    trial.shuffle_links(edit rng, [])
    trial.enter(rng.below(3))
    _ = trial.run(rng.between(1, 25))
  }

  expect trial.settle() == 1
  expect trial.mine.sites()[1].inbox.counts().sum() < trial.committed.size
}

test "while a leader keeps a bare majority, nothing that the other links do disturbs it" (
  site_count: SiteCount,
  seed: Int,
) {
  set_time_limit(120s)

  // The first churn leaves some sites with stale logs, and with promises to failed candidates.
  var trial = Trial(site_count, seed, uses_standby: each(false, true)), rng = random.stream(seed, 1)
  _ = trial.churn(edit rng, [])
  hub = rng.below(site_count)
  trial.set_links(all_pairs(site_count).filter(((a, b)) => a == hub or b == hub))
  leader = trial.settle() else panic("the hub has a majority")

  voters = trial.mine.sites().filter(site => trial.is_linked(site.me, leader))
  kept = rng.sample(voters, site_count / 2).map(site => link_between(site.me, leader))

  expect trial.churn(edit rng, kept).all(event => event is :committed(_, _, _) | :answered(_))
  expect trial.settle() == leader
}

// Runs until one leader has worked for 40 ticks. Any stall has to come from the links' last change,
// and so in the first `grace` ticks.
fn Trial.await_steady_leader(edit self, grace: Int) -> Size {
  var worked = 0
  for tick in 0..100 {
    before = @mine.working_leader()
    events = @run(1)
    expect tick < grace or not events.any(event => event is :stalled(_))
    worked = if before is not none and @mine.working_leader() == before { worked + 1 } else { 1 }
    if worked == 40 and before is some(leader) { return leader }
  }

  panic("no leader lasted")
}

// Leaves the leader a bare majority of its neighbors. It has to commit a load in one round trip.
fn Trial.check_harmless_cut(edit self, leader: Size, edit rng: Rng) {
  spokes = @links.filter(((a, b)) => a == leader or b == leader)
  kept = rng.sample(spokes, @site_count / 2)
  @set_links(@links.filter(link => kept.has(link) or (not spokes.has(link) and rng.below(2) == 0)))
  @enter(leader)
  var events = @run(2 * network.max_delay + 1)
  expect @committed.last() == @entered.last()?.label
  events.append(@run(15))
  expect events.all(event => event is :committed(_, _, _))
}

// Cuts the links just after anyone is elected, so that most candidates fail.
fn Trial.spoil_elections(edit self, edit rng: Rng) {
  for _ in 0..rng.between(1, 8) {
    @shuffle_links(edit rng, [])
    @enter(rng.below(@site_count))
    for _ in 0..25 {
      if @run(1).any(event => event is :elected(_, _)) { break }
    }

    _ = @run(rng.below(3))
    @set_links([])
    _ = @run(rng.below(12))
  }
}

// Rule 3. It's also tried with one site absent, which may be the failed candidate.
test "after 40 steady ticks, no cut that leaves the leader a majority is felt, whatever came before" (
  seed: Int,
) {
  set_time_limit(120s)
  var rng = random.stream(seed, 1)
  for _ in 0..10 {
    var trial = Trial(rng.between(3, 7), seed, uses_standby: rng.below(2) == 0)
    trial.spoil_elections(edit rng)

    // The sites that know least of those elections hold the next one.
    var order = link_maps.shuffled_sites(trial.site_count, edit rng)
    order.sort_by(site => trial.mine.sites()[site].replica.promised)
    trial.set_links(link_maps.bare_hub(order))
    _ = trial.await_steady_leader(grace: 20)

    all_links = all_pairs(order.size)
    absent = order[order.size - 1]
    for links in [all_links.filter(((a, b)) => a != absent and b != absent), all_links] {
      var fork = copy trial
      fork.set_links(links)
      fork.check_harmless_cut(fork.await_steady_leader(grace: 0), edit rng)
    }
  }
}

// A leader, its ballot, and a bare majority of the sites that vote for it. As in src/cluster.stet,
// those include itself.
data Team { leader: Size, ballot: Ballot, members: List<Size> }

fn Team.followers(self) -> List<Size> { @members.filter(site => site != @leader) }

fn Trial.pick_team(self, edit rng: Rng) -> Team? {
  leader = try @mine.working_leader()
  ballot = @mine.sites()[leader].replica.promised
  followers = @mine.sites().map(site => site.me).filter(site => @votes_in(site, leader, ballot))
  Team { leader, ballot, members: [leader] + rng.sample(followers, @site_count / 2) }
}

fn Trial.holds(self, team: Team) -> Bool {
  @mine.sites()[team.leader].is_leading()
    and @mine.sites()[team.leader].replica.promised == team.ballot
    and team.followers().all(site => @votes_in(site, team.leader, team.ballot))
}

// Keeps the team's links, and changes the others. Returns how many ticks it took to break up.
fn Trial.besiege(edit self, team: Team, edit rng: Rng) -> Int? {
  kept = team.followers().map(site => link_between(site, team.leader))
  for tick in 1..=25 {
    if tick == 1 or rng.below(5) == 0 { @shuffle_links(edit rng, kept) }
    events = @run(1)
    if not @holds(team) { return tick }
    expect not events.any(event => event is :stalled(_))
  }

  none
}

// A leader that has only just begun to work may not have heard yet from the voters that make it so.
// It can then still step down for the loss of others, but only until those beacons arrive.
test "a leader that has only just begun to work is safe within one delay" (
  site_count: SiteCount,
  seed: Int,
) {
  set_time_limit(120s)
  var trial = Trial(site_count, seed, uses_standby: each(false, true)), rng = random.stream(seed, 1)
  for _ in 0..150 {
    if rng.below(10) == 0 { trial.shuffle_links(edit rng, []) }
    if not trial.run(1).any(event => event is :resumed(_)) { continue }

    team = trial.pick_team(edit rng) else panic("a stall ends only with a working leader")
    var fork = copy trial
    if fork.besiege(team, edit rng) is some(tick) { expect tick < network.max_delay }
  }
}

// The hub has links to just a bare majority, so it can't lead until it has heard them all promise.
// Meanwhile the other links churn, so it has rivals, and may win more than once.
test "a leader that has heard from its voters is safe from its first tick" (
  site_count: SiteCount,
  seed: Int,
) {
  set_time_limit(120s)
  var trial = Trial(site_count, seed, uses_standby: each(false, true)), rng = random.stream(seed, 1)
  order = link_maps.shuffled_sites(site_count, edit rng)
  hub = order[0]
  spokes = link_maps.bare_hub(order)
  trial.set_links(spokes)

  for _ in 0..200 {
    if rng.below(10) == 0 {
      trial.shuffle_links(edit rng, spokes)
      trial.set_links(trial.links.filter(((a, b)) => spokes.has((a, b)) or (a != hub and b != hub)))
    }

    if not trial.run(1).any(event => event is :leads(site, _) and site == hub) { continue }
    team = trial.pick_team(edit rng) else panic("the hub leads, but isn't working")
    var fork = copy trial
    expect team.leader == hub and fork.besiege(team, edit rng) is none
  }
}

test "a site on standby wins no election that a ready site could, however the packets race" (
  site_count: SiteCount,
  seed: Int,
) {
  set_time_limit(120s)
  var trial = Trial(site_count, seed, uses_standby: true), rng = random.stream(seed, 1)
  for _ in 0..8 {
    trial.shuffle_links(edit rng, [])
    can_ready_site_win = trial.mine.sites().any(site => {
      trial.has_majority(site.me) and not trial.on_standby.has(site.me)
    })

    for event in trial.run(settled.settling_ticks(site_count)) {
      if event is :elected(site, _) and can_ready_site_win { expect not trial.on_standby.has(site) }
    }
  }

  _ = trial.settle()
}

fn Trial.elects_within(edit self, ticks: Int, rhythm: [Spell]) -> Bool {
  end = @mine.now + ticks
  while @mine.now < end {
    for spell in rhythm {
      @set_links(spell.links)
      events = @run(min(spell.ticks, end - @mine.now))
      if events.any(event => event is :elected(_, _)) { return true }
    }
  }

  false
}

// Rule 12. If it were ready, site 0 would be elected in the first 15 ticks.
test "standby delays an election only for a limited time, however the links flicker" (seed: Int) {
  set_time_limit(120s)
  var rng = random.stream(seed, 1)
  for _ in 0..30 {
    var trial = Trial(rng.between(3, 7), seed)
    for site in 0..trial.site_count {
      if site == 0 or rng.below(4) == 0 { trial.switch_standby(site) }
    }

    rhythm = link_maps.draw_rhythm(trial.site_count, edit rng)
    var unbroken = copy trial
    expect unbroken.elects_within(45, rhythm)

    // A longer blackout may count as a long one, after which a ready site has to win again.
    var with_blackouts = List<Spell>()
    while with_blackouts.sum(spell => spell.ticks) < 15 { with_blackouts.extend(rhythm) }
    with_blackouts.push(Spell { links: [], ticks: rng.between(1, 12) })
    expect trial.elects_within(120, with_blackouts)
  }
}

test "after a long blackout a ready site wins, however long one on standby gave way before it" (
  seed: Int,
) {
  set_time_limit(120s)
  var trial = Trial(3, seed), rng = random.stream(seed, 1)
  trial.switch_standby(0)
  for _ in 0..each(0..8) {
    trial.set_links(all_pairs(3))
    _ = trial.run(rng.between(1, 3))
    trial.set_links([])
    _ = trial.run(rng.between(5, 10))
  }

  trial.set_links([])
  _ = trial.run(15)
  trial.set_links(all_pairs(3))
  expect trial.settle() is some(1 | 2)
}

// Rules 3 and 11. The hub needs every vote, and each site in the chain has to pass things on.
test "under a working leader, standby changes nothing that happens, nor when" (
  site_count: SiteCount,
  seed: Int,
) {
  set_time_limit(120s)
  var plain = Trial(site_count, seed), rng = random.stream(seed, 1)
  order = link_maps.shuffled_sites(site_count, edit rng)
  plain.set_links(link_maps.hub_with_tail(order))
  expect plain.settle() is not none

  var switched = copy plain
  for _ in 0..60 {
    switched.switch_standby(rng.below(site_count))
    site = rng.below(site_count)
    plain.enter(site)
    plain.ask(site)
    switched.enter(site)
    switched.ask(site)
    expect switched.run(1) == plain.run(1)
  }

  expect switched.settle() == plain.settle()
}

test "four sites settle after a change from any link map to any other" {
  set_time_limit(120s)
  for first in 0..64 {
    var before = Trial(4, first)
    before.set_links(link_maps.map_of_four(first))
    for site in 0..4 { before.enter(site) }
    _ = before.settle()

    for second in 0..64 {
      var after = copy before
      after.set_links(link_maps.map_of_four(second))
      for site in 0..4 { after.enter(site) }
      for site in 0..4 { after.ask(site) }
      _ = after.settle()
    }
  }
}

type LargeSiteCount = Int where 8 <= it <= 16

test "a larger mine settles in time, even if its loads then have a long way to go" (
  site_count: LargeSiteCount,
  seed: Int,
) {
  set_time_limit(120s)
  var trial = Trial(site_count, seed, uses_standby: each(false, true)), rng = random.stream(seed, 1)
  _ = trial.churn(edit rng, [], maps: 4)

  order = link_maps.shuffled_sites(site_count, edit rng)
  trial.set_links(link_maps.hub_with_tail(order))
  for site in order { trial.enter(site) }
  for site in order { trial.ask(site) }
  expect trial.settle() == order[0]
  expect trial.committed.size == trial.entered.size
}
