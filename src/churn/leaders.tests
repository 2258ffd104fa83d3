// Rule 3: nothing needlessly disturbs a leader.
import random { Rng }
import ../network
import ../replica { Ballot }
import ./link_maps { all_pairs, link_between }
import ./trial { SiteCount, Trial }

test "while a leader keeps a bare majority, nothing that the other links do disturbs it" (
  site_count: SiteCount,
  seed: Int,
) {
  set_time_limit(120s)

  // The first churn leaves some sites with stale logs, and with promises to failed candidates.
  var trial = Trial(site_count, seed, uses_standby: each(false, true)), rng = random.stream(seed, 1)
  _ = trial.churn(edit rng, [])
  hub = rng.below(site_count)
  trial.set_links(all_pairs(site_count).filter(((a, b)) => a == hub or b == hub))
  leader = trial.settle() else panic("the hub has a majority")

  voters = trial.mine.sites().filter(site => trial.is_linked(site.me, leader))
  kept = rng.sample(voters, site_count / 2).map(site => link_between(site.me, leader))

  expect trial.churn(edit rng, kept).all(event => event is :committed(_, _, _) | :answered(_))
  expect trial.settle() == leader
}

// Runs until one leader has worked for 40 ticks. Any stall has to come from the links' last change,
// and so in the first `grace` ticks.
fn Trial.await_steady_leader(edit self, grace: Int) -> Size {
  var worked = 0
  for tick in 0..100 {
    before = @mine.working_leader()
    events = @run(1)
    expect tick < grace or not events.any(event => event is :stalled(_))
    worked = if before is not none and @mine.working_leader() == before { worked + 1 } else { 1 }
    if worked == 40 and before is some(leader) { return leader }
  }

  panic("no leader lasted")
}

// Leaves the leader a bare majority of its neighbors. It has to commit a load in one round trip.
fn Trial.check_harmless_cut(edit self, leader: Size, edit rng: Rng) {
  spokes = @links.filter(((a, b)) => a == leader or b == leader)
  kept = rng.sample(spokes, @site_count / 2)
  @set_links(@links.filter(link => kept.has(link) or (not spokes.has(link) and rng.below(2) == 0)))
  @enter(leader)
  var events = @run(2 * network.max_delay + 1)
  expect @committed.last() == @entered.last()?.label
  events.append(@run(15))
  expect events.all(event => event is :committed(_, _, _))
}

// Cuts the links just after anyone is elected, so that most candidates fail.
fn Trial.spoil_elections(edit self, edit rng: Rng) {
  for _ in 0..rng.between(1, 8) {
    @shuffle_links(edit rng, [])
    @enter(rng.below(@site_count))
    for _ in 0..25 {
      if @run(1).any(event => event is :elected(_, _)) { break }
    }

    _ = @run(rng.below(3))
    @set_links([])
    _ = @run(rng.below(12))
  }
}

// This is also tried with one site absent, which may be the failed candidate.
test "after 40 steady ticks, no cut that leaves the leader a majority is felt, whatever came before" (
  seed: Int,
) {
  set_time_limit(120s)
  var rng = random.stream(seed, 1)
  for _ in 0..10 {
    var trial = Trial(rng.between(3, 7), seed, uses_standby: rng.below(2) == 0)
    trial.spoil_elections(edit rng)

    // The sites that know least of those elections hold the next one.
    var order = link_maps.shuffled_sites(trial.site_count, edit rng)
    order.sort_by(site => trial.mine.sites()[site].replica.promised)
    trial.set_links(link_maps.bare_hub(order))
    _ = trial.await_steady_leader(grace: 20)

    all_links = all_pairs(order.size)
    absent = order[order.size - 1]
    for links in [all_links.filter(((a, b)) => a != absent and b != absent), all_links] {
      var fork = copy trial
      fork.set_links(links)
      fork.check_harmless_cut(fork.await_steady_leader(grace: 0), edit rng)
    }
  }
}

// A leader, its ballot, and a bare majority of the sites that vote for it. As in src/cluster.stet,
// those include itself.
data Team { leader: Size, ballot: Ballot, members: List<Size> }

fn Team.followers(self) -> List<Size> { @members.filter(site => site != @leader) }

fn Trial.pick_team(self, edit rng: Rng) -> Team? {
  leader = try @mine.working_leader()
  ballot = @mine.sites()[leader].replica.promised
  followers = @mine.sites().map(site => site.me).filter(site => @votes_in(site, leader, ballot))
  Team { leader, ballot, members: [leader] + rng.sample(followers, @site_count / 2) }
}

fn Trial.holds(self, team: Team) -> Bool {
  @mine.sites()[team.leader].is_leading()
    and @mine.sites()[team.leader].replica.promised == team.ballot
    and team.followers().all(site => @votes_in(site, team.leader, team.ballot))
}

// Keeps the team's links, and changes the others. Returns how many ticks it took to break up.
fn Trial.besiege(edit self, team: Team, edit rng: Rng) -> Int? {
  kept = team.followers().map(site => link_between(site, team.leader))
  for tick in 1..=25 {
    if tick == 1 or rng.below(5) == 0 { @shuffle_links(edit rng, kept) }
    events = @run(1)
    if not @holds(team) { return tick }
    expect not events.any(event => event is :stalled(_))
  }

  none
}

// A leader that has only just begun to work may not have heard yet from the voters that make it so.
// It can then still step down for the loss of others, but only until those beacons arrive.
test "a leader that has only just begun to work is safe within one delay" (
  site_count: SiteCount,
  seed: Int,
) {
  set_time_limit(120s)
  var trial = Trial(site_count, seed, uses_standby: each(false, true)), rng = random.stream(seed, 1)
  for _ in 0..150 {
    if rng.below(10) == 0 { trial.shuffle_links(edit rng, []) }
    if not trial.run(1).any(event => event is :resumed(_)) { continue }

    team = trial.pick_team(edit rng) else panic("a stall ends only with a working leader")
    var fork = copy trial
    if fork.besiege(team, edit rng) is some(tick) { expect tick < network.max_delay }
  }
}

// The hub has links to just a bare majority, so it can't lead until it has heard them all promise.
// Meanwhile the other links churn, so it has rivals, and may win more than once.
test "a leader that has heard from its voters is safe from its first tick" (
  site_count: SiteCount,
  seed: Int,
) {
  set_time_limit(120s)
  var trial = Trial(site_count, seed, uses_standby: each(false, true)), rng = random.stream(seed, 1)
  order = link_maps.shuffled_sites(site_count, edit rng)
  hub = order[0]
  spokes = link_maps.bare_hub(order)
  trial.set_links(spokes)

  for _ in 0..200 {
    if rng.below(10) == 0 {
      trial.shuffle_links(edit rng, spokes)
      trial.set_links(trial.links.filter(((a, b)) => spokes.has((a, b)) or (a != hub and b != hub)))
    }

    if not trial.run(1).any(event => event is :leads(site, _) and site == hub) { continue }
    team = trial.pick_team(edit rng) else panic("the hub leads, but isn't working")
    var fork = copy trial
    expect team.leader == hub and fork.besiege(team, edit rng) is none
  }
}
