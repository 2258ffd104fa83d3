// Rules 1, 6 and 7: however elections are cut off, the mine settles once its links do.
import random
import ./link_maps { all_pairs }
import ./trial { SiteCount, Trial }

test "after any churn, leadership settles, the loads are committed and the tallies answered" (
  site_count: SiteCount,
  seed: Int,
) {
  set_time_limit(120s)
  var trial = Trial(site_count, seed, uses_standby: each(false, true)), rng = random.stream(seed, 1)
  _ = trial.churn(edit rng, [])
  _ = trial.settle()

  trial.set_links(all_pairs(site_count))
  expect trial.settle() is not none
  expect trial.committed.size == trial.entered.size

  // Each site's loads are committed in the order that they were entered.
  for site in 0..site_count {
    labels = trial.entered.filter(load => load.site == site).map(load => load.label)
    expect trial.committed.filter(label => labels.has(label)) == labels
  }
}

// Two sites win at once in few of these runs, and in fewer still does one get the other's log.
test "each log that reaches a winner before it leads is reported, however the first election goes" {
  set_time_limit(120s)
  for seed in 0..10_000 {
    var trial = Trial(3 + seed % 2, seed)
    trial.enter(seed % 3)
    _ = trial.run(12)
  }
}

// Few runs come to this. This seed's does, but only with just these draws in this order, so the
// test has its own loop in place of `churn`.
test "a mine settles even if its leader commits a load that only ever came to it in a log" {
  seed = -8865444838301064
  var trial = Trial(3, seed), rng = random.stream(seed, 1)
  for _ in 0..20 {
    trial.shuffle_links(edit rng, [])
    trial.enter(rng.below(3))
    _ = trial.run(rng.between(1, 25))
  }

  expect trial.settle() == 1
  expect trial.mine.sites()[1].inbox.counts().sum() < trial.committed.size
}

test "four sites settle after a change from any link map to any other" {
  set_time_limit(120s)
  for first in 0..64 {
    var before = Trial(4, first)
    before.set_links(link_maps.map_of_four(first))
    for site in 0..4 { before.enter(site) }
    _ = before.settle()

    for second in 0..64 {
      var after = copy before
      after.set_links(link_maps.map_of_four(second))
      for site in 0..4 { after.enter(site) }
      for site in 0..4 { after.ask(site) }
      _ = after.settle()
    }
  }
}

type LargeSiteCount = Int where 8 <= it <= 16

test "a larger mine settles in time, even if its loads then have a long way to go" (
  site_count: LargeSiteCount,
  seed: Int,
) {
  set_time_limit(120s)
  var trial = Trial(site_count, seed, uses_standby: each(false, true)), rng = random.stream(seed, 1)
  _ = trial.churn(edit rng, [], maps: 4)

  order = link_maps.shuffled_sites(site_count, edit rng)
  trial.set_links(link_maps.hub_with_tail(order))
  for site in order { trial.enter(site) }
  for site in order { trial.ask(site) }
  expect trial.settle() == order[0]
  expect trial.committed.size == trial.entered.size
}
