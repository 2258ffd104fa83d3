// Rules 11 and 12: a site on standby gives way, for a time, and otherwise works like any other.
import random
import ../settled
import ./link_maps { Spell, all_pairs }
import ./trial { SiteCount, Trial }

test "a site on standby wins no election that a ready site could, however the packets race" (
  site_count: SiteCount,
  seed: Int,
) {
  set_time_limit(120s)
  var trial = Trial(site_count, seed, uses_standby: true), rng = random.stream(seed, 1)
  for _ in 0..8 {
    trial.shuffle_links(edit rng, [])
    can_ready_site_win = trial.mine.sites().any(site => {
      trial.has_majority(site.me) and not trial.on_standby.has(site.me)
    })

    for event in trial.run(settled.settling_ticks(site_count)) {
      if event is :elected(site, _) and can_ready_site_win { expect not trial.on_standby.has(site) }
    }
  }

  _ = trial.settle()
}

fn Trial.elects_within(edit self, ticks: Int, rhythm: [Spell]) -> Bool {
  end = @mine.now + ticks
  while @mine.now < end {
    for spell in rhythm {
      @set_links(spell.links)
      events = @run(min(spell.ticks, end - @mine.now))
      if events.any(event => event is :elected(_, _)) { return true }
    }
  }

  false
}

// Rule 12. If it were ready, site 0 would be elected in the first 15 ticks.
test "standby delays an election only for a limited time, however the links flicker" (seed: Int) {
  set_time_limit(120s)
  var rng = random.stream(seed, 1)
  for _ in 0..30 {
    var trial = Trial(rng.between(3, 7), seed)
    for site in 0..trial.site_count {
      if site == 0 or rng.below(4) == 0 { trial.switch_standby(site) }
    }

    rhythm = link_maps.draw_rhythm(trial.site_count, edit rng)
    var unbroken = copy trial
    expect unbroken.elects_within(45, rhythm)

    // A longer blackout may count as a long one, after which a ready site has to win again.
    var with_blackouts = List<Spell>()
    while with_blackouts.sum(spell => spell.ticks) < 15 { with_blackouts.extend(rhythm) }
    with_blackouts.push(Spell { links: [], ticks: rng.between(1, 12) })
    expect trial.elects_within(120, with_blackouts)
  }
}

test "after a long blackout a ready site wins, however long one on standby gave way before it" (
  seed: Int,
) {
  set_time_limit(120s)
  var trial = Trial(3, seed), rng = random.stream(seed, 1)
  trial.switch_standby(0)
  for _ in 0..each(0..8) {
    trial.set_links(all_pairs(3))
    _ = trial.run(rng.between(1, 3))
    trial.set_links([])
    _ = trial.run(rng.between(5, 10))
  }

  trial.set_links([])
  _ = trial.run(15)
  trial.set_links(all_pairs(3))
  expect trial.settle() is some(1 | 2)
}

// Rules 3 and 11. The hub needs every vote, and each site in the chain has to pass things on.
test "under a working leader, standby changes nothing that happens, nor when" (
  site_count: SiteCount,
  seed: Int,
) {
  set_time_limit(120s)
  var plain = Trial(site_count, seed), rng = random.stream(seed, 1)
  order = link_maps.shuffled_sites(site_count, edit rng)
  plain.set_links(link_maps.hub_with_tail(order))
  expect plain.settle() is not none

  var switched = copy plain
  for _ in 0..60 {
    switched.switch_standby(rng.below(site_count))
    site = rng.below(site_count)
    plain.enter(site)
    plain.ask(site)
    switched.enter(site)
    switched.ask(site)
    expect switched.run(1) == plain.run(1)
  }

  expect switched.settle() == plain.settle()
}
