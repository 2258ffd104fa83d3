import ./election { strong }
import ./mine { commits_known, led_by_first, settle }

fn chain_of_three() -> Network {
  var network = Network(3, 1)
  network.change(:cut([(0, 2)]))
  network
}

test "an election is over once a site holds office and its neighbors follow it" {
  led = strong(:follows(1))
  expect is_election_over([led, led, led], chain_of_three())
  expect not is_election_over([led, led, strong(:nominates(1))], chain_of_three())
  expect not is_election_over([Advert {}, Advert {}, Advert {}], chain_of_three())
}

test "a site that can't hear the leader may go on nominating" {
  led = strong(:follows(0))
  expect is_election_over([led, led, strong(:nominates(1))], chain_of_three())
  expect not is_election_over([led, led, led], chain_of_three())
}

test "with no majority anywhere, an election is over once everyone has given up" {
  var network = Network(2, 1)
  network.change(:only([]))
  expect is_election_over([Advert {}, Advert {}], network)
  expect not is_election_over([strong(:follows(0)), Advert {}], network)
}

test "a mine hasn't settled while it has a majority but no working leader" (seed: Int) {
  var world = Mine(3, seed)
  while world.working_leader() is none {
    expect not is_settled(world)
    _ = world.step()
  }

  _ = settle(edit world)
  expect is_settled(world)
}

test "a mine hasn't settled while a load is on its way, or a site hasn't heard of its commit" (
  seed: Int,
) {
  var world = led_by_first(5, [1, 2], seed)
  world.change_links(:join([(2, 3), (3, 4)]))
  _ = settle(edit world)
  expect is_settled(world)

  world.enter_load(4, "a")
  while commits_known(world).has(0) {
    expect not is_settled(world)
    _ = world.step()
  }
}
