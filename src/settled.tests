import ./election { Stance }

fn strong(stance: Stance) -> Advert { Advert { reaches_majority: true, stance } }

fn chain_of_three() -> Network {
  var network = Network(3, 1)
  network.change(:cut([(0, 2)]))
  network
}

test "an election is over once a site holds office and its neighbors follow it" {
  led = strong(:follows(1))
  expect is_election_over([led, led, led], chain_of_three())
  expect not is_election_over([led, led, strong(:nominates(1))], chain_of_three())
  expect not is_election_over([Advert {}, Advert {}, Advert {}], chain_of_three())
}

test "a site that can't hear the leader may go on nominating" {
  led = strong(:follows(0))
  expect is_election_over([led, led, strong(:nominates(1))], chain_of_three())
  expect not is_election_over([led, led, led], chain_of_three())
}

test "with no majority anywhere, an election is over once everyone has given up" {
  var network = Network(2, 1)
  network.change(:only([]))
  expect is_election_over([Advert {}, Advert {}], network)
  expect not is_election_over([strong(:follows(0)), Advert {}], network)
}
