import ./replica { Ballot }

fn new_sites(count: Size) -> List<Site> { List.filled_by(count, me => Site(me, count)) }

// Runs the sites in step. Packets arrive at once between the pairs that are listed.
fn run(edit sites: List<Site>, ticks: Int, links: [(Int, Int)]) {
  for _ in 0..ticks {
    var packets = List<Packet>()
    for edit site in sites { packets.append(site.tick()) }
    while packets.pop() is some(packet) {
      if not links.has((min(packet.from, packet.to), max(packet.from, packet.to))) { continue }
      if sites[packet.to].receive(packet) is some(reply) { packets.push(reply) }
    }
  }
}

fn leaders(sites: [Site]) -> List<SiteId> {
  sites.filter(site => site.is_leading()).map(site => site.me)
}

fn Site.committed_labels(self) -> Text {
  @replica.committed_loads().map(load => load.label).join(" ")
}

const triangle: List<(Int, Int)> = [(0, 1), (0, 2), (1, 2)]

test "three sites elect one leader, and all commit a load that's entered at a follower" {
  var sites = new_sites(3)
  sites[2].enter_load("a")
  run(edit sites, 20, triangle)
  expect leaders(sites) == [0]
  expect sites.all(site => site.committed_labels() == "a")
}

test "a lone site is its own majority" {
  var sites = new_sites(1)
  sites[0].enter_load("a")
  run(edit sites, 5, [])
  expect sites[0].committed_labels() == "a"
}

test "the only site with a majority wins with an empty log, and puts the committed loads first" {
  var sites = new_sites(5)
  sites[0].enter_load("old")
  run(edit sites, 20, triangle)
  sites[4].enter_load("new")
  expect sites[4].replica.log.is_empty()

  run(edit sites, 30, [(2, 4), (3, 4)])
  expect leaders(sites) == [4]
  expect sites[4].committed_labels() == "old new"
}

test "a leader ignores a higher promise until it needs that site, and then renews its ballot" {
  var sites = new_sites(3)
  run(edit sites, 20, [(0, 1)])
  sites[2].replica.promise(Ballot { round: 7, site: 2 })
  sites[2].enter_load("a")
  run(edit sites, 20, triangle)
  expect leaders(sites) == [0] and sites[0].replica.promised.round == 1
  expect sites[2].committed_labels() == "a"

  sites[2].enter_load("b")
  for _ in 0..20 {
    run(edit sites, 1, [(0, 2)])
    expect sites[0].holds_office()
  }

  expect sites[0].replica.promised.round == 8
  expect sites[2].committed_labels() == "a b"
}

test "a late beacon doesn't keep its sender alive" {
  var sites = new_sites(2)
  [late] = sites[1].tick() else panic("a new site sends only its beacon")
  run(edit sites, 10, [(0, 1)])
  expect sites[0].advert.reaches_majority

  for _ in 0..patience {
    _ = sites[0].receive(late)
    _ = sites[0].tick()
  }

  expect sites[0].advert.reaches_majority
  _ = sites[0].tick()
  expect not sites[0].advert.reaches_majority
}
