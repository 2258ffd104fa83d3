import random
import ./network
import ./replica { Ballot }
import ./settled

fn new_sites(count: Size) -> List<Site> { List.filled_by(count, me => Site(me, count)) }

// Runs the sites in step. Packets arrive at once between the pairs that are listed.
fn run(edit sites: List<Site>, ticks: Int, links: [(Int, Int)]) {
  for _ in 0..ticks {
    var packets = List<Packet>()
    for edit site in sites { packets.append(site.tick()) }
    while packets.pop() is some(packet) {
      if not links.has((min(packet.from, packet.to), max(packet.from, packet.to))) { continue }
      if sites[packet.to].receive(packet) is some(reply) { packets.push(reply) }
    }
  }
}

fn leaders(sites: [Site]) -> List<SiteId> {
  sites.filter(site => site.is_leading()).map(site => site.me)
}

fn Site.committed_labels(self) -> Text {
  entries.loads_in(@replica.committed_entries()).map(load => load.label).join(" ")
}

const triangle: List<(Int, Int)> = [(0, 1), (0, 2), (1, 2)]

test "three sites elect one leader, and all commit a load that's entered at a follower" {
  var sites = new_sites(3)
  _ = sites[2].enter(:load("a"))
  run(edit sites, 20, triangle)
  expect leaders(sites) == [0]
  expect sites.all(site => site.committed_labels() == "a")
}

test "a lone site is its own majority" {
  var sites = new_sites(1)
  _ = sites[0].enter(:load("a"))
  run(edit sites, 5, [])
  expect sites[0].committed_labels() == "a"
}

test "the only site with a majority wins with an empty log, and puts the committed loads first" {
  var sites = new_sites(5)
  _ = sites[0].enter(:load("old"))
  run(edit sites, 20, triangle)
  _ = sites[4].enter(:load("new"))
  expect sites[4].replica.log.is_empty()

  run(edit sites, 30, [(2, 4), (3, 4)])
  expect leaders(sites) == [4]
  expect sites[4].committed_labels() == "old new"
}

test "a leader voids a higher promise, and then commits with that site in the same round" {
  var sites = new_sites(3)
  run(edit sites, 20, [(0, 1)])
  sites[2].replica.promise(Ballot { round: 7, site: 2 })
  _ = sites[2].enter(:load("a"))
  run(edit sites, 20, triangle)
  expect leaders(sites) == [0] and sites[0].replica.promised.round == 1
  expect sites[2].committed_labels() == "a"

  _ = sites[2].enter(:load("b"))
  for _ in 0..20 {
    run(edit sites, 1, [(0, 2)])
    expect sites[0].is_leading()
  }

  expect sites[0].replica.promised.round == 1
  expect sites[2].committed_labels() == "a b"
}

test "a leader that has no majority to void a higher promise renews its ballot, in office" {
  var sites = new_sites(3)
  run(edit sites, 20, [(0, 1)])
  sites[2].replica.promise(Ballot { round: 7, site: 2 })
  _ = sites[2].enter(:load("a"))
  for _ in 0..20 {
    run(edit sites, 1, [(0, 2)])
    expect sites[0].holds_office()
  }

  expect sites[0].replica.promised.round == 8 and sites[2].committed_labels() == "a"
}

test "a candidate stands again if a site that it needs has closed its round" {
  var sites = new_sites(3)
  while not sites[0].holds_office() { run(edit sites, 1, [(0, 1)]) }
  sites[1].replica.close(4)
  run(edit sites, 10, [(0, 1)])
  expect leaders(sites) == [0] and sites[0].replica.promised.round == 5
}

test "a leader that's handed a later ballot's log stands again, and keeps that log" {
  var sites = new_sites(3)
  run(edit sites, 20, triangle)
  ballot = Ballot { round: 4, site: 2 }
  load = Entry { origin: 2, number: 0, content: :load("a") }
  piece = Piece { ballot, start: 0, entries: [load], committed: 0 }
  _ = sites[0].receive(Packet { from: 2, to: 0, message: :log(piece) })
  expect leaders(sites).is_empty()

  run(edit sites, 20, triangle)
  expect leaders(sites) == [0] and sites[0].replica.promised.round == 5
  expect sites[1].committed_labels() == "a"
}

test "a tally is answered from the log, after the loads that were entered before it" {
  var sites = new_sites(3)
  for content in [Content.load("a"), :tally(0), :load("b")] { _ = sites[2].enter(content) }
  run(edit sites, 20, [(0, 1)])
  expect sites[2].reader.answers.is_empty()

  run(edit sites, 20, [(0, 1), (1, 2)])
  [answer] = sites[2].reader.answers else panic("there should be one answer")
  expect answer.loads_from == [0, 0, 1] and sites[2].committed_labels() == "a b"
  expect sites[0].reader.answers.is_empty()
}

test "a leader that has just been cut off can't answer, though it's still in office" {
  var sites = new_sites(3)
  run(edit sites, 20, triangle)
  _ = sites[0].enter(:tally(20))
  run(edit sites, 2, [(1, 2)])
  expect sites[0].is_leading()

  _ = sites[1].enter(:load("a"))
  run(edit sites, 30, [(1, 2)])
  expect sites[0].reader.answers.is_empty()

  run(edit sites, 20, triangle)
  [answer] = sites[0].reader.answers else panic("there should be one answer")
  expect answer.loads_from == [0, 1, 0]
}

test "a late beacon doesn't keep its sender alive" {
  var sites = new_sites(2)
  [late] = sites[1].tick() else panic("a new site sends only its beacon")
  run(edit sites, 10, [(0, 1)])
  expect sites[0].advert.reaches_majority

  for _ in 0..patience {
    _ = sites[0].receive(late)
    _ = sites[0].tick()
  }

  expect sites[0].advert.reaches_majority
  _ = sites[0].tick()
  expect not sites[0].advert.reaches_majority
}

// Every packet takes as long as the network ever lets one, which its random delays never all do.
fn run_slowly(edit sites: List<Site>, ticks: Int, is_linked: fn(Int, Int) -> Bool) {
  var in_flight = Deque.of(List.filled(network.max_delay, List<Packet>()))
  for _ in 0..ticks {
    var sent = List<Packet>()
    for packet in in_flight.pop_front() else [] {
      if sites[packet.to].receive(packet) is some(reply) { sent.push(reply) }
    }

    for edit site in sites { sent.append(site.tick()) }
    sent.retain(packet => is_linked(min(packet.from, packet.to), max(packet.from, packet.to)))
    in_flight.push_back(sent)
  }
}

test "on the slowest radios, a run is long enough for a stale winner and the longest chain" {
  set_time_limit(120s)
  count = each(3, 4, 9, 20, 61)
  hub = count - 1
  var sites = new_sites(count)
  _ = sites[0].enter(:load("old"))
  run_slowly(edit sites, 30, (low, high) => low == 0 and high <= count / 2)
  expect sites[0].committed_labels() == "old"

  // The hub has a bare majority. The other sites form a chain from there down to site 0.
  first_spoke = hub - count / 2
  sites[hub].set_standby(each(false, true))
  _ = sites[0].enter(:load("far"))
  run_slowly(edit sites, settled.settling_ticks(count), (low, high) => {
    if low < first_spoke { high == low + 1 } else { high == hub }
  })

  expect sites.count(site => site.holds_office()) == 1
  expect sites[leaders(sites)[0]].committed_labels() == "old far"
}

test "on the slowest radios, a run is long enough for a load to pass through every site" {
  set_time_limit(120s)
  var sites = new_sites(61)
  load = sites[0].enter(:load("a"))
  run_slowly(edit sites, settled.settling_ticks(61), (low, high) => high == low + 1)
  expect sites[60].inbox.beyond(List.filled(61, Size(0))) == [load]
}

// Each site's log is longer than the last one's, so the commit has to wait at each link for it.
test "on the slowest radios, a run is long enough for a commit to pass through every site" {
  set_time_limit(120s)
  var sites = new_sites(61), log = List<Entry>()
  for edit site in sites {
    log.push(Entry { origin: 60, number: site.me, content: :load("a") })
    ballot = Ballot { round: 1, site: 60 }
    piece = Piece { ballot, start: 0, entries: log, committed: Int(site.me == 0) }
    _ = site.receive(Packet { from: 60, to: site.me, message: :log(piece) })
  }

  run_slowly(edit sites, settled.spreading_ticks(61), (low, high) => high == low + 1)
  expect sites.all(site => site.committed_labels() == "a")
}

type SiteCount = Int where 2 <= it <= 5

// This network is worse than the command's. It loses packets in one direction, repeats them, and
// delivers some that are very old, while the sites tick at uneven rates.
test "sites agree on what's committed, whatever happens to their packets" (
  count: SiteCount,
  seed: Int,
) {
  set_time_limit(120s)
  var sites = new_sites(count), sent = List<Packet>(), agreed = List<Entry>()
  var rng = random.new(seed), is_deaf = List<Bool>()
  for step in 0..1500 {
    if step % 100 == 0 {
      is_deaf = List.filled_by(count * count, _ => rng.below(3) == 0)
    }

    me = rng.below(count)
    if rng.below(20) == 0 { _ = sites[me].enter(:load("load {step}")) }

    var arriving = sites[me].tick()
    sent.extend(arriving)
    arriving.push(sent[rng.below(sent.size)])
    while arriving.pop() is some(packet) {
      if is_deaf[packet.from * count + packet.to] { continue }
      edit receiver = sites[packet.to]
      if receiver.receive(packet) is some(reply) {
        sent.push(reply)
        arriving.push(reply)
      }
    }

    for site in sites {
      for at, load in site.replica.committed_entries() {
        if at == agreed.size { agreed.push(load) }
        expect load == agreed[at]
      }
    }
  }

  expect Set.of(entries.loads_in(agreed).map(load => load.label)).size == agreed.size
}
