import ./election { Advert }
import ./observer { Stall }
import ./replica { Ballot, Piece, Status }
import ./settled
import ./site { Beacon }

pub fn run(edit mine: Mine, ticks: Int) -> List<Event> {
  var events = List<Event>()
  for _ in 0..ticks { events.append(mine.step()) }
  events
}

pub fn settle(edit mine: Mine) -> List<Event> {
  run(edit mine, settled.settling_ticks(mine.sites().size))
}

pub fn commits_known(mine: Mine) -> List<Size> { mine.sites().map(site => site.replica.committed) }

fn Mine.labels(self) -> Text {
  entries.loads_in(@observer.committed_entries).map(load => load.label).join(" ")
}

// A mine whose site 0 leads, and is linked to just the sites that are listed.
pub fn led_by_first(site_count: Size, followers: [SiteId], seed: Int) -> Mine {
  var mine = Mine(site_count, seed)
  mine.change_links(:only(followers.map(follower => (0, follower))))
  _ = settle(edit mine)
  expect mine.working_leader() == 0
  mine
}

test "a leader that keeps one link but loses its majority gives way to the hub" (seed: Int) {
  var mine = led_by_first(5, [1, 2, 3, 4], seed)
  mine.change_links(:only([(2, 0), (2, 1), (2, 3), (2, 4)]))
  mine.enter_load(0, "a")
  events = settle(edit mine)
  expect events.first() == :stalled(:electing) and events.has(:resigned(0))
  expect mine.working_leader() == 2 and mine.labels() == "a"
}

test "a stale hub is elected, fetches, leads and only then commits" (seed: Int) {
  var mine = led_by_first(4, [1, 2], seed)
  mine.enter_load(0, "old")

  // The leader is cut off before it can tell of its commit, so nobody passes that load on.
  while mine.observer.committed_entries.is_empty() { _ = mine.step() }
  mine.change_links(:only([(3, 1), (3, 2)]))
  mine.enter_load(3, "new")
  match settle(edit mine) {
    [
      :stalled(:electing),
      :resigned(0),
      :elected(3, 0),
      :fetched(3, 1 | 2, 1),
      :leads(3, 2),
      :resumed(_),
      :committed(3, 1, _),
    ] => expect mine.labels() == "old new"
    else => panic("the events are out of order")
  }
}

test "a site that's far from the leader learns that its load was committed" (seed: Int) {
  var mine = led_by_first(6, [1, 2, 3], seed)
  mine.change_links(:join([(3, 4), (4, 5)]))
  mine.enter_load(5, "a")
  expect settle(edit mine) is [:committed(0, 0, _)]
  expect commits_known(mine) == [1, 1, 1, 1, 1, 1]
}

test "committed loads travel in a stall" (seed: Int) {
  var mine = led_by_first(6, [1, 2, 3], seed)
  mine.enter_load(0, "a")
  _ = settle(edit mine)

  mine.change_links(:only([(3, 4), (4, 5)]))
  expect settle(edit mine) == [:stalled(:no_majority), :resigned(0)]
  expect commits_known(mine) == [1, 1, 1, 1, 1, 1]
}

test "a commit that only an old leader knows of reaches a site with a later ballot's log" (
  seed: Int,
) {
  var mine = led_by_first(4, [1, 2], seed)
  mine.enter_load(0, "a")
  while mine.observer.committed_entries.is_empty() { _ = mine.step() }
  mine.change_links(:only([(3, 1), (3, 2)]))
  while not mine.sites()[3].is_leading() { _ = mine.step() }
  expect commits_known(mine) == [1, 0, 0, 0]

  mine.change_links(:only([(0, 3)]))
  _ = settle(edit mine)
  expect commits_known(mine) == [1, 0, 0, 1] and settled.is_settled(mine)
}

test "the two ends of a chain don't fight over the middle" (seed: Int) {
  var mine = led_by_first(3, [1, 2], seed)
  mine.change_links(:only([(0, 1), (1, 2)]))
  mine.enter_load(2, "a")
  expect run(edit mine, 200) is [:committed(0, 0, _)]
}

test "a stall lasts while no site has a majority, and its loads wait" (seed: Int) {
  var mine = led_by_first(4, [1, 2, 3], seed)
  mine.change_links(:only([(0, 1), (2, 3)]))
  mine.enter_load(0, "a")
  expect run(edit mine, 100) == [:stalled(:no_majority), :resigned(0)]

  mine.change_links(:heal)
  events = settle(edit mine)
  expect events.first() == :stalled(:electing)
  expect events.any(event => event is :resumed(ticks) and ticks > 100)
  expect mine.labels() == "a"
}

test "a short blackout is a stall, which ends as soon as the links are back" (seed: Int) {
  var mine = led_by_first(3, [1, 2], seed)
  mine.change_links(:only([]))
  expect mine.step() == [:stalled(:no_majority)]
  mine.change_links(:heal)
  expect mine.step() == [:resumed(1)]
}

// Leaves site 2 with a promise to a high ballot, as a candidate that was cut off would. The beacon
// is forged, which the command's own code is proved never to do.
fn Mine.strand_promise(edit self) {
  status = Status { ..@sites()[2].replica.status(), promised: Ballot { round: 7, site: 1 } }
  advert = Advert { reaches_majority: true, stance: :follows(1) }
  beacon = Beacon { beat: 0, advert, status, known_entries: [0, 0, 0] }
  _ = @cluster.deliver(Packet { from: 1, to: 2, message: :beacon(beacon) })
  _ = settle(edit self)
  expect @sites()[2].replica.promised.round == 7
}

test "a site that returns with a higher promise causes no stall, even once it's needed" (
  seed: Int,
) {
  var mine = Mine(3, seed)
  mine.change_links(:only([(0, 1)]))
  _ = settle(edit mine)
  mine.strand_promise()

  mine.change_links(:heal)
  expect settle(edit mine).is_empty()

  mine.change_links(:cut([(0, 1)]))
  mine.enter_load(0, "a")
  expect settle(edit mine) is [:committed(0, 0, _)]
}

test "a site that returns with a higher promise can vote within four delays" (seed: Int) {
  var mine = led_by_first(3, [1], seed)
  mine.strand_promise()
  mine.change_links(:join([(0, 2)]))
  expect run(edit mine, 4 * network.max_delay + 1).is_empty()

  mine.change_links(:only([(0, 2)]))
  expect settle(edit mine).is_empty()
}

test "a leader takes a new round if it needs a site as soon as that returns with a higher promise" (
  seed: Int,
) {
  var mine = led_by_first(3, [1], seed)
  mine.strand_promise()
  mine.change_links(:only([(0, 2)]))
  events = settle(edit mine)
  expect events.first() == :stalled(:electing) and events.has(:leads(0, 8))
}

// The leader's old voter goes silent before the first vote of its new one has arrived.
test "a leader that trades one voter for another may step down just after the stall ends" {
  var mine = Mine(3, 29900)
  mine.change_links(:only([(0, 2)]))
  _ = run(edit mine, 21)
  mine.change_links(:only([(0, 1), (1, 2)]))
  _ = run(edit mine, 3)
  mine.change_links(:only([(0, 1)]))
  expect mine.working_leader() == 0
  expect settle(edit mine)
    is [:resigned(0), :stalled(:electing), :elected(0, 0), :leads(0, 2), :resumed(_)]
}

// The same can happen with no stall before it, as the new voter hasn't yet missed the leader.
test "a settled leader that's left with a voter whose link has only just come back may step down" {
  var mine = Mine(3, 52)
  _ = run(edit mine, 100)
  mine.change_links(:cut([(0, 2)]))
  expect run(edit mine, 2).is_empty()

  mine.change_links(:only([(0, 2)]))
  expect run(edit mine, 2).is_empty() and mine.working_leader() == 0
  expect settle(edit mine)
    is [:resigned(0), :stalled(:electing), :elected(0, 0), :leads(0, 2), :resumed(_)]
}

test "a site that hears a majority only in turns may commit a load, though the stall goes on" {
  var mine = Mine(5, 6), events = List<Event>()
  mine.enter_load(0, "a")
  for turn in 0..50 {
    mine.change_links(:only([(0, 1 + turn % 2)]))
    events.append(run(edit mine, 2))
  }

  expect mine.labels() == "a" and mine.observer.stall == Stall { since: 0, reason: :no_majority }
  expect events.count(event => event is :stalled(_)) == 1
}

test "a later ballot's log that comes to a leader unasked isn't reported as a fetch" {
  var mine = led_by_first(3, [1, 2], 1)
  piece = Piece { ballot: Ballot { round: 4, site: 2 }, start: 0, entries: [], committed: 0 }
  mine.observer.begin_tick(mine.cluster.sites)
  mine.deliver(Packet { from: 2, to: 0, message: :log(piece) })
  events = mine.observer.end_tick(mine.now, mine.cluster, mine.network)
  expect mine.sites()[0].replica.log_ballot == piece.ballot

  // That log ends its lead, which is all there is to report.
  expect events == [:stalled(:electing)]
}

test "a tally that's asked in a stall waits, though its site knows of every load" (seed: Int) {
  var mine = led_by_first(3, [1, 2], seed)
  mine.change_links(:only([]))
  mine.ask_tally(0)
  expect run(edit mine, 100) == [:stalled(:no_majority), :resigned(0)]

  mine.change_links(:heal)
  expect settle(edit mine).last() is some(:answered(answer)) and answer.loads_from == [0, 0, 0]
}

test "a tally that has had its majority gets its answer from a neighbor, in a stall" (seed: Int) {
  var mine = led_by_first(5, [1, 2], seed)
  mine.change_links(:join([(2, 3), (3, 4)]))
  mine.enter_load(4, "a")
  mine.ask_tally(4)
  while mine.observer.committed_entries.size < 2 { _ = mine.step() }

  mine.change_links(:only([(0, 4)]))
  events = settle(edit mine)
  expect events.first() == :stalled(:no_majority) and mine.observer.stall?.reason == :no_majority
  expect events.any(event => event is :answered(answer) and answer.loads_from == [0, 0, 0, 0, 1])
}

test "a stale ready site is elected with the vote of one on standby, and gets its log" (seed: Int) {
  var mine = led_by_first(3, [1], seed)
  mine.set_standby(1, true)
  mine.enter_load(1, "a")
  expect settle(edit mine) is [:committed(0, 0, _)]

  mine.change_links(:only([(1, 2)]))
  _ = settle(edit mine)
  expect mine.working_leader() == 2 and commits_known(mine) == [1, 1, 1]
}

test "a leader that's put on standby carries on, and is passed over at the next election" (
  seed: Int,
) {
  var mine = led_by_first(3, [1], seed)
  mine.set_standby(0, true)
  expect settle(edit mine).is_empty()

  mine.change_links(:only([]))
  _ = settle(edit mine)
  mine.change_links(:only([(0, 1)]))
  _ = settle(edit mine)
  expect mine.working_leader() == 1

  mine.set_standby(0, false)
  expect settle(edit mine).is_empty()
}

test "a site on standby leads if no other can, and carries on once another could" (seed: Int) {
  var mine = Mine(5, seed)
  mine.set_standby(2, true)
  mine.change_links(:only([(2, 0), (2, 1)]))
  _ = settle(edit mine)
  expect mine.working_leader() == 2

  mine.change_links(:heal)
  expect settle(edit mine).is_empty()
}

// With some seeds, such as 5, site 0 wins on nominations that have already been taken back.
test "a win that lasts only a tick doesn't make a site on standby give way all over again" {
  for seed in 0..300 {
    var mine = Mine(6, seed)
    mine.set_standby(0, true)
    for turn in 0..15 {
      mine.change_links(:only([(0, 1), (0, 2), (0, 3), (1, 4 + turn % 2), (2, 5 - turn % 2)]))
      _ = run(edit mine, 4)
    }

    expect mine.working_leader() == 0
  }
}

test "a site on standby doesn't win by being heard before a ready one" {
  for seed in 0..500 {
    var mine = Mine(5, seed)
    for site in 0..4 { mine.set_standby(site, true) }
    mine.change_links(:only([(0, 1), (0, 2), (4, 2), (4, 3)]))
    expect settle(edit mine) is [:stalled(:electing), :elected(4, 0), :leads(4, 1), :resumed(_)]
  }
}
