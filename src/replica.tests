type Trio { sites: List<Replica> = [Replica(0), Replica(1), Replica(2)] }

fn Trio.reports(self, heard: [Int]) -> List<Status?> {
  @sites.map(site => if heard.has(site.me) { site.status() } else { none })
}

fn Trio.stand(edit self, site: Int, voter: Int) {
  @sites[site].stand(@reports([site, voter]))
  @sites[voter].promise(@sites[site].promised)
}

fn Trio.elect(edit self, site: Int, voter: Int) {
  @stand(site, voter)
  expect @sites[site].try_to_lead(@reports([site, voter]))
}

fn Trio.append(edit self, site: Int, label: Str) {
  @sites[site].append(Entry { origin: 0, number: 0, content: :load(label) })
}

fn Trio.send_log(edit self, from: Int, to: Int) {
  if @sites[from].piece_for(@sites[to].status()) is some(piece) { @sites[to].adopt(piece) }
}

fn Trio.count_votes(edit self, site: Int) { @sites[site].count_votes(@reports([0, 1, 2])) }

fn Trio.labels(self, site: Int) -> Text {
  entries.loads_in(@sites[site].log).map(load => load.label).join(" ")
}

// Site 0 leads, and has committed "a" with site 1. Site 2 knows nothing.
fn after_one_commit() -> Trio {
  var trio = Trio {}
  trio.elect(0, 1)
  trio.append(0, "a")
  trio.send_log(0, 1)
  trio.count_votes(0)
  trio
}

test "a load is committed once a majority holds it, and the followers then learn that" {
  var trio = after_one_commit()
  trio.append(0, "b")
  trio.count_votes(0)
  expect trio.sites[0].committed == 1

  trio.send_log(0, 2)
  trio.count_votes(0)
  trio.send_log(0, 2)
  expect trio.sites[0].committed == 2 and trio.sites[2].committed == 2
  expect trio.sites[0].piece_for(trio.sites[2].status()) is none
}

test "a stale winner can't lead until it has fetched the best log" {
  var trio = after_one_commit()
  trio.stand(2, 1)
  reports = trio.reports([1, 2])
  expect not trio.sites[2].try_to_lead(reports)
  expect trio.sites[2].best_source(reports) == 1

  trio.send_log(1, 2)
  expect trio.sites[2].best_source(reports) is none
  expect trio.sites[2].try_to_lead(reports)
  expect trio.labels(2) == "a"
}

test "a later ballot beats a longer log, whose uncommitted end is replaced" {
  var trio = after_one_commit()
  trio.append(0, "b")
  trio.append(0, "c")
  trio.elect(1, 2)
  trio.append(1, "d")

  trio.send_log(0, 1)
  trio.send_log(1, 0)
  expect trio.labels(0) == "a d" and trio.labels(1) == "a d"
  expect not trio.sites[0].is_leading()
}

test "a site that has promised a higher ballot keeps up with the log, but doesn't vote" {
  var trio = after_one_commit()
  trio.sites[2].stand(trio.reports([1, 2]))
  trio.append(0, "b")
  trio.send_log(0, 2)
  trio.count_votes(0)
  expect trio.labels(2) == "a b"
  expect trio.sites[0].committed == 1 and trio.sites[0].is_leading()
}

// Site 0 closes the round that site 2 has promised, and so does site 1.
fn Trio.close_on_rival(edit self) {
  for site in 0..2 {
    expect @sites[0].void_round == 0
    @sites[site].close(@sites[2].promised.round)
    @sites[0].try_to_void(@reports([0, 1, 2]))
  }
}

test "a failed candidate votes again once a majority has closed its round, and then it can't lead" {
  var trio = after_one_commit()
  trio.sites[2].stand(trio.reports([1, 2]))
  trio.close_on_rival()
  trio.append(0, "b")
  trio.send_log(0, 2)
  trio.count_votes(0)
  expect trio.sites[0].committed == 2

  for site in 0..2 { trio.sites[site].promise(trio.sites[2].promised) }
  expect not trio.sites[2].try_to_lead(trio.reports([0, 1, 2]))
}

test "closing a round voids nothing if a majority has already promised it" {
  var trio = after_one_commit()
  trio.stand(2, 1)
  trio.close_on_rival()
  trio.append(0, "b")
  for site in 1..3 { trio.send_log(0, site) }
  trio.count_votes(0)
  expect trio.sites[0].committed == 1
}

test "a site that has closed a round promises no candidate in it, but takes a leader's log" {
  var trio = after_one_commit()
  trio.sites[2].close(1)
  trio.sites[2].promise(trio.sites[0].promised)
  expect trio.sites[2].promised == Ballot {}

  trio.send_log(0, 2)
  expect trio.labels(2) == "a" and trio.sites[2].promised == trio.sites[0].promised
}

test "a late piece doesn't shorten a log, and an early one doesn't leave a gap" {
  var trio = after_one_commit()
  late = trio.sites[0].piece_for(trio.sites[2].status()) else panic("site 2 is behind")
  trio.append(0, "b")
  early = trio.sites[0].piece_for(trio.sites[1].status()) else panic("site 1 is behind")

  trio.sites[2].adopt(early)
  expect trio.labels(2) == ""

  trio.send_log(0, 2)
  trio.sites[2].adopt(late)
  expect trio.labels(2) == "a b"
}
