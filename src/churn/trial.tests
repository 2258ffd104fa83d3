// The checker that the tests in this folder share. It runs a whole mine while its links change, and
// holds it to the rules in NOTES.md. It tracks the link map, the loads and the tallies itself, so
// that its checks don't rely on the mine's own view of them.
import random { Rng }
import ../entries
import ../mine { Mine }
import ../network { Link }
import ../observer { Event, Stall, StallReason }
import ../replica { Ballot, Version }
import ../settled
import ../tallies { Answer }
import ./link_maps { all_pairs, link_between }

pub type SiteCount = Int where 1 <= it <= 7

pub data Entered { site: Size, label: Text }

// A tally, with how many loads were committed, and how many entered at its site, before it.
data Asked { site: Size, tick: Size, committed: Size, own: Size, answer: Answer? = none }

pub type Trial {
  pub readonly mine: Mine,
  pub readonly site_count: Size,
  pub readonly links: List<Link>,
  pub readonly entered: List<Entered> = [],
  pub readonly committed: List<Text> = [],
  pub readonly on_standby: Set<Size> = Set(),
  uses_standby: Bool,  // Whether each shuffle of the links also switches one site's standby.
  asked: List<Asked> = [],
  stall: Stall? = none,  // What the events so far say.
}

pub fn Trial.new(site_count: Size, seed: Int, uses_standby: Bool = false) -> Trial {
  Trial { mine: Mine(site_count, seed), site_count, uses_standby, links: all_pairs(site_count) }
}

pub fn Trial.set_links(edit self, take links: List<Link>) {
  @mine.change_links(:only(links))
  @links = links
}

pub fn Trial.enter(edit self, site: Size) {
  label = "load {@entered.size}"
  @entered.push(Entered { site, label })
  @mine.enter_load(site, label)
}

pub fn Trial.ask(edit self, site: Size) {
  own = @entered.count(load => load.site == site)
  @asked.push(Asked { site, tick: @mine.now, committed: @committed.size, own })
  @mine.ask_tally(site)
}

pub fn Trial.switch_standby(edit self, site: Size) {
  if @on_standby.has(site) { _ = @on_standby.swap_remove(site) } else { @on_standby.add(site) }
  @mine.set_standby(site, @on_standby.has(site))
}

pub fn Trial.is_linked(self, a: Size, b: Size) -> Bool { @links.has(link_between(a, b)) }

pub fn Trial.has_majority(self, site: Size) -> Bool {
  2 * (1 + @links.count(((a, b)) => a == site or b == site)) > @site_count
}

pub fn Trial.votes_in(self, site: Size, leader: Size, ballot: Ballot) -> Bool {
  voter = @mine.sites()[site]
  promised = voter.replica.promised
  is_void = promised > ballot and promised.round <= @mine.sites()[leader].replica.void_round
  @is_linked(site, leader) and voter.advert.follows(leader) and (promised == ballot or is_void)
}

fn Trial.sites_with_path_to(self, target: Size) -> Set<Size> {
  var found = Set.of([target])
  for _ in 0..@site_count {
    for (a, b) in @links {
      if found.has(a) or found.has(b) { found.extend([a, b]) }
    }
  }

  found
}

// Runs some ticks. After each, it checks rules 2, 4, 5, 8, 9 and 10, and what's reported of
// elections, fetches and stalls.
pub fn Trial.run(edit self, ticks: Int) -> List<Event> {
  var events = List<Event>()
  for _ in 0..ticks {
    winners_logs: List<Version?> = @mine.sites().map(site => {
      if site.holds_office() and not site.is_leading() { site.replica.version() } else { none }
    })

    latest = @mine.step()
    for event in latest { @check_event(event) }
    for site, had in winners_logs { @check_fetches(site, had, latest) }
    events.append(latest)

    expect @stall?.reason == @reason_to_stall() and @mine.observer.stall == @stall
    expect entries.loads_in(@mine.observer.committed_entries).map(load => load.label) == @committed
    for site in @mine.sites() {
      for at, entry in site.replica.committed_entries() {
        expect entry == @mine.observer.committed_entries[at]
      }
    }
  }

  events
}

// `had` is the site's log before the tick, if it was then a winner that didn't lead yet.
fn Trial.check_fetches(self, site: Size, had: Version?, events: [Event]) {
  fetch = events.last_where(event => event is :fetched(winner, _, _) and winner == site)
  if had is none {
    expect fetch is none
  } else if not @mine.sites()[site].is_leading() {
    replica = @mine.sites()[site].replica
    expect (fetch is not none) == (replica.version() != had)
    if fetch is some(:fetched(_, _, count)) { expect count == entries.count_loads(replica.log) }
  }
}

// A stall, as NOTES.md defines it.
fn Trial.reason_to_stall(self) -> StallReason? {
  sites = @mine.sites()
  for leader in sites {
    if not leader.is_leading() { continue }
    voters = sites.count(site => @votes_in(site.me, leader.me, leader.replica.promised))
    if 2 * (1 + voters) > @site_count { return none }
  }

  if sites.any(site => @has_majority(site.me)) { :electing } else { :no_majority }
}

fn Trial.check_event(edit self, event: Event) {
  tick = @mine.now - 1
  if event is :stalled(reason) {
    expect @stall?.reason != reason
    @stall = Stall { since: @stall?.since else tick, reason }
  }

  if event is :resumed(ticks) { expect @stall.take()?.since == tick - ticks }

  if event is :committed(_, position, load) {
    expect position == @committed.size and not @committed.has(load.label)
    expect @entered.has(Entered { site: load.origin, label: load.label })
    @committed.push(load.label)
  }

  if event is :answered(answer) { @check_answer(answer) }
  if event is :elected(_, count) | :fetched(_, _, count) { expect count <= @entered.size }

  // A winner that has already been overtaken can't know what its successor has committed.
  if event is :leads(winner, _) {
    replica = @mine.sites()[winner].replica
    if @mine.sites().all(site => site.replica.log_ballot <= replica.log_ballot) {
      expect entries.loads_in(replica.log).first_items(@committed.size).map(load => load.label)
        == @committed
    }
  }
}

// The answer has to be for its site's oldest tally that has none.
fn Trial.check_answer(edit self, answer: Answer) {
  site = answer.tally.origin
  at = @asked.find_where(asked => asked.site == site and asked.answer is none)
    else panic("no tally is waiting")
  asked = @asked[at]
  total = answer.loads_from.sum()
  expect answer.tally.asked_at == asked.tick and answer.loads_from[site] == asked.own
  expect asked.committed <= total <= @committed.size
  expect total <= entries.count_loads(@mine.sites()[site].replica.committed_entries())

  counted = @entered.filter(load => @committed[..total].has(load.label))
  expect answer.loads_from
    == List.filled_by(@site_count, origin => Size(counted.count(load => load.site == origin)))
  @asked[at].answer = answer
}

pub fn Trial.shuffle_links(edit self, edit rng: Rng, kept: [Link]) {
  @set_links(link_maps.draw_map(@site_count, kept, edit rng))
  if @uses_standby { @switch_standby(rng.below(@site_count)) }
}

// Most maps last less than an election does, so that elections are cut off at every stage.
pub fn Trial.churn(edit self, edit rng: Rng, kept: [Link], maps: Int = 20) -> List<Event> {
  var events = List<Event>()
  for _ in 0..maps {
    @shuffle_links(edit rng, kept)
    if rng.below(2) == 0 { @ask(rng.below(@site_count)) }
    @enter(rng.below(@site_count))
    if rng.below(2) == 0 { @ask(rng.below(@site_count)) }
    events.append(@run(rng.between(1, 25)))
  }

  events
}

// Leaves the links alone, and checks rules 1, 6 and 7. Returns the leader.
pub fn Trial.settle(edit self) -> Size? {
  _ = @run(settled.settling_ticks(@site_count))
  for _ in 0..settled.spreading_ticks(@site_count) {
    if settled.is_settled(@mine) { break }
    expect @run(1).all(event => event is :answered(_))
  }

  expect settled.is_settled(@mine)
  known = @mine.sites().map(site => site.replica.committed)
  expect @links.all(((a, b)) => known[a] == known[b])
  expect @run(20).is_empty()
  expect @mine.tallies().map(tally => @mine.answer_to(tally)?.position)
    == @asked.map(asked => asked.answer?.position)

  in_office = @mine.sites().filter(site => site.holds_office()).map(site => site.me)
  if not @mine.sites().any(site => @has_majority(site.me)) {
    expect in_office.is_empty() and @mine.observer.stall?.reason == :no_majority
    return none
  }

  [leader] = in_office else panic("{in_office.size} sites hold office")
  expect @has_majority(leader) and @mine.working_leader() == leader

  connected = @sites_with_path_to(leader)
  expect @entered.all(load => @committed.has(load.label) or not connected.has(load.site))
  expect @asked.all(asked => asked.answer is not none or not connected.has(asked.site))
  for site in @mine.sites() {
    loads = entries.count_loads(site.replica.committed_entries())
    if connected.has(site.me) { expect loads == @committed.size }
  }

  leader
}
