// The simulated radios. A link works both ways or not at all, and nothing is relayed.
import random
import ./quorum { SiteId, is_majority }
import ./site { Packet }
import ./standby

// A packet takes from 1 to this many ticks, so packets can overtake each other.
pub const max_delay = 3

// Delays alone never make a linked neighbor seem silent.
expect max_delay < site.patience

// A site on standby waits for three packets in turn: one tells a ready site of its majority, the
// next tells a voter, and the last takes back that voter's nomination.
expect 3 * max_delay <= standby.max_ticks_waited

pub type Link = (SiteId, SiteId)

pub type LinkChange =
  | cut(List<Link>)
  | join(List<Link>)
  | only(List<Link>)  // These links work, and all the others fail.
  | heal

pub type Network {
  pub readonly site_count: Size,
  is_up: List<List<Bool>>,
  in_flight: Deque<List<Packet>>,  // The packets that arrive at each of the next ticks.
  rng: random.Rng,
}
  claim @is_up.size == @site_count, every row in @is_up { row.size == @site_count }

  // A link works both ways or not at all.
  claim every a in 0..@site_count {
    every b in 0..@site_count { @is_up[a][b] == @is_up[b][a] }
  }

// Every link starts out working. The seed chooses the delays.
pub fn Network.new(site_count: Size, seed: Int) -> Network {
  claim every packet: Packet { not result.carries(packet) }

  Network {
    site_count,
    is_up: all_links(site_count, true),
    in_flight: Deque.of(List.filled(max_delay, List<Packet>())),
    rng: random.new(seed),
  }
}

fn all_links(site_count: Size, is_up: Bool) -> List<List<Bool>> {
  List.filled(site_count, List.filled(site_count, is_up))
}

pub fn Network.change(edit self, change: LinkChange) {
  claim identical(self, Network { ..old self, is_up: @is_up })

  match change {
    :cut(links) => @set(links, false)
    :join(links) => @set(links, true)
    :only(links) => {
      @is_up = all_links(@site_count, false)
      @set(links, true)
    }
    :heal => @is_up = all_links(@site_count, true)
  }
}

fn Network.set(edit self, links: [Link], is_up: Bool) {
  for (a, b) in links {
    @is_up[a][b] = is_up
    @is_up[b][a] = is_up
  }
}

// A site always reaches itself.
pub spec fn Network.is_linked(self, from: Int, to: Int) -> Bool {
  from == to or (0 <= from < @site_count and 0 <= to < @site_count and @is_up[from][to])
}

pub fn Network.reaches(self, from: SiteId, to: SiteId) -> Bool {
  claim result == @is_linked(from, to)

  from == to or @is_up[from][to]
}

// Each of these sites is linked to the next.
pub spec fn Network.is_path(self, path: [SiteId]) -> Bool {
  path.size > 0
    and (every site in path { site < @site_count })
    and every at in 1..path.size { @is_linked(path[at - 1], path[at]) }
}

pub spec fn Network.has_majority(self, from: Int) -> Bool {
  2 * range_list(0, @site_count).count(to => @is_linked(from, to)) > @site_count
}

pub fn Network.reaches_majority(self, from: SiteId) -> Bool {
  require from < @site_count
  claim result == @has_majority(from)

  var reached = 0
  for to in 0..@site_count {
    if @reaches(from, to) { reached += 1 }
  }

  is_majority(reached, @site_count)
}

pub spec fn Network.carries(self, packet: Packet) -> Bool {
  any slot in @in_flight.items() { slot.has(packet) }
}

// A packet is lost if its link is down when it's sent, or when it would arrive.
pub fn Network.send(edit self, take packet: Packet) {
  claim every other: Packet {
    if @carries(other) { other == packet or (old self).carries(other) }
  }

  if not @reaches(packet.from, packet.to) { return }
  wait = @rng.below(max_delay)
  @in_flight[wait].push(packet)
}

// Moves on by one tick, and returns the packets that arrive.
pub fn Network.advance(edit self) -> List<Packet> {
  // The network makes nothing up.
  claim every packet in result { (old self).carries(packet) }
  claim every packet: Packet {
    if @carries(packet) { (old self).carries(packet) }
  }

  var arriving = @in_flight.pop_front() else panic("there's a slot for each delay")
  @in_flight.push_back([])
  arriving.retain(packet => @reaches(packet.from, packet.to))
  arriving
}
