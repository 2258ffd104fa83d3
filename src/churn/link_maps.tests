// The link maps that the tests in this folder try. Each is a list of the links that work, with the
// later site first in every link.
import random { Rng }
import ../network { Link }

pub fn link_between(a: Size, b: Size) -> Link {
  if a > b { (a, b) } else { (b, a) }
}

pub fn all_pairs(site_count: Size) -> List<Link> {
  var pairs = List<Link>()
  for a in 0..site_count {
    for b in 0..a { pairs.push((a, b)) }
  }

  pairs
}

// The links in `kept` work, and so does a random share of the others.
pub fn draw_map(site_count: Size, kept: [Link], edit rng: Rng) -> List<Link> {
  percent_up = rng.between(20, 80)
  all_pairs(site_count).filter(link => kept.has(link) or rng.below(100) < percent_up)
}

pub fn map_of_four(bits: Int) -> List<Link> {
  var links = List<Link>()
  for at, link in all_pairs(4) {
    if ((bits >> at) & 1) == 1 { links.push(link) }
  }

  links
}

// The shapes below take such an order, and make its first site the hub.
pub fn shuffled_sites(site_count: Size, edit rng: Rng) -> List<Size> {
  var order = List.filled_by(site_count, site => Size(site))
  rng.shuffle(edit order)
  order
}

// The hub has a bare majority, and the other sites have no links.
pub fn bare_hub(order: [Size]) -> List<Link> {
  order[1..=order.size / 2].map(site => link_between(site, order[0]))
}

// The hub has a bare majority, and all the other sites hang from its last neighbor in one chain.
pub fn hub_with_tail(order: [Size]) -> List<Link> {
  List.filled_by(order.size - 1, at => {
    link_between(order[at + 1], order[if at < order.size / 2 { 0 } else { at }])
  })
}

// A link map, and how many ticks it lasts.
pub data Spell { links: List<Link>, ticks: Int }

// Some link maps to go round and round, each too short for a site to miss the neighbors of the
// last. Site 0 has the same bare majority in all of them.
pub fn draw_rhythm(site_count: Size, edit rng: Rng) -> List<Spell> {
  List.filled_by(rng.between(2, 4), _ => {
    links = all_pairs(site_count).filter(((a, b)) => {
      if b == 0 { a <= site_count / 2 } else { rng.below(5) == 0 }
    })

    Spell { links, ticks: rng.between(2, 5) }
  })
}
