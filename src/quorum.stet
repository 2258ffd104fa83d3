// How sites are numbered, and how many of them make a majority.

// A site's position in the list of sites, which every site knows.
pub type SiteId = Size

pub fn is_majority(count: Int, site_count: Size) -> Bool {
  claim result == (2 * count > site_count)

  count > site_count / 2
}

test is_majority {
  1, 1 => true
  1, 2 => false
  2, 3 => true
  2, 4 => false
  3, 4 => true
}
