// How sites are numbered, and how many of them make a majority.

// A site's position in the list of sites, which every site knows.
pub type SiteId = Size

pub fn is_majority(count: Int, site_count: Size) -> Bool {
  claim result == (2 * count > site_count)

  count > site_count / 2
}

// Turns a count of slots into a count of sites.
pub proof fn count_by_index<T: Exact>(
  items: [T],
  by_item: fn(T) -> Bool,
  by_index: fn(Int) -> Bool,
) {
  require every at, item in items {
    if by_item(item) { by_index(at) }
  }

  claim items.count(by_item) <= range_list(0, items.size).count(by_index)
}

test is_majority {
  1, 1 => true
  1, 2 => false
  2, 3 => true
  2, 4 => false
  3, 4 => true
}
