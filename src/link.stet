// The connection between two sites, which carries packets both ways.
import ./protocol { SiteCount, SiteId }

pub type Link { pub readonly low: SiteId, pub readonly high: SiteId }

// The sites may come in either order.
pub fn Link.new(one: SiteId, other: SiteId) -> Link {
  Link { low: min(one, other), high: max(one, other) }
}

pub fn all_links(site_count: SiteCount) -> List<Link> {
  var links = List<Link>()
  for high in 0..site_count {
    for low in 0..high { links.push(Link { low, high }) }
  }

  links
}

expect all_links(3) == [Link(0, 1), Link(2, 0), Link(1, 2)]
expect all_links(1).is_empty()
