// The outages that a scenario schedules.
import ./link { Link, all_links }
import ./protocol { SiteCount, SiteId }

// From `start` up to but not including `end`, or for good if there's none.
pub data Period { start: Duration, end: Duration? }

pub type Failure =
  | down(List<SiteId>)               // They do nothing, but keep their state.
  | isolated(List<SiteId>)           // They run, but can only reach each other.
  | cut(List<SiteId>, List<SiteId>)  // One group can't reach the other.

pub data Fault { failure: Failure, period: Period }

fn Period.has(self, now: Duration) -> Bool {
  @start <= now and not (@end is some(end) and end <= now)
}

fn Failure.blocks(self, from: SiteId, to: SiteId) -> Bool {
  match self {
    :down(sites) => sites.has(from) or sites.has(to)
    :isolated(sites) => sites.has(from) != sites.has(to)
    :cut(near, far) => (near.has(from) and far.has(to)) or (far.has(from) and near.has(to))
  }
}

// The links that it blocks.
pub fn Failure.links(self, site_count: SiteCount) -> List<Link> {
  all_links(site_count).filter(link => @blocks(link.low, link.high))
}

// The link itself is broken, whether or not its sites are up.
pub fn is_cut(faults: [Fault], link: Link, now: Duration) -> Bool {
  faults.any(
    fault => fault.period.has(now)
      and fault.failure is not :down(_)
      and fault.failure.blocks(link.low, link.high)
  )
}

pub fn is_down(faults: [Fault], site: SiteId, now: Duration) -> Bool {
  faults.any(fault => fault.period.has(now) and fault.failure is :down(sites) and sites.has(site))
}

pub fn is_blocked(faults: [Fault], from: SiteId, to: SiteId, now: Duration) -> Bool {
  faults.any(fault => fault.period.has(now) and fault.failure.blocks(from, to))
}

test "a fault includes its start but not its end" {
  faults = [Fault { failure: :down([1]), period: Period { start: 1s, end: 2s } }]
  expect [999ms, 1s, 1999ms, 2s].map(now => is_down(faults, 1, now)) == [false, true, true, false]
  expect not is_down(faults, 0, 1s)
}

test "an isolated group talks within itself, and a cut leaves the other links alone" {
  group = Failure.isolated([0, 1])
  expect group.blocks(0, 2)
    and group.blocks(2, 1)
    and not group.blocks(0, 1)
    and not group.blocks(2, 3)
  link = Failure.cut([0], [2])
  expect link.blocks(0, 2) and link.blocks(2, 0) and not link.blocks(0, 1) and not link.blocks(1, 2)
}
