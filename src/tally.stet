// Counts the sites that have answered a ballot. A site that answers twice counts once.
import ./protocol { SiteCount, SiteId }

pub data Tally { has_answered: List<Bool> }

pub fn Tally.new(site_count: SiteCount) -> Tally {
  Tally { has_answered: List.filled(site_count, false) }
}

pub fn Tally.add(edit self, site: SiteId) { @has_answered[site] = true }

pub fn Tally.is_majority(self) -> Bool {
  @has_answered.count(answered => answered) > @has_answered.size / 2
}

test "a majority is more than half, and nobody counts twice" {
  var tally = Tally(4)
  for site in [0, 3, 3] { tally.add(site) }
  expect not tally.is_majority()
  tally.add(1)
  expect tally.is_majority()
}
