// Counts the sites that have answered a ballot. A site that answers twice counts once.
import ./protocol { SiteCount, SiteId }

pub data Tally { has_answered: List<Bool> }

pub fn Tally.new(site_count: SiteCount) -> Tally {
  Tally { has_answered: List.filled(site_count, false) }
}

pub fn Tally.add(edit self, site: SiteId) { @has_answered[site] = true }

pub fn Tally.is_majority(self) -> Bool {
  @has_answered.count(answered => answered) > @has_answered.size / 2
}

pub spec fn Tally.is_majority_of(self, site_count: Int) -> Bool {
  @has_answered.size == site_count and 2 * @has_answered.count(answered => answered) > site_count
}

pub proof fn majorities_overlap(first: Tally, second: Tally, site_count: Int) {
  require first.is_majority_of(site_count), second.is_majority_of(site_count)
  claim any site in 0..site_count { first.has_answered[site] and second.has_answered[site] }
}

test "a majority is more than half, and nobody counts twice" {
  var tally = Tally(4)
  for site in [0, 3, 3] { tally.add(site) }
  expect not tally.is_majority()
  tally.add(1)
  expect tally.is_majority()
}
