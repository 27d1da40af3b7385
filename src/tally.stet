// Counts the sites that have answered a ballot. A site that answers twice counts once.
import ./protocol { SiteCount, SiteId }

pub data Tally { has_answered: List<Bool> }

pub fn Tally.new(site_count: SiteCount) -> Tally {
  Tally { has_answered: List.filled(site_count, false) }
}

pub fn Tally.add(edit self, site: SiteId) { @has_answered[site] = true }

pub fn Tally.is_majority(self) -> Bool {
  @has_answered.count(answered => answered) > @has_answered.size / 2
}

pub spec fn Tally.is_majority_of(self, site_count: Int) -> Bool {
  @has_answered.size == site_count and 2 * @has_answered.count(answered => answered) > site_count
}

pub proof fn majorities_overlap(first: Tally, second: Tally, site_count: Int) {
  require first.is_majority_of(site_count), second.is_majority_of(site_count)
  claim any site in 0..site_count { first.has_answered[site] and second.has_answered[site] }

  if every site in 0..site_count { not (first.has_answered[site] and second.has_answered[site]) } {
    disjoint_counts_fit(first.has_answered, second.has_answered)
  }
}

proof fn disjoint_counts_fit(first: [Bool], second: [Bool]) {
  require first.size == second.size,
    every site in 0..first.size { not (first[site] and second[site]) }
  claim first.count(answered => answered) + second.count(answered => answered) <= first.size

  if first.size > 0 {
    disjoint_counts_fit(first[..first.size - 1], second[..first.size - 1])
  }
}

test "a majority is more than half, and nobody counts twice" {
  var tally = Tally(4)
  for site in [0, 3, 3] { tally.add(site) }
  expect not tally.is_majority()
  tally.add(1)
  expect tally.is_majority()
}
