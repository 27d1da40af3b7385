// How each site fared in a run.
import ./history { Fate }
import ./protocol { SiteCount, SiteId }
import ./region { Region }

pub data Totals {
  site: SiteId,
  submitted: Size,
  waits: List<Duration>,  // Of its answered commands, shortest first.
  expired: Size,
  passed: Size,    // Of its own turns.
  revoked: Size,   // Of its own turns, not counting any whose command was kept.
  executed: Size,  // Of everyone's commands.
}

pub fn Totals.new(region: Region, fates: [Fate]) -> Totals {
  replica = region.site.replica
  (passed, revoked) = count_blanks(fates, replica.site, replica.site_count)
  Totals {
    site: replica.site,
    submitted: region.requests.size,
    waits: region.waits().sorted(),
    expired: region.site.expired().size,
    passed,
    revoked,
    executed: replica.executor.executed.size,
  }
}

// A command is waiting unless it's answered or expired, and it can't be both.
pub fn Totals.waiting(self) -> Int { @submitted - @waits.size - @expired }

pub fn Totals.median_wait(self) -> Duration? { @waits.get(@waits.size / 2) }

pub fn Totals.longest_wait(self) -> Duration? { @waits.last() }

// How many of an owner's turns were passed, and how many revoked.
fn count_blanks(fates: [Fate], owner: SiteId, site_count: SiteCount) -> (Size, Size) {
  var passed: Size = 0, revoked: Size = 0
  for slot in owner..fates.size by site_count {
    match fates[slot] {
      :passed => passed += 1
      :revoked | :displaced(_) => revoked += 1
      :committed(_) | :preserved(_) | :undecided => {}
    }
  }

  (passed, revoked)
}
