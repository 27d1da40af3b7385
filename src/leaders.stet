// How long commands would wait if one site led, with no jitter, loss or outage.
import ./network { Conditions }
import ./protocol { SiteCount, SiteId }

// Each site's wait: a round trip to the leader, and the leader's round trip to a majority.
pub fn waits_under(
  leader: SiteId,
  conditions: Conditions,
  site_count: SiteCount,
) -> List<Duration> {
  delays = List.filled_by(site_count, site => conditions.delay_between(leader, site))
  to_majority = majority_delay(delays)
  delays.map(delay => (delay + to_majority) * 2)
}

// The delay to the farthest of the nearest majority. The leader's own, of zero, is in the list.
fn majority_delay(delays: [Duration]) -> Duration {
  require not delays.is_empty()

  // A majority is within this delay, and none is any nearer.
  claim delays.count(delay => delay <= result) * 2 > delays.size
  claim delays.count(delay => delay < result) * 2 <= delays.size

  delays.sorted()[delays.size / 2]
}

// Rounded down to the microsecond. A sum of Durations would be clamped, so this one is an i128.
pub fn mean(waits: [Duration]) -> Duration? {
  if waits.is_empty() { return none }
  Int(waits.sum(wait => i128(wait.micros())) / waits.size) * 1us
}
