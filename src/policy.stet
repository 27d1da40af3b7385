// All of a site's timings. Each is a number of heartbeats, and the heartbeat follows the network.
import ./protocol { SiteCount }

pub type RangeSize = Size where it >= 1

pub data Policy {
  heartbeat: Duration,  // How often the driver calls `tick`.
  retry: Duration,      // How long a slot may stay undecided before it's chased.
  patience: Duration,   // How long a peer may be silent before its turns are revoked.
  range: RangeSize,     // How many of its turns beyond the frontier are then revoked.
}

const shortest_heartbeat = 10ms

// The longest that a packet takes, one way.
pub const beats_per_trip = 2
const beats_per_round_trip = 2 * beats_per_trip
const beats_per_retry = beats_per_round_trip + 1
const beats_of_patience = 2 * beats_per_round_trip

// Up to one heartbeat for the site on duty to start, and three trips for its proposal to arrive.
pub const beats_per_shift = 1 + 3 * beats_per_trip

// Loss is measured over this many heartbeats.
pub const beats_per_sample = 16

// Timings that suit a network whose slowest round trip takes this long.
pub fn Policy.new(round_trip: Duration, range: RangeSize) -> Policy {
  heartbeat = max(round_trip / beats_per_round_trip, shortest_heartbeat)
  Policy {
    heartbeat,
    retry: heartbeat * beats_per_retry,
    patience: heartbeat * beats_of_patience,
    range,
  }
}

// If a majority can always talk, none of its commands waits more than this many heartbeats, given
// that no packet is lost, that the clocks agree, and that there aren't too many sites.
const longest_wait = 60
const most_sites_within_longest_wait = 7

// Besides the grace and the shifts, the longest wait has these parts.
const beats_to_raise_alarm = 2 * beats_per_trip + 1  // Others hear of it, and say they're held up.
const beats_out_of_step = 1                          // The sites' heartbeats aren't in step.
const beats_to_revoke = 2 * beats_per_round_trip
const beats_to_ask_for_result = beats_per_retry + beats_per_round_trip

// How many heartbeats a slot may take before a site counts as held up. It's all that's left of the
// longest wait, so that a duty seldom overtakes an ordinary revocation that was about to finish.
pub fn beats_of_grace(site_count: SiteCount) -> Int {
  // There's a shift for each site outside the majority. One shift may just have begun, and each
  // outsider but the slot's owner may waste another.
  shifts = (min(site_count, most_sites_within_longest_wait) - 1) / 2
  other_parts = beats_to_raise_alarm + beats_out_of_step + beats_to_revoke + beats_to_ask_for_result
  longest_wait - other_parts - shifts * beats_per_shift
}
