// A network that delays, reorders, loses and repeats packets.
import random
import ./faults { Fault, is_blocked }
import ./protocol { SiteCount, SiteId }

pub type Percent = Int where 0 <= it <= 100, "has to be from 0 to 100"
pub type Span = Duration where it >= 0s, "can't be negative"

// The sites lie along a line, so the first and the last are the farthest apart.
pub data Conditions {
  delay: Span,   // One way, between neighbors.
  jitter: Span,  // The most that's added to a packet's delay.
  loss: Percent,
  duplicates: Percent,
  faults: List<Fault> = [],
}

pub fn Conditions.slowest_round_trip(self, site_count: SiteCount) -> Duration {
  (@delay * (site_count - 1) + @jitter) * 2
}

pub type Network {
  conditions: Conditions,
  rng: random.Rng,
  pub readonly sent: Size = 0,
  pub readonly lost: Size = 0,
}

pub fn Network.new(conditions: Conditions, take rng: random.Rng) -> Network {
  Network { conditions, rng }
}

// Returns when each copy of a packet arrives. A lost packet has none. Its link has to work both
// when it leaves and when it arrives.
pub fn Network.send(edit self, from: SiteId, to: SiteId, now: Duration) -> List<Duration> {
  @sent += 1
  var arrivals = List<Duration>()
  if not is_blocked(@conditions.faults, from, to, now) and not @happens(@conditions.loss) {
    earliest = now + @conditions.delay * (to - from).abs()
    arrivals.push(earliest + @jitter())
    if @happens(@conditions.duplicates) { arrivals.push(earliest + @jitter()) }
    arrivals.retain(at => not is_blocked(@conditions.faults, from, to, at))
  }

  if arrivals.is_empty() { @lost += 1 }
  arrivals
}

fn Network.happens(edit self, chance: Percent) -> Bool { @rng.below(100) < chance }

fn Network.jitter(edit self) -> Duration { @rng.between(0, @conditions.jitter.micros()) * 1us }
