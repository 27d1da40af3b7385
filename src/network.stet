// A network that delays, reorders, loses and repeats packets.
import random
import ./faults { Fault, is_blocked }
import ./link { Link }
import ./protocol { SiteCount, SiteId }

pub type Percent = Int where 0 <= it <= 100, "has to be from 0 to 100"
pub type Span = Duration where it >= 0s, "can't be negative"
pub type PositiveSpan = Duration where it > 0s, "has to be more than zero"

// The sites lie along a line, except that each of `links` has its own one-way delay.
pub data Conditions {
  delay: Span,   // One way, between neighbors.
  jitter: Span,  // The most that's added to a packet's delay.
  loss: Percent,
  duplicates: Percent,
  faults: List<Fault> = [],
  links: Map<Link, Span> = Map(),
}

// One way, without jitter.
pub fn Conditions.delay_between(self, from: SiteId, to: SiteId) -> Duration {
  @links.get(Link(from, to)) else (@delay * (to - from).abs())
}

pub fn Conditions.slowest_round_trip(self, site_count: SiteCount) -> Duration {
  // A site's timings follow this, so no link may be slower.
  claim every to in 0..site_count {
    every from in 0..to { (@delay_between(from, to) + @jitter) * 2 <= result }
  }

  var longest = 0s
  for to in 0..site_count {
    for from in 0..to { longest = max(longest, @delay_between(from, to)) }
  }

  (longest + @jitter) * 2
}

pub type Network {
  conditions: Conditions,
  rng: random.Rng,
  pub readonly sent: Size = 0,
  pub readonly lost: Size = 0,
}

pub fn Network.new(conditions: Conditions, take rng: random.Rng) -> Network {
  Network { conditions, rng }
}

// Returns when each copy of a packet arrives. A lost packet has none. Its link has to work both
// when it leaves and when it arrives.
pub fn Network.send(edit self, from: SiteId, to: SiteId, now: Duration) -> List<Duration> {
  @sent += 1
  var arrivals = List<Duration>()
  if not is_blocked(@conditions.faults, from, to, now) and not @happens(@conditions.loss) {
    earliest = now + @conditions.delay_between(from, to)
    arrivals.push(earliest + @jitter())
    if @happens(@conditions.duplicates) { arrivals.push(earliest + @jitter()) }
    arrivals.retain(at => not is_blocked(@conditions.faults, from, to, at))
  }

  if arrivals.is_empty() { @lost += 1 }
  arrivals
}

fn Network.happens(edit self, chance: Percent) -> Bool { @rng.below(100) < chance }

fn Network.jitter(edit self) -> Duration { @rng.between(0, @conditions.jitter.micros()) * 1us }
