// Scenarios for the tests that run a whole cluster.
import random
import ./faults { Fault, random_faults }
import ./link { Link, all_links }

// How many sites a generated run has.
pub type OneToFive = Int where 1 <= it <= 5
pub type TwoToFive = Int where 2 <= it <= 5
pub type ThreeOrFive = Int where it == 3 or it == 5
pub type ThreeToSeven = Int where 3 <= it <= 7

pub const calm = Scenario {
  rates: [10.0, 3.0, 0.0],
  duration: 2s,
  drain: 60s,
  conditions: Conditions { delay: 40ms, jitter: 0s, loss: 0, duplicates: 0 },
  range: 8,
  seed: 1,
}

// These faults, on a network that also loses, repeats and reorders packets.
pub fn lossy(rates: List<Rate>, faults: List<Fault>, seed: Int) -> Scenario {
  conditions = Conditions { delay: 20ms, jitter: 30ms, loss: 10, duplicates: 10, faults }
  Scenario { ..calm, rates, conditions, seed, drain: 20s }
}

// Even traffic on a lossy network, with random faults.
pub fn stormy(sites: Int, rate: Rate, seed: Int) -> Scenario {
  lossy(List.filled(sites, rate), random_faults(sites, seed), seed)
}

// Most links get their own delay, which may be zero, or longer than a detour through a third site.
pub fn with_random_links(scenario: Scenario) -> Scenario {
  var rng = random.stream(scenario.seed, 100), links = Map<Link, Span>()
  for link in all_links(scenario.rates.size) {
    if rng.chance(0.7) { links[link] = rng.below(5) * 30ms }
  }

  Scenario { ..scenario, conditions: Conditions { ..scenario.conditions, links } }
}

// The times are coarse and unsorted, so commands often share one, or meet the edge of a fault.
pub fn with_random_recording(scenario: Scenario) -> Scenario {
  var rng = random.stream(scenario.seed, 101)
  var times: List<Duration> = [0s, 1s, scenario.duration - 1us]
  for fault in scenario.conditions.faults {
    times.push(fault.period.start)
    if fault.period.end is some(end) and end < scenario.duration { times.push(end) }
  }

  recorded = List.filled_by(rng.below(20), _ => Arrival {
    at: times[rng.below(times.size)],
    site: rng.below(scenario.rates.size),
  })

  Scenario { ..scenario, recorded }
}
