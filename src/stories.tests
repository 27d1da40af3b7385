import random
import ./faults { FaultMix, random_faults }
import ./link { Link }
import ./network { Conditions, Span }
import ./scenario { Rate, Scenario, TwoToFive }
import ./traffic { Arrival }

test holders {
  []                   => []
  [1s, 1s, 2s]         => [none, none, none]
  [2s, 3s, 3s, 1s]     => [none, none, none, 1]
  [9s, none, none, 1s] => [none, none, none, 1]
  [3s, 1s, 2s, 4s, 3s] => [none, 0, 0, none, 3]
}

// Most times are multiples of 20ms, so ties are common. The run often stops with commands waiting.
fn crowded_scenario(sites: TwoToFive, seed: Int) -> Scenario {
  mix = FaultMix { count: (0, 5), step: 20ms, start: (0, 49), length: (1, 50) }
  faults = random_faults(sites, seed, mix)

  var rng = random.stream(seed, 104)
  links = Map.of_pairs([(Link(0, sites - 1), Span(rng.below(4) * 20ms))])
  recorded = List.filled_by(20, _ => Arrival { at: rng.below(75) * 20ms, site: rng.below(sites) })
  Scenario {
    rates: List.filled(sites, Rate(1.0)),
    duration: 1500ms,
    drain: rng.below(5) * 100ms,
    conditions: Conditions { delay: 20ms, jitter: 0s, loss: 10, duplicates: 10, faults, links },
    range: 2,
    seed,
    recorded,
  }
}

// A slow model of `held by`: the slot that was learned last, or the lowest that's still unknown.
fn learned_last(times: [Duration?]) -> Size? {
  if times.find(none) is some(unknown) { return unknown }
  try times.find(times.filter_map(time => time).max())
}

test "each story agrees with a slow search of its site's log" (sites: TwoToFive, seed: Int) {
  finished = simulation.run(crowded_scenario(sites, seed))
  all = stories(finished)
  expect all.size == finished.regions.sum(region => region.requests.size)
  keys = all.map(story => (story.submitted, story.command.origin, story.command.number))
  expect every index in 1..keys.size { keys[index - 1] < keys[index] }

  for story in all {
    region = finished.regions[story.command.origin]
    replica = region.site.replica
    request = region.requests[story.command.number - 1]
    expect story.submitted == request.submitted and story.wait == request.wait

    suggestions =
      List.filled_by(replica.turns_known(replica.site), turn => replica.suggestion(turn))
    latest = suggestions.find_last_where(suggestion => suggestion == story.command)
    expect story.slot == latest.map(turn => Size(turn * sites + replica.site))

    times = region.decision_times()
    log = List.filled_by(times.size, slot => replica.decision_at(slot)?.entry())
    slot = log.find_where(entry => entry == :command(story.command)) else {
      expect story.decided is none and story.wait is none and story.held_by is none
      continue
    }

    expect story.slot == slot and story.decided == times[slot].map(at => at - story.submitted)
    expect story.held_by
      == if story.wait == story.decided { none } else { learned_last(times[..slot]) }
  }
}

test "no command is decided after it executes, or held by a slot that its site already had" (
  sites: TwoToFive,
  seed: Int,
) {
  finished = simulation.run(crowded_scenario(sites, seed))
  for story in stories(finished) {
    if story.wait is some(wait) {
      expect story.decided is some(decided) and 0s <= decided <= wait
    }

    holder = story.held_by else continue
    expect story.slot is some(slot) and holder < slot

    // It executed just when its site learned that slot, or it's still waiting for it.
    learned = finished.regions[story.command.origin].decision_times()[holder]
    expect story.wait == learned.map(at => at - story.submitted)
    expect story.decided is not none and story.decided != story.wait
  }
}
