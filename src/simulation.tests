import ./protocol { Entry }

const calm = Scenario {
  rates: [10.0, 3.0, 0.0],
  duration: 2s,
  drain: 60s,
  conditions: Conditions { delay: 40ms, jitter: 0s, loss: 0, duplicates: 0 },
  range: 8,
  seed: 1,
}

// Each command that was submitted is in exactly one of its own site's slots, at every site.
fn expect_one_complete_log(simulation: Simulation) {
  expect simulation.is_settled()

  first = simulation.regions[0].site.replica.executor
  commands = first.entries.filter(entry => entry != :blank)
  expect commands == first.executed.map(command => Entry.command(command))
  for slot, entry in first.entries {
    if entry is :command(command) { expect command.origin == slot % simulation.regions.size }
  }

  for id, region in simulation.regions {
    expect region.site.replica.executor.executed == first.executed
    expect region.requests.all(request => request.latency is not none)
    own = first.executed.filter(command => command.origin == id)
    expect own.map(command => Int(command.number)).sorted()
      == List.filled_by(region.requests.size, index => index + 1)
  }
}

test "a site that's alone in being busy waits one round trip to its farthest peer" {
  busy = each(0..3)
  simulation =
    run(Scenario { ..calm, rates: List.filled_by(3, id => if id == busy { 10.0 } else { 0.0 }) })
  expect_one_complete_log(simulation)

  // The last request is after the first round, so it needs a pass from both peers.
  expect simulation.regions[busy].requests.last()?.latency == if busy == 1 { 80ms } else { 160ms }
}

fn log_for(seed: Int) -> List<Entry> {
  run(Scenario { ..calm, seed }).regions[0].site.replica.executor.entries
}

test "a seed always gives the same run, and another seed gives another" {
  expect log_for(1) == log_for(1) and log_for(1) != log_for(2)
}

type Sites = Int where 1 <= it <= 5
type Chance = Int where 0 <= it <= 50

test "every command executes once on a bad network" (
  sites: Sites,
  loss: Chance,
  duplicates: Chance,
  seed: Int,
) {
  rates: List<Rate> = [10.0, 3.0, 0.0, 1.0, 5.0]
  conditions = Conditions { delay: 20ms, jitter: 100ms, loss, duplicates }
  expect_one_complete_log(run(Scenario {
    ..calm,
    rates: rates.first_items(sites),
    conditions,
    seed,
  }))
}
