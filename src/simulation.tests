// Whole runs, with a section for each rule. scenario.tests and faults.tests build their inputs.
import ./faults { Failure, Fault, during, flapping, for_good, random_faults }
import ./history { broken_rules }
import ./link { Link, all_links }
import ./network { Conditions, PositiveSpan, Span }
import ./protocol { Entry }
import ./scenario {
  OneToFive, Rate, ThreeOrFive, ThreeToSeven, TwoToFive, calm, lossy, stormy, with_random_links,
  with_random_recording,
}

// Each command that was submitted is in exactly one of its own site's slots, at every site.
fn expect_one_complete_log(simulation: Simulation) {
  expect simulation.is_settled() and broken_rules(simulation.accounts()) == []

  first = simulation.regions[0].site.replica.executor
  commands = first.entries.filter(entry => entry != :blank)
  expect commands == first.executed.map(command => Entry.command(command))
  for slot, entry in first.entries {
    if entry is :command(command) { expect command.origin == slot % simulation.regions.size }
  }

  for id, region in simulation.regions {
    expect region.site.replica.executor.executed == first.executed
    expect region.requests.all(request => request.wait is not none)
    own = first.executed.filter(command => command.origin == id)
    expect own.map(command => Int(command.number)).sorted()
      == List.filled_by(region.requests.size, index => index + 1)
  }
}

fn Region.is_served(self) -> Bool { @requests.all(request => request.wait is not none) }

fn Region.submission_times(self) -> List<Duration> { @requests.map(request => request.submitted) }

// The longest that any command from this time on has waited, or is still waiting.
fn Simulation.longest_wait(self, sites: [SiteId], since: Duration) -> Duration {
  requests = sites.flat_map(id => @regions[id].requests.filter(each => each.submitted >= since))
  requests.map(request => request.wait else (@now - request.submitted)).max() else 0s
}

// A command waits at most for a peer that suggests just before hearing of it: one trip there, a
// round trip for that peer's votes, and one trip back.
fn longest_fair_wait(scenario: Scenario) -> Duration {
  scenario.conditions.slowest_round_trip(scenario.rates.size) * 2
}

// Even traffic and long ranges, on a network that loses only what faults block.
fn steady(sites: Int, faults: List<Fault>, seed: Int) -> Scenario {
  Scenario {
    rates: List.filled(sites, Rate(5.0)),
    duration: 8s,
    drain: 1s,
    conditions: Conditions { delay: 20ms, jitter: 30ms, loss: 0, duplicates: 10, faults },
    range: 200,
    seed,
  }
}

// ---- Every command executes once, in one order ----

type Chance = Int where 0 <= it <= 50

test "every command executes once on a bad network" (
  sites: OneToFive,
  loss: Chance,
  duplicates: Chance,
  seed: Int,
) {
  rates: List<Rate> = [10.0, 3.0, 0.0, 1.0, 5.0]
  conditions = Conditions { delay: 20ms, jitter: 100ms, loss, duplicates }
  expect_one_complete_log(run(Scenario {
    ..calm,
    rates: rates.first_items(sites),
    conditions,
    seed,
  }))
}

type SmallRange = Int where 1 <= it <= 10

test "every command executes once, whatever outages come and go" (
  sites: TwoToFive,
  range: SmallRange,
  seed: Int,
) {
  rates = List.filled_by(sites, id => Rate(20.0 / F64(id * id + 1)))
  expect_one_complete_log(run(Scenario { ..lossy(rates, random_faults(sites, seed), seed), range }))
}

test "every command executes once, however uneven the links are" (sites: TwoToFive, seed: Int) {
  storm = stormy(sites, 4.0, seed)
  expect_one_complete_log(run(with_random_links(storm)))
}

// ---- A majority that can talk is served ----

test "the rest carry on when a minority goes for good" (seed: Int, is_still_running: Bool) {
  gone: List<SiteId> = [seed.floor_mod(5), (seed / 5).floor_mod(5)]
  fault = for_good(if is_still_running { :isolated(gone) } else { :down(gone) })
  simulation = run(Scenario { ..lossy(List.filled(5, Rate(5.0)), [fault], seed), drain: 10s })
  expect broken_rules(simulation.accounts()) == []
  for id, region in simulation.regions { expect gone.has(id) or region.is_served() }
}

test "a majority that can talk is served, whatever other links fail for good" (seed: Int) {
  var rng = random.new(seed), sites = List.filled_by(5, id => SiteId(id)), faults = List<Fault>()
  rng.shuffle(edit sites)
  for outsider in 3..5 {
    for peer in sites[..outsider] {
      if rng.chance(0.6) {
        faults.push(during(:cut([sites[outsider]], [peer]), rng.below(2000) * 1ms, none))
      }
    }
  }

  simulation = run(Scenario { ..lossy(List.filled(5, Rate(5.0)), faults, seed), drain: 10s })
  expect broken_rules(simulation.accounts()) == []
  expect sites[..3].all(id => simulation.regions[id].is_served())
}

test "two sites that can't reach each other are both served through the third" (seed: Int) {
  near = seed.floor_mod(3)
  fault = for_good(:cut([near], [(near + 1) % 3]))
  expect_one_complete_log(run(lossy([10.0, 10.0, 10.0], [fault], seed)))
}

test "the revoking isn't left to a site that can't reach a majority" (seed: Int) {
  faults = [for_good(:cut([0], [2, 3])), for_good(:down([4]))]
  simulation = run(Scenario { ..lossy(List.filled(5, Rate(5.0)), faults, seed), drain: 10s })
  expect simulation.regions[1..4].all(region => region.is_served())
}

// Site 1 used to revoke site 0's turns just ahead of each new proposal, forever.
test "a site that a majority still hears isn't starved by one that doesn't" {
  faults = [
    during(:down([0, 1]), 324ms, 1820ms),
    during(:isolated([0, 1]), 1888ms, 2185ms),
    during(:isolated([2]), 800ms, 1687ms),
    during(:isolated([1, 2]), 1762ms, 2764ms),
    during(:down([1]), 1941ms, 2738ms),
    during(:cut([0], [1]), 2331ms, none),
  ]

  conditions = Conditions { ..calm.conditions, duplicates: 30, faults }
  expect_one_complete_log(run(Scenario {
    ..calm,
    rates: [30.0, 0.0, 30.0],
    duration: 4s,
    conditions,
    seed: 7862,
  }))
}

test "two majorities hear of each other's slots through a site that has no majority" (seed: Int) {
  faults = [for_good(:cut([0, 1, 2], [4, 5, 6])), for_good(:cut([3], [1, 2, 5, 6]))]
  simulation = run(Scenario { ..lossy(List.filled(7, Rate(3.0)), faults, seed), drain: 5s })
  expect [0, 4].all(id => simulation.regions[id].is_served())

  // Site 3 can't commit, and mustn't keep using up slots by trying.
  expect simulation.regions[3].site.incidents.is_empty()
}

// A ballot needs many retries here, so one that's overtaken in every shift would never finish.
test "sites on a very lossy network don't keep overtaking each other's ballots" {
  conditions = Conditions { ..calm.conditions, loss: 80 }
  scenario = Scenario { ..calm, rates: List.filled(7, Rate(1.0)), drain: 5m, conditions }
  expect_one_complete_log(run(Scenario { ..scenario, seed: each(1..=3) }))
}

// ---- A site with no majority commits nothing, and wastes nothing ----

test "no command from after the loss of a majority executes" (seed: Int) {
  simulation = run(lossy([10.0, 10.0, 10.0, 10.0], [for_good(:isolated([0, 1]))], seed))
  for region in simulation.regions {
    expect region.requests.all(request => request.submitted < 500ms or request.wait is none)
  }
}

test "a busy site that reaches only one peer doesn't use up range after range" {
  conditions = Conditions { ..calm.conditions, faults: [for_good(:cut([0], [1, 2, 3]))] }
  rates: List<Rate> = [10.0, 4.0, 1.0, 1.0, 1.0]
  simulation = run(Scenario { ..calm, rates, duration: 8s, drain: 2s, range: 1000, conditions })

  // One range is enough for all the commands that the others submit.
  expect simulation.regions[1].site.incidents.size == 1
  expect simulation.regions[1].site.replica.next_slot() < 5 * 1000
}

test "a site with no majority costs the others no time and no slots, whoever still hears it" (
  seed: Int,
) {
  var rng = random.new(seed), sites = List.filled_by(5, id => SiteId(id)), faults = List<Fault>()
  rng.shuffle(edit sites)
  majority = copy sites[..3 + rng.below(2)]
  for outsider in sites[majority.size..] {
    contact = majority[rng.below(majority.size)]
    lost = sites.filter(id => id != outsider and id != contact)
    faults.push(during(:cut([outsider], lost), rng.below(1000) * 1ms, none))
  }

  scenario = steady(5, faults, seed)
  simulation = run(scenario)
  expect simulation.accounts().map(account => account.hears_majority)
    == List.filled_by(5, id => majority.has(id))
  expect simulation.longest_wait(majority, since: 6s) <= longest_fair_wait(scenario)

  // Each command takes one round of slots at most.
  submitted = simulation.regions.sum(region => region.requests.size)
  expect simulation.regions.all(region => region.site.frontier <= submitted * 5)
}

// ---- An idle or silent site holds up nobody ----

test "a site that's alone in being busy waits one round trip to its farthest peer" {
  busy = each(0..3)
  simulation =
    run(Scenario { ..calm, rates: List.filled_by(3, id => if id == busy { 10.0 } else { 0.0 }) })
  expect_one_complete_log(simulation)

  // The last request is after the first round, so it needs a pass from both peers.
  expect simulation.regions[busy].requests.last()?.wait == if busy == 1 { 80ms } else { 160ms }
}

test "a cut link alone gets nobody revoked" (seed: Int) {
  near = seed.floor_mod(3)
  conditions = Conditions { ..calm.conditions, faults: [for_good(:cut([near], [(near + 1) % 3]))] }
  simulation = run(Scenario { ..calm, conditions, seed })
  expect simulation.regions.all(region => region.site.incidents.is_empty())
}

test "a moment's outage during a revocation doesn't slow the rest of the run" {
  faults = [during(:down([1]), 1s, none), during(:isolated([2]), 1300ms, 1500ms)]
  conditions = Conditions { ..calm.conditions, faults }
  simulation = run(Scenario { ..calm, duration: 6s, drain: 2s, range: 1000, conditions })
  expect simulation.longest_wait([0], since: 4s) == 160ms
}

test "a site that missed all of a revocation learns the whole range from its peers" {
  faults = [during(:down([1]), 1s, none), during(:cut([0], [4]), 1s, 3s)]
  conditions = Conditions { ..calm.conditions, faults }
  rates: List<Rate> = [0.0, 0.0, 0.0, 0.0, 10.0]
  simulation = run(Scenario { ..calm, rates, duration: 7s, drain: 2s, range: 1000, conditions })
  expect simulation.longest_wait([4], since: 5s) == 320ms
}

test "once the outages are over, a site that's gone for good holds up nobody" (
  sites: ThreeOrFive,
  seed: Int,
) {
  gone = seed.floor_mod(sites)
  scenario = steady(sites, random_faults(sites, seed) + [for_good(:down([gone]))], seed)
  others = List.filled_by(sites, id => SiteId(id)).filter(id => id != gone)
  expect run(scenario).longest_wait(others, since: 7s) <= longest_fair_wait(scenario)
}

// ---- Waits are limited while faults come and go ----

// A minute's run, with the command line's defaults.
fn one_minute(rates: List<Rate>, faults: List<Fault>) -> Scenario {
  conditions = Conditions { ..calm.conditions, jitter: 10ms, faults }
  Scenario { ..calm, rates, duration: 1m, drain: 30s, conditions }
}

test "a site that keeps dropping out doesn't stall the others" {
  (last_rate, dropping, length, period) =
    each((0.0, 2, 150ms, 450ms), (0.0, 2, 100ms, 200ms), (1.0, 1, 300ms, 400ms))

  faults = flapping(:isolated([dropping]), length, period, end: 1m)
  simulation = run(one_minute([10.0, 4.0, last_rate], faults))
  expect simulation.longest_wait([0, 3 - dropping], since: 0s) <= 2700ms
  expect_one_complete_log(simulation)
}

test "a dead site is revoked while the lowest site has bad links" {
  faults = [during(:down([4]), 1s, none)] + flapping(:cut([0], [2, 3]), 800ms, 1s, end: 1m)
  simulation = run(one_minute([0.0, 10.0, 4.0, 1.0, 0.0], faults))
  expect simulation.longest_wait([1, 2, 3], since: 0s) <= 5100ms
  expect broken_rules(simulation.accounts()) == []
}

// Faults that each strike one of these sites or some of its links, for good or again and again.
fn harass(outsiders: [SiteId], site_count: Int, end: Duration, seed: Int) -> List<Fault> {
  var rng = random.stream(seed, 103), faults = List<Fault>()
  for outsider in outsiders {
    peers = List.filled_by(site_count, id => SiteId(id)).filter(id => id != outsider)
    for _ in 0..rng.between(1, 2) {
      failure: Failure = match rng.below(4) {
        0 => :down([outsider])
        1 => :isolated([outsider])
        else => :cut([outsider], rng.sample(peers, rng.between(1, peers.size)))
      }

      // Periods that are whole heartbeats can keep in step with a site's timers.
      period = rng.between(2, 14) * 50ms + if rng.chance(0.5) { 0s } else { 7ms }
      faults.append(
        if rng.chance(0.25) {
          [during(failure, rng.below(3000) * 1ms, none)]
        } else {
          flapping(failure, period * rng.between(1, 9) / 10, period, end)
        }
      )
    }
  }

  faults
}

// Returns a run whose heartbeat is 50ms, and a bare majority that its faults never touch.
fn harassed(site_count: ThreeToSeven, seed: Int, end: Duration) -> (Scenario, List<SiteId>) {
  var rng = random.new(seed), sites = List.filled_by(site_count, id => SiteId(id))
  rng.shuffle(edit sites)
  majority = copy sites[..site_count / 2 + 1]

  // Many links are as slow as the heartbeat allows, whether by delay or by jitter.
  jitter = rng.below(3) * 50ms
  var links = Map<Link, Span>()
  for link in all_links(site_count) {
    links[link] = if rng.chance(0.7) { 100ms - jitter } else { 0s }
  }

  links[Link(0, 1)] = 100ms - jitter
  faults = harass(sites[majority.size..], site_count, end, seed)
  scenario = Scenario {
    rates: List.filled_by(site_count, id => if majority.has(id) or rng.chance(0.5) {
      3.0
    } else {
      0.0
    }),
    duration: end,
    drain: 0s,
    conditions: Conditions { delay: 0s, jitter, loss: 0, duplicates: 10, faults, links },
    range: rng.between(1, 20),
    seed,
  }

  (scenario, majority)
}

test "a majority that can always talk waits at most 60 heartbeats, whatever the rest do" (
  sites: ThreeToSeven,
  seed: Int,
) {
  set_time_limit(120s)
  (scenario, majority) = harassed(sites, seed, end: 7s)
  simulation = run(scenario)
  expect simulation.policy.heartbeat == 50ms
  expect simulation.longest_wait(majority, since: 0s) <= 50ms * 60
  expect broken_rules(simulation.accounts()) == []

  // None of its commands is displaced either.
  for id in majority {
    expect simulation.regions[id].site.incidents.all(((_, each)) => each is not :displaced(..))
  }
}

test "a majority is served during the faults on a lossy network too" (
  sites: ThreeToSeven,
  seed: Int,
) {
  set_time_limit(120s)
  (scenario, majority) = harassed(sites, seed, end: 20s)
  conditions = Conditions { ..scenario.conditions, loss: 10 }
  simulation = run(Scenario { ..scenario, duration: 3s, drain: 17s, conditions })
  expect majority.all(id => simulation.regions[id].is_served())
  expect broken_rules(simulation.accounts()) == []
}

// ---- A run repeats exactly, and ends when it has caught up ----

fn log_for(seed: Int) -> List<Entry> {
  run(Scenario { ..calm, seed }).regions[0].site.replica.executor.entries
}

test "a seed always gives the same run, and another seed gives another" {
  expect log_for(1) == log_for(1) and log_for(1) != log_for(2)
}

test "a run that has caught up by the end of its traffic ends then" {
  conditions = Conditions { ..calm.conditions, delay: 1m }
  expect run(Scenario { ..calm, rates: [0.0, 0.0, 0.0], conditions }).now == calm.duration
}

test "a run ends at the first moment when its traffic is over and it has caught up" (seed: Int) {
  scenario = Scenario { ..lossy([1.0, 0.5, 0.0], [], seed), duration: 2001ms }
  end = run(scenario).now
  expect end >= scenario.duration
  if end > scenario.duration {
    // A deadline stops the run just before whatever happens at that moment.
    expect not run(Scenario { ..scenario, drain: end - scenario.duration }).is_settled()
  }
}

test "a run that's stopped in a storm breaks no rule, and has caught up only if all is executed" (
  sites: TwoToFive,
  seed: Int,
) {
  storm = stormy(sites, 4.0, seed)
  simulation = run(Scenario { ..storm, drain: seed.floor_mod(20) * 100ms })
  expect broken_rules(simulation.accounts()) == []

  submitted = simulation.regions.sum(region => region.requests.size)
  expect simulation.is_settled()
    == simulation.replicas().all(replica => replica.executor.executed.size == submitted)
}

// Site 4 loses its majority, but still learns from site 0 that its slots were revoked.
test "sites haven't caught up while a displaced command waits for a majority" {
  faults = [during(:isolated([4]), 0s, 3s), during(:cut([4], [1, 2, 3]), 0s, none)]
  simulation = run(Scenario { ..lossy([0.0, 0.0, 0.0, 0.0, 3.0], faults, 1), drain: 5s })
  stranded = simulation.regions[4]
  expect stranded.requests.size > 0 and stranded.site.replica.executor.executed.is_empty()
  expect simulation.replicas().all(replica => replica.next_slot() >= stranded.site.frontier)
  expect simulation.accounts().map(account => account.hears_majority)
    == [true, true, true, true, false]
  expect not simulation.is_settled() and broken_rules(simulation.accounts()) == []
}

// ---- Each recorded command is submitted once ----

test "each recorded command joins the same random ones once, or is counted as turned away" (
  sites: TwoToFive,
  seed: Int,
) {
  storm = stormy(sites, 3.0, seed)
  scenario = with_random_recording(storm)
  (random_only, mixed) = (run(storm), run(scenario))
  expect_one_complete_log(mixed)

  taken = scenario.recorded.filter(each => not is_down(storm.conditions.faults, each.site, each.at))
  expect mixed.turned_away == scenario.recorded.size - taken.size and random_only.turned_away == 0
  for id, region in mixed.regions {
    added: List<Duration> = taken.filter(arrival => arrival.site == id).map(arrival => arrival.at)
    expect region.submission_times()
      == (random_only.regions[id].submission_times() + added).sorted()
  }
}

test "the order of a recording doesn't change the run" (sites: TwoToFive, seed: Int) {
  storm = stormy(sites, 3.0, seed)
  scenario = with_random_recording(storm)
  var rng = random.new(seed), recorded = scenario.recorded
  rng.shuffle(edit recorded)
  (first, second) = (run(scenario), run(Scenario { ..scenario, recorded }))
  expect first.now == second.now and first.network.sent == second.network.sent
  for id, region in first.regions {
    expect region.requests == second.regions[id].requests
    expect region.site.replica.executor.entries == second.regions[id].site.replica.executor.entries
  }
}

test "a command recorded at the last moment is submitted, even with no time to drain" {
  recorded = [Arrival { at: calm.duration - 1us, site: 2 }]
  simulation = run(Scenario { ..calm, drain: 0s, recorded })
  expect simulation.regions[2].submission_times() == [calm.duration - 1us]
  expect not simulation.is_settled()
}

// ---- Each decision is timed ----

// A slow model, which looks at every slot of every site after every event.
fn watch_decisions(scenario: Scenario, end: Duration) -> (Simulation, List<List<Duration?>>) {
  var simulation = Simulation(scenario), times = List.filled(scenario.rates.size, List<Duration?>())
  while simulation.now < end {
    simulation.step()
    for id, region in simulation.regions {
      replica = region.site.replica
      for owner in 0..replica.site_count {
        for turn in 0..replica.turns_known(owner) {
          if replica.decision(owner, turn) is none { continue }
          slot = turn * replica.site_count + owner
          times[id].grow_to(slot + 1, none)
          if times[id][slot] is none { times[id][slot] = simulation.now }
        }
      }
    }
  }

  (simulation, times)
}

test "a decision is timed by the event after which its site first knew it" (
  sites: OneToFive,
  seed: Int,
) {
  faults = if sites == 1 { [] } else { random_faults(sites, seed) }
  scenario = with_random_links(lossy(List.filled(sites, Rate(3.0)), faults, seed))
  (simulation, times) = watch_decisions(scenario, 1s + seed.floor_mod(20) * 100ms)
  expect simulation.regions.map(region => region.decision_times()) == times
}

// ---- Stale commands expire ----

// Site 1 is cut off for good, and has noticed by the time that its one command comes.
fn stranded(abandon_after: PositiveSpan, drain: Span, faults: List<Fault> = []) -> Scenario {
  conditions = Conditions { ..calm.conditions, faults: faults + [for_good(:isolated([1]))] }
  recorded = [Arrival { at: 1003ms, site: 1 }]
  Scenario { ..calm, rates: [0.0, 0.0, 0.0], conditions, recorded, abandon_after, drain }
}

test "a run ends at the very moment when its last command expires, even at a down site" {
  faults: List<Fault> = if each(true, false) { [during(:down([1]), 1500ms, none)] } else { [] }
  simulation = run(stranded(2s, each(1003ms, 10s), faults))
  expect simulation.is_settled() and simulation.now == 3003ms
  expect simulation.regions[1].site.expired().size == 1
}

test "a command that's a moment short of its time when the run ends is still waiting" {
  simulation = run(stranded(2s, 1003ms - 1us))
  expect not simulation.is_settled() and simulation.regions[1].site.expired().is_empty()
}

// The packet that brings the majority back was sent before the command was submitted.
test "a command's time runs out before a packet of the same moment can get it a slot" {
  conditions = Conditions { ..calm.conditions, faults: [during(:isolated([1]), 0s, 1s)] }
  recorded = [Arrival { at: 1039ms, site: 1 }]
  quiet = Scenario { ..calm, rates: [0.0, 0.0, 0.0], conditions, recorded }
  expect run(Scenario { ..quiet, abandon_after: 1ms }).regions[1].site.expired().size == 1
  expect run(Scenario { ..quiet, abandon_after: 1001us }).regions[1].is_served()
}

test "a command that's in a slot when its time runs out is answered late" {
  simulation = run(Scenario { ..calm, abandon_after: 1us })
  expect_one_complete_log(simulation)
  expect simulation.regions.all(region => region.site.expired().is_empty())
}

// The clients' times run from less than a round trip to more than most outages.
fn impatient(sites: TwoToFive, seed: Int) -> Scenario {
  storm = stormy(sites, 4.0, seed)
  var rng = random.stream(seed, 102)
  Scenario { ..with_random_recording(storm), abandon_after: rng.between(1, 60) * 20ms }
}

// A slow model. A command has expired if it has waited that long with no answer, and no slot may
// still hold it.
fn Region.should_have_expired(self, now: Duration, abandon_after: Duration) -> Set<Command> {
  replica = @site.replica
  var expired = Set<Command>()
  for index, request in @requests {
    command = Command { origin: replica.site, number: index + 1 }
    may_execute = any turn in 0..replica.turns_known(replica.site) {
      replica.suggestion(turn) == command
        and replica.decision(replica.site, turn)?.entry() != :blank
    }

    if request.wait is none and now - request.submitted >= abandon_after and not may_execute {
      expired.add(command)
    }
  }

  expired
}

test "wherever a run stops, just the stale commands have expired, and none executes later" (
  sites: TwoToFive,
  seed: Int,
) {
  scenario = impatient(sites, seed)
  abandon_after = scenario.abandon_after else panic("it has one")
  stopped = run(Scenario { ..scenario, drain: seed.floor_mod(20) * 100ms })
  finished = run(scenario)
  expect finished.is_settled()
  for simulation in [stopped, finished] {
    expect broken_rules(simulation.accounts()) == []
    for region in simulation.regions {
      expired = region.site.expired()
      expect expired == region.should_have_expired(simulation.now, abandon_after)
      expect finished.replicas()
        .all(replica => replica.executor.executed.all(command => not expired.has(command)))
    }
  }

  wanted = finished.regions.sum(region => region.requests.size - region.site.expired().size)
  expect finished.replicas().all(replica => replica.executor.executed.size == wanted)
}

test "no command is given a slot once its time has run out" (sites: TwoToFive, seed: Int) {
  scenario = Scenario { ..impatient(sites, seed), recorded: [] }
  abandon_after = scenario.abandon_after else panic("it has one")
  var simulation = Simulation(scenario)
  while simulation.now < 5s {
    known = simulation.replicas().map(replica => replica.turns_known(replica.site))
    simulation.step()
    for id, region in simulation.regions {
      for turn in known[id]..region.site.replica.turns_known(id) {
        command = region.site.replica.suggestion(turn) else continue
        expect simulation.now - region.requests[command.number - 1].submitted < abandon_after
      }
    }
  }
}

test "clients that abandon their commands change nothing, unless one expires" (
  sites: TwoToFive,
  seed: Int,
) {
  scenario = impatient(sites, seed)
  (timed, patient) = (run(scenario), run(Scenario { ..scenario, abandon_after: none }))
  expect timed.regions.map(region => region.submission_times())
    == patient.regions.map(region => region.submission_times())
  if timed.regions.all(region => region.site.expired().is_empty()) {
    expect timed.now == patient.now and timed.network.sent == patient.network.sent
    expect timed.regions.map(region => region.waits())
      == patient.regions.map(region => region.waits())
  }
}
