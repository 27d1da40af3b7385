// Runs a cluster on the simulated network, in simulated time. A scenario always has the same run.
import random
import ./faults { is_down }
import ./history { Account }
import ./network { Network }
import ./proofs/cluster { is_authentic, is_cluster, stays_a_cluster }
import ./protocol { Command, SiteId }
import ./region { Region }
import ./replica { Replica }
import ./scenario { Scenario }
import ./site { Packet, Policy }
import ./traffic { Arrival }

type Event = arrival(SiteId) | recorded(SiteId) | tick(SiteId) | delivery(Packet) | timeout(Command)

// Of the events that are due at the same time, timeouts come first. The rest happen in the order
// that they were scheduled.
data Appointment { at: Duration, order: Size, event: Event }

pub type Simulation {
  pub readonly scenario: Scenario,
  pub readonly regions: List<Region>,
  pub readonly network: Network,
  pub readonly now: Duration = 0s,
  pub readonly turned_away: Size = 0,  // How many recorded commands found their site down.
  policy: Policy,
  agenda: Heap<Appointment> = Heap(),
  scheduled: Size = 0,
}
  // The sites have heard only what was said, so all that's proved of a cluster holds for them.
  claim is_cluster(replicas_in(@regions))
  claim every appointment in @agenda.items() { may_happen(@regions, appointment.event) }
  claim every appointment in @agenda.items() { appointment.event is not :recorded(_) }
  claim every region in @regions { region.has_reported_all() }

  claim every method { identical(@scenario, old @scenario) }

  // With no timeout, no command is abandoned.
  claim if @scenario.timeout is none {
    (every appointment in @agenda.items() { appointment.event is not :timeout(_) })
      and every region in @regions { region.site.abandoned.is_empty() }
  }

  // An abandoned command never gets another slot.
  claim every method {
    @regions.size == old @regions.size
      and every id, before in old @regions { @regions[id].site.leaves_abandoned(before.site) }
  }

  // No site changes its mind about a slot.
  claim every method {
    @regions.size == old @regions.size
      and every id, before in old @regions { @regions[id].site.replica.keeps(before.site.replica) }
  }

pub spec fn replicas_in(regions: [Region]) -> [Replica] {
  regions.map(region => region.site.replica)
}

// Nothing forged is ever delivered.
spec fn may_happen(regions: [Region], event: Event) -> Bool {
  if event is :delivery(packet) { is_honest(regions, packet) }
}

spec fn is_honest(regions: [Region], packet: Packet) -> Bool {
  every message in packet.messages { is_authentic(replicas_in(regions), message) }
}

spec fn turns_away(scenario: Scenario, arrival: Arrival) -> Bool {
  is_down(scenario.conditions.faults, arrival.site, arrival.at)
}

// How many recorded commands were submitted at this arrival's site and time.
spec fn Simulation.replayed(self, arrival: Arrival) -> Int {
  region = @regions.get(arrival.site) else return 0
  region.replayed_at(arrival.at)
}

// No recorded command has been submitted or turned away since `before`.
spec fn Simulation.replays_as(self, before: Simulation) -> Bool {
  @turned_away == before.turned_away
    and every arrival: Arrival { @replayed(arrival) == before.replayed(arrival) }
}

// Just one has, at this site and time.
spec fn Simulation.replays_one_more(self, before: Simulation, site: SiteId, at: Duration) -> Bool {
  is_taken = not is_down(before.scenario.conditions.faults, site, at)
  @turned_away == before.turned_away + (if is_taken { 0 } else { 1 }) and every arrival: Arrival {
    @replayed(arrival)
      == before.replayed(arrival)
        + if is_taken and arrival.site == site and arrival.at == at { 1 } else { 0 }
  }
}

// Runs until the traffic has ended and every site has caught up, or until the time runs out.
pub fn run(scenario: Scenario) -> Simulation {
  // Each recorded command is submitted once, at its site and time, or is counted as turned away.
  claim result.turned_away == scenario.recorded.count(arrival => turns_away(scenario, arrival))
  claim every arrival: Arrival {
    result.replayed(arrival)
      == if turns_away(scenario, arrival) { 0 } else { scenario.recorded.count_of(arrival) }
  }

  var simulation = Simulation(scenario)
  arrivals = scenario.recorded.sorted()
  for done, next in arrivals {
    invariant identical(simulation.scenario, scenario)
    invariant simulation.turned_away
      == arrivals[..done].count(arrival => turns_away(scenario, arrival))
    invariant every arrival: Arrival {
      simulation.replayed(arrival)
        == if turns_away(scenario, arrival) { 0 } else { arrivals[..done].count_of(arrival) }
    }

    simulation.replay(next)
  }

  deadline = scenario.duration + scenario.drain
  spec after_replay = simulation
  loop {
    invariant simulation.replays_as(after_replay)

    next = simulation.take_next()
    if next.at >= scenario.duration and simulation.is_settled() {
      simulation.now = max(simulation.now, scenario.duration)
      break
    }

    simulation.now = min(next.at, deadline)

    // Time can still run out at the last moment, when nothing else happens.
    if next.at > deadline or (next.at == deadline and next.event is not :timeout(_)) { break }
    simulation.handle(next.event)
  }

  simulation
}

fn Simulation.new(scenario: Scenario) -> Simulation {
  site_count = scenario.rates.size
  policy = Policy(scenario.conditions.slowest_round_trip(site_count), scenario.range)

  // Each region has its own random numbers, so that faults don't change what clients submit.
  regions = List.filled_by(site_count, id => {
    Region(id, site_count, policy, random.stream(scenario.seed, id + 1))
  })

  network = Network(scenario.conditions, random.stream(scenario.seed, 0))
  var simulation = Simulation { scenario, regions, network, policy }
  for id in 0..site_count {
    simulation.schedule(policy.heartbeat / site_count * id, :tick(id))
    simulation.schedule_arrival(id)
  }

  simulation
}

// True if every client has its answer or has given up, and every site has executed every slot that
// any site is waiting for. It asks the clients, since a site that lost a command wouldn't know.
pub fn Simulation.is_settled(self) -> Bool {
  frontier = @regions.map(region => region.site.frontier).max() else panic("there's a site")
  @regions.all(
    region => region.has_nobody_waiting() and region.site.replica.next_slot() >= frontier
  )
}

pub fn Simulation.replicas(self) -> List<read Replica> {
  @regions.map(region => region.site.replica)
}

pub fn Simulation.accounts(self) -> List<Account> {
  @regions.map(region => Account {
    replica: region.site.replica,
    executed: region.site.replica.executor.executed,
    submitted: region.requests.size,
    queued: region.site.queue.map(command => command),
    expired: region.site.expired().keys(),
    hears_majority: region.site.hears_majority(),
  })
}

// Runs up to a recorded command, and submits it. These stay off the agenda, where a long recording
// would slow every other event.
fn Simulation.replay(edit self, arrival: Arrival) {
  claim @replays_one_more(old self, arrival.site, arrival.at)

  while @agenda.peek() is some(first) and first.at < arrival.at {
    invariant @replays_as(old self)
    invariant every id, before in old @regions {
      @regions[id].site.replica.keeps(before.site.replica)
    }

    invariant every id, before in old @regions { @regions[id].site.leaves_abandoned(before.site) }

    next = @take_next()
    @now = next.at
    @handle(next.event)
  }

  @now = arrival.at
  @handle(:recorded(arrival.site))
  prove every id, before in old @regions { @regions[id].site.leaves_abandoned(before.site) }
}

fn Simulation.take_next(edit self) -> Appointment {
  @agenda.pop(is_sooner) else panic("every site always has a tick to come")
}

fn Simulation.handle(edit self, event: Event) {
  proved require may_happen(@regions, event)
  proved require if event is :timeout(_) { @scenario.timeout is not none }
  claim if event is :recorded(site) {
    @replays_one_more(old self, site, @now)
  } else {
    @replays_as(old self)
  }

  id = match event {
    :arrival(id) => {
      @schedule_arrival(id)
      id
    }
    :recorded(id) => id
    :tick(id) => {
      @schedule(@now + @policy.heartbeat, :tick(id))
      id
    }
    :delivery(packet) => packet.to
    :timeout(command) => command.origin
  }

  // A client's time runs at a down site too.
  if event is not :timeout(_) and is_down(@scenario.conditions.faults, id, @now) {
    if event is :recorded(_) { @turned_away += 1 }
    return
  }

  spec before = replicas_in(@regions)
  edit region = @regions[id]
  packets = match event {
    :arrival(_) => region.submit(@now, is_recorded: false)
    :recorded(_) => region.submit(@now, is_recorded: true)
    :tick(_) => region.tick(@now)
    :delivery(packet) => region.receive(packet, @now)
    :timeout(command) => {
      region.give_up(command)
      []
    }
  }

  prove region.site.leaves_abandoned((old @regions)[id].site)
  prove every at: Duration {
    region.replayed_at(at)
      == (old @regions)[id].replayed_at(at)
        + if event is :recorded(_) and at == @now { 1 } else { 0 }
  }

  spec received = if event is :delivery(packet) { packet.messages } else { [] }
  proof stays_a_cluster(before, replicas_in(@regions), id, received)
  @send(packets)
  if event is :arrival(_) | :recorded(_) { @schedule_timeout(id) }
}

fn Simulation.send(edit self, packets: List<Packet>) {
  proved require every packet in packets { is_honest(@regions, packet) }
  claim identical(@regions, old @regions)

  for packet in packets {
    for at in @network.send(packet.from, packet.to, @now) { @schedule(at, :delivery(packet)) }
  }
}

fn Simulation.schedule(edit self, at: Duration, take event: Event) {
  proved require may_happen(@regions, event) and event is not :recorded(_)
  proved require if event is :timeout(_) { @scenario.timeout is not none }

  order = if event is :timeout(_) { 0 } else { @scheduled }
  @agenda.push(Appointment { at, order, event }, is_sooner)
  @scheduled += 1
}

fn Simulation.schedule_arrival(edit self, id: SiteId) {
  claim every site, region in old @regions { @regions[site].requests == region.requests }

  if @regions[id].draw_arrival(@scenario.rates[id]) is some(at) and at < @scenario.duration {
    @schedule(at, :arrival(id))
  }
}

// Starts the time of the command that was just submitted at this site.
fn Simulation.schedule_timeout(edit self, id: SiteId) {
  timeout = @scenario.timeout else return
  @schedule(@now + timeout, :timeout(Command { origin: id, number: @regions[id].requests.size }))
}

fn is_sooner(a: Appointment, b: Appointment) -> Bool { (a.at, a.order) < (b.at, b.order) }
