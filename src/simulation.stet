// Runs a cluster on the simulated network, in simulated time. A scenario always has the same run.
import random
import ./faults { is_down }
import ./history { Account }
import ./network { Network }
import ./proofs/cluster { is_authentic, is_cluster, stays_a_cluster }
import ./protocol { Command, SiteId }
import ./replica { Replica, execution_is_final }
import ./scenario { Scenario }
import ./site { Packet, Policy, Site }
import ./traffic { Arrival }

// A command's story, as the client that submitted it saw it.
pub data Request {
  submitted: Duration,
  is_recorded: Bool,
  latency: Duration? = none,
  is_abandoned: Bool = false,  // Its time ran out with no answer. One may still come.
}

fn Request.is_awaited(self) -> Bool { @latency is none and not @is_abandoned }

// A site, with its clients.
pub type Region {
  pub readonly site: Site,
  pub readonly requests: List<Request> = [],  // Command n is at index n - 1.
  traffic: random.Rng,
  next_arrival: F64 = 0.0,          // In seconds, so that rounding doesn't add up.
  reported: Size = 0,               // How many executed commands its clients have been told of.
  awaited: Size = 0,                // How many of its clients still expect an answer.
  learned_at: List<Duration> = [],  // A time for each slot in its replica's `learned`.
}
  // The site has been given each of its clients' commands once, and no others.
  claim every command: Command {
    @site.submitted.count_of(command) == if @was_submitted(command) { 1 } else { 0 }
  }
  claim @site.has_proposed_all()

  // A request has an answer just if its command is among those that have been reported.
  claim @reported <= @site.replica.executor.executed.size
  claim every command: Command {
    if command.origin == @site.replica.site {
      @site.replica.executor.executed[..@reported].has(command) == is_answered(@requests, command)
    }
  }
  claim @awaited == @requests.count(request => request.is_awaited())

  // The site has abandoned just the commands whose clients gave up.
  claim every command: Command {
    @site.abandoned.has(command)
      == (@was_submitted(command) and @requests[command.number - 1].is_abandoned)
  }

spec fn is_answered(requests: [Request], command: Command) -> Bool {
  requests.get(command.number - 1)?.latency is not none
}

// One of this region's clients submitted the command.
pub spec fn Region.was_submitted(self, command: Command) -> Bool {
  command.origin == @site.replica.site and 1 <= command.number <= @requests.size
}

// How many recorded commands were submitted here at this time.
spec fn Region.replayed_at(self, at: Duration) -> Int {
  @requests.count(request => request.is_recorded and request.submitted == at)
}

type Event = arrival(SiteId) | recorded(SiteId) | tick(SiteId) | delivery(Packet) | timeout(Command)

// Of the events that are due at the same time, timeouts come first. The rest happen in the order
// that they were scheduled.
data Appointment { at: Duration, order: Size, event: Event }

pub type Simulation {
  pub readonly scenario: Scenario,
  pub readonly regions: List<Region>,
  pub readonly network: Network,
  pub readonly now: Duration = 0s,
  pub readonly turned_away: Size = 0,  // How many recorded commands found their site down.
  policy: Policy,
  agenda: Heap<Appointment> = Heap(),
  scheduled: Size = 0,
}
  // The sites have heard only what was said, so all that's proved of a cluster holds for them.
  claim is_cluster(replicas_in(@regions))
  claim every appointment in @agenda.items() { may_happen(@regions, appointment.event) }
  claim every appointment in @agenda.items() { appointment.event is not :recorded(_) }
  claim every region in @regions {
    region.reported == region.site.replica.executor.executed.size
  }

  claim every method { identical(@scenario, old @scenario) }

  // With no timeout, no command is abandoned.
  claim if @scenario.timeout is none {
    (every appointment in @agenda.items() { appointment.event is not :timeout(_) })
      and every region in @regions { region.site.abandoned.is_empty() }
  }

  // An abandoned command never gets another slot.
  claim every method {
    @regions.size == old @regions.size
      and every id, before in old @regions { @regions[id].site.leaves_abandoned(before.site) }
  }

  // No site changes its mind about a slot.
  claim every method {
    @regions.size == old @regions.size
      and every id, before in old @regions { @regions[id].site.replica.keeps(before.site.replica) }
  }

pub spec fn replicas_in(regions: [Region]) -> [Replica] {
  regions.map(region => region.site.replica)
}

// Nothing forged is ever delivered.
spec fn may_happen(regions: [Region], event: Event) -> Bool {
  if event is :delivery(packet) { is_honest(regions, packet) }
}

spec fn is_honest(regions: [Region], packet: Packet) -> Bool {
  every message in packet.messages { is_authentic(replicas_in(regions), message) }
}

spec fn turns_away(scenario: Scenario, arrival: Arrival) -> Bool {
  is_down(scenario.conditions.faults, arrival.site, arrival.at)
}

// How many recorded commands were submitted at this arrival's site and time.
spec fn Simulation.replayed(self, arrival: Arrival) -> Int {
  region = @regions.get(arrival.site) else return 0
  region.replayed_at(arrival.at)
}

// No recorded command has been submitted or turned away since `before`.
spec fn Simulation.replays_as(self, before: Simulation) -> Bool {
  @turned_away == before.turned_away
    and every arrival: Arrival { @replayed(arrival) == before.replayed(arrival) }
}

// Just one has, at this site and time.
spec fn Simulation.replays_one_more(self, before: Simulation, site: SiteId, at: Duration) -> Bool {
  is_taken = not is_down(before.scenario.conditions.faults, site, at)
  @turned_away == before.turned_away + (if is_taken { 0 } else { 1 }) and every arrival: Arrival {
    @replayed(arrival)
      == before.replayed(arrival)
        + if is_taken and arrival.site == site and arrival.at == at { 1 } else { 0 }
  }
}

// Runs until the traffic has ended and every site has caught up, or until the time runs out.
pub fn run(scenario: Scenario) -> Simulation {
  // Each recorded command is submitted once, at its site and time, or is counted as turned away.
  claim result.turned_away == scenario.recorded.count(arrival => turns_away(scenario, arrival))
  claim every arrival: Arrival {
    result.replayed(arrival)
      == if turns_away(scenario, arrival) { 0 } else { scenario.recorded.count_of(arrival) }
  }

  var simulation = Simulation(scenario)
  arrivals = scenario.recorded.sorted()
  for done, next in arrivals {
    invariant identical(simulation.scenario, scenario)
    invariant simulation.turned_away
      == arrivals[..done].count(arrival => turns_away(scenario, arrival))
    invariant every arrival: Arrival {
      simulation.replayed(arrival)
        == if turns_away(scenario, arrival) { 0 } else { arrivals[..done].count_of(arrival) }
    }

    simulation.replay(next)
  }

  deadline = scenario.duration + scenario.drain
  spec after_replay = simulation
  loop {
    invariant simulation.replays_as(after_replay)

    next = simulation.take_next()
    if next.at >= scenario.duration and simulation.is_settled() {
      simulation.now = max(simulation.now, scenario.duration)
      break
    }

    simulation.now = min(next.at, deadline)

    // Time can still run out at the last moment, when nothing else happens.
    if next.at > deadline or (next.at == deadline and next.event is not :timeout(_)) { break }
    simulation.handle(next.event)
  }

  simulation
}

fn Simulation.new(scenario: Scenario) -> Simulation {
  site_count = scenario.rates.size
  policy = Policy(scenario.conditions.slowest_round_trip(site_count), scenario.range)

  // Each region has its own random numbers, so that faults don't change what clients submit.
  regions = List.filled_by(site_count, id => Region {
    site: Site(id, site_count, policy),
    traffic: random.stream(scenario.seed, id + 1),
  })

  network = Network(scenario.conditions, random.stream(scenario.seed, 0))
  var simulation = Simulation { scenario, regions, network, policy }
  for id in 0..site_count {
    simulation.schedule(policy.heartbeat / site_count * id, :tick(id))
    simulation.schedule_arrival(id)
  }

  simulation
}

// True if every client has its answer or has given up, and every site has executed every slot that
// any site is waiting for. It asks the clients, since a site that lost a command wouldn't know.
pub fn Simulation.is_settled(self) -> Bool {
  frontier = @regions.map(region => region.site.frontier).max() else panic("there's a site")
  @regions.all(region => region.awaited == 0 and region.site.replica.next_slot() >= frontier)
}

pub fn Simulation.replicas(self) -> List<read Replica> {
  @regions.map(region => region.site.replica)
}

pub fn Simulation.accounts(self) -> List<Account> {
  @regions.map(region => Account {
    replica: region.site.replica,
    executed: region.site.replica.executor.executed,
    submitted: region.requests.size,
    queued: region.site.queue.map(command => command),
    expired: region.site.expired().keys(),
    hears_majority: region.site.hears_majority(),
  })
}

// Runs up to a recorded command, and submits it. These stay off the agenda, where a long recording
// would slow every other event.
fn Simulation.replay(edit self, arrival: Arrival) {
  claim @replays_one_more(old self, arrival.site, arrival.at)

  while @agenda.peek() is some(first) and first.at < arrival.at {
    invariant @replays_as(old self)
    invariant every id, before in old @regions {
      @regions[id].site.replica.keeps(before.site.replica)
    }

    invariant every id, before in old @regions { @regions[id].site.leaves_abandoned(before.site) }

    next = @take_next()
    @now = next.at
    @handle(next.event)
  }

  @now = arrival.at
  @handle(:recorded(arrival.site))
  prove every id, before in old @regions { @regions[id].site.leaves_abandoned(before.site) }
}

fn Simulation.take_next(edit self) -> Appointment {
  @agenda.pop(is_sooner) else panic("every site always has a tick to come")
}

fn Simulation.handle(edit self, event: Event) {
  proved require may_happen(@regions, event)
  proved require if event is :timeout(_) { @scenario.timeout is not none }
  claim if event is :recorded(site) {
    @replays_one_more(old self, site, @now)
  } else {
    @replays_as(old self)
  }

  id = match event {
    :arrival(id) => {
      @schedule_arrival(id)
      id
    }
    :recorded(id) => id
    :tick(id) => {
      @schedule(@now + @policy.heartbeat, :tick(id))
      id
    }
    :delivery(packet) => packet.to
    :timeout(command) => command.origin
  }

  // A client's time runs at a down site too.
  if event is not :timeout(_) and is_down(@scenario.conditions.faults, id, @now) {
    if event is :recorded(_) { @turned_away += 1 }
    return
  }

  spec before = replicas_in(@regions)
  edit region = @regions[id]
  packets = match event {
    :arrival(_) => region.submit(@now, is_recorded: false)
    :recorded(_) => region.submit(@now, is_recorded: true)
    :tick(_) => region.site.tick(@now)
    :delivery(packet) => region.site.receive(packet, @now)
    :timeout(command) => {
      region.give_up(command)
      []
    }
  }

  region.learned_at.grow_to(region.site.replica.learned.size, @now)

  // Its clients' earlier answers still stand.
  proof execution_is_final(before[id], region.site.replica)
  region.answer_clients(@now)
  prove region.site.leaves_abandoned((old @regions)[id].site)
  prove every at: Duration {
    region.replayed_at(at)
      == (old @regions)[id].replayed_at(at)
        + if event is :recorded(_) and at == @now { 1 } else { 0 }
  }

  spec received = if event is :delivery(packet) { packet.messages } else { [] }
  proof stays_a_cluster(before, replicas_in(@regions), id, received)
  @send(packets)
  if event is :arrival(_) | :recorded(_) { @schedule_timeout(id) }
}

fn Simulation.send(edit self, packets: List<Packet>) {
  proved require every packet in packets { is_honest(@regions, packet) }
  claim identical(@regions, old @regions)

  for packet in packets {
    for at in @network.send(packet.from, packet.to, @now) { @schedule(at, :delivery(packet)) }
  }
}

fn Simulation.schedule(edit self, at: Duration, take event: Event) {
  proved require may_happen(@regions, event) and event is not :recorded(_)
  proved require if event is :timeout(_) { @scenario.timeout is not none }

  order = if event is :timeout(_) { 0 } else { @scheduled }
  @agenda.push(Appointment { at, order, event }, is_sooner)
  @scheduled += 1
}

// Clients arrive independently of each other, so there are bursts and lulls.
fn Simulation.schedule_arrival(edit self, id: SiteId) {
  claim every site, region in old @regions { @regions[site].requests == region.requests }

  rate = @scenario.rates[id]
  if rate == 0.0 { return }

  edit region = @regions[id]
  region.next_arrival -= (1.0 - region.traffic.float()).ln() / rate
  if Duration.from_float_seconds(region.next_arrival) is some(at) and at < @scenario.duration {
    @schedule(at, :arrival(id))
  }
}

// Starts the time of the command that was just submitted at this site.
fn Simulation.schedule_timeout(edit self, id: SiteId) {
  timeout = @scenario.timeout else return
  @schedule(@now + timeout, :timeout(Command { origin: id, number: @regions[id].requests.size }))
}

fn is_sooner(a: Appointment, b: Appointment) -> Bool { (a.at, a.order) < (b.at, b.order) }

// How long each of its answered commands waited.
pub fn Region.waits(self) -> List<Duration> { @requests.filter_map(request => request.latency) }

// When its site learned each slot's decision, up to the last slot that it knows to be decided.
pub fn Region.decision_times(self) -> List<Duration?> {
  var times = List<Duration?>()
  for index, slot in @site.replica.learned {
    times.grow_to(slot + 1, none)
    times[slot] = @learned_at[index]
  }

  times
}

fn Region.submit(edit self, now: Duration, is_recorded: Bool) -> List<Packet> {
  claim every at: Duration {
    @replayed_at(at) == (old self).replayed_at(at) + if is_recorded and at == now { 1 } else { 0 }
  }

  @requests.push(Request { submitted: now, is_recorded })
  @awaited += 1
  packets = @site.submit(Command { origin: @site.id(), number: @requests.size }, now)

  // What has been reported is still the start of what has executed.
  proof execution_is_final(old @site.replica, @site.replica)
  packets
}

// A client's time has run out, unless it has its answer.
fn Region.give_up(edit self, command: Command) {
  proved require command.origin == @site.replica.site
  claim every at: Duration { @replayed_at(at) == (old self).replayed_at(at) }

  edit request = @requests[command.number - 1]
  if not request.is_awaited() { return }

  request.is_abandoned = true
  @awaited -= 1
  @site.abandon(command)
}

// A client has its answer when its own site executes its command.
fn Region.answer_clients(edit self, now: Duration) {
  claim identical(@site, old @site) and @reported == @site.replica.executor.executed.size
  claim every at: Duration { @replayed_at(at) == (old self).replayed_at(at) }

  executed = @site.replica.executor.executed
  for index in @reported..executed.size {
    invariant @requests.size == old @requests.size
    invariant every at, request in @requests {
      request.is_abandoned == (old @requests)[at].is_abandoned
    }

    invariant @awaited == @requests.count(request => request.is_awaited())
    invariant every command: Command {
      if command.origin == @site.replica.site {
        executed[..index].has(command) == is_answered(@requests, command)
      }
    }

    command = executed[index]
    prove not executed[..index].has(command)
    if command.origin != @site.id() { continue }
    edit request = @requests[command.number - 1]
    if request.is_awaited() { @awaited -= 1 }
    request.latency = now - request.submitted
  }

  @reported = executed.size
}
