// Runs a cluster on the simulated network, in simulated time. A scenario always has the same run.
part proofs/replay

import random
import ./agenda { Agenda, Event }
import ./faults { is_down }
import ./history { Account }
import ./network { Network }
import ./policy { Policy }
import ./proofs/cluster { is_authentic, is_cluster, stays_a_cluster }
import ./protocol { Command, SiteId }
import ./region { Region }
import ./replica { Replica }
import ./scenario { Scenario }
import ./site { Packet }
import ./traffic { Arrival }

pub type Simulation {
  pub readonly scenario: Scenario,
  pub readonly regions: List<Region>,
  pub readonly network: Network,
  pub readonly now: Duration = 0s,
  pub readonly turned_away: Size = 0,  // How many recorded commands found their site down.
  policy: Policy,
  agenda: Agenda = Agenda(),
}
  // The sites have heard only what was said, so all that's proved of a cluster holds for them.
  claim is_cluster(replicas_in(@regions))
  claim every appointment in @agenda.appointments.items() {
    may_happen(@regions, appointment.event)
  }
  claim every region in @regions { region.has_reported_all() }

  claim every method { identical(@scenario, old @scenario) }

  // Without `abandon_after`, no command is abandoned.
  claim if @scenario.abandon_after is none {
    (every appointment in @agenda.appointments.items() { appointment.event is not :abandon(_) })
      and every region in @regions { region.site.abandoned.is_empty() }
  }

  // An abandoned command never gets another slot.
  claim every method {
    @regions.size == old @regions.size
      and every id, before in old @regions { @regions[id].site.leaves_abandoned(before.site) }
  }

  // No site changes its mind about a slot.
  claim every method {
    @regions.size == old @regions.size
      and every id, before in old @regions { @regions[id].site.replica.keeps(before.site.replica) }
  }

pub spec fn replicas_in(regions: [Region]) -> [Replica] {
  regions.map(region => region.site.replica)
}

// Nothing forged is ever delivered.
spec fn may_happen(regions: [Region], event: Event) -> Bool {
  if event is :delivery(packet) { is_honest(regions, packet) }
}

spec fn is_honest(regions: [Region], packet: Packet) -> Bool {
  every message in packet.messages { is_authentic(replicas_in(regions), message) }
}

spec fn turns_away(scenario: Scenario, arrival: Arrival) -> Bool {
  is_down(scenario.conditions.faults, arrival.site, arrival.at)
}

// How many recorded commands were submitted at this arrival's site and time.
spec fn Simulation.replayed(self, arrival: Arrival) -> Int {
  region = @regions.get(arrival.site) else return 0
  region.replayed_at(arrival.at)
}

// Runs until the traffic has ended and every site has caught up, or until the time runs out.
pub fn run(scenario: Scenario) -> Simulation {
  // Each recorded command is submitted once, at its site and time, or is counted as turned away.
  claim result.turned_away == scenario.recorded.count(arrival => turns_away(scenario, arrival))
  claim every arrival: Arrival {
    result.replayed(arrival)
      == if turns_away(scenario, arrival) { 0 } else { scenario.recorded.count_of(arrival) }
  }

  var simulation = Simulation(scenario)
  arrivals = scenario.recorded.sorted()
  for done, next in arrivals {
    invariant simulation.has_replayed(arrivals[..done])

    simulation.replay(next)
  }

  simulation.finish()
  simulation
}

fn Simulation.new(scenario: Scenario) -> Simulation {
  claim identical(result.scenario, scenario) and result.has_replayed([])

  site_count = scenario.rates.size
  policy = Policy(scenario.conditions.slowest_round_trip(site_count), scenario.range)

  // Each region has its own random numbers, so that faults don't change what clients submit.
  regions = List.filled_by(site_count, id => {
    Region(id, site_count, policy, random.stream(scenario.seed, id + 1))
  })

  network = Network(scenario.conditions, random.stream(scenario.seed, 0))
  var simulation = Simulation { scenario, regions, network, policy }
  for id in 0..site_count {
    simulation.agenda.add(policy.heartbeat / site_count * id, :tick(id))
    simulation.schedule_arrival(id)
  }

  simulation
}

// True if every command is answered or abandoned, and every site has executed every slot that
// any site is waiting for. It asks the clients, since a site that lost a command wouldn't know.
pub fn Simulation.is_settled(self) -> Bool {
  frontier = @regions.map(region => region.site.frontier).max() else panic("there's a site")
  @regions.all(region => region.awaits_nothing() and region.site.replica.next_slot() >= frontier)
}

pub fn Simulation.replicas(self) -> List<read Replica> {
  @regions.map(region => region.site.replica)
}

pub fn Simulation.accounts(self) -> List<Account> {
  @regions.map(region => Account {
    replica: region.site.replica,
    executed: region.site.replica.executor.executed,
    submitted: region.requests.size,
    queued: region.site.queue.map(command => command),
    expired: region.site.expired().keys(),
    hears_majority: region.site.hears_majority(),
  })
}

// Runs up to a recorded command, and submits it. These stay off the agenda, where a long recording
// would slow every other event.
fn Simulation.replay(edit self, arrival: Arrival) {
  claim @replays_one_more(old self, arrival)

  while @agenda.has_event_before(arrival.at, :replaying) {
    invariant @replays_as(old self)
    invariant every id, before in old @regions {
      @regions[id].site.replica.keeps(before.site.replica)
    }

    invariant every id, before in old @regions { @regions[id].site.leaves_abandoned(before.site) }

    @step()
  }

  @now = arrival.at
  if @is_up(arrival.site) { @submit(arrival.site, is_recorded: true) } else { @turned_away += 1 }
  prove every id, before in old @regions { @regions[id].site.leaves_abandoned(before.site) }
}

// Runs to the end. At the deadline itself a command can still be abandoned, but no site acts.
fn Simulation.finish(edit self) {
  claim @replays_as(old self)

  deadline = @scenario.duration + @scenario.drain
  while @agenda.has_event_before(@scenario.duration, :replaying) or not @is_settled() {
    invariant @replays_as(old self)

    if not @agenda.has_event_before(deadline, :acting) {
      @now = deadline
      return
    }

    @step()
  }

  @now = max(@now, @scenario.duration)
}

// Moves the clock to the next event, and handles it. Unless it's inlined, moving packets around the
// agenda costs far more.
inline fn Simulation.step(edit self) {
  claim @replays_as(old self)

  next = @agenda.take_next()
  @now = next.at
  match next.event {
    :arrival(id) => @on_arrival(id)
    :tick(id) => @on_tick(id)
    :delivery(packet) => @on_delivery(packet)
    :abandon(command) => @on_abandon(command)
  }
}

fn Simulation.on_arrival(edit self, id: SiteId) {
  claim @replays_as(old self)

  @schedule_arrival(id)
  if @is_up(id) { @submit(id, is_recorded: false) }
}

fn Simulation.on_tick(edit self, id: SiteId) {
  claim @replays_as(old self)

  @agenda.add(@now + @policy.heartbeat, :tick(id))
  if not @is_up(id) { return }

  packets = @regions[id].tick(@now)
  proof stays_a_cluster(replicas_in(old @regions), replicas_in(@regions), id, [])
  @send(packets)
}

fn Simulation.on_delivery(edit self, packet: Packet) {
  proved require is_honest(@regions, packet)
  claim @replays_as(old self)

  if not @is_up(packet.to) { return }

  packets = @regions[packet.to].receive(packet, @now)
  proof stays_a_cluster(
    replicas_in(old @regions),
    replicas_in(@regions),
    packet.to,
    packet.messages,
  )
  @send(packets)
}

// A client's time runs at a down site too.
fn Simulation.on_abandon(edit self, command: Command) {
  proved require @scenario.abandon_after is not none
  claim @replays_as(old self)

  @regions[command.origin].abandon(command)
  proof stays_a_cluster(replicas_in(old @regions), replicas_in(@regions), command.origin, [])
}

// Gives a site a new command, and starts that client's time.
fn Simulation.submit(edit self, id: SiteId, is_recorded: Bool) {
  claim if is_recorded { @submits_one_more(old self, id, @now) } else { @replays_as(old self) }

  packets = @regions[id].submit(@now, is_recorded)
  proof stays_a_cluster(replicas_in(old @regions), replicas_in(@regions), id, [])
  @send(packets)

  command = Command { origin: id, number: @regions[id].requests.size }
  if @scenario.abandon_after is some(wait) { @agenda.add(@now + wait, :abandon(command)) }
}

fn Simulation.send(edit self, take packets: List<Packet>) {
  proved require every packet in packets { is_honest(@regions, packet) }
  claim identical(@regions, old @regions)

  for packet in take packets {
    // The last delivery takes the packet itself, so only a duplicate costs a copy.
    var times = @network.send(packet.from, packet.to, @now)
    last = times.pop() else continue
    for at in times { @agenda.add(at, :delivery(packet)) }
    @agenda.add(last, :delivery(packet))
  }
}

fn Simulation.schedule_arrival(edit self, id: SiteId) {
  claim every site, region in old @regions { @regions[site].requests == region.requests }

  if @regions[id].draw_arrival(@scenario.rates[id]) is some(at) and at < @scenario.duration {
    @agenda.add(at, :arrival(id))
  }
}

fn Simulation.is_up(self, id: SiteId) -> Bool { not is_down(@scenario.conditions.faults, id, @now) }
