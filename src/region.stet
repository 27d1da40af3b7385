// A site with its clients: when they come, what they submit, and when they're answered.
import random
import ./policy { Policy }
import ./protocol { Command, SiteCount, SiteId }
import ./replica { Replica, execution_is_final }
import ./scenario { Rate }
import ./site { Packet, Site }

// A command's story, as the client that submitted it saw it.
pub data Request {
  submitted: Duration,
  is_recorded: Bool,
  wait: Duration? = none,      // From its submission until its answer.
  is_abandoned: Bool = false,  // Its time ran out with no answer. One may still come.
}

fn Request.is_awaited(self) -> Bool { @wait is none and not @is_abandoned }

pub type Region {
  pub readonly site: Site,
  pub readonly requests: List<Request> = [],  // Command n is at index n - 1.
  traffic: random.Rng,
  next_arrival: F64 = 0.0,          // In seconds, so that rounding doesn't add up.
  reported: Size = 0,               // How many executed commands its clients have been told of.
  awaited: Size = 0,                // How many of its clients still expect an answer.
  learned_at: List<Duration> = [],  // A time for each slot in its replica's `learned`.
}
  // The site has been given each of its clients' commands once, and no others.
  claim every command: Command {
    @site.submitted.count_of(command) == if @was_submitted(command) { 1 } else { 0 }
  }
  claim @site.has_proposed_all()

  // A request has an answer just if its command is among those that have been reported.
  claim @reported <= @site.replica.executor.executed.size
  claim every command: Command {
    if command.origin == @site.replica.site {
      @site.replica.executor.executed[..@reported].has(command) == is_answered(@requests, command)
    }
  }
  claim @awaited == @requests.count(request => request.is_awaited())

  // The site has abandoned just the commands that its clients have.
  claim every command: Command {
    @site.abandoned.has(command)
      == (@was_submitted(command) and @requests[command.number - 1].is_abandoned)
  }

spec fn is_answered(requests: [Request], command: Command) -> Bool {
  requests.get(command.number - 1)?.wait is not none
}

// One of this region's clients submitted the command.
pub spec fn Region.was_submitted(self, command: Command) -> Bool {
  command.origin == @site.replica.site and 1 <= command.number <= @requests.size
}

// Its clients have been told of every command that has executed.
pub spec fn Region.has_reported_all(self) -> Bool {
  @reported == @site.replica.executor.executed.size
}

// How many recorded commands were submitted here at this time.
pub spec fn Region.replayed_at(self, at: Duration) -> Int {
  @requests.count(request => request.is_recorded and request.submitted == at)
}

pub fn Region.new(
  id: SiteId,
  site_count: SiteCount,
  policy: Policy,
  take traffic: random.Rng,
) -> Region {
  claim identical(result.site.replica, Replica(id, site_count))

  Region { site: Site(id, site_count, policy), traffic }
}

// True if each of its commands is answered or abandoned.
pub fn Region.awaits_nothing(self) -> Bool { @awaited == 0 }

// How long each of its answered commands waited.
pub fn Region.waits(self) -> List<Duration> { @requests.filter_map(request => request.wait) }

// When its site learned each slot's decision, up to the last slot that it knows to be decided.
pub fn Region.decision_times(self) -> List<Duration?> {
  var times = List<Duration?>()
  for index, slot in @site.replica.learned {
    times.grow_to(slot + 1, none)
    times[slot] = @learned_at[index]
  }

  times
}

// When the next random client comes, if one ever does. Clients arrive independently of each other,
// so there are bursts and lulls.
pub fn Region.draw_arrival(edit self, rate: Rate) -> Duration? {
  if rate == 0.0 { return none }

  @next_arrival -= (1.0 - @traffic.float()).ln() / rate
  Duration.from_float_seconds(@next_arrival)
}

pub fn Region.submit(edit self, now: Duration, is_recorded: Bool) -> List<Packet> {
  claim every at: Duration {
    @replayed_at(at) == (old self).replayed_at(at) + if is_recorded and at == now { 1 } else { 0 }
  }

  @requests.push(Request { submitted: now, is_recorded })
  @awaited += 1
  packets = @site.submit(Command { origin: @site.id(), number: @requests.size }, now)

  // What has been reported is still the start of what has executed.
  proof execution_is_final(old @site.replica, @site.replica)
  @note_results(now)
  packets
}

pub fn Region.tick(edit self, now: Duration) -> List<Packet> {
  packets = @site.tick(now)
  @note_results(now)
  packets
}

pub fn Region.receive(edit self, packet: Packet, now: Duration) -> List<Packet> {
  packets = @site.receive(packet, now)
  @note_results(now)
  packets
}

// A client's time has run out, so it abandons its command unless it has its answer.
pub fn Region.abandon(edit self, command: Command) {
  proved require command.origin == @site.replica.site
  claim every at: Duration { @replayed_at(at) == (old self).replayed_at(at) }

  edit request = @requests[command.number - 1]
  if not request.is_awaited() { return }

  request.is_abandoned = true
  @awaited -= 1
  @site.abandon(command)
}

// Notes the time of all that the site has just learned or executed.
fn Region.note_results(edit self, now: Duration) {
  @learned_at.grow_to(@site.replica.learned.size, now)
  @answer_clients(now)
}

// A client has its answer when its own site executes its command.
fn Region.answer_clients(edit self, now: Duration) {
  claim identical(@site, old @site) and @has_reported_all()
  claim every at: Duration { @replayed_at(at) == (old self).replayed_at(at) }

  executed = @site.replica.executor.executed
  for index in @reported..executed.size {
    invariant every command: Command {
      if command.origin == @site.replica.site {
        executed[..index].has(command) == is_answered(@requests, command)
      }
    }

    command = executed[index]
    prove not executed[..index].has(command)
    if command.origin != @site.id() { continue }
    edit request = @requests[command.number - 1]
    if request.is_awaited() { @awaited -= 1 }
    request.wait = now - request.submitted
  }

  @reported = executed.size
}
