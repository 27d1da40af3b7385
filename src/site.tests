import ./helpers { more_tea, more_toast, one_turn, tea, toast }
import ./protocol { Ballot, Note }

// Three sites on a network with no delay.
type Bench {
  sites: List<Site>,
  now: Duration = 0s,
  unplugged: List<SiteId> = [],  // Packets to and from these are lost.
  deaf: List<SiteId> = [],       // These are never silent, but get no news of the log.
}

// It shows that its sender is there, and tells nothing else.
fn Packet.without_news(self) -> Packet {
  Packet { ..self, messages: [], frontier: 0, pulse: none, spent_turns: [0, 0, 0] }
}

fn Bench.new() -> Bench {
  Bench { sites: List.filled_by(3, id => Site(id, 3, Policy(40ms, 4))) }
}

fn Bench.deliver(edit self, take packets: List<Packet>) {
  var queue = packets
  while not queue.is_empty() {
    packet = queue.remove(0)
    if @unplugged.has(packet.from) or @unplugged.has(packet.to) { continue }
    heard = if @deaf.has(packet.to) { packet.without_news() } else { packet }
    queue.append(@sites[packet.to].receive(heard, @now))
  }
}

fn Bench.submit(edit self, site: SiteId, command: Command) {
  packets = @sites[site].submit(command, @now)
  @deliver(packets)
}

fn Bench.wait(edit self, time: Duration) {
  end = @now + time
  while @now < end {
    @now += 10ms
    for site in 0..3 {
      packets = @sites[site].tick(@now)
      @deliver(packets)
    }
  }
}

fn Bench.executed(self, site: SiteId) -> List<Command> { @sites[site].replica.executor.executed }

test "idle sites pass just the turns that a busy one has moved past" {
  var bench = Bench()
  bench.submit(2, toast)
  bench.submit(2, more_toast)
  bench.submit(0, tea)
  bench.wait(1s)

  log: List<Entry> = [
    :blank,
    :blank,
    :command(toast),
    :blank,
    :blank,
    :command(more_toast),
    :command(tea),
  ]
  expect bench.sites.all(site => site.replica.executor.entries == log)
}

test "a cluster with no traffic uses no slots" {
  var bench = Bench()
  bench.wait(1s)
  expect bench.sites.all(site => site.replica.next_slot() == 0)
}

test "a command that's submitted at two sites executes once" {
  var bench = Bench()
  bench.submit(2, toast)
  bench.submit(1, toast)
  for site in 0..3 { expect bench.executed(site) == [toast] }
}

test "lost packets are made up for" {
  var bench = Bench()
  bench.unplugged = [each(0..3)]
  bench.submit(2, toast)
  bench.unplugged = []
  bench.wait(200ms)
  for site in 0..3 { expect bench.executed(site) == [toast] }
}

fn Bench.incidents(self, site: SiteId) -> List<Incident> {
  @sites[site].incidents.map(((_, incident)) => incident)
}

test "a silent site's turns are revoked in ranges, ahead of the traffic" {
  var bench = Bench()
  bench.unplugged = [0]
  bench.submit(2, toast)
  bench.wait(80ms)
  expect bench.executed(2).is_empty()
  bench.wait(10ms)
  expect bench.executed(2) == [toast]

  // From then on, commands execute with no wait.
  for number in 2..=5 { bench.submit(2, Command { origin: 2, number }) }
  expect bench.executed(1).size == 5 and bench.incidents(2).is_empty()
  expect bench.incidents(1)
    == [(0, 5), (5, 7), (7, 9)].map(((start, end)) => Incident.revoking(Turns {
      owner: 0,
      start,
      end,
    }))
}

test "a displaced command is proposed again, beyond the revoked range" {
  var bench = Bench()
  bench.unplugged = [2]
  bench.submit(2, toast)
  bench.wait(1s)
  bench.unplugged = []
  bench.wait(1s)
  expect bench.incidents(2) == [Incident.displaced(toast, 2, 14)]
  for site in 0..3 { expect bench.executed(site) == [toast] }
}

test "a command that one peer voted for survives its owner's silence" {
  var bench = Bench()
  packets = bench.sites[2].submit(toast, 0s)
  _ = bench.sites[1].receive(packets[1], 0s)
  bench.unplugged = [2]
  bench.wait(1s)
  expect bench.executed(0) == [toast] and bench.executed(1) == [toast]

  bench.unplugged = []
  bench.wait(1s)
  expect bench.executed(2) == [toast] and bench.incidents(2).is_empty()
}

test "without a majority, nothing is revoked or executed" {
  var bench = Bench()
  bench.unplugged = [1, 2]
  bench.submit(0, tea)
  bench.wait(1s)
  expect bench.executed(0).is_empty() and bench.incidents(0).is_empty()
}

test "a site with no majority keeps new commands out of the log, and proposes them on its return" {
  var bench = Bench()
  bench.unplugged = [2]
  bench.wait(1s)
  for command in [toast, more_toast] { bench.submit(2, command) }
  expect bench.sites[2].frontier == 0

  bench.unplugged = []
  bench.wait(100ms)
  for site in 0..3 { expect bench.executed(site) == [toast, more_toast] }

  // Its return costs no second range, and displaces nothing.
  expect bench.incidents(0) == [Incident.revoking(Turns { owner: 2, start: 0, end: 4 })]
  expect bench.incidents(2).is_empty()
}

test "an abandoned command in the queue expires at once, and gets no slot on its site's return" {
  var bench = Bench()
  bench.unplugged = [2]
  bench.wait(1s)
  for command in [toast, more_toast] { bench.submit(2, command) }
  (stale, fresh) = each((toast, more_toast), (more_toast, toast))
  bench.sites[2].abandon(stale)
  expect bench.sites[2].expired() == Set.of([stale])

  bench.unplugged = []
  bench.wait(1s)
  for site in 0..3 { expect bench.executed(site) == [fresh] }
  expect bench.sites[2].expired() == Set.of([stale])
}

test "an abandoned command expires once its site learns that it was displaced" {
  var bench = Bench()
  bench.unplugged = [2]
  bench.submit(2, toast)
  bench.sites[2].abandon(toast)
  bench.wait(1s)
  expect bench.sites[2].expired().is_empty()

  bench.unplugged = []
  bench.wait(1s)
  expect bench.sites[2].expired() == Set.of([toast]) and bench.incidents(2).is_empty()
  for site in 0..3 { expect bench.executed(site).is_empty() }
}

test "an abandoned command that a peer voted for executes, and never counts as expired" {
  var bench = Bench()
  packets = bench.sites[2].submit(toast, 0s)
  _ = bench.sites[1].receive(packets[1], 0s)
  bench.unplugged = [2]
  bench.sites[2].abandon(toast)
  bench.wait(1s)
  expect bench.executed(0) == [toast] and bench.sites[2].expired().is_empty()

  bench.unplugged = []
  bench.wait(1s)
  expect bench.executed(2) == [toast] and bench.sites[2].expired().is_empty()
}

test "a displaced command can expire before its site has executed the blank" {
  var bench = Bench()
  bench.unplugged = [2]
  bench.submit(2, toast)
  bench.wait(1s)
  decision = bench.sites[0].replica.decision(2, 0) else panic("it has been revoked")
  note = Note { author: 0, step: :announce(decision) }
  bench.sites[2].replica.receive(Message { turns: one_turn(2, 0), note })
  bench.sites[2].abandon(toast)
  expect bench.sites[2].replica.next_slot() == 0 and bench.sites[2].expired() == Set.of([toast])
}

// A site starts to revoke site 2's first turn. Site 1 promises, and the revoker then goes silent.
fn Bench.half_revoke(edit self, revoker: SiteId) {
  note = Note { author: revoker, step: :prepare(Ballot { round: 1, leader: revoker }) }
  @sites[1].replica.receive(Message { turns: one_turn(2, 0), note })
  @unplugged = [revoker]
}

test "an owner finishes a revocation of its slot that was left half done" {
  var bench = Bench()
  bench.half_revoke(0)
  bench.submit(2, toast)
  bench.wait(1s)
  expect bench.executed(1) == [toast] and bench.executed(2) == [toast]
}

test "a revoker overtakes a later ballot that a silent owner left behind" {
  var bench = Bench()
  bench.half_revoke(2)

  // The second command is in slot 3, so it waits for the half-revoked one.
  for command in [tea, more_tea] { bench.submit(0, command) }
  bench.wait(1s)
  expect bench.executed(0) == [tea, more_tea] and bench.executed(1) == [tea, more_tea]
}

test "a site that's heard but holds up the rest loses just the turns that they're waiting for" {
  var bench = Bench()
  commands = List.filled_by(3, index => Command { origin: 0, number: index + 1 })
  bench.deaf = [2]
  for command in commands { bench.submit(0, command) }
  bench.wait(340ms)
  expect bench.executed(0) == [tea]

  bench.wait(10ms)
  expect bench.executed(0) == commands and bench.executed(1) == commands
  bench.wait(1s)
  expect bench.incidents(0) + bench.incidents(1)
    == [Incident.revoking(Turns { owner: 2, start: 0, end: 2 })]
}

test "an owner doesn't overtake a ballot of the site on duty until that shift is over" {
  var bench = Bench()

  // This is the round for duties in the eleventh shift, which ends at 770ms.
  ballot = Ballot { round: 11 * 1000, leader: 0 }
  note = Note { author: 0, step: :prepare(ballot) }
  bench.sites[1].replica.receive(Message { turns: one_turn(2, 0), note })
  bench.unplugged = [0]
  bench.submit(2, toast)
  bench.wait(760ms)
  expect bench.executed(2).is_empty()
  bench.wait(200ms)
  expect bench.executed(2) == [toast]
}
