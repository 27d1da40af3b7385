import ./protocol { Entry }

// Three sites on a network with no delay. Packets to and from an unplugged site are lost.
type Bench { sites: List<Site>, now: Duration = 0s, unplugged: List<SiteId> = [] }

fn Bench.new() -> Bench {
  Bench { sites: List.filled_by(3, id => Site(id, 3, Policy(40ms))) }
}

fn Bench.deliver(edit self, take packets: List<Packet>) {
  var queue = packets
  while not queue.is_empty() {
    packet = queue.remove(0)
    if @unplugged.has(packet.from) or @unplugged.has(packet.to) { continue }
    queue.append(@sites[packet.to].receive(packet))
  }
}

fn Bench.submit(edit self, site: SiteId, command: Command) {
  packets = @sites[site].submit(command)
  @deliver(packets)
}

fn Bench.wait(edit self, time: Duration) {
  end = @now + time
  while @now < end {
    @now += 10ms
    for site in 0..3 {
      packets = @sites[site].tick(@now)
      @deliver(packets)
    }
  }
}

fn Bench.executed(self, site: SiteId) -> List<Command> { @sites[site].replica.executor.executed }

const tea = Command { origin: 2, number: 1 }
const toast = Command { origin: 2, number: 2 }
const jam = Command { origin: 0, number: 1 }

test "idle sites pass just the turns that a busy one has moved past" {
  var bench = Bench()
  bench.submit(2, tea)
  bench.submit(2, toast)
  bench.submit(0, jam)
  bench.wait(1s)

  log: List<Entry> = [:blank, :blank, :command(tea), :blank, :blank, :command(toast), :command(jam)]
  expect bench.sites.all(site => site.replica.executor.entries == log)
}

test "a cluster with no traffic uses no slots" {
  var bench = Bench()
  bench.wait(1s)
  expect bench.sites.all(site => site.replica.next_slot() == 0)
}

test "a command that's submitted at two sites executes once" {
  var bench = Bench()
  bench.submit(2, tea)
  bench.submit(1, tea)
  for site in 0..3 { expect bench.executed(site) == [tea] }
}

test "lost packets are made up for" {
  var bench = Bench()
  bench.unplugged = [each(0..3)]
  bench.submit(2, tea)
  bench.unplugged = []
  bench.wait(200ms)
  for site in 0..3 { expect bench.executed(site) == [tea] }
}
