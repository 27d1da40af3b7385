// The rules that each site follows: when to suggest, pass and try again.
//
// A site does no input or output. Its driver calls `submit`, `receive` and `tick`, and sends the
// packets that they return. Packets may be lost, repeated or reordered.
import ./outbox { Message }
import ./protocol { Command, SiteCount, SiteId }
import ./replica { Replica }
import ./rotation { Turn, Turns, slot_number, turns_before }

pub data Policy {
  heartbeat: Duration,  // How often the driver calls `tick`.
  retry: Duration,      // How long a slot may stay undecided before it's chased.
}

// Timeouts that suit a network whose slowest round trip takes this long.
pub fn Policy.new(round_trip: Duration) -> Policy {
  heartbeat = max(round_trip / 4, 10ms)
  Policy { heartbeat, retry: heartbeat * 5 }
}

// A packet with no messages is a heartbeat.
pub data Packet {
  from: SiteId,
  to: SiteId,
  frontier: Size,  // The sender's.
  messages: List<Message>,
}

pub type Site {
  pub readonly replica: Replica,

  // One past the last slot that's known to have had a command suggested. Every slot before this has
  // to be decided. Blanks don't move it, or an idle cluster would keep passing and revoking.
  pub readonly frontier: Size = 0,
  policy: Policy,
  used_turns: Turn = 0,      // It has suggested in, or given up, all of its turns before this.
  overdue_before: Size = 0,  // The frontier at the last retry.
  next_retry: Duration = 0s,
}

pub fn Site.new(id: SiteId, site_count: SiteCount, policy: Policy) -> Site {
  Site { replica: Replica(id, site_count), policy }
}

pub fn Site.id(self) -> SiteId { @replica.site }

fn Site.site_count(self) -> SiteCount { @replica.site_count }

// Puts a client's command in this site's next turn.
pub fn Site.submit(edit self, command: Command) -> List<Packet> {
  @suggest(command)
  @flush().filter(has_news)
}

pub fn Site.receive(edit self, packet: Packet) -> List<Packet> {
  require packet.to == @id()

  for message in packet.messages { @replica.receive(message) }
  @frontier = max(@frontier, packet.frontier)
  @pass_until(turns_before(@frontier, @id(), @site_count()))
  @flush().filter(has_news)
}

// Chases overdue slots, and returns a packet for every peer, even if there's nothing to say.
pub fn Site.tick(edit self, now: Duration) -> List<Packet> {
  if now >= @next_retry {
    @chase_overdue_slots()
    @overdue_before = @frontier
    @next_retry = now + @policy.retry
  }

  @flush()
}

fn Site.suggest(edit self, command: Command) {
  turn = @used_turns
  @used_turns += 1
  @replica.act(Turns { owner: @id(), start: turn, end: @used_turns }, :suggest(command))
  @frontier = slot_number(@id(), turn, @site_count()) + 1
}

fn Site.pass_until(edit self, end: Turn) {
  if end <= @used_turns { return }
  @replica.act(Turns { owner: @id(), start: @used_turns, end }, :pass)
  @used_turns = end
}

// Makes up for lost packets.
fn Site.chase_overdue_slots(edit self) {
  for owner in 0..@site_count() {
    turns = Turns {
      owner,
      start: turns_before(@replica.next_slot(), owner, @site_count()),
      end: turns_before(@overdue_before, owner, @site_count()),
    }

    @replica.act(turns, :repeat)
    @replica.act(turns, :ask)
  }
}

// Handles the letters that this site has written to itself, and packs up the rest for each peer.
fn Site.flush(edit self) -> List<Packet> {
  var mail = List.filled(@site_count(), List<Message>())
  loop {
    letters = @replica.take_letters()
    if letters.is_empty() { break }

    for letter in letters {
      for to in 0..@site_count() {
        if not letter.audience.includes(to) { continue }
        if to == @id() { @replica.receive(letter.message) } else { mail[to].push(letter.message) }
      }
    }
  }

  var packets = List<Packet>()
  for to, messages in take mail {
    if to != @id() {
      packets.push(Packet { from: @id(), to, frontier: @frontier, messages })
    }
  }

  packets
}

fn has_news(packet: Packet) -> Bool { not packet.messages.is_empty() }
