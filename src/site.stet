// The rules that each site follows: when to suggest, pass, revoke and try again.
//
// A site does no input or output. Its driver calls `submit`, `receive` and `tick`, and sends the
// packets that they return. Packets may be lost, repeated or reordered. The driver also calls
// `abandon` when a client stops waiting.
part revoking

import random
import ./outbox { Letter, Message }
import ./policy { Policy }
import ./protocol { Command, Entry, SiteCount, SiteId }
import ./replica { Replica, executed_is_decided }
import ./rotation { Turn, Turns, slot_number, turns_before }
import ./shifts { Duty, Pulse, Shifts }
import ./slot { Rounds }
import ./watch { Sightings, Watch }

// A packet with a pulse is a heartbeat, and may have no messages.
pub type Packet {
  pub readonly from: SiteId,
  pub readonly to: SiteId,
  pub readonly messages: List<Message>,
  frontier: Size,  // The sender's.
  sightings: Sightings,
  pulse: Pulse?,
  spent_turns: List<Turn>,  // Each owner's turns before this are used, or are being revoked.
}
  claim @to < @spent_turns.size
  claim every message in @messages { stops_before(message.turns, @to, @spent_turns[@to]) }

// None of these turns is this owner's from `end` on.
spec fn stops_before(turns: Turns, owner: SiteId, end: Int) -> Bool {
  if turns.owner == owner and turns.start < turns.end { turns.end <= end }
}

// What a site has done about an outage.
pub type Incident = revoking(Turns) | displaced(command: Command, lost_slot: Size, new_slot: Size)

// How far a site has got with its own turns.
pub data OwnTurns {
  used: Turn = 0,     // It has suggested in, or passed, all of its turns before this.
  checked: Turn = 0,  // Any command displaced from a turn before this has been proposed again.

  // The turn in which each command was last suggested.
  latest: ProofOnly<SpecMap<Command, Turn>> = proof_only(SpecMap()),
}

// How far a site has got with one owner's turns. Each field is where some of those turns end.
data Progress {
  revoked: Turn = 0,  // This site has moved to revoke them.
  spent: Turn = 0,    // A peer has said that they're spent.
  overdue: Turn = 0,  // They were in play at the last retry, so they should be decided by the next.
  decided: Turn = 0,  // They're known to be decided, so no retry has to look at them.
}

pub type Site {
  pub readonly replica: Replica,

  // One past the last slot that's known to have had a command suggested. Every slot before this has
  // to be decided. Blanks don't move it, or an idle cluster would keep passing and revoking.
  pub readonly frontier: Size = 0,
  pub readonly incidents: List<(Duration, Incident)> = [],
  pub readonly queue: Deque<Command> = Deque(),  // Submitted, and waiting for a majority.
  pub readonly abandoned: Set<Command> = Set(),  // By their clients, so they get no new slot.
  pub readonly own_turns: OwnTurns = OwnTurns {},
  policy: Policy,
  watch: Watch,
  shifts: Shifts,
  coin: random.Rng,
  progress: List<Progress>,  // For each owner.
  next_retry: Duration = 0s,
  pub readonly submitted: ProofOnly<List<Command>> = proof_only([]),  // What `submit` was given.
}
  // Only `receive` tells the replica anything that it hasn't said itself.
  claim every method except [receive] { @replica.learns_only(old @replica, []) }

  // It has executed all that it can.
  claim @replica.is_up_to_date()

  // Its next turn is untouched, and isn't before the frontier.
  claim @replica.slot(@replica.site, @own_turns.used) is none
  claim @frontier <= @own_turns.used * @replica.site_count + @replica.site
  claim @progress.size == @replica.site_count
    and @progress[@replica.site].overdue <= @own_turns.used

  // It suggests only what was submitted here, and only before its frontier.
  claim every method except [submit] { @submitted == old @submitted }
  claim every turn: Turn {
    if @replica.suggestion(turn) is some(command) {
      @own_turns.latest.has(command) and own_slot(@replica, turn) < @frontier
    }
  }
  claim every command: Command {
    @queue.items().count_of(command) + (if @own_turns.latest.has(command) { 1 } else { 0 })
      <= @submitted.count_of(command)
  }

  // No command is lost, unless it's abandoned. It's in the queue, or its latest turn is decided as
  // a command, or is still to be checked.
  claim @own_turns.checked <= @own_turns.used
  claim every command in @submitted {
    @queue.items().has(command) or @own_turns.latest.has(command) or @abandoned.has(command)
  }
  claim every command, turn in @own_turns.latest {
    @replica.suggestion(turn) == command
      and (turn >= @own_turns.checked
        or own_entry(@replica, turn) is some(:command(_))
        or @abandoned.has(command))
  }

  // A command leaves only a turn that's decided as a blank, unless it was submitted again.
  claim every turn: Turn {
    if @replica.suggestion(turn) is some(command)
        and @submitted.count_of(command) == 1
        and @own_turns.latest.get(command) != turn {
      turn < @own_turns.checked and own_entry(@replica, turn) == :blank
    }
  }

  // Only the driver abandons a command, and that command never gets another slot.
  claim every method except [abandon] { identical(@abandoned, old @abandoned) }
  claim every method { @leaves_abandoned(old self) }

// Each command that was abandoned still is, and has been suggested in no new turn.
pub spec fn Site.leaves_abandoned(self, before: Site) -> Bool {
  (every command: Command {
    if before.abandoned.has(command) { @abandoned.has(command) }
  })
    and every turn: Turn {
      if @replica.suggestion(turn) is some(command) and before.abandoned.has(command) {
        before.replica.suggestion(turn) == command
      }
    }
}

// The command is abandoned, and this site knows that any turn that it had is a blank.
pub spec fn Site.has_expired(self, command: Command) -> Bool {
  @abandoned.has(command) and every turn: Turn {
    if @replica.suggestion(turn) == command { own_entry(@replica, turn) == :blank }
  }
}

// The number of the slot that's this turn of the replica's own.
pub spec fn own_slot(replica: Replica, turn: Int) -> Int {
  turn * replica.site_count + replica.site
}

// What the replica knows one of its own turns to hold.
pub spec fn own_entry(replica: Replica, turn: Turn) -> Entry? {
  replica.slot(replica.site, turn)?.entry()
}

// If it hears a majority, its queue is empty, and no turn that it has executed is still to be
// checked for a displaced command.
pub spec fn Site.has_proposed_all(self) -> Bool {
  if @watch.hears_majority() {
    @queue.is_empty() and own_slot(@replica, @own_turns.checked) >= @replica.next_slot()
  }
}

// The packet has nothing that this site hasn't said or heard.
pub spec fn Site.could_send(self, packet: Packet) -> Bool {
  every message in packet.messages { @replica.knows_all(message) }
}

pub fn Site.new(id: SiteId, site_count: SiteCount, policy: Policy) -> Site {
  Site {
    replica: Replica(id, site_count),
    policy,
    watch: Watch(id, site_count, policy.patience),
    shifts: Shifts(id, site_count, policy.heartbeat),
    coin: random.new(id),
    progress: List.filled(site_count, Progress {}),
  }
}

pub fn Site.id(self) -> SiteId { @replica.site }

// As of the last event that it handled.
pub fn Site.hears_majority(self) -> Bool { @watch.hears_majority() }

fn Site.site_count(self) -> SiteCount { @replica.site_count }

// Puts a client's command in this site's next turn, as soon as it hears a majority.
pub fn Site.submit(edit self, command: Command, now: Duration) -> List<Packet> {
  claim @submitted == old @submitted + [command]
  claim every sent in result { @could_send(sent) }
  claim @has_proposed_all()

  @watch.advance(now)
  @submitted = proof_only(@submitted + [command])
  @queue.push_back(command)
  @respond(now)
}

// Gives a command no slot from now on. One that it already has can't be taken back, since peers may
// have voted for it, so the command may still execute.
pub fn Site.abandon(edit self, command: Command) { @abandoned.add(command) }

// The abandoned commands that can never execute: they've had no slot, or only ones that this site
// knows to be blanks.
pub fn Site.expired(self) -> Set<Command> {
  claim every command: Command { result.has(command) == @has_expired(command) }

  var expired = @abandoned
  for turn in 0..@replica.turns_known(@id()) {
    invariant every each: Command {
      expired.has(each)
        == (@abandoned.has(each) and every earlier: Turn {
          if earlier < turn and @replica.suggestion(earlier) == each {
            own_entry(@replica, earlier) == :blank
          }
        })
    }

    command = @replica.suggestion(turn) else continue
    if not @is_blank(turn) { _ = expired.swap_remove(command) }
  }

  expired
}

pub fn Site.receive(edit self, packet: Packet, now: Duration) -> List<Packet> {
  require packet.to == @id()
  claim @replica.learns_only(old @replica, packet.messages)
  claim every sent in result { @could_send(sent) }
  claim @has_proposed_all()

  @watch.advance(now)
  @watch.hear(packet.from, packet.sightings)
  if packet.pulse is some(pulse) { @shifts.hear(packet.from, pulse, now) }
  for message in packet.messages {
    invariant @replica.learns_only(old @replica, packet.messages)
    invariant @replica.suggests_only(old @replica, none)
    invariant @replica.turns_known(packet.to) <= max(@own_turns.used, packet.spent_turns[packet.to])

    @replica.receive(message)
  }

  // It gives up the turns that others have moved past, and any that it's too late to use.
  @frontier = max(@frontier, packet.frontier)
  spent =
    max(turns_before(@frontier, packet.to, @replica.site_count), packet.spent_turns[packet.to])
  if spent > @own_turns.used {
    @replica.act(Turns { owner: packet.to, start: @own_turns.used, end: spent }, :pass)
    @own_turns.used = spent
  }

  for owner, end in packet.spent_turns { @progress[owner].spent = max(@progress[owner].spent, end) }

  prove @replica.learns_only(old @replica, packet.messages)
  @respond(now)
}

// Chases overdue slots, and returns a packet for every peer, even if there's nothing to say.
pub fn Site.tick(edit self, now: Duration) -> List<Packet> {
  claim every sent in result { @could_send(sent) }
  claim @has_proposed_all()

  @watch.advance(now)
  @work_shift(now)
  if now >= @next_retry and @watch.is_in_touch() {
    @chase_overdue_slots()
    @next_retry = now + @policy.retry
  }

  @respond(now, is_heartbeat: true)
}

// Makes up for lost packets, and finishes revocations that were left half done.
fn Site.chase_overdue_slots(edit self) {
  won_toss = @toss_for_retry()
  for owner in 0..@site_count() {
    invariant @replica.learns_only(old @replica, []) and @replica.suggests_only(old @replica, none)

    turns = @take_overdue_turns(owner)

    // Chasing its own turns leaves the next one untouched.
    prove if owner == @id() { turns.end <= @own_turns.used }
    @replica.act(turns, :repeat)
    prove @replica.learns_only(old @replica, []) and @replica.suggests_only(old @replica, none)
    @replica.act(turns, :ask)
    prove @replica.learns_only(old @replica, []) and @replica.suggests_only(old @replica, none)
    if won_toss { @revoke_on_retry(turns) }

    prove @replica.learns_only(old @replica, []) and @replica.suggests_only(old @replica, none)
    prove every turn: Turn { @replica.suggestion(turn) == (old @replica).suggestion(turn) }
    prove every turn: Turn {
      if own_entry(old @replica, turn) is some(entry) { own_entry(@replica, turn) == entry }
    }
  }
}

// Returns the turns to chase now, and notes those to chase next time.
fn Site.take_overdue_turns(edit self, owner: SiteId) -> Turns {
  in_play = @turns_in_play(owner)
  @skip_decided_turns(owner)
  edit progress = @progress[owner]
  Turns { owner, start: progress.decided, end: replace(edit progress.overdue, in_play) }
}

// Moves `decided` up to this owner's first undecided turn.
fn Site.skip_decided_turns(edit self, owner: SiteId) {
  edit progress = @progress[owner]
  while @replica.decision(owner, progress.decided) is not none { progress.decided += 1 }
}

// How many of an owner's turns have to be decided. That includes a range that's being revoked
// beyond the frontier, or each command would wait for its own part of the range to be chased.
fn Site.turns_in_play(self, owner: SiteId) -> Turn {
  if owner == @id() { return @own_turns.used }

  spent = max(@replica.turns_known(owner), @progress[owner].spent)
  max(turns_before(@frontier, owner, @site_count()), spent)
}

// Gives a turn to each command that needs one. A site with no majority waits, since it would only
// skip the turns that are being revoked, and make its peers revoke another range.
fn Site.propose(edit self, now: Duration) {
  claim @has_proposed_all()

  if not @watch.hears_majority() { return }

  while not @queue.is_empty() {
    invariant @replica.learns_only(old @replica, []) and @leaves_abandoned(old self)

    @propose_queued()
  }

  // A command moves only once its slot is decided as a blank. Before that, a revocation could still
  // keep it, and it would end up in two slots.
  while @own_turns.checked < @executed_turns(@id()) {
    proof executed_is_decided(@replica, @replica.site, @own_turns.checked)
    @check_next_turn(now)
  }
}

// Takes the first command off the queue, and gives it a turn if its client still wants it.
fn Site.propose_queued(edit self) {
  command = @queue.pop_front() else return
  if @abandoned.has(command) { return }

  slot = @own_turns.suggest(edit @replica, command)
  @frontier = slot + 1
}

// Checks one more of its own turns, and gives a new one to any command that was displaced from it.
fn Site.check_next_turn(edit self, now: Duration) {
  proved require own_entry(@replica, @own_turns.checked) is not none

  turn = @own_turns.checked
  displaced = @displaced_command(turn)
  @own_turns.checked += 1
  command = displaced else return

  new_slot = @own_turns.suggest(edit @replica, command)
  @frontier = new_slot + 1
  lost_slot = slot_number(@id(), turn, @site_count())
  @incidents.push((now, :displaced(command, lost_slot, new_slot)))
}

// Puts a command in the next turn, and returns that slot. No peer has touched the turn, as far as
// this site knows, since a packet about one of this site's turns counts it as spent.
fn OwnTurns.suggest(edit self, edit replica: Replica, command: Command) -> Size {
  proved require replica.slot(replica.site, @used) is none
  claim replica.suggestion(old @used) == command

  turn = @used
  @used += 1
  @latest = proof_only(@latest.with_entry(command, turn))
  replica.act(Turns { owner: replica.site, start: turn, end: @used }, :suggest(command))
  prove every other: Turn {
    if own_entry(old replica, other) is some(entry) { own_entry(replica, other) == entry }
  }

  slot_number(replica.site, turn, replica.site_count)
}

// The command that lost this turn, if its client still wants it.
fn Site.displaced_command(self, turn: Turn) -> Command? {
  command = try @replica.suggestion(turn)
  if @is_blank(turn) and not @abandoned.has(command) { command } else { none }
}

fn Site.is_blank(self, turn: Turn) -> Bool { @replica.decision(@id(), turn)?.entry() == :blank }

fn Site.executed_turns(self, owner: SiteId) -> Turn {
  turns_before(@replica.next_slot(), owner, @site_count())
}

// Does all that follows from an event, and returns a packet for each peer that has mail. A
// heartbeat goes to every peer.
fn Site.respond(edit self, now: Duration, is_heartbeat: Bool = false) -> List<Packet> {
  claim every sent in result { @could_send(sent) }
  claim @has_proposed_all()

  var mail = List.filled(@site_count(), List<Message>())
  loop {
    // The replica only ever knows more, so the mail that's already written stays true.
    invariant @replica.learns_only(old @replica, []) and @knows_mail(mail)
    invariant @leaves_abandoned(old self)

    @propose(now)
    for owner in 0..@site_count() {
      // Starting a revocation decides nothing, so no more commands are displaced.
      invariant @replica.learns_only(old @replica, []) and @knows_mail(mail) and @has_proposed_all()

      @revoke_ahead(owner, now)
    }

    letters = @replica.take_letters()
    if letters.is_empty() { break }

    for letter in letters {
      invariant @replica.learns_only(old @replica, []) and @knows_mail(mail)
      invariant every each in letters { @replica.knows_all(each.message) }
      invariant @leaves_abandoned(old self)

      @post(letter, edit mail)
    }
  }

  pulse: Pulse? = if is_heartbeat { @shifts.pulse(now) } else { none }
  var packets = List<Packet>()
  for to, messages in take mail {
    // Each packet holds only mail.
    invariant every sent in packets { @could_send(sent) }

    if to != @id() and (is_heartbeat or not messages.is_empty()) {
      packets.push(@packet_for(to, messages, pulse))
    }
  }

  packets
}

// Adds a letter to the mail for each peer that it's for, and reads it if it's for this site too.
fn Site.post(edit self, letter: Letter, edit mail: List<List<Message>>) {
  proved require @replica.knows_all(letter.message) and @knows_mail(mail)
  claim @knows_mail(mail)

  for to in 0..@site_count() {
    if to != @id() and letter.audience.includes(to) { mail[to].push(letter.message) }
  }

  // A letter is about turns that this site has already heard of, so its next turn stays untouched.
  spec turns = letter.message.turns
  prove if turns.start < turns.end {
    @replica.knows(turns.owner, turns.end - 1, letter.message.note)
  }

  if letter.audience.includes(@id()) { @replica.receive(letter.message) }
}

spec fn Site.knows_mail(self, mail: [List<Message>]) -> Bool {
  every messages in mail {
    every message in messages { @replica.knows_all(message) }
  }
}

fn Site.packet_for(self, to: SiteId, take messages: List<Message>, pulse: Pulse?) -> Packet {
  proved require to < @site_count() and every message in messages { @replica.knows_all(message) }

  prove every message in messages { stops_before(message.turns, to, @replica.turns_known(to)) } by {
    prove if message.turns.owner == to and message.turns.start < message.turns.end {
      @replica.knows(to, message.turns.end - 1, message.note)
    }
  }

  Packet {
    from: @id(),
    to,
    frontier: @frontier,
    sightings: @watch.sightings(),
    pulse,
    spent_turns: List.filled_by(@site_count(), owner => @replica.turns_known(owner)),
    messages,
  }
}
