// One site's copy of the whole log. It knows what's safe to say, and leaves when to say it to
// site.stet, so no mistake about time or about who is silent can make two replicas disagree.
import ./executor { Executor, longer_log_extends }
import ./outbox { Audience, Letter, Message, Outbox }
import ./protocol { Command, Decision, Entry, Note, SiteCount, SiteId }
import ./rotation { Turn, Turns, owner_of, slot_is_dealt_back, slot_number, turn_of }
import ./slot { Action, Slot }

pub type Replica {
  pub readonly site: SiteId,
  pub readonly site_count: SiteCount,
  pub readonly executor: Executor,
  pub readonly learned: List<Size> = [],  // The decided slots, in the order that it learned them.
  lanes: List<List<Slot>>,  // By owner and then by turn, as far as this site has heard of them.
  outbox: Outbox = Outbox {},
}
  claim @site < @site_count and @lanes.size == @site_count
  claim every owner, lane in @lanes {
    every slot in lane {
      slot.site == @site and slot.owner == owner and slot.site_count == @site_count
    }
  }

  // Nothing executes past an undecided slot, and what executes is what was decided.
  claim every slot, entry in @executor.entries { entry_in(@lanes, slot) == entry }

  // It sends only what it has said or heard.
  claim every owner: SiteId, turn: Turn, note: Note {
    if @outbox.carries(owner, turn, note) { @knows(owner, turn, note) }
  }

// This site's copy of a slot, or none if it hasn't heard of that slot.
pub spec fn Replica.slot(self, owner: SiteId, turn: Turn) -> Slot? {
  (try @lanes.get(owner)).get(turn)
}

spec fn entry_in(lanes: [List<Slot>], slot: Int) -> Entry? {
  if lanes.is_empty() { return none }
  (try (try lanes.get(slot % lanes.size)).get(slot / lanes.size)).entry()
}

pub spec fn Replica.knows(self, owner: SiteId, turn: Turn, note: Note) -> Bool {
  @slot(owner, turn) is some(slot) and slot.knows(note)
}

pub spec fn Replica.has_heard(self, owner: SiteId, turn: Turn, note: Note) -> Bool {
  @slot(owner, turn) is some(slot) and slot.journal.heard.has(note)
}

// The message has nothing that this site hasn't said or heard.
pub spec fn Replica.knows_all(self, message: Message) -> Bool {
  every owner: SiteId, turn: Turn, note: Note {
    if message.carries(owner, turn, note) { @knows(owner, turn, note) }
  }
}

// No slot has gone back on anything.
pub spec fn Replica.keeps(self, before: Replica) -> Bool {
  @site == before.site and @site_count == before.site_count and every owner: SiteId, turn: Turn {
    if before.slot(owner, turn) is some(was) { @slot(owner, turn) is some(now) and now.keeps(was) }
  }
}

// No slot has gone back on anything, and all that's newly heard was in `received`.
pub spec fn Replica.follows(self, before: Replica, received: Message?) -> Bool {
  @keeps(before) and every owner: SiteId, turn: Turn, note: Note {
    if @has_heard(owner, turn, note) {
      before.has_heard(owner, turn, note)
        or (received is some(message) and message.carries(owner, turn, note))
    }
  }
}

// As `follows`, but over many steps, in which it may also hear what it has said itself.
pub spec fn Replica.learns_only(self, before: Replica, received: [Message]) -> Bool {
  @keeps(before) and every owner: SiteId, turn: Turn, note: Note {
    if @slot(owner, turn) is some(slot) and slot.journal.heard.has(note) {
      before.has_heard(owner, turn, note)
        or (note.author == @site and slot.journal.said.has(note.step))
        or any message in received { message.carries(owner, turn, note) }
    }
  }
}

// Any suggestion that's new is of this command.
pub spec fn Replica.suggests_only(self, before: Replica, command: Command?) -> Bool {
  every owner: SiteId, turn: Turn {
    if @slot(owner, turn)?.suggestion is some(held) {
      held == command or held == before.slot(owner, turn)?.suggestion
    }
  }
}

// Any slots that it has newly heard of are among these turns, or come before them.
spec fn Replica.reaches_only(self, before: Replica, turns: Turns) -> Bool {
  every owner in 0..@lanes.size {
    @lanes[owner].size == before.lanes.get(owner)?.size
      or (owner == turns.owner and turns.start < turns.end and @lanes[owner].size <= turns.end)
  }
}

// It has executed all that it can.
pub spec fn Replica.is_up_to_date(self) -> Bool { entry_in(@lanes, @executor.entries.size) is none }

// What a replica has executed in a turn is what it holds as decided there.
pub proof fn executed_is_decided(replica: Replica, owner: SiteId, turn: Turn) {
  spec slot = turn * replica.site_count + owner

  require owner < replica.site_count, slot < replica.executor.entries.size

  claim replica.slot(owner, turn)?.entry() == replica.executor.entries[slot]

  slot_is_dealt_back(owner, turn, replica.lanes.size)
}

// A replica never takes back what it has executed.
pub proof fn execution_is_final(before: Replica, after: Replica) {
  require after.keeps(before), after.is_up_to_date()
  claim before.executor.executed.is_prefix_of(after.executor.executed)

  spec shorter = before.executor.entries
  spec longer = after.executor.entries
  prove every slot, entry in shorter { entry_in(after.lanes, slot) == entry }

  longer_log_extends(shorter, longer)
}

pub fn Replica.new(site: SiteId, site_count: SiteCount) -> Replica {
  require site < site_count

  Replica { site, site_count, executor: Executor(), lanes: List.filled(site_count, List<Slot>()) }
}

// The number of the first slot that hasn't been executed.
pub fn Replica.next_slot(self) -> Size { @executor.entries.size }

// Nothing has been heard of this owner's turns from here on.
pub fn Replica.turns_known(self, owner: SiteId) -> Turn { @lanes[owner].size }

pub fn Replica.decision(self, owner: SiteId, turn: Turn) -> Decision? {
  (try @lanes[owner].get(turn)).decision()
}

pub fn Replica.decision_at(self, slot: Size) -> Decision? {
  @decision(owner_of(slot, @site_count), turn_of(slot, @site_count))
}

// The command that this site put in one of its own turns.
pub fn Replica.suggestion(self, turn: Turn) -> Command? { @lanes[@site].get(turn)?.suggestion }

// Takes an action in each of these turns that allows it.
pub fn Replica.act(edit self, turns: Turns, action: Action) {
  claim @follows(old self, none) and @is_up_to_date()
  claim @suggests_only(old self, if action is :suggest(command) { command } else { none })
  claim @reaches_only(old self, turns)
  claim if action is :revoke(_) and (old self).is_up_to_date() {
    @next_slot() == (old self).next_slot()
  }

  claim every turn: Turn {
    if @suggestion(turn) != (old self).suggestion(turn) { turns.start <= turn < turns.end }
  }

  // One of its own turns that nobody has touched takes a suggestion.
  claim if action is :suggest(command)
      and turns.owner == @site
      and (old self).turns_known(@site) <= turns.start < turns.end {
    @suggestion(turns.start) == command
  }

  for turn in turns.start..turns.end {
    invariant @follows(old self, none) and @reaches_only(old self, turns)
    invariant every other: Turn {
      if @suggestion(other) != (old self).suggestion(other) { turns.start <= other < turn }
    }

    invariant if action is :revoke(_) and (old self).is_up_to_date() { @is_up_to_date() }
    invariant if turn == turns.start { identical(self, old self) }
    invariant if action is :suggest(command)
        and turns.owner == @site
        and (old self).turns_known(@site) <= turns.start < turn {
      @suggestion(turns.start) == command
    }

    @reach(turns.owner, turn)
    was_decided = @lanes[turns.owner][turn].is_decided()
    if @lanes[turns.owner][turn].act(action) is some(note) {
      @outbox.add(:everyone, turns.owner, turn, note)
    }

    if not was_decided { @record_if_decided(turns.owner, turn) }
  }

  @execute()
}

pub fn Replica.receive(edit self, message: Message) {
  claim @follows(old self, message) and @is_up_to_date() and @suggests_only(old self, none)
  claim @reaches_only(old self, message.turns)

  Message { turns, note } = message
  audience: Audience = if note.step.is_request() { :one(note.author) } else { :everyone }
  for turn in turns.start..turns.end {
    invariant @follows(old self, message) and @suggests_only(old self, none)
    invariant @reaches_only(old self, turns)

    @reach(turns.owner, turn)
    was_decided = @lanes[turns.owner][turn].is_decided()
    if @lanes[turns.owner][turn].receive(note) is some(answer) {
      @outbox.add(audience, turns.owner, turn, answer)
    }

    if not was_decided { @record_if_decided(turns.owner, turn) }
  }

  @execute()
}

// Returns what there is to send. Letters that include this site have to come back to `receive`.
pub fn Replica.take_letters(edit self) -> List<Letter> {
  claim @follows(old self, none) and @suggests_only(old self, none)
  claim identical(self, Replica { ..old self, outbox: Outbox {} })
  claim every letter in result { @knows_all(letter.message) }

  replace(edit @outbox.letters, [])
}

fn Replica.reach(edit self, owner: SiteId, turn: Turn) {
  claim @follows(old self, none) and @suggests_only(old self, none)

  @lanes[owner].grow_to(turn + 1, Slot(@site, owner, @site_count))
}

fn Replica.record_if_decided(edit self, owner: SiteId, turn: Turn) {
  if @lanes[owner][turn].is_decided() { @learned.push(slot_number(owner, turn, @site_count)) }
}

// Executes slots in order, and stops at the first that's undecided.
fn Replica.execute(edit self) {
  claim @follows(old self, none) and @is_up_to_date() and @suggests_only(old self, none)
  claim if (old self).is_up_to_date() { @next_slot() == (old self).next_slot() }

  while @decision_at(@next_slot()) is some(decision) { @executor.apply(decision.entry()) }
}
