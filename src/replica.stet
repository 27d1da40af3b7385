// One site's copy of the whole log. It knows what's safe to say, and leaves when to say it to
// site.stet, so no mistake about time or about who is silent can make two replicas disagree.
import ./executor { Executor }
import ./outbox { Audience, Letter, Message, Outbox }
import ./protocol { Command, Decision, SiteCount, SiteId }
import ./rotation { Turn, Turns, owner_of, turn_of }
import ./slot { Action, Slot }

pub type Replica {
  pub readonly site: SiteId,
  pub readonly site_count: SiteCount,
  pub readonly executor: Executor,
  lanes: List<List<Slot>>,  // By owner and then by turn, as far as this site has heard of them.
  outbox: Outbox = Outbox {},
}

pub fn Replica.new(site: SiteId, site_count: SiteCount) -> Replica {
  require site < site_count

  Replica { site, site_count, executor: Executor(), lanes: List.filled(site_count, List<Slot>()) }
}

// The number of the first slot that hasn't been executed.
pub fn Replica.next_slot(self) -> Size { @executor.entries.size }

// Nothing has been heard of this owner's turns from here on.
pub fn Replica.turns_known(self, owner: SiteId) -> Turn { @lanes[owner].size }

pub fn Replica.decision(self, owner: SiteId, turn: Turn) -> Decision? {
  (try @lanes[owner].get(turn)).decision()
}

pub fn Replica.decision_at(self, slot: Size) -> Decision? {
  @decision(owner_of(slot, @site_count), turn_of(slot, @site_count))
}

// The command that this site put in one of its own turns.
pub fn Replica.suggestion(self, turn: Turn) -> Command? { @lanes[@site].get(turn)?.suggestion }

// Takes an action in each of these turns that allows it.
pub fn Replica.act(edit self, turns: Turns, action: Action) {
  for turn in turns.start..turns.end {
    @reach(turns.owner, turn)
    if @lanes[turns.owner][turn].act(action) is some(note) {
      @outbox.add(:everyone, turns.owner, turn, note)
    }
  }

  @execute()
}

pub fn Replica.receive(edit self, message: Message) {
  Message { turns, note } = message
  audience: Audience = if note.step.is_request() { :one(note.author) } else { :everyone }
  for turn in turns.start..turns.end {
    @reach(turns.owner, turn)
    if @lanes[turns.owner][turn].receive(note) is some(answer) {
      @outbox.add(audience, turns.owner, turn, answer)
    }
  }

  @execute()
}

// Returns what there is to send. Letters that include this site have to come back to `receive`.
pub fn Replica.take_letters(edit self) -> List<Letter> { replace(edit @outbox.letters, []) }

fn Replica.reach(edit self, owner: SiteId, turn: Turn) {
  @lanes[owner].grow_to(turn + 1, Slot(@site, owner, @site_count))
}

// Executes slots in order, and stops at the first that's undecided.
fn Replica.execute(edit self) {
  while @decision_at(@next_slot()) is some(decision) { @executor.apply(decision.entry()) }
}
