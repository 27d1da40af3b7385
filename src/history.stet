// Looks at all of the sites at once, as none of them can: what became of each slot, and whether
// the rules held.
import ./protocol { Command, Decision, Entry }
import ./replica { Replica }
import ./rotation { Turn, owner_of, slot_number, turn_of }

pub type Fate =
  | committed(Command)
  | passed
  | revoked             // A majority filled it with a blank.
  | preserved(Command)  // A revocation found the owner's command, and kept it.
  | displaced(Command)  // A revocation put a blank where the owner had suggested this.
  | undecided

// The fate of each slot, up to the last that any site has decided or put a command in.
pub fn fates(replicas: [read Replica]) -> List<Fate> {
  var all = List.filled_by(slots_known(replicas), slot => fate(replicas, slot))
  while all.last() == :undecided and suggestion(replicas, all.size - 1) is none { _ = all.pop() }
  all
}

// Sites agree on a slot's entry, but may have learned it in different ways, as when an owner
// passes a turn that's being revoked. The revocation is then what's shown.
fn fate(replicas: [read Replica], slot: Size) -> Fate {
  known = decisions(replicas, slot)
  first = known.first() else return :undecided
  is_revoked = known.any(decision => decision is :chosen(proposal) and proposal.ballot.round > 0)
  match first.entry() {
    :command(command) => if is_revoked { :preserved(command) } else { :committed(command) }
    :blank if suggestion(replicas, slot) is some(command) => :displaced(command)
    :blank => if is_revoked { :revoked } else { :passed }
  }
}

pub table Rule | text: Str {
  ownership    | "a slot holds only its owner's command or a blank"
  agreement    | "every site agrees on each slot"
  order        | "nothing executes past an undecided slot"
  once         | "no command executes twice"
  retention    | "no command is lost"
}

// What one site had done when the run ended. Nothing here has to make sense, so that a test can
// show each check what it's meant to catch.
pub data Account {
  replica: read Replica,
  executed: [Command],
  submitted: Size,        // Its clients' commands are numbered from 1 to this.
  queued: List<Command>,  // Those that it has yet to put in a slot.
  expired: List<Command>,
  hears_majority: Bool,
}

fn Account.was_submitted(self, command: Command) -> Bool {
  command.origin == @replica.site and 1 <= command.number <= @submitted
}

// Checks the sites' final state from outside, and returns the rules that it breaks.
pub fn broken_rules(accounts: [Account]) -> List<Rule> {
  Rule.all.filter(rule => not holds(rule, accounts))
}

fn holds(rule: Rule, accounts: [Account]) -> Bool {
  replicas: List<read Replica> = accounts.map(account => account.replica)
  match rule {
    :ownership => every slot in 0..slots_known(replicas) {
      entries(replicas, slot).all(entry => match entry {
        :blank => true
        :command(command) => command == suggestion(replicas, slot)
          and accounts[owner_of(slot, accounts.size)].was_submitted(command)
      })
    }
    :agreement => every slot in 0..slots_known(replicas) {
      Set.of(entries(replicas, slot)).size <= 1
    }
    :order => accounts.all(account => account.executed == decided_commands(account.replica))
    :once => accounts.all(account => Set.of(account.executed).size == account.executed.size)
    :retention => accounts.all(keeps_every_command)
  }
}

// Each command that was submitted at this site has expired, or is in one of its slots. Its queue,
// or a slot where it has executed a blank, only counts while it has no majority to propose to.
fn keeps_every_command(account: Account) -> Bool {
  replica = account.replica
  var is_kept = List.filled(account.submitted, false)
  for turn in 0..replica.turns_known(replica.site) {
    command = replica.suggestion(turn) else continue
    slot = slot_number(replica.site, turn, replica.site_count)
    is_gone = account.hears_majority and replica.executor.entries.get(slot) == Entry.blank
    if account.was_submitted(command) and not is_gone { is_kept[command.number - 1] = true }
  }

  for command in account.queued {
    if account.was_submitted(command) and not account.hears_majority {
      is_kept[command.number - 1] = true
    }
  }

  for command in account.expired {
    if account.was_submitted(command) { is_kept[command.number - 1] = true }
  }

  not is_kept.has(false)
}

// The different commands that come before a replica's first undecided slot.
fn decided_commands(replica: Replica) -> List<Command> {
  var commands = Set<Command>(), slot: Size = 0
  while replica.decision_at(slot) is some(decision) {
    if decision.entry() is :command(command) { commands.add(command) }
    slot += 1
  }

  commands.keys()
}

fn entries(replicas: [read Replica], slot: Size) -> List<Entry> {
  decisions(replicas, slot).map(decision => decision.entry())
}

fn decisions(replicas: [read Replica], slot: Size) -> List<Decision> {
  replicas.filter_map(replica => replica.decision_at(slot))
}

fn suggestion(replicas: [read Replica], slot: Size) -> Command? {
  replicas[owner_of(slot, replicas.size)].suggestion(turn_of(slot, replicas.size))
}

// No site has heard of a slot from here on.
fn slots_known(replicas: [read Replica]) -> Size {
  var turns: Turn = 0
  for replica in replicas {
    for owner in 0..replicas.size { turns = max(turns, replica.turns_known(owner)) }
  }

  turns * replicas.size
}
