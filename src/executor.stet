// Executes the entries of the log in the order that it's given them.
import ./protocol { Command, Entry }

pub type Executor {
  pub readonly entries: List<Entry> = [],  // The start of the log, as far as it has been applied.
  pub readonly executed: List<Command> = [],
  seen: Set<Command> = Set(),
}
  claim @executed == commands_in(@entries)
  claim every command: Command { @seen.has(command) == @executed.has(command) }

  // No command executes twice.
  claim every command in @executed { @executed.count_of(command) == 1 }

  // The commands that have executed are just the ones in those entries.
  claim every command: Command { @executed.has(command) == @entries.has(:command(command)) }

// Each command, in the order of its first entry.
pub spec fn commands_in(entries: [Entry]) -> [Command] {
  last = entries.last() else return []
  earlier = commands_in(entries[..entries.size - 1])
  if last is :command(command) and not earlier.has(command) { earlier + [command] } else { earlier }
}

// A site that's further along the same log has executed the same commands, and then some more.
pub proof fn longer_log_extends(shorter: [Entry], longer: [Entry]) {
  require shorter.is_prefix_of(longer)
  claim commands_in(shorter).is_prefix_of(commands_in(longer))

  if shorter.size < longer.size { longer_log_extends(shorter, longer[..longer.size - 1]) }
}

pub fn Executor.new() -> Executor { Executor {} }

// A client that submits a command twice gets it into two slots, and only the first one counts.
pub fn Executor.apply(edit self, entry: Entry) {
  claim @entries == old @entries + [entry]

  @entries.push(entry)
  if entry is :command(command) and not @seen.has(command) {
    @seen.add(command)
    @executed.push(command)
  }
}
