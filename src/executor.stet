// Executes the entries of the log in the order that it's given them.
import ./protocol { Command, Entry }

pub type Executor {
  pub readonly entries: List<Entry> = [],  // The start of the log, as far as it has been applied.
  pub readonly executed: List<Command> = [],
  seen: Set<Command> = Set(),
}

pub fn Executor.new() -> Executor { Executor {} }

// A client that submits a command twice gets it into two slots, and only the first one counts.
pub fn Executor.apply(edit self, entry: Entry) {
  @entries.push(entry)
  if entry is :command(command) and not @seen.has(command) {
    @seen.add(command)
    @executed.push(command)
  }
}

test "blanks and repeated commands are skipped" {
  tea = Command { origin: 0, number: 1 }
  toast = Command { origin: 1, number: 1 }
  var executor = Executor()
  for entry in [Entry.blank, :command(toast), :command(tea), :blank, :command(toast)] {
    executor.apply(entry)
  }

  expect executor.executed == [toast, tea] and executor.entries.size == 5
}
