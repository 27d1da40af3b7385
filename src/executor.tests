import ./helpers { tea, toast }

test "blanks and repeated commands are skipped" {
  var executor = Executor()
  for entry in [Entry.blank, :command(toast), :command(tea), :blank, :command(toast)] {
    executor.apply(entry)
  }

  expect executor.executed == [toast, tea] and executor.entries.size == 5
}
