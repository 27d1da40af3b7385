import ./protocol { Command }

test "each fate has its own mark, and a revoked range is one bar" {
  fates: List<Fate> = [
    :committed(Command { origin: 0, number: 1 }),
    :preserved(Command { origin: 1, number: 1 }),
    :passed,
    :displaced(Command { origin: 1, number: 2 }),
    :undecided,
    :revoked,
    :committed(Command { origin: 0, number: 2 }),
  ]

  expect draw(fates, 2) == """
    slot 0    2    4    6
    A    A1   ·    ?    A2
    B    B1*░░(B2)░░░░░░

    {legend}

    """
}

test "a long log wraps, and loses no slot" {
  count = each(1, 68, 69, 70, 500)
  lines = draw(List.filled(count, Fate.passed), 3).trim_suffix("{legend}\n").lines()
  expect lines.all(line => line.char_count() <= page_width)
  expect lines.sum(line => line.count("·")) == count
}

expect draw([], 3) == "The log is empty.\n"
