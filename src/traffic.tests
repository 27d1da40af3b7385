import ./names { site_name }

type AnySite = Int where 0 <= it < 26
type Micros = Int where 0 <= it < 3_000_000

table Layout | before: Str                | between: Str | after: Str {
  plain      | ""                         | " "          | "\n"
  padded     | " \t"                      | "\t  "       | "\t \n"
  windows    | ""                         | "\t"         | "\r\n"
  commented  | "# 1s A\n\t# indented\r\n" | " "          | "\n\n \t\r\n"
}

test "a recording reads back as it was written" (lines: List<(Micros, AnySite, Layout)>) {
  var text = ""
  for (micros, site, layout) in lines {
    at = "{micros / 1_000_000}.{(micros % 1_000_000).zero_pad(6)}s"
    text.add("{layout.before}{at}{layout.between}{site_name(site)}{layout.after}")
  }

  expect parse(text, 26, 3s) == lines.map(((micros, site, _)) => Arrival { at: micros * 1us, site })
}

type Line = command | comment | blank

table Ending | text: Str {
  feed       | "\n"
  carriage   | "\r"
  both       | "\r\n"
}

test "however its lines end, each command is read and each line is counted" (
  lines: List<(Line, Ending)>,
) {
  var text = "", commands = List<Arrival>()
  for index, (line, ending) in lines {
    match line {
      :command => {
        text.add("{index}us A")
        commands.push(Arrival { at: index * 1us, site: 0 })
      }
      :comment => text.add("# 1s A")

      // With nothing between them, these two endings would be one.
      :blank => if text.ends_with("\r") and ending == :feed { text.add(" ") }
    }

    text.add(ending.text)
  }

  expect parse(text, 1, 1s) == commands
  _ = parse("{text}wrong", 1, 1s) catch bad {
    expect bad == BadLine { number: lines.size + 1, problem: :malformed }
    return
  }

  panic("the last line was accepted")
}

test "a byte-order mark, a comment that isn't UTF-8 and a last line with no end are fine" {
  latin: List<u8> = [0xe9]
  expect parse(concat(["\u{feff}# caf", latin, "\n0s B"]), 2, 1s) == [Arrival { at: 0s, site: 1 }]
  expect parse(concat(["1", latin, " B"]), 2, 1s) fails BadLine { number: 1, problem: :malformed }
}

test "the first wrong line is named, counting every line" {
  (line, problem) = each(
    ("1s", Problem.malformed),
    ("A 1s", :malformed),
    ("1 A", :malformed),
    ("1 s A", :malformed),
    ("1s a", :malformed),
    ("1s AA", :malformed),
    ("1s A B", :malformed),
    ("1s A # why", :malformed),
    ("1s C", :unknown_site),
    ("-1us A", :negative),
    ("-1ns A", :negative),
    ("3s A", :too_late),
  )

  _ = parse("# First\n\n1s A\r\n{line}\nwrong too\n", 2, 3s) catch bad {
    expect bad == BadLine { number: 4, problem }
    return
  }

  panic("the line was accepted")
}
