// The command from end to end, with a section for each part of its input and output.
import server/scenarios { CommandResult, run_command, write_file }
import ./helpers { tea }
import ./protocol { Command }

// How the output ends when no rule was broken.
const all_held = """
  held: a slot holds only its owner's command or a blank
  held: every site agrees on each slot
  held: nothing executes past an undecided slot
  held: no command executes twice
  held: no command is lost
  """

fn with_tool(scene: fn()) { scenarios.run(main, autostart: false, scene) }

fn run_recording(recording: Str, arguments: Str) -> CommandResult {
  write_file("day.txt", recording)
  run_command("--traffic day.txt {arguments}")
}

fn expect_mistake(outcome: CommandResult, complaint: Str) {
  expect outcome.exit_code == 2 and outcome.stdout == ""
  expect outcome.stderr.contains(complaint)
}

// ---- The drawing and the table of sites ----

test "a run with an outage is drawn and explained" with scenarios {
  with_tool(() => {
    expect run_command("--rates 6,4,1 --duration 2s --cut B@600ms..1.5s") == CommandResult {
      stdout: """
        slot 0    3    6    9    12   15   18   21   24   27   30   33   36   39   42   45   48   51   54
        A    A1   ·    A2   A3   A4   A5   A6   A7   A8   A9   A10  ·    ·    ·    ·    ·    ·    ·    ·
        B    B1   B2   (B3)░░░░░░░░░░░░░░░░░░░░░░░░░░░░░░░░░░░░░░░░░░░░░░░░░░░(B4)░(B5)░(B6)░·    B7   B8
        C    C1   ·    C2   ·    ·    ·    ·    ·    ·    ·    ·    ·    ·    ·    ·    ·    ·    ·    ·

        slot 57   60   63   66   69
        A    ·    ·    ·    ·    ·
        B    B3   B4   B5   B6   B9
        C    C3   ·    ·    ·

        Read down each column, and then across.
        A1 committed   · passed   ░░░ revoked   A1*░ kept by a revocation   (A1) displaced   ? undecided

          0.600s  cut off: B
          1.016s  A moves to revoke B's slots from 7 to 37
          1.469s  A moves to revoke B's slots from 40 to 49
          1.500s  reconnected: B
          1.678s  B3 lost slot 7, and is proposed again in slot 58
          1.906s  B4 lost slot 40, and is proposed again in slot 61
          1.906s  B5 lost slot 43, and is proposed again in slot 64
          1.906s  B6 lost slot 46, and is proposed again in slot 67

        site  submitted  waiting  passed  revoked  median wait  longest  executed
        A            10        0      14        0        199ms    642ms        22
        B             9        0       1       14        302ms   1299ms        22
        C             3        0      20        0         91ms    737ms        22

        Every site had caught up at 2.122s. The network lost 107 of 448 packets.
        {all_held}

        """,
    }
  })
}

test "a run that loses its majority says what's still waiting" with scenarios {
  with_tool(() => {
    outcome = run_command("--duration 1s --down BC@300ms.. --drain 1s --summary")
    expect outcome.exit_code == 0
    expect outcome.stdout.lines().first_items(6) == [
      "site  submitted  waiting  passed  revoked  median wait  longest  executed",
      "A            10        9       0        0         89ms     89ms         2",
      "B             2        1       0        0         86ms     86ms         2",
      "C             1        1       1        0            -        -         2",
      "",
      "Some sites were still behind at 2.000s. The network lost 96 of 145 packets.",
    ]
  })
}

test "a site that's only partly reconnected proposes its displaced command again" with scenarios {
  with_tool(() => {
    arguments = "--rates 4,2,2 --duration 2.5s --cut B@500ms..1.4s --cut A:B@1s.."
    expect run_command(arguments) == CommandResult {
      stdout: """
        slot 0    3    6    9    12   15   18   21   24   27   30   33   36   39   42   45   48   51
        A    A1   ·    A2   A3   A4   A5   ·    ·    ·    ·    ·    ·    A6   A7   A8   A9   A10  ·
        B    ·    B1   (B2)░░░░░░░░░░░░░░░░░░░░░░░░░░░░░░░░░░░░B3   B2   ·    ·    ·    ·    B4   B5
        C    C1   C2   C3   ·    ·    ·    ·    ·    ·    ·    ·    ·    ·    ·    ·    ·    ·

        Read down each column, and then across.
        A1 committed   · passed   ░░░ revoked   A1*░ kept by a revocation   (A1) displaced   ? undecided

          0.500s  cut off: B
          0.923s  A moves to revoke B's slots from 7 to 28
          1.000s  link cut: A to B
          1.400s  partly reconnected: B
          1.594s  B2 lost slot 7, and is proposed again in slot 34

        site  submitted  waiting  passed  revoked  median wait  longest  executed
        A            10        0       8        0        406ms    481ms        18
        B             5        0       5        8        492ms   1465ms        18
        C             3        0      14        0        115ms    372ms        18

        Every site had caught up at 3.098s. The network lost 201 of 554 packets.
        {all_held}

        """,
    }
  })
}

// ---- Revocations ----

test "two sites are revoked at once, until their revoker loses its majority" with scenarios {
  with_tool(() => {
    arguments =
      "--rates 3,3,2,2,0 --duration 2s --drain 1s --range 2 --cut AB@400ms.. --down E@1.6s.."
    expect run_command(arguments) == CommandResult {
      stdout: """
        slot 0    5    10   15   20
        A    A1   ░░░░░(A2)░░░░░░░░░░░
        B    B1   (B2)░(B3)░░░░░░░░░░░
        C    C1   C2   C3   ?
        D    D1   D2   ?    ?
        E    ·    ·    ?    ?

        Read down each column, and then across.
        A1 committed   · passed   ░░░ revoked   A1*░ kept by a revocation   (A1) displaced   ? undecided

          0.400s  cut off: A, B
          1.170s  C moves to revoke A's slots from 5 to 20
          1.170s  C moves to revoke B's slots from 6 to 21
          1.600s  down: E

        site  submitted  waiting  passed  revoked  median wait  longest  executed
        A             5        4       0        4        170ms    170ms         3
        B             6        5       0        4        139ms    139ms         3
        C             3        0       0        0        527ms   1144ms         7
        D             2        0       0        0       1019ms   1019ms         7
        E             0        0       2        0            -        -         7

        Some sites were still behind at 3.000s. The network lost 430 of 771 packets.
        {all_held}

        """,
    }
  })
}

test "a shift revokes just the overdue turn of a site that keeps dropping out" with scenarios {
  with_tool(() => {
    cuts = List.filled_by(7, index => "--cut C@{320 + index * 450}ms..{470 + index * 450}ms")
    expect run_command("--rates 3,1,0 --duration 3s --seed 1 {cuts.join(" ")}") == CommandResult {
      stdout: """
        slot 0   3   6   9   12  15  18  21  24  27
        A    A1  A2  A3  A4  A5  A6  A7  A8  A9  A10
        B    B1  B2  ·   ·   ·   ·   B3  ·   ·
        C    ░░░░·   ·   ·   ·   ·   ·   ·   ·

        Read down each column, and then across.
        A1 committed   · passed   ░░░ revoked   A1*░ kept by a revocation   (A1) displaced   ? undecided

          0.320s  cut off: C
          0.470s  reconnected: C
          0.770s  cut off: C
          0.920s  reconnected: C
          1.220s  cut off: C
          1.370s  reconnected: C
          1.670s  cut off: C
          1.820s  reconnected: C
          2.120s  cut off: C
          2.205s  A moves to revoke C's slot 2
          2.270s  reconnected: C
          2.570s  cut off: C
          2.720s  reconnected: C
          3.020s  cut off: C
          3.170s  reconnected: C

        site  submitted  waiting  passed  revoked  median wait  longest  executed
        A            10        0       0        0        402ms   1704ms        13
        B             3        0       6        0         85ms   1276ms        13
        C             0        0       8        1            -        -        13

        Every site had caught up at 3.714s. The network lost 159 of 618 packets.
        {all_held}

        """,
    }
  })
}

test "on a lossy network, the timeline has moves to revoke that came to nothing" with scenarios {
  with_tool(() => {
    arguments = "--rates 4,2,1 --duration 2s --loss 50 --duplicates 20 --seed 20"
    expect run_command(arguments) == CommandResult {
      stdout: """
        slot 0  3  6  9  12 15
        A    ·  A1 A2 ·  A3 A4
        B    B1 ·  B2 B3 ·  B4
        C    C1 ·  ·  ·  ·

        Read down each column, and then across.
        A1 committed   · passed   ░░░ revoked   A1*░ kept by a revocation   (A1) displaced   ? undecided

          2.235s  C moves to revoke B's slots from 4 to 7
          2.520s  A moves to revoke B's slots from 4 to 13

        site  submitted  waiting  passed  revoked  median wait  longest  executed
        A             4        0       2        0       1630ms   2201ms         9
        B             4        0       2        0        718ms    861ms         9
        C             1        0       4        0        577ms    577ms         9

        Every site had caught up at 3.488s. The network lost 279 of 563 packets.
        {all_held}

        """,
    }
  })
}

// ---- Faults in the timeline ----

test "the timeline has each fault's start and end, as far as the run got" with scenarios {
  with_tool(() => {
    outcome = run_command("--rates 0,0,0 --cut A:BC@2s..2.1s --down C@1s..1.1s --down A@1h..")
    expect outcome.stdout.lines()[2..7] == [
      "  1.000s  down: C",
      "  1.100s  up again: C",
      "  2.000s  link cut: A to B, C",
      "  2.100s  link restored: A to B, C",
      "",
    ]
  })
}

// The timeline's lines about faults.
fn outages_in(arguments: Str) -> List<Text> {
  lines = run_command("--rates 0,0,0 {arguments}").stdout.lines()
  lines.filter(line => line.starts_with("  ") and line.contains(":")).map(line => "{line.trim()}")
}

test "the timeline doesn't say that a site is back while another fault still holds it"
    with scenarios {
  with_tool(() => {
    expect outages_in("--down BC@1s..2s --down B@1.5s..2.5s")
      == ["1.000s  down: B, C", "1.500s  down: B", "2.000s  up again: C", "2.500s  up again: B"]
    expect outages_in("--down B@2s.. --down B@1s..2s") == ["1.000s  down: B", "2.000s  down: B"]
    expect outages_in("--cut B@1s.. --cut A:B@1.5s..2s")
      == ["1.000s  cut off: B", "1.500s  link cut: A to B"]
    expect outages_in("--cut B@1s..2s --cut A:B@1.5s..")
      == ["1.000s  cut off: B", "1.500s  link cut: A to B", "2.000s  partly reconnected: B"]
  })
}

test "--cut may name all but one site, and --down may name them all" with scenarios {
  with_tool(() => {
    recording = "101ms A\n# quiet\r1.55s B\r\n2.203s D"
    setup = "--rates 0,0,0,0 --jitter 0s --cut ABC@1s..1.1s --down ABCD@1.5s..1.6s"
    expect run_recording(recording, "{setup} --commands") == CommandResult {
      stdout: """
        slot 0
        A    A1
        B    ·
        C    ·
        D    D1

        Read down each column, and then across.
        A1 committed   · passed   ░░░ revoked   A1*░ kept by a revocation   (A1) displaced   ? undecided

          1.000s  cut off: A, B, C
          1.100s  reconnected: A, B, C
          1.500s  down: A, B, C, D
          1.600s  up again: A, B, C, D

        command  submitted  slot  decided   wait  held by
        A1          0.101s     0    160ms  160ms        -
        D1          2.203s     3    160ms  160ms        -

        site  submitted  waiting  passed  revoked  median wait  longest  executed
        A             1        0       0        0        160ms    160ms         2
        B             0        0       1        0            -        -         2
        C             0        0       1        0            -        -         2
        D             1        0       0        0        160ms    160ms         2

        Down sites turned away 1 of 3 recorded commands.
        Every site had caught up at 3.000s. The network lost 29 of 601 packets.
        {all_held}

        """,
    }
  })
}

// ---- A broken rule ----

// No real run breaks a rule, so this one ends with a false account of its first site.
fn run_and_lie(lie: fn(edit Account)) -> u8 {
  chosen = Options {
    down: [],
    cut: [],
    link: [],
    traffic: none,
    expire: none,
    summary: true,
    commands: false,
    leaders: false,
  }

  scenario = chosen.load_scenario() catch _ { return 2 }
  finished = simulation.run(scenario)
  var accounts = finished.accounts()
  lie(edit accounts[0])
  conclude(finished, accounts, chosen)
}

const tea_twice: List<Command> = [tea, tea]

fn execute_twice() -> u8 { run_and_lie((edit account) => account.executed = tea_twice) }

fn lose_a_command() -> u8 { run_and_lie((edit account) => account.submitted += 1) }

fn invent_a_command() -> u8 { run_and_lie((edit account) => account.submitted -= 1) }

fn expect_broken(lines: [Str]) {
  outcome = run_command("")
  expect outcome.exit_code == 1
  expect outcome.stdout.lines().filter(line => line.starts_with("BROKEN")) == lines
  expect outcome.stdout.lines().count(line => line.starts_with("held")) == 5 - lines.size
}

test "a command that executed twice is reported, with exit code 1" with scenarios {
  scenarios.run(execute_twice, autostart: false, () => expect_broken([
    "BROKEN: nothing executes past an undecided slot",
    "BROKEN: no command executes twice",
  ]))
}

test "a lost command is reported, with exit code 1" with scenarios {
  scenarios.run(lose_a_command, autostart: false, () => expect_broken([
    "BROKEN: no command is lost",
  ]))
}

test "a command that no client submitted is reported, with exit code 1" with scenarios {
  scenarios.run(invent_a_command, autostart: false, () => expect_broken([
    "BROKEN: a slot holds only its owner's command or a blank",
  ]))
}

// ---- The options ----

table Wrong     | arguments: Str                    | complaint: Str {
  no_number     | "--rates 1,,2"                    | "--rates takes numbers"
  negative_rate | "--rates 1,-2"                    | "--rates takes numbers"
  not_a_number  | "--rates nan"                     | "--rates takes numbers"
  many_sites    | "--rates 0,0,0,0,0,0,0,0,0,0,0,0,0,0,0,0,0,0,0,0,0,0,0,0,0,0,0" | "at most 26"
  no_period     | "--down B"                        | "needs a period"
  no_dots       | "--down B@1s"                     | "needs a period"
  no_unit       | "--cut B@1..2"                    | "needs a period"
  backward      | "--down B@2s..1s"                 | "has to end after it starts"
  no_site       | "--down @1s..2s"                  | "capital letters"
  link_down     | "--down A:B@1s..2s"               | "capital letters"
  fourth_site   | "--cut A:D@1s..2s"                | "has no number for"
  both_sides    | "--cut AB:BC@1s..2s"              | "both sides"
  cut_all       | "--cut ABC@1s..2s"                | "--cut"
  cut_all_mixed | "--rates 1,1 --cut BAB@1s.."      | "--cut"
  cut_only_site | "--rates 5 --cut A@1s..2s"        | "--cut"
  too_lossy     | "--loss 101"                      | "from 0 to 100"
  no_range      | "--range 0"                       | "from 1 to 1,000,000"
  huge_range    | "--range 1000001"                 | "from 1 to 1,000,000"
  link_no_time  | "--link A:C"                      | "--link takes two sites and a time"
  link_no_unit  | "--link A:C=95"                   | "--link takes two sites and a time"
  link_one_site | "--link A=95ms"                   | "--link takes two sites and a time"
  link_group    | "--link AA:C=95ms"                | "--link takes two sites and a time"
  link_unknown  | "--link D:A=95ms"                 | "--link names a site"
  link_itself   | "--link B:B=95ms"                 | "--link needs two different sites"
  link_negative | "--link A:C=-1us"                 | "--link can't have a negative time"
  link_twice    | "--link A:C=95ms --link A:C=95ms" | "--link is given twice"
  link_reversed | "--link A:C=95ms --link C:A=90ms" | "--link is given twice"
}

test "a mistake in the command line is named, and nothing runs" with scenarios {
  wrong = each(Wrong.all)
  with_tool(() => expect_mistake(run_command(wrong.arguments), wrong.complaint))
}

test "the last use of a repeated option counts" with scenarios {
  with_tool(() => {
    arguments = "--rates 9,9,9,9 --seed 3 --rates 2,1 --seed 7 --duration 2s"
    expect run_command(arguments) == CommandResult {
      stdout: """
        slot 0  2  4  6  8
        A    A1 A2 A3 A4 A5
        B    ·  B1 B2 B3

        Read down each column, and then across.
        A1 committed   · passed   ░░░ revoked   A1*░ kept by a revocation   (A1) displaced   ? undecided

        site  submitted  waiting  passed  revoked  median wait  longest  executed
        A             5        0       0        0         89ms     95ms         8
        B             3        0       1        0         90ms     90ms         8

        Every site had caught up at 2.133s. The network lost 0 of 196 packets.
        {all_held}

        """,
    }
  })
}

test "links that match another --delay give that delay's run, heartbeats and all" with scenarios {
  (near, far) = each(("0s", "0s"), ("15ms", "30ms"), ("100ms", "0.2s"))
  with_tool(() => {
    weather = "--duration 2s --loss 10 --cut B@500ms..1.5s"
    linked = run_command("{weather} --link A:B={near} --link C:B={near} --link C:A={far}")
    expect linked.exit_code == 0 and linked == run_command("{weather} --delay {near}")
  })
}

// ---- --traffic ----

test "recorded commands that a down site turns away are counted above the verdict" with scenarios {
  with_tool(() => {
    outcome = run_recording("2s B\n1s B\n0.5s A\n1s B\n", "--rates 0,0,0 --down B@1s..2s")
    expect outcome.exit_code == 0
    expect outcome.stdout.contains(
      "\n\nDown sites turned away 2 of 4 recorded commands.\nEvery site"
    )
  })
}

test "a recording with no commands changes nothing" with scenarios {
  with_tool(() => {
    expect run_recording("# Nobody came\n", "--down B@1s..2s") == run_command("--down B@1s..2s")
  })
}

test "recorded and random commands are numbered together" with scenarios {
  with_tool(() => {
    recording = "3ms A\n409ms D\n"
    setup = "--rates 2,0,1,0 --duration 1s --link A:D=12.5ms"
    expect run_recording(recording, "{setup} --commands --leaders") == CommandResult {
      stdout: """
        slot 0  4  8
        A    A1 A2 ·
        B    ·  ·  ·
        C    ·  C1 C2
        D    ·  D1

        Read down each column, and then across.
        A1 committed   · passed   ░░░ revoked   A1*░ kept by a revocation   (A1) displaced   ? undecided

        command  submitted  slot  decided   wait     held by
        A1          0.003s     0     94ms   94ms           -
        A2          0.159s     4     87ms  147ms  C's slot 2
        C1          0.294s     6     93ms   93ms           -
        D1          0.409s     7     94ms   94ms           -
        C2          0.710s    10     91ms  170ms  A's slot 8

        site  submitted  waiting  passed  revoked  median wait  longest  executed
        A             2        0       1        0        147ms    147ms         5
        B             0        0       3        0            -        -         5
        C             2        0       1        0        170ms    170ms         5
        D             1        0       1        0         94ms     94ms         5

        leader        A      B      C      D    all
        A          80ms  160ms  240ms  105ms  149ms
        B         160ms   80ms  160ms  240ms  176ms
        C         240ms  160ms   80ms  160ms  160ms
        D         105ms  240ms  160ms   80ms  122ms
        this run  121ms      -  131ms   94ms  120ms

        Every site had caught up at 1.000s. The network lost 0 of 325 packets.
        {all_held}

        """,
    }
  })
}

test "a recording's lines may end in carriage returns alone" with scenarios {
  with_tool(() => {
    recording = "# day\r1.003s A\r2.003s B\r"
    expect run_recording(recording, "--rates 0,0,0 --jitter 0s --commands") == CommandResult {
      stdout: """
        slot 0
        A    A1
        B    B1
        C

        Read down each column, and then across.
        A1 committed   · passed   ░░░ revoked   A1*░ kept by a revocation   (A1) displaced   ? undecided

        command  submitted  slot  decided  wait  held by
        A1          1.003s     0     80ms  80ms        -
        B1          2.003s     1     80ms  80ms        -

        site  submitted  waiting  passed  revoked  median wait  longest  executed
        A             1        0       0        0         80ms     80ms         2
        B             1        0       0        0         80ms     80ms         2
        C             0        0       0        0            -        -         2

        Every site had caught up at 3.000s. The network lost 0 of 462 packets.
        {all_held}

        """,
    }

    expect_mistake(run_recording("# day\r1s A\r\n\r2s B\n\r9s C\n", ""), "line 6")
  })
}

test "a mistake in a recording is named, and nothing runs" with scenarios {
  with_tool(() => {
    expect_mistake(run_command("--traffic missing.txt"), "missing.txt")
    expect_mistake(run_recording("# One too late\n\n1s A\n3s B\n2s D\n", ""), "line 4")
    expect_mistake(run_recording("1s A\n2s C\n", "--rates 0,0"), "line 2")
  })
}

test "a mistake in the options is named before one in the recording" with scenarios {
  with_tool(() => {
    expect_mistake(run_recording("soon A\n", "--down D@1s..2s"), "a fault names a site")
  })
}

test "a second --traffic is a mistake, even with the same file" with scenarios {
  with_tool(() => {
    write_file("east.txt", "1s A\n")
    write_file("west.txt", "2s B\n")
    expect_mistake(run_command("--rates 0,0,0 --traffic east.txt --traffic west.txt"), "--traffic")
    expect_mistake(run_command("--traffic=east.txt --summary --traffic east.txt"), "--traffic")
  })
}

type Few = Int where 0 <= it <= 3

// How many commands a report with --commands lists, or says were turned away.
fn commands_accounted_for(report: Str) -> Int {
  table = report.split_text("\n\n")[0]
  (_, rest) = report.cut_text("turned away ")
  turned_away = (rest else "0").words().first()?.to_int() else panic("a number comes next")
  table.lines().size - 1 + turned_away
}

test "every command in a file that's named is submitted or turned away, or the run is refused" (
  files: List<(Few, Bool)>,
) with scenarios {
  with_tool(() => {
    var arguments = "--rates 0,0 --down B@1s..2s --commands --summary", written = 0
    for index, (repeats, is_joined) in files.first_items(3) {
      write_file("{index}.txt", "# Day {index}\n1s A\n1s B\n".repeat(repeats))
      written += 2 * repeats
      arguments.add(" --traffic{if is_joined { "=" } else { " " }}{index}.txt")
    }

    outcome = run_command(arguments)
    if outcome.exit_code == 0 {
      expect commands_accounted_for(outcome.stdout) == written
    } else {
      expect files.size > 1
      expect_mistake(outcome, "--traffic")
    }
  })
}

// ---- --commands and --leaders ----

const measured_links = "--link A:B=35ms --link B:C=110ms --link C:A=80ms"

test "a team's own links and traffic are replayed, with both tables" with scenarios {
  with_tool(() => {
    recording = "# A quiet day\n1.203s C\n101ms A\n\n1.207s B\n  607ms\tB\n2.011s A\n2.011s A\n"
    setup = "--rates 0,0,0 --jitter 0s {measured_links}"
    expect run_recording(recording, "{setup} --commands --leaders") == CommandResult {
      stdout: """
        slot 0  3  6  9
        A    A1 ·  A2 A3
        B    B1 B2 ·
        C    C1 ·  ·

        Read down each column, and then across.
        A1 committed   · passed   ░░░ revoked   A1*░ kept by a revocation   (A1) displaced   ? undecided

        command  submitted  slot  decided   wait     held by
        A1          0.101s     0     70ms   70ms           -
        B1          0.607s     1     70ms   70ms           -
        C1          1.203s     2    160ms  160ms           -
        B2          1.207s     4     70ms  266ms  C's slot 2
        A2          2.011s     6     70ms  160ms  C's slot 5
        A3          2.011s     9     70ms  160ms  C's slot 5

        site  submitted  waiting  passed  revoked  median wait  longest  executed
        A             3        0       1        0        160ms    160ms         6
        B             2        0       1        0        266ms    266ms         6
        C             1        0       2        0        160ms    160ms         6

        leader        A      B      C    all
        A          70ms  140ms  230ms  120ms
        B         140ms   70ms  290ms  141ms
        C         320ms  380ms  160ms  313ms
        this run  130ms  168ms  160ms  147ms

        Every site had caught up at 3.000s. The network lost 0 of 368 packets.
        {all_held}

        """,
    }
  })
}

test "a displaced command is listed with its latest slot" with scenarios {
  with_tool(() => {
    recording = "281ms B\n351ms B\n403ms A\n457ms A\n1103ms B\n"
    setup = "--rates 0,0,0 --jitter 0s --duration 2s --range 2 {measured_links} --cut B@300ms..1.4s"
    expect run_recording(recording, "{setup} --commands --leaders") == CommandResult {
      stdout: """
        slot 0    3    6    9    12   15
        A    A1   A2   ·    ·    ·    ·
        B    (B1)░(B2)░░░░░░B3*░░B1   B2
        C    ·    ·    ·    ·    ·

        Read down each column, and then across.
        A1 committed   · passed   ░░░ revoked   A1*░ kept by a revocation   (A1) displaced   ? undecided

          0.300s  cut off: B
          0.825s  A moves to revoke B's slots from 1 to 7
          1.400s  reconnected: B
          1.483s  A moves to revoke B's slot 10
          1.573s  B1 lost slot 1, and is proposed again in slot 13
          1.573s  B2 lost slot 4, and is proposed again in slot 16

        command  submitted  slot  decided    wait      held by
        B1          0.281s    13   1362ms  1512ms  C's slot 11
        B2          0.351s    16   1292ms  1442ms  C's slot 11
        A1          0.403s     0    160ms   160ms            -
        A2          0.457s     3    160ms   688ms   B's slot 1
        B3          1.103s    10    555ms   582ms   C's slot 5

        site  submitted  waiting  passed  revoked  median wait  longest  executed
        A             2        0       4        0        688ms    688ms         5
        B             3        0       0        3       1442ms   1512ms         5
        C             0        0       5        0            -        -         5

        leader        A       B      C    all
        A          70ms   140ms  230ms  112ms
        B         140ms    70ms  290ms   98ms
        C         320ms   380ms  160ms  356ms
        this run  424ms  1178ms      -  876ms

        Every site had caught up at 2.000s. The network lost 97 of 269 packets.
        {all_held}

        """,
    }
  })
}

test "the tables show commands that were never executed, decided or given a slot" with scenarios {
  with_tool(() => {
    recording = "50ms C\r\n103ms A\r\n211ms A\r\n503ms A\r\n907ms B\r\n1.501s A"
    setup = "--rates 0,0,0 --jitter 0s --duration 2s --drain 1s --down C@50ms.. --down B@400ms.. --summary"
    expect run_recording(recording, "{setup} --commands --leaders") == CommandResult {
      stdout: """
        command  submitted  slot  decided  wait     held by
        A1          0.103s     0     80ms  80ms           -
        A2          0.211s     3     80ms     -  C's slot 2
        A3          0.503s     6        -     -           -
        A4          1.501s     -        -     -           -

        site  submitted  waiting  passed  revoked  median wait  longest  executed
        A             4        3       0        0         80ms     80ms         1
        B             0        0       1        0            -        -         1
        C             0        0       0        0            -        -         0

        leader        A      B      C    all
        A          80ms  160ms  240ms   80ms
        B         160ms   80ms  160ms  160ms
        C         240ms  160ms   80ms  240ms
        this run   80ms      -      -   80ms

        Down sites turned away 2 of 6 recorded commands.
        Some sites were still behind at 3.000s. The network lost 163 of 187 packets.
        {all_held}

        """,
    }
  })
}

test "a run with no commands still has both tables" with scenarios {
  with_tool(() => {
    recording = ""
    setup = "--rates 0"
    expect run_recording(recording, "{setup} --commands --leaders") == CommandResult {
      stdout: """
        The log is empty.

        command  submitted  slot  decided  wait  held by

        site  submitted  waiting  passed  revoked  median wait  longest  executed
        A             0        0       0        0            -        -         0

        leader      A  all
        A         0ms    -
        this run    -    -

        Every site had caught up at 3.000s. The network lost 0 of 0 packets.
        {all_held}

        """,
    }
  })
}

test "--leaders weighs each site by the commands that it had answered" with scenarios {
  with_tool(() => {
    recording = "103ms A\n303ms A\n503ms B\n903ms C\n"
    outcome = run_recording(recording, "--rates 0,0,0 --jitter 0s --cut C@900ms.. --leaders")
    expect outcome.stdout.contains("""

      leader        A      B      C    all
      A          80ms  160ms  240ms  106ms
      B         160ms   80ms  160ms  133ms
      C         240ms  160ms   80ms  213ms
      this run  120ms   80ms      -  106ms

      Some sites were still behind
      """)
  })
}

// The output without the table whose heading starts with this word.
fn without_table(output: Str, word: Str) -> Text {
  sections = output.split_text("\n\n")
  expect sections.count(section => section.starts_with(word)) == 1
  sections.filter(section => not section.starts_with(word)).join("\n\n")
}

test "asking for either table changes nothing else" (seed: Int, is_summary: Bool) with scenarios {
  with_tool(() => {
    write_file("day.txt", "100ms A\n300ms B\n300ms C\n")
    weather = "--seed={seed} --duration 1s --loss 10 --link A:C=30ms --down B@200ms..700ms"
    setup = "{weather} --traffic day.txt{if is_summary { " --summary" } else { "" }}"
    plain = run_command(setup).stdout
    expect without_table(run_command("{setup} --commands").stdout, "command") == plain
    expect without_table(run_command("{setup} --leaders").stdout, "leader") == plain
    both = run_command("{setup} --commands --leaders").stdout
    expect without_table(without_table(both, "command"), "leader") == plain
  })
}

// ---- --expire ----

test "--expire takes only a time that's more than zero, and is in the help" with scenarios {
  with_tool(() => {
    for time in ["0s", "soon", "-1s", "5", "0.1us", ""] {
      expect_mistake(run_command("--expire {time}"), "--expire")
    }

    expect run_command("--help").stdout.contains("--expire TIME")
  })
}

test "the expired column is there even if it's all zeros" with scenarios {
  with_tool(() => {
    setup = "--rates 6,4,1 --duration 1.5s --cut B@500ms..1.3s --seed 40"
    expect run_command("{setup} --expire 2s --summary") == CommandResult {
      stdout: """
        site  submitted  waiting  expired  passed  revoked  median wait  longest  executed
        A            11        0        0       5        0        454ms    871ms        14
        B             2        0        0       1       13       1212ms   1212ms        14
        C             1        0        0      14        0        211ms    211ms        14

        Every site had caught up at 1.679s. The network lost 104 of 326 packets.
        {all_held}

        """,
    }
  })
}

test "commands that expire in the queue keep their numbers, and are left out of the waits"
    with scenarios {
  with_tool(() => {
    recording = "101ms A\n1.003s B\n1.207s A\n1.501s B\n2.903s B\n3.607s C\n"
    setup = "--rates 0,0,0 --jitter 0s --duration 4s --cut B@300ms..3s"
    expect run_recording(recording, "{setup} --expire 1s --commands --leaders") == CommandResult {
      stdout: """
        slot 0  3  6  9  12 15 18 21 24
        A    A1 A2 ·  ·  ·  ·  ·  ·  ·
        B    ░░░░░░░░░░░░░░░░░░░░░░░░B3
        C    ·  ·  ·  ·  ·  ·  ·  ·  C1

        Read down each column, and then across.
        A1 committed   · passed   ░░░ revoked   A1*░ kept by a revocation   (A1) displaced   ? undecided

          0.300s  cut off: B
          0.707s  A moves to revoke B's slots from 1 to 22
          3.000s  reconnected: B

        command  submitted  slot  decided     wait     held by
        A1          0.101s     0     80ms     80ms           -
        B1          1.003s     -        -  expired           -
        A2          1.207s     3    160ms    160ms           -
        B2          1.501s     -        -  expired           -
        B3          2.903s    25    217ms    430ms  C's slot 2
        C1          3.607s    26     80ms     80ms           -

        site  submitted  waiting  expired  passed  revoked  median wait  longest  executed
        A             2        0        0       7        0        160ms    160ms         4
        B             3        0        2       0        8        430ms    430ms         4
        C             1        0        0       8        0         80ms     80ms         4

        leader        A      B      C    all
        A          80ms  160ms  240ms  140ms
        B         160ms   80ms  160ms  140ms
        C         240ms  160ms   80ms  180ms
        this run  120ms  430ms   80ms  187ms

        Every site had caught up at 4.000s. The network lost 279 of 638 packets.
        {all_held}

        """,
    }
  })
}

test "a displaced command that has expired isn't proposed again" with scenarios {
  with_tool(() => {
    recording = "351ms B\n403ms A\n457ms A\n1.709s B\n"
    setup = "--rates 0,0,0 --jitter 0s --duration 3s --range 2 --cut B@300ms..2s"
    expect run_recording(recording, "{setup} --expire 1.5s --commands") == CommandResult {
      stdout: """
        slot 0    3    6    9
        A    A1   A2   ·    ·
        B    (B1)░░░░░░░░░░░B2
        C    ·    ·    ·

        Read down each column, and then across.
        A1 committed   · passed   ░░░ revoked   A1*░ kept by a revocation   (A1) displaced   ? undecided

          0.300s  cut off: B
          0.707s  A moves to revoke B's slots from 1 to 7
          2.000s  reconnected: B

        command  submitted  slot  decided     wait     held by
        B1          0.351s     1        -  expired           -
        A1          0.403s     0    160ms    160ms           -
        A2          0.457s     3    160ms    569ms  B's slot 1
        B2          1.709s    10    411ms    624ms  C's slot 2

        site  submitted  waiting  expired  passed  revoked  median wait  longest  executed
        A             2        0        0       2        0        569ms    569ms         3
        B             2        0        1       0        3        624ms    624ms         3
        C             0        0        0       3        0            -        -         3

        Every site had caught up at 3.000s. The network lost 183 of 486 packets.
        {all_held}

        """,
    }
  })
}

// B1's proposal gets out just before the cut, and B2's doesn't. B can't tell until it's back.
test "a command in a slot doesn't expire until its site knows that the slot is a blank"
    with scenarios {
  with_tool(() => {
    recording = "251ms B\n351ms B\n"
    setup = "--rates 0,0,0 --jitter 0s --drain 1s --expire 500ms --commands --summary"
    expect run_recording(recording, "{setup} --cut B@300ms..").stdout.lines().first_items(8) == [
      "command  submitted  slot  decided  wait  held by",
      "B1          0.251s     1        -     -        -",
      "B2          0.351s     4        -     -        -",
      "",
      "site  submitted  waiting  expired  passed  revoked  median wait  longest  executed",
      "A             0        0        0       1        0            -        -         1",
      "B             2        2        0       0        8            -        -         0",
      "C             0        0        0       0        0            -        -         1",
    ]

    expect run_recording(recording, "{setup} --cut B@300ms..2s").stdout.lines().first_items(8) == [
      "command  submitted  slot  decided     wait  held by",
      "B1          0.251s     1   1882ms   1882ms        -",
      "B2          0.351s     4        -  expired        -",
      "",
      "site  submitted  waiting  expired  passed  revoked  median wait  longest  executed",
      "A             0        0        0       2        0            -        -         1",
      "B             2        0        1       0        8       1882ms   1882ms         1",
      "C             0        0        0       1        0            -        -         1",
    ]
  })
}

test "of two stale commands in slots, the kept one is answered and the other expires"
    with scenarios {
  with_tool(() => {
    setup = "--rates 0,0,0 --jitter 0s --cut B@300ms..2s --expire 500ms --commands"
    expect run_recording("251ms B\n351ms B\n", setup) == CommandResult {
      stdout: """
        slot 0    3    6    9    12   15   18   21   24
        A    ·    ·    ?    ?    ?    ?    ?    ?    ?
        B    B1*░░(B2)░░░░░░░░░░░░░░░░░░░░░░░░░░░░░░░░░░░░
        C    ·    ?    ?    ?    ?    ?    ?    ?

        Read down each column, and then across.
        A1 committed   · passed   ░░░ revoked   A1*░ kept by a revocation   (A1) displaced   ? undecided

          0.300s  cut off: B
          0.707s  A moves to revoke B's slots from 1 to 25
          2.000s  reconnected: B

        command  submitted  slot  decided     wait  held by
        B1          0.251s     1   1882ms   1882ms        -
        B2          0.351s     4        -  expired        -

        site  submitted  waiting  expired  passed  revoked  median wait  longest  executed
        A             0        0        0       2        0            -        -         1
        B             2        0        1       0        8       1882ms   1882ms         1
        C             0        0        0       1        0            -        -         1

        Every site had caught up at 3.000s. The network lost 180 of 476 packets.
        {all_held}

        """,
    }
  })
}

test "the time runs at a down site, and up to the last moment of the run" with scenarios {
  with_tool(() => {
    recording = "1.003s B\n1.207s A\n2s B\n2.001s B\n2.8s B\n"
    setup = "--rates 0,0,0 --jitter 0s --duration 3s --drain 1s --cut B@300ms.. --down B@2.6s.."
    expect run_recording(recording, "{setup} --expire 2s --commands --summary") == CommandResult {
      stdout: """
        command  submitted  slot  decided     wait  held by
        B1          1.003s     -        -  expired        -
        A1          1.207s     0    160ms    160ms        -
        B2          2.000s     -        -  expired        -
        B3          2.001s     -        -        -        -

        site  submitted  waiting  expired  passed  revoked  median wait  longest  executed
        A             1        0        0       0        0        160ms    160ms         1
        B             3        1        2       0        8            -        -         0
        C             0        0        0       0        0            -        -         1

        Down sites turned away 1 of 5 recorded commands.
        Some sites were still behind at 4.000s. The network lost 308 of 545 packets.
        {all_held}

        """,
    }
  })
}

test "a run catches up without answering the clients whose commands expired" with scenarios {
  with_tool(() => {
    recording = "1.003s B\n1.201s B\n"
    setup = "--rates 0,0,0 --jitter 0s --duration 3s --cut B@300ms.."
    expect run_recording(recording, "{setup} --expire 500ms --commands --summary")
      == CommandResult {
        stdout: """
          command  submitted  slot  decided     wait  held by
          B1          1.003s     -        -  expired        -
          B2          1.201s     -        -  expired        -

          site  submitted  waiting  expired  passed  revoked  median wait  longest  executed
          A             0        0        0       0        0            -        -         0
          B             2        0        2       0        8            -        -         0
          C             0        0        0       0        0            -        -         0

          Every site had caught up at 3.000s. The network lost 276 of 460 packets.
          {all_held}

          """,
      }
  })
}

test "a run ends at the moment when its last command expires" with scenarios {
  with_tool(() => {
    setup = "--rates 0,0,0 --jitter 0s --duration 2s --cut B@300ms.. --expire 2s"
    expect run_recording("1.003s B\n", "{setup} --commands --summary") == CommandResult {
      stdout: """
        command  submitted  slot  decided     wait  held by
        B1          1.003s     -        -  expired        -

        site  submitted  waiting  expired  passed  revoked  median wait  longest  executed
        A             0        0        0       0        0            -        -         0
        B             1        0        1       0        8            -        -         0
        C             0        0        0       0        0            -        -         0

        Every site had caught up at 3.003s. The network lost 277 of 462 packets.
        {all_held}

        """,
    }
  })
}
