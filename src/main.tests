import server/scenarios { CommandResult, run_command, write_file }
import ./helpers { tea }
import ./protocol { Command }

fn with_tool(scene: fn()) { scenarios.run(main, autostart: false, scene) }

test "a run with an outage is drawn and explained" with scenarios {
  with_tool(() => {
    expect run_command("--rates 6,4,1 --duration 2s --cut B@600ms..1.5s") == CommandResult {
      stdout: """
        slot 0    3    6    9    12   15   18   21   24   27   30   33   36   39   42   45   48   51   54
        A    A1   ·    A2   A3   A4   A5   A6   A7   A8   A9   A10  ·    ·    ·    ·    ·    ·    ·    ·
        B    B1   B2   (B3)░░░░░░░░░░░░░░░░░░░░░░░░░░░░░░░░░░░░░░░░░░░░░░░░░░░(B4)░(B5)░(B6)░·    B7   B8
        C    C1   ·    C2   ·    ·    ·    ·    ·    ·    ·    ·    ·    ·    ·    ·    ·    ·    ·    ·

        slot 57   60   63   66   69
        A    ·    ·    ·    ·    ·
        B    B3   B4   B5   B6   B9
        C    C3   ·    ·    ·

        Read down each column, and then across.
        A1 committed   · passed   ░░░ revoked   A1*░ kept by a revocation   (A1) displaced   ? undecided

          0.600s  cut off: B
          1.016s  A moves to revoke B's slots from 7 to 37
          1.469s  A moves to revoke B's slots from 40 to 49
          1.500s  reconnected: B
          1.678s  B3 lost slot 7, and is proposed again in slot 58
          1.906s  B4 lost slot 40, and is proposed again in slot 61
          1.906s  B5 lost slot 43, and is proposed again in slot 64
          1.906s  B6 lost slot 46, and is proposed again in slot 67

        site  submitted  waiting  passed  revoked  median wait  longest  executed
        A            10        0      14        0        199ms    642ms        22
        B             9        0       1       14        302ms   1299ms        22
        C             3        0      20        0         91ms    737ms        22

        Every site had caught up at 2.122s. The network lost 107 of 448 packets.
        held: a slot holds only its owner's command or a blank
        held: every site agrees on each slot
        held: nothing executes past an undecided slot
        held: no command executes twice
        held: no command is lost

        """,
    }
  })
}

test "a run that loses its majority says what's still waiting" with scenarios {
  with_tool(() => {
    outcome = run_command("--duration 1s --down BC@300ms.. --drain 1s --summary")
    expect outcome.exit_code == 0
    expect outcome.stdout.lines().first_items(6) == [
      "site  submitted  waiting  passed  revoked  median wait  longest  executed",
      "A            10        9       0        0         89ms     89ms         2",
      "B             2        1       0        0         86ms     86ms         2",
      "C             1        1       1        0            -        -         2",
      "",
      "Some sites were still behind at 2.000s. The network lost 96 of 145 packets.",
    ]
  })
}

test "the timeline has each fault's start and end, as far as the run got" with scenarios {
  with_tool(() => {
    outcome = run_command("--rates 0,0,0 --cut A:BC@2s..2.1s --down C@1s..1.1s --down A@1h..")
    expect outcome.stdout.lines()[2..7] == [
      "  1.000s  down: C",
      "  1.100s  up again: C",
      "  2.000s  link cut: A to B, C",
      "  2.100s  link restored: A to B, C",
      "",
    ]
  })
}

// The timeline's lines about faults.
fn outages_in(arguments: Str) -> List<Text> {
  lines = run_command("--rates 0,0,0 {arguments}").stdout.lines()
  lines.filter(line => line.starts_with("  ") and line.contains(":")).map(line => "{line.trim()}")
}

test "the timeline doesn't say that a site is back while another fault still holds it"
    with scenarios {
  with_tool(() => {
    expect outages_in("--down BC@1s..2s --down B@1.5s..2.5s")
      == ["1.000s  down: B, C", "1.500s  down: B", "2.000s  up again: C", "2.500s  up again: B"]
    expect outages_in("--down B@2s.. --down B@1s..2s") == ["1.000s  down: B", "2.000s  down: B"]
    expect outages_in("--cut B@1s.. --cut A:B@1.5s..2s")
      == ["1.000s  cut off: B", "1.500s  link cut: A to B"]
    expect outages_in("--cut B@1s..2s --cut A:B@1.5s..")
      == ["1.000s  cut off: B", "1.500s  link cut: A to B", "2.000s  partly reconnected: B"]
  })
}

// No real run breaks a rule, so this one ends with a false account of its first site.
fn run_and_lie(lie: fn(edit Account)) -> u8 {
  chosen = Options { down: [], cut: [], link: [], traffic: none, summary: true, leaders: false }
  scenario = chosen.scenario() catch _ { return 2 }
  finished = simulation.run(scenario)
  var accounts = finished.accounts()
  lie(edit accounts[0])
  conclude(finished, accounts, chosen)
}

const tea_twice: List<Command> = [tea, tea]

fn execute_twice() -> u8 { run_and_lie((edit account) => account.executed = tea_twice) }

fn lose_a_command() -> u8 { run_and_lie((edit account) => account.submitted += 1) }

fn invent_a_command() -> u8 { run_and_lie((edit account) => account.submitted -= 1) }

fn expect_broken(lines: [Str]) {
  outcome = run_command("")
  expect outcome.exit_code == 1
  expect outcome.stdout.lines().filter(line => line.starts_with("BROKEN")) == lines
  expect outcome.stdout.lines().count(line => line.starts_with("held")) == 5 - lines.size
}

test "a command that executed twice is reported, with exit code 1" with scenarios {
  scenarios.run(execute_twice, autostart: false, () => expect_broken([
    "BROKEN: nothing executes past an undecided slot",
    "BROKEN: no command executes twice",
  ]))
}

test "a lost command is reported, with exit code 1" with scenarios {
  scenarios.run(lose_a_command, autostart: false, () => expect_broken([
    "BROKEN: no command is lost",
  ]))
}

test "a command that no client submitted is reported, with exit code 1" with scenarios {
  scenarios.run(invent_a_command, autostart: false, () => expect_broken([
    "BROKEN: a slot holds only its owner's command or a blank",
  ]))
}

table Wrong     | arguments: Str                    | complaint: Str {
  no_number     | "--rates 1,,2"                    | "--rates takes numbers"
  negative_rate | "--rates 1,-2"                    | "--rates takes numbers"
  not_a_number  | "--rates nan"                     | "--rates takes numbers"
  many_sites    | "--rates 0,0,0,0,0,0,0,0,0,0,0,0,0,0,0,0,0,0,0,0,0,0,0,0,0,0,0" | "at most 26"
  no_period     | "--down B"                        | "needs a period"
  no_dots       | "--down B@1s"                     | "needs a period"
  no_unit       | "--cut B@1..2"                    | "needs a period"
  backward      | "--down B@2s..1s"                 | "has to end after it starts"
  no_site       | "--down @1s..2s"                  | "capital letters"
  link_down     | "--down A:B@1s..2s"               | "capital letters"
  fourth_site   | "--cut A:D@1s..2s"                | "has no number for"
  both_sides    | "--cut AB:BC@1s..2s"              | "both sides"
  too_lossy     | "--loss 101"                      | "from 0 to 100"
  no_range      | "--range 0"                       | "from 1 to 1,000,000"
  huge_range    | "--range 1000001"                 | "from 1 to 1,000,000"
  link_no_time  | "--link A:C"                      | "--link takes two sites and a time"
  link_no_unit  | "--link A:C=95"                   | "--link takes two sites and a time"
  link_one_site | "--link A=95ms"                   | "--link takes two sites and a time"
  link_group    | "--link AA:C=95ms"                | "--link takes two sites and a time"
  link_unknown  | "--link D:A=95ms"                 | "--link names a site"
  link_itself   | "--link B:B=95ms"                 | "--link needs two different sites"
  link_negative | "--link A:C=-1us"                 | "--link can't have a negative time"
  link_twice    | "--link A:C=95ms --link A:C=95ms" | "--link is given twice"
  link_reversed | "--link A:C=95ms --link C:A=90ms" | "--link is given twice"
}

test "a mistake in the command line is named, and nothing runs" with scenarios {
  wrong = each(Wrong.all)
  with_tool(() => {
    outcome = run_command(wrong.arguments)
    expect outcome.exit_code == 2 and outcome.stdout == ""
    expect outcome.stderr.contains(wrong.complaint)
  })
}

test "links that match another --delay give that delay's run, heartbeats and all" with scenarios {
  (near, far) = each(("0s", "0s"), ("15ms", "30ms"), ("100ms", "0.2s"))
  with_tool(() => {
    weather = "--duration 2s --loss 10 --cut B@500ms..1.5s"
    linked = run_command("{weather} --link A:B={near} --link C:B={near} --link C:A={far}")
    expect linked.exit_code == 0 and linked == run_command("{weather} --delay {near}")
  })
}

fn run_recording(recording: Str, arguments: Str) -> CommandResult {
  write_file("day.txt", recording)
  run_command("--traffic day.txt {arguments}")
}

test "recorded commands that a down site turns away are counted above the verdict" with scenarios {
  with_tool(() => {
    outcome = run_recording("2s B\n1s B\n0.5s A\n1s B\n", "--rates 0,0,0 --down B@1s..2s")
    expect outcome.exit_code == 0
    expect outcome.stdout.contains(
      "\n\nDown sites turned away 2 of 4 recorded commands.\nEvery site"
    )
  })
}

test "a recording with no commands changes nothing" with scenarios {
  with_tool(() => {
    expect run_recording("# Nobody came\n", "--down B@1s..2s") == run_command("--down B@1s..2s")
  })
}

fn expect_mistake(outcome: CommandResult, complaint: Str) {
  expect outcome.exit_code == 2 and outcome.stdout == ""
  expect outcome.stderr.contains(complaint)
}

test "a mistake in a recording is named, and nothing runs" with scenarios {
  with_tool(() => {
    expect_mistake(run_command("--traffic missing.txt"), "missing.txt")
    expect_mistake(run_recording("# One too late\n\n1s A\n3s B\n2s D\n", ""), "line 4")
    expect_mistake(run_recording("1s A\n2s C\n", "--rates 0,0"), "line 2")
  })
}

test "--leaders weighs each site by the commands that it had answered" with scenarios {
  with_tool(() => {
    recording = "103ms A\n303ms A\n503ms B\n903ms C\n"
    outcome = run_recording(recording, "--rates 0,0,0 --jitter 0s --cut C@900ms.. --leaders")
    expect outcome.stdout.contains("""

      leader        A      B      C    all
      A          80ms  160ms  240ms  106ms
      B         160ms   80ms  160ms  133ms
      C         240ms  160ms   80ms  213ms
      this run  120ms   80ms      -  106ms

      Some sites were still behind
      """)
  })
}
