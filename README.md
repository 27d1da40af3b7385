# Taking Turns at the Log

This program simulates a few sites, such as a team's regions, that have to execute the same commands
in the same order. They agree on that order by the Mencius protocol, in which every site submits its
own commands and none waits on a distant leader. You describe the traffic, the network and its
outages. The program draws the log that results, says how long the commands waited, and checks that
no rule was broken. Use it to learn the protocol, or to see how it would serve your own regions.

## How the protocol works

The sites share a *log*, which is a row of numbered *slots*. Each slot ends up holding one command or
a *blank*, and it's *decided* once that is settled. Every site executes the slots in order, so one
undecided slot holds up all that come after it.

The slots are dealt out in rotation, and the ones that a site owns are its *turns*. With three sites,
A's turns are slots 0, 3, 6 and so on, and B's are 1, 4 and 7. A site *suggests* a command in its
next turn, and the command is *committed* there once a majority of the sites has voted for it.

An idle site would hold up the others. So when it sees them move past one of its turns, it gives that
turn up, which leaves a blank. That is a *pass*, and it needs no vote.

A site that's down or cut off can't pass. The sites send each other regular *heartbeats*, and when one
goes silent, a majority decides a range of its turns without it. That is a *revocation*. It keeps any
command that may already have been committed, and fills the other turns with blanks. A command that
loses its slot this way is *displaced*, and its site proposes it again in a later turn.

## Running it

Build the program with `stet build`, which writes `tmp/main`. In this run, the sites A, B and C take
about 6, 4 and 1 commands a second, and B is cut off for a while:

```
$ tmp/main --rates 6,4,1 --duration 1.5s --cut B@500ms..1.3s --seed 40
slot 0    3    6    9    12   15   18   21   24   27   30   33   36   39   42   45
A    A1   A2   A3   A4   A5   A6   A7   A8   A9   A10  A11  ·    ·    ·    ·    ·
B    ·    B1*░░(B2)░░░░░░░░░░░░░░░░░░░░░░░░░░░░░░░░░░░░░░░░░░░░░░░░░░░░░░░░░░░░░B2
C    ·    ·    ·    ·    ·    ·    ·    ·    C1   ·    ·    ·    ·    ·    ·

Read down each column, and then across.
A1 committed   · passed   ░░░ revoked   A1*░ kept by a revocation   (A1) displaced   ? undecided

  0.500s  cut off: B
  0.923s  A moves to revoke B's slots from 4 to 43
  1.300s  reconnected: B
  1.450s  B2 lost slot 7, and is proposed again in slot 46

site  submitted  waiting  passed  revoked  median wait  longest  executed
A            11        0       5        0        454ms    871ms        14
B             2        0       1       13       1212ms   1212ms        14
C             1        0      14        0        211ms    211ms        14

Every site had caught up at 1.679s. The network lost 104 of 326 packets.
held: a slot holds only its owner's command or a blank
held: every site agrees on each slot
held: nothing executes past an undecided slot
held: no command executes twice
held: no command is lost
```

The drawing has a row for each site's turns, and A1 is the first command submitted at A. C was mostly
idle, so it passed most of its turns. While B was cut off, A revoked B's turns from slot 4 to slot
43. That kept B1, which had already got a vote, and displaced B2, which moved to slot 46.

In the table, `waiting` counts a site's own commands that it hasn't executed and that haven't expired
(see `--expire` below), and `executed` counts everyone's commands. A command's *wait* runs from its
submission until its own site executes it, which is when its client is answered. The last five lines
are the rules that were checked.

Here are some more runs to try:

```
tmp/main --down A@1s..2s --loss 10                   # the busiest site stops, on a lossy network
tmp/main --rates 8,8,2,2,0 --cut AB@1s..2s           # five sites split into two and three
tmp/main --cut A:C@1s..                              # one link fails for good, and nobody is revoked
tmp/main --down BC@1s..                              # with no majority, the log stops
tmp/main --rates 1000,300,10 --duration 1m --summary
```

The sites in a `--cut` with no colon still reach each other, so naming every site is a mistake. To
stop them all, use `--down`.

`--help` lists every option. The same options always give the same run. The exit code is 0 if the
rules held, 1 if one was broken, and 2 for a mistake in the command line or the `--traffic` file.

## How long a healthy majority waits

If a majority of the sites stay up and can always talk to one another, their waits don't grow with
how long the other faults go on. **With no `--loss` and up to seven sites, none of their commands
waits more than 60 heartbeats,** whatever the other sites and links do. A heartbeat is a quarter of
the slowest round trip, jitter included, and at least 10ms. With the default delays, the limit is
2700ms at three sites and 5100ms at five. With loss or more sites, waits can be longer.

A site that goes silent is revoked ahead of the traffic. But one that keeps dropping out may never
count as silent, and the site that should revoke may have bad links itself. So when a majority has
waited too long for some turns, the sites take it in *shifts* to revoke those, even if their owner is
heard now and then. While that goes on, most commands may wait for over half of the limit.

## Replaying your own regions

Give the delays that you've measured and the traffic that you've recorded, and see why each command
waited, and whether one leader would serve you better:

```
$ cat > day.txt <<'END'
# A quiet day
101ms A
607ms B
1.203s C
1.207s B
2.011s A
2.011s A
END
$ tmp/main --rates 0,0,0 --jitter 0s --link A:B=35ms --link B:C=110ms --link C:A=80ms \
    --traffic day.txt --commands --leaders --summary
command  submitted  slot  decided   wait     held by
A1          0.101s     0     70ms   70ms           -
B1          0.607s     1     70ms   70ms           -
C1          1.203s     2    160ms  160ms           -
B2          1.207s     4     70ms  266ms  C's slot 2
A2          2.011s     6     70ms  160ms  C's slot 5
A3          2.011s     9     70ms  160ms  C's slot 5

site  submitted  waiting  passed  revoked  median wait  longest  executed
A             3        0       1        0        160ms    160ms         6
B             2        0       1        0        266ms    266ms         6
C             1        0       2        0        160ms    160ms         6

leader        A      B      C    all
A          70ms  140ms  230ms  120ms
B         140ms   70ms  290ms  141ms
C         320ms  380ms  160ms  313ms
this run  130ms  168ms  160ms  147ms

Every site had caught up at 3.000s. The network lost 0 of 368 packets.
held: a slot holds only its owner's command or a blank
held: every site agrees on each slot
held: nothing executes past an undecided slot
held: no command executes twice
held: no command is lost
```

**`--link A:B=35ms`** sets the one-way delay between two sites, in both directions. It may be zero,
and jitter is still added. Other pairs keep their `--delay` distances.

**`--traffic FILE`** adds recorded commands to the random ones, and can be given only once. `--rates`
still sets the sites, so `--rates 0,0,0` replays the file alone. Each line has a time, which has to
be before `--duration`, and a site. Lines come in any order, and a repeated one is another command.
Blank lines and those that start with `#` are skipped. A line ends at a line feed, a carriage return,
or a carriage return and then a line feed, and a file may mix them. A site that's down turns its
commands away, and the report says how many.

**`--commands`** lists each command that was submitted, with what its own site knew:

- `slot` is the latest slot that it was given.
- `decided` runs from its submission until the site knew that the slot held it.
- `wait` runs until the site executed it, which takes every earlier slot's decision too.
- `held by` explains any gap between those two. It's the earlier slot whose decision the site
  learned last, or never learned. The lowest wins a tie.

Above, B2 was decided in 70ms, but then had to wait for the news that C1 was decided in slot 2.

**`--leaders`** gives every site's wait if one site alone led, with no jitter, loss or outage. That's
a round trip to the leader, plus the leader's round trip to the farthest of its nearest majority,
counting itself, over direct links. `this run` has each site's actual mean wait. In every row, `all`
is the mean over the commands that were answered in this run. Above, making A the leader would cut
that mean from 147ms to 120ms, but C would wait 230ms in place of 160ms.

In both tables, `-` means none, and waits are rounded down to milliseconds. `--summary` hides neither.

## Letting stale commands expire

A site that's cut off keeps its clients' commands, and runs them all when it's back. With
**`--expire TIME`**, it drops a command that has waited that long with no answer, whether random or
recorded. TIME has to be more than zero. It runs at a down site too, and up to the run's last moment.

```
$ tmp/main --rates 200,50,5 --duration 30s --cut B@10s..20s --expire 1s --summary
site  submitted  waiting  expired  passed  revoked  median wait  longest  executed
A          5941        0        0      40        0        198ms    960ms      7059
B          1414        0      447    3094     1919         95ms  10284ms      7059
C           151        0        0    5829        0         97ms    965ms      7059

Every site had caught up at 30.177s. The network lost 6851 of 54075 packets.
held: a slot holds only its owner's command or a blank
held: every site agrees on each slot
held: nothing executes past an undecided slot
held: no command executes twice
held: no command is lost
```

An expired command gets no new slot, and never executes anywhere. It keeps its number and counts as
submitted, but not as waiting or lost, and is left out of every median, longest and mean. In
`--commands` its `wait` reads `expired`, and its `slot` is the latest that it was given. A run can
catch up without answering it.

**A wait can still be longer than TIME.** A command that's already in a slot can't be taken back,
since other sites may have executed it. So it counts as waiting until its own site knows what the
slot holds. If that's a blank it expires, and otherwise it's answered late. Above, B's longest wait
is for a command that was committed just before the cut.

## How much time and memory a run takes

A run's time grows with the number of commands, but also with `--duration`, since heartbeats are
simulated even when there's no traffic. More sites and shorter delays both mean more heartbeats, and
every packet is checked against every outage. These runs used `--summary` on a shared machine, where
the times vary by about a quarter:

| Run | Time |
|-|-|
| 300,000 recorded commands at three sites, over 100 seconds | 1.5s |
| The same number over 24 hours | 5s |
| `--rates 1,0.5,0.1 --duration 24h` | 4s |
| That day with 300 cuts of ten seconds each | 13s |
| That day with `--delay 2ms --jitter 1ms` | 13s |
| That day with two more sites, both idle | 9s |
| That day with both the two more sites and the shorter delays | 50s |

Every site keeps the whole log in memory, at about 290 bytes a slot, so a million slots at three
sites take about 900 MB. When a revoked site comes back, the log skips `--range` turns of every site.
So be careful with a large range: 1,000,000 at three sites takes 2.4 GB, and 10,000 at 26 sites takes
2.8 GB.

## The code

| In src/ | What it does |
|-|-|
| `slot`, `tally`, `protocol` | They decide one slot by Paxos, with shortcuts for the slot's owner. |
| `replica`, `rotation`, `outbox`, `executor` | They keep one site's log, send messages about ranges, and execute. |
| `site` | It chooses when to suggest, pass and retry. A driver calls `Site.submit`, `abandon`, `receive` and `tick`. |
| `revoking`, `watch`, `shifts` | They choose when to revoke. Start with `revoking`. |
| `policy` | It has a site's timings. |
| `scenario`, `traffic`, `faults`, `link` | They describe a run. |
| `simulation`, `agenda`, `region`, `network` | They carry it out, with a clock, each site's clients and a network. |
| `history`, `totals`, `stories`, `leaders` | They work out what became of each slot, site and command, and the waits under one leader. |
| `main`, `options`, `names`, `drawing`, `report` | They read the command line and print the run. |
| `proofs/`, `journal` | These are the proofs. Start with `proofs/runs.stet`, and then `proofs/cluster.stet`. |

`stet prove --thorough` checks the proofs, and `stet test --thorough --scripts` runs all the tests.
NOTES.md has the rules that a change has to keep.

## How sure it is

**These rules are proved,** at every step of every run. The first five don't depend on when a site
chooses to suggest, pass or revoke, or on how messages are lost, repeated or reordered.

- A slot holds only a blank or the command that its owner suggested there.
- No two sites disagree about a slot, and no site changes its mind.
- A slot is decided only by its owner's pass or by a majority's votes. Once a majority has voted
  for the same proposal, no revocation replaces it.
- A site executes just the commands in the slots before its first undecided one, in slot order. So
  of any two sites, one has executed the start of what the other has.
- No command executes twice, even if it's submitted twice.
- Whatever a site hears that another said about a slot, that site really did say.
- A slot's command is one that a client submitted at the slot's owner.
- No command is lost. Unless it has expired, its site has executed it, or has it in a slot that it
  has yet to execute, or is keeping it until it hears a majority.
- A command moves to a new slot only once its site knows that the old one is a blank, and no command
  is decided in two slots.
- A client has an answer just if its site has executed its command.
- If a run has caught up, every site has executed every command that was submitted and hasn't
  expired.

These are proved of `--expire`. A client *abandons* its command when its time runs out. The command
has *expired* once its site also knows that no slot holds it. Until then it may still execute,
however late.

- An expired command never executes at any site, has no answer, and stays expired.
- A command gets no new slot once it's abandoned.
- Without `--expire`, no command is abandoned.

These are proved of a replay and its tables:

- By the end of a run, each command that was read from the file has been submitted once, at its site
  and time, or is counted as turned away. Telling whether its site was down then is only tested.
- `held by` picks the earlier slot that the site learned last, and only if the site still lacked it
  when the command was decided. Noting when each slot was learned, and matching commands to their
  slots, is only tested.
- From a leader's delays to each site, `--leaders` picks the shortest that reaches a majority. The
  rest of that table is only tested.

**The proofs have limits.** They say what can't go wrong, and not that anything happens in time, or
that the program never panics. A site in the simulation keeps its state, and nobody forges a packet.
A real deployment would have to see to both.

**The rest is only tested,** by examples and by random runs with outages.

- Commands do get decided. Packets go to the right peers, idle sites pass, silent ones are revoked,
  and a site that can reach a majority gets its commands executed, even ones that are proposed again.
- A healthy majority waits at most 60 heartbeats. `policy.stet` adds that up, but its argument isn't
  a checked proof.
- A silent site holds up nobody once its turns are revoked, and one with no majority wastes no slots.
- A site judges rightly whether it hears a majority, whether a peer is silent, and whether it's held up.
- A command is abandoned just when it has waited `--expire`, and the tables show each command rightly
  as answered, waiting or expired.
- Outages, delays and losses happen as the options say, and waits are measured rightly.
- A run is said to have caught up whenever it has, and it ends then.
- The `--traffic` file is read rightly, no command in it is skipped, and the order of its lines
  doesn't matter.
- No command is shown as decided later than it executed, and asking for a table changes nothing else.
- The command line, the drawing, the timeline, the report, the exit code and the checks below work as
  described.

**Five rules are also checked as each run ends.** They're the ones that it prints, and are checked
against every site's final state and what its clients submitted. The check for a lost command takes a
site's word for whether it hears a majority, and for which commands have expired.
