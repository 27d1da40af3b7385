# Reviews

## 2027-01-08, at 47dccda

One bug was found, and it's a stall. No run lost a command, executed one twice, or panicked.

**Tried,** on the built program:
- 12,000 random runs of 2 to 7 sites with outages, loss, uneven links and `--expire`, checking the
  drawing and the tables against each other, and that every site with a majority was served.
- Every set of permanently cut links among five sites, and 2,000 runs with one cut link or none.
- 4,000 replays in which commands, packets, faults and expiry tie, checking when commands expire,
  and that neither the order of the lines nor asking for a table changes a run.
- About 290 runs with a site that keeps dropping out and coming back.
- Odd times and rates, and `--traffic` files that are cut short, linked, piped or oddly written.
- The largest `--range`, 26 sites, 85% loss, outages of minutes, and a recording of 24 hours.

### Bug: an idle site that keeps dropping out stalls the healthy majority

C has no commands, and is cut off for 150ms in every 450ms. A and B can always talk.

```
tmp/main --rates 10,4,0 --duration 60s --summary \
    $(for t in $(seq 1000 450 59999); do echo --cut C@${t}ms..$((t+150))ms; done)
```

**Right answer:** A and B keep executing, with waits of about a second at most. Rule 7 in NOTES.md
says that "an idle or silent site doesn't hold up the others, as long as a majority can talk". C is
reachable for two thirds of the time, in stretches longer than its round trip. With C cut off for
the whole time (`--cut C@1s..60s`), A's median wait is 92ms and its longest is 719ms.

**What it did:** A and B stopped for up to 22 seconds, and none of C's turns was revoked.

```
site  submitted  waiting  passed  revoked  median wait  longest  executed
A           609        0      29        0       3726ms  21908ms       846
B           237        0     400        0       2978ms  21623ms       846
C             0        0     637        0            -        -       846
```

With `--commands`, A114 is decided in 84ms and then waits 21908ms, held by C's slot 359. Seeds 2 to
6 give longest waits of 5.7 to 12 seconds, and `--down` in place of `--cut` stalls too. Cutting C
for 100ms in every 200ms gives a wait of 49 seconds. A site that isn't idle can do it as well: at
the default rates, cutting B for 300ms in every 400ms makes A and C wait 36 seconds.

### For the owner to decide

The first two are the open question in NOTES.md, tried out. They look deliberate, but the ticket
says that a command expires once it has waited `--expire` with no answer.

1. **Should a stale command still execute, even if no peer ever received it?** With a file of
   `1.1s B`, and `--rates 0,0,0 --traffic FILE --down AC@1s..60s --duration 61s --expire 500ms
   --commands`, B1 executes after 59 seconds, although its peers were down from before it was
   submitted until long after its client gave up. It's not rare: in `--rates 200,50,5 --duration 30s
   --down BC@10s..20s --expire 1s --commands`, 113 commands execute over 9 seconds late. That's the
   harm that the ticket set out to stop, and only the waits show it.
2. **Should a stale command that was displaced count as waiting?** With a file of `351ms B` and
   `403ms A`, and `--rates 0,0,0 --jitter 0s --traffic FILE --cut B@300ms.. --expire 500ms`, the
   drawing shows `(B1)`, so it can never execute. Yet at 33s, B has 1 waiting and 0 expired.
3. **Should a second `--traffic` be a mistake?** `--traffic east.txt --traffic west.txt` replays
   west.txt alone, with no warning, and exits with 0. A team with a file for each region could
   try that, since `--link`, `--cut` and `--down` can be repeated.
4. **Is a long recording fast enough?** README.md says that 300,000 recorded commands take a few
   seconds, but the time also grows with `--duration`. Spread over 24 hours, they took 9 seconds at
   three sites, and 89 seconds at five with `--delay 2ms --jitter 1ms`.

## 2027-01-08, at 79bc5a9

A second look at the same code, where the review above didn't go. One more bug was found, and it's
another stall. No run broke a printed rule or panicked.

**Tried,** on the built program:
- 4,000 runs of 3 to 9 sites in which links and sites fail for good, checking how long each site with
  a majority waited. The worst was 38 heartbeats. Also 54 runs with 1% to 50% loss, most with such faults.
- 900 runs with up to 3,000 commands a second at a site, overlapping outages, repeated packets and
  ranges up to 20,000. Each caught up within 35 heartbeats of the traffic's end.
- 240 runs of five sites with links that keep dropping out, half of them with another site down.
- 2,000 runs without `--expire`, which printed just what the build before that ticket does. An
  `--expire` too long to be reached left their drawings, timelines and command tables the same.
- A rate of 1,000,000, 300,000 recorded commands at one moment, and a day with 1,000 outages.
- Delays and timeouts of thousands of years, extreme seeds, and odd times and line ends in `--traffic`.

### Bug: a site that's down for good is never revoked while A has bad links

There are five sites, and E goes down for good. B, C and D are a majority, and can always talk. A
always reaches B, but its links to C and D are cut for 800ms in every second.

```
tmp/main --rates 0,10,4,1,0 --duration 60s --summary --down E@1s.. \
    $(for t in $(seq 1 59); do echo --cut A:CD@${t}s..$t.8s; done)
```

**Right answer:** E is revoked, and B, C and D keep executing, with waits of a second or two at most.
SPEC.md says that a site has "its turns revoked by a majority when it goes silent", and rule 7 in
NOTES.md that a silent site doesn't hold up the others. Worse faults do no such harm: B's longest
wait is 1649ms if A's two links are cut for good, and 1239ms if A is down too. With the same bad
links and E up, it's 259ms.

**What it did:** the log stopped at every site for as long as A's links kept dropping out. Nobody
moved to revoke E until 60.615s, after the last cut had ended.

```
site  submitted  waiting  passed  revoked  median wait  longest  executed
A             0        0     608        0            -        -       862
B           563        0      45        0      30140ms  60117ms       862
C           234        0     373        0      30735ms  59770ms       862
D            65        0     542        0      27570ms  60022ms       862
E             0        0      10      605            -        -        12
```

With `--commands`, B12 is decided in 94ms and then waits 60117ms, held by E's slot 54. With
`--drain 0s`, the run ends with 847 of 862 commands waiting and none of E's turns revoked. Kept up for
ten minutes, the cuts give a wait of ten minutes. Seeds 2 to 10, `--jitter 0s`, `--range 1000` and
`--cut E@1s..` all stall for the whole minute, and so do cuts of 700ms or 1s with 200ms or 300ms between.
The mirror image, with A down and E's links to B and C dropping out, waits at most 1069ms.

The earlier bug is still there too, so a fix should be tried on both. In that one, the site that holds
up the log keeps coming back. Here it never does. README.md names only the earlier one.

### For the owner to decide

5. **Should a `--traffic` file with carriage returns alone be refused?** If it starts with a comment,
   as from `printf '# day\r1s A\r2s B\r'`, nothing is replayed, with no warning, and the exit code is 0.
   Without the comment, it's a mistake in line 1.
6. **Should a cut that names every site be a mistake?** `--cut ABC@1s..2s` at three sites cuts nothing,
   since a group still talks within itself. The timeline says "cut off: A, B, C", and no packet is
   lost. Someone who meant a total blackout would see a log that survives one.
7. **Is a long list of outages fast enough?** A day at `--rates 1,0.5,0.1` took 5 seconds with no
   outage, 18 with 300 cuts of up to 20s each, and 55 with 1,000.
