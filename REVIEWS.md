# Reviews

## 2027-01-08, at 47dccda

One bug was found, and it's a stall. No run lost a command, executed one twice, or panicked.

**Tried,** on the built program:
- 12,000 random runs of 2 to 7 sites with outages, loss, uneven links and `--expire`, checking the
  drawing and the tables against each other, and that every site with a majority was served.
- Every set of permanently cut links among five sites, and 2,000 runs with one cut link or none.
- 4,000 replays in which commands, packets, faults and expiry tie, checking when commands expire,
  and that neither the order of the lines nor asking for a table changes a run.
- About 290 runs with a site that keeps dropping out and coming back.
- Odd times and rates, and `--traffic` files that are cut short, linked, piped or oddly written.
- The largest `--range`, 26 sites, 85% loss, outages of minutes, and a recording of 24 hours.

### Bug: an idle site that keeps dropping out stalls the healthy majority

C has no commands, and is cut off for 150ms in every 450ms. A and B can always talk.

```
tmp/main --rates 10,4,0 --duration 60s --summary \
    $(for t in $(seq 1000 450 59999); do echo --cut C@${t}ms..$((t+150))ms; done)
```

**Right answer:** A and B keep executing, with waits of about a second at most. Rule 7 in NOTES.md
says that "an idle or silent site doesn't hold up the others, as long as a majority can talk". C is
reachable for two thirds of the time, in stretches longer than its round trip. With C cut off for
the whole time (`--cut C@1s..60s`), A's median wait is 92ms and its longest is 719ms.

**What it did:** A and B stopped for up to 22 seconds, and none of C's turns was revoked.

```
site  submitted  waiting  passed  revoked  median wait  longest  executed
A           609        0      29        0       3726ms  21908ms       846
B           237        0     400        0       2978ms  21623ms       846
C             0        0     637        0            -        -       846
```

With `--commands`, A114 is decided in 84ms and then waits 21908ms, held by C's slot 359. Seeds 2 to
6 give longest waits of 5.7 to 12 seconds, and `--down` in place of `--cut` stalls too. Cutting C
for 100ms in every 200ms gives a wait of 49 seconds. A site that isn't idle can do it as well: at
the default rates, cutting B for 300ms in every 400ms makes A and C wait 36 seconds.

### For the owner to decide

The first two are the open question in NOTES.md, tried out. They look deliberate, but the ticket
says that a command expires once it has waited `--expire` with no answer.

1. **Should a stale command still execute, even if no peer ever received it?** With a file of
   `1.1s B`, and `--rates 0,0,0 --traffic FILE --down AC@1s..60s --duration 61s --expire 500ms
   --commands`, B1 executes after 59 seconds, although its peers were down from before it was
   submitted until long after its client gave up. It's not rare: in `--rates 200,50,5 --duration 30s
   --down BC@10s..20s --expire 1s --commands`, 113 commands execute over 9 seconds late. That's the
   harm that the ticket set out to stop, and only the waits show it.
2. **Should a stale command that was displaced count as waiting?** With a file of `351ms B` and
   `403ms A`, and `--rates 0,0,0 --jitter 0s --traffic FILE --cut B@300ms.. --expire 500ms`, the
   drawing shows `(B1)`, so it can never execute. Yet at 33s, B has 1 waiting and 0 expired.
3. **Should a second `--traffic` be a mistake?** `--traffic east.txt --traffic west.txt` replays
   west.txt alone, with no warning, and exits with 0. A team with a file for each region could
   try that, since `--link`, `--cut` and `--down` can be repeated.
4. **Is a long recording fast enough?** README.md says that 300,000 recorded commands take a few
   seconds, but the time also grows with `--duration`. Spread over 24 hours, they took 9 seconds at
   three sites, and 89 seconds at five with `--delay 2ms --jitter 1ms`.
