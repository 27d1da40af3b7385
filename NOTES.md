# Notes

## Open questions
None.

## Rules that must always hold
1. A slot holds only a blank, or a command that a client submitted at its owner.
2. No two sites ever disagree about a slot, and no site changes its mind.
3. A revocation takes a majority, and never erases a command that may have been committed.
4. Nothing executes past an undecided slot, so every site executes in the same order.
5. No command executes twice, or is decided in two slots. It moves only once its old slot is decided
   as a blank.
6. No command is lost. Each that's submitted is exactly one of answered, waiting and expired, and if
   a revocation displaces it, its site proposes it again unless it has expired.
7. Only `--expire` makes a command expire. No command is given a slot once it has waited that long,
   and one that's reported as expired never executes, at any site.
8. A majority that can always talk keeps executing its commands, however the other sites and links
   come and go. With no loss and up to seven sites, none of them waits more than 60 heartbeats.
9. Each recorded command is submitted exactly once, at its site and time, or is counted as turned
   away, or else the run is refused. Reordering the lines of the file never changes a run.
10. No command is shown as decided later than it executed, or as held by anything but an earlier slot
    that its site lacked when it was decided.
11. Asking for `--commands` or `--leaders` changes nothing else in the output.

## Other rules that a user would notice

### Sites and their commands
- There are 1 to 26 sites, since each is named by a letter.
- A command is only a name. Executing it adds it to the site's list of executed commands.
- Clients arrive at random, at times that depend only on the seed and their site's average rate.
- A site that's down keeps its state, as if every promise and vote were on disk. Random clients that
  find it down aren't counted.
- Once a site notices that it hears no majority, it queues new commands, even if it still reaches a
  peer. They aren't drawn until it hears a majority again and gives them slots.
- A displaced command is proposed again once its site has executed the blank and hears a majority.
  Until then it's waiting, and isn't lost. So a site's commands may execute in another order than
  they were submitted in.
- A new slot doesn't restart a command's `--expire` time. A displaced command can expire as soon as
  its own site knows of the blank, even if the site hasn't executed that, or hears no majority.

### Revoking
- A site is silent when no peer has known it to hear a majority for eight heartbeats. One broken
  link isn't silence.
- A silent site is revoked by the lowest-lettered one that isn't. That revokes `--range` turns beyond
  the latest command, and extends them when half are used up. A range that lost packets interrupt is
  finished as a whole.
- A site is held up when a slot has taken 30 heartbeats, all while the site heard a majority. That's
  23 with five or six sites, and 16 with more.
- A shift lasts seven heartbeats, and revokes only overdue turns, whatever `--range` is. The more
  packets a site loses, the more of its shifts it skips.
- A site that comes back passes any turn that a peer has begun to revoke. If its pass arrives first,
  the turn is drawn as passed, although the timeline has the move to revoke it.

### Time
- Within one moment, recorded commands come first, in the order of their sites. Then any `--expire`
  times run out, and then come packets and heartbeats.
- A run ends when the traffic is over and every site has caught up, or else `--drain` after the
  traffic. Caught up means that every command is answered or expired, and every site has executed
  every slot that has had a command suggested. So a run can end at the moment when a command expires.
  Sites that are still behind are reported, but break no rule.
- The clock counts microseconds, and stops at about 36,000 years. `--duration` and `--expire` have to
  be whole microseconds, and a recorded time is rounded down to one.

### Input
- Of a repeated option that takes one value, other than `--traffic`, the last use counts.
- A pair of sites can have only one `--link`, even with the same time. Their `--delay` distance then
  doesn't count toward the slowest round trip.
- `--range` is at most 1,000,000 for any number of sites, since every revoked turn is stored.
- In a `--traffic` file, a comment may be indented, and needn't be UTF-8, but can't follow a command.
  A time has no spaces in it. A mistake in the options is reported before one in the file.

### Output
- The drawing has what any site has decided, but the tables have what a command's own site knows. So
  a command that's drawn as displaced may still count as waiting. One that's answered after its
  `--expire` time gets no count of its own.
- The timeline tells of a fault's end only as far as something comes back. A cut is "partly" mended
  if another still covers some of its links. It lists each new range that's revoked, but no retry.
- The timeline's times and the `submitted` column of `--commands` are rounded to the nearest
  millisecond.
- In `--commands`, a displaced command shows the slot that it lost, as not decided, until it gets
  another. One that executes at the very moment when it's decided is held by nothing.
- Of an even number of waits, the median is the longer of the middle two.
