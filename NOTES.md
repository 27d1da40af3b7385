# Notes

## Open questions
None.

## Rules that must always hold
1. A slot holds only a blank, or a command that a client submitted at its owner.
2. No two sites ever disagree about a slot, and no site changes its mind.
3. A revocation takes a majority, and never erases a command that may have been committed.
4. Nothing executes past an undecided slot, so every site executes in the same order.
5. No command executes twice.
6. My command isn't lost: if a revocation displaces it, my site proposes it again, unless it has
   expired. It moves only once its old slot is decided as a blank, so it never ends up in two slots.
7. A majority that can always talk keeps executing its commands, however the other sites and links
   come and go. With no loss and up to seven sites, none of them waits more than 60 heartbeats.
8. Each recorded command is submitted exactly once, at its site and time, or is counted as turned
   away, or else the run is refused. Reordering the lines of the file never changes a run.
9. No command is shown as decided later than it executed, or as held by anything but an earlier slot
   that its site lacked when it was decided.
10. Asking for `--commands` or `--leaders` changes nothing else in the output.
11. A command that's reported as expired never executes, at any site.
12. Each submitted command is exactly one of answered, waiting and expired.
13. No command is given a slot once it has waited `--expire`. Without that option, none expires.

## Other rules that a user would notice
- A site keeps its state through an outage, as if every promise and vote were on disk.
- A command is only a name. Executing it adds it to the site's list of executed commands.
- A site is silent when no peer has known it to hear a majority for eight heartbeats. A heartbeat is
  a quarter of the slowest round trip, and at least 10ms. One broken link isn't silence.
- `--link` replaces one pair's `--delay` distance in both directions, so that distance no longer
  counts toward the slowest round trip. A pair can be given only once, even with the same time.
- A silent site is revoked by the lowest-lettered one that isn't. That revokes `--range` turns beyond
  the latest command, and extends them when half are used up. A range that lost packets interrupt is
  finished as a whole. `--range` is at most 1,000,000 for any number of sites, since every revoked
  turn is stored.
- A site is held up when a slot has taken 30 heartbeats, all while the site heard a majority. That's
  23 with five or six sites, and 16 with more. Once a majority is held up, the overdue turns are
  revoked whether or not their owner is silent, and `--range` doesn't apply. The owner's peers take
  that job in turn, for seven heartbeats each. The more packets a site loses, the more of its
  shifts it skips.
- A site that comes back passes any turn that a peer has begun to revoke. If its pass arrives first,
  the turn is drawn as passed, although the timeline has the move to revoke it.
- A displaced command is proposed again once its site has executed the blank and hears a majority.
  So a site's commands may execute in another order than they were submitted in.
- A site that's down takes no commands. Recorded ones are counted as turned away, and random ones
  aren't counted. A site that's cut off keeps taking them. Once it notices that it hears no majority,
  it queues them, even if it still reaches a peer, and gives them slots when it hears one again.
  Until then they aren't drawn, and count as waiting unless they expire.
- A command's time runs from its submission, and a new slot doesn't restart it. It runs out before
  any packet or heartbeat of the same moment. Like `--duration`, `--expire` has to be a whole
  number of microseconds.
- A command in a slot counts as waiting until its own site knows what the slot holds, even if the
  drawing shows it as displaced. It may be answered late, and gets no count of its own.
- A displaced command can expire as soon as its site knows of the blank. The site needn't have
  executed the blank, or hear a majority.
- Clients arrive at random, at each site's average rate. Faults, links and recorded commands don't
  change when.
- A recorded command is submitted before any packet or heartbeat of the same moment. Those of one
  moment go in the order of their sites. Times are rounded down to the microsecond.
- In a `--traffic` file, a comment may be indented, and needn't be UTF-8, but can't follow a command.
  A time has no spaces in it. A mistake in the options is reported before one in the file.
- Of an option that takes one value, other than `--traffic`, the last use counts.
- In `--commands`, a displaced command shows the slot that it lost, as not decided, until it gets
  another. One that executes at the very moment when it's decided is held by nothing.
- The `submitted` column is rounded to the nearest millisecond, like the timeline's times.
- In `--leaders`, a site counts toward `all` once for each of its commands that was answered. Like
  any time here, a wait stops at about 36,000 years.
- There are 1 to 26 sites, since each is named by a letter.
- A run ends when the traffic is over and every site has caught up, or else `--drain` after the
  traffic. Caught up means that every command is answered or expired, and every site has executed
  every slot that has had a command suggested. So a run can end at the moment when a command expires.
  Sites that are still behind are reported, but break no rule, so the exit code is 0.
- A displaced command isn't reported as lost while its site has yet to execute the blank, or hears
  no majority. It's counted as waiting, unless it expires.
- The timeline tells of a fault's end only as far as something comes back. A cut is "partly" mended
  if another still covers some of its links. It lists each new range that's revoked, but no retry.
- Of an even number of waits, the median is the longer of the middle two.
- The drawing has what any site has decided, so a site that's behind may not know all of it.
