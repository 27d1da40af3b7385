# Notes

## Open questions
- **Does a site keep its state through an outage?** SPEC.md doesn't say. Here it does, as if every
  promise and vote were on disk. Mencius isn't safe for a site that forgets them.
- **What does a command do?** SPEC.md gives no application, so a command is only a name, and
  executing it adds it to the site's list of executed commands.
- **Should a site with no majority be served through a peer that it still reaches?** SPEC.md doesn't
  say. Here it isn't: its commands wait. Letting it suggest gets them executed when that peer is the
  revoker, as in `--rates 10,4,1,1,1 --cut A:CDE@1s..`. But it then uses up one revoked range after
  another, and the other sites wait up to several times as long, against rule 7.
- **Should the limit on `--range` depend on the number of sites?** It doesn't, so an allowed run can
  fill the memory. README.md has the cost. A lower limit would refuse runs that fit elsewhere.

## Rules that must always hold
1. A slot holds only a blank, or a command that a client submitted at its owner.
2. No two sites ever disagree about a slot, and no site changes its mind.
3. A revocation takes a majority, and never erases a command that may have been committed.
4. Nothing executes past an undecided slot, so every site executes in the same order.
5. No command executes twice.
6. My command isn't lost: if a revocation displaces it, my site proposes it again. It moves
   only once its old slot is decided as a blank, so it never ends up in two slots.
7. An idle or silent site doesn't hold up the others, as long as a majority can talk.

## Other rules that a user would notice
- A site is silent when no peer has known it to hear a majority for eight heartbeats. A heartbeat is
  a quarter of the slowest round trip, and at least 10ms. One broken link isn't silence.
- The lowest-lettered site that isn't silent does the revoking. It revokes `--range` turns beyond
  the latest command, and extends that when half are used up. A range that lost packets interrupt is
  finished as a whole. `--range` is at most 1,000,000, since every revoked turn is stored.
- A site that comes back passes any turn that a peer has begun to revoke. If its pass arrives first,
  the turn is drawn as passed, although the timeline has the move to revoke it.
- A displaced command is proposed again once its site has executed the blank and hears a majority.
  So a site's commands may execute in another order than they were submitted in.
- A site that's down takes no commands, and those that would have arrived aren't counted. One that's
  cut off keeps taking them. Once it notices that it hears no majority, it queues them, and gives
  them slots when it hears one again. Until then they count as waiting, and aren't drawn.
- Clients arrive at random, at each site's average rate. Faults don't change when.
- There are 1 to 26 sites, since each is named by a letter.
- A run ends when the traffic is over and every site has caught up, or else `--drain` after the
  traffic. Caught up means that every client has its answer, and every site has executed every slot
  that has had a command suggested. Sites that are still behind are reported, but break no rule, so
  the exit code is 0.
- A displaced command isn't reported as lost while its site has yet to execute the blank, or hears
  no majority. It's counted as waiting.
- The timeline tells of a fault's end only as far as something comes back. A cut is "partly" mended
  if another still covers some of its links. It lists each new range that's revoked, but no retry.
- Of an even number of waits, the median is the longer of the middle two.
- The drawing has what any site has decided, so a site that's behind may not know all of it.
