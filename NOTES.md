# Notes

## Open questions
- **Does a site keep its state through an outage?** SPEC.md doesn't say. Here it does, as if every
  promise and vote were on disk. Mencius isn't safe for a site that forgets them.
- **What does a command do?** SPEC.md gives no application, so a command is only a name, and
  executing it adds it to the site's list of executed commands.

## Rules that must always hold
1. A slot holds only the command that its owner put there, or a blank.
2. No two sites ever disagree about a slot, and no site changes its mind.
3. A revocation takes a majority, and never erases a command that may have been committed.
4. Nothing executes past an undecided slot, so every site executes in the same order.
5. No command executes twice.
6. My command isn't lost: if a revocation displaces it, my site proposes it again.
7. An idle or silent site doesn't hold up the others, as long as a majority can talk.
