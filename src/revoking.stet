// The three ways in which a site starts a revocation. Each covers what the one before can miss.
//
// 1. Ahead of the traffic, after any event. When a peer goes silent, the lowest site that isn't
//    silent revokes a range of its turns before anyone needs them. Usually that's enough.
// 2. On a retry. A rival's ballot can leave a revocation half done, so the overdue turns are
//    revoked again with a later one, by that same site or by their owner.
// 3. On duty, at the start of a shift. Those two depend on who seems silent, and this one doesn't.
//    It revokes whatever has held up a majority, in a round that they can't overtake (shifts.stet).
//
// The first and the last go through `revoke`, which puts any new turns in the timeline. The last
// two toss the site's one coin, so adding a toss or moving one changes what a run prints.
part of site

// Revokes a silent site's turns ahead of the frontier, so that later commands needn't wait for
// them. The next range starts when half of that lead is used up.
fn Site.revoke_ahead(edit self, owner: SiteId, now: Duration) {
  claim if (old self).has_proposed_all() { @has_proposed_all() }

  if owner == @id() or not @watch.should_revoke(owner) { return }

  needed = turns_before(@frontier, owner, @site_count())
  start = max(@progress[owner].revoked, @executed_turns(owner))
  if start > needed + @policy.range / 2 { return }

  @revoke(Turns { owner, start, end: needed + @policy.range }, @shifts.ordinary_rounds(), now)
}

// Decides whether this retry revokes. If every retry did, two sites that both feel responsible for
// a slot could overtake each other's ballots forever.
fn Site.toss_for_retry(edit self) -> Bool { @watch.hears_majority() and @coin.chance(0.5) }

// Revokes overdue turns, if they're this site's own or it's their owner's revoker.
fn Site.revoke_on_retry(edit self, turns: Turns) {
  proved require if turns.owner == @id() { turns.end <= @own_turns.used }

  if turns.owner == @id() or @watch.should_revoke(turns.owner) {
    @replica.act(turns, :revoke(@shifts.ordinary_rounds()))
  }
}

// Notes whether this site is held up, and does any duty that it has.
fn Site.work_shift(edit self, now: Duration) {
  duty = @shifts.advance(now)
  if not @watch.hears_majority() {
    @shifts.forget_progress()
    return
  }

  @shifts.note_progress(@frontier, @replica.next_slot())
  if duty is some(due) { @revoke_on_duty(due, now) }
}

// Revokes just the turns that hold up a majority. Their owner may not be silent, so it keeps the
// ones ahead.
fn Site.revoke_on_duty(edit self, duty: Duty, now: Duration) {
  require duty.owner != @id()

  owner = duty.owner
  @skip_decided_turns(owner)
  start = @progress[owner].decided
  end = turns_before(duty.end_slot, owner, @site_count())
  if start >= end or not @coin.chance(@shifts.chance_to_finish(now)) { return }

  @revoke(Turns { owner, start, end }, duty.rounds, now)
}

// Moves to revoke a peer's turns, and records those that this site hasn't moved to revoke before.
fn Site.revoke(edit self, turns: Turns, rounds: Rounds, now: Duration) {
  proved require turns.owner != @id()
  claim if (old self).has_proposed_all() { @has_proposed_all() }

  @replica.act(turns, :revoke(rounds))

  edit progress = @progress[turns.owner]
  first_new = max(turns.start, progress.revoked)
  if first_new < turns.end {
    progress.revoked = turns.end
    @incidents.push((now, :revoking(Turns { ..turns, start: first_new })))
  }
}
