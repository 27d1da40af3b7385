// Why all the sites agree on one slot. Each lemma takes that slot as every site has it, and relies
// on the claims below the type Slot, which say how one site behaves.
part of slot

// These are the sites' copies of one slot, and each note that any has heard was said by its author.
pub spec fn is_genuine(slots: [Slot], owner: SiteId) -> Bool {
  owner < slots.size and every site, slot in slots {
    slot.site == site
      and slot.owner == owner
      and slot.site_count == slots.size
      and every note in slot.journal.heard { was_said(slots, note) }
  }
}

pub spec fn was_said(slots: [Slot], note: Note) -> Bool {
  note.author < slots.size and slots[note.author].journal.said.has(note.step)
}

spec fn was_proposed(slots: [Slot], proposal: Proposal) -> Bool {
  was_said(slots, Note { author: proposal.ballot.leader, step: :propose(proposal) })
}

spec fn was_chosen(slots: [Slot], proposal: Proposal, voters: Tally) -> Bool {
  voters.is_majority_of(slots.size) and every site, has_answered in voters.has_answered {
    if has_answered { slots[site].journal.said.has(:vote(proposal)) }
  }
}

proof fn votes_are_for_proposals(slots: [Slot], owner: SiteId, voter: SiteId, proposal: Proposal) {
  require is_genuine(slots, owner), was_said(slots, Note { author: voter, step: :vote(proposal) })
  claim was_proposed(slots, proposal)
}

// A revocation that found a vote proposes the entry of an earlier proposal.
proof fn grounds_are_earlier(
  slots: [Slot],
  owner: SiteId,
  leader: SiteId,
  grounds: Grounds,
  vote: Proposal,
) {
  require is_genuine(slots, owner), leader < slots.size
  require slots[leader].journal.grounds.has(grounds), grounds.latest == vote
  claim was_proposed(slots, vote) and vote.ballot.is_before(grounds.proposal.ballot)
  claim grounds.proposal.entry == vote.entry

  if slots[leader].journal.heard.first_where(
    note => note.step == :promise(grounds.proposal.ballot, vote)
  ) is some(note) {
    votes_are_for_proposals(slots, owner, note.author, vote)
  }
}

// Every command that's proposed goes back to the owner's suggestion.
proof fn only_the_owner_adds_commands(slots: [Slot], owner: SiteId, proposal: Proposal) {
  require is_genuine(slots, owner), was_proposed(slots, proposal)
  decreases (proposal.ballot.round, proposal.ballot.leader)
  claim if proposal.entry is :command(command) { slots[owner].suggestion == command }

  leader = proposal.ballot.leader
  if slots[leader].journal.grounds.first_where(each => each.proposal == proposal) is some(grounds)
      and grounds.latest is some(vote) {
    grounds_are_earlier(slots, owner, leader, grounds, vote)
    only_the_owner_adds_commands(slots, owner, vote)
  }
}

// One of the sites that promised was among the majority that voted, so it reported that vote or a
// later one.
proof fn revocation_sees_choice(
  slots: [Slot],
  owner: SiteId,
  chosen: Proposal,
  voters: Tally,
  leader: SiteId,
  grounds: Grounds,
) {
  require is_genuine(slots, owner), was_chosen(slots, chosen, voters), leader < slots.size
  require slots[leader].journal.grounds.has(grounds),
    chosen.ballot.is_before(grounds.proposal.ballot)
  claim reaches(grounds.latest, chosen.ballot)

  majorities_overlap(voters, grounds.promisers, slots.size)
}

proof fn choice_was_proposed(slots: [Slot], owner: SiteId, chosen: Proposal, voters: Tally) {
  require is_genuine(slots, owner), was_chosen(slots, chosen, voters)
  claim was_proposed(slots, chosen)

  if voters.has_answered.find(true) is some(voter) {
    votes_are_for_proposals(slots, owner, voter, chosen)
  }
}

// Once a majority has voted for an entry, no later ballot proposes anything else, even if no site
// ever learns of that majority.
proof fn choice_is_kept(
  slots: [Slot],
  owner: SiteId,
  chosen: Proposal,
  voters: Tally,
  later: Proposal,
) {
  require is_genuine(slots, owner), was_chosen(slots, chosen, voters)
  require was_proposed(slots, later), not later.ballot.is_before(chosen.ballot)
  decreases (later.ballot.round, later.ballot.leader)
  claim later.entry == chosen.entry

  choice_was_proposed(slots, owner, chosen, voters)
  leader = later.ballot.leader
  if later.ballot != chosen.ballot
      and slots[leader].journal.grounds.first_where(each => each.proposal == later)
        is some(grounds) {
    revocation_sees_choice(slots, owner, chosen, voters, leader, grounds)
    if grounds.latest is some(vote) {
      grounds_are_earlier(slots, owner, leader, grounds, vote)
      choice_is_kept(slots, owner, chosen, voters, vote)
    }
  }
}

// The sites that voted for what this site holds as decided.
pub spec fn voters_for(slots: [Slot], site: SiteId) -> Tally? {
  announcement = try (try slots.get(site)).announcement
  (try slots.get(announcement.author)).journal.voters
}

// A decision is the owner's pass, or a majority's choice.
pub proof fn decision_is_grounded(slots: [Slot], owner: SiteId, site: SiteId) {
  require is_genuine(slots, owner), site < slots.size
  claim if slots[site].decision() == :passed {
    slots[owner].suggestion is none and slots[owner].journal.said.has(:announce(:passed))
  }

  claim if slots[site].decision() is some(:chosen(proposal)) {
    voters_for(slots, site) is some(voters) and was_chosen(slots, proposal, voters)
  }

  if slots[site].announcement is some(known) {
    prove was_said(slots, Note { author: known.author, step: :announce(known.decision) })
  }
}

pub proof fn holds_owners_command(slots: [Slot], owner: SiteId, site: SiteId) {
  require is_genuine(slots, owner), site < slots.size
  claim if slots[site].entry() is some(:command(command)) { slots[owner].suggestion == command }

  decision_is_grounded(slots, owner, site)
  if slots[site].decision() is some(:chosen(proposal)) and voters_for(slots, site) is some(voters) {
    choice_was_proposed(slots, owner, proposal, voters)
    only_the_owner_adds_commands(slots, owner, proposal)
  }
}

// If a majority has voted for a proposal, any site that decides the slot decides on its entry.
pub proof fn decision_keeps_choice(
  slots: [Slot],
  owner: SiteId,
  chosen: Proposal,
  voters: Tally,
  site: SiteId,
) {
  require is_genuine(slots, owner), was_chosen(slots, chosen, voters), site < slots.size
  claim if slots[site].entry() is some(entry) { entry == chosen.entry }

  decision_is_grounded(slots, owner, site)
  choice_was_proposed(slots, owner, chosen, voters)
  only_the_owner_adds_commands(slots, owner, chosen)
  if slots[site].decision() is some(:chosen(other)) and voters_for(slots, site) is some(others) {
    if other.ballot.is_before(chosen.ballot) {
      choice_is_kept(slots, owner, other, others, chosen)
    } else {
      choice_is_kept(slots, owner, chosen, voters, other)
    }
  }
}

pub proof fn entries_agree(slots: [Slot], owner: SiteId, first: SiteId, second: SiteId) {
  require is_genuine(slots, owner), first < slots.size, second < slots.size
  claim if slots[first].entry() is some(one) and slots[second].entry() is some(other) {
    one == other
  }

  decision_is_grounded(slots, owner, first)
  holds_owners_command(slots, owner, second)
  if slots[first].decision() is some(:chosen(proposal))
      and voters_for(slots, first) is some(voters) {
    decision_keeps_choice(slots, owner, proposal, voters, second)
  }
}
