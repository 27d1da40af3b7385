// One site's part in deciding one slot.
//
// This is Paxos with two shortcuts, which both come from the rule that only the owner can put a
// command in a slot. The owner proposes in round 0 without preparing, and it can decide on a blank
// without asking anyone. A revocation is an ordinary later round, which proposes a blank unless it
// finds a vote.
part proofs/one_slot

import ./journal { Grounds, Journal, reaches }
import ./protocol { Ballot, Command, Decision, Entry, Note, Proposal, SiteCount, SiteId }
import ./tally { Tally, majorities_overlap }

type Phase =
  | preparing(Proposal?)  // Holds the latest vote that a promise has reported.
  | proposing(Entry)

// A ballot that this site leads, with the sites that have answered its current phase.
data Attempt { ballot: Ballot, phase: Phase, tally: Tally }

pub data Announcement { author: SiteId, decision: Decision }

// The rounds in which a site may lead a revocation, from `first` to `last` inclusive.
pub data Rounds { first: Size, last: Size }

// What a site can do without being asked.
pub type Action = suggest(Command) | pass | revoke(Rounds) | repeat | ask

pub type Slot {
  pub readonly site: SiteId,
  pub readonly owner: SiteId,
  pub readonly site_count: SiteCount,
  pub readonly suggestion: Command? = none,  // Only the owner has one.
  pub readonly announcement: Announcement? = none,
  promised: Ballot,
  last_vote: Proposal? = none,
  attempt: Attempt? = none,
  pub readonly journal: Journal = Journal {},
}
  claim @site < @site_count and @owner < @site_count

  // It votes only for what was proposed, and remembers its latest vote.
  claim every step in @journal.said {
    if step is :vote(proposal) {
      @journal.heard_step(:propose(proposal)) and reaches(@last_vote, proposal.ballot)
    }
  }
  claim if @last_vote is some(vote) {
    @journal.said.has(:vote(vote)) and not @promised.is_before(vote.ballot)
  }

  // A promise reports the latest vote before its ballot, and no such vote is cast afterward.
  claim every step in @journal.said {
    if step is :promise(ballot, reported) {
      not @promised.is_before(ballot)
        and if reported is some(vote) {
          @journal.said.has(:vote(vote)) and vote.ballot.is_before(ballot)
        }
    }
  }
  claim every step in @journal.said {
    every other in @journal.said {
      if step is :promise(ballot, reported)
          and other is :vote(vote)
          and vote.ballot.is_before(ballot) {
        reaches(reported, vote.ballot)
      }
    }
  }

  // It proposes only in its own ballots, and only one entry in each.
  claim every step in @journal.said {
    if step is :propose(proposal) {
      proposal.ballot.leader == @site and proposal.ballot.round <= @promised.round
    }
  }
  claim every step in @journal.said {
    every other in @journal.said {
      if step is :propose(first) and other is :propose(second) and first.ballot == second.ballot {
        first.entry == second.entry
      }
    }
  }

  // Round 0 is for the owner's command. In later rounds, a majority's promises settle the entry.
  claim every step in @journal.said {
    if step is :propose(proposal) {
      if proposal.ballot.round == 0 {
        @site == @owner and proposal.entry is :command(command) and @suggestion == command
      } else {
        any grounds in @journal.grounds { grounds.proposal == proposal }
      }
    }
  }
  claim every grounds in @journal.grounds { @journal.justifies(grounds, @site_count) }

  // An attempt counts only the answers that it has heard.
  claim if @attempt is some(attempt) {
    @announcement is none
      and attempt.ballot.leader == @site
      and attempt.ballot.round <= @promised.round
      and attempt.tally.has_answered.size == @site_count
  }
  claim if @attempt is some(attempt) and attempt.phase is :preparing(latest) {
    attempt.ballot.round > 0
      and @journal.heard_promises(attempt.tally, attempt.ballot, latest)
      and every step in @journal.said {
        if step is :propose(proposal) { proposal.ballot.round < attempt.ballot.round }
      }
  }
  claim if @attempt is some(attempt) and attempt.phase is :proposing(entry) {
    @journal.said.has(:propose(Proposal { ballot: attempt.ballot, entry }))
      and @journal.heard_votes(attempt.tally, Proposal { ballot: attempt.ballot, entry })
  }

  // It announces only its own pass, or what a majority has voted for.
  claim every step in @journal.said {
    if step is :announce(decision) {
      @announcement is not none and match decision {
        :passed => @site == @owner and @suggestion is none
        :chosen(proposal) => @journal.voters is some(voters)
          and voters.is_majority_of(@site_count)
          and @journal.heard_votes(voters, proposal)
      }
    }
  }
  claim if @announcement is some(known) {
    @knows(Note { author: known.author, step: :announce(known.decision) })
  }

// Nothing that was said or heard is forgotten, and a suggestion or a decision is final.
pub spec fn Slot.keeps(self, before: Slot) -> Bool {
  @site == before.site
    and @owner == before.owner
    and @site_count == before.site_count
    and (every step in before.journal.said { @journal.said.has(step) })
    and (every note in before.journal.heard { @journal.heard.has(note) })
    and (before.suggestion is none or @suggestion == before.suggestion)
    and (before.announcement is none or @announcement == before.announcement)
}

// The site has either said this or heard it.
pub spec fn Slot.knows(self, note: Note) -> Bool {
  @journal.heard.has(note) or (note.author == @site and @journal.said.has(note.step))
}

pub fn Slot.new(site: SiteId, owner: SiteId, site_count: SiteCount) -> Slot {
  require site < site_count and owner < site_count

  Slot { site, owner, site_count, promised: Ballot { round: 0, leader: owner } }
}

pub fn Slot.is_decided(self) -> Bool { @announcement is not none }

pub fn Slot.decision(self) -> Decision? { @announcement?.decision }

// What the slot holds, or none if this site doesn't know yet.
pub fn Slot.entry(self) -> Entry? { (try @announcement).decision.entry() }

// True if this site owns the slot, and may still pass it.
fn Slot.is_unused(self) -> Bool {
  @site == @owner and @suggestion is none and @announcement is none
}

fn Slot.is_leading(self) -> Bool { @attempt?.ballot == @promised }

// Returns what to tell every site, or none if the slot doesn't allow this action.
pub fn Slot.act(edit self, action: Action) -> Note? {
  claim @keeps(old self) and @journal.heard == old @journal.heard
  claim @suggestion == old @suggestion or (action is :suggest(command) and @suggestion == command)
  claim if result is some(sent) { @knows(sent) }

  match action {
    :suggest(command) => @suggest(command)
    :pass => @pass()
    :revoke(rounds) => @revoke(rounds)
    :repeat => @repeat()
    :ask => @ask()
  }
}

// Proposes the owner's command. Returns none if the slot is used, or is being revoked.
fn Slot.suggest(edit self, command: Command) -> Note? {
  if not @is_unused() or @promised.round > 0 { return none }
  ballot = Ballot { round: 0, leader: @site }
  @suggestion = command
  @attempt = Attempt { ballot, phase: :proposing(:command(command)), tally: Tally(@site_count) }
  @journal.say(@site, :propose(Proposal { ballot, entry: :command(command) }))
}

// Gives up an unused slot. No vote is needed, since a revocation could only find a blank too.
fn Slot.pass(edit self) -> Note? {
  if not @is_unused() { return none }
  @announcement = Announcement { author: @site, decision: :passed }
  @attempt = none
  @journal.say(@site, :announce(:passed))
}

// Starts a ballot in one of these rounds that's later than any this site has seen, unless the slot
// is decided, or this site already leads the latest ballot and that's in one of them.
fn Slot.revoke(edit self, rounds: Rounds) -> Note? {
  claim if result?.step is some(:prepare(ballot)) { rounds.first <= ballot.round <= rounds.last }

  if @announcement is not none { return none }
  if @is_leading() and @promised.round >= rounds.first { return none }

  round = max(@promised.round + 1, rounds.first)
  if round > rounds.last { return none }

  ballot = Ballot { round, leader: @site }
  @promised = ballot
  @attempt = Attempt { ballot, phase: :preparing(none), tally: Tally(@site_count) }
  @journal.say(@site, :prepare(ballot))
}

// Repeats the request that this site is waiting on, unless a later ballot has overtaken it.
fn Slot.repeat(edit self) -> Note? {
  if not @is_leading() { return none }
  attempt = try @attempt
  match attempt.phase {
    :preparing(_) => @journal.say(@site, :prepare(attempt.ballot))
    :proposing(entry) => @journal.say(@site, :propose(Proposal { ballot: attempt.ballot, entry }))
  }
}

// Asks whether another site knows the decision, unless this one does.
fn Slot.ask(edit self) -> Note? {
  if @announcement is not none { return none }
  @journal.say(@site, :ask)
}

// Handles a note from any site, including this one, and returns what to send because of it.
pub fn Slot.receive(edit self, note: Note) -> Note? {
  claim @keeps(old self) and @journal.heard == old @journal.heard + [note]
  claim @suggestion == old @suggestion
  claim if result is some(sent) { @knows(sent) }

  @journal.hear(note)
  if @announcement is some(known) {
    if not note.step.is_request() { return none }
    return Note { author: known.author, step: :announce(known.decision) }
  }

  match note.step {
    :prepare(ballot) => @on_prepare(ballot)
    :promise(ballot, last_vote) => @on_promise(note.author, ballot, last_vote)
    :propose(proposal) => @on_propose(proposal)
    :vote(proposal) => @on_vote(note.author, proposal)
    :refuse(ballot) => {
      if @promised.is_before(ballot) { @promised = ballot }
      none
    }
    :ask => none
    :announce(decision) => {
      @announcement = Announcement { author: note.author, decision }
      @attempt = none
      none
    }
  }
}

fn Slot.on_prepare(edit self, ballot: Ballot) -> Note? {
  if ballot.is_before(@promised) { return @journal.say(@site, :refuse(@promised)) }

  // A late copy can arrive after this site has voted in the same ballot.
  if @last_vote is some(vote) and not vote.ballot.is_before(ballot) { return none }
  @promised = ballot
  @journal.say(@site, :promise(ballot, @last_vote))
}

fn Slot.on_propose(edit self, proposal: Proposal) -> Note? {
  proved require @journal.heard_step(:propose(proposal))

  if proposal.ballot.is_before(@promised) { return @journal.say(@site, :refuse(@promised)) }
  @promised = proposal.ballot
  @last_vote = proposal
  @journal.say(@site, :vote(proposal))
}

fn Slot.on_promise(edit self, author: SiteId, ballot: Ballot, last_vote: Proposal?) -> Note? {
  proved require @journal.heard.has(Note { author, step: :promise(ballot, last_vote) })

  edit attempt = @attempt else return none
  :preparing(so_far) = attempt.phase else return none
  if ballot != attempt.ballot { return none }

  latest = later_vote(so_far, last_vote)
  attempt.phase = :preparing(latest)
  attempt.tally.add(author)
  if not attempt.tally.is_majority() { return none }

  // The latest vote may already have been chosen, so it has to be kept.
  entry = latest?.entry else Entry.blank
  spec grounds = Grounds { proposal: Proposal { ballot, entry }, promisers: attempt.tally, latest }
  @journal.grounds = proof_only(@journal.grounds + [grounds])
  @attempt = Attempt { ballot, phase: :proposing(entry), tally: Tally(@site_count) }
  @journal.say(@site, :propose(Proposal { ballot, entry }))
}

fn Slot.on_vote(edit self, author: SiteId, proposal: Proposal) -> Note? {
  proved require @journal.heard.has(Note { author, step: :vote(proposal) })

  edit attempt = @attempt else return none
  if proposal.ballot != attempt.ballot or attempt.phase != :proposing(proposal.entry) {
    return none
  }

  attempt.tally.add(author)
  if not attempt.tally.is_majority() { return none }

  @journal.voters = proof_only(attempt.tally)
  @announcement = Announcement { author: @site, decision: :chosen(proposal) }
  @attempt = none
  @journal.say(@site, :announce(:chosen(proposal)))
}

fn later_vote(first: Proposal?, second: Proposal?) -> Proposal? {
  known = first else return second
  if second is some(other) and known.ballot.is_before(other.ballot) { second } else { first }
}
