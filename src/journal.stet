// All that one site has said and heard about one slot. Only proofs read it, so it takes no memory.
import ./protocol { Ballot, Entry, Note, Proposal, SiteId, Step }
import ./tally { Tally }

// Why a revocation proposed what it did: the sites that promised, and the latest vote among them.
pub data Grounds { proposal: Proposal, promisers: Tally, latest: Proposal? }

pub data Journal {
  said: ProofOnly<List<Step>> = proof_only([]),
  heard: ProofOnly<List<Note>> = proof_only([]),
  grounds: ProofOnly<List<Grounds>> = proof_only([]),
  voters: ProofOnly<Tally?> = proof_only(none),  // Those that it counted, if it announced a choice.
}

pub fn Journal.say(edit self, site: SiteId, step: Step) -> Note {
  @said = proof_only(@said + [step])
  Note { author: site, step }
}

pub fn Journal.hear(edit self, note: Note) { @heard = proof_only(@heard + [note]) }

pub spec fn Journal.heard_step(self, step: Step) -> Bool {
  any note in @heard { note.step == step }
}

// Each of these sites voted for the proposal.
pub spec fn Journal.heard_votes(self, voters: Tally, proposal: Proposal) -> Bool {
  every site, has_answered in voters.has_answered {
    if has_answered { @heard.has(Note { author: site, step: :vote(proposal) }) }
  }
}

// Each of these sites promised the ballot, and `latest` is the latest vote that any reported.
pub spec fn Journal.heard_promises(
  self,
  promisers: Tally,
  ballot: Ballot,
  latest: Proposal?,
) -> Bool {
  (latest is none or @heard_step(:promise(ballot, latest)))
    and every site, has_answered in promisers.has_answered {
      if has_answered {
        any note in @heard {
          note.author == site and is_promise(note.step, ballot, latest)
        }
      }
    }
}

// The step promises this ballot, and reports no vote that's later than `latest`.
pub spec fn is_promise(step: Step, ballot: Ballot, latest: Proposal?) -> Bool {
  step is :promise(promised, last_vote)
    and promised == ballot
    and if last_vote is some(vote) { reaches(latest, vote.ballot) }
}

// There's a vote, and it's in this ballot or a later one.
pub spec fn reaches(vote: Proposal?, ballot: Ballot) -> Bool {
  vote is some(proposal) and not proposal.ballot.is_before(ballot)
}

pub spec fn Journal.justifies(self, grounds: Grounds, site_count: Int) -> Bool {
  grounds.promisers.is_majority_of(site_count)
    and @heard_promises(grounds.promisers, grounds.proposal.ballot, grounds.latest)
    and grounds.proposal.entry == (grounds.latest?.entry else Entry.blank)
}
