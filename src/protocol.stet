// What sites say to each other about one slot of the log.

// Sites are numbered from 0.
pub type SiteId = Size
pub type SiteCount = Size where it >= 1

// A command is named by the site where it was first submitted, and its number there.
pub data Command { origin: SiteId, number: Size }

pub type Entry = blank | command(Command)

// Round 0 belongs to the slot's owner. Any site may lead a later round, to revoke the slot.
pub data Ballot { round: Size, leader: SiteId }

pub fn Ballot.is_before(self, other: Ballot) -> Bool {
  @round < other.round or (@round == other.round and @leader < other.leader)
}

pub data Proposal { ballot: Ballot, entry: Entry }

pub type Decision =
  | passed            // The owner gave up its turn.
  | chosen(Proposal)  // A majority voted for this.

pub fn Decision.entry(self) -> Entry {
  match self {
    :passed => :blank
    :chosen(proposal) => proposal.entry
  }
}

pub type Step =
  | prepare(Ballot)             // Promise to ignore earlier ballots, and tell me your last vote.
  | promise(Ballot, Proposal?)  // I promise, and this was my last vote.
  | propose(Proposal)           // Vote for this.
  | vote(Proposal)              // I vote for it.
  | refuse(Ballot)              // I can't, since I've promised this later ballot.
  | ask                         // Has this slot been decided?
  | announce(Decision)          // It has.

// The answer to a request goes back to its author. Any other step is for every site.
pub fn Step.is_request(self) -> Bool { self is :prepare(_) | :propose(_) | :ask }

// A step and who took it. An announcement keeps its author when another site passes it on.
pub data Note { author: SiteId, step: Step }
