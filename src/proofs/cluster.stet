// The rules of the whole log, proved for real replicas in the worst surroundings: any site may take
// any action at any time, and any message that was ever sent may reach any site, any number of
// times or never. That covers every timeout, outage and wrong guess about who is silent.
import /src/executor { longer_log_extends }
import /src/outbox { Message }
import /src/protocol { Command, Note, Proposal, SiteCount, SiteId }
import /src/replica { Replica }
import /src/rotation { Turn, Turns, owner_of, turn_of }
import /src/slot {
  Action, Slot, decision_is_grounded, decision_keeps_choice, entries_agree, holds_owners_command,
  is_genuine, voters_for,
}
import /src/tally { Tally }

pub type Cluster { pub readonly replicas: List<Replica>, pub readonly sent: List<Message> = [] }
  claim is_cluster(@replicas)
  claim every message in @sent { is_authentic(@replicas, message) }

  // No site changes its mind about a slot.
  claim every method {
    @replicas.size == old @replicas.size and every site, before in old @replicas {
      every owner: SiteId, turn: Turn {
        if before.slot(owner, turn)?.entry() is some(entry) {
          @replicas[site].slot(owner, turn)?.entry() == entry
        }
      }
    }
  }

// These are all of the sites, and every note that any has heard was said by its author about that
// slot.
pub spec fn is_cluster(replicas: [Replica]) -> Bool {
  replicas.size >= 1 and every site, replica in replicas {
    replica.site == site
      and replica.site_count == replicas.size
      and every owner: SiteId, turn: Turn, note: Note {
        if replica.has_heard(owner, turn, note) { was_said(replicas, owner, turn, note) }
      }
  }
}

// Every note in the message was said by its author about that slot.
pub spec fn is_authentic(replicas: [Replica], message: Message) -> Bool {
  every owner: SiteId, turn: Turn, note: Note {
    if message.carries(owner, turn, note) { was_said(replicas, owner, turn, note) }
  }
}

pub spec fn was_said(replicas: [Replica], owner: SiteId, turn: Turn, note: Note) -> Bool {
  replicas.get(note.author) is some(author)
    and author.slot(owner, turn) is some(slot)
    and slot.journal.said.has(note.step)
}

pub fn Cluster.new(site_count: SiteCount) -> Cluster {
  Cluster { replicas: List.filled_by(site_count, site => Replica(site, site_count)) }
}

pub fn Cluster.act(edit self, site: SiteId, turns: Turns, action: Action) {
  @replicas[site].act(turns, action)
}

// Puts a site's letters on the network, which ignores who they're for.
pub fn Cluster.post(edit self, site: SiteId) {
  letters = @replicas[site].take_letters()
  @sent.append(letters.map(letter => letter.message))
}

pub fn Cluster.deliver(edit self, site: SiteId, index: Size) {
  @replicas[site].receive(@sent[index])
}

// Any replicas that have heard only what was said are a cluster, however they were driven.
pub spec fn Cluster.of(replicas: [Replica]) -> Cluster {
  require is_cluster(replicas)

  Cluster { replicas }
}

// A cluster stays one when a site is handed authentic messages, and what that site then sends is
// authentic too.
pub proof fn stays_a_cluster(
  before: [Replica],
  after: [Replica],
  site: SiteId,
  received: [Message],
) {
  require is_cluster(before), site < before.size, after.size == before.size
  require every other in 0..before.size { other == site or identical(after[other], before[other]) }
  require after[site].learns_only(before[site], received)
  require every message in received { is_authentic(before, message) }
  claim is_cluster(after)
  claim every message: Message {
    if is_authentic(before, message) or after[site].knows_all(message) {
      is_authentic(after, message)
    }
  }

  prove every owner: SiteId, turn: Turn, note: Note {
    if was_said(before, owner, turn, note) { was_said(after, owner, turn, note) }
  }
}

// No two sites disagree about a slot.
pub proof fn sites_agree(cluster: Cluster, first: SiteId, second: SiteId, slot: Size) {
  require first < cluster.replicas.size, second < cluster.replicas.size
  claim if cluster.replicas[first].decision_at(slot) is some(one)
      and cluster.replicas[second].decision_at(slot) is some(other) {
    one.entry() == other.entry()
  }

  owner = owner_of(slot, cluster.replicas.size)
  entries_agree(copies(cluster, owner, turn_of(slot, cluster.replicas.size)), owner, first, second)
}

// A slot holds only a blank, or the command that its owner suggested there.
pub proof fn slot_belongs_to_owner(cluster: Cluster, site: SiteId, slot: Size) {
  require site < cluster.replicas.size

  spec owner = slot % cluster.replicas.size
  spec turn = slot / cluster.replicas.size
  claim if cluster.replicas[site].decision_at(slot)?.entry() is some(:command(command)) {
    cluster.replicas[owner].suggestion(turn) == command
  }

  holds_owners_command(copies(cluster, owner, turn), owner, site)
}

// A slot is decided only by its owner's pass, or by a majority's votes.
pub proof fn decision_has_authority(cluster: Cluster, site: SiteId, slot: Size) {
  require site < cluster.replicas.size

  spec owner = slot % cluster.replicas.size
  spec turn = slot / cluster.replicas.size
  claim if cluster.replicas[site].decision_at(slot) == :passed {
    was_said(cluster.replicas, owner, turn, Note { author: owner, step: :announce(:passed) })
  }

  claim if cluster.replicas[site].decision_at(slot) is some(:chosen(proposal)) {
    voters_for(copies(cluster, owner, turn), site) is some(voters)
      and voters.is_majority_of(cluster.replicas.size)
      and every voter, has_voted in voters.has_answered {
        if has_voted {
          was_said(cluster.replicas, owner, turn, Note { author: voter, step: :vote(proposal) })
        }
      }
  }

  decision_is_grounded(copies(cluster, owner, turn), owner, site)
}

// Once a majority has voted for an entry, no revocation replaces it, even if nobody counted the
// votes.
pub proof fn commit_survives(
  cluster: Cluster,
  slot: Size,
  chosen: Proposal,
  voters: Tally,
  site: SiteId,
) {
  require site < cluster.replicas.size, voters.is_majority_of(cluster.replicas.size)

  spec owner = slot % cluster.replicas.size
  spec turn = slot / cluster.replicas.size

  require every voter, has_voted in voters.has_answered {
    if has_voted {
      was_said(cluster.replicas, owner, turn, Note { author: voter, step: :vote(chosen) })
    }
  }

  claim if cluster.replicas[site].decision_at(slot) is some(decision) {
    decision.entry() == chosen.entry
  }

  decision_keeps_choice(copies(cluster, owner, turn), owner, chosen, voters, site)
}

// A site that's further along has executed the same commands in the same order, and then perhaps
// more.
pub proof fn sites_execute_alike(cluster: Cluster, behind: SiteId, ahead: SiteId) {
  require behind < cluster.replicas.size, ahead < cluster.replicas.size

  spec shorter = cluster.replicas[behind].executor
  spec longer = cluster.replicas[ahead].executor

  require shorter.entries.size <= longer.entries.size

  claim shorter.executed.is_prefix_of(longer.executed)

  prove every slot in 0..shorter.entries.size { shorter.entries[slot] == longer.entries[slot] } by {
    sites_agree(cluster, behind, ahead, slot)
  }

  longer_log_extends(shorter.entries, longer.entries)
}

// Each site's copy of one slot. A site that hasn't heard of the slot has a new one.
spec fn copies(cluster: Cluster, owner: SiteId, turn: Turn) -> [Slot] {
  require owner < cluster.replicas.size
  claim is_genuine(result, owner)

  cluster.replicas.map(
    replica => replica.slot(owner, turn) else Slot(replica.site, owner, replica.site_count)
  )
}
