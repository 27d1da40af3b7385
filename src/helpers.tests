// Commands that all the tests share, and helpers for those that drive replicas by hand.
import ./history { Account }
import ./outbox { Letter, Message }
import ./protocol { Command, SiteId }
import ./replica { Replica }
import ./rotation { Turn, Turns }
import ./slot { Rounds }

// Site 0's clients order tea, and site 2's order toast.
pub const tea = Command { origin: 0, number: 1 }
pub const more_tea = Command { origin: 0, number: 2 }
pub const toast = Command { origin: 2, number: 1 }
pub const more_toast = Command { origin: 2, number: 2 }

pub const any_round = Rounds { first: 0, last: 1 << 56 }

pub fn three_replicas() -> List<Replica> { List.filled_by(3, site => Replica(site, 3)) }

pub fn one_turn(owner: SiteId, turn: Turn) -> Turns { Turns { owner, start: turn, end: turn + 1 } }

// Delivers letters among some sites until they stop, and returns all that they said.
pub fn talk(edit replicas: List<Replica>, group: [SiteId]) -> List<Message> {
  var said = List<Message>()
  loop {
    var letters = List<Letter>()
    for site in group { letters.append(replicas[site].take_letters()) }
    if letters.is_empty() { return said }

    for letter in letters {
      said.push(letter.message)
      for site in group.filter(site => letter.audience.includes(site)) {
        replicas[site].receive(letter.message)
      }
    }
  }
}

// The highest number that a replica has suggested, or 0.
pub fn last_number(replica: Replica) -> Size {
  var last: Size = 0
  for turn in 0..replica.turns_known(replica.site) {
    if replica.suggestion(turn) is some(command) { last = max(last, command.number) }
  }

  last
}

// A true account of each replica, whose clients submitted just what it has suggested. A bare
// replica never proposes a command again, so none is said to hear a majority.
pub fn accounts_of(replicas: [Replica]) -> List<Account> {
  replicas.map(replica => Account {
    replica,
    executed: replica.executor.executed,
    submitted: last_number(replica),
    queued: [],
    expired: [],
    hears_majority: false,
  })
}
