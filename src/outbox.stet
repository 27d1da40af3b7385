// Collects what a site has to send, and joins notes about consecutive turns into one message.
// That's how a whole range is passed or revoked by a few messages.
import ./protocol { Note, SiteId }
import ./rotation { Turn, Turns }

// The same note, about each of some turns.
pub data Message { turns: Turns, note: Note }

pub spec fn Message.carries(self, owner: SiteId, turn: Turn, note: Note) -> Bool {
  @note == note and @turns.owner == owner and @turns.start <= turn < @turns.end
}

pub type Audience = everyone | one(SiteId)

pub fn Audience.includes(self, site: SiteId) -> Bool { self == :everyone or self == :one(site) }

pub data Letter { audience: Audience, message: Message }

pub data Outbox { letters: List<Letter> = [] }

pub spec fn Outbox.carries(self, owner: SiteId, turn: Turn, note: Note) -> Bool {
  any letter in @letters { letter.message.carries(owner, turn, note) }
}

pub fn Outbox.add(edit self, audience: Audience, owner: SiteId, turn: Turn, note: Note) {
  // Joining never makes a message say something about a turn that it wasn't given.
  claim every any_owner: SiteId, any_turn: Turn, any_note: Note {
    if @carries(any_owner, any_turn, any_note) {
      (old self).carries(any_owner, any_turn, any_note)
        or (any_owner == owner and any_turn == turn and any_note == note)
    }
  }

  if edit @letters.last() is some(last) and last.is_continued_by(audience, owner, turn, note) {
    last.message.turns.end = turn + 1
    return
  }

  turns = Turns { owner, start: turn, end: turn + 1 }
  @letters.push(Letter { audience, message: Message { turns, note } })
}

fn Letter.is_continued_by(self, audience: Audience, owner: SiteId, turn: Turn, note: Note) -> Bool {
  @audience == audience
    and @message.note == note
    and @message.turns.owner == owner
    and @message.turns.end == turn
}
