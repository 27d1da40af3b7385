// Why each command waited, as its own site knew it.
import ./protocol { Command }
import ./region { Region }
import ./replica { Replica }
import ./rotation { slot_number }
import ./simulation { Simulation }

pub data Story {
  command: Command,
  submitted: Duration,
  slot: Size?,         // The latest that it was given.
  decided: Duration?,  // From submission until that slot was known to hold it.
  wait: Duration?,     // From submission until it executed.
  held_by: Size?,      // The earlier slot that kept it from executing once it was decided.
  is_expired: Bool,
}

// Every submitted command, by time, then site, then number.
pub fn stories(simulation: Simulation) -> List<Story> {
  var all = simulation.regions.flat_map(region => stories_in(region))
  all.sort_by(story => (story.submitted, story.command.origin, story.command.number))
  all
}

fn stories_in(region: Region) -> List<Story> {
  replica = region.site.replica
  slots = latest_slots(replica, region.requests.size)
  times = region.decision_times()
  held_by = holders(times)
  expired = region.site.expired()
  var all = List<Story>()
  for index, request in region.requests {
    command = Command { origin: replica.site, number: index + 1 }
    var story = Story {
      command,
      submitted: request.submitted,
      slot: slots[index],
      decided: none,
      wait: request.wait,
      held_by: none,
      is_expired: expired.has(command),
    }

    if slots[index] is some(slot) and replica.decision_at(slot)?.entry() == :command(command) {
      story.decided = (times[slot] else panic("every decision is timed")) - request.submitted
      story.held_by = held_by[slot]
    }

    all.push(story)
  }

  all
}

// Command n is at index n - 1. A site uses its turns in order, so the last one found is the latest.
fn latest_slots(replica: Replica, submitted: Size) -> List<Size?> {
  var slots: List<Size?> = List.filled(submitted, none)
  for turn in 0..replica.turns_known(replica.site) {
    command = replica.suggestion(turn) else continue
    slots[command.number - 1] = slot_number(replica.site, turn, replica.site_count)
  }

  slots
}

// Given when a site learned each slot's decision, returns the earlier slot that held each one up.
// A slot executes as soon as it and all before it are known, so only one learned later can hold it.
fn holders(times: [Duration?]) -> List<Size?> {
  claim result.size == times.size
  claim every slot, holder in result { is_holder(times, slot, holder) }

  // No slot is blamed unless it's earlier, and was still missing when the held one was decided.
  claim every slot, holder in result {
    if holder is some(blamed) {
      blamed < slot
        and times[slot] is some(decided)
        and not (times[blamed] is some(at) and at <= decided)
    }
  }

  var held_by = List<Size?>(), last: Size = 0
  for slot, time in times {
    invariant if slot == 0 { last == 0 } else { is_learned_last(times, slot, last) }

    held_by.push(if is_later(times[last], time) { last } else { none })
    if is_later(time, times[last]) { last = slot }
  }

  held_by
}

spec fn is_holder(times: [Duration?], slot: Int, holder: Size?) -> Bool {
  0 <= slot < times.size and match holder {
    some(last) => is_learned_last(times, slot, last) and is_later(times[last], times[slot])
    none => every earlier in 0..slot { not is_later(times[earlier], times[slot]) }
  }
}

// Of the slots before `end`, none was learned after `last`, and no lower one ties with it.
spec fn is_learned_last(times: [Duration?], end: Int, last: Int) -> Bool {
  0 <= last < end <= times.size
    and (every slot in 0..end { not is_later(times[slot], times[last]) })
    and (every slot in 0..last { is_later(times[last], times[slot]) })
}

// A decision that's still unknown counts as later than any that's known.
fn is_later(one: Duration?, other: Duration?) -> Bool {
  claim result == (other is some(known) and not (one is some(at) and at <= known))

  earlier = other else return false
  (one else return true) > earlier
}
