// The last resort when a majority is held up. A site that comes and goes may never count as silent,
// or may be left to do the revoking and never do it. So this asks only whether the log is moving.
//
// Time is cut into shifts. In each, every site is on duty for a different peer, and revokes any of
// that peer's turns that a majority has waited too long for. A shift's ballots outrank all earlier
// ones, and nobody may overtake them until it's over. So a site that can talk to a majority
// finishes the job in its shift, and one that can't wastes only that shift. All follow the fastest
// clock.
//
// policy.stet has the timings, and adds up how long a majority can wait.
import ./policy { beats_of_grace, beats_per_sample, beats_per_shift, beats_per_trip }
import ./protocol { SiteCount, SiteId }
import ./slot { Rounds }

// Each shift has this many rounds. Its last is for the sites on duty.
const rounds_per_shift = 1000

// What a site says with each heartbeat.
pub data Pulse {
  clock: Duration,
  held_before: Size,  // It has waited too long for some slot before this one.
}

// This site has to revoke that owner's undecided slots before `end_slot`.
pub data Duty { owner: SiteId, end_slot: Size, rounds: Rounds }

data Peer {
  held_before: Size = 0,
  // Its latest heartbeats to arrive, as a ring.
  beats: [Size; beats_per_sample] = [0; beats_per_sample],
}

// How many of its heartbeats in the latest sample arrived. The sample ends a trip ago, since newer
// ones may still be on their way.
fn Peer.beats_heard(self, beat: Size) -> Size {
  @beats.count(each => beat - each <= beats_per_sample + beats_per_trip)
}

pub type Shifts {
  site: SiteId,
  heartbeat: Duration,
  peers: List<Peer>,
  frontiers: Deque<Size> = Deque(),  // This site's, at each heartbeat of the grace.
  lead: Duration = 0s,               // How far the fastest clock is ahead of this site's.
  current: Size = 0,                 // The shift of its latest heartbeat.
}

pub fn Shifts.new(site: SiteId, site_count: SiteCount, heartbeat: Duration) -> Shifts {
  Shifts { site, heartbeat, peers: List.filled(site_count, Peer {}) }
}

pub fn Shifts.pulse(self, now: Duration) -> Pulse {
  Pulse { clock: now + @lead, held_before: @peers[@site].held_before }
}

pub fn Shifts.hear(edit self, from: SiteId, pulse: Pulse, now: Duration) {
  @lead = max(@lead, pulse.clock - now)
  edit peer = @peers[from]
  peer.held_before = max(peer.held_before, pulse.held_before)
  beat = pulse.clock / @heartbeat
  peer.beats[beat % beats_per_sample] = max(peer.beats[beat % beats_per_sample], beat)
}

// Call this or `forget_progress` at each heartbeat, with how far the site has got.
pub fn Shifts.note_progress(edit self, frontier: Size, next_slot: Size) {
  @frontiers.push_back(frontier)
  grace = beats_of_grace(@peers.size)
  if @frontiers.size > grace and @frontiers.pop_front() is some(due) and next_slot < due {
    @peers[@site].held_before = due
  }
}

// A site that hears no majority can't blame a slot's owner for the wait.
pub fn Shifts.forget_progress(edit self) { @frontiers.clear() }

// Call this at each heartbeat. It returns a duty only at the first of a shift.
pub fn Shifts.advance(edit self, now: Duration) -> Duty? {
  shift = @beat(now) / beats_per_shift
  if replace(edit @current, shift) == shift or @peers.size == 1 { return none }

  Duty {
    owner: (@site + 1 + shift % (@peers.size - 1)) % @peers.size,

    // It takes a majority's word, or a site with bad links could displace a healthy one's commands.
    end_slot: reached_by_majority(@peers.map(peer => peer.held_before)),
    rounds: Rounds { first: @duty_round(), last: @duty_round() },
  }
}

// Roughly how likely a duty is to finish in one shift, which takes four trips. With no loss it's 1.
// A site does its duty only this often, or on a lossy network each ballot would be overtaken before
// its retries got through.
pub fn Shifts.chance_to_finish(self, now: Duration) -> F64 {
  var heard = @peers.map(peer => peer.beats_heard(@beat(now)))
  heard[@site] = beats_per_sample
  (F64(reached_by_majority(heard)) / F64(beats_per_sample)).powi(4)
}

// For any revocation but a duty.
pub fn Shifts.ordinary_rounds(self) -> Rounds { Rounds { first: 0, last: @duty_round() - 1 } }

fn Shifts.beat(self, now: Duration) -> Size { (now + @lead) / @heartbeat }

fn Shifts.duty_round(self) -> Size { (@current + 1) * rounds_per_shift }

// The most that more than half of the values reach.
fn reached_by_majority(values: [Size]) -> Size { values.sorted()[(values.size - 1) / 2] }
