const heartbeat = 10ms
const shift_length = 70ms

fn Shifts.duty_in(edit self, shift: Int) -> Duty {
  @advance(shift_length * shift) else panic("a shift has begun")
}

test "one site at a time is on duty for an owner, and all of its peers take turns" {
  site_count = each(2..=8)
  var sites = List.filled_by(site_count, id => Shifts(id, site_count, heartbeat))
  var pairs = Set<(SiteId, SiteId)>()
  for shift in 1..site_count {
    var owners = Set<SiteId>()
    for id in 0..site_count {
      owner = sites[id].duty_in(shift).owner
      expect owner != id
      owners.add(owner)
      pairs.add((id, owner))
    }

    expect owners.size == site_count
  }

  expect pairs.size == site_count * (site_count - 1)
}

test "a duty comes once in a shift, and never to a site with no peers" {
  var shifts = Shifts(0, 3, heartbeat), alone = Shifts(0, 1, heartbeat), beats = List<Int>()
  for beat in 0..22 {
    if shifts.advance(heartbeat * beat) is not none { beats.push(beat) }
    expect alone.advance(heartbeat * beat) is none
  }

  expect beats == [7, 14, 21]
}

test "a duty outranks every other revocation until its shift is over" {
  var shifts = Shifts(0, 3, heartbeat)
  rounds = shifts.duty_in(5).rounds
  expect shifts.ordinary_rounds().last < rounds.first
  _ = shifts.duty_in(6)
  expect shifts.ordinary_rounds().last > rounds.last
}

test "a site is held up once a slot has outlasted the grace, while it heard a majority" {
  (site_count, grace) = each((3, 30), (4, 30), (5, 23), (6, 23), (7, 16), (26, 16))
  var shifts = Shifts(0, site_count, heartbeat)
  for _ in 0..grace { shifts.note_progress(frontier: 5, next_slot: 4) }
  shifts.forget_progress()
  for _ in 0..grace { shifts.note_progress(frontier: 5, next_slot: 4) }
  shifts.note_progress(frontier: 9, next_slot: 5)
  expect shifts.pulse(0s).held_before == 0

  for _ in 1..grace { shifts.note_progress(frontier: 12, next_slot: 8) }
  expect shifts.pulse(0s).held_before == 0
  shifts.note_progress(frontier: 12, next_slot: 8)
  expect shifts.pulse(0s).held_before == 9
}

test "a duty reaches only as far as a majority has been held up, in whatever order it hears" {
  var shifts = Shifts(0, 4, heartbeat)
  for (from, held_before) in [(1, 30), (2, 20), (2, 5)] {
    shifts.hear(from, Pulse { clock: 0s, held_before }, 0s)
  }

  expect shifts.duty_in(1).end_slot == 0
  shifts.hear(3, Pulse { clock: 0s, held_before: 40 }, 0s)
  expect shifts.duty_in(2).end_slot == 20
}

test "sites whose clocks disagree keep the shifts of the fastest" {
  var slow = Shifts(0, 3, heartbeat), fast = Shifts(1, 3, heartbeat)
  slow.hear(1, fast.pulse(1h), 0s)
  fast.hear(0, Pulse { clock: 0s, held_before: 0 }, 1h)
  expect slow.pulse(1s).clock == 1h + 1s and fast.pulse(1h + 1s).clock == 1h + 1s
  _ = slow.advance(1s)
  _ = fast.advance(1h + 1s)
  expect slow.ordinary_rounds() == fast.ordinary_rounds()
}

// Site 0 of three, at its 40th heartbeat. It has heard these heartbeats of site 1's, and no others.
fn chance_after(beats: [Int]) -> F64 {
  var shifts = Shifts(0, 3, heartbeat)
  for beat in beats {
    shifts.hear(1, Pulse { clock: heartbeat * beat, held_before: 0 }, 400ms)
  }

  shifts.chance_to_finish(400ms)
}

test "a duty is certain if a majority's heartbeats all arrive, however late or out of order" {
  beats = List.filled_by(each(38, 39, 40, 41), beat => beat)
  expect chance_after(beats) == 1.0 and chance_after(beats.reversed()) == 1.0
}

test "a duty is rare if heartbeats are lost, however often the rest are repeated" {
  odd = List.filled_by(20, index => index * 2 + 1)
  expect chance_after(odd) == 1.0 / 16.0 and chance_after(odd + odd) == 1.0 / 16.0
  expect chance_after(List.filled_by(22, beat => beat)) == 0.0
}
