import ./helpers { any_round, tea }

// One slot at each of three sites. Site 0 owns it.
fn three_sites() -> List<Slot> { List.filled_by(3, site => Slot(site, 0, 3)) }

// Delivers a request to some sites and their answers to its author, and returns what that says
// next.
fn exchange(edit sites: List<Slot>, request: Note?, reached: [SiteId]) -> Note? {
  note = request else panic("there's no request to deliver")
  var next: Note? = none
  for site in reached {
    answer = sites[site].receive(note) else continue
    next = sites[note.author].receive(answer) else next
  }

  next
}

// Runs both phases of a revocation among some sites.
fn revoke_among(edit sites: List<Slot>, leader: SiteId, reached: [SiteId]) {
  prepare = sites[leader].revoke(any_round)
  proposal = exchange(edit sites, prepare, reached)
  _ = exchange(edit sites, proposal, reached)
}

test "the owner's command is decided once a majority has voted" {
  var sites = three_sites()
  proposal = sites[0].suggest(tea)
  expect exchange(edit sites, proposal, [0, 0]) is none
  expect sites[0].entry() is none

  announcement = exchange(edit sites, proposal, [1])
  _ = exchange(edit sites, announcement, [2])
  expect sites.map(slot => slot.entry()) == [Entry.command(tea), none, Entry.command(tea)]
}

test "only the owner can suggest or pass, and only once" {
  var sites = three_sites()
  expect sites[1].suggest(tea) is none and sites[1].pass() is none

  if each(true, false) {
    expect sites[0].suggest(tea) is not none
  } else {
    expect sites[0].pass() is not none
  }

  expect sites[0].suggest(tea) is none and sites[0].pass() is none
}

test "a pass needs no votes, and any site that knows of it can tell another" {
  var sites = three_sites()
  pass = sites[0].pass()
  _ = exchange(edit sites, pass, [1])
  question = sites[2].ask()
  _ = exchange(edit sites, question, [1])
  expect sites.all(slot => slot.decision() == Decision.passed)
}

test "one site can't revoke a slot by itself" {
  var sites = three_sites()
  prepare = sites[1].revoke(any_round)
  expect exchange(edit sites, prepare, [1, 1]) is none
}

test "a revocation keeps a command that was committed behind its back" {
  var sites = three_sites()
  proposal = sites[0].suggest(tea)
  _ = exchange(edit sites, proposal, [0, 2])
  revoke_among(edit sites, 1, [1, 2])
  expect sites[0].entry() == Entry.command(tea) and sites[1].entry() == Entry.command(tea)
}

test "a revocation displaces a command that only its owner voted for" {
  var sites = three_sites()
  proposal = sites[0].suggest(tea)
  _ = exchange(edit sites, proposal, [0])
  revoke_among(edit sites, 1, [1, 2])
  expect sites[1].entry() == Entry.blank

  // The owner is refused, and its own later ballot prefers the blank to its older vote.
  expect exchange(edit sites, proposal, [2]) is none
  expect sites[0].repeat() is none
  revoke_among(edit sites, 0, [0, 2])
  expect sites[0].entry() == Entry.blank
}

test "a request is repeated until the slot is decided" {
  var sites = three_sites()
  prepare = sites[1].revoke(any_round)
  expect sites[1].repeat() == prepare and sites[1].revoke(any_round) is none
  proposal = exchange(edit sites, prepare, [1, 2])
  expect sites[1].repeat() == proposal
  _ = exchange(edit sites, proposal, [1, 2])
  expect sites[1].repeat() is none and sites[1].revoke(any_round) is none and sites[1].ask() is none
}

fn prepare_in(round: Size, leader: SiteId) -> Note {
  Note { author: leader, step: :prepare(Ballot { round, leader }) }
}

test "a revocation keeps to the rounds that it's given" {
  var sites = three_sites()
  (early, reserved, late) =
    (Rounds { first: 0, last: 9 }, Rounds { first: 10, last: 10 }, Rounds { first: 0, last: 19 })
  expect sites[1].revoke(early) == prepare_in(1, 1)

  // A site overtakes even its own ballot to reach them, but only once.
  expect sites[1].revoke(reserved) == prepare_in(10, 1) and sites[1].revoke(reserved) is none

  _ = sites[2].receive(prepare_in(10, 1))
  expect sites[2].revoke(early) is none and sites[2].revoke(reserved) is none
  expect sites[2].revoke(late) == prepare_in(11, 2)
}
