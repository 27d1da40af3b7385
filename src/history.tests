import ./helpers {
  any_round, accounts_of, more_tea, more_toast, one_turn, talk, tea, three_replicas, toast,
}
import ./rotation { Turns }

fn view(replicas: [Replica]) -> List<read Replica> { replicas.map(replica => replica) }

test "each way that a slot can end is told apart" {
  var replicas = three_replicas()
  replicas[1].act(one_turn(1, 0), :pass)
  replicas[2].act(one_turn(2, 0), :suggest(toast))
  _ = talk(edit replicas, [0, 1, 2])

  // Site 2 votes for the tea, but the announcement is lost. Nobody hears of the second tea.
  replicas[0].act(one_turn(0, 0), :suggest(tea))
  for letter in replicas[0].take_letters() { replicas[2].receive(letter.message) }
  replicas[0].act(one_turn(0, 1), :suggest(more_tea))
  replicas[1].act(Turns { owner: 0, start: 0, end: 3 }, :revoke(any_round))
  _ = talk(edit replicas, [1, 2])

  expected: List<Fate> = [
    :preserved(tea),
    :passed,
    :committed(toast),
    :displaced(more_tea),
    :undecided,
    :undecided,
    :revoked,
  ]

  expect fates(view(replicas)) == expected and broken_rules(accounts_of(replicas)) == []
}

test "a site that forgets what it suggested is caught" {
  var replicas = three_replicas()
  replicas[0].act(one_turn(0, 0), :suggest(tea))
  _ = talk(edit replicas, [0, 1])
  replicas[0] = Replica(0, 3)
  expect broken_rules(accounts_of(replicas)) == [Rule.ownership]

  replicas[0].act(one_turn(0, 0), :pass)
  expect broken_rules(accounts_of(replicas)) == [Rule.ownership, :agreement]
}

test "a disagreement is caught between any two sites" {
  owner = each(0..3)
  witness = (owner + each(1, 2)) % 3
  var replicas = three_replicas()
  replicas[owner].act(one_turn(owner, 0), :pass)
  _ = talk(edit replicas, [owner, witness])

  // The owner forgets its pass, and gets a command chosen with the third site.
  replicas[owner] = Replica(owner, 3)
  replicas[owner].act(one_turn(owner, 0), :suggest(Command { origin: owner, number: 1 }))
  _ = talk(edit replicas, [owner, 3 - owner - witness])
  expect broken_rules(accounts_of(replicas)) == [Rule.agreement]
}

// Every site knows that the log is tea, a blank, toast, more tea, an undecided slot, and more
// toast.
fn log_with_a_gap() -> List<Replica> {
  var replicas = three_replicas()
  replicas[0].act(one_turn(0, 0), :suggest(tea))
  replicas[1].act(one_turn(1, 0), :pass)
  replicas[2].act(one_turn(2, 0), :suggest(toast))
  replicas[0].act(one_turn(0, 1), :suggest(more_tea))
  replicas[2].act(one_turn(2, 1), :suggest(more_toast))
  _ = talk(edit replicas, [0, 1, 2])
  replicas
}

// The rules that are broken if one site says that it executed these commands.
fn broken_by(site: Int, executed: [Command]) -> List<Rule> {
  replicas = log_with_a_gap()
  var accounts = accounts_of(replicas)
  accounts[site].executed = executed
  broken_rules(accounts)
}

test "a site that executes past an undecided slot, or out of order, is caught" {
  site = each(0..3)
  expect broken_by(site, [tea, toast, more_tea]) == []
  expect broken_by(site, [tea, toast, more_tea, more_toast]) == [Rule.order]
  expect broken_by(site, [toast, tea, more_tea]) == [Rule.order]
}

test "a site that skips a command, or stops short, is caught" {
  expect broken_by(1, [tea, more_tea]) == [Rule.order]
  expect broken_by(1, [tea, toast]) == [Rule.order]
}

test "a site that executes a command twice is caught" {
  expect broken_by(each(0..3), [tea, toast, more_tea, tea]) == [Rule.order, :once]
}

test "a command that no client submitted at its slot's owner is caught" {
  stranger = each(toast, more_tea, Command { origin: 0, number: 0 })
  var replicas = three_replicas()
  replicas[0].act(one_turn(0, 0), :suggest(tea))
  replicas[2].act(one_turn(2, 0), :suggest(toast))
  replicas[0].act(one_turn(0, 1), :suggest(stranger))
  _ = talk(edit replicas, [0, 1, 2])

  var accounts = accounts_of(replicas)
  accounts[0].submitted = 1
  expect broken_rules(accounts) == [Rule.ownership]
}

test "a slot is caught holding another of its owner's commands than was suggested there" {
  var replicas = three_replicas()
  replicas[0].act(one_turn(0, 0), :suggest(tea))
  _ = talk(edit replicas, [0, 1])
  replicas[0] = Replica(0, 3)
  replicas[0].act(one_turn(0, 0), :suggest(more_tea))
  replicas[0].act(one_turn(0, 1), :suggest(tea))
  expect broken_rules(accounts_of(replicas)) == [Rule.ownership]
}

test "a command that never reached a slot is caught" {
  replicas = log_with_a_gap()
  var accounts = accounts_of(replicas)
  site = each(0..3)
  accounts[site].submitted += 1
  accounts[site].hears_majority = each(true, false)
  expect broken_rules(accounts) == [Rule.retention]
}

test "a command may wait in its site's queue, but only while that site hears no majority" {
  replicas = log_with_a_gap()
  var accounts = accounts_of(replicas)
  accounts[1].submitted = 1
  accounts[1].queued = [Command { origin: 1, number: 1 }]
  expect broken_rules(accounts) == []
  accounts[1].hears_majority = true
  expect broken_rules(accounts) == [Rule.retention]

  // Another site's command doesn't stand in for it.
  accounts[1].hears_majority = false
  accounts[1].queued = [tea]
  expect broken_rules(accounts) == [Rule.retention]
}

test "an expired command isn't lost, but doesn't stand in for another" {
  replicas = log_with_a_gap()
  var accounts = accounts_of(replicas)
  accounts[1].hears_majority = each(true, false)
  accounts[1].submitted = 1
  accounts[1].expired = [Command { origin: 1, number: 1 }]
  expect broken_rules(accounts) == []

  accounts[1].expired = [each(tea, Command { origin: 1, number: 2 })]
  expect broken_rules(accounts) == [Rule.retention]
}

fn broken_with_a_majority(replicas: [Replica]) -> List<Rule> {
  broken_rules(accounts_of(replicas).map(account => Account { ..account, hears_majority: true }))
}

test "a displaced command is lost if its site could have proposed it again, and hasn't" {
  var replicas = three_replicas()
  replicas[2].act(one_turn(2, 0), :suggest(toast))
  _ = replicas[2].take_letters()
  replicas[0].act(one_turn(2, 0), :revoke(any_round))
  _ = talk(edit replicas, [0, 1, 2])

  // Its site hasn't executed the blank yet.
  expect replicas[2].decision(2, 0)?.entry() == :blank and broken_with_a_majority(replicas) == []

  for site in 0..2 { replicas[site].act(one_turn(site, 0), :pass) }
  _ = talk(edit replicas, [0, 1, 2])
  expect broken_with_a_majority(replicas) == [Rule.retention]
  expect broken_rules(accounts_of(replicas)) == []

  replicas[2].act(one_turn(2, 1), :suggest(toast))
  expect broken_with_a_majority(replicas) == []
}
