import ./helpers { one_turn, talk, tea, three_replicas, toast }
import ./rotation { Turns }

fn view(replicas: [Replica]) -> List<read Replica> { replicas.map(replica => replica) }

test "each way that a slot can end is told apart" {
  jam = Command { origin: 0, number: 2 }
  var replicas = three_replicas()
  replicas[1].act(one_turn(1, 0), :pass)
  replicas[2].act(one_turn(2, 0), :suggest(toast))
  _ = talk(edit replicas, [0, 1, 2])

  // Site 2 votes for the tea, but the announcement is lost. Nobody hears of the jam.
  replicas[0].act(one_turn(0, 0), :suggest(tea))
  for letter in replicas[0].take_letters() { replicas[2].receive(letter.message) }
  replicas[0].act(one_turn(0, 1), :suggest(jam))
  replicas[1].act(Turns { owner: 0, start: 0, end: 3 }, :revoke)
  _ = talk(edit replicas, [1, 2])

  expected: List<Fate> = [
    :preserved(tea),
    :passed,
    :committed(toast),
    :displaced(jam),
    :undecided,
    :undecided,
    :revoked,
  ]

  expect fates(view(replicas)) == expected and broken_rules(view(replicas)) == []
}

test "a site that forgets what it suggested is caught" {
  var replicas = three_replicas()
  replicas[0].act(one_turn(0, 0), :suggest(tea))
  _ = talk(edit replicas, [0, 1])
  replicas[0] = Replica(0, 3)
  expect broken_rules(view(replicas)) == [Rule.ownership]

  replicas[0].act(one_turn(0, 0), :pass)
  expect broken_rules(view(replicas)) == [Rule.ownership, :agreement]
}
