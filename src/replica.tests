import ./helpers { any_round, one_turn, talk, tea, three_replicas, toast }

test "a decided command waits for the slots before it" {
  var replicas = three_replicas()
  replicas[2].act(one_turn(2, 0), :suggest(toast))
  replicas[1].act(one_turn(1, 0), :pass)
  _ = talk(edit replicas, [0, 1, 2])
  expect replicas[0].decision(2, 0)?.entry() == :command(toast)
  expect replicas.all(replica => replica.executor.executed.is_empty())

  replicas[0].act(one_turn(0, 0), :suggest(tea))
  _ = talk(edit replicas, [0, 1, 2])
  expect replicas.all(replica => replica.executor.executed == [tea, toast])
}

test "a thousand turns are passed by one message" {
  var replicas = three_replicas()
  turns = Turns { owner: 1, start: 0, end: 1000 }
  replicas[1].act(turns, :pass)
  expect talk(edit replicas, [0, 1, 2]).map(message => message.turns) == [turns]
  expect replicas[2].decision(1, 999) == :passed and replicas[2].decision(1, 1000) is none
}

test "a thousand turns are revoked by seven messages" {
  var replicas = three_replicas()
  turns = Turns { owner: 0, start: 0, end: 1000 }
  replicas[1].act(turns, :revoke(any_round))

  // A prepare, two promises, a proposal, two votes and an announcement.
  expect talk(edit replicas, [1, 2]).map(message => message.turns) == List.filled(7, turns)
  expect replicas[2].decision(0, 999)?.entry() == :blank
}

test "a revoked range keeps the command in its middle" {
  var replicas = three_replicas()
  replicas[0].act(one_turn(0, 2), :suggest(tea))
  _ = talk(edit replicas, [0, 2])
  replicas[1].act(Turns { owner: 0, start: 0, end: 5 }, :revoke(any_round))
  _ = talk(edit replicas, [1, 2])

  for turn in 0..5 {
    expect replicas[1].decision(0, turn)?.entry() == if turn == 2 { :command(tea) } else { :blank }
  }
}
