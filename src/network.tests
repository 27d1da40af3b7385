import ./faults { Period }

const perfect = Conditions { delay: 40ms, jitter: 0s, loss: 0, duplicates: 0 }

test "a packet's delay grows with the distance" {
  var network = Network(perfect, random.new(1))
  expect network.send(0, 1, 1s) == [1040ms] and network.send(2, 0, 1s) == [1080ms]
}

test "a link sets one pair's delay, in both directions" {
  var network = Network(
    Conditions { ..perfect, links: Map.of_pairs([(Link(2, 0), Span(95ms))]) },
    random.new(1),
  )
  expect network.send(0, 2, 1s) == [1095ms] and network.send(2, 0, 1s) == [1095ms]
  expect network.send(1, 2, 1s) == [1040ms] and network.send(3, 0, 1s) == [1120ms]
}

test "the slowest round trip is that of the delays in force" {
  (delay, round_trip) = each((95ms, 200ms), (50ms, 110ms), (0s, 90ms))
  links = Map.of_pairs([(Link(0, 2), Span(delay))])
  expect Conditions { ..perfect, jitter: 5ms, links }.slowest_round_trip(3) == round_trip
}

test "packets are lost, repeated and jittered as often as asked" {
  var network =
    Network(Conditions { ..perfect, jitter: 5ms, loss: 25, duplicates: 50 }, random.new(1))
  trips = List.filled_by(1000, _ => network.send(0, 1, 0s))
  expect 200 < network.lost < 300 and trips.count(copies => copies.is_empty()) == network.lost
  expect 325 < trips.count(copies => copies.size == 2) < 425
  expect trips.all(copies => copies.all(at => 40ms <= at <= 45ms))
  expect trips.any(copies => copies.size == 2 and copies[1] < copies[0])
}

test "a fault loses the packets that leave or arrive during it" {
  fault = Fault { failure: :isolated([1]), period: Period { start: 1s, end: 2s } }
  var network = Network(Conditions { ..perfect, faults: [fault] }, random.new(1))
  expect [959ms, 960ms, 1999ms, 2s].map(now => network.send(0, 1, now).size) == [1, 0, 0, 1]
  expect network.lost == 2
}
