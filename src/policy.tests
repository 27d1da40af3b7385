test "a heartbeat is a quarter of the round trip, and at least 10ms" {
  expect Policy(200ms, 1) == Policy { heartbeat: 50ms, retry: 250ms, patience: 400ms, range: 1 }
  expect Policy(each(0s, 39ms), 1).heartbeat == 10ms
}
