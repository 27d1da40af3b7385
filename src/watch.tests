// Lets time pass in steps of 100ms, in which each of these peers is heard from, and vouches for
// nobody else.
fn Watch.listen(edit self, time: Duration, peers: [SiteId], are_able: Bool = true) {
  end = @now + time
  while @now < end {
    @advance(@now + 100ms)
    for peer in peers {
      @hear(peer, List.filled_by(3, site => if site == peer and are_able { 0s } else { @now }))
    }
  }
}

test "a peer is revoked only after the full wait, and until it's heard again" {
  var watch = Watch(0, 3, 1s)
  watch.listen(1s, [1])
  expect not watch.should_revoke(2)
  watch.listen(100ms, [1])
  expect watch.should_revoke(2) and not watch.should_revoke(1) and not watch.should_revoke(0)
  watch.listen(100ms, [2])
  expect not watch.should_revoke(2)
}

test "a site leaves the revoking to a lower one, unless that can't hear a majority" {
  is_able = each(true, false)
  var watch = Watch(1, 3, 1s)
  watch.listen(2s, [0], is_able)
  expect watch.should_revoke(2) == not is_able
}

test "a site that was cut off revokes nobody until it has been back for a while" {
  var watch = Watch(0, 3, 1s)
  watch.listen(5s, [])
  expect not watch.hears_majority() and not watch.should_revoke(2)
  watch.listen(1s, [1])
  expect watch.hears_majority() and not watch.should_revoke(2)
  watch.listen(200ms, [1])
  expect watch.should_revoke(2)
}

test "a site that's being cut off doesn't blame the first peer that it loses" {
  var watch = Watch(1, 3, 1s)
  watch.listen(2s, [0, 2])
  watch.listen(200ms, [2])
  for _ in 0..20 {
    watch.listen(100ms, [])
    expect not watch.should_revoke(0)
  }
}

test "a peer isn't revoked while another vouches for it, but hearsay isn't passed on" {
  var watch = Watch(0, 3, 1s)
  for step in 1..=30 {
    watch.advance(step * 100ms)
    watch.hear(1, [0s, 0s, 50ms])
    expect not watch.should_revoke(2)
  }

  expect watch.sightings() == [0s, 0s, 3s]
}
