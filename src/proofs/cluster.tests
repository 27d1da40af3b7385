// The proofs would also hold for replicas that never decided anything. This shows that a cluster
// reaches every kind of decision when its sites all compete, with no policy to hold them back.
import random
import /src/helpers { accounts_of, last_number }
import /src/history { Fate, broken_rules, fates }
import /src/slot { Rounds }

fn chaotic_run(site_count: SiteCount, seed: Int) -> List<Fate> {
  var cluster = Cluster(site_count), rng = random.new(seed)
  for _ in 0..400 {
    site = rng.below(site_count)
    if cluster.sent.is_empty() or rng.chance(0.1) {
      command = Command { origin: site, number: last_number(cluster.replicas[site]) + 1 }
      rounds = Rounds { first: rng.below(4), last: if rng.chance(0.8) { 1000 } else { 3 } }
      actions: List<Action> = [
        :suggest(command),
        :suggest(command),
        :pass,
        :revoke(rounds),
        :repeat,
        :ask,
      ]
      start = rng.below(2)
      turns = Turns { owner: rng.below(site_count), start, end: start + 1 + rng.below(2) }
      cluster.act(site, turns, actions[rng.below(actions.size)])
    } else {
      // Recent messages are the likeliest, but any old one can turn up.
      reach = if rng.chance(0.8) { min(8, cluster.sent.size) } else { cluster.sent.size }
      cluster.deliver(site, cluster.sent.size - 1 - rng.below(reach))
    }

    cluster.post(site)
  }

  replicas: List<read Replica> = cluster.replicas.map(replica => replica)
  expect broken_rules(accounts_of(cluster.replicas)) == []
  fates(replicas)
}

test "competing sites reach every fate, and break no rule" {
  site_count = each(2..=4)
  seen = List.filled_by(100, seed => chaotic_run(site_count, seed)).flat_map(run => run)
  expect seen.has(:passed) and seen.has(:revoked)
  expect seen.any(fate => fate is :committed(_))
  expect seen.any(fate => fate is :preserved(_))
  expect seen.any(fate => fate is :displaced(_))
}
