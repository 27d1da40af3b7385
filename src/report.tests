import ./faults { FaultMix, random_faults }
import ./link { Link }
import ./names { parse_sites }
import ./network { Conditions }
import ./scenario { Rate }

const sites: List<SiteId> = [0, 1, 2, 3]

// Faults start and end on whole seconds, so they often overlap or meet.
const crowded = FaultMix {
  count: (2, 5),
  step: 1s,
  start: (0, 2),
  length: (1, 3),
  far_side: (1, 2),
}

// The links that a cut covers.
fn links_between(near: [SiteId], far: [SiteId]) -> List<Link> {
  near.flat_map(one => far.map(other => Link(one, other)))
}

// The links that a line such as "reconnected: A, B" or "link restored: A to B, C" is about.
fn links_named(text: Str) -> List<Link> {
  (first, second) = text.cut_text(" to ")
  near = sites_named(first)
  links_between(near, second.map(sites_named) else sites.filter(site => not near.has(site)))
}

fn sites_named(text: Str) -> List<SiteId> {
  parse_sites(text.replace(", ", "")) else panic("it's a list of sites")
}

test "the timeline says that a site or a link is back just when it is" (seed: Int) {
  all = random_faults(sites.size, seed, crowded)
  cuts = all.filter(fault => fault.failure is not :down(_))
  conditions = Conditions { delay: 200ms, jitter: 0s, loss: 0, duplicates: 0, faults: all }
  rates = List.filled(4, Rate(0.0))
  scenario = Scenario { rates, duration: 6s, drain: 0s, conditions, range: 1, seed }
  lines = timeline(simulation.run(scenario)).lines().map(line => "{line.trim()}")

  for second in 1..=5 {
    now = second * 1s
    var sites_back = List<SiteId>(), links_back = List<Link>()
    for line in lines {
      (what, some(names)) =
        (line.strip_prefix("{second}.000s  ") else continue).cut_text(": ") else continue
      if what == "up again" { sites_back.append(sites_named(names)) }
      if what.ends_with("reconnected") or what.ends_with("link restored") {
        named = links_named(names)
        working = named.filter(link => not faults.is_blocked(cuts, link.low, link.high, now))
        expect not working.is_empty() and what.starts_with("partly") == (working != named)
        links_back.append(working)
      }
    }

    for site in sites {
      expect sites_back.has(site)
        == (faults.is_down(all, site, now - 1ms) and not faults.is_down(all, site, now))
      for peer in sites[site + 1..] {
        expect links_back.has(Link(site, peer))
          == (faults.is_blocked(cuts, site, peer, now - 1ms)
            and not faults.is_blocked(cuts, site, peer, now))
      }
    }
  }
}
