// The rules as a client sees them, proved for the sites that main runs, at any moment of any run.
import ./cluster { Cluster, sites_agree, slot_belongs_to_owner }
import /src/protocol { SiteId }
import /src/simulation { Simulation, replicas_in }

// A run's sites are a cluster, so every proof in cluster.stet is about them too.
spec fn cluster_of(run: Simulation) -> Cluster {
  claim result.replicas.size == run.regions.size
  claim every site, region in run.regions { identical(result.replicas[site], region.site.replica) }

  Cluster.of(replicas_in(run.regions))
}

// No two sites disagree about a slot.
pub proof fn run_agrees(run: Simulation, first: SiteId, second: SiteId, slot: Size) {
  require first < run.regions.size, second < run.regions.size
  claim if run.regions[first].site.replica.decision_at(slot) is some(one)
      and run.regions[second].site.replica.decision_at(slot) is some(other) {
    one.entry() == other.entry()
  }

  sites_agree(cluster_of(run), first, second, slot)
}

// A slot holds only a blank, or a command that a client submitted at the slot's owner.
pub proof fn slot_holds_clients_command(run: Simulation, site: SiteId, slot: Size) {
  require site < run.regions.size

  spec owner = slot % run.regions.size
  claim if run.regions[site].site.replica.decision_at(slot)?.entry() is some(:command(command)) {
    command.origin == owner and 1 <= command.number <= run.regions[owner].requests.size
  }

  slot_belongs_to_owner(cluster_of(run), site, slot)
}
