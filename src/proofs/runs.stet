// The rules as a client sees them, proved for the sites that main runs, between any two events.
import ./cluster { Cluster, sites_agree, sites_execute_alike, slot_belongs_to_owner }
import /src/protocol { Command, SiteId }
import /src/replica { executed_is_decided }
import /src/rotation { Turn, slot_is_dealt_back }
import /src/simulation { Simulation, replicas_in }
import /src/site { Site, own_slot }

// A run's sites are a cluster, so every proof in cluster.stet is about them too.
spec fn cluster_of(run: Simulation) -> Cluster {
  claim result.replicas.size == run.regions.size
  claim every site, region in run.regions { identical(result.replicas[site], region.site.replica) }

  Cluster.of(replicas_in(run.regions))
}

// No two sites disagree about a slot.
pub proof fn run_agrees(run: Simulation, first: SiteId, second: SiteId, slot: Size) {
  require first < run.regions.size, second < run.regions.size
  claim if run.regions[first].site.replica.decision_at(slot) is some(one)
      and run.regions[second].site.replica.decision_at(slot) is some(other) {
    one.entry() == other.entry()
  }

  sites_agree(cluster_of(run), first, second, slot)
}

// Of any two sites, one has executed the start of what the other has.
pub proof fn run_executes_alike(run: Simulation, first: SiteId, second: SiteId) {
  require first < run.regions.size, second < run.regions.size

  spec one = run.regions[first].site.replica.executor
  spec other = run.regions[second].site.replica.executor
  claim one.executed.is_prefix_of(other.executed) or other.executed.is_prefix_of(one.executed)

  if one.entries.size <= other.entries.size {
    sites_execute_alike(cluster_of(run), first, second)
  } else {
    sites_execute_alike(cluster_of(run), second, first)
  }
}

// A slot holds only a blank, or a command that a client submitted at the slot's owner.
pub proof fn slot_holds_clients_command(run: Simulation, site: SiteId, slot: Size) {
  require site < run.regions.size

  spec owner = slot % run.regions.size
  claim if run.regions[site].site.replica.decision_at(slot)?.entry() is some(:command(command)) {
    command.origin == owner and 1 <= command.number <= run.regions[owner].requests.size
  }

  slot_holds_suggestion(run, site, slot)
}

proof fn slot_holds_suggestion(run: Simulation, site: SiteId, slot: Size) {
  require site < run.regions.size
  claim if run.regions[site].site.replica.decision_at(slot)?.entry() is some(:command(command)) {
    run.regions[slot % run.regions.size].site.replica.suggestion(slot / run.regions.size) == command
  }

  slot_belongs_to_owner(cluster_of(run), site, slot)
}

// No command is lost. Its site has executed it, or else it's in a slot that its site has yet to
// execute, or else its site hears no majority and still has it, or else it has expired.
pub proof fn command_is_kept(run: Simulation, site: SiteId, command: Command) {
  require site < run.regions.size, run.regions[site].was_submitted(command)

  spec home = run.regions[site].site
  claim home.has_expired(command)
    or (home.queue.items().has(command) and not home.hears_majority())
    or (home.own_turns.latest.get(command) is some(turn)
      and home.replica.suggestion(turn) == command
      and (home.replica.executor.executed.has(command)
        or own_slot(home.replica, turn) >= home.replica.next_slot()
        or not home.hears_majority()))

  prove home.submitted.has(command)
  if home.own_turns.latest.get(command) is some(turn)
      and own_slot(home.replica, turn) < home.replica.next_slot() {
    slot = own_slot(home.replica, turn)
    slot_is_dealt_back(site, turn, run.regions.size)
    executed_is_decided(home.replica, site, turn)
    slot_holds_suggestion(run, site, slot)
  }
}

// No command is decided in two slots, even by two different sites.
pub proof fn command_has_one_slot(
  run: Simulation,
  command: Command,
  site: SiteId,
  slot: Size,
  other_site: SiteId,
  other_slot: Size,
) {
  require site < run.regions.size, other_site < run.regions.size
  require holds(run, site, slot, command), holds(run, other_site, other_slot, command)
  claim slot == other_slot

  held_slot_is_latest(run, site, slot, command)
  held_slot_is_latest(run, other_site, other_slot, command)
}

spec fn holds(run: Simulation, site: SiteId, slot: Size, command: Command) -> Bool {
  require site < run.regions.size

  run.regions[site].site.replica.decision_at(slot)?.entry() == :command(command)
}

proof fn held_slot_is_latest(run: Simulation, site: SiteId, slot: Size, command: Command) {
  require site < run.regions.size, holds(run, site, slot, command)
  claim command.origin == slot % run.regions.size
  claim run.regions[command.origin].site.own_turns.latest.get(command) == slot / run.regions.size

  slot_holds_clients_command(run, site, slot)
  slot_holds_suggestion(run, site, slot)
  run_agrees(run, site, command.origin, slot)
}

// A client has an answer just if its site has executed its command.
pub proof fn answer_means_executed(run: Simulation, site: SiteId, command: Command) {
  require site < run.regions.size, run.regions[site].was_submitted(command)

  spec region = run.regions[site]
  claim (region.requests[command.number - 1].wait is not none)
    == region.site.replica.executor.executed.has(command)
}

// An expired command hasn't executed at any site.
pub proof fn expired_is_not_executed(
  run: Simulation,
  site: SiteId,
  home: SiteId,
  command: Command,
) {
  require site < run.regions.size, home < run.regions.size
  require run.regions[home].site.expired().has(command)

  spec executor = run.regions[site].site.replica.executor
  claim not executor.executed.has(command)

  if executor.entries.find(:command(command)) is some(slot) {
    prove holds(run, site, slot, command)
    slot_holds_clients_command(run, site, slot)
    slot_holds_suggestion(run, site, slot)
    run_agrees(run, site, home, slot)
  }
}

// An expired command stays expired, so it would never execute however long the run went on. Every
// step of a Simulation is proved to meet this `require`.
pub proof fn expiry_is_final(before: Site, after: Site, command: Command) {
  require after.replica.keeps(before.replica), after.leaves_abandoned(before)
  claim if before.has_expired(command) { after.has_expired(command) }
}

// An expired command was submitted and has no answer, so the rest of those with none are waiting.
pub proof fn expired_is_unanswered(run: Simulation, site: SiteId, command: Command) {
  require site < run.regions.size, run.regions[site].site.expired().has(command)

  spec region = run.regions[site]
  claim region.was_submitted(command) and region.requests[command.number - 1].wait is none
  claim run.scenario.abandon_after is not none

  expired_is_not_executed(run, site, site, command)
}

// When a run is said to have caught up, every site has executed every client's command once, unless
// it has expired.
pub proof fn caught_up_means_executed(
  run: Simulation,
  site: SiteId,
  home: SiteId,
  command: Command,
) {
  require site < run.regions.size, home < run.regions.size, run.regions[home].was_submitted(command)
  claim if run.is_settled() and not run.regions[home].site.has_expired(command) {
    run.regions[site].site.replica.executor.executed.count_of(command) == 1
  }

  answer_means_executed(run, home, command)
  command_is_kept(run, home, command)
  if run.is_settled() and run.regions[home].site.own_turns.latest.get(command) is some(turn) {
    // An abandoned command may be in a slot, but its site has executed that slot.
    slot_is_dealt_back(home, turn, run.regions.size)
    executed_is_decided(run.regions[home].site.replica, home, turn)
    slot_holds_suggestion(run, home, own_slot(run.regions[home].site.replica, turn))
  }

  if run.is_settled()
      and run.regions[home].site.replica.executor.entries.find(:command(command)) is some(slot) {
    prove holds(run, home, slot, command)
    slot_holds_suggestion(run, home, slot)
    prove slot < run.regions[home].site.frontier
    run_agrees(run, home, site, slot)
    prove run.regions[site].site.replica.executor.entries[slot] == :command(command)
  }
}
