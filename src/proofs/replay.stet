// Why a run submits each recorded command once, or counts it as turned away. `run` claims that,
// and each of its steps claims one of the relations here.
part of simulation

// Just these recorded commands have been submitted or turned away.
spec fn Simulation.has_replayed(self, arrivals: [Arrival]) -> Bool {
  @turned_away == arrivals.count(arrival => turns_away(@scenario, arrival))
    and every arrival: Arrival {
      @replayed(arrival)
        == if turns_away(@scenario, arrival) { 0 } else { arrivals.count_of(arrival) }
    }
}

// No recorded command has been submitted or turned away since `before`.
spec fn Simulation.replays_as(self, before: Simulation) -> Bool {
  @turned_away == before.turned_away
    and every arrival: Arrival { @replayed(arrival) == before.replayed(arrival) }
}

// Since `before`, just one has been submitted, at this site and time, and none turned away.
spec fn Simulation.submits_one_more(self, before: Simulation, site: SiteId, at: Duration) -> Bool {
  @turned_away == before.turned_away and every arrival: Arrival {
    @replayed(arrival)
      == before.replayed(arrival) + if arrival.site == site and arrival.at == at { 1 } else { 0 }
  }
}

// Since `before`, just this one has been submitted, or turned away if its site was down.
spec fn Simulation.replays_one_more(self, before: Simulation, next: Arrival) -> Bool {
  if turns_away(before.scenario, next) {
    @turned_away == before.turned_away + 1
      and every arrival: Arrival { @replayed(arrival) == before.replayed(arrival) }
  } else {
    @submits_one_more(before, next.site, next.at)
  }
}
