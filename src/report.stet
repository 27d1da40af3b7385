// Tells the story of a run: what went wrong, how each site fared, and whether the rules held.
import unicode
import ./faults { Failure, is_cut, is_down }
import ./history { Fate, Rule }
import ./leaders { mean, waits_under }
import ./names { command_name, site_name }
import ./protocol { SiteCount, SiteId }
import ./rotation { owner_of, slot_number }
import ./scenario { Scenario }
import ./simulation { Simulation }
import ./site { Incident }
import ./stories { stories }
import ./totals { Totals }

// The faults, and what the sites did about them, in order.
pub fn timeline(simulation: Simulation) -> Text {
  var events = List<(Duration, Text)>()
  for fault in simulation.scenario.conditions.faults {
    events.push((fault.period.start, describe_start(fault.failure)))
    end = fault.period.end else continue
    if describe_end(fault.failure, end, simulation.scenario) is some(news) {
      events.push((end, news))
    }
  }

  for id, region in simulation.regions {
    for (at, incident) in region.site.incidents {
      events.push((at, describe_incident(id, incident, simulation.regions.size)))
    }
  }

  events.retain(((at, _)) => at <= simulation.now)
  events.sort_by(((at, _)) => at)
  events.map(((at, what)) => "{seconds(at).pad_start(8)}  {what}\n").join("")
}

fn describe_start(failure: Failure) -> Text {
  match failure {
    :down(sites) => "down: {group(sites)}"
    :isolated(sites) => "cut off: {group(sites)}"
    :cut(near, far) => "link cut: {group(near)} to {group(far)}"
  }
}

// What comes back when a failure ends. It's none if other faults still hold all of that.
fn describe_end(failure: Failure, end: Duration, scenario: Scenario) -> Text? {
  faults = scenario.conditions.faults
  news = match failure {
    :down(sites) => {
      back = sites.filter(site => not is_down(faults, site, end))
      return if back.is_empty() { none } else { "up again: {group(back)}" }
    }
    :isolated(sites) => "reconnected: {group(sites)}"
    :cut(near, far) => "link restored: {group(near)} to {group(far)}"
  }

  links = failure.links(scenario.rates.size)
  still_cut = links.count(link => is_cut(faults, link, end))
  if still_cut == 0 { news } else if still_cut < links.size { "partly {news}" } else { none }
}

fn describe_incident(site: SiteId, incident: Incident, site_count: SiteCount) -> Text {
  match incident {
    :revoking(turns) => {
      first = slot_number(turns.owner, turns.start, site_count)
      last = slot_number(turns.owner, turns.end - 1, site_count)
      slots = if first == last { "slot {first}" } else { "slots from {first} to {last}" }
      "{site_name(site)} moves to revoke {site_name(turns.owner)}'s {slots}"
    }
    :displaced(command, lost_slot, new_slot) =>
      "{command_name(command)} lost slot {lost_slot}, and is proposed again in slot {new_slot}"
  }
}

// A row for each command, with what its own site knew of it.
pub fn command_table(simulation: Simulation) -> Text {
  var rows: List<List<Text>> = [["command", "submitted", "slot", "decided", "wait", "held by"]]
  for story in stories(simulation) {
    rows.push([
      command_name(story.command),
      seconds(story.submitted),
      story.slot.map(slot => "{slot}") else "-",
      milliseconds(story.decided),
      if story.is_expired { "expired" } else { milliseconds(story.wait) },
      story.held_by.map(slot => describe_slot(slot, simulation.regions.size)) else "-",
    ])
  }

  format_table(rows)
}

fn describe_slot(slot: Size, site_count: SiteCount) -> Text {
  "{site_name(owner_of(slot, site_count))}'s slot {slot}"
}

table SiteColumn | heading: Str {
  site           | "site"
  submitted      | "submitted"
  waiting        | "waiting"
  expired        | "expired"
  passed         | "passed"
  revoked        | "revoked"
  median         | "median wait"
  longest        | "longest"
  executed       | "executed"
}

// A row for each site. Only a run in which commands can expire has a column for that.
pub fn site_table(simulation: Simulation, fates: [Fate]) -> Text {
  can_expire = simulation.scenario.abandon_after is not none
  columns = SiteColumn.all.filter(column => can_expire or column != :expired)

  var rows: List<List<Text>> = [columns.map(column => "{column.heading}")]
  for region in simulation.regions {
    totals = Totals(region, fates)
    rows.push(columns.map(column => site_cell(totals, column)))
  }

  format_table(rows)
}

fn site_cell(totals: Totals, column: SiteColumn) -> Text {
  match column {
    :site => site_name(totals.site)
    :submitted => "{totals.submitted}"
    :waiting => "{totals.waiting()}"
    :expired => "{totals.expired}"
    :passed => "{totals.passed}"
    :revoked => "{totals.revoked}"
    :median => milliseconds(totals.median_wait())
    :longest => milliseconds(totals.longest_wait())
    :executed => "{totals.executed}"
  }
}

// A row for each site as the only leader, and then one for this run. `all` weighs each site by its
// answered commands, so that every row is about the same commands.
pub fn leader_table(simulation: Simulation) -> Text {
  site_count = simulation.regions.size
  actual = simulation.regions.map(region => region.waits())
  var heading: List<Text> = ["leader"]
  for site in 0..site_count { heading.push(site_name(site)) }
  heading.push("all")

  var rows: List<List<Text>> = [heading]
  for leader in 0..site_count {
    waits = waits_under(leader, simulation.scenario.conditions, site_count)
    var by_command = List<Duration>()
    for site, wait in waits { by_command.grow_by(actual[site].size, wait) }
    rows.push(leader_row(site_name(leader), waits.map(wait => some(wait)), by_command))
  }

  rows.push(
    leader_row("this run", actual.map(waits => mean(waits)), actual.flat_map(waits => waits))
  )
  format_table(rows)
}

fn leader_row(name: Str, by_site: [Duration?], by_command: [Duration]) -> List<Text> {
  var row: List<Text> = [name]
  row.append(by_site.map(milliseconds))
  row.push(milliseconds(mean(by_command)))
  row
}

fn format_table(rows: [List<Text>]) -> Text {
  unicode.format_table(rows, List.filled_by(rows[0].size, column => if column == 0 {
    unicode.Align.left
  } else {
    :right
  }))
}

pub fn verdict(simulation: Simulation, broken: [Rule]) -> Text {
  progress = if simulation.is_settled() {
    "Every site had caught up"
  } else {
    "Some sites were still behind"
  }

  var text = ""
  if simulation.turned_away > 0 {
    recorded = simulation.scenario.recorded.size
    text.add("Down sites turned away {simulation.turned_away} of {recorded} recorded commands.\n")
  }

  network = simulation.network
  text.add("{progress} at {seconds(simulation.now)}. ")
  text.add("The network lost {network.lost} of {network.sent} packets.\n")
  for rule in Rule.all {
    text.add("{if broken.has(rule) { "BROKEN" } else { "held" }}: {rule.text}\n")
  }

  text
}

fn group(sites: [SiteId]) -> Text { sites.map(site_name).join(", ") }

fn seconds(time: Duration) -> Text { "{time.float_seconds().to_fixed(3)}s" }

fn milliseconds(time: Duration?) -> Text { time.map(known => "{known.ms()}ms") else "-" }
