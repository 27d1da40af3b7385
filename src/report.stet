// Tells the story of a run: what went wrong, how each site fared, and whether the rules held.
import unicode
import ./faults { Failure, Fault }
import ./history { Fate, Rule }
import ./names { command_name, site_name }
import ./protocol { SiteCount, SiteId }
import ./rotation { owner_of, slot_number }
import ./simulation { Simulation }
import ./site { Incident }

// The faults, and what the sites did about them, in order.
pub fn timeline(simulation: Simulation) -> Text {
  var events = List<(Duration, Text)>()
  for fault in simulation.scenario.conditions.faults {
    (begins, ends) = describe_failure(fault.failure)
    events.push((fault.period.start, begins))
    if fault.period.end is some(end) { events.push((end, ends)) }
  }

  for id, region in simulation.regions {
    for (at, incident) in region.site.incidents {
      events.push((at, describe_incident(id, incident, simulation.regions.size)))
    }
  }

  events.retain(((at, _)) => at <= simulation.now)
  events.sort_by(((at, _)) => at)
  events.map(((at, what)) => "{seconds(at).pad_start(8)}  {what}\n").join("")
}

// What to say when a failure begins, and when it ends.
fn describe_failure(failure: Failure) -> (Text, Text) {
  match failure {
    :down(sites) => ("down: {group(sites)}", "up again: {group(sites)}")
    :isolated(sites) => ("cut off: {group(sites)}", "reconnected: {group(sites)}")
    :cut(near, far) => {
      link = "{group(near)} to {group(far)}"
      ("link cut: {link}", "link restored: {link}")
    }
  }
}

fn describe_incident(site: SiteId, incident: Incident, site_count: SiteCount) -> Text {
  match incident {
    :revoking(turns) => {
      first = slot_number(turns.owner, turns.start, site_count)
      last = slot_number(turns.owner, turns.end - 1, site_count)
      slots = if first == last { "slot {first}" } else { "slots from {first} to {last}" }
      "{site_name(site)} moves to revoke {site_name(turns.owner)}'s {slots}"
    }
    :displaced(command, lost_slot, new_slot) =>
      "{command_name(command)} lost slot {lost_slot}, and is proposed again in slot {new_slot}"
  }
}

// A row for each site. A command's wait runs from its submission until its own site executes it.
pub fn site_table(simulation: Simulation, fates: [Fate]) -> Text {
  var rows: List<List<Text>> = [
    ["site", "submitted", "waiting", "passed", "revoked", "median wait", "longest", "executed"],
  ]

  for id, region in simulation.regions {
    var passed = 0, revoked = 0
    for slot in id..fates.size by simulation.regions.size {
      match fates[slot] {
        :passed => passed += 1
        :revoked | :displaced(_) => revoked += 1
        :committed(_) | :preserved(_) | :undecided => {}
      }
    }

    waits = region.requests.filter_map(request => request.latency).sorted()
    rows.push([
      site_name(id),
      "{region.requests.size}",
      "{region.requests.size - waits.size}",
      "{passed}",
      "{revoked}",
      milliseconds(waits.get(waits.size / 2)),
      milliseconds(waits.last()),
      "{region.site.replica.executor.executed.size}",
    ])
  }

  unicode.format_table(rows, List.filled_by(rows[0].size, column => if column == 0 {
    unicode.Align.left
  } else {
    :right
  }))
}

pub fn verdict(simulation: Simulation, broken: [Rule]) -> Text {
  progress = if simulation.is_settled() {
    "Every site had caught up"
  } else {
    "Some sites were still behind"
  }

  network = simulation.network
  var text = "{progress} at {seconds(simulation.now)}. The network lost {network.lost} of {network.sent} packets.\n"
  for rule in Rule.all {
    text.add("{if broken.has(rule) { "BROKEN" } else { "held" }}: {rule.text}\n")
  }

  text
}

fn group(sites: [SiteId]) -> Text { sites.map(site_name).join(", ") }

fn seconds(time: Duration) -> Text { "{time.float_seconds().to_fixed(3)}s" }

fn milliseconds(time: Duration?) -> Text { time.map(known => "{known.ms()}ms") else "-" }
