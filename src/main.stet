// Exits with 0 if the rules held, 1 if one was broken, and 2 for a mistake in what it was given.
import cli
import io
import ./drawing
import ./history { Account }
import ./options { Mistake, Options, read_options }
import ./report
import ./simulation { Simulation }
import ./traffic { BadLine }

fn main() -> u8 {
  chosen = read_options() catch e { return cli.report(e) }
  scenario = chosen.load_scenario() catch e {
    return match e {
      Mistake(mistake) => io.report(2, "mencius: {mistake.message}")
      BadLine(line) => io.report(2, "mencius: --traffic line {line.number}: {line.problem.message}")
      io.Error(error) => io.report(2, "mencius: --traffic can't read {error}")
    }
  }

  finished = simulation.run(scenario)
  conclude(finished, finished.accounts(), chosen)
}

// Checks each site's account of a finished run, prints the run, and returns the exit code.
fn conclude(finished: Simulation, accounts: [Account], chosen: Options) -> u8 {
  require accounts.size == finished.regions.size

  replicas = finished.replicas()
  fates = history.fates(replicas)
  broken = history.broken_rules(accounts)

  var sections = List<Text>()
  if not chosen.summary {
    sections.push(drawing.draw(fates, replicas.size))
    sections.push(report.timeline(finished))
  }

  if chosen.commands { sections.push(report.command_table(finished)) }
  sections.push(report.site_table(finished, fates))
  if chosen.leaders { sections.push(report.leader_table(finished)) }
  sections.push(report.verdict(finished, broken))
  Console.print(sections.filter(section => not section.is_empty()).join("\n").trim_end())
  if broken.is_empty() { 0 } else { 1 }
}
