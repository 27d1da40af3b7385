// The command line.
import cli
import io
import time
import ./faults { Failure, Fault, Period }
import ./link { Link }
import ./names { max_sites, parse_site, parse_sites }
import ./network { Conditions, Percent, PositiveSpan, Span }
import ./protocol { SiteId }
import ./scenario { Rate, Scenario }
import ./traffic

// Simulates sites that take turns at one log under the Mencius protocol, and draws the log.
// The sites are named A, B, C and so on. A fault with no end, such as B@1s.., lasts for good.
pub data Options {
  // commands per second at each site, which also sets how many sites there are
  rates: Text = "10,4,1",
  traffic: cli.File?,       // add recorded commands, from lines such as 1.25s B
  duration: Span = 3s,      // how long clients submit commands
  drain: Span = 30s,        // how much longer the sites get to finish
  expire: PositiveSpan?,    // drop a command that has waited this long, unless a slot may hold it
  down: List<Text>,         // stop some sites for a while, as in B@1s..2s
  cut: List<Text>,          // cut some sites off, as in BC@1s..2s, or cut a link, as in A:C@1s..2s
  delay: Span = 40ms,       // one-way delay between neighbors, with the sites in a line
  link: List<Text>,         // set the one-way delay between two sites, as in A:C=95ms
  jitter: Span = 10ms,      // the most extra delay that a packet gets
  loss: Percent = 0,        // percentage of packets that are lost
  duplicates: Percent = 0,  // percentage of packets that arrive twice
  range: Range = 8,         // how many turns ahead a silent site is revoked
  seed: Int = 1,            // picks the traffic, and what the network does
  summary: Bool,            // leave out the log and the timeline
  commands: Bool,           // list each command, with its wait and what held it up
  leaders: Bool,            // compare the waits with those under each single leader
}

// Every site stores each revoked turn, so a larger range could fill the memory in one step.
type Range = Int where 1 <= it <= 1_000_000, "has to be from 1 to 1,000,000"

pub Options is cli.Cli {
  rates as "--rates N,N,...",
  down as "--down SITES@FROM..TO",
  cut as "--cut SITES[:SITES]@FROM..TO",
  link as "--link SITE:SITE=TIME",
  traffic as "--traffic FILE",
  expire as "--expire TIME"
}

pub table Mistake | message: LogLine {
  bad_rate        | "--rates takes numbers from 0 to 1,000,000 with commas between, such as 10,4,0.5"
  too_many_sites  | "--rates can have at most 26 numbers, since each site is named by a letter"
  bad_period      | "a fault needs a period, as in B@1s..2s, or B@1s.. if it doesn't end"
  empty_period    | "a fault can't start before 0s, and has to end after it starts"
  bad_sites       | "a fault names its sites by capital letters, as in BC@1s..2s"
  unknown_site    | "a fault names a site that --rates has no number for"
  both_sides      | "a site can't be on both sides of a cut"
  empty_cut       | "--cut has to leave out a site, since the sites that it names still reach each other"
  bad_link        | "--link takes two sites and a time, as in A:C=95ms"
  unknown_link    | "--link names a site that --rates has no number for"
  link_to_itself  | "--link needs two different sites"
  negative_link   | "--link can't have a negative time"
  repeated_link   | "--link is given twice for the same two sites"
}

// Reads the command line, and refuses a second --traffic. Left to itself, cli would keep only the
// last one, and a whole recording would be dropped with no warning.
pub fn read_options() -> Options {
  options = cli.read<Options>("mencius")
  if times_given("--traffic") > 1 {
    fail cli.invalid("mencius", "--traffic can be given only once")
  }

  options
}

// Counts both `--name VALUE` and `--name=VALUE`. Another option's value is never counted by
// mistake, since cli refuses a separate value that looks like an option. Declaring the option as a
// List would count it too, but then --help would say that it can be repeated.
fn times_given(name: Str) -> Size { Env.args().count(word => word.cut('=').0 == name) }

// Checks the options and then reads any --traffic file, so a mistake in the options is found first.
pub fn Options.load_scenario(self) -> Scenario {
  scenario = @scenario_without_recording()
  file = @traffic else return scenario
  recorded = traffic.parse(io.read(file.path()), scenario.rates.size, scenario.duration)
  Scenario { ..scenario, recorded }
}

fn Options.scenario_without_recording(self) -> Scenario {
  rates = parse_rates(@rates)
  var faults = List<Fault>()
  for text in @down {
    (sites, period) = split_fault(text)
    faults.push(Fault { failure: :down(parse_group(sites, rates.size)), period })
  }

  for text in @cut {
    (sites, period) = split_fault(text)
    faults.push(Fault { failure: parse_cut(sites, rates.size), period })
  }

  Scenario {
    rates,
    duration: @duration,
    drain: @drain,
    conditions: Conditions {
      delay: @delay,
      jitter: @jitter,
      loss: @loss,
      duplicates: @duplicates,
      faults,
      links: parse_links(@link, rates.size),
    },
    range: @range,
    seed: @seed,
    abandon_after: @expire,
  }
}

fn parse_rates(text: Str) -> List<Rate> {
  var rates = List<Rate>()
  for part in text.split(',') {
    number = part.trim().to_float() else fail Mistake.bad_rate
    rates.push(Rate.of(number) else fail Mistake.bad_rate)
  }

  if rates.size > max_sites { fail Mistake.too_many_sites }
  rates
}

fn parse_links(texts: [Text], site_count: Size) -> Map<Link, Span> {
  var links = Map<Link, Span>()
  for text in texts {
    (sites, some(written)) = text.cut('=') else fail Mistake.bad_link
    link = parse_link(sites, site_count)
    delay = time.parse_duration(written) else fail Mistake.bad_link
    if links.has(link) { fail Mistake.repeated_link }
    links[link] = Span.of(delay) else fail Mistake.negative_link
  }

  links
}

fn parse_link(text: Str, site_count: Size) -> Link {
  (first, some(second)) = text.cut(':') else fail Mistake.bad_link
  one = parse_site(first) else fail Mistake.bad_link
  other = parse_site(second) else fail Mistake.bad_link
  if max(one, other) >= site_count { fail Mistake.unknown_link }
  if one == other { fail Mistake.link_to_itself }
  Link(one, other)
}

// Splits "B@1s..2s" into its sites and its period.
fn split_fault(text: Str) -> (Str, Period) {
  (sites, some(times)) = text.cut('@') else fail Mistake.bad_period
  (from, some(to)) = times.cut_text("..") else fail Mistake.bad_period
  start = parse_time(from)
  end: Duration? = if to.is_empty() { none } else { parse_time(to) }
  if start < 0s or (end is some(last) and last <= start) { fail Mistake.empty_period }
  (sites, Period { start, end })
}

fn parse_time(text: Str) -> Duration { time.parse_duration(text) else fail Mistake.bad_period }

// Reads "BC", which cuts those sites off from the rest, or "A:BC", which cuts the links between.
fn parse_cut(text: Str, site_count: Size) -> Failure {
  (first, second) = text.cut(':')
  near = parse_group(first, site_count)
  match second {
    none => {
      if near.size == site_count { fail Mistake.empty_cut }
      :isolated(near)
    }
    some(names) => {
      far = parse_group(names, site_count)
      if near.any(site => far.has(site)) { fail Mistake.both_sides }
      :cut(near, far)
    }
  }
}

fn parse_group(text: Str, site_count: Size) -> List<SiteId> {
  sites = parse_sites(text) else fail Mistake.bad_sites
  if sites.any(site => site >= site_count) { fail Mistake.unknown_site }
  sites
}
