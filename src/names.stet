// People know the sites by letters, and site B's third command as B3.
import ./protocol { Command, SiteId }

const letters = "ABCDEFGHIJKLMNOPQRSTUVWXYZ"
pub const max_sites = letters.size

pub fn site_name(site: SiteId) -> Text { letters[site..site + 1] }

pub fn command_name(command: Command) -> Text { "{site_name(command.origin)}{command.number}" }

// Reads the name of just one site.
pub fn parse_site(name: [u8]) -> SiteId? {
  [letter] = name else return none
  letters.bytes.find(letter)
}

// Reads a group of one or more sites, such as "AC".
pub fn parse_sites(text: Str) -> List<SiteId>? {
  var sites = List<SiteId>()
  for letter in text.bytes { sites.push_unique(try letters.bytes.find(letter)) }
  if sites.is_empty() { none } else { sites }
}

expect command_name(Command { origin: 1, number: 3 }) == "B3"
expect parse_site("C") == 2
expect parse_site(each("", "c", "CC", "É")) is none
expect parse_sites("CAC") == [2, 0]
expect parse_sites(each("", "a", "A,B", "É")) is none
