// Traffic that a team has recorded.
import time
import ./names { parse_site }
import ./network { Span }
import ./protocol { SiteId }

// A client came to this site with a command at this time.
pub data Arrival { at: Span, site: SiteId }

pub Arrival is Ordered

pub table Problem | message: LogLine {
  malformed       | "expected a time and a site, as in 1.25s B"
  unknown_site    | "--rates has no number for that site"
  negative        | "the time can't be negative"
  too_late        | "the time has to be before --duration"
}

pub data BadLine { number: Size, problem: Problem }

const byte_order_mark = "\u{feff}"
const spacing = ascii_set(" \t")

// Reads lines such as "1.25s B", and fails at the first that's wrong.
pub fn parse(contents: [u8], site_count: Size, duration: Duration) -> List<Arrival> {
  claim if succeeds {
    every arrival in result { arrival.site < site_count and arrival.at < duration }
  }

  body = contents.strip_prefix(byte_order_mark) else contents

  // `lines` splits at LF and CR LF, but not at a CR alone.
  with_feeds = body.replace("\r\n", "\n").replace("\r", "\n")

  var arrivals = List<Arrival>()
  for index, line in with_feeds.lines() {
    text = line.trim_chars(spacing)
    if text.is_empty() or text.starts_with("#") { continue }
    arrival = parse_arrival(text, site_count, duration) catch problem {
      fail BadLine { number: index + 1, problem }
    }

    arrivals.push(arrival)
  }

  arrivals
}

fn parse_arrival(text: [u8], site_count: Size, duration: Duration) -> Arrival {
  (written, some(name)) = text.cut_in(spacing) else fail Problem.malformed
  at = time.parse_duration(written.utf8() else fail Problem.malformed) else fail Problem.malformed
  site = parse_site(name.trim_chars(spacing)) else fail Problem.malformed
  if site >= site_count { fail Problem.unknown_site }
  if at < 0s { fail Problem.negative }
  if at >= duration { fail Problem.too_late }
  Arrival { at, site }
}
