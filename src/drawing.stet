// Draws the log with a row for each site and a column for each time round, so that the slots are
// in order down each column. A revoked range is a bar along its owner's row.
import ./history { Fate }
import ./names { command_name, site_name }
import ./protocol { SiteCount }
import ./rotation { slot_number }

const page_width = 100
const margin = 5

const legend = """
  Read down each column, and then across.
  A1 committed   · passed   ░░░ revoked   A1*░ kept by a revocation   (A1) displaced   ? undecided
  """

pub fn draw(fates: [Fate], site_count: SiteCount) -> Text {
  if fates.is_empty() { return "The log is empty.\n" }

  cells = fates.map(label)
  widest = cells.map(cell => cell.char_count()).max() else panic("the log isn't empty")
  width = max(widest, "{fates.size - 1}".size) + 1
  columns = (page_width - margin) / width
  turns = fates.size.ceil_div(site_count)

  var page = ""
  for first in 0..turns by columns {
    end = min(first + columns, turns)
    var heading = "slot".pad_end(margin)
    for turn in first..end {
      heading.add("{slot_number(0, turn, site_count)}".pad_end(width))
    }

    page.add("{heading.trim_end()}\n")

    for owner in 0..site_count {
      var row = site_name(owner).pad_end(margin)
      for turn in first..end {
        slot = slot_number(owner, turn, site_count)
        if slot >= fates.size { break }
        row.add(cells[slot] + filler(fates[slot]).repeat(width - cells[slot].char_count()))
      }

      page.add("{row.trim_end()}\n")
    }

    page.add("\n")
  }

  "{page}{legend}\n"
}

fn label(fate: Fate) -> Text {
  match fate {
    :committed(command) => command_name(command)
    :passed => "·"
    :revoked => "░"
    :preserved(command) => "{command_name(command)}*"
    :displaced(command) => "({command_name(command)})"
    :undecided => "?"
  }
}

table filler(fate: Fate) -> Str {
  :revoked or :preserved(_) or :displaced(_) => "░"
  :committed(_) or :passed or :undecided     => " "
}
