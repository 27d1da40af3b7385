// How slots are dealt out. With three sites, site 1's turns 0, 1 and 2 are slots 1, 4 and 7.
import ./protocol { SiteCount, SiteId }

pub type Turn = Size

// Some consecutive turns of one site, from `start` up to but not including `end`.
pub data Turns { owner: SiteId, start: Turn, end: Turn }

pub fn slot_number(owner: SiteId, turn: Turn, site_count: SiteCount) -> Size {
  turn * site_count + owner
}

pub fn owner_of(slot: Size, site_count: SiteCount) -> SiteId { slot % site_count }

pub fn turn_of(slot: Size, site_count: SiteCount) -> Turn { slot / site_count }

// How many turns a site has before this slot.
pub fn turns_before(slot: Size, owner: SiteId, site_count: SiteCount) -> Turn {
  turn_of(slot, site_count) + if owner < owner_of(slot, site_count) { 1 } else { 0 }
}

pub proof fn slot_is_dealt_back(owner: SiteId, turn: Turn, site_count: SiteCount) {
  require owner < site_count
  claim (turn * site_count + owner) % site_count == owner
  claim (turn * site_count + owner) / site_count == turn
}

test "turns go round the sites in order" {
  site_count = each(1..5)
  var dealt = List.filled(site_count, Turn(0)), owner: SiteId = 0
  for slot in 0..20 {
    expect owner_of(slot, site_count) == owner and turn_of(slot, site_count) == dealt[owner]
    expect slot_number(owner, dealt[owner], site_count) == slot
    for site, turns in dealt { expect turns_before(slot, site, site_count) == turns }
    dealt[owner] += 1
    owner = if owner + 1 == site_count { 0 } else { owner + 1 }
  }
}
