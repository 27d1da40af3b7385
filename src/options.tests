import ./faults { is_blocked }
import ./names { site_name }

type Count = Int where 1 <= it <= 4
type OneOfFour = Int where 0 <= it < 4

fn group_name(sites: [OneOfFour]) -> Text { sites.map(site => site_name(site)).join("") }

test "a cut that's accepted breaks a link" (
  site_count: Count,
  near: List<OneOfFour>,
  far: List<OneOfFour>?,
) {
  text = group_name(near) + (far.map(sites => ":{group_name(sites)}") else "")
  failure = parse_cut(text, site_count) catch _ { return }
  faults = [Fault { failure, period: Period { start: 0s, end: none } }]
  expect any from in 0..site_count {
    any to in 0..from { is_blocked(faults, from, to, 0s) }
  }
}

test "any group that leaves a site out can be cut off" (site_count: Count, group: List<OneOfFour>) {
  if group.is_empty() or group.any(site => site >= site_count) { return }
  if any site in 0..site_count { not group.has(site) } {
    expect parse_cut(group_name(group), site_count) is :isolated(_)
  }
}
