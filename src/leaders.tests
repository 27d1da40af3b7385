import ./link { Link }
import ./network { Span }

const in_line = Conditions { delay: 40ms, jitter: 10ms, loss: 50, duplicates: 0 }

test "a leader counts itself, and needs more than half of the sites" {
  expect waits_under(0, in_line, 1) == [0s]
  expect waits_under(0, in_line, 2) == [80ms, 160ms]
  expect waits_under(0, in_line, 3) == [80ms, 160ms, 240ms]
  expect waits_under(0, in_line, 4) == [160ms, 240ms, 320ms, 400ms]
  expect waits_under(2, in_line, 5) == [240ms, 160ms, 80ms, 160ms, 240ms]
}

test "a link is used directly, even if a detour is shorter" {
  conditions = Conditions { ..in_line, links: Map.of_pairs([(Link(0, 1), Span(1s))]) }
  expect waits_under(0, conditions, 3) == [160ms, 2160ms, 320ms]
}

test "a mean keeps parts of a millisecond, and isn't upset by a huge total" {
  expect mean([]) is none
  expect mean([1500us, 2500us, 2002us]) == 2ms
  ages = 24h * 365 * 30_000
  expect mean(List.filled(100, ages)) == ages
}
