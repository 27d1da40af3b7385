import ./helpers { tea }

test "events go by time, then by stage, and then in the order that they were added" {
  var agenda = Agenda()
  agenda.add(2s, :tick(2))
  agenda.add(2s, :arrival(0))
  agenda.add(2s, :abandon(tea))
  agenda.add(1s, :tick(1))
  agenda.add(2s, :tick(0))

  expected: List<Event> = [:tick(1), :abandon(tea), :tick(2), :arrival(0), :tick(0)]
  for event in expected { expect agenda.take_next().event == event }
}

test "an event comes before just the later stages of its own moment" {
  (event, answers) =
    each((Event.abandon(tea), [false, false, true]), (Event.tick(0), [false, false, false]))
  var agenda = Agenda()
  agenda.add(1s, event)
  expect Stage.all.map(stage => agenda.has_event_before(1s, stage)) == answers
  expect agenda.has_event_before(1s + 1us, :replaying)
  expect not agenda.has_event_before(1s - 1us, :acting)
}
