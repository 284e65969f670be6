fn with_link(kind: LinkKind, from: EventId, to: EventId) -> Timetable {
  var timetable = Timetable {}
  _ = timetable.add_departure("IC 1", "Aston", 0)
  _ = timetable.add_arrival("IC 1", "Brook", 600, passengers: 10)
  timetable.add_link(kind, from, to, 60)
  timetable
}

fn connection_to(destination: EventId) -> LinkKind {
  :connection(Transfer { passengers: 5, destination, interval: 1800 })
}

test "a run leads from a departure to an arrival" {
  with_link(:run, 0, 1).check()
  expect with_link(:run, 1, 0).check() fails :wrong_ends(_)
  expect with_link(:run, 0, 0).check() fails :wrong_ends(_)
  expect with_link(:run, 1, 1).check() fails :wrong_ends(_)
}

test "a stop, a turnaround and a connection lead from an arrival to a departure" {
  kind = each(LinkKind.stop, LinkKind.turnaround, connection_to(1))
  with_link(kind, 1, 0).check()
  expect with_link(kind, 0, 1).check() fails :wrong_ends(_)
  expect with_link(kind, 0, 0).check() fails :wrong_ends(_)
  expect with_link(kind, 1, 1).check() fails :wrong_ends(_)
}

test "track clearing links any two events" { with_link(:clearing, each(0, 1), each(0, 1)).check() }

test "a connection's passengers travel to an arrival" {
  expect with_link(connection_to(0), 1, 0).check() fails :wrong_ends(_)
}

test "a link to an event that doesn't exist is refused" {
  expect with_link(:clearing, 2, 0).check() fails :unknown_event(2)
  expect with_link(:clearing, 0, 3).check() fails :unknown_event(3)
  expect with_link(connection_to(4), 1, 0).check() fails :unknown_event(4)
}

test "a timetable may reach the limit on events and on links, but not pass either" {
  var timetable = with_link(:run, 0, 1)
  expect timetable.check(limit: 1) fails :too_large
  timetable.add_link(:clearing, 0, 1, 0)
  timetable.check(limit: 2)
  timetable.add_link(:clearing, 0, 1, 0)
  expect timetable.check(limit: 2) fails :too_large
}

test "a refusal says what's wrong" {
  expect "{Invalid.unknown_event(7)}" == "there is no event 7"
  expect "{Invalid.too_large}" == "a timetable can't have more than 536870912 events or links"
  swapped = Link { from: 0, to: 1, minimum: 60, kind: :turnaround }
  expect "{Invalid.wrong_ends(swapped)}"
    == "the turnaround from event 0 to 1 mixes up arrivals and departures"
}
