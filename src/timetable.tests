fn with_link(kind: LinkKind, from: EventId, to: EventId) -> Timetable {
  var timetable = Timetable {}
  _ = timetable.add_departure("IC 1", "Aston", 0)
  _ = timetable.add_arrival("IC 1", "Brook", 600, passengers: 10)
  timetable.add_link(kind, from, to, 60)
  timetable
}

fn connection_to(destination: EventId) -> LinkKind {
  :connection(Transfer { passengers: 5, destination, interval: 1800 })
}

test "a run leads from a departure to an arrival" {
  with_link(:run, 0, 1).check()
  expect with_link(:run, 1, 0).check() fails :wrong_ends(_)
  expect with_link(:run, 0, 0).check() fails :wrong_ends(_)
  expect with_link(:run, 1, 1).check() fails :wrong_ends(_)
}

test "a stop, a turnaround and a connection lead from an arrival to a departure" {
  kind = each(LinkKind.stop, LinkKind.turnaround, connection_to(1))
  with_link(kind, 1, 0).check()
  expect with_link(kind, 0, 1).check() fails :wrong_ends(_)
  expect with_link(kind, 0, 0).check() fails :wrong_ends(_)
  expect with_link(kind, 1, 1).check() fails :wrong_ends(_)
}

test "track clearing links any two events" { with_link(:clearing, each(0, 1), each(0, 1)).check() }

test "a connection's passengers travel to an arrival" {
  expect with_link(connection_to(0), 1, 0).check() fails :wrong_destination(_, 0)
}

test "a link to an event that doesn't exist is refused" {
  expect with_link(:clearing, 2, 0).check() fails :unknown_event(2)
  expect with_link(:clearing, 0, 3).check() fails :unknown_event(3)
  expect with_link(connection_to(4), 1, 0).check() fails :unknown_event(4)
}

test "a timetable may reach the limit on events and on links, but not pass either" {
  var timetable = with_link(:run, 0, 1)
  expect timetable.check(limit: 1) fails :too_large
  timetable.add_link(:clearing, 0, 1, 0)
  timetable.check(limit: 2)
  timetable.add_link(:clearing, 0, 1, 0)
  expect timetable.check(limit: 2) fails :too_large
}

test "a refusal says what's wrong" {
  expect "{Invalid.unknown_event(7)}" == "there is no event 7"
  expect "{Invalid.too_large}" == "a timetable can't have more than 536870912 events or links"
  expect "{Invalid.too_far_from_schedule(7, 1 << 33)}"
    == "event 7 can't be expected at 8589934592, over 4294967295 s from its scheduled time"
  swapped = Link { from: 0, to: 1, minimum: 60, kind: :turnaround }
  expect "{Invalid.wrong_ends(swapped)}"
    == "the turnaround from event 0 to 1 mixes up arrivals and departures"
}

// Trains that each connect to the next, with every event at the same time. Train n leaves at event
// 2n and arrives at 2n + 1, and link n leads from there to the next train.
fn line_of(connection_count: Size) -> Timetable {
  var timetable = Timetable {}
  for train in 0..=connection_count {
    leaves = timetable.add_departure("IC {train}", "Aston", 0)
    arrives = timetable.add_arrival("IC {train}", "Aston", 0, passengers: 0)
    if train > 0 {
      timetable.add_link(connection_to(arrives), leaves - 1, leaves, 60)
    }
  }

  timetable
}

fn Timetable.with_journey(take self, connections: [LinkId], destination: EventId) -> Timetable {
  @add_journey(connections, destination, passengers: 1)
  self
}

test "a journey has one to twenty connections" {
  ids = List.filled_by(21, id => LinkId(u32(id)))
  line_of(21).with_journey(ids[..each(1, 20)], 43).check()
  expect line_of(21).with_journey([], 43).check() fails :wrong_connection_count(0)
  expect line_of(21).with_journey(ids, 43).check() fails :wrong_connection_count(21)
}

test "a journey names different connections, and then an arrival" {
  var line = line_of(2)
  run = line.add_link(:run, 0, 1, 0)
  expect line.with_journey([0, 1, 0], 5).check() fails :repeated_connection(0)
  expect line.with_journey([0, run], 5).check() fails :not_a_connection(2)
  expect line.with_journey([0, 3], 5).check() fails :unknown_link(3)
  expect line.with_journey([0, 1], 4).check() fails :not_an_arrival(4)
  expect line.with_journey([0, 1], 6).check() fails :unknown_event(6)
}

test "no step of a journey goes backward, even by a second" {
  from = each(1, 2, 3, 4)
  var line = line_of(2).with_journey([0, 1], 5)
  line.events[from].scheduled = 1
  expect line.check() fails :goes_backward(a, b) and (Int(a), Int(b)) == (from, from + 1)
}

test "a timetable may reach the limit on journeys, but not pass it" {
  var line = line_of(1)
  for id in 0..4 { expect Int(line.add_journey([0], 3, passengers: 1)) == id }
  line.check(limit: 4)
  expect line.with_journey([0], 3).check(limit: 4) fails :too_many_journeys
}

test "the refusal of a journey says what's wrong" {
  expect "{Invalid.unknown_journey(7)}" == "there is no journey 7"
  expect "{Invalid.too_many_journeys}" == "a timetable can't have more than 536870912 journeys"
  expect "{Invalid.wrong_connection_count(0)}" == "a journey needs 1 to 20 connections, and not 0"
  expect "{Invalid.repeated_connection(3)}" == "a journey can't use connection 3 twice"
  expect "{Invalid.not_a_connection(3)}" == "a journey can't use link 3, which isn't a connection"
  expect "{Invalid.not_an_arrival(2)}" == "a journey can't end at event 2, which isn't an arrival"
  expect "{Invalid.goes_backward(4, 1)}"
    == "a journey can't go from event 4 to event 1, which is scheduled before it"
}
