// Reports of the time at which an event is expected. Each test starts from README.md's timetable.

import knockon { Change, Deadlock, Link, LinkId, Move, Network, Score }
import ./example {
  coast_arrives, example, express_arrives, express_behind_local, express_leaves, express_run,
  from_coast, local_arrives, local_leaves, with_coast_train,
}

test "a time after the scheduled one acts as that delay does, on any clock" {
  start: Int = each(0, 1_800_000_000, -(1 << 60), (1 << 60) - 1500)
  var timetable = example()
  for edit event in timetable.events { event.scheduled += start }
  var network = Network.new(timetable)
  update = network.apply([:expect_at(express_leaves, start + 600)])
  expect update.moves.map(move => move.after - start) == [600, 1140, 1320, 1920]
  expect update.passenger_delay == 77_400
  expect network.explain_in_words(local_arrives) == """
    express leaving Aston is 600 s late: reported
    express reaching Brook is 540 s late: running time of 540 s after express leaving Aston
    local leaving Brook is 420 s late: connection of 180 s after express reaching Brook
    local reaching Cole is 420 s late: running time of 600 s after local leaving Brook
    """

  expect network.apply([:expect_at(local_leaves, start + 1320)]).moves.is_empty()
  expect network.rank_breaks().is_empty()
  expect network.explain_in_words(local_arrives) == """
    local leaving Brook is 420 s late: reported
    local reaching Cole is 420 s late: running time of 600 s after local leaving Brook
    """
}

test "either kind of report replaces the other, and in one update the last counts" {
  var network = Network.new(example())
  expect network.apply([:delay(local_leaves, 300)]).passenger_delay == 36_000
  expect network.apply([:expect_at(local_leaves, 1000)]).passenger_delay == 12_000
  expect network.time(local_leaves) == 1000
  _ = network.apply([:expect_at(local_leaves, 2000), :delay(local_leaves, 50)])
  expect network.time(local_leaves) == 950 and network.passenger_delay() == 6000
  _ = network.apply([:delay(local_leaves, 500), :expect_at(local_leaves, 910)])
  expect network.time(local_leaves) == 910 and network.passenger_delay() == 1200
}

test "an early arrival waits for its expected time, even the scheduled one, and for its run" {
  var network = Network.new(example()), before = 540
  steps: List<(Change, Int, LinkId?)> = [
    (:expect_at(express_arrives, 570), 570, none),
    (:expect_at(express_arrives, 500), 540, express_run),
    (:expect_at(express_arrives, 600), 600, none),
    (:delay(express_arrives, 0), 540, express_run),
  ]

  for (change, after, held_by) in steps {
    update = network.apply([change])
    expect update.moves == [Move { event: express_arrives, before, after, held_by }]
    expect update.passenger_delay == 0
    before = after
  }
}

test "a train from outside that's expected early lets its connection leave sooner" {
  var network = Network.new(with_coast_train())
  expect network.time(local_leaves) == 1020 and network.passenger_delay() == 15_000
  expect network.score_break(from_coast) is Score { if_held: 15_000, if_broken: 9000, .. }
  update = network.apply([:expect_at(coast_arrives, 780)])
  expect update.moves.map(move => (move.event, move.after))
    == [(coast_arrives, 780), (local_leaves, 960), (local_arrives, 1560)]
  expect update.passenger_delay == 7500
  expect network.score_break(from_coast)
    is Score { if_held: 7500, if_broken: 9000, events_freed: 2, left_behind: 5, .. }
  expect network.apply([:delay(coast_arrives, 0)]).passenger_delay == 15_000
}

test "people catch a broken connection if their train is expected soon enough" {
  var timetable = with_coast_train()
  journey = timetable.add_journey([from_coast], local_arrives, passengers: 30)
  var network = Network.new(timetable)
  expect network.apply([:drop(from_coast)]).passenger_delay == 63_000
  expect network.apply([:expect_at(coast_arrives, 721)]).passenger_delay == 63_000
  missed = network.itinerary(journey).changeovers[0]
  expect (missed.ready, missed.is_caught, missed.leaves) == (901, false, 2700)
  expect network.apply([:expect_at(coast_arrives, 720)]).passenger_delay == 0
  caught = network.itinerary(journey).changeovers[0]
  expect (caught.ready, caught.is_caught, caught.leaves) == (900, true, 900)
}

test "a report that moves nothing still stands when the run changes" {
  var network = Network.new(example())
  expect network.apply([:expect_at(express_arrives, 500)]).moves.is_empty()
  steps: List<(Change, Int)> = [
    (:set_minimum(express_run, 400), 500),
    (:set_minimum(express_run, 540), 540),
    (:drop(express_run), 500),
    (:delay(express_arrives, 0), 600),
    (:expect_at(express_arrives, 600), 600),
    (:restore(express_run), 600),
  ]

  for (change, time) in steps {
    _ = network.apply([change])
    expect network.time(express_arrives) == time
  }
}

test "a departure that's expected early loses its delay, and leaves on time" {
  var network = Network.new(example())
  _ = network.apply([:delay(local_leaves, 300)])
  update = network.apply([:expect_at(local_leaves, each(899, 0, -4_294_966_395))])
  expect update.moves[0] == Move { event: local_leaves, before: 1200, after: 900, held_by: none }
  expect network.apply([:expect_at(express_leaves, -60)]).moves.is_empty()
  expect network.apply([:expect_at(local_leaves, -4_294_966_396)]) fails :too_far_from_schedule(
    _, _,
  )
}

test "a refused update leaves the report that stood" {
  var network = Network.new(with_coast_train())
  expect network.apply([:expect_at(coast_arrives, 780)]).passenger_delay == 7500
  first = Change.expect_at(coast_arrives, 800)
  expect network.apply([first, :expect_at(5, 800)]) fails :unknown_event(5)
  for time in [4_294_968_136, -4_294_966_456, Int.max_value(), Int.min_value()] {
    too_far = Change.expect_at(coast_arrives, time)
    expect network.apply([first, too_far]) fails :too_far_from_schedule(4, _)
    expect network.apply([too_far, first]) fails :too_far_from_schedule(4, _)
  }

  expect network.apply([first, :add(express_behind_local)]) fails Deadlock { .. }
  expect network.time(coast_arrives) == 780 and network.passenger_delay() == 7500

  // This has the coast train's time worked out again from its report.
  ahead = Link { from: express_leaves, to: coast_arrives, minimum: 0, kind: :clearing }
  expect network.apply([:add(ahead)]).moves.is_empty()
}

test "a time may be 4,294,967,295 s from the scheduled one, either way" {
  var network = Network.new(with_coast_train())
  expect network.apply([:expect_at(coast_arrives, -4_294_966_455)]).passenger_delay == 0
  expect network.time(coast_arrives) == -4_294_966_455
  update = network.apply([:expect_at(coast_arrives, 4_294_968_135)])
  expect update.passenger_delay == 579_820_599_825
}

test "trains that arrive before the timetable begins still keep their distance" {
  var timetable = with_coast_train()
  behind = timetable.add_arrival("sleeper", "Brook", 1000, passengers: 1)
  clearing = timetable.add_link(:clearing, coast_arrives, behind, 120)
  var network = Network.new(timetable)
  _ = network.apply([:expect_at(behind, -5000)])
  for time in [-1000, -122, -121, -120, -2, -1, 0, -3000] {
    update = network.apply([:expect_at(coast_arrives, time)])
    expect update.moves.any(move => move.after == time + 120 and move.held_by == clearing)
    expect (network.time(coast_arrives), network.time(behind)) == (time, time + 120)
  }
}
