// Journeys with several changes. Each test starts from README.md's timetable, with the express 600
// s late, and a branch train that 30 people change to at Cole.

import knockon { Change, Deadlock, EventId, Invalid, Journey, Link, LinkId, Network, Transfer }
import sim
import tasks
import ./example {
  branch_arrives, branch_leaves, dale_journey, express_arrives, express_leaves, express_run,
  figures, from_express, late_express, local_arrives, local_leaves, to_branch, with_branch_train,
}

// `at_cole` has when they're ready there, whether they catch the branch train, and when they leave.
fn expect_ending(network: Network, at_cole: (Int, Bool, Int), delay: Int) {
  itinerary = network.itinerary(dale_journey)
  expect itinerary.changeovers.map(changeover => changeover.connection) == [from_express, to_branch]
  last = itinerary.changeovers[1]
  expect (last.ready, last.is_caught, last.leaves) == at_cole and itinerary.delay == delay
}

test "a journey's lookup names each train and station" {
  var network = late_express(with_branch_train())
  expect network.itinerary_in_words(dale_journey) == """
    they reach Brook by express, are ready at 1320, catch local leaving Brook, and leave at 1320
    they reach Cole by local, are ready at 2040, catch branch leaving Cole, and leave at 2040
    they reach Dale by branch, and end 240 s late
    """

  _ = network.apply([:drop(from_express)])
  expect network.itinerary_in_words(dale_journey).lines() == [
    "they reach Brook by express, are ready at 1320, miss local leaving Brook, and leave at 2700",
    "they reach Cole by a later service than local, are ready at 3420, miss branch leaving Cole,"
      + " and leave at 5400",
    "they reach Dale by a later service than branch, and end 3600 s late",
  ]
}

test "those who miss one train can miss the next, although its connection is in force" {
  var network = late_express(with_branch_train())
  expect_ending(network, (2040, true, 2040), delay: 240)
  expect network.passenger_delay() == 87_000
  expect network.rank_breaks().map(figures) == [
    (from_express, [from_express], 87_000, 171_000, 4, 50),
    (to_branch, [to_branch], 87_000, 185_400, 2, 30),
  ]

  expect network.apply([:drop(from_express)]).passenger_delay == 171_000
  expect_ending(network, (3420, false, 5400), delay: 3600)
  expect network.time(branch_leaves) == 1800 and network.is_in_force(to_branch)
  expect network.apply([:restore(from_express)]).passenger_delay == 87_000
  expect_ending(network, (2040, true, 2040), delay: 240)
}

test "a second decides whether they're back on their planned train" {
  var network = late_express(with_branch_train())
  _ = network.apply([:drop(from_express)])
  expect network.apply([:delay(branch_leaves, 1619)]).passenger_delay == 187_190
  expect_ending(network, (3420, false, 5400), delay: 3600)
  expect network.apply([:delay(branch_leaves, 1620)]).passenger_delay == 127_800
  expect_ending(network, (3420, true, 3420), delay: 1620)
  update = network.apply([:set_minimum(to_branch, 121)])
  expect update.moves.is_empty() and update.passenger_delay == 187_200
  expect_ending(network, (3421, false, 5400), delay: 3600)
}

test "a second decides which later service they take" {
  var network = late_express(with_branch_train())
  expect network.apply([:drop(from_express), :set_minimum(to_branch, 2100)]).passenger_delay
    == 189_000
  expect figures(network.score_break(to_branch)) == (to_branch, [to_branch], 189_000, 171_000, 2, 0)
  expect_ending(network, (5400, false, 5400), delay: 3600)
  expect network.apply([:set_minimum(to_branch, 2101)]).passenger_delay == 297_010
  expect_ending(network, (5401, false, 9000), delay: 7200)
}

test "a later service gets nobody through a blocked line" {
  var network = late_express(with_branch_train())
  _ = network.apply([:drop(from_express), :delay(local_arrives, 7200)])
  expect figures(network.score_break(to_branch))
    == (to_branch, [to_branch], 1_171_800, 1_107_000, 2, 30)
  expect_ending(network, (8820, true, 8820), delay: 7020)
  expect network.apply([:drop(to_branch)]).passenger_delay == 1_107_000
  expect_ending(network, (8820, false, 9000), delay: 7200)
  expect network.apply([:delay(branch_arrives, 8000)]).passenger_delay == 1_211_000
  expect_ending(network, (8820, false, 9000), delay: 8000)
}

test "a score counts those who catch a train only because it's held for others" {
  var timetable = with_branch_train()
  feeder = timetable.add_arrival("feeder", "Cole", 1600, passengers: 0)
  five = Transfer { passengers: 5, destination: branch_arrives, interval: 3600 }
  from_feeder = timetable.add_link(:connection(five), feeder, branch_leaves, 120)
  var network = late_express(timetable)
  expect network.apply([:drop(from_express), :delay(feeder, 1800)]).passenger_delay == 140_400
  expect_ending(network, (3420, true, 3520), delay: 1720)
  expect figures(network.score_break(from_feeder))
    == (from_feeder, [from_feeder], 140_400, 189_000, 2, 5)
  expect network.apply([:drop(from_feeder)]).passenger_delay == 189_000
}

test "a journey by one connection costs just what a transfer does" {
  var network = late_express(with_branch_train())
  expect network.apply([:set_passengers(dale_journey, 0)]).passenger_delay == 79_800
  expect figures(network.score_break(from_express))
    == (from_express, [from_express], 79_800, 63_000, 4, 20)
  expect_ending(network, (2040, true, 2040), delay: 240)

  twenty = Journey { passengers: 20, connections: [from_express], destination: local_arrives }
  update = network.apply([:add_journey(twenty)])
  expect update.added_journeys == [1] and update.passenger_delay == 88_200
  expect network.rank_breaks().map(figures) == [
    (to_branch, [to_branch], 88_200, 85_800, 2, 0),
    (from_express, [from_express], 88_200, 99_000, 4, 40),
  ]
}

test "a journey is added with the rest of its update, or not at all" {
  var network = late_express(with_branch_train())
  seven = Journey { passengers: 7, connections: [to_branch], destination: branch_arrives }
  back = Link { from: branch_arrives, to: express_leaves, minimum: 0, kind: :clearing }
  expect network.apply([:add_journey(seven), :add(back)]) fails Deadlock { .. }
  expect network.passenger_delay() == 87_000

  kind = network.link(to_branch).kind
  direct = Link { from: express_arrives, to: branch_leaves, minimum: 900, kind }
  by_direct = Change.add_journey(Journey { ..seven, connections: [to_branch + 1] })
  expect network.apply([by_direct, :add(direct)]) fails Invalid.unknown_link(5)
  update = network.apply([:add(direct), by_direct])
  expect update.added_journeys == [1] and update.moves.is_empty()
  expect update.passenger_delay == 88_680
}

test "an update may add a journey by a broken connection, and then set its passengers" {
  var network = late_express(with_branch_train())
  _ = network.apply([:drop(from_express)])
  again = Change.add_journey(network.journey(dale_journey))
  expect network.apply([:set_passengers(1, 2), again]) fails Invalid.unknown_journey(1)
  expect network.apply([again, :set_passengers(1, 2)]).passenger_delay == 171_000 + 2 * 3600
  expect network.apply([:delay(branch_leaves, 1620)]).passenger_delay == 127_800 + 2 * 1620
}

test "a journey that can't be made is refused, by an update and by a load" {
  var timetable = with_branch_train()
  faults: List<(List<LinkId>, EventId, Invalid)> = [
    ([], branch_arrives, :wrong_connection_count(0)),
    ([to_branch, from_express], branch_arrives, :goes_backward(branch_leaves, express_arrives)),
    ([from_express, from_express], branch_arrives, :repeated_connection(from_express)),
    ([express_run], branch_arrives, :not_a_connection(express_run)),
    ([from_express], branch_leaves, :not_an_arrival(branch_leaves)),
    ([from_express], express_arrives, :goes_backward(local_leaves, express_arrives)),
  ]

  (connections, destination, fault) = each(faults)
  journey = Journey { passengers: 1, connections, destination }
  var network = late_express(timetable)
  expect network.apply([:set_passengers(0, 1), :add_journey(journey)]) fails Invalid(e)
    and e == fault
  expect network.apply([
    :set_passengers(0, 1),
    :set_passengers(1, 1),
  ]) fails Invalid.unknown_journey(1)
  expect network.passenger_delay() == 87_000 and network.journey(0).passengers == 30

  timetable.journeys.push(journey)
  expect Network.new(timetable) fails Invalid(e) and e == fault
}

test "passengers may be ready early, but earn no credit for ending early" {
  var timetable = with_branch_train()
  timetable.events[Int(branch_arrives)].scheduled += 60
  itinerary = Network.new(timetable).itinerary(dale_journey)
  expect itinerary.changeovers[0].ready == 720 and itinerary.delay == 0
}

test "looking up an unknown journey panics" {
  network = late_express(with_branch_train())
  sim.allow_panics(3)
  expect tasks.isolated(() => network.journey(1).passengers) fails tasks.StopReport { .. }
  expect tasks.isolated(() => network.itinerary(1)) fails tasks.StopReport { .. }
  expect tasks.isolated(() => network.itinerary_in_words(1)) fails tasks.StopReport { .. }
}
