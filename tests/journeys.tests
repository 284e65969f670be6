// Journeys with several changes. Each test starts from README.md's timetable, with the express 600
// s late, and a branch train that 30 people change to at Cole.

import knockon {
  Change, Deadlock, EventId, Invalid, Journey, JourneyId, Link, LinkId, Network, Score, Timetable,
  Transfer,
}
import sim
import tasks

type Example {
  timetable: Timetable,
  express_leaves: EventId,
  express_arrives: EventId,
  local_arrives: EventId,
  branch_leaves: EventId,
  branch_arrives: EventId,
  express_run: LinkId,
  brook: LinkId,
  cole: LinkId,
  journey: JourneyId,
}

fn Example.new() -> Example {
  var timetable = Timetable {}
  express_leaves = timetable.add_departure("express", "Aston", 0)
  express_arrives = timetable.add_arrival("express", "Brook", 600, passengers: 50)
  local_leaves = timetable.add_departure("local", "Brook", 900)
  local_arrives = timetable.add_arrival("local", "Cole", 1500, passengers: 100)
  branch_leaves = timetable.add_departure("branch", "Cole", 1800)
  branch_arrives = timetable.add_arrival("branch", "Dale", 2400, passengers: 10)
  express_run = timetable.add_link(:run, express_leaves, express_arrives, 540)
  timetable.add_link(:run, local_leaves, local_arrives, 600)
  timetable.add_link(:run, branch_leaves, branch_arrives, 600)
  changing = Transfer { passengers: 20, destination: local_arrives, interval: 1800 }
  brook = timetable.add_link(:connection(changing), express_arrives, local_leaves, 180)
  nobody = Transfer { passengers: 0, destination: branch_arrives, interval: 3600 }
  cole = timetable.add_link(:connection(nobody), local_arrives, branch_leaves, 120)
  journey = timetable.add_journey([brook, cole], branch_arrives, passengers: 30)

  Example {
    timetable,
    express_leaves,
    express_arrives,
    local_arrives,
    branch_leaves,
    branch_arrives,
    express_run,
    brook,
    cole,
    journey,
  }
}

fn Example.start(self) -> Network {
  var network = Network.new(@timetable)
  _ = network.apply([:delay(@express_leaves, 600)])
  network
}

// `at_cole` has when they're ready there, whether they catch the branch train, and when they leave.
fn Example.expect_ending(self, network: Network, at_cole: (Int, Bool, Int), delay: Int) {
  itinerary = network.itinerary(@journey)
  expect itinerary.changeovers.map(changeover => changeover.connection) == [@brook, @cole]
  last = itinerary.changeovers[1]
  expect (last.ready, last.is_caught, last.leaves) == at_cole and itinerary.delay == delay
}

fn figures(score: Score) -> (LinkId, i128, i128, Int, Int) {
  (score.connection, score.if_held, score.if_broken, score.events_freed, score.left_behind)
}

test "a journey's lookup names each train and station" {
  example = Example.new()
  var network = example.start()
  expect network.itinerary_in_words(example.journey) == """
    they reach Brook by express, are ready at 1320, catch local leaving Brook, and leave at 1320
    they reach Cole by local, are ready at 2040, catch branch leaving Cole, and leave at 2040
    they reach Dale by branch, and end 240 s late
    """

  _ = network.apply([:drop(example.brook)])
  expect network.itinerary_in_words(example.journey).lines() == [
    "they reach Brook by express, are ready at 1320, miss local leaving Brook, and leave at 2700",
    "they reach Cole by a later service than local, are ready at 3420, miss branch leaving Cole,"
      + " and leave at 5400",
    "they reach Dale by a later service than branch, and end 3600 s late",
  ]
}

test "those who miss one train can miss the next, although its connection is in force" {
  example = Example.new()
  Example { brook, .. } = example
  var network = example.start()
  example.expect_ending(network, (2040, true, 2040), delay: 240)
  expect network.passenger_delay() == 87_000
  expect network.rank_breaks().map(figures)
    == [(brook, 87_000, 171_000, 4, 50), (example.cole, 87_000, 185_400, 2, 30)]

  expect network.apply([:drop(brook)]).passenger_delay == 171_000
  example.expect_ending(network, (3420, false, 5400), delay: 3600)
  expect network.time(example.branch_leaves) == 1800 and network.is_in_force(example.cole)
  expect network.apply([:restore(brook)]).passenger_delay == 87_000
  example.expect_ending(network, (2040, true, 2040), delay: 240)
}

test "a second decides whether they're back on their planned train" {
  example = Example.new()
  Example { branch_leaves, .. } = example
  var network = example.start()
  _ = network.apply([:drop(example.brook)])
  expect network.apply([:delay(branch_leaves, 1619)]).passenger_delay == 187_190
  example.expect_ending(network, (3420, false, 5400), delay: 3600)
  expect network.apply([:delay(branch_leaves, 1620)]).passenger_delay == 127_800
  example.expect_ending(network, (3420, true, 3420), delay: 1620)
  update = network.apply([:set_minimum(example.cole, 121)])
  expect update.moves.is_empty() and update.passenger_delay == 187_200
  example.expect_ending(network, (3421, false, 5400), delay: 3600)
}

test "a second decides which later service they take" {
  example = Example.new()
  Example { cole, .. } = example
  var network = example.start()
  expect network.apply([:drop(example.brook), :set_minimum(cole, 2100)]).passenger_delay == 189_000
  expect figures(network.score_break(cole)) == (cole, 189_000, 171_000, 2, 0)
  example.expect_ending(network, (5400, false, 5400), delay: 3600)
  expect network.apply([:set_minimum(cole, 2101)]).passenger_delay == 297_010
  example.expect_ending(network, (5401, false, 9000), delay: 7200)
}

test "a later service gets nobody through a blocked line" {
  example = Example.new()
  Example { cole, .. } = example
  var network = example.start()
  _ = network.apply([:drop(example.brook), :delay(example.local_arrives, 7200)])
  expect figures(network.score_break(cole)) == (cole, 1_171_800, 1_107_000, 2, 30)
  example.expect_ending(network, (8820, true, 8820), delay: 7020)
  expect network.apply([:drop(cole)]).passenger_delay == 1_107_000
  example.expect_ending(network, (8820, false, 9000), delay: 7200)
  expect network.apply([:delay(example.branch_arrives, 8000)]).passenger_delay == 1_211_000
  example.expect_ending(network, (8820, false, 9000), delay: 8000)
}

test "a score counts those who catch a train only because it's held for others" {
  var example = Example.new()
  coast_arrives = example.timetable.add_arrival("coast", "Cole", 1600, passengers: 0)
  five = Transfer { passengers: 5, destination: example.branch_arrives, interval: 3600 }
  coast = example.timetable.add_link(:connection(five), coast_arrives, example.branch_leaves, 120)
  var network = example.start()
  expect network.apply([:drop(example.brook), :delay(coast_arrives, 1800)]).passenger_delay
    == 140_400
  example.expect_ending(network, (3420, true, 3520), delay: 1720)
  expect figures(network.score_break(coast)) == (coast, 140_400, 189_000, 2, 5)
  expect network.apply([:drop(coast)]).passenger_delay == 189_000
}

test "a journey by one connection costs just what a transfer does" {
  example = Example.new()
  Example { brook, cole, .. } = example
  var network = example.start()
  expect network.apply([:set_passengers(example.journey, 0)]).passenger_delay == 79_800
  expect figures(network.score_break(brook)) == (brook, 79_800, 63_000, 4, 20)
  example.expect_ending(network, (2040, true, 2040), delay: 240)

  twenty = Journey { passengers: 20, connections: [brook], destination: example.local_arrives }
  update = network.apply([:add_journey(twenty)])
  expect update.added_journeys == [1] and update.passenger_delay == 88_200
  expect network.rank_breaks().map(figures)
    == [(cole, 88_200, 85_800, 2, 0), (brook, 88_200, 99_000, 4, 40)]
}

test "a journey is added with the rest of its update, or not at all" {
  example = Example.new()
  Example { branch_leaves, branch_arrives, .. } = example
  var network = example.start()
  seven = Journey { passengers: 7, connections: [example.cole], destination: branch_arrives }
  back = Link { from: branch_arrives, to: example.express_leaves, minimum: 0, kind: :clearing }
  expect network.apply([:add_journey(seven), :add(back)]) fails Deadlock { .. }
  expect network.passenger_delay() == 87_000

  kind = example.timetable.links[Int(example.cole)].kind
  direct = Link { from: example.express_arrives, to: branch_leaves, minimum: 900, kind }
  by_direct = Change.add_journey(Journey { ..seven, connections: [example.cole + 1] })
  expect network.apply([by_direct, :add(direct)]) fails Invalid.unknown_link(5)
  update = network.apply([:add(direct), by_direct])
  expect update.added_journeys == [1] and update.moves.is_empty()
  expect update.passenger_delay == 88_680
}

test "an update may add a journey by a broken connection, and then set its passengers" {
  example = Example.new()
  var network = example.start()
  _ = network.apply([:drop(example.brook)])
  again = Change.add_journey(example.timetable.journeys[0])
  expect network.apply([:set_passengers(1, 2), again]) fails Invalid.unknown_journey(1)
  expect network.apply([again, :set_passengers(1, 2)]).passenger_delay == 171_000 + 2 * 3600
  expect network.apply([:delay(example.branch_leaves, 1620)]).passenger_delay == 127_800 + 2 * 1620
}

test "a journey that can't be made is refused, by an update and by a load" {
  var example = Example.new()
  Example { brook, cole, express_run, express_arrives, branch_leaves, branch_arrives, .. } = example
  faults: List<(List<LinkId>, EventId, Invalid)> = [
    ([], branch_arrives, :wrong_connection_count(0)),
    ([cole, brook], branch_arrives, :goes_backward(branch_leaves, express_arrives)),
    ([brook, brook], branch_arrives, :repeated_connection(brook)),
    ([express_run], branch_arrives, :not_a_connection(express_run)),
    ([brook], branch_leaves, :not_an_arrival(branch_leaves)),
    ([brook], express_arrives, :goes_backward(express_arrives + 1, express_arrives)),
  ]

  (connections, destination, fault) = each(faults)
  journey = Journey { passengers: 1, connections, destination }
  var network = example.start()
  expect network.apply([:set_passengers(0, 1), :add_journey(journey)]) fails Invalid(e)
    and e == fault
  expect network.apply([
    :set_passengers(0, 1),
    :set_passengers(1, 1),
  ]) fails Invalid.unknown_journey(1)
  expect network.passenger_delay() == 87_000 and network.journey(0).passengers == 30

  example.timetable.journeys.push(journey)
  expect Network.new(example.timetable) fails Invalid(e) and e == fault
}

test "passengers may be ready early, but earn no credit for ending early" {
  var example = Example.new()
  example.timetable.events[Int(example.branch_arrives)].scheduled += 60
  itinerary = Network.new(example.timetable).itinerary(example.journey)
  expect itinerary.changeovers[0].ready == 720 and itinerary.delay == 0
}

test "looking up an unknown journey panics" {
  network = Example.new().start()
  sim.allow_panics(3)
  expect tasks.isolated(() => network.journey(1).passengers) fails tasks.StopReport { .. }
  expect tasks.isolated(() => network.itinerary(1)) fails tasks.StopReport { .. }
  expect tasks.isolated(() => network.itinerary_in_words(1)) fails tasks.StopReport { .. }
}
