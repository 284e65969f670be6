// The timetable of README.md's first example, and the ways in which the tests extend it.
//
// Each extension starts afresh from `example()`, so its ids follow on from the example's, and mean
// nothing in another extension.

import knockon { EventId, JourneyId, Link, LinkId, LinkKind, Network, Score, Timetable, Transfer }

pub const express_leaves: EventId = 0
pub const express_arrives: EventId = 1
pub const local_leaves: EventId = 2
pub const local_arrives: EventId = 3
pub const express_run: LinkId = 0
pub const local_run: LinkId = 1
pub const from_express: LinkId = 2

// An express brings 20 people to Brook for a local, and 100 others ride the local to Cole.
//
//     express   Aston 0 -> Brook 600
//     local                Brook 900 -> Cole 1500
pub fn example() -> Timetable {
  var timetable = Timetable {}
  expect timetable.add_departure("express", "Aston", 0) == express_leaves
  expect timetable.add_arrival("express", "Brook", 600, passengers: 50) == express_arrives
  expect timetable.add_departure("local", "Brook", 900) == local_leaves
  expect timetable.add_arrival("local", "Cole", 1500, passengers: 100) == local_arrives
  expect timetable.add_link(:run, express_leaves, express_arrives, 540) == express_run
  expect timetable.add_link(:run, local_leaves, local_arrives, 600) == local_run
  expect timetable.add_link(to_cole(20), express_arrives, local_leaves, 180) == from_express
  timetable
}

// A connection to the local, which runs every half hour.
pub fn to_cole(passengers: u32) -> LinkKind {
  :connection(Transfer { passengers, destination: local_arrives, interval: 1800 })
}

// The express waits for the local to clear the track, which deadlocks if the local waits for it.
pub const express_behind_local = Link {
  from: local_arrives,
  to: express_leaves,
  minimum: 0,
  kind: :clearing,
}

// The 20 people are two groups, of 12 by link 2 and of 8 by link 3.
pub fn with_two_groups() -> Timetable {
  var timetable = example()
  timetable.links[Int(from_express)].kind = to_cole(12)
  timetable.add_link(to_cole(8), express_arrives, local_leaves, 180)
  timetable
}

pub const coast_arrives: EventId = 4
pub const from_coast: LinkId = 3

// The local also waits for 5 people from a train that comes from outside the timetable.
//
//     coast             -> Brook 840
pub fn with_coast_train() -> Timetable {
  var timetable = example()
  expect timetable.add_arrival("coast", "Brook", 840, passengers: 10) == coast_arrives
  expect timetable.add_link(to_cole(5), coast_arrives, local_leaves, 180) == from_coast
  timetable
}

pub const branch_leaves: EventId = 4
pub const branch_arrives: EventId = 5
pub const to_branch: LinkId = 4
pub const dale_journey: JourneyId = 0

// 30 more people change at Brook, and again at Cole for an hourly train. Nobody else changes there.
//
//     branch                             Cole 1800 -> Dale 2400
pub fn with_branch_train() -> Timetable {
  var timetable = example()
  expect timetable.add_departure("branch", "Cole", 1800) == branch_leaves
  expect timetable.add_arrival("branch", "Dale", 2400, passengers: 10) == branch_arrives
  timetable.add_link(:run, branch_leaves, branch_arrives, 600)
  nobody = Transfer { passengers: 0, destination: branch_arrives, interval: 3600 }
  expect timetable.add_link(:connection(nobody), local_arrives, branch_leaves, 120) == to_branch
  expect timetable.add_journey([from_express, to_branch], branch_arrives, 30) == dale_journey
  timetable
}

pub const freight_leaves: EventId = 4
pub const freight_arrives: EventId = 5
pub const return_leaves: EventId = 6
pub const return_arrives: EventId = 7
pub const local_first: LinkId = 6

// A freight follows the local on its track, and the local turns around at Cole.
//
//     freight              Brook 1080 -> Cole 1980
//     return                             Cole 1800 -> Brook 2400
pub fn with_freight_and_return() -> Timetable {
  var timetable = example()
  expect timetable.add_departure("freight", "Brook", 1080) == freight_leaves
  expect timetable.add_arrival("freight", "Cole", 1980, passengers: 0) == freight_arrives
  expect timetable.add_departure("return", "Cole", 1800) == return_leaves
  expect timetable.add_arrival("return", "Brook", 2400, passengers: 10) == return_arrives
  timetable.add_link(:run, freight_leaves, freight_arrives, 900)
  timetable.add_link(:run, return_leaves, return_arrives, 600)
  timetable.add_link(:turnaround, local_arrives, return_leaves, 240)
  expect timetable.add_link(:clearing, local_leaves, freight_leaves, 120) == local_first
  timetable
}

pub const local_leaves_cole: EventId = 4
pub const local_reaches_dale: EventId = 5

// The local stops at Cole, and takes 40 people on.
//
//     local                              Cole 1560 -> Dale 2160
pub fn with_local_to_dale() -> Timetable {
  var timetable = example()
  expect timetable.add_departure("local", "Cole", 1560) == local_leaves_cole
  expect timetable.add_arrival("local", "Dale", 2160, passengers: 40) == local_reaches_dale
  timetable.add_link(:stop, local_arrives, local_leaves_cole, 60)
  timetable.add_link(:run, local_leaves_cole, local_reaches_dale, 600)
  timetable
}

// Loads a timetable, and reports that the express leaves 600 s late.
pub fn late_express(timetable: Timetable) -> Network {
  var network = Network.new(timetable)
  _ = network.apply([:delay(express_leaves, 600)])
  network
}

// The connection that was asked about, those that it breaks, the passenger delay if they're held
// and if they're broken, the events freed and the passengers left behind.
pub fn figures(score: Score) -> (LinkId, List<LinkId>, i128, i128, Int, Int) {
  Score { connection, breaks, if_held, if_broken, events_freed, left_behind } = score
  (connection, breaks, if_held, if_broken, events_freed, left_behind)
}
