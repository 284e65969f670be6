// Connections that hold one train equally long. Each test starts from README.md's timetable.

import knockon { EventId, LinkKind, Network, Timetable, Transfer }

const express_leaves: EventId = 0
const express_arrives: EventId = 1
const local_leaves: EventId = 2
const local_arrives: EventId = 3
const coast_arrives: EventId = 4

fn connection_for(passengers: u32) -> LinkKind {
  :connection(Transfer { passengers, destination: local_arrives, interval: 1800 })
}

// Each group that changes from the express has a connection of its own, from link 2 on.
fn example(groups: [u32]) -> Timetable {
  var timetable = Timetable {}
  _ = timetable.add_departure("express", "Aston", 0)
  _ = timetable.add_arrival("express", "Brook", 600, passengers: 50)
  _ = timetable.add_departure("local", "Brook", 900)
  _ = timetable.add_arrival("local", "Cole", 1500, passengers: 100)
  timetable.add_link(:run, express_leaves, express_arrives, 540)
  timetable.add_link(:run, local_leaves, local_arrives, 600)
  for passengers in groups {
    timetable.add_link(connection_for(passengers), express_arrives, local_leaves, 180)
  }

  timetable
}

// Link 3 is a connection from the coast train, which comes from outside the timetable.
fn with_coast_train() -> Timetable {
  var timetable = example([20])
  _ = timetable.add_arrival("coast", "Brook", 840, passengers: 10)
  timetable.add_link(connection_for(5), coast_arrives, local_leaves, 180)
  timetable
}

fn with_late_express(timetable: Timetable) -> Network {
  var network = Network.new(timetable)
  _ = network.apply([:delay(express_leaves, 600)])
  network
}

test "two connections between the same trains are ranked together" {
  network = with_late_express(example([12, 8]))
  expect network.rank_breaks().map(score => score.saving()) == [14_400]
  expect network.score_break(each(2, 3)).saving() == 14_400
}

test "two trains' connections are tied only if their passengers are ready at the same second" {
  var network = with_late_express(with_coast_train())
  _ = network.apply([:delay(coast_arrives, 300)])
  expect network.rank_breaks().map(score => score.saving()) == [7500]
}
