// Connections that hold one train equally long. Each test starts from README.md's timetable.

import knockon { Change, EventId, LinkId, LinkKind, Network, Score, Timetable, Transfer }

const express_leaves: EventId = 0
const express_arrives: EventId = 1
const local_leaves: EventId = 2
const local_arrives: EventId = 3
const coast_arrives: EventId = 4

fn connection_for(passengers: u32) -> LinkKind {
  :connection(Transfer { passengers, destination: local_arrives, interval: 1800 })
}

// Each group that changes from the express has a connection of its own, from link 2 on.
fn example(groups: [u32]) -> Timetable {
  var timetable = Timetable {}
  _ = timetable.add_departure("express", "Aston", 0)
  _ = timetable.add_arrival("express", "Brook", 600, passengers: 50)
  _ = timetable.add_departure("local", "Brook", 900)
  _ = timetable.add_arrival("local", "Cole", 1500, passengers: 100)
  timetable.add_link(:run, express_leaves, express_arrives, 540)
  timetable.add_link(:run, local_leaves, local_arrives, 600)
  for passengers in groups {
    timetable.add_link(connection_for(passengers), express_arrives, local_leaves, 180)
  }

  timetable
}

// Link 3 is a connection from the coast train, which comes from outside the timetable.
fn with_coast_train() -> Timetable {
  var timetable = example([20])
  _ = timetable.add_arrival("coast", "Brook", 840, passengers: 10)
  timetable.add_link(connection_for(5), coast_arrives, local_leaves, 180)
  timetable
}

fn with_late_express(timetable: Timetable) -> Network {
  var network = Network.new(timetable)
  _ = network.apply([:delay(express_leaves, 600)])
  network
}

// The connection that was asked about, those that it breaks, the passenger delay if they're held
// and if they're broken, the events freed and the passengers left behind.
fn figures(score: Score) -> (LinkId, List<LinkId>, i128, i128, Int, Int) {
  Score { connection, breaks, if_held, if_broken, events_freed, left_behind } = score
  (connection, breaks, if_held, if_broken, events_freed, left_behind)
}

test "two connections between the same trains are ranked together" {
  var network = with_late_express(example([12, 8]))
  expect network.rank_breaks().map(figures) == [(2, [2, 3], 77_400, 63_000, 2, 20)]
  asked: LinkId = each(2, 3)
  score = network.score_break(asked)
  expect figures(score) == (asked, [2, 3], 77_400, 63_000, 2, 20) and score.saving() == 14_400
  expect network.apply(score.breaks.map(id => Change.drop(id))).passenger_delay == 63_000
  expect network.rank_breaks() == []
}

test "a connection with time to spare is scored alone" {
  var network = with_late_express(example([12, 8]))
  _ = network.apply([:set_minimum(3, 300)])
  expect network.time(local_leaves) == 1440
  expect network.rank_breaks().map(figures) == [(3, [3], 91_800, 88_440, 2, 8)]
  expect figures(network.score_break(2)) == (2, [2], 91_800, 91_800, 0, 0)
}

test "two trains' connections are tied only if their passengers are ready at the same second" {
  var network = with_late_express(with_coast_train())
  _ = network.apply([:delay(coast_arrives, 300)])
  expect network.rank_breaks().map(figures) == [(2, [2, 3], 82_500, 75_000, 2, 25)]
  _ = network.apply([:delay(coast_arrives, 299)])
  expect network.rank_breaks().map(figures) == [(2, [2], 82_490, 109_985, 2, 20)]
}

test "a journey by any of the tied connections is left behind" {
  var timetable = example([12, 8])
  timetable.add_journey([3], local_arrives, passengers: 30)
  expect with_late_express(timetable).rank_breaks().map(figures)
    == [(2, [2, 3], 90_000, 117_000, 2, 50)]
}

// Only equal scheduled times let a journey come to one departure twice.
test "a journey by two of the tied connections is left behind once" {
  var timetable = example([12, 8])
  timetable.events[Int(express_arrives)].scheduled = 900
  timetable.add_journey([2, 3], local_arrives, passengers: 30)
  expect with_late_express(timetable).rank_breaks().map(score => score.left_behind) == [50]
}

test "a report still stands when tied connections are scored" {
  var network = with_late_express(example([12, 8]))
  _ = network.apply([:delay(local_leaves, 300)])
  expect network.rank_breaks().map(figures) == [(2, [2, 3], 77_400, 93_000, 2, 20)]
  _ = network.apply([:delay(local_leaves, 420)])
  expect network.rank_breaks() == []
  asked: LinkId = each(2, 3)
  expect figures(network.score_break(asked)) == (asked, [2, 3], 77_400, 77_400, 0, 0)
}

test "so does a link of another kind that holds the train just as long" {
  var timetable = example([12, 8])
  timetable.add_link(:turnaround, express_arrives, local_leaves, 180)
  network = with_late_express(timetable)
  expect network.rank_breaks() == []
  expect figures(network.score_break(3)) == (3, [2, 3], 77_400, 77_400, 0, 0)
}

test "dropping a tied connection drops only that one" {
  var network = with_late_express(example([12, 8]))
  expect network.apply([:drop(2)]).moves.is_empty()
  expect network.score_break(2) fails :not_a_held_connection(2)
  expect network.rank_breaks().map(figures) == [(3, [3], 77_400, 63_000, 2, 8)]
  _ = network.apply([:restore(2)])
  expect network.rank_breaks().map(figures) == [(2, [2, 3], 77_400, 63_000, 2, 20)]
}
