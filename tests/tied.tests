// Connections that hold one train equally long. Each test starts from README.md's timetable.

import knockon { Change, Deadlock, Link, LinkId, Network }
import ./example {
  coast_arrives, example, express_arrives, express_behind_local, figures, from_express,
  late_express, local_arrives, local_leaves, to_cole, with_coast_train, with_two_groups,
}

test "two connections between the same trains are ranked together" {
  var network = late_express(with_two_groups())
  expect network.rank_breaks().map(figures) == [(2, [2, 3], 77_400, 63_000, 2, 20)]
  asked: LinkId = each(2, 3)
  score = network.score_break(asked)
  expect figures(score) == (asked, [2, 3], 77_400, 63_000, 2, 20) and score.saving() == 14_400
  expect network.apply(score.breaks.map(id => Change.drop(id))).passenger_delay == 63_000
  expect network.rank_breaks() == []
}

test "a connection with time to spare is scored alone" {
  var network = late_express(with_two_groups())
  _ = network.apply([:set_minimum(3, 300)])
  expect network.time(local_leaves) == 1440
  expect network.rank_breaks().map(figures) == [(3, [3], 91_800, 88_440, 2, 8)]
  expect figures(network.score_break(2)) == (2, [2], 91_800, 91_800, 0, 0)
}

test "two trains' connections are tied only if their passengers are ready at the same second" {
  var network = late_express(with_coast_train())
  _ = network.apply([:delay(coast_arrives, 300)])
  expect network.rank_breaks().map(figures) == [(2, [2, 3], 82_500, 75_000, 2, 25)]
  _ = network.apply([:delay(coast_arrives, 299)])
  expect network.rank_breaks().map(figures) == [(2, [2], 82_490, 109_985, 2, 20)]
}

test "connections are tied even if their train leaves on time, but are ranked only if it's late" {
  var network = Network.new(with_coast_train())
  _ = network.apply([:expect_at(express_arrives, 720), :expect_at(coast_arrives, 720)])
  expect network.delay(local_leaves) == 0 and network.rank_breaks() == []
  asked: LinkId = each(2, 3)
  expect figures(network.score_break(asked)) == (asked, [2, 3], 6000, 6000, 0, 0)
  _ = network.apply([:expect_at(express_arrives, 721), :expect_at(coast_arrives, 721)])
  expect network.rank_breaks().map(figures) == [(2, [2, 3], 6175, 51_050, 2, 25)]
}

test "a connection that an update adds is tied too, and takes the id of a refused link" {
  var network = late_express(example())
  expect network.apply([:add(express_behind_local)]) fails Deadlock { .. }
  update = network.apply([:add(Link { ..network.link(from_express), kind: to_cole(8) })])
  expect update.added == [3] and update.moves.is_empty()
  ranking = network.rank_breaks()
  expect ranking.map(figures) == [(2, [2, 3], 80_760, 77_400, 2, 28)]
  expect network.apply([:restore(from_express)]).moves.is_empty()
  expect network.rank_breaks() == ranking
}

test "a journey by any of the tied connections is left behind" {
  var timetable = with_two_groups()
  timetable.add_journey([3], local_arrives, passengers: 30)
  expect late_express(timetable).rank_breaks().map(figures) == [(2, [2, 3], 90_000, 117_000, 2, 50)]
}

// Only equal scheduled times let a journey come to one departure twice.
test "a journey by two of the tied connections is left behind once" {
  var timetable = with_two_groups()
  timetable.events[Int(express_arrives)].scheduled = 900
  timetable.add_journey([2, 3], local_arrives, passengers: 30)
  expect late_express(timetable).rank_breaks().map(score => score.left_behind) == [50]
}

test "a report still stands when tied connections are scored" {
  var network = late_express(with_two_groups())
  _ = network.apply([:delay(local_leaves, 300)])
  expect network.rank_breaks().map(figures) == [(2, [2, 3], 77_400, 93_000, 2, 20)]
  _ = network.apply([:delay(local_leaves, 420)])
  expect network.rank_breaks() == []
  asked: LinkId = each(2, 3)
  expect figures(network.score_break(asked)) == (asked, [2, 3], 77_400, 77_400, 0, 0)
}

test "so does a link of another kind that holds the train just as long" {
  var timetable = with_two_groups()
  timetable.add_link(:turnaround, express_arrives, local_leaves, 180)
  network = late_express(timetable)
  expect network.rank_breaks() == []
  expect figures(network.score_break(3)) == (3, [2, 3], 77_400, 77_400, 0, 0)
}

test "dropping a tied connection drops only that one" {
  var network = late_express(with_two_groups())
  expect network.apply([:drop(2)]).moves.is_empty()
  expect network.score_break(2) fails :not_a_held_connection(2)
  expect network.rank_breaks().map(figures) == [(3, [3], 77_400, 63_000, 2, 8)]
  _ = network.apply([:restore(2)])
  expect network.rank_breaks().map(figures) == [(2, [2, 3], 77_400, 63_000, 2, 20)]
}
