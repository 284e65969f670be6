// Who misses a broken connection, and what that costs them.

import knockon { EventId, LinkId, Network, Score, Transfer }
import ./example {
  example, express_arrives, express_leaves, from_express, late_express, local_arrives, local_leaves,
  local_leaves_cole, local_reaches_dale, local_run, with_freight_and_return, with_local_to_dale,
}
import ./worlds { copies_of }

test "those who miss their connection take the first later service that they can reach" {
  var network = Network.new(with_freight_and_return())
  _ = network.apply([:drop(from_express)])

  // They have 120 s to spare, and the local runs every 1800 s.
  for (late, lost) in [(120, 0), (121, 1800), (1920, 1800), (1921, 3600)] {
    update = network.apply([:delay(express_arrives, u32(late))])
    expect update.passenger_delay == 50 * late + 20 * lost
  }
}

test "a broken connection is still caught if its train is late anyway" {
  var network = Network.new(with_freight_and_return())
  _ = network.apply([:drop(from_express), :delay(express_arrives, 150)])
  update = network.apply([:delay(local_leaves, 30)])
  expect update.passenger_delay == 50 * 150 + (100 + 20) * 30
}

test "breaking a connection saves nothing if the line ahead is blocked" {
  var network = late_express(example())
  _ = network.apply([:delay(local_arrives, 7200)])
  score = network.score_break(from_express)
  expect score == Score {
    connection: from_express,
    breaks: [from_express],
    if_held: 891_000,
    if_broken: 891_000,
    events_freed: 1,
    left_behind: 20,
  }

  expect score.saving() == 0 and network.rank_breaks() == [score]
  expect network.apply([:drop(from_express)]).passenger_delay == 891_000
}

test "the cost of a missed connection follows its destination either way" {
  var network = late_express(example())
  expect network.apply([:drop(from_express)]).passenger_delay == 63_000
  totals = [(1799, 242_900), (1800, 243_000), (1801, 243_120), (7200, 891_000), (0, 63_000)]
  for (late, total) in totals {
    expect network.apply([:delay(local_arrives, u32(late))]).passenger_delay == total
    expect network.passenger_delay() == total
  }
}

test "those whom a score leaves behind are as late as the freed train, and not the held one" {
  var network = late_express(example())
  for (running, if_held, if_broken) in [(2700, 329_400, 279_000), (2300, 281_400, 233_000)] {
    _ = network.apply([:set_minimum(local_run, u32(running))])
    expect network.score_break(from_express) == Score {
      connection: from_express,
      breaks: [from_express],
      if_held,
      if_broken,
      events_freed: 2,
      left_behind: 20,
    }
  }
}

test "a second decides whether they wait for the later service" {
  var network = late_express(example())
  _ = network.apply([:drop(from_express)])
  expect network.apply([:delay(local_leaves, 419)]).passenger_delay == 104_900
  expect network.apply([:delay(local_leaves, 420)]).passenger_delay == 77_400
}

test "a real saving is ranked ahead of a connection to a blocked line" {
  timetable = example()
  other_express = express_leaves + EventId(u32(timetable.events.size))
  other_connection = from_express + LinkId(u32(timetable.links.size))
  var network = Network.new(copies_of(timetable, 2))
  _ = network.apply([:delay(express_leaves, 600), :delay(other_express, 600)])
  _ = network.apply([:delay(local_arrives, 7200)])
  expect network.rank_breaks().map(score => (score.connection, score.if_held, score.if_broken))
    == [(other_connection, 968_400, 954_000), (from_express, 968_400, 968_400)]
}

test "a score recounts those who have already missed another connection" {
  var timetable = with_local_to_dale()
  feeder = timetable.add_arrival("branch", "Cole", 1300, passengers: 0)
  to_dale = Transfer { passengers: 20, destination: local_reaches_dale, interval: 1800 }
  timetable.links[Int(from_express)].kind = :connection(to_dale)
  from_branch = Transfer { ..to_dale, passengers: 10 }
  connection = timetable.add_link(:connection(from_branch), feeder, local_leaves_cole, 180)

  var network = late_express(timetable)
  update = network.apply([:drop(from_express), :delay(feeder, 3000)])
  expect update.passenger_delay == 231_400 and network.delay(local_reaches_dale) == 2920
  expect network.score_break(connection) == Score {
    connection,
    breaks: [connection],
    if_held: 231_400,
    if_broken: 99_000,
    events_freed: 2,
    left_behind: 10,
  }

  expect network.apply([:drop(connection)]).passenger_delay == 99_000
}
