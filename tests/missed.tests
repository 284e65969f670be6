// What it costs to miss a connection whose destination is late. Each test starts from README.md's
// timetable, with the express 600 s late.

import knockon { EventId, LinkId, Network, Score, Timetable, Transfer }
import ./worlds { copies_of }

type Example {
  timetable: Timetable,
  express_leaves: EventId,
  local_leaves: EventId,
  local_arrives: EventId,
  local_run: LinkId,
  connection: LinkId,
}

fn Example.new() -> Example {
  var timetable = Timetable {}
  express_leaves = timetable.add_departure("express", "Aston", 0)
  express_arrives = timetable.add_arrival("express", "Brook", 600, passengers: 50)
  local_leaves = timetable.add_departure("local", "Brook", 900)
  local_arrives = timetable.add_arrival("local", "Cole", 1500, passengers: 100)
  timetable.add_link(:run, express_leaves, express_arrives, 540)
  local_run = timetable.add_link(:run, local_leaves, local_arrives, 600)
  changing = Transfer { passengers: 20, destination: local_arrives, interval: 1800 }
  connection = timetable.add_link(:connection(changing), express_arrives, local_leaves, 180)
  Example { timetable, express_leaves, local_leaves, local_arrives, local_run, connection }
}

fn Example.start(self) -> Network {
  var network = Network.new(@timetable)
  _ = network.apply([:delay(@express_leaves, 600)])
  network
}

test "breaking a connection saves nothing if the line ahead is blocked" {
  example = Example.new()
  Example { local_arrives, connection, .. } = example
  var network = example.start()
  _ = network.apply([:delay(local_arrives, 7200)])
  score = network.score_break(connection)
  expect score == Score {
    connection,
    breaks: [connection],
    if_held: 891_000,
    if_broken: 891_000,
    events_freed: 1,
    left_behind: 20,
  }

  expect score.saving() == 0 and network.rank_breaks() == [score]
  expect network.apply([:drop(connection)]).passenger_delay == 891_000
}

test "the cost of a missed connection follows its destination either way" {
  example = Example.new()
  var network = example.start()
  expect network.apply([:drop(example.connection)]).passenger_delay == 63_000
  totals = [(1799, 242_900), (1800, 243_000), (1801, 243_120), (7200, 891_000), (0, 63_000)]
  for (late, total) in totals {
    expect network.apply([:delay(example.local_arrives, u32(late))]).passenger_delay == total
    expect network.passenger_delay() == total
  }
}

test "those whom a score leaves behind are as late as the freed train, and not the held one" {
  example = Example.new()
  Example { local_run, connection, .. } = example
  var network = example.start()
  for (running, if_held, if_broken) in [(2700, 329_400, 279_000), (2300, 281_400, 233_000)] {
    _ = network.apply([:set_minimum(local_run, u32(running))])
    expect network.score_break(connection) == Score {
      connection,
      breaks: [connection],
      if_held,
      if_broken,
      events_freed: 2,
      left_behind: 20,
    }
  }
}

test "a second decides whether they wait for the later service" {
  example = Example.new()
  var network = example.start()
  _ = network.apply([:drop(example.connection)])
  expect network.apply([:delay(example.local_leaves, 419)]).passenger_delay == 104_900
  expect network.apply([:delay(example.local_leaves, 420)]).passenger_delay == 77_400
}

test "a real saving is ranked ahead of a connection to a blocked line" {
  Example { timetable, express_leaves, local_arrives, connection, .. } = Example.new()
  other_express = express_leaves + EventId(u32(timetable.events.size))
  other_connection = connection + LinkId(u32(timetable.links.size))
  var network = Network.new(copies_of(timetable, 2))
  _ = network.apply([:delay(express_leaves, 600), :delay(other_express, 600)])
  _ = network.apply([:delay(local_arrives, 7200)])
  expect network.rank_breaks().map(score => (score.connection, score.if_held, score.if_broken))
    == [(other_connection, 968_400, 954_000), (connection, 968_400, 968_400)]
}

test "a score recounts those who have already missed another connection" {
  var example = Example.new()
  edit timetable = example.timetable
  goes_on = timetable.add_departure("local", "Cole", 1560)
  ends = timetable.add_arrival("local", "Dale", 2160, passengers: 40)
  branch_arrives = timetable.add_arrival("branch", "Cole", 1300, passengers: 0)
  timetable.add_link(:stop, example.local_arrives, goes_on, 60)
  timetable.add_link(:run, goes_on, ends, 600)
  from_express = Transfer { passengers: 20, destination: ends, interval: 1800 }
  timetable.links[Int(example.connection)].kind = :connection(from_express)
  from_branch = Transfer { passengers: 10, destination: ends, interval: 1800 }
  connection = timetable.add_link(:connection(from_branch), branch_arrives, goes_on, 180)

  var network = example.start()
  update = network.apply([:drop(example.connection), :delay(branch_arrives, 3000)])
  expect update.passenger_delay == 231_400 and network.delay(ends) == 2920
  expect network.score_break(connection) == Score {
    connection,
    breaks: [connection],
    if_held: 231_400,
    if_broken: 99_000,
    events_freed: 2,
    left_behind: 10,
  }

  expect network.apply([:drop(connection)]).passenger_delay == 99_000
}

test "a broken connection isn't ranked, but a copy of the network shows what restoring it saves" {
  example = Example.new()
  Example { express_leaves, connection, .. } = example
  var network = example.start()
  _ = network.apply([:drop(connection), :delay(express_leaves, 181)])
  expect network.rank_breaks() == []
  var restored = copy network
  saving = network.passenger_delay() - restored.apply([:restore(connection)]).passenger_delay
  expect saving == 42_050 - 6170
  expect network.passenger_delay() == 42_050 and not network.is_in_force(connection)
}
