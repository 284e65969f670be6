import knockon { Change, EventId, Network, Score, Timetable, Transfer }
import ./example {
  example, express_arrives, express_leaves, figures, from_express, late_express, local_run,
  with_freight_and_return,
}
import ./worlds { copies_of }

test "a short wait is worth it, and a long one isn't" {
  var network = Network.new(with_freight_and_return())
  _ = network.apply([:delay(express_arrives, 180)])
  expect network.score_break(from_express).saving() == 120 * 60 - 20 * 1800
  _ = network.apply([:delay(express_arrives, 540)])
  expect network.score_break(from_express).saving() == 120 * 420 + 10 * 360 - 20 * 1800
}

test "breaking a connection does what its score said" {
  var network = late_express(with_freight_and_return())
  score = network.score_break(from_express)
  expect network.rank_breaks() == [score] and score.if_held == network.passenger_delay()
  update = network.apply(score.breaks.map(id => Change.drop(id)))
  expect (update.passenger_delay, update.moves.size) == (score.if_broken, score.events_freed)
  expect network.rank_breaks() == []
}

test "a connection that holds nothing back saves nothing, and isn't ranked" {
  var network = Network.new(with_freight_and_return())
  _ = network.apply([:delay(express_arrives, each(0, 120))])
  expect network.score_break(from_express).saving() == 0
  expect network.rank_breaks() == []
}

test "a ranking has the best first, and equal savings in order of id" {
  var network = late_express(copies_of(example(), 2))
  second_express = express_leaves + EventId(u32(example().events.size))
  _ = network.apply([:delay(second_express, 600)])
  expect network.rank_breaks().map(figures)
    == [(2, [2], 154_800, 140_400, 2, 20), (5, [5], 154_800, 140_400, 2, 20)]
  _ = network.apply([:delay(second_express, 601)])
  expect network.rank_breaks().map(figures)
    == [(5, [5], 154_970, 140_450, 2, 20), (2, [2], 154_970, 140_570, 2, 20)]
}

test "only a connection that's in force can be scored" {
  var network = Network.new(with_freight_and_return())
  expect network.score_break(99) fails :unknown_link(99)
  expect network.score_break(local_run) fails :not_a_held_connection(_)
  _ = network.apply([:drop(from_express)])
  expect network.score_break(from_express) fails :not_a_held_connection(_)
}

// An event stops being plain at 2^30 - 2^16 seconds after the first, and its time leaves 32 bits at
// 2^30. Each of the local's events crosses each line in turn, or lands beside it.
test "a score follows a train across the limits of a plain event" {
  line = (1 << 30) - each(0, 1 << 16)
  base = line - each(300, 780, 900, 960, 1380, 1440, 2000, 2160, 2640) + each(-2, -1, 0, 1)
  var timetable = Timetable {}
  _ = timetable.add_departure("first", "Aston", 0)
  feeder = timetable.add_arrival("feeder", "Brook", base, passengers: 0)
  leaves = timetable.add_departure("local", "Brook", base + 300)
  calls = timetable.add_arrival("local", "Cole", base + 900, passengers: 0)
  goes_on = timetable.add_departure("local", "Cole", base + 960)
  ends = timetable.add_arrival("local", "Dale", base + 2160, passengers: 100)
  timetable.add_link(:run, leaves, calls, 600)
  timetable.add_link(:stop, calls, goes_on, 60)
  timetable.add_link(:run, goes_on, ends, 1200)
  transfer = Transfer { passengers: 20, destination: ends, interval: 1800 }
  connection = timetable.add_link(:connection(transfer), feeder, leaves, 180)

  var network = Network.new(timetable)
  _ = network.apply([:delay(feeder, 600)])
  expect network.score_break(connection) == Score {
    connection,
    breaks: [connection],
    if_held: 120 * 480,
    if_broken: 36_000,
    events_freed: 4,
    left_behind: 20,
  }

  expect network.apply([:drop(connection)]).passenger_delay == 36_000
}

test "a saving doesn't overflow, however many full trains one level frees" {
  set_time_limit(120s)
  (train_count, passengers, years) = (150_000, 0xffff, 1_000_000_000)
  var timetable = Timetable {}
  feeder = timetable.add_arrival("feeder", "Aston", years, passengers: 0)
  leaves = timetable.add_departure("first", "Aston", 0)
  transfer = Transfer { passengers: 0, destination: feeder, interval: 1 }
  connection = timetable.add_link(:connection(transfer), feeder, leaves, 0)
  for _ in 0..train_count {
    arrives = timetable.add_arrival("part", "Brook", 0, u32(passengers))
    timetable.add_link(:run, leaves, arrives, 0)
  }

  saving = Network.new(timetable).score_break(connection).saving()
  expect saving == i128(train_count) * passengers * years
}
