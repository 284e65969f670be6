import knockon { Network, Timetable, Transfer }
import ./worlds { Junction }

test "a short wait is worth it, and a long one isn't" {
  junction = Junction.new()
  var network = Network.new(junction.timetable)
  _ = network.apply([:delay(junction.express_arrives, 180)])
  expect network.score_break(junction.connection).saving() == 120 * 60 - 20 * 1800
  _ = network.apply([:delay(junction.express_arrives, 540)])
  expect network.score_break(junction.connection).saving() == 120 * 420 + 10 * 360 - 20 * 1800
}

test "breaking a connection does what its score said" {
  junction = Junction.new()
  var network = Network.new(junction.timetable)
  _ = network.apply([:delay(junction.express_leaves, 600)])
  score = network.score_break(junction.connection)
  expect network.rank_breaks() == [score] and score.if_held == network.passenger_delay()
  update = network.apply([:drop(score.connection)])
  expect (update.passenger_delay, update.moves.size) == (score.if_broken, score.events_freed)
  expect network.rank_breaks() == []
}

test "a connection that holds nothing back saves nothing, and isn't ranked" {
  junction = Junction.new()
  var network = Network.new(junction.timetable)
  _ = network.apply([:delay(junction.express_arrives, each(0, 120))])
  expect network.score_break(junction.connection).saving() == 0
  expect network.rank_breaks() == []
}

test "only a connection that's in force can be scored" {
  junction = Junction.new()
  var network = Network.new(junction.timetable)
  expect network.score_break(99) fails :unknown_link(99)
  expect network.score_break(junction.local_run) fails :not_a_held_connection(_)
  _ = network.apply([:drop(junction.connection)])
  expect network.score_break(junction.connection) fails :not_a_held_connection(_)
}

test "a saving doesn't overflow, however many full trains one level frees" {
  set_time_limit(120s)
  (train_count, passengers, years) = (150_000, 0xffff, 1_000_000_000)
  var timetable = Timetable {}
  feeder = timetable.add_arrival("feeder", "Aston", years, passengers: 0)
  leaves = timetable.add_departure("first", "Aston", 0)
  transfer = Transfer { passengers: 0, destination: feeder, interval: 1 }
  connection = timetable.add_link(:connection(transfer), feeder, leaves, 0)
  for _ in 0..train_count {
    arrives = timetable.add_arrival("part", "Brook", 0, u32(passengers))
    timetable.add_link(:run, leaves, arrives, 0)
  }

  saving = Network.new(timetable).score_break(connection).saving()
  expect saving == i128(train_count) * passengers * years
}
