// The limits in README.md that can mislead a dispatcher, each with what the caller does about it.
// The one on a second to spare is tested with the other ties, in tied.tests.

import knockon { Network }
import ./example {
  example, express_arrives, express_leaves, from_express, late_express, local_arrives, local_leaves,
}

test "a forecast that repeats a knock-on delay is taken as a cause, until it's withdrawn" {
  var network = Network.new(example())
  _ = network.apply([:delay(express_leaves, 600)])
  expect network.apply([:expect_at(local_arrives, 1920)]).moves.is_empty()
  expect network.score_break(from_express).saving() == -27_600
  expect network.explain_in_words(local_arrives) == "local reaching Cole is 420 s late: reported"
  _ = network.apply([:delay(express_leaves, 0)])
  expect network.time(local_arrives) == 1920
  expect network.apply([:delay(local_arrives, 0)]).passenger_delay == 0
}

test "a train that has gone is still held, until its connection is dropped" {
  var network = Network.new(example())
  _ = network.apply([:expect_at(local_leaves, 900)])
  expect network.apply([:expect_at(express_arrives, 1140)]).passenger_delay == 77_400
  expect network.time(local_leaves) == 1320
  expect network.apply([:drop(from_express)]).passenger_delay == 63_000
  expect network.time(local_leaves) == 900
}

test "a broken connection isn't ranked, but a copy of the network shows what restoring it saves" {
  var network = late_express(example())
  _ = network.apply([:drop(from_express), :delay(express_leaves, 181)])
  expect network.rank_breaks() == []
  var restored = copy network
  saving = network.passenger_delay() - restored.apply([:restore(from_express)]).passenger_delay
  expect saving == 42_050 - 6170
  expect network.passenger_delay() == 42_050 and not network.is_in_force(from_express)
}
