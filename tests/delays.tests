import knockon { Network }
import ./example {
  express_arrives, express_leaves, freight_arrives, freight_leaves, local_arrives, local_leaves,
  return_arrives, return_leaves, with_freight_and_return,
}

test "a delay spreads by connection, track and turnaround, and spare time absorbs some" {
  var network = Network.new(with_freight_and_return())
  update = network.apply([:delay(express_leaves, 600)])
  expect update.moves.map(move => (move.event, move.before, move.after)).sorted() == [
    (express_leaves, 0, 600),
    (express_arrives, 540, 1140),
    (local_leaves, 900, 1320),
    (local_arrives, 1500, 1920),
    (freight_leaves, 1080, 1440),
    (freight_arrives, 1980, 2340),
    (return_leaves, 1800, 2160),
    (return_arrives, 2400, 2760),
  ]
}

test "a delay that's absorbed is followed no further" {
  var network = Network.new(with_freight_and_return())
  update = network.apply([:delay(express_leaves, 180)])
  expect update.moves.size == 2 and update.revisited == 2
}

test "a later report replaces an earlier one, and 0 withdraws it" {
  var network = Network.new(with_freight_and_return())
  arrival = express_arrives
  _ = network.apply([:delay(arrival, 900), :delay(arrival, 300)])
  expect network.delay(arrival) == 300 and network.delay(local_leaves) == 180
  _ = network.apply([:delay(arrival, 0)])
  expect network.delay(arrival) == -60 and network.delay(local_leaves) == 0
}

test "a report for an unknown event refuses the whole update" {
  var network = Network.new(with_freight_and_return())
  expect network.apply([:delay(local_leaves, 90), :delay(8, 60)]) fails :unknown_event(8)
  expect network.apply([]).revisited == 0
  expect network.apply([:delay(express_leaves, 240)]).moves.size == 4
  expect network.delay(local_leaves) == 60
}
