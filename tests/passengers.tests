import knockon { Network, Timetable }
import ./example { express_leaves, return_leaves, with_freight_and_return }

test "an early arrival earns no credit" {
  var network = Network.new(with_freight_and_return())
  expect network.passenger_delay() == 0
  expect network.apply([:delay(return_leaves, 30)]).passenger_delay == 10 * 30
}

test "those who catch their connection are as late as the train they end on" {
  var network = Network.new(with_freight_and_return())
  update = network.apply([:delay(express_leaves, 600)])
  expect update.passenger_delay == 50 * 540 + (100 + 20) * 420 + 10 * 360
}

test "the largest numbers don't overflow" {
  most: u32 = 0xffff_ffff
  var timetable = Timetable {}
  leaves = timetable.add_departure("ark", "Aston", 1 << 60)
  arrives = timetable.add_arrival("ark", "Brook", -(1 << 60), passengers: most)
  timetable.add_link(:run, leaves, arrives, most)
  var network = Network.new(timetable)
  update = network.apply([:delay(leaves, most)])
  expect update.passenger_delay == i128(most) * ((1 << 61) + 2 * Int(most))
}
