import ./timetable { Transfer }

test "an update may add links up to the limit, and dropped ones still count" {
  var timetable = Timetable {}
  first = timetable.add_departure("first", "Aston", 0)
  second = timetable.add_departure("second", "Aston", 60)
  id = timetable.add_link(:clearing, first, second, 60)
  another = Change.add(timetable.links[0])
  network = Network.new(timetable)
  network.check([another, another], limit: 3)
  expect network.check([another, another, another], limit: 3) fails :too_large
  expect network.check([:drop(id), another], limit: 1) fails :too_large
}

test "an update may add journeys up to the limit, and those of nobody still count" {
  var timetable = Timetable {}
  arrives = timetable.add_arrival("first", "Aston", 0, passengers: 0)
  leaves = timetable.add_departure("second", "Aston", 0)
  nobody = Transfer { passengers: 0, destination: arrives, interval: 60 }
  connection = timetable.add_link(:connection(nobody), arrives, leaves, 0)
  timetable.add_journey([connection], arrives, passengers: 0)
  another = Change.add_journey(timetable.journeys[0])
  network = Network.new(timetable)
  network.check([another, another, :set_passengers(2, 1)], limit: 3)
  expect network.check([another, another, another], limit: 3) fails :too_many_journeys
}
