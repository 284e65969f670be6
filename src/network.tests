test "an update may add links up to the limit, and dropped ones still count" {
  var timetable = Timetable {}
  first = timetable.add_departure("first", "Aston", 0)
  second = timetable.add_departure("second", "Aston", 60)
  id = timetable.add_link(:clearing, first, second, 60)
  another = Change.add(timetable.links[0])
  network = Network.new(timetable)
  network.check([another, another], limit: 3)
  expect network.check([another, another, another], limit: 3) fails :too_large
  expect network.check([:drop(id), another], limit: 1) fails :too_large
}
