test "each event comes out once, lowest level first, and can then be queued again" {
  var frontier = Frontier.new(4), events = List<u32>()
  for (event, level) in [(0, 9), (1, 2), (0, 9), (3, 2)] { frontier.add(u32(event), u32(level)) }
  expect frontier.take_lowest(edit events) and events == [1, 3]
  frontier.add(1, 2)
  expect frontier.take_lowest(edit events) and events == [1]
  expect frontier.take_lowest(edit events) and events == [0]
  expect not frontier.take_lowest(edit events)
}
