import knockon { Network, Step }
import ./example {
  coast_arrives, express_arrives, express_leaves, express_run, freight_arrives, from_coast,
  from_express, late_express, local_arrives, local_leaves, local_reaches_dale, local_run,
  with_coast_train, with_freight_and_return, with_local_to_dale,
}

test "a late arrival is traced back to the report that began it" {
  network = late_express(with_freight_and_return())
  expect network.explain(freight_arrives).map(step => step.added) == [600, -60, -120, -60, 0]
  expect network.explain_in_words(freight_arrives) == """
    express leaving Aston is 600 s late: reported
    express reaching Brook is 540 s late: running time of 540 s after express leaving Aston
    local leaving Brook is 420 s late: connection of 180 s after express reaching Brook
    freight leaving Brook is 360 s late: track clearing of 120 s after local leaving Brook
    freight reaching Cole is 360 s late: running time of 900 s after freight leaving Brook
    """
}

test "a chain goes on through a station stop and a turnaround" {
  var timetable = with_local_to_dale()
  leaves_dale = timetable.add_departure("return", "Dale", 2460)
  timetable.add_link(:turnaround, local_reaches_dale, leaves_dale, 240)
  network = late_express(timetable)
  expect network.passenger_delay() == 94_200
  lines = network.explain_in_words(leaves_dale).lines()
  expect lines.size == 7
    and lines[4..] == [
      "local leaving Cole is 420 s late: station stop of 60 s after local reaching Cole",
      "local reaching Dale is 420 s late: running time of 600 s after local leaving Cole",
      "return leaving Dale is 360 s late: turnaround of 240 s after local reaching Dale",
    ]
}

test "a chain can begin at a link that takes longer than the schedule allows" {
  var network = Network.new(with_freight_and_return())
  _ = network.apply([:set_minimum(local_run, 700)])
  expect network.explain(local_arrives)
    == [Step { event: local_arrives, delay: 100, added: 100, held_by: local_run }]
}

test "in a tie, a train's own report is the cause" {
  var network = Network.new(with_freight_and_return())
  _ = network.apply([:delay(express_leaves, 600), :delay(local_leaves, 420)])
  expect network.explain(local_arrives).map(step => step.held_by) == [none, local_run]
}

test "in a tie between links, the cause is the one in force with the lowest id" {
  var network = late_express(with_coast_train())
  _ = network.apply([:delay(coast_arrives, 300)])
  steps = network.explain(local_arrives)
  expect steps[0].event == express_leaves
  expect steps.map(step => step.held_by) == [none, express_run, from_express, local_run]

  expect network.apply([:drop(from_express)]).moves.is_empty()
  expect network.explain(local_arrives).map(step => (step.event, step.held_by, step.added))
    == [(coast_arrives, none, 300), (local_leaves, from_coast, 120), (local_arrives, local_run, 0)]
}

test "an event that's on time or early has no chain" {
  network = Network.new(with_freight_and_return())
  expect network.explain(local_arrives) == []
  expect network.explain_in_words(express_arrives) == "express reaching Brook isn't late"
}
