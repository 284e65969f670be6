import knockon { Network, Step }
import ./worlds { Junction }

test "a late arrival is traced back to the report that began it" {
  junction = Junction.new()
  var network = Network.new(junction.timetable)
  _ = network.apply([:delay(junction.express_leaves, 600)])
  expect network.explain(junction.freight_arrives).map(step => step.added)
    == [600, -60, -120, -60, 0]
  expect network.explain_in_words(junction.freight_arrives) == """
    express leaving Aston is 600 s late: reported
    express reaching Brook is 540 s late: running time of 540 s after express leaving Aston
    local leaving Brook is 420 s late: connection of 180 s after express reaching Brook
    freight leaving Brook is 360 s late: track clearing of 120 s after local leaving Brook
    freight reaching Cole is 360 s late: running time of 900 s after freight leaving Brook
    """
}

test "a chain can begin at a link that takes longer than the schedule allows" {
  junction = Junction.new()
  var network = Network.new(junction.timetable)
  _ = network.apply([:set_minimum(junction.local_run, 700)])
  expect network.explain(junction.local_arrives)
    == [Step { event: junction.local_arrives, delay: 100, added: 100, held_by: junction.local_run }]
}

test "in a tie, a train's own report is the cause" {
  junction = Junction.new()
  var network = Network.new(junction.timetable)
  _ = network.apply([:delay(junction.express_leaves, 600), :delay(junction.local_leaves, 420)])
  expect network.explain(junction.local_arrives).map(step => step.held_by)
    == [none, junction.local_run]
}

test "an event that's on time or early has no chain" {
  junction = Junction.new()
  network = Network.new(junction.timetable)
  expect network.explain(junction.local_arrives) == []
  expect network.explain_in_words(junction.express_arrives) == "express reaching Brook isn't late"
}
