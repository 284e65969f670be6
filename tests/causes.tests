import knockon { Network, Step }
import ./example {
  express_arrives, express_leaves, freight_arrives, late_express, local_arrives, local_leaves,
  local_run, with_freight_and_return,
}

test "a late arrival is traced back to the report that began it" {
  network = late_express(with_freight_and_return())
  expect network.explain(freight_arrives).map(step => step.added) == [600, -60, -120, -60, 0]
  expect network.explain_in_words(freight_arrives) == """
    express leaving Aston is 600 s late: reported
    express reaching Brook is 540 s late: running time of 540 s after express leaving Aston
    local leaving Brook is 420 s late: connection of 180 s after express reaching Brook
    freight leaving Brook is 360 s late: track clearing of 120 s after local leaving Brook
    freight reaching Cole is 360 s late: running time of 900 s after freight leaving Brook
    """
}

test "a chain can begin at a link that takes longer than the schedule allows" {
  var network = Network.new(with_freight_and_return())
  _ = network.apply([:set_minimum(local_run, 700)])
  expect network.explain(local_arrives)
    == [Step { event: local_arrives, delay: 100, added: 100, held_by: local_run }]
}

test "in a tie, a train's own report is the cause" {
  var network = Network.new(with_freight_and_return())
  _ = network.apply([:delay(express_leaves, 600), :delay(local_leaves, 420)])
  expect network.explain(local_arrives).map(step => step.held_by) == [none, local_run]
}

test "an event that's on time or early has no chain" {
  network = Network.new(with_freight_and_return())
  expect network.explain(local_arrives) == []
  expect network.explain_in_words(express_arrives) == "express reaching Brook isn't late"
}
