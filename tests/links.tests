import knockon { Deadlock, EventId, Invalid, Link, Network, Transfer }
import ./worlds { Junction }

fn freight_first(junction: Junction) -> Link {
  Link { from: junction.freight_leaves, to: junction.local_leaves, minimum: 120, kind: :clearing }
}

test "a speed restriction delays the trains behind it until it's lifted" {
  junction = Junction.new()
  var network = Network.new(junction.timetable)
  _ = network.apply([:set_minimum(junction.local_run, 900)])
  expect network.delay(junction.local_arrives) == 300
    and network.delay(junction.return_leaves) == 240
  _ = network.apply([:set_minimum(junction.local_run, 600)])
  expect network.delay(junction.return_leaves) == 0
}

test "a broken connection holds nothing back until it's restored" {
  junction = Junction.new()
  var network = Network.new(junction.timetable)
  _ = network.apply([:delay(junction.express_leaves, 600), :drop(junction.connection)])
  expect network.delay(junction.local_leaves) == 0 and not network.is_in_force(junction.connection)
  _ = network.apply([:restore(junction.connection)])
  expect network.delay(junction.local_leaves) == 420
}

test "two trains swap places in one update, whichever change comes first" {
  junction = Junction.new()
  var network = Network.new(junction.timetable)
  update = network.apply([:add(freight_first(junction)), :drop(junction.local_first)])
  expect network.time(junction.freight_leaves) == 1080
    and network.time(junction.local_leaves) == 1200
  expect update.added.map(id => network.link(id)) == [freight_first(junction)]
}

test "an ordering that deadlocks is rejected, with the rest of its update" {
  junction = Junction.new()
  var network = Network.new(junction.timetable), shown = ""
  _ = network.apply([
    :delay(junction.express_leaves, 600),
    :set_minimum(junction.local_first, 999),
    :drop(junction.connection),
    :add(freight_first(junction)),
  ]) catch Deadlock(deadlock) {
    shown = "{deadlock}"
  }

  expect shown == """
    trains would wait on each other forever:
      local leaving Brook waits for freight leaving Brook (track clearing)
      freight leaving Brook waits for local leaving Brook (track clearing)
    """

  expect network.delay(junction.express_leaves) == 0
  _ = network.apply([:delay(junction.express_arrives, 540)])
  expect network.time(junction.local_leaves) == 1320
    and network.time(junction.freight_leaves) == 1440
}

test "an invalid link refuses the whole update" {
  junction = Junction.new()
  var network = Network.new(junction.timetable)
  expect network.apply([:drop(junction.connection), :restore(7)]) fails :unknown_link(7)
  expect network.apply([:drop(7), :add(freight_first(junction))]) fails :unknown_link(7)
  expect network.apply([:add(Link { ..freight_first(junction), kind: :run })]) fails :wrong_ends(_)
  expect network.is_in_force(junction.connection)
}

test "a connection is refused for its destination only if its ends are right" {
  cases: List<(EventId, EventId, EventId, Text)> = [
    (
      1,
      2,
      0,
      "the connection from event 1 to 2 has the destination event 0, which isn't an arrival",
    ),
    (2, 1, 0, "the connection from event 2 to 1 mixes up arrivals and departures"),
    (1, 2, 9, "there is no event 9"),
    (2, 1, 9, "there is no event 9"),
  ]

  (from, to, destination, words) = each(cases)
  transfer = Transfer { passengers: 20, destination, interval: 1800 }
  link = Link { from, to, minimum: 180, kind: :connection(transfer) }
  var timetable = Junction.new().timetable, network = Network.new(timetable)
  expect network.apply([:add(link)]) fails Invalid(e) and "{e}" == words
  timetable.links.push(link)
  expect Network.new(timetable) fails Invalid(e) and "{e}" == words
}
