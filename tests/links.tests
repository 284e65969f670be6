import knockon { Deadlock, EventId, Invalid, Link, Network, Transfer }
import ./example {
  example, express_arrives, express_behind_local, express_leaves, freight_leaves, from_express,
  late_express, local_arrives, local_first, local_leaves, local_run, return_leaves,
  with_freight_and_return,
}

const freight_first = Link { from: freight_leaves, to: local_leaves, minimum: 120, kind: :clearing }

test "a speed restriction delays the trains behind it until it's lifted" {
  var network = Network.new(with_freight_and_return())
  _ = network.apply([:set_minimum(local_run, 900)])
  expect network.delay(local_arrives) == 300 and network.delay(return_leaves) == 240
  _ = network.apply([:set_minimum(local_run, 600)])
  expect network.delay(return_leaves) == 0
}

test "a broken connection holds nothing back until it's restored" {
  var network = Network.new(with_freight_and_return())
  _ = network.apply([:delay(express_leaves, 600), :drop(from_express)])
  expect network.delay(local_leaves) == 0 and not network.is_in_force(from_express)
  _ = network.apply([:restore(from_express)])
  expect network.delay(local_leaves) == 420
}

test "an arrival whose run is dropped keeps its schedule, and one restore undoes two drops" {
  var network = Network.new(example())
  expect network.apply([:delay(local_leaves, 600)]).passenger_delay == 72_000
  expect network.apply([:drop(local_run)]).passenger_delay == 0
  expect network.time(local_arrives) == 1500
  expect network.apply([:drop(local_run)]).moves.is_empty()
  expect network.apply([:restore(local_run)]).passenger_delay == 72_000
}

test "two trains swap places in one update, whichever change comes first" {
  var network = Network.new(with_freight_and_return())
  update = network.apply([:add(freight_first), :drop(local_first)])
  expect network.time(freight_leaves) == 1080 and network.time(local_leaves) == 1200
  expect update.added.map(id => network.link(id)) == [freight_first]
}

test "an ordering that deadlocks is rejected, with the rest of its update" {
  var network = Network.new(with_freight_and_return()), shown = ""
  _ = network.apply([
    :delay(express_leaves, 600),
    :set_minimum(local_first, 999),
    :drop(from_express),
    :add(freight_first),
  ]) catch Deadlock(deadlock) {
    shown = "{deadlock}"
  }

  expect shown == """
    trains would wait on each other forever:
      local leaving Brook waits for freight leaving Brook (track clearing)
      freight leaving Brook waits for local leaving Brook (track clearing)
    """

  expect network.delay(express_leaves) == 0
  _ = network.apply([:delay(express_arrives, 540)])
  expect network.time(local_leaves) == 1320 and network.time(freight_leaves) == 1440
}

test "restoring a link is refused if it would deadlock, unless the same update ends the cycle" {
  var network = late_express(example())
  _ = network.apply([:drop(from_express)])
  expect network.apply([:add(express_behind_local)]).passenger_delay == 108_000
  expect network.time(express_leaves) == 1500

  // The cycle is links 0, 2, 1 and 3, and is shown from the one that would close it.
  expect network.apply([:restore(from_express)]) fails Deadlock(deadlock)
    and deadlock.cycle.map(wait => wait.id) == [2, 1, 3, 0]
  expect not network.is_in_force(from_express)
  expect network.time(express_leaves) == 1500 and network.passenger_delay() == 108_000
  expect network.apply([:drop(3), :restore(from_express)]).passenger_delay == 77_400
}

test "an invalid link refuses the whole update" {
  var network = Network.new(with_freight_and_return())
  expect network.apply([:drop(from_express), :restore(7)]) fails :unknown_link(7)
  expect network.apply([:drop(7), :add(freight_first)]) fails :unknown_link(7)
  expect network.apply([:add(Link { ..freight_first, kind: :run })]) fails :wrong_ends(_)
  expect network.is_in_force(from_express)
}

test "a connection is refused for its destination only if its ends are right" {
  cases: List<(EventId, EventId, EventId, Text)> = [
    (
      1,
      2,
      0,
      "the connection from event 1 to 2 has the destination event 0, which isn't an arrival",
    ),
    (2, 1, 0, "the connection from event 2 to 1 mixes up arrivals and departures"),
    (1, 2, 9, "there is no event 9"),
    (2, 1, 9, "there is no event 9"),
  ]

  (from, to, destination, words) = each(cases)
  transfer = Transfer { passengers: 20, destination, interval: 1800 }
  link = Link { from, to, minimum: 180, kind: :connection(transfer) }
  var timetable = with_freight_and_return(), network = Network.new(timetable)
  expect network.apply([:add(link)]) fails Invalid(e) and "{e}" == words
  timetable.links.push(link)
  expect Network.new(timetable) fails Invalid(e) and "{e}" == words
}
