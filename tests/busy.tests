// An event may have any number of links. A call that went through them all once for each of them
// would run out of the steps that a test is allowed, so these tests mustn't set a time limit.

import knockon {
  Change, Deadlock, EventId, EventKind, Link, LinkId, LinkKind, Network, Score, Timetable, Transfer,
}
import ./model { Model }

const many = 300_000

fn connection_to(destination: EventId) -> LinkKind {
  :connection(Transfer { passengers: 1, destination, interval: 1800 })
}

test "scoring is quick when many trains that it frees hold the same one" {
  var timetable = Timetable {}
  feeder = timetable.add_arrival("feeder", "Aston", 600, passengers: 0)
  first = timetable.add_departure("first", "Aston", 0)
  last = timetable.add_departure("last", "Brook", 0)
  connection = timetable.add_link(connection_to(feeder), feeder, first, 0)
  for _ in 0..many {
    arrives = timetable.add_arrival("part", "Brook", 0, passengers: 1)
    timetable.add_link(:run, first, arrives, 0)
    timetable.add_link(:clearing, arrives, last, 0)
  }

  expect Network.new(timetable).score_break(connection).events_freed == many + 2
}

test "ranking is quick when many connections hold one train equally long" {
  var timetable = Timetable {}
  leaves = timetable.add_departure("local", "Aston", 0)
  arrives = timetable.add_arrival("local", "Brook", 600, passengers: 0)
  timetable.add_link(:run, leaves, arrives, 600)
  breaks = List.filled_by(many, _ => {
    feeder = timetable.add_arrival("feeder", "Aston", 600, passengers: 0)
    timetable.add_link(connection_to(arrives), feeder, leaves, 0)
  })

  score = Score {
    connection: breaks[0],
    breaks,
    if_held: 180_000_000,
    if_broken: 540_000_000,
    events_freed: 2,
    left_behind: many,
  }

  expect Network.new(timetable).rank_breaks() == [score]

  // Each passenger on a journey is found among that many connections, too.
  for id in breaks { timetable.add_journey([id], arrives, passengers: 1) }
  for edit event in timetable.events[2..] { event.scheduled = 0 }
  for edit link in timetable.links { link.minimum = 600 }
  expect Network.new(timetable).rank_breaks()
    == [Score { ..score, if_held: 360_000_000, if_broken: 1_080_000_000, left_behind: 2 * many }]
}

test "adding many runs to one busy arrival is quick" {
  var timetable = Timetable {}, runs = List<Change>()
  arrives = timetable.add_arrival("joined", "Brook", 600, passengers: 0)
  for _ in 0..many {
    leaves = timetable.add_departure("part", "Aston", 0)
    timetable.add_link(:clearing, leaves, arrives, 0)
    runs.push(:add(Link { from: leaves, to: arrives, minimum: 540, kind: :run }))
  }

  var network = Network.new(timetable)
  expect network.apply(runs).moves.map(move => (move.event, move.after)) == [(arrives, 540)]
}

test "putting one busy departure behind each train of a long line is quick" {
  var timetable = Timetable {}
  line = List.filled_by(many, _ => timetable.add_departure("ahead", "Aston", 0))
  for at in 1..many { timetable.add_link(:clearing, line[at - 1], line[at], 0) }
  busy = timetable.add_departure("busy", "Aston", 0)
  for _ in 0..many {
    behind = timetable.add_departure("behind", "Aston", 0)
    timetable.add_link(:clearing, busy, behind, 0)
    timetable.add_link(:clearing, line[many - 1], behind, 0)
  }

  var network = Network.new(timetable)
  order = line.map(from => Change.add(Link { from, to: busy, minimum: 60, kind: :clearing }))
  expect network.apply(order).moves.size == many + 1
}

test "many who missed their trains follow one destination, however late it is" {
  most: u32 = 0xffff_ffff
  var timetable = Timetable {}, drops = List<Change>()
  ends = timetable.add_arrival("local", "Cole", -(1 << 60), passengers: 0)
  for _ in 0..many {
    feeder = timetable.add_arrival("feeder", "Aston", 600, passengers: 0)
    leaves = timetable.add_departure("part", "Aston", 0)
    transfer = Transfer { passengers: most, destination: ends, interval: 1800 }
    drops.push(:drop(timetable.add_link(:connection(transfer), feeder, leaves, 0)))
  }

  ark = timetable.add_arrival("ark", "Brook", 1 << 60, passengers: 0)
  goes_on = timetable.add_departure("local", "Brook", -(1 << 60))
  timetable.add_link(:run, goes_on, ends, 0)
  nobody = Transfer { passengers: 0, destination: ends, interval: 1 }
  connection = timetable.add_link(:connection(nobody), ark, goes_on, 0)

  var network = Network.new(timetable)
  everyone = i128(many) * most
  expect network.apply(drops).passenger_delay == everyone * (1 << 61)
  expect network.rank_breaks().map(score => score.if_broken) == [everyone * 1800]
  expect network.apply([:drop(connection)]).passenger_delay == everyone * 1800
}

test "many journeys share a connection and a destination, with the largest numbers" {
  most: u32 = 0xffff_ffff
  var timetable = Timetable {}
  feeder = timetable.add_arrival("feeder", "Aston", -(1 << 60), passengers: 0)
  leaves = timetable.add_departure("local", "Aston", -(1 << 60))
  ends = timetable.add_arrival("local", "Cole", 1 << 60, passengers: 0)
  ark = timetable.add_departure("ark", "Aston", 1 << 60)
  timetable.add_link(:clearing, ark, feeder, 0)
  nobody = Transfer { passengers: 0, destination: ends, interval: 1 }
  connection = timetable.add_link(:connection(nobody), feeder, leaves, most)
  for _ in 0..many { timetable.add_journey([connection], ends, passengers: most) }

  var network = Network.new(timetable)
  everyone = many * Int(most)
  lost = i128(everyone) * ((1 << 61) + Int(most))
  expect network.rank_breaks().map(score => (score.if_broken, score.left_behind))
    == [(lost, everyone)]
  expect network.apply([:drop(connection)]).passenger_delay == lost
  expect network.apply([:delay(ark, 1)]).passenger_delay == lost + everyone
  expect network.apply([:restore(connection)]).passenger_delay == 0
}

test "ranking is quick when many journeys go on from one broken connection by as many others" {
  var timetable = Timetable {}
  feeder = timetable.add_arrival("feeder", "Aston", 0, passengers: 0)
  leaves = timetable.add_departure("local", "Aston", 0)
  first = timetable.add_link(connection_to(feeder), feeder, leaves, 60)
  for _ in 0..many / 3 {
    arrives = timetable.add_arrival("part", "Brook", 0, passengers: 0)
    goes_on = timetable.add_departure("branch", "Brook", 0)
    second = timetable.add_link(connection_to(arrives), arrives, goes_on, 60)
    timetable.add_journey([first, second], arrives, passengers: 1)
  }

  var network = Network.new(timetable)
  total = network.apply([:drop(first)]).passenger_delay
  expect total == 1800 + many / 3 * 3600
  scores = network.rank_breaks()
  expect scores.size == many / 3
  expect scores.all(score => (score.if_broken, score.left_behind) == (total + 1800, 1))
}

// A connection holds the first train, and `many` events wait for that. The busy event waits for all
// of those, and as many again wait for it.
type Hourglass { timetable: Timetable, feeder: EventId, connection: LinkId, busy: EventId }

fn Hourglass.new(busy_kind: EventKind, is_in_line: Bool) -> Hourglass {
  var timetable = Timetable {}
  feeder = timetable.add_arrival("feeder", "Aston", 0, passengers: 0)
  first = timetable.add_departure("first", "Aston", 0)
  connection = timetable.add_link(connection_to(feeder), feeder, first, 0)
  busy = add_event(edit timetable, busy_kind)
  (ahead_kind, link_kind) = match busy_kind {
    :departure => (EventKind.arrival(1), connection_to(feeder))
    :arrival(_) => (EventKind.departure, LinkKind.run)
  }

  var last = first
  for at in 0..many {
    ahead = add_event(edit timetable, ahead_kind)
    timetable.add_link(:clearing, if is_in_line { last } else { first }, ahead, 0)

    // A search for a run, or for a link that holds the event, has to pass half of the links.
    if at < many / 2 {
      timetable.add_link(:clearing, ahead, busy, 0)
    } else {
      timetable.add_link(link_kind, ahead, busy, 60)
    }

    last = ahead
  }

  for _ in 0..many {
    behind = add_event(edit timetable, :arrival(1))
    timetable.add_link(:clearing, last, behind, 0)
    timetable.add_link(:clearing, busy, behind, 0)
  }

  Hourglass { timetable, feeder, connection, busy }
}

fn add_event(edit timetable: Timetable, kind: EventKind) -> EventId {
  match kind {
    :departure => timetable.add_departure("train", "Brook", 0)
    :arrival(passengers) => timetable.add_arrival("train", "Brook", 0, passengers)
  }
}

// Loads the other links, and adds those that lead to the busy event in one update.
fn Hourglass.linked_later(self) -> Network {
  links = @timetable.links.filter(link => link.to != @busy)
  var network = Network.new(Timetable { events: @timetable.events, links })
  _ = network.apply(@timetable.links.filter(link => link.to == @busy).map(link => Change.add(link)))
  network
}

test "every call is quick, however a busy event is linked and held" {
  hourglass = Hourglass.new(each(EventKind.departure, EventKind.arrival(1)), each(false, true))
  Hourglass { timetable, feeder, connection, busy } = hourglass
  var network = if each(false, true) { hourglass.linked_later() } else { Network.new(timetable) }
  var model = Model.new(timetable)

  // Breaking the connection frees the busy event, until its own report holds it just as long.
  for (report, freed) in [(0, 2 * many + 2), (660, many + 1)] {
    changes: List<Change> = [:delay(feeder, 600), :delay(busy, u32(report))]
    model.apply(changes)
    expect network.apply(changes).passenger_delay == model.passenger_delay()
    expect network.explain(busy).sum(step => step.added) == 660

    score = network.score_break(connection)
    expect score.events_freed == freed

    // A busy departure's own connections are tied, and are ranked too unless its report holds it.
    var ranked = [score].list()
    if timetable.events[Int(busy)].kind is :departure and report == 0 {
      tied =
        network.score_break(network.explain(busy).last()?.held_by else panic("a link holds it"))
      expect tied.breaks.size == many / 2 and tied.events_freed == many + 1
      ranked.push(tied)
    }

    expect network.rank_breaks() == ranked.sorted_by(other => other.if_broken)
    expect network.apply([:drop(connection)]).passenger_delay == score.if_broken
    expect network.apply([:restore(connection)]).passenger_delay == score.if_held
  }

  back = Link { from: busy, to: feeder, minimum: 0, kind: :clearing }
  expect network.apply([:add(back)]) fails Deadlock { .. }
}
