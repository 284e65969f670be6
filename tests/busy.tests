// An event may have any number of links. A call that went through them all once for each of them
// would run out of the steps that a test is allowed, so these tests mustn't set a time limit.

import knockon { Change, EventId, Link, LinkKind, Network, Timetable, Transfer }

const many = 300_000

fn connection_to(destination: EventId) -> LinkKind {
  :connection(Transfer { passengers: 1, destination, interval: 1800 })
}

test "scoring is quick when many trains that it frees hold the same one" {
  var timetable = Timetable {}
  feeder = timetable.add_arrival("feeder", "Aston", 600, passengers: 0)
  first = timetable.add_departure("first", "Aston", 0)
  last = timetable.add_departure("last", "Brook", 0)
  connection = timetable.add_link(connection_to(feeder), feeder, first, 0)
  for _ in 0..many {
    arrives = timetable.add_arrival("part", "Brook", 0, passengers: 1)
    timetable.add_link(:run, first, arrives, 0)
    timetable.add_link(:clearing, arrives, last, 0)
  }

  expect Network.new(timetable).score_break(connection).events_freed == many + 2
}

test "ranking is quick when many connections hold one train equally long" {
  var timetable = Timetable {}
  leaves = timetable.add_departure("local", "Aston", 0)
  for _ in 0..many {
    feeder = timetable.add_arrival("feeder", "Aston", 600, passengers: 0)
    timetable.add_link(connection_to(feeder), feeder, leaves, 0)
  }

  expect Network.new(timetable).rank_breaks() == []
}

test "adding many runs to one busy arrival is quick" {
  var timetable = Timetable {}, runs = List<Change>()
  arrives = timetable.add_arrival("joined", "Brook", 600, passengers: 0)
  for _ in 0..many {
    leaves = timetable.add_departure("part", "Aston", 0)
    timetable.add_link(:clearing, leaves, arrives, 0)
    runs.push(:add(Link { from: leaves, to: arrives, minimum: 540, kind: :run }))
  }

  var network = Network.new(timetable)
  expect network.apply(runs).moves.map(move => (move.event, move.after)) == [(arrives, 540)]
}

test "putting one busy departure behind each train of a long line is quick" {
  var timetable = Timetable {}
  line = List.filled_by(many, _ => timetable.add_departure("ahead", "Aston", 0))
  for at in 1..many { timetable.add_link(:clearing, line[at - 1], line[at], 0) }
  busy = timetable.add_departure("busy", "Aston", 0)
  for _ in 0..many {
    behind = timetable.add_departure("behind", "Aston", 0)
    timetable.add_link(:clearing, busy, behind, 0)
    timetable.add_link(:clearing, line[many - 1], behind, 0)
  }

  var network = Network.new(timetable)
  order = line.map(from => Change.add(Link { from, to: busy, minimum: 60, kind: :clearing }))
  expect network.apply(order).moves.size == many + 1
}
