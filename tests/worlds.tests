// Timetables for the tests.

import knockon { Event, EventId, Journey, Link, LinkId, LinkKind, Timetable, Transfer }
import random
import ./model { Model }

// An express brings 20 people to Brook for a local, and 100 others ride the local to Cole.
//
//     express   Aston 0 -> Brook 600
//     local                Brook 900 -> Cole 1500, and back: Cole 1800 -> Brook 2400
//     freight              Brook 1080 -> Cole 1980, behind the local
pub data Junction {
  timetable: Timetable,
  express_leaves: EventId,
  express_arrives: EventId,
  local_leaves: EventId,
  local_arrives: EventId,
  freight_leaves: EventId,
  freight_arrives: EventId,
  return_leaves: EventId,
  return_arrives: EventId,
  express_run: LinkId,
  local_run: LinkId,
  connection: LinkId,
  local_first: LinkId,
}

pub fn Junction.new() -> Junction {
  var timetable = Timetable {}
  express_leaves = timetable.add_departure("express", "Aston", 0)
  express_arrives = timetable.add_arrival("express", "Brook", 600, passengers: 50)
  local_leaves = timetable.add_departure("local", "Brook", 900)
  local_arrives = timetable.add_arrival("local", "Cole", 1500, passengers: 100)
  freight_leaves = timetable.add_departure("freight", "Brook", 1080)
  freight_arrives = timetable.add_arrival("freight", "Cole", 1980, passengers: 0)
  return_leaves = timetable.add_departure("return", "Cole", 1800)
  return_arrives = timetable.add_arrival("return", "Brook", 2400, passengers: 10)

  express_run = timetable.add_link(:run, express_leaves, express_arrives, 540)
  local_run = timetable.add_link(:run, local_leaves, local_arrives, 600)
  timetable.add_link(:run, freight_leaves, freight_arrives, 900)
  timetable.add_link(:run, return_leaves, return_arrives, 600)
  timetable.add_link(:turnaround, local_arrives, return_leaves, 240)
  transfer = Transfer { passengers: 20, destination: local_arrives, interval: 1800 }
  connection = timetable.add_link(:connection(transfer), express_arrives, local_leaves, 180)
  local_first = timetable.add_link(:clearing, local_leaves, freight_leaves, 120)

  Junction {
    timetable,
    express_leaves,
    express_arrives,
    local_leaves,
    local_arrives,
    freight_leaves,
    freight_arrives,
    return_leaves,
    return_arrives,
    express_run,
    local_run,
    connection,
    local_first,
  }
}

// Units for the random numbers. With the second, some of them are too large for an event's node,
// and with the third, nearly all are.
pub const units = [1, 22_000, 1 << 27]

// Makes a tangle with no deadlock, whose ids and scheduled times say nothing about its order. The
// numbers are small multiples of `unit`, so that ties are common. Even events are departures, and
// odd ones arrivals.
pub fn random_timetable(edit rng: random.Rng, pair_count: Size, unit: Int) -> Timetable {
  var timetable = Timetable {}
  for pair in 0..pair_count {
    _ = timetable.add_departure("train {pair}", "here", (rng.below(12) - 3) * unit)
    _ = timetable.add_arrival(
      "train {pair}",
      "there",
      (rng.below(12) - 3) * unit,
      u32(rng.below(5) * unit),
    )
  }

  ranks = timetable.events.map(_ => rng.below(1000))
  for _ in 0..rng.below(8 * pair_count) {
    link = random_link(edit rng, pair_count, unit)
    if ranks[Int(link.from)] < ranks[Int(link.to)] { timetable.links.push(link) }
  }

  timetable
}

// Adds more connections, none of which can deadlock with the others, and journeys that use them.
pub fn add_random_journeys(edit rng: random.Rng, edit timetable: Timetable, unit: Int) {
  pair_count = timetable.events.size / 2
  for _ in 0..12 * pair_count {
    link = random_link(edit rng, pair_count, unit)
    if link.kind is not :connection(_) { continue }
    timetable.links.push(link)
    if Model.new(timetable).has_deadlock() { _ = timetable.links.pop() }
  }

  for _ in 0..2 * pair_count {
    if random_journey(edit rng, timetable.events, timetable.links, unit) is some(journey) {
      timetable.journeys.push(journey)
    }
  }
}

// Its trains needn't join up, so a connection can hold back the ones before it in the journey.
pub fn random_journey(edit rng: random.Rng, events: [Event], links: [Link], unit: Int) -> Journey? {
  var connections = List<LinkId>(), time = Int.min_value()
  for _ in 0..2 * links.size {
    id = LinkId(u32(rng.below(links.size)))
    link = links[Int(id)]
    (arrives, leaves) = (events[Int(link.from)].scheduled, events[Int(link.to)].scheduled)
    if link.kind is :connection(_) and time <= arrives <= leaves and not connections.has(id) {
      connections.push(id)
      time = leaves
    }
  }

  var ends = List<EventId>()
  for id, event in events {
    if event.kind is :arrival(_) and event.scheduled >= time { ends.push(EventId(u32(id))) }
  }

  if not (1 <= connections.size <= 20) { return none }
  Journey { passengers: u32(rng.below(5) * unit), connections, destination: try rng.choice(ends) }
}

pub fn random_link(edit rng: random.Rng, pair_count: Size, unit: Int) -> Link {
  from = rng.below(2 * pair_count)
  to = rng.below(2 * pair_count)
  transfer = Transfer {
    passengers: u32(rng.below(5) * unit),
    destination: EventId(u32(2 * rng.below(pair_count) + 1)),
    interval: u32((1 + rng.below(6)) * unit),
  }

  kind: LinkKind = match (from % 2, to % 2, rng.below(5)) {
    (0, 1, 0..=3) => :run
    (1, 0, 0) => :stop
    (1, 0, 1) => :turnaround
    (1, 0, _) => :connection(transfer)
    else => :clearing
  }

  Link { from: EventId(u32(from)), to: EventId(u32(to)), minimum: u32(rng.below(4) * unit), kind }
}

// The copies come one after another, and have no links between them.
pub fn copies_of(one: Timetable, count: Size) -> Timetable {
  var all = Timetable {}
  for _ in 0..count {
    first = EventId(u32(all.events.size))
    all.events.extend(one.events)
    for link in one.links {
      var moved = Link { ..link, from: link.from + first, to: link.to + first }
      if edit moved.kind is :connection(transfer) { transfer.destination += first }
      all.links.push(moved)
    }
  }

  all
}
