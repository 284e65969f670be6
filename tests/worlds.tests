// Random timetables, and many copies of one. example.tests has those that are written by hand.

import knockon { Event, EventId, Journey, Link, LinkId, LinkKind, Timetable, Transfer }
import random
import ./model { Model }

// Units for the random numbers. With the second, some of them are too large for an event's node,
// and with the third, nearly all are.
pub const units = [1, 22_000, 1 << 27]

// Makes a tangle with no deadlock, whose ids and scheduled times say nothing about its order. The
// numbers are small multiples of `unit`, so that ties are common. Even events are departures, and
// odd ones arrivals.
pub fn random_timetable(edit rng: random.Rng, pair_count: Size, unit: Int) -> Timetable {
  var timetable = Timetable {}
  for pair in 0..pair_count {
    _ = timetable.add_departure("train {pair}", "here", (rng.below(12) - 3) * unit)
    _ = timetable.add_arrival(
      "train {pair}",
      "there",
      (rng.below(12) - 3) * unit,
      u32(rng.below(5) * unit),
    )
  }

  ranks = timetable.events.map(_ => rng.below(1000))
  for _ in 0..rng.below(8 * pair_count) {
    link = random_link(edit rng, pair_count, unit)
    if ranks[Int(link.from)] < ranks[Int(link.to)] { timetable.links.push(link) }
  }

  timetable
}

// Adds more connections, none of which can deadlock with the others, and journeys that use them.
pub fn add_random_journeys(edit rng: random.Rng, edit timetable: Timetable, unit: Int) {
  pair_count = timetable.events.size / 2
  for _ in 0..12 * pair_count {
    link = random_link(edit rng, pair_count, unit)
    if link.kind is not :connection(_) { continue }
    timetable.links.push(link)
    if Model.new(timetable).has_deadlock() { _ = timetable.links.pop() }
  }

  for _ in 0..2 * pair_count {
    if random_journey(edit rng, timetable.events, timetable.links, unit) is some(journey) {
      timetable.journeys.push(journey)
    }
  }
}

// Its trains needn't join up, so a connection can hold back the ones before it in the journey.
pub fn random_journey(edit rng: random.Rng, events: [Event], links: [Link], unit: Int) -> Journey? {
  var connections = List<LinkId>(), time = Int.min_value()
  for _ in 0..2 * links.size {
    id = LinkId(u32(rng.below(links.size)))
    link = links[Int(id)]
    (arrives, leaves) = (events[Int(link.from)].scheduled, events[Int(link.to)].scheduled)
    if link.kind is :connection(_) and time <= arrives <= leaves and not connections.has(id) {
      connections.push(id)
      time = leaves
    }
  }

  var ends = List<EventId>()
  for id, event in events {
    if event.kind is :arrival(_) and event.scheduled >= time { ends.push(EventId(u32(id))) }
  }

  if not (1 <= connections.size <= 20) { return none }
  Journey { passengers: u32(rng.below(5) * unit), connections, destination: try rng.choice(ends) }
}

pub fn random_link(edit rng: random.Rng, pair_count: Size, unit: Int) -> Link {
  from = rng.below(2 * pair_count)
  to = rng.below(2 * pair_count)
  transfer = Transfer {
    passengers: u32(rng.below(5) * unit),
    destination: EventId(u32(2 * rng.below(pair_count) + 1)),
    interval: u32((1 + rng.below(6)) * unit),
  }

  kind: LinkKind = match (from % 2, to % 2, rng.below(5)) {
    (0, 1, 0..=3) => :run
    (1, 0, 0) => :stop
    (1, 0, 1) => :turnaround
    (1, 0, _) => :connection(transfer)
    else => :clearing
  }

  Link { from: EventId(u32(from)), to: EventId(u32(to)), minimum: u32(rng.below(4) * unit), kind }
}

// The copies come one after another, and have no links between them.
pub fn copies_of(one: Timetable, count: Size) -> Timetable {
  var all = Timetable {}
  for _ in 0..count {
    first = EventId(u32(all.events.size))
    all.events.extend(one.events)
    for link in one.links {
      var moved = Link { ..link, from: link.from + first, to: link.to + first }
      if edit moved.kind is :connection(transfer) { transfer.destination += first }
      all.links.push(moved)
    }
  }

  all
}
