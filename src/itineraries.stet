// Which trains one journey's passengers catch, and how late that leaves them.
//
// Their *wait* is none while they're on their planned train. On a later service, it's how long
// after the missed train's scheduled departure that service left.

part proofs/itineraries

import ./links { Links }
import ./nodes { Nodes }
import ./passengers {
  are_kept, delay_of, end_among, seconds_late, transfer_of, wait_for_later_service,
}
import ./timetable { EventId, Journey, Link, LinkId }

// What a journey's passengers do at one connection. If they miss it, `leaves` is the time of the
// later service that they take.
pub data Changeover { connection: LinkId, ready: Int, is_caught: Bool, leaves: Int }

// `delay` is how late they reach their destination, or 0 if they're early.
pub data Itinerary { changeovers: List<Changeover>, delay: Int }

// When they reach an arrival. A later service never gets there before the planned train.
pub spec fn time_reached(event: EventId, wait: Int?, scheduled: [Int], times: [Int]) -> Int {
  time = times.get(Int(event)) else 0
  if wait is some(seconds) { max((scheduled.get(Int(event)) else 0) + seconds, time) } else { time }
}

// Their wait after a connection, if they came to it with this one.
pub spec fn wait_at(link: Link, wait: Int?, scheduled: [Int], times: [Int]) -> Int? {
  opaque
  :connection(transfer) = link.kind else return none
  ready = time_reached(link.from, wait, scheduled, times) + link.minimum
  if ready <= (times.get(Int(link.to)) else 0) { return none }
  services_gone = (ready - 1 - (scheduled.get(Int(link.to)) else 0)) / transfer.interval + 1
  services_gone * transfer.interval
}

// The same after several connections, if they came to the first on their planned train.
pub spec fn wait_after(ids: [LinkId], links: [Link], scheduled: [Int], times: [Int]) -> Int? {
  last = ids.last() else return none
  link = links.get(Int(last)) else return none
  wait_at(link, wait_after(ids[..ids.size - 1], links, scheduled, times), scheduled, times)
}

// How late each of a journey's passengers ends up.
pub spec fn final_delay(journey: Journey, links: [Link], scheduled: [Int], times: [Int]) -> Int {
  wait = wait_after(journey.connections, links, scheduled, times)
  due = scheduled.get(Int(journey.destination)) else 0
  max(time_reached(journey.destination, wait, scheduled, times) - due, 0)
}

pub spec fn journeys_delay(
  journeys: [Journey],
  links: [Link],
  scheduled: [Int],
  times: [Int],
) -> Int {
  journeys.sum(
    journey => delay_of(journey.passengers, final_delay(journey, links, scheduled, times))
  )
}

// How many of them catch one of these connections at the times `before`, and miss that same one at
// the times `after`.
pub spec fn left_behind_of(
  journey: Journey,
  connections: [LinkId],
  links: [Link],
  scheduled: [Int],
  before: [Int],
  after: [Int],
) -> Int {
  is_left = any at, id in journey.connections {
    so_far = journey.connections[..at + 1]
    connections.has(id)
      and wait_after(so_far, links, scheduled, before) is none
      and wait_after(so_far, links, scheduled, after) is not none
  }

  if is_left { journey.passengers } else { 0 }
}

// Whether it's what they do at the last of these connections.
spec fn Changeover.ends(
  self,
  ids: [LinkId],
  links: [Link],
  scheduled: [Int],
  times: [Int],
) -> Bool {
  opaque
  if ids.last() != @connection { return false }
  link = links.get(Int(@connection)) else return false
  before = wait_after(ids[..ids.size - 1], links, scheduled, times)
  @ready == time_reached(link.from, before, scheduled, times) + link.minimum
    and if wait_after(ids, links, scheduled, times) is some(wait) {
      not @is_caught and scheduled.get(Int(link.to)) == @leaves - wait
    } else {
      @is_caught and times.get(Int(link.to)) == @leaves
    }
}

internal spec fn Itinerary.is_of(
  self,
  journey: Journey,
  links: [Link],
  scheduled: [Int],
  times: [Int],
) -> Bool {
  @delay == final_delay(journey, links, scheduled, times)
    and @changeovers.size == journey.connections.size
    and every at, changeover in @changeovers {
      changeover.ends(journey.connections[..at + 1], links, scheduled, times)
    }
}

// Only the times decide what they catch, so it doesn't matter which connections are in force.
internal fn Itinerary.of(
  journey: Journey,
  links: Links,
  nodes: Nodes,
  time_of: pure fn(u32) -> Int,
  times: ProofOnly<List<Int>>,
) -> Itinerary {
  spec ids = journey.connections

  proved require times.size == nodes.all.size, end_among(links.all, times.size)
  proved require every event: u32 {
    if event < times.size and time_of(event) returns time { time == times[event] }
  }

  claim result.is_of(journey, links.all, nodes.scheduled, times)

  var changeovers = List<Changeover>(), wait: Int? = none
  for at, connection in journey.connections {
    invariant wait == wait_after(ids[..at], links.all, nodes.scheduled, times)
    invariant changeovers.size == at and every done, changeover in changeovers {
      changeover.ends(ids[..done + 1], links.all, nodes.scheduled, times)
    }

    link = links.get(connection)
    interval = transfer_of(link).interval
    ready = arrival_time(link.from, wait, nodes, time_of) + link.minimum
    var leaves = time_of(u32(link.to))
    wait = none
    if ready > leaves {
      due = nodes.all[Int(link.to)].scheduled
      seconds = wait_for_later_service(ready - due, interval)
      (wait, leaves) = (seconds, due + seconds)
    }

    changeovers.push(Changeover { connection, ready, is_caught: wait is none, leaves })
  }

  end = arrival_time(journey.destination, wait, nodes, time_of)
  Itinerary { changeovers, delay: seconds_late(nodes.all[Int(journey.destination)].scheduled, end) }
}

inline fn arrival_time(event: EventId, wait: Int?, nodes: Nodes, time_of: fn(u32) -> Int) -> Int {
  planned = time_of(u32(event))
  seconds = wait else return planned
  max(nodes.all[Int(event)].scheduled + seconds, planned)
}
