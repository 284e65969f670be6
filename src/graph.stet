// Who waits for whom. Every event has a level, and waits only for events on lower levels. So the
// events of one level are independent, and a cycle is exactly what makes levels impossible.

import ./rows { Rows }
import ./timetable { Link, LinkId, Seconds }

// A link as one of its events sees it. `event` is the one at the other end.
pub data Arc { event: u32, minimum: Seconds, link: LinkId }

pub type Graph {
  pub readonly incoming: Rows<Arc>,
  pub readonly outgoing: Rows<Arc>,
  pub readonly levels: List<u32>,
}

// Each link ends where the next begins, and the last ends where the first begins.
pub data Cycle { links: List<LinkId> }

pub fn Graph.new(event_count: Size, links: [Link]) -> Graph fails Cycle {
  var in_counts = List.filled(event_count, u32(0)), out_counts = List.filled(event_count, u32(0))
  for link in links {
    in_counts[Int(link.to)] += 1
    out_counts[Int(link.from)] += 1
  }

  blank = Arc { event: 0, minimum: 0, link: 0 }
  var graph = Graph {
    incoming: Rows.new(in_counts, blank),
    outgoing: Rows.new(out_counts, blank),
    levels: List.filled(event_count, 0),
  }

  for id, link in links { graph.add_arcs(LinkId(u32(id)), link) }
  graph.assign_levels()
  graph
}

fn Graph.add_arcs(edit self, id: LinkId, link: Link) {
  @incoming.push(Int(link.to), Arc { event: u32(link.from), minimum: link.minimum, link: id })
  @outgoing.push(Int(link.from), Arc { event: u32(link.to), minimum: link.minimum, link: id })
}

// Puts every event on the lowest level that it can have, by Kahn's algorithm. A failure leaves the
// levels as they were.
fn Graph.assign_levels(edit self) {
  count = @levels.size
  var waits_left = List.filled_by(count, event => u32(@incoming.row(event).size))
  var levels = List.filled(count, u32(0)), ready = List<u32>()
  for event, left in waits_left {
    if left == 0 { ready.push(u32(event)) }
  }

  while ready.pop() is some(event) {
    for arc in @outgoing.row(event) {
      levels[arc.event] = max(levels[arc.event], levels[event] + 1)
      waits_left[arc.event] -= 1
      if waits_left[arc.event] == 0 { ready.push(arc.event) }
    }
  }

  if waits_left.find_where(left => left > 0) is some(stuck) {
    fail @shortest_cycle_through(@cycle_behind(u32(stuck), waits_left))
  }

  @levels = levels
}

// Returns an event on a cycle. A stuck event may only be downstream of one, but it always waits for
// another stuck event, so walking back has to come round.
fn Graph.cycle_behind(self, stuck: u32, waits_left: [u32]) -> u32 {
  var seen = Set<u32>(), event = stuck
  while not seen.has(event) {
    seen.add(event)
    arc = @incoming.row(event).first_where(arc => waits_left[arc.event] > 0)
      else panic("a stuck event waits for another")

    event = arc.event
  }

  event
}

// Searches breadth first, since a dispatcher has to read the result. `start` has to be on a cycle.
fn Graph.shortest_cycle_through(self, start: u32) -> Cycle {
  var reached_by = Map<u32, Arc>(), queue = Deque<u32>()
  queue.push_back(start)
  while not reached_by.has(start) {
    event = queue.pop_front() else panic("the start is on a cycle")
    for arc in @outgoing.row(event) {
      if reached_by.has(arc.event) { continue }
      reached_by[arc.event] = Arc { ..arc, event }
      queue.push_back(arc.event)
    }
  }

  var links = List<LinkId>(), event = start
  loop {
    arc = reached_by.get(event) else panic("the search reached each event on its path")
    links.push(arc.link)
    event = arc.event
    if event == start { return Cycle { links: links.reversed() } }
  }
}
