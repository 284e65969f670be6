// A timetable as it's running.

part causes, scores, updates

import parallel
import ./graph { Cycle, Graph }
import ./links { Links, Span }
import ./nodes { Nodes, Plan }
import ./passengers { Tally, add_transfers }
import ./times { Move, Times, Trial }
import ./timetable {
  Event, EventId, Invalid, Link, LinkId, Seconds, Timetable, check_event, check_link, max_count,
}

pub type Network {
  events: List<Event>,
  links: Links,
  // For each event, whether a run that's in force leads to it. Only the end of a run may be early,
  // since any other arrival is of a train from outside the timetable.
  ends_a_run: List<Bool>,
  graph: Graph,
  times: Times,
  tally: Tally,
}

// One step of a deadlock: by this link, `waiting` can't happen until `awaited` has.
pub data Wait { id: LinkId, link: Link, awaited: Event, waiting: Event }

// Trains that would wait on each other forever. Each step's `waiting` is the next one's `awaited`,
// and the last leads back to the first.
pub data Deadlock { cycle: List<Wait> }

Deadlock is Shown {
  fn text(self) -> Text {
    steps = @cycle.map(wait => "\n  {wait.waiting} waits for {wait.awaited} ({wait.link.kind})")
    "trains would wait on each other forever:{steps.join("")}"
  }
}

// Works out the time of every event, with no delays reported yet.
pub fn Network.new(take timetable: Timetable) -> Network fails Invalid | Deadlock {
  claim (fails Invalid.too_large) == (max(timetable.events.size, timetable.links.size) > 1 << 29)

  timetable.check()
  links = Links.of(timetable.links)

  // This frees their memory before the nodes need it.
  timetable.links = []
  events = take timetable.events
  var ends_a_run = List.filled(events.size, false)
  for at in 0..links.count() {
    id = LinkId(u32(at))
    if links.is_run(id) { ends_a_run[links.span(id).to] = true }
  }

  var nodes = Nodes.new(events.size, id => {
    Event { scheduled, kind, .. } = events[id]
    passengers = if kind is :arrival(count) { count } else { 0 }
    Plan { scheduled, ends_a_run: ends_a_run[id], passengers }
  })

  add_transfers(edit nodes, links)
  graph = Graph.new(nodes, links) catch cycle { fail deadlock_of(cycle, events, links) }
  (times, passenger_delay) = Times.new(graph)
  Network { events, links, ends_a_run, graph, times, tally: Tally.new(passenger_delay) }
}

// When an event is now expected. Like the other lookups, it panics if the id isn't this network's.
pub fn Network.time(self, event: EventId) -> Int {
  if Int(event) >= @events.size { panic("the event is this network's") }
  @times.board.time(u32(event))
}

// How many seconds after its scheduled time an event is expected. It's negative for an early
// arrival.
pub fn Network.delay(self, event: EventId) -> Int { @time(event) - @event(event).scheduled }

// The seconds that each passenger is late at the end of their journey, added up.
pub fn Network.passenger_delay(self) -> i128 { @tally.total }

pub fn Network.event(self, id: EventId) -> read Event { @events[Int(id)] }

pub fn Network.link(self, id: LinkId) -> Link { @links.get(id) }

// False if the link has been dropped, as a broken connection has.
pub fn Network.is_in_force(self, id: LinkId) -> Bool { @links.is_in_force(id) }

fn deadlock_of(cycle: Cycle, events: [Event], links: Links) -> Deadlock {
  Deadlock {
    cycle: cycle.links.map(id => {
      link = links.get(id)
      awaited = events[Int(link.from)]
      Wait { id, link, awaited, waiting: events[Int(link.to)] }
    }),
  }
}
