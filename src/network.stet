// A timetable as it's running.

part causes, scores, updates

import parallel
import ./graph { Cycle, Graph }
import ./nodes { Nodes }
import ./passengers { Tally }
import ./times { Move, Times, Trial }
import ./timetable { Event, EventId, Invalid, Link, LinkId, Seconds, Timetable, max_count }

pub type Network {
  timetable: Timetable,
  // For each event, whether a run that's in force leads to it. Only the end of a run may be early,
  // since any other arrival is of a train from outside the timetable.
  ends_a_run: List<Bool>,
  // For each link, whether it's in the graph. A dropped link keeps its place in the timetable.
  in_force: List<Bool>,
  graph: Graph,
  times: Times,
  tally: Tally,
}

// One step of a deadlock: by this link, `waiting` can't happen until `awaited` has.
pub data Wait { id: LinkId, link: Link, awaited: Event, waiting: Event }

// Trains that would wait on each other forever. Each step's `waiting` is the next one's `awaited`,
// and the last leads back to the first.
pub data Deadlock { cycle: List<Wait> }

Deadlock is Shown {
  fn text(self) -> Text {
    steps = @cycle.map(wait => "\n  {wait.waiting} waits for {wait.awaited} ({wait.link.kind})")
    "trains would wait on each other forever:{steps.join("")}"
  }
}

// Works out the time of every event, with no delays reported yet.
pub fn Network.new(take timetable: Timetable) -> Network fails Invalid | Deadlock {
  timetable.check()
  var nodes = Nodes.new(timetable.events.size, event => timetable.events[event].scheduled)
  var ends_a_run = List.filled(timetable.events.size, false)
  for link in timetable.links {
    if link.kind is not :run { continue }
    ends_a_run[Int(link.to)] = true
    nodes.set_report(u32(link.to), 0, ends_a_run: true)
  }

  var graph = Graph.new(nodes, timetable.links) catch cycle { fail deadlock_of(cycle, timetable) }
  times = Times.new(graph)
  in_force = List.filled(timetable.links.size, true)
  tally = Tally.new(timetable, edit graph.nodes, times.board)
  Network { timetable, ends_a_run, in_force, graph, times, tally }
}

// When an event is now expected. Like the other lookups, it panics if the id isn't this network's.
pub fn Network.time(self, event: EventId) -> Int {
  if Int(event) >= @timetable.events.size { panic("the event is this network's") }
  @times.board.time(u32(event))
}

// How many seconds after its scheduled time an event is expected. It's negative for an early
// arrival.
pub fn Network.delay(self, event: EventId) -> Int { @time(event) - @event(event).scheduled }

// The seconds that each passenger is late at the end of their journey, added up.
pub fn Network.passenger_delay(self) -> i128 { @tally.total }

pub fn Network.event(self, id: EventId) -> read Event { @timetable.events[Int(id)] }

pub fn Network.link(self, id: LinkId) -> Link { @timetable.links[Int(id)] }

// False if the link has been dropped, as a broken connection has.
pub fn Network.is_in_force(self, id: LinkId) -> Bool { @in_force[Int(id)] }

fn deadlock_of(cycle: Cycle, timetable: Timetable) -> Deadlock {
  Deadlock {
    cycle: cycle.links.map(id => {
      link = timetable.links[Int(id)]
      awaited = timetable.events[Int(link.from)]
      Wait { id, link, awaited, waiting: timetable.events[Int(link.to)] }
    }),
  }
}
