// What missed trains add to the delay of the journeys' passengers, in passenger-seconds.
//
// Their destination counts them among its own, and that's all there is to a journey whose
// connections are in force, since it catches every train. Only one with a broken connection can
// have an *extra* delay, and has to be followed again when its events move.

import ./board { Board }
import ./itineraries { Itinerary }
import ./links { Links }
import ./nodes { Nodes }
import ./passengers { seconds_late }
import ./times { Move, Trial }
import ./timetable { Journey, JourneyId, LinkId }

pub type Journeys {
  pub readonly all: List<Journey> = [],
  // Each journey's extra delay, and their sum.
  extras: List<i128> = [],
  pub readonly extra_delay: i128 = 0,
  by_connection: Map<LinkId, List<JourneyId>> = Map(),
  // By event, the journeys that have a broken connection and depend on its time.
  watchers: Map<u32, Set<JourneyId>> = Map(),
}

pub fn Journeys.new() -> Journeys { Journeys {} }

pub fn Journeys.add(edit self, take journey: Journey, links: Links, nodes: Nodes, board: Board) {
  id = JourneyId(u32(@all.size))
  for connection in journey.connections { @by_connection.get_or_insert(connection, []).push(id) }
  @all.push(journey)
  @extras.push(0)
  if has_broken_connection(@all[Int(id)], links) {
    @watch(id, links)
    @recount(id, links, nodes, board)
  }
}

pub fn Journeys.set_passengers(
  edit self,
  id: JourneyId,
  passengers: u32,
  links: Links,
  nodes: Nodes,
  board: Board,
) {
  @all[Int(id)].passengers = passengers
  @recount(id, links, nodes, board)
}

// Catches up with an update that changed these links and made these moves.
pub fn Journeys.update(
  edit self,
  changed: [LinkId],
  moves: [Move],
  links: Links,
  nodes: Nodes,
  board: Board,
) {
  var stale = Set<JourneyId>()
  for link in changed { stale.extend(@users_of(link)) }
  for id in stale {
    if has_broken_connection(@all[Int(id)], links) {
      @watch(id, links)
    } else {
      @unwatch(id, links)
    }
  }

  if not @watchers.is_empty() {
    for move in moves { @list_watchers(u32(move.event), edit stale) }
  }

  for id in stale { @recount(id, links, nodes, board) }
}

// What the extra delay would be after a trial of breaking this connection, and how many passengers
// catch the connection now but would then miss it.
pub fn Journeys.after_breaking(
  self,
  connection: LinkId,
  trial: Trial,
  links: Links,
  nodes: Nodes,
  board: Board,
) -> (i128, Int) {
  var stale = Set.of(@users_of(connection))
  if not @watchers.is_empty() {
    for event in trial.freed_events() { @list_watchers(event, edit stale) }
  }

  var extra_delay = @extra_delay, left_behind = 0
  for id in stale {
    journey = @all[Int(id)]
    broken = Itinerary.of(journey, links, nodes, event => trial.time(event, board))
    end = trial.time(u32(journey.destination), board)
    extra_delay += extra_delay_of(journey, broken, end, nodes) - @extras[Int(id)]
    at = journey.connections.find(connection) else continue
    held = Itinerary.of(journey, links, nodes, event => board.time(event))
    if held.changeovers[at].is_caught and not broken.changeovers[at].is_caught {
      left_behind += journey.passengers
    }
  }

  (extra_delay, left_behind)
}

fn Journeys.recount(edit self, id: JourneyId, links: Links, nodes: Nodes, board: Board) {
  journey = @all[Int(id)]
  itinerary = Itinerary.of(journey, links, nodes, event => board.time(event))
  extra = extra_delay_of(journey, itinerary, board.time(u32(journey.destination)), nodes)
  @extra_delay += extra - @extras[Int(id)]
  @extras[Int(id)] = extra
}

// `end` is the time of the journey's destination.
fn extra_delay_of(journey: Journey, itinerary: Itinerary, end: Int, nodes: Nodes) -> i128 {
  as_planned = seconds_late(nodes.all[Int(journey.destination)].scheduled, end)
  i128(journey.passengers) * (itinerary.delay - as_planned)
}

fn Journeys.users_of(self, connection: LinkId) -> [JourneyId] {
  @by_connection.get(connection) else []
}

inline fn Journeys.list_watchers(self, event: u32, edit listed: Set<JourneyId>) {
  if @watchers.get(event) is some(ids) { listed.add_all(ids) }
}

fn Journeys.watch(edit self, id: JourneyId, links: Links) {
  for event in deciding_events(@all[Int(id)], links) {
    @watchers.get_or_insert(event, Set()).add(id)
  }
}

fn Journeys.unwatch(edit self, id: JourneyId, links: Links) {
  for event in deciding_events(@all[Int(id)], links) {
    edit ids = @watchers.get(event) else continue
    _ = ids.swap_remove(id)
    if ids.is_empty() { _ = @watchers.swap_remove(event) }
  }
}

fn has_broken_connection(journey: Journey, links: Links) -> Bool {
  journey.connections.any(id => not links.is_in_force(id))
}

fn deciding_events(journey: Journey, links: Links) -> List<u32> {
  var events: List<u32> = [u32(journey.destination)]
  for id in journey.connections {
    link = links.span(id)
    events.extend([link.from, link.to])
  }

  events
}
