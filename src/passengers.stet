// How late the passengers are at the ends of their journeys, in passenger-seconds.

import parallel
import ./rows { Rows }
import ./times { Move }
import ./timetable { Event, EventId, Link, LinkId, Seconds, Timetable, Transfer }

// How many moves a thread takes at once.
const batch_size = 512

// Keeps the total up to date by looking only at the events that move.
pub type Tally {
  pub readonly total: i128,
  // For each event, the connections whose passengers' delay depends on its time.
  connections_at: Rows<LinkId>,
  // For each link, the seconds that the total counts for each of its passengers.
  counted: List<Int>,
}

// How late each of a connection's passengers ends up.
type Loss { connection: LinkId, passengers: u32, seconds: Int }

// What a batch of moves does to the passengers.
type Effects { arrival_change: i128, losses: List<Loss> }

pub fn Tally.new(timetable: Timetable, actual: [Int]) -> Tally {
  var counts = List.filled(timetable.events.size, u32(0))
  for link in timetable.links {
    if link.kind is :connection(transfer) {
      for event in deciding_events(link, transfer) { counts[Int(event)] += 1 }
    }
  }

  var tally = Tally { total: 0, connections_at: Rows.new(counts, 0), counted: [] }
  for id, event in timetable.events { tally.total += arrival_delay(event, actual[id]) }
  tally.count_new_links(timetable, actual)
  tally
}

// Catches up with an update, which may have added links.
pub fn Tally.update(
  edit self,
  moves: [Move],
  changed_links: [LinkId],
  timetable: Timetable,
  actual: [Int],
) {
  @count_new_links(timetable, actual)
  for id in changed_links { @recount(id, timetable, actual) }
  batches = parallel.filled_by(
    moves.size.ceil_div(batch_size),
    k => @effects_of(moves.chunk_up_to(k, batch_size), timetable, actual),
  )
  for effects in batches {
    @total += effects.arrival_change
    for loss in effects.losses { @count(loss) }
  }
}

fn Tally.effects_of(self, moves: [Move], timetable: Timetable, actual: [Int]) -> Effects {
  var effects = Effects { arrival_change: 0, losses: [] }
  for move in moves {
    event = timetable.events[Int(move.event)]
    effects.arrival_change += arrival_delay(event, move.after) - arrival_delay(event, move.before)
    for id in @connections_at.row(Int(move.event)) {
      effects.losses.push(loss_at(id, timetable, other => actual[Int(other)]))
    }
  }

  effects
}

// What the total would be if these events had these times.
pub fn Tally.total_after(self, moved: Map<u32, Int>, timetable: Timetable, actual: [Int]) -> i128 {
  var total = @total, connections = Set<LinkId>()
  for id, time in moved {
    event = timetable.events[id]
    total += arrival_delay(event, time) - arrival_delay(event, actual[id])
    connections.extend(@connections_at.row(id))
  }

  for id in connections {
    total += @change_for(
      loss_at(id, timetable, event => moved.get(u32(event)) else actual[Int(event)])
    )
  }

  total
}

fn Tally.count_new_links(edit self, timetable: Timetable, actual: [Int]) {
  first_new = @counted.size
  @counted.grow_to(timetable.links.size, 0)
  for at in first_new..timetable.links.size {
    link = timetable.links[at]
    :connection(transfer) = link.kind else continue
    id = LinkId(u32(at))
    for event in deciding_events(link, transfer) { @connections_at.push(Int(event), id) }
    @recount(id, timetable, actual)
  }
}

fn Tally.recount(edit self, id: LinkId, timetable: Timetable, actual: [Int]) {
  if timetable.links[Int(id)].kind is :connection(_) {
    @count(loss_at(id, timetable, event => actual[Int(event)]))
  }
}

// Counting the same loss again changes nothing, so a connection may be reached by several moves.
fn Tally.count(edit self, loss: Loss) {
  @total += @change_for(loss)
  @counted[Int(loss.connection)] = loss.seconds
}

fn Tally.change_for(self, loss: Loss) -> i128 {
  i128(loss.passengers) * (loss.seconds - @counted[Int(loss.connection)])
}

fn deciding_events(link: Link, transfer: Transfer) -> [EventId; 3] {
  [link.from, link.to, transfer.destination]
}

// The delay of those whose journey ends at this event, if it happens at `time`.
fn arrival_delay(event: Event, time: Int) -> i128 {
  claim result >= 0

  :arrival(passengers) = event.kind else return 0
  i128(passengers) * seconds_late(event, time)
}

// Only the times decide whether a connection's passengers catch it, so they can still catch one
// that's been broken.
fn loss_at(connection: LinkId, timetable: Timetable, time_of: fn(EventId) -> Int) -> Loss {
  link = timetable.links[Int(connection)]
  :connection(transfer) = link.kind else panic("only a connection has passengers")
  ready = time_of(link.from) + link.minimum
  seconds = if ready <= time_of(link.to) {
    seconds_late(timetable.events[Int(transfer.destination)], time_of(transfer.destination))
  } else {
    wait_for_later_service(ready - timetable.events[Int(link.to)].scheduled, transfer.interval)
  }

  Loss { connection, passengers: transfer.passengers, seconds }
}

fn seconds_late(event: Event, time: Int) -> Int { max(time - event.scheduled, 0) }

// For passengers who are ready `too_late_by` seconds after their train was due to leave, how long
// after it they leave.
fn wait_for_later_service(too_late_by: Int, interval: Seconds) -> Int {
  require too_late_by > 0, interval > 0

  // They take a service that exists, and that hasn't left, and they let none go by.
  claim result % interval == 0
  claim too_late_by <= result < too_late_by + interval

  too_late_by.ceil_div(interval) * interval
}
