// How late the passengers are at the ends of their journeys, in passenger-seconds.
//
// A connection that's in force is always caught, so its passengers just count among those of their
// destination. Only a broken connection has to be looked at when its events move.

part proofs/passengers

import ./board { Board }
import ./links { Links }
import ./nodes { Nodes }
import ./timetable { EventId, Link, LinkId, Seconds, Transfer }

// Keeps the total up to date by looking only at the events that move.
pub type Tally {
  pub readonly total: i128,
  // For each broken connection, the seconds that the total counts for each of its passengers.
  counted: Map<LinkId, Int> = Map(),
}

// What some moves do to the passengers: the change for those that the events count, and the broken
// connections that have to be looked at again, perhaps with repeats.
pub data Effects { arrival_change: i128 = 0, broken: List<LinkId> = [] }

// Whether these are the fields of the Effects of going from one set of times to another.
pub spec fn are_effects(
  change: Int,
  broken: [LinkId],
  before: [Int],
  after: [Int],
  nodes: Nodes,
) -> Bool {
  opaque
  change
      == arrival_delay(nodes.passengers, nodes.scheduled, after)
        - arrival_delay(nodes.passengers, nodes.scheduled, before)
    and every event, ids in nodes.broken {
      before.get(event) == after.get(event) or every id in ids { broken.has(id) }
    }
}

// The delay of all who end their journeys at the events, if this many do at each.
pub spec fn arrival_delay(passengers: [Int], scheduled: [Int], times: [Int]) -> Int {
  opaque
  range_list(0, scheduled.size).sum(event => {
    delay_of(passengers.get(event) else 0, lateness(event, scheduled, times))
  })
}

pub spec fn lateness(event: Int, scheduled: [Int], times: [Int]) -> Int {
  max((times.get(event) else 0) - (scheduled.get(event) else 0), 0)
}

pub spec fn delay_of(passengers: Int, seconds: Int) -> Int {
  opaque
  passengers * seconds
}

// What one move adds to the delay of those whom its event counts.
pub spec fn cost_of_move(event: Int, before: Int, after: Int, nodes: Nodes) -> Int {
  opaque
  scheduled = nodes.scheduled.get(event) else return 0
  nodes.passengers[event] * (max(after - scheduled, 0) - max(before - scheduled, 0))
}

pub inline fn Effects.add_move(edit self, event: u32, before: Int, after: Int, nodes: Nodes) {
  claim @arrival_change == old @arrival_change + cost_of_move(event, before, after, nodes)
  claim event < nodes.all.size and @broken == old @broken + nodes.broken[event]

  node = nodes.all[event]
  @arrival_change += change_in_delay(nodes.passengers_of(node), node.scheduled, before, after)
  if node.spill != 0 { @broken.extend(nodes.spill_of(node).broken) }
}

// Adds each connection's passengers to their destination, before there are any times.
pub fn add_transfers(edit nodes: Nodes, links: Links) {
  for connection in links.connections {
    transfer = connection.transfer
    nodes.add_passengers(u32(transfer.destination), transfer.passengers)
  }
}

// No connection is broken yet.
pub fn Tally.new(total: i128) -> Tally { Tally { total } }

// Starts counting a link's passengers, if it has any. Those of a broken connection count for
// nothing until the next `update` names it.
pub fn Tally.count_in(
  edit self,
  id: LinkId,
  link: Link,
  is_in_force: Bool,
  edit nodes: Nodes,
  board: Board,
) {
  :connection(transfer) = link.kind else return
  if is_in_force {
    @add_passengers(u32(transfer.destination), transfer.passengers, edit nodes, board)
  } else {
    @counted[id] = 0
    for event in deciding_events(link, transfer) { nodes.add_broken(u32(event), id) }
  }
}

// Undoes `count_in`, and any counting since.
pub fn Tally.count_out(edit self, id: LinkId, link: Link, edit nodes: Nodes, board: Board) {
  :connection(transfer) = link.kind else return
  if @counted.swap_remove(id) is some(seconds) {
    @total -= i128(transfer.passengers) * seconds
    for event in deciding_events(link, transfer) { nodes.remove_broken(u32(event), id) }
  } else {
    @add_passengers(u32(transfer.destination), -Int(transfer.passengers), edit nodes, board)
  }
}

// Adds passengers who end their journey at `event`, or takes some away.
fn Tally.add_passengers(edit self, event: u32, count: Int, edit nodes: Nodes, board: Board) {
  nodes.add_passengers(event, count)
  @total += i128(count) * seconds_late(nodes.all[event].scheduled, board.time(event))
}

// Catches up with an update. Counting a connection again changes nothing.
pub fn Tally.update(edit self, effects: Effects, links: Links, nodes: Nodes, board: Board) {
  @total += effects.arrival_change
  for id in effects.broken {
    loss = loss_at(links.get(id), nodes, event => board.time(event))
    @total += @change_for(id, loss)
    @counted[id] = loss.seconds
  }
}

// What the total would be if a connection were broken, and that had these effects and times.
pub fn Tally.total_without(
  self,
  connection: Link,
  take effects: Effects,
  links: Links,
  nodes: Nodes,
  time_of: fn(u32) -> Int,
) -> i128 {
  var total = @total + effects.arrival_change
  effects.broken.sort()
  effects.broken.dedup()
  for id in effects.broken {
    total += @change_for(id, loss_at(links.get(id), nodes, time_of))
  }

  // So far its own passengers have been counted as catching it.
  destination = u32(transfer_of(connection).destination)
  caught = seconds_late(nodes.all[destination].scheduled, time_of(destination))
  loss = loss_at(connection, nodes, time_of)
  total + i128(loss.passengers) * (loss.seconds - caught)
}

// How late each of a connection's passengers ends up.
type Loss { passengers: u32, seconds: Int }

fn Tally.change_for(self, broken: LinkId, loss: Loss) -> i128 {
  counted = @counted.get(broken) else panic("each broken connection is counted")
  i128(loss.passengers) * (loss.seconds - counted)
}

fn transfer_of(link: Link) -> Transfer {
  :connection(transfer) = link.kind else panic("only a connection has passengers")
  transfer
}

fn deciding_events(link: Link, transfer: Transfer) -> [EventId; 3] {
  [link.from, link.to, transfer.destination]
}

// What a move adds to the delay of those whose journey ends at the event.
inline fn change_in_delay(passengers: Int, scheduled: Int, before: Int, after: Int) -> i128 {
  seconds = seconds_late(scheduled, after) - seconds_late(scheduled, before)
  i128(passengers) * seconds
}

// Only the times decide whether a connection's passengers catch it, so they can still catch one
// that's been broken.
fn loss_at(link: Link, nodes: Nodes, time_of: fn(u32) -> Int) -> Loss {
  Transfer { passengers, destination, interval } = transfer_of(link)
  ready = time_of(u32(link.from)) + link.minimum
  seconds = if ready <= time_of(u32(link.to)) {
    seconds_late(nodes.all[Int(destination)].scheduled, time_of(u32(destination)))
  } else {
    wait_for_later_service(ready - nodes.all[Int(link.to)].scheduled, interval)
  }

  Loss { passengers, seconds }
}

pub inline fn seconds_late(scheduled: Int, time: Int) -> Int {
  // An early arrival earns no credit.
  claim result >= 0

  max(time - scheduled, 0)
}

// For passengers who are ready `too_late_by` seconds after their train was due to leave, how long
// after it they leave.
fn wait_for_later_service(too_late_by: Int, interval: Seconds) -> Int {
  require too_late_by > 0, interval > 0

  // They take a service that exists, and that hasn't left, and they let none go by.
  claim result % interval == 0
  claim too_late_by <= result < too_late_by + interval

  too_late_by.ceil_div(interval) * interval
}
