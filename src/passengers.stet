// How late the passengers are at the ends of their journeys, in passenger-seconds.
//
// A connection that's in force is always caught, so its passengers just count among those of their
// destination. Only a broken connection has to be looked at when its events move.

part proofs/passengers

import ./board { Board }
import ./links { Links, in_force_without }
import ./nodes { Nodes, has_one_more }
import ./timetable { EventId, Link, LinkId, Seconds, Transfer }

// Keeps the total up to date by looking only at the events that move.
pub type Tally {
  pub readonly total: i128,
  // For each broken connection, the seconds that the total counts for each of its passengers.
  counted: Map<LinkId, Int> = Map(),
  // How many passengers each event has of its own, which includes those of the journeys that end
  // there, and how each connection's are counted.
  pub readonly own: ProofOnly<List<Int>>,
  pub readonly shares: ProofOnly<Shares>,
}
  claim every id: LinkId {
    @counted.get(id) == if @shares.get(id) is some(share) { share.lost } else { none }
  }

// A connection's part in the total. `lost` is none if its destination counts its passengers.
pub data Share { from: EventId, to: EventId, transfer: Transfer, lost: Int? }
pub type Shares = SpecMap<LinkId, Share>

// Whether the total is that of the nodes' passengers at these times, and of the shares.
pub spec fn Tally.adds_up(self, nodes: Nodes, times: [Int]) -> Bool {
  balances(@total, @shares, nodes.passengers, @own, nodes.scheduled, times)
    and are_watched(@shares, nodes.broken)
}

// Whether there's a share for each connection, which is counted apart just if it's broken.
pub spec fn are_shares_of(shares: Shares, links: [Link], in_force: [Bool]) -> Bool {
  opaque
  every id: LinkId {
    is_share_of(shares.get(id), links.get(Int(id)), in_force.get(Int(id)) == true)
  }
}

pub spec fn is_share_of(share: Share?, link: Link?, is_in_force: Bool) -> Bool {
  if link is some(whole) and whole.kind is :connection(transfer) {
    share is some(part)
      and (part.from, part.to, part.transfer) == (whole.from, whole.to, transfer)
      and (part.lost is none) == is_in_force
  } else {
    share is none
  }
}

// Whether each broken connection is counted as these times require, unless it's among `stale`.
pub spec fn are_current(
  shares: Shares,
  stale: [LinkId],
  links: [Link],
  scheduled: [Int],
  times: [Int],
) -> Bool {
  opaque
  every id: LinkId {
    if shares.get(id) is some(share)
        and share.lost is some(seconds)
        and links.get(Int(id)) is some(link) {
      stale.has(id) or seconds == seconds_lost(link, scheduled, times)
    }
  }
}

// The passenger delay, worked out from scratch. `own` leaves out those who came by a connection.
pub spec fn total_delay(own: [Int], links: [Link], scheduled: [Int], times: [Int]) -> Int {
  arrival_delay(own, scheduled, times) + links.sum(link => {
    if link.kind is :connection(transfer) {
      delay_of(transfer.passengers, seconds_lost(link, scheduled, times))
    } else {
      0
    }
  })
}

// Those who are ready by the time that their train leaves are as late as it is at their
// destination. The rest wait for the first later service that hasn't left, which doesn't get there
// before the train that they missed.
pub spec fn seconds_lost(link: Link, scheduled: [Int], times: [Int]) -> Int {
  opaque
  :connection(transfer) = link.kind else return 0
  ready = (times.get(Int(link.from)) else 0) + link.minimum
  at_destination = lateness(Int(transfer.destination), scheduled, times)
  if ready <= (times.get(Int(link.to)) else 0) { return at_destination }
  services_gone = (ready - 1 - (scheduled.get(Int(link.to)) else 0)) / transfer.interval + 1
  max(services_gone * transfer.interval, at_destination)
}

// How many of a connection's own passengers aren't ready by the time that their train leaves.
pub spec fn number_who_miss(id: LinkId, links: [Link], times: [Int]) -> Int {
  link = links.get(Int(id)) else return 0
  :connection(transfer) = link.kind else return 0
  ready = (times.get(Int(link.from)) else 0) + link.minimum
  if ready <= (times.get(Int(link.to)) else 0) { 0 } else { transfer.passengers }
}

// Whether no link that's in force is cut short.
pub spec fn are_kept(links: [Link], in_force: [Bool], times: [Int]) -> Bool {
  every id, link in links {
    if in_force.get(id) == true {
      (times.get(Int(link.from)) else 0) + link.minimum <= (times.get(Int(link.to)) else 0)
    }
  }
}

// Whether these are different connections, and all in force.
pub spec fn can_be_broken(ids: [LinkId], links: [Link], in_force: [Bool]) -> Bool {
  ids.all_distinct(id => id) and every id in ids {
    links.get(Int(id)) is some(link)
      and link.kind is :connection(_)
      and in_force.get(Int(id)) == true
  }
}

// What some moves do to the passengers: the change for those that the events count, and the broken
// connections that have to be looked at again, perhaps with repeats.
pub data Effects { arrival_change: i128 = 0, broken: List<LinkId> = [] }

// Whether these are the fields of the Effects of going from one set of times to another.
pub spec fn are_effects(
  change: Int,
  broken: [LinkId],
  before: [Int],
  after: [Int],
  nodes: Nodes,
) -> Bool {
  opaque
  change
      == arrival_delay(nodes.passengers, nodes.scheduled, after)
        - arrival_delay(nodes.passengers, nodes.scheduled, before)
    and every event, ids in nodes.broken {
      before.get(event) == after.get(event) or every id in ids { broken.has(id) }
    }
}

// The delay of all who end their journeys at the events, if this many do at each.
pub spec fn arrival_delay(passengers: [Int], scheduled: [Int], times: [Int]) -> Int {
  opaque
  range_list(0, scheduled.size).sum(event => {
    delay_of(passengers.get(event) else 0, lateness(event, scheduled, times))
  })
}

pub spec fn lateness(event: Int, scheduled: [Int], times: [Int]) -> Int {
  max((times.get(event) else 0) - (scheduled.get(event) else 0), 0)
}

pub spec fn delay_of(passengers: Int, seconds: Int) -> Int {
  opaque
  passengers * seconds
}

// What one move adds to the delay of those whom its event counts.
pub spec fn cost_of_move(event: Int, before: Int, after: Int, nodes: Nodes) -> Int {
  opaque
  scheduled = nodes.scheduled.get(event) else return 0
  nodes.passengers[event] * (max(after - scheduled, 0) - max(before - scheduled, 0))
}

pub inline fn Effects.add_move(edit self, event: u32, before: Int, after: Int, nodes: Nodes) {
  claim @arrival_change == old @arrival_change + cost_of_move(event, before, after, nodes)
  claim event < nodes.all.size and @broken == old @broken + nodes.broken[event]

  node = nodes.all[event]
  @arrival_change += change_in_delay(nodes.passengers_of(node), node.scheduled, before, after)
  if node.spill != 0 { @broken.extend(nodes.spill_of(node).broken) }
}

// Adds each connection's passengers to their destination, before there are any times.
pub fn add_transfers(edit nodes: Nodes, links: Links) -> ProofOnly<Shares> {
  proved require every is_in_force in links.in_force { is_in_force }
  claim are_shares_of(result, links.all, links.in_force), are_all_in_force(result)
  claim count_riders(nodes.passengers, old nodes.passengers, result)

  spec var shares = SpecMap<LinkId, Share>()
  for at, connection in links.connections {
    invariant every id: LinkId {
      if links.connections[..at].any(done => done.id == id) {
        is_share_of(shares.get(id), links.all.get(Int(id)), true)
      } else {
        not shares.has(id)
      }
    }

    transfer = connection.transfer
    nodes.add_passengers(u32(transfer.destination), transfer.passengers)
    spec link = links.all[Int(connection.id)]
    spec shares =
      shares.with_entry(connection.id, Share { from: link.from, to: link.to, transfer, lost: none })
  }

  proof_only(shares)
}

// No connection is broken yet.
pub fn Tally.new(total: i128, own: ProofOnly<List<Int>>, shares: ProofOnly<Shares>) -> Tally {
  proved require are_all_in_force(shares)

  Tally { total, own, shares }
}

// Starts counting a link's passengers, if it has any. Those of a broken connection count for
// nothing until the next `update` names it.
pub fn Tally.count_in(
  edit self,
  id: LinkId,
  link: Link,
  is_in_force: Bool,
  edit nodes: Nodes,
  board: Board,
) {
  proved require @adds_up(nodes, board.times),
    not @shares.has(id),
    board.times.size == nodes.all.size
  claim @adds_up(nodes, board.times), is_share_of(@shares.get(id), link, is_in_force)
  claim every other: LinkId {
    other == id or @shares.get(other) == (old @shares).get(other)
  }

  :connection(transfer) = link.kind else return
  if is_in_force {
    @add_passengers(u32(transfer.destination), transfer.passengers, edit nodes, board)
  } else {
    @counted[id] = 0
    events = deciding_events(link, transfer)
    for at, event in events {
      invariant are_watched(@shares, nodes.broken),
        every done in events[..at] { watches(done, id, nodes.broken) }

      nodes.add_broken(u32(event), id)
    }
  }

  spec share = Share {
    from: link.from,
    to: link.to,
    transfer,
    lost: if is_in_force { none } else { 0 },
  }

  proof share_added(
    old @total,
    @shares,
    old nodes.passengers,
    nodes.passengers,
    @own,
    nodes.scheduled,
    board.times,
    id,
    share,
  )
  @shares = proof_only(@shares.with_entry(id, share))
}

// Undoes `count_in`, and any counting since.
pub fn Tally.count_out(edit self, id: LinkId, link: Link, edit nodes: Nodes, board: Board) {
  proved require @adds_up(nodes, board.times), board.times.size == nodes.all.size
  proved require is_share_of(@shares.get(id), link, true)
    or is_share_of(@shares.get(id), link, false)
  claim @adds_up(nodes, board.times), not @shares.has(id)
  claim every other: LinkId {
    other == id or @shares.get(other) == (old @shares).get(other)
  }

  :connection(transfer) = link.kind else return
  if @counted.swap_remove(id) is some(seconds) {
    @total -= i128(transfer.passengers) * seconds
    for event in deciding_events(link, transfer) {
      invariant are_watched(@shares.without(id), nodes.broken)

      spec listed = nodes.broken
      nodes.remove_broken(u32(event), id)
      proof others_stay_watched(@shares.without(id), listed, nodes.broken, Int(event), id)
    }
  } else {
    @add_passengers(u32(transfer.destination), -Int(transfer.passengers), edit nodes, board)
  }

  proof share_removed(
    old @total,
    @shares,
    old nodes.passengers,
    nodes.passengers,
    @own,
    nodes.scheduled,
    board.times,
    id,
  )
  @shares = proof_only(@shares.without(id))
}

// Gives an event more passengers of its own, or fewer.
pub fn Tally.add_own(edit self, event: u32, count: Int, edit nodes: Nodes, board: Board) {
  proved require @adds_up(nodes, board.times), board.times.size == nodes.all.size
  proved require if @own.get(event) is some(own) { own + count >= 0 }
  claim @adds_up(nodes, board.times)
  claim event < old @own.size and @own == (old @own).with_item_at(event, (old @own)[event] + count)

  @add_passengers(event, count, edit nodes, board)
  proof own_added(
    old @total,
    @shares,
    old nodes.passengers,
    @own,
    nodes.scheduled,
    board.times,
    event,
    count,
  )
  @own = proof_only(@own.with_item_at(event, @own[event] + count))
}

// Adds passengers who end their journey at `event`, or takes some away.
fn Tally.add_passengers(edit self, event: u32, count: Int, edit nodes: Nodes, board: Board) {
  proved require board.times.size == nodes.all.size
  claim event < nodes.all.size
    and nodes.passengers
      == (old nodes.passengers).with_item_at(event, (old nodes.passengers)[event] + count)
  claim @total == old @total + count * lateness(event, nodes.scheduled, board.times)

  nodes.add_passengers(event, count)
  @total += i128(count) * seconds_late(nodes.all[event].scheduled, board.time(event))
}

// Catches up with an update. Counting a connection again changes nothing.
pub fn Tally.update(
  edit self,
  effects: Effects,
  links: Links,
  nodes: Nodes,
  board: Board,
  before: ProofOnly<List<Int>>,
) {
  proved require @adds_up(nodes, before), are_shares_of(@shares, links.all, links.in_force)
  proved require are_current(@shares, effects.broken, links.all, nodes.scheduled, before)
  proved require are_effects(effects.arrival_change, effects.broken, before, board.times, nodes)
  proved require board.times.size == nodes.all.size
  claim @adds_up(nodes, board.times), are_shares_of(@shares, links.all, links.in_force)
  claim are_current(@shares, [], links.all, nodes.scheduled, board.times)

  proof times_moved(self, effects, links, nodes, before, board.times)
  @total += effects.arrival_change
  for at, id in effects.broken {
    invariant @adds_up(nodes, board.times), are_shares_of(@shares, links.all, links.in_force)
    invariant are_current(@shares, effects.broken[at..], links.all, nodes.scheduled, board.times)

    loss = loss_at(links.get(id), nodes, event => board.time(event))
    change = @change_for(id, loss)
    proof share_recounted(
      @total,
      @shares,
      @own,
      effects.broken[at..],
      links,
      nodes,
      board.times,
      loss,
    )
    @total += change
    @counted[id] = loss.seconds
    @shares = proof_only(recounted(@shares, id, loss))
  }
}

// What breaking some connections would do to some of the passengers: the delay that they'd count
// for, and how many of them catch one of those connections now but would then miss it.
pub data IfBroken { delay: i128 = 0, left_behind: Int = 0 }

// The tally's part of a score, if breaking these connections has these effects and times.
pub fn Tally.after_breaking(
  self,
  connections: [LinkId],
  take effects: Effects,
  links: Links,
  nodes: Nodes,
  time_of: pure fn(u32) -> Int,
  before: ProofOnly<List<Int>>,
  after: ProofOnly<List<Int>>,
) -> IfBroken {
  proved require @adds_up(nodes, before), are_shares_of(@shares, links.all, links.in_force)
  proved require are_current(@shares, [], links.all, nodes.scheduled, before)
  proved require are_effects(effects.arrival_change, effects.broken, before, after, nodes)
  proved require can_be_broken(connections, links.all, links.in_force)
  proved require after.size == nodes.all.size, end_among(links.all, after.size)
  proved require are_kept(links.all, in_force_without(links.in_force, connections), after)
  proved require every event: u32 {
    if event < after.size and time_of(event) returns time { time == after[event] }
  }

  claim result.delay == total_delay(@own, links.all, nodes.scheduled, after)
  claim result.left_behind == connections.sum(id => number_who_miss(id, links.all, after))

  proof times_moved(self, effects, links, nodes, before, after)
  var shares = @shares
  if_caught = @total_if_caught(effects, links, nodes, time_of, after, edit shares)
  missed = cost_of_missing(connections, links, nodes, time_of, after)
  proof shares_broken(
    if_caught, shares, nodes.passengers, @own, connections, links.all, links.in_force,
    nodes.scheduled, after,
  )
  IfBroken { ..missed, delay: if_caught + missed.delay }
}

// The total at other times, if every connection that's now in force were still caught. It's what
// `update` would leave, without changing the tally.
inline fn Tally.total_if_caught(
  self,
  take effects: Effects,
  links: Links,
  nodes: Nodes,
  time_of: pure fn(u32) -> Int,
  times: ProofOnly<List<Int>>,
  edit shares: ProofOnly<Shares>,
) -> i128 {
  spec scheduled = nodes.scheduled

  proved require shares == @shares, times.size == nodes.all.size, end_among(links.all, times.size)
  proved require balances(
    @total + effects.arrival_change,
    shares,
    nodes.passengers,
    @own,
    scheduled,
    times,
  )
  proved require are_watched(shares, nodes.broken), are_shares_of(shares, links.all, links.in_force)
  proved require are_current(shares, effects.broken, links.all, scheduled, times)
  proved require every event: u32 {
    if event < times.size and time_of(event) returns time { time == times[event] }
  }

  claim balances(result, shares, nodes.passengers, @own, scheduled, times)
  claim are_shares_of(shares, links.all, links.in_force),
    are_current(shares, [], links.all, scheduled, times)

  var total = @total + effects.arrival_change
  remove_repeats(edit effects.broken)
  for at, id in effects.broken {
    invariant balances(total, shares, nodes.passengers, @own, scheduled, times)
    invariant are_watched(shares, nodes.broken), are_shares_of(shares, links.all, links.in_force)
    invariant are_current(shares, effects.broken[at..], links.all, scheduled, times)
    invariant every later in effects.broken[at..] { shares.get(later) == @shares.get(later) }

    loss = loss_at(links.get(id), nodes, time_of)
    change = @change_for(id, loss)
    proof share_recounted(total, shares, @own, effects.broken[at..], links, nodes, times, loss)
    total += change
    shares = proof_only(recounted(shares, id, loss))
  }

  total
}

// How many of these connections' own passengers miss them, and what that adds to their delay.
inline fn cost_of_missing(
  connections: [LinkId],
  links: Links,
  nodes: Nodes,
  time_of: pure fn(u32) -> Int,
  times: ProofOnly<List<Int>>,
) -> IfBroken {
  proved require times.size == nodes.all.size, end_among(links.all, times.size)
  proved require every event: u32 {
    if event < times.size and time_of(event) returns time { time == times[event] }
  }

  claim result.delay == cost_of_breaking(connections, links.all, nodes.scheduled, times)
  claim result.left_behind == connections.sum(id => number_who_miss(id, links.all, times))
  claim losses_fit(connections, links.all, nodes.scheduled, times)

  var cost = IfBroken {}
  for at, id in connections {
    invariant cost.delay == cost_of_breaking(connections[..at], links.all, nodes.scheduled, times)
    invariant losses_fit(connections[..at], links.all, nodes.scheduled, times)

    loss = loss_at(links.get(id), nodes, time_of)
    cost.delay += i128(loss.passengers) * (loss.seconds - loss.seconds_if_caught)
    if loss.is_missed { cost.left_behind += loss.passengers }
  }

  cost
}

fn remove_repeats(edit ids: List<LinkId>) {
  claim every id: LinkId { ids.has(id) == (old ids).has(id) }
  claim every later, id in ids {
    every at in 0..later { ids[at] != id }
  }

  ids.sort()
  ids.dedup()
}

// Whether a connection's passengers miss it, how late each of them ends up, and how late they'd be
// on its train.
type Loss { passengers: u32, is_missed: Bool, seconds: Int, seconds_if_caught: Int }

fn Tally.change_for(self, broken: LinkId, loss: Loss) -> i128 {
  claim @shares.get(broken) is some(share)
    and share.lost is some(seconds)
    and result == loss.passengers * (loss.seconds - seconds)

  counted = @counted.get(broken) else panic("each broken connection is counted")
  i128(loss.passengers) * (loss.seconds - counted)
}

pub fn transfer_of(link: Link) -> Transfer {
  :connection(transfer) = link.kind else panic("only a connection has passengers")
  transfer
}

fn deciding_events(link: Link, transfer: Transfer) -> [EventId; 3] {
  [link.from, link.to, transfer.destination]
}

// What a move adds to the delay of those whose journey ends at the event.
inline fn change_in_delay(passengers: Int, scheduled: Int, before: Int, after: Int) -> i128 {
  seconds = seconds_late(scheduled, after) - seconds_late(scheduled, before)
  i128(passengers) * seconds
}

// Only the times decide whether a connection's passengers catch it, so they can still catch one
// that's been broken.
inline fn loss_at(link: Link, nodes: Nodes, time_of: fn(u32) -> Int) -> Loss {
  Transfer { passengers, destination, interval } = transfer_of(link)
  ready = time_of(u32(link.from)) + link.minimum
  seconds_if_caught = seconds_late(nodes.all[Int(destination)].scheduled, time_of(u32(destination)))
  is_missed = ready > time_of(u32(link.to))
  var seconds = seconds_if_caught
  if is_missed {
    // The later service runs on time, but never arrives before the train that they missed.
    wait = wait_for_later_service(ready - nodes.all[Int(link.to)].scheduled, interval)
    seconds = max(seconds, wait)
  }

  Loss { passengers, is_missed, seconds, seconds_if_caught }
}

pub inline fn seconds_late(scheduled: Int, time: Int) -> Int {
  // An early arrival earns no credit.
  claim result >= 0

  max(time - scheduled, 0)
}

// For passengers who are ready `too_late_by` seconds after their train was due to leave, how long
// after it they leave.
pub fn wait_for_later_service(too_late_by: Int, interval: Seconds) -> Int {
  require too_late_by > 0, interval > 0

  // They take a service that exists, and that hasn't left, and they let none go by.
  claim result % interval == 0
  claim too_late_by <= result < too_late_by + interval
  claim result == ((too_late_by - 1) / interval + 1) * interval

  too_late_by.ceil_div(interval) * interval
}
