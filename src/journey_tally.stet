// The running total of what missed trains add to all the journeys' delay, in passenger-seconds.
//
// Their destination counts them among its own, and that's all there is to a journey whose
// connections are in force, since it catches every train. Only one with a broken connection can
// have an *extra* delay, and has to be followed again when its events move.

part proofs/journey_tally

import ./board { Board }
import ./itineraries {
  Itinerary, final_delay, journeys_delay, kept_connections_are_caught, left_behind_of,
  same_times_give_the_same_wait,
}
import ./links { Links, in_force_without, is_among, is_unchanged }
import ./nodes { Nodes }
import ./passengers {
  IfBroken, are_kept, arrival_delay, delay_of, differs_at_one_event, end_among, lateness,
  seconds_late,
}
import ./times { Move, Trial, are_each_move_once }
import ./timetable { Journey, JourneyId, Link, LinkId }

pub type Journeys {
  pub readonly all: List<Journey> = [],
  // Each journey's extra delay, and their sum.
  extras: List<i128> = [],
  pub readonly extra_delay: i128 = 0,
  by_connection: Map<LinkId, List<JourneyId>> = Map(),
  // By event, the journeys that have a broken connection and depend on its time.
  watchers: Map<u32, Set<JourneyId>> = Map(),
}
  claim @all.size <= 1 << 32, @extras.size == @all.size, @extra_delay == @extras.sum()
  claim every id: JourneyId {
    if @all.get(Int(id)) is some(journey) {
      every link in journey.connections { @by_connection.get(link) is some(ids) and ids.has(id) }
    }
  }

// Whether each journey's extra delay is what these times require.
pub spec fn Journeys.are_current(self, links: [Link], scheduled: [Int], times: [Int]) -> Bool {
  opaque
  every id: JourneyId { is_current(id, @all, @extras, links, scheduled, times) }
}

// Whether each journey that has a broken connection is listed by the events that it depends on.
pub spec fn Journeys.are_watched(self, links: [Link], in_force: [Bool]) -> Bool {
  opaque
  every id: JourneyId { is_watched(id, @all, @watchers, links, in_force) }
}

// Whether `more` adds each journey's passengers to those that its destination has in `own`.
pub spec fn count_journeys(more: [Int], own: [Int], journeys: [Journey]) -> Bool {
  opaque
  more.size == own.size and every event, count in more {
    count
      == own[event] + journeys.sum(journey => {
        if Int(journey.destination) == event { Int(journey.passengers) } else { 0 }
      })
  }
}

pub spec fn total_extra(journeys: [Journey], links: [Link], scheduled: [Int], times: [Int]) -> Int {
  journeys.sum(journey => extra_of(journey, links, scheduled, times))
}

spec fn extra_of(journey: Journey, links: [Link], scheduled: [Int], times: [Int]) -> Int {
  opaque
  delay_of(journey.passengers, final_delay(journey, links, scheduled, times))
    - delay_of(journey.passengers, lateness(Int(journey.destination), scheduled, times))
}

// Whether the board has a time for each event that a connection names.
pub spec fn fit_together(links: Links, nodes: Nodes, board: Board) -> Bool {
  board.times.size == nodes.all.size and end_among(links.all, nodes.all.size)
}

// Whether the journeys are up to date, and the trial has times that suit the other links in force.
pub spec fn Journeys.can_follow(
  self,
  trial: Trial,
  broken: [LinkId],
  links: Links,
  scheduled: [Int],
  board: Board,
) -> Bool {
  @are_current(links.all, scheduled, board.times)
    and @are_watched(links.all, links.in_force)
    and are_kept(links.all, links.in_force, board.times)
    and not board.is_queued.has(true)
    and trial.shows_times(board)
    and are_kept(links.all, in_force_without(links.in_force, broken), trial.times)
}

pub fn Journeys.new() -> Journeys { Journeys {} }

pub fn Journeys.add(edit self, take journey: Journey, links: Links, nodes: Nodes, board: Board) {
  proved require fit_together(links, nodes, board), are_kept(links.all, links.in_force, board.times)
  proved require @are_current(links.all, nodes.scheduled, board.times),
    @are_watched(links.all, links.in_force)
  claim @all == old @all + [old journey]
  claim @are_current(links.all, nodes.scheduled, board.times),
    @are_watched(links.all, links.in_force)

  id = JourneyId(u32(@all.size))
  for at, connection in journey.connections {
    invariant every link: LinkId {
      every other: JourneyId {
        if ((old @by_connection).get(link) is some(before) and before.has(other))
            or (other == id and journey.connections[..at].has(link)) {
          @by_connection.get(link) is some(ids) and ids.has(other)
        }
      }
    }

    @by_connection.get_or_insert(connection, []).push(id)
  }

  @all.push(journey)
  @extras.push(0)
  if has_broken_connection(@all[Int(id)], links) {
    @watch(id, links)
    @recount(id, links, nodes, board)
  } else {
    proof intact_has_no_extra(
      @all[Int(id)],
      links.all,
      links.in_force,
      nodes.scheduled,
      board.times,
    )
  }
}

pub fn Journeys.set_passengers(
  edit self,
  id: JourneyId,
  passengers: u32,
  links: Links,
  nodes: Nodes,
  board: Board,
) {
  proved require fit_together(links, nodes, board)
  proved require @are_current(links.all, nodes.scheduled, board.times),
    @are_watched(links.all, links.in_force)
  claim Int(id) < old @all.size
    and @all == (old @all).with_item_at(Int(id), Journey { ..(old @all)[Int(id)], passengers })
  claim @are_current(links.all, nodes.scheduled, board.times),
    @are_watched(links.all, links.in_force)

  @all[Int(id)].passengers = passengers
  @recount(id, links, nodes, board)
}

// Catches up with an update that changed these links and made these moves.
pub fn Journeys.update(
  edit self,
  changed: [LinkId],
  moves: [Move],
  links: Links,
  nodes: Nodes,
  board: Board,
  old_links: ProofOnly<Links>,
  before: ProofOnly<List<Int>>,
) {
  proved require fit_together(links, nodes, board), are_each_move_once(moves, before, board.times)
  proved require every id: LinkId { changed.has(id) or is_unchanged(id, old_links, links) }
  proved require are_kept(old_links.all, old_links.in_force, before),
    are_kept(links.all, links.in_force, board.times)
  proved require @are_current(old_links.all, nodes.scheduled, before),
    @are_watched(old_links.all, old_links.in_force)
  claim @are_current(links.all, nodes.scheduled, board.times),
    @are_watched(links.all, links.in_force)

  var stale = @users_of(changed)

  // No other journey has a changed link, so those are still watched as they should be.
  prove every id: JourneyId {
    stale.has(id)
      or if @all.get(Int(id)) is some(journey) { keeps_its_links(journey, old_links, links) }
  }

  prove every id: JourneyId {
    stale.has(id) or is_watched(id, @all, @watchers, links.all, links.in_force)
  }

  for id in stale {
    invariant every other: JourneyId {
      _rest.has(other) or is_watched(other, @all, @watchers, links.all, links.in_force)
    }

    if has_broken_connection(@all[Int(id)], links) {
      @watch(id, links)
    } else {
      @unwatch(id, links)
    }
  }

  if not @watchers.is_empty() {
    @list_watchers(moves.map(move => u32(move.event)), edit stale)
  }

  prove every id: JourneyId {
    if not stale.has(id) and Int(id) < @all.size {
      is_current(id, @all, @extras, links.all, nodes.scheduled, board.times)
    }
  } by {
    keeps_its_extra(
      @all[Int(id)],
      old_links.all,
      links.all,
      old_links.in_force,
      links.in_force,
      nodes.scheduled,
      before,
      board.times,
    )
  }

  for id in stale {
    invariant every other: JourneyId {
      _rest.has(other) or is_current(other, @all, @extras, links.all, nodes.scheduled, board.times)
    }

    @recount(id, links, nodes, board)
  }
}

// The journeys' part of a score, after a trial of breaking these connections. Its delay is their
// extra delay.
pub fn Journeys.after_breaking(
  self,
  connections: [LinkId],
  trial: Trial,
  links: Links,
  nodes: Nodes,
  board: Board,
) -> IfBroken {
  spec scheduled = nodes.scheduled

  proved require connections.is_sorted(), fit_together(links, nodes, board)
  proved require @can_follow(trial, connections, links, scheduled, board)
  claim result.delay == total_extra(@all, links.all, scheduled, trial.times)
  claim result.left_behind == @all.sum(journey => {
    left_behind_of(journey, connections, links.all, scheduled, board.times, trial.times)
  })

  affected = @affected_by(connections, trial, links, nodes, board)
  var total = IfBroken { delay: @extra_delay }
  spec var parts = @extras.map(extra => IfBroken { delay: extra })
  for id in affected {
    invariant parts.size == @all.size, are_parts_of(total, parts)
    invariant every other: JourneyId {
      if @all.get(Int(other)) is some(journey) {
        if _rest.has(other) {
          parts[Int(other)] == IfBroken { delay: @extras[Int(other)] }
        } else {
          is_part_for(
            journey,
            parts[Int(other)],
            connections,
            links.all,
            scheduled,
            board.times,
            trial.times,
          )
        }
      }
    }

    its = follow_in_trial(@all[Int(id)], connections, trial, links, nodes, board)
    total.delay += its.delay - @extras[Int(id)]
    total.left_behind += its.left_behind
    spec parts = parts.with_item_at(Int(id), its)
  }

  proof parts_make_a_score(
    total, parts, @all, connections, links.all, scheduled, board.times, trial.times,
  )
  total
}

// The journeys that use these connections, or that have a broken one and depend on a freed event.
// Any other keeps its extra delay, and has nobody left behind.
inline fn Journeys.affected_by(
  self,
  connections: [LinkId],
  trial: Trial,
  links: Links,
  nodes: Nodes,
  board: Board,
) -> Set<JourneyId> {
  spec scheduled = nodes.scheduled

  proved require @can_follow(trial, connections, links, scheduled, board)
  claim every id: JourneyId {
    if not result.has(id) and Int(id) < @all.size {
      is_current(id, @all, @extras, links.all, scheduled, trial.times)
        and every link in @all[Int(id)].connections { not connections.has(link) }
    }
  } by {
    keeps_its_extra(
      @all[Int(id)],
      links.all,
      links.all,
      links.in_force,
      in_force_without(links.in_force, connections),
      scheduled,
      board.times,
      trial.times,
    )
  }

  var affected = @users_of(connections)
  if not @watchers.is_empty() {
    @list_watchers(trial.freed_events(proof_only(board)), edit affected)
  }

  affected
}

// One journey's part of a score. Both figures come from one itinerary, which is most of the work.
inline fn follow_in_trial(
  journey: Journey,
  connections: [LinkId],
  trial: Trial,
  links: Links,
  nodes: Nodes,
  board: Board,
) -> IfBroken {
  proved require connections.is_sorted(),
    fit_together(links, nodes, board),
    trial.shows_times(board)
  claim is_part_for(
    journey, result, connections, links.all, nodes.scheduled, board.times, trial.times,
  )

  broken = Itinerary.of(journey, links, nodes, event => trial.time(event, board), trial.times)
  delay = extra_delay_of(journey, broken, trial.time(u32(journey.destination), board), nodes)
  is_left = is_left_behind(journey, connections, broken, links, nodes, board, trial.times)
  IfBroken { delay, left_behind: if is_left { journey.passengers } else { 0 } }
}

// Whether its passengers catch one of these connections now, and miss it in `broken`.
inline fn is_left_behind(
  journey: Journey,
  connections: [LinkId],
  broken: Itinerary,
  links: Links,
  nodes: Nodes,
  board: Board,
  after: ProofOnly<List<Int>>,
) -> Bool {
  proved require connections.is_sorted(), fit_together(links, nodes, board)
  proved require broken.is_of(journey, links.all, nodes.scheduled, after)
  claim left_behind_of(journey, connections, links.all, nodes.scheduled, board.times, after)
    == if result { journey.passengers } else { 0 }

  if not journey.connections.any(id => is_among(id, connections)) { return false }
  held = Itinerary.of(journey, links, nodes, event => board.time(event), board.times)
  for at, id in journey.connections {
    is_lost = held.changeovers[at].is_caught and not broken.changeovers[at].is_caught
    if is_lost and is_among(id, connections) { return true }
  }

  false
}

fn Journeys.recount(edit self, id: JourneyId, links: Links, nodes: Nodes, board: Board) {
  proved require fit_together(links, nodes, board)
  claim is_current(id, @all, @extras, links.all, nodes.scheduled, board.times)
  claim every other: JourneyId {
    other == id or @extras.get(Int(other)) == (old @extras).get(Int(other))
  }

  journey = @all[Int(id)]
  itinerary = Itinerary.of(journey, links, nodes, event => board.time(event), board.times)
  extra = extra_delay_of(journey, itinerary, board.time(u32(journey.destination)), nodes)
  @extra_delay += extra - @extras[Int(id)]
  @extras[Int(id)] = extra
}

// `end` is the time of the journey's destination.
fn extra_delay_of(journey: Journey, itinerary: Itinerary, end: Int, nodes: Nodes) -> i128 {
  as_planned = seconds_late(nodes.all[Int(journey.destination)].scheduled, end)
  i128(journey.passengers) * (itinerary.delay - as_planned)
}

// The journeys that use any of these links.
fn Journeys.users_of(self, links: [LinkId]) -> Set<JourneyId> {
  claim every id: JourneyId {
    if @all.get(Int(id)) is some(journey) {
      result.has(id) or every link in journey.connections { not links.has(link) }
    }
  }

  var users = Set<JourneyId>()
  for link in links {
    if @by_connection.get(link) is some(ids) { users.extend(ids) }
  }

  users
}

fn Journeys.list_watchers(self, events: [u32], edit listed: Set<JourneyId>) {
  claim every id: JourneyId {
    listed.has(id)
      or (not (old listed).has(id) and every event in events { not watches(@watchers, event, id) })
  }

  for at, event in events {
    invariant every id: JourneyId {
      listed.has(id)
        or (not (old listed).has(id)
          and every done in events[..at] { not watches(@watchers, done, id) })
    }

    if @watchers.get(event) is some(ids) { listed.add_all(ids) }
  }
}

fn Journeys.watch(edit self, id: JourneyId, links: Links) {
  claim is_watched(id, @all, @watchers, links.all, links.in_force)
  claim others_still_watch(id, old @watchers, @watchers)

  events = deciding_events(@all[Int(id)], links)
  for at, event in events {
    invariant others_still_watch(id, old @watchers, @watchers)
    invariant every done in events[..at] { watches(@watchers, done, id) }

    @watchers.get_or_insert(event, Set()).add(id)
  }
}

fn Journeys.unwatch(edit self, id: JourneyId, links: Links) {
  claim others_still_watch(id, old @watchers, @watchers)

  for event in deciding_events(@all[Int(id)], links) {
    invariant others_still_watch(id, old @watchers, @watchers)

    edit ids = @watchers.get(event) else continue
    _ = ids.swap_remove(id)
    if ids.is_empty() { _ = @watchers.swap_remove(event) }
  }
}

fn has_broken_connection(journey: Journey, links: Links) -> Bool {
  claim result != is_intact(journey, links.in_force)

  journey.connections.any(id => not links.is_in_force(id))
}

fn deciding_events(journey: Journey, links: Links) -> List<u32> {
  claim every event: u32 {
    if depends_on(journey, event, links.all) { result.has(event) }
  }

  var events: List<u32> = [u32(journey.destination)]
  for at, id in journey.connections {
    invariant events.has(u32(journey.destination))
    invariant every done in journey.connections[..at] {
      links.all.get(Int(done)) is some(whole)
        and events.has(u32(whole.from))
        and events.has(u32(whole.to))
    }

    link = links.span(id)
    events.extend([link.from, link.to])
  }

  events
}
