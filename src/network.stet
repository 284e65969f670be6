// A timetable as it's running.

part causes, journey_calls, relinking, rules, scores, updates
part proofs/causes, proofs/network, proofs/rules, proofs/scores, proofs/updates

import parallel
import ./board { Board }
import ./graph { Cycle, Graph, is_fit_to_settle, is_part_of }
import ./itineraries {
  Changeover, Itinerary, final_delay, journeys_delay, leaving_sooner_shortens_no_wait,
  left_behind_of, planned_train_is_best, wait_at,
}
import ./journey_tally {
  Journeys, count_journeys, extra_delay_is_right, fit_together, journeys_add_up, total_extra,
}
import ./links { Links, Span, in_force_without, is_unchanged, span_of }
import ./nodes { Arc, Nodes, Plan, arc_of, floor_for, long_ago }
import ./passengers {
  Tally, add_transfers, are_current, are_effects, are_kept, are_shares_of, delay_of, is_share_of,
  nobody_gains, number_who_miss, seconds_lost, total_delay, total_is_right,
}
import ./recompute {
  are_earliest, are_grounded, is_cause, is_earliest, moved_count, times_follow_origin,
  waits_without,
}
import ./times {
  Move, Settled, Times, Trial, are_by_level, are_each_move_once, are_earliest_or_queued, can_try,
  may_revisit,
}
import ./timetable {
  Event, EventId, Invalid, Journey, JourneyId, Link, LinkId, Report, Seconds, Timetable,
  can_be_made, check_event, check_expected_time, check_journey, check_link, max_count, suits,
}

pub type Network {
  events: List<Event>,
  links: Links,
  // For each event, whether a run that's in force leads to it. Only the end of a run may be early
  // without a report, since any other arrival is of a train from outside the timetable.
  ends_a_run: List<Bool>,
  graph: Graph,
  times: Times,
  tally: Tally,
  journeys: Journeys,
}
  // rules.stet draws the users' rules from these claims. First, the timetable is a valid one.
  claim @events.size <= max_count, @links.all.size <= max_count
  claim every link in @links.all { suits(link, @events) }
  claim end_at_arrivals(@journeys.all, @events)
  // The graph has the links in force, in levels, and each event's real floor.
  claim @graph.nodes.all.size == @events.size, @graph.matches(@links)
  claim every id, event in @events { @graph.nodes.scheduled[id] == event.scheduled }
  claim mark_ends_of_runs(@ends_a_run, @links.all, @links.in_force),
    has_floors_for(@graph.nodes, @ends_a_run)
  claim has_no_early_departure(@graph.nodes.reports, @events)
  // Every time is the earliest that those allow.
  claim @times.is_at_rest(), @times.board.origin < @graph.nodes.first_scheduled
  claim are_earliest(@times.board.times, @graph.nodes.floors, @graph.nodes.waits)
  claim @times.board.times.size == @events.size
  // The passengers have been counted at those times.
  claim count_journeys(@tally.own, @events.map(own_passengers), @journeys.all)
  claim @tally.adds_up(@graph.nodes, @times.board.times)
  claim are_shares_of(@tally.shares, @links.all, @links.in_force)
  claim are_current(@tally.shares, [], @links.all, @graph.nodes.scheduled, @times.board.times)
  claim @journeys.are_current(@links.all, @graph.nodes.scheduled, @times.board.times)
  claim @journeys.are_watched(@links.all, @links.in_force)

// One step of a deadlock: by this link, `waiting` can't happen until `awaited` has.
pub data Wait { id: LinkId, link: Link, awaited: Event, waiting: Event }

// Trains that would wait on each other forever. Each step's `waiting` is the next one's `awaited`,
// and the last leads back to the first.
pub data Deadlock { cycle: List<Wait> }

// Whether it's a cycle of links that are in force, shown with their own events.
spec fn Deadlock.is_real(self, events: [Event], links: [Link], in_force: [Bool]) -> Bool {
  @cycle.size > 0 and every at, wait in @cycle {
    links.get(Int(wait.id)) == wait.link
      and in_force.get(Int(wait.id)) == true
      and events.get(Int(wait.link.from)) == wait.awaited
      and events.get(Int(wait.link.to)) == wait.waiting
      and wait.link.from == @cycle[if at == 0 { @cycle.size - 1 } else { at - 1 }].link.to
  }
}

Deadlock is Shown {
  fn text(self) -> Text {
    steps = @cycle.map(wait => "\n  {wait.waiting} waits for {wait.awaited} ({wait.link.kind})")
    "trains would wait on each other forever:{steps.join("")}"
  }
}

// Works out the time of every event, with no delays reported yet.
pub fn Network.new(take timetable: Timetable) -> Network fails Invalid | Deadlock {
  spec is_too_large = max((old timetable).events.size, (old timetable).links.size) > 1 << 29

  claim (fails Invalid.too_large) == is_too_large
  claim (fails Invalid)
    == (is_too_large
      or (any link in timetable.links { not suits(link, timetable.events) })
      or timetable.journeys.size > 1 << 29
      or any journey in timetable.journeys {
        not can_be_made(journey, timetable.links, timetable.events)
      })

  claim if fails Invalid(fault) { fault.is_true_of(timetable.events) }
  claim if fails Deadlock(deadlock) {
    deadlock.is_real(timetable.events, timetable.links, timetable.links.map(_ => true))
  }

  claim if succeeds {
    result.events == timetable.events
      and result.links.all == timetable.links
      and result.situation().journeys == timetable.journeys
      and (every is_in_force in result.links.in_force { is_in_force })
      and every report in result.graph.nodes.reports { report is none }
  }

  timetable.check()
  links = Links.of(timetable.links)

  // This frees their memory before the nodes need it.
  timetable.links = []
  events = take timetable.events
  ends_a_run = ends_of_runs(events.size, links)
  var nodes = Nodes.new(events.size, id => {
    Event { scheduled, kind, .. } = events[id]
    passengers = if kind is :arrival(count) { count } else { 0 }
    Plan { scheduled, ends_a_run: ends_a_run[id], passengers }
  })

  own: ProofOnly<List<Int>> = proof_only(nodes.passengers)
  shares = add_transfers(edit nodes, links)
  graph = Graph.new(nodes, links) catch cycle { fail deadlock_of(cycle, events, links) }
  proof floors_are_grounded(graph, links, ends_a_run)
  (times, passenger_delay) = Times.new(graph)
  var network = Network {
    events,
    links,
    ends_a_run,
    graph,
    times,
    tally: Tally.new(passenger_delay, own, shares),
    journeys: Journeys.new(),
  }

  for at, journey in take timetable.journeys {
    invariant network.journeys.all == (old timetable).journeys[..at]

    network.add_journey(journey)
  }

  network
}

fn ends_of_runs(event_count: Size, links: Links) -> List<Bool> {
  proved require every is_in_force in links.in_force { is_in_force }
  claim result.size == event_count, mark_ends_of_runs(result, links.all, links.in_force)

  var ends_a_run = List.filled(event_count, false)
  for at in 0..links.count() {
    id = LinkId(u32(at))
    if links.is_run(id) { ends_a_run[links.span(id).to] = true }
  }

  ends_a_run
}

// When an event is now expected. Like the other lookups, it panics if the id isn't this network's.
pub fn Network.time(self, event: EventId) -> Int {
  claim @all_times().get(Int(event)) == result

  if Int(event) >= @events.size { panic("the event is this network's") }
  @times.board.time(u32(event))
}

// How many seconds after its scheduled time an event is expected. It's negative for an early
// arrival.
pub fn Network.delay(self, event: EventId) -> Int {
  claim Int(event) < @events.size
    and result == @all_times()[Int(event)] - @events[Int(event)].scheduled

  @time(event) - @event(event).scheduled
}

// The seconds that each passenger is late at the end of their journey, added up.
pub fn Network.passenger_delay(self) -> i128 {
  claim result == @situation().passenger_delay(@all_times())

  proof tally_is_right(self)
  @tally.total + @journeys.extra_delay
}

pub fn Network.event(self, id: EventId) -> read Event {
  claim @situation().events.get(Int(id)) == result

  @events[Int(id)]
}

pub fn Network.link(self, id: LinkId) -> Link {
  claim @situation().links.get(Int(id)) == result

  @links.get(id)
}

// False if the link has been dropped, as a broken connection has.
pub fn Network.is_in_force(self, id: LinkId) -> Bool {
  claim @situation().in_force.get(Int(id)) == result

  @links.is_in_force(id)
}

fn deadlock_of(cycle: Cycle, events: [Event], links: Links) -> Deadlock {
  claim result.cycle.size == cycle.links.size
  claim every at, wait in result.cycle {
    wait.id == cycle.links[at]
      and links.all.get(Int(wait.id)) == wait.link
      and events.get(Int(wait.link.from)) == wait.awaited
      and events.get(Int(wait.link.to)) == wait.waiting
  }

  Deadlock {
    cycle: cycle.links.map(id => {
      link = links.get(id)
      awaited = events[Int(link.from)]
      Wait { id, link, awaited, waiting: events[Int(link.to)] }
    }),
  }
}
