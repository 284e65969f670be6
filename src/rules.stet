// What's true of every network, in terms of its events, links, reports and journeys. Nothing here
// is compiled.

part of network

// All that a network's answers depend on.
spec data Situation {
  events: List<Event>,
  links: List<Link>,
  in_force: List<Bool>,
  reports: List<Report?>,
  journeys: List<Journey>,
}

spec fn Network.situation(self) -> Situation {
  Situation {
    events: @events,
    links: @links.all,
    in_force: @links.in_force,
    reports: @graph.nodes.reports,
    journeys: @journeys.all,
  }
}

spec fn Situation.scheduled(self) -> [Int] { @events.map(event => Int(event.scheduled)) }

// What `time` returns for each event.
spec fn Network.all_times(self) -> [Int] { @times.board.times }

spec fn is_end_of_run(event: Int, links: [Link], in_force: [Bool]) -> Bool {
  any id, link in links {
    in_force.get(id) == true and link.kind is :run and Int(link.to) == event
  }
}

// The soonest that an event may be, whatever its links allow. The end of a run has no such limit
// unless it has a report.
spec fn Situation.soonest(self, event: Int) -> Int? {
  report = try @reports.get(event)
  if report is none and is_end_of_run(event, @links, @in_force) { return none }
  (try @events.get(event)).scheduled + (report else 0)
}

// The soonest that a link allows an event to be, if it's in force and leads there.
spec fn Situation.allowed_by(self, id: Int, event: Int, times: [Int]) -> Int? {
  link = try @links.get(id)
  if @in_force.get(id) != true or Int(link.to) != event { return none }
  (try times.get(Int(link.from))) + link.minimum
}

// Whether a link in force leads to this event, and leaves it no time to spare. Several links may
// hold one event, and the `held_by` of a move or a step is the one that `is_cause` picks.
spec fn Situation.is_held_by(self, id: LinkId, event: Int, times: [Int]) -> Bool {
  times.get(event) is some(time) and @allowed_by(Int(id), event, times) == time
}

// Whether an event's time meets all of its constraints, and one of them exactly.
spec fn Situation.is_earliest(self, event: Int, time: Int, times: [Int]) -> Bool {
  (if @soonest(event) is some(limit) { time >= limit })
    and (every id in 0..@links.size {
      if @allowed_by(id, event, times) is some(limit) { time >= limit }
    })
    and (@soonest(event) == time
      or any id in 0..@links.size { @allowed_by(id, event, times) == time })
}

spec fn Situation.has_times(self, times: [Int]) -> Bool {
  times.size == @events.size and every event, time in times { @is_earliest(event, time, times) }
}

spec fn Situation.delay(self, event: EventId, times: [Int]) -> Int {
  (times.get(Int(event)) else 0) - (@events.get(Int(event))?.scheduled else 0)
}

spec fn Situation.passenger_delay(self, times: [Int]) -> Int {
  opaque
  total_delay(@events.map(own_passengers), @links, @scheduled(), times)
    + journeys_delay(@journeys, @links, @scheduled(), times)
}

// How many passengers catch one of these connections at the times `before`, and miss it at the
// times `after`. A journey's count once, however many of them it uses.
spec fn Situation.left_behind(self, ids: [LinkId], before: [Int], after: [Int]) -> Int {
  opaque
  ids.sum(id => @transfer_left_behind(id, before, after))
    + @journeys.sum(journey => left_behind_of(journey, ids, @links, @scheduled(), before, after))
}

spec fn Situation.transfer_left_behind(self, id: LinkId, before: [Int], after: [Int]) -> Int {
  opaque
  link = @links.get(Int(id)) else return 0
  :connection(transfer) = link.kind else return 0
  is_missed = wait_at(link, none, @scheduled(), before) is none
    and wait_at(link, none, @scheduled(), after) is not none
  if is_missed { transfer.passengers } else { 0 }
}

spec fn own_passengers(event: Event) -> Int {
  if event.kind is :arrival(count) { count } else { 0 }
}

// Whether `held_by` is what sets an event's time. In a tie that's the event's own schedule or
// report, or else the link with the lowest id.
spec fn Situation.is_cause(self, held_by: LinkId?, event: Int, times: [Int]) -> Bool {
  time = times.get(event) else return false
  id = held_by else return @soonest(event) == time
  @soonest(event) != time
    and @allowed_by(Int(id), event, times) == time
    and every lower in 0..Int(id) { @allowed_by(lower, event, times) != time }
}

// Whether these are all of the differences between two sets of times, each listed once, with its
// cause, and after any that it waits for.
spec fn Situation.has_moves(self, moves: [Move], before: [Int], after: [Int]) -> Bool {
  opaque
  are_each_move_once(moves, before, after) and every at, move in moves {
    before.get(Int(move.event)) == move.before
      and after.get(Int(move.event)) == move.after
      and @is_cause(move.held_by, Int(move.event), after)
      and every earlier in 0..at { not @waits_for(moves[earlier].event, move.event) }
  }
}

spec fn Situation.waits_for(self, waiting: EventId, awaited: EventId) -> Bool {
  any id, link in @links {
    @in_force.get(id) == true and link.from == awaited and link.to == waiting
  }
}

// How many events these changes touch, or wait for one that moved. Links from `first_added` are
// new.
spec fn Situation.frontier_size(
  self,
  changes: [Change],
  first_added: Int,
  before: [Int],
  after: [Int],
) -> Int {
  opaque
  range_list(0, @events.size).count(event => {
    @is_touched(event, changes, first_added) or @waits_for_a_move(event, before, after)
  })
}

spec fn Situation.is_touched(self, event: Int, changes: [Change], first_added: Int) -> Bool {
  is_reported(event, changes) or any id: LinkId {
    @links.get(Int(id)) is some(link)
      and Int(link.to) == event
      and (Int(id) >= first_added or changes.any(change => change.names(id)))
  }
}

spec fn is_reported(event: Int, changes: [Change]) -> Bool {
  any change in changes {
    change is :delay(id, _) | :expect_at(id, _) and Int(id) == event
  }
}

spec fn Situation.waits_for_a_move(self, event: Int, before: [Int], after: [Int]) -> Bool {
  any id, link in @links {
    @in_force.get(id) == true
      and Int(link.to) == event
      and before.get(Int(link.from)) != after.get(Int(link.from))
  }
}

spec fn Situation.is_connection_in_force(self, id: LinkId) -> Bool {
  @links.get(Int(id)) is some(link)
    and link.kind is :connection(_)
    and @in_force.get(Int(id)) == true
}

// Whether it's a connection that holds its departure: it's in force, and its passengers are ready
// just as their train leaves.
spec fn Situation.keeps_waiting(self, id: LinkId, times: [Int]) -> Bool {
  @is_connection_in_force(id) and @is_held_by(id, Int(@links[Int(id)].to), times)
}

spec fn Situation.leads_to(self, id: LinkId, event: EventId) -> Bool {
  @links.get(Int(id))?.to == event
}

// Whether they both keep the same train waiting.
spec fn Situation.are_tied(self, id: LinkId, other: LinkId, times: [Int]) -> Bool {
  @keeps_waiting(id, times)
    and @keeps_waiting(other, times)
    and @leads_to(other, @links[Int(id)].to)
}

// A connection and all that are tied to it, in order of id.
spec fn Situation.group_of(self, id: LinkId, times: [Int]) -> [LinkId] {
  opaque

  claim every other: LinkId {
    result.has(other) == (other == id or @are_tied(id, other, times))
  }

  claim are_ascending(result)

  range_list(0, 1 << 32)
    .map(at => LinkId(u32.wrap(at)))
    .filter(other => other == id or @are_tied(id, other, times))
}

// Whether it keeps a train waiting, and none that's tied to it has a lower id.
spec fn Situation.heads_a_group(self, id: LinkId, times: [Int]) -> Bool {
  @keeps_waiting(id, times)
    and every lower: LinkId { lower >= id or not @are_tied(id, lower, times) }
}

// Whether they're all connections in force to this departure.
spec fn Situation.all_lead_to(self, ids: [LinkId], event: EventId) -> Bool {
  every id in ids { @is_connection_in_force(id) and @leads_to(id, event) }
}

// What an update that drops these links leaves.
spec fn Situation.without(self, ids: [LinkId]) -> Situation {
  claim result == Situation { ..self, in_force: in_force_without(@in_force, ids) }

  drops_take_out(@in_force, ids)
  Situation { ..self, in_force: in_force_after(@in_force, ids.map(id => Change.drop(id))) }
}

// Whether dropping a connection, and all that are tied to it, would move no event.
spec fn Situation.frees_nothing(self, id: LinkId, times: [Int]) -> Bool {
  opaque
  @without(@group_of(id, times)).has_times(times)
}

pub proof fn no_train_departs_early(network: Network, id: EventId) {
  require Int(id) < network.situation().events.size and network.event(id).kind is :departure
  claim network.time(id) >= network.event(id).scheduled

  // Only the end of a run may be early, and a run leads to an arrival.
  prove not is_end_of_run(Int(id), network.links.all, network.links.in_force)
}

pub proof fn nothing_happens_before_its_report(network: Network, id: EventId) {
  require Int(id) < network.situation().events.size
  claim if network.situation().reports[Int(id)] is some(report) {
    network.time(id) >= network.event(id).scheduled + report
  }
}

// The same for the time that the caller gave, which isn't always the one that's kept. It needs only
// that the time is one that `apply` accepts.
pub proof fn nothing_happens_before_it_is_expected(
  before: Network,
  after: Network,
  changes: [Change],
  at: Size,
) {
  spec events = after.situation().events

  require before.situation().events == events, at < changes.size
  require if changes[at] is :expect_at(id, time) { can_be_expected(id, time, events) }
  require after.situation().reports == reports_after(before.situation().reports, changes, events)

  claim if changes[at] is :expect_at(id, time) and not is_reported(Int(id), changes[at + 1..]) {
    after.time(id) >= time
  }

  last_report_stands(before.situation().reports, changes, at, events)
}

pub proof fn no_minimum_is_cut_short(network: Network, id: LinkId) {
  spec link = network.link(id)

  require Int(id) < network.situation().links.size and network.is_in_force(id)

  claim network.time(link.to) >= network.time(link.from) + link.minimum

  waits_are_links(network.graph, network.links, Int(link.to))
}

pub proof fn every_time_is_the_earliest(network: Network) {
  spec times = network.all_times()
  spec nodes = network.graph.nodes

  claim network.situation().has_times(times)

  prove every event, time in times { network.situation().is_earliest(event, time, times) } by {
    waits_are_links(network.graph, network.links, event)
    waits_decide_as_links_do(
      network.situation(),
      event,
      nodes.floors[event],
      nodes.waits[event],
      times,
    )
  }
}

// No other times keep those rules, so a full recomputation gives the network's, however it's done.
pub proof fn any_recomputation_agrees(network: Network, times: [Int]) {
  require network.situation().has_times(times)
  claim times == network.all_times()

  every_time_is_the_earliest(network)
  links_lead_higher(network)
  times_agree_below(network.situation(), network.graph.levels, times, network.all_times(), 1 << 32)
}

// `broken` may be any network that differs by just the connections that the score names, such as
// the one that `apply` leaves when it drops them.
pub proof fn breaking_does_what_was_scored(held: Network, broken: Network, connection: LinkId) {
  claim if held.score_break(connection) returns score {
    if broken.situation() == held.situation().without(score.breaks) {
      score.if_held == held.passenger_delay()
        and score.if_broken == broken.passenger_delay()
        and score.saving() == held.passenger_delay() - broken.passenger_delay()
        and score.events_freed == moved_count(held.all_times(), broken.all_times())
        and score.left_behind
          == held.situation().left_behind(score.breaks, held.all_times(), broken.all_times())
    }
  }

  every_time_is_the_earliest(broken)
}

// If breaking any of a train's connections would let it leave sooner, however many that takes, the
// dispatcher is shown that train, and only once.
pub proof fn no_choice_is_hidden(held: Network, broken: Network, ids: [LinkId], leaves: EventId) {
  spec situation = held.situation()

  require situation.all_lead_to(ids, leaves), broken.situation() == situation.without(ids)
  require Int(leaves) < situation.events.size and broken.time(leaves) < held.time(leaves)

  claim if held.rank_breaks() returns ranking {
    ranking.count(score => situation.links.get(Int(score.connection))?.to == leaves) == 1
  }

  prove every ranking: List<Score> {
    if situation.is_ranking(ranking, held.all_times()) {
      ranking.count(score => situation.links.get(Int(score.connection))?.to == leaves) == 1
    }
  } by {
    is_ranked_once(held, broken, ids, leaves, ranking)
  }
}

// The passenger delay counts `seconds_lost` for each of a connection's passengers, whether they
// catch it or miss it.
pub proof fn nobody_is_less_late_than_their_destination(network: Network, id: LinkId) {
  spec link = network.link(id)
  spec scheduled = network.situation().events.map(event => Int(event.scheduled))

  require Int(id) < network.situation().links.size

  claim if link.kind is :connection(transfer) {
    seconds_lost(link, scheduled, network.all_times()) >= network.delay(transfer.destination)
  }
}

// Catching a connection puts a journey's passengers on their planned train, so that only the
// connections after it matter.
pub proof fn missing_never_gets_anyone_in_sooner(network: Network, id: JourneyId, at: Size) {
  spec situation = network.situation()
  spec journey = situation.journeys[Int(id)]
  spec had_they_caught_it = Journey { ..journey, connections: journey.connections[at + 1..] }

  require Int(id) < situation.journeys.size and at < journey.connections.size

  claim if network.itinerary(id) returns itinerary {
    itinerary.delay >= final_delay(
      had_they_caught_it,
      situation.links,
      situation.scheduled(),
      network.all_times(),
    )
  }

  planned_train_is_best(
    journey.connections,
    at + 1,
    situation.links,
    situation.scheduled(),
    network.all_times(),
  )
}

pub proof fn no_journey_is_less_late_than_its_destination(network: Network, id: JourneyId) {
  spec situation = network.situation()

  require Int(id) < situation.journeys.size

  claim if network.itinerary(id) returns itinerary {
    itinerary.delay
      >= max(situation.delay(situation.journeys[Int(id)].destination, network.all_times()), 0)
  }
}

// So leaving people behind is never a saving in itself.
pub proof fn only_a_sooner_arrival_saves(held: Network, broken: Network, connection: LinkId) {
  spec group = held.situation().group_of(connection, held.all_times())

  require broken.situation() == held.situation().without(group)

  claim if held.score_break(connection) returns score {
    score.saving() <= 0 or held.situation().has_sooner_arrival(held.all_times(), broken.all_times())
  }

  breaking_does_what_was_scored(held, broken, connection)
  if held.situation().is_connection_in_force(connection)
      and not held.situation().has_sooner_arrival(held.all_times(), broken.all_times()) {
    breaking_delays_nothing(held, broken, group)
    leaving_sooner_saves_nothing(held.situation(), held.all_times(), broken.all_times())
  }
}

spec fn Situation.has_sooner_arrival(self, before: [Int], after: [Int]) -> Bool {
  any id, event in @events {
    event.kind is :arrival(_) and (after.get(id) else 0) < (before.get(id) else 0)
  }
}

// So an ordering that deadlocks is never accepted.
pub proof fn no_network_has_a_deadlock(network: Network, deadlock: Deadlock) {
  claim not deadlock.is_real(network.events, network.links.all, network.links.in_force)

  links_lead_higher(network)
  if deadlock.is_real(network.events, network.links.all, network.links.in_force) {
    cycle_climbs(network.situation(), network.graph.levels, deadlock, deadlock.cycle.size - 1)
  }
}

pub proof fn links_lead_higher(network: Network) {
  claim network.situation().is_ordered_by(network.graph.levels)

  prove every id, link in network.links.all {
    if network.links.in_force[id] { network.graph.linked.get(LinkId(u32(id))) == span_of(link) }
  }
}

spec fn Situation.is_ordered_by(self, levels: [u32]) -> Bool {
  levels.size == @events.size and every id, link in @links {
    if @in_force.get(id) == true {
      levels.get(Int(link.from)) is some(lower)
        and levels.get(Int(link.to)) is some(higher)
        and lower < higher
    }
  }
}
