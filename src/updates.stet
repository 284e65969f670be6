// Changing a running network.

part of network

pub type Change =
  // The event can't happen until this long after its scheduled time. That replaces any earlier
  // report for the event, and 0 withdraws one of either kind.
  | delay(EventId, Seconds)
  // The event happens at this time, unless something holds it later, as a departure's schedule
  // does. That replaces any earlier report too, and is a report even if it's the scheduled time.
  | expect_at(EventId, Int)
  // Gives a link a new minimum time, as for a speed restriction.
  | set_minimum(LinkId, Seconds)
  // Stops a link from holding its event back. This is how to break a connection.
  | drop(LinkId)
  // Puts a dropped link back in force.
  | restore(LinkId)
  // To reorder trains, drop the links of the old order and add those of the new one.
  | add(Link)
  | add_journey(Journey)
  // Gives a journey a new number of passengers, which may be 0.
  | set_passengers(JourneyId, u32)

pub data Update {
  // Each event whose time changed, once, and after any that it waits for.
  moves: List<Move>,
  // The whole network's passenger delay afterward, in passenger-seconds.
  passenger_delay: i128,
  // The ids of the links that were added, in order, and of the journeys.
  added: List<LinkId>,
  added_journeys: List<JourneyId>,
  // How many events were looked at.
  revisited: Size,
}

// How many changes ahead a report's event is fetched.
const lookahead = 8

// What some changes, made in order, leave of a list of links, and of which are in force.
spec fn links_after(links: [Link], changes: [Change]) -> [Link] {
  claim result.size == links.size + changes.count(change => change is :add(_))
  claim every id, link in links { result[id] == Link { ..link, minimum: result[id].minimum } }

  last = changes.last() else return links
  before = links_after(links, changes[..changes.size - 1])
  match last {
    :set_minimum(id, minimum) if Int(id) < before.size =>
      before.with_item_at(Int(id), Link { ..before[Int(id)], minimum })
    :add(link) => before + [link]
    else => before
  }
}

spec fn in_force_after(in_force: [Bool], changes: [Change]) -> [Bool] {
  last = changes.last() else return in_force
  before = in_force_after(in_force, changes[..changes.size - 1])
  match last {
    :drop(id) if Int(id) < before.size => before.with_item_at(Int(id), false)
    :restore(id) if Int(id) < before.size => before.with_item_at(Int(id), true)
    :add(_) => before + [true]
    else => before
  }
}

// The same for each event's report. A departure that's expected early counts as expected on time.
spec fn reports_after(reports: [Report?], changes: [Change], events: [Event]) -> [Report?] {
  claim result.size == reports.size
  claim if has_no_early_departure(reports, events) { has_no_early_departure(result, events) }

  last = changes.last() else return reports
  before = reports_after(reports, changes[..changes.size - 1], events)
  match last {
    :delay(id, seconds) if Int(id) < before.size =>
      before.with_item_at(Int(id), if seconds == 0 { none } else { Report(seconds) })
    :expect_at(id, time) if Int(id) < min(before.size, events.size) => {
      event = events[Int(id)]
      soonest = if event.kind is :departure { max(time, event.scheduled) } else { time }
      before.with_item_at(Int(id), Report.of(soonest - event.scheduled))
    }
    else => before
  }
}

// And for the journeys.
spec fn journeys_after(journeys: [Journey], changes: [Change]) -> [Journey] {
  claim result.size == journeys.size + changes.count(change => change is :add_journey(_))

  last = changes.last() else return journeys
  before = journeys_after(journeys, changes[..changes.size - 1])
  match last {
    :set_passengers(id, passengers) if Int(id) < before.size =>
      before.with_item_at(Int(id), Journey { ..before[Int(id)], passengers })
    :add_journey(journey) => before + [journey]
    else => before
  }
}

// Makes all of the changes, as if in order, or fails and makes none. Only the end result has to be
// free of deadlock.
pub fn Network.apply(edit self, changes: [Change]) -> Update fails Invalid | Deadlock {
  spec links = links_after(old @links.all, changes)
  spec in_force = in_force_after(old @links.in_force, changes)
  spec before = (old self).all_times()

  // It makes just these changes. The type's claims then say what the times are.
  claim identical(@events, old @events)
  claim if succeeds {
    @links.all == links
      and @links.in_force == in_force
      and @graph.nodes.reports == reports_after(old @graph.nodes.reports, changes, @events)
      and @journeys.all == journeys_after(old @journeys.all, changes)
  }

  // What it reports is true.
  claim if succeeds {
    @situation().has_moves(result.moves, before, @all_times())
      and result.passenger_delay == @situation().passenger_delay(@all_times())
      and result.added.map(id => Int(id)) == range_list(old @links.all.size, @links.all.size)
      and result.added_journeys.map(id => Int(id))
        == range_list(old @journeys.all.size, @journeys.all.size)
  }

  claim if succeeds {
    result.moves.size
      <= result.revisited
      <= @situation().frontier_size(changes, old @links.all.size, before, @all_times())
  }

  // It refuses only what's invalid, or would really deadlock.
  claim (fails Invalid)
    != are_allowed(changes, @events, old @links.all, old @journeys.all.size, 1 << 29)
  claim if fails Invalid(fault) { fault.is_true_of(@events) }
  claim if fails Deadlock(deadlock) { deadlock.is_real(@events, links, in_force) }

  // A rejected update changes nothing.
  claim if fails {
    @links.all == old @links.all
      and @links.in_force == old @links.in_force
      and @graph.nodes.has_the_events_of(old @graph.nodes)
      and identical(@times, old @times)
      and identical(@tally, old @tally)
      and identical(@journeys, old @journeys)
  }

  fetch_first_reports(changes, @graph, @times, @ends_a_run)

  // 1. Check the changes, and relink the graph. Only these can fail, so they come before anything
  // that couldn't be taken back. Relinking can also change levels, which queued events rely on.
  @check(changes)
  first_added = @links.count()
  changed = change_links(changes, @events, edit @links, edit @graph, @times.board.times)

  // 2. Recount the changed links' passengers, still at the old times. Settling charges each move
  // to the passengers that its event has by then.
  broken = recount_links(
    changed,
    first_added,
    @links,
    @times.board,
    edit @tally,
    edit @graph.nodes,
    proof_only(old @links),
  )

  // 3. Queue each event whose links or report changed. With all of them queued before any is
  // settled, none is worked out twice.
  disturb_links(changed, @links, edit @ends_a_run, edit @graph, edit @times, proof_only(old @links))
  set_reports(changes, @events, @ends_a_run, edit @graph, edit @times)
  spec touched = @times.board.is_queued

  // 4. Settle the times.
  proof floors_are_grounded(@graph, @links, @ends_a_run)
  var settled = @times.settle(@graph)

  // 5. Bring both running totals up to the new times, which decide who misses a train.
  settled.effects.broken.extend(broken)
  update_totals(
    changed,
    settled,
    @links,
    @graph,
    @times.board,
    edit @tally,
    edit @journeys,
    proof_only(old self),
  )

  // 6. Change the journeys last, since each is counted at the times as they then stand.
  added_journeys = @change_journeys(changes)

  proof moves_are_true(self, settled.moves, before)
  proof frontier_covers_revisits(self, touched, changes, first_added, before)
  added = List.filled_by(@links.count() - first_added, i => LinkId(u32(first_added + i)))
  Update {
    moves: take settled.moves,
    passenger_delay: @passenger_delay(),
    added,
    added_journeys,
    revisited: settled.revisited,
  }
}

// Their memory then arrives while the earlier stages run. `set_reports` fetches the rest.
inline fn fetch_first_reports(changes: [Change], graph: Graph, times: Times, ends_a_run: [Bool]) {
  for change in changes.first_items(lookahead) {
    if change is :delay(event, _) | :expect_at(event, _) {
      fetch(u32(event), graph, times, ends_a_run)
    }
  }
}

// Starts on all of the memory that a report needs at once.
inline fn fetch(event: u32, graph: Graph, times: Times, ends_a_run: [Bool]) {
  graph.nodes.all.prefetch(event)
  graph.levels.prefetch(event)
  times.board.cells.prefetch(event)
  ends_a_run.prefetch(event)
}

// Whether a change can be made to these events and links, and this many journeys.
spec fn Change.is_allowed(
  self,
  events: [Event],
  links: [Link],
  journey_count: Int,
  limit: Int,
) -> Bool {
  match self {
    :delay(event, _) => Int(event) < events.size
    :expect_at(id, time) => can_be_expected(id, time, events)
    :set_minimum(id, _) | :drop(id) | :restore(id) => Int(id) < links.size
    :add(link) => suits(link, events) and links.size < limit
    :add_journey(journey) => can_be_made(journey, links, events) and journey_count < limit
    :set_passengers(id, _) => Int(id) < journey_count
  }
}

// Whether the event exists, and the time is near enough to its schedule to be reported.
spec fn can_be_expected(id: EventId, time: Int, events: [Event]) -> Bool {
  events.get(Int(id)) is some(event) and -(1 << 32) < time - event.scheduled < 1 << 32
}

spec fn are_allowed(
  changes: [Change],
  events: [Event],
  links: [Link],
  journey_count: Int,
  limit: Int,
) -> Bool {
  every at, change in changes {
    change.is_allowed(
      events,
      links_after(links, changes[..at]),
      journey_count + changes[..at].count(earlier => earlier is :add_journey(_)),
      limit,
    )
  }
}

// Tests pass a smaller `limit` on the links and the journeys.
fn Network.check(self, changes: [Change], limit: Size = max_count) {
  claim succeeds == are_allowed(changes, @events, @links.all, @journeys.all.size, limit)
  claim if fails fault { fault.is_true_of(@events) }
  claim if succeeds {
    links_after(@links.all, changes).size <= max(limit, @links.all.size)
  }

  claim if succeeds {
    every link in links_after(@links.all, changes) { suits(link, @events) }
  } by {
    changed_links_suit(@links.all, changes, @events)
  }

  var added = List<Link>(), journey_count = @journeys.all.size
  for at, change in changes {
    invariant journey_count
      == @journeys.all.size + changes[..at].count(earlier => earlier is :add_journey(_))

    link_count = @links.count() + added.size
    match change {
      :delay(event, _) => check_event(event, @events.size)
      :expect_at(event, time) => check_expected_time(event, time, @events)
      :set_minimum(id, _) | :drop(id) | :restore(id) => {
        if Int(id) >= link_count { fail Invalid.unknown_link(id) }
      }
      :add(link) => {
        check_link(link, @events.size, event => @events[event].kind is :arrival(_))
        if link_count >= limit { fail Invalid.too_large }
        added.push(link)
      }
      :add_journey(journey) => {
        proof minimums_suit_any_journey(
          journey,
          @links.all + added,
          links_after(@links.all, changes[..at]),
          @events,
        )
        check_journey(
          journey,
          @events,
          id => link_among(id, @links, added),
          proof_only(@links.all + added),
        )
        if journey_count >= limit { fail Invalid.too_many_journeys }
        journey_count += 1
      }
      :set_passengers(id, _) => {
        if Int(id) >= journey_count { fail Invalid.unknown_journey(id) }
      }
    }
  }
}

fn link_among(id: LinkId, links: Links, added: [Link]) -> Link? {
  claim result == (links.all + added).get(Int(id))

  if Int(id) < links.count() { links.get(id) } else { added.get(Int(id) - links.count()) }
}

// Counts the passengers of the changed links afresh, and returns the broken connections among them.
inline fn recount_links(
  changed: [LinkId],
  first_added: Size,
  links: Links,
  board: Board,
  edit tally: Tally,
  edit nodes: Nodes,
  before: ProofOnly<Links>,
) -> List<LinkId> {
  proved require are_the_changed(changed, before, links), keep_their_ends(before.all, links.all)
  proved require first_added == before.all.size, board.times.size == nodes.all.size
  proved require tally.adds_up(nodes, board.times),
    are_shares_of(tally.shares, before.all, before.in_force)
  proved require are_current(tally.shares, [], before.all, nodes.scheduled, board.times)
  claim tally.adds_up(nodes, board.times), are_shares_of(tally.shares, links.all, links.in_force)
  claim are_current(tally.shares, result, links.all, nodes.scheduled, board.times)

  var broken = List<LinkId>()
  for at, id in changed {
    invariant every other: LinkId {
      share = tally.shares.get(other)
      if changed[..at].has(other) {
        is_share_of(share, links.all.get(Int(other)), links.in_force.get(Int(other)) == true)
          and if share is some(part) { part.lost is none or broken.has(other) }
      } else {
        share == (old tally.shares).get(other)
      }
    }

    link = links.get(id)
    if Int(id) < first_added { tally.count_out(id, link, edit nodes, board) }
    tally.count_in(id, link, links.is_in_force(id), edit nodes, board)
    if link.kind is :connection(_) and not links.is_in_force(id) { broken.push(id) }
  }

  broken
}

// Queues the event that each of these links leads to, and mends its floor.
inline fn disturb_links(
  changed: [LinkId],
  links: Links,
  edit ends_a_run: [Bool],
  edit graph: Graph,
  edit times: Times,
  before: ProofOnly<Links>,
) {
  proved require are_the_changed(changed, before, links), keep_their_ends(before.all, links.all)
  proved require graph.matches(links), has_floors_for(graph.nodes, ends_a_run)
  proved require mark_ends_of_runs(ends_a_run, before.all, before.in_force)
  proved require times.is_at_rest(), times.board.times.size == ends_a_run.size
  claim has_floors_for(graph.nodes, ends_a_run), times.is_ready(graph.levels)
  claim mark_ends_of_runs(ends_a_run, links.all, links.in_force)
  claim every event, is_queued in times.board.is_queued {
    is_queued == any_leads_to(event, changed, links.all)
      and if any_run_leads_to(event, changed, links.all) {
        ends_a_run[event] == is_end_of_run(event, links.all, links.in_force)
      } else {
        ends_a_run[event] == (old ends_a_run)[event]
      }
  }

  claim graph.nodes.reports == old graph.nodes.reports

  // Many runs may lead to one event, whose links only have to be searched once.
  var noted = Set<u32>()
  for id in changed {
    invariant every event in noted {
      ends_a_run.get(event) == is_end_of_run(event, links.all, links.in_force)
    }

    to = links.span(id).to
    if links.is_run(id) and not noted.has(to) {
      noted.add(to)
      proof if to < ends_a_run.size { waits_are_links(graph, links, to) }
      note_runs_to(to, links, edit ends_a_run, edit graph.nodes)
    }

    times.disturb(graph, EventId(to))
  }

  proof other_runs_are_unchanged(changed, before, links, old ends_a_run, ends_a_run)
}

// Looks again at whether a run leads to an event, which decides whether it may be early.
fn note_runs_to(event: u32, links: Links, edit ends_a_run: [Bool], edit nodes: Nodes) {
  proved require has_floors_for(nodes, ends_a_run)
  proved require event >= nodes.waits.size
    or are_links_to(event, nodes.waits[event], links.all, links.in_force)
  claim has_floors_for(nodes, ends_a_run), nodes.reports == old nodes.reports
  claim ends_a_run
    == (old ends_a_run).with_item_at(event, is_end_of_run(event, links.all, links.in_force))

  ends_a_run[event] = nodes.first_wait(event, arc => links.is_run(arc.link)) is not none
  nodes.set_report(event, nodes.report_of(event), ends_a_run[event])
}

// Makes the changes to reports, and queues their events.
inline fn set_reports(
  changes: [Change],
  events: [Event],
  ends_a_run: [Bool],
  edit graph: Graph,
  edit times: Times,
) {
  proved require has_floors_for(graph.nodes, ends_a_run), can_settle(times, graph)
  claim has_floors_for(graph.nodes, ends_a_run), can_settle(times, graph)
  claim graph.nodes.reports == reports_after(old graph.nodes.reports, changes, events)
  claim every event, is_queued in times.board.is_queued {
    is_queued == ((old times.board.is_queued)[event] or is_reported(event, changes))
  }

  for i, change in changes {
    // Any event whose floor has changed is queued.
    invariant can_settle(times, graph)

    if changes.get(i + lookahead) is some(:delay(later, _) | :expect_at(later, _)) {
      fetch(u32(later), graph, times, ends_a_run)
    }

    if change.report(events) is some((event, report)) {
      graph.nodes.set_report(u32(event), report, ends_a_run[Int(event)])
      times.disturb(graph, event)
    }
  }
}

// If the change is to an event's report, that event and the report that it's left with.
inline fn Change.report(self, events: [Event]) -> (EventId, Report?)? {
  match self {
    :delay(id, 0) => (id, none)
    :delay(id, seconds) => (id, Report(seconds))
    :expect_at(id, time) => {
      Event { scheduled, kind, .. } = events[Int(id)]

      // No train departs early, whatever is expected of it.
      (id, Report(if kind is :departure { max(time - scheduled, 0) } else { time - scheduled }))
    }
    else => none
  }
}

// Counts the passengers at the times that an update has settled on. `before` is the network as the
// update found it.
inline fn update_totals(
  changed: [LinkId],
  settled: Settled,
  links: Links,
  graph: Graph,
  board: Board,
  edit tally: Tally,
  edit journeys: Journeys,
  before: ProofOnly<Network>,
) {
  spec nodes = graph.nodes
  spec old_times = before.all_times()
  spec effects = settled.effects

  proved require are_the_changed(changed, before.links, links), identical(journeys, before.journeys)
  proved require graph.matches(links),
    fit_together(links, nodes, board),
    nodes.scheduled == before.graph.nodes.scheduled
  proved require are_earliest(board.times, nodes.floors, nodes.waits),
    are_each_move_once(settled.moves, old_times, board.times)
  proved require tally.adds_up(nodes, old_times),
    are_shares_of(tally.shares, links.all, links.in_force)
  proved require are_current(tally.shares, effects.broken, links.all, nodes.scheduled, old_times)
  proved require are_effects(effects.arrival_change, effects.broken, old_times, board.times, nodes)

  proof minimums_are_kept(before.graph, before.links, old_times)
  proof minimums_are_kept(graph, links, board.times)
  tally.update(settled.effects, links, graph.nodes, board, proof_only(old_times))
  journeys.update(
    changed,
    settled.moves,
    links,
    graph.nodes,
    board,
    proof_only(before.links),
    proof_only(old_times),
  )
}
