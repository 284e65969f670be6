// Lemmas and invariants for network.stet and its parts.

part of network

proof fn changed_links_suit(links: [Link], changes: [Change], events: [Event]) {
  require every link in links { suits(link, events) }
  require every change in changes {
    if change is :add(link) { suits(link, events) }
  }

  claim every link in links_after(links, changes) { suits(link, events) }

  if changes.size > 0 {
    changed_links_suit(links, changes[..changes.size - 1], events)
  }
}

spec fn end_at_arrivals(journeys: [Journey], events: [Event]) -> Bool {
  every journey in journeys {
    events.get(Int(journey.destination)) is some(end) and end.kind is :arrival(_)
  }
}

spec fn differ_in_minimums(links: [Link], others: [Link]) -> Bool {
  links.size == others.size and keep_their_ends(links, others)
}

proof fn minimums_suit_any_journey(
  journey: Journey,
  links: [Link],
  others: [Link],
  events: [Event],
) {
  require differ_in_minimums(links, others)
  claim can_be_made(journey, links, events) == can_be_made(journey, others, events)
}

spec fn mark_ends_of_runs(ends_a_run: [Bool], links: [Link], in_force: [Bool]) -> Bool {
  opaque
  every event, is_marked in ends_a_run { is_marked == is_end_of_run(event, links, in_force) }
}

spec fn has_floors_for(nodes: Nodes, ends_a_run: [Bool]) -> Bool {
  ends_a_run.size == nodes.floors.size and every event, floor in nodes.floors {
    floor == floor_for(nodes.scheduled[event], nodes.reports[event], ends_a_run[event])
  }
}

spec fn has_no_early_departure(reports: [Report?], events: [Event]) -> Bool {
  reports.size == events.size
    and every id, event in events { event.kind is :arrival(_) or (reports[id] else 0) >= 0 }
}

proof fn last_report_stands(reports: [Report?], changes: [Change], at: Int, events: [Event]) {
  require reports.size == events.size, 0 <= at < changes.size
  require changes[at].is_allowed(events, [], 0, 0)
  claim if changes[at] is :expect_at(id, time) and not is_reported(Int(id), changes[at + 1..]) {
    reports_after(reports, changes, events)[Int(id)] is some(report)
      and events[Int(id)].scheduled + report >= time
  }

  if at < changes.size - 1 {
    last_report_stands(reports, changes[..changes.size - 1], at, events)
  }
}

spec fn can_settle(times: Times, graph: Graph) -> Bool {
  times.is_ready(graph.levels)
    and are_earliest_or_queued(
      times.board.times, times.board.is_queued, graph.nodes.floors, graph.nodes.waits,
    )
}

spec fn any_leads_to(event: Int, ids: [LinkId], links: [Link]) -> Bool {
  any id in ids { links.get(Int(id)) is some(link) and Int(link.to) == event }
}

spec fn any_run_leads_to(event: Int, ids: [LinkId], links: [Link]) -> Bool {
  any id in ids {
    links.get(Int(id)) is some(link) and Int(link.to) == event and link.kind is :run
  }
}

// Whether these waits are just the links in force that lead to an event.
spec fn are_links_to(event: Int, arcs: [Arc], links: [Link], in_force: [Bool]) -> Bool {
  (every arc in arcs {
    links.get(Int(arc.link)) is some(link)
      and in_force.get(Int(arc.link)) == true
      and Int(link.to) == event
      and arc == arc_of(arc.link, span_of(link))
  })
    and every id, link in links {
      if in_force.get(id) == true and Int(link.to) == event {
        any arc in arcs { Int(arc.link) == id }
      }
    }
}

proof fn waits_are_links(graph: Graph, links: Links, event: Int) {
  require graph.matches(links), 0 <= event < graph.nodes.waits.size
  claim are_links_to(event, graph.nodes.waits[event], links.all, links.in_force)

  prove every id, link in links.all {
    if links.in_force[id] and Int(link.to) == event {
      graph.nodes.waits[event].has(arc_of(LinkId(u32(id)), span_of(link)))
    }
  } by {
    prove graph.linked.get(LinkId(u32(id))) == span_of(link)
  }
}

// An event with no floor waits for a run.
proof fn floors_are_grounded(graph: Graph, links: Links, ends_a_run: [Bool]) {
  spec nodes = graph.nodes

  require graph.matches(links), has_floors_for(nodes, ends_a_run)
  require mark_ends_of_runs(ends_a_run, links.all, links.in_force)

  claim every event, floor in nodes.floors {
    floor >= nodes.first_scheduled + (nodes.reports[event] else 0) or nodes.waits[event].size > 0
  } by {
    waits_are_links(graph, links, event)
  }
}

proof fn other_runs_are_unchanged(
  changed: [LinkId],
  before: Links,
  after: Links,
  old_marks: [Bool],
  marks: [Bool],
) {
  require are_the_changed(changed, before, after), keep_their_ends(before.all, after.all)
  require mark_ends_of_runs(old_marks, before.all, before.in_force), marks.size == old_marks.size
  require every event, mark in marks {
    mark
      == if any_run_leads_to(event, changed, after.all) {
        is_end_of_run(event, after.all, after.in_force)
      } else {
        old_marks[event]
      }
  }

  claim mark_ends_of_runs(marks, after.all, after.in_force)
}

spec fn keep_their_ends(before: [Link], after: [Link]) -> Bool {
  before.size <= after.size
    and every id, link in before { after[id] == Link { ..link, minimum: after[id].minimum } }
}

proof fn other_links_are_unchanged(changed: [LinkId], before: Links, after: Links, event: Int) {
  require are_the_changed(changed, before, after), not any_leads_to(event, changed, after.all)
  claim every id, link in after.all {
    if Int(link.to) == event {
      before.all.get(id) == link and before.in_force[id] == after.in_force[id]
    }
  }
}

proof fn other_waits_are_unchanged(
  changed: [LinkId],
  before: Links,
  after: Links,
  old_graph: Graph,
  graph: Graph,
  times: [Int],
) {
  spec floors = old_graph.nodes.floors

  require are_the_changed(changed, before, after), keep_their_ends(before.all, after.all)
  require old_graph.matches(before),
    graph.matches(after),
    graph.nodes.waits.size == floors.size,
    times.size == floors.size
  require are_earliest(times, floors, old_graph.nodes.waits)

  claim every event, time in times {
    any_leads_to(event, changed, after.all)
      or is_earliest(time, floors[event], graph.nodes.waits[event], times)
  } by {
    other_links_are_unchanged(changed, before, after, event)
    waits_are_links(old_graph, before, event)
    waits_are_links(graph, after, event)
    prove every arc in graph.nodes.waits[event] { old_graph.nodes.waits[event].has(arc) }
    prove every arc in old_graph.nodes.waits[event] { graph.nodes.waits[event].has(arc) }
  }
}

proof fn times_are_recent(network: Network) {
  spec graph = network.graph
  spec board = network.times.board

  claim every time in board.times { time > long_ago }

  is_fit_to_settle(graph)
  floors_are_grounded(graph, network.links, network.ends_a_run)
  times_follow_origin(
    board.times,
    graph.nodes.floors,
    graph.nodes.waits,
    graph.levels,
    long_ago,
    1 << 32,
  )
}

proof fn floor_is_soonest(network: Network, event: Int) {
  require 0 <= event < network.events.size
  claim network.graph.nodes.floors[event] == (network.situation().soonest(event) else long_ago)
}

proof fn waits_decide_as_links_do(
  situation: Situation,
  event: Int,
  floor: Int,
  arcs: [Arc],
  times: [Int],
) {
  require 0 <= event < times.size
    and times[event] > long_ago
    and is_earliest(times[event], floor, arcs, times)
  require floor == (situation.soonest(event) else long_ago)
  require are_links_to(event, arcs, situation.links, situation.in_force)
  claim situation.is_earliest(event, times[event], times)
}

proof fn times_agree_below(situation: Situation, levels: [u32], a: [Int], b: [Int], below: Int) {
  require situation.is_ordered_by(levels), situation.has_times(a), situation.has_times(b)
  decreases max(below, 0)
  claim every event, level in levels { level >= below or a[event] == b[event] }

  if below > 0 { times_agree_below(situation, levels, a, b, below - 1) }
}

proof fn breaking_delays_nothing(held: Network, broken: Network, ids: [LinkId]) {
  require every id in ids { held.situation().is_connection_in_force(id) }
  require broken.situation() == held.situation().without(ids)
  claim every event, time in held.all_times() { broken.all_times()[event] <= time }

  every_time_is_the_earliest(held)
  links_lead_higher(held)
  none_later_below(
    held.situation(),
    ids,
    held.graph.levels,
    held.all_times(),
    broken.all_times(),
    1 << 32,
  )
}

proof fn none_later_below(
  situation: Situation,
  ids: [LinkId],
  levels: [u32],
  before: [Int],
  after: [Int],
  below: Int,
) {
  require situation.is_ordered_by(levels), situation.has_times(before)
  require situation.without(ids).has_times(after)
  require every id in ids { situation.is_connection_in_force(id) }
  decreases max(below, 0)
  claim every event, level in levels { level >= below or after[event] <= before[event] }

  if below > 0 {
    none_later_below(situation, ids, levels, before, after, below - 1)
  }
}

proof fn leaving_sooner_saves_nothing(situation: Situation, before: [Int], after: [Int]) {
  require before.size == situation.events.size, after.size == before.size
  require every link in situation.links { suits(link, situation.events) }
  require end_at_arrivals(situation.journeys, situation.events)
  require every event, time in before { after[event] <= time }
  require not situation.has_sooner_arrival(before, after)
  claim situation.passenger_delay(before) <= situation.passenger_delay(after)

  (links, scheduled) = (situation.links, situation.scheduled())
  nobody_gains(situation.events.map(own_passengers), links, scheduled, before, after)
  prove every journey in situation.journeys {
    delay_of(journey.passengers, final_delay(journey, links, scheduled, before))
      <= delay_of(journey.passengers, final_delay(journey, links, scheduled, after))
  } by {
    leaving_sooner_shortens_no_wait(journey.connections, links, scheduled, before, after)
  }
}

proof fn cause_is_true(network: Network, held_by: LinkId?, event: Int) {
  spec nodes = network.graph.nodes
  spec times = network.all_times()

  require 0 <= event < times.size
    and is_cause(held_by, times[event], nodes.floors[event], nodes.waits[event], times)

  claim network.situation().is_cause(held_by, event, times)

  times_are_recent(network)
  waits_are_links(network.graph, network.links, event)
  floor_is_soonest(network, event)
}

proof fn moves_are_true(network: Network, moves: [Move], before: [Int]) {
  spec after = network.all_times()

  require every move in moves { move.is_between(before, after, network.graph.nodes) }
  require are_each_move_once(moves, before, after), are_by_level(moves, network.graph.levels)

  claim network.situation().has_moves(moves, before, after)

  links_lead_higher(network)
  prove every move in moves {
    network.situation().is_cause(move.held_by, Int(move.event), after)
  } by {
    cause_is_true(network, move.held_by, Int(move.event))
  }
}

proof fn holder_is_true(network: Network, holder: Arc?, event: Int) {
  spec nodes = network.graph.nodes
  spec times = network.all_times()

  require 0 <= event < times.size
    and is_cause(holder?.link, times[event], nodes.floors[event], nodes.waits[event], times)
  require if holder is some(arc) { nodes.waits[event].has(arc) }

  claim network.situation().is_cause(holder?.link, event, times)
  claim if holder is some(arc) {
    network.links.all.get(Int(arc.link))?.from == EventId(arc.event)
  }

  cause_is_true(network, holder?.link, event)
  waits_are_links(network.graph, network.links, event)
}

proof fn chain_adds_up(steps: [Step], situation: Situation, times: [Int]) {
  require is_chain(steps, situation, times)
  claim steps.sum(step => step.added) == (steps.last()?.delay else 0)

  if steps.size > 0 { chain_adds_up(steps[..steps.size - 1], situation, times) }
}

proof fn frontier_covers_revisits(
  network: Network,
  touched: [Bool],
  changes: [Change],
  first_added: Int,
  before: [Int],
) {
  spec situation = network.situation()
  spec after = network.all_times()
  spec waits = network.graph.nodes.waits

  require every event, is_touched in touched {
    if is_touched { situation.is_touched(event, changes, first_added) }
  }

  claim range_list(0, after.size).count(event => may_revisit(event, touched, before, after, waits))
    <= situation.frontier_size(changes, first_added, before, after)

  prove every event in 0..after.size {
    if may_revisit(event, touched, before, after, waits) {
      situation.is_touched(event, changes, first_added)
        or situation.waits_for_a_move(event, before, after)
    }
  } by {
    waits_are_links(network.graph, network.links, event)
  }
}

proof fn links_are_kept(situation: Situation, times: [Int]) {
  require situation.has_times(times),
    every link in situation.links { suits(link, situation.events) }
  claim are_kept(situation.links, situation.in_force, times)
}

proof fn minimums_are_kept(graph: Graph, links: Links, times: [Int]) {
  require graph.matches(links), are_earliest(times, graph.nodes.floors, graph.nodes.waits)
  claim are_kept(links.all, links.in_force, times)
}

// The tally's part of the passenger delay at any times, and the journeys' extras, make up all of
// it.
proof fn parts_add_up(network: Network, times: [Int]) {
  spec links = network.links.all
  spec scheduled = network.graph.nodes.scheduled

  claim scheduled == network.situation().scheduled()
  claim network.situation().passenger_delay(times)
    == total_delay(network.tally.own, links, scheduled, times)
      + total_extra(network.journeys.all, links, scheduled, times)

  own = network.events.map(own_passengers)
  journeys_add_up(network.tally.own, own, network.journeys.all, links, scheduled, times)
}

proof fn tally_is_right(network: Network) {
  spec times = network.all_times()

  claim network.tally.total + network.journeys.extra_delay
    == network.situation().passenger_delay(times)

  (tally, links, nodes) = (network.tally, network.links, network.graph.nodes)
  every_time_is_the_earliest(network)
  parts_add_up(network, times)
  extra_delay_is_right(network.journeys, links.all, nodes.scheduled, times)
  total_is_right(
    tally.total, tally.shares, nodes.passengers, tally.own, links.all, links.in_force,
    nodes.scheduled, times,
  )
}

// A connection leads to a departure, which has a floor to fall back on.
proof fn connection_can_be_tried(network: Network, id: LinkId) {
  spec to = Int(network.links.all[Int(id)].to)

  require network.situation().is_connection_in_force(id)

  claim can_try(to, network.graph, network.times.board)

  floors_are_grounded(network.graph, network.links, network.ends_a_run)
}

proof fn drops_take_out(in_force: [Bool], ids: [LinkId]) {
  claim in_force_after(in_force, ids.map(id => Change.drop(id))) == in_force_without(in_force, ids)

  if ids.size > 0 { drops_take_out(in_force, ids[..ids.size - 1]) }
}

spec fn are_ascending(ids: [LinkId]) -> Bool { ids.strictly_sorted((a, b) => a < b) }

proof fn is_the_group(situation: Situation, ids: [LinkId], id: LinkId, times: [Int]) {
  require are_ascending(ids)
  require every other: LinkId {
    ids.has(other) == (other == id or situation.are_tied(id, other, times))
  }

  claim ids == situation.group_of(id, times)
}

proof fn waits_differ(graph: Graph, event: Int) {
  require graph.is_valid(), 0 <= event < graph.nodes.waits.size
  claim graph.nodes.waits[event].all_distinct(arc => arc.link)

  arcs = graph.nodes.waits[event]
  prove every arc in arcs { arcs.count_of(arc) == 1 }
  prove every later, arc in arcs { not arcs[..later].has(arc) } by {
    prove arcs == arcs[..later] + [arc] + arcs[later + 1..]
    prove arcs.count_of(arc) == arcs[..later].count_of(arc) + 1 + arcs[later + 1..].count_of(arc)
  }

  prove every later, arc in arcs {
    every at in 0..later { arcs[at].link != arc.link }
  }
}

// Times that suit the waits without some of a departure's connections, of which `id` is one, are
// the only ones that dropping them could give.
proof fn trial_has_the_times(network: Network, ids: [LinkId], id: LinkId, times: [Int]) {
  spec nodes = network.graph.nodes
  spec to = network.links.all[Int(id)].to
  spec waits = waits_without(nodes.waits, ids, Int(to))
  spec broken = network.situation().without(ids)

  require network.situation().is_connection_in_force(id)
    and network.situation().all_lead_to(ids, to)
    and are_earliest(times, nodes.floors, waits)

  claim times.size == nodes.all.size and broken.has_times(times)
  claim are_kept(broken.links, broken.in_force, times)
  claim every after: List<Int> {
    if broken.has_times(after) { after == times }
  }

  levels = network.graph.levels
  connection_can_be_tried(network, id)
  is_fit_to_settle(network.graph)
  times_follow_origin(times, nodes.floors, waits, levels, long_ago, 1 << 32)
  prove every event, time in times { broken.is_earliest(event, time, times) } by {
    waits_are_links(network.graph, network.links, event)
    floor_is_soonest(network, event)
    prove broken.soonest(event) == network.situation().soonest(event)
    waits_decide_as_links_do(broken, event, nodes.floors[event], waits[event], times)
  }

  links_are_kept(broken, times)
  links_lead_higher(network)
  prove every after: List<Int> {
    if broken.has_times(after) { after == times }
  } by {
    times_agree_below(broken, levels, after, times, 1 << 32)
  }
}

// A connection in force is caught, so all of its own passengers who would miss it are left behind.
proof fn left_behind_adds_up(network: Network, ids: [LinkId], after: [Int]) {
  spec situation = network.situation()
  spec links = network.links.all
  spec before = network.all_times()

  require are_kept(links, network.links.in_force, before)
  require every id in ids { situation.is_connection_in_force(id) }

  claim situation.left_behind(ids, before, after)
    == ids.sum(id => number_who_miss(id, links, after)) + network.journeys.all.sum(journey => {
      left_behind_of(journey, ids, links, network.graph.nodes.scheduled, before, after)
    })

  prove network.graph.nodes.scheduled == situation.scheduled()
  prove every id in ids {
    situation.transfer_left_behind(id, before, after) == number_who_miss(id, links, after)
  }
}

proof fn slack_changes_nothing(network: Network, id: LinkId) {
  spec link = network.links.all[Int(id)]
  spec times = network.all_times()

  require network.situation().is_connection_in_force(id)
    and times[Int(link.from)] + link.minimum != times[Int(link.to)]

  claim every after: List<Int> {
    if network.situation().without([id]).has_times(after) { after == times }
  }

  claim network.situation().group_of(id, times) == [id],
    network.situation().frees_nothing(id, times)

  is_the_group(network.situation(), [id], id, times)
  waits_are_links(network.graph, network.links, Int(link.to))
  trial_has_the_times(network, [id], id, times)
}

// A connection either has time to spare, or is in the group of the first that it's tied to.
proof fn heads_stand_for_all(network: Network, scores: [Score]) {
  spec situation = network.situation()
  spec times = network.all_times()

  require every score in scores { score.is_exact(situation, times) }
  require every id: LinkId {
    if situation.heads_a_group(id, times) {
      scores.any(score => score.connection == id) or situation.frees_nothing(id, times)
    }
  }

  claim every id: LinkId {
    if situation.is_connection_in_force(id) {
      scores.any(score => score.breaks.has(id)) or situation.frees_nothing(id, times)
    }
  } by {
    if situation.keeps_waiting(id, times) {
      group = situation.group_of(id, times)
      is_the_group(situation, group, group[0], times)
      prove situation.heads_a_group(group[0], times)
    } else {
      slack_changes_nothing(network, id)
    }
  }
}

// Dropping some connections to a departure moves nothing just if something else holds it there.
proof fn stays_if_held(situation: Situation, ids: [LinkId], leaves: EventId, times: [Int]) {
  spec event = Int(leaves)

  require situation.has_times(times), situation.all_lead_to(ids, leaves), event < times.size
  require situation.links.size <= 1 << 32

  claim situation.without(ids).has_times(times)
    == (situation.soonest(event) == times[event]
      or any id: LinkId { not ids.has(id) and situation.is_held_by(id, event, times) })

  broken = situation.without(ids)
  prove every other in 0..times.size { broken.soonest(other) == situation.soonest(other) }
  prove every at in 0..situation.links.size {
    broken.allowed_by(at, event, times)
      == if ids.has(LinkId(u32(at))) { none } else { situation.allowed_by(at, event, times) }
  }
}

proof fn is_ranked_once(
  held: Network,
  broken: Network,
  ids: [LinkId],
  leaves: EventId,
  ranking: [Score],
) {
  spec situation = held.situation()
  spec times = held.all_times()

  require situation.all_lead_to(ids, leaves), broken.situation() == situation.without(ids)
  require Int(leaves) < times.size and broken.all_times() != times
  require situation.is_ranking(ranking, times)

  claim ranking.count(score => situation.links.get(Int(score.connection))?.to == leaves) == 1

  every_time_is_the_earliest(held)
  if broken.situation().has_times(times) { any_recomputation_agrees(broken, times) }

  // Only those connections hold the train, so breaking the ones that tie lets it go too.
  stays_if_held(situation, ids, leaves, times)
  stays_if_held(situation, [], leaves, times)
  prove any id in ids { situation.keeps_waiting(id, times) }
  prove every id in ids {
    if situation.keeps_waiting(id, times) { not situation.frees_nothing(id, times) }
  } by {
    stays_if_held(situation, situation.group_of(id, times), leaves, times)
  }

  prove ranking.any(score => situation.links.get(Int(score.connection))?.to == leaves)
  prove every later in 0..ranking.size {
    every at in 0..later {
      situation.links.get(Int(ranking[at].connection))?.to
        != situation.links.get(Int(ranking[later].connection))?.to
    }
  }
}

proof fn batches_join_up(batches: [List<Score>], ids: [LinkId], count: Int) {
  require 0 <= count <= batches.size
  require every k, batch in batches {
    batch.size == min(scores_per_batch, ids.size - k * scores_per_batch)
      and every at, score in batch { score.connection == ids[k * scores_per_batch + at] }
  }

  decreases count
  claim batches[..count].flat_map(batch => batch).size == min(count * scores_per_batch, ids.size)
  claim every at, score in batches[..count].flat_map(batch => batch) {
    ids.get(at) == score.connection
  }

  if count > 0 { batches_join_up(batches, ids, count - 1) }
}

proof fn cycle_climbs(situation: Situation, levels: [u32], deadlock: Deadlock, at: Int) {
  require situation.is_ordered_by(levels), 0 <= at < deadlock.cycle.size
  require deadlock.is_real(situation.events, situation.links, situation.in_force)
  decreases at
  claim levels[Int(deadlock.cycle[0].link.from)] < levels[Int(deadlock.cycle[at].link.to)]

  if at > 0 { cycle_climbs(situation, levels, deadlock, at - 1) }
}
