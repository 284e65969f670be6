// Lemmas for updates.stet, in the order of an update's stages: that checked changes leave a valid
// timetable, that only the events of changed links need revisiting, and that its result is true.

part of network

proof fn changed_links_suit(links: [Link], changes: [Change], events: [Event]) {
  require every link in links { suits(link, events) }
  require every change in changes {
    if change is :add(link) { suits(link, events) }
  }

  claim every link in links_after(links, changes) { suits(link, events) }

  if changes.size > 0 {
    changed_links_suit(links, changes[..changes.size - 1], events)
  }
}

spec fn keep_their_ends(before: [Link], after: [Link]) -> Bool {
  before.size <= after.size
    and every id, link in before { after[id] == Link { ..link, minimum: after[id].minimum } }
}

spec fn differ_in_minimums(links: [Link], others: [Link]) -> Bool {
  links.size == others.size and keep_their_ends(links, others)
}

proof fn minimums_suit_any_journey(
  journey: Journey,
  links: [Link],
  others: [Link],
  events: [Event],
) {
  require differ_in_minimums(links, others)
  claim can_be_made(journey, links, events) == can_be_made(journey, others, events)
}

spec fn any_leads_to(event: Int, ids: [LinkId], links: [Link]) -> Bool {
  any id in ids { links.get(Int(id)) is some(link) and Int(link.to) == event }
}

spec fn any_run_leads_to(event: Int, ids: [LinkId], links: [Link]) -> Bool {
  any id in ids {
    links.get(Int(id)) is some(link) and Int(link.to) == event and link.kind is :run
  }
}

proof fn other_links_are_unchanged(changed: [LinkId], before: Links, after: Links, event: Int) {
  require are_the_changed(changed, before, after), not any_leads_to(event, changed, after.all)
  claim every id, link in after.all {
    if Int(link.to) == event {
      before.all.get(id) == link and before.in_force[id] == after.in_force[id]
    }
  }
}

proof fn other_waits_are_unchanged(
  changed: [LinkId],
  before: Links,
  after: Links,
  old_graph: Graph,
  graph: Graph,
  times: [Int],
) {
  spec floors = old_graph.nodes.floors

  require are_the_changed(changed, before, after), keep_their_ends(before.all, after.all)
  require old_graph.matches(before),
    graph.matches(after),
    graph.nodes.waits.size == floors.size,
    times.size == floors.size
  require are_earliest(times, floors, old_graph.nodes.waits)

  claim every event, time in times {
    any_leads_to(event, changed, after.all)
      or is_earliest(time, floors[event], graph.nodes.waits[event], times)
  } by {
    other_links_are_unchanged(changed, before, after, event)
    waits_are_links(old_graph, before, event)
    waits_are_links(graph, after, event)
    prove every arc in graph.nodes.waits[event] { old_graph.nodes.waits[event].has(arc) }
    prove every arc in old_graph.nodes.waits[event] { graph.nodes.waits[event].has(arc) }
  }
}

proof fn other_runs_are_unchanged(
  changed: [LinkId],
  before: Links,
  after: Links,
  old_marks: [Bool],
  marks: [Bool],
) {
  require are_the_changed(changed, before, after), keep_their_ends(before.all, after.all)
  require mark_ends_of_runs(old_marks, before.all, before.in_force), marks.size == old_marks.size
  require every event, mark in marks {
    mark
      == if any_run_leads_to(event, changed, after.all) {
        is_end_of_run(event, after.all, after.in_force)
      } else {
        old_marks[event]
      }
  }

  claim mark_ends_of_runs(marks, after.all, after.in_force)
}

spec fn can_settle(times: Times, graph: Graph) -> Bool {
  times.is_ready(graph.levels)
    and are_earliest_or_queued(
      times.board.times, times.board.is_queued, graph.nodes.floors, graph.nodes.waits,
    )
}

proof fn moves_are_true(network: Network, moves: [Move], before: [Int]) {
  spec after = network.all_times()

  require every move in moves { move.is_between(before, after, network.graph.nodes) }
  require are_each_move_once(moves, before, after), are_by_level(moves, network.graph.levels)

  claim network.situation().has_moves(moves, before, after)

  links_lead_higher(network)
  prove every move in moves {
    network.situation().is_cause(move.held_by, Int(move.event), after)
  } by {
    cause_is_true(network, move.held_by, Int(move.event))
  }
}

proof fn frontier_covers_revisits(
  network: Network,
  touched: [Bool],
  changes: [Change],
  first_added: Int,
  before: [Int],
) {
  spec situation = network.situation()
  spec after = network.all_times()
  spec waits = network.graph.nodes.waits

  require every event, is_touched in touched {
    if is_touched { situation.is_touched(event, changes, first_added) }
  }

  claim range_list(0, after.size).count(event => may_revisit(event, touched, before, after, waits))
    <= situation.frontier_size(changes, first_added, before, after)

  prove every event in 0..after.size {
    if may_revisit(event, touched, before, after, waits) {
      situation.is_touched(event, changes, first_added)
        or situation.waits_for_a_move(event, before, after)
    }
  } by {
    waits_are_links(network.graph, network.links, event)
  }
}
