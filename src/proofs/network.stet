// What the claims on Network mean, and what follows from them for its links, its times and its
// passenger delay. The lemmas for its parts are in the files beside this one that have their names.

part of network

// Links and floors: the graph has just what the timetable and the reports say.

spec fn end_at_arrivals(journeys: [Journey], events: [Event]) -> Bool {
  every journey in journeys {
    events.get(Int(journey.destination)) is some(end) and end.kind is :arrival(_)
  }
}

spec fn mark_ends_of_runs(ends_a_run: [Bool], links: [Link], in_force: [Bool]) -> Bool {
  opaque
  every event, is_marked in ends_a_run { is_marked == is_end_of_run(event, links, in_force) }
}

spec fn has_floors_for(nodes: Nodes, ends_a_run: [Bool]) -> Bool {
  ends_a_run.size == nodes.floors.size and every event, floor in nodes.floors {
    floor == floor_for(nodes.scheduled[event], nodes.reports[event], ends_a_run[event])
  }
}

spec fn has_no_early_departure(reports: [Report?], events: [Event]) -> Bool {
  reports.size == events.size
    and every id, event in events { event.kind is :arrival(_) or (reports[id] else 0) >= 0 }
}

// Whether these waits are just the links in force that lead to an event.
spec fn are_links_to(event: Int, arcs: [Arc], links: [Link], in_force: [Bool]) -> Bool {
  (every arc in arcs {
    links.get(Int(arc.link)) is some(link)
      and in_force.get(Int(arc.link)) == true
      and Int(link.to) == event
      and arc == arc_of(arc.link, span_of(link))
  })
    and every id, link in links {
      if in_force.get(id) == true and Int(link.to) == event {
        any arc in arcs { Int(arc.link) == id }
      }
    }
}

proof fn waits_are_links(graph: Graph, links: Links, event: Int) {
  require graph.matches(links), 0 <= event < graph.nodes.waits.size
  claim are_links_to(event, graph.nodes.waits[event], links.all, links.in_force)

  prove every id, link in links.all {
    if links.in_force[id] and Int(link.to) == event {
      graph.nodes.waits[event].has(arc_of(LinkId(u32(id)), span_of(link)))
    }
  } by {
    prove graph.linked.get(LinkId(u32(id))) == span_of(link)
  }
}

// An event with no floor waits for a run.
proof fn floors_are_grounded(graph: Graph, links: Links, ends_a_run: [Bool]) {
  spec nodes = graph.nodes

  require graph.matches(links), has_floors_for(nodes, ends_a_run)
  require mark_ends_of_runs(ends_a_run, links.all, links.in_force)

  claim every event, floor in nodes.floors {
    floor >= nodes.first_scheduled + (nodes.reports[event] else 0) or nodes.waits[event].size > 0
  } by {
    waits_are_links(graph, links, event)
  }
}

proof fn floor_is_soonest(network: Network, event: Int) {
  require 0 <= event < network.events.size
  claim network.graph.nodes.floors[event] == (network.situation().soonest(event) else long_ago)
}

// Times: those that suit the graph suit the links too.

proof fn times_are_recent(network: Network) {
  spec graph = network.graph
  spec board = network.times.board

  claim every time in board.times { time > long_ago }

  is_fit_to_settle(graph)
  floors_are_grounded(graph, network.links, network.ends_a_run)
  times_follow_origin(
    board.times,
    graph.nodes.floors,
    graph.nodes.waits,
    graph.levels,
    long_ago,
    1 << 32,
  )
}

proof fn waits_decide_as_links_do(
  situation: Situation,
  event: Int,
  floor: Int,
  arcs: [Arc],
  times: [Int],
) {
  require 0 <= event < times.size
    and times[event] > long_ago
    and is_earliest(times[event], floor, arcs, times)
  require floor == (situation.soonest(event) else long_ago)
  require are_links_to(event, arcs, situation.links, situation.in_force)
  claim situation.is_earliest(event, times[event], times)
}

proof fn links_are_kept(situation: Situation, times: [Int]) {
  require situation.has_times(times),
    every link in situation.links { suits(link, situation.events) }
  claim are_kept(situation.links, situation.in_force, times)
}

proof fn minimums_are_kept(graph: Graph, links: Links, times: [Int]) {
  require graph.matches(links), are_earliest(times, graph.nodes.floors, graph.nodes.waits)
  claim are_kept(links.all, links.in_force, times)
}

// The passenger delay: the two running totals make up a full recount.

// The tally's part of the passenger delay at any times, and the journeys' extras, make up all of
// it.
proof fn parts_add_up(network: Network, times: [Int]) {
  spec links = network.links.all
  spec scheduled = network.graph.nodes.scheduled

  claim scheduled == network.situation().scheduled()
  claim network.situation().passenger_delay(times)
    == total_delay(network.tally.own, links, scheduled, times)
      + total_extra(network.journeys.all, links, scheduled, times)

  own = network.events.map(own_passengers)
  journeys_add_up(network.tally.own, own, network.journeys.all, links, scheduled, times)
}

proof fn tally_is_right(network: Network) {
  spec times = network.all_times()

  claim network.tally.total + network.journeys.extra_delay
    == network.situation().passenger_delay(times)

  (tally, links, nodes) = (network.tally, network.links, network.graph.nodes)
  every_time_is_the_earliest(network)
  parts_add_up(network, times)
  extra_delay_is_right(network.journeys, links.all, nodes.scheduled, times)
  total_is_right(
    tally.total, tally.shares, nodes.passengers, tally.own, links.all, links.in_force,
    nodes.scheduled, times,
  )
}
