// Lemmas for scores.stet: that a score has the right group, that its trial has the times that
// dropping the group would give, and that a ranking leaves no group out.

part of network

spec fn are_ascending(ids: [LinkId]) -> Bool { ids.strictly_sorted((a, b) => a < b) }

proof fn is_the_group(situation: Situation, ids: [LinkId], id: LinkId, times: [Int]) {
  require are_ascending(ids)
  require every other: LinkId {
    ids.has(other) == (other == id or situation.are_tied(id, other, times))
  }

  claim ids == situation.group_of(id, times)
}

proof fn waits_differ(graph: Graph, event: Int) {
  require graph.is_valid(), 0 <= event < graph.nodes.waits.size
  claim graph.nodes.waits[event].all_distinct(arc => arc.link)

  arcs = graph.nodes.waits[event]
  prove every arc in arcs { arcs.count_of(arc) == 1 }
  prove every later, arc in arcs { not arcs[..later].has(arc) } by {
    prove arcs == arcs[..later] + [arc] + arcs[later + 1..]
    prove arcs.count_of(arc) == arcs[..later].count_of(arc) + 1 + arcs[later + 1..].count_of(arc)
  }

  prove every later, arc in arcs {
    every at in 0..later { arcs[at].link != arc.link }
  }
}

// A connection leads to a departure, which has a floor to fall back on.
proof fn connection_can_be_tried(network: Network, id: LinkId) {
  spec to = Int(network.links.all[Int(id)].to)

  require network.situation().is_connection_in_force(id)

  claim can_try(to, network.graph, network.times.board)

  floors_are_grounded(network.graph, network.links, network.ends_a_run)
}

// Times that suit the waits without some of a departure's connections, of which `id` is one, are
// the only ones that dropping them could give.
proof fn trial_has_the_times(network: Network, ids: [LinkId], id: LinkId, times: [Int]) {
  spec nodes = network.graph.nodes
  spec to = network.links.all[Int(id)].to
  spec waits = waits_without(nodes.waits, ids, Int(to))
  spec broken = network.situation().without(ids)

  require network.situation().is_connection_in_force(id)
    and network.situation().all_lead_to(ids, to)
    and are_earliest(times, nodes.floors, waits)

  claim times.size == nodes.all.size and broken.has_times(times)
  claim are_kept(broken.links, broken.in_force, times)
  claim every after: List<Int> {
    if broken.has_times(after) { after == times }
  }

  levels = network.graph.levels
  connection_can_be_tried(network, id)
  is_fit_to_settle(network.graph)
  times_follow_origin(times, nodes.floors, waits, levels, long_ago, 1 << 32)
  prove every event, time in times { broken.is_earliest(event, time, times) } by {
    waits_are_links(network.graph, network.links, event)
    floor_is_soonest(network, event)
    prove broken.soonest(event) == network.situation().soonest(event)
    waits_decide_as_links_do(broken, event, nodes.floors[event], waits[event], times)
  }

  links_are_kept(broken, times)
  links_lead_higher(network)
  prove every after: List<Int> {
    if broken.has_times(after) { after == times }
  } by {
    times_agree_below(broken, levels, after, times, 1 << 32)
  }
}

proof fn slack_changes_nothing(network: Network, id: LinkId) {
  spec link = network.links.all[Int(id)]
  spec times = network.all_times()

  require network.situation().is_connection_in_force(id)
    and times[Int(link.from)] + link.minimum != times[Int(link.to)]

  claim every after: List<Int> {
    if network.situation().without([id]).has_times(after) { after == times }
  }

  claim network.situation().group_of(id, times) == [id],
    network.situation().frees_nothing(id, times)

  is_the_group(network.situation(), [id], id, times)
  waits_are_links(network.graph, network.links, Int(link.to))
  trial_has_the_times(network, [id], id, times)
}

// A connection in force is caught, so all of its own passengers who would miss it are left behind.
proof fn left_behind_adds_up(network: Network, ids: [LinkId], after: [Int]) {
  spec situation = network.situation()
  spec links = network.links.all
  spec before = network.all_times()

  require are_kept(links, network.links.in_force, before)
  require every id in ids { situation.is_connection_in_force(id) }

  claim situation.left_behind(ids, before, after)
    == ids.sum(id => number_who_miss(id, links, after)) + network.journeys.all.sum(journey => {
      left_behind_of(journey, ids, links, network.graph.nodes.scheduled, before, after)
    })

  prove network.graph.nodes.scheduled == situation.scheduled()
  prove every id in ids {
    situation.transfer_left_behind(id, before, after) == number_who_miss(id, links, after)
  }
}

// A connection either has time to spare, or is in the group of the first that it's tied to.
proof fn heads_stand_for_all(network: Network, scores: [Score]) {
  spec situation = network.situation()
  spec times = network.all_times()

  require every score in scores { score.is_exact(situation, times) }
  require every id: LinkId {
    if situation.heads_a_group(id, times) {
      scores.any(score => score.connection == id) or situation.frees_nothing(id, times)
    }
  }

  claim every id: LinkId {
    if situation.is_connection_in_force(id) {
      scores.any(score => score.breaks.has(id)) or situation.frees_nothing(id, times)
    }
  } by {
    if situation.keeps_waiting(id, times) {
      group = situation.group_of(id, times)
      is_the_group(situation, group, group[0], times)
      prove situation.heads_a_group(group[0], times)
    } else {
      slack_changes_nothing(network, id)
    }
  }
}

proof fn batches_join_up(batches: [List<Score>], ids: [LinkId], count: Int) {
  require 0 <= count <= batches.size
  require every k, batch in batches {
    batch.size == min(scores_per_batch, ids.size - k * scores_per_batch)
      and every at, score in batch { score.connection == ids[k * scores_per_batch + at] }
  }

  decreases count
  claim batches[..count].flat_map(batch => batch).size == min(count * scores_per_batch, ids.size)
  claim every at, score in batches[..count].flat_map(batch => batch) {
    ids.get(at) == score.connection
  }

  if count > 0 { batches_join_up(batches, ids, count - 1) }
}
