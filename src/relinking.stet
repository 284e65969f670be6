// Making an update's changes to the links, or taking them back if they deadlock.

part of network

// The parts of a link that a change can alter.
type LinkState { minimum: Seconds, is_in_force: Bool }

// Returns the links that the changes touched. They all leave the graph, and then those that end up
// in force go back in, so an order that's half swapped is never taken for a deadlock.
fn change_links(
  changes: [Change],
  events: [Event],
  edit links: Links,
  edit graph: Graph,
  times: ProofOnly<List<Int>>,
) -> List<LinkId> fails Deadlock {
  spec all = links_after(old links.all, changes)
  spec in_force = in_force_after(old links.in_force, changes)

  proved require graph.matches(links), are_earliest(times, graph.nodes.floors, graph.nodes.waits)
  claim graph.matches(links), graph.nodes.has_the_events_of(old graph.nodes)
  claim if fails deadlock {
    deadlock.is_real(events, all, in_force)
      and links.all == old links.all
      and links.in_force == old links.in_force
  }

  claim if succeeds {
    links.all == all
      and links.in_force == in_force
      and are_the_changed(result, old links, links)
      and every id in result {
        Int(id) >= old links.all.size or changes.any(change => change.names(id))
      }
  }

  // The times still suit every event that no changed link leads to.
  claim if fails {
    are_earliest(times, graph.nodes.floors, graph.nodes.waits)
  } else {
    every event, time in times {
      any_leads_to(event, result, links.all)
        or is_earliest(time, graph.nodes.floors[event], graph.nodes.waits[event], times)
    }
  }

  old_count = links.count()
  var old_states = Map<LinkId, LinkState>()
  for at, change in changes {
    invariant links.all == links_after(old links.all, changes[..at])
    invariant links.in_force == in_force_after(old links.in_force, changes[..at])
    invariant are_detached(old_states, links, graph), can_restore(old_states, old links, links)
    invariant every id: LinkId {
      if old_states.has(id) and Int(id) < old_count { changes.any(other => other.names(id)) }
    }

    change_link(change, edit old_states, edit links, edit graph, proof_only(old links))
  }

  touched = old_states.keys()
  attach(old_states, links, edit graph) catch cycle {
    deadlock = deadlock_of(cycle, events, links)
    prove deadlock.is_real(events, all, in_force)
    roll_back(old_states, old_count, edit links, edit graph, proof_only(old links))
    proof other_waits_are_unchanged([], old links, links, old graph, graph, times)
    fail deadlock
  }

  proof other_waits_are_unchanged(touched, old links, links, old graph, graph, times)
  touched
}

spec fn Change.names(self, link: LinkId) -> Bool {
  self is :set_minimum(id, _) | :drop(id) | :restore(id) and id == link
}

// Whether `ids` has no repeats, and has each link that's new or different.
spec fn are_the_changed(ids: [LinkId], before: Links, after: Links) -> Bool {
  (every at, id in ids { Int(id) < after.all.size and not ids[..at].has(id) })
    and every id: LinkId { ids.has(id) or is_unchanged(id, before, after) }
}

// Whether the graph has the links in force, apart from those whose states are saved.
spec fn are_detached(old_states: Map<LinkId, LinkState>, links: Links, graph: Graph) -> Bool {
  graph.is_valid() and is_part_of(graph.linked, links.all) and every id: LinkId {
    graph.linked.has(id) == (links.in_force.get(Int(id)) == true and not old_states.has(id))
  }
}

// Whether the saved states are enough to turn `after` back into `before`.
spec fn can_restore(old_states: Map<LinkId, LinkState>, before: Links, after: Links) -> Bool {
  before.all.size <= after.all.size and every id: LinkId {
    if old_states.get(id) is some(state) {
      Int(id) < after.all.size
        and if Int(id) < before.all.size {
          before.all[Int(id)] == Link { ..after.all[Int(id)], minimum: state.minimum }
            and before.in_force[Int(id)] == state.is_in_force
        } else {
          not state.is_in_force
        }
    } else {
      is_unchanged(id, before, after)
    }
  }
}

inline fn change_link(
  change: Change,
  edit old_states: Map<LinkId, LinkState>,
  edit links: Links,
  edit graph: Graph,
  before: ProofOnly<Links>,
) {
  proved require are_detached(old_states, links, graph), can_restore(old_states, before, links)
  claim are_detached(old_states, links, graph), can_restore(old_states, before, links)

  match change {
    :delay(_, _) | :expect_at(_, _) | :add_journey(_) | :set_passengers(_, _) => {}
    :set_minimum(id, minimum) => {
      detach(id, edit old_states, links, edit graph)
      links.set_minimum(id, minimum)
    }
    :drop(id) | :restore(id) => {
      detach(id, edit old_states, links, edit graph)
      links.set_in_force(id, change is :restore(_))
    }
    :add(link) => {
      old_states[LinkId(u32(links.count()))] = LinkState {
        minimum: link.minimum,
        is_in_force: false,
      }

      links.push(link)
    }
  }
}

// Takes a link out of the graph and saves its state, unless that's been done.
fn detach(id: LinkId, edit old_states: Map<LinkId, LinkState>, links: Links, edit graph: Graph) {
  proved require are_detached(old_states, links, graph)
  claim are_detached(old_states, links, graph)

  if old_states.has(id) { return }
  old_states[id] = LinkState { minimum: links.span(id).minimum, is_in_force: links.is_in_force(id) }
  if links.is_in_force(id) { graph.disconnect(id, links) }
}

fn attach(old_states: Map<LinkId, LinkState>, links: Links, edit graph: Graph) fails Cycle {
  proved require are_detached(old_states, links, graph)
  claim if fails cycle {
    are_detached(old_states, links, graph)
      and cycle.is_closed_in(links.all)
      and every id in cycle.links { links.in_force.get(Int(id)) == true }
  } else {
    graph.matches(links)
  }

  var ids = List<LinkId>()
  for id, _ in old_states {
    invariant every other: LinkId {
      ids.has(other)
        == (old_states.has(other)
          and not _rest.has(other)
          and links.in_force.get(Int(other)) == true)
    }

    if links.is_in_force(id) { ids.push(id) }
  }

  graph.connect(ids, links)
}

fn roll_back(
  old_states: Map<LinkId, LinkState>,
  old_count: Size,
  edit links: Links,
  edit graph: Graph,
  before: ProofOnly<Links>,
) {
  proved require are_detached(old_states, links, graph), can_restore(old_states, before, links)
  proved require old_count == before.all.size
  claim graph.matches(links), links.all == before.all, links.in_force == before.in_force

  for id, state in old_states {
    invariant are_detached(old_states, links, graph), can_restore(old_states, before, links)
    invariant every other: LinkId {
      if old_states.get(other) is some(saved) and not _rest.has(other) {
        links.all[Int(other)].minimum == saved.minimum
          and links.in_force[Int(other)] == saved.is_in_force
      }
    }

    links.set_minimum(id, state.minimum)
    links.set_in_force(id, state.is_in_force)
  }

  prove every id: LinkId {
    if Int(id) < old_count {
      is_unchanged(id, before, links)
    } else {
      links.in_force.get(Int(id)) != true
    }
  }

  prove every at in 0..old_count {
    links.all[at] == before.all[at] and links.in_force[at] == before.in_force[at]
  } by {
    prove is_unchanged(LinkId(u32(at)), before, links)
  }

  attach(old_states, links, edit graph) catch _ { panic("the links had no cycle before") }
  links.truncate(old_count)
}
