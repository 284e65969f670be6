// Lemmas and invariants for graph.stet.

part of graph

proof fn wait_added(waits: [List<Arc>], more: [List<Arc>], linked: Linked, id: LinkId, link: Span) {
  require are_waits_of(waits, linked), not linked.has(id), link.from < waits.size
  require has_one_more(more, waits, link.to, arc_of(id, link))
  claim are_waits_of(more, linked.with_entry(id, link))
}

proof fn wait_removed(
  waits: [List<Arc>],
  fewer: [List<Arc>],
  linked: Linked,
  id: LinkId,
  link: Span,
) {
  require are_waits_of(waits, linked), linked.get(id) == link
  require has_one_more(waits, fewer, link.to, arc_of(id, link))
  claim are_waits_of(fewer, linked.without(id))

  unfold are_waits_of(waits, linked)
  prove not fewer[link.to].has(arc_of(id, link))
}

proof fn both_added(
  waits: [List<Arc>],
  more_waits: [List<Arc>],
  followers: [List<Follower>],
  more_followers: [List<Follower>],
  id: LinkId,
  link: Span,
) {
  require has_one_more(more_waits, waits, link.to, arc_of(id, link))
  require has_one_more(more_followers, followers, link.from, follower_of(link))
  claim are_followers_of(more_followers, more_waits) == are_followers_of(followers, waits)

  prove every from, nexts in followers {
    every to, arcs in waits {
      agree_between(from, nexts, to, arcs)
        == agree_between(from, more_followers[from], to, more_waits[to])
    }
  } by {
    added = from == link.from and to == link.to
    prove every minimum: u32 {
      more_followers[from].count(next => next.event == to and next.minimum == minimum)
        == nexts.count(next => next.event == to and next.minimum == minimum)
          + Int(added and minimum == link.minimum)
    }
  }
}

// What the modules that work out times need of a graph.
pub proof fn is_fit_to_settle(graph: Graph) {
  require graph.is_valid()
  claim are_in_levels(graph.nodes.waits, graph.levels),
    mirror(graph.nodes.followers, graph.nodes.waits)

  waits_are_followers(graph)
}

// Each wait has a follower, and each follower has a wait.
proof fn waits_are_followers(graph: Graph) {
  spec waits = graph.nodes.waits
  spec followers = graph.nodes.followers

  require graph.has_its_links()

  claim every to, arcs in waits {
    every arc in arcs {
      arc.event < followers.size
        and any next in followers[arc.event] { next.event == to and next.minimum == arc.minimum }
    }
  } by {
    both_or_neither(waits, followers, arc.event, to, arc.minimum)
  }

  claim every from, nexts in followers {
    every next in nexts {
      next.event < waits.size
        and any arc in waits[next.event] { arc.event == from and arc.minimum == next.minimum }
    }
  } by {
    both_or_neither(waits, followers, from, next.event, next.minimum)
  }
}

proof fn both_or_neither(
  waits: [List<Arc>],
  followers: [List<Follower>],
  from: Int,
  to: Int,
  minimum: u32,
) {
  require are_followers_of(followers, waits), 0 <= from < followers.size, 0 <= to < waits.size
  claim (any next in followers[from] { next.event == to and next.minimum == minimum })
    == any arc in waits[to] { arc.event == from and arc.minimum == minimum }

  prove followers[from].count(next => next.event == to and next.minimum == minimum)
    == waits[to].count(arc => arc.event == from and arc.minimum == minimum)
}

proof fn links_are_followers(graph: Graph) {
  spec followers = graph.nodes.followers

  require graph.has_its_links()

  claim every _, link in graph.linked {
    link.from < followers.size and any next in followers[link.from] { next.event == link.to }
  }

  claim every from, nexts in followers {
    every next in nexts {
      any _, link in graph.linked { link.from == from and link.to == next.event }
    }
  }

  waits_are_followers(graph)
  unfold are_waits_of(graph.nodes.waits, graph.linked)
}

proof fn rises_along_fewer(levels: [u32], linked: Linked, fewer: Linked, links: [Link]) {
  require rises_along(levels, linked), is_part_of(linked, links), is_part_of(fewer, links)
  require every id: LinkId { linked.has(id) or not fewer.has(id) }
  claim rises_along(levels, fewer)
}

// Whether the queue is in order, and has each raised event that's above the level `reached`.
spec fn is_raising(
  raised: Map<u32, u32>,
  queue: [(u32, u32)],
  levels: [u32],
  reached: Int,
) -> Bool {
  is_heap(queue, is_lower)
    and (every entry in queue { levels.get(entry.1) == entry.0 and entry.0 >= reached })
    and every event, level in raised {
      event < levels.size
        and level > levels[event]
        and (levels[event] <= reached or queue.has((levels[event], event)))
    }
}

// How many of these waits are for events that have no level yet.
spec fn unplaced(arcs: [Arc], placed: SpecSet<u32>) -> Int {
  arcs.count(arc => not placed.has(arc.event))
}

// Whether an event with these waits belongs on this level.
spec fn fits_on(level: Int, arcs: [Arc], placed: SpecSet<u32>, levels: [u32]) -> Bool {
  (level == 0 or arcs.size > 0) and every arc in arcs {
    placed.has(arc.event) and arc.event < levels.size and levels[arc.event] < level
  }
}

spec fn are_placed(placed: SpecSet<u32>, waits: [List<Arc>], levels: [u32], highest: Int) -> Bool {
  every event: u32 {
    if placed.has(event) {
      event < min(levels.size, waits.size)
        and levels[event] <= highest
        and fits_on(levels[event], waits[event], placed, levels)
    }
  }
}

proof fn placing_frees_waits(
  waits: [List<Arc>],
  followers: [List<Follower>],
  placed: SpecSet<u32>,
  event: u32,
) {
  require are_followers_of(followers, waits), event < followers.size, not placed.has(event)
  claim every to, arcs in waits {
    unplaced(arcs, placed.with_key(event))
      == unplaced(arcs, placed) - followers[event].count(next => next.event == to)
  }
}
