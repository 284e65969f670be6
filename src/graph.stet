// Who waits for whom. Every event has a level, and waits only for events on lower levels. So the
// events of one level are independent, and a cycle is exactly what makes levels impossible.

part proofs/graph

import ./links { Links, Span, span_of }
import ./nodes { Arc, Follower, Nodes, arc_of, follower_of, has_one_more }
import ./recompute { are_in_levels }
import ./timetable { Link, LinkId }

// Only every fourth level is used at first. Events that a new link raises then fit into the gaps,
// and the raise dies out. With no gaps, it would run on to the end of the day.
const level_spacing = 4

// How many steps ahead a node is fetched.
const lookahead = 16

pub type Graph {
  pub nodes: Nodes,
  pub readonly levels: List<u32>,
  // How many events and links raising has looked at since all the levels were last assigned.
  raise_cost: Size = 0,
  // The links that have been put in the nodes.
  pub readonly linked: ProofOnly<Linked> = proof_only(SpecMap()),
}

pub type Linked = SpecMap<LinkId, Span>

// Whether the nodes hold just the links in `linked`, and each of those leads to a higher level.
pub spec fn Graph.is_valid(self) -> Bool {
  @has_its_links() and @levels.size == @nodes.waits.size and rises_along(@levels, @linked)
}

pub spec fn Graph.has_its_links(self) -> Bool {
  are_waits_of(@nodes.waits, @linked) and are_followers_of(@nodes.followers, @nodes.waits)
}

pub spec fn rises_along(levels: [u32], linked: Linked) -> Bool {
  opaque
  every _, link in linked {
    link.from < levels.size and link.to < levels.size and levels[link.from] < levels[link.to]
  }
}

// Whether each link is a wait of its second event, once, and there are no other waits.
pub spec fn are_waits_of(waits: [List<Arc>], linked: Linked) -> Bool {
  opaque
  (every id, link in linked {
    link.from < waits.size
      and link.to < waits.size
      and waits[link.to].count_of(arc_of(id, link)) == 1
  })
    and every event, arcs in waits {
      every arc in arcs {
        linked.get(arc.link) is some(link) and link.to == event and arc == arc_of(arc.link, link)
      }
    }
}

// Whether there's a follower for each wait. Followers have no ids, so they have to be counted.
pub spec fn are_followers_of(followers: [List<Follower>], waits: [List<Arc>]) -> Bool {
  opaque
  followers.size == waits.size
    and (every nexts in followers {
      every next in nexts { next.event < waits.size }
    })
    and every from, nexts in followers {
      every to, arcs in waits { agree_between(from, nexts, to, arcs) }
    }
}

// The same without the counts.
pub spec fn mirror(followers: [List<Follower>], waits: [List<Arc>]) -> Bool {
  opaque
  (every to, arcs in waits {
    every arc in arcs {
      arc.event < followers.size
        and any next in followers[arc.event] { next.event == to and next.minimum == arc.minimum }
    }
  })
    and every from, nexts in followers {
      every next in nexts {
        next.event < waits.size
          and any arc in waits[next.event] { arc.event == from and arc.minimum == next.minimum }
      }
    }
}

spec fn agree_between(from: Int, nexts: [Follower], to: Int, arcs: [Arc]) -> Bool {
  opaque
  nexts.count(next => next.event == to) == arcs.count(arc => arc.event == from)
    and every minimum: u32 {
      nexts.count(next => next.event == to and next.minimum == minimum)
        == arcs.count(arc => arc.event == from and arc.minimum == minimum)
    }
}

// Whether each of `linked` is as it is among `links`.
pub spec fn is_part_of(linked: Linked, links: [Link]) -> Bool {
  every id, link in linked { Int(id) < links.size and link == span_of(links[Int(id)]) }
}

// Whether the graph is valid, and has just the links that are in force.
pub spec fn Graph.matches(self, links: Links) -> Bool {
  @is_valid() and are_in_force(@linked, links.all, links.in_force)
}

pub spec fn are_in_force(linked: Linked, links: [Link], in_force: [Bool]) -> Bool {
  opaque
  is_part_of(linked, links)
    and every id: LinkId { linked.has(id) == (in_force.get(Int(id)) == true) }
}

// Each link ends where the next begins, and the last ends where the first begins.
pub data Cycle { links: List<LinkId> }

pub spec fn Cycle.is_closed_in(self, links: [Link]) -> Bool {
  @links.size > 0
    and (every id in @links { Int(id) < links.size })
    and (every at in 1..@links.size {
      links[Int(@links[at - 1])].to == links[Int(@links[at])].from
    })
    and links[Int(@links[@links.size - 1])].to == links[Int(@links[0])].from
}

spec fn Cycle.is_among(self, linked: Linked) -> Bool {
  @links.size > 0
    and (every id in @links { linked.has(id) })
    and (every at in 1..@links.size { linked[@links[at - 1]].to == linked[@links[at]].from })
    and linked[@links[@links.size - 1]].to == linked[@links[0]].from
}

// `nodes` has no links yet.
pub fn Graph.new(take nodes: Nodes, links: Links) -> Graph fails Cycle {
  proved require every arcs in nodes.waits { arcs.is_empty() }
  proved require every nexts in nodes.followers { nexts.is_empty() }
  claim if fails cycle { cycle.is_closed_in(links.all) }
  claim if succeeds {
    result.is_valid()
      and is_part_of(result.linked, links.all)
      and (every id: LinkId { result.linked.has(id) == (Int(id) < links.all.size) })
      and (every event, arcs in result.nodes.waits { arcs.size > 0 or result.levels[event] == 0 })
      and result.nodes.has_the_events_of(nodes)
  }

  var graph = Graph { nodes, levels: [] }
  for at in 0..links.count() {
    invariant graph.has_its_links(), is_part_of(graph.linked, links.all)
    invariant every id: LinkId { graph.linked.has(id) == (Int(id) < at) }

    if at + lookahead < links.count() {
      later = links.span(LinkId(u32(at + lookahead)))
      graph.nodes.all.prefetch(later.from)
      graph.nodes.all.prefetch(later.to)
    }

    graph.link(LinkId(u32(at)), links.span(LinkId(u32(at))))
  }

  graph.assign_levels()
  graph
}

// It leaves the levels to be mended.
inline fn Graph.link(edit self, id: LinkId, link: Span) {
  proved require @has_its_links(), not @linked.has(id)
  claim @has_its_links(), identical(@linked, (old @linked).with_entry(id, link))

  @nodes.link(id, link)
  proof wait_added(old @nodes.waits, @nodes.waits, @linked, id, link)
  proof both_added(old @nodes.waits, @nodes.waits, old @nodes.followers, @nodes.followers, id, link)
  @linked = proof_only(@linked.with_entry(id, link))
}

// Removing a link leaves the levels valid, if higher than they need be.
pub fn Graph.disconnect(edit self, id: LinkId, links: Links) {
  proved require @has_its_links(), is_part_of(@linked, links.all), @linked.has(id)
  claim @has_its_links(), identical(@linked, (old @linked).without(id))
  claim if (old self).is_valid() { @is_valid() }

  link = links.span(id)
  @nodes.unlink(id, link)
  proof wait_removed(old @nodes.waits, @nodes.waits, @linked, id, link)
  proof both_added(@nodes.waits, old @nodes.waits, @nodes.followers, old @nodes.followers, id, link)
  @linked = proof_only(@linked.without(id))
}

// Adds these of `links`, or fails and adds none.
//
// Raising events one link at a time is quick, but levels only creep up that way, and a long series
// of links can raise the same events again and again. So once that has cost as much as assigning
// all the levels afresh, we do that instead.
pub fn Graph.connect(edit self, ids: [LinkId], links: Links) fails Cycle {
  proved require @is_valid(), is_part_of(@linked, links.all)
  proved require every at, id in ids { not @linked.has(id) and not ids[..at].has(id) }
  claim @is_valid(), is_part_of(@linked, links.all)
  claim every id: LinkId {
    @linked.has(id) == ((old @linked).has(id) or (succeeds and ids.has(id)))
  }

  claim if fails cycle {
    cycle.is_closed_in(links.all)
      and every id in cycle.links { (old @linked).has(id) or ids.has(id) }
  }

  assign_cost = @levels.size + links.count()
  var added = 0
  {
    for at, id in ids {
      invariant added == at, @has_its_links(), is_part_of(@linked, links.all)
      invariant every other: LinkId {
        @linked.has(other) == ((old @linked).has(other) or ids[..at].has(other))
      }

      invariant @levels.size == @nodes.waits.size, rises_along(@levels, old @linked)
      invariant @raise_cost > assign_cost or rises_along(@levels, @linked)

      link = links.span(id)
      @link(id, link)
      added += 1
      if @raise_cost <= assign_cost {
        @raise_above(link.from, link.to)
        proof rises_along_fewer(@levels, @linked, old @linked, links.all)
      }
    }

    if @raise_cost > assign_cost { @assign_levels() }
  } catch cycle {
    prove cycle.is_among(@linked)
    prove cycle.is_closed_in(links.all)
    prove every id in cycle.links { (old @linked).has(id) or ids.has(id) }
    for at, id in ids[..added] {
      invariant @has_its_links(), is_part_of(@linked, links.all)
      invariant every other: LinkId {
        @linked.has(other) == ((old @linked).has(other) or ids[at..added].has(other))
      }

      @disconnect(id, links)
    }

    proof rises_along_fewer(@levels, old @linked, @linked, links.all)
    fail cycle
  }
}

// Mends the levels after a new arc, by raising `to` above `from`, and then whatever waits for it.
// If that would raise `from` itself, the arc has closed a cycle, and no level changes.
fn Graph.raise_above(edit self, from: u32, to: u32) fails Cycle {
  proved require @has_its_links(), @levels.size == @nodes.waits.size
  proved require every _, link in @linked {
    link.from < @levels.size
      and link.to < @levels.size
      and (@levels[link.from] < @levels[link.to] or (link.from == from and link.to == to))
  }

  claim if fails cycle {
    cycle.is_among(@linked) and identical(@levels, old @levels)
  } else {
    @is_valid()
  }

  if @levels[to] > @levels[from] { return }
  proof links_are_followers(self)
  raised = raised_levels(@nodes, @levels, from, to) else fail @shortest_cycle_through(from)
  @raise_cost += 1
  for event, level in raised {
    invariant every other: u32 {
      if other < @levels.size {
        @levels[other]
          == if _rest.has(other) {
            (old @levels)[other]
          } else {
            level_after(raised, old @levels, other)
          }
      }
    }

    @levels[event] = level
    @raise_cost += 1 + @nodes.follower_count(event)
  }
}

spec fn level_after(raised: Map<u32, u32>, levels: [u32], event: u32) -> Int {
  raised.get(event) else levels.get(event) else 0
}

// The new levels of the events that `raise_above` raises, or none if `from` would be one of them.
fn raised_levels(nodes: Nodes, levels: [u32], from: u32, to: u32) -> Map<u32, u32>? {
  proved require levels.size == nodes.all.size
    and from < levels.size
    and to < levels.size
    and levels[to] <= levels[from]
  proved require every event, nexts in nodes.followers {
    every next in nexts {
      next.event < levels.size
        and (levels[event] < levels[next.event] or (event == from and next.event == to))
    }
  }

  claim if result is some(raised) {
    every event: u32 {
      if event < levels.size { is_below(raised, levels, event, nodes.followers[event]) }
    }
  }

  // Going in the order of the old levels, an event's new level is final when its turn comes.
  var raised = Map<u32, u32>(), queue = Heap<(u32, u32)>()
  raised[to] = levels[from] + 1
  queue.push((levels[to], to), is_lower)
  spec var reached = Int(levels[to])
  while queue.pop(is_lower) is some((_, event)) {
    invariant is_raising(raised, queue.items(), levels, reached)
    invariant every other: u32 {
      if other < levels.size {
        queue.items().has((levels[other], other))
          or is_below(raised, levels, other, nodes.followers[other])
      }
    }

    if event == from { return none }
    spec reached = Int(levels[event])
    needed = (raised.get(event) else panic("a queued event was raised")) + 1
    for at in 0..nodes.follower_count(event) {
      invariant is_raising(raised, queue.items(), levels, reached)
      invariant level_after(raised, levels, event) == needed - 1
      invariant is_below(raised, levels, event, nodes.followers[event][..at])
      invariant every other: u32 {
        if other < levels.size and other != event {
          queue.items().has((levels[other], other))
            or is_below(raised, levels, other, nodes.followers[other])
        }
      }

      next = nodes.follower_at(event, at)
      old_level = levels[next.event]
      if old_level >= needed { continue }
      edit level = raised.get_or_insert(next.event, old_level)
      if level == old_level { queue.push((old_level, next.event), is_lower) }
      level = max(level, needed)
    }
  }

  raised
}

inline fn is_lower(a: (u32, u32), b: (u32, u32)) -> Bool { a < b }

spec fn is_below(raised: Map<u32, u32>, levels: [u32], event: u32, nexts: [Follower]) -> Bool {
  every next in nexts {
    level_after(raised, levels, event) < level_after(raised, levels, next.event)
  }
}

// Puts each event `level_spacing` above the highest that it waits for, by Kahn's algorithm. A
// failure leaves the levels as they were.
fn Graph.assign_levels(edit self) fails Cycle {
  proved require @has_its_links()
  claim if fails cycle {
    cycle.is_among(@linked) and identical(@levels, old @levels)
  } else {
    @is_valid() and every event, arcs in @nodes.waits { arcs.size > 0 or @levels[event] == 0 }
  }

  count = @nodes.all.size
  var waits_left = List.filled_by(count, event => u32(@nodes.wait_count(u32(event))))
  var levels = List.filled(count, u32(0)), level: u32 = 0
  var ready = List<u32>(), next = List<u32>()
  for event, left in waits_left {
    invariant every other: u32 {
      ready.count_of(other) == Int(other < event and waits_left[other] == 0)
    }

    if left == 0 { ready.push(u32(event)) }
  }

  spec waits = @nodes.waits
  spec var placed = SpecSet<u32>()
  while not ready.is_empty() {
    invariant levels.size == count, waits_left.size == count, next.is_empty()
    invariant every other, left in waits_left { left == unplaced(waits[other], placed) }
    invariant every other: u32 {
      ready.count_of(other) + Int(placed.has(other)) == Int(waits_left.get(other) == 0)
    }

    invariant are_placed(placed, waits, levels, Int(level) - 1)
    invariant every event in ready { event < count and (level == 0 or waits[event].size > 0) }

    prove every event in ready { fits_on(level, waits[event], placed, levels) }
    for i, event in ready {
      invariant levels.size == count, waits_left.size == count
      invariant every other, left in waits_left { left == unplaced(waits[other], placed) }
      invariant every other: u32 {
        ready[i..].count_of(other) + next.count_of(other) + Int(placed.has(other))
          == Int(waits_left.get(other) == 0)
      }

      invariant are_placed(placed, waits, levels, level)
      invariant every other in ready {
        other < count and fits_on(level, waits[other], placed, levels)
      }

      invariant every other in next { other < count and waits[other].size > 0 }

      if ready.get(i + lookahead) is some(later) { @nodes.all.prefetch(later) }
      if ready.get(i + lookahead / 2) is some(soon) {
        levels.prefetch(soon)
        for follower in @nodes.all[soon].followers { waits_left.prefetch(follower) }
      }

      levels[event] = level
      prove ready[i..] == [event] + ready[i + 1..]
      prove not placed.has(event)
      release_followers(@nodes, event, edit waits_left, edit next)
      proof placing_frees_waits(waits, @nodes.followers, placed, event)
      spec placed = placed.with_key(event)
    }

    swap(edit ready, edit next)
    next.clear()
    level += level_spacing
  }

  if waits_left.find_where(left => left > 0) is some(stuck) {
    fail @shortest_cycle_through(@cycle_behind(u32(stuck), waits_left))
  }

  @levels = levels
  @raise_cost = 0
}

// Takes a wait off each of an event's followers, and lists those that then have none left.
inline fn release_followers(
  nodes: Nodes,
  event: u32,
  edit waits_left: [u32],
  edit freed: List<u32>,
) {
  claim event < nodes.all.size
  claim every other, left in waits_left {
    left == (old waits_left)[other] - nodes.followers[event].count(next => next.event == other)
  }

  claim every other: u32 {
    freed.count_of(other) - (old freed).count_of(other)
      == Int(waits_left.get(other) == 0) - Int((old waits_left).get(other) == 0)
  }

  claim every other in freed {
    (old freed).has(other) or (other < waits_left.size and (old waits_left)[other] > 0)
  }

  for at in 0..nodes.follower_count(event) {
    follower = nodes.follower_at(event, at)
    waits_left[follower.event] -= 1
    if waits_left[follower.event] == 0 { freed.push(follower.event) }
  }
}

// Returns an event on a cycle. A stuck event may only be downstream of one, but it always waits for
// another stuck event, so walking back has to come round.
fn Graph.cycle_behind(self, stuck: u32, waits_left: [u32]) -> u32 {
  var seen = Set<u32>(), event = stuck
  while not seen.has(event) {
    seen.add(event)
    arc = @nodes.first_wait(event, arc => waits_left[arc.event] > 0)
      else panic("a stuck event waits for another")

    event = arc.event
  }

  event
}

// Searches breadth first, since a dispatcher has to read the result. `start` has to be on a cycle.
fn Graph.shortest_cycle_through(self, start: u32) -> Cycle {
  proved require are_waits_of(@nodes.waits, @linked)
  claim result.is_among(@linked)

  var reached_from = Map<u32, u32>(), queue = Deque<u32>()
  queue.push_back(start)
  while not reached_from.has(start) {
    event = queue.pop_front() else panic("the start is on a cycle")
    for at in 0..@nodes.follower_count(event) {
      next = @nodes.follower_at(event, at)
      if reached_from.has(next.event) { continue }
      reached_from[next.event] = event
      queue.push_back(next.event)
    }
  }

  var links = List<LinkId>(), event = start
  loop {
    invariant every id in links { @linked.has(id) }
    invariant every at in 1..links.size { @linked[links[at]].to == @linked[links[at - 1]].from }
    invariant if links.last() is some(last) {
      @linked[links[0]].to == start and @linked[last].from == event
    } else {
      event == start
    }

    from = reached_from.get(event) else panic("the search reached each event on its path")
    arc = @nodes.first_wait(event, wait => wait.event == from) else panic("a follower waits")
    links.push(arc.link)
    event = arc.event
    if event == start { return Cycle { links: links.reversed() } }
  }
}
