// Who waits for whom. Every event has a level, and waits only for events on lower levels. So the
// events of one level are independent, and a cycle is exactly what makes levels impossible.

import ./links { Links }
import ./nodes { Nodes }
import ./timetable { LinkId }

// Only every fourth level is used at first. Events that a new link raises then fit into the gaps,
// and the raise dies out. With no gaps, it would run on to the end of the day.
const level_spacing = 4

// How many steps ahead a node is fetched.
const lookahead = 16

pub type Graph {
  pub nodes: Nodes,
  pub readonly levels: List<u32>,
  // How many times an event has been raised since all the levels were last assigned.
  raise_count: Size = 0,
}

// Each link ends where the next begins, and the last ends where the first begins.
pub data Cycle { links: List<LinkId> }

// `nodes` has no links yet.
pub fn Graph.new(take nodes: Nodes, links: Links) -> Graph fails Cycle {
  for at in 0..links.count() {
    if at + lookahead < links.count() {
      later = links.span(LinkId(u32(at + lookahead)))
      nodes.all.prefetch(later.from)
      nodes.all.prefetch(later.to)
    }

    nodes.link(LinkId(u32(at)), links.span(LinkId(u32(at))))
  }

  var graph = Graph { nodes, levels: [] }
  graph.assign_levels()
  graph
}

// Removing a link leaves the levels valid, if higher than they need be.
pub fn Graph.disconnect(edit self, id: LinkId, links: Links) { @nodes.unlink(id, links.span(id)) }

// Adds these of `links`, or fails and adds none.
//
// Raising events one link at a time is quick, but levels only creep up that way, and a long series
// of links can raise the same events again and again. So once that has cost as much as assigning
// all the levels afresh, we do that instead.
pub fn Graph.connect(edit self, ids: [LinkId], links: Links) fails Cycle {
  var added = 0
  {
    for id in ids {
      link = links.span(id)
      @nodes.link(id, link)
      added += 1
      if @raise_count <= @levels.size { @raise_above(link.from, link.to) }
    }

    if @raise_count > @levels.size { @assign_levels() }
  } catch cycle {
    for id in ids[..added] { @disconnect(id, links) }
    fail cycle
  }
}

// Mends the levels after a new arc, by raising `to` above `from`, and then whatever waits for it.
// If that would raise `from` itself, the arc has closed a cycle, and no level changes.
fn Graph.raise_above(edit self, from: u32, to: u32) {
  if @levels[to] > @levels[from] { return }

  // Going in the order of the old levels, an event's new level is final when its turn comes.
  var raised = Map.of_pairs([(to, @levels[from] + 1)]), queue = Heap<(u32, u32)>()
  queue.push((@levels[to], to), (a, b) => a < b)
  while queue.pop((a, b) => a < b) is some((_, event)) {
    if event == from { fail @shortest_cycle_through(from) }
    needed = (raised.get(event) else panic("a queued event was raised")) + 1
    for at in 0..@nodes.follower_count(event) {
      next = @nodes.follower_at(event, at)
      old_level = @levels[next.event]
      if old_level >= needed { continue }
      edit level = raised.get_or_insert(next.event, old_level)
      if level == old_level { queue.push((old_level, next.event), (a, b) => a < b) }
      level = max(level, needed)
    }
  }

  for event, level in raised { @levels[event] = level }
  @raise_count += raised.size
}

// Puts each event `level_spacing` above the highest that it waits for, by Kahn's algorithm. A
// failure leaves the levels as they were.
fn Graph.assign_levels(edit self) {
  count = @nodes.all.size
  var waits_left = List.filled_by(count, event => u32(@nodes.wait_count(u32(event))))
  var levels = List.filled(count, u32(0)), level: u32 = 0
  var ready = List<u32>(), next = List<u32>()
  for event, left in waits_left {
    if left == 0 { ready.push(u32(event)) }
  }

  while not ready.is_empty() {
    for i, event in ready {
      if ready.get(i + lookahead) is some(later) { @nodes.all.prefetch(later) }
      if ready.get(i + lookahead / 2) is some(soon) {
        levels.prefetch(soon)
        for follower in @nodes.all[soon].followers { waits_left.prefetch(follower) }
      }

      levels[event] = level
      for at in 0..@nodes.follower_count(event) {
        follower = @nodes.follower_at(event, at)
        waits_left[follower.event] -= 1
        if waits_left[follower.event] == 0 { next.push(follower.event) }
      }
    }

    swap(edit ready, edit next)
    next.clear()
    level += level_spacing
  }

  if waits_left.find_where(left => left > 0) is some(stuck) {
    fail @shortest_cycle_through(@cycle_behind(u32(stuck), waits_left))
  }

  @levels = levels
  @raise_count = 0
}

// Returns an event on a cycle. A stuck event may only be downstream of one, but it always waits for
// another stuck event, so walking back has to come round.
fn Graph.cycle_behind(self, stuck: u32, waits_left: [u32]) -> u32 {
  var seen = Set<u32>(), event = stuck
  while not seen.has(event) {
    seen.add(event)
    arc = @nodes.first_wait(event, arc => waits_left[arc.event] > 0)
      else panic("a stuck event waits for another")

    event = arc.event
  }

  event
}

// Searches breadth first, since a dispatcher has to read the result. `start` has to be on a cycle.
fn Graph.shortest_cycle_through(self, start: u32) -> Cycle {
  var reached_from = Map<u32, u32>(), queue = Deque<u32>()
  queue.push_back(start)
  while not reached_from.has(start) {
    event = queue.pop_front() else panic("the start is on a cycle")
    for at in 0..@nodes.follower_count(event) {
      next = @nodes.follower_at(event, at)
      if reached_from.has(next.event) { continue }
      reached_from[next.event] = event
      queue.push_back(next.event)
    }
  }

  var links = List<LinkId>(), event = start
  loop {
    from = reached_from.get(event) else panic("the search reached each event on its path")
    arc = @nodes.first_wait(event, wait => wait.event == from) else panic("a follower waits")
    links.push(arc.link)
    event = arc.event
    if event == start { return Cycle { links: links.reversed() } }
  }
}
