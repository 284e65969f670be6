// When each event happens, worked out a level at a time.
//
// Threads only read the times of lower levels, and write to their own part of a buffer. How a level
// is split depends on its size alone, so the number of threads can't affect a result.

import ./frontier { Frontier }
import ./graph { Graph }
import ./nodes { Arc, Follower, Node, Nodes, long_ago, slot_count }
import ./passengers { Effects }
import ./rows { Rows }
import ./timetable { EventId, LinkId, max_count }

// How many events a thread takes at once. A level of no more than this stays on the calling thread.
const batch_size = 128

pub type Times {
  // Each event's time, and then those of the two placeholders for empty slots.
  pub readonly actual: List<Int>,
  frontier: Frontier,
  batches: List<Batch>,
}

// An event whose time changed. `held_by` is the link that now sets its time, or none if its own
// schedule or reported delay does.
pub data Move { event: EventId, before: Int, after: Int, held_by: LinkId? }

pub data Settled { moves: List<Move> = [], effects: Effects = Effects {}, revisited: Size = 0 }

// What one thread found in its part of a level: what moved, and what that may move in turn.
type Batch {
  moves: List<Move> = [],
  effects: Effects = Effects {},
  disturbed: List<Disturbed> = [],
}

type Disturbed { event: u32, level: u32 }

pub fn Times.new(graph: Graph) -> Times {
  nodes = graph.nodes
  var actual = List.filled(nodes.all.size + 2, 0), settled = List<Int>()
  actual[nodes.no_awaited()] = long_ago
  actual[nodes.no_follower()] = Int.max_value()
  level_count = Int(graph.levels.max() else 0) + 1
  by_level = events_by_level(graph.levels, level_count)
  for level in 0..level_count {
    events = by_level.row(level)
    settled.grow_to(events.size, 0)
    settled[..events.size].parallel_chunks(batch_size, (start, edit batch) => {
      for i, edit time in batch {
        time = time_for(nodes.all[events[start + i]], nodes, other => actual[other])
      }
    })

    for i, event in events { actual[event] = settled[i] }
  }

  frontier = Frontier.new(nodes.all.size)
  Times { actual, frontier, batches: [] }
}

fn events_by_level(levels: [u32], level_count: Size) -> Rows<u32> {
  var widths = List.filled(level_count, u32(0))
  for level in levels { widths[level] += 1 }
  var by_level = Rows<u32>.new(widths, 0)
  for event, level in levels { by_level.push(level, u32(event)) }
  by_level
}

// Notes that an event's floor or links have changed. Times are stale until `settle`, and levels
// mustn't change before then.
pub fn Times.disturb(edit self, graph: Graph, event: EventId) {
  @frontier.add(u32(event), graph.levels[Int(event)])
}

// Revisits the disturbed events, and all that their moves disturb. An event disturbs only higher
// levels, so none is revisited twice.
pub fn Times.settle(edit self, graph: Graph) -> Settled {
  var settled = Settled {}, events = List<u32>()
  while @frontier.take_lowest(edit events) {
    count = events.size.ceil_div(batch_size)
    @batches.grow_to(count, Batch {})
    @batches[..count].parallel_each((k, edit batch) => {
      batch.revisit(events.chunk_up_to(k, batch_size), graph, @actual)
    })

    for batch in @batches[..count] {
      for move in batch.moves { @actual[Int(move.event)] = move.after }
      for next in batch.disturbed { @frontier.add(next.event, next.level) }
      settled.moves.extend(batch.moves)
      settled.effects.add(batch.effects)
    }

    settled.revisited += events.size
  }

  settled
}

pub fn Times.held_by(self, graph: Graph, id: EventId) -> LinkId? {
  holding_link(@actual[Int(id)], graph.nodes.all[Int(id)], graph.nodes, @actual)
}

// The new time of each event that would move if a link, which leads to `to`, were dropped and left
// the floors as they are. It keeps its state in its own small tables, so that many can run at once.
pub fn Times.moves_without(self, graph: Graph, link: LinkId, to: EventId) -> Map<u32, Int> {
  var moved = Map<u32, Int>(), queue = Heap<Int>(), last = -1
  var other_waits = List<Arc>()
  graph.nodes.each_wait(u32(to), arc => {
    if arc.link != link { other_waits.push(arc) }
  })

  queue.push(place_in_order(graph, u32(to)), (a, b) => a < b)
  while queue.pop((a, b) => a < b) is some(place) {
    // An event that was queued twice comes out twice in a row.
    if replace(edit last, place) == place { continue }
    event = u32(place % max_count)
    node = graph.nodes.all[event]
    before = @actual[event]
    after = if event == u32(to) {
      earliest(graph.nodes.floor_of(node), other_waits, other => @actual[other])
    } else {
      time_for(node, graph.nodes, other => moved.get(other) else @actual[other])
    }

    if after == before { continue }
    moved[event] = after
    graph.nodes.each_follower(event, next => {
      if disturbs(before, after, next, @actual[next.event]) {
        queue.push(place_in_order(graph, next.event), (a, b) => a < b)
      }
    })
  }

  moved
}

// One number that sorts by level, and then by event.
fn place_in_order(graph: Graph, event: u32) -> Int { Int(graph.levels[event]) * max_count + event }

fn Batch.revisit(edit self, events: [u32], graph: Graph, actual: [Int]) {
  @moves.clear()
  @disturbed.clear()
  @effects = Effects {}
  for event in events {
    before = actual[event]
    node = graph.nodes.all[event]
    after = time_for(node, graph.nodes, other => actual[other])
    if after == before { continue }
    held_by = holding_link(after, node, graph.nodes, actual)
    @moves.push(Move { event: EventId(event), before, after, held_by })
    @effects.add_move(event, before, after, graph.nodes)
    graph.nodes.each_follower(event, next => {
      if disturbs(before, after, next, actual[next.event]) {
        @disturbed.push(Disturbed { event: next.event, level: graph.levels[next.event] })
      }
    })
  }
}

// Whether a move matters to a follower that's at `time` so far. It does if it
// pushes that event later, or if it was what held the event there.
inline fn disturbs(before: Int, after: Int, next: Follower, time: Int) -> Bool {
  after + next.minimum > time or before + next.minimum == time
}

inline fn time_for(node: Node, nodes: Nodes, time_of: pure fn(u32) -> Int) -> Int {
  by_slots = earliest(nodes.floor_of(node), node.waits(), time_of)
  earliest(by_slots, nodes.spill_of(node).waits, time_of)
}

// The time of an event with this floor, which waits for these arcs.
fn earliest(floor: Int, waits: [Arc], time_of: pure fn(u32) -> Int) -> Int {
  // It cuts nothing short, and a second sooner would.
  claim result >= floor
  claim every arc in waits { result >= time_of(arc.event) + arc.minimum }
  claim result == floor or any arc in waits { result == time_of(arc.event) + arc.minimum }

  var time = floor
  for arc in waits { time = max(time, time_of(arc.event) + arc.minimum) }
  time
}

// The link that holds an event at `time`. In a tie the floor wins, and then the lowest id, since
// the order of the arcs depends on the updates that came before.
fn holding_link(time: Int, node: Node, nodes: Nodes, actual: [Int]) -> LinkId? {
  if time == nodes.floor_of(node) { return none }
  var holder: LinkId? = none
  for waits in [node.waits()[..], nodes.spill_of(node).waits[..]] {
    for arc in waits {
      if actual[arc.event] + arc.minimum == time { holder = min(arc.link, holder else arc.link) }
    }
  }

  holder
}
