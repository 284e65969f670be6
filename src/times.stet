// When each event happens, worked out a level at a time.
//
// Threads only read the times of lower levels, and write to their own part of a buffer. How a level
// is split depends on its size alone, so the number of threads can't affect a result.

part revisits, trials

import ./board { Board, Origin, distant, queued }
import ./frontier { Frontier }
import ./graph { Graph }
import ./nodes { Arc, Follower, Node, Nodes, slot_count }
import ./passengers { Effects, seconds_late }
import ./timetable { EventId, LinkId }

// How many events a thread takes at once.
const batch_size = 512

// A narrower level takes under a quarter of a millisecond, which is too little to repay waking
// other threads and sharing its cells with them.
const wide_level = 8192

pub type Times {
  pub readonly board: Board,
  frontier: Frontier = Frontier.new(),
  // These are kept for their memory.
  left: Leftovers = Leftovers {},
  batches: List<Batch> = [],
}

// An event whose time changed. `held_by` is the link that now sets its time, or none if its own
// schedule or reported delay does.
pub data Move { event: EventId, before: Int, after: Int, held_by: LinkId? }

pub data Settled { moves: List<Move> = [], effects: Effects = Effects {}, revisited: Size = 0 }

// What one thread found in its part of a level.
type Batch { settled: Settled = Settled {}, left: Leftovers = Leftovers {} }

// Every event starts at the origin, and those on the lowest level then push all the rest into
// place. It also returns the passenger delay.
pub fn Times.new(graph: Graph) -> (Times, i128) {
  var times = Times { board: Board.new(graph.levels.size, graph.nodes.first_scheduled) }
  var settled = Settled {}
  for event, level in graph.levels {
    if level == 0 { times.disturb(graph, EventId(u32(event))) }
  }

  while times.settle_level(graph, edit settled) { settled.moves.clear() }
  (times, settled.effects.arrival_change)
}

// Notes that an event's floor or links have changed. Times are stale until `settle`, and levels
// mustn't change before then.
pub fn Times.disturb(edit self, graph: Graph, event: EventId) {
  if @board.mark_queued(u32(event)) { @frontier.add([u32(event)], graph.levels) }
}

// Revisits the disturbed events, and all that their moves disturb. An event disturbs only higher
// levels, so none is revisited twice.
pub fn Times.settle(edit self, graph: Graph) -> Settled {
  var settled = Settled {}
  while @settle_level(graph, edit settled) {}
  settled
}

// Returns false if no level is left.
inline fn Times.settle_level(edit self, graph: Graph, edit settled: Settled) -> Bool {
  if not @frontier.advance() { return false }
  events = @frontier.events()
  settled.revisited += events.size
  if events.size < wide_level {
    revisit_in_place(events, graph, edit @board, edit settled, edit @left)
  } else {
    revisit_on_threads(events, graph, edit @board, edit @batches, edit settled, edit @left)
  }

  @frontier.finish_level()
  @left.queue_disturbed(edit @frontier, graph)
  while @left.set_aside.pop() is some(event) { @revisit(event, graph, edit settled) }
  true
}

// Has the effect of `revisit_in_place`.
fn revisit_on_threads(
  events: [u32],
  graph: Graph,
  edit board: Board,
  edit batches: List<Batch>,
  edit settled: Settled,
  edit left: Leftovers,
) {
  batch_count = events.size.ceil_div(batch_size)
  batches.grow_to(batch_count, Batch {})
  batches[..batch_count].parallel_each((k, edit batch) => {
    part = events.chunk_up_to(k, batch_size)
    revisit_read_only(part, graph, board.origin, board.cells, edit batch.settled, edit batch.left)
  })

  for event in events { board.clear_queued(event) }
  left.disturbed.grow_to(slot_count * events.size, 0)
  var count = 0
  for edit batch in batches[..batch_count] {
    for move in batch.settled.moves { board.set_time(u32(move.event), move.after) }
    for event in batch.left.disturbed[..batch.left.disturbed_count] {
      graph.levels.prefetch(event)
      left.disturbed[count] = event
      count += Int(board.mark_queued(event))
    }

    settled.moves.extend(batch.settled.moves)
    batch.settled.moves.clear()
    settled.effects.arrival_change += replace(edit batch.settled.effects.arrival_change, 0)
    left.set_aside.append(batch.left.set_aside.take())
  }

  left.disturbed_count = count
}

// Revisits any event, by the general rule.
fn Times.revisit(edit self, event: u32, graph: Graph, edit settled: Settled) {
  node = graph.nodes.all[event]
  before = @board.time(event)
  after = time_for(node, graph.nodes, other => @board.time(other))
  @board.set_time(event, after)
  if after == before { return }
  held_by = @holder(graph, event)?.link
  settled.moves.push(Move { event: EventId(event), before, after, held_by })
  settled.effects.add_move(event, before, after, graph.nodes)
  for at in 0..graph.nodes.follower_count(event) {
    next = graph.nodes.follower_at(event, at)
    if disturbs(before, after, next, @board.time(next.event)) {
      @disturb(graph, EventId(next.event))
    }
  }
}

// The link that holds an event at its time. In a tie the floor wins, and then the lowest id, since
// the order of the arcs depends on the updates that came before.
pub inline fn Times.holder(self, graph: Graph, event: u32) -> Arc? {
  time = @board.time(event)
  if time == graph.nodes.floor_of(graph.nodes.all[event]) { return none }
  var holder: Arc? = none
  for at in 0..graph.nodes.wait_count(event) {
    arc = graph.nodes.wait_at(event, at)
    if @board.time(arc.event) + arc.minimum == time and arc.link <= (holder?.link else arc.link) {
      holder = arc
    }
  }

  holder
}

// Whether a move matters to a follower that's at `time` so far. It does if it pushes that event
// later, or if it was what held the event there.
inline fn disturbs(before: Int, after: Int, next: Follower, time: Int) -> Bool {
  after + next.minimum > time or before + next.minimum == time
}

inline fn time_for(node: Node, nodes: Nodes, time_of: pure fn(u32) -> Int) -> Int {
  by_slots = earliest(nodes.floor_of(node), node.waits(), time_of)
  earliest(by_slots, nodes.spill_of(node).waits, time_of)
}

// The time of an event with this floor, which waits for these arcs.
fn earliest(floor: Int, waits: [Arc], time_of: pure fn(u32) -> Int) -> Int {
  // It cuts nothing short, and a second sooner would.
  claim result >= floor
  claim every arc in waits { result >= time_of(arc.event) + arc.minimum }
  claim result == floor or any arc in waits { result == time_of(arc.event) + arc.minimum }

  var time = floor
  for arc in waits { time = max(time, time_of(arc.event) + arc.minimum) }
  time
}
