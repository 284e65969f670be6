// When each event happens, worked out a level at a time.
//
// Threads only read the times of lower levels, and write to their own part of a buffer. How a level
// is split depends on its size alone, so the number of threads can't affect a result.

part batches, revisits, trials
part proofs/batches, proofs/times, proofs/trials

import ./board { Board, Origin, cell_for, distant, queued }
import ./frontier { Frontier }
import ./graph { Graph, is_fit_to_settle, mirror }
import ./links { is_among }
import ./nodes { Arc, Follower, Node, Nodes, long_ago, slot_count, slots_hold_links }
import ./passengers {
  Effects, adds_a_move, are_effects, arrival_delay, cost_of_move, nobody_is_late, seconds_late,
}
import ./recompute {
  are_earliest, are_grounded, are_in_levels, is_cause, is_earliest, is_tight, moved_count,
  recomputed, times_follow_origin, waits_without,
}
import ./timetable { EventId, LinkId }

// How many events a thread takes at once.
const batch_size = 512

// A narrower level takes under a quarter of a millisecond, which is too little to repay waking
// other threads and sharing its cells with them.
const wide_level = 8192

pub type Times {
  pub readonly board: Board,
  frontier: Frontier = Frontier.new(),
  // These are kept for their memory.
  left: Leftovers = Leftovers {},
  batches: List<Batch> = [],
}

// Whether no update is under way.
pub spec fn Times.is_at_rest(self) -> Bool {
  @is_between_levels()
    and @has_not_begun()
    and @frontier.is_empty()
    and not @board.is_queued.has(true)
}

// Whether the only work that's waiting is the events that have been disturbed.
pub spec fn Times.is_ready(self, levels: [u32]) -> Bool {
  @is_between_levels() and holds_queued(@frontier, @board.is_queued, levels, -1)
}

pub spec fn Times.has_not_begun(self) -> Bool { @frontier.level == 0 }

spec fn Times.is_between_levels(self) -> Bool {
  @left.set_aside.is_empty() and every batch in @batches { batch.is_empty() }
}

pub spec fn are_earliest_or_queued(
  times: [Int],
  is_queued: [Bool],
  floors: [Int],
  waits: [List<Arc>],
) -> Bool {
  is_queued.size == times.size
    and floors.size == times.size
    and waits.size == times.size
    and every event, time in times {
      is_queued[event] or is_earliest(time, floors[event], waits[event], times)
    }
}

// An event whose time changed. `held_by` is the link that now sets its time, or none if its own
// schedule or report does.
pub data Move { event: EventId, before: Int, after: Int, held_by: LinkId? }

// Whether it's a real move between these times, and names the cause of the new one.
internal spec fn Move.is_between(self, before: [Int], after: [Int], nodes: Nodes) -> Bool {
  opaque
  event = Int(@event)
  event < nodes.waits.size
    and before.get(event) == @before
    and after.get(event) == @after
    and @before != @after
    and is_cause(@held_by, @after, nodes.floors[event], nodes.waits[event], after)
}

// Whether each event whose time differs has one move, and no other event has any.
pub spec fn are_each_move_once(moves: [Move], before: [Int], after: [Int]) -> Bool {
  every event: u32 {
    moves.count(move => u32(move.event) == event) == Int(before.get(event) != after.get(event))
  }
}

pub spec fn are_by_level(moves: [Move], levels: [u32]) -> Bool {
  every later, move in moves {
    every at in 0..later { level_of(moves[at], levels) <= level_of(move, levels) }
  }
}

spec fn level_of(move: Move, levels: [u32]) -> Int { levels.get(Int(move.event)) else 0 }

pub data Settled {
  moves: List<Move> = [],
  effects: Effects = Effects {},
  revisited: Size = 0,
  // The events that `revisited` counts.
  visited: ProofOnly<List<u32>> = proof_only([]),
}

// Whether an update touched an event, or moved one that it waits for.
pub spec fn may_revisit(
  event: Int,
  touched: [Bool],
  before: [Int],
  after: [Int],
  waits: [List<Arc>],
) -> Bool {
  touched.get(event) == true
    or (waits.get(event) is some(arcs)
      and any arc in arcs { before.get(arc.event) != after.get(arc.event) })
}

// Every event starts at the origin, and those on the lowest level then push all the rest into
// place. It also returns the passenger delay.
pub fn Times.new(graph: Graph) -> (Times, i128) {
  spec nodes = graph.nodes
  spec origin = nodes.first_scheduled - 1

  proved require graph.is_valid(), are_grounded(nodes.floors, nodes.waits, origin)
  proved require every event, arcs in nodes.waits { arcs.size > 0 or graph.levels[event] == 0 }
  claim result.0.is_at_rest(), result.0.board.origin == origin
  claim are_earliest(result.0.board.times, nodes.floors, nodes.waits)
  claim result.1 == arrival_delay(nodes.passengers, nodes.scheduled, result.0.board.times)

  var times = Times { board: Board.new(graph.levels.size, graph.nodes.first_scheduled) }
  var settled = Settled {}
  for event, level in graph.levels {
    invariant times.is_ready(graph.levels)
    invariant every other in 0..event { graph.levels[other] > 0 or times.board.is_queued[other] }

    if level == 0 { times.disturb(graph, EventId(u32(event))) }
  }

  goal: ProofOnly<Goal> = proof_only(goal_for(times.board, graph, keeps_moves: false))
  proof times_follow_origin(goal.after, nodes.floors, nodes.waits, graph.levels, origin, 1 << 32)
  prove every event, arcs in nodes.waits {
    arcs.is_empty() or goal.passes_on(arcs[0].event, event, arcs[0].minimum)
  }

  prove goal.is_on_course(times.board.times, times.board.is_queued, -1, graph)
  proof skips_levels(goal, times.board.times, times.board.is_queued, -1, 0, graph)
  proof nobody_is_late(nodes.passengers, nodes.scheduled, goal.before)
  while times.settle_level(graph, edit settled, goal) {
    invariant times.is_settling(settled, goal, graph)

    settled.moves.clear()
  }

  (times, settled.effects.arrival_change)
}

// Notes that an event's floor or links have changed. Times are stale until `settle`, and levels
// mustn't change before then.
pub fn Times.disturb(edit self, graph: Graph, event: EventId) {
  claim Int(event) < @board.times.size
  claim @board.is_queued == (old @board.is_queued).with_item_at(Int(event), true)
  claim if (old self).is_ready(graph.levels) { @is_ready(graph.levels) }

  if @board.mark_queued(u32(event)) { @frontier.add([u32(event)], graph.levels) }
}

// Revisits the disturbed events, and all that their moves disturb. An event disturbs only higher
// levels, so none is revisited twice.
pub fn Times.settle(edit self, graph: Graph) -> Settled {
  spec nodes = graph.nodes

  proved require graph.is_valid(), are_grounded(nodes.floors, nodes.waits, long_ago)
  proved require @board.origin < nodes.first_scheduled
  proved require @is_ready(graph.levels), @has_not_begun()
  proved require are_earliest_or_queued(@board.times, @board.is_queued, nodes.floors, nodes.waits)
  claim @is_at_rest(), are_earliest(@board.times, nodes.floors, nodes.waits)
  claim every move in result.moves { move.is_between(old @board.times, @board.times, nodes) }
  claim are_each_move_once(result.moves, old @board.times, @board.times)
  claim are_by_level(result.moves, graph.levels)
  claim are_effects(
    result.effects.arrival_change,
    result.effects.broken,
    old @board.times,
    @board.times,
    nodes,
  )
  claim result.moves.size <= result.revisited
  claim result.revisited <= range_list(0, nodes.all.size).count(event => {
    may_revisit(event, old @board.is_queued, old @board.times, @board.times, nodes.waits)
  })

  goal: ProofOnly<Goal> = proof_only(goal_for(@board, graph, keeps_moves: true))

  // An event that nothing disturbs already has the right time.
  proof starts_on_course(goal, @board.is_queued, graph, @board.origin)
  proof skips_levels(goal, @board.times, @board.is_queued, -1, 0, graph)
  var settled = Settled {}
  while @settle_level(graph, edit settled, goal) {
    // Each event that still has to move is queued, or will be by a move that's yet to come.
    invariant @is_settling(settled, goal, graph)
  }

  proof counts_visits(goal, settled.visited, graph, nodes.all.size)
  prove every event in settled.visited { event < nodes.all.size }
  proof counts_moves(settled.moves, settled.visited, 1 << 32)
  settled
}

// Returns false if no level is left.
inline fn Times.settle_level(
  edit self,
  graph: Graph,
  edit settled: Settled,
  goal: ProofOnly<Goal>,
) -> Bool {
  proved require @is_settling(settled, goal, graph)
  claim if result {
    @is_settling(settled, goal, graph)
  } else {
    @is_at_rest() and @board.times == goal.after
  }

  claim result or (identical(settled, old settled) and @board.times == old @board.times)

  if not @frontier.advance() {
    proof none_queued_below(@frontier, @board.is_queued, graph.levels, 1 << 32)
    proof skips_levels(goal, @board.times, @board.is_queued, old @frontier.level, 1 << 32, graph)
    return false
  }

  proof none_queued_below(@frontier, @board.is_queued, graph.levels, @frontier.level)
  proof skips_levels(
    goal,
    @board.times,
    @board.is_queued,
    old @frontier.level,
    @frontier.level,
    graph,
  )
  pass: ProofOnly<Pass> =
    proof_only(Pass { goal, level: @frontier.level, was_queued: @board.is_queued })
  events = @frontier.events()
  settled.revisited += events.size
  spec visits = events
  settled.visited = proof_only(settled.visited + events)
  prove pass.is_at(events, @left.set_aside, [], @board, graph)
  if events.size < wide_level {
    revisit_in_place(events, graph, edit @board, edit settled, edit @left, pass)
  } else {
    revisit_on_threads(events, graph, edit @board, edit @batches, edit settled, edit @left, pass)
  }

  @frontier.finish_level()
  @left.queue_disturbed(edit @frontier, graph)
  while @left.set_aside.pop() is some(event) {
    invariant goal.is_on_course(@board.times, @board.is_queued, @frontier.level, graph)
    invariant holds_queued(@frontier, @board.is_queued, graph.levels, @frontier.level)
    invariant goal.accounts_for(settled, @board.times, @frontier.level, graph)
    invariant share_level([], @left.set_aside, @frontier.level, @board.is_queued, graph.levels)

    @revisit(event, graph, edit settled, goal)
  }

  proof visits_level(
    pass,
    old settled.visited,
    visits,
    old @board.times,
    @board.is_queued,
    @board.times,
    graph,
  )
  true
}

// Revisits any event, by the general rule.
fn Times.revisit(
  edit self,
  event: u32,
  graph: Graph,
  edit settled: Settled,
  goal: ProofOnly<Goal>,
) {
  spec level = old @frontier.level

  proved require goal.fits(graph, @board.origin),
    goal.is_on_course(@board.times, @board.is_queued, level, graph)
  proved require holds_queued(@frontier, @board.is_queued, graph.levels, level)
  proved require goal.accounts_for(settled, @board.times, level, graph)
  proved require is_queued_on(level, event, @board.is_queued, graph.levels)
  claim goal.accounts_for(settled, @board.times, level, graph)
  claim goal.is_on_course(@board.times, @board.is_queued, level, graph)
  claim holds_queued(@frontier, @board.is_queued, graph.levels, level)
  claim goal.has_more_queued(
    @board.is_queued,
    (old @board.is_queued).with_item_at(event, false),
    level,
    graph,
  )

  before = @board.time(event)
  after = @time_after(event, graph, goal)
  if after != before { @disturb_followers(event, before, after, graph, goal) }
  proof settles_event(goal, @board.times, @board.is_queued, level, graph, event)
  @board.set_time(event, after)
  if after == before { return }
  proof waits_are_settled(goal, @board, graph, event)
  prove is_earliest(after, graph.nodes.floors[event], graph.nodes.waits[event], @board.times)
  move = Move { event: EventId(event), before, after, held_by: @holder(graph, event)?.link }
  proof lists_one_more(goal, settled.moves, move, old @board.times, level, graph)
  settled.moves.push(move)
  proof adds_a_move(
    settled.effects.arrival_change,
    settled.effects.broken,
    goal.before,
    old @board.times,
    graph.nodes,
    event,
    after,
  )
  settled.effects.add_move(event, before, after, graph.nodes)
}

inline fn Times.time_after(self, event: u32, graph: Graph, goal: ProofOnly<Goal>) -> Int {
  proved require goal.fits(graph, @board.origin), event < graph.levels.size
  proved require goal.is_on_course(@board.times, @board.is_queued, graph.levels[event], graph)
  claim result == goal.after[event]

  proof waits_are_settled(goal, @board, graph, event)
  time_for(graph.nodes.all[event], graph.nodes, other => @board.time(other))
}

inline fn Times.disturb_followers(
  edit self,
  event: u32,
  before: Int,
  after: Int,
  graph: Graph,
  goal: ProofOnly<Goal>,
) {
  spec level = graph.levels[event]

  proved require goal.fits(graph, @board.origin), event < graph.levels.size
  proved require goal.is_on_course(@board.times, @board.is_queued, level, graph)
  proved require holds_queued(@frontier, @board.is_queued, graph.levels, level)
  proved require before == goal.before[event], after == goal.after[event], before != after
  claim goal.has_more_queued(@board.is_queued, old @board.is_queued, level, graph)
  claim holds_queued(@frontier, @board.is_queued, graph.levels, level)
  claim goal.has_warned(event, graph.nodes.followers[event], @board.is_queued)

  proof followers_are_unmoved(goal, @board, graph, event)
  for at in 0..graph.nodes.follower_count(event) {
    invariant goal.has_more_queued(@board.is_queued, old @board.is_queued, level, graph)
    invariant holds_queued(@frontier, @board.is_queued, graph.levels, level)
    invariant goal.has_warned(event, graph.nodes.followers[event][..at], @board.is_queued)

    next = graph.nodes.follower_at(event, at)
    if disturbs(before, after, next, @board.time(next.event)) {
      @disturb(graph, EventId(next.event))
    }
  }
}

// The link that holds an event at its time. In a tie the floor wins, and then the lowest id, since
// the order of the arcs depends on the updates that came before.
pub inline fn Times.holder(self, graph: Graph, event: u32) -> Arc? {
  spec times = @board.times
  spec floor = graph.nodes.floors[event]
  spec arcs = graph.nodes.waits[event]

  claim event < graph.nodes.all.size
    and if event < times.size and is_earliest(times[event], floor, arcs, times) {
      is_cause(result?.link, times[event], floor, arcs, times)
        and if result is some(arc) { arcs.has(arc) }
    }

  time = @board.time(event)
  if time == graph.nodes.floor_of(graph.nodes.all[event]) { return none }
  var holder: Arc? = none
  for at in 0..graph.nodes.wait_count(event) {
    invariant if event < times.size and is_earliest(time, floor, arcs, times) {
      (if holder is some(first) { arcs.has(first) and is_tight(first, time, times) })
        and every done in arcs[..at] {
          if is_tight(done, time, times) { holder is some(first) and first.link <= done.link }
        }
    }

    arc = graph.nodes.wait_at(event, at)
    if @board.time(arc.event) + arc.minimum == time and arc.link <= (holder?.link else arc.link) {
      holder = arc
    }
  }

  holder
}

// Whether a move matters to a follower that's at `time` so far. It does if it pushes that event
// later, or if it was what held the event there.
inline fn disturbs(before: Int, after: Int, next: Follower, time: Int) -> Bool {
  after + next.minimum > time or before + next.minimum == time
}

inline fn time_for(node: Node, nodes: Nodes, time_of: pure fn(u32) -> Int) -> Int {
  // An empty slot mustn't hold back an event that's before the origin.
  by_slots = earliest(nodes.floor_of(node), node.waits(), other => {
    if other == nodes.all.size { long_ago } else { time_of(other) }
  })

  earliest(by_slots, nodes.spill_of(node).waits, time_of)
}

// The time of an event with this floor, which waits for these arcs.
fn earliest(floor: Int, waits: [Arc], time_of: pure fn(u32) -> Int) -> Int {
  // It cuts nothing short, and a second sooner would.
  claim result >= floor
  claim every arc in waits { result >= time_of(arc.event) + arc.minimum }
  claim result == floor or any arc in waits { result == time_of(arc.event) + arc.minimum }

  var time = floor
  for arc in waits { time = max(time, time_of(arc.event) + arc.minimum) }
  time
}
