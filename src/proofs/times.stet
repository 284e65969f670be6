// Why an update ends with the times of a full recomputation, though it skips most events.
//
// An event is *stale* while it doesn't have its recomputed time. Each stale event is queued, or
// waits for a stale one whose move will disturb it. So the lowest stale event is always queued.

part of times

// The times when an update begins to settle, and those that it has to end with.
// Loading a timetable doesn't keep its moves.
spec data Goal { before: List<Int>, after: List<Int>, touched: List<Bool>, keeps_moves: Bool }

spec fn Goal.fits(self, graph: Graph, origin: Int) -> Bool {
  @is_for(graph, origin) and are_earliest(@after, graph.nodes.floors, graph.nodes.waits)
}

spec fn Goal.is_for(self, graph: Graph, origin: Int) -> Bool {
  @before.size == graph.levels.size
    and @after.size == graph.levels.size
    and graph.nodes.all.size == graph.levels.size
    and are_in_levels(graph.nodes.waits, graph.levels)
    and mirror(graph.nodes.followers, graph.nodes.waits)
    and origin < graph.nodes.first_scheduled
    and every time in @after { time > long_ago }
}

spec fn goal_for(board: Board, graph: Graph, keeps_moves: Bool) -> Goal {
  opaque

  require graph.is_valid(), board.times.size == graph.levels.size
  require are_grounded(graph.nodes.floors, graph.nodes.waits, long_ago)
  require board.origin < graph.nodes.first_scheduled
  claim result.before == board.times, result.touched == board.is_queued
  claim result.keeps_moves == keeps_moves, result.fits(graph, board.origin)

  is_fit_to_settle(graph)
  after = recomputed(graph.nodes.floors, graph.nodes.waits, graph.levels)
  times_follow_origin(after, graph.nodes.floors, graph.nodes.waits, graph.levels, long_ago, 1 << 32)
  Goal { before: board.times, after, touched: board.is_queued, keeps_moves }
}

spec fn Times.is_settling(self, settled: Settled, goal: Goal, graph: Graph) -> Bool {
  goal.accounts_for(settled, @board.times, @frontier.level, graph)
    and goal.allows_visits(settled.visited, @board.is_queued, @frontier.level, graph)
    and goal.has_visited_moves(settled.visited, @board.times)
    and settled.revisited == settled.visited.size
    and @is_ready(graph.levels)
    and goal.fits(graph, @board.origin)
    and goal.is_on_course(@board.times, @board.is_queued, @frontier.level, graph)
}

// Whether the move of `from` disturbs `to`, which waits this long after it.
spec fn Goal.passes_on(self, from: Int, to: Int, minimum: Int) -> Bool {
  @before.get(from) is some(before)
    and @after.get(from) is some(after)
    and @before.get(to) is some(time)
    and after != before
    and (after + minimum > time or before + minimum == time)
}

spec fn Goal.is_on_course(self, times: [Int], is_queued: [Bool], level: Int, graph: Graph) -> Bool {
  opaque
  levels = graph.levels
  [@before.size, @after.size, is_queued.size, levels.size, graph.nodes.waits.size]
      == [times.size; 5]
    and every event, time in times {
      if is_queued[event] {
        levels[event] >= level and time == @before[event] and @is_due(event, graph)
      } else if levels[event] <= level {
        time == @after[event]
      } else {
        time == @before[event]
          and @starts_in_order(event, graph)
          and (time == @after[event] or any arc in graph.nodes.waits[event] {
            @passes_on(arc.event, event, arc.minimum) and times[arc.event] != @after[arc.event]
          })
      }
    }
}

// Whether an event starts no sooner than those that it waits for. So if it's before the origin,
// they are too, and their moves don't have to find it by its cell.
spec fn Goal.starts_in_order(self, event: Int, graph: Graph) -> Bool {
  opaque
  arcs = graph.nodes.waits.get(event) else return false
  every arc in arcs {
    (@before.get(arc.event) else 0) <= (@before.get(event) else 0)
  }
}

// Whether each of these followers is queued, if the event's move disturbs it.
spec fn Goal.has_warned(self, event: Int, nexts: [Follower], is_queued: [Bool]) -> Bool {
  every next in nexts {
    if @passes_on(event, next.event, next.minimum) { is_queued.get(next.event) == true }
  }
}

// Whether the frontier has each queued event above `level`, once, and nothing else.
spec fn holds_queued(frontier: Frontier, is_queued: [Bool], levels: [u32], above: Int) -> Bool {
  opaque
  every level: u32 {
    every event: u32 {
      frontier.copies(level, event)
        == Int(level > above and is_queued_on(level, event, is_queued, levels))
    }
  }
}

spec fn is_queued_on(level: Int, event: Int, is_queued: [Bool], levels: [u32]) -> Bool {
  is_queued.get(event) == true and levels.get(event) is some(its_level) and its_level == level
}

// Whether the two lists have each event that's queued on the level, once, and nothing else.
spec fn share_level(
  events: [u32],
  set_aside: [u32],
  level: Int,
  is_queued: [Bool],
  levels: [u32],
) -> Bool {
  opaque
  every event: u32 {
    events.count_of(event) + set_aside.count_of(event)
      == Int(is_queued_on(level, event, is_queued, levels))
  }
}

// Whether these are the events above the level that have been queued since `was_queued`.
spec fn are_newly_queued(
  events: [u32],
  level: Int,
  was_queued: [Bool],
  is_queued: [Bool],
  levels: [u32],
) -> Bool {
  opaque
  every event: u32 {
    events.count_of(event)
      == if event < levels.size and levels[event] > level {
        Int(is_queued.get(event) == true) - Int(was_queued.get(event) == true)
      } else {
        0
      }
  }
}

// An event that had its earliest time keeps it, unless a move disturbs it.
proof fn starts_on_course(goal: Goal, is_queued: [Bool], graph: Graph, origin: Int) {
  spec waits = graph.nodes.waits

  require goal.fits(graph, origin), is_queued == goal.touched
  require are_earliest_or_queued(goal.before, is_queued, graph.nodes.floors, waits)

  claim goal.is_on_course(goal.before, is_queued, -1, graph)

  // An event that has to move is queued already, or a move will be passed on to it.
  prove every event, time in goal.before {
    is_queued[event]
      or time == goal.after[event]
      or any arc in waits[event] { goal.passes_on(arc.event, event, arc.minimum) }
  } by {
    prove is_earliest(time, graph.nodes.floors[event], waits[event], goal.before)
    prove is_earliest(goal.after[event], graph.nodes.floors[event], waits[event], goal.after)
  }
}

proof fn none_queued_below(frontier: Frontier, is_queued: [Bool], levels: [u32], below: Int) {
  require holds_queued(frontier, is_queued, levels, -1), levels.size <= 1 << 32
  require every level: u32 {
    every event: u32 { level >= below or frontier.copies(level, event) == 0 }
  }

  claim every event, level in levels { level >= below or is_queued.get(event) != true } by {
    prove frontier.copies(level, u32(event)) == 0
  }
}

// The levels that have nothing queued can be skipped.
proof fn skips_levels(
  goal: Goal,
  times: [Int],
  is_queued: [Bool],
  from: Int,
  to: Int,
  graph: Graph,
) {
  require goal.is_on_course(times, is_queued, from, graph), from <= to
  require are_in_levels(graph.nodes.waits, graph.levels)
  require every event, level in graph.levels { level >= to or is_queued.get(event) != true }
  decreases to - from
  claim goal.is_on_course(times, is_queued, to, graph)

  if from < to { skips_levels(goal, times, is_queued, from, to - 1, graph) }
}

proof fn waits_are_settled(goal: Goal, board: Board, graph: Graph, event: u32) {
  require goal.fits(graph, board.origin), event < graph.levels.size
  require goal.is_on_course(board.times, board.is_queued, graph.levels[event], graph)
  claim every arc in graph.nodes.waits[event] {
    arc.event < graph.levels.size and board.times[arc.event] == goal.after[arc.event]
  }
}

proof fn followers_are_unmoved(goal: Goal, board: Board, graph: Graph, event: u32) {
  require goal.fits(graph, board.origin), event < graph.levels.size
  require goal.is_on_course(board.times, board.is_queued, graph.levels[event], graph)
  claim every next in graph.nodes.followers[event] {
    next.event < graph.levels.size
      and graph.levels[next.event] > graph.levels[event]
      and board.times[next.event] == goal.before[next.event]
      and (board.is_queued[next.event] or goal.before[next.event] >= goal.before[event])
      and (goal.before[event] == goal.after[event] or goal.is_due(next.event, graph))
  }
}

proof fn settles_event(
  goal: Goal,
  times: [Int],
  is_queued: [Bool],
  level: Int,
  graph: Graph,
  event: Int,
) {
  require goal.is_on_course(times, is_queued, level, graph),
    is_queued_on(level, event, is_queued, graph.levels)
  require mirror(graph.nodes.followers, graph.nodes.waits)
  require goal.has_warned(event, graph.nodes.followers[event], is_queued)
  claim goal.is_on_course(
    times.with_item_at(event, goal.after[event]),
    is_queued.with_item_at(event, false),
    level,
    graph,
  )
}

// It does no harm to queue more events on higher levels.
proof fn queues_more(
  goal: Goal,
  times: [Int],
  is_queued: [Bool],
  more: [Bool],
  level: Int,
  graph: Graph,
) {
  require goal.is_on_course(times, is_queued, level, graph),
    goal.has_more_queued(more, is_queued, level, graph)
  claim goal.is_on_course(times, more, level, graph)
}

spec fn Goal.has_more_queued(
  self,
  more: [Bool],
  is_queued: [Bool],
  level: Int,
  graph: Graph,
) -> Bool {
  [more.size, is_queued.size] == [graph.levels.size; 2] and every event, its_level in graph.levels {
    more[event] == is_queued[event] or (more[event] and its_level > level and @is_due(event, graph))
  }
}

spec fn Goal.is_due(self, event: Int, graph: Graph) -> Bool {
  may_revisit(event, @touched, @before, @after, graph.nodes.waits)
}

// Whether each of these events was due, and is done with, and none is there twice.
spec fn Goal.allows_visits(
  self,
  visited: [u32],
  is_queued: [Bool],
  level: Int,
  graph: Graph,
) -> Bool {
  opaque
  every event: u32 {
    visited.count_of(event) <= Int(
      event < graph.levels.size
        and graph.levels[event] <= level
        and is_queued.get(event) == false
        and @is_due(event, graph)
    )
  }
}

spec fn Goal.has_visited_moves(self, visited: [u32], times: [Int]) -> Bool {
  opaque
  every event: u32 { times.get(event) == @before.get(event) or visited.has(event) }
}

proof fn visits_level(
  pass: Pass,
  visited: [u32],
  events: [u32],
  earlier: [Int],
  is_queued: [Bool],
  times: [Int],
  graph: Graph,
) {
  require pass.goal.allows_visits(visited, pass.was_queued, pass.level, graph)
  require pass.goal.is_on_course(earlier, pass.was_queued, pass.level, graph)
  require pass.goal.is_on_course(times, is_queued, pass.level, graph)
  require share_level(events, [], pass.level, pass.was_queued, graph.levels)
  require share_level([], [], pass.level, is_queued, graph.levels)
  claim pass.goal.allows_visits(visited + events, is_queued, pass.level, graph)
  claim if pass.goal.has_visited_moves(visited, earlier) {
    pass.goal.has_visited_moves(visited + events, times)
  }
}

proof fn counts_moves(moves: [Move], visited: [u32], below: Int) {
  require every event: u32 {
    moves.count(move => u32(move.event) == event) <= visited.count_of(event)
  }

  require 0 <= below <= 1 << 32
  decreases below
  claim moves.count(move => Int(move.event) < below) <= visited.count(event => event < below)

  if below > 0 {
    last = u32(below - 1)
    counts_moves(moves, visited, below - 1)
    prove visited.count(event => event < below)
      == visited.count(event => event < below - 1) + visited.count_of(last)
  }
}

proof fn counts_visits(goal: Goal, visited: [u32], graph: Graph, below: Int) {
  require every event: u32 { visited.count_of(event) <= Int(goal.is_due(event, graph)) }
  require 0 <= below <= 1 << 32
  decreases below
  claim visited.count(event => event < below)
    <= range_list(0, below).count(event => goal.is_due(event, graph))

  if below > 0 {
    counts_visits(goal, visited, graph, below - 1)
    prove visited.count(event => event < below)
      == visited.count(event => event < below - 1) + visited.count_of(u32(below - 1))
  }
}

spec fn Goal.accounts_for(self, settled: Settled, times: [Int], level: Int, graph: Graph) -> Bool {
  @lists(settled.moves, times, level, graph)
    and are_effects(
      settled.effects.arrival_change, settled.effects.broken, @before, times, graph.nodes,
    )
}

// Whether these are the moves so far, in order.
spec fn Goal.lists(self, moves: [Move], times: [Int], level: Int, graph: Graph) -> Bool {
  opaque
  (every move in moves {
    move.is_between(@before, @after, graph.nodes) and level_of(move, graph.levels) <= level
  })
    and are_by_level(moves, graph.levels)
    and if @keeps_moves { are_each_move_once(moves, @before, times) }
}

// Whether these moves on one level lead from the `earlier` times to `times`.
spec fn Goal.is_step(
  self,
  moves: [Move],
  earlier: [Int],
  times: [Int],
  level: Int,
  graph: Graph,
) -> Bool {
  opaque
  are_each_move_once(moves, earlier, times) and every move in moves {
    move.is_between(@before, @after, graph.nodes)
      and level_of(move, graph.levels) == level
      and earlier.get(Int(move.event)) == move.before
      and times.get(Int(move.event)) == move.after
  }
}

proof fn lists_more(
  goal: Goal,
  moves: [Move],
  more: [Move],
  earlier: [Int],
  times: [Int],
  level: Int,
  graph: Graph,
) {
  require goal.lists(moves, earlier, level, graph), goal.is_step(more, earlier, times, level, graph)
  claim goal.lists(moves + more, times, level, graph)

  prove every event: u32 {
    earlier.get(event) == times.get(event) or earlier.get(event) == goal.before.get(event)
  }
}

proof fn lists_one_more(
  goal: Goal,
  moves: [Move],
  move: Move,
  times: [Int],
  level: Int,
  graph: Graph,
) {
  require goal.lists(moves, times, level, graph),
    move.is_between(goal.before, goal.after, graph.nodes)
  require times.get(Int(move.event)) == move.before, level_of(move, graph.levels) == level
  claim goal.lists(moves + [move], times.with_item_at(Int(move.event), move.after), level, graph)
}

// The time that a slot allows. An empty one holds nothing back.
spec fn allowed_by(node: Node, slot: Int, times: [Int]) -> Int {
  require 0 <= slot < slot_count

  (times.get(node.awaited[slot]) else long_ago) + node.wait_minimums[slot]
}

// Going through all of an event's slots, even the empty ones, gives its earliest time.
proof fn slots_decide(nodes: Nodes, event: u32, times: [Int]) {
  spec node = nodes.all[event]
  spec by_slots =
    max(allowed_by(node, 0, times), max(allowed_by(node, 1, times), allowed_by(node, 2, times)))

  require event < times.size and times.size == nodes.all.size and times[event] > long_ago
  require is_earliest(times[event], nodes.floors[event], nodes.waits[event], times)

  claim is_earliest(
    times[event],
    max(nodes.floors[event], by_slots),
    nodes.spilled(event).waits,
    times,
  )
}

// A pass through the plain events of one level.
spec data Pass { goal: Goal, level: Int, was_queued: List<Bool> }

// Whether all is well, with `events` still to come.
spec fn Pass.is_at(
  self,
  events: [u32],
  set_aside: [u32],
  disturbed: [u32],
  board: Board,
  graph: Graph,
) -> Bool {
  @goal.fits(graph, board.origin)
    and @goal.is_on_course(board.times, board.is_queued, @level, graph)
    and share_level(events, set_aside, @level, board.is_queued, graph.levels)
    and are_newly_queued(disturbed, @level, @was_queued, board.is_queued, graph.levels)
}

spec fn Pass.can_revisit(self, event: u32, board: Board, graph: Graph) -> Bool {
  @goal.fits(graph, board.origin)
    and @goal.is_on_course(board.times, board.is_queued, @level, graph)
    and is_queued_on(@level, event, board.is_queued, graph.levels)
}

spec fn Outcome.is_right(self, event: u32, origin: Origin, goal: Goal, graph: Graph) -> Bool {
  graph.nodes.all.get(event)?.spill == 0
    and graph.nodes.broken[event].is_empty()
    and max(@before, @after) <= plain_limit
    and goal.before.get(event) == origin + @before
    and goal.after.get(event) == origin + @after
    and (@before == @after or @move(event, origin).is_between(goal.before, goal.after, graph.nodes))
}
