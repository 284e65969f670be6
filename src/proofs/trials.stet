// Why a trial ends with the times that dropping its links would give. The argument is an update's,
// except that a trial doesn't mark what it queues, and so may queue an event twice.

part of times

// The times that a trial has to end with, and the event that its links lead to.
spec data Aim { goal: Goal, to: Int }

pub spec fn can_try(to: Int, graph: Graph, board: Board) -> Bool {
  nodes = graph.nodes
  graph.is_valid()
    and 0 <= to < nodes.all.size
    and nodes.floors[to] > board.origin
    and board.times.size == nodes.all.size
    and not board.is_queued.has(true)
    and board.origin < nodes.first_scheduled
    and are_grounded(nodes.floors, nodes.waits, long_ago)
    and are_earliest(board.times, nodes.floors, nodes.waits)
}

// An event that moves comes after the links' own, and so stays after the origin.
spec fn Aim.fits(self, graph: Graph, board: Board) -> Bool {
  @is_for(graph, board)
    and every event, time in @goal.after { time == board.times[event] or time > board.origin }
}

spec fn Aim.is_for(self, graph: Graph, board: Board) -> Bool {
  nodes = graph.nodes
  @goal.is_for(graph, board.origin)
    and @goal.before == board.times
    and 0 <= @to < nodes.all.size
    and not board.is_queued.has(true)
    and are_earliest(board.times, nodes.floors, nodes.waits)
    and @keeps_the_other_links(nodes)
}

spec fn Aim.keeps_the_other_links(self, nodes: Nodes) -> Bool {
  opaque
  @goal.after.size == nodes.all.size and every event, time in @goal.after {
    event == @to or is_earliest(time, nodes.floors[event], nodes.waits[event], @goal.after)
  }
}

spec fn aim_for(links: [LinkId], to: u32, graph: Graph, board: Board) -> Aim {
  opaque

  require can_try(to, graph, board)
  claim result.to == to and result.fits(graph, board)
  claim are_earliest(
    result.goal.after,
    graph.nodes.floors,
    waits_without(graph.nodes.waits, links, to),
  )
  claim every arc in graph.nodes.waits[to] {
    arc.event < board.times.size and result.goal.after[arc.event] == board.times[arc.event]
  }

  claim result.spreads(graph)

  waits = waits_without(graph.nodes.waits, links, to)
  is_fit_to_settle(graph)
  after = recomputed(graph.nodes.floors, waits, graph.levels)
  times_follow_origin(after, graph.nodes.floors, waits, graph.levels, long_ago, 1 << 32)
  aim = Aim { goal: Goal { before: board.times, after, touched: [], keeps_moves: false }, to }
  only_spreads(aim, graph, board)
  lower_levels_stay(aim, graph, board, graph.levels[to])
  moves_follow_origin(aim, graph, board, 1 << 32)
  aim
}

// Whether each event that moves, apart from the links' own, is disturbed by another.
spec fn Aim.spreads(self, graph: Graph) -> Bool {
  every event, arcs in graph.nodes.waits {
    event == @to
      or @goal.before.get(event) == @goal.after.get(event)
      or any arc in arcs { @goal.passes_on(arc.event, event, arc.minimum) }
  }
}

proof fn only_spreads(aim: Aim, graph: Graph, board: Board) {
  require aim.is_for(graph, board)

  claim aim.spreads(graph)
}

proof fn lower_levels_stay(aim: Aim, graph: Graph, board: Board, below: Int) {
  require aim.is_for(graph, board), aim.spreads(graph), below <= graph.levels[aim.to]
  decreases max(below, 0)
  claim every event, level in graph.levels {
    level >= below or aim.goal.after[event] == board.times[event]
  }

  if below > 0 { lower_levels_stay(aim, graph, board, below - 1) }
}

proof fn moves_follow_origin(aim: Aim, graph: Graph, board: Board, below: Int) {
  require aim.is_for(graph, board), aim.spreads(graph), aim.goal.after[aim.to] > board.origin
  decreases max(below, 0)
  claim every event, time in aim.goal.after {
    graph.levels[event] >= below or time == board.times[event] or time > board.origin
  }

  if below > 0 { moves_follow_origin(aim, graph, board, below - 1) }
}

// Whether taking the gains from the board's cells leaves the cells of these times.
spec fn Gains.give_cells(self, times: [Int], board: Board) -> Bool {
  @starts.size * page_size >= board.cells.size
    and times.size == board.times.size
    and every event: u32 {
      if event <= times.size {
        board.cells[event] - @at(event)
          == cell_for(times.get(event) else board.origin, board.origin)
      }
    }
}

spec fn Gains.show(self, times: [Int], distant_times: Map<u32, Int>, board: Board) -> Bool {
  @give_cells(times, board) and every event: u32 {
    if event < times.size and cell_for(times[event], board.origin) == distant {
      times[event] == (distant_times.get(event) else board.times[event])
    }
  }
}

pub spec fn Trial.shows_times(self, board: Board) -> Bool {
  @gains.show(@times, @distant_times, board)
}

// Whether the trial's results are those of going from the board's times to its own.
pub spec fn Trial.accounts_for_times(self, board: Board, nodes: Nodes) -> Bool {
  @shows_times(board)
    and @freed_count == moved_count(board.times, @times)
    and are_effects(@effects.arrival_change, @effects.broken, board.times, @times, nodes)
}

proof fn one_more_moved(before: [Int], times: [Int], event: Int, time: Int) {
  spec after = times.with_item_at(event, time)

  require times.size == before.size,
    0 <= event < times.size and times[event] == before[event] and time != before[event]

  claim moved_count(before, after) == moved_count(before, times) + 1

  count_differs_at(
    range_list(0, before.size),
    event,
    at => before.get(at) != after.get(at),
    at => before.get(at) != times.get(at),
  )
}

spec fn Aim.is_above(self, event: u32, graph: Graph) -> Bool {
  graph.levels.get(event) is some(level) and graph.levels.get(@to) is some(first) and level > first
}

spec fn Aim.may_free(self, event: u32, level: Int, graph: Graph) -> Bool {
  @is_above(event, graph) and graph.levels[event] == level
}

spec fn Aim.allows(self, frontier: Frontier, graph: Graph) -> Bool {
  opaque
  every level: u32 {
    every event: u32 {
      frontier.copies(level, event) == 0 or @may_free(event, level, graph)
    }
  }
}

spec fn loses_none(more: Frontier, frontier: Frontier) -> Bool {
  every level: u32 {
    every event: u32 { more.copies(level, event) >= frontier.copies(level, event) }
  }
}

spec fn is_to_come(event: u32, listed: [u32], frontier: Frontier, graph: Graph) -> Bool {
  listed.has(event)
    or (graph.levels.get(event) is some(level) and frontier.copies(level, event) > 0)
}

// Whether each stale event is among `rest` on this level, or is to come on a higher one, or waits
// for a stale event whose move will disturb it.
spec fn Aim.covers(
  self,
  times: [Int],
  level: Int,
  rest: [u32],
  listed: [u32],
  frontier: Frontier,
  graph: Graph,
) -> Bool {
  opaque
  [@goal.before.size, @goal.after.size, graph.levels.size, graph.nodes.all.size] == [times.size; 4]
    and every event: u32 {
      if event < times.size and times[event] != @goal.after[event] {
        times[event] == @goal.before[event]
          and if graph.levels[event] <= level {
            graph.levels[event] == level and rest.has(event)
          } else {
            is_to_come(event, listed, frontier, graph) or any arc in graph.nodes.waits[event] {
              @goal.passes_on(arc.event, event, arc.minimum)
                and times[arc.event] != @goal.after[arc.event]
            }
          }
      }
    }
}

proof fn covers_higher(
  aim: Aim,
  times: [Int],
  from: Int,
  to: Int,
  frontier: Frontier,
  graph: Graph,
) {
  require aim.covers(times, from, [], [], frontier, graph),
    from <= to,
    are_in_levels(graph.nodes.waits, graph.levels)
  require every level: u32 {
    every event: u32 { level > to or frontier.copies(level, event) == 0 }
  }

  decreases to - from
  claim aim.covers(times, to, [], [], frontier, graph)

  if from < to { covers_higher(aim, times, from, to - 1, frontier, graph) }
}

// Whether the event keeps its links, and all that it waits for have their final times.
spec fn Aim.can_free(self, event: u32, times: [Int], graph: Graph) -> Bool {
  after = @goal.after
  [@goal.before.size, after.size, graph.nodes.all.size] == [times.size; 3]
    and event < times.size
    and (times[event] == after[event] or times[event] == @goal.before[event])
    and is_earliest(after[event], graph.nodes.floors[event], graph.nodes.waits[event], after)
    and every arc in graph.nodes.waits[event] { times[arc.event] == after[arc.event] }
}

proof fn can_be_freed(
  aim: Aim,
  times: [Int],
  level: Int,
  rest: [u32],
  listed: [u32],
  frontier: Frontier,
  graph: Graph,
  board: Board,
  event: u32,
) {
  require aim.fits(graph, board),
    aim.covers(times, level, rest, listed, frontier, graph),
    aim.may_free(event, level, graph)
  claim aim.can_free(event, times, graph)
}

proof fn followers_are_later(aim: Aim, graph: Graph, board: Board, event: u32) {
  require aim.fits(graph, board), event < graph.levels.size
  claim every next in graph.nodes.followers[event] {
    next.event < graph.levels.size
      and graph.levels[next.event] > graph.levels[event]
      and board.times[next.event] >= board.times[event] + next.minimum
  }
}

spec fn Aim.has_warned(
  self,
  event: u32,
  nexts: [Follower],
  listed: [u32],
  frontier: Frontier,
  graph: Graph,
) -> Bool {
  every next in nexts {
    if @goal.passes_on(event, next.event, next.minimum) {
      is_to_come(next.event, listed, frontier, graph)
    }
  }
}

// Whether `more` adds to `listed` each of these followers that the event's move disturbs.
spec fn Aim.has_listed(
  self,
  event: u32,
  nexts: [Follower],
  more: [u32],
  listed: [u32],
  graph: Graph,
) -> Bool {
  (every next in nexts {
    if @goal.passes_on(event, next.event, next.minimum) { more.has(next.event) }
  })
    and every other: u32 {
      more.has(other) == listed.has(other) or (more.has(other) and @is_above(other, graph))
    }
}

proof fn move_is_covered(
  aim: Aim,
  times: [Int],
  level: Int,
  rest: [u32],
  event: u32,
  frontier: Frontier,
  fuller: Frontier,
  listed: [u32],
  more: [u32],
  graph: Graph,
) {
  require aim.covers(times, level, rest + [event], listed, frontier, graph),
    aim.can_free(event, times, graph)
  require mirror(graph.nodes.followers, graph.nodes.waits)
  require loses_none(fuller, frontier), every other in listed { more.has(other) }
  require times[event] == aim.goal.after[event]
    or aim.has_warned(event, graph.nodes.followers[event], more, fuller, graph)
  claim aim.covers(
    times.with_item_at(event, aim.goal.after[event]),
    level,
    rest,
    more,
    fuller,
    graph,
  )
}
