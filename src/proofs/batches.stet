// Why committing a thread's batch has the effect of revisiting its events in turn.

part of times

spec fn part_of(events: [u32], k: Int) -> [u32] {
  require k >= 0

  events[min(k * batch_size, events.size)..min((k + 1) * batch_size, events.size)]
}

spec fn stay_queued(was_queued: [Bool], is_queued: [Bool], above: Int, levels: [u32]) -> Bool {
  every event, level in levels {
    if level > above and was_queued.get(event) == true { is_queued.get(event) == true }
  }
}

// Whether a batch holds all that `events` should do to a board that had these ones queued.
spec fn Batch.has_read(self, events: [u32], is_queued: [Bool], pass: Pass, graph: Graph) -> Bool {
  opaque
  pass.sorts_out(events, @settled.moves, @left.set_aside)
    and cost_just(@settled.effects.arrival_change, @settled.moves, graph.nodes)
    and (every move in @settled.moves {
      move.is_between(pass.goal.before, pass.goal.after, graph.nodes)
    })
    and pass.finds_disturbed(@settled.moves, @left.listed(), is_queued, graph)
}

// Whether each event has its move, unless it's set aside or has none to make.
spec fn Pass.sorts_out(self, events: [u32], moves: [Move], set_aside: [u32]) -> Bool {
  opaque
  (every move in moves { @goal.after.get(Int(move.event)) == move.after }) and every event: u32 {
    done = events.count_of(event) - set_aside.count_of(event)
    done >= 0
      and moves.count(move => u32(move.event) == event)
        == if @goal.after.get(event) == @goal.before.get(event) { 0 } else { done }
  }
}

spec fn Pass.finds_disturbed(
  self,
  moves: [Move],
  disturbed: [u32],
  is_queued: [Bool],
  graph: Graph,
) -> Bool {
  opaque
  (every event in disturbed { @may_queue(event, graph) })
    and every move in moves { @has_found(Int(move.event), disturbed, is_queued, graph) }
}

spec fn Pass.may_queue(self, event: u32, graph: Graph) -> Bool {
  event < graph.levels.size and graph.levels[event] > @level and @goal.is_due(event, graph)
}

spec fn Pass.lists_more(self, more: [u32], listed: [u32], graph: Graph) -> Bool {
  every event: u32 {
    more.has(event) == listed.has(event) or (more.has(event) and @may_queue(event, graph))
  }
}

spec fn Pass.has_found(
  self,
  event: Int,
  disturbed: [u32],
  is_queued: [Bool],
  graph: Graph,
) -> Bool {
  graph.nodes.followers.get(event) is some(nexts) and every next in nexts {
    if @goal.passes_on(event, next.event, next.minimum) {
      disturbed.has(next.event)
        or (is_queued.get(next.event) == true and @may_queue(next.event, graph))
    }
  }
}

// Whether these moves add `change` to the passenger delay, and affect no broken connection.
spec fn cost_just(change: Int, moves: [Move], nodes: Nodes) -> Bool {
  change == cost_of_moves(moves, nodes)
    and every move in moves { nodes.broken.get(Int(move.event))?.size == 0 }
}

spec fn cost_of_moves(moves: [Move], nodes: Nodes) -> Int {
  moves.sum(move => cost_of_move(Int(move.event), move.before, move.after, nodes))
}

proof fn adds_moves(
  effects: Effects,
  moves: [Move],
  before: [Int],
  earlier: [Int],
  times: [Int],
  nodes: Nodes,
) {
  spec cost = cost_of_moves(moves, nodes)

  require earlier.size == nodes.all.size, times.size == nodes.all.size
  require are_effects(effects.arrival_change, effects.broken, before, earlier, nodes)
  require cost_just(cost, moves, nodes), are_each_move_once(moves, earlier, times)
  require every move in moves {
    earlier.get(Int(move.event)) == move.before and times.get(Int(move.event)) == move.after
  }

  claim are_effects(effects.arrival_change + cost, effects.broken, before, times, nodes)

  if moves.last() is some(move) {
    others = moves[..moves.size - 1]
    without = times.with_item_at(Int(move.event), move.before)
    adds_moves(effects, others, before, earlier, without, nodes)
    adds_a_move(
      effects.arrival_change + cost_of_moves(others, nodes),
      effects.broken,
      before,
      without,
      nodes,
      Int(move.event),
      move.after,
    )
  }
}

// What `store_moves` does to a board.
spec fn are_stored(
  events: [u32],
  moves: [Move],
  set_aside: [u32],
  old_times: [Int],
  was_queued: [Bool],
  times: [Int],
  is_queued: [Bool],
) -> Bool {
  [old_times.size, was_queued.size, is_queued.size] == [times.size; 3]
    and times.size <= 1 << 32
    and every event, time in times {
      is_queued[event]
          == (set_aside.has(u32(event)) or (was_queued[event] and not events.has(u32(event))))
        and if moves.any(move => Int(move.event) == event) {
          moves.any(move => Int(move.event) == event and move.after == time)
        } else {
          time == old_times[event]
        }
    }
}

proof fn settles_batch(
  batch: Batch,
  events: [u32],
  was_queued: [Bool],
  pass: Pass,
  graph: Graph,
  old_times: [Int],
  warned: [Bool],
  times: [Int],
  is_queued: [Bool],
) {
  spec goal = pass.goal

  require batch.has_read(events, was_queued, pass, graph),
    mirror(graph.nodes.followers, graph.nodes.waits)
  require goal.is_on_course(old_times, warned, pass.level, graph)
  require stay_queued(was_queued, warned, pass.level, graph.levels)
  require every event in events { is_queued_on(pass.level, event, warned, graph.levels) }
  require every event: u32 { events.count_of(event) <= 1 }
  require every event in batch.left.listed() { warned.get(event) == true }
  require are_stored(
    events, batch.settled.moves, batch.left.set_aside, old_times, warned, times, is_queued,
  )

  claim goal.is_on_course(times, is_queued, pass.level, graph)
  claim goal.is_step(batch.settled.moves, old_times, times, pass.level, graph)

  prove every move in batch.settled.moves {
    Int(move.event) < times.size
      and goal.has_warned(Int(move.event), graph.nodes.followers[Int(move.event)], warned)
  }

  prove every event, time in times {
    if is_queued[event] == warned[event] {
      time == old_times[event]
    } else {
      time == goal.after[event]
        and is_queued_on(pass.level, event, warned, graph.levels)
        and goal.has_warned(event, graph.nodes.followers[event], warned)
    }
  } by {
    prove events.count_of(u32(event)) <= 1
    prove batch.settled.moves.count(move => u32(move.event) == u32(event))
      == Int(is_queued[event] != warned[event] and goal.before[event] != goal.after[event])
  }
}
