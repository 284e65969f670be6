// Revisiting a level that's wide enough to share among threads.

part of times

// What one thread found in its part of a level.
type Batch { settled: Settled = Settled {}, left: Leftovers = Leftovers {} }

spec fn Batch.is_empty(self) -> Bool {
  @settled.moves.is_empty() and @settled.effects.arrival_change == 0 and @left.set_aside.is_empty()
}

fn Batch.clear(edit self) {
  @settled.moves.clear()
  @settled.effects.arrival_change = 0
  @left.set_aside.clear()
}

// Has the effect of `revisit_in_place`.
fn revisit_on_threads(
  events: [u32],
  graph: Graph,
  edit board: Board,
  edit batches: List<Batch>,
  edit settled: Settled,
  edit left: Leftovers,
  pass: ProofOnly<Pass>,
) {
  proved require pass.is_at(events, left.set_aside, [], board, graph)
  proved require pass.goal.accounts_for(settled, board.times, pass.level, graph)
  proved require every batch in batches { batch.is_empty() }
  claim pass.is_at([], left.set_aside, left.listed(), board, graph)
  claim pass.goal.accounts_for(settled, board.times, pass.level, graph)
  claim every batch in batches { batch.is_empty() }

  batch_count = events.size.ceil_div(batch_size)
  batches.grow_to(batch_count, Batch {})
  prove every event in events {
    is_queued_on(pass.level, event, board.is_queued, graph.levels)
  }

  spec was_queued = board.is_queued
  batches[..batch_count].parallel_each((k, edit batch) => {
    invariant every done in 0..k {
      batches[done].has_read(part_of(events, done), was_queued, pass, graph)
    }

    revisit_read_only(events.chunk_up_to(k, batch_size), graph, board, edit batch, pass)
  })

  left.disturbed.grow_to(slot_count * events.size, 0)
  left.disturbed_count = 0
  for k in 0..batch_count {
    // The board is as if one thread had been through the batches so far.
    invariant pass.is_at(
      events[min(k * batch_size, events.size)..],
      left.set_aside,
      left.listed(),
      board,
      graph,
    )
    invariant pass.goal.accounts_for(settled, board.times, pass.level, graph)

    rest: ProofOnly<List<u32>> = proof_only(events[min((k + 1) * batch_size, events.size)..])
    part = events.chunk_up_to(k, batch_size)
    spec earlier = board.times
    batches[k].commit(part, graph, edit board, edit left, pass, rest, proof_only(was_queued))
    proof lists_more(
      pass.goal,
      settled.moves,
      batches[k].settled.moves,
      earlier,
      board.times,
      pass.level,
      graph,
    )
    proof adds_moves(
      settled.effects,
      batches[k].settled.moves,
      pass.goal.before,
      earlier,
      board.times,
      graph.nodes,
    )
    settled.moves.extend(batches[k].settled.moves)
    settled.effects.arrival_change += batches[k].settled.effects.arrival_change
    batches[k].clear()
  }
}

// A thread's pass, which leaves the board for its caller to change. So what it finds to be
// disturbed isn't marked, and may have repeats.
fn revisit_read_only(
  events: [u32],
  graph: Graph,
  board: Board,
  edit batch: Batch,
  pass: ProofOnly<Pass>,
) {
  proved require every event in events { pass.can_revisit(event, board, graph) }
  claim if (old batch).is_empty() { batch.has_read(events, board.is_queued, pass, graph) }

  nodes = graph.nodes.all[..]
  batch.left.disturbed.grow_to(slot_count * events.size, 0)
  edit disturbed = batch.left.disturbed[..]
  var count: Size = 0, change = 0
  fetch_first(events, nodes, board.cells, [])
  for i, event in events {
    invariant count <= disturbed.size
    invariant if (old batch).is_empty() {
      pass.sorts_out(events[..i], batch.settled.moves, batch.left.set_aside)
        and cost_just(change, batch.settled.moves, graph.nodes)
        and (every move in batch.settled.moves {
          move.is_between(pass.goal.before, pass.goal.after, graph.nodes)
        })
        and pass.finds_disturbed(batch.settled.moves, disturbed[..count], board.is_queued, graph)
    }

    fetch_ahead(i, events, nodes, board.cells, [])
    outcome = outcome_on(board, event, graph, pass) else {
      batch.left.set_aside.push(event)
      continue
    }

    if outcome.after == outcome.before { continue }
    batch.settled.moves.push(outcome.move(event, board.origin))
    change += outcome.passenger_change(event, graph.nodes, board.origin)
    outcome.list_followers(event, graph, board, edit disturbed, edit count, pass)
  }

  batch.left.disturbed_count = count
  batch.settled.effects.arrival_change += change
}

inline fn Outcome.list_followers(
  self,
  event: u32,
  graph: Graph,
  board: Board,
  edit disturbed: [u32],
  edit count: Size,
  pass: ProofOnly<Pass>,
) {
  spec nexts = graph.nodes.followers[event]
  spec listed = (old disturbed)[..old count]

  proved require pass.can_revisit(event, board, graph),
    @is_right(event, board.origin, pass.goal, graph),
    @before != @after
  proved require count <= disturbed.size
  claim count <= disturbed.size
    and pass.has_found(event, disturbed[..count], board.is_queued, graph)
  claim pass.lists_more(disturbed[..count], listed, graph)

  proof followers_are_unmoved(pass.goal, board, graph, event)
  for slot in 0..slot_count {
    invariant every done in nexts[..min(slot, nexts.size)] {
      if pass.goal.passes_on(event, done.event, done.minimum) {
        disturbed[..count].has(done.event) or board.is_queued[done.event]
      }
    }

    next = graph.nodes.all[event].follower(slot)
    list_if(
      @reach() + next.minimum > board.cells[next.event],
      next.event,
      edit disturbed,
      edit count,
    )
  }
}

// Changes the board as a thread found that it should, from `events`.
fn Batch.commit(
  self,
  events: [u32],
  graph: Graph,
  edit board: Board,
  edit left: Leftovers,
  pass: ProofOnly<Pass>,
  rest: ProofOnly<List<u32>>,
  was_queued: ProofOnly<List<Bool>>,
) {
  proved require pass.is_at(events + rest, left.set_aside, left.listed(), board, graph)
  proved require @has_read(events, was_queued, pass, graph)
  proved require stay_queued(was_queued, board.is_queued, pass.level, graph.levels)
  claim pass.is_at(rest, left.set_aside, left.listed(), board, graph)
  claim pass.goal.is_step(@settled.moves, old board.times, board.times, pass.level, graph)
  claim stay_queued(was_queued, board.is_queued, pass.level, graph.levels)

  for at, event in @left.disturbed[..@left.disturbed_count] {
    invariant pass.goal.has_more_queued(board.is_queued, old board.is_queued, pass.level, graph)
    invariant are_newly_queued(
      left.listed(),
      pass.level,
      pass.was_queued,
      board.is_queued,
      graph.levels,
    )
    invariant every done in @left.disturbed[..at] { board.is_queued.get(done) == true }

    graph.levels.prefetch(event)
    list_if(board.mark_queued(event), event, edit left.disturbed, edit left.disturbed_count)
  }

  spec warned = board.is_queued
  proof queues_more(pass.goal, board.times, old board.is_queued, warned, pass.level, graph)
  prove every event in events { is_queued_on(pass.level, event, warned, graph.levels) }
  store_moves(events, @settled.moves, @left.set_aside, edit board)
  proof settles_batch(
    self,
    events,
    was_queued,
    pass,
    graph,
    old board.times,
    warned,
    board.times,
    board.is_queued,
  )
  left.set_aside.extend(@left.set_aside)
}

// Only the events that were set aside stay queued.
fn store_moves(events: [u32], moves: [Move], set_aside: [u32], edit board: Board) {
  proved require every move in moves { events.has(u32(move.event)) }
  claim are_stored(
    events,
    moves,
    set_aside,
    old board.times,
    old board.is_queued,
    board.times,
    board.is_queued,
  )

  for at, event in events {
    invariant are_stored(
      events[..at],
      [],
      [],
      old board.times,
      old board.is_queued,
      board.times,
      board.is_queued,
    )

    board.clear_queued(event)
  }

  for at, move in moves {
    invariant are_stored(
      events,
      moves[..at],
      [],
      old board.times,
      old board.is_queued,
      board.times,
      board.is_queued,
    )

    board.set_time(u32(move.event), move.after)
  }

  for at, event in set_aside {
    invariant are_stored(
      events,
      moves,
      set_aside[..at],
      old board.times,
      old board.is_queued,
      board.times,
      board.is_queued,
    )

    _ = board.mark_queued(event)
  }
}
