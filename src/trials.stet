// What would move if some links to one event were dropped. A trial only reads the network, so many
// can run at once.

part of times

// How many events share a page of gains.
const page_size = 64

// It can be run again and again, which saves setting it up.
pub type Trial {
  pub readonly freed_count: Size = 0,
  pub readonly effects: Effects = Effects {},
  gains: Gains,
  // The new times of the events that would move and still be distant.
  distant_times: Map<u32, Int> = Map(),
  frontier: Frontier = Frontier.new(),
  left: Leftovers = Leftovers {},
  // What `time` returns for each event.
  pub readonly times: ProofOnly<List<Int>> = proof_only([]),
}

// How much lower each event's cell would be. Events that gain nothing share the first page, which
// is all zeros. So a lookup has no branch, and a small trial needs little memory.
type Gains {
  // Where each page of events starts in `pages`.
  starts: List<u32>,
  pages: List<u32> = List.filled(page_size, 0),
  pages_in_use: List<u32> = [],
}
  claim @pages.size == (@pages_in_use.size + 1) * page_size
    and every at in 0..page_size { @pages[at] == 0 }
  claim every page, start in @starts {
    start == 0
      or (start % page_size == 0
        and @pages_in_use.get(start / page_size - 1) is some(owner)
        and owner == page)
  }

spec fn Gains.at(self, event: Int) -> Int {
  opaque
  start = @starts.get(event / page_size) else return 0
  @pages.get(start + event % page_size) else 0
}

inline fn Gains.of(self, event: u32) -> u32 {
  claim result == @at(event)

  @pages[Int(@starts[event / page_size]) + event % page_size]
}

inline fn Gains.set(edit self, event: u32, gain: u32) {
  claim every other: u32 {
    @at(other) == if other == event { gain } else { (old self).at(other) }
  }

  if @starts[event / page_size] == 0 { @add_page(event / page_size) }
  @pages[Int(@starts[event / page_size]) + event % page_size] = gain
}

inline fn Gains.add_page(edit self, page: u32) {
  proved require @starts.get(page) == 0
  claim @starts[page] != 0, every event: u32 { @at(event) == (old self).at(event) }

  @starts[page] = u32(@pages.size)
  @pages.grow_by(page_size, 0)
  @pages_in_use.push(page)
}

// The events that gain anything.
fn Gains.events(self) -> List<u32> {
  claim every event: u32 { @at(event) == 0 or result.has(event) }

  var events = List<u32>()
  for at, page in @pages_in_use {
    for event in page * page_size..(page + 1) * page_size {
      invariant every other: u32 {
        if @pages_in_use[..at].has(other / page_size) or page * page_size <= other < event {
          @at(other) == 0 or events.has(other)
        }
      }

      if @of(event) != 0 { events.push(event) }
    }
  }

  events
}

fn Gains.clear(edit self) {
  claim every event: u32 { @at(event) == 0 }

  for page in @pages_in_use { @starts[page] = 0 }

  @pages_in_use.clear()
  @pages.truncate(page_size)
}

pub spec fn Trial.is_ready_for(self, board: Board) -> Bool {
  @frontier.is_empty() and @gains.starts.size * page_size >= board.cells.size
}

pub fn Trial.new(board: Board) -> Trial {
  claim result.is_ready_for(board)

  Trial { gains: Gains { starts: List.filled(board.cells.size.ceil_div(page_size), 0) } }
}

// When an event would happen.
pub inline fn Trial.time(self, event: u32, board: Board) -> Int {
  claim if @shows_times(board) and event <= @times.size {
    result == (@times.get(event) else board.origin)
  }

  cell = board.cells[event] - @gains.of(event)
  if cell < distant {
    board.origin + cell
  } else {
    @distant_times.get(event) else board.time(event)
  }
}

// The events that would happen sooner, perhaps with repeats.
pub fn Trial.freed_events(self, board: ProofOnly<Board>) -> List<u32> {
  proved require @shows_times(board), not board.is_queued.has(true)
  claim every event: u32 {
    @times.get(event) == board.times.get(event) or result.has(event)
  }

  @gains.events() + @distant_times.keys()
}

// Tries dropping some links, which all lead to `to` and leave the floors as they are.
pub fn Trial.run(edit self, links: [LinkId], to: u32, graph: Graph, board: Board) {
  spec nodes = graph.nodes

  proved require links.is_sorted(), can_try(to, graph, board), @is_ready_for(board)
  claim @is_ready_for(board)
  claim @accounts_for_times(board, nodes),
    are_earliest(@times, nodes.floors, waits_without(nodes.waits, links, to))

  @freed_count = 0
  @effects = Effects {}
  @gains.clear()
  @distant_times.clear()
  @times = proof_only(board.times)

  aim: ProofOnly<Aim> = proof_only(aim_for(links, to, graph, board))
  @move(to, time_without(links, to, graph.nodes, board), graph, board, aim)
  prove aim.covers(@times, -1, [], [], @frontier, graph)
  spec var settled = -1
  while @frontier.advance() {
    invariant @accounts_for_times(board, nodes), aim.allows(@frontier, graph)
    invariant settled < @frontier.level and aim.covers(@times, settled, [], [], @frontier, graph)

    proof covers_higher(aim, @times, settled, Int(@frontier.level) - 1, @frontier, graph)
    @free_level(graph, board, aim)
    spec settled = Int(@frontier.level) - 1
  }

  proof covers_higher(aim, @times, settled, 1 << 32, @frontier, graph)
  prove @times == aim.goal.after
}

// The time that an event would have without some of its links, if no other event moved.
inline fn time_without(links: [LinkId], event: u32, nodes: Nodes, board: Board) -> Int {
  spec arcs = nodes.waits[event]

  proved require links.is_sorted()
  proved require event < nodes.all.size and every arc in arcs { arc.event < board.times.size }
  claim is_earliest(
    result,
    nodes.floors[event],
    waits_without(nodes.waits, links, event)[event],
    board.times,
  )

  var time = nodes.floor_of(nodes.all[event])
  for at in 0..nodes.wait_count(event) {
    invariant time >= nodes.floors[event]
    invariant every done in arcs[..at] {
      links.has(done.link) or time >= board.times[done.event] + done.minimum
    }

    arc = nodes.wait_at(event, at)
    if not is_among(arc.link, links) { time = max(time, board.time(arc.event) + arc.minimum) }
  }

  time
}

inline fn Trial.free_level(edit self, graph: Graph, board: Board, aim: ProofOnly<Aim>) {
  spec level = Int(old @frontier.level)

  proved require aim.fits(graph, board), @accounts_for_times(board, graph.nodes)
  proved require aim.allows(@frontier, graph),
    aim.covers(@times, level - 1, [], [], @frontier, graph)
  claim @accounts_for_times(board, graph.nodes)
  claim aim.allows(@frontier, graph), aim.covers(@times, level - 1, [], [], @frontier, graph)

  @free_plain(graph, board, aim)
  @frontier.finish_level()
  @left.queue_disturbed(edit @frontier, graph)

  // An event is queued once for each link that held it, and these may have any number of links.
  @left.set_aside.sort()
  @left.set_aside.dedup()
  while @left.set_aside.pop() is some(event) {
    invariant aim.covers(@times, level, @left.set_aside, [], @frontier, graph)
    invariant every other in @left.set_aside { aim.may_free(other, level, graph) }

    proof can_be_freed(
      aim,
      @times,
      level,
      @left.set_aside + [event],
      [],
      @frontier,
      graph,
      board,
      event,
    )
    @move(event, @time_after(event, graph, board, aim), graph, board, aim)
  }
}

inline fn Trial.time_after(
  self,
  event: u32,
  graph: Graph,
  board: Board,
  aim: ProofOnly<Aim>,
) -> Int {
  proved require aim.fits(graph, board), @shows_times(board), aim.can_free(event, @times, graph)
  claim result == aim.goal.after[event]

  proof slots_decide(graph.nodes, event, aim.goal.after)
  proof slots_hold_links(graph.nodes, event)
  time_for(graph.nodes.all[event], graph.nodes, other => @time(other, board))
}

// Gives an event its new time, and queues the followers that it was holding.
fn Trial.move(edit self, event: u32, after: Int, graph: Graph, board: Board, aim: ProofOnly<Aim>) {
  spec nexts = graph.nodes.followers[event]

  proved require aim.fits(graph, board),
    @accounts_for_times(board, graph.nodes),
    aim.allows(@frontier, graph)
  proved require aim.goal.after.get(event) == after, graph.levels[event] >= graph.levels[aim.to]
  proved require @times[event] == after or @times[event] == board.times[event]
  claim @times == (old @times).with_item_at(event, after)
  claim @accounts_for_times(board, graph.nodes), aim.allows(@frontier, graph)
  claim loses_none(@frontier, old @frontier)
  claim (old @times)[event] == after or aim.has_warned(event, nexts, [], @frontier, graph)

  before = @time(event, board)
  if after == before { return }
  proof adds_a_move(
    @effects.arrival_change, @effects.broken, board.times, @times, graph.nodes, event, after,
  )
  proof one_more_moved(board.times, @times, event, after)
  offset = after - board.origin
  @gains.set(event, board.cells[event] - u32(min(offset, distant)))
  if offset >= distant { @distant_times[event] = after }
  @times = proof_only(@times.with_item_at(event, after))
  @freed_count += 1
  @effects.add_move(event, before, after, graph.nodes)
  proof followers_are_later(aim, graph, board, event)
  for at in 0..graph.nodes.follower_count(event) {
    invariant aim.allows(@frontier, graph), loses_none(@frontier, old @frontier)
    invariant aim.has_warned(event, nexts[..at], [], @frontier, graph)

    next = graph.nodes.follower_at(event, at)
    if disturbs(before, after, next, board.time(next.event)) {
      @frontier.add([next.event], graph.levels)
    }
  }
}

// Does the same for the current level's plain events. One that two links held is queued twice, and
// moves only the first time.
fn Trial.free_plain(edit self, graph: Graph, board: Board, aim: ProofOnly<Aim>) {
  spec level = Int(old @frontier.level)

  proved require aim.fits(graph, board), @accounts_for_times(board, graph.nodes)
  proved require aim.allows(@frontier, graph),
    aim.covers(@times, level - 1, [], [], @frontier, graph)
  claim @accounts_for_times(board, graph.nodes)
  claim aim.covers(@times, level, @left.set_aside, @left.listed(), @frontier, graph)
  claim every event in @left.set_aside { aim.may_free(event, level, graph) }
  claim every event in @left.listed() { aim.is_above(event, graph) }

  events = @frontier.events()
  nodes = graph.nodes.all[..]
  cells = board.cells[..]
  levels = graph.levels[..]
  @left.set_aside.clear()
  @left.disturbed.grow_to(slot_count * events.size, 0)
  edit disturbed = @left.disturbed[..]
  edit gains = @gains
  var count: Size = 0, change: i128 = 0, freed = 0
  prove every event in events { aim.may_free(event, level, graph) }
  fetch_first(events, nodes, cells, levels)
  for i, event in events {
    invariant gains.show(@times, @distant_times, board),
      @freed_count + freed == moved_count(board.times, @times)
    invariant are_effects(
      @effects.arrival_change + change,
      @effects.broken,
      board.times,
      @times,
      graph.nodes,
    )
    invariant count <= disturbed.size
      and aim.covers(
        @times,
        level,
        @left.set_aside + events[i..],
        disturbed[..count],
        @frontier,
        graph,
      )
    invariant every other in @left.set_aside { aim.may_free(other, level, graph) }
    invariant every other in disturbed[..count] { aim.is_above(other, graph) }

    spec listed = disturbed[..count]
    spec rest = @left.set_aside + events[i + 1..]
    prove events[i..] == [event] + events[i + 1..]
    prove aim.covers(@times, level, rest + [event], listed, @frontier, graph)
    proof can_be_freed(aim, @times, level, rest + [event], listed, @frontier, graph, board, event)
    fetch_ahead(i, events, nodes, cells, levels)
    outcome = gains.outcome(event, graph, board, aim, @times) else {
      @left.set_aside.push(event)
      graph.nodes.fetch_spill(nodes[event])
      continue
    }

    if outcome.after == outcome.before { continue }
    gains.set(event, outcome.before - outcome.after)
    freed += 1
    spec after = board.origin + outcome.after
    proof adds_a_move(
      @effects.arrival_change + change,
      @effects.broken,
      board.times,
      @times,
      graph.nodes,
      event,
      after,
    )
    proof one_more_moved(board.times, @times, event, after)
    change += outcome.passenger_change(event, graph.nodes, board.origin)
    outcome.list_held(event, graph, board, edit disturbed, edit count, aim)
    proof move_is_covered(
      aim,
      @times,
      level,
      rest,
      event,
      @frontier,
      @frontier,
      listed,
      disturbed[..count],
      graph,
    )
    @times = proof_only(@times.with_item_at(event, after))
  }

  @left.disturbed_count = count
  @freed_count += freed
  @effects.arrival_change += change
}

inline fn Gains.outcome(
  self,
  event: u32,
  graph: Graph,
  board: Board,
  aim: ProofOnly<Aim>,
  times: ProofOnly<List<Int>>,
) -> Outcome? {
  proved require aim.fits(graph, board),
    @give_cells(times, board),
    aim.can_free(event, times, graph)
  claim if result is some(outcome) {
    graph.nodes.all[event].spill == 0
      and max(outcome.before, outcome.after) <= plain_limit
      and board.origin + outcome.before == times[event]
      and board.origin + outcome.after == aim.goal.after[event]
  }

  plain_outcome(event, graph.nodes.all, board.origin, other => board.cells[other] - @of(other))
}

// Lists the followers that an event was holding, which are all that a move to a sooner time
// disturbs.
inline fn Outcome.list_held(
  self,
  event: u32,
  graph: Graph,
  board: Board,
  edit disturbed: [u32],
  edit count: Size,
  aim: ProofOnly<Aim>,
) {
  spec nexts = graph.nodes.followers[event]
  spec listed = (old disturbed)[..old count]

  proved require aim.fits(graph, board),
    count <= disturbed.size,
    graph.nodes.all.get(event)?.spill == 0
  proved require @after < @before <= plain_limit, board.times[event] == board.origin + @before
  proved require aim.goal.after[event] == board.origin + @after, aim.is_above(event, graph)
  claim count <= disturbed.size and aim.has_listed(event, nexts, disturbed[..count], listed, graph)

  proof followers_are_later(aim, graph, board, event)
  for slot in 0..slot_count {
    invariant count <= disturbed.size
      and aim.has_listed(event, nexts[..min(slot, nexts.size)], disturbed[..count], listed, graph)

    next = graph.nodes.all[event].follower(slot)
    if slot == slot_count - 1 and next.event > graph.nodes.all.size { break }
    list_if(
      Int(@before) + next.minimum == board.cells[next.event],
      next.event,
      edit disturbed,
      edit count,
    )
  }
}
