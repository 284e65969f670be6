// Revisiting the events of one level. An update spends nearly all of its time here.
//
// A *plain* event has no spill, and its time isn't near to being distant. Those take a short loop
// that works on the board's cells, and the rest are set aside for the general rule.

part of times

// The latest cell of a plain event. No minimum in a node can lead from it to a distant time.
const plain_limit = distant - (1 << 16)

// How many events ahead a node is fetched. The cells that it names are fetched at half of this.
const lookahead = 24

// With fewer events than this, a level is too short to fetch nodes ahead of their turn.
const narrow_level = 32

// What's left to do after a pass through some of a level's events.
type Leftovers {
  // The first `disturbed_count` are the events that the moves disturb. The rest is spare room.
  disturbed: List<u32> = [],
  disturbed_count: Size = 0,
  set_aside: List<u32> = [],
}

spec fn Leftovers.listed(self) -> [u32] { @disturbed[..min(@disturbed_count, @disturbed.size)] }

// Adds an event to the first `count` of a list, or doesn't, without a branch.
inline fn list_if(is_wanted: Bool, event: u32, edit list: [u32], edit count: Size) {
  claim count <= list.size
    and list[..count] == (old list)[..old count] + if is_wanted { [event] } else { [] }

  list[count] = event
  count += Int(is_wanted)
}

inline fn Leftovers.queue_disturbed(self, edit frontier: Frontier, graph: Graph) {
  events = @disturbed[..@disturbed_count]
  if events.size < narrow_level {
    // The nodes just after one are mostly its train's, and so come next.
    for event in events {
      graph.nodes.all.prefetch(event)
      graph.nodes.all.prefetch(event + 2)
    }
  }

  frontier.add(events, graph.levels)
}

// A plain event's time before and after it's revisited, in seconds from the origin.
type Outcome { before: u32, after: u32, held_by: LinkId? }

// Settles the plain ones among `events`, and marks what they disturb as queued. There are fewer
// than `wide_level`, so what they add to the passenger delay fits in an Int.
fn revisit_in_place(
  events: [u32],
  graph: Graph,
  edit board: Board,
  edit settled: Settled,
  edit left: Leftovers,
  pass: ProofOnly<Pass>,
) {
  proved require pass.is_at(events, left.set_aside, [], board, graph)
  proved require pass.goal.accounts_for(settled, board.times, pass.level, graph)
  claim pass.goal.accounts_for(settled, board.times, pass.level, graph)
  claim pass.is_at([], left.set_aside, left.listed(), board, graph)

  nodes = graph.nodes.all[..]
  levels = graph.levels[..]
  origin = board.origin
  left.disturbed.grow_to(slot_count * events.size, 0)
  edit disturbed = left.disturbed[..]
  var count: Size = 0, change = 0
  fetch_first(events, nodes, board.cells, levels)
  for i, event in events {
    invariant count <= disturbed.size
      and pass.is_at(events[i..], left.set_aside, disturbed[..count], board, graph)
    invariant are_effects(
      settled.effects.arrival_change + change,
      settled.effects.broken,
      pass.goal.before,
      board.times,
      graph.nodes,
    )
    invariant pass.goal.lists(settled.moves, board.times, pass.level, graph)

    prove events[i..] == [event] + events[i + 1..]
    prove is_queued_on(pass.level, event, board.is_queued, levels)
    fetch_ahead(i, events, nodes, board.cells, levels)
    node = nodes[event]
    outcome = outcome_on(board, event, graph, pass) else {
      left.set_aside.push(event)
      graph.nodes.fetch_spill(node)
      continue
    }

    if outcome.after != outcome.before {
      proof lists_one_more(
        pass.goal,
        settled.moves,
        outcome.move(event, origin),
        board.times,
        pass.level,
        graph,
      )
      settled.moves.push(outcome.move(event, origin))
      proof adds_a_move(
        settled.effects.arrival_change + change,
        settled.effects.broken,
        pass.goal.before,
        board.times,
        graph.nodes,
        event,
        origin + outcome.after,
      )
      change += outcome.passenger_change(event, graph.nodes, origin)
      outcome.queue_followers(event, graph, edit board, edit disturbed, edit count, pass)
    }

    proof settles_event(pass.goal, board.times, board.is_queued, pass.level, graph, event)
    board.set_offset(event, outcome.after)
  }

  left.disturbed_count = count
  settled.effects.arrival_change += change
}

// Marks and lists the followers that a move disturbs, unless they're queued already.
inline fn Outcome.queue_followers(
  self,
  event: u32,
  graph: Graph,
  edit board: Board,
  edit disturbed: [u32],
  edit count: Size,
  pass: ProofOnly<Pass>,
) {
  spec nexts = graph.nodes.followers[event]

  proved require pass.can_revisit(event, board, graph),
    @is_right(event, board.origin, pass.goal, graph),
    @before != @after
  proved require count <= disturbed.size
    and are_newly_queued(
      disturbed[..count],
      pass.level,
      pass.was_queued,
      board.is_queued,
      graph.levels,
    )
  claim count <= disturbed.size
    and are_newly_queued(
      disturbed[..count],
      pass.level,
      pass.was_queued,
      board.is_queued,
      graph.levels,
    )
  claim pass.goal.has_more_queued(board.is_queued, old board.is_queued, pass.level, graph)
  claim pass.can_revisit(event, board, graph), pass.goal.has_warned(event, nexts, board.is_queued)

  proof followers_are_unmoved(pass.goal, board, graph, event)
  proof slots_hold_links(graph.nodes, event)
  for slot in 0..slot_count {
    invariant pass.goal.has_warned(event, nexts[..min(slot, nexts.size)], board.is_queued)

    next = graph.nodes.all[event].follower(slot)
    if slot == slot_count - 1 and next.event > graph.nodes.all.size { break }
    is_disturbed = board.queue_if_before(next.event, @reach() + next.minimum)
    list_if(is_disturbed, next.event, edit disturbed, edit count)
  }

  proof queues_more(pass.goal, board.times, old board.is_queued, board.is_queued, pass.level, graph)
}

inline fn outcome_on(board: Board, event: u32, graph: Graph, pass: ProofOnly<Pass>) -> Outcome? {
  proved require pass.can_revisit(event, board, graph)
  claim if result is some(outcome) { outcome.is_right(event, board.origin, pass.goal, graph) }

  proof waits_are_settled(pass.goal, board, graph, event)
  plain_outcome(event, graph.nodes.all, board.origin, other => board.cells[other])
}

// It's none if the event isn't plain.
inline fn plain_outcome(
  event: u32,
  nodes: [Node],
  origin: Origin,
  cell_of: pure fn(u32) -> u32,
) -> Outcome? {
  // It cuts nothing short, and a second sooner would. An empty slot holds nothing back.
  spec least = nodes[event].floor() - origin
  spec waits = nodes[event].waits()

  claim if result is some(outcome) {
    outcome.after >= least and every arc in waits {
      arc.event == nodes.size or outcome.after >= Int(cell_of(arc.event)) + arc.minimum
    }
  }

  claim if result is some(outcome) {
    outcome.after == least
      or any arc in waits { outcome.after == Int(cell_of(arc.event)) + arc.minimum }
  }

  node = nodes[event]
  if node.spill != 0 { return none }

  // In a tie the floor wins, and then the lowest id, which is in the first slot.
  var latest = Int(cell_of(node.awaited[0])) + node.wait_minimums[0], holder = node.links[0]
  for slot in 1..slot_count {
    arc = node.wait(slot)
    if slot == slot_count - 1 and arc.event == nodes.size { break }
    allowed = Int(cell_of(arc.event)) + arc.minimum
    holder = if allowed > latest { arc.link } else { holder }
    latest = max(latest, allowed)
  }

  floor = node.floor() - origin
  after = max(latest, floor)
  before = cell_of(event) & ~queued
  if max(after, before) > plain_limit { return none }
  Outcome { before, after: u32(after), held_by: if latest > floor { holder } else { none } }
}

// `disturbs` in one comparison. A follower that isn't queued is at least its minimum after
// `before`, so it's disturbed just if it's less than its minimum after this.
inline fn Outcome.reach(self) -> Int { max(Int(@after), Int(@before) + 1) }

inline fn Outcome.move(self, event: u32, origin: Origin) -> Move {
  Move {
    event: EventId(event),
    before: origin + @before,
    after: origin + @after,
    held_by: @held_by,
  }
}

inline fn Outcome.passenger_change(self, event: u32, nodes: Nodes, origin: Origin) -> Int {
  spec scheduled = nodes.all[event].scheduled

  claim result
    == Int(nodes.all[event].passengers)
      * (seconds_late(scheduled, origin + @after) - seconds_late(scheduled, origin + @before))
  claim if nodes.all[event].spill == 0 {
    result == cost_of_move(event, origin + @before, origin + @after, nodes)
  }

  node = nodes.all[event]
  due = node.scheduled - origin
  Int(node.passengers) * (max(Int(@after), due) - max(Int(@before), due))
}

inline fn fetch_first(events: [u32], nodes: [Node], cells: [u32], levels: [u32]) {
  for event in events.first_items(lookahead) { nodes.prefetch(event) }
  for event in events.first_items(lookahead / 2) { fetch_neighbors(nodes[event], cells, levels) }
}

inline fn fetch_ahead(i: Int, events: [u32], nodes: [Node], cells: [u32], levels: [u32]) {
  if events.get(i + lookahead) is some(event) { nodes.prefetch(event) }
  if events.get(i + lookahead / 2) is some(event) { fetch_neighbors(nodes[event], cells, levels) }
}

// The first wait is mostly for the event's own train, whose cells were read a moment ago.
inline fn fetch_neighbors(node: Node, cells: [u32], levels: [u32]) {
  for slot in 1..slot_count { cells.prefetch(node.awaited[slot]) }
  for slot in 0..slot_count { cells.prefetch(node.followers[slot]) }
  if not levels.is_empty() {
    for slot in 0..slot_count - 1 { levels.prefetch(node.followers[slot]) }
  }
}
