// Revisiting the events of one level. An update spends nearly all of its time here.
//
// A *plain* event has no spill, and its time isn't near to being distant. Those take a short loop
// that works on the board's cells, and the rest are set aside for the general rule.

part of times

// The latest cell of a plain event. No minimum in a node can lead from it to a distant time.
const plain_limit = distant - (1 << 16)

// How many events ahead a node is fetched. The cells that it names are fetched at half of this.
const lookahead = 24

// With fewer events than this, a level is too short to fetch nodes ahead of their turn.
const narrow_level = 32

// What's left to do after a pass through some of a level's events.
type Leftovers {
  // The first `disturbed_count` are the events that the moves disturb. The rest is spare room.
  disturbed: List<u32> = [],
  disturbed_count: Size = 0,
  set_aside: List<u32> = [],
}

inline fn Leftovers.queue_disturbed(self, edit frontier: Frontier, graph: Graph) {
  events = @disturbed[..@disturbed_count]
  if events.size < narrow_level {
    // The nodes just after one are mostly its train's, and so come next.
    for event in events {
      graph.nodes.all.prefetch(event)
      graph.nodes.all.prefetch(event + 2)
    }
  }

  frontier.add(events, graph.levels)
}

// A plain event's time before and after it's revisited, in seconds from the origin.
type Outcome { before: u32, after: u32, held_by: LinkId? }

// Settles the plain ones among `events`, and marks what they disturb as queued. There are fewer
// than `wide_level`, so what they add to the passenger delay fits in an Int.
fn revisit_in_place(
  events: [u32],
  graph: Graph,
  edit board: Board,
  edit settled: Settled,
  edit left: Leftovers,
) {
  nodes = graph.nodes.all[..]
  origin = board.origin
  levels = graph.levels[..]
  left.disturbed.grow_to(slot_count * events.size, 0)
  edit disturbed = left.disturbed[..]
  var count = 0, change = 0
  fetch_first(events, nodes, board.cells, levels)
  for i, event in events {
    fetch_ahead(i, events, nodes, board.cells, levels)
    node = nodes[event]
    outcome = plain_outcome(event, nodes, origin, other => board.cells[other]) else {
      left.set_aside.push(event)
      graph.nodes.fetch_spill(node)
      continue
    }

    board.set_offset(event, outcome.after)
    if outcome.after == outcome.before { continue }
    settled.moves.push(outcome.move(event, origin))
    change += outcome.passenger_change(node, origin)
    for slot in 0..slot_count {
      next = node.follower(slot)
      if slot == slot_count - 1 and next.event > nodes.size { break }
      is_disturbed = board.queue_if_before(next.event, outcome.reach() + next.minimum)
      disturbed[count] = next.event
      count += Int(is_disturbed)
    }
  }

  left.disturbed_count = count
  settled.effects.arrival_change += change
}

// The same for a thread, which leaves the cells for its caller to change. So what it finds to be
// disturbed isn't marked, and may have repeats.
fn revisit_read_only(
  events: [u32],
  graph: Graph,
  origin: Origin,
  cells: [u32],
  edit settled: Settled,
  edit left: Leftovers,
) {
  nodes = graph.nodes.all[..]
  left.disturbed.grow_to(slot_count * events.size, 0)
  edit disturbed = left.disturbed[..]
  var count = 0, change = 0
  fetch_first(events, nodes, cells, [])
  for i, event in events {
    fetch_ahead(i, events, nodes, cells, [])
    node = nodes[event]
    outcome = plain_outcome(event, nodes, origin, other => cells[other]) else {
      left.set_aside.push(event)
      continue
    }

    if outcome.after == outcome.before { continue }
    settled.moves.push(outcome.move(event, origin))
    change += outcome.passenger_change(node, origin)
    for slot in 0..slot_count {
      next = node.follower(slot)
      disturbed[count] = next.event
      count += Int(outcome.reach() + next.minimum > cells[next.event])
    }
  }

  left.disturbed_count = count
  settled.effects.arrival_change += change
}

// It's none if the event isn't plain.
inline fn plain_outcome(
  event: u32,
  nodes: [Node],
  origin: Origin,
  cell_of: pure fn(u32) -> u32,
) -> Outcome? {
  // It cuts nothing short, and a second sooner would. An empty slot holds nothing back.
  spec least = nodes[event].floor() - origin
  spec waits = nodes[event].waits()

  claim if result is some(outcome) {
    outcome.after >= least and every arc in waits {
      arc.event == nodes.size or outcome.after >= Int(cell_of(arc.event)) + arc.minimum
    }
  }

  claim if result is some(outcome) {
    outcome.after == least
      or any arc in waits { outcome.after == Int(cell_of(arc.event)) + arc.minimum }
  }

  node = nodes[event]
  if node.spill != 0 { return none }

  // In a tie the floor wins, and then the lowest id, which is in the first slot.
  var latest = Int(cell_of(node.awaited[0])) + node.wait_minimums[0], holder = node.links[0]
  for slot in 1..slot_count {
    arc = node.wait(slot)
    if slot == slot_count - 1 and arc.event == nodes.size { break }
    allowed = Int(cell_of(arc.event)) + arc.minimum
    holder = if allowed > latest { arc.link } else { holder }
    latest = max(latest, allowed)
  }

  floor = node.floor() - origin
  after = max(latest, floor)
  before = cell_of(event) & ~queued
  if max(after, before) > plain_limit { return none }
  Outcome { before, after: u32(after), held_by: if latest > floor { holder } else { none } }
}

// `disturbs` in one comparison. A follower that isn't queued is at least its minimum after
// `before`, so it's disturbed just if it's less than its minimum after this.
inline fn Outcome.reach(self) -> Int { max(Int(@after), Int(@before) + 1) }

inline fn Outcome.move(self, event: u32, origin: Origin) -> Move {
  Move {
    event: EventId(event),
    before: origin + @before,
    after: origin + @after,
    held_by: @held_by,
  }
}

inline fn Outcome.passenger_change(self, node: Node, origin: Origin) -> Int {
  claim result
    == Int(node.passengers) * (
      seconds_late(node.scheduled, origin + @after) - seconds_late(node.scheduled, origin + @before)
    )

  due = node.scheduled - origin
  Int(node.passengers) * (max(Int(@after), due) - max(Int(@before), due))
}

inline fn fetch_first(events: [u32], nodes: [Node], cells: [u32], levels: [u32]) {
  for event in events.first_items(lookahead) { nodes.prefetch(event) }
  for event in events.first_items(lookahead / 2) { fetch_neighbors(nodes[event], cells, levels) }
}

inline fn fetch_ahead(i: Int, events: [u32], nodes: [Node], cells: [u32], levels: [u32]) {
  if events.get(i + lookahead) is some(event) { nodes.prefetch(event) }
  if events.get(i + lookahead / 2) is some(event) { fetch_neighbors(nodes[event], cells, levels) }
}

// The first wait is mostly for the event's own train, whose cells were read a moment ago.
inline fn fetch_neighbors(node: Node, cells: [u32], levels: [u32]) {
  for slot in 1..slot_count { cells.prefetch(node.awaited[slot]) }
  for slot in 0..slot_count { cells.prefetch(node.followers[slot]) }
  if not levels.is_empty() {
    for slot in 0..slot_count - 1 { levels.prefetch(node.followers[slot]) }
  }
}
