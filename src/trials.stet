// What would move if a link were dropped. A trial only reads the network, so many can run at once.

part of times

// How many events share a page of gains.
const page_size = 64

// It can be run again and again, which saves setting it up.
pub type Trial {
  pub readonly freed_count: Size = 0,
  pub readonly effects: Effects = Effects {},
  gains: Gains,
  // The new times of the events that would move and still be distant.
  distant_times: Map<u32, Int> = Map(),
  frontier: Frontier = Frontier.new(),
  left: Leftovers = Leftovers {},
}

// How much lower each event's cell would be. Events that gain nothing share the first page, which
// is all zeros. So a lookup has no branch, and a small trial needs little memory.
type Gains {
  // Where each page of events starts in `pages`.
  starts: List<u32>,
  pages: List<u32> = List.filled(page_size, 0),
  pages_in_use: List<u32> = [],
}

inline fn Gains.of(self, event: u32) -> u32 {
  @pages[Int(@starts[event / page_size]) + event % page_size]
}

inline fn Gains.set(edit self, event: u32, gain: u32) {
  if @starts[event / page_size] == 0 { @add_page(event / page_size) }
  @pages[Int(@starts[event / page_size]) + event % page_size] = gain
}

inline fn Gains.add_page(edit self, page: u32) {
  @starts[page] = u32(@pages.size)
  @pages.grow_by(page_size, 0)
  @pages_in_use.push(page)
}

fn Gains.clear(edit self) {
  for page in @pages_in_use { @starts[page] = 0 }
  @pages_in_use.clear()
  @pages.truncate(page_size)
}

pub fn Trial.new(board: Board) -> Trial {
  Trial { gains: Gains { starts: List.filled(board.cells.size.ceil_div(page_size), 0) } }
}

// When an event would happen.
pub inline fn Trial.time(self, event: u32, board: Board) -> Int {
  cell = board.cells[event] - @gains.of(event)
  if cell < distant {
    board.origin + cell
  } else {
    @distant_times.get(event) else board.time(event)
  }
}

// Tries dropping a link, which leads to `to` and leaves the floors as they are.
pub fn Trial.run(edit self, link: LinkId, to: u32, graph: Graph, board: Board) {
  @freed_count = 0
  @effects = Effects {}
  @gains.clear()
  @distant_times.clear()

  var without = graph.nodes.floor_of(graph.nodes.all[to])
  for at in 0..graph.nodes.wait_count(to) {
    arc = graph.nodes.wait_at(to, at)
    if arc.link != link {
      without = earliest(without, [arc], other => board.time(other))
    }
  }

  @move(to, without, graph, board)
  while @frontier.advance() {
    @free_plain(graph, board)
    @frontier.finish_level()
    @left.queue_disturbed(edit @frontier, graph)
    while @left.set_aside.pop() is some(event) {
      time = time_for(graph.nodes.all[event], graph.nodes, other => @time(other, board))
      @move(event, time, graph, board)
    }
  }
}

// An event that two links hold is queued twice, and moves only the first time.
fn Trial.move(edit self, event: u32, after: Int, graph: Graph, board: Board) {
  before = @time(event, board)
  if after == before { return }
  offset = after - board.origin
  @gains.set(event, board.cells[event] - u32(min(offset, distant)))
  if offset >= distant { @distant_times[event] = after }
  @freed_count += 1
  @effects.add_move(event, before, after, graph.nodes)
  for at in 0..graph.nodes.follower_count(event) {
    next = graph.nodes.follower_at(event, at)
    if disturbs(before, after, next, board.time(next.event)) {
      @frontier.add([next.event], graph.levels)
    }
  }
}

// Does the same for the current level's plain events.
fn Trial.free_plain(edit self, graph: Graph, board: Board) {
  events = @frontier.events()
  nodes = graph.nodes.all[..]
  cells = board.cells[..]
  levels = graph.levels[..]
  @left.disturbed.grow_to(slot_count * events.size, 0)
  edit disturbed = @left.disturbed[..]
  edit gains = @gains
  var count = 0, change: i128 = 0, freed = 0
  fetch_first(events, nodes, cells, levels)
  for i, event in events {
    fetch_ahead(i, events, nodes, cells, levels)
    node = nodes[event]
    outcome = plain_outcome(
      event,
      nodes,
      board.origin,
      other => cells[other] - gains.of(other),
    ) else {
      @left.set_aside.push(event)
      graph.nodes.fetch_spill(node)
      continue
    }

    if outcome.after == outcome.before { continue }
    gains.set(event, outcome.before - outcome.after)
    freed += 1
    change += outcome.passenger_change(event, graph.nodes, board.origin)
    for slot in 0..slot_count {
      next = node.follower(slot)
      if slot == slot_count - 1 and next.event > nodes.size { break }
      disturbed[count] = next.event
      count += Int(Int(outcome.before) + next.minimum == cells[next.event])
    }
  }

  @left.disturbed_count = count
  @freed_count += freed
  @effects.arrival_change += change
}
