// When each event happens, worked out a level at a time.
//
// Threads only read the times of lower levels, and write to their own part of a buffer. How a level
// is split depends on its size alone, so the number of threads can't affect a result.

import ./frontier { Frontier }
import ./graph { Arc, Graph }
import ./rows { Rows }
import ./timetable { EventId, LinkId, max_count }

// The floor of an event that only its links hold back.
pub const no_floor = Int.min_value()

// How many events a thread takes at once. A level of no more than this stays on the calling thread.
const batch_size = 128

// An event's floor is the earliest that it may happen, whatever its links allow.
pub type Times {
  pub readonly actual: List<Int>,
  pub readonly floors: List<Int>,
  frontier: Frontier,
  batches: List<Batch>,
}

// An event whose time changed. `held_by` is the link that now sets its time, or none if its own
// schedule or reported delay does.
pub data Move { event: EventId, before: Int, after: Int, held_by: LinkId? }

pub data Settled { moves: List<Move>, revisited: Size }

// What one thread found in its part of a level: what moved, and what that may move in turn.
type Batch { moves: List<Move> = [], disturbed: List<Disturbed> = [] }
type Disturbed { event: u32, level: u32 }

pub fn Times.new(graph: Graph, take floors: List<Int>) -> Times {
  var actual = List.filled(floors.size, 0), settled = List<Int>()
  level_count = Int(graph.levels.max() else 0) + 1
  by_level = events_by_level(graph.levels, level_count)
  for level in 0..level_count {
    events = by_level.row(level)
    settled.grow_to(events.size, 0)
    settled[..events.size].parallel_chunks(batch_size, (start, edit batch) => {
      for i, edit time in batch {
        event = events[start + i]
        time = earliest(floors[event], graph.incoming.row(event), other => actual[other])
      }
    })

    for i, event in events { actual[event] = settled[i] }
  }

  frontier = Frontier.new(floors.size)
  Times { actual, floors, frontier, batches: [] }
}

fn events_by_level(levels: [u32], level_count: Size) -> Rows<u32> {
  var widths = List.filled(level_count, u32(0))
  for level in levels { widths[level] += 1 }
  var by_level = Rows<u32>.new(widths, 0)
  for event, level in levels { by_level.push(level, u32(event)) }
  by_level
}

// Notes that an event's floor or links have changed. Times are stale until `settle`, and levels
// mustn't change before then.
pub fn Times.disturb(edit self, graph: Graph, event: EventId, floor: Int) {
  @floors[Int(event)] = floor
  @frontier.add(u32(event), graph.levels[Int(event)])
}

// Revisits the disturbed events, and all that their moves disturb. An event disturbs only higher
// levels, so none is revisited twice.
pub fn Times.settle(edit self, graph: Graph) -> Settled {
  var settled = Settled { moves: [], revisited: 0 }, events = List<u32>()
  while @frontier.take_lowest(edit events) {
    count = events.size.ceil_div(batch_size)
    @batches.grow_to(count, Batch {})
    @batches[..count].parallel_each((k, edit batch) => {
      batch.revisit(events.chunk_up_to(k, batch_size), graph, @floors, @actual)
    })

    for batch in @batches[..count] {
      for move in batch.moves { @actual[Int(move.event)] = move.after }
      for next in batch.disturbed { @frontier.add(next.event, next.level) }
      settled.moves.extend(batch.moves)
    }

    settled.revisited += events.size
  }

  settled
}

pub fn Times.held_by(self, graph: Graph, id: EventId) -> LinkId? {
  event = Int(id)
  holding_link(@actual[event], @floors[event], graph.incoming.row(event), @actual)
}

// The new time of each event that would move if a link, which leads to `to`, were dropped and left
// the floors as they are. It keeps its state in its own small tables, so that many can run at once.
pub fn Times.moves_without(self, graph: Graph, link: LinkId, to: EventId) -> Map<u32, Int> {
  var moved = Map<u32, Int>(), queue = Heap<Int>(), last = -1
  other_waits = graph.incoming.row(Int(to)).filter(arc => arc.link != link)
  queue.push(place_in_order(graph, u32(to)), (a, b) => a < b)
  while queue.pop((a, b) => a < b) is some(place) {
    // An event that was queued twice comes out twice in a row.
    if replace(edit last, place) == place { continue }
    event = u32(place % max_count)
    waits = if event == u32(to) { other_waits[..] } else { graph.incoming.row(event) }
    before = @actual[event]
    after = earliest(@floors[event], waits, other => moved.get(other) else @actual[other])
    if after == before { continue }
    moved[event] = after
    for arc in graph.outgoing.row(event) {
      if disturbs(before, after, arc, @actual[arc.event]) {
        queue.push(place_in_order(graph, arc.event), (a, b) => a < b)
      }
    }
  }

  moved
}

// One number that sorts by level, and then by event.
fn place_in_order(graph: Graph, event: u32) -> Int { Int(graph.levels[event]) * max_count + event }

fn Batch.revisit(edit self, events: [u32], graph: Graph, floors: [Int], actual: [Int]) {
  @moves.clear()
  @disturbed.clear()
  for event in events {
    before = actual[event]
    waits = graph.incoming.row(event)
    after = earliest(floors[event], waits, other => actual[other])
    if after == before { continue }
    held_by = holding_link(after, floors[event], waits, actual)
    @moves.push(Move { event: EventId(event), before, after, held_by })
    for arc in graph.outgoing.row(event) {
      if disturbs(before, after, arc, actual[arc.event]) {
        @disturbed.push(Disturbed { event: arc.event, level: graph.levels[arc.event] })
      }
    }
  }
}

// Whether a move matters to an event that waits by this arc, and is at `time` so far. It does if it
// pushes that event later, or if it was what held the event there.
inline fn disturbs(before: Int, after: Int, arc: Arc, time: Int) -> Bool {
  after + arc.minimum > time or before + arc.minimum == time
}

// The time of an event with this floor, which waits for these arcs.
fn earliest(floor: Int, waits: [Arc], time_of: pure fn(u32) -> Int) -> Int {
  // It cuts nothing short, and a second sooner would.
  claim result >= floor
  claim every arc in waits { result >= time_of(arc.event) + arc.minimum }
  claim result == floor or any arc in waits { result == time_of(arc.event) + arc.minimum }

  var time = floor
  for arc in waits { time = max(time, time_of(arc.event) + arc.minimum) }
  time
}

// The link that holds an event at `time`. In a tie the floor wins, and then the lowest id, since
// the order of the arcs depends on the updates that came before.
fn holding_link(time: Int, floor: Int, waits: [Arc], actual: [Int]) -> LinkId? {
  if time == floor { return none }
  var holder: LinkId? = none
  for arc in waits {
    if actual[arc.event] + arc.minimum == time { holder = min(arc.link, holder else arc.link) }
  }

  holder
}
