// The events that an update still has to revisit, lowest level first.

// It keeps its lists from one update to the next, so an update costs nothing for the events and
// levels that it doesn't reach.
pub type Frontier { is_queued: List<Bool>, by_level: List<List<u32>>, busy_levels: Heap<u32> }

pub fn Frontier.new(event_count: Size) -> Frontier {
  Frontier { is_queued: List.filled(event_count, false), by_level: [], busy_levels: Heap() }
}

// Does nothing if the event is queued already.
pub inline fn Frontier.add(edit self, event: u32, level: u32) {
  if replace(edit @is_queued[event], true) { return }
  if level >= @by_level.size { @by_level.grow_to(Int(level) + 1, []) }
  edit events = @by_level[level]
  if events.is_empty() { @busy_levels.push(level, (a, b) => a < b) }
  events.push(event)
}

// Moves the lowest level's events into `events`, or returns false if there are none.
pub fn Frontier.take_lowest(edit self, edit events: List<u32>) -> Bool {
  level = @busy_levels.pop((a, b) => a < b) else return false

  // Swapping the lists would pass a wide level's memory on to a narrow one, at every update.
  events.clear()
  events.extend(@by_level[level])
  @by_level[level].clear()
  for event in events { @is_queued[event] = false }
  true
}
