// The events that still have to be revisited, lowest level first.

// Nearly every link spans fewer levels than this.
const ring_size = 128

// The levels just above the current one share a ring of lists, which stays in the cache. Events
// that are further up wait in a heap. So it costs nothing for the levels that it doesn't reach.
pub type Frontier {
  level: u32 = 0,
  ring: [List<u32>; ring_size] = [[]; ring_size],
  in_ring: Size = 0,
  // Each has its level in the high half, and its event in the low half.
  further: Heap<u64> = Heap(),
}

pub fn Frontier.new() -> Frontier { Frontier {} }

// While the frontier is being worked through, their levels have to be above the current one.
pub inline fn Frontier.add(edit self, events: [u32], levels: [u32]) {
  @in_ring += events.size
  current = @level
  for event in events {
    level = levels[event]
    if Int(level) - current < ring_size {
      @ring[level % ring_size].push(event)
    } else {
      @add_further(event, level)
    }
  }
}

fn Frontier.add_further(edit self, event: u32, level: u32) {
  @in_ring -= 1
  @further.push(u64(level) << 32 | event, (a, b) => a < b)
}

// Moves on to the lowest level that has events, or returns false and starts afresh.
pub inline fn Frontier.advance(edit self) -> Bool {
  if @in_ring > 0 {
    var level = @level
    while @ring[level % ring_size].is_empty() { level += 1 }
    @level = level
  } else if @further.peek() is some(lowest) {
    @level = u32(lowest >> 32)
  } else {
    @level = 0
    return false
  }

  while @further.peek() is some(next) and u32(next >> 32) - @level < ring_size {
    @ring[(next >> 32) % ring_size].push(u32.wrap(next))
    @in_ring += 1
    _ = @further.pop((a, b) => a < b)
  }

  true
}

// The current level's events. One that was added twice is there twice.
pub inline fn Frontier.events(self) -> [u32] { @ring[@level % ring_size] }

// Call this before the next `advance`.
pub inline fn Frontier.finish_level(edit self) {
  @in_ring -= @events().size
  @ring[@level % ring_size].clear()
}
