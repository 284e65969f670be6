// The events that still have to be revisited, lowest level first.

// Nearly every link spans fewer levels than this.
const ring_size = 128

// The levels just above the current one share a ring of lists, which stays in the cache. Events
// that are further up wait in a heap. So it costs nothing for the levels that it doesn't reach.
pub type Frontier {
  pub readonly level: u32 = 0,
  ring: [List<u32>; ring_size] = [[]; ring_size],
  in_ring: Size = 0,
  // Each has its level in the high half, and its event in the low half.
  further: Heap<u64> = Heap(),
}
  claim @in_ring == @ring.sum(events => events.size)
  claim is_heap(@further.items(), is_lower)
  claim every entry in @further.items() { entry >> 32 >= Int(@level) + ring_size }

// How many times an event is waiting on a level.
pub spec fn Frontier.copies(self, level: u32, event: u32) -> Int {
  opaque

  claim result >= 0

  copies_in(@level, @ring, @further.items(), level, event)
}

pub spec fn Frontier.is_empty(self) -> Bool {
  every level: u32 {
    every event: u32 { @copies(level, event) == 0 }
  }
}

spec fn copies_in(
  current: u32,
  ring: [List<u32>; ring_size],
  further: [u64],
  level: u32,
  event: u32,
) -> Int {
  in_ring = if 0 <= Int(level) - current < ring_size {
    ring[level % ring_size].count_of(event)
  } else {
    0
  }

  in_ring + further.count_of(entry_for(level, event))
}

inline fn entry_for(level: u32, event: u32) -> u64 {
  claim result == Int(level) * (1 << 32) + event

  u64(level) << 32 | event
}

inline fn is_lower(a: u64, b: u64) -> Bool { a < b }

pub fn Frontier.new() -> Frontier {
  claim result.level == 0 and result.is_empty()

  Frontier {}
}

// While the frontier is being worked through, their levels have to be above the current one.
pub inline fn Frontier.add(edit self, events: [u32], levels: [u32]) {
  claim every level: u32 {
    every event: u32 {
      @copies(level, event)
        == (old self).copies(level, event)
          + if levels.get(event) == level { events.count_of(event) } else { 0 }
    }
  }

  for added in events { @add_one(added, levels[added]) }
}

inline fn Frontier.add_one(edit self, added: u32, its_level: u32) {
  claim every level: u32 {
    every event: u32 {
      @copies(level, event)
        == (old self).copies(level, event) + Int(level == its_level and event == added)
    }
  }

  if its_level - @level < ring_size {
    @ring[its_level % ring_size].push(added)
    @in_ring += 1
  } else {
    add_further(edit @further, entry_for(its_level, added))
  }
}

fn add_further(edit further: Heap<u64>, entry: u64) { further.push(entry, is_lower) }

// Moves on to the lowest level that has events, or returns false and starts afresh.
pub inline fn Frontier.advance(edit self) -> Bool {
  claim every level: u32 {
    every event: u32 {
      @copies(level, event) == (old self).copies(level, event)
        and (level >= @level or @copies(level, event) == 0)
    }
  }

  claim if result { @level >= old @level } else { @level == 0 and @is_empty() }

  if @in_ring > 0 {
    var level = @level
    while @ring[level % ring_size].is_empty() { level += 1 }

    @level = level
  } else if @further.peek() is some(lowest) {
    @level = u32(lowest >> 32)
  } else {
    @level = 0
    return false
  }

  while @further.peek() is some(next) and u32(next >> 32) - @level < ring_size {
    invariant every level: u32 {
      every event: u32 {
        copies_in(@level, @ring, @further.items(), level, event) == (old self).copies(level, event)
      }
    }

    @ring[(next >> 32) % ring_size].push(u32.wrap(next))
    @in_ring += 1
    _ = @further.pop(is_lower)
  }

  true
}

// The current level's events. One that was added twice is there twice.
pub inline fn Frontier.events(self) -> [u32] {
  claim every event: u32 { result.count_of(event) == @copies(@level, event) }

  @ring[@level % ring_size]
}

// Call this before the next `advance`.
pub inline fn Frontier.finish_level(edit self) {
  claim every level: u32 {
    every event: u32 {
      @copies(level, event) == if level == @level { 0 } else { (old self).copies(level, event) }
    }
  }

  @in_ring -= @events().size
  @ring[@level % ring_size].clear()
}
