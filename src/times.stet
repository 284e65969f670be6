// When each event happens, worked out a level at a time.
//
// Threads only read the times of lower levels, and write to their own part of a buffer. How a level
// is split depends on its size alone, so the number of threads can't affect a result.

import ./graph { Arc, Graph }
import ./rows { Rows }

// The floor of an event that only its links hold back.
pub const no_floor = Int.min_value()

// How many events a thread takes at once. A level of no more than this stays on the calling thread.
const batch_size = 128

// An event's floor is the earliest that it may happen, whatever its links allow.
pub type Times { pub readonly actual: List<Int>, pub readonly floors: List<Int> }

pub fn Times.new(graph: Graph, take floors: List<Int>) -> Times {
  var actual = List.filled(floors.size, 0), settled = List<Int>()
  level_count = Int(graph.levels.max() else 0) + 1
  by_level = events_by_level(graph.levels, level_count)
  for level in 0..level_count {
    events = by_level.row(level)
    settled.grow_to(events.size, 0)
    settled[..events.size].parallel_chunks(batch_size, (start, edit batch) => {
      for i, edit time in batch {
        event = events[start + i]
        time = earliest(floors[event], graph.incoming.row(event), actual)
      }
    })

    for i, event in events { actual[event] = settled[i] }
  }

  Times { actual, floors }
}

fn events_by_level(levels: [u32], level_count: Size) -> Rows<u32> {
  var widths = List.filled(level_count, u32(0))
  for level in levels { widths[level] += 1 }
  var by_level = Rows<u32>.new(widths, 0)
  for event, level in levels { by_level.push(level, u32(event)) }
  by_level
}

// The time of an event with this floor, which waits for these arcs.
fn earliest(floor: Int, waits: [Arc], actual: [Int]) -> Int {
  // It cuts nothing short, and a second sooner would.
  claim result >= floor
  claim every arc in waits { result >= actual[arc.event] + arc.minimum }
  claim result == floor or any arc in waits { result == actual[arc.event] + arc.minimum }

  var time = floor
  for arc in waits { time = max(time, actual[arc.event] + arc.minimum) }
  time
}
