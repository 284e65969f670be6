// What a full recomputation gives, from each event's floor and waits. Only claims use this.

import ./nodes { Arc }
import ./timetable { LinkId }

// Whether a time cuts nothing short, and a second sooner would.
pub spec fn is_earliest(time: Int, floor: Int, arcs: [Arc], times: [Int]) -> Bool {
  time >= floor
    and (every arc in arcs {
      arc.event < times.size and time >= times[arc.event] + arc.minimum
    })
    and (time == floor or any arc in arcs { time == times[arc.event] + arc.minimum })
}

pub spec fn are_earliest(times: [Int], floors: [Int], waits: [List<Arc>]) -> Bool {
  opaque
  floors.size == times.size
    and waits.size == times.size
    and every event, time in times { is_earliest(time, floors[event], waits[event], times) }
}

// Whether `held_by` is what sets an event's time. In a tie that's the floor, or else the lowest id.
pub spec fn is_cause(held_by: LinkId?, time: Int, floor: Int, arcs: [Arc], times: [Int]) -> Bool {
  id = held_by else return time == floor
  time != floor
    and (any arc in arcs { arc.link == id and is_tight(arc, time, times) })
    and every arc in arcs { id <= arc.link or not is_tight(arc, time, times) }
}

pub spec fn is_tight(arc: Arc, time: Int, times: [Int]) -> Bool {
  arc.event < times.size and times[arc.event] + arc.minimum == time
}

pub spec fn waits_without(waits: [List<Arc>], links: [LinkId], to: Int) -> [List<Arc>] {
  opaque

  require 0 <= to < waits.size
  claim result.size == waits.size
    and every event, arcs in waits { event == to or result[event] == arcs }
  claim every arc in result[to] { waits[to].has(arc) and not links.has(arc.link) }
  claim every arc in waits[to] { result[to].has(arc) or links.has(arc.link) }

  waits.with_item_at(to, waits[to].filter(arc => not links.has(arc.link)))
}

pub spec fn moved_count(before: [Int], after: [Int]) -> Int {
  range_list(0, before.size).count(event => before.get(event) != after.get(event))
}

// Whether each event waits only for lower levels.
pub spec fn are_in_levels(waits: [List<Arc>], levels: [u32]) -> Bool {
  opaque
  levels.size == waits.size and every event, arcs in waits {
    every arc in arcs {
      arc.event < levels.size and levels[arc.event] < levels[event]
    }
  }
}

// This shows that there are such times.
pub spec fn recomputed(floors: [Int], waits: [List<Arc>], levels: [u32]) -> [Int] {
  opaque

  require are_in_levels(waits, levels), floors.size == waits.size
  claim are_earliest(result, floors, waits)

  times_below(1 << 32, floors, waits, levels)
}

spec fn times_below(level: Int, floors: [Int], waits: [List<Arc>], levels: [u32]) -> [Int] {
  require are_in_levels(waits, levels), floors.size == waits.size
  decreases max(level, 0)
  claim result.size == floors.size
  claim every event, time in result {
    levels[event] >= level or is_earliest(time, floors[event], waits[event], result)
  }

  if level <= 0 { return floors }
  lower = times_below(level - 1, floors, waits, levels)
  range_list(0, floors.size).map(event => {
    if levels[event] == level - 1 {
      latest(floors[event], waits[event], lower)
    } else {
      lower[event]
    }
  })
}

spec fn latest(floor: Int, arcs: [Arc], times: [Int]) -> Int {
  claim if every arc in arcs { arc.event < times.size } { is_earliest(result, floor, arcs, times) }

  arc = arcs.last() else return floor
  max(latest(floor, arcs[..arcs.size - 1], times), (times.get(arc.event) else floor) + arc.minimum)
}

// Whether each event has a floor after `origin`, or else waits for something.
pub spec fn are_grounded(floors: [Int], waits: [List<Arc>], origin: Int) -> Bool {
  floors.size == waits.size
    and every event, floor in floors { floor > origin or waits[event].size > 0 }
}

pub proof fn times_follow_origin(
  times: [Int],
  floors: [Int],
  waits: [List<Arc>],
  levels: [u32],
  origin: Int,
  below: Int,
) {
  require are_earliest(times, floors, waits),
    are_in_levels(waits, levels),
    are_grounded(floors, waits, origin)
  decreases max(below, 0)
  claim levels.size == times.size
    and every event, time in times { levels[event] >= below or time > origin }

  if below > 0 {
    times_follow_origin(times, floors, waits, levels, origin, below - 1)
  }
}
