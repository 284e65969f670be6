// Lemmas and invariants for passengers.stet.

part of passengers

pub proof fn adds_a_move(
  change: Int,
  broken: [LinkId],
  before: [Int],
  times: [Int],
  nodes: Nodes,
  event: Int,
  time: Int,
) {
  spec moved = times.with_item_at(event, time)

  require 0 <= event < times.size, times.size == nodes.all.size
  require are_effects(change, broken, before, times, nodes)

  claim are_effects(
    change + cost_of_move(event, times[event], time, nodes),
    broken + nodes.broken[event],
    before,
    moved,
    nodes,
  )

  differs_at_one_event(nodes.passengers, nodes.passengers, nodes.scheduled, times, moved, event)
}

proof fn differs_at_one_event(
  passengers: [Int],
  new_passengers: [Int],
  scheduled: [Int],
  times: [Int],
  new_times: [Int],
  event: Int,
) {
  require 0 <= event < scheduled.size, event < passengers.size, event < new_passengers.size
  require every other in 0..scheduled.size {
    other == event
      or (new_passengers.get(other) == passengers.get(other)
        and new_times.get(other) == times.get(other))
  }

  claim arrival_delay(new_passengers, scheduled, new_times)
      - delay_of(new_passengers[event], lateness(event, scheduled, new_times))
    == arrival_delay(passengers, scheduled, times)
      - delay_of(passengers[event], lateness(event, scheduled, times))

  sum_differs_at(
    range_list(0, scheduled.size),
    event,
    at => delay_of(new_passengers.get(at) else 0, lateness(at, scheduled, new_times)),
    at => delay_of(passengers.get(at) else 0, lateness(at, scheduled, times)),
  )
}

pub proof fn nobody_is_late(passengers: [Int], scheduled: [Int], times: [Int]) {
  require every event in 0..scheduled.size { lateness(event, scheduled, times) == 0 }
  claim arrival_delay(passengers, scheduled, times) == 0
}
