// Changing a running network.

part of network

pub type Change =
  // The event can't happen until this long after its scheduled time. That replaces any earlier
  // report for the event, and 0 withdraws one.
  | delay(EventId, Seconds)

pub data Update {
  // Each event whose time changed, once, and after any that it waits for.
  moves: List<Move>,
  // How many events were looked at.
  revisited: Size,
}

// Makes all of the changes, as if in order, or fails and makes none.
pub fn Network.apply(edit self, changes: [Change]) -> Update fails Invalid {
  for :delay(event, _) in changes { @timetable.check_event(event) }
  for :delay(event, seconds) in changes {
    @reports[Int(event)] = seconds
    @disturb(event)
  }

  settled = @times.settle(@graph)
  Update { moves: take settled.moves, revisited: settled.revisited }
}

fn Network.disturb(edit self, event: EventId) {
  floor = floor_of(Int(event), @reports[Int(event)], @timetable, @graph)
  @times.disturb(@graph, event, floor)
}
