// Each event's time, in 32 bits if it fits, so that the cache holds twice as many.

import ./timetable { ScheduledTime }

// The cell of a time that's this far after the origin, or further. It's some 34 years.
pub const distant: u32 = 1 << 30

// The bit that's set in an event's cell while it waits to be revisited. That makes it look later
// than anything could push it to, so it isn't queued twice.
pub const queued: u32 = 1 << 31

// A second before the first scheduled time, and so before any event can be.
pub type Origin = Int where -(1 << 60) - 1 <= it <= 1 << 60

pub type Board {
  pub readonly origin: Origin,
  // The seconds from the origin to each event. Two more cells are for the placeholders in a node's
  // empty slots: one at the origin, which holds nothing back, and one that's always queued.
  pub cells: List<u32>,
  // It's empty until some event is distant, and then has a place for each.
  distant_times: List<Int> = [],
}

pub fn Board.new(event_count: Size, first_scheduled: ScheduledTime) -> Board {
  var cells = List.filled(event_count + 2, u32(0))
  cells[event_count + 1] = queued
  Board { origin: first_scheduled - 1, cells }
}

pub inline fn Board.time(self, event: u32) -> Int {
  cell = @cells[event] & ~queued
  if cell < distant { @origin + cell } else { @distant_times[event] }
}

// The event is then no longer queued.
pub inline fn Board.set_time(edit self, event: u32, time: Int) {
  offset = time - @origin
  @cells[event] = u32(min(offset, distant))
  if offset >= distant {
    @distant_times.grow_to(@cells.size, 0)
    @distant_times[event] = time
  }
}

// Returns false if the event was queued already.
pub inline fn Board.mark_queued(edit self, event: u32) -> Bool {
  edit cell = @cells[event]
  replace(edit cell, cell | queued) < queued
}
