// Each event's time, in 32 bits if it fits, so that the cache holds twice as many.

import ./timetable { ScheduledTime, max_count }

// The cell of a time that's before the origin, or at least this far after it. It's some 34 years.
pub const distant: u32 = 1 << 30

// The bit that's set in an event's cell while it waits to be revisited. That makes it look later
// than anything could push it to, so it isn't queued twice.
pub const queued: u32 = 1 << 31

// A second before the first scheduled time. It takes a report to put an event before that.
pub type Origin = Int where -(1 << 60) - 1 <= it <= 1 << 60

pub type Board {
  pub readonly origin: Origin,
  // The seconds from the origin to each event. Two more cells are for the placeholders in a node's
  // empty slots: one at the origin, which no other cell is below, and one that's always queued.
  pub readonly cells: List<u32>,
  // It's empty until some event is distant, and then has a place for each.
  distant_times: List<Int> = [],
  // What the cells stand for, by event.
  pub readonly times: ProofOnly<List<Int>>,
  pub readonly is_queued: ProofOnly<List<Bool>>,
}
  claim @cells.size == @times.size + 2, @is_queued.size == @times.size, @times.size <= max_count
  claim @cells[@times.size] == 0, @cells[@times.size + 1] == queued
  claim every event, time in @times {
    @cells[event] == cell_for(time, @origin) + (if @is_queued[event] { queued } else { 0 })
      and (cell_for(time, @origin) < distant or @distant_times.get(event) == time)
  }

pub spec fn cell_for(time: Int, origin: Int) -> Int {
  if time < origin { distant } else { min(time - origin, distant) }
}

pub fn Board.new(event_count: Size, first_scheduled: ScheduledTime) -> Board {
  require event_count <= max_count
  claim result.origin == first_scheduled - 1, result.times.size == event_count
  claim every event, time in result.times { time == result.origin and not result.is_queued[event] }

  var cells = List.filled(event_count + 2, u32(0))
  cells[event_count + 1] = queued
  Board {
    origin: first_scheduled - 1,
    cells,
    times: proof_only(List.filled(event_count, first_scheduled - 1)),
    is_queued: proof_only(List.filled(event_count, false)),
  }
}

pub inline fn Board.time(self, event: u32) -> Int {
  claim if event <= @times.size { result == (@times.get(event) else @origin) }

  cell = @cells[event] & ~queued
  if cell < distant { @origin + cell } else { @distant_times[event] }
}

// The event is then no longer queued.
pub inline fn Board.set_time(edit self, event: u32, time: Int) {
  require event < @cells.size - 2
  claim @times == (old @times).with_item_at(event, time)
  claim @is_queued == (old @is_queued).with_item_at(event, false)

  offset = time - @origin
  if 0 <= offset < distant {
    @cells[event] = u32(offset)
  } else {
    @cells[event] = distant
    @distant_times.grow_to(@cells.size, 0)
    @distant_times[event] = time
  }

  @times = proof_only(@times.with_item_at(event, time))
  @is_queued = proof_only(@is_queued.with_item_at(event, false))
}

// The same for a time that isn't distant, in seconds from the origin.
pub inline fn Board.set_offset(edit self, event: u32, offset: u32) {
  proved require event < @times.size, offset < distant
  claim @times == (old @times).with_item_at(event, @origin + offset)
  claim @is_queued == (old @is_queued).with_item_at(event, false)

  @cells[event] = offset
  @times = proof_only(@times.with_item_at(event, @origin + offset))
  @is_queued = proof_only(@is_queued.with_item_at(event, false))
}

// Returns false if the event was queued already.
pub inline fn Board.mark_queued(edit self, event: u32) -> Bool {
  require event < @cells.size - 2
  claim result != (old @is_queued)[event]
  claim @is_queued == (old @is_queued).with_item_at(event, true)

  cell = @cells[event]
  @cells[event] = cell | queued
  @is_queued = proof_only(@is_queued.with_item_at(event, true))
  cell < queued
}

// Queues a follower, or its placeholder, if its cell is less than `offset`, and says whether it
// did. That's as likely as not, so it has no branch.
pub inline fn Board.queue_if_before(edit self, event: u32, offset: Int) -> Bool {
  proved require event != @times.size
  claim event < @cells.size and result == (offset > (old @cells)[event])
  claim @is_queued
    == if result and event < @times.size {
      (old @is_queued).with_item_at(event, true)
    } else {
      old @is_queued
    }

  is_before = offset > @cells[event]
  @cells[event] |= u32(Int(is_before)) << 31
  @is_queued = proof_only(
    if is_before and event < @times.size {
      @is_queued.with_item_at(event, true)
    } else {
      @is_queued
    }
  )
  is_before
}

pub inline fn Board.clear_queued(edit self, event: u32) {
  require event < @cells.size - 2
  claim @is_queued == (old @is_queued).with_item_at(event, false)

  @cells[event] &= ~queued
  @is_queued = proof_only(@is_queued.with_item_at(event, false))
}
