import knockon { Deadlock, EventId, Network, Timetable }
import random
import sim
import tasks
import ./example { express_arrives, local_leaves, return_leaves, with_freight_and_return }
import ./model { Model }
import ./worlds { random_timetable, units }

test "a train with time to spare arrives early, and nothing departs early" {
  network = Network.new(with_freight_and_return())
  expect network.delay(express_arrives) == -60
  expect network.time(local_leaves) == 900
  expect network.time(return_leaves) == 1800
}

test "a train from outside the timetable isn't early, even if its track is clear" {
  var timetable = Timetable {}
  ahead = timetable.add_departure("local", "Border", 0)
  entering = timetable.add_arrival("sleeper", "Border", 3600, passengers: 1)
  timetable.add_link(:clearing, ahead, entering, 120)
  expect Network.new(timetable).time(entering) == 3600
}

test "there's no time for an event that doesn't exist" {
  sim.allow_panics(1)
  network = Network.new(with_freight_and_return())
  event: EventId = each(8, 9, 10)
  expect tasks.isolated(() => network.time(event)) fails tasks.StopReport { .. }
}

test "an empty timetable is accepted" { _ = Network.new(Timetable {}) }

test "an invalid timetable is refused" {
  var timetable = with_freight_and_return()
  timetable.add_link(:clearing, 0, 99, 0)
  expect Network.new(timetable) fails :unknown_event(99)
}

test "two trains that each wait for the other to clear a single track are shown" {
  var timetable = Timetable {}
  up_leaves = timetable.add_departure("up", "Aston", 0)
  up_arrives = timetable.add_arrival("up", "Brook", 600, passengers: 1)
  down_leaves = timetable.add_departure("down", "Brook", 0)
  down_arrives = timetable.add_arrival("down", "Aston", 600, passengers: 1)
  timetable.add_link(:run, up_leaves, up_arrives, 600)
  timetable.add_link(:run, down_leaves, down_arrives, 600)
  timetable.add_link(:clearing, up_arrives, down_leaves, 60)
  timetable.add_link(:clearing, down_arrives, up_leaves, 60)

  var shown = ""
  _ = Network.new(timetable) catch Deadlock(deadlock) { shown = "{deadlock}" }
  expect shown == """
    trains would wait on each other forever:
      up reaching Brook waits for up leaving Aston (running time)
      down leaving Brook waits for up reaching Brook (track clearing)
      down reaching Aston waits for down leaving Brook (running time)
      up leaving Aston waits for down reaching Aston (track clearing)
    """
}

test "times match the model" (seed: u64) {
  var rng = random.new(seed)
  timetable = random_timetable(edit rng, each(1, 5, 30), each(units))
  model = Model.new(timetable)
  expect not model.has_deadlock()
  network = Network.new(timetable)
  for event, time in model.times() { expect network.time(EventId(u32(event))) == time }
}
