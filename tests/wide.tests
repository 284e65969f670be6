// Only a very wide level is split among threads. So these tests make levels of thousands of events.

import knockon { Change, EventId, LinkId, Move, Network, Timetable }
import random
import ./worlds { copies_of, random_timetable }

const copy_count = 8200

fn in_copy(move: Move, number: Int, one: Timetable) -> Move {
  Move {
    ..move,
    event: EventId(u32(Int(move.event) + number * one.events.size)),
    held_by: move.held_by.map(id => LinkId(u32(Int(id) + number * one.links.size))),
  }
}

test "a level of many batches is settled whole" {
  var timetable = Timetable {}
  first = timetable.add_departure("first", "Aston", 0)
  for i in 0..10_000 {
    next = timetable.add_departure("train {i}", "Aston", 0)
    timetable.add_link(:clearing, first, next, u32(i))
  }

  var network = Network.new(timetable)
  for i in 0..10_000 { expect network.time(EventId(u32(i + 1))) == i }
  expect network.apply([:delay(first, 7)]).moves.size == 10_001
  for i in 0..10_000 { expect network.time(EventId(u32(i + 1))) == i + 7 }
}

// Thousands of copies of a small timetable run side by side, and each has to behave as it does
// alone.
test "a level that's split among threads is settled as a narrow one is" {
  set_time_limit(120s)
  var rng = random.new(each(1, 2, 3))
  unit = each(1, 22_000)
  one = random_timetable(edit rng, 4, unit)
  var alone = Network.new(one), together = Network.new(copies_of(one, copy_count))
  var rounds = List.filled_by(4, _ => {
    List.filled_by(3, _ => (rng.below(one.events.size), u32(rng.below(3) * 7 * unit)))
  })

  // Then each event is delayed and released alone, so that what follows it has to be found.
  for event in 0..one.events.size {
    for seconds in [30 * unit, 0] { rounds.push([(event, u32(seconds))]) }
  }

  for delays in rounds {
    expected = alone.apply(delays.map(((event, seconds)) => :delay(EventId(u32(event)), seconds)))
    var changes = List<Change>(), moves = List<Move>()
    for number in 0..copy_count {
      for (event, seconds) in delays {
        changes.push(:delay(EventId(u32(event + number * one.events.size)), seconds))
      }

      for move in expected.moves { moves.push(in_copy(move, number, one)) }
    }

    var update = together.apply(changes)
    update.moves.sort_by_int(move => Int(move.event))
    moves.sort_by_int(move => Int(move.event))
    expect update.moves == moves
    expect update.revisited == copy_count * expected.revisited
    expect update.passenger_delay == copy_count * expected.passenger_delay
  }
}
