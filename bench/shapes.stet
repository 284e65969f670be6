// Times timetables that are nothing like the made-up country, so that tuning for it can't hurt them
// unnoticed.

import knockon { Change, EventId, LinkId, Network, Timetable, Transfer }
import random
import ./country

fn main() {
  time_tiny()
  time_shape("one long chain", chain(200_000), updates: 100)
  time_shape("one hub", hub(100_000), updates: 2000)
  time_shape("ten connections for each event", tangle(200_000), updates: 2000)
  time_shape("a country with shuffled ids", shuffled(country.timetable_of(300)), updates: 20_000)

  var ancient = country.timetable_of(300)
  _ = ancient.add_departure("ark", "Ararat", -(1 << 40))
  time_shape("a country with one ancient event", ancient, updates: 20_000)
}

fn time_tiny() {
  start = Clock.monotonic()
  var sum: i128 = 0
  for round in 0..100_000 {
    var network = Network.new(chain(4))
    sum += network.apply([:delay(0, u32(round % 900))]).passenger_delay
    sum += network.score_break(1).if_broken
  }

  Console.print("a tiny timetable 100,000 times: {(Clock.monotonic() - start).ms()} ms ({sum})")
}

fn time_shape(name: Str, take timetable: Timetable, updates: Size) {
  var rng = random.new(5), sum: i128 = 0
  changes = country.random_delays(edit rng, timetable, updates, 900)
  start = Clock.monotonic()
  var network = Network.new(timetable)
  loaded = Clock.monotonic()
  for change in changes {
    update = network.apply([change])
    sum += update.passenger_delay + update.revisited
  }

  updated = Clock.monotonic()
  sum += network.rank_breaks().sum(score => score.if_broken)
  Console.print(
    "{name}: load {(loaded - start).ms()} ms, updates {(updated - loaded).ms()} ms,"
      + " ranking {(Clock.monotonic() - updated).ms()} ms ({sum})"
  )
}

// Trains that each run for ten minutes. Event 2n is train n's departure, and 2n + 1 its arrival.
fn add_train(edit timetable: Timetable, due: Int) -> EventId {
  leaves = timetable.add_departure("train", "here", due)
  arrives = timetable.add_arrival("train", "there", due + 600, passengers: 10)
  timetable.add_link(:run, leaves, arrives, 600)
  leaves
}

fn connect(edit timetable: Timetable, feeder: EventId, onward: EventId) {
  transfer = Transfer { passengers: 3, destination: onward + 1, interval: 1800 }
  timetable.add_link(:connection(transfer), feeder + 1, onward, 60)
}

// Each train waits for the one before, with no time to spare. The first few hundred are
// connections.
fn chain(count: Size) -> Timetable {
  var timetable = Timetable {}
  for n in 0..count / 2 {
    if n > 0 {
      (last, next) = (EventId(u32(2 * n - 2)), EventId(u32(2 * n)))
      if n < 300 { connect(edit timetable, last, next) }
      timetable.add_link(:turnaround, last + 1, next, 59)
    }

    _ = add_train(edit timetable, n * 659)
  }

  timetable
}

// One train waits for half of the others, and the rest wait for it.
fn hub(count: Size) -> Timetable {
  var timetable = Timetable {}
  center = add_train(edit timetable, 700)
  for _ in 0..count / 4 {
    connect(edit timetable, add_train(edit timetable, 0), center)
    connect(edit timetable, center, add_train(edit timetable, 1400))
  }

  timetable
}

fn tangle(count: Size) -> Timetable {
  var timetable = Timetable {}, rng = random.new(6)
  for n in 0..count / 2 {
    train = add_train(edit timetable, n)
    if n < 2000 { continue }
    for _ in 0..19 {
      connect(edit timetable, EventId(u32(2 * (n - 900 - rng.below(1000)))), train)
    }
  }

  timetable
}

fn shuffled(timetable: Timetable) -> Timetable {
  var ids = List.filled_by(timetable.events.size, id => EventId(u32(id))), rng = random.new(7)
  rng.shuffle(edit ids)
  var result = copy timetable
  for id, event in timetable.events { result.events[Int(ids[id])] = event }
  for edit link in result.links {
    (link.from, link.to) = (ids[Int(link.from)], ids[Int(link.to)])
    if edit link.kind is :connection(transfer) {
      transfer.destination = ids[Int(transfer.destination)]
    }
  }

  result
}
