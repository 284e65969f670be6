// Runs a day of disruption on a million events, and prints a digest of every answer. With the
// argument "check", it also compares each stage with the model's full recomputation.

import knockon {
  Change, Deadlock, EventId, Journey, JourneyId, LinkId, Network, Score, Timetable, Transfer,
}
import random
import /bench/country
import /tests/model { Model }

type Day { network: Network, model: Model, should_check: Bool, digest: Int = 0 }

fn main() {
  for journey_count in [0, 300_000] { run_national_day(journey_count) }
  run_wide_day()
}

fn Day.new(timetable: Timetable) -> Day {
  Day {
    network: Network.new(timetable),
    model: Model.new(timetable),
    should_check: not Env.args().is_empty(),
  }
}

fn run_national_day(journey_count: Size) {
  var timetable = country.timetable_of(1000)
  country.add_journeys(edit timetable, journey_count)
  var rng = random.new(3), day = Day.new(timetable)
  day.end_stage("as planned")

  for _ in 0..100 {
    day.apply(country.random_delays(edit rng, timetable, 1, 1800))
  }

  for _ in 0..200 {
    day.apply(country.random_swap(edit rng, timetable, day.network))
  }

  day.end_stage("delays and swaps")

  storm = country.random_delays(edit rng, timetable, 10_000, 3600)
  day.apply(storm)
  day.end_stage("a storm")

  scores = day.network.rank_breaks()
  day.mix("{scores}")
  day.apply(drops_for(scores[..1]))
  if day.network.passenger_delay() != scores[0].if_broken { panic("the best score was wrong") }
  day.apply(drops_for(scores.first_items(2000)))
  day.end_stage("connections broken")

  day.apply(storm.map(country.withdrawal))
  day.end_stage("the storm is over")

  day.apply(country.random_feed(edit rng, timetable, 100_000, 600))
  day.mix("{day.network.rank_breaks()}")
  day.end_stage("a feed of expected times")
}

// Even a national timetable's levels are too narrow for threads. Here each has 30,000 events, and
// some of those wait for more links than a node has room for.
fn run_wide_day() {
  train_count = 30_000
  var rng = random.new(4), timetable = Timetable {}, arrivals = List<EventId>()
  for round in 0..5 {
    arrivals = List.filled_by(train_count, train => {
      leaves = timetable.add_departure("T{train}", "here", 900 * round)
      arrives = timetable.add_arrival("T{train}", "there", 900 * round + 600, u32(rng.below(25)))
      timetable.add_link(:run, leaves, arrives, 560)
      for _ in 0..if round == 0 { 0 } else { 1 + rng.below(4) } {
        transfer = Transfer { passengers: 3, destination: arrives, interval: 900 }
        timetable.add_link(:connection(transfer), arrivals[rng.below(train_count)], leaves, 180)
      }

      arrives
    })
  }

  var day = Day.new(timetable)
  storm = country.random_delays(edit rng, timetable, train_count, 3600)
  day.apply(storm)
  day.end_stage("a storm on wide levels")
  day.apply(drops_for(day.network.rank_breaks().first_items(2000)))

  // Many of those who were left behind now have a destination that's later than their wait.
  blockages = country.random_delays(edit rng, timetable, train_count, 14_400)
  day.apply(blockages)
  day.mix("{day.network.rank_breaks()}")
  day.end_stage("lines blocked beyond broken connections")
  day.apply((storm + blockages).map(country.withdrawal))
  day.end_stage("that storm is over")

  day.apply(journeys_across(timetable) + storm)
  day.mix("{day.network.rank_breaks()}")
  day.end_stage("journeys in another storm")

  // A third of the trains now come from outside, and some arrive before the timetable begins.
  var drops = List<Change>()
  for id, link in timetable.links {
    if link.kind is :run and rng.below(3) == 0 { drops.push(:drop(LinkId(u32(id)))) }
  }

  feed = country.random_feed(edit rng, timetable, timetable.events.size, 3600)
  day.apply(drops + feed)
  day.mix("{day.network.rank_breaks()}")
  day.end_stage("a feed on wide levels")
  day.apply(feed.map(country.withdrawal))
  day.end_stage("that feed is withdrawn")
}

fn drops_for(scores: [Score]) -> List<Change> {
  scores.flat_map(score => score.breaks.map(id => Change.drop(id)))
}

// For each connection, a journey that goes on by one from the train that it leads to.
fn journeys_across(timetable: Timetable) -> List<Change> {
  var arriving_by = Map<EventId, LinkId>(), journeys = List<Change>()
  for at, link in timetable.links {
    :connection(Transfer { destination, .. }) = link.kind else continue
    id = LinkId(u32(at))
    arriving_by[destination] = id
    first = arriving_by.get(link.from) else continue
    journeys.push(:add_journey(Journey { passengers: 2, connections: [first, id], destination }))
  }

  journeys
}

fn Day.apply(edit self, changes: [Change]) {
  update = @network.apply(changes) catch Deadlock(deadlock) {
    @mix("{deadlock}")
    return
  }

  @model.apply(changes)
  for move in update.moves {
    for number in [
      Int(move.event),
      move.before,
      move.after,
      move.held_by.map(id => Int(id)) else -1,
    ] {
      @mix_number(number)
    }
  }

  @mix("{update.passenger_delay} {update.revisited}")
}

fn Day.end_stage(edit self, name: Str) {
  times = List.filled_by(@model.events.size, event => @network.time(EventId(u32(event))))
  if @should_check {
    if times != @model.times() { panic("{name}: the times differ from the model's") }
    if @network.passenger_delay() != @model.passenger_delay() {
      panic("{name}: the passenger delay differs from the model's")
    }

    for id, journey in @model.journeys {
      if @network.itinerary(JourneyId(u32(id))) != @model.itinerary(journey, times) {
        panic("{name}: journey {id} differs from the model's")
      }
    }
  }

  for time in times { @mix_number(time) }
  Console.print("{name}: {@network.passenger_delay()} passenger-seconds, digest {@digest}")
}

fn Day.mix(edit self, text: Str) {
  for byte in text.bytes { @mix_number(byte) }
}

fn Day.mix_number(edit self, number: Int) { @digest = (@digest ^ number) *% 0x100_0000_01b3 }
