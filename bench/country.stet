// Makes up a day's timetable for a country. Its stations are on a grid, and its lines wander across
// that, sharing track where they meet. A thousand lines make 40,000 trains and a million events.

import knockon { Change, EventId, Link, LinkId, Network, Timetable, Transfer }
import random

const runs_per_trip = 13
const trips_each_way = 20
const hour = 3600
pub const headway = 150

// A run between neighboring stations. `trip_end` is its train's last arrival.
type Run { line: Int, from: Int, to: Int, leaves: EventId, arrives: EventId, trip_end: EventId }

type Builder { rng: random.Rng, side: Int, timetable: Timetable, runs: List<Run> }

// With no delays, no train in it is late.
pub fn timetable_of(line_count: Size) -> Timetable {
  side = (4 * line_count).isqrt() + runs_per_trip / 2
  var builder = Builder { rng: random.new(1), side, timetable: Timetable {}, runs: [] }
  for line in 0..line_count { builder.add_line(line) }
  builder.add_track_order()
  builder.add_connections()
  take builder.timetable
}

// Each of a line's trains turns round to make the first trip back that it can.
fn Builder.add_line(edit self, line: Int) {
  route = @random_route()
  first = 4 * hour + @rng.below(hour)
  routes = [route, route.reversed()]
  var trips = List<(EventId, EventId)>()
  for half_hour in 0..2 * trips_each_way {
    trips.push(
      @add_trip(line, "L{line}/{half_hour}", routes[half_hour % 2], first + half_hour * hour / 2)
    )
  }

  for at, (_, end) in trips {
    for back in at + 1..trips.size by 2 {
      if @gap(end, trips[back].0) >= 480 {
        @timetable.add_link(:turnaround, end, trips[back].0, 360)
        break
      }
    }
  }
}

// Heads east and either north or south, as far as the grid allows.
fn Builder.random_route(edit self) -> List<Int> {
  loop {
    var x = @rng.below(@side)
    var y = @rng.below(@side)
    var route = [y * @side + x].map(station => station)
    north_or_south = 2 * @rng.below(2) - 1
    for _ in 0..runs_per_trip {
      if @rng.below(2) == 0 { x += 1 } else { y += north_or_south }
      route.push(y * @side + x)
    }

    if x < @side and 0 <= y < @side { return route }
  }
}

// Returns the trip's first departure and last arrival. Runs have 7% to spare, and stops 15 s.
fn Builder.add_trip(
  edit self,
  line: Int,
  train: Str,
  stations: [Int],
  start: Int,
) -> (EventId, EventId) {
  first = @timetable.events.size
  trip_end = EventId(u32(first + 2 * runs_per_trip - 1))
  var time = start
  for i in 0..runs_per_trip {
    (from, to) = (stations[i], stations[i + 1])
    running = 200 + (from + to) * 37 % 240
    leaves = @timetable.add_departure(train, "S{from}", time)
    arrives = @timetable.add_arrival(train, "S{to}", time + running, u32(@rng.below(25)))
    if i > 0 { @timetable.add_link(:stop, leaves - 1, leaves, 45) }
    @timetable.add_link(:run, leaves, arrives, u32(running * 93 / 100))
    @runs.push(Run { line, from, to, leaves, arrives, trip_end })
    time += running + 60
  }

  (EventId(u32(first)), trip_end)
}

// Trains enter and leave each track in their scheduled order.
fn Builder.add_track_order(edit self) {
  runs = @runs.sorted_by(run => (run.from, run.to, @scheduled(run.leaves)))
  for i in 1..runs.size {
    (ahead, behind) = (runs[i - 1], runs[i])
    if (ahead.from, ahead.to) != (behind.from, behind.to) { continue }
    minimum = u32(min(@gap(ahead.leaves, behind.leaves), headway))
    @timetable.add_link(:clearing, ahead.leaves, behind.leaves, minimum)
    @timetable.add_link(:clearing, ahead.arrives, behind.arrives, minimum)
  }
}

// One arrival in four is met by the next train of another line, if that leaves in 5 to 20 minutes.
fn Builder.add_connections(edit self) {
  onward = @runs.sorted_by(run => (run.from, @scheduled(run.leaves)))
  for at in 0..@runs.size {
    if @rng.below(4) > 0 { continue }
    feeder = @runs[at]
    earliest = (feeder.to, @scheduled(feeder.arrives) + 300)
    next = onward.get(onward.partition_point(run => (run.from, @scheduled(run.leaves)) < earliest))
      else continue
    if next.from != feeder.to
        or next.line == feeder.line
        or @gap(feeder.arrives, next.leaves) > 1200 {
      continue
    }

    transfer = Transfer {
      passengers: u32(1 + @rng.below(20)),
      destination: next.trip_end,
      interval: hour,
    }

    @timetable.add_link(:connection(transfer), feeder.arrives, next.leaves, 180)
  }
}

fn Builder.scheduled(self, event: EventId) -> Int { @timetable.events[Int(event)].scheduled }

fn Builder.gap(self, from: EventId, to: EventId) -> Int { @scheduled(to) - @scheduled(from) }

// Each has two or three changes, and rides each train from one of them to the next.
pub fn add_journeys(edit timetable: Timetable, count: Size) {
  var rng = random.new(6), connections = List<(LinkId, Link)>()
  for id, link in timetable.links {
    if link.kind is :connection(_) { connections.push((LinkId(u32(id)), link)) }
  }

  connections.sort_by_int(((_, link)) => Int(link.from))
  for at in 0..count {
    var route = List<LinkId>(), choices = connections[..]
    while route.size < 2 + at % 2 {
      (id, link) = rng.choice(choices) else {
        route.clear()
        choices = connections[..]
        continue
      }

      route.push(id)
      first = connections.partition_point(((_, next)) => next.from < link.to)
      last = connections.partition_point(((_, next)) => next.from <= end_of_trip(link.to))
      choices = connections[first..last]
    }

    boards = timetable.links[Int(route[route.size - 1])].to
    stops_ridden = rng.below(Int(end_of_trip(boards) - boards) / 2 + 1)
    timetable.add_journey(route, boards + EventId(u32(2 * stops_ridden + 1)), u32(1 + rng.below(5)))
  }
}

fn end_of_trip(event: EventId) -> EventId {
  EventId(u32((Int(event) + 1).round_up(2 * runs_per_trip) - 1))
}

// Reports of up to `longest` seconds, for events anywhere in the day.
pub fn random_delays(
  edit rng: random.Rng,
  timetable: Timetable,
  count: Size,
  longest: Int,
) -> List<Change> {
  List.filled_by(
    count,
    _ => :delay(EventId(u32(rng.below(timetable.events.size))), u32(1 + rng.below(longest))),
  )
}

// Expected times of up to `furthest` seconds from the schedule, either way. Half are on time.
pub fn random_feed(
  edit rng: random.Rng,
  timetable: Timetable,
  count: Size,
  furthest: Int,
) -> List<Change> {
  List.filled_by(count, _ => {
    event = rng.below(timetable.events.size)
    late_by = rng.below(2) * (rng.below(2 * furthest + 1) - furthest)
    :expect_at(EventId(u32(event)), timetable.events[event].scheduled + late_by)
  })
}

// Lets some train go ahead of the one before it, on one track. That can deadlock.
pub fn random_swap(edit rng: random.Rng, timetable: Timetable, network: Network) -> List<Change> {
  loop {
    entering = LinkId(u32(rng.below(timetable.links.size)))
    link = network.link(entering)
    if link.kind is :clearing
        and network.event(link.from).kind is :departure
        and network.is_in_force(entering) {
      return [entering, entering + 1].flat_map(id => reversal(id, network.link(id)))
    }
  }
}

fn reversal(id: LinkId, link: Link) -> List<Change> {
  [:drop(id), :add(Link { from: link.to, to: link.from, minimum: headway, kind: :clearing })]
}

pub fn withdrawal(report: Change) -> Change {
  match report {
    :delay(event, _) | :expect_at(event, _) => :delay(event, 0)
    else => panic("only a report can be withdrawn")
  }
}
