// What a caller describes: arrivals and departures, and the minimum times that link them.

// Seconds since a moment of the caller's choice, such as midnight or the Unix epoch. The range
// leaves room to add every minimum time of the largest timetable without overflow.
pub type ScheduledTime = Int where -(1 << 60) <= it <= 1 << 60
pub type Seconds = u32

// How many seconds after its scheduled time an event is reported to be. It's negative if early.
pub type Report = Int where -max_report <= it <= max_report
const max_report = 4_294_967_295

// The most events, links or journeys that a timetable may have. It lets levels fit in 32 bits.
pub const max_count = 1 << 29

// The most connections that a journey may have.
const max_connections = 20

// A position in a timetable's events.
pub type EventId = distinct u32

// A position in a timetable's links.
pub type LinkId = distinct u32

// A position in a timetable's journeys.
pub type JourneyId = distinct u32

// An arrival holds the number of passengers whose journey ends there. That leaves out those who
// came by a connection, since its Transfer or their Journey counts them.
pub type EventKind = departure | arrival(u32)

pub data Event { train: Text, station: Text, kind: EventKind, scheduled: ScheduledTime }

Event is Shown {
  fn text(self) -> Text {
    match @kind {
      :departure => "{@train} leaving {@station}"
      :arrival(_) => "{@train} reaching {@station}"
    }
  }
}

// The people who change trains by a connection. Their journey ends at the arrival `destination`. If
// they miss the connection, the same service runs again every `interval` seconds, but never gets
// them there before that arrival.
pub data Transfer { passengers: u32, destination: EventId, interval: Seconds where it > 0 }

pub type LinkKind =
  | run  // From a departure to the train's next arrival.
  | stop  // From an arrival to the train's departure from that station.
  | turnaround  // From a train's last arrival to the first departure of the same vehicles.
  | clearing  // From any event of a train to one of the next train on the same track.
  | connection(Transfer)  // From an arrival to a departure that waits for its passengers.

LinkKind is Shown {
  fn text(self) -> Text {
    match self {
      :run => "running time"
      :stop => "station stop"
      :turnaround => "turnaround"
      :clearing => "track clearing"
      :connection(_) => "connection"
    }
  }
}

// The event `to` happens at least `minimum` seconds after the event `from`.
pub data Link { from: EventId, to: EventId, minimum: Seconds, kind: LinkKind }

// People who change trains by these connections, in order, and end at the arrival `destination`.
// They're extra to the passengers of arrivals and transfers.
pub data Journey { passengers: u32, connections: List<LinkId>, destination: EventId }

pub data Timetable {
  events: List<Event> = [],
  links: List<Link> = [],
  journeys: List<Journey> = [],
}

// Why a timetable, a change or a question was refused.
pub type Invalid =
  | unknown_event(EventId)
  | unknown_link(LinkId)
  | unknown_journey(JourneyId)
  | wrong_ends(Link)
  // A connection whose ends are right, and its destination, which isn't an arrival.
  | wrong_destination(Link, EventId)
  | not_a_held_connection(LinkId)
  | too_large
  | too_many_journeys
  | too_far_from_schedule(EventId, Int)
  // The rest are the faults of a journey.
  | wrong_connection_count(Size)
  | repeated_connection(LinkId)
  | not_a_connection(LinkId)
  | not_an_arrival(EventId)
  | goes_backward(EventId, EventId)

Invalid is Shown {
  fn text(self) -> Text {
    match self {
      :unknown_event(event) => "there is no event {event}"
      :unknown_link(link) => "there is no link {link}"
      :unknown_journey(journey) => "there is no journey {journey}"
      :wrong_ends(link) =>
        "the {link.kind} from event {link.from} to {link.to} mixes up arrivals and departures"
      :wrong_destination(link, event) =>
        "the {link.kind} from event {link.from} to {link.to} has the destination event {event},"
          + " which isn't an arrival"
      :not_a_held_connection(link) => "link {link} isn't a connection that's in force"
      :too_large => "a timetable can't have more than {max_count} events or links"
      :too_many_journeys => "a timetable can't have more than {max_count} journeys"
      :too_far_from_schedule(event, time) =>
        "event {event} can't be expected at {time}, over {max_report} s from its scheduled time"
      :wrong_connection_count(count) =>
        "a journey needs 1 to {max_connections} connections, and not {count}"
      :repeated_connection(link) => "a journey can't use connection {link} twice"
      :not_a_connection(link) => "a journey can't use link {link}, which isn't a connection"
      :not_an_arrival(event) => "a journey can't end at event {event}, which isn't an arrival"
      :goes_backward(from, to) =>
        "a journey can't go from event {from} to event {to}, which is scheduled before it"
    }
  }
}

// Whether what it says about these events, and about a journey's length, is so.
pub spec fn Invalid.is_true_of(self, events: [Event]) -> Bool {
  match self {
    :unknown_event(id) => Int(id) >= events.size
    :wrong_ends(link) =>
      max(Int(link.from), Int(link.to)) < events.size and not suits_its_ends(link, events)
    :wrong_destination(link, id) => suits_its_ends(link, events)
      and link.kind is :connection(transfer)
      and transfer.destination == id
      and events.get(Int(id))?.kind == :departure
    :too_far_from_schedule(id, time) =>
      events.get(Int(id)) is some(event) and not (-(1 << 32) < time - event.scheduled < 1 << 32)
    :wrong_connection_count(count) => not (1 <= count <= 20)
    :not_an_arrival(id) => events.get(Int(id))?.kind == :departure
    :goes_backward(from, to) =>
      max(Int(from), Int(to)) < events.size and not are_in_order(from, to, events)
    :unknown_link(_)
      | :unknown_journey(_)
      | :not_a_held_connection(_)
      | :too_large
      | :too_many_journeys
      | :repeated_connection(_)
      | :not_a_connection(_) => true
  }
}

pub fn Timetable.add_departure(
  edit self,
  train: Str,
  station: Str,
  scheduled: ScheduledTime,
) -> EventId {
  claim @events == old @events + [Event { train, station, kind: :departure, scheduled }]
  claim Int(result) == old @events.size, @links == old @links, @journeys == old @journeys

  @events.push(Event { train, station, kind: :departure, scheduled })
  EventId(u32(@events.size - 1))
}

// `passengers` end their journey here, and didn't come by a connection.
pub fn Timetable.add_arrival(
  edit self,
  train: Str,
  station: Str,
  scheduled: ScheduledTime,
  passengers: u32,
) -> EventId {
  claim @events == old @events + [Event { train, station, kind: :arrival(passengers), scheduled }]
  claim Int(result) == old @events.size, @links == old @links, @journeys == old @journeys

  @events.push(Event { train, station, kind: :arrival(passengers), scheduled })
  EventId(u32(@events.size - 1))
}

pub fn Timetable.add_link(
  edit self,
  kind: LinkKind,
  from: EventId,
  to: EventId,
  minimum: Seconds,
) -> ignorable LinkId {
  claim @links == old @links + [Link { from, to, minimum, kind }]
  claim Int(result) == old @links.size, @events == old @events, @journeys == old @journeys

  @links.push(Link { from, to, minimum, kind })
  LinkId(u32(@links.size - 1))
}

pub fn Timetable.add_journey(
  edit self,
  connections: [LinkId],
  destination: EventId,
  passengers: u32,
) -> ignorable JourneyId {
  claim @journeys == old @journeys + [Journey { passengers, connections, destination }]
  claim Int(result) == old @journeys.size, @events == old @events, @links == old @links

  @journeys.push(Journey { passengers, connections, destination })
  JourneyId(u32(@journeys.size - 1))
}

// Tests pass a smaller `limit`, since a timetable that reaches the real one takes many gigabytes.
internal fn Timetable.check(self, limit: Size = max_count) {
  spec is_too_large = @events.size > limit or @links.size > limit

  claim (fails :too_large) == is_too_large
  claim if fails fault { fault.is_true_of(@events) }
  claim succeeds
    == (not is_too_large
      and (every link in @links { suits(link, @events) })
      and @journeys.size <= limit
      and every journey in @journeys { can_be_made(journey, @links, @events) })

  if @events.size > limit or @links.size > limit { fail Invalid.too_large }
  if @journeys.size > limit { fail Invalid.too_many_journeys }

  // Links name their events in no order, and a list of just this fits in the cache.
  arrivals = @events.map(event => event.kind is :arrival(_))
  for link in @links { check_link(link, arrivals.size, event => arrivals[event]) }
  for journey in @journeys {
    check_journey(journey, @events, id => @links.get(Int(id)), proof_only(@links))
  }
}

// Whether a link names only these events, and the right kinds of them.
pub spec fn suits(link: Link, events: [Event]) -> Bool {
  suits_its_ends(link, events)
    and if link.kind is :connection(transfer) {
      events.get(Int(transfer.destination)) is some(end) and end.kind is :arrival(_)
    }
}

spec fn suits_its_ends(link: Link, events: [Event]) -> Bool {
  from = events.get(Int(link.from)) else return false
  to = events.get(Int(link.to)) else return false
  match link.kind {
    :run => from.kind is :departure and to.kind is :arrival(_)
    :stop | :turnaround | :connection(_) => from.kind is :arrival(_) and to.kind is :departure
    :clearing => true
  }
}

// A link with its ends swapped would give wrong times silently, so its kind has to suit them.
internal inline fn check_link(link: Link, event_count: Size, is_arrival: fn(Int) -> Bool) {
  check_event(link.from, event_count)
  check_event(link.to, event_count)
  ends = (is_arrival(Int(link.from)), is_arrival(Int(link.to)))
  is_suited = match link.kind {
    :run => ends == (false, true)
    :stop | :turnaround => ends == (true, false)
    :clearing => true
    :connection(transfer) => {
      check_event(transfer.destination, event_count)
      ends == (true, false)
    }
  }

  if not is_suited { fail Invalid.wrong_ends(link) }
  if link.kind is :connection(transfer) and not is_arrival(Int(transfer.destination)) {
    fail Invalid.wrong_destination(link, transfer.destination)
  }
}

// Whether a journey has 1 to 20 different connections, ends at an arrival, and never goes backward
// in scheduled time.
pub spec fn can_be_made(journey: Journey, links: [Link], events: [Event]) -> Bool {
  opaque
  ids = journey.connections
  1 <= ids.size <= 20
    and ids.all_distinct(id => id)
    and events.get(Int(journey.destination)) is some(end)
    and end.kind is :arrival(_)
    and every at, id in ids {
      links.get(Int(id)) is some(link)
        and link.kind is :connection(_)
        and are_in_order(link.from, link.to, events)
        and if ids.get(at + 1) is some(next) {
          links.get(Int(next)) is some(onward) and are_in_order(link.to, onward.from, events)
        } else {
          are_in_order(link.to, journey.destination, events)
        }
    }
}

spec fn are_in_order(first: EventId, second: EventId, events: [Event]) -> Bool {
  events.get(Int(first)) is some(earlier)
    and events.get(Int(second)) is some(later)
    and earlier.scheduled <= later.scheduled
}

// The links have to have been checked.
internal fn check_journey(
  journey: Journey,
  events: [Event],
  link_for: pure fn(LinkId) -> Link?,
  links: ProofOnly<List<Link>>,
) {
  proved require every id: LinkId {
    if link_for(id) returns link { link == links.get(Int(id)) }
  }

  claim succeeds == can_be_made(journey, links, events)
  claim if fails fault { fault.is_true_of(events) }

  Journey { connections, destination, .. } = journey
  if not (1 <= connections.size <= max_connections) {
    fail Invalid.wrong_connection_count(connections.size)
  }

  check_event(destination, events.size)
  if events[Int(destination)].kind is :departure { fail Invalid.not_an_arrival(destination) }
  var last_departure: EventId? = none
  for at, id in connections {
    invariant connections[..at].all_distinct(done => done)
    invariant if at == 0 {
      last_departure is none
    } else {
      links.get(Int(connections[at - 1])) is some(last) and last_departure == last.to
    }

    invariant every i in 0..at {
      links.get(Int(connections[i])) is some(done)
        and done.kind is :connection(_)
        and are_in_order(done.from, done.to, events)
        and if i + 1 < at {
          links.get(Int(connections[i + 1])) is some(onward)
            and are_in_order(done.to, onward.from, events)
        }
    }

    link = link_for(id) else fail Invalid.unknown_link(id)
    if link.kind is not :connection(_) { fail Invalid.not_a_connection(id) }
    if connections[..at].has(id) { fail Invalid.repeated_connection(id) }
    if last_departure is some(left) { check_order(left, link.from, events) }
    check_order(link.from, link.to, events)
    last_departure = link.to
  }

  if last_departure is some(left) { check_order(left, destination, events) }
}

fn check_order(first: EventId, second: EventId, events: [Event]) {
  if events[Int(first)].scheduled > events[Int(second)].scheduled {
    fail Invalid.goes_backward(first, second)
  }
}

internal fn check_expected_time(id: EventId, time: Int, events: [Event]) {
  check_event(id, events.size)
  scheduled = events[Int(id)].scheduled
  if not (scheduled - max_report <= time <= scheduled + max_report) {
    fail Invalid.too_far_from_schedule(id, time)
  }
}

internal fn check_event(id: EventId, event_count: Size) {
  if Int(id) >= event_count { fail Invalid.unknown_event(id) }
}
