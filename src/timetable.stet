// What a caller describes: arrivals and departures, and the minimum times that link them.

// Seconds since a moment of the caller's choice, such as midnight or the Unix epoch. The range
// leaves room to add every minimum time of the largest timetable without overflow.
pub type ScheduledTime = Int where -(1 << 60) <= it <= 1 << 60
pub type Seconds = u32

// The most events, and the most links, that a timetable may have. It lets levels fit in 32 bits.
pub const max_count = 1 << 29

// A position in a timetable's events.
pub type EventId = distinct u32

// A position in a timetable's links.
pub type LinkId = distinct u32

// An arrival holds the number of passengers whose journey ends there. That leaves out those who
// came by a connection, since its Transfer counts them.
pub type EventKind = departure | arrival(u32)

pub data Event { train: Text, station: Text, kind: EventKind, scheduled: ScheduledTime }

Event is Shown {
  fn text(self) -> Text {
    match @kind {
      :departure => "{@train} leaving {@station}"
      :arrival(_) => "{@train} reaching {@station}"
    }
  }
}

// The people who change trains by a connection. Their journey ends at the arrival `destination`. If
// they miss the connection, the same service runs again every `interval` seconds, but never gets
// them there before that arrival.
pub data Transfer { passengers: u32, destination: EventId, interval: Seconds where it > 0 }

pub type LinkKind =
  | run  // From a departure to the train's next arrival.
  | stop  // From an arrival to the train's departure from that station.
  | turnaround  // From a train's last arrival to the first departure of the same vehicles.
  | clearing  // From any event of a train to one of the next train on the same track.
  | connection(Transfer)  // From an arrival to a departure that waits for its passengers.

LinkKind is Shown {
  fn text(self) -> Text {
    match self {
      :run => "running time"
      :stop => "station stop"
      :turnaround => "turnaround"
      :clearing => "track clearing"
      :connection(_) => "connection"
    }
  }
}

// The event `to` happens at least `minimum` seconds after the event `from`.
pub data Link { from: EventId, to: EventId, minimum: Seconds, kind: LinkKind }

pub data Timetable { events: List<Event> = [], links: List<Link> = [] }

// Why a timetable, a change or a question was refused.
pub type Invalid =
  | unknown_event(EventId)
  | unknown_link(LinkId)
  | wrong_ends(Link)
  | not_a_held_connection(LinkId)
  | too_large

Invalid is Shown {
  fn text(self) -> Text {
    match self {
      :unknown_event(event) => "there is no event {event}"
      :unknown_link(link) => "there is no link {link}"
      :wrong_ends(link) =>
        "the {link.kind} from event {link.from} to {link.to} mixes up arrivals and departures"
      :not_a_held_connection(link) => "link {link} isn't a connection that's in force"
      :too_large => "a timetable can't have more than {max_count} events or links"
    }
  }
}

pub fn Timetable.add_departure(
  edit self,
  train: Str,
  station: Str,
  scheduled: ScheduledTime,
) -> EventId {
  claim @events == old @events + [Event { train, station, kind: :departure, scheduled }]
  claim Int(result) == old @events.size, @links == old @links

  @events.push(Event { train, station, kind: :departure, scheduled })
  EventId(u32(@events.size - 1))
}

// `passengers` end their journey here, and didn't come by a connection.
pub fn Timetable.add_arrival(
  edit self,
  train: Str,
  station: Str,
  scheduled: ScheduledTime,
  passengers: u32,
) -> EventId {
  claim @events == old @events + [Event { train, station, kind: :arrival(passengers), scheduled }]
  claim Int(result) == old @events.size, @links == old @links

  @events.push(Event { train, station, kind: :arrival(passengers), scheduled })
  EventId(u32(@events.size - 1))
}

pub fn Timetable.add_link(
  edit self,
  kind: LinkKind,
  from: EventId,
  to: EventId,
  minimum: Seconds,
) -> ignorable LinkId {
  claim @links == old @links + [Link { from, to, minimum, kind }]
  claim Int(result) == old @links.size, @events == old @events

  @links.push(Link { from, to, minimum, kind })
  LinkId(u32(@links.size - 1))
}

// Tests pass a smaller `limit`, since a timetable that reaches the real one takes many gigabytes.
internal fn Timetable.check(self, limit: Size = max_count) {
  spec is_too_large = @events.size > limit or @links.size > limit

  claim (fails :too_large) == is_too_large
  claim succeeds == (not is_too_large and every link in @links { suits(link, @events) })

  if @events.size > limit or @links.size > limit { fail Invalid.too_large }

  // Links name their events in no order, and a list of just this fits in the cache.
  arrivals = @events.map(event => event.kind is :arrival(_))
  for link in @links { check_link(link, arrivals.size, event => arrivals[event]) }
}

// Whether a link names only these events, and the right kinds of them.
pub spec fn suits(link: Link, events: [Event]) -> Bool {
  from = events.get(Int(link.from)) else return false
  to = events.get(Int(link.to)) else return false
  match link.kind {
    :run => from.kind is :departure and to.kind is :arrival(_)
    :stop | :turnaround => from.kind is :arrival(_) and to.kind is :departure
    :clearing => true
    :connection(transfer) => from.kind is :arrival(_)
      and to.kind is :departure
      and events.get(Int(transfer.destination)) is some(end)
      and end.kind is :arrival(_)
  }
}

// A link with its ends swapped would give wrong times silently, so its kind has to suit them.
internal inline fn check_link(link: Link, event_count: Size, is_arrival: fn(Int) -> Bool) {
  check_event(link.from, event_count)
  check_event(link.to, event_count)
  ends = (is_arrival(Int(link.from)), is_arrival(Int(link.to)))
  is_suited = match link.kind {
    :run => ends == (false, true)
    :stop | :turnaround => ends == (true, false)
    :clearing => true
    :connection(transfer) => {
      check_event(transfer.destination, event_count)
      is_arrival(Int(transfer.destination)) and ends == (true, false)
    }
  }

  if not is_suited { fail Invalid.wrong_ends(link) }
}

internal fn check_event(id: EventId, event_count: Size) {
  if Int(id) >= event_count { fail Invalid.unknown_event(id) }
}
