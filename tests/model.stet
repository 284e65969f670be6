// The rules, worked out from scratch in the plainest way. It shares only its types with the
// package.

import knockon { Change, Changeover, Event, Itinerary, Journey, Link, LinkId, Timetable, Transfer }

pub data Model {
  events: List<Event>,
  links: List<Link>,
  journeys: List<Journey>,
  // The time that each event's report gives.
  reports: List<Int?>,
  dropped: Set<Int> = Set(),
}

pub fn Model.new(timetable: Timetable) -> Model {
  Model {
    events: timetable.events,
    links: timetable.links,
    journeys: timetable.journeys,
    reports: List.filled(timetable.events.size, none),
  }
}

pub fn Model.apply(edit self, changes: [Change]) {
  for change in changes {
    match change {
      :delay(event, 0) => @reports[Int(event)] = none
      :delay(event, seconds) => @reports[Int(event)] = @events[Int(event)].scheduled + seconds
      :expect_at(event, time) => @reports[Int(event)] = time
      :set_minimum(link, seconds) => @links[Int(link)].minimum = seconds
      :drop(link) => @dropped.add(Int(link))
      :restore(link) => _ = @dropped.swap_remove(Int(link))
      :add(link) => @links.push(link)
      :add_journey(journey) => @journeys.push(journey)
      :set_passengers(journey, count) => @journeys[Int(journey)].passengers = count
    }
  }
}

pub fn Model.links_in_force(self) -> List<Link> {
  var links = List<Link>()
  for id, link in @links {
    if not @dropped.has(id) { links.push(link) }
  }

  links
}

// Whether some event never gets its turn, if each goes once all that it waits for have gone.
pub fn Model.has_deadlock(self) -> Bool {
  links = @links_in_force()
  var is_waiting = List.filled(@events.size, true)
  loop {
    var still_waiting = List.filled(@events.size, false)
    for link in links {
      if is_waiting[Int(link.from)] { still_waiting[Int(link.to)] = true }
    }

    if still_waiting == is_waiting { return is_waiting.has(true) }
    is_waiting = still_waiting
  }
}

// Starts with every event as early as it may be, and puts events off until no link is cut short.
pub fn Model.times(self) -> List<Int> {
  links = @links_in_force()
  long_ago = -(1 << 62)
  var times: List<Int> = @events.map(event => Int(event.scheduled))
  for link in links {
    if link.kind is :run { times[Int(link.to)] = long_ago }
  }

  for event, report in @reports {
    time = report else continue
    times[event] = if @events[event].kind is :departure { max(time, times[event]) } else { time }
  }

  loop {
    var is_settled = true
    for link in links {
      allowed = times[Int(link.from)] + link.minimum
      if times[Int(link.to)] < allowed {
        times[Int(link.to)] = allowed
        is_settled = false
      }
    }

    if is_settled { return times }
  }
}

pub fn Model.passenger_delay(self) -> i128 {
  times = @times()
  var total: i128 = 0
  for id, event in @events {
    if event.kind is :arrival(passengers) and times[id] > event.scheduled {
      total += i128(passengers) * (times[id] - event.scheduled)
    }
  }

  for link in @links {
    :connection(transfer) = link.kind else continue
    on_platform = times[Int(link.from)] + link.minimum
    var seconds = times[Int(transfer.destination)] - @events[Int(transfer.destination)].scheduled
    if on_platform > times[Int(link.to)] {
      var wait = Int(transfer.interval)
      while @events[Int(link.to)].scheduled + wait < on_platform { wait += transfer.interval }
      if wait > seconds { seconds = wait }
    }

    if seconds > 0 { total += i128(transfer.passengers) * seconds }
  }

  for journey in @journeys {
    total += i128(journey.passengers) * @itinerary(journey, times).delay
  }

  total
}

// Follows the passengers from train to train, letting services go by until they can reach one.
pub fn Model.itinerary(self, journey: Journey, times: [Int]) -> Itinerary {
  var changeovers = List<Changeover>(), is_on_planned_train = true, wait = 0
  for connection in journey.connections {
    link = @links[Int(connection)]
    :connection(transfer) = link.kind else panic("a journey has only connections")
    var arrives = times[Int(link.from)]
    if not is_on_planned_train {
      arrives = max(arrives, @events[Int(link.from)].scheduled + wait)
    }

    ready = arrives + link.minimum
    is_on_planned_train = ready <= times[Int(link.to)]
    var leaves = times[Int(link.to)]
    if not is_on_planned_train {
      leaves = @events[Int(link.to)].scheduled + transfer.interval
      while leaves < ready { leaves += transfer.interval }
      wait = leaves - @events[Int(link.to)].scheduled
    }

    changeovers.push(Changeover { connection, ready, is_caught: is_on_planned_train, leaves })
  }

  var delay = times[Int(journey.destination)] - @events[Int(journey.destination)].scheduled
  if not is_on_planned_train and wait > delay { delay = wait }
  Itinerary { changeovers, delay: max(delay, 0) }
}

// A connection, and any others in force to the same departure if they and it have no time to spare.
pub fn Model.broken_with(self, connection: LinkId, times: [Int]) -> List<LinkId> {
  asked = @links[Int(connection)]
  leaves = times[Int(asked.to)]
  if times[Int(asked.from)] + asked.minimum < leaves { return [connection] }
  var tied = List<LinkId>()
  for id, link in @links {
    if link.kind is not :connection(_) or @dropped.has(id) or link.to != asked.to { continue }
    if times[Int(link.from)] + link.minimum == leaves { tied.push(LinkId(u32(id))) }
  }

  tied
}

// Those who catch one of these connections at the times `before`, and miss it at the times `after`.
// Each transfer's passengers are followed as a journey of their own.
pub fn Model.left_behind(self, connections: [LinkId], before: [Int], after: [Int]) -> Int {
  transfers = connections.map(id => {
    :connection(transfer) = @links[Int(id)].kind else panic("only a connection is broken")
    Transfer { passengers, destination, .. } = transfer
    Journey { passengers, connections: [id], destination }
  })

  var count = 0
  for journey in @journeys + transfers {
    later = @itinerary(journey, after).changeovers
    for at, now in @itinerary(journey, before).changeovers {
      if connections.has(now.connection) and now.is_caught and not later[at].is_caught {
        count += journey.passengers
        break
      }
    }
  }

  count
}

// The first link that leaves an event no time to spare, unless the event would be there anyway.
pub fn Model.held_by(self, event: Int, times: [Int]) -> LinkId? {
  may_be_early = (@reports[event] is not none and @events[event].kind is :arrival(_))
    or @links_in_force().any(link => link.kind is :run and Int(link.to) == event)

  if @reports[event] == times[event] { return none }
  if not may_be_early and times[event] == @events[event].scheduled { return none }
  for id, link in @links {
    if @dropped.has(id) or Int(link.to) != event { continue }
    if times[Int(link.from)] + link.minimum == times[event] { return LinkId(u32(id)) }
  }

  panic("something sets each event's time")
}
