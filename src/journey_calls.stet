// A network's calls on journeys: looking one up, adding one and setting its passengers.

part of network

pub fn Network.journey(self, id: JourneyId) -> read Journey {
  claim @situation().journeys.get(Int(id)) == result

  @journeys.all[Int(id)]
}

// What a journey's passengers do at each connection, and how late they end up.
pub fn Network.itinerary(self, id: JourneyId) -> Itinerary {
  spec situation = @situation()

  claim situation.journeys.get(Int(id)) is some(journey)
    and result.is_of(journey, situation.links, situation.scheduled(), @all_times())

  Itinerary.of(
    @journey(id),
    @links,
    @graph.nodes,
    event => @times.board.time(event),
    @times.board.times,
  )
}

// The same for a person to read, with a line for each connection and one for the destination.
pub fn Network.itinerary_in_words(self, id: JourneyId) -> Text {
  Itinerary { changeovers, delay } = @itinerary(id)
  var words = "", is_as_planned = true
  for changeover in changeovers {
    Changeover { connection, ready, is_caught, leaves } = changeover
    Link { from, to, .. } = @link(connection)
    words.add("{@arrival_in_words(from, is_as_planned)}, are ready at {ready}, ")
    words.add("{if is_caught { "catch" } else { "miss" }} {@event(to)}, and leave at {leaves}\n")
    is_as_planned = is_caught
  }

  words + "{@arrival_in_words(@journey(id).destination, is_as_planned)}, and end {delay} s late"
}

fn Network.arrival_in_words(self, event: EventId, is_as_planned: Bool) -> Text {
  Event { train, station, .. } = @event(event)
  "they reach {station} by {if is_as_planned { "" } else { "a later service than " }}{train}"
}

// Makes an update's changes to the journeys, once the times are settled, and returns the new ids.
inline fn Network.change_journeys(edit self, changes: [Change]) -> List<JourneyId> {
  proved require every change in changes {
    if change is :add_journey(journey) { end_at_arrivals([journey], @events) }
  }

  claim @journeys.all == journeys_after(old @journeys.all, changes)
  claim result.map(id => Int(id)) == range_list(old @journeys.all.size, @journeys.all.size)

  first_added = @journeys.all.size
  for at, change in changes {
    invariant @journeys.all == journeys_after(old @journeys.all, changes[..at])

    match change {
      :add_journey(journey) => @add_journey(journey)
      :set_passengers(id, passengers) => @set_passengers(id, passengers)
      :delay(_, _) | :expect_at(_, _) | :set_minimum(_, _) | :drop(_) | :restore(_) | :add(_) => {}
    }
  }

  List.filled_by(@journeys.all.size - first_added, i => JourneyId(u32(first_added + i)))
}

fn Network.add_journey(edit self, take journey: Journey) {
  proved require end_at_arrivals([journey], @events)
  claim @journeys.all == old @journeys.all + [old journey]

  proof minimums_are_kept(@graph, @links, @times.board.times)
  @tally.add_own(u32(journey.destination), journey.passengers, edit @graph.nodes, @times.board)
  @journeys.add(journey, @links, @graph.nodes, @times.board)
}

fn Network.set_passengers(edit self, id: JourneyId, passengers: u32) {
  claim @journeys.all == journeys_after(old @journeys.all, [:set_passengers(id, passengers)])

  end = u32(@journeys.all[Int(id)].destination)
  more = Int(passengers) - @journeys.all[Int(id)].passengers
  @tally.add_own(end, more, edit @graph.nodes, @times.board)
  @journeys.set_passengers(id, passengers, @links, @graph.nodes, @times.board)
}
