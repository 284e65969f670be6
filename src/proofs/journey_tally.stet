// Lemmas and invariants for journey_tally.stet.

part of journey_tally

spec fn is_intact(journey: Journey, in_force: [Bool]) -> Bool {
  every id in journey.connections { in_force.get(Int(id)) == true }
}

spec fn depends_on(journey: Journey, event: u32, links: [Link]) -> Bool {
  u32(journey.destination) == event or any id in journey.connections {
    links.get(Int(id)) is some(link) and (u32(link.from) == event or u32(link.to) == event)
  }
}

spec fn watches(watchers: Map<u32, Set<JourneyId>>, event: u32, id: JourneyId) -> Bool {
  watchers.get(event) is some(ids) and ids.has(id)
}

spec fn others_still_watch(
  id: JourneyId,
  before: Map<u32, Set<JourneyId>>,
  after: Map<u32, Set<JourneyId>>,
) -> Bool {
  every event: u32 {
    every other: JourneyId {
      if other != id and watches(before, event, other) { watches(after, event, other) }
    }
  }
}

spec fn is_watched(
  id: JourneyId,
  all: [Journey],
  watchers: Map<u32, Set<JourneyId>>,
  links: [Link],
  in_force: [Bool],
) -> Bool {
  journey = all.get(Int(id)) else return true
  is_intact(journey, in_force) or every event: u32 {
    if depends_on(journey, event, links) { watches(watchers, event, id) }
  }
}

spec fn is_current(
  id: JourneyId,
  all: [Journey],
  extras: [i128],
  links: [Link],
  scheduled: [Int],
  times: [Int],
) -> Bool {
  journey = all.get(Int(id)) else return true
  extras.get(Int(id)) is some(extra) and extra == extra_of(journey, links, scheduled, times)
}

spec fn keeps_its_links(journey: Journey, before: Links, after: Links) -> Bool {
  every id in journey.connections { is_unchanged(id, before, after) }
}

proof fn intact_has_no_extra(
  journey: Journey,
  links: [Link],
  in_force: [Bool],
  scheduled: [Int],
  times: [Int],
) {
  require is_intact(journey, in_force), are_kept(links, in_force, times)
  claim extra_of(journey, links, scheduled, times) == 0

  kept_connections_are_caught(journey.connections, links, in_force, scheduled, times)
}

// A journey that keeps its links, and that no moved event lists, keeps its extra delay.
proof fn keeps_its_extra(
  journey: Journey,
  links: [Link],
  new_links: [Link],
  in_force: [Bool],
  new_in_force: [Bool],
  scheduled: [Int],
  before: [Int],
  after: [Int],
) {
  require are_kept(links, in_force, before), are_kept(new_links, new_in_force, after)
  require every id in journey.connections {
    new_links.get(Int(id)) == links.get(Int(id))
      and new_in_force.get(Int(id)) == in_force.get(Int(id))
  }

  require is_intact(journey, new_in_force) or every event: u32 {
    if depends_on(journey, event, new_links) { after.get(event) == before.get(event) }
  }

  claim extra_of(journey, new_links, scheduled, after)
    == extra_of(journey, links, scheduled, before)

  if is_intact(journey, new_in_force) {
    // It has none before, and none after.
    intact_has_no_extra(journey, links, in_force, scheduled, before)
    intact_has_no_extra(journey, new_links, new_in_force, scheduled, after)
  } else {
    // It depends on both ends of each connection. A program that imports the package needs this
    // step.
    prove every id in journey.connections {
      if new_links.get(Int(id)) is some(link) {
        depends_on(journey, u32(link.from), new_links)
          and depends_on(journey, u32(link.to), new_links)
      }
    }

    same_times_give_the_same_wait(journey.connections, links, new_links, scheduled, before, after)
  }
}

// Whether it's what breaking these connections does to one journey.
spec fn is_part_for(
  journey: Journey,
  one: IfBroken,
  connections: [LinkId],
  links: [Link],
  scheduled: [Int],
  before: [Int],
  after: [Int],
) -> Bool {
  one.delay == extra_of(journey, links, scheduled, after)
    and one.left_behind == left_behind_of(journey, connections, links, scheduled, before, after)
}

spec fn are_parts_of(total: IfBroken, parts: [IfBroken]) -> Bool {
  total.delay == parts.sum(one => one.delay)
    and total.left_behind == parts.sum(one => one.left_behind)
}

proof fn parts_make_a_score(
  total: IfBroken,
  parts: [IfBroken],
  all: [Journey],
  connections: [LinkId],
  links: [Link],
  scheduled: [Int],
  before: [Int],
  after: [Int],
) {
  require are_parts_of(total, parts), parts.size == all.size, all.size <= 1 << 32
  require every id: JourneyId {
    if all.get(Int(id)) is some(journey) {
      is_part_for(journey, parts[Int(id)], connections, links, scheduled, before, after)
    }
  }

  claim total.delay == total_extra(all, links, scheduled, after)
  claim total.left_behind
    == all.sum(journey => left_behind_of(journey, connections, links, scheduled, before, after))
}

pub proof fn extra_delay_is_right(
  journeys: Journeys,
  links: [Link],
  scheduled: [Int],
  times: [Int],
) {
  require journeys.are_current(links, scheduled, times)
  claim journeys.extra_delay == total_extra(journeys.all, links, scheduled, times)
}

// What their destinations count, and their extras, make up the journeys' whole delay.
pub proof fn journeys_add_up(
  more: [Int],
  own: [Int],
  journeys: [Journey],
  links: [Link],
  scheduled: [Int],
  times: [Int],
) {
  require count_journeys(more, own, journeys), own.size == scheduled.size
  require every journey in journeys { Int(journey.destination) < scheduled.size }
  decreases journeys.size
  claim arrival_delay(more, scheduled, times) + total_extra(journeys, links, scheduled, times)
    == arrival_delay(own, scheduled, times) + journeys_delay(journeys, links, scheduled, times)

  if journeys.last() is some(journey) {
    end = Int(journey.destination)
    fewer = more.with_item_at(end, more[end] - journey.passengers)
    journeys_add_up(fewer, own, journeys[..journeys.size - 1], links, scheduled, times)
    differs_at_one_event(fewer, more, scheduled, times, times, end)
  } else {
    prove more == own
  }
}
