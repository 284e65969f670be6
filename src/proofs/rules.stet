// Lemmas for the proofs in rules.stet, in the order in which it uses them.

part of network

proof fn drops_take_out(in_force: [Bool], ids: [LinkId]) {
  claim in_force_after(in_force, ids.map(id => Change.drop(id))) == in_force_without(in_force, ids)

  if ids.size > 0 { drops_take_out(in_force, ids[..ids.size - 1]) }
}

proof fn last_report_stands(reports: [Report?], changes: [Change], at: Int, events: [Event]) {
  require reports.size == events.size, 0 <= at < changes.size
  require if changes[at] is :expect_at(id, time) { can_be_expected(id, time, events) }
  claim if changes[at] is :expect_at(id, time) and not is_reported(Int(id), changes[at + 1..]) {
    reports_after(reports, changes, events)[Int(id)] is some(report)
      and events[Int(id)].scheduled + report >= time
  }

  if at < changes.size - 1 {
    last_report_stands(reports, changes[..changes.size - 1], at, events)
  }
}

proof fn times_agree_below(situation: Situation, levels: [u32], a: [Int], b: [Int], below: Int) {
  require situation.is_ordered_by(levels), situation.has_times(a), situation.has_times(b)
  decreases max(below, 0)
  claim every event, level in levels { level >= below or a[event] == b[event] }

  if below > 0 { times_agree_below(situation, levels, a, b, below - 1) }
}

// Dropping some connections to a departure moves nothing just if something else holds it there.
proof fn stays_if_held(situation: Situation, ids: [LinkId], leaves: EventId, times: [Int]) {
  spec event = Int(leaves)

  require situation.has_times(times), situation.all_lead_to(ids, leaves), event < times.size
  require situation.links.size <= 1 << 32

  claim situation.without(ids).has_times(times)
    == (situation.soonest(event) == times[event]
      or any id: LinkId { not ids.has(id) and situation.is_held_by(id, event, times) })

  broken = situation.without(ids)
  prove every other in 0..times.size { broken.soonest(other) == situation.soonest(other) }
  prove every at in 0..situation.links.size {
    broken.allowed_by(at, event, times)
      == if ids.has(LinkId(u32(at))) { none } else { situation.allowed_by(at, event, times) }
  }
}

proof fn is_ranked_once(
  held: Network,
  broken: Network,
  ids: [LinkId],
  leaves: EventId,
  ranking: [Score],
) {
  spec situation = held.situation()
  spec times = held.all_times()

  require situation.all_lead_to(ids, leaves), broken.situation() == situation.without(ids)
  require Int(leaves) < times.size and broken.all_times() != times
  require situation.is_ranking(ranking, times)

  claim ranking.count(score => situation.links.get(Int(score.connection))?.to == leaves) == 1

  every_time_is_the_earliest(held)
  if broken.situation().has_times(times) { any_recomputation_agrees(broken, times) }

  // Only those connections hold the train, so breaking the ones that tie lets it go too.
  stays_if_held(situation, ids, leaves, times)
  stays_if_held(situation, [], leaves, times)
  prove any id in ids { situation.keeps_waiting(id, times) }
  prove every id in ids {
    if situation.keeps_waiting(id, times) { not situation.frees_nothing(id, times) }
  } by {
    stays_if_held(situation, situation.group_of(id, times), leaves, times)
  }

  prove ranking.any(score => situation.links.get(Int(score.connection))?.to == leaves)
  prove every later in 0..ranking.size {
    every at in 0..later {
      situation.links.get(Int(ranking[at].connection))?.to
        != situation.links.get(Int(ranking[later].connection))?.to
    }
  }
}

proof fn breaking_delays_nothing(held: Network, broken: Network, ids: [LinkId]) {
  require every id in ids { held.situation().is_connection_in_force(id) }
  require broken.situation() == held.situation().without(ids)
  claim every event, time in held.all_times() { broken.all_times()[event] <= time }

  every_time_is_the_earliest(held)
  links_lead_higher(held)
  none_later_below(
    held.situation(),
    ids,
    held.graph.levels,
    held.all_times(),
    broken.all_times(),
    1 << 32,
  )
}

proof fn none_later_below(
  situation: Situation,
  ids: [LinkId],
  levels: [u32],
  before: [Int],
  after: [Int],
  below: Int,
) {
  require situation.is_ordered_by(levels), situation.has_times(before)
  require situation.without(ids).has_times(after)
  require every id in ids { situation.is_connection_in_force(id) }
  decreases max(below, 0)
  claim every event, level in levels { level >= below or after[event] <= before[event] }

  if below > 0 {
    none_later_below(situation, ids, levels, before, after, below - 1)
  }
}

proof fn leaving_sooner_saves_nothing(situation: Situation, before: [Int], after: [Int]) {
  require before.size == situation.events.size, after.size == before.size
  require every link in situation.links { suits(link, situation.events) }
  require end_at_arrivals(situation.journeys, situation.events)
  require every event, time in before { after[event] <= time }
  require not situation.has_sooner_arrival(before, after)
  claim situation.passenger_delay(before) <= situation.passenger_delay(after)

  (links, scheduled) = (situation.links, situation.scheduled())
  nobody_gains(situation.events.map(own_passengers), links, scheduled, before, after)
  prove every journey in situation.journeys {
    delay_of(journey.passengers, final_delay(journey, links, scheduled, before))
      <= delay_of(journey.passengers, final_delay(journey, links, scheduled, after))
  } by {
    leaving_sooner_shortens_no_wait(journey.connections, links, scheduled, before, after)
  }
}

proof fn cycle_climbs(situation: Situation, levels: [u32], deadlock: Deadlock, at: Int) {
  require situation.is_ordered_by(levels), 0 <= at < deadlock.cycle.size
  require deadlock.is_real(situation.events, situation.links, situation.in_force)
  decreases at
  claim levels[Int(deadlock.cycle[0].link.from)] < levels[Int(deadlock.cycle[at].link.to)]

  if at > 0 { cycle_climbs(situation, levels, deadlock, at - 1) }
}
