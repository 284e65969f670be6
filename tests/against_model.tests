// Runs random updates through both the package and the model, and checks every rule after each.

import knockon { Change, Deadlock, EventId, JourneyId, LinkId, Network, Score, Timetable, Update }
import random
import ./model { Model }
import ./worlds { add_random_journeys, random_journey, random_link, random_timetable, units }

fn random_change(edit rng: random.Rng, model: Model, unit: Int) -> Change {
  if not model.journeys.is_empty() and rng.below(5) == 0 {
    if rng.below(2) == 0
        and random_journey(edit rng, model.events, model.links, unit) is some(journey) {
      return :add_journey(journey)
    }

    return :set_passengers(JourneyId(u32(rng.below(model.journeys.size))), u32(rng.below(5) * unit))
  }

  choice = rng.below(8)
  if choice < 3 {
    event = EventId(u32(rng.below(model.events.size)))
    return :delay(event, u32(rng.below(4) * rng.below(8) * unit))
  }

  if choice < 5 or model.links.is_empty() {
    return :add(random_link(edit rng, model.events.size / 2, unit))
  }

  link = LinkId(u32(rng.below(model.links.size)))
  match choice {
    5 => :set_minimum(link, u32(rng.below(8) * unit))
    6 => :drop(link)
    else => :restore(link)
  }
}

// Many are on time, and many are before the first scheduled time.
fn random_expected_time(edit rng: random.Rng, model: Model, unit: Int) -> Change {
  event = rng.below(model.events.size)
  late_by = rng.below(4) * (rng.below(13) - 8) * unit
  :expect_at(EventId(u32(event)), model.events[event].scheduled + late_by)
}

fn times_of(network: Network, model: Model) -> List<Int> {
  List.filled_by(model.events.size, event => network.time(EventId(u32(event))))
}

fn expect_no_early_departure(network: Network, model: Model) {
  for id, event in model.events {
    if event.kind is :departure { expect network.time(EventId(u32(id))) >= event.scheduled }
  }
}

fn expect_nothing_before_its_report(network: Network, model: Model) {
  for id, report in model.reports {
    if report is some(time) { expect network.time(EventId(u32(id))) >= time }
  }
}

fn expect_exact_moves(update: Update, before: [Int], after: [Int], model: Model) {
  var positions = Map<EventId, Int>()
  for at, move in update.moves {
    expect (move.before, move.after) == (before[Int(move.event)], after[Int(move.event)])
    expect move.before != move.after and not positions.has(move.event)
    expect move.held_by == model.held_by(Int(move.event), after)
    positions[move.event] = at
  }

  for event, time in after {
    expect time == before[event] or positions.has(EventId(u32(event)))
  }

  for link in model.links_in_force() {
    if positions.get(link.from) is some(from) and positions.get(link.to) is some(to) {
      expect from < to
    }
  }
}

fn expect_only_frontier_revisited(update: Update, changes: [Change], model: Model) {
  moved = Set.of(update.moves.map(move => move.event))
  var frontier = Set.of(changes.filter_map(change => touched_by(change, model)))
  for link in model.links_in_force() {
    if moved.has(link.from) { frontier.add(link.to) }
  }

  expect moved.size <= update.revisited <= frontier.size
}

fn touched_by(change: Change, model: Model) -> EventId? {
  match change {
    :delay(event, _) | :expect_at(event, _) => event
    :set_minimum(id, _) | :drop(id) | :restore(id) => model.links[Int(id)].to
    :add(link) => link.to
    :add_journey(_) | :set_passengers(_, _) => none
  }
}

fn expect_real_cycle(deadlock: Deadlock, model: Model) {
  expect not deadlock.cycle.is_empty()
  for at, wait in deadlock.cycle {
    expect wait.link == model.links[Int(wait.id)] and not model.dropped.has(Int(wait.id))
    expect wait.awaited == model.events[Int(wait.link.from)]
    expect wait.waiting == model.events[Int(wait.link.to)]
    expect wait.link.to == deadlock.cycle[(at + 1) % deadlock.cycle.size].link.from
  }
}

fn expect_true_chain(network: Network, model: Model, event: EventId) {
  times = model.times()
  delays = List.filled_by(times.size, id => times[id] - model.events[id].scheduled)
  steps = network.explain(event)
  expect steps.sum(step => step.added) == max(delays[Int(event)], 0)
  expect steps.last()?.event == if delays[Int(event)] > 0 { some(event) } else { none }
  for at, step in steps {
    expect step.delay == delays[Int(step.event)] and step.delay > 0
    expect step.delay == steps[..at + 1].sum(earlier => earlier.added)
    expect step.held_by == model.held_by(Int(step.event), times)
    if step.held_by is some(id) {
      from = model.links[Int(id)].from
      expect if at > 0 { from == steps[at - 1].event } else { delays[Int(from)] <= 0 }
    } else {
      expect at == 0 and model.reports[Int(step.event)] == times[Int(step.event)]
    }
  }
}

fn expect_exact_scores(network: Network, model: Model) {
  times = model.times()
  var freeing = List<Score>()
  for id, link in model.links {
    connection = LinkId(u32(id))
    if link.kind is not :connection(_) or model.dropped.has(id) {
      expect network.score_break(connection) fails :not_a_held_connection(_)
      continue
    }

    breaks = model.broken_with(connection, times)
    var broken = copy model
    broken.apply(breaks.map(other => Change.drop(other)))
    var events_freed = 0
    for event, time in broken.times() { events_freed += Int(time < times[event]) }
    score = Score {
      connection,
      breaks,
      if_held: model.passenger_delay(),
      if_broken: broken.passenger_delay(),
      events_freed,
      left_behind: model.left_behind(breaks, times, broken.times()),
    }

    expect network.score_break(connection) == score
    if events_freed > 0 and connection == breaks[0] { freeing.push(score) }
  }

  expect network.rank_breaks() == freeing.sorted_by(score => score.if_broken)
}

// The ranking shows a train once if it would leave sooner with none of its connections, and
// otherwise not at all.
fn expect_no_hidden_choice(network: Network, model: Model) {
  ranked = network.rank_breaks().map(score => Int(model.links[Int(score.connection)].to))
  for event, time in model.times() {
    var let_go = copy model
    for id, link in model.links {
      if link.kind is :connection(_) and Int(link.to) == event { let_go.dropped.add(id) }
    }

    expect ranked.count(other => other == event) == Int(let_go.times()[event] < time)
  }
}

fn expect_same_state(network: Network, model: Model) {
  expect times_of(network, model) == model.times()
  expect network.passenger_delay() == model.passenger_delay()
  expect_no_early_departure(network, model)
  expect_nothing_before_its_report(network, model)
  for id, link in model.links {
    expect network.link(LinkId(u32(id))) == link
    expect network.is_in_force(LinkId(u32(id))) != model.dropped.has(id)
  }

  times = model.times()
  for id, journey in model.journeys {
    expect network.journey(JourneyId(u32(id))) == journey
    expect network.itinerary(JourneyId(u32(id))) == model.itinerary(journey, times)
  }
}

test "updates match a full recomputation" (seed: u64) {
  var rng = random.new(seed)
  unit = each(units)
  timetable = random_timetable(edit rng, each(2, 6, 20), unit)
  expect_updates_to_match(edit rng, timetable, unit)
}

// Times within 2^30 seconds of the first are kept in 32 bits, and those within 2^16 of that limit
// aren't plain. These updates move events back and forth across each line.
test "so do updates that are 34 years after the first event" (seed: u64) {
  var rng = random.new(seed), timetable = random_timetable(edit rng, 6, 1)
  _ = timetable.add_departure("first", "here", 10 - (1 << 30) + each(0, 1 << 16))
  expect_updates_to_match(edit rng, timetable, 1)
}

test "so do updates of a timetable with journeys" (seed: u64) {
  var rng = random.new(seed)
  unit = each(units)
  var timetable = random_timetable(edit rng, each(3, 8), unit)
  add_random_journeys(edit rng, edit timetable, unit)
  expect_updates_to_match(edit rng, timetable, unit)
}

test "so do updates with expected times" (seed: u64) {
  var rng = random.new(seed)
  unit = each(units)
  var timetable = random_timetable(edit rng, each(2, 6), unit)
  if rng.below(2) == 0 { add_random_journeys(edit rng, edit timetable, unit) }
  if rng.below(4) == 0 { _ = timetable.add_departure("first", "here", -(1 << 30)) }
  expect_updates_to_match(edit rng, timetable, unit, has_feed: true)
}

// A score has to find the journeys that miss a train already, on any page, and at times that are
// too distant for a page to show.
test "scores match when many journeys have a broken connection" {
  var rng = random.new(each(1, 2, 3))
  unit = each(units)
  var timetable = random_timetable(edit rng, 40, unit), drops = List<Change>()
  add_random_journeys(edit rng, edit timetable, unit)
  if each(false, true) { _ = timetable.add_departure("first", "here", -(1 << 30)) }
  for id, link in timetable.links {
    if link.kind is :connection(_) and rng.below(3) == 0 { drops.push(:drop(LinkId(u32(id)))) }
  }

  var network = Network.new(timetable), model = Model.new(timetable)
  _ = network.apply(drops)
  model.apply(drops)
  expect_exact_scores(network, model)
}

// With few events and many connections, most trains have several, and they often tie.
test "the ranking has each train that only connections keep waiting" (seed: u64) {
  var rng = random.new(seed)
  unit = each(units)
  var timetable = random_timetable(edit rng, each(2, 5), unit)
  add_random_journeys(edit rng, edit timetable, unit)
  (network, model) = (Network.new(timetable), Model.new(timetable))
  expect_no_hidden_choice(network, model)
  expect_exact_scores(network, model)
}

// A trial keeps its gains in pages of 64 events.
test "scores match on a timetable of several pages" {
  var rng = random.new(each(1, 2, 3))
  timetable = random_timetable(edit rng, 100, each(units))
  expect_exact_scores(Network.new(timetable), Model.new(timetable))
}

fn expect_updates_to_match(
  edit rng: random.Rng,
  timetable: Timetable,
  unit: Int,
  has_feed: Bool = false,
) {
  var network = Network.new(timetable), model = Model.new(timetable)
  for _ in 0..20 {
    var changes = List<Change>(), changed = copy model
    for _ in 0..rng.below(6) {
      change = if has_feed and rng.below(2) == 0 {
        random_expected_time(edit rng, changed, unit)
      } else {
        random_change(edit rng, changed, unit)
      }

      changed.apply([change])
      changes.push(change)
    }

    update = network.apply(changes) catch Deadlock(deadlock) {
      expect_real_cycle(deadlock, changed)
      expect_same_state(network, model)
      continue
    }

    expect not changed.has_deadlock()
    expect_same_state(network, changed)
    expect update.passenger_delay == network.passenger_delay()
    expect_exact_moves(update, model.times(), changed.times(), changed)
    expect_only_frontier_revisited(update, changes, changed)
    expect update.added.map(id => changed.links[Int(id)]) == changed.links[model.links.size..]
    expect update.added_journeys.map(id => Int(id))
      == List.filled_by(changed.journeys.size - model.journeys.size, at => model.journeys.size + at)
    expect_true_chain(network, changed, EventId(u32(rng.below(changed.events.size))))
    model = changed
  }

  expect_exact_scores(network, model)
}
