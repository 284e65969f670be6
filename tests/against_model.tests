// Runs random updates through both the package and the model, and checks every rule after each.

import knockon { Change, EventId, Network, Update }
import random
import ./model { Model }
import ./worlds { random_timetable }

fn random_change(edit rng: random.Rng, model: Model) -> Change {
  :delay(EventId(u32(rng.below(model.events.size))), u32(rng.below(4) * rng.below(8)))
}

fn times_of(network: Network, model: Model) -> List<Int> {
  List.filled_by(model.events.size, event => network.time(EventId(u32(event))))
}

fn expect_no_early_departure(network: Network, model: Model) {
  for id, event in model.events {
    if event.kind is :departure { expect network.time(EventId(u32(id))) >= event.scheduled }
  }
}

fn expect_exact_moves(update: Update, before: [Int], after: [Int], model: Model) {
  var positions = Map<EventId, Int>()
  for at, move in update.moves {
    expect (move.before, move.after) == (before[Int(move.event)], after[Int(move.event)])
    expect move.before != move.after and not positions.has(move.event)
    positions[move.event] = at
  }

  for event, time in after {
    expect time == before[event] or positions.has(EventId(u32(event)))
  }

  for link in model.links {
    if positions.get(link.from) is some(from) and positions.get(link.to) is some(to) {
      expect from < to
    }
  }
}

fn expect_only_frontier_revisited(update: Update, changes: [Change], model: Model) {
  moved = Set.of(update.moves.map(move => move.event))
  var frontier = Set.of(changes.map(change => touched_by(change)))
  for link in model.links {
    if moved.has(link.from) { frontier.add(link.to) }
  }

  expect moved.size <= update.revisited <= frontier.size
}

fn touched_by(change: Change) -> EventId {
  match change {
    :delay(event, _) => event
  }
}

test "updates match a full recomputation" (seed: u64) {
  var rng = random.new(seed)
  timetable = random_timetable(edit rng, each(2, 6, 20))
  var network = Network.new(timetable), model = Model.new(timetable)
  for _ in 0..20 {
    changes = List.filled_by(rng.below(5), _ => random_change(edit rng, model))
    before = model.times()
    model.apply(changes)
    update = network.apply(changes)
    after = model.times()
    expect times_of(network, model) == after
    expect_no_early_departure(network, model)
    expect_exact_moves(update, before, after, model)
    expect_only_frontier_revisited(update, changes, model)
  }
}
