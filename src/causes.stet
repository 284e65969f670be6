// Why an event is late.

part of network

// One late event in a chain of causes.
pub data Step {
  event: EventId,
  delay: Int,
  // The part of the delay that arose at this step. It's negative if time was made up.
  added: Int,
  // The link that sets the event's time, or none if its own report does.
  held_by: LinkId?,
}

// Whether the step is a late event with its true cause, and adds what arose since `earlier`.
spec fn Step.follows(self, earlier: Step?, situation: Situation, times: [Int]) -> Bool {
  @is_true(situation, times)
    and if earlier is some(step) {
      @source(situation) == step.event and @added == @delay - step.delay
    } else {
      @added == @delay
        and if @source(situation) is some(source) { situation.delay(source, times) <= 0 }
    }
}

spec fn Step.is_true(self, situation: Situation, times: [Int]) -> Bool {
  @delay == situation.delay(@event, times)
    and @delay > 0
    and situation.is_cause(@held_by, Int(@event), times)
    and (@held_by is not none
      or (situation.reports.get(Int(@event)) is some(some(report)) and report == @delay))
}

// The event that it's held by a link from.
spec fn Step.source(self, situation: Situation) -> EventId? {
  situation.links.get(Int(try @held_by))?.from
}

spec fn is_chain(steps: [Step], situation: Situation, times: [Int]) -> Bool {
  every at, step in steps { step.follows(steps.get(at - 1), situation, times) }
}

// The chain of causes that makes an event late, from where the delay began to the event itself.
// It's empty if the event isn't late.
//
// Each step is held by a link from the one before. The first is reported late, or is held by a
// link from an event that isn't late, which takes longer than the schedule allows.
pub fn Network.explain(self, event: EventId) -> List<Step> {
  spec situation = @situation()
  spec times = @all_times()
  spec late_by = situation.delay(event, times)

  claim is_chain(result, situation, times)
  claim result.last()?.event == if late_by > 0 { some(event) } else { none }

  // No second of the delay is lost, or blamed on two causes.
  claim result.sum(step => step.added) == max(late_by, 0)

  nodes = @graph.nodes.all[..]
  var steps = List<Step>(), current = u32(event)
  loop {
    invariant every step in steps { step.is_true(situation, times) }
    invariant every at in 1..steps.size { steps[at - 1].follows(steps[at], situation, times) }
    invariant if steps.last() is some(first) {
      steps[0].event == event
        and first.added == first.delay
        and first.source(situation) == EventId(current)
    } else {
      current == u32(event)
    }

    node = nodes[current]
    delay = @times.board.time(current) - node.scheduled
    if delay <= 0 { break }

    // The next step is one of these, and the one after that is likely just before it.
    for other in node.awaited {
      for back in 0..3 { nodes.prefetch(Int(other) - back) }
    }

    holder = @times.holder(@graph, current)
    proof holder_is_true(self, holder, current)
    if edit steps.last() is some(later) { later.added -= delay }
    steps.push(Step { event: EventId(current), delay, added: delay, held_by: holder?.link })
    current = holder?.event else break
  }

  steps.reverse()
  proof chain_adds_up(steps, situation, times)
  steps
}

// The same chain for a person to read, with a line for each step.
pub fn Network.explain_in_words(self, event: EventId) -> Text {
  steps = @explain(event)
  if steps.is_empty() { return "{@event(event)} isn't late" }
  steps.map(step => "{@event(step.event)} is {step.delay} s late: {@reason_for(step)}").join("\n")
}

fn Network.reason_for(self, step: Step) -> Text {
  id = step.held_by else return "reported"
  link = @link(id)
  "{link.kind} of {link.minimum} s after {@event(link.from)}"
}
