// Why an event is late.

part of network

// One late event in a chain of causes.
pub data Step {
  event: EventId,
  delay: Int,
  // The part of the delay that arose at this step. It's negative if time was made up.
  added: Int,
  // The link that sets the event's time, or none if its own reported delay does.
  held_by: LinkId?,
}

// The chain of causes that makes an event late, from where the delay began to the event itself.
// It's empty if the event isn't late.
//
// Each step is held by a link from the one before. The first has a reported delay, or is held by a
// link from an event that isn't late, which takes longer than the schedule allows.
pub fn Network.explain(self, event: EventId) -> List<Step> {
  nodes = @graph.nodes.all[..]
  var steps = List<Step>(), current = u32(event)
  loop {
    node = nodes[current]
    delay = @times.board.time(current) - node.scheduled
    if delay <= 0 { break }

    // The next step is one of these, and the one after that is likely just before it.
    for other in node.awaited {
      for back in 0..3 { nodes.prefetch(Int(other) - back) }
    }

    holder = @times.holder(@graph, current)
    if edit steps.last() is some(later) { later.added -= delay }
    steps.push(Step { event: EventId(current), delay, added: delay, held_by: holder?.link })
    current = holder?.event else break
  }

  steps.reverse()
  steps
}

// The same chain for a person to read, with a line for each step.
pub fn Network.explain_in_words(self, event: EventId) -> Text {
  steps = @explain(event)
  if steps.is_empty() { return "{@event(event)} isn't late" }
  steps.map(step => "{@event(step.event)} is {step.delay} s late: {@reason_for(step)}").join("\n")
}

fn Network.reason_for(self, step: Step) -> Text {
  id = step.held_by else return "reported"
  link = @link(id)
  "{link.kind} of {link.minimum} s after {@event(link.from)}"
}
