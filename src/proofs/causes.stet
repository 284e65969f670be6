// Lemmas for causes.stet: the link that the graph names is the true cause, and a chain adds up.

part of network

proof fn cause_is_true(network: Network, held_by: LinkId?, event: Int) {
  spec nodes = network.graph.nodes
  spec times = network.all_times()

  require 0 <= event < times.size
    and is_cause(held_by, times[event], nodes.floors[event], nodes.waits[event], times)

  claim network.situation().is_cause(held_by, event, times)

  times_are_recent(network)
  waits_are_links(network.graph, network.links, event)
  floor_is_soonest(network, event)
}

proof fn holder_is_true(network: Network, holder: Arc?, event: Int) {
  spec nodes = network.graph.nodes
  spec times = network.all_times()

  require 0 <= event < times.size
    and is_cause(holder?.link, times[event], nodes.floors[event], nodes.waits[event], times)
  require if holder is some(arc) { nodes.waits[event].has(arc) }

  claim network.situation().is_cause(holder?.link, event, times)
  claim if holder is some(arc) {
    network.links.all.get(Int(arc.link))?.from == EventId(arc.event)
  }

  cause_is_true(network, holder?.link, event)
  waits_are_links(network.graph, network.links, event)
}

proof fn chain_adds_up(steps: [Step], situation: Situation, times: [Int]) {
  require is_chain(steps, situation, times)
  claim steps.sum(step => step.added) == (steps.last()?.delay else 0)

  if steps.size > 0 { chain_adds_up(steps[..steps.size - 1], situation, times) }
}
