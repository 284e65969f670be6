import ./timetable { EventId }

const event_count = 7

type Node = u32 where it < event_count

fn link_of(from: u32, to: u32) -> Link {
  Link { from: EventId(from), to: EventId(to), minimum: 0, kind: :clearing }
}

fn links_of(pairs: [(u32, u32)]) -> List<Link> { pairs.map(((from, to)) => link_of(from, to)) }

fn Graph.expect_levels_rise_along(self, links: [Link]) {
  for link in links { expect @levels[Int(link.from)] < @levels[Int(link.to)] }
}

fn Cycle.expect_closed_in(self, links: [Link]) {
  expect not @links.is_empty() and Set.of(@links).size == @links.size
  for at, id in @links {
    expect links[Int(id)].to == links[Int(@links[(at + 1) % @links.size])].from
  }
}

test "an event is one level above the highest that it waits for" {
  graph = Graph.new(5, links_of([(3, 1), (1, 0), (3, 0), (3, 2)]))
  expect graph.levels == [2, 1, 1, 0, 0]
}

test "a cycle leaves out the events before and after it, and takes the short way round" {
  links = links_of([(1, 0), (5, 1), (1, 2), (2, 3), (3, 4), (4, 1), (1, 4)])
  expect Graph.new(6, links) fails Cycle { links: [6, 5] }
}

test "an event that waits for itself is a cycle" {
  expect Graph.new(1, links_of([(0, 0)])) fails Cycle { links: [0] }
}

// Levels show that there's no cycle, and a cycle shows that there are no levels.
test "any links get either levels or a cycle" (pairs: List<(Node, Node)>) {
  links = pairs.map(((from, to)) => link_of(from, to))
  graph = Graph.new(event_count, links) catch cycle {
    cycle.expect_closed_in(links)
    return
  }

  graph.expect_levels_rise_along(links)
}
