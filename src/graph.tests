import ./nodes { Plan }
import ./timetable { EventId, Link }

const event_count = 7

type Node = u32 where it < event_count

fn link_of(from: u32, to: u32) -> Link {
  Link { from: EventId(from), to: EventId(to), minimum: 0, kind: :clearing }
}

fn links_of(pairs: [(u32, u32)]) -> List<Link> { pairs.map(((from, to)) => link_of(from, to)) }

fn graph_of(count: Size, links: [Link]) -> Graph {
  Graph.new(Nodes.new(count, _ => Plan { scheduled: 0 }), Links.of(links))
}

fn Graph.expect_levels_rise_along(self, links: [Link]) {
  for link in links { expect @levels[Int(link.from)] < @levels[Int(link.to)] }
}

fn Cycle.expect_closed_in(self, links: [Link]) {
  expect not @links.is_empty() and Set.of(@links).size == @links.size
  for at, id in @links {
    expect links[Int(id)].to == links[Int(@links[(at + 1) % @links.size])].from
  }
}

test "an event is one spacing above the highest that it waits for" {
  graph = graph_of(5, links_of([(3, 1), (1, 0), (3, 0), (3, 2)]))
  expect graph.levels == [8, 4, 4, 0, 0]
}

test "a cycle leaves out the events before and after it, and takes the short way round" {
  links = links_of([(1, 0), (5, 1), (1, 2), (2, 3), (3, 4), (4, 1), (1, 4)])
  expect graph_of(6, links) fails Cycle { links: [6, 5] }
}

test "an event that waits for itself is a cycle" {
  expect graph_of(1, links_of([(0, 0)])) fails Cycle { links: [0] }
}

// Levels show that there's no cycle, and a cycle shows that there are no levels.
test "any links get either levels or a cycle" (pairs: List<(Node, Node)>) {
  links = pairs.map(((from, to)) => link_of(from, to))
  graph = graph_of(event_count, links) catch cycle {
    cycle.expect_closed_in(links)
    return
  }

  graph.expect_levels_rise_along(links)
}

test "a new link raises only the events that it has to" {
  links = links_of([(0, 1), (2, 3), (4, 5), (5, 6), (6, 7), (3, 7), (1, 2)])
  var graph = graph_of(8, links[..6])
  graph.connect([6], Links.of(links))
  expect graph.levels == [0, 4, 5, 6, 0, 4, 8, 12]
}

test "an event that's raised by two paths ends up above both" {
  // Event 9 follows 5 by way of 6 and 7, and also by way of 8, which starts higher and rises less.
  chain = links_of([(0, 1), (1, 2), (2, 3), (3, 4)])
  links = chain + links_of([(5, 6), (6, 7), (7, 9), (5, 8), (2, 8), (8, 9), (4, 5)])
  var graph = graph_of(10, links[..10])
  graph.connect([10], Links.of(links))
  expect graph.levels[5..] == [17, 18, 19, 18, 20]
}

test "swapping two events over and over doesn't make the levels grow without end" {
  links = links_of([(0, 1), (1, 0)])
  var graph = graph_of(2, links[..1])
  for turn in 0..100 {
    graph.disconnect(LinkId(u32(turn % 2)), Links.of(links))
    graph.connect([LinkId(u32(1 - turn % 2))], Links.of(links))
    expect graph.levels.all(level => level <= level_spacing + 2)
  }
}

test "a long chain that's linked from its far end takes linear time" {
  size = 20_000
  links = List.filled_by(size - 1, i => link_of(u32(size - 2 - i), u32(size - 1 - i)))
  var graph = graph_of(size, [])
  graph.connect(List.filled_by(links.size, id => LinkId(u32(id))), Links.of(links))
  graph.expect_levels_rise_along(links)
}

type Step = connect(List<(Node, Node)>) | disconnect(u8)

test "links that come and go leave either levels or a cycle" (steps: List<Step>) {
  var graph = graph_of(event_count, []), links = List<Link>(), connected = List<LinkId>()
  for step in steps {
    match step {
      :connect(pairs) => {
        ids = List.filled_by(pairs.size, i => LinkId(u32(links.size + i)))
        links.append(pairs.map(((from, to)) => link_of(from, to)))
        {
          graph.connect(ids, Links.of(links))
          connected.extend(ids)
        } catch cycle {
          cycle.expect_closed_in(links)
          expect cycle.links.all(id => connected.has(id) or ids.has(id))
        }
      }
      :disconnect(choice) => {
        if connected.is_empty() { continue }
        id = connected.remove(Int(choice) % connected.size)
        graph.disconnect(id, Links.of(links))
      }
    }

    graph.expect_levels_rise_along(connected.map(id => links[Int(id)]))
    var waits = List<LinkId>(), followers = List<(u32, u32)>()
    for event in 0..event_count {
      for i in 0..graph.nodes.wait_count(u32(event)) {
        arc = graph.nodes.wait_at(u32(event), i)
        waits.push(arc.link)
      }

      for i in 0..graph.nodes.follower_count(u32(event)) {
        next = graph.nodes.follower_at(u32(event), i)
        followers.push((u32(event), next.event))
      }
    }

    expect waits.sorted() == connected
    expect followers.sorted()
      == connected.map(id => (u32(links[Int(id)].from), u32(links[Int(id)].to))).sorted()
  }
}
