const event_count = 3

type Id = u32 where it < event_count
type Step = link(Id, Id, Number) | unlink(u8) | report(Id, Number, Bool)

// The sizes on either side of what fits in a node.
table Number | value: u32 {
  zero       | 0
  one        | 1
  most_i16   | 0x7fff
  over_i16   | 0x8000
  most_u16   | 0xffff
  over_u16   | 0x1_0000
  most       | 0xffff_ffff
}

fn Nodes.expect_links(self, links: [(LinkId, Span)]) {
  var waits = List<(LinkId, u32, u32, u32)>(), followers = List<(u32, u32, u32)>()
  for at in 0..event_count {
    event = u32(at)
    for i in 0..@wait_count(event) {
      arc = @wait_at(event, i)
      waits.push((arc.link, arc.event, event, arc.minimum))
    }

    for i in 0..@follower_count(event) {
      next = @follower_at(event, i)
      followers.push((event, next.event, next.minimum))
    }
  }

  expected = links.map(((id, link)) => (id, link.from, link.to, link.minimum))
  expect waits.sorted() == expected
  expect followers.sorted()
    == expected.map(((_, from, to, minimum)) => (from, to, minimum)).sorted()
}

test "nodes keep any links and reports, and give up a spill that's empty" (steps: List<Step>) {
  var nodes = Nodes.new(event_count, _ => Plan { scheduled: 100 }), links = List<(LinkId, Span)>()
  var floors = List.filled(event_count, 100)
  for at, step in steps {
    match step {
      :link(from, to, minimum) => {
        link = Span { from, to, minimum: minimum.value }
        links.push((LinkId(u32(at)), link))
        nodes.link(LinkId(u32(at)), link)
      }
      :unlink(choice) => {
        if links.is_empty() { continue }
        (id, link) = links.remove(Int(choice) % links.size)
        nodes.unlink(id, link)
      }
      :report(event, report, ends_a_run) => {
        nodes.set_report(event, report.value, ends_a_run)
        floors[event] = if ends_a_run and report is :zero { long_ago } else { 100 + report.value }
      }
    }

    nodes.expect_links(links)
    expect nodes.all.map(node => nodes.floor_of(node)) == floors
  }

  for (id, link) in links { nodes.unlink(id, link) }
  for event in 0..event_count { nodes.set_report(u32(event), 0, false) }
  expect nodes.all.all(node => node.spill == 0) and nodes.spills.size <= event_count + 1
}

test "a spilled link moves into a free slot, even if it's like the others" {
  var nodes = Nodes.new(2, _ => Plan { scheduled: 0 })
  links = [30, 60, 60, 60].map(minimum => Span { from: 0, to: 1, minimum: u32(minimum) })
  for id, link in links { nodes.link(LinkId(u32(id)), link) }
  gone = each(0..4)
  nodes.unlink(LinkId(u32(gone)), links[gone])
  expect nodes.all.all(node => node.spill == 0)
}
