const event_count = 3

type Id = u32 where it < event_count
type Step = link(Id, Id, Number) | unlink(u8) | report(Id, Side?, Number, Bool)
type Side = early | late

// The sizes on either side of what fits in a node.
table Number | value: u32 {
  zero       | 0
  one        | 1
  most_early | 0x7ffe
  most_i16   | 0x7fff
  over_i16   | 0x8000
  most_u16   | 0xffff
  over_u16   | 0x1_0000
  most       | 0xffff_ffff
}

fn Nodes.expect_links(self, links: [(LinkId, Span)]) {
  var waits = List<(LinkId, u32, u32, u32)>(), followers = List<(u32, u32, u32)>()
  for at in 0..event_count {
    event = u32(at)
    for i in 0..@wait_count(event) {
      arc = @wait_at(event, i)
      waits.push((arc.link, arc.event, event, arc.minimum))
    }

    for i in 0..@follower_count(event) {
      next = @follower_at(event, i)
      followers.push((event, next.event, next.minimum))
    }
  }

  expected = links.map(((id, link)) => (id, link.from, link.to, link.minimum))
  expect waits.sorted() == expected
  expect followers.sorted()
    == expected.map(((_, from, to, minimum)) => (from, to, minimum)).sorted()
}

test "nodes keep any links and reports, and give up a spill that's empty" (steps: List<Step>) {
  due: List<Int> = [100, 101, 100_000]
  var nodes = Nodes.new(event_count, event => Plan { scheduled: due[event] })
  var links = List<(LinkId, Span)>(), floors = copy due, reports: List<Report?> = [none, none, none]
  for at, step in steps {
    match step {
      :link(from, to, minimum) => {
        link = Span { from, to, minimum: minimum.value }
        links.push((LinkId(u32(at)), link))
        nodes.link(LinkId(u32(at)), link)
      }
      :unlink(choice) => {
        if links.is_empty() { continue }
        (id, link) = links.remove(Int(choice) % links.size)
        nodes.unlink(id, link)
      }
      :report(event, side, seconds, ends_a_run) => {
        report: Report? = match side {
          none => none
          some(:early) => -Int(seconds.value)
          some(:late) => Int(seconds.value)
        }

        nodes.set_report(event, report, ends_a_run)
        reports[event] = report
        floors[event] = if ends_a_run and report is none {
          long_ago
        } else {
          due[event] + (report else 0)
        }
      }
    }

    nodes.expect_links(links)
    expect nodes.all.map(node => nodes.floor_of(node)) == floors
    expect List.filled_by(event_count, event => nodes.report_of(u32(event))) == reports
  }

  for (id, link) in links { nodes.unlink(id, link) }
  for event in 0..event_count { nodes.set_report(u32(event), none, false) }
  expect nodes.all.all(node => node.spill == 0) and nodes.spills.size <= event_count + 1
}

test "a report of up to nine hours needs no spill, unless it's before the first event" {
  var nodes = Nodes.new(2, event => Plan { scheduled: 100_000 * event })
  nodes.set_report(1, each(-0x7ffe, -1, 0, 1, 0x7fff), each(false, true))
  nodes.set_report(0, -1, false)
  expect nodes.all[1].spill == 0 and nodes.all[0].spill != 0
}

test "a spilled link moves into a free slot, even if it's like the others" {
  var nodes = Nodes.new(2, _ => Plan { scheduled: 0 })
  links = [30, 60, 60, 60].map(minimum => Span { from: 0, to: 1, minimum: u32(minimum) })
  for id, link in links { nodes.link(LinkId(u32(id)), link) }
  gone = each(0..4)
  nodes.unlink(LinkId(u32(gone)), links[gone])
  expect nodes.all.all(node => node.spill == 0)
}
