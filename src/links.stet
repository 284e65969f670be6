// A network's links by id, in half the room that a timetable's take.

import ./timetable { EventId, Link, LinkId, LinkKind, Seconds, Transfer }

type Kind = run | stop | turnaround | clearing | connection

// A dropped link keeps its place.
type Stored { from: EventId, to: EventId, minimum: Seconds, kind: Kind, is_in_force: Bool }

pub type Links {
  stored: List<Stored> = [],
  // It has every connection, in order.
  pub readonly transfers: Map<LinkId, Transfer> = Map(),
}

pub fn Links.of(links: [Link]) -> Links {
  var result = Links {}
  result.stored.reserve(links.size)
  for link in links { result.push(link) }
  result
}

pub inline fn Links.count(self) -> Size { @stored.size }

// It starts in force.
pub inline fn Links.push(edit self, link: Link) {
  kind: Kind = match link.kind {
    :run => :run
    :stop => :stop
    :turnaround => :turnaround
    :clearing => :clearing
    :connection(transfer) => {
      @transfers[LinkId(u32(@stored.size))] = transfer
      :connection
    }
  }

  Link { from, to, minimum, .. } = link
  @stored.push(Stored { from, to, minimum, kind, is_in_force: true })
}

pub fn Links.truncate(edit self, count: Size) {
  for id in reverse count..@stored.size { _ = @transfers.swap_remove(LinkId(u32(id))) }
  @stored.truncate(count)
}

pub fn Links.get(self, id: LinkId) -> Link {
  Stored { from, to, minimum, kind, .. } = @stored[Int(id)]
  full_kind: LinkKind = match kind {
    :run => :run
    :stop => :stop
    :turnaround => :turnaround
    :clearing => :clearing
    :connection => :connection(@transfers.get(id) else panic("each connection has a transfer"))
  }

  Link { from, to, minimum, kind: full_kind }
}

// A link's events and minimum, which are quicker to get than all of it.
pub data Span { from: u32, to: u32, minimum: Seconds }

pub inline fn Links.span(self, id: LinkId) -> Span {
  stored = @stored[Int(id)]
  Span { from: u32(stored.from), to: u32(stored.to), minimum: stored.minimum }
}

pub inline fn Links.is_run(self, id: LinkId) -> Bool { @stored[Int(id)].kind is :run }

pub inline fn Links.is_in_force(self, id: LinkId) -> Bool { @stored[Int(id)].is_in_force }

pub fn Links.set_minimum(edit self, id: LinkId, minimum: Seconds) {
  @stored[Int(id)].minimum = minimum
}

pub fn Links.set_in_force(edit self, id: LinkId, is_in_force: Bool) {
  @stored[Int(id)].is_in_force = is_in_force
}
