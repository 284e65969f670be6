// A network's links by id, in half the room that a timetable's take.

import ./timetable { EventId, Link, LinkId, LinkKind, Seconds, Transfer }

type Kind = run | stop | turnaround | clearing | connection

// A dropped link keeps its place.
type Stored { from: EventId, to: EventId, minimum: Seconds, kind: Kind, is_in_force: Bool }

pub data Connection { id: LinkId, transfer: Transfer }

const block_size = 64

pub type Links {
  stored: List<Stored> = [],
  // In the order of their ids.
  pub readonly connections: List<Connection> = [],
  // For each block of links, how many connections come before it.
  connections_before: List<u32> = [],
}

pub fn Links.of(links: [Link]) -> Links {
  var result = Links {}
  result.stored.reserve(links.size)
  for link in links { result.push(link) }
  result
}

pub inline fn Links.count(self) -> Size { @stored.size }

// It starts in force.
pub inline fn Links.push(edit self, link: Link) {
  if @stored.size % block_size == 0 { @connections_before.push(u32(@connections.size)) }
  kind: Kind = match link.kind {
    :run => :run
    :stop => :stop
    :turnaround => :turnaround
    :clearing => :clearing
    :connection(transfer) => {
      @connections.push(Connection { id: LinkId(u32(@stored.size)), transfer })
      :connection
    }
  }

  Link { from, to, minimum, .. } = link
  @stored.push(Stored { from, to, minimum, kind, is_in_force: true })
}

pub fn Links.truncate(edit self, count: Size) {
  @connections.truncate(@connections.partition_point(connection => Int(connection.id) < count))
  @connections_before.truncate(count.ceil_div(block_size))
  @stored.truncate(count)
}

pub fn Links.get(self, id: LinkId) -> Link {
  Stored { from, to, minimum, kind, .. } = @stored[Int(id)]
  full_kind: LinkKind = match kind {
    :run => :run
    :stop => :stop
    :turnaround => :turnaround
    :clearing => :clearing
    :connection => :connection(@transfer(id))
  }

  Link { from, to, minimum, kind: full_kind }
}

fn Links.transfer(self, id: LinkId) -> Transfer {
  nearby = @connections[Int(@connections_before[Int(id) / block_size])..].first_items(block_size)
  nearby[nearby.partition_point(connection => connection.id < id)].transfer
}

// A link's events and minimum, which are quicker to get than all of it.
pub data Span { from: u32, to: u32, minimum: Seconds }

pub inline fn Links.span(self, id: LinkId) -> Span {
  stored = @stored[Int(id)]
  Span { from: u32(stored.from), to: u32(stored.to), minimum: stored.minimum }
}

pub inline fn Links.is_run(self, id: LinkId) -> Bool { @stored[Int(id)].kind is :run }

pub fn Links.is_connection(self, id: LinkId) -> Bool { @stored[Int(id)].kind is :connection }

pub inline fn Links.is_in_force(self, id: LinkId) -> Bool { @stored[Int(id)].is_in_force }

pub fn Links.set_minimum(edit self, id: LinkId, minimum: Seconds) {
  @stored[Int(id)].minimum = minimum
}

pub fn Links.set_in_force(edit self, id: LinkId, is_in_force: Bool) {
  @stored[Int(id)].is_in_force = is_in_force
}
