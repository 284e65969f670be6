// A network's links by id, in half the room that a timetable's take.

import ./timetable { EventId, Link, LinkId, LinkKind, Seconds, Transfer }

type Kind = run | stop | turnaround | clearing | connection

// A dropped link keeps its place.
type Stored { from: EventId, to: EventId, minimum: Seconds, kind: Kind, is_in_force: Bool }

pub data Connection { id: LinkId, transfer: Transfer }

const block_size = 64

pub type Links {
  stored: List<Stored> = [],
  // In the order of their ids.
  pub readonly connections: List<Connection> = [],
  // For each block of links, how many connections come before it.
  connections_before: List<u32> = [],
  // What those stand for, by id.
  pub readonly all: ProofOnly<List<Link>> = proof_only([]),
  pub readonly in_force: ProofOnly<List<Bool>> = proof_only([]),
  // For each link, how many connections come before it.
  ranks: ProofOnly<List<Size>> = proof_only([]),
}
  claim @all.size == @stored.size, @in_force.size == @stored.size, @ranks.size == @stored.size
  claim @stored.size <= 1 << 32
  claim every id, stored in @stored { stored == stored_form(@all[id], @in_force[id]) }
  claim every at, connection in @connections {
    Int(connection.id) < @all.size
      and @all[Int(connection.id)].kind == :connection(connection.transfer)
      and @ranks[Int(connection.id)] == at
  }
  claim every id, rank in @ranks {
    if @all[id].kind is :connection(_) {
      rank < @connections.size and Int(@connections[rank].id) == id
    } else {
      rank <= @connections.size
    }
  }
  claim every later in 0..@ranks.size {
    every id in 0..later {
      Int(@all[id].kind is :connection(_)) <= @ranks[later] - @ranks[id] <= later - id
    }
  }
  claim @connections_before.size == (@stored.size + block_size - 1) / block_size
  claim every block, count in @connections_before { count == @ranks[block * block_size] }

spec fn stored_form(link: Link, is_in_force: Bool) -> Stored {
  kind: Kind = match link.kind {
    :run => :run
    :stop => :stop
    :turnaround => :turnaround
    :clearing => :clearing
    :connection(_) => :connection
  }

  Stored { from: link.from, to: link.to, minimum: link.minimum, kind, is_in_force }
}

// Whether a link is the same in both, and so is whether it's in force.
pub spec fn is_unchanged(id: LinkId, before: Links, after: Links) -> Bool {
  after.all.get(Int(id)) == before.all.get(Int(id))
    and after.in_force.get(Int(id)) == before.in_force.get(Int(id))
}

// Which links are left in force once these are dropped.
pub spec fn in_force_without(in_force: [Bool], ids: [LinkId]) -> [Bool] {
  opaque

  claim result.size == in_force.size
  claim every at, is_in_force in result {
    is_in_force == (in_force[at] and every id in ids { Int(id) != at })
  }

  range_list(0, in_force.size).map(at => in_force[at] and ids.all(id => Int(id) != at))
}

// A score may break any number of connections, so this doesn't go through them all.
pub inline fn is_among(id: LinkId, ids: [LinkId]) -> Bool {
  proved require ids.is_sorted()
  claim result == ids.has(id)

  ids.get(ids.partition_point(other => other < id)) == id
}

pub fn Links.of(links: [Link]) -> Links {
  claim result.all == links, every is_in_force in result.in_force { is_in_force }

  var kept = Links {}
  kept.stored.reserve(links.size)
  for link in links { kept.push(link) }

  kept
}

pub inline fn Links.count(self) -> Size {
  claim result == @all.size

  @stored.size
}

// It starts in force.
pub inline fn Links.push(edit self, link: Link) {
  claim @all == old @all + [link], @in_force == old @in_force + [true]

  id = LinkId(u32(@stored.size))
  @ranks = proof_only(@ranks + [@connections.size])
  if @stored.size % block_size == 0 { @connections_before.push(u32(@connections.size)) }
  kind: Kind = match link.kind {
    :run => :run
    :stop => :stop
    :turnaround => :turnaround
    :clearing => :clearing
    :connection(transfer) => {
      @connections.push(Connection { id, transfer })
      :connection
    }
  }

  Link { from, to, minimum, .. } = link
  @stored.push(Stored { from, to, minimum, kind, is_in_force: true })
  @all = proof_only(@all + [link])
  @in_force = proof_only(@in_force + [true])
}

pub fn Links.truncate(edit self, count: Size) {
  claim if count <= old @all.size {
    @all == (old @all)[..count] and @in_force == (old @in_force)[..count]
  }

  @connections.truncate(@connections.partition_point(connection => Int(connection.id) < count))
  @connections_before.truncate(count.ceil_div(block_size))
  @stored.truncate(count)
  @all = proof_only(@all[..@stored.size])
  @in_force = proof_only(@in_force[..@stored.size])
  @ranks = proof_only(@ranks[..@stored.size])
}

pub fn Links.get(self, id: LinkId) -> Link {
  claim Int(id) < @all.size and result == @all[Int(id)]

  Stored { from, to, minimum, kind, .. } = @stored[Int(id)]
  full_kind: LinkKind = match kind {
    :run => :run
    :stop => :stop
    :turnaround => :turnaround
    :clearing => :clearing
    :connection => :connection(@transfer(id))
  }

  Link { from, to, minimum, kind: full_kind }
}

fn Links.transfer(self, id: LinkId) -> Transfer {
  proved require Int(id) < @all.size and @all[Int(id)].kind is :connection(_)
  claim @all[Int(id)].kind == :connection(result)

  nearby = @connections[Int(@connections_before[Int(id) / block_size])..].first_items(block_size)
  nearby[nearby.partition_point(connection => connection.id < id)].transfer
}

// A link's events and minimum, which are quicker to get than all of it.
pub data Span { from: u32, to: u32, minimum: Seconds }

pub spec fn span_of(link: Link) -> Span {
  Span { from: u32(link.from), to: u32(link.to), minimum: link.minimum }
}

pub inline fn Links.span(self, id: LinkId) -> Span {
  claim Int(id) < @all.size and result == span_of(@all[Int(id)])

  stored = @stored[Int(id)]
  Span { from: u32(stored.from), to: u32(stored.to), minimum: stored.minimum }
}

pub inline fn Links.is_run(self, id: LinkId) -> Bool {
  claim Int(id) < @all.size and result == (@all[Int(id)].kind is :run)

  @stored[Int(id)].kind is :run
}

pub fn Links.is_connection(self, id: LinkId) -> Bool {
  claim Int(id) < @all.size and result == (@all[Int(id)].kind is :connection(_))

  @stored[Int(id)].kind is :connection
}

pub inline fn Links.is_in_force(self, id: LinkId) -> Bool {
  claim Int(id) < @all.size and result == @in_force[Int(id)]

  @stored[Int(id)].is_in_force
}

pub fn Links.set_minimum(edit self, id: LinkId, minimum: Seconds) {
  claim Int(id) < old @all.size
  claim @all == (old @all).with_item_at(Int(id), Link { ..(old @all)[Int(id)], minimum })

  @stored[Int(id)].minimum = minimum
  @all = proof_only(@all.with_item_at(Int(id), Link { ..@all[Int(id)], minimum }))
}

pub fn Links.set_in_force(edit self, id: LinkId, is_in_force: Bool) {
  claim Int(id) < @all.size and @in_force == (old @in_force).with_item_at(Int(id), is_in_force)

  @stored[Int(id)].is_in_force = is_in_force
  @in_force = proof_only(@in_force.with_item_at(Int(id), is_in_force))
}
