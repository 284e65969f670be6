// All that an update needs to know about an event, in one cache line.
//
// Waiting for memory is most of an update's time. So a node has room for what nearly every event
// has, and an event with more links, or larger numbers, keeps the rest in a Spill.

import ./links { Span }
import ./timetable { LinkId, ScheduledTime, Seconds }

// How many links in each direction fit in a node.
pub const slot_count = 3

// Earlier than any event can be. It's the floor of an event that only its links hold back.
pub const long_ago = -(1 << 62)

// An event waits by this link until `minimum` after `event`.
pub data Arc { event: u32, minimum: Seconds, link: LinkId }

// `event` waits until `minimum` after the event that it follows.
pub data Follower { event: u32, minimum: Seconds }

// It takes 64 bytes. Slots fill from the first, and an empty one names a placeholder, so a loop can
// go through them all without a branch. Waits are in the order of their links' ids.
pub data Node {
  scheduled: ScheduledTime,
  awaited: [u32; slot_count],
  links: [LinkId; slot_count],
  followers: [u32; slot_count],
  // A position in the spills, or 0 if there's nothing more.
  spill: u32 = 0,
  wait_minimums: [u16; slot_count] = [0; slot_count],
  follower_minimums: [u16; slot_count] = [0; slot_count],
  // How long after its scheduled time the event may happen, or -1 if it may be early.
  report: i16 = 0,
  // How many passengers are as late as this event is.
  passengers: u16 = 0,
}

// What doesn't fit in an event's node.
pub data Spill {
  waits: List<Arc> = [],
  followers: List<Follower> = [],
  report: Seconds = 0,
  passengers: Int = 0,
  // The broken connections whose passengers' delay depends on the event's time.
  broken: List<LinkId> = [],
}

pub type Nodes {
  pub readonly all: List<Node>,
  // The first is always empty, and stands for none.
  spills: List<Spill> = [Spill {}],
  unused_spills: List<u32> = [],
}

// What a node starts with.
pub data Plan { scheduled: ScheduledTime, ends_a_run: Bool = false, passengers: u32 = 0 }

// Makes events that have no links or reports.
pub fn Nodes.new(count: Size, plan_for: fn(Int) -> Plan) -> Nodes {
  var nodes = Nodes { all: [] }
  nodes.all.reserve_exact(count)
  for event in 0..count {
    plan = plan_for(event)
    fitting = u16.of(plan.passengers)
    nodes.all.push(Node {
      scheduled: plan.scheduled,
      awaited: [u32(count); slot_count],
      links: [0; slot_count],
      followers: [u32(count + 1); slot_count],
      report: if plan.ends_a_run { -1 } else { 0 },
      passengers: fitting else 0,
    })

    if fitting is none { nodes.add_passengers(u32(event), plan.passengers) }
  }

  nodes
}

// The placeholders' ids come just after the real events'.
inline fn Nodes.no_awaited(self) -> u32 { u32(@all.size) }

inline fn Nodes.no_follower(self) -> u32 { u32(@all.size + 1) }

pub inline fn Node.wait(self, slot: Int) -> Arc {
  Arc { event: @awaited[slot], minimum: @wait_minimums[slot], link: @links[slot] }
}

pub inline fn Node.waits(self) -> [Arc; slot_count] { [@wait(0), @wait(1), @wait(2)] }

pub inline fn Node.follower(self, slot: Int) -> Follower {
  Follower { event: @followers[slot], minimum: @follower_minimums[slot] }
}

// The earliest that the event may happen, whatever its links allow, leaving out any spill.
pub inline fn Node.floor(self) -> Int {
  if @report < 0 { long_ago } else { @scheduled + @report }
}

pub inline fn Nodes.spill_of(self, node: Node) -> read Spill { @spills[node.spill] }

pub inline fn Nodes.fetch_spill(self, node: Node) { @spills.prefetch(node.spill) }

// The floor with its spill. A report that spills leaves a 0 in the node.
pub inline fn Nodes.floor_of(self, node: Node) -> Int { node.floor() + @spill_of(node).report }

pub inline fn Nodes.each_wait(self, event: u32, visit: fn(Arc)) {
  node = @all[event]
  for slot in 0..slot_count {
    if node.awaited[slot] != @no_awaited() { visit(node.wait(slot)) }
  }

  for arc in @spill_of(node).waits { visit(arc) }
}

pub inline fn Nodes.each_follower(self, event: u32, visit: fn(Follower)) {
  node = @all[event]
  for slot in 0..slot_count {
    if node.followers[slot] != @no_follower() { visit(node.follower(slot)) }
  }

  for follower in @spill_of(node).followers { visit(follower) }
}

pub inline fn Nodes.wait_count(self, event: u32) -> Size {
  node = @all[event]
  used_slots(node.awaited, @no_awaited()) + @spill_of(node).waits.size
}

pub fn Nodes.first_wait(self, event: u32, matches: fn(Arc) -> Bool) -> Arc? {
  var found: Arc? = none
  @each_wait(event, arc => {
    if found is none and matches(arc) { found = arc }
  })

  found
}

pub fn Nodes.report_of(self, event: u32) -> Seconds {
  node = @all[event]
  u32(max(node.report, 0)) + @spill_of(node).report
}

// With no report, the event may be early if it's the end of a run.
pub fn Nodes.set_report(edit self, event: u32, report: Seconds, ends_a_run: Bool) {
  fitting = i16.of(report)
  @all[event].report = if report == 0 and ends_a_run { -1 } else { fitting else 0 }
  if fitting is none or @all[event].spill != 0 {
    @edit_spill(event, (edit spill) => {
      spill.report = if fitting is none { report } else { 0 }
    })
  }
}

pub inline fn Nodes.passengers_of(self, node: Node) -> Int {
  node.passengers + @spill_of(node).passengers
}

// `count` is negative to take some away.
pub inline fn Nodes.add_passengers(edit self, event: u32, count: Int) {
  total = @passengers_of(@all[event]) + count
  fitting = u16.of(total)
  @all[event].passengers = fitting else 0
  if fitting is none or @all[event].spill != 0 {
    @edit_spill(event, (edit spill) => { spill.passengers = total - (fitting else 0) })
  }
}

pub fn Nodes.add_broken(edit self, event: u32, connection: LinkId) {
  at = @open_spill(event)
  @spills[at].broken.push(connection)
}

pub fn Nodes.remove_broken(edit self, event: u32, connection: LinkId) {
  @edit_spill(event, (edit spill) => remove_from(edit spill.broken, connection))
}

pub inline fn Nodes.link(edit self, id: LinkId, link: Span) {
  @add_wait(link.to, Arc { event: link.from, minimum: link.minimum, link: id })
  @add_follower(link.from, Follower { event: link.to, minimum: link.minimum })
}

// The link has to be there, with the same minimum.
pub fn Nodes.unlink(edit self, id: LinkId, link: Span) {
  @remove_wait(link.to, Arc { event: link.from, minimum: link.minimum, link: id })
  @remove_follower(link.from, Follower { event: link.to, minimum: link.minimum })
}

inline fn Node.set_wait(edit self, slot: Int, arc: Arc) {
  @awaited[slot] = arc.event
  @wait_minimums[slot] = u16(arc.minimum)
  @links[slot] = arc.link
}

inline fn Node.set_follower(edit self, slot: Int, follower: Follower) {
  @followers[slot] = follower.event
  @follower_minimums[slot] = u16(follower.minimum)
}

inline fn used_slots(events: [u32; slot_count], placeholder: u32) -> Size {
  Int(events[0] != placeholder) + Int(events[1] != placeholder) + Int(events[2] != placeholder)
}

inline fn Nodes.add_wait(edit self, event: u32, arc: Arc) {
  var slot = used_slots(@all[event].awaited, @no_awaited())
  if slot < slot_count and arc.minimum <= u16.max_value() {
    edit node = @all[event]
    while slot > 0 and node.links[slot - 1] > arc.link {
      node.set_wait(slot, node.wait(slot - 1))
      slot -= 1
    }

    node.set_wait(slot, arc)
  } else {
    at = @open_spill(event)
    @spills[at].waits.push(arc)
  }
}

inline fn Nodes.add_follower(edit self, event: u32, follower: Follower) {
  slot = used_slots(@all[event].followers, @no_follower())
  if slot < slot_count and follower.minimum <= u16.max_value() {
    @all[event].set_follower(slot, follower)
  } else {
    at = @open_spill(event)
    @spills[at].followers.push(follower)
  }
}

// A spilled wait then moves in if it can.
fn Nodes.remove_wait(edit self, event: u32, arc: Arc) {
  placeholder = @no_awaited()
  edit node = @all[event]
  slot = node.waits().find(arc) else {
    @edit_spill(event, (edit spill) => remove_from(edit spill.waits, arc))
    return
  }

  for later in slot + 1..slot_count { node.set_wait(later - 1, node.wait(later)) }
  node.set_wait(slot_count - 1, Arc { event: placeholder, minimum: 0, link: 0 })
  if node.spill != 0 and @edit_spill(event, (edit spill) => spill.waits.pop()) is some(spilled) {
    @add_wait(event, spilled)
  }
}

fn Nodes.remove_follower(edit self, event: u32, follower: Follower) {
  placeholder = @no_follower()
  edit node = @all[event]
  slot = [node.follower(0), node.follower(1), node.follower(2)].find(follower) else {
    @edit_spill(event, (edit spill) => remove_from(edit spill.followers, follower))
    return
  }

  last = used_slots(node.followers, placeholder) - 1
  node.set_follower(slot, node.follower(last))
  node.set_follower(last, Follower { event: placeholder, minimum: 0 })
  if node.spill != 0
      and @edit_spill(event, (edit spill) => spill.followers.pop()) is some(spilled) {
    @add_follower(event, spilled)
  }
}

fn remove_from<T: Equal + Plain>(edit items: List<T>, item: T) {
  items.swap_remove(items.find(item) else panic("only what was added is removed"))
}

// The position of an event's spill, which it gets if it has none. Put something in it.
inline fn Nodes.open_spill(edit self, event: u32) -> u32 {
  edit node = @all[event]
  if node.spill == 0 {
    node.spill = @unused_spills.pop() else u32(@spills.size)
    @spills.grow_to(Int(node.spill) + 1, Spill {})
  }

  node.spill
}

// An event has a spill only while there's something in it, since one takes it off the fast path.
fn Nodes.edit_spill<R>(edit self, event: u32, change: fn(edit Spill) -> R) -> R {
  at = @open_spill(event)
  result = change(edit @spills[at])
  if @spills[at] == Spill {} { @unused_spills.push(replace(edit @all[event].spill, 0)) }
  result
}
