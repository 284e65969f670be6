// All that an update needs to know about an event, in one cache line.
//
// Waiting for memory is most of an update's time. So a node has room for what nearly every event
// has, and an event with more links, or larger numbers, keeps the rest in a Spill. One with a spill
// isn't *plain*, and so leaves the short loop in revisits.stet.

part reports

import ./links { Span }
import ./timetable { LinkId, Report, ScheduledTime, Seconds, max_count }

// How many links in each direction fit in a node.
pub const slot_count = 3

// Earlier than any event can be. It's the floor of an event that only its links hold back.
pub const long_ago = -(1 << 62)

// An event waits by this link until `minimum` after `event`.
pub data Arc { event: u32, minimum: Seconds, link: LinkId }

// `event` waits until `minimum` after the event that it follows.
pub data Follower { event: u32, minimum: Seconds }

// It takes 64 bytes. Slots fill from the first, and an empty one names a placeholder, so a loop can
// go through them all without a branch. Waits are in the order of their links' ids.
pub data Node {
  scheduled: ScheduledTime,
  awaited: [u32; slot_count],
  links: [LinkId; slot_count],
  followers: [u32; slot_count],
  // A position in the spills, or 0 if there's nothing more.
  spill: u32 = 0,
  wait_minimums: [u16; slot_count] = [0; slot_count],
  follower_minimums: [u16; slot_count] = [0; slot_count],
  // One of the codes in reports.stet.
  report: i16 = scheduled_floor,
  // How many passengers are as late as this event is.
  passengers: u16 = 0,
}

// What doesn't fit in an event's node.
pub data Spill {
  waits: List<Arc> = [],
  followers: List<Follower> = [],
  // A report that the node doesn't hold. reports.stet says which those are.
  report: Report = not_spilled,
  passengers: Int = 0,
  // The broken connections whose passengers' delay depends on the event's time.
  broken: List<LinkId> = [],
}

pub type Nodes {
  pub readonly all: List<Node>,
  pub readonly first_scheduled: ScheduledTime,
  // The first is always empty, and stands for none.
  spills: List<Spill> = [Spill {}],
  unused_spills: List<u32> = [],
  // What the nodes and their spills stand for, by event. Other modules' claims are about these.
  pub readonly waits: ProofOnly<List<List<Arc>>>,
  pub readonly followers: ProofOnly<List<List<Follower>>>,
  pub readonly scheduled: ProofOnly<List<Int>>,
  pub readonly reports: ProofOnly<List<Report?>>,
  pub readonly floors: ProofOnly<List<Int>>,
  pub readonly passengers: ProofOnly<List<Int>>,
  pub readonly broken: ProofOnly<List<List<LinkId>>>,
}
  claim @all.size <= max_count, @waits.size == @all.size, @followers.size == @all.size
  claim @scheduled.size == @all.size, @reports.size == @all.size, @floors.size == @all.size
  claim @passengers.size == @all.size, @broken.size == @all.size
  // Each spill has one owner, and those with none are empty.
  claim @spills.size > 0 and @spills[0] == Spill {}
  claim every node in @all { node.spill < @spills.size }
  claim every later, node in @all {
    every event in 0..later { node.spill == 0 or node.spill != @all[event].spill }
  }
  claim every at in @unused_spills {
    0 < at < @spills.size and @spills[at] == Spill {} and every node in @all { node.spill != at }
  }
  claim every later, at in @unused_spills {
    every i in 0..later { @unused_spills[i] != at }
  }
  claim every event, node in @all {
    @waits[event] == waits_in(node, @spills[node.spill], @all.size)
  }
  claim every event, node in @all {
    @followers[event] == followers_in(node, @spills[node.spill], @all.size)
  }
  claim every spill in @spills {
    (every arc in spill.waits { arc.event < @all.size })
      and every next in spill.followers { next.event < @all.size }
  }
  claim every node in @all {
    node.is_tidy(@all.size) and @first_scheduled <= node.scheduled
  }
  // A report that would give an earlier floor is spilled.
  claim every node in @all { node.report == no_floor or node.floor() >= @first_scheduled }
  claim every event, node in @all {
    spill = @spills[node.spill]
    @scheduled[event] == node.scheduled
      and @reports[event] == report_in(node, spill)
      and @floors[event] == node.floor() + spill.report
      and @passengers[event] == node.passengers + spill.passengers
      and @broken[event] == spill.broken
  }

spec fn waits_in(node: Node, spill: Spill, event_count: Int) -> [Arc] {
  node.waits()[..slots_used(node.awaited, event_count)] + spill.waits
}

spec fn followers_in(node: Node, spill: Spill, event_count: Int) -> [Follower] {
  slots = [node.follower(0), node.follower(1), node.follower(2)]
  slots[..slots_used(node.followers, event_count + 1)] + spill.followers
}

pub spec fn slots_used(events: [u32; slot_count], placeholder: Int) -> Int {
  Int(events[0] != placeholder) + Int(events[1] != placeholder) + Int(events[2] != placeholder)
}

// Whether the slots are as Node describes them.
pub spec fn Node.is_tidy(self, event_count: Int) -> Bool {
  every slot in 0..slot_count {
    (@awaited[slot] == event_count) == (slot >= slots_used(@awaited, event_count))
      and (@followers[slot] == event_count + 1) == (slot >= slots_used(@followers, event_count + 1))
      and if @awaited[slot] == event_count {
        @wait_minimums[slot] == 0
      } else {
        slot == 0 or @links[slot - 1] <= @links[slot]
      }
  }
}

pub spec fn Nodes.spilled(self, event: Int) -> Spill {
  require 0 <= event < @all.size

  @spills[@all[event].spill]
}

// For code that reads a node's slots itself.
pub proof fn slots_hold_links(nodes: Nodes, event: u32) {
  spec node = nodes.all[event]
  spec spill = nodes.spilled(event)

  require event < nodes.all.size

  claim node.is_tidy(nodes.all.size), node.spill != 0 or spill == Spill {}
  claim every slot in 0..slot_count {
    node.awaited[slot] == nodes.all.size or nodes.waits[event].get(slot) == node.wait(slot)
  }

  claim every arc in spill.waits { nodes.waits[event].has(arc) }
  claim every at, arc in nodes.waits[event] {
    spill.waits.has(arc) or (at < slot_count and arc == node.wait(at))
  }

  claim if node.spill == 0 {
    nodes.followers[event].size <= slot_count and every slot in 0..slot_count {
      if nodes.followers[event].get(slot) is some(next) {
        next == node.follower(slot)
      } else {
        node.followers[slot] == nodes.all.size + 1
      }
    }
  }
}

// Whether only their links differ.
pub spec fn Nodes.has_the_events_of(self, other: Nodes) -> Bool {
  @first_scheduled == other.first_scheduled
    and @scheduled == other.scheduled
    and @reports == other.reports
    and @floors == other.floors
    and @passengers == other.passengers
    and @broken == other.broken
}

// Whether `more` is `fewer` with an item added to one list, whose order may also have changed.
pub spec fn has_one_more<T: Exact>(more: [List<T>], fewer: [List<T>], at: Int, item: T) -> Bool {
  0 <= at < fewer.size
    and more.size == fewer.size
    and is_permutation(more[at], fewer[at] + [item])
    and every other in 0..fewer.size { other == at or identical(more[other], fewer[other]) }
}

// What a node starts with.
pub data Plan { scheduled: ScheduledTime, ends_a_run: Bool = false, passengers: u32 = 0 }

// Makes events that have no links or reports.
pub fn Nodes.new(count: Size, plan_for: pure fn(Int) -> Plan) -> Nodes {
  require count <= max_count
  claim result.all.size == count
  claim every event in 0..count {
    plan = plan_for(event)
    result.waits[event].is_empty()
      and result.followers[event].is_empty()
      and result.scheduled[event] == plan.scheduled
      and result.reports[event] is none
      and result.floors[event] == floor_for(plan.scheduled, none, plan.ends_a_run)
      and result.passengers[event] == plan.passengers
      and result.broken[event].is_empty()
  }

  var all = List<Node>(), spills: List<Spill> = [Spill {}]
  var first_scheduled: ScheduledTime = 1 << 60
  all.reserve_exact(count)
  for event in 0..count {
    invariant all.size == event, spills.size > 0 and spills[0] == Spill {}
    invariant every spill in spills { spill.waits.is_empty() and spill.followers.is_empty() }
    invariant every done, node in all {
      node.spill < spills.size
        and node == Node.planned(plan_for(done), count, node.spill)
        and spills[node.spill]
          == Spill { passengers: Int(plan_for(done).passengers) - node.passengers }
        and first_scheduled <= node.scheduled
    }

    plan = plan_for(event)
    first_scheduled = min(first_scheduled, plan.scheduled)
    does_fit = plan.passengers <= u16.max_value()
    all.push(Node.planned(plan, count, if does_fit { 0 } else { u32(spills.size) }))
    if not does_fit { spills.push(Spill { passengers: plan.passengers }) }
  }

  Nodes {
    waits: proof_only(all.map(_ => List<Arc>())),
    followers: proof_only(all.map(_ => List<Follower>())),
    scheduled: proof_only(all.map(node => node.scheduled)),
    reports: proof_only(all.map(node => report_in(node, spills[node.spill]))),
    floors: proof_only(all.map(node => node.floor())),
    passengers: proof_only(all.map(node => node.passengers + spills[node.spill].passengers)),
    broken: proof_only(all.map(_ => List<LinkId>())),
    first_scheduled,
    all,
    spills,
  }
}

inline fn Node.planned(plan: Plan, event_count: Size, spill: u32) -> Node {
  Node {
    scheduled: plan.scheduled,
    awaited: [u32(event_count); slot_count],
    links: [0; slot_count],
    followers: [u32(event_count + 1); slot_count],
    spill,
    report: code_for_no_report(plan.ends_a_run),
    passengers: u16.of(plan.passengers) else 0,
  }
}

// The placeholders' ids come just after the real events'.
inline fn Nodes.no_awaited(self) -> u32 { u32(@all.size) }

inline fn Nodes.no_follower(self) -> u32 { u32(@all.size + 1) }

pub inline fn Node.wait(self, slot: Int) -> Arc {
  Arc { event: @awaited[slot], minimum: @wait_minimums[slot], link: @links[slot] }
}

pub inline fn Node.waits(self) -> [Arc; slot_count] { [@wait(0), @wait(1), @wait(2)] }

pub inline fn Node.follower(self, slot: Int) -> Follower {
  Follower { event: @followers[slot], minimum: @follower_minimums[slot] }
}

pub inline fn Nodes.spill_of(self, node: Node) -> read Spill { @spills[node.spill] }

pub inline fn Nodes.fetch_spill(self, node: Node) { @spills.prefetch(node.spill) }

// An event's waits are numbered from 0, through its slots and on into its spill.
pub inline fn Nodes.wait_at(self, event: u32, at: Size) -> Arc {
  claim event < @all.size and @waits[event].get(at) == result

  node = @all[event]
  used = used_slots(node.awaited, @no_awaited())
  if at < used { node.wait(at) } else { @spill_of(node).waits[at - used] }
}

pub inline fn Nodes.follower_at(self, event: u32, at: Size) -> Follower {
  claim event < @all.size and @followers[event].get(at) == result

  node = @all[event]
  used = used_slots(node.followers, @no_follower())
  if at < used { node.follower(at) } else { @spill_of(node).followers[at - used] }
}

pub inline fn Nodes.follower_count(self, event: u32) -> Size {
  claim event < @all.size and result == @followers[event].size

  node = @all[event]
  used_slots(node.followers, @no_follower()) + @spill_of(node).followers.size
}

pub inline fn Nodes.wait_count(self, event: u32) -> Size {
  claim event < @all.size and result == @waits[event].size

  node = @all[event]
  used_slots(node.awaited, @no_awaited()) + @spill_of(node).waits.size
}

pub fn Nodes.first_wait(self, event: u32, matches: pure fn(Arc) -> Bool) -> Arc? {
  claim event < @all.size
  claim if result is some(arc) {
    @waits[event].has(arc) and matches(arc)
  } else {
    every arc in @waits[event] { not matches(arc) }
  }

  for at in 0..@wait_count(event) {
    arc = @wait_at(event, at)
    if matches(arc) { return arc }
  }

  none
}

pub inline fn Nodes.passengers_of(self, node: Node) -> Int {
  node.passengers + @spill_of(node).passengers
}

// `count` is negative to take some away.
pub inline fn Nodes.add_passengers(edit self, event: u32, count: Int) {
  claim event < old @all.size
  claim @passengers == (old @passengers).with_item_at(event, (old @passengers)[event] + count)

  total = @passengers_of(@all[event]) + count
  fitting = u16.of(total)
  at = if fitting is none { @open_spill(event) } else { @all[event].spill }
  @all[event].passengers = fitting else 0
  if at != 0 { @spills[at].passengers = total - (fitting else 0) }
  @passengers = proof_only(@passengers.with_item_at(event, total))
  if at != 0 { @close_spill(event) }
}

pub fn Nodes.add_broken(edit self, event: u32, connection: LinkId) {
  claim has_one_more(@broken, old @broken, event, connection)

  at = @open_spill(event)
  @spills[at].broken.push(connection)
  @broken = proof_only(@broken.with_item_at(event, @spills[at].broken))
}

pub fn Nodes.remove_broken(edit self, event: u32, connection: LinkId) {
  claim has_one_more(old @broken, @broken, event, connection)

  at = @all[event].spill
  remove_from(edit @spills[at].broken, connection)
  @broken = proof_only(@broken.with_item_at(event, @spills[at].broken))
  @close_spill(event)
}

pub inline fn arc_of(id: LinkId, link: Span) -> Arc {
  Arc { event: link.from, minimum: link.minimum, link: id }
}

pub inline fn follower_of(link: Span) -> Follower {
  Follower { event: link.to, minimum: link.minimum }
}

pub inline fn Nodes.link(edit self, id: LinkId, link: Span) {
  require link.from < @all.size, link.to < @all.size
  claim has_one_more(@waits, old @waits, link.to, arc_of(id, link))
  claim has_one_more(@followers, old @followers, link.from, follower_of(link))

  @add_wait(link.to, arc_of(id, link))
  @add_follower(link.from, follower_of(link))
}

// The link has to be there, with the same minimum.
pub fn Nodes.unlink(edit self, id: LinkId, link: Span) {
  require link.from < @all.size, link.to < @all.size
  claim has_one_more(old @waits, @waits, link.to, arc_of(id, link))
  claim has_one_more(old @followers, @followers, link.from, follower_of(link))

  @remove_wait(link.to, arc_of(id, link))
  @remove_follower(link.from, follower_of(link))
}

inline fn Node.set_wait(edit self, slot: Int, arc: Arc) {
  @awaited[slot] = arc.event
  @wait_minimums[slot] = u16(arc.minimum)
  @links[slot] = arc.link
}

// Keeps the waits in order. `used` is the first empty slot.
inline fn Node.insert_wait(edit self, used: Size, arc: Arc) {
  var slot = used
  for later in reverse 1..slot_count {
    if slot == later and @links[later - 1] > arc.link {
      @set_wait(later, @wait(later - 1))
      slot -= 1
    }
  }

  @set_wait(slot, arc)
}

inline fn Node.set_follower(edit self, slot: Int, follower: Follower) {
  @followers[slot] = follower.event
  @follower_minimums[slot] = u16(follower.minimum)
}

inline fn used_slots(events: [u32; slot_count], placeholder: u32) -> Size {
  Int(events[0] != placeholder) + Int(events[1] != placeholder) + Int(events[2] != placeholder)
}

inline fn Nodes.add_wait(edit self, event: u32, arc: Arc) {
  proved require arc.event < @all.size
  claim has_one_more(@waits, old @waits, event, arc)

  slot = used_slots(@all[event].awaited, @no_awaited())
  if slot < slot_count and arc.minimum <= u16.max_value() {
    @all[event].insert_wait(slot, arc)
  } else {
    at = @open_spill(event)
    @spills[at].waits.push(arc)
  }

  @waits = proof_only(
    @waits.with_item_at(event, waits_in(@all[event], @spills[@all[event].spill], @all.size))
  )
}

inline fn Nodes.add_follower(edit self, event: u32, follower: Follower) {
  proved require follower.event < @all.size
  claim has_one_more(@followers, old @followers, event, follower)

  slot = used_slots(@all[event].followers, @no_follower())
  if slot < slot_count and follower.minimum <= u16.max_value() {
    @all[event].set_follower(slot, follower)
  } else {
    at = @open_spill(event)
    @spills[at].followers.push(follower)
  }

  @followers = proof_only(
    @followers.with_item_at(event, followers_in(@all[event], @spills[@all[event].spill], @all.size))
  )
}

// A spilled wait then moves in if it can.
fn Nodes.remove_wait(edit self, event: u32, arc: Arc) {
  proved require arc.event < @all.size
  claim has_one_more(old @waits, @waits, event, arc)

  @take_out_wait(event, arc)
  if @spill_of(@all[event]).waits.last() is some(spilled) {
    @take_out_wait(event, spilled)
    @add_wait(event, spilled)
  }

  @close_spill(event)
}

fn Nodes.take_out_wait(edit self, event: u32, arc: Arc) {
  proved require arc.event < @all.size
  claim has_one_more(old @waits, @waits, event, arc)

  placeholder = @no_awaited()
  edit node = @all[event]
  if node.waits().find(arc) is some(slot) {
    for later in 1..slot_count {
      if later > slot { node.set_wait(later - 1, node.wait(later)) }
    }

    node.set_wait(slot_count - 1, Arc { event: placeholder, minimum: 0, link: 0 })
  } else {
    remove_from(edit @spills[node.spill].waits, arc)
  }

  @waits = proof_only(
    @waits.with_item_at(event, waits_in(@all[event], @spills[@all[event].spill], @all.size))
  )
}

fn Nodes.remove_follower(edit self, event: u32, follower: Follower) {
  proved require follower.event < @all.size
  claim has_one_more(old @followers, @followers, event, follower)

  @take_out_follower(event, follower)
  if @spill_of(@all[event]).followers.last() is some(spilled) {
    @take_out_follower(event, spilled)
    @add_follower(event, spilled)
  }

  @close_spill(event)
}

fn Nodes.take_out_follower(edit self, event: u32, follower: Follower) {
  proved require follower.event < @all.size
  claim has_one_more(old @followers, @followers, event, follower)

  placeholder = @no_follower()
  edit node = @all[event]

  // Two followers may be alike, and then it's the spilled one that should go.
  if @spills[node.spill].followers.last() != follower
      and [node.follower(0), node.follower(1), node.follower(2)].find(follower) is some(slot) {
    last = used_slots(node.followers, placeholder) - 1
    node.set_follower(slot, node.follower(last))
    node.set_follower(last, Follower { event: placeholder, minimum: 0 })
  } else {
    remove_from(edit @spills[node.spill].followers, follower)
  }

  @followers = proof_only(
    @followers.with_item_at(event, followers_in(@all[event], @spills[@all[event].spill], @all.size))
  )
}

fn remove_from<T: Equal + Plain>(edit items: List<T>, item: T) {
  claim is_permutation(old items, items + [item])
  claim every kept in items { (old items).has(kept) }

  // The last is what moves into a free slot, which shouldn't take a search.
  at = if items.last() == item { some(items.size - 1) } else { items.find(item) }
  items.swap_remove(at else panic("only what was added is removed"))
}

// The position of an event's spill, which it gets if it has none. Put something in it.
inline fn Nodes.open_spill(edit self, event: u32) -> u32 {
  claim event < @all.size and result == @all[event].spill and result != 0

  edit node = @all[event]
  if node.spill == 0 {
    node.spill = @unused_spills.pop() else u32(@spills.size)
    @spills.grow_to(Int(node.spill) + 1, Spill {})
  }

  node.spill
}

// An event has a spill only while there's something in it, since it isn't plain with one.
fn Nodes.close_spill(edit self, event: u32) {
  at = @all[event].spill
  if at != 0 and @spills[at] == Spill {} {
    @all[event].spill = 0
    @unused_spills.push(at)
  }
}
