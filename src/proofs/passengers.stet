// Lemmas and invariants for passengers.stet.

part of passengers

pub proof fn adds_a_move(
  change: Int,
  broken: [LinkId],
  before: [Int],
  times: [Int],
  nodes: Nodes,
  event: Int,
  time: Int,
) {
  spec moved = times.with_item_at(event, time)

  require 0 <= event < times.size, times.size == nodes.all.size
  require are_effects(change, broken, before, times, nodes)

  claim are_effects(
    change + cost_of_move(event, times[event], time, nodes),
    broken + nodes.broken[event],
    before,
    moved,
    nodes,
  )

  differs_at_one_event(nodes.passengers, nodes.passengers, nodes.scheduled, times, moved, event)
}

pub proof fn differs_at_one_event(
  passengers: [Int],
  new_passengers: [Int],
  scheduled: [Int],
  times: [Int],
  new_times: [Int],
  event: Int,
) {
  require 0 <= event < scheduled.size, event < passengers.size, event < new_passengers.size
  require every other in 0..scheduled.size {
    other == event
      or (new_passengers.get(other) == passengers.get(other)
        and new_times.get(other) == times.get(other))
  }

  claim arrival_delay(new_passengers, scheduled, new_times)
      - delay_of(new_passengers[event], lateness(event, scheduled, new_times))
    == arrival_delay(passengers, scheduled, times)
      - delay_of(passengers[event], lateness(event, scheduled, times))

  sum_differs_at(
    range_list(0, scheduled.size),
    event,
    at => delay_of(new_passengers.get(at) else 0, lateness(at, scheduled, new_times)),
    at => delay_of(passengers.get(at) else 0, lateness(at, scheduled, times)),
  )
}

pub proof fn nobody_is_late(passengers: [Int], scheduled: [Int], times: [Int]) {
  require every event in 0..scheduled.size { lateness(event, scheduled, times) == 0 }
  claim arrival_delay(passengers, scheduled, times) == 0
}

// If only departures move, and none is later, then nobody is less late.
pub proof fn nobody_gains(
  own: [Int],
  links: [Link],
  scheduled: [Int],
  before: [Int],
  after: [Int],
) {
  require own.size == scheduled.size
  require every event, count in own { count == 0 or after.get(event) == before.get(event) }
  require every link in links {
    if link.kind is :connection(transfer) {
      after.get(Int(link.from)) == before.get(Int(link.from))
        and after.get(Int(transfer.destination)) == before.get(Int(transfer.destination))
        and (after.get(Int(link.to)) else 0) <= (before.get(Int(link.to)) else 0)
    }
  }

  claim total_delay(own, links, scheduled, before) <= total_delay(own, links, scheduled, after)
}

// How many passengers a share adds to an event's.
spec fn Share.riders_to(self, event: Int) -> Int {
  if @lost is none and Int(@transfer.destination) == event { @transfer.passengers } else { 0 }
}

// What a share adds to the total, apart from what its destination counts.
spec fn Share.loss(self) -> Int {
  if @lost is some(seconds) { delay_of(@transfer.passengers, seconds) } else { 0 }
}

// All that it adds to the total.
spec fn Share.delay(self, scheduled: [Int], times: [Int]) -> Int {
  delay_of(@transfer.passengers, @lost else lateness(Int(@transfer.destination), scheduled, times))
}

pub spec fn are_all_in_force(shares: Shares) -> Bool {
  every _, share in shares { share.lost is none }
}

pub spec fn count_riders(passengers: [Int], own: [Int], shares: Shares) -> Bool {
  opaque
  passengers.size == own.size and every event, count in passengers {
    count == own[event] + shares.entry_list().sum(entry => entry.value.riders_to(event))
  }
}

pub spec fn balances(
  total: Int,
  shares: Shares,
  passengers: [Int],
  own: [Int],
  scheduled: [Int],
  times: [Int],
) -> Bool {
  opaque
  passengers.size == scheduled.size
    and count_riders(passengers, own, shares)
    and total
      == arrival_delay(passengers, scheduled, times)
        + shares.entry_list().sum(entry => entry.value.loss())
}

// Whether each broken connection is listed by the events that decide its loss.
pub spec fn are_watched(shares: Shares, broken: [List<LinkId>]) -> Bool {
  opaque
  every id: LinkId {
    if shares.get(id) is some(share) and share.lost is not none {
      watches(share.from, id, broken)
        and watches(share.to, id, broken)
        and watches(share.transfer.destination, id, broken)
    }
  }
}

spec fn watches(event: EventId, id: LinkId, broken: [List<LinkId>]) -> Bool {
  Int(event) < broken.size and broken[Int(event)].has(id)
}

proof fn others_stay_watched(
  shares: Shares,
  broken: [List<LinkId>],
  fewer: [List<LinkId>],
  event: Int,
  id: LinkId,
) {
  require are_watched(shares, broken), has_one_more(broken, fewer, event, id), not shares.has(id)
  claim are_watched(shares, fewer)
}

spec fn Share.makes_up(self, more: [Int], fewer: [Int]) -> Bool {
  Int(@transfer.destination) < more.size
    and more.size == fewer.size
    and every event, count in more { count == fewer[event] + @riders_to(event) }
}

proof fn riders_add_delay(share: Share, more: [Int], fewer: [Int], scheduled: [Int], times: [Int]) {
  require share.makes_up(more, fewer), more.size == scheduled.size
  claim arrival_delay(more, scheduled, times) + share.loss()
    == arrival_delay(fewer, scheduled, times) + share.delay(scheduled, times)

  differs_at_one_event(fewer, more, scheduled, times, times, Int(share.transfer.destination))
}

proof fn share_added(
  total: Int,
  shares: Shares,
  passengers: [Int],
  more: [Int],
  own: [Int],
  scheduled: [Int],
  times: [Int],
  id: LinkId,
  share: Share,
) {
  require balances(total, shares, passengers, own, scheduled, times)
  require not shares.has(id), share.makes_up(more, passengers)
  claim balances(
    total + share.delay(scheduled, times),
    shares.with_entry(id, share),
    more,
    own,
    scheduled,
    times,
  )

  riders_add_delay(share, more, passengers, scheduled, times)
}

proof fn share_removed(
  total: Int,
  shares: Shares,
  passengers: [Int],
  fewer: [Int],
  own: [Int],
  scheduled: [Int],
  times: [Int],
  id: LinkId,
) {
  require balances(total, shares, passengers, own, scheduled, times)
  require shares.has(id) and shares[id].makes_up(passengers, fewer)
  claim balances(
    total - shares[id].delay(scheduled, times),
    shares.without(id),
    fewer,
    own,
    scheduled,
    times,
  )

  riders_add_delay(shares[id], passengers, fewer, scheduled, times)
}

proof fn own_added(
  total: Int,
  shares: Shares,
  passengers: [Int],
  own: [Int],
  scheduled: [Int],
  times: [Int],
  event: Int,
  count: Int,
) {
  spec more = passengers.with_item_at(event, passengers[event] + count)

  require 0 <= event < passengers.size, balances(total, shares, passengers, own, scheduled, times)

  claim own.size == passengers.size
    and balances(
      total + count * lateness(event, scheduled, times),
      shares,
      more,
      own.with_item_at(event, own[event] + count),
      scheduled,
      times,
    )

  differs_at_one_event(passengers, more, scheduled, times, times, event)
}

proof fn times_moved(
  tally: Tally,
  effects: Effects,
  links: Links,
  nodes: Nodes,
  before: [Int],
  after: [Int],
) {
  require tally.adds_up(nodes, before), are_shares_of(tally.shares, links.all, links.in_force)
  require are_current(tally.shares, effects.broken, links.all, nodes.scheduled, before)
  require are_effects(effects.arrival_change, effects.broken, before, after, nodes)
  claim balances(
    tally.total + effects.arrival_change,
    tally.shares,
    nodes.passengers,
    tally.own,
    nodes.scheduled,
    after,
  )
  claim are_current(tally.shares, effects.broken, links.all, nodes.scheduled, after)
}

spec fn recounted(shares: Shares, id: LinkId, loss: Loss) -> Shares {
  share = shares.get(id) else return shares
  shares.without(id).with_entry(id, Share { ..share, lost: loss.seconds })
}

spec fn Loss.is_of(self, link: Link, scheduled: [Int], times: [Int]) -> Bool {
  link.kind is :connection(transfer)
    and @passengers == transfer.passengers
    and @seconds == seconds_lost(link, scheduled, times)
}

// The first of the stale shares is brought up to date.
proof fn share_recounted(
  total: Int,
  shares: Shares,
  own: [Int],
  stale: [LinkId],
  links: Links,
  nodes: Nodes,
  times: [Int],
  loss: Loss,
) {
  spec id = stale[0]
  spec after = recounted(shares, id, loss)

  require stale.size > 0
    and Int(id) < links.all.size
    and shares.has(id)
    and shares[id].lost is not none
  require loss.is_of(links.all[Int(id)], nodes.scheduled, times)
  require balances(total, shares, nodes.passengers, own, nodes.scheduled, times)
  require are_watched(shares, nodes.broken), are_shares_of(shares, links.all, links.in_force)
  require are_current(shares, stale, links.all, nodes.scheduled, times)

  claim balances(
    total + loss.passengers * (loss.seconds - (shares[id].lost else 0)),
    after,
    nodes.passengers,
    own,
    nodes.scheduled,
    times,
  )
  claim are_watched(after, nodes.broken), are_shares_of(after, links.all, links.in_force)
  claim are_current(after, stale[1..], links.all, nodes.scheduled, times)

  (passengers, scheduled) = (nodes.passengers, nodes.scheduled)
  share_added(
    total - shares[id].loss(),
    shares.without(id),
    passengers,
    passengers,
    own,
    scheduled,
    times,
    id,
    after[id],
  )
}

// A total that balances, with every share up to date, is the one that's worked out from scratch.
pub proof fn total_is_right(
  total: Int,
  shares: Shares,
  passengers: [Int],
  own: [Int],
  links: [Link],
  in_force: [Bool],
  scheduled: [Int],
  times: [Int],
) {
  require balances(total, shares, passengers, own, scheduled, times), links.size <= 1 << 32
  require are_shares_of(shares, links, in_force), are_current(shares, [], links, scheduled, times)
  require are_kept(links, in_force, times), end_among(links, scheduled.size)
  decreases links.size
  claim total == total_delay(own, links, scheduled, times)

  if links.last() is some(link) {
    id = LinkId(u32(links.size - 1))
    others = links[..links.size - 1]
    if shares.get(id) is some(share) {
      end = Int(share.transfer.destination)
      fewer = passengers.with_item_at(end, passengers[end] - share.riders_to(end))
      share_removed(total, shares, passengers, fewer, own, scheduled, times, id)
      total_is_right(
        total - share.delay(scheduled, times),
        shares.without(id),
        fewer,
        own,
        others,
        in_force,
        scheduled,
        times,
      )
    } else {
      total_is_right(total, shares, passengers, own, others, in_force, scheduled, times)
    }
  } else {
    prove passengers == own
  }
}

pub spec fn end_among(links: [Link], event_count: Int) -> Bool {
  every link in links {
    if link.kind is :connection(transfer) {
      max(Int(transfer.destination), max(Int(link.from), Int(link.to))) < event_count
    }
  }
}

// What these connections' passengers lose, beyond what their destinations count for them.
spec fn cost_of_breaking(ids: [LinkId], links: [Link], scheduled: [Int], times: [Int]) -> Int {
  last = ids.last() else return 0
  others = cost_of_breaking(ids[..ids.size - 1], links, scheduled, times)
  link = links.get(Int(last)) else return others
  :connection(transfer) = link.kind else return others
  caught = lateness(Int(transfer.destination), scheduled, times)
  others + transfer.passengers * (seconds_lost(link, scheduled, times) - caught)
}

// Whether a Share can hold each one's loss.
spec fn losses_fit(ids: [LinkId], links: [Link], scheduled: [Int], times: [Int]) -> Bool {
  every id in ids {
    links.get(Int(id)) is some(link)
      and 0 <= seconds_lost(link, scheduled, times) <= Int.max_value()
  }
}

// Each connection's passengers leave their destination's count, and have their own loss instead.
proof fn shares_broken(
  total: Int,
  shares: Shares,
  passengers: [Int],
  own: [Int],
  ids: [LinkId],
  links: [Link],
  in_force: [Bool],
  scheduled: [Int],
  times: [Int],
) {
  require can_be_broken(ids, links, in_force), links.size <= 1 << 32
  require losses_fit(ids, links, scheduled, times)
  require balances(total, shares, passengers, own, scheduled, times)
  require are_shares_of(shares, links, in_force), are_current(shares, [], links, scheduled, times)
  require are_kept(links, in_force_without(in_force, ids), times), end_among(links, scheduled.size)
  decreases ids.size
  claim total_delay(own, links, scheduled, times)
    == total + cost_of_breaking(ids, links, scheduled, times)

  if ids.last() is some(id) {
    prove is_share_of(shares.get(id), links[Int(id)], true)
    held = shares[id]
    broken = Share { ..held, lost: seconds_lost(links[Int(id)], scheduled, times) }
    end = Int(held.transfer.destination)
    fewer = passengers.with_item_at(end, passengers[end] - held.transfer.passengers)
    others = total - held.delay(scheduled, times)
    share_removed(total, shares, passengers, fewer, own, scheduled, times, id)
    share_added(others, shares.without(id), fewer, fewer, own, scheduled, times, id, broken)
    shares_broken(
      others + broken.loss(),
      shares.without(id).with_entry(id, broken),
      fewer,
      own,
      ids[..ids.size - 1],
      links,
      in_force.with_item_at(Int(id), false),
      scheduled,
      times,
    )
  } else {
    total_is_right(total, shares, passengers, own, links, in_force, scheduled, times)
  }
}
