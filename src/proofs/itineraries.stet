// Lemmas for itineraries.stet.

part of itineraries

pub proof fn kept_connections_are_caught(
  ids: [LinkId],
  links: [Link],
  in_force: [Bool],
  scheduled: [Int],
  times: [Int],
) {
  require are_kept(links, in_force, times), every id in ids { in_force.get(Int(id)) == true }
  claim wait_after(ids, links, scheduled, times) is none

  if ids.size > 0 {
    kept_connections_are_caught(ids[..ids.size - 1], links, in_force, scheduled, times)
  }
}

pub proof fn same_times_give_the_same_wait(
  ids: [LinkId],
  links: [Link],
  new_links: [Link],
  scheduled: [Int],
  before: [Int],
  after: [Int],
) {
  require every id in ids {
    new_links.get(Int(id)) == links.get(Int(id))
      and if links.get(Int(id)) is some(link) {
        after.get(Int(link.from)) == before.get(Int(link.from))
          and after.get(Int(link.to)) == before.get(Int(link.to))
      }
  }

  claim wait_after(ids, new_links, scheduled, after) == wait_after(ids, links, scheduled, before)

  if ids.size > 0 {
    same_times_give_the_same_wait(ids[..ids.size - 1], links, new_links, scheduled, before, after)
  }
}

// The planned train comes before every later service.
spec fn is_no_later(wait: Int?, other: Int?) -> Bool {
  if wait is some(seconds) { other is some(longer) and seconds <= longer } else { true }
}

// Whether each connection's arrival stays as it is, and its departure is no later.
pub spec fn only_leave_sooner(links: [Link], before: [Int], after: [Int]) -> Bool {
  every link in links {
    if link.kind is :connection(_) {
      after.get(Int(link.from)) == before.get(Int(link.from))
        and (after.get(Int(link.to)) else 0) <= (before.get(Int(link.to)) else 0)
    }
  }
}

pub proof fn leaving_sooner_shortens_no_wait(
  ids: [LinkId],
  links: [Link],
  scheduled: [Int],
  before: [Int],
  after: [Int],
) {
  require only_leave_sooner(links, before, after)
  claim is_no_later(
    wait_after(ids, links, scheduled, before),
    wait_after(ids, links, scheduled, after),
  )

  if ids.size > 0 {
    leaving_sooner_shortens_no_wait(ids[..ids.size - 1], links, scheduled, before, after)
  }
}

// Those who came to the connection at `start` on their planned train wait no longer than others.
pub proof fn planned_train_is_best(
  ids: [LinkId],
  start: Int,
  links: [Link],
  scheduled: [Int],
  times: [Int],
) {
  require 0 <= start <= ids.size
  claim is_no_later(
    wait_after(ids[start..], links, scheduled, times),
    wait_after(ids, links, scheduled, times),
  )

  if start < ids.size {
    planned_train_is_best(ids[..ids.size - 1], start, links, scheduled, times)
  }
}
