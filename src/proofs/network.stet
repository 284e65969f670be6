// Lemmas and invariants for network.stet and its parts.

part of network

proof fn changed_links_suit(links: [Link], changes: [Change], events: [Event]) {
  require every link in links { suits(link, events) }
  require every change in changes {
    if change is :add(link) { suits(link, events) }
  }

  claim every link in links_after(links, changes) { suits(link, events) }

  if changes.size > 0 {
    changed_links_suit(links, changes[..changes.size - 1], events)
  }
}
