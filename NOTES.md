# Notes

## Open questions about the spec
- **May a train arrive early?** The spec only forbids early departures, and wants every time to be
  the earliest possible. So a train with time to spare arrives early. That earns no credit against
  the passenger delay.
- **What is "total passenger delay"?** Here it's the seconds that each passenger is late at the end
  of their journey, added up.
- **What does a missed connection cost?** The spec doesn't say, and has no passenger routing. Here
  each connection says how often its onward service runs. Those who miss it take the first later
  one that they can reach, which is assumed to be on time. So if the line ahead is blocked, missing
  a train looks better than catching it. The later one could instead be as late as the one missed.
- **Should a score count those who change trains twice?** Here each passenger is in one `Transfer`,
  their last. So breaking their first connection seems to cost them nothing, and can score as a
  saving though it strands them. Counting them needs each group's whole journey.
- **Must the onward train lead to a `Transfer`'s destination?** Here any arrival is accepted, so a
  wrong id gives a wrong passenger delay. It could be checked against the train's name or its links.
- **How is a train canceled?** The spec has no cancellations. Dropping a run isn't one: its arrival
  and its passengers then count as on time, unless something else holds them.
- **Who decides the order of trains on a track?** The caller does, with track-clearing links. The
  package never reorders trains, or breaks a connection, by itself.
- **How wide must a level be for threads to share it?** The spec says that threads can settle a
  level together. Here they do from 8,192 events, since they made narrower levels slower. The
  benchmark's national timetable has none that wide. It's `wide_level` in src/times.stet.

## Rules that must always hold
1. No train departs early.
2. Every time is the earliest that satisfies all its constraints: no minimum time is cut short, and
   no train waits for nothing.
3. After any update, the times and the passenger delay are what a full recomputation gives, at any
   thread count.
4. An ordering that makes trains wait on each other forever is rejected, with a real cycle shown.
   No other ordering is, and a rejected update changes nothing.
5. The explanation of a late arrival is a true chain of causes, which accounts for all of its delay.
6. The score for breaking a connection is exactly what breaking it would do.
7. An update works out the time again only for the events that it touches, and those that wait for
   an event that moved.

## Other rules
- An arrival with no run leading to it is of a train from outside the timetable, and is never early.
  Dropping an arrival's run makes it one of those.
- A cycle is a deadlock even if all of its minimum times are 0.
- Dropping a link that's already dropped, or restoring one that's in force, does nothing.
- A dropped link keeps its id, and so still counts toward the limit of 2^29 links.
- Links get their ids in order, so a change may name one that the same update added before it. The
  ids in a rejected update are used again.
- If several causes tie for an event's time, the one that's named is its own reported delay, or else
  the link with the lowest id.
- An update lists each move after any that it waits for. Beyond that their order isn't promised, nor
  is which cycle is shown if there are several, though neither depends on the number of threads.
