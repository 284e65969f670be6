# Notes

## Open questions about the spec
None.

## Rules that must always hold
1. No train departs early.
2. Every time is the earliest that satisfies all its constraints: no minimum time is cut short, and
   no train waits for nothing.
3. After any update, the times and the passenger delay are what a full recomputation gives, at any
   thread count.
4. An ordering that makes trains wait on each other forever is rejected, with a real cycle shown.
   No other ordering is, and a rejected update changes nothing.
5. The explanation of a late arrival is a true chain of causes, which accounts for all of its delay.
6. The score for breaking a connection is exactly what breaking it would do.
7. An update works out the time again only for the events that it touches, and those that wait for
   an event that moved.
8. Nobody who misses a connection counts as less late than the arrival that is their destination.

## Other rules
The owner has decided these:
- What a missed connection costs, that a transfer's destination may be any arrival, that a transfer
  counts its passengers at one connection, and that there are no cancellations. README.md gives
  each, under Calls and Limits.
- An arrival may be early, and earns no credit for it.
- Passenger delay is counted at the journey's end.
- The caller decides the order of trains on a track, with track-clearing links. The package never
  reorders trains, or breaks a connection, by itself.
- Threads share a level only where that's faster. That's from 8,192 events, which is `wide_level` in
  src/times.stet.
- The three slow cases in README.md are accepted, and so is the wording of rule 7.

These are the package's own choices:
- An arrival with no run leading to it is of a train from outside the timetable, and is never early.
  Dropping an arrival's run makes it one of those.
- A cycle is a deadlock even if all of its minimum times are 0.
- Dropping a link that's already dropped, or restoring one that's in force, does nothing.
- A dropped link keeps its id, and so still counts toward the limit of 2^29 links.
- Links get their ids in order, so a change may name one that the same update added before it. The
  ids in a rejected update are used again.
- If several causes tie for an event's time, the one that's named is its own reported delay, or else
  the link with the lowest id.
- An update lists each move after any that it waits for. Beyond that their order isn't promised, nor
  is which cycle is shown if there are several, though neither depends on the number of threads.
