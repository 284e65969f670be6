# Notes

## Open questions about the spec
None.

## Rules that must always hold
1. No train departs early.
2. Every time is the earliest that satisfies all its constraints: no minimum time is cut short, and
   no train waits for nothing.
3. After any update, the times and the passenger delay are what a full recomputation gives, at any
   thread count. The passenger delay agrees with what each journey's lookup says.
4. An ordering that makes trains wait on each other forever is rejected, with a real cycle shown.
   No other ordering is, and a rejected update changes nothing.
5. The explanation of a late arrival is a true chain of causes, which accounts for all of its delay.
6. A score is exactly what dropping the connections that it names would do.
7. An update works out the time again only for the events that it touches, and those that wait for
   an event that moved.
8. Nobody who misses a connection counts as less late than the arrival that is their destination.
9. Missing a connection never gets anyone to their destination sooner than catching it would have,
   if the trains run at the same times.
10. Times, moves, explanations of events, deadlocks and which connections are ranked don't depend on
    journeys.
11. No event happens before the time that its standing report gives.
12. If breaking the connections that hold a train would let it leave sooner, the ranking has them,
    once.

## Other rules
The owner has decided these:
- What a missed connection costs, that a transfer's destination may be any arrival, that a transfer
  counts its passengers at one connection, and that there are no cancellations. README.md gives
  each, under Calls and Limits.
- Which journeys are refused, how late their passengers are, whom a score leaves behind, and that
  passengers never change route. README.md gives each, under Journeys and Limits.
- Which connections are tied, and how they're scored and ranked. README.md gives that, under Tied
  connections and Limits.
- Ranking 300,000 connections that are all tied takes under two seconds.
- With 300,000 journeys of two or three changes in the made-up country, a typical delay or score
  takes under a millisecond.
- What an expected time does, how reports replace each other, and which times are refused.
  README.md gives each, under Calls and Expected times.
- A connection whose destination isn't an arrival is refused with its ends and its destination
  named. If its ends are wrong too, it's refused for those.
- A departure that's expected early still waits for its scheduled time. The report is accepted, and
  replaces any other.
- Every report is taken as a cause, the package doesn't know what has already happened, and it never
  reconsiders a broken connection. README.md says what the caller does about each, under Limits.
- An arrival may be early, and earns no credit for it.
- Passenger delay is counted at the journey's end.
- The caller decides the order of trains on a track, with track-clearing links. The package never
  reorders trains, or breaks a connection, by itself.
- Threads share a level only where that's faster. That's from 8,192 events, which is `wide_level` in
  src/times.stet.
- The three slow cases in README.md are accepted, and so is the wording of rule 7.

These are the package's own choices:
- An arrival with no run leading to it is of a train from outside the timetable, and is early only
  if it's reported so. Dropping an arrival's run makes it one of those.
- An expected time that's too far from the schedule refuses its update, even if a later change in
  that update would replace it.
- A cycle is a deadlock even if all of its minimum times are 0.
- Dropping a link that's already dropped, or restoring one that's in force, does nothing.
- A dropped link keeps its id, and so still counts toward the limit of 2^29 links.
- Links get their ids in order, so a change may name one that the same update added before it. The
  ids in a rejected update are used again.
- A journey of nobody can still be looked up, and counts toward the limit of 2^29 journeys. The
  journey ids in a rejected update are used again too.
- A journey's lookup gives a delay of 0 if its passengers are early. They may be ready early at a
  connection, but only off their planned train.
- Those whom a score leaves behind miss a connection that it names, even if they'd end up no later
  for it.
- If several causes tie for an event's time, the one that's named is its own report or schedule, or
  else the link with the lowest id.
- An update lists each move after any that it waits for. Beyond that their order isn't promised, nor
  is which cycle is shown if there are several, though neither depends on the number of threads.
