# Notes

## Rules that must always hold
1. Every time is the earliest that satisfies all its constraints. No train departs early, no event
   happens before the time that its standing report gives, no minimum time is cut short, and no
   train waits for nothing.
2. After any update, the times and the passenger delay are what a full recomputation gives, at any
   thread count. The passenger delay agrees with what each journey's lookup says.
3. An ordering that makes trains wait on each other forever is rejected, with a real cycle shown.
   No other ordering is, and a rejected update changes nothing.
4. An update works out the time again only for the events that it touches, and those that wait for
   an event that moved.
5. The explanation of a late arrival is a true chain of causes, which accounts for all of its delay.
6. A score is exactly what dropping the connections that it names would do.
7. If breaking the connections that hold a train would let it leave sooner, the ranking has them,
   once.
8. Missing a connection never helps anyone. They count as no less late than the arrival that is
   their destination, and get there no sooner than catching it would have got them, if the trains
   run at the same times.
9. Times, moves, explanations of events, deadlocks and which connections are ranked don't depend on
   journeys.

## Other rules
The owner has decided these:
- With 300,000 journeys of two or three changes in the made-up country, a typical delay or score
  takes under a millisecond.
- A connection whose destination isn't an arrival is refused with its ends and its destination
  named. If its ends are wrong too, it's refused for those.

These are the package's own choices:
- Dropping an arrival's run makes it the arrival of a train from outside the timetable, which is
  early only if it's reported so.
- An expected time that's too far from the schedule refuses its update, even if a later change in
  that update would replace it.
- A cycle is a deadlock even if all of its minimum times are 0.
- Dropping a link that's already dropped, or restoring one that's in force, does nothing.
- A dropped link keeps its id, and a journey of nobody can still be looked up. Each still counts
  toward its limit of 2^29.
- Links get their ids in order, so a change may name one that the same update added before it. The
  link and journey ids in a rejected update are used again.
- A journey's lookup gives a delay of 0 if its passengers are early. They may be ready early at a
  connection, but only off their planned train.
- Those whom a score leaves behind miss a connection that it names, even if they'd end up no later
  for it.
- If several causes tie for an event's time, the one that's named is its own report or schedule, or
  else the link with the lowest id.
- An update lists each move after any that it waits for. Beyond that their order isn't promised, nor
  is which cycle is shown if there are several, though neither depends on the number of threads.
