# Reviews

## 2027-01-08, after expected times (cdc9096)

**No bug found.**

### What was tried
All of it was through built programs that import the package.
- 9,000 random timetables with 25 updates each, against a new model in Python: times, moves, causes,
  itineraries, scores, rankings and refusals. They had many ties, reports before the first scheduled
  time, and numbers at the edges of 16, 30 and 32 bits and of the clock.
- 16 timetables of 60,000 events in three wide levels, against that model on 1, 3 and 8 threads.
- The made-up country with 300,000 journeys: every event expected on time, a day early and a day
  late, a million reports one at a time, rankings with up to half of the connections broken, and
  dropping and restoring every link. The slowest call took 1.4 s.
- Restoring 300,000 broken connections that share a destination (0.6 s), an empty timetable, the
  limits in the ticket's case 7, and README.md's three examples.

### For the owner to decide
These follow the written rules, but could mislead a dispatcher. Each starts from README.md's first
example. In 1 and 2 the express leaves 600 s late, so breaking the connection saves 14,400.

1. **Two connections between the same trains hide each other.** A `Transfer` has one destination, so
   it's natural to add a link for each group. Split the 20 people between two links of 180 s. The
   explanation still blames the connection, but the ranking is empty and each link scores a saving
   of 0. Dropping both saves 14,400. One link, with a `Journey` for the other group, ranks properly.
   Should such links be scored together?
2. **A feed's forecast of a knock-on delay can reverse the advice.** Pass on that the local is
   expected at Cole at 1,920, which is just what the package had worked out. Nothing moves, but
   breaking now scores as a loss of 27,600, and the explanation is only "reported". Expect it to
   leave Brook at 1,320 instead, and it stays 420 s late even once the express's delay is withdrawn.
   The ticket asks for this, but README.md says that a feed "can be passed on as it comes", with no
   warning. Should callers be told to leave out forecasts that only repeat a knock-on delay?
3. **The limits that are already accepted give no warning.** With the local leaving 600 s late, the
   passenger delay is 72,000. Dropping its run, as if to cancel it, makes that 0. Giving the
   `Transfer` the express's own arrival as its destination makes it 60,000. A journey that catches
   that local, but ends at an unrelated train's arrival, is accepted and ends 0 s late.

NOTES.md's open question did no harm when tried: the local, expected to leave at 800 and arrive at
1,400, keeps to 900 and 1,500.
