# Reviews

## 2027-01-08, after expected times (cdc9096)

**No bug found.**

### What was tried
All of it was through built programs that import the package.
- 9,000 random timetables with 25 updates each, against a new model in Python: times, moves, causes,
  itineraries, scores, rankings and refusals. They had many ties, reports before the first scheduled
  time, and numbers at the edges of 16, 30 and 32 bits and of the clock.
- 16 timetables of 60,000 events in three wide levels, against that model on 1, 3 and 8 threads.
- The made-up country with 300,000 journeys: every event expected on time, a day early and a day
  late, a million reports one at a time, rankings with up to half of the connections broken, and
  dropping and restoring every link. The slowest call took 1.4 s.
- Restoring 300,000 broken connections that share a destination (0.6 s), an empty timetable, the
  limits in the ticket's case 7, and README.md's three examples.

### For the owner to decide
These follow the written rules, but could mislead a dispatcher. Each starts from README.md's first
example. In 1 and 2 the express leaves 600 s late, so breaking the connection saves 14,400.

1. **Two connections between the same trains hide each other.** A `Transfer` has one destination, so
   it's natural to add a link for each group. Split the 20 people between two links of 180 s. The
   explanation still blames the connection, but the ranking is empty and each link scores a saving
   of 0. Dropping both saves 14,400. One link, with a `Journey` for the other group, ranks properly.
   Should such links be scored together?
2. **A feed's forecast of a knock-on delay can reverse the advice.** Pass on that the local is
   expected at Cole at 1,920, which is just what the package had worked out. Nothing moves, but
   breaking now scores as a loss of 27,600, and the explanation is only "reported". Expect it to
   leave Brook at 1,320 instead, and it stays 420 s late even once the express's delay is withdrawn.
   The ticket asks for this, but README.md says that a feed "can be passed on as it comes", with no
   warning. Should callers be told to leave out forecasts that only repeat a knock-on delay?
3. **The limits that are already accepted give no warning.** With the local leaving 600 s late, the
   passenger delay is 72,000. Dropping its run, as if to cancel it, makes that 0. Giving the
   `Transfer` the express's own arrival as its destination makes it 60,000. A journey that catches
   that local, but ends at an unrelated train's arrival, is accepted and ends 0 s late.

NOTES.md's open question did no harm when tried: the local, expected to leave at 800 and arrive at
1,400, keeps to 900 and 1,500.

## 2027-01-08, a second look (790b6f4)

**No bug found.**

### What was tried
All of it was in a project that adds the package with `stet add`, and is what the review above left.
- Whether history matters: 180,000 random updates to 3,000 timetables of up to 3,000 events, with
  long chains and busy events. 25,856 times, the same state was built afresh with its events
  shuffled, mostly on another clock. Times, passenger delays, rankings and a sample of explanations
  all matched. Each of the 24,777 deadlocks was a closed cycle with no event twice.
- Building the made-up country one link per update, in five orders (2.3 s at worst), and in one.
- That country with no slack at all, where one delay moves 485,000 events (17 ms). Its best and
  worst scores matched dropping the connection in a copy of the network, which left the original
  alone. Six rankings at once on one network all agreed.
- A million swaps of two trains, each undone, with reports and a broken connection. It didn't slow
  down, and memory grew only by the links that were added, from 96 to 131 MB.
- One chain of two million events: its explanation, the largest minimums and passenger counts, and a
  deadlock that spans it, both at loading and in an update. Each took under a second.
- The wording of refusals, deadlocks and itineraries, with the largest ids and times, and with names
  that are empty, aren't ASCII or hold a line break. Names are printed just as they're given.
- The importing project's `stet run`, `--dev` build, `stet test`, `stet prove deps` and
  `stet release`, and this project's demo and bench/day.stet.

### For the owner to decide
These follow the written rules. Each starts from README.md's first example.

1. **A train that has already left can be held in the past.** The feed says that the local left
   Brook at 900, which is passed on as an expected time. Later it says that the express got in at
   1,140. The package moves the local's departure to 1,320, counts 77,400, and advises that breaking
   the connection saves 14,400. Really the 20 people have missed it, which is 63,000. The caller has
   to drop a connection once its train has gone, and README.md doesn't say so. Should it, or should
   there be a way to report that an event has happened?
2. **Nothing says when a broken connection is worth holding again.** Break it with the express 600 s
   late, as the example does. Then the express is only 181 s late, so the 20 people miss the local
   by 1 s. The passenger delay is 42,050 and the ranking is empty, though restoring the connection
   makes it 6,170. `score_break` refuses a broken connection, so the caller has to try `:restore`.
   Should restoring be scored too?
3. **Two refusals are harder to act on than they could be.** A `Transfer` whose destination is a
   departure gives "the connection from event 1 to 2 mixes up arrivals and departures", though both
   of those events are right, and the destination isn't mentioned. And in the made-up country, with
   one link the wrong way round, `Network.new` showed a cycle of up to twice the length that `apply`
   showed for the same link (40 steps against 20).
