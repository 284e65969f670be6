// Makes up a day's updates and questions for the made-up country, and times the answers.

import knockon { Change, Deadlock, EventId, Link, LinkId, Network, Timetable, Update }
import random
import ./country { headway }

pub table Job | title: Str {
  load        | "load"
  delay       | "one delay"
  swap        | "two trains swap"
  connection  | "a connection"
  running     | "a running time"
  reports     | "100 reports"
  storm       | "a storm"
  explain     | "explain"
  score       | "score"
  rank        | "rank"
}

// `events` are those that moved, were freed or were in a chain.
type Cost { calls: Int = 0, events: Int = 0, time: Duration = 0s }

// The links that order a run among those on its track. Each is for entering the track, and the next
// id is for leaving it.
type Neighbors { ahead: LinkId? = none, behind: LinkId? = none }

pub type Dispatcher {
  rng: random.Rng,
  line_count: Size,
  event_count: Size,
  // By run, which is half of its departure's id.
  neighbors: List<Neighbors>,
  runs: List<LinkId> = [],
  connections: List<LinkId> = [],
  broken: List<LinkId> = [],
  standing: List<EventId> = [],
  last_late_arrival: EventId = 1,
  costs: List<Cost>,
  rejected: Int = 0,
  digest: Int = 0,
}

pub fn Dispatcher.new(timetable: Timetable, line_count: Size) -> Dispatcher {
  var dispatcher = Dispatcher {
    rng: random.new(4),
    line_count,
    event_count: timetable.events.size,
    neighbors: List.filled(timetable.events.size / 2, Neighbors {}),
    costs: List.filled(Job.all.size, Cost {}),
  }

  for at, link in timetable.links {
    id = LinkId(u32(at))
    match link.kind {
      :run => dispatcher.runs.push(id)
      :connection(_) => dispatcher.connections.push(id)
      :clearing => dispatcher.note_order(id, link)
      :stop | :turnaround => {}
    }
  }

  dispatcher
}

fn Dispatcher.note_order(edit self, id: LinkId, link: Link) {
  if Int(link.from) % 2 == 1 { return }
  @neighbors[Int(link.from) / 2].behind = id
  @neighbors[Int(link.to) / 2].ahead = id
}

pub fn Dispatcher.work(edit self, edit network: Network, update_count: Size) {
  _ = @apply(edit network, :reports, List.filled_by(3 * @line_count, _ => @new_report()))
  var storm = List<Change>()
  for turn in 1..=update_count {
    match @rng.below(100) {
      0 => @swap_trains(edit network)
      1 => _ = @apply(edit network, :connection, [@break_or_restore()])
      2 => _ = @apply(edit network, :running, [@new_running_time(network)])
      3 => _ = @apply(edit network, :reports, List.filled_by(100, _ => @next_report()))
      else => _ = @apply(edit network, :delay, [@next_report()])
    }

    if turn % 10 == 0 { @ask(network) }
    if turn % (update_count / 10) == 0 { @rank(network) }

    // Each storm lasts for a thousandth of the day.
    since_storm = (turn + update_count / 8) % (update_count / 5)
    if since_storm == 0 {
      storm = List.filled_by(10 * @line_count, _ => :delay(@any_event(), @up_to(3600)))
      _ = @apply(edit network, :storm, storm)
    } else if since_storm == update_count / 1000 {
      _ = @apply(edit network, :storm, storm.map(country.withdrawal))
    }
  }
}

fn Dispatcher.any_event(edit self) -> EventId { EventId(u32(@rng.below(@event_count))) }

fn Dispatcher.up_to(edit self, longest: Int) -> u32 { u32(1 + @rng.below(longest)) }

fn Dispatcher.new_report(edit self) -> Change {
  event = @any_event()
  @standing.push(event)
  :delay(event, @up_to(1800))
}

// A third are revisions, and the rest keep about three delays standing for each line.
fn Dispatcher.next_report(edit self) -> Change {
  if @standing.is_empty() { return @new_report() }
  at = @rng.below(@standing.size)
  if @rng.below(3) == 0 { return :delay(@standing[at], @up_to(1800)) }
  if @rng.below(6 * @line_count) >= @standing.size { return @new_report() }
  :delay(@standing.swap_remove(at), 0)
}

fn Dispatcher.break_or_restore(edit self) -> Change {
  if not @broken.is_empty() and @rng.below(3) == 0 {
    id = @broken.swap_remove(@rng.below(@broken.size))
    @connections.push(id)
    return :restore(id)
  }

  id = @connections.swap_remove(@rng.below(@connections.size))
  @broken.push(id)
  :drop(id)
}

fn Dispatcher.new_running_time(edit self, network: Network) -> Change {
  id = @runs[@rng.below(@runs.size)]
  :set_minimum(id, network.link(id).minimum * u32(90 + @rng.below(60)) / 100)
}

// Lets some train go ahead of the one before it on one track, and relinks the trains around them.
fn Dispatcher.swap_trains(edit self, edit network: Network) {
  between = @neighbors[@rng.below(@neighbors.size)].behind else return
  Link { from: first, to: second, .. } = network.link(between)
  var dropped = [between].list(), added = [clearing(second, first, headway)].list()
  if @neighbors[Int(first) / 2].ahead is some(id) {
    dropped.push(id)
    added.push(Link { ..network.link(id), to: second })
  }

  if @neighbors[Int(second) / 2].behind is some(id) {
    dropped.push(id)
    added.push(Link { ..network.link(id), from: first })
  }

  var changes = List<Change>()
  for id in dropped { changes.extend([:drop(id), :drop(id + 1)]) }
  for link in added {
    changes.extend([:add(link), :add(clearing(link.from + 1, link.to + 1, link.minimum))])
  }

  ids = @apply(edit network, :swap, changes) else return
  for event in [first, second] { @neighbors[Int(event) / 2] = Neighbors {} }
  for id in ids { @note_order(id, network.link(id)) }
}

fn clearing(from: EventId, to: EventId, minimum: u32) -> Link {
  Link { from, to, minimum, kind: :clearing }
}

// Returns the links that were added, or none for a deadlock.
fn Dispatcher.apply(
  edit self,
  edit network: Network,
  job: Job,
  changes: [Change],
) -> List<LinkId>? {
  start = Clock.monotonic()
  update = network.apply(changes) catch e {
    if e is not Deadlock(_) { panic("{e}") }
    @charge(job, start, 0)
    @rejected += 1
    return none
  }

  @charge(job, start, update.moves.size)
  @read_moves(update, network)
  take update.added
}

// The digest doesn't depend on the order of the moves, since independent events may come in any.
fn Dispatcher.read_moves(edit self, update: Update, network: Network) {
  var sum = 0, latest = 0, latest_time = Int.min_value()
  for move in update.moves {
    link = move.held_by.map(id => Int(id)) else -1
    sum = sum +% (Int(move.event) *% 0x9e37_79b9 +% move.before) *% (move.after *% 31 +% link)
    if Int(move.event) % 2 == 1 and (move.after, Int(move.event)) > (latest_time, latest) {
      (latest_time, latest) = (move.after, Int(move.event))
    }
  }

  if latest > 0 and network.delay(EventId(u32(latest))) > 0 {
    @last_late_arrival = EventId(u32(latest))
  }

  @mix(sum)
  @mix(Int(update.passenger_delay))
}

// Scores the last connection in a late arrival's chain, or any if the chain has none.
fn Dispatcher.ask(edit self, network: Network) {
  var start = Clock.monotonic()
  steps = network.explain(@last_late_arrival)
  @charge(:explain, start, steps.size)

  var connection = @connections[@rng.below(@connections.size)]
  for step in steps {
    @mix(step.added)
    if step.held_by is some(id) and network.link(id).kind is :connection(_) { connection = id }
  }

  start = Clock.monotonic()
  score = network.score_break(connection) catch e { panic("{e}") }
  @charge(:score, start, score.events_freed)
  @mix(Int(score.if_broken) + score.events_freed)
}

fn Dispatcher.rank(edit self, network: Network) {
  start = Clock.monotonic()
  scores = network.rank_breaks()
  @charge(:rank, start, scores.sum(score => score.events_freed))
  for score in scores {
    @mix(Int(score.if_broken) + score.events_freed + Int(score.connection))
  }
}

fn Dispatcher.mix(edit self, number: Int) { @digest = (@digest ^ number) *% 0x100_0000_01b3 }

pub fn Dispatcher.charge(edit self, job: Job, start: MonotonicTime, events: Int) {
  edit cost = @costs[Int(job)]
  cost.time += Clock.monotonic() - start
  cost.calls += 1
  cost.events += events
}

pub fn Dispatcher.report(self) {
  var total = 0s
  for job in Job.all {
    cost = @costs[Int(job)]
    total += cost.time
    Console.print("{job.title}: {cost.time.ms()} ms for {cost.calls} calls, {cost.events} events")
  }

  Console.print("in all: {total.ms()} ms")
  Console.print("{@rejected} swaps rejected, {@standing.size} delays standing, digest {@digest}")
}
