// Whether to hold a connection or break it.

part of network

// How many connections a thread takes at once.
const scores_per_batch = 64

pub data Score {
  // The one that was asked about. In a ranking it's the first of `breaks`.
  connection: LinkId,
  // The connections to drop, in order of id: that one, and any that are tied to it.
  breaks: List<LinkId>,
  // The whole network's passenger delay either way, in passenger-seconds.
  if_held: i128,
  if_broken: i128,
  // How many events would happen sooner.
  events_freed: Size,
  // How many passengers, of transfers and of journeys, catch one of them now and would then miss
  // it.
  left_behind: Int,
}

// Whether it names the right connections, and is what a full recomputation gives, with them and
// without them.
spec fn Score.is_exact(self, situation: Situation, times: [Int]) -> Bool {
  opaque
  situation.is_connection_in_force(@connection)
    and @breaks == situation.group_of(@connection, times)
    and @if_held == situation.passenger_delay(times)
    and every after: List<Int> {
      broken = situation.without(@breaks)
      if broken.has_times(after) {
        @if_broken == broken.passenger_delay(after)
          and @events_freed == moved_count(times, after)
          and @left_behind == situation.left_behind(@breaks, times, after)
      }
    }
}

// Whether these score each group of tied connections whose breaking would move an event, once and
// under its lowest id, and nothing else.
spec fn Situation.is_ranking(self, scores: [Score], times: [Int]) -> Bool {
  (every score in scores {
    score.is_exact(self, times)
      and score.events_freed > 0
      and @heads_a_group(score.connection, times)
  })
    and scores.all_distinct(score => score.connection)
    and every id: LinkId {
      if @is_connection_in_force(id) {
        scores.any(score => score.breaks.has(id)) or @frees_nothing(id, times)
      }
    }
}

// The passenger-seconds that breaking the connections saves. It's negative if holding is better.
pub fn Score.saving(self) -> i128 { @if_held - @if_broken }

// What dropping a connection that's in force would do, along with any that are tied to it, if
// nothing else changed. Connections are tied if each one's passengers are ready just as the same
// departure now leaves.
pub fn Network.score_break(self, connection: LinkId) -> Score fails Invalid {
  claim succeeds == @situation().is_connection_in_force(connection)
  claim if succeeds {
    result.connection == connection and result.is_exact(@situation(), @all_times())
  }

  if Int(connection) >= @links.count() { fail Invalid.unknown_link(connection) }
  if not @links.is_connection(connection) or not @is_in_force(connection) {
    fail Invalid.not_a_held_connection(connection)
  }

  if not @is_tight(@links.span(connection)) {
    proof slack_changes_nothing(self, connection)
    total = @passenger_delay()
    return Score {
      connection,
      breaks: [connection],
      if_held: total,
      if_broken: total,
      events_freed: 0,
      left_behind: 0,
    }
  }

  var trial = Trial.new(@times.board)
  @score(connection, edit trial)
}

// Scores each connection that's keeping a train waiting, on all cores, and puts the greatest saving
// first. Tied connections share one score. Each score supposes that the others' connections are
// held, so savings don't add up.
pub fn Network.rank_breaks(self) -> List<Score> {
  spec situation = @situation()
  spec times = @all_times()

  claim situation.is_ranking(result, times)
  claim every at in 1..result.size {
    (better, worse) = (result[at - 1], result[at])
    better.if_broken < worse.if_broken
      or (better.if_broken == worse.if_broken and better.connection <= worse.connection)
  }

  // A connection frees part of what one before it in the chain does, which may still be cached.
  var heads = @heads_of_groups()
  heads.sort_by_int(id => @graph.levels[@links.span(id).to])
  prove every id: LinkId { heads.has(id) == situation.heads_a_group(id, times) }

  batches = parallel.filled_by(heads.size.ceil_div(scores_per_batch), k => {
    @score_each(heads.chunk_up_to(k, scores_per_batch))
  })

  var scores = batches.flatten()
  proof batches_join_up(batches, heads, batches.size)
  prove scores.all_distinct(score => score.connection)

  // Every group has been scored, and those that aren't kept free nothing, as something else holds
  // their train just as long.
  prove every at, id in heads { scores.any(score => score.connection == id) } by {
    prove batches[at / scores_per_batch].get(at % scores_per_batch)?.connection == id
  }

  prove every score in scores {
    score.events_freed > 0 or situation.frees_nothing(score.connection, times)
  }

  // This only makes the proof quicker.
  prove every score in scores { score.is_exact(situation, times) }
  scores.retain(score => score.events_freed > 0)
  scores.sort_by(score => (score.if_broken, score.connection))
  proof heads_stand_for_all(self, scores)
  scores
}

// For each departure that connections keep waiting, the one with the lowest id.
fn Network.heads_of_groups(self) -> List<LinkId> {
  spec situation = @situation()
  spec times = @all_times()

  claim every id: LinkId { result.has(id) == situation.heads_a_group(id, times) }
  claim result.all_distinct(id => id)

  var heads = List<LinkId>(), by_departure = Map<u32, LinkId>()
  for at, connection in @links.connections {
    invariant every id: LinkId {
      heads.has(id)
        == (situation.heads_a_group(id, times)
          and @links.connections[..at].any(done => done.id == id))
    }

    invariant heads.all_distinct(id => id)
    invariant every event, id in by_departure {
      situation.keeps_waiting(id, times)
        and situation.leads_to(id, EventId(event))
        and heads.has(id)
    }

    invariant every done in @links.connections[..at] {
      if situation.keeps_waiting(done.id, times) {
        by_departure.has(u32(@links.all[Int(done.id)].to))
      }
    }

    id = connection.id
    prove every done in @links.connections[..at] { done.id < id }
    prove every lower: LinkId {
      if lower < id and situation.is_connection_in_force(lower) {
        @links.connections[..at].any(done => done.id == lower)
      }
    }

    if not @is_in_force(id) { continue }
    link = @links.span(id)
    if not @is_tight(link) { continue }
    first = by_departure.get_or_insert(link.to, id)
    if first == id { heads.push(id) }
  }

  heads
}

// Whether a link's events are exactly its minimum apart. It may be of any kind, or dropped, so it
// keeps a train waiting only if it's also a connection in force.
inline fn Network.is_tight(self, link: Span) -> Bool {
  @times.board.time(link.from) + link.minimum == @times.board.time(link.to)
}

fn Network.score_each(self, connections: [LinkId]) -> List<Score> {
  proved require every id in connections { @situation().keeps_waiting(id, @all_times()) }
  claim result.size == connections.size
    and every at, score in result { score.connection == connections[at] }
  claim every score in result {
    score.is_exact(@situation(), @all_times())
      and (score.events_freed > 0 or @situation().frees_nothing(score.connection, @all_times()))
  }

  var trial = Trial.new(@times.board), scores = List<Score>()
  for at, connection in connections {
    invariant scores.size == at
      and every done, score in scores { score.connection == connections[done] }

    scores.push(@score(connection, edit trial))
  }

  scores
}

// The connections that keep a departure waiting, in order of id.
fn Network.tied_at(self, event: u32) -> List<LinkId> {
  spec situation = @situation()
  spec times = @all_times()
  spec arcs = @graph.nodes.waits[event]

  proved require event < @events.size
  claim every id: LinkId {
    result.has(id)
      == (situation.keeps_waiting(id, times) and situation.leads_to(id, EventId(event)))
  }

  claim are_ascending(result)

  proof waits_are_links(@graph, @links, event)
  proof waits_differ(@graph, event)
  var tied = List<LinkId>()
  for at in 0..@graph.nodes.wait_count(event) {
    invariant every id: LinkId {
      tied.has(id)
        == (situation.keeps_waiting(id, times) and arcs[..at].any(done => done.link == id))
    }

    invariant tied.all_distinct(id => id)

    arc = @graph.nodes.wait_at(event, at)
    link = Span { from: arc.event, to: event, minimum: arc.minimum }
    if @is_tight(link) and @links.is_connection(arc.link) { tied.push(arc.link) }
  }

  tied.sort()
  tied
}

fn Network.score(self, connection: LinkId, edit trial: Trial) -> Score {
  proved require @situation().keeps_waiting(connection, @all_times()),
    trial.is_ready_for(@times.board)
  claim trial.is_ready_for(@times.board)
  claim result.connection == connection and result.is_exact(@situation(), @all_times())
  claim result.events_freed > 0 or @situation().frees_nothing(connection, @all_times())

  departure = @links.span(connection).to
  breaks = @tied_at(departure)
  proof is_the_group(@situation(), breaks, connection, @all_times())
  proof connection_can_be_tried(self, connection)
  trial.run(breaks, departure, @graph, @times.board)
  proof trial_has_the_times(self, breaks, connection, trial.times)
  prove trial.freed_count > 0 or trial.times == @all_times()
  prove trial.freed_count > 0 or @situation().frees_nothing(connection, @all_times())
  proof minimums_are_kept(@graph, @links, @times.board.times)
  proof parts_add_up(self, trial.times)
  proof left_behind_adds_up(self, breaks, trial.times)
  tally = @tally.after_breaking(
    breaks,
    trial.effects,
    @links,
    @graph.nodes,
    event => trial.time(event, @times.board),
    @times.board.times,
    trial.times,
  )

  journeys = @journeys.after_breaking(breaks, trial, @links, @graph.nodes, @times.board)
  Score {
    connection,
    breaks,
    if_held: @passenger_delay(),
    if_broken: tally.delay + journeys.delay,
    events_freed: trial.freed_count,
    left_behind: tally.left_behind + journeys.left_behind,
  }
}
