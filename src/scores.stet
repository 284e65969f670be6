// Whether to hold a connection or break it.

part of network

// How many connections a thread takes at once.
const scores_per_batch = 64

pub data Score {
  connection: LinkId,
  // The whole network's passenger delay either way, in passenger-seconds.
  if_held: i128,
  if_broken: i128,
  // How many events would happen sooner.
  events_freed: Size,
  // How many passengers, of its transfer and of journeys, catch it now and would then miss it.
  left_behind: Int,
}

// Whether it's what a full recomputation gives, with the connection and without it.
spec fn Score.is_exact(self, situation: Situation, times: [Int]) -> Bool {
  opaque
  situation.holds(@connection)
    and @if_held == situation.passenger_delay(times)
    and every after: List<Int> {
      broken = situation.without(@connection)
      if broken.has_times(after) {
        @if_broken == broken.passenger_delay(after)
          and @events_freed == moved_count(times, after)
          and @left_behind == situation.left_behind(@connection, times, after)
      }
    }
}

// The passenger-seconds that breaking the connection saves. It's negative if holding is better.
pub fn Score.saving(self) -> i128 { @if_held - @if_broken }

// What dropping a connection that's in force would do, if nothing else changed.
pub fn Network.score_break(self, connection: LinkId) -> Score fails Invalid {
  claim succeeds == @situation().holds(connection)
  claim if succeeds {
    result.connection == connection and result.is_exact(@situation(), @all_times())
  }

  if Int(connection) >= @links.count() { fail Invalid.unknown_link(connection) }
  if not @links.is_connection(connection) or not @is_in_force(connection) {
    fail Invalid.not_a_held_connection(connection)
  }

  if not @keeps_waiting(@links.span(connection)) {
    proof slack_changes_nothing(self, connection)
    total = @passenger_delay()
    return Score { connection, if_held: total, if_broken: total, events_freed: 0, left_behind: 0 }
  }

  var trial = Trial.new(@times.board)
  @score(connection, edit trial)
}

// Scores each connection that's keeping a train waiting, on all cores, and puts the greatest saving
// first. Each score supposes that the others are held, so savings don't add up.
pub fn Network.rank_breaks(self) -> List<Score> {
  claim every score in result {
    score.is_exact(@situation(), @all_times()) and score.events_freed > 0
  }

  claim result.all_distinct(score => score.connection)
  claim every at in 1..result.size {
    (better, worse) = (result[at - 1], result[at])
    better.if_broken < worse.if_broken
      or (better.if_broken == worse.if_broken and better.connection <= worse.connection)
  }

  claim every id: LinkId {
    if @situation().holds(id) {
      result.any(score => score.connection == id) or @situation().frees_nothing(id, @all_times())
    }
  }

  // If several connections hold an event, breaking one frees nothing. Scoring the first shows that,
  // and scoring each would go through the event's links again and again.
  var holding = List<LinkId>(), first_holders = Map<u32, LinkId>()
  for at, connection in @links.connections {
    invariant every done in @links.connections[..at] {
      if @situation().holds(done.id) {
        holding.has(done.id) or @situation().frees_nothing(done.id, @all_times())
      }
    }

    invariant every id in holding { @situation().holds(id) }
    invariant holding.all_distinct(id => id)
    invariant every id in holding { @links.connections[..at].any(done => done.id == id) }
    invariant every event, id in first_holders { @situation().is_held_by(id, event, @all_times()) }

    id = connection.id
    if not @is_in_force(id) { continue }
    link = @links.span(id)
    if not @keeps_waiting(link) {
      proof slack_changes_nothing(self, id)
      continue
    }

    first = first_holders.get_or_insert(link.to, id)
    if first == id { holding.push(id) }
    proof if first != id { tie_changes_nothing(self, id, first) }
  }

  // A connection frees part of what one before it in the chain does, which may still be cached.
  holding.sort_by_int(id => @graph.levels[@links.span(id).to])
  prove every id: LinkId {
    if @situation().holds(id) {
      holding.has(id) or @situation().frees_nothing(id, @all_times())
    }
  }

  batches = parallel.filled_by(holding.size.ceil_div(scores_per_batch), k => {
    @score_each(holding.chunk_up_to(k, scores_per_batch))
  })

  var scores = batches.flatten()
  proof batches_join_up(batches, holding, batches.size)
  prove scores.all_distinct(score => score.connection)
  prove every at, id in holding { scores.any(score => score.connection == id) } by {
    prove batches[at / scores_per_batch].get(at % scores_per_batch)?.connection == id
  }

  prove every score in scores {
    score.events_freed > 0 or @situation().frees_nothing(score.connection, @all_times())
  }

  spec all = scores
  scores.retain(score => score.events_freed > 0)
  scores.sort_by(score => (score.if_broken, score.connection))
  prove every score in all { score.events_freed == 0 or scores.has(score) }
  scores
}

// Something else may hold the train just as long, which only scoring it shows.
fn Network.keeps_waiting(self, link: Span) -> Bool {
  @times.board.time(link.from) + link.minimum == @times.board.time(link.to)
}

fn Network.score_each(self, connections: [LinkId]) -> List<Score> {
  proved require every id in connections { @situation().holds(id) }
  claim result.size == connections.size
    and every at, score in result { score.connection == connections[at] }
  claim every score in result { score.is_exact(@situation(), @all_times()) }

  var trial = Trial.new(@times.board), scores = List<Score>()
  for at, connection in connections {
    invariant scores.size == at
      and every done, score in scores { score.connection == connections[done] }

    scores.push(@score(connection, edit trial))
  }

  scores
}

fn Network.score(self, connection: LinkId, edit trial: Trial) -> Score {
  proved require @situation().holds(connection), trial.is_ready_for(@times.board)
  claim trial.is_ready_for(@times.board)
  claim result.connection == connection and result.is_exact(@situation(), @all_times())

  trial.run(connection, @links.span(connection).to, @graph, @times.board)
  proof trial_has_the_times(self, connection, trial.times)
  proof minimums_are_kept(@graph, @links, @times.board.times)
  proof parts_add_up(self, trial.times)
  total = @tally.total_without(
    connection,
    trial.effects,
    @links,
    @graph.nodes,
    event => trial.time(event, @times.board),
    @times.board.times,
    trial.times,
  )

  (extra, of_journeys) =
    @journeys.after_breaking(connection, trial, @links, @graph.nodes, @times.board)
  link = @links.get(connection)
  ready = trial.time(u32(link.from), @times.board) + link.minimum
  is_missed = ready > trial.time(u32(link.to), @times.board)
  Score {
    connection,
    if_held: @passenger_delay(),
    if_broken: total + extra,
    events_freed: trial.freed_count,
    left_behind: of_journeys + if is_missed { transfer_of(link).passengers } else { 0 },
  }
}
