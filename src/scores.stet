// Whether to hold a connection or break it.

part of network

pub data Score {
  connection: LinkId,
  // The whole network's passenger delay either way, in passenger-seconds.
  if_held: i128,
  if_broken: i128,
  // How many events would happen sooner.
  events_freed: Size,
}

// The passenger-seconds that breaking the connection saves. It's negative if holding is better.
pub fn Score.saving(self) -> i128 { @if_held - @if_broken }

// What dropping a connection that's in force would do, if nothing else changed.
pub fn Network.score_break(self, connection: LinkId) -> Score fails Invalid {
  link = @timetable.links.get(Int(connection)) else fail Invalid.unknown_link(connection)
  if link.kind is not :connection(_) or not @is_in_force(connection) {
    fail Invalid.not_a_held_connection(connection)
  }

  @score(connection)
}

// Scores each connection that's keeping a train waiting, on all cores, and puts the greatest saving
// first. Each score supposes that the others are held, so savings don't add up.
pub fn Network.rank_breaks(self) -> List<Score> {
  var holding = List<LinkId>()
  for at, link in @timetable.links {
    if link.kind is :connection(_) and @in_force[at] and @keeps_waiting(link) {
      holding.push(LinkId(u32(at)))
    }
  }

  var scores = parallel.map(holding, connection => @score(connection))
  scores.retain(score => score.events_freed > 0)
  scores.sort_with((a, b) => a.saving() > b.saving())
  scores
}

// Something else may hold the train just as long, which only scoring it shows.
fn Network.keeps_waiting(self, link: Link) -> Bool {
  @time(link.from) + link.minimum == @time(link.to)
}

fn Network.score(self, connection: LinkId) -> Score {
  moved = @times.moves_without(@graph, connection, @link(connection).to)
  var effects = Effects {}
  for event, time in moved {
    effects.add_move(event, @times.board.time(event), time, @graph.nodes)
  }

  if_broken = @tally.total_without(
    @link(connection),
    effects,
    @timetable.links,
    @graph.nodes,
    event => moved.get(event) else @times.board.time(event),
  )
  Score { connection, if_held: @tally.total, if_broken, events_freed: moved.size }
}
