// Times the package on a made-up country. The argument is its number of lines, by default 1,000.

import knockon { Change, Deadlock, Network }
import random
import ./country

fn main() -> u8 {
  line_count = match Env.args() {
    [] => some(1000)
    [count] => count.to_int()
    else => none
  }

  if line_count is some(count) and count >= 100 {
    time_everything(count)
    return 0
  }

  Log.line("usage: bench [LINES], with at least 100 lines")
  2
}

fn time_everything(line_count: Size) {
  timetable = country.timetable_of(line_count)
  Console.print("{timetable.events.size} events, {timetable.links.size} links")
  own = copy timetable
  var start = Clock.monotonic(), network = Network.new(own), rng = random.new(2)
  Console.print("load: {Clock.monotonic() - start}")

  time_updates(
    "one delay of up to 30 min",
    edit network,
    1000,
    _ => country.random_delays(edit rng, timetable, 1, 1800),
  )
  time_updates(
    "two trains swap",
    edit network,
    1000,
    now => country.random_swap(edit rng, timetable, now),
  )
  time_ranking(network)
  time_updates(
    "100 delays at once",
    edit network,
    20,
    _ => country.random_delays(edit rng, timetable, 100, 1800),
  )

  storm = country.random_delays(edit rng, timetable, 10 * line_count, 3600)
  calm = storm.map(country.withdrawal)
  var is_stormy = false
  time_updates("a storm of {storm.size} delays comes or goes", edit network, 21, _ => {
    is_stormy = not is_stormy
    if is_stormy { storm } else { calm }
  })

  time_ranking(network)
  for count in [1, 100] {
    time_updates(
      count.with_noun("expected time", "expected times"),
      edit network,
      1000,
      _ => country.random_feed(edit rng, timetable, count, 1800),
    )
  }
}

fn time_updates(name: Str, edit network: Network, count: Size, next: fn(Network) -> List<Change>) {
  var times = List<Duration>(), moved = 0, rejected = 0
  for _ in 0..count {
    changes = next(network)
    start = Clock.monotonic()
    { moved += network.apply(changes).moves.size } catch Deadlock(_) { rejected += 1 }
    times.push(Clock.monotonic() - start)
  }

  times.sort()
  Console.print(
    "{name}: median {times[count / 2]}, worst {times[count - 1]}"
      + " ({moved / count} events move on average, {rejected} of {count} rejected)"
  )
}

fn time_ranking(network: Network) {
  start = Clock.monotonic()
  scores = network.rank_breaks()
  elapsed = Clock.monotonic() - start
  freed = scores.sum(score => score.events_freed)
  Console.print("rank {scores.size} connections: {elapsed} ({freed} events freed in all)")
}
