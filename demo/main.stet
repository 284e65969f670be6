// An express is running late. Should the local wait for it, and should the freight go first?

import knockon { Deadlock, Link, Network, Timetable, Transfer }

fn at(hour: Int, minute: Int) -> Int { hour * 3600 + minute * 60 }

fn clock(time: Int) -> Text { "{time / 3600}:{(time / 60 % 60).zero_pad(2)}" }

fn main() {
  var timetable = Timetable {}
  express_leaves = timetable.add_departure("the express", "Aston", at(8, 0))
  express_arrives = timetable.add_arrival("the express", "Brook", at(8, 30), passengers: 150)
  local_leaves = timetable.add_departure("the local", "Brook", at(8, 36))
  local_arrives = timetable.add_arrival("the local", "Cole", at(8, 56), passengers: 90)
  freight_leaves = timetable.add_departure("the freight", "Brook", at(8, 42))
  freight_arrives = timetable.add_arrival("the freight", "Cole", at(9, 12), passengers: 0)

  timetable.add_link(:run, express_leaves, express_arrives, 28 * 60)
  timetable.add_link(:run, local_leaves, local_arrives, 19 * 60)
  timetable.add_link(:run, freight_leaves, freight_arrives, 30 * 60)
  local_first = timetable.add_link(:clearing, local_leaves, freight_leaves, 3 * 60)
  changing = Transfer { passengers: 12, destination: local_arrives, interval: 30 * 60 }
  connection = timetable.add_link(:connection(changing), express_arrives, local_leaves, 4 * 60)
  var network = Network.new(timetable)

  Console.print("The express will leave 15 minutes late.")
  update = network.apply([:delay(express_leaves, 15 * 60)])
  for move in update.moves {
    Console.print("  {network.event(move.event)}: {clock(move.before)} -> {clock(move.after)}")
  }

  Console.print("\nWhy is the freight late?\n{network.explain_in_words(freight_arrives)}")

  score = network.score_break(connection)
  Console.print("\nHolding the local costs {score.if_held / 60} passenger-minutes in all.")
  Console.print("Letting it go costs {score.if_broken / 60}.")

  Console.print("\nSend the freight first, but forget to drop the old order:")
  freight_first = Link { from: freight_leaves, to: local_leaves, minimum: 3 * 60, kind: :clearing }
  _ = network.apply([:add(freight_first)]) catch Deadlock(deadlock) { Console.print("{deadlock}") }

  _ = network.apply([:drop(local_first), :add(freight_first)])
  Console.print("\nWith the old order dropped, it leaves at {clock(network.time(freight_leaves))}.")
}
