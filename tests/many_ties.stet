// Ranks a train that 300,000 connections hold equally long, which has to take under two seconds.

import knockon { Network, Timetable, Transfer }

const many = 300_000

fn main() {
  var timetable = Timetable {}
  leaves = timetable.add_departure("local", "Aston", 0)
  arrives = timetable.add_arrival("local", "Brook", 600, passengers: 0)
  timetable.add_link(:run, leaves, arrives, 600)
  transfer = Transfer { passengers: 1, destination: arrives, interval: 1800 }
  for _ in 0..many {
    feeder = timetable.add_arrival("feeder", "Aston", 600, passengers: 0)
    timetable.add_link(:connection(transfer), feeder, leaves, 0)
  }

  network = Network.new(timetable)
  start = Clock.monotonic()
  ranking = network.rank_breaks()
  elapsed = Clock.monotonic() - start
  if ranking.map(score => score.breaks.size) != [many] { panic("one score should name them all") }
  if elapsed >= 2s { panic("ranking took {elapsed}") }
  Console.print("ranked {many} tied connections in {elapsed.ms()} ms")
}
