// A dispatcher's day in the made-up country. It prints the time that each kind of call took,
// and a digest of the answers. The arguments are the country's number of lines, by default 1,000,
// and its number of journeys, by default none.

import knockon { Network }
import ./country
import ./dispatcher { Dispatcher }

fn main() -> u8 {
  counts: (Int?, Int?) = match Env.args() {
    [] => (1000, 0)
    [lines] => (lines.to_int(), 0)
    [lines, journeys] => (lines.to_int(), journeys.to_int())
    else => (none, none)
  }

  if counts is (some(lines), some(journeys))
      and lines >= (if journeys > 0 { 100 } else { 10 })
      and journeys >= 0 {
    run_day(lines, journeys)
    return 0
  }

  Log.line("usage: day [LINES [JOURNEYS]], with at least 10 lines, or 100 for journeys")
  2
}

fn run_day(line_count: Size, journey_count: Size) {
  var timetable = country.timetable_of(line_count)
  country.add_journeys(edit timetable, journey_count)
  var dispatcher = Dispatcher.new(timetable, line_count)
  start = Clock.monotonic()
  var network = Network.new(timetable)
  dispatcher.charge(:load, start, 0)
  dispatcher.work(edit network, 100 * line_count)
  dispatcher.report()
}
