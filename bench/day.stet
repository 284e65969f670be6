// A dispatcher's day in the made-up country. It prints the time that each kind of call took,
// and a digest of the answers. The argument is the country's number of lines, by default 1,000.

import knockon { Network }
import ./country
import ./dispatcher { Dispatcher }

fn main() -> u8 {
  line_count = match Env.args() {
    [] => some(1000)
    [count] => count.to_int()
    else => none
  }

  if line_count is some(count) and count >= 10 {
    run_day(count)
    return 0
  }

  Log.line("usage: day [LINES], with at least 10 lines")
  2
}

fn run_day(line_count: Size) {
  timetable = country.timetable_of(line_count)
  var dispatcher = Dispatcher.new(timetable, line_count)
  start = Clock.monotonic()
  var network = Network.new(timetable)
  dispatcher.charge(:load, start, 0)
  dispatcher.work(edit network, 100 * line_count)
  dispatcher.report()
}
