test "a time is kept exactly, however distant, and whether or not it's queued" {
  first: ScheduledTime = each(-(1 << 60), 0, 1 << 60)
  var board = Board.new(1, first)
  for offset in [0, (1 << 30) - 2, (1 << 30) - 1, 1 << 30, 1 << 31, 1 << 61, -1, -2, 7] {
    board.set_time(0, first + offset)
    expect board.time(0) == first + offset
    expect board.mark_queued(0) and not board.mark_queued(0)
    expect board.time(0) == first + offset
  }
}
