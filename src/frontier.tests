// Rises on either side of the ring's size.
const rises = [1, 2, 100, 127, 128, 129, 1000, 100_000]

fn rise_of(choice: u8) -> u32 { u32(rises[Int(choice) % rises.size]) }

// Each step adds some events, and then takes a level.
test "events come out lowest level first, and can then be queued again" (steps: List<List<u8>>) {
  var frontier = Frontier {}, queued = List<(u32, u32)>(), current: u32 = 0
  for step in steps + List.filled(steps.sum(step => step.size) + 1, []) {
    for choice in step {
      frontier.add([choice], List.filled(256, current + rise_of(choice)))
      queued.push((current + rise_of(choice), choice))
    }

    expect frontier.advance() != queued.is_empty()
    current = queued.min()?.0 else 0
    expect frontier.events().sorted()
      == queued.filter(entry => entry.0 == current).map(entry => entry.1).sorted()

    frontier.finish_level()
    queued.retain(entry => entry.0 != current)
  }
}
