// Changing a running network.

part of network

pub type Change =
  // The event can't happen until this long after its scheduled time. That replaces any earlier
  // report for the event, and 0 withdraws one.
  | delay(EventId, Seconds)
  // Gives a link a new minimum time, as for a speed restriction.
  | set_minimum(LinkId, Seconds)
  // Stops a link from holding its event back. This is how to break a connection.
  | drop(LinkId)
  // Puts a dropped link back in force.
  | restore(LinkId)
  // To reorder trains, drop the links of the old order and add those of the new one.
  | add(Link)

pub data Update {
  // Each event whose time changed, once, and after any that it waits for.
  moves: List<Move>,
  // The whole network's passenger delay afterward, in passenger-seconds.
  passenger_delay: i128,
  // The ids of the links that were added, in order.
  added: List<LinkId>,
  // How many events were looked at.
  revisited: Size,
}

// How many changes ahead a report's event is fetched.
const lookahead = 8

// The parts of a link that a change can alter.
type LinkState { minimum: Seconds, is_in_force: Bool }

// Makes all of the changes, as if in order, or fails and makes none. Only the end result has to be
// free of deadlock.
pub fn Network.apply(edit self, changes: [Change]) -> Update fails Invalid | Deadlock {
  for change in changes.first_items(lookahead) {
    if change is :delay(event, _) { @fetch(u32(event)) }
  }

  @check(changes)
  first_added = @links.count()
  changed_links = @change_links(changes)
  var newly_broken = List<LinkId>()
  for id in changed_links {
    link = @link(id)
    if Int(id) < first_added { @tally.count_out(id, link, edit @graph.nodes, @times.board) }
    @tally.count_in(id, link, @is_in_force(id), edit @graph.nodes, @times.board)
    if link.kind is :connection(_) and not @is_in_force(id) { newly_broken.push(id) }
  }

  for id in changed_links { @note_changed(@link(id)) }
  for i, change in changes {
    if changes.get(i + lookahead) is some(:delay(later, _)) { @fetch(u32(later)) }
    if change is :delay(event, seconds) {
      @graph.nodes.set_report(u32(event), seconds, @ends_a_run[Int(event)])
      @times.disturb(@graph, event)
    }
  }

  var settled = @times.settle(@graph)
  settled.effects.broken.extend(newly_broken)
  @tally.update(settled.effects, @links, @graph.nodes, @times.board)
  added = List.filled_by(@links.count() - first_added, i => LinkId(u32(first_added + i)))
  Update {
    moves: take settled.moves,
    passenger_delay: @tally.total,
    added,
    revisited: settled.revisited,
  }
}

// Starts on all of the memory that a report needs at once.
inline fn Network.fetch(self, event: u32) {
  @graph.nodes.all.prefetch(event)
  @graph.levels.prefetch(event)
  @times.board.cells.prefetch(event)
  @ends_a_run.prefetch(event)
}

// Tests pass a smaller `limit` on the links.
fn Network.check(self, changes: [Change], limit: Size = max_count) {
  var link_count = @links.count()
  for change in changes {
    match change {
      :delay(event, _) => check_event(event, @events.size)
      :set_minimum(id, _) | :drop(id) | :restore(id) => {
        if Int(id) >= link_count { fail Invalid.unknown_link(id) }
      }
      :add(link) => {
        check_link(link, @events.size, event => @events[event].kind is :arrival(_))
        if link_count >= limit { fail Invalid.too_large }
        link_count += 1
      }
    }
  }
}

// Returns the links that the changes touched. They all leave the graph, and then those that end up
// in force go back in, so an order that's half swapped is never taken for a deadlock.
fn Network.change_links(edit self, changes: [Change]) -> List<LinkId> fails Deadlock {
  old_count = @links.count()
  var old_states = Map<LinkId, LinkState>()
  for change in changes {
    match change {
      :delay(_, _) => {}
      :set_minimum(id, minimum) => {
        @detach(id, edit old_states)
        @links.set_minimum(id, minimum)
      }
      :drop(id) | :restore(id) => {
        @detach(id, edit old_states)
        @links.set_in_force(id, change is :restore(_))
      }
      :add(link) => {
        old_states[LinkId(u32(@links.count()))] = LinkState {
          minimum: link.minimum,
          is_in_force: false,
        }

        @links.push(link)
      }
    }
  }

  touched = old_states.keys()
  @attach(touched) catch cycle {
    deadlock = deadlock_of(cycle, @events, @links)
    @roll_back(old_states, old_count)
    fail deadlock
  }

  touched
}

// Takes a link out of the graph and saves its state, unless that's been done.
fn Network.detach(edit self, id: LinkId, edit old_states: Map<LinkId, LinkState>) {
  if old_states.has(id) { return }
  old_states[id] = LinkState { minimum: @link(id).minimum, is_in_force: @is_in_force(id) }
  if @is_in_force(id) { @graph.disconnect(id, @links) }
}

fn Network.attach(edit self, detached: [LinkId]) fails Cycle {
  @graph.connect(detached.filter(id => @is_in_force(id)), @links)
}

fn Network.roll_back(edit self, old_states: Map<LinkId, LinkState>, old_count: Size) {
  for id, state in old_states {
    @links.set_minimum(id, state.minimum)
    @links.set_in_force(id, state.is_in_force)
  }

  @attach(old_states.keys()) catch _ { panic("the links had no cycle before") }
  @links.truncate(old_count)
}

fn Network.note_changed(edit self, link: Link) {
  event = u32(link.to)
  if link.kind is :run {
    run = @graph.nodes.first_wait(event, arc => @links.is_run(arc.link))
    @ends_a_run[event] = run is not none
    @graph.nodes.set_report(event, @graph.nodes.report_of(event), @ends_a_run[event])
  }

  @times.disturb(@graph, link.to)
}
