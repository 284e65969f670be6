// How a node holds its event's report, and so its *floor*: the earliest that the event may happen,
// whatever its links allow.
//
// A node has 16 bits for this, which hold one of these codes:
//
//     code              report                         floor
//     1 and up          that many seconds late         the scheduled time plus the report
//     scheduled_floor   none, or one that's spilled    the scheduled time, plus any spilled report
//     -1 and down       the code plus 1                the scheduled time plus the report
//     no_floor          none, at the end of a run      long ago
//
// A report of 0 isn't the same as none, so it and the early ones are stored 1 lower. A report goes
// in the event's spill if it has no code, or if it's for before the first scheduled time. A plain
// event's time is worked out in the board's cells, which can't hold a time that early.

part of nodes

const scheduled_floor: i16 = 0
const no_floor: i16 = i16.min_value()

// A spill's `report` if it has none. A real report of 0 is never spilled, and this can be added to
// a floor with no test.
const not_spilled: Report = 0

// Only the end of a run may be early without a report.
pub spec fn floor_for(scheduled: Int, report: Report?, ends_a_run: Bool) -> Int {
  if report is none and ends_a_run { long_ago } else { scheduled + (report else 0) }
}

// The floor of an event whose report isn't spilled.
pub inline fn Node.floor(self) -> Int {
  if @report == no_floor { long_ago } else { @scheduled + unpacked(@report) }
}

// The floor of any event.
pub inline fn Nodes.floor_of(self, node: Node) -> Int { node.floor() + @spill_of(node).report }

pub fn Nodes.report_of(self, event: u32) -> Report? {
  claim event < @all.size and result == @reports[event]

  node = @all[event]
  report_in(node, @spill_of(node))
}

pub fn Nodes.set_report(edit self, event: u32, report: Report?, ends_a_run: Bool) {
  claim event < old @all.size and @reports == (old @reports).with_item_at(event, report)
  claim @floors
    == (old @floors).with_item_at(event, floor_for(@scheduled[event], report, ends_a_run))

  code = @code_for(event, report, ends_a_run)
  at = if code is none { @open_spill(event) } else { @all[event].spill }
  @all[event].report = code else scheduled_floor
  if at != 0 {
    @spills[at].report = if code is none and report is some(seconds) {
      seconds
    } else {
      not_spilled
    }
  }

  @reports = proof_only(@reports.with_item_at(event, report))
  @floors =
    proof_only(@floors.with_item_at(event, floor_for(@scheduled[event], report, ends_a_run)))
  if at != 0 { @close_spill(event) }
}

// It's none if the report has to be spilled.
inline fn Nodes.code_for(self, event: u32, report: Report?, ends_a_run: Bool) -> i16? {
  seconds = report else return code_for_no_report(ends_a_run)
  is_too_early_to_be_plain = @all[event].scheduled + seconds < @first_scheduled
  if is_too_early_to_be_plain { none } else { packed(seconds) }
}

inline fn code_for_no_report(ends_a_run: Bool) -> i16 {
  if ends_a_run { no_floor } else { scheduled_floor }
}

// It's none if the report is too large for a code.
inline fn packed(report: Report) -> i16? {
  code = if report > 0 { Int(report) } else { report - 1 }
  if code == no_floor { none } else { i16.of(code) }
}

inline fn unpacked(code: i16) -> Report { Int(code) + Int(code < 0) }

inline fn report_in(node: Node, spill: Spill) -> Report? {
  if spill.report != not_spilled { return spill.report }
  if node.report == scheduled_floor or node.report == no_floor { return none }
  unpacked(node.report)
}
