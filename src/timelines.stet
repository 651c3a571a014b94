// Reads kiosks' faults and denials, and lays them out for the repair clock. Clocks are worked out
// afresh each time, so paperwork that's entered late corrects them.
import server/db { Tx }
import ./clock { Reading, Run }
import ./denials { Denial }
import ./faults { Fault }
import ./spans { Span }

// Everything that has happened to one kiosk, apart from canceled faults.
pub data Timeline {
  runs: Map<Int, Run> = Map(),  // By the fault's id.
  pauses: List<Span> = [],
}

pub fn Timeline.reading(self, fault_id: Int) -> Reading? {
  @runs.get(fault_id).map(run => run.read(@pauses))
}

pub fn load(edit tx: Tx, kiosk: Str, now: Moment) -> Timeline {
  var timeline = Timeline {}
  for denial in tx.all<Denial>("select * from {denials.rows()} listed where kiosk = {kiosk}") {
    timeline.pauses.push(span(denial.started_at, denial.ended_at else now))
  }

  for fault in tx.all<Fault>("""
    select * from {faults.rows()} listed where kiosk = {kiosk} and canceled_at is null order by id
    """) {
    timeline.add_fault(fault, now)
  }

  timeline
}

// The pauses have to be there already, and so does the fault that this one repeats.
fn Timeline.add_fault(edit self, fault: Fault, now: Moment) {
  carried = match fault.repeat_of {
    some(id) => (@runs.get(id) else panic("a repeat follows its original")).used(@pauses)
    none => 0
  }

  // The contractor isn't charged for the time that staff take to confirm a repair.
  stopped_at = fault.repaired_at else fault.claimed_at else now
  allowed = u32(fault.repair_hours * 3600)
  @runs[fault.id] = Run { span: span(fault.reported_at, stopped_at), allowed, carried }
}

pub fn span(start: Moment, end: Moment) -> Span {
  Span { start: start.seconds(), end: end.seconds() }
}
