// Reads kiosks' faults and denials, and lays them out for the repair clock. Clocks are worked out
// afresh each time, so paperwork that's entered late corrects them.
import server/db { Tx }
import ./clock { Reading, Run }
import ./denials { Denial }
import ./faults { Fault }
import ./spans { Span, count_free, covers }

// Everything that has happened to one kiosk, apart from canceled faults.
pub data Timeline {
  runs: Map<Int, Run> = Map(),  // By the fault's id.
  pauses: List<Span> = [],
}

pub fn Timeline.reading(self, fault_id: Int) -> Reading? {
  @runs.get(fault_id).map(run => run.read(@pauses))
}

// One kiosk's denials, and its faults that weren't canceled, oldest first.
pub type KioskHistory { denied: List<Denial>, reported: List<Fault> }

pub fn load(edit tx: Tx, kiosk: Str) -> KioskHistory {
  denied = tx.all<Denial>("select * from {denials.rows()} listed where kiosk = {kiosk}")
  reported = tx.all<Fault>("""
    select * from {faults.rows()} listed where kiosk = {kiosk} and canceled_at is null order by id
    """)
  KioskHistory { denied, reported }
}

pub fn KioskHistory.timeline(self, now: Moment) -> Timeline { lay_out(@denied, @reported, now) }

// Supposes that staff reject every repair that awaits confirmation. Returns none if none does.
pub fn KioskHistory.timeline_if_rejected(self, now: Moment) -> Timeline? {
  if @reported.all(fault => fault.claimed_at is none) { return none }

  lay_out(@denied, @reported.map(fault => Fault { ..copy fault, claimed_at: none }), now)
}

spec fn is_denied(denied: [Denial], now: Moment, second: Int) -> Bool {
  any denial in denied {
    denial.started_at.seconds() <= second < (denial.ended_at else now).seconds()
  }
}

// The fault's clock runs from its report to its repair, and a repeat gets no fresh time.
spec fn has_clock(timeline: Timeline, fault: Fault, now: Moment) -> Bool {
  timeline.runs.get(fault.id) is some(run)
    and run.span.start == fault.reported_at.seconds()
    and run.span.end == (fault.repaired_at else fault.claimed_at else now).seconds()
    and run.allowed == fault.repair_hours * 3600
    and match fault.repeat_of {
      some(id) => timeline.runs.get(id) is some(earlier)
        and run.carried
          == earlier.carried + count_free(timeline.pauses, earlier.span.start, earlier.span.end)
      none => run.carried == 0
    }
}

spec fn has_unique_ids(history: [Fault]) -> Bool {
  every index, fault in history {
    every other in history[..index] { other.id != fault.id }
  }
}

fn lay_out(denied: [Denial], history: [Fault], now: Moment) -> Timeline {
  claim every second: Int {
    covers(result.pauses, second) == is_denied(denied, now, second)
  }

  claim if has_unique_ids(history) {
    every fault in history { has_clock(result, fault, now) }
  }

  // The contractor is never on the clock for a fault that nobody reported.
  claim every id: Int {
    if result.runs.has(id) {
      any fault in history { fault.id == id }
    }
  }

  var timeline = Timeline {
    pauses: denied.map(denial => spans.between(denial.started_at, denial.ended_at else now)),
  }

  for fault in history { timeline.add_fault(fault, now) }

  timeline
}

// The pauses have to be there already, and so does the fault that this one repeats.
fn Timeline.add_fault(edit self, fault: Fault, now: Moment) {
  carried = match fault.repeat_of {
    some(id) => (@runs.get(id) else panic("a repeat follows its original")).used(@pauses)
    none => 0
  }

  // The contractor isn't charged for the time that staff take to confirm a repair.
  stopped_at = fault.repaired_at else fault.claimed_at else now
  allowed = u32(fault.repair_hours * 3600)
  @runs[fault.id] = Run { span: spans.between(fault.reported_at, stopped_at), allowed, carried }
}
