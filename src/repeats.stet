// Decides whether a report is of a new fault, of one that's known, or of one that has come back.
import json { Json }
import sql { Row }
import ./terms { Days }

pub type Finding = new | already_reported | repeat
pub Finding is Json
pub Finding is Row

// A fault with the same kiosk, component and symptom as the report, which wasn't canceled.
pub data Earlier is Row { id: Int, repaired_at: Moment?, guarantee_days: Days }

const micros_per_day = 86_400_000_000

spec fn is_unrepaired(fault: Earlier, at: Moment) -> Bool {
  if fault.repaired_at is some(repaired_at) { at.micros() < repaired_at.micros() } else { true }
}

spec fn is_guaranteed(fault: Earlier, at: Moment) -> Bool {
  fault.repaired_at is some(repaired_at)
    and repaired_at.micros()
      <= at.micros()
      <= repaired_at.micros() + fault.guarantee_days * micros_per_day
}

// Every earlier guarantee counts, since the latest may be shorter if the terms have changed.
pub fn classify(history: [Earlier], reported_at: Moment) -> Finding {
  claim (result is :already_reported) == any fault in history { is_unrepaired(fault, reported_at) }

  // A fault under guarantee is never new, and the contractor is never blamed for one that isn't.
  claim (result is :new) == every fault in history {
    not is_unrepaired(fault, reported_at) and not is_guaranteed(fault, reported_at)
  }

  var finding = Finding.new
  for fault in history {
    repaired_at = fault.repaired_at else return :already_reported
    if reported_at < repaired_at { return :already_reported }
    if reported_at - repaired_at <= 24h * fault.guarantee_days { finding = :repeat }
  }

  finding
}

// Returns the position of the fault that a report joins, in a history that's oldest first. If the
// report is entered late, that needn't be the latest fault.
pub fn find_joined(history: [Earlier], reported_at: Moment) -> Int? {
  claim (result is not none) == any fault in history { is_unrepaired(fault, reported_at) }

  claim if result is some(position) {
    0 <= position < history.size
      and is_unrepaired(history[position], reported_at)
      and every fault in history[..position] { not is_unrepaired(fault, reported_at) }
  }

  history.find_where(fault => not (fault.repaired_at is some(at) and at <= reported_at))
}

// Each fault was repaired before the next one was, so only the last can be open.
spec fn is_in_order(history: [Earlier]) -> Bool {
  every later in 0..history.size {
    every fault in history[..later] {
      fault.repaired_at is some(repaired_at) and is_unrepaired(history[later], repaired_at)
    }
  }
}

// If the report shows that a repair didn't last, returns the id of the fault that was repaired last
// before it. That goes for a report that joins a known fault too, since paperwork that's entered
// late can show that the fault came back sooner than was thought.
pub fn repeat_of(history: [Earlier], reported_at: Moment) -> Int? {
  // No guarantee is missed, whatever has been reported or repaired since.
  claim if is_in_order(history) {
    (result is not none) == any fault in history { is_guaranteed(fault, reported_at) }
  }

  claim if result is some(id) {
    any position, fault in history {
      fault.id == id
        and not is_unrepaired(fault, reported_at)
        and (position + 1 == history.size or is_unrepaired(history[position + 1], reported_at))
    }
  }

  before = history[..find_joined(history, reported_at) else history.size]
  if classify(before, reported_at) is :repeat { before.last()?.id } else { none }
}

spec fn is_last_repair_by(reported_at: Moment, repaired_at: Moment, repairs: [Moment]) -> Bool {
  repaired_at <= reported_at and every other in repairs { not (repaired_at < other <= reported_at) }
}

// Takes the times of one fault's repairs and reports. Returns when it came back after the repair at
// `repaired_at`, unless it didn't or was repaired again first.
pub fn came_back_at(repaired_at: Moment, repairs: [Moment], reports: [Moment]) -> Moment? {
  claim (result is not none) == any at in reports { is_last_repair_by(at, repaired_at, repairs) }

  // The kiosk is never taken to have worked at a time when the fault was reported.
  claim if result is some(back) {
    reports.has(back) and every at in reports { (at >= repaired_at) == (at >= back) }
  }

  next = try reports.filter(at => at >= repaired_at).min()
  if repairs.any(other => repaired_at < other <= next) { none } else { next }
}
