// Only staff close a fault: by confirming the contractor's repair, or by canceling a false alarm.
// They can also take back a confirmation.
import error
import format
import json { Json }
import sql { Row }
import server/db { Page, Tx }
import server/http { SignedIn }
import server/owned
import server/verbs { Verbs }
import ./access { Bearer, Staff }
import ./clock { Reading }
import ./faults { Fault, NewFault, Status, Verdict }
import ./repeats { Finding }
import ./texts { Code }
import ./timelines
import ./visits { Work }
import ./work_orders

pub fn add_routes(edit router: http.Router<Bearer>) {
  router.change("POST /faults/:id/confirm", confirm)
  router.change("POST /faults/:id/unconfirm", unconfirm)
  router.change("POST /faults/:id/reject", reject)
  router.change("POST /faults/:id/cancel", cancel)
  router.query("GET /faults", list_faults)
  router.query("GET /faults/:id", show_fault)
}

// Staff name the visit, so that they can't decide on a later repair that they haven't seen.
data Repair is Json { visit_id: Int }

fn confirm(staff: Staff, edit tx: Tx, id: Int, repair: Repair) {
  fault = unclosed(edit tx, id)
  if find_overtaken(edit tx, fault, repair) is some(overtaken) {
    return confirm_late(staff, edit tx, fault, repair, overtaken)
  }

  repaired_at = decide_latest(staff, edit tx, fault, repair, :confirmed)
  tx.must_change(
    "update {access.faults_for(staff)} set repaired_at = {repaired_at} where id = {id}"
  )
}

// A repair that held until the fault was reported again.
data Overtaken {
  last_seen_at: Moment,  // The latest report or rejected repair before it.
  repaired_at: Moment,
  came_back_at: Moment,
}

data Attempt is Row { visit_id: Int, repaired_at: Moment, verdict: Verdict? }

// Returns none unless the repair was the last before one of the reports, and wasn't rejected.
fn find_overtaken(edit tx: Tx, fault: Fault, repair: Repair) -> Overtaken? {
  attempts = tx.all<Attempt>("""
    select visit_id, repaired_at, verdict from {access.work()}
    where fault_id = {fault.id} and repaired_at <= {fault.last_seen_at}
    """)
  named = try attempts.first_where(each => each.visit_id == repair.visit_id)
  if named.verdict == :rejected { return none }

  (repaired_at, reports) = (named.repaired_at, work_orders.report_times(edit tx, fault.id))
  came_back_at =
    try repeats.came_back_at(repaired_at, attempts.map(each => each.repaired_at), reports)
  rejected = attempts.filter(each => each.verdict == :rejected).map(each => each.repaired_at)
  last_seen_at = (reports + rejected).filter(at => at < repaired_at).max()
    else panic("a repair follows a report")
  Overtaken { last_seen_at, repaired_at, came_back_at }
}

// Closes the fault at the repair, and gives all that has happened since it came back to another.
fn confirm_late(staff: Staff, edit tx: Tx, fault: Fault, repair: Repair, overtaken: Overtaken) {
  Overtaken { last_seen_at, repaired_at, came_back_at } = overtaken
  decide(staff, edit tx, fault.id, repair, repaired_at, :confirmed)
  tx.must_change("""
    update {access.faults_for(staff)}
    set repaired_at = {repaired_at}, last_seen_at = {last_seen_at}
    where id = {fault.id}
    """)

  // With this one closed, no fault of its kind was open when it came back. So the next one is new
  // or a repeat, and never joins another.
  kind = faults.kind_of(edit tx, fault.id)
  history = faults.history(edit tx, kind)
  next_id = faults.add(staff, edit tx, NewFault {
    kind,
    reported_at: came_back_at,
    last_seen_at: fault.last_seen_at,
    repeat_of: repeats.repeat_of(history, came_back_at),
  })

  tx.must_change("""
    update {access.order_lines_for(staff)} set fault_id = {next_id}, finding = 'already_reported'
    where fault_id = {fault.id} and work_order_id in (
      select id from {access.work_orders()} where reported_at >= {came_back_at})
    """)
  set_opening_finding(staff, edit tx, next_id, repeats.classify(history, came_back_at))
  tx.execute("""
    update {access.work_to_decide(staff)} set fault_id = {next_id}
    where fault_id = {fault.id} and visit_id <> {repair.visit_id}
      and visit_id in (select id from {access.visits()} where left_at > {came_back_at})
    """)
}

// The report that opens a fault is its earliest, or on a tie the one that was entered first.
fn set_opening_finding(staff: Staff, edit tx: Tx, id: Int, finding: Finding) {
  tx.must_change("""
    update {access.order_lines_for(staff)} set finding = {finding}
    where (work_order_id, position) = (
      select line.work_order_id, line.position
      from {access.order_lines()} line join {access.work_orders()} on work_order.id = line.work_order_id
      where line.fault_id = {id}
      order by work_order.reported_at, line.work_order_id, line.position limit 1)
    """)
}

// Clocks, guarantees and warranties are worked out afresh, so they need no undoing.
fn unconfirm(staff: Staff, edit tx: Tx, id: Int, repair: Repair) {
  fault = error.found(faults.find(edit tx, id))
  undone = tx.execute_and_count("""
    update {access.work_to_decide(staff)} set verdict = null, decided_by = null, decided_at = null
    where fault_id = {id} and visit_id = {repair.visit_id} and verdict = 'confirmed'
    """)
  if undone == 0 {
    fail error.conflict("it has no confirmed repair on that visit", code: "not_confirmed")
  }

  if find_next_of_kind(edit tx, id) is some(next_id) {
    fail error.conflict("it came back as fault {next_id}", code: "came_back")
  }

  // A payment never changes, and has to rest on a confirmed repair.
  if find_payment(edit tx, id, repair) is some(invoice_id) {
    fail error.conflict("invoice {invoice_id} has paid for its labor or parts", code: "repair_paid")
  }

  tx.must_change("update {access.faults_for(staff)} set repaired_at = null where id = {id}")

  // The database only lets a fault's start move once it's open.
  start = min(fault.reported_at, work_orders.earliest_report(edit tx, id))
  tx.must_change("update {access.faults_for(staff)} set reported_at = {start} where id = {id}")
}

// Returns the id of the next fault with the same kiosk, component and symptom, even a canceled one.
fn find_next_of_kind(edit tx: Tx, id: Int) -> Int? {
  tx.one<Int>("""
    select id from {access.faults()}
    where id > {id} and (kiosk_id, component, symptom) = (
      select kiosk_id, component, symptom from {access.faults()} where id = {id})
    order by id limit 1
    """)
}

// Returns the id of an invoice that paid anything for the fault's labor or this repair's parts.
fn find_payment(edit tx: Tx, id: Int, repair: Repair) -> Int? {
  fitting_ids = tx.all<Int>(
    "select id from {access.fittings()} where fault_id = {id} and visit_id = {repair.visit_id}"
  )
  tx.one<Int>("""
    select invoice_id from {access.invoice_lines()}
    where approved > 0
      and ((kind = 'labor' and item_id = {id}) or (kind = 'part' and item_id = any({fitting_ids})))
    limit 1
    """)
}

// The fault outlasted this repair, and so any earlier one since it was last reported.
fn reject(staff: Staff, edit tx: Tx, id: Int, repair: Repair) {
  repaired_at = decide_latest(staff, edit tx, unclosed(edit tx, id), repair, :rejected)
  tx.must_change(
    "update {access.faults_for(staff)} set last_seen_at = {repaired_at} where id = {id}"
  )
}

// Records the verdict on the repair that awaits one, and returns when that repair was made.
fn decide_latest(
  staff: Staff,
  edit tx: Tx,
  fault: Fault,
  repair: Repair,
  verdict: Verdict,
) -> Moment {
  claimed_at = fault.claimed_at
    else fail error.conflict("no repair has been made since it was last seen", code: "no_repair")
  decide(staff, edit tx, fault.id, repair, claimed_at, verdict)
  claimed_at
}

fn decide(staff: Staff, edit tx: Tx, id: Int, repair: Repair, made_at: Moment, verdict: Verdict) {
  decided = tx.execute_and_count("""
    update {access.work_to_decide(staff)}
    set verdict = {verdict}, decided_by = {staff.id}, decided_at = {Clock.now()}
    where fault_id = {id} and visit_id = {repair.visit_id} and repaired_at = {made_at}
    """)
  if decided == 0 {
    fail error.conflict("its latest repair wasn't made on that visit", code: "wrong_visit")
  }
}

fn cancel(staff: Staff, edit tx: Tx, id: Int) {
  fault = unclosed(edit tx, id)
  tx.must_change("""
    update {access.faults_for(staff)} set canceled_at = {Clock.now()}, canceled_by = {staff.id}
    where id = {fault.id}
    """)
}

fn unclosed(edit tx: Tx, id: Int) -> Fault {
  fault = error.found(faults.find(edit tx, id))
  if fault.closed_at() is not none { fail error.conflict("it's {fault.status}", code: "not_open") }
  fault
}

data Filter is http.Query { kiosk: Code? = none, status: Status? = none }

fn list_faults(
  _: SignedIn<Bearer>,
  edit tx: Tx,
  filter: Filter,
  paging: owned.Wanted<100>,
) -> Page<Fault> {
  var rows = faults.rows()
  if filter.kiosk is some(kiosk) { rows = rows.where("kiosk = {kiosk}") }
  if filter.status is some(status) { rows = rows.where("status = {status}") }
  tx.page<Fault>(rows, "id", paging.page())
}

data FaultInFull is Json { fault: format.Flat<Fault>, clock: Reading?, work: List<Work> }

fn show_fault(_: SignedIn<Bearer>, edit tx: Tx, id: Int) -> FaultInFull {
  fault = error.found(faults.find(edit tx, id))
  work = visits.work_on(edit tx, id)
  reading = timelines.load(edit tx, fault.kiosk).timeline(Clock.now()).reading(id)
  FaultInFull { fault: format.Flat(fault), clock: reading, work }
}
