// Only staff close a fault: by confirming the contractor's repair, or by canceling a false alarm.
import error
import format
import json { Json }
import server/db { Page, Tx }
import server/http { SignedIn }
import server/owned
import server/verbs { Verbs }
import ./access { Bearer, Staff }
import ./clock { Reading }
import ./faults { Fault, Status }
import ./kiosks { Code }
import ./timelines
import ./visits { Verdict, Work }

pub fn add_routes(edit router: http.Router<Bearer>) {
  router.change("POST /faults/:id/confirm", confirm)
  router.change("POST /faults/:id/reject", reject)
  router.change("POST /faults/:id/cancel", cancel)
  router.query("GET /faults", list_faults)
  router.query("GET /faults/:id", show_fault)
}

// Staff name the visit, so that they can't decide on a later repair that they haven't seen.
data Repair is Json { visit_id: Int }

fn confirm(staff: Staff, edit tx: Tx, id: Int, repair: Repair) {
  repaired_at = decide(staff, edit tx, id, repair, :confirmed)
  tx.must_change(
    "update {access.faults_for(staff)} set repaired_at = {repaired_at} where id = {id}"
  )
}

// The fault outlasted this repair, and so any earlier one too.
fn reject(staff: Staff, edit tx: Tx, id: Int, repair: Repair) {
  repaired_at = decide(staff, edit tx, id, repair, :rejected)
  tx.must_change(
    "update {access.faults_for(staff)} set last_seen_at = {repaired_at} where id = {id}"
  )
}

// Records the verdict on the repair that awaits one, and returns when that repair was made.
fn decide(staff: Staff, edit tx: Tx, id: Int, repair: Repair, verdict: Verdict) -> Moment {
  claimed_at = unclosed(edit tx, id).claimed_at
    else fail error.conflict("no repair has been made since it was last seen", code: "no_repair")
  decided = tx.execute_and_count("""
    update {access.work_to_decide(staff)}
    set verdict = {verdict}, decided_by = {staff.id}, decided_at = {Clock.now()}
    where fault_id = {id} and visit_id = {repair.visit_id} and repaired_at = {claimed_at}
    """)
  if decided == 0 {
    fail error.conflict("its latest repair wasn't made on that visit", code: "wrong_visit")
  }

  claimed_at
}

fn cancel(staff: Staff, edit tx: Tx, id: Int) {
  fault = unclosed(edit tx, id)
  tx.must_change("""
    update {access.faults_for(staff)} set canceled_at = {Clock.now()}, canceled_by = {staff.id}
    where id = {fault.id}
    """)
}

fn unclosed(edit tx: Tx, id: Int) -> Fault {
  fault = error.found(faults.find(edit tx, id))
  if fault.closed_at() is not none { fail error.conflict("it's {fault.status}", code: "not_open") }
  fault
}

data Filter is http.Query { kiosk: Code? = none, status: Status? = none }

fn list_faults(
  _: SignedIn<Bearer>,
  edit tx: Tx,
  filter: Filter,
  paging: owned.Wanted<100>,
) -> Page<Fault> {
  var rows = faults.rows()
  if filter.kiosk is some(kiosk) { rows = rows.where("kiosk = {kiosk}") }
  if filter.status is some(status) { rows = rows.where("status = {status}") }
  tx.page<Fault>(rows, "id", paging.page())
}

data FaultInFull is Json { fault: format.Flat<Fault>, clock: Reading?, work: List<Work> }

fn show_fault(_: SignedIn<Bearer>, edit tx: Tx, id: Int) -> FaultInFull {
  fault = error.found(faults.find(edit tx, id))
  work = tx.all<Work>("select * from {access.work()} where fault_id = {id} order by visit_id")
  reading = timelines.load(edit tx, fault.kiosk).timeline(Clock.now()).reading(id)
  FaultInFull { fault: format.Flat(fault), clock: reading, work }
}
