// The contractor logs its visits to the airport, with the faults that it worked on.
import error
import format
import json { Json }
import sql { Row }
import server/db { Page, Tx }
import server/http { Created, SignedIn }
import server/owned
import server/row
import server/verbs { Verbs }
import ./access { Bearer, Contractor, Staff }
import ./faults { Fault, Verdict }
import ./fittings { Fitting }
import ./money { Price }
import ./terms
import ./texts { Note }
import ./times
import ./work_orders

pub fn add_routes(edit router: http.Router<Bearer>) {
  router.change("POST /visits", log_visit)
  router.change("POST /visits/:id/extend", extend_visit)
  router.change("POST /visits/:id/work", add_work)
  router.change("DELETE /visits/:id", strike_visit)
  router.change("DELETE /visits/:id/work/:fault_id", strike_work)
  router.query("GET /visits", list_visits)
  router.query("GET /visits/:id", show_visit)
}

data Visit is Json, Row {
  id: Int,
  arrived_at: Moment,
  left_at: Moment,
  call_out_fee: Price,  // From the terms that were in force at the arrival that was first logged.
  logged_by: Int,
}

// The time that one technician spent at the airport.
data TimeOnSite is Json { arrived_at: Moment, left_at: Moment }

fn TimeOnSite.check_times(self) {
  times.check("arrived_at", @arrived_at)
  times.check("left_at", @left_at)
  error.check(@arrived_at < @left_at, "a visit ends after it begins", code: "bad_time")
}

// Returns the ids of the visits that the time overlaps or touches.
fn visits_during(edit tx: Tx, on_site: TimeOnSite) -> List<Int> {
  tx.all<Int>("""
    select id from {access.visits()}
    where tstzrange(arrived_at, left_at, '[]') && tstzrange({on_site.arrived_at}, {on_site.left_at}, '[]')
    order by id
    """)
}

// `repaired_at` claims a repair. Without it, the fault was only attended.
data NewWork is Json {
  fault_id: Int,
  repaired_at: Moment?,
  note: Note = "",
  parts: fittings.Codes = [],
}

type WorkList = List<NewWork> where 1 <= it.size <= 200

data NewVisit is Json { arrived_at: Moment, left_at: Moment, work: WorkList }

fn log_visit(contractor: Contractor, edit tx: Tx, new: NewVisit) -> Created<Visit> {
  // Logging a visit late doesn't change its fee.
  claim before terms.in_force(_, at) { at == new.arrived_at }

  on_site = TimeOnSite { arrived_at: new.arrived_at, left_at: new.left_at }
  on_site.check_times()

  // Visits never overlap, however many technicians come or work orders they answer.
  if visits_during(edit tx, on_site).first() is some(id) {
    fail error.conflict(
      "that's part of visit {id}, so extend it if need be, and add the work there",
      code: "same_visit",
    )
  }

  fee = terms.in_force(edit tx, new.arrived_at).call_out_fee
  visit = row.required(tx.execute_one<Visit>("""
    insert into {access.visits_for(contractor)} (arrived_at, left_at, call_out_fee, logged_by)
    values ({new.arrived_at}, {new.left_at}, {fee}, {contractor.id}) returning *
    """))
  for work in new.work { record_work(contractor, edit tx, visit, work) }

  Created(visit)
}

// Takes in the time of a technician who came earlier or left later. The fee may have been paid, so
// it doesn't change.
fn extend_visit(contractor: Contractor, edit tx: Tx, id: Int, on_site: TimeOnSite) -> Visit {
  visit = error.found(tx.find<Visit>(access.visits(), id))
  on_site.check_times()
  ids = visits_during(edit tx, on_site)
  if ids.first_where(each => each != id) is some(other) {
    fail error.conflict("that's part of visit {other}", code: "same_visit")
  }

  if ids.is_empty() {
    fail error.conflict(
      "that's apart from this visit, so log it as another",
      code: "separate_visit",
    )
  }

  extended = Visit {
    ..visit,
    arrived_at: min(visit.arrived_at, on_site.arrived_at),
    left_at: max(visit.left_at, on_site.left_at),
  }

  tx.save(access.visits_for(contractor), visit, extended)
  extended
}

fn add_work(contractor: Contractor, edit tx: Tx, id: Int, work: NewWork) {
  visit = error.found(tx.find<Visit>(access.visits(), id))
  record_work(contractor, edit tx, visit, work)
}

fn record_work(contractor: Contractor, edit tx: Tx, visit: Visit, work: NewWork) {
  id = work.fault_id
  match work.repaired_at {
    none => {
      error.check(
        work.parts.is_empty(),
        "parts for fault {id} need the time of its repair",
        code: "parts_without_repair",
      )
      _ = check_attendance(edit tx, visit, id)
      insert_work(contractor, edit tx, visit, work)
    }
    some(repaired_at) => {
      attended = check_attendance(edit tx, visit, id)
      check_repair(attended, visit, repaired_at)
      insert_work(contractor, edit tx, visit, work)
      fittings.record(contractor, edit tx, visit.id, attended.fault, repaired_at, work.parts)
    }
  }
}

data Attended { fault: Fault, earliest_report: Moment }

// Refuses a fault that the visit may not list, whether or not it claims a repair.
fn check_attendance(edit tx: Tx, visit: Visit, id: Int) -> Attended {
  fault = faults.find(edit tx, id)
    else fail error.bad_request("there's no fault {id}", code: "unknown_fault")
  earliest_report = work_orders.earliest_report(edit tx, id)
  if visit.left_at <= earliest_report or (fault.closed_at() is some(at) and at < visit.arrived_at) {
    fail not_open("fault {id} wasn't open during the visit")
  }

  // A false alarm earns the trip that it caused, but its stated time may be years too early.
  if fault.status is :canceled and is_on_a_visit(edit tx, id) {
    fail not_open("fault {id} is canceled, and a visit lists it already")
  }

  Attended { fault, earliest_report }
}

fn check_repair(attended: Attended, visit: Visit, repaired_at: Moment) {
  id = attended.fault.id
  if attended.fault.closed_at() is not none {
    fail not_open("fault {id} is closed, so it can only be attended")
  }

  error.check(
    visit.arrived_at <= repaired_at <= visit.left_at and attended.earliest_report < repaired_at,
    "the repair of fault {id} has to be during the visit, and after the fault was reported",
    code: "bad_time",
  )
}

fn not_open(why: error.Sentence) -> error.Error { error.conflict(why, code: "not_open") }

fn insert_work(contractor: Contractor, edit tx: Tx, visit: Visit, work: NewWork) {
  added = tx.execute_and_count("""
    insert into {access.work_for(contractor)} (visit_id, fault_id, repaired_at, note)
    values ({visit.id}, {work.fault_id}, {work.repaired_at}, {work.note})
    on conflict (visit_id, fault_id) do nothing
    """)
  if added == 0 {
    fail error.conflict("the visit lists fault {work.fault_id} already", code: "listed_twice")
  }
}

fn is_on_a_visit(edit tx: Tx, fault_id: Int) -> Bool {
  tx.one<Int>("select visit_id from {access.work()} where fault_id = {fault_id} limit 1")
    is not none
}

// Removes a visit that didn't happen, or that was logged wrongly.
fn strike_visit(staff: Staff, edit tx: Tx, id: Int) {
  if work_of(edit tx, id).any(work => work.verdict is not none) {
    fail error.conflict("staff have confirmed or rejected its work", code: "visit_decided")
  }

  paid = tx.one<Int>("""
    select invoice_id from {access.invoice_lines()}
    where kind = 'call_out' and item_id = {id} and approved > 0
    """)
  if paid is some(invoice_id) {
    fail error.conflict("invoice {invoice_id} has paid for it", code: "visit_paid")
  }

  tx.must_change("delete from {access.visits_to_strike(staff)} where id = {id}")
}

// Removes work that was logged under the wrong fault, and its fittings. The visit keeps its fee.
fn strike_work(staff: Staff, edit tx: Tx, id: Int, fault_id: Int) {
  listed = work_of(edit tx, id)
  work = error.found(listed.first_where(each => each.fault_id == fault_id))
  if work.verdict is some(verdict) {
    fail error.conflict("staff have {verdict} it", code: "work_decided")
  }

  if listed.size == 1 {
    fail error.conflict("it's the visit's only work", code: "only_work")
  }

  tx.must_change(
    "delete from {access.work_to_strike(staff)} where visit_id = {id} and fault_id = {fault_id}"
  )
}

fn list_visits(_: SignedIn<Bearer>, edit tx: Tx, paging: owned.Wanted<100>) -> Page<Visit> {
  tx.page<Visit>(access.visits(), "id", paging.page())
}

pub data Work is Json {
  visit_id: Int,
  fault_id: Int,
  repaired_at: Moment?,
  note: Text,
  verdict: Verdict?,
  decided_by: Int?,
  decided_at: Moment?,
  parts: List<Fitting> = [],
}

Work is Row { skip parts }

fn work_of(edit tx: Tx, visit_id: Int) -> List<Work> {
  work = tx.all<Work>("select * from {access.work()} where visit_id = {visit_id} order by fault_id")
  add_parts(work, fittings.by_work(edit tx, access.fittings().where("visit_id = {visit_id}")))
}

pub fn work_on(edit tx: Tx, fault_id: Int) -> List<Work> {
  work = tx.all<Work>("select * from {access.work()} where fault_id = {fault_id} order by visit_id")
  add_parts(work, fittings.by_work(edit tx, access.fittings().where("fault_id = {fault_id}")))
}

fn add_parts(take work: List<Work>, parts: Map<(Int, Int), List<Fitting>>) -> List<Work> {
  for edit item in work {
    if parts.get((item.visit_id, item.fault_id)) is some(used) { item.parts = used }
  }

  work
}

data VisitInFull is Json { visit: format.Flat<Visit>, work: List<Work>, work_order_ids: List<Int> }

fn show_visit(_: SignedIn<Bearer>, edit tx: Tx, id: Int) -> VisitInFull {
  VisitInFull {
    visit: format.Flat(error.found(tx.find<Visit>(access.visits(), id))),
    work: work_of(edit tx, id),
    work_order_ids: tx.all<Int>("""
      select distinct work_order_id
      from {access.work()} join {access.order_lines()} on order_line.fault_id = work.fault_id
      where visit_id = {id} order by work_order_id
      """),
  }
}
