// Staff raise work orders. Each line of one is matched to a fault, which may be known already.
import error
import format
import json { Json }
import sql { Row }
import server/db { Page, Tx }
import server/http { Created, SignedIn }
import server/owned
import server/row
import server/verbs { Verbs }
import ./access { Bearer, Staff }
import ./faults { Component, Fault, FaultKind, NewFault, Symptom }
import ./kiosks
import ./repeats { Finding }
import ./texts { Code, Note }
import ./times

pub fn add_routes(edit router: http.Router<Bearer>) {
  router.change("POST /work-orders", raise)
  router.query("GET /work-orders", list_orders)
  router.query("GET /work-orders/:id", show_order)
}

data Report is Json { kiosk: Code, component: Component, symptom: Symptom, note: Note = "" }

type Reports = List<Report> where 1 <= it.size <= 200

data NewOrder is Json { reported_at: Moment?, faults: Reports }

data Matched is Json { fault_id: Int, finding: Finding }
data Raised is Json { id: Int, reported_at: Moment, faults: List<Matched> }

fn raise(staff: Staff, edit tx: Tx, new: NewOrder) -> Created<Raised> {
  reported_at = times.stated_or_now("reported_at", new.reported_at)
  access.lock_kiosks(staff, edit tx, new.faults.map(report => copy report.kiosk))
  id = row.required(tx.execute_one<Int>("""
    insert into {access.work_orders_for(staff)} (reported_at, raised_by)
    values ({reported_at}, {staff.id}) returning id
    """))

  var lines = List<Matched>()
  for position, report in new.faults {
    matched = match_report(staff, edit tx, report, reported_at) catch e {
      fail if e.status == 400 { error.with_field(e, "faults[{position}]") } else { e }
    }

    tx.execute("""
      insert into {access.order_lines_for(staff)} (work_order_id, position, fault_id, finding, note)
      values ({id}, {position}, {matched.fault_id}, {matched.finding}, {report.note})
      """)
    lines.push(matched)
  }

  Created(Raised { id, reported_at, faults: lines })
}

fn match_report(staff: Staff, edit tx: Tx, report: Report, reported_at: Moment) -> Matched {
  kiosk_id = kiosks.id_of(edit tx, report.kiosk)
  if not faults.can_show(report.component, report.symptom) {
    fail error.bad_request(
      "{report.symptom} isn't a symptom of a {report.component}",
      code: "wrong_symptom",
    )
  }

  kind = FaultKind { kiosk_id, component: report.component, symptom: report.symptom }
  history = faults.history(edit tx, kind)
  finding = repeats.classify(history, reported_at)
  repeat_of = repeats.repeat_of(history, reported_at)
  fault_id = match finding {
    :new | :repeat => faults.add(staff, edit tx, NewFault {
      kind,
      reported_at,
      last_seen_at: reported_at,
      repeat_of,
    })
    :already_reported => {
      position = repeats.find_joined(history, reported_at)
        else panic("a fault that's already reported is in the history")
      id = history[position].id

      // Its start moves back unless it's closed, and its terms stay as they are.
      tx.must_change("""
        update {access.faults_for(staff)}
        set reported_at =
            case when repaired_at is null then least(reported_at, {reported_at}) else reported_at end,
          last_seen_at = greatest(last_seen_at, {reported_at}),
          repeat_of = coalesce(repeat_of, {repeat_of})
        where id = {id}
        """)
      id
    }
  }

  Matched { fault_id, finding }
}

pub fn report_times(edit tx: Tx, fault_id: Int) -> List<Moment> {
  tx.all<Moment>("""
    select distinct reported_at
    from {access.order_lines()} join {access.work_orders()} on work_order.id = work_order_id
    where fault_id = {fault_id}
    """)
}

// This is before the fault's own `reported_at` if an earlier report was entered after it closed.
pub fn earliest_report(edit tx: Tx, fault_id: Int) -> Moment {
  row.required(tx.one<Moment>("""
    select reported_at
    from {access.order_lines()} join {access.work_orders()} on work_order.id = work_order_id
    where fault_id = {fault_id} order by reported_at limit 1
    """))
}

data Order is Json, Row { id: Int, reported_at: Moment, raised_by: Int }

fn list_orders(_: SignedIn<Bearer>, edit tx: Tx, paging: owned.Wanted<100>) -> Page<Order> {
  tx.page<Order>(access.work_orders(), "id", paging.page())
}

data Line is Json, Row { finding: Finding, note: Text, fault: Fault }
data OrderInFull is Json { order: format.Flat<Order>, faults: List<Line> }

fn show_order(_: SignedIn<Bearer>, edit tx: Tx, id: Int) -> OrderInFull {
  order = error.found(tx.find<Order>(access.work_orders(), id))
  lines = tx.all<Line>("""
    select order_line.finding, order_line.note, listed.*
    from {access.order_lines()} join {faults.rows()} listed on listed.id = order_line.fault_id
    where work_order_id = {id} order by position
    """)
  OrderInFull { order: format.Flat(order), faults: lines }
}
