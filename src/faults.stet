// A fault is one thing that's wrong with one kiosk, from its first report until it's closed. Any
// number of work orders may list it.
import json { Json }
import sql { Row }
import server/db { Tx }
import server/row
import ./access { Staff }
import ./money { Price }
import ./repeats { Earlier }
import ./terms { Days, Hours, Terms }

pub type Component = printer | scanner | screen
pub Component is Json
pub Component is Row

pub type Symptom = dead | jam | poor_print | no_read | no_touch | poor_picture | damaged | other
pub Symptom is Json
pub Symptom is Row

pub table can_show(component: Component, symptom: Symptom) -> Bool {
  _        | :dead or :damaged or :other => true
  :printer | :jam or :poor_print         => true
  :scanner | :no_read                    => true
  :screen  | :no_touch or :poor_picture  => true
  _        | _                           => false
}

fn labor_price(in_force: Terms, component: Component) -> Price {
  match component {
    :printer => in_force.printer_labor
    :scanner => in_force.scanner_labor
    :screen => in_force.screen_labor
  }
}

pub type Status = open | awaiting_confirmation | repaired | canceled
pub Status is Json
pub Status is Row

// What staff decide about a repair that the contractor claims.
pub type Verdict = confirmed | rejected
pub Verdict is Json
pub Verdict is Row

pub data Fault is Json, Row {
  id: Int,
  kiosk: Text,
  terminal: Text,
  component: Component,
  symptom: Symptom,
  status: Status,
  repeat_of: Int?,  // The fault whose repair didn't last.
  reported_at: Moment,
  last_seen_at: Moment,  // The latest time at which staff know that it was still there.
  claimed_at: Moment?,   // The time of the repair that awaits confirmation.
  repaired_at: Moment?,  // The time of the repair that staff confirmed.
  canceled_at: Moment?,

  // These come from the terms that were in force at the time of the report that opened it. They
  // don't change if `reported_at` moves.
  labor_price: Price,
  repair_hours: Hours,
  guarantee_days: Days,
}

pub fn Fault.closed_at(self) -> Moment? { @repaired_at else @canceled_at }

// A repair only awaits confirmation if it's the latest, and the fault hasn't been seen since.
pub fn rows() -> sql.Rows<Fault> {
  """
    select fault.*, kiosk.code as kiosk, kiosk.terminal, latest.claimed_at,
      case
        when fault.repaired_at is not null then 'repaired'
        when fault.canceled_at is not null then 'canceled'
        when latest.claimed_at is not null then 'awaiting_confirmation'
        else 'open'
      end as status
    from {access.faults()} join {access.kiosks()} on kiosk.id = fault.kiosk_id
    cross join lateral (
      select max(work.repaired_at) as claimed_at from {access.work()}
      where work.fault_id = fault.id and work.repaired_at > fault.last_seen_at
        and fault.repaired_at is null and fault.canceled_at is null) latest
    """
}

pub fn find(edit tx: Tx, id: Int) -> Fault? { tx.find<Fault>(rows(), id) }

// A fault can only repeat one of its own kind.
pub data FaultKind is Row { kiosk_id: Int, component: Component, symptom: Symptom }

pub fn kind_of(edit tx: Tx, id: Int) -> FaultKind {
  row.required(tx.one<FaultKind>("select * from {access.faults()} where id = {id}"))
}

// Returns the faults of this kind that weren't canceled, oldest first.
pub fn history(edit tx: Tx, kind: FaultKind) -> List<Earlier> {
  tx.all<Earlier>("""
    select * from {access.faults()}
    where kiosk_id = {kind.kiosk_id} and component = {kind.component} and symptom = {kind.symptom}
      and canceled_at is null
    order by id
    """)
}

pub data NewFault { kind: FaultKind, reported_at: Moment, last_seen_at: Moment, repeat_of: Int? }

// Opens a fault, and returns its id.
pub fn add(staff: Staff, edit tx: Tx, new: NewFault) -> Int {
  // Entering a report late doesn't change its terms.
  claim before terms.in_force(_, at) { at == new.reported_at }

  NewFault { kind, reported_at, last_seen_at, repeat_of } = new
  in_force = terms.in_force(edit tx, reported_at)
  row.required(tx.execute_one<Int>("""
    insert into {access.faults_for(staff)} (
      kiosk_id, component, symptom, reported_at, last_seen_at, repeat_of,
      labor_price, repair_hours, guarantee_days)
    values (
      {kind.kiosk_id}, {kind.component}, {kind.symptom}, {reported_at}, {last_seen_at}, {repeat_of},
      {labor_price(in_force, kind.component)}, {in_force.repair_hours}, {in_force.guarantee_days})
    returning id
    """))
}
