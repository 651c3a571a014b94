// A fitting is one spare part that a repair used. It belongs to that item of work, so the database
// moves it or deletes it along with the work.
import error
import json { Json }
import sql { Row }
import server/db { Tx }
import server/row
import ./access { Contractor }
import ./faults { Fault }
import ./money { Price }
import ./parts { Part }
import ./terms { Days }
import ./texts { Code }
import ./warranties

pub type Codes = List<Code>
  where it.size <= 10 and Set.of(it).size == it.size, "must be up to 10 different codes"

pub data Fitting is Json, Row {
  id: Int,
  part: Text,

  // These were in force at the time of the repair.
  price: Price,
  warranty_days: Days,
}

// Adds the parts of a repair that has just been recorded, and numbers them in the order given.
pub fn record(
  contractor: Contractor,
  edit tx: Tx,
  visit_id: Int,
  fault: Fault,
  repaired_at: Moment,
  codes: Codes,
) {
  // Logging a repair late doesn't change its prices.
  claim before parts.in_force(at) { at == repaired_at }

  if codes.is_empty() { return }

  kiosk_id =
    row.required(tx.one<Int>("select kiosk_id from {access.faults()} where id = {fault.id}"))
  listed =
    tx.all<Part>("select * from {parts.in_force(repaired_at)} listed where code = any({codes})")
  for code in codes {
    part = listed.first_where(each => each.code == code) else fail error.bad_request(
      "a part for fault {fault.id} isn't on the price list",
      code: "unknown_part",
    )
    error.check(
      part.component == fault.component,
      "fault {fault.id} is in a {fault.component}, but one of its parts is for a {part.component}",
      code: "wrong_component",
    )
    tx.execute("""
      insert into {access.fittings_for(contractor)} (
        visit_id, fault_id, kiosk_id, repaired_at, part, price, warranty_days)
      values (
        {visit_id}, {fault.id}, {kiosk_id}, {repaired_at}, {code}, {part.price}, {part.warranty_days})
      """)
  }
}

data Placed is Row { visit_id: Int, fault_id: Int, fitting: Fitting }

// Groups the fittings by their work's visit and fault.
pub fn by_work(edit tx: Tx, rows: sql.Rows<access.Fittings>) -> Map<(Int, Int), List<Fitting>> {
  var grouped = Map<(Int, Int), List<Fitting>>()
  for placed in tx.all<Placed>("select * from {rows} order by id") {
    grouped.get_or_insert((placed.visit_id, placed.fault_id), []).push(placed.fitting)
  }

  grouped
}

// Returns the ids of these kiosks' confirmed fittings that are under warranty. That's worked out
// afresh each time, since an earlier repair can be confirmed later. Only one kiosk's history is
// held at a time.
pub fn under_warranty(edit tx: Tx, kiosk_ids: Set<Int>) -> Set<Int> {
  var found = Set<Int>()
  for kiosk_id in kiosk_ids {
    history = tx.all<warranties.Fitted>("""
      select fitting.* from {access.fittings()}
      join {access.work()} on work.visit_id = fitting.visit_id and work.fault_id = fitting.fault_id
      where fitting.kiosk_id = {kiosk_id} and work.verdict = 'confirmed'
      order by fitting.repaired_at, fitting.id
      """)
    found.add_all(warranties.covered(history))
  }

  found
}
