// Staff record the times when the contractor was denied access to a kiosk.
import error
import json { Json }
import sql { Row }
import server/db { Page, Tx }
import server/http { Created, SignedIn }
import server/owned
import server/row
import server/verbs { Verbs }
import ./access { Bearer, Staff }
import ./kiosks
import ./texts { Code, Note }
import ./times

pub fn add_routes(edit router: http.Router<Bearer>) {
  router.change("POST /access-denials", deny)
  router.change("POST /access-denials/:id/end", end_denial)
  router.change("DELETE /access-denials/:id", strike_denial)
  router.query("GET /access-denials", list_denials)
}

pub data Denial is Json, Row {
  id: Int,
  kiosk: Text,
  started_at: Moment,
  ended_at: Moment?,  // It's none while access is still denied.
  reason: Text,
  recorded_by: Int,
}

pub fn rows() -> sql.Rows<Denial> {
  """
    select denial.*, kiosk.code as kiosk
    from {access.denials()} join {access.kiosks()} on kiosk.id = denial.kiosk_id
    """
}

data NewDenial is Json { kiosk: Code, started_at: Moment?, ended_at: Moment?, reason: Note = "" }
data Added is Json, Row { id: Int }

fn deny(staff: Staff, edit tx: Tx, new: NewDenial) -> Created<Added> {
  kiosk_id = kiosks.id_of(edit tx, new.kiosk)
  started_at = times.stated_or_now("started_at", new.started_at)
  if new.ended_at is some(ended_at) { check_end(started_at, ended_at) }

  Created(row.required(tx.execute_one<Added>("""
    insert into {access.denials_for(staff)} (kiosk_id, started_at, ended_at, reason, recorded_by)
    values ({kiosk_id}, {started_at}, {new.ended_at}, {new.reason}, {staff.id}) returning id
    """)))
}

fn check_end(started_at: Moment, ended_at: Moment) {
  times.check("ended_at", ended_at)
  error.check(started_at <= ended_at, "a denial can't end before it starts", code: "bad_time")
}

data Ending is Json { ended_at: Moment? }

fn end_denial(staff: Staff, edit tx: Tx, id: Int, ending: Ending) {
  denial = error.found(tx.find<Denial>(rows(), id))
  if denial.ended_at is not none { fail error.conflict("it has ended", code: "already_ended") }

  ended_at = ending.ended_at else Clock.now()
  check_end(denial.started_at, ended_at)
  tx.must_change("update {access.denials_for(staff)} set ended_at = {ended_at} where id = {id}")
}

fn strike_denial(staff: Staff, edit tx: Tx, id: Int) {
  tx.must_change("delete from {access.denials_for(staff)} where id = {id}")
}

fn list_denials(_: SignedIn<Bearer>, edit tx: Tx, paging: owned.Wanted<100>) -> Page<Denial> {
  tx.page<Denial>(rows(), "id", paging.page())
}
