// The contractor submits invoices, and a manager approves or rejects each. Until then an invoice is
// checked afresh whenever it's read. Approval saves the result for good.
import error
import format { Flat }
import json { Json }
import sql { Row }
import server/db { Page, Tx }
import server/http { Created, SignedIn }
import server/owned
import server/row
import server/verbs { Verbs }
import ./access { Bearer, Contractor, Manager }
import ./billing { Balance, BilledPart, Checked, Labor, Line, Records, Settlement }
import ./debts
import ./faults
import ./fittings
import ./money { Aed, Price }
import ./stays
import ./texts { Note }

pub fn add_routes(edit router: http.Router<Bearer>) {
  router.change("POST /invoices", submit)
  router.query("GET /invoices", list_invoices)
  router.change("POST /invoices/:id/reject", reject)

  // The ledger is worked out for every kiosk at once, with no wait between one and the next.
  router.with(http.Options { ..debts.long_running, cpu: 10s }, group => {
    group.query("GET /invoices/:id", show_invoice)
    group.change("POST /invoices/:id/approve", approve)
  })
}

type Status = submitted | approved | rejected
Status is Json
Status is Row

data Invoice is Json, Row {
  id: Int,
  number: Text,
  status: Status,
  billed: Aed,
  submitted_at: Moment,
  submitted_by: Int,
  decided_at: Moment?,
  decided_by: Int?,
  reason: Text?,  // Why it was rejected.
  payment: Aed?,  // What was approved for payment.
}

type Number = Text where 1 <= it.char_count() <= 60

type Lines = List<Line> where 1 <= it.size <= 2000

data NewInvoice is Json { number: Number, lines: Lines }
data NewLine is Row { invoice_id: Int, position: Int, line: Line }
data Added is Json { id: Int }

// Lines that are wrong are taken as they are, so that the check can say what's wrong with each.
fn submit(contractor: Contractor, edit tx: Tx, new: NewInvoice) -> Created<Added> {
  billed: Aed = new.lines.sum(line => line.amount)
  id = tx.execute_one<Int>("""
    insert into {access.invoices_for(contractor)} (number, billed, submitted_at, submitted_by)
    values ({new.number}, {billed}, {Clock.now()}, {contractor.id})
    on conflict (number) where status <> 'rejected' do nothing returning id
    """)
    else fail error.conflict("another invoice has that number", code: "number_taken")

  lines = List.filled_by(new.lines.size, position => {
    NewLine { invoice_id: id, position, line: new.lines[position] }
  })

  _ = tx.insert_all(access.invoice_lines_for(contractor), lines)
  Created(Added { id })
}

type Limit = Aed where it >= 0

// A null is refused, since a client that had lost the figure would approve any payment.
data Approval { payment_at_most: Limit? }
Approval is Json { null_is_none = false }

fn approve(
  manager: Manager,
  edit tx: Tx,
  id: Int,
  request: http.Request,
  body: http.Body,
  approval: http.Later<Approval>,
) -> Settlement {
  // A figure in the URL would otherwise be ignored, however it's spelled.
  if request.target().cut('?').1 is some(query) and not query.is_empty() {
    fail error.bad_request("an approval takes no query, so put payment_at_most in the body")
  }

  limit = if body.bytes.is_empty() { none } else { approval.read().payment_at_most }
  approve_up_to(manager, edit tx, id, limit)
}

fn approve_up_to(manager: Manager, edit tx: Tx, id: Int, limit: Limit?) -> Settlement {
  claim if succeeds and limit is some(most) { result.payment <= most }

  require_undecided(edit tx, id)
  owed = debts.load(edit tx)
  Assessment { checked, settlement } = assess(edit tx, id, owed.balance)
  if limit is some(most) and settlement.payment > most {
    fail error.conflict("the payment would now be {settlement.payment}", code: "payment_changed")
  }

  for position, line in checked {
    tx.must_change("""
      update {access.invoice_lines_to_decide(manager)}
      set outcome = {line.outcome}, approved = {line.approved}
      where invoice_id = {id} and position = {position}
      """)
  }

  tx.must_change("""
    update {access.invoices_to_decide(manager)}
    set status = 'approved', decided_at = {Clock.now()}, decided_by = {manager.id},
      approved = {settlement.approved}, delay_credit = {settlement.delay_credit},
      labor_recovered = {settlement.labor_recovered},
      parts_recovered = {settlement.parts_recovered}, payment = {settlement.payment},
      credit_carried = {settlement.credit_carried}
    where id = {id}
    """)
  debts.record_deduction(manager, edit tx, owed, settlement.delay_credit)
  settlement
}

data Rejection is Json { reason: Note }

fn reject(manager: Manager, edit tx: Tx, id: Int, rejection: Rejection) {
  require_undecided(edit tx, id)
  tx.must_change("""
    update {access.invoices_to_decide(manager)}
    set status = 'rejected', decided_at = {Clock.now()}, decided_by = {manager.id},
      reason = {rejection.reason}
    where id = {id}
    """)
}

fn require_undecided(edit tx: Tx, id: Int) {
  status = error.found(tx.find<Invoice>(access.invoices(), id)).status
  if status != :submitted {
    fail error.conflict("it was {status}", code: "already_decided")
  }
}

data Assessment { checked: List<Checked>, settlement: Settlement }

// Works out what approving the invoice now would pay.
fn assess(edit tx: Tx, id: Int, balance: Balance) -> Assessment {
  lines = lines_of(edit tx, id)
  checked = billing.check_lines(lines, records_for(edit tx, lines))
  Assessment { checked, settlement: billing.settle(checked, balance) }
}

fn lines_of(edit tx: Tx, id: Int) -> List<Line> {
  tx.all<Line>("select * from {access.invoice_lines()} where invoice_id = {id} order by position")
}

data VisitRow is Row { id: Int, call_out_fee: Price }
data FaultRow is Row { id: Int, labor: Labor }
data FittingRow is Row { id: Int, kiosk_id: Int, fitting: BilledPart }

fn records_for(edit tx: Tx, lines: [Line]) -> Records {
  ids = lines.map(line => line.item_id)
  visit_rows = tx.all<VisitRow>("select * from {access.visits()} where id = any({ids})")
  fault_rows = tx.all<FaultRow>("select * from {faults.rows()} listed where id = any({ids})")
  fitting_ids = lines.filter(line => line.kind is :part).map(line => line.item_id)
  fitting_rows = tx.all<FittingRow>("""
    select fitting.id, fitting.kiosk_id, fitting.price, work.verdict, listed.status as fault_status
    from {access.fittings()}
    join {access.work()} on work.visit_id = fitting.visit_id and work.fault_id = fitting.fault_id
    join {faults.rows()} listed on listed.id = fitting.fault_id
    where fitting.id = any({fitting_ids})
    """)

  // A stay can be joined up, or have been paid for, by visits that this invoice doesn't name.
  stay_of = stays.group(
    tx.all<stays.Visit>("select id, arrived_at, left_at from {access.visits()} order by arrived_at")
  )
  billed_stays = Set.of(ids.filter_map(id => stay_of.get(id)))
  related_ids = ids + stay_of.filter((_, stay) => billed_stays.has(stay)).keys()
  paid = tx.all<Line>(
    "select * from {access.invoice_lines()} where item_id = any({related_ids}) and approved > 0"
  )

  Records {
    call_out_fees: Map.of(visit_rows, visit => (visit.id, visit.call_out_fee)),
    stays: stay_of,
    labor: Map.of(fault_rows, fault => (fault.id, fault.labor)),
    fittings: Map.of(fitting_rows, each => (each.id, each.fitting)),
    under_warranty: fittings.under_warranty(
      edit tx,
      Set.of(fitting_rows.map(each => each.kiosk_id)),
    ),
    paid,
  }
}

fn saved_assessment(edit tx: Tx, id: Int) -> Assessment {
  checked = tx.all<Checked>("""
    select outcome, approved from {access.invoice_lines()}
    where invoice_id = {id} and outcome is not null and approved is not null order by position
    """)
  settlement = row.required(tx.one<Settlement>("""
    select approved, delay_credit, labor_recovered, parts_recovered, payment, credit_carried
    from {access.invoices()}
    where id = {id} and approved is not null and delay_credit is not null
      and payment is not null and credit_carried is not null
    """))
  Assessment { checked, settlement }
}

data Filter is http.Query { status: Status? = none }

fn list_invoices(
  _: SignedIn<Bearer>,
  edit tx: Tx,
  filter: Filter,
  paging: owned.Wanted<100>,
) -> Page<Invoice> {
  var rows = access.invoices()
  if filter.status is some(status) { rows = rows.where("status = {status}") }
  tx.page<Invoice>(rows, "id", paging.page())
}

data ShownLine is Json { line: Flat<Line>, check: Checked? }

data InvoiceInFull is Json {
  invoice: Flat<Invoice>,
  lines: List<ShownLine>,
  settlement: Settlement?,
}

fn show_invoice(_: SignedIn<Bearer>, edit tx: Tx, id: Int) -> InvoiceInFull {
  invoice = error.found(tx.find<Invoice>(access.invoices(), id))
  assessment: Assessment? = match invoice.status {
    :submitted => assess(edit tx, id, debts.load(edit tx).balance)
    :approved => saved_assessment(edit tx, id)
    :rejected => none
  }

  var lines = List<ShownLine>()
  for position, line in lines_of(edit tx, id) {
    lines.push(ShownLine { line: Flat(line), check: assessment.map(it => it.checked[position]) })
  }

  InvoiceInFull { invoice: Flat(invoice), lines, settlement: assessment?.settlement }
}
