// Who is calling, and which tables they may write. Everyone who's signed in works on the same
// contract and may read its records. A statement can only write a table through a function here,
// which asks for the right kind of caller.

import error
import json { Json }
import keys
import sql { Everyone, Row, Rows, Writable }
import server/auth
import server/db { Tx }
import server/http { SignedIn }
import server/row_ids
import server/tables
import server/verbs

// ## Callers

// In order of rank, since the library knows a role by its number.
pub type Role = contractor | staff | manager
pub Role is Json
pub Role is Row

pub type Bearer {
  account_id: Int,
  token_hash: [u8; 32]?,  // It's none for the admin's token, which isn't stored.
}

pub check Manager { pub readonly id: Int }

pub Manager is verbs.Caller<Bearer> {
  checks = ["manager"]
  role = Int(Role.manager)
  fn admit(take by: SignedIn<Bearer>, _: (), edit tx: Tx) -> Manager {
    Manager { id: account_id(edit tx, by.id) }
  }
}

// One of the airport's own people, which includes its managers.
pub check Staff { pub readonly id: Int }

pub Staff is verbs.Caller<Bearer> {
  checks = ["staff"]
  role = Int(Role.staff)
  fn admit(take by: SignedIn<Bearer>, _: (), edit tx: Tx) -> Staff {
    Staff { id: account_id(edit tx, by.id) }
  }
}

// Nobody else may act for the contractor, whatever their rank.
pub check Contractor { pub readonly id: Int }

pub Contractor is verbs.Caller<Bearer> {
  checks = ["contractor"]
  fn admit(take by: SignedIn<Bearer>, _: (), edit tx: Tx) -> Contractor {
    if by.role != Int(Role.contractor) { fail error.forbidden("only the contractor may do that") }
    Contractor { id: account_id(edit tx, by.id) }
  }
}

// A token can be withdrawn after sign-in, while the request's body is still on its way. So it's
// looked up again in the transaction that acts on it.
fn account_id(edit tx: Tx, bearer: Bearer) -> Int {
  hash = bearer.token_hash else return bearer.account_id
  tx.one<Int>("select id from {Accounts.rows()} where token_hash = {hash}")
    else fail error.new(401, "sign in to do this")
}

// The first migration adds this account, which is a manager.
const admin_id = 1

// Whoever issues a token can act in its account's name, even after losing their own.
pub fn check_may_issue_token(manager: Manager, edit tx: Tx, owner_id: Int) {
  if manager.id == admin_id or manager.id == owner_id { return }

  if tx.one<Role>("select role from {Accounts.rows()} where id = {owner_id}") == :manager {
    fail error.forbidden("only account 1 may issue a token for another manager")
  }
}

data TokenOwner is Row { id: Int, role: Role }

// The admin's token is a setting. Every other is stored, as its hash.
pub fn sign_in(request: http.SignInRequest, admin_token: keys.Key) -> auth.SignIn<Bearer> {
  proof = auth.verify_key("ADMIN_TOKEN", request.bearer(), admin_token) catch e {
    return auth.key_unavailable(e)
  }

  if proof is not none {
    admin = Bearer { account_id: admin_id, token_hash: none }
    return auth.by_proof_lookup_with_id(proof, _ => :found(admin, Int(Role.manager)), name_of)
  }

  auth.by_hash_with_id(request.bearer(), hash => {
    owner = Accounts.whole().find_by_token<TokenOwner>("token_hash", hash) else return :unknown
    :found(Bearer { account_id: owner.id, token_hash: hash }, Int(owner.role))
  }, name_of)
}

// Idempotency keys are stored under this name, so a retry with a new token is still a retry.
fn name_of(bearer: Bearer) -> Text { "{bearer.account_id}" }

// ## Tables

pub type Accounts {}

Accounts is tables.Shared {
  name = "account"
  fixed = ["role"]  // Or a token that was issued for staff could become a manager's.
}

pub fn accounts_for(_: Manager) -> Writable<Accounts, Everyone> { Accounts.rows() }

pub type Kiosks {}

Kiosks is tables.Shared {
  name = "kiosk"
  fixed = ["code"]
}

pub Kiosks is row_ids.Table {
  Key = Int
  fn column() -> row_ids.Column { Kiosks.whole().ids_in("id") }
}

pub fn kiosks() -> Rows<Kiosks> { Kiosks.rows().read_only() }
pub fn kiosks_for(_: Manager) -> Writable<Kiosks, Everyone> { Kiosks.rows() }

// Transactions that write the faults of several kiosks could deadlock, so they take these locks
// first.
pub fn lock_kiosks(_: Staff, edit tx: Tx, codes: [Text]) {
  _ = tx.all<Int>(
    "select id from {Kiosks.rows()} where code = any({codes}) order by id for no key update"
  )
}

pub type TermsTable {}
TermsTable is tables.Shared { name = "terms" }

pub fn terms() -> Rows<TermsTable> { TermsTable.rows().read_only() }
pub fn terms_for(_: Manager) -> Writable<TermsTable, Everyone> { TermsTable.rows() }

pub type Parts {}

Parts is tables.Shared {
  name = "part"
  fixed = ["code", "component"]
}

pub Parts is row_ids.Table {
  Key = Int
  fn column() -> row_ids.Column { Parts.whole().ids_in("id") }
}

pub fn parts() -> Rows<Parts> { Parts.rows().read_only() }
pub fn parts_for(_: Manager) -> Writable<Parts, Everyone> { Parts.rows() }

pub type PartPrices {}
PartPrices is tables.Shared { name = "part_price" }

pub fn part_prices() -> Rows<PartPrices> { PartPrices.rows().read_only() }
pub fn part_prices_for(_: Manager) -> Writable<PartPrices, Everyone> { PartPrices.rows() }

pub type Faults {}

Faults is tables.Shared {
  name = "fault"
  fixed = ["kiosk_id", "component", "symptom", "labor_price", "repair_hours", "guarantee_days"]
}

pub fn faults() -> Rows<Faults> { Faults.rows().read_only() }
pub fn faults_for(_: Staff) -> Writable<Faults, Everyone> { Faults.rows() }

pub type WorkOrders {}
WorkOrders is tables.Shared { name = "work_order" }

pub fn work_orders() -> Rows<WorkOrders> { WorkOrders.rows().read_only() }
pub fn work_orders_for(_: Staff) -> Writable<WorkOrders, Everyone> { WorkOrders.rows() }

pub type OrderLines {}
OrderLines is tables.Shared { name = "order_line" }

pub fn order_lines() -> Rows<OrderLines> { OrderLines.rows().read_only() }
pub fn order_lines_for(_: Staff) -> Writable<OrderLines, Everyone> { OrderLines.rows() }

pub type Visits {}

Visits is tables.Shared {
  name = "visit"
  fixed = ["call_out_fee"]
}

pub fn visits() -> Rows<Visits> { Visits.rows().read_only() }
pub fn visits_for(_: Contractor) -> Writable<Visits, Everyone> { Visits.rows() }
pub fn visits_to_strike(_: Staff) -> Writable<Visits, Everyone> { Visits.rows() }

pub type WorkTable {}

WorkTable is tables.Shared {
  name = "work"
  fixed = ["visit_id", "repaired_at"]
}

pub fn work() -> Rows<WorkTable> { WorkTable.rows().read_only() }
pub fn work_for(_: Contractor) -> Writable<WorkTable, Everyone> { WorkTable.rows() }
pub fn work_to_decide(_: Staff) -> Writable<WorkTable, Everyone> { WorkTable.rows() }
pub fn work_to_strike(_: Staff) -> Writable<WorkTable, Everyone> { WorkTable.rows() }

pub type Fittings {}

Fittings is tables.Shared {
  name = "fitting"
  fixed = ["visit_id", "fault_id", "kiosk_id", "repaired_at", "part", "price", "warranty_days"]
}

pub fn fittings() -> Rows<Fittings> { Fittings.rows().read_only() }
pub fn fittings_for(_: Contractor) -> Writable<Fittings, Everyone> { Fittings.rows() }

pub type Denials {}

Denials is tables.Shared {
  name = "denial"
  fixed = ["kiosk_id", "started_at"]
}

pub fn denials() -> Rows<Denials> { Denials.rows().read_only() }
pub fn denials_for(_: Staff) -> Writable<Denials, Everyone> { Denials.rows() }

pub type Invoices {}

Invoices is tables.Shared {
  name = "invoice"
  fixed = ["number", "billed"]
}

pub fn invoices() -> Rows<Invoices> { Invoices.rows().read_only() }
pub fn invoices_for(_: Contractor) -> Writable<Invoices, Everyone> { Invoices.rows() }
pub fn invoices_to_decide(_: Manager) -> Writable<Invoices, Everyone> { Invoices.rows() }

pub type InvoiceLines {}

InvoiceLines is tables.Shared {
  name = "invoice_line"
  fixed = ["invoice_id", "position", "kind", "item_id", "amount"]
}

pub fn invoice_lines() -> Rows<InvoiceLines> { InvoiceLines.rows().read_only() }
pub fn invoice_lines_for(_: Contractor) -> Writable<InvoiceLines, Everyone> { InvoiceLines.rows() }

pub fn invoice_lines_to_decide(_: Manager) -> Writable<InvoiceLines, Everyone> {
  InvoiceLines.rows()
}

pub type DeductedDelay {}
DeductedDelay is tables.Shared { name = "deducted_delay" }

pub fn deducted_delay() -> Rows<DeductedDelay> { DeductedDelay.rows().read_only() }
pub fn deducted_delay_for(_: Manager) -> Writable<DeductedDelay, Everyone> { DeductedDelay.rows() }
