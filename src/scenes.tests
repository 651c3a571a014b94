// Steps that the tests share. A scene runs the real server beside an empty database, on a simulated
// network and clock.
import json
import keys { FakeKeys }
import tasks
import server/db { Schema }
import server/scenarios { Reply, TestClient, as_user }
import server/test_db
import ./database
import ./main
import ./money { Aed }
import ./terms { Terms }

const admin_token: Str = "the admin's token for tests"

// The test database accepts any client, so its password is empty.
pub fn test_keys() -> FakeKeys {
  FakeKeys.with_keys([("DATABASE_URL", "".bytes), ("ADMIN_TOKEN", admin_token.bytes)])
}

pub fn with_server(scene: fn()) { test_db.run(main.main, database.Migrations.steps, scene) }

pub fn with_token(name: Str, token: Str) -> TestClient {
  as_user(name).with_header("authorization", "Bearer {token}")
}

pub fn admin() -> TestClient { with_token("admin", admin_token) }

pub fn add_account(name: Str, role: Str) -> TestClient {
  body = json.object().text("name", name).text("role", role).finish()
  id = admin().post("/accounts", body).int_at("id")
  with_token(name, admin().post("/accounts/{id}/token", "").text_at("token"))
}

pub fn place_kiosk(code: Str, terminal: Str) -> Reply {
  admin().put("/kiosks/{code}", json.object().text("terminal", terminal).finish())
}

pub const usual_terms = Terms {
  call_out_fee: 150,
  printer_labor: 200,
  scanner_labor: 250,
  screen_labor: 300,
  repair_hours: 4,
  guarantee_days: 30,
  delay_credit_per_hour: 10,
}

pub fn set_terms(new: Terms) -> Reply { admin().post("/terms", json.encode(new)) }

pub fn part_body(component: Str, price: Int, warranty_days: Int) -> Text {
  json.object()
    .put("component", component)
    .put("price", price)
    .put("warranty_days", warranty_days)
    .finish()
}

pub fn set_part(code: Str, component: Str, price: Int, warranty_days: Int) -> Reply {
  admin().put("/parts/{code}", part_body(component, price, warranty_days))
}

// A time counted from the start of 2023. A scene's own clock starts on 1 March 2027, so a story has
// room to outlast several warranties.
pub fn at(offset: Duration) -> Moment { Moment.from_seconds(1_672_531_200) + offset }

// The start of 2 March 2027, for tests that move a scene's clock forward to a known time.
pub const next_midnight = Moment.from_seconds(1_803_945_600)

pub data Airport { staff: TestClient, contractor: TestClient }

// Each kiosk's code and terminal.
const usual_kiosks: List<(Text, Text)> = [("K-1", "T1"), ("K-2", "T1"), ("K-3", "T2")]

pub fn open_airport(
  first_terms: Terms = usual_terms,
  kiosks: [(Text, Text)] = usual_kiosks,
) -> Airport {
  _ = set_terms(first_terms)
  for (code, terminal) in kiosks { _ = place_kiosk(code, terminal) }

  Airport { staff: add_account("amal", "staff"), contractor: add_account("omar", "contractor") }
}

pub fn with_airport(scene: fn(Airport)) { with_server(() => scene(open_airport())) }

pub fn with_parts(scene: fn(Airport)) {
  with_airport(airport => {
    _ = set_part("HEAD", "printer", 900, 180)
    _ = set_part("ROLLER", "printer", 60, 90)
    _ = set_part("GLASS", "screen", 400, 365)
    scene(airport)
  })
}

// Starts with the usual terms, HEAD on the price list, and just two kiosks: A in T2, and B in T1.
pub fn with_a_and_b(scene: fn(Airport)) {
  with_server(() => {
    airport = open_airport(kiosks: [("A", "T2"), ("B", "T1")])
    _ = set_part("HEAD", "printer", 900, 180)
    scene(airport)
  })
}

pub fn fault_body(kiosk: Str, component: Str, symptom: Str) -> Text {
  json.object().put("kiosk", kiosk).put("component", component).put("symptom", symptom).finish()
}

fn trees(bodies: [Text]) -> List<json.Tree> {
  bodies.map(body => json.try_decode<json.Tree>(body) else panic("a body is JSON"))
}

pub fn order_body(reported_at: Moment, faults: [Text]) -> Text {
  json.object().put("reported_at", reported_at).put("faults", trees(faults)).finish()
}

// Raises a work order for one fault in a printer, and returns the fault's id.
pub fn Airport.report(self, kiosk: Str, reported_at: Moment, symptom: Str = "jam") -> Int {
  body = order_body(reported_at, [fault_body(kiosk, "printer", symptom)])
  @staff.post("/work-orders", body).int_at("faults.0.fault_id")
}

pub fn attended(fault_id: Int) -> Text { json.object().put("fault_id", fault_id).finish() }

pub fn repaired(fault_id: Int, repaired_at: Moment, parts: List<Text> = []) -> Text {
  work = json.object().put("fault_id", fault_id).put("repaired_at", repaired_at)
  if parts.is_empty() { work.finish() } else { work.put("parts", parts).finish() }
}

pub fn visit_body(arrived_at: Moment, left_at: Moment, work: [Text]) -> Text {
  json.object()
    .put("arrived_at", arrived_at)
    .put("left_at", left_at)
    .put("work", trees(work))
    .finish()
}

pub fn Airport.visit(self, arrived_at: Moment, left_at: Moment, work: [Text]) -> Reply {
  @contractor.post("/visits", visit_body(arrived_at, left_at, work))
}

pub fn Airport.extend(self, visit_id: Int, arrived_at: Moment, left_at: Moment) -> Reply {
  body = json.object().put("arrived_at", arrived_at).put("left_at", left_at).finish()
  @contractor.post("/visits/{visit_id}/extend", body)
}

// A fault, and the visit that claims to have repaired it.
pub data Job { fault_id: Int, visit_id: Int }

pub fn Job.new(fault_id: Int, visit_id: Int) -> Job { Job { fault_id, visit_id } }

// Logs a visit that ends with the repair.
pub fn Airport.claim_repair(
  self,
  fault_id: Int,
  repaired_at: Moment,
  parts: List<Text> = [],
  on_site: Duration = 30m,
) -> Job {
  visit = @visit(repaired_at - on_site, repaired_at, [repaired(fault_id, repaired_at, parts)])
  Job(fault_id, visit.int_at("id"))
}

// The action is "confirm", "reject" or "unconfirm". The steps with those names expect it to
// succeed.
pub fn Airport.decide(self, job: Job, action: Str) -> Reply {
  body = json.object().put("visit_id", job.visit_id).finish()
  @staff.post("/faults/{job.fault_id}/{action}", body)
}

pub fn Airport.confirm(self, job: Job) { expect @decide(job, "confirm").status() == 204 }
pub fn Airport.reject(self, job: Job) { expect @decide(job, "reject").status() == 204 }
pub fn Airport.unconfirm(self, job: Job) { expect @decide(job, "unconfirm").status() == 204 }

pub fn Airport.fix(self, fault_id: Int, repaired_at: Moment) {
  @confirm(@claim_repair(fault_id, repaired_at))
}

// Reports a fault in a printer, and claims its repair.
pub fn Airport.claimed_job(
  self,
  kiosk: Str,
  reported_at: Moment,
  symptom: Str,
  parts: List<Text> = [],
  took: Duration = 1h,
) -> Job {
  @claim_repair(@report(kiosk, reported_at, symptom), reported_at + took, parts)
}

// The same, and staff confirm it. One that took 44 hours has a credit of 400.
pub fn Airport.confirmed_job(
  self,
  kiosk: Str,
  reported_at: Moment,
  symptom: Str,
  parts: List<Text> = [],
  took: Duration = 1h,
) -> Job {
  job = @claimed_job(kiosk, reported_at, symptom, parts, took)
  @confirm(job)
  job
}

pub fn Airport.try_cancel(self, fault_id: Int) -> Reply {
  @staff.post("/faults/{fault_id}/cancel", "")
}

pub fn Airport.cancel(self, fault_id: Int) { expect @try_cancel(fault_id).status() == 204 }

// Records that access was denied, and returns the denial's id.
pub fn Airport.deny(self, kiosk: Str, started_at: Moment, ended_at: Moment) -> Int {
  body = json.object().put("kiosk", kiosk).put("started_at", started_at).put("ended_at", ended_at)
  @staff.post("/access-denials", body.finish()).int_at("id")
}

pub fn Airport.deny_for_good(self, kiosk: Str, started_at: Moment) {
  body = json.object().put("kiosk", kiosk).put("started_at", started_at).finish()
  expect @staff.post("/access-denials", body).status() == 201
}

// Returns K-1's seconds of downtime, and its delay credit.
pub fn Airport.downtime_and_credit(self) -> (Int, Text) {
  report = @staff.get("/delay-credits")
  (report.int_at("kiosks.0.downtime_seconds"), report.json_at("kiosks.0.credit"))
}

pub fn bill(kind: Str, item_id: Int, amount: Int) -> Text {
  json.object().put("kind", kind).put("item_id", item_id).put("amount", amount).finish()
}

pub fn invoice_body(number: Str, lines: [Text]) -> Text {
  json.object().put("number", number).put("lines", trees(lines)).finish()
}

// Submits an invoice, and returns its id.
pub fn Airport.submit(self, number: Str, lines: [Text]) -> Int {
  @contractor.post("/invoices", invoice_body(number, lines)).int_at("id")
}

pub fn approval(id: Int) -> Reply { admin().post("/invoices/{id}/approve", "") }

pub fn approval_up_to(id: Int, figure: Str) -> Reply {
  admin().post("/invoices/{id}/approve", `{"payment_at_most":` + figure + `}`)
}

pub fn outcomes(id: Int) -> List<Text> {
  invoice = admin().get("/invoices/{id}")
  List.filled_by(invoice.int_at("lines.size"), i => invoice.text_at("lines.{i}.check.outcome"))
}

// Sends two requests at about the same time, and returns their replies. The test is run with each
// of them ahead of the other, by several margins.
pub fn at_once(
  first: concurrent fn() -> Reply,
  second: concurrent fn() -> Reply,
) -> (Reply, Reply) {
  lead = 1ms * each(-200, -60, -20, 0, 20, 60, 200)
  replies = tasks.map_index(2, index => {
    _ = tasks.sleep(if index == 0 { 200ms } else { 200ms + lead })
    if index == 0 { first() } else { second() }
  })

  (replies[0], replies[1])
}

pub fn head(fitting_id: Int) -> Text { bill("part", fitting_id, 900) }
pub fn roller(fitting_id: Int) -> Text { bill("part", fitting_id, 60) }

pub fn Job.fee_and_labor(self) -> List<Text> {
  [bill("call_out", @visit_id, 150), bill("labor", @fault_id, 200)]
}

// Returns all six figures of a settlement. An approval's reply is one, and an invoice has one under
// the prefix "settlement.".
pub fn figures(reply: Reply, prefix: Str = "") -> List<Aed> {
  names = [
    "approved", "delay_credit", "labor_recovered", "parts_recovered", "payment", "credit_carried",
  ]
  names.map(name => json.decode<Aed>(reply.json_at("{prefix}{name}")))
}

// Submits and approves an invoice for the lines, and returns its figures.
pub fn Airport.approve(self, number: Str, lines: [Text]) -> List<Aed> {
  figures(approval(@submit(number, lines)))
}

// Pays for fitting 2, and then confirms the earlier job whose warranty covers it, which it returns.
pub fn Airport.pay_for_covered_head(self) -> Job {
  earlier = @claimed_job("K-1", at(0h), "jam", ["HEAD"])
  _ = @confirmed_job("K-1", at(960h), "poor_print", ["HEAD"])
  expect approval(@submit("A", [head(2)])).json_at("payment") == "900.00"
  @confirm(earlier)
  earlier
}
