// Enters random paperwork through the real routes: late, out of order, mistaken and under changing
// terms. The server has to accept just what the logbook does, and agree with it after every step.
import json
import keys
import random
import server/scenarios { Reply, move_clock }
import ./logbook { Denial, Fault, Fitting, Line, Logbook, Part, Trouble, Version, Visit, Work }
import ./money { Aed }
import ./scenes { Airport, Job, admin, set_terms, usual_terms, with_server }
import ./terms { Terms }

with scenarios
with Keys, keys.KeyChecks = scenes.test_keys()

const kiosks: List<Text> = ["K-1", "K-2"]

// There are few, so that they often come back and overlap.
const troubles: List<Trouble> = [
  Trouble { kiosk: "K-1", component: "printer", symptom: "jam" },
  Trouble { kiosk: "K-1", component: "printer", symptom: "dead" },
  Trouble { kiosk: "K-1", component: "scanner", symptom: "dead" },
  Trouble { kiosk: "K-2", component: "scanner", symptom: "dead" },
  Trouble { kiosk: "K-2", component: "screen", symptom: "dead" },
]

// Each part's code and component.
const parts: List<(Text, Text)> = [
  ("HEAD", "printer"),
  ("ROLLER", "printer"),
  ("LENS", "scanner"),
  ("GLASS", "screen"),
]

// The logbook's hours begin after the scene does.
fn moment(hour: Int) -> Moment { scenes.next_midnight + 1h * hour }

data Invoice {
  id: Int,
  lines: List<Line>,
  as_decided: Text? = none,  // What the server showed just after it was approved or rejected.
}

data Play { airport: Airport, book: Logbook, rng: random.Rng, invoices: List<Invoice> = [] }

// Checks that a request was accepted if it's valid and refused if not, and returns which.
fn is_accepted(reply: Reply, is_valid: Bool) -> Bool {
  expect reply.status() / 100 == if is_valid { 2 } else { 4 }
  is_valid
}

fn Play.past_hour(edit self) -> Int {
  max_age = if @rng.chance(0.7) { 8 } else { 60 }
  max(@book.now - @rng.below(max_age), 0)
}

// Favors the last few, which are likelier to be unfinished.
fn pick<T: Copy>(edit rng: random.Rng, items: [T]) -> T? {
  count = if rng.chance(0.7) { 3 } else { items.size }
  rng.choice(items.last_items(count))
}

fn Play.pass_time(edit self) {
  max_hours = if @rng.chance(0.8) { 6 } else { 40 }
  @book.now += @rng.between(1, max_hours)
  @set_clock()
}

// Requests take simulated time, which would add up to seconds that the logbook knows nothing of.
fn Play.set_clock(self) { move_clock(moment(@book.now) + 1ms - Clock.now()) }

fn Play.change_terms(edit self) {
  @pass_time()
  terms = Terms {
    call_out_fee: Aed(@rng.between(100, 199)),
    printer_labor: Aed(@rng.between(200, 299)),
    scanner_labor: Aed(@rng.between(300, 399)),
    screen_labor: Aed(@rng.between(400, 499)),
    repair_hours: @rng.below(12),
    guarantee_days: @rng.below(3),
    delay_credit_per_hour: Aed.units(@rng.below(500)),
  }

  expect set_terms(terms).status() == 201
  @book.versions.push(Version { set_in: @book.now, terms })
}

fn Play.list_part(edit self, code: Str, component: Str) {
  (price, warranty_days) = (@rng.between(100, 499), @rng.below(4))
  is_valid = @book.price_list.all(part => part.code != code or part.component == component)
  if is_accepted(scenes.set_part(code, component, price, warranty_days), is_valid) {
    @book.price_list.push(Part { set_in: @book.now, code, component, price, warranty_days })
  }
}

fn Play.change_part(edit self) {
  @pass_time()
  (code, component) = parts[@rng.below(parts.size)]
  is_mistaken = @rng.chance(0.2)
  @list_part(code, if is_mistaken { "screen" } else { component })
}

fn Play.report(edit self, trouble: Trouble, hour: Int) {
  line = scenes.fault_body(trouble.kiosk, trouble.component, trouble.symptom)
  reply = @airport.staff.post("/work-orders", scenes.order_body(moment(hour), [line]))
  if not is_accepted(reply, hour <= @book.now) { return }

  (id, finding) = (reply.int_at("faults.0.fault_id"), reply.text_at("faults.0.finding"))
  if @book.joined_by(trouble, hour) is some(known) {
    expect id == known and finding == "already_reported"
    if edit @book.fault(id) is some(fault) { fault.reports.push(hour) }
  } else {
    is_guaranteed = @book.faults.any(fault => @book.guarantees(fault, trouble, hour))
    expect finding == if is_guaranteed { "repeat" } else { "new" }
    @book.faults.push(Fault { id, trouble, priced_in: hour, reports: [hour] })
  }
}

fn Play.report_any(edit self) {
  (trouble, hour) = (troubles[@rng.below(troubles.size)], @past_hour())
  @report(trouble, hour)
}

// Dates a report within an hour of the start or the end of a guarantee.
fn Play.report_at_edge(edit self) {
  fault = @rng.choice(@book.faults.filter(each => each.repaired is not none)) else return
  edge = (if @rng.chance(0.3) { fault.repaired } else { @book.guarantee_end(fault) }) else return
  hour = edge + @rng.between(-1, 1)
  @report(fault.trouble, hour)
}

// Chance alone would seldom report a repeat after its labor had been paid.
fn Play.reveal_repeat(edit self) {
  paid = @rng.choice(@book.paid.filter(each => each.line.kind == "labor")) else return
  fault = @book.fault(paid.line.item_id) else panic("labor is paid for a known fault")
  earlier = @book.faults.last_where(each => each.trouble == fault.trouble and each.id < fault.id)
    else return
  hour = earlier.repaired else return
  @report(earlier.trouble, hour)
}

// They may be unlisted, repeated or for another component. They get their ids from the server.
fn Play.pick_parts(edit self, fault: Fault) -> List<Fitting> {
  var codes = List<Text>()
  for (code, component) in parts {
    if component == fault.trouble.component and @rng.chance(0.7) { codes.push(code) }
  }

  if @rng.chance(0.1) {
    codes.push(if @rng.chance(0.3) { "BELT" } else { "HEAD" })
  }

  codes.map(code => Fitting { id: 0, code })
}

// Copies the ids that the server gave the work's parts, which have to be above all that it has.
fn Play.numbered(self, visit_id: Int, take work: Work) -> Work {
  visit = json.parse(@airport.staff.get("/visits/{visit_id}").body)
  var last_id = @book.fitted().map(each => each.id).max() else 0
  for shown in visit.at("work").items() {
    if shown.at("fault_id").int() != work.fault_id { continue }
    for index, edit fitting in work.parts {
      fitting.id = shown.at("parts").item(index).at("id").int()
      expect fitting.id > last_id
        and shown.at("parts").item(index).at("part").text() == fitting.code
      last_id = fitting.id
    }
  }

  work
}

fn Play.pick_work(edit self, visit: Visit) -> Work? {
  may_be_closed = @rng.chance(0.15)
  fault = try @rng.choice(@book.faults.filter(each => may_be_closed or each.closed() is none))
  hour = @rng.between(visit.arrived, visit.left)
  var work = Work { fault_id: fault.id, repaired: if @rng.chance(0.8) { hour } else { none } }
  if work.repaired is not none or @rng.chance(0.1) { work.parts = @pick_parts(fault) }
  work
}

fn work_body(work: Work) -> Text {
  json.object()
    .put("fault_id", work.fault_id)
    .put("repaired_at", work.repaired.map(hour => moment(hour)))
    .put("parts", work.parts.map(fitting => copy fitting.code))
    .finish()
}

fn hour_long_visit(left: Int) -> Visit {
  Visit { id: 0, arrived: left - 1, left, priced_in: left - 1, work: [] }
}

fn Play.log_visit(edit self, visit: Visit, work: Work) {
  reply = @airport.visit(moment(visit.arrived), moment(visit.left), [work_body(work)])
  is_valid =
    visit.left <= @book.now and @book.visits_during(visit).is_empty() and @book.allows(visit, work)
  if is_accepted(reply, is_valid) {
    id = reply.int_at("id")
    saved = @numbered(id, work)
    @book.visits.push(Visit { ..visit, id, work: [saved] })
  }
}

fn Play.visit_any(edit self) {
  visit = hour_long_visit(@past_hour())
  work = @pick_work(visit) else return
  @log_visit(visit, work)
}

// Without prompt repairs a kiosk would always be down, and a miscount wouldn't show.
fn Play.visit_promptly(edit self) {
  fault = @rng.choice(@book.faults.filter(each => @book.status(each) == "open")) else return
  hour = fault.last_seen() + @rng.between(1, 10)
  work = Work { fault_id: fault.id, repaired: hour, parts: @pick_parts(fault) }
  @log_visit(hour_long_visit(hour), work)
}

// Chance alone would seldom claim a repair from before delay that has been deducted.
fn Play.claim_deducted(edit self) {
  fault = @rng.choice(@book.faults.filter(each => @book.status(each) == "open")) else return
  @book.now += 12
  @set_clock()
  visit = pick(edit @rng, @book.visits) else return
  @pay([Line { kind: "call_out", item_id: visit.id, amount: 999 }])
  hour = fault.last_seen() + @rng.between(1, 4)
  @log_visit(hour_long_visit(hour), Work { fault_id: fault.id, repaired: hour })
}

// Chance alone would seldom go back to a canceled fault, at a time when it was open.
fn Play.visit_canceled(edit self) {
  fault = @rng.choice(@book.faults.filter(each => each.canceled is not none)) else return
  left = @rng.between(fault.start(), fault.canceled else @book.now) + 1
  @log_visit(hour_long_visit(left), Work { fault_id: fault.id, repaired: none })
}

fn Play.add_work(edit self) {
  visit = pick(edit @rng, @book.visits) else return
  work = @pick_work(visit) else return
  reply = @airport.contractor.post("/visits/{visit.id}/work", work_body(work))
  is_listed = visit.work.any(each => each.fault_id == work.fault_id)
  if is_accepted(reply, not is_listed and @book.allows(visit, work)) {
    saved = @numbered(visit.id, work)
    if edit @book.visit(visit.id) is some(kept) { kept.work.push(saved) }
  }
}

// Another technician's time may be inside a visit, around it, beside it or apart from it.
fn Play.extend_visit(edit self) {
  visit = pick(edit @rng, @book.visits) else return
  arrived = @rng.between(visit.arrived - 3, visit.left + 1)
  on_site = Visit { ..visit, arrived, left: arrived + @rng.below(6) }
  reply = @airport.extend(visit.id, moment(on_site.arrived), moment(on_site.left))
  is_valid =
    on_site.arrived < on_site.left <= @book.now and @book.visits_during(on_site) == [visit.id]
  if is_accepted(reply, is_valid) and edit @book.visit(visit.id) is some(kept) {
    kept.arrived = min(kept.arrived, on_site.arrived)
    kept.left = max(kept.left, on_site.left)
    expect reply.text_at("arrived_at") == "{moment(kept.arrived)}"
    expect reply.text_at("left_at") == "{moment(kept.left)}"
  }
}

fn Play.strike_visit(edit self) {
  visit = pick(edit @rng, @book.visits) else return
  is_valid = not visit.is_final and not visit.work.any(work => @book.is_confirmed(work))
  if is_accepted(@airport.staff.delete("/visits/{visit.id}"), is_valid) {
    @book.visits.retain(each => each.id != visit.id)
  }
}

// Most visits have one item of work, so this favors the others.
fn Play.strike_work(edit self) {
  least = if @rng.chance(0.8) { 2 } else { 1 }
  visit = pick(edit @rng, @book.visits.filter(each => each.work.size >= least)) else return
  work = @rng.choice(visit.work) else return
  reply = @airport.staff.delete("/visits/{visit.id}/work/{work.fault_id}")
  if @book.strike_refusal(visit, work) is some(code) {
    expect reply.status() == 409 and reply.text_at("code") == code
    return
  }

  expect reply.status() == 204
  if edit @book.visit(visit.id) is some(kept) {
    kept.work.retain(each => each.fault_id != work.fault_id)
  }
}

fn Play.confirm(edit self, visit_id: Int, work: Work) {
  fault = @book.fault(work.fault_id) else panic("work is on a known fault")
  is_valid = work.repaired is some(made)
    and (@book.claimed(fault) == made or @book.overtaken(fault).has(made))
  reply = @airport.decide(Job(work.fault_id, visit_id), "confirm")
  if is_accepted(reply, is_valid) and work.repaired is some(hour) {
    @book.confirm(work.fault_id, visit_id, hour)
  }
}

fn Play.confirm_any(edit self) {
  visit = pick(edit @rng, @book.visits) else return
  work = @rng.choice(visit.work) else return
  @confirm(visit.id, work)
}

// Chance alone would seldom go back to a repair whose fault has been reported since.
fn Play.confirm_late(edit self) {
  fault = @rng.choice(@book.faults.filter(each => not @book.overtaken(each).is_empty())) else return
  work = Work { fault_id: fault.id, repaired: @rng.choice(@book.overtaken(fault)) }
  visit = @book.visits.first_where(each => {
    each.work.any(listed => listed.fault_id == fault.id and listed.repaired == work.repaired)
  }) else panic("a repair has a visit")

  @confirm(visit.id, work)
}

fn Play.unconfirm(edit self, visit_id: Int, work: Work) {
  reply = @airport.decide(Job(work.fault_id, visit_id), "unconfirm")
  if @book.unconfirm_refusal(work) is some(code) {
    expect reply.status() == 409 and reply.text_at("code") == code
    return
  }

  expect reply.status() == 204
  edit fault = @book.fault(work.fault_id) else panic("work is on a known fault")
  fault.repaired = none
  fault.final_start = none
}

fn Play.unconfirm_any(edit self) {
  visit = pick(edit @rng, @book.visits) else return
  work = @rng.choice(visit.work) else return
  @unconfirm(visit.id, work)
}

fn Play.reject(edit self) {
  visit = pick(edit @rng, @book.visits) else return
  work = @rng.choice(visit.work) else return
  claimed = @book.claimed(@book.fault(work.fault_id) else panic("work is on a known fault"))
  reply = @airport.decide(Job(work.fault_id, visit.id), "reject")
  if not is_accepted(reply, claimed is not none and claimed == work.repaired) { return }

  if edit @book.visit(visit.id) is some(kept) { kept.is_final = true }
  if claimed is some(hour) and edit @book.fault(work.fault_id) is some(fault) {
    fault.rejected.push(hour)
  }
}

fn Play.cancel(edit self) {
  fault = pick(edit @rng, @book.faults) else return
  now = @book.now
  if is_accepted(@airport.try_cancel(fault.id), fault.closed() is none) {
    if edit @book.fault(fault.id) is some(kept) {
      kept.canceled = now
      kept.final_start = kept.start()
    }
  }
}

fn Play.deny(edit self) {
  (kiosk, start) = (kiosks[@rng.below(kiosks.size)], @past_hour())
  end: Int? = if @rng.chance(0.8) { min(start + @rng.below(12), @book.now) } else { none }
  body = json.object()
    .put("kiosk", kiosk)
    .put("started_at", moment(start))
    .put("ended_at", end.map(hour => moment(hour)))
  id = @airport.staff.post("/access-denials", body.finish()).int_at("id")
  @book.denials.push(Denial { id, kiosk, start, end })
}

fn Play.end_denial(edit self) {
  end = @past_hour()
  edit denial = @book.denials.first_where(each => each.end is none) else return
  body = json.object().put("ended_at", moment(end)).finish()
  reply = @airport.staff.post("/access-denials/{denial.id}/end", body)
  if is_accepted(reply, denial.start <= end) { denial.end = end }
}

fn Play.strike_denial(edit self) {
  denial = pick(edit @rng, @book.denials) else return
  expect @airport.staff.delete("/access-denials/{denial.id}").status() == 204
  @book.denials.retain(each => each.id != denial.id)
}

// It may bill for work that's unfinished, struck, paid for or not yet on record, at any price.
fn Play.pick_line(edit self) -> Line {
  (kind, ids) = if @rng.chance(0.3) {
    ("part", @book.fitted().map(fitted => fitted.id))
  } else if @rng.chance(0.4) {
    ("call_out", @book.visits.map(visit => visit.id))
  } else {
    ("labor", @book.faults.map(fault => fault.id))
  }

  item_id = (pick(edit @rng, ids) else 1) + Int(@rng.chance(0.1))
  Line { kind, item_id, amount: [0, 120, 250, 999, 999, 999][@rng.below(6)] }
}

fn Play.submit(edit self) {
  var lines = List<Line>()
  for _ in 0..@rng.between(1, 9) { lines.push(@pick_line()) }

  @submit_lines(lines)
}

fn Play.submit_lines(edit self, lines: List<Line>) {
  bodies = lines.map(line => scenes.bill(line.kind, line.item_id, line.amount))
  @invoices.push(Invoice { id: @airport.submit("{@invoices.size}", bodies), lines })
}

fn Play.decide_invoice(edit self, approves: Bool) {
  may_be_decided = @rng.chance(0.15)
  invoice =
    @rng.choice(@invoices.filter(each => may_be_decided or each.as_decided is none)) else return
  @decide(invoice, approves)
}

fn Play.decide(edit self, invoice: Invoice, approves: Bool) {
  @set_clock()
  path = "/invoices/{invoice.id}"
  reply = if approves {
    scenes.approval(invoice.id)
  } else {
    admin().post("{path}/reject", `{"reason":"no"}`)
  }

  if not is_accepted(reply, invoice.as_decided is none) { return }

  shown = @airport.contractor.get(path)
  if edit @invoices.first_where(each => each.id == invoice.id) is some(kept) {
    kept.as_decided = shown.body
  }

  if approves {
    expect reply.body == shown.json_at("settlement")
    @check_payment(invoice.lines, shown)
  }
}

// Chance alone would seldom pay for a part before an earlier one's repair was confirmed, or take
// that confirmation back once the recovery had begun.
fn Play.pay_part_early(edit self) {
  for trouble in troubles[..2] {
    now = @book.now
    @report(trouble, now)
    @book.now += 2
    @set_clock()
    fault_id = @book.joined_by(trouble, now) else panic("it has just been reported")
    work = Work { fault_id, repaired: now + 2, parts: [Fitting { id: 0, code: "HEAD" }] }
    @log_visit(hour_long_visit(now + 2), work)
  }

  [earlier, later] = copy @book.visits.last_items(2) else panic("both have just been logged")
  @confirm(later.id, later.work[0])
  @pay([Line { kind: "part", item_id: later.work[0].parts[0].id, amount: 250 }])
  @confirm(earlier.id, earlier.work[0])
  if @rng.chance(0.5) {
    @pay([
      Line { kind: "call_out", item_id: later.id, amount: 999 },
      Line { kind: "labor", item_id: later.work[0].fault_id, amount: 999 },
    ])
    @unconfirm(earlier.id, earlier.work[0])
  }
}

fn Play.pay(edit self, lines: List<Line>) {
  @submit_lines(lines)
  @decide(@invoices[@invoices.size - 1], approves: true)
}

fn Play.check_payment(edit self, lines: [Line], shown: Reply) {
  amounts = @book.pay(lines)
  for index, amount in amounts {
    expect shown.json_at("lines.{index}.check.approved") == "{amount}"
  }

  // Nothing stays recovered for a part that no warranty covers.
  covered = @book.paid_under_warranty().sum(paid => paid.approved)
  given_back = max(@book.parts_recovered.sum() - covered, 0)
  recovered = json.decode<Aed>(shown.json_at("settlement.parts_recovered"))
  expect min(recovered, 0) == -given_back
  @book.parts_recovered.push(recovered)

  // Credit is only given back if it isn't due even when every claimed repair fails.
  (least, most) = (@book.credit_due(), accrued(@book.without_claims()))
  deducted = min(@book.deducted.clamp(least, most), @book.deducted + amounts.sum() + given_back)
  expect shown.json_at("settlement.delay_credit") == "{deducted - @book.deducted}"
  expect shown.json_at("settlement.credit_carried") == "{accrued(@book) - deducted}"
  @book.deduct(deducted)

  // A payment brings the total up to what has been earned, whatever was known at earlier approvals.
  payment = max(@book.earned() - deducted - @book.paid_out, 0)
  expect shown.json_at("settlement.payment") == "{payment}"
  @book.paid_out += payment
}

fn accrued(book: Logbook) -> Aed { kiosks.sum(kiosk => book.totals(kiosk).credit) }

table Step       | weight: F64 {
  pass_time      | 14.0
  change_terms   | 3.0
  change_part    | 3.0
  report         | 10.0
  report_at_edge | 6.0
  reveal_repeat  | 3.0
  visit          | 6.0
  visit_promptly | 18.0
  claim_deducted | 3.0
  visit_canceled | 3.0
  add_work       | 8.0
  extend_visit   | 4.0
  strike_visit   | 3.0
  strike_work    | 5.0
  confirm        | 20.0
  confirm_late   | 3.0
  unconfirm      | 8.0
  reject         | 3.0
  cancel         | 2.0
  deny           | 4.0
  end_denial     | 4.0
  strike_denial  | 1.0
  submit         | 8.0
  approve        | 8.0
  pay_part_early | 4.0
  reject_invoice | 1.0
}

fn Play.take_step(edit self) {
  @set_clock()
  match Step.all[@rng.weighted(Step.all.map(step => step.weight)) else return] {
    :pass_time => @pass_time()
    :change_terms => @change_terms()
    :change_part => @change_part()
    :report => @report_any()
    :report_at_edge => @report_at_edge()
    :reveal_repeat => @reveal_repeat()
    :visit => @visit_any()
    :visit_promptly => @visit_promptly()
    :claim_deducted => @claim_deducted()
    :visit_canceled => @visit_canceled()
    :add_work => @add_work()
    :extend_visit => @extend_visit()
    :strike_visit => @strike_visit()
    :strike_work => @strike_work()
    :confirm => @confirm_any()
    :confirm_late => @confirm_late()
    :unconfirm => @unconfirm_any()
    :reject => @reject()
    :cancel => @cancel()
    :deny => @deny()
    :end_denial => @end_denial()
    :strike_denial => @strike_denial()
    :submit => @submit()
    :approve => @decide_invoice(approves: true)
    :pay_part_early => @pay_part_early()
    :reject_invoice => @decide_invoice(approves: false)
  }
}

fn Play.compare(self) {
  @set_clock()
  listed = json.parse(@airport.staff.get("/faults").body)
  expect listed.at("items").items().count() == @book.faults.size
  for index, fault in @book.faults {
    shown = listed.at("items").item(index)
    expect shown.at("id").int() == fault.id and shown.at("status").text() == @book.status(fault)
    expect (shown.at("repeat_of").opt_int() is not none) == @book.is_repeat(fault)
    expect shown.at("reported_at").text() == "{moment(fault.start())}"
    expect shown.at("last_seen_at").text() == "{moment(fault.last_seen())}"
  }

  owed = @airport.contractor.get("/paid-warranty-parts")
  overpaid = @book.paid_under_warranty().sorted_by(paid => paid.line.item_id)
  expect owed.json_at("recovered") == "{@book.parts_recovered.sum()}"
  expect owed.int_at("parts.size") == overpaid.size
  for index, paid in overpaid {
    expect owed.int_at("parts.{index}.fitting_id") == paid.line.item_id
    expect owed.json_at("parts.{index}.paid") == "{paid.approved}"
  }

  credits = @airport.contractor.get("/delay-credits")
  expect credits.json_at("deducted") == "{@book.deducted}"
  for index, kiosk in kiosks {
    totals = @book.totals(kiosk)
    expect credits.int_at("kiosks.{index}.downtime_seconds") == totals.hours_down * 3600
    expect credits.int_at("kiosks.{index}.late_seconds") == totals.late_hours.size * 3600
    expect credits.json_at("kiosks.{index}.credit") == "{totals.credit}"
    expect credits.json_at("kiosks.{index}.credit_if_rejected")
      == "{@book.without_claims().totals(kiosk).credit}"
  }
}

test "paperwork that's entered in any order agrees with a logbook after every step" {
  set_time_limit(5m)
  seed = u64(each(1..=6))
  with_server(() => {
    terms = Terms { ..usual_terms, guarantee_days: 1, delay_credit_per_hour: 2 }
    book = Logbook { now: 0, versions: [Version { set_in: 0, terms }] }
    var play = Play { airport: scenes.open_airport(terms), book, rng: random.new(seed) }
    for (code, component) in parts { play.list_part(code, component) }

    play.pass_time()
    for _ in 0..300 {
      play.take_step()
      play.compare()
    }

    for invoice in play.invoices {
      as_decided = invoice.as_decided else continue
      expect admin().get("/invoices/{invoice.id}").body == as_decided
    }

    // A run in which nothing was at stake would show nothing.
    expect play.book.faults.any(fault => play.book.is_repeat(fault))
    expect play.book.paid.any(paid => paid.line.kind == "labor") and play.book.deducted > 0
    expect play.book.parts_recovered.any(amount => amount > 0)
  })
}
