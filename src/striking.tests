// Strikes visits, and single items of their work, through the real routes.
import keys
import server/scenarios { Reply }
import ./scenes {
  Airport, Job, admin, approval, at, at_once, attended, bill, head, outcomes, repaired,
  with_airport, with_parts,
}

with scenarios
with Keys, keys.KeyChecks = scenes.test_keys()

// ## Visits

test "staff can strike a visit, which frees its time" {
  with_airport(airport => {
    work = [attended(airport.report("K-1", at(0h)))]
    id = airport.visit(at(1h), at(2h), work).int_at("id")
    expect airport.contractor.delete("/visits/{id}").status() == 403
    expect airport.staff.delete("/visits/{id}").status() == 204
    expect airport.staff.delete("/visits/{id}").status() == 404
    expect airport.visit(at(1h), at(3h), work).status() == 201
  })
}

test "a visit that was paid for can't be struck and logged again" {
  with_airport(airport => {
    job = airport.claim_repair(airport.report("K-1", at(0h)), at(1h))
    _ = approval(airport.submit("A", [bill("call_out", job.visit_id, 150)]))
    expect airport.staff.delete("/visits/{job.visit_id}").text_at("code") == "visit_paid"
  })
}

test "a visit whose own fee wasn't paid can be struck, and then earns nothing" {
  with_airport(airport => {
    fault_id = airport.report("K-1", at(0h))
    job = airport.claim_repair(fault_id, at(1h))
    airport.fix(fault_id, at(2h))
    expect job.visit_id == fault_id  // So labor could be mistaken for the fee.
    id = airport.submit("A", [bill("call_out", job.visit_id, 0), bill("labor", fault_id, 250)])
    expect approval(id).json_at("payment") == "200.00"
    expect admin().get("/invoices/{id}").json_at("billed") == "250.00"

    next = airport.submit("B", [bill("call_out", job.visit_id, 150)])
    expect outcomes(next) == ["accepted"]
    expect airport.staff.delete("/visits/{job.visit_id}").status() == 204
    expect approval(next).json_at("payment") == "0.00" and outcomes(next) == ["unknown"]
  })
}

test "a visit that's struck as its fee is approved is either paid and kept, or neither" {
  with_airport(airport => {
    job = airport.claim_repair(airport.report("K-1", at(0h)), at(1h))
    id = airport.submit("A", [bill("call_out", job.visit_id, 150)])
    (paid, struck) =
      at_once(() => approval(id), () => airport.staff.delete("/visits/{job.visit_id}"))
    is_kept = airport.staff.get("/visits").int_at("items.size") == 1
    expect struck.status() == if is_kept { 409 } else { 204 }
    expect paid.json_at("approved") == if is_kept { "150.00" } else { "0.00" }
  })
}

test "a visit that's struck as its repair is confirmed never leaves a repair without a visit" {
  with_airport(airport => {
    id = airport.report("K-1", at(0h))
    job = airport.claim_repair(id, at(1h))
    (confirmed, struck) = at_once(
      () => airport.decide(job, "confirm"),
      () => airport.staff.delete("/visits/{job.visit_id}"),
    )
    is_kept = airport.staff.get("/visits").int_at("items.size") == 1
    expect (confirmed.status(), struck.status()) == if is_kept { (204, 409) } else { (409, 204) }
    expect admin().get("/faults/{id}").text_at("status")
      == if is_kept { "repaired" } else { "open" }
  })
}

// ## Items of work

fn Airport.strike(self, visit_id: Int, fault_id: Int) -> Reply {
  @staff.delete("/visits/{visit_id}/work/{fault_id}")
}

// Checks that the work can't be struck and that its visit doesn't change, and returns the code.
fn Airport.refusal(self, visit_id: Int, fault_id: Int) -> Text {
  before = admin().get("/visits/{visit_id}")
  reply = @strike(visit_id, fault_id)
  expect reply.status() == 409 and admin().get("/visits/{visit_id}").body == before.body
  reply.text_at("code")
}

test "work that's struck from a paid visit no longer blocks the real repair" {
  with_parts(airport => {
    real = airport.claimed_job("K-1", at(0h), "jam", ["HEAD"])
    other = airport.report("K-2", at(499h))
    work = [repaired(1, at(500h), ["HEAD"]), repaired(other, at(500h))]
    mistaken = Job {
      fault_id: other,
      visit_id: airport.visit(at(499h + 30m), at(500h), work).int_at("id"),
    }

    airport.confirm(mistaken)
    expect airport.approve("A", mistaken.fee_and_labor()) == [350, 350, 0, 0, 0, 4610]
    (invoice, before) = (admin().get("/invoices/1"), admin().get("/visits/2"))

    expect airport.strike(2, 1).status() == 204
    visit = admin().get("/visits/2")
    expect visit.json_at("work") == "[{before.json_at("work.1")}]"
    expect ["arrived_at", "left_at", "call_out_fee"].all(
      name => visit.json_at(name) == before.json_at(name)
    )
    expect airport.downtime_and_credit() == (3600, "0.00")

    airport.confirm(real)
    expect airport.approve("B", real.fee_and_labor() + [head(1), head(2)])
      == [1250, -350, 0, 0, 1600, 0]
    expect outcomes(2) == ["accepted", "accepted", "accepted", "unknown"]
    expect admin().get("/invoices/1").body == invoice.body
  })
}

test "only staff strike work, and not if it's decided or all that the visit has" {
  with_parts(airport => {
    for kiosk in ["K-1", "K-2"] {
      for symptom in ["jam", "dead"] { _ = airport.report(kiosk, at(0h), symptom) }
    }

    _ = airport.visit(at(30m), at(1h), [1, 2, 3].map(id => repaired(id, at(1h))))
    airport.confirm(Job(1, 1))
    airport.reject(Job(2, 1))
    _ = airport.visit(at(5h), at(6h), [attended(4)])

    expect airport.contractor.delete("/visits/1/work/3").status() == 403
    expect airport.refusal(1, 1) == "work_decided" and airport.refusal(1, 2) == "work_decided"
    expect airport.refusal(2, 4) == "only_work"
    for (visit_id, fault_id) in [(1, 4), (2, 3), (99, 1), (1, 99)] {
      expect airport.strike(visit_id, fault_id).status() == 404
    }

    expect airport.strike(1, 3).status() == 204 and airport.strike(1, 3).status() == 404
    expect admin().get("/faults/3").text_at("status") == "open"
    expect airport.contractor.post("/visits/1/work", repaired(3, at(1h))).status() == 204

    decided = airport.claim_repair(2, at(11h))
    airport.confirm(decided)
    expect airport.refusal(decided.visit_id, 2) == "work_decided"
  })
}

test "work that a late confirmation has moved is struck under its new fault" {
  scenes.with_a_and_b(airport => {
    expect [0h, 960h].map(hour => airport.report("A", at(hour))) == [1, 1]
    expect airport.report("B", at(959h)) == 2
    held = airport.claim_repair(1, at(2h), on_site: 1h)
    work = [repaired(1, at(961h), ["HEAD"]), repaired(2, at(961h))]
    expect airport.visit(at(960h + 30m), at(961h), work).int_at("id") == 2
    airport.confirm(held)
    expect admin().get("/faults/3").text_at("status") == "awaiting_confirmation"

    expect airport.strike(2, 1).status() == 404 and airport.strike(2, 3).status() == 204
    expect [1, 2, 3].map(id => admin().get("/faults/{id}").text_at("status"))
      == ["repaired", "awaiting_confirmation", "open"]
    expect outcomes(airport.submit("1", [head(1)])) == ["unknown"]
  })
}

// Logs visit 1, which claims to have repaired faults 1 and 2.
fn Airport.repair_two(self) {
  ids = ["K-1", "K-2"].map(kiosk => @report(kiosk, at(0h)))
  _ = @visit(at(1h), at(2h), ids.map(id => repaired(id, at(2h), ["HEAD"])))
}

test "two staff who strike a visit's two items at once leave it one" {
  with_parts(airport => {
    airport.repair_two()
    (first, second) = at_once(() => airport.strike(1, 1), () => airport.strike(1, 2))
    expect [first.status(), second.status()].sorted() == [204, 409]
    expect admin().get("/visits/1").int_at("work.size") == 1
  })
}

test "work that's struck as staff decide it is either decided and kept, or neither" {
  action = each("confirm", "reject")
  with_parts(airport => {
    airport.repair_two()
    (decided, struck) = at_once(() => airport.decide(Job(1, 1), action), () => airport.strike(1, 1))
    is_kept = admin().get("/visits/1").int_at("work.size") == 2
    expect (decided.status(), struck.status()) == if is_kept { (204, 409) } else { (409, 204) }
  })
}
