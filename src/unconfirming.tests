// Takes back confirmations through the real routes.
import keys
import server/scenarios { Reply }
import ./scenes { Airport, Job, admin, approval, at, bill, figures, head, outcomes, with_parts }
import ./terms { Terms }

with scenarios
with Keys, keys.KeyChecks = scenes.test_keys()

fn fault(id: Int) -> Reply { admin().get("/faults/{id}") }

// Checks that the confirmation can't be taken back and that nothing changes, and returns the code.
fn Airport.refusal(self, job: Job) -> Text {
  before = fault(job.fault_id)
  reply = @decide(job, "unconfirm")
  expect reply.status() == 409 and fault(job.fault_id).body == before.body
  reply.text_at("code")
}

test "a repair whose confirmation is taken back earns nothing until it's confirmed again" {
  with_parts(airport => {
    job = airport.claimed_job("K-1", at(0h), "jam", ["HEAD"])
    never_confirmed = fault(1)
    airport.confirm(job)
    id = airport.submit("A", job.fee_and_labor() + [head(1)])
    expect admin().get("/invoices/{id}").json_at("settlement.payment") == "1250.00"

    airport.unconfirm(job)
    shown = fault(1)
    expect shown.body == never_confirmed.body and not shown.contains("verdict")
    expect shown.text_at("status") == "awaiting_confirmation"
      and shown.int_at("work.0.parts.0.id") == 1
    expect admin().get("/open-faults").int_at("terminals.0.faults.0.id") == 1
    expect outcomes(id) == ["accepted", "unconfirmed", "unconfirmed"]
    expect admin().get("/invoices/{id}").json_at("settlement.payment") == "150.00"

    airport.confirm(job)
    expect approval(id).json_at("payment") == "1250.00"
  })
}

test "a repair that was confirmed by mistake can be rejected, and its part then earns nothing" {
  with_parts(airport => {
    airport.unconfirm(airport.confirmed_job("K-1", at(0h), "jam", ["HEAD"]))
    airport.reject(Job(1, 1))
    second = airport.claim_repair(1, at(6h), ["HEAD"])
    airport.confirm(second)

    id = airport.submit(
      "A",
      [bill("call_out", 1, 150)] + second.fee_and_labor() + [head(1), head(2)],
    )
    expect outcomes(id) == ["accepted", "accepted", "accepted", "failed_repair", "accepted"]
    expect figures(approval(id)) == [1400, 20, 0, 0, 1380, 0]
  })
}

test "a report joins a reopened fault, and a confirmation is final once its fault has come back" {
  with_parts(airport => {
    job = airport.confirmed_job("K-1", at(0h), "jam")
    airport.unconfirm(job)
    expect airport.report("K-1", at(72h)) == 1
    expect admin().get("/work-orders/2").text_at("faults.0.finding") == "already_reported"

    airport.confirm(job)
    expect fault(2).int_at("repeat_of") == 1 and airport.refusal(job) == "came_back"
    airport.cancel(2)
    expect airport.refusal(job) == "came_back" and fault(1).text_at("status") == "repaired"
    expect airport.refusal(Job { ..job, visit_id: 999 }) == "not_confirmed"
  })
}

test "a repair whose confirmation is taken back starts no warranty until it's confirmed again" {
  with_parts(airport => {
    _ = airport.confirmed_job("K-1", at(960h), "poor_print", ["HEAD"])
    jam = airport.confirmed_job("K-1", at(0h), "jam", ["HEAD"])
    id = airport.submit("A", [head(1), head(2)])
    expect outcomes(id) == ["under_warranty", "accepted"]
    airport.unconfirm(jam)
    expect outcomes(id) == ["accepted", "unconfirmed"]
    airport.confirm(jam)
    expect outcomes(id) == ["under_warranty", "accepted"]
  })
}

test "a reopened fault moves back to a report that joined it while it was closed" {
  with_parts(airport => {
    job = airport.confirmed_job("K-1", at(10h), "jam")
    expect airport.report("K-1", at(2h)) == 1
    expect fault(1).text_at("reported_at") == "{at(10h)}"
    airport.unconfirm(job)
    expect fault(1).text_at("reported_at") == "{at(2h)}"

    airport.confirm(job)
    expect airport.downtime_and_credit() == (32_400, "50.00")
    expect admin().get("/delay-credits").int_at("kiosks.0.late_seconds") == 18_000
  })
}

test "a reopened fault keeps its terms, even if it moves back to before they were set" {
  with_parts(airport => {
    _ = scenes.set_terms(Terms { ..scenes.usual_terms, printer_labor: 999 })
    scenarios.wait(2h)
    now = Clock.now()
    airport.fix(airport.report("K-1", now - 1h), now)
    expect airport.report("K-1", at(0h)) == 1

    airport.unconfirm(Job(1, 1))
    expect fault(1).text_at("reported_at") == "{at(0h)}"
    expect fault(1).json_at("labor_price") == "999.00"
  })
}

test "a reopened repeat stays a repeat, and its visit can be struck" {
  with_parts(airport => {
    for start in [0h, 72h] { _ = airport.confirmed_job("K-1", at(start), "jam") }

    expect admin().post("/faults/2/unconfirm", `{"visit_id":2}`).status() == 204
    expect fault(2).int_at("repeat_of") == 1
    expect airport.staff.delete("/visits/2").status() == 204
    expect fault(2).text_at("status") == "open"
  })
}

test "only staff take back a confirmation, by naming its visit, and only once" {
  with_parts(airport => {
    (jam, dead) =
      (airport.confirmed_job("K-1", at(0h), "jam"), airport.confirmed_job("K-1", at(10h), "dead"))
    expect airport.contractor.post("/faults/1/unconfirm", `{"visit_id":1}`).status() == 403
    expect airport.refusal(Job { ..jam, visit_id: dead.visit_id }) == "not_confirmed"
    expect airport.decide(Job { ..jam, fault_id: 999 }, "unconfirm").status() == 404
    expect fault(1).text_at("status") == "repaired"

    airport.unconfirm(jam)
    expect airport.refusal(jam) == "not_confirmed"
  })
}

test "rejecting and canceling can't be taken back" {
  with_parts(airport => {
    rejected = airport.claimed_job("K-1", at(0h), "jam")
    airport.reject(rejected)
    second = airport.claim_repair(1, at(3h))
    airport.confirm(second)
    expect airport.refusal(rejected) == "not_confirmed"

    airport.unconfirm(second)
    expect fault(1).text_at("work.0.verdict") == "rejected"
    airport.cancel(1)
    expect airport.refusal(second) == "not_confirmed"
  })
}

test "taking back one of a visit's confirmations leaves the others, which still keep the visit" {
  with_parts(airport => {
    ids = ["K-1", "K-2"].map(kiosk => airport.report(kiosk, at(0h)))
    _ = airport.visit(at(1h), at(2h), ids.map(id => scenes.repaired(id, at(2h))))
    for fault_id in ids { airport.confirm(Job(fault_id, 1)) }

    airport.unconfirm(Job(1, 1))
    expect fault(2).text_at("status") == "repaired"
    expect airport.staff.delete("/visits/1").text_at("code") == "visit_decided"
  })
}

test "repairs that were confirmed in the wrong order can be confirmed again, oldest first" {
  with_parts(airport => {
    (first, second) = (
      airport.claimed_job("K-1", at(0h), "jam", ["HEAD"]),
      airport.confirmed_job("K-1", at(72h), "jam", ["HEAD"]),
    )
    airport.unconfirm(second)
    airport.confirm(first)
    airport.confirm(Job { ..second, fault_id: 2 })
    expect airport.downtime_and_credit() == (7200, "0.00")
    expect outcomes(airport.submit("A", [head(1), head(2)])) == ["accepted", "under_warranty"]
  })
}

test "a report that races with taking back a confirmation either joins the fault or keeps it closed" {
  with_parts(airport => {
    job = airport.confirmed_job("K-1", at(0h), "jam")
    order = scenes.order_body(at(72h), [scenes.fault_body("K-1", "printer", "jam")])
    (undone, reported) = scenes.at_once(
      () => airport.decide(job, "unconfirm"),
      () => airport.staff.post("/work-orders", order),
    )
    is_closed = fault(1).text_at("status") == "repaired"
    expect (undone.status(), reported.int_at("faults.0.fault_id"))
      == if is_closed { (409, 2) } else { (204, 1) }
    expect admin().get("/open-faults").int_at("terminals.0.open") == 1
  })
}

test "two staff who take back a confirmation at once do so once" {
  with_parts(airport => {
    job = airport.confirmed_job("K-1", at(0h), "jam")
    (first, second) =
      scenes.at_once(() => airport.decide(job, "unconfirm"), () => airport.decide(job, "unconfirm"))
    expect [first.status(), second.status()].sorted() == [204, 409]
  })
}

test "a confirmation is final once its labor or a part is approved, even if credit took the payment" {
  line = each(bill("labor", 1, 1), bill("part", 2, 1))
  with_parts(airport => {
    job = airport.confirmed_job("K-1", at(0h), "jam", ["HEAD", "ROLLER"], took: 9h)
    expect airport.approve("A", [line]) == [1, 1, 0, 0, 0, 49]
    expect airport.refusal(job) == "repair_paid"

    expect airport.refusal(Job { ..job, visit_id: 999 }) == "not_confirmed"
    expect airport.report("K-1", at(2000h)) == 2 and airport.refusal(job) == "came_back"
  })
}

test "a paid fee, lines that got nothing and payments for other repairs don't keep a confirmation" {
  with_parts(airport => {
    // Each job's fitting has the id of the other's fault.
    (jam, dead) = (airport.report("K-1", at(0h)), airport.report("K-1", at(0h), "dead"))
    airport.confirm(airport.claim_repair(dead, at(1h), ["ROLLER"]))
    job = airport.claim_repair(jam, at(3h), ["HEAD"])
    airport.confirm(job)
    id = airport.submit("A", [
      bill("call_out", 1, 150),
      bill("call_out", 2, 150),
      bill("labor", dead, 200),
      scenes.roller(1),
      bill("labor", jam, 0),
      bill("part", 2, 0),
    ])
    expect approval(id).json_at("payment") == "560.00"

    approved = admin().get("/invoices/{id}")
    airport.unconfirm(job)
    expect admin().get("/invoices/{id}").body == approved.body
    expect airport.staff.delete("/visits/{job.visit_id}").text_at("code") == "visit_paid"
  })
}

test "a confirmation that's taken back as it's billed is either paid and kept, or neither" {
  kind = each("labor", "part")
  with_parts(airport => {
    job = airport.confirmed_job("K-1", at(0h), "jam", ["HEAD"])
    id = airport.submit("A", [bill(kind, 1, 200)])
    (paid, undone) = scenes.at_once(() => approval(id), () => airport.decide(job, "unconfirm"))
    is_kept = fault(1).text_at("status") == "repaired"
    expect (paid.json_at("payment"), undone.status())
      == if is_kept { ("200.00", 409) } else { ("0.00", 204) }
  })
}

test "a paid part keeps its own confirmation, even once it has been recovered" {
  with_parts(airport => {
    _ = airport.pay_for_covered_head()
    expect airport.approve("B", [head(1)]) == [900, 0, 0, 900, 0, 0]
    expect airport.refusal(Job(2, 2)) == "repair_paid"
  })
}
