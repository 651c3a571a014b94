import keys
import tasks
import server/scenarios { kill, start }
import ./scenes {
  Job, admin, approval, approval_up_to, at, at_once, bill, figures, outcomes, repaired, set_terms,
  usual_terms, with_airport,
}
import ./terms { Terms }

with scenarios
with Keys, keys.KeyChecks = scenes.test_keys()

test "a month's invoice pays one fee for a visit, no labor for a repeat, and less the delay" {
  with_airport(airport => {
    (first, second) = (airport.report("K-1", at(0h)), airport.report("K-2", at(0h)))
    both = airport.visit(at(1h), at(3h), [repaired(first, at(3h)), repaired(second, at(2h))])
      .int_at("id")
    airport.confirm(Job(first, both))
    again = airport.report("K-1", at(48h))
    airport.fix(again, at(52h))  // One hour was left, so it's three hours late.
    _ = set_terms(Terms { ..usual_terms, call_out_fee: 999, printer_labor: 999 })

    id = airport.submit("A", [
      bill("call_out", both, 150),
      bill("call_out", both, 150),
      bill("call_out", both + 1, 999),
      bill("labor", first, 200),
      bill("labor", second, 200),
      bill("labor", again, 200),
      bill("labor", 99, 200),
    ])
    expected: List<Text> = [
      "accepted", "billed_twice", "over_price", "accepted", "unconfirmed", "repeat", "unknown",
    ]

    // This pins the reply's format. Other tests compare its `figures`.
    settlement = `{"approved":500.00,"delay_credit":30.00,"labor_recovered":0.00,`
      + `"parts_recovered":0.00,"payment":470.00,"credit_carried":0.00}`
    expect outcomes(id) == expected
    expect airport.contractor.get("/invoices/{id}").json_at("settlement") == settlement
    expect airport.contractor.post("/invoices/{id}/approve", "").status() == 403
    expect airport.staff.post("/invoices/{id}/approve", "").status() == 403
    expect approval(id).body == settlement

    // What happens later goes on the next invoice, and leaves this one alone.
    airport.confirm(Job(second, both))
    kill()
    start([])
    expect outcomes(id) == expected and approval(id).text_at("code") == "already_decided"
    expect admin().get("/invoices/{id}").json_at("settlement") == settlement

    next = airport.submit("B", [
      bill("call_out", both, 150),
      bill("labor", first, 200),
      bill("labor", second, 200),
    ])
    expect outcomes(next) == ["already_paid", "already_paid", "accepted"]
    expect approval(next).json_at("payment") == "200.00"
  })
}

test "a rejected invoice pays nothing, and frees its number" {
  with_airport(airport => {
    lines = [
      bill("call_out", airport.claim_repair(airport.report("K-1", at(0h)), at(1h)).visit_id, 150),
    ]
    id = airport.submit("A", lines)
    again = airport.contractor.post("/invoices", scenes.invoice_body("A", lines))
    expect again.text_at("code") == "number_taken"

    expect admin().post("/invoices/{id}/reject", `{"reason":"no order number"}`).status() == 204
    expect approval(id).text_at("code") == "already_decided"
    expect not admin().get("/invoices/{id}").contains("settlement")
    expect approval(airport.submit("A", lines)).json_at("payment") == "150.00"
    expect admin().get("/invoices?status=approved").json_at("items.0.payment") == "150.00"
  })
}

test "invoices that are approved at once pay each charge and deduct each credit once" {
  with_airport(airport => {
    fault_id = airport.report("K-1", at(0h))
    airport.fix(fault_id, at(9h))
    (fee, labor) = (bill("call_out", 1, 150), bill("labor", fault_id, 200))
    ids = [
      airport.submit("A", [fee]),
      airport.submit("B", [labor]),
      airport.submit("C", [fee, labor]),
    ]
    statuses = tasks.map_index(4, i => approval(ids[i % 3]).status())
    expect statuses.sorted() == [200, 200, 200, 409]

    invoices = json.parse(admin().get("/invoices").body)
    expect ids.sum(id => invoices.at("items").item(id - 1).at("payment").decode<Aed>()) == 300
  })
}

test "an approval that's retried after a lost reply is made once" {
  with_airport(airport => {
    airport.fix(airport.report("K-1", at(0h)), at(9h))
    path = "/invoices/{airport.submit("A", [bill("call_out", 1, 150)])}/approve"
    manager = admin().with_header("idempotency-key", "k")
    _ = simulate(only: [:lost_reply], () => manager.post(path, ""))
    expect manager.post(path, "").json_at("payment") == "100.00"
    expect admin().get("/delay-credits").json_at("deducted") == "50.00"
  })
}

test "an invoice that's approved and rejected at once is decided one way" {
  with_airport(airport => {
    airport.fix(airport.report("K-1", at(0h)), at(9h))
    lines = [bill("call_out", 1, 150)]
    id = airport.submit("A", lines)
    (approved, rejected) =
      at_once(() => approval(id), () => admin().post("/invoices/{id}/reject", `{"reason":"no"}`))
    was_paid = admin().get("/invoices/{id}").text_at("status") == "approved"
    expect (approved.status(), rejected.status()) == if was_paid { (200, 409) } else { (409, 204) }
    expect approval(airport.submit("B", lines)).json_at("payment")
      == if was_paid { "0.00" } else { "100.00" }
  })
}

test "a late report that races with an approval still marks the repeat" {
  with_airport(airport => {
    for day in [0, 40] {
      airport.fix(airport.report("K-1", at(24h * day)), at(24h * day + 1h))
    }

    id = airport.submit("A", [bill("labor", 2, 200)])
    late = scenes.order_body(at(24h * 20), [scenes.fault_body("K-1", "printer", "jam")])
    (paid, reported) = at_once(() => approval(id), () => airport.staff.post("/work-orders", late))
    expect reported.status() == 201 and airport.staff.get("/faults/2").int_at("repeat_of") == 1
    expect paid.json_at("payment") == if outcomes(id) == ["repeat"] { "0.00" } else { "200.00" }
  })
}

test "an approval is refused if the payment has grown past the manager's figure" {
  with_airport(airport => {
    fault_id = airport.report("K-1", at(0h))
    visit_id = airport.visit(at(1h), at(2h), [repaired(fault_id, at(2h))]).int_at("id")
    id = airport.submit("A", [bill("call_out", visit_id, 150), bill("labor", fault_id, 200)])
    expect admin().get("/invoices/{id}").json_at("settlement.payment") == "150.00"
    airport.confirm(Job(fault_id, visit_id))

    before = admin().get("/invoices/{id}")
    for figure in ["150", "0", "349.99"] {
      refused = approval_up_to(id, figure)
      expect refused.status() == 409 and refused.text_at("code") == "payment_changed"
    }

    expect before.text_at("status") == "submitted"
    expect admin().get("/invoices/{id}").body == before.body
    expect approval_up_to(id, "350").json_at("payment") == "350.00"
    expect approval_up_to(id, "0").text_at("code") == "already_decided"
  })
}

test "the manager's figure is optional, is after credits and can be large, but can't be malformed" {
  body = each("", `{}`, `{"payment_at_most":100}`, `{"payment_at_most":2000000000.01}`)
  with_airport(airport => {
    airport.fix(airport.report("K-1", at(0h)), at(9h))
    id = airport.submit("A", [bill("call_out", 1, 150)])
    for figure in ["-0.01", "100.001", "null", `"lots"`, "true", "[100]", ""] {
      expect approval_up_to(id, figure).status() == 400
    }

    path = "/invoices/{id}/approve"
    for bad in [`{"payment_at_mots":0}`, "0", "null"] {
      expect admin().post(path, bad).status() == 400
    }

    expect admin().post(path, body).json_at("payment") == "100.00"
  })
}

test "an approval with any query parameter is refused, so a figure there can't be ignored" {
  with_airport(airport => {
    airport.fix(airport.report("K-1", at(0h)), at(1h))
    id = airport.submit("A", [bill("call_out", 1, 150), bill("labor", 1, 200)])
    before = admin().get("/invoices/{id}")
    for query in ["payment_at_most=1", "payment_at_most=350", "x=1"] {
      expect admin().post("/invoices/{id}/approve?{query}", "").status() == 400
    }

    expect before.text_at("status") == "submitted"
      and admin().get("/invoices/{id}").body == before.body
    expect figures(approval_up_to(id, "350")) == [350, 0, 0, 0, 350, 0]
  })
}

test "however a query is spelled, and whatever the body has, it approves nothing" {
  with_airport(airport => {
    airport.fix(airport.report("K-1", at(0h)), at(1h))
    id = airport.submit("A", [bill("call_out", 1, 150)])
    for name in [
      "payment_at_most", "PaymentAtMost", "payment%5Fat%5Fmost", "&limit", "?", "1", "",
    ] {
      for value in ["", "=", "=1", "=1&x=2", ";x=1"] {
        if (name + value).is_empty() { continue }
        for body in ["", `{}`, `{"payment_at_most":150}`] {
          expect admin().post("/invoices/{id}/approve?{name}{value}", body).status() == 400
        }
      }
    }

    expect admin().get("/invoices/{id}").text_at("status") == "submitted"
    expect admin().post("/invoices/{id}/approve?", "").json_at("payment") == "150.00"
  })
}

test "an approval is refused for its caller, then its query or body, and then its invoice" {
  scenes.with_a_and_b(airport => {
    job = airport.confirmed_job("A", at(0h), "jam")
    expect airport.approve("1", job.fee_and_labor()) == [350, 0, 0, 0, 350, 0]

    expect airport.staff.post("/invoices/1/approve?x=1", "").status() == 403
    expect admin().post("/invoices/99/approve?x=1", "").status() == 400
    expect approval(99).status() == 404 and approval_up_to(1, "-1").status() == 400
    again = approval_up_to(1, "0")
    expect again.status() == 409 and again.text_at("code") == "already_decided"
  })
}

test "a confirmation that races with an approval never takes it past the manager's figure" {
  with_airport(airport => {
    job = airport.claim_repair(airport.report("K-1", at(0h)), at(1h))
    id = airport.submit("A", [bill("call_out", job.visit_id, 150), bill("labor", 1, 200)])
    (reply, confirmed) =
      at_once(() => approval_up_to(id, "150"), () => airport.decide(job, "confirm"))
    invoice = admin().get("/invoices/{id}")
    expect confirmed.status() == 204
    expect (reply.status(), invoice.json_at("settlement.payment"))
      == if invoice.text_at("status") == "approved" { (200, "150.00") } else { (409, "350.00") }
  })
}
