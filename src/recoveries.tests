// Recovers what was paid for labor and parts that later proved to be free, through the real routes.
import keys
import server/scenarios
import ./scenes {
  admin, approval, approval_up_to, at, at_once, bill, figures, head, outcomes, with_airport,
  with_parts,
}

with scenarios
with Keys, keys.KeyChecks = scenes.test_keys()

// ## Labor for repeats

test "a repeat that comes to light after its labor was paid leaves that payment alone" {
  with_airport(airport => {
    first = airport.report("K-1", at(0h))
    airport.fix(first, at(1h))
    second = airport.report("K-1", at(24h * 40))
    airport.fix(second, at(24h * 40 + 1h))
    id = airport.submit("A", [bill("labor", second, 200)])
    expect approval(id).json_at("payment") == "200.00"

    approved = airport.staff.get("/invoices/{id}").body
    expect airport.report("K-1", at(24h * 20)) == second
    expect airport.staff.get("/faults/{second}").int_at("repeat_of") == first
    expect airport.staff.get("/invoices/{id}").body == approved
  })
}

test "labor that was paid for what proves to be a repeat comes off the next payments, once" {
  with_airport(airport => {
    for day in [0, 40] {
      airport.fix(airport.report("K-1", at(24h * day)), at(24h * day + 1h))
    }

    lines = [bill("labor", 2, 180), bill("call_out", 2, 150)]
    expect approval(airport.submit("A", lines)).json_at("payment") == "330.00"
    expect airport.report("K-1", at(24h * 20)) == 2

    expect approval(airport.submit("B", [bill("call_out", 1, 150)])).json_at("payment") == "0.00"
    expect airport.contractor.get("/paid-repeats").body
      == `{"recovered":150.00,"outstanding":30.00,`
        + `"faults":[{"fault_id":2,"invoice_id":1,"paid":180.00}]}`
    expect approval(airport.submit("C", [bill("labor", 1, 200)])).json_at("payment") == "170.00"
    expect approval(airport.submit("D", lines)).json_at("payment") == "0.00"
  })
}

test "the labor that's recovered is what was paid for it, and not what was billed" {
  with_airport(airport => {
    for start in [0h, 744h] { _ = airport.confirmed_job("K-1", at(start), "jam") }

    expect approval(airport.submit("A", [bill("labor", 2, 260)])).json_at("payment") == "200.00"
    expect airport.report("K-1", at(720h)) == 2

    lines = [bill("call_out", 1, 150), bill("call_out", 2, 150), bill("labor", 1, 200)]
    expect airport.approve("B", lines) == [500, 0, 200, 0, 300, 0]
    expect airport.contractor.get("/paid-repeats").body
      == `{"recovered":200.00,"outstanding":0.00,`
        + `"faults":[{"fault_id":2,"invoice_id":1,"paid":200.00}]}`
  })
}

test "invoices that are approved at once recover a repeat's labor once" {
  with_airport(airport => {
    for day in [0, 40] {
      airport.fix(airport.report("K-1", at(24h * day)), at(24h * day + 1h))
    }

    expect approval(airport.submit("A", [bill("labor", 2, 100)])).json_at("payment") == "100.00"
    expect airport.report("K-1", at(24h * 20)) == 2
    ids = [1, 2].map(visit_id => airport.submit("B{visit_id}", [bill("call_out", visit_id, 150)]))
    (first, second) = at_once(() => approval(ids[0]), () => approval(ids[1]))
    expect [first.json_at("payment"), second.json_at("payment")].sorted() == ["150.00", "50.00"]
  })
}

// ## Parts under warranty

test "a paid part that proves to have been under warranty comes off the next payments, once" {
  with_parts(airport => {
    first = airport.claimed_job("K-1", at(0h), "jam", ["HEAD"])
    second = airport.confirmed_job("K-1", at(960h), "poor_print", ["HEAD"])
    expect approval(airport.submit("A", [bill("part", 2, 950)])).json_at("payment") == "900.00"
    expect airport.staff.get("/paid-warranty-parts").body
      == `{"recovered":0.00,"outstanding":0.00,"parts":[]}`

    airport.confirm(first)
    listed = `"parts":[{"fitting_id":2,"invoice_id":1,"paid":900.00}]}`
    expect airport.contractor.get("/paid-warranty-parts").body
      == `{"recovered":0.00,"outstanding":900.00,` + listed

    _ = airport.confirmed_job("K-1", at(2000h), "dead", took: 6h)
    expect airport.approve("B", first.fee_and_labor() + second.fee_and_labor())
      == [700, 20, 0, 680, 0, 0]

    id = airport.submit("C", [head(1)])
    expect approval_up_to(id, "679.99").text_at("code") == "payment_changed"
    paid = approval_up_to(id, "680")
    expect figures(paid) == [900, 0, 0, 220, 680, 0]
    expect admin().get("/invoices/{id}").json_at("settlement") == paid.body
    expect admin().get("/paid-warranty-parts").body
      == `{"recovered":900.00,"outstanding":0.00,` + listed
    expect admin().get("/invoices/1").json_at("settlement.payment") == "900.00"
    expect outcomes(airport.submit("D", [head(2)])) == ["already_paid"]
  })
}

test "a confirmation that races with an approval either stops a part's payment or recovers it" {
  with_parts(airport => {
    first = airport.claimed_job("K-1", at(0h), "jam", ["HEAD"])
    _ = airport.confirmed_job("K-1", at(960h), "poor_print", ["HEAD"])
    id = airport.submit("A", [head(2)])
    (paid, confirmed) = at_once(() => approval(id), () => airport.decide(first, "confirm"))
    expect confirmed.status() == 204

    next = approval(airport.submit("B", [head(1)]))
    expect [paid.json_at("payment"), next.json_at("payment")].sorted() == ["0.00", "900.00"]
  })
}

test "invoices that are approved at once recover what a part was paid, and not its price, once" {
  with_parts(airport => {
    earlier = airport.claimed_job("K-1", at(0h), "jam", ["HEAD"])
    _ = airport.confirmed_job("K-1", at(960h), "poor_print", ["HEAD"])
    expect approval(airport.submit("A", [bill("part", 2, 100)])).json_at("payment") == "100.00"
    airport.confirm(earlier)

    ids = [1, 2].map(visit_id => airport.submit("B{visit_id}", [bill("call_out", visit_id, 150)]))
    (first, second) = at_once(() => approval(ids[0]), () => approval(ids[1]))
    expect [first.json_at("payment"), second.json_at("payment")].sorted() == ["150.00", "50.00"]
  })
}

test "credit, labor and a part that are all owed come off the next invoices in that order" {
  scenes.with_a_and_b(airport => {
    _ = airport.confirmed_job("A", at(0h), "jam")
    second = airport.confirmed_job("A", at(960h), "jam")
    earlier = airport.claimed_job("B", at(100h), "jam", ["HEAD"])
    _ = airport.confirmed_job("B", at(200h), "dead", ["HEAD"])
    expect airport.approve("1", [bill("labor", second.fault_id, 200), head(2)])
      == [1100, 0, 0, 0, 1100, 0]

    expect airport.report("A", at(480h)) == second.fault_id
    airport.confirm(earlier)
    _ = airport.confirmed_job("A", at(300h), "dead", took: 10h)
    expect airport.approve("2", [bill("call_out", 1, 150)]) == [150, 60, 90, 0, 0, 0]
    expect airport.approve("3", [bill("call_out", 2, 150), bill("labor", 1, 200)])
      == [350, 0, 110, 240, 0, 0]
    expect airport.approve("4", [head(1)]) == [900, 0, 0, 660, 240, 0]
  })
}

// ## Giving a recovery back

test "a recovery is given back once its warranty is gone, and made afresh if that returns" {
  with_parts(airport => {
    earlier = airport.pay_for_covered_head()
    expect airport.approve("B", [bill("labor", 2, 200)]) == [200, 0, 0, 200, 0, 0]

    airport.unconfirm(earlier)
    expect admin().get("/paid-warranty-parts").body
      == `{"recovered":200.00,"outstanding":-200.00,"parts":[]}`
    id = airport.submit("C", [bill("call_out", 1, 150)])
    expect approval_up_to(id, "150").text_at("code") == "payment_changed"
    expect figures(approval(id)) == [150, 0, 0, -200, 350, 0]
    expect airport.approve("D", [head(2)]) == [0, 0, 0, 0, 0, 0]
    expect admin().get("/invoices/2").json_at("settlement.parts_recovered") == "200.00"

    airport.confirm(earlier)
    expect airport.approve("E", [head(1)]) == [900, 0, 0, 900, 0, 0]
    expect admin().get("/paid-warranty-parts").json_at("recovered") == "900.00"
  })
}

test "a recovery stands if the repair is confirmed again in time, or another warranty covers the part" {
  is_confirmed_again = each(false, true)
  with_parts(airport => {
    earlier = airport.pay_for_covered_head()
    _ = airport.approve("B", [bill("labor", 2, 200)])
    airport.unconfirm(earlier)
    airport.confirm(
      if is_confirmed_again {
        earlier
      } else {
        airport.claimed_job("K-1", at(100h), "dead", ["HEAD"])
      }
    )
    expect admin().get("/paid-warranty-parts").json_at("outstanding") == "700.00"
  })
}

test "invoices that are approved at once give a recovery back once" {
  with_parts(airport => {
    earlier = airport.pay_for_covered_head()
    _ = airport.approve("B", [bill("labor", 2, 200)])
    airport.unconfirm(earlier)

    ids = [1, 2].map(visit_id => airport.submit("C{visit_id}", [bill("call_out", visit_id, 150)]))
    (first, second) = at_once(() => approval(ids[0]), () => approval(ids[1]))
    expect [first.json_at("payment"), second.json_at("payment")].sorted() == ["150.00", "350.00"]
  })
}
