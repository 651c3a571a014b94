// Bills spare parts through the real routes.
import keys
import server/scenarios
import ./scenes {
  Airport, Job, admin, approval, at, bill, figures, head, outcomes, repaired, roller, with_parts,
}

with scenarios
with Keys, keys.KeyChecks = scenes.test_keys()

test "a part is paid for once, up to its price, when its repair has been confirmed" {
  with_parts(airport => {
    job = airport.claimed_job("K-1", at(0h), "jam", ["HEAD", "ROLLER"])
    id = airport.submit("A", job.fee_and_labor() + [bill("part", 1, 950), roller(2), head(1)])
    expect outcomes(id) == ["accepted", "unconfirmed", "unconfirmed", "unconfirmed", "billed_twice"]
    expect admin().get("/invoices/{id}").json_at("settlement.payment") == "150.00"

    airport.confirm(job)
    expect outcomes(id) == ["accepted", "accepted", "over_price", "accepted", "billed_twice"]
    expect approval(id).json_at("payment") == "1310.00"
    expect outcomes(airport.submit("B", [head(1), head(999)])) == ["already_paid", "unknown"]
  })
}

test "a repeat's parts are paid for unless they're under warranty, even that of an unbilled part" {
  with_parts(airport => {
    _ = airport.confirmed_job("K-1", at(0h), "jam", ["HEAD"])
    again = airport.confirmed_job("K-1", at(72h), "jam", ["HEAD", "ROLLER"])

    id = airport.submit("A", again.fee_and_labor() + [head(2), roller(3)])
    expect outcomes(id) == ["accepted", "repeat", "under_warranty", "accepted"]
    expect approval(id).json_at("payment") == "210.00"
    expect approval(airport.submit("B", [head(1)])).json_at("payment") == "900.00"
  })
}

test "a warranty covers any symptom to its last instant, and a free replacement starts its own" {
  with_parts(airport => {
    for (start, symptom) in [
      (0h, "jam"),
      (4320h, "poor_print"),
      (8640h, "dead"),
      (12_960h + 1s, "jam"),
    ] {
      _ = airport.confirmed_job("K-1", at(start), symptom, ["HEAD"])
    }

    id = airport.submit("A", [1, 2, 3, 4].map(head))
    expect outcomes(id) == ["accepted", "under_warranty", "under_warranty", "accepted"]
    expect approval(id).json_at("payment") == "1800.00"
  })
}

test "of two fittings at one instant in one kiosk, the one that was entered first is paid for" {
  with_parts(airport => {
    listed = [("K-1", "jam"), ("K-1", "poor_print"), ("K-2", "jam")]
    faults = listed.map(((kiosk, symptom)) => scenes.fault_body(kiosk, "printer", symptom))
    _ = airport.staff.post("/work-orders", scenes.order_body(at(0h), faults))
    _ = airport.visit(at(30m), at(1h), [1, 2, 3].map(id => repaired(id, at(1h), ["HEAD"])))
    for fault_id in [3, 2, 1] { airport.confirm(Job(fault_id, 1)) }

    id = airport.submit("A", [1, 2, 3].map(head))
    expect outcomes(id) == ["accepted", "under_warranty", "accepted"]
    expect approval(id).json_at("payment") == "1800.00"
  })
}

// One fault is reported twice, and repaired after each report.
fn Airport.repair_twice(self) -> (Job, Job) {
  expect @report("K-1", at(0h)) == 1 and @report("K-1", at(960h)) == 1
  (@claim_repair(1, at(2h), ["HEAD"]), @claim_repair(1, at(961h), ["HEAD", "ROLLER"]))
}

test "a repair that's confirmed late earns its part, whose warranty covers the next" {
  with_parts(airport => {
    (first, second) = airport.repair_twice()
    airport.confirm(first)
    expect [0, 1].map(index => admin().get("/faults/2").int_at("work.0.parts.{index}.id")) == [2, 3]
    airport.confirm(Job { ..second, fault_id: 2 })

    id = airport.submit("A", [head(1), head(2), roller(3)])
    expect outcomes(id) == ["accepted", "under_warranty", "accepted"]
    expect approval(id).json_at("payment") == "960.00"
  })
}

test "a part earns nothing and starts no warranty if its fault is closed at another repair" {
  with_parts(airport => {
    airport.confirm(airport.repair_twice().1)

    id = airport.submit("A", [head(1), head(2), roller(3)])
    expect outcomes(id) == ["failed_repair", "accepted", "accepted"]
    expect figures(approval(id)) == [960, 960, 0, 0, 0, 8610]
  })
}

test "a part earns nothing if its repair is rejected, its fault canceled or its visit struck" {
  with_parts(airport => {
    failed = airport.claimed_job("K-1", at(0h), "jam", ["HEAD"])
    airport.reject(failed)
    airport.confirm(airport.claim_repair(1, at(3h), ["HEAD"]))

    canceled = airport.claimed_job("K-1", at(100h), "dead", ["ROLLER"])
    airport.cancel(canceled.fault_id)
    struck = airport.claimed_job("K-1", at(200h), "damaged", ["ROLLER"])
    expect airport.staff.delete("/visits/{struck.visit_id}").status() == 204
    airport.cancel(struck.fault_id)

    id = airport.submit("A", [head(1), head(2), roller(3), roller(4)])
    expect outcomes(id) == ["failed_repair", "accepted", "canceled", "unknown"]
    expect approval(id).json_at("payment") == "900.00"
  })
}

test "invoices that are approved at once pay for a fitting once" {
  with_parts(airport => {
    _ = airport.confirmed_job("K-1", at(0h), "jam", ["HEAD"])
    ids = ["A", "B"].map(number => airport.submit(number, [head(1)]))
    (first, second) = scenes.at_once(() => approval(ids[0]), () => approval(ids[1]))
    expect [first.json_at("payment"), second.json_at("payment")].sorted() == ["0.00", "900.00"]
  })
}
