import keys
import server/scenarios { wait }
import ./scenes { at, place_kiosk, set_terms, usual_terms, with_airport }
import ./terms { Terms }

with scenarios
with Keys, keys.KeyChecks = scenes.test_keys()

test "overlapping faults count a kiosk's downtime and delay once" {
  with_airport(airport => {
    airport.fix(airport.report("K-1", at(0h)), at(10h))                         // Late from 4h.
    airport.fix(airport.report("K-1", at(2h), symptom: "poor_print"), at(12h))  // Late from 6h.
    airport.fix(airport.report("K-2", at(0h)), at(4h + 20m))
    _ = airport.deny("K-1", at(7h), at(8h))
    airport.cancel(airport.report("K-3", at(0h)))

    report = airport.contractor.get("/delay-credits")
    expect report.int_at("kiosks.0.downtime_seconds") == 12 * 3600
    expect report.int_at("kiosks.0.late_seconds") == 7 * 3600
    expect report.json_at("kiosks.0.credit") == "70.00"
    expect report.json_at("kiosks.1.credit") == "3.33"
    expect report.int_at("kiosks.2.downtime_seconds") == 0
    expect report.json_at("accrued") == "73.33"
  })
}

test "an open fault accrues credit, at the rate of each hour's terms" {
  with_airport(airport => {
    start = Clock.now()
    id = airport.report("K-1", start - 6h)
    expect airport.staff.get("/delay-credits").json_at("accrued") == "20.00"
    _ = set_terms(Terms { ..usual_terms, delay_credit_per_hour: 30, repair_hours: 100 })
    wait(1h)
    airport.fix(id, start + 1h)
    expect airport.staff.get("/delay-credits").json_at("accrued") == "50.00"
  })
}

test "open faults are listed by the terminal that their kiosk is in now" {
  with_airport(airport => {
    now = Clock.now()
    _ = airport.report("K-1", now - 5h)
    _ = airport.claim_repair(airport.report("K-1", now - 5h, symptom: "dead"), now - 4h)
    _ = airport.report("K-2", now)
    airport.fix(airport.report("K-3", at(0h)), at(9h))

    counts = ["open", "late", "kiosks_affected"]
    before = airport.staff.get("/open-faults")
    expect counts.map(name => before.int_at("terminals.0.{name}")) == [3, 1, 2]
    expect before.text_at("terminals.0.faults.1.status") == "awaiting_confirmation"
    expect before.text_at("terminals.1.terminal") == "T2" and before.int_at("terminals.1.open") == 0

    _ = place_kiosk("K-1", "T2")
    after = airport.staff.get("/open-faults")
    expect counts.map(name => after.int_at("terminals.1.{name}")) == [2, 1, 1]
  })
}

test "a canceled fault isn't open, and a repeat isn't late while access has been denied throughout" {
  with_airport(airport => {
    airport.cancel(airport.report("K-2", at(0h)))
    airport.fix(airport.report("K-1", at(0h)), at(9h))
    body = json.object().put("kiosk", "K-1").put("started_at", at(10h)).finish()
    expect airport.staff.post("/access-denials", body).status() == 201
    _ = airport.report("K-1", at(10h))

    report = airport.staff.get("/open-faults")
    expect ["open", "late", "kiosks_affected"].map(name => report.int_at("terminals.0.{name}"))
      == [1, 0, 1]
  })
}
