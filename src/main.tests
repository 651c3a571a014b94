import json
import server/access_test { Customer }
import server/scenarios { anonymous }
import ./scenes { add_account, admin, at, attended, bill, place_kiosk, with_server }

with scenarios
with Keys, KeyChecks = scenes.test_keys()

test "only managers hand out tokens, and a replaced or withdrawn token stops working" {
  with_server(() => {
    (amal, omar) = (add_account("amal", "staff"), add_account("omar", "contractor"))
    expect amal.get("/kiosks").status() == 200 and anonymous().get("/kiosks").status() == 401
    expect amal.post("/accounts/2/token", "").status() == 403
    expect omar.get("/accounts").status() == 403
    expect admin().get("/accounts").text_at("items.2.role") == "contractor"

    expect admin().post("/accounts/2/token", "").status() == 201
    expect admin().delete("/accounts/3/token").status() == 204
    expect amal.get("/kiosks").status() == 401 and omar.get("/kiosks").status() == 401
  })
}

test "a kiosk is registered once, and can be moved" {
  with_server(() => {
    expect place_kiosk("K-1", "T1").status() == 200
    expect place_kiosk("K-1", "T3").status() == 200
    expect place_kiosk("k-1", "T1").status() == 404 and place_kiosk("K-1", "t1").status() == 400

    kiosks = admin().get("/kiosks")
    expect kiosks.int_at("items.size") == 1 and kiosks.text_at("items.0.terminal") == "T3"
  })
}

// The access test sets up two customers. Here they're two shifts that share one airport.
fn set_up_shift(name: Str) -> Customer {
  airport = scenes.open_airport()
  day = access_test.names.find_where(each => each == name)
    else panic("it's one of the test's names")
  start = at(24h * day)
  kiosk = name.upper_ascii()
  _ = place_kiosk(kiosk, "T1")
  listed = [("HEAD", "printer"), ("LENS", "scanner"), ("LAMP", "scanner"), ("GLASS", "screen")]
  for (code, component) in listed { _ = scenes.set_part(code, component, 900, 180) }

  ids = ["jam", "dead", "damaged", "other"].map(symptom => airport.report(kiosk, start, symptom))
  others = [("scanner", "no_read"), ("screen", "no_touch"), ("screen", "poor_picture")]
  faults = others.map(((component, symptom)) => scenes.fault_body(kiosk, component, symptom))
  order = airport.staff.post("/work-orders", scenes.order_body(start, faults))
  airport.fix(ids[0], start + 1h)
  airport.reject(airport.claim_repair(ids[1], start + 2h))
  job = airport.claim_repair(ids[2], start + 3h)
  for action in ["confirm", "unconfirm"] { _ = airport.decide(job, action) }

  _ = airport.extend(job.visit_id, start + 3h, start + 4h)
  _ = airport.contractor.post("/visits/{job.visit_id}/work", attended(ids[3]))
  fitted = scenes.repaired(order.int_at("faults.0.fault_id"), start + 3h, ["LENS", "LAMP"])
  _ = airport.contractor.post("/visits/{job.visit_id}/work", fitted)
  _ = airport.staff.post("/access-denials", json.object().put("kiosk", kiosk).finish())
  _ = airport.submit(name, [bill("labor", ids[0], 200)])

  Customer {
    people: [add_account(name, "manager"), airport.staff, airport.contractor],
    refused: [
      (
        airport.contractor,
        "POST PUT DELETE /* except /visits /visits/:id/extend /visits/:id/work /invoices",
      ),
      (airport.contractor, "GET /accounts"),
      (airport.staff, "POST PUT DELETE /accounts/* /kiosks/* /parts/* /terms /invoices/*"),
      (airport.staff, "POST /visits/*"),
      (airport.staff, "GET /accounts"),
    ],
  }
}

// This finds each route by itself, including any that's added later.
test "each route refuses the roles that may not use it" {
  set_time_limit(5m)
  access_test.run(with_server, set_up_shift, [:shared("/*")])
}
