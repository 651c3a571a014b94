// Calls every route in every role.
import json
import keys
import server/access_test { Customer }
import server/scenarios
import ./scenes { add_account, at, attended, bill, place_kiosk, with_server }

with scenarios
with Keys, keys.KeyChecks = scenes.test_keys()

// The access test sets up two customers. Here they're two shifts that share one airport.
fn set_up_shift(name: Str) -> Customer {
  airport = scenes.open_airport()
  day = access_test.names.find_where(each => each == name)
    else panic("it's one of the test's names")
  start = at(24h * day)
  kiosk = name.upper_ascii()
  _ = place_kiosk(kiosk, "T1")
  listed = [("HEAD", "printer"), ("LENS", "scanner"), ("LAMP", "scanner"), ("GLASS", "screen")]
  for (code, component) in listed { _ = scenes.set_part(code, component, 900, 180) }

  ids = ["jam", "dead", "damaged", "other"].map(symptom => airport.report(kiosk, start, symptom))
  others = [("scanner", "no_read"), ("screen", "no_touch"), ("screen", "poor_picture")]
  faults = others.map(((component, symptom)) => scenes.fault_body(kiosk, component, symptom))
  order = airport.staff.post("/work-orders", scenes.order_body(start, faults))
  airport.fix(ids[0], start + 1h)
  airport.reject(airport.claim_repair(ids[1], start + 2h))
  job = airport.claim_repair(ids[2], start + 3h)
  for action in ["confirm", "unconfirm"] { _ = airport.decide(job, action) }

  _ = airport.extend(job.visit_id, start + 3h, start + 4h)
  _ = airport.contractor.post("/visits/{job.visit_id}/work", attended(ids[3]))
  fitted = scenes.repaired(order.int_at("faults.0.fault_id"), start + 3h, ["LENS", "LAMP"])
  _ = airport.contractor.post("/visits/{job.visit_id}/work", fitted)
  _ = airport.staff.post("/access-denials", json.object().put("kiosk", kiosk).finish())
  _ = airport.submit(name, [bill("labor", ids[0], 200)])

  Customer {
    people: [add_account(name, "manager"), airport.staff, airport.contractor],
    refused: [
      (
        airport.contractor,
        "POST PUT DELETE /* except /visits /visits/:id/extend /visits/:id/work /invoices",
      ),
      (airport.contractor, "GET /accounts"),
      (airport.staff, "POST PUT DELETE /accounts/* /kiosks/* /parts/* /terms /invoices/*"),
      (airport.staff, "POST /visits/*"),
      (airport.staff, "GET /accounts"),
    ],
  }
}

// This finds each route by itself, including any that's added later.
test "each route refuses the roles that may not use it" {
  set_time_limit(5m)
  access_test.run(with_server, set_up_shift, [:shared("/*")])
}
