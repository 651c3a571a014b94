import keys
import server/scenarios { wait }
import ./scenes { Airport, admin, attended, set_terms, usual_terms, with_airport, with_server }

with scenarios
with Keys, keys.KeyChecks = scenes.test_keys()

test "the first terms cover the past, and later ones start when they're set" {
  with_server(() => {
    expect set_terms(usual_terms).text_at("since").starts_with("2000-01-01")
    expect set_terms(Terms { ..usual_terms, call_out_fee: 175.5 }).status() == 201

    history = admin().get("/terms")
    expect history.json_at("items.0.terms.call_out_fee") == "150.00"
    expect history.json_at("items.1.terms.call_out_fee") == "175.50"
    expect history.text_at("items.1.since").starts_with("2027-03-01")
  })
}

test "a price can't be negative, huge or finer than a fils" {
  with_server(() => {
    for fee in ["-1", "1000000.01", "1.005"] {
      expect admin().post("/terms", json.encode(usual_terms).replace("150.00", fee)).status() == 400
    }
  })
}

// No figure is the same as another, here or in the usual terms, so a mix-up shows.
const later_terms = Terms {
  call_out_fee: 151,
  printer_labor: 201,
  scanner_labor: 251,
  screen_labor: 301,
  repair_hours: 5,
  guarantee_days: 31,
  delay_credit_per_hour: 11,
}

// Returns when the later terms began, which by then is an hour ago.
fn change_terms() -> Moment {
  since = json.decode<Version>(set_terms(later_terms).body).since
  wait(1h)
  since
}

// Reports a fault, and returns the labor price, repair hours and guarantee days that it's given.
fn Airport.terms_given(self, kiosk: Str, component: Str, reported_at: Moment) -> Text {
  body = scenes.order_body(reported_at, [scenes.fault_body(kiosk, component, "dead")])
  fault = @staff.get("/faults/{@staff.post("/work-orders", body).int_at("faults.0.fault_id")}")
  ["labor_price", "repair_hours", "guarantee_days"].map(name => fault.json_at(name)).join(" ")
}

test "a fault that's entered late gets its component's terms from when it was reported" {
  with_airport(airport => {
    since = change_terms()
    for (component, before, after) in [
      ("printer", "200.00 4 30", "201.00 5 31"),
      ("scanner", "250.00 4 30", "251.00 5 31"),
      ("screen", "300.00 4 30", "301.00 5 31"),
    ] {
      expect airport.terms_given("K-1", component, since - 1us) == before
      expect airport.terms_given("K-2", component, since) == after
    }
  })
}

test "a fault that's moved back to before its terms began keeps them" {
  with_airport(airport => {
    since = change_terms()
    expect airport.terms_given("K-1", "printer", since) == "201.00 5 31"
    expect airport.terms_given("K-1", "printer", since - 1h) == "201.00 5 31"
    expect airport.staff.get("/faults/1").text_at("reported_at") == "{since - 1h}"
  })
}

test "a late confirmation opens a fault with the earliest report that it moves, on that one's terms" {
  (offset, given) = each((-1us, "200.00 4 30"), (0us, "201.00 5 31"))
  with_airport(airport => {
    since = change_terms()
    times_entered = [since + 1m, scenes.at(0h), since + offset, since + offset]
    for reported_at in times_entered { expect airport.report("K-1", reported_at, "dead") == 1 }

    airport.fix(1, scenes.at(1h))
    moved = [1, 3, 4].map(id => airport.staff.get("/work-orders/{id}"))
    expect moved.all(order => order.int_at("faults.0.fault.id") == 2)
    expect moved.map(order => order.text_at("faults.0.finding"))
      == ["already_reported", "new", "already_reported"]
    expect airport.terms_given("K-1", "printer", since + 2m) == given
  })
}

test "a fault keeps its terms when a late confirmation takes away the report that opened it" {
  with_airport(airport => {
    for reported_at in [change_terms(), scenes.at(0h)] {
      expect airport.report("K-1", reported_at, "dead") == 1
    }

    airport.fix(1, scenes.at(1h))
    expect airport.staff.get("/work-orders/1").int_at("faults.0.fault.id") == 2
    expect airport.terms_given("K-1", "printer", scenes.at(0h)) == "201.00 5 31"
  })
}

test "a visit that's entered late earns the fee from when it arrived" {
  with_airport(airport => {
    work = [attended(airport.report("K-1", scenes.at(0h)))]
    since = change_terms()
    for (arrived_at, fee) in [(since - 1us, "150.00"), (since, "151.00")] {
      visit = airport.visit(arrived_at, since + 30m, work)
      expect visit.json_at("call_out_fee") == fee
      expect airport.staff.delete("/visits/{visit.int_at("id")}").status() == 204
    }
  })
}

test "a visit that's extended to before its terms began keeps its fee" {
  with_airport(airport => {
    work = [attended(airport.report("K-1", scenes.at(0h)))]
    since = change_terms()
    id = airport.visit(since, since + 30m, work).int_at("id")
    expect airport.extend(id, since - 1h, since).json_at("call_out_fee") == "151.00"
  })
}
