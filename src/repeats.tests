import keys
import server/scenarios { wait }
import ./scenes {
  Airport, approval, at, bill, fault_body, order_body, set_terms, usual_terms, with_airport,
}
import ./terms { Terms }

with scenarios
with Keys, keys.KeyChecks = scenes.test_keys()

fn repaired_on_day(day: Int, guarantee_days: Days) -> Earlier {
  Earlier { id: 1, repaired_at: at(24h * day), guarantee_days }
}

test "a guarantee runs from the repair to the end of its last day, inclusive" {
  history = [repaired_on_day(1, 30)]
  expect classify([], at(0h)) == :new
  expect classify(history, at(24h - 1us)) == :already_reported
  expect classify(history, at(24h)) == :repeat
  expect classify(history, at(24h * 31)) == :repeat
  expect classify(history, at(24h * 31 + 1us)) == :new
}

test "a shorter guarantee on a later repair doesn't cut an earlier one short" {
  expect classify([repaired_on_day(0, 90), repaired_on_day(5, 10)], at(24h * 50)) == :repeat
}

fn Airport.finding(self, kiosk: Str, component: Str, symptom: Str, reported_at: Moment) -> Text {
  body = order_body(reported_at, [fault_body(kiosk, component, symptom)])
  @staff.post("/work-orders", body).text_at("faults.0.finding")
}

test "only the same kiosk, component and symptom make a repeat" {
  with_airport(airport => {
    airport.fix(airport.report("K-1", at(0h), symptom: "dead"), at(1h))
    expect airport.finding("K-2", "printer", "dead", at(2h)) == "new"
    expect airport.finding("K-1", "screen", "dead", at(2h)) == "new"
    expect airport.finding("K-1", "printer", "jam", at(2h)) == "new"
    expect airport.finding("K-1", "printer", "dead", at(2h)) == "repeat"
    expect airport.finding("K-1", "printer", "dead", at(3h)) == "already_reported"
  })
}

test "the repair of a repeat is guaranteed in its turn, under the terms of its day" {
  with_airport(airport => {
    start = Clock.now() - 24h * 59
    first = airport.report("K-1", start)
    airport.fix(first, start + 1h)
    second = airport.report("K-1", start + 24h * 29)
    airport.fix(second, start + 24h * 30)
    _ = set_terms(Terms { ..usual_terms, guarantee_days: 0 })
    third = airport.report("K-1", Clock.now())

    expect airport.staff.get("/faults/{second}").int_at("repeat_of") == first
    expect airport.staff.get("/faults/{third}").int_at("repeat_of") == second
  })
}

test "no labor is paid under an older guarantee that outlasts the latest one" {
  with_airport(airport => {
    start = Clock.now()
    airport.fix(airport.report("K-1", start - 2h), start - 1h)
    _ = set_terms(Terms { ..usual_terms, guarantee_days: 0 })
    wait(5h)
    second = airport.report("K-1", start + 1h)
    airport.fix(second, start + 2h)
    third = airport.report("K-1", start + 3h)
    airport.fix(third, start + 4h)

    expect airport.staff.get("/faults/{second}").int_at("guarantee_days") == 0
    expect airport.staff.get("/faults/{third}").int_at("repeat_of") == second
    expect scenes.outcomes(airport.submit("A", [bill("labor", third, 200)])) == ["repeat"]
  })
}

test "a report that's entered late joins the fault that was unrepaired then, and not the latest" {
  with_airport(airport => {
    first = airport.report("K-1", at(1h))
    airport.fix(first, at(5h))
    second = airport.report("K-1", at(24h * 40))
    expect airport.report("K-1", at(0h)) == first and airport.report("K-1", at(5h - 1us)) == first
    expect airport.report("K-1", at(24h * 39)) == second
  })
}

test "a report inside the guarantee makes a repeat, even if it's entered after one outside it" {
  is_repaired_first = each(false, true)
  with_airport(airport => {
    first = airport.report("K-1", at(0h))
    airport.fix(first, at(3h))
    guarantee_end = at(3h + 24h * 30)
    second = airport.report("K-1", guarantee_end + 24h)
    if is_repaired_first { airport.fix(second, guarantee_end + 26h) }

    expect airport.report("K-1", guarantee_end + 1us) == second
    expect not airport.staff.get("/faults/{second}").contains("repeat_of")
    expect airport.finding("K-1", "printer", "jam", guarantee_end) == "already_reported"
    expect airport.report("K-1", guarantee_end + 25h) == second
    expect airport.staff.get("/faults/{second}").int_at("repeat_of") == first
    if not is_repaired_first { airport.fix(second, guarantee_end + 26h) }

    // Its clock goes on from three hours, so all but its first hour is late. It ran for two hours,
    // or for 26 if it was still open to be moved back.
    expect airport.approve("A", [bill("labor", first, 200), bill("labor", second, 200)])
      == if is_repaired_first { [200, 10, 0, 0, 190, 0] } else { [200, 200, 0, 0, 0, 50] }
  })
}

test "a canceled fault stays unpaid and unmarked when an earlier repair is entered after it" {
  with_airport(airport => {
    canceled = airport.report("K-1", at(24h))
    airport.cancel(canceled)
    earlier = airport.report("K-1", at(0h))
    airport.fix(earlier, at(4h))

    id = airport.submit("A", [bill("labor", canceled, 200), bill("labor", earlier, 200)])
    expect scenes.outcomes(id) == ["canceled", "accepted"]
    expect approval(id).json_at("payment") == "200.00"
  })
}
