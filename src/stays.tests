import keys
import server/scenarios
import ./scenes { Airport, approval, at, attended, bill, outcomes, with_airport }

with scenarios
with Keys, keys.KeyChecks = scenes.test_keys()

// Logs visits for a fault that's then canceled, so that no credit is deducted from their fees.
fn Airport.attend_false_alarm(self, times: [(Duration, Duration)]) {
  id = @report("K-1", at(0h))
  for (arrived, left) in times {
    expect @visit(at(arrived), at(left), [attended(id)]).status() == 201
  }

  expect @staff.post("/faults/{id}/cancel", "").status() == 204
}

fn Airport.bill_fees(self, number: Str, visit_ids: [Int]) -> Int {
  @submit(number, visit_ids.map(id => bill("call_out", id, 150)))
}

test "an hour that's logged as six visits earns one fee" {
  with_airport(airport => {
    airport.attend_false_alarm(List.filled_by(6, part => (1h + 10m * part, 70m + 10m * part - 1s)))
    id = airport.bill_fees("A", [1, 2, 3, 4, 5, 6])
    expect approval(id).json_at("payment") == "150.00"
    expect outcomes(id)[0] == "accepted" and outcomes(id)[1..].all(each => each == "billed_twice")
    expect outcomes(airport.bill_fees("B", [6])) == ["already_paid"]
  })
}

test "visits are separate stays if they're a full hour apart" {
  with_airport(airport => {
    airport.attend_false_alarm([(1h, 2h), (3h, 4h), (5h - 1s, 6h)])
    id = airport.bill_fees("A", [3, 1, 2])
    expect outcomes(id) == ["accepted", "accepted", "billed_twice"]
    expect approval(id).json_at("payment") == "300.00"
  })
}
